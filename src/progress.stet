// Says which waivers remove an obstacle, and proves that they leave fewer. That's why the search
// for waivers ends.
import ./copies { OpenCopy }
import ./dates { Timeline }
import ./easing { Feature }
import ./journals { Option }
import ./leniency
import ./obstacles
import ./policies { Policy, Route }
import ./promises
import ./records { Record }
import ./situations { Situation }
import ./waivers { Ban, Waiver }

pub spec fn remove_an_obstacle(asked: [Waiver], situation: Situation, option: Option) -> Bool {
  (any policy in situation.policies { would_help(asked, policy, situation, option) })
    or any record in situation.recorded {
      promises.is_exposed(record, situation, option)
        and would_excuse(asked, record, situation, option)
    }
}

// With these waivers, the journal would let the copy stay open, and no policy would ban it.
pub spec fn would_excuse(
  asked: [Waiver],
  record: Record,
  situation: Situation,
  option: Option,
) -> Bool {
  (every amended: Option {
    if easing.is_amended(amended, option, asked) {
      promises.may_stay_open(record, situation, amended)
    }
  })
    and every policy in situation.policies {
      if policy.banned_licenses.has(record.deposit.license) {
        easing.is_lifted(:license(record.deposit.license), policy.name, asked)
      }
    }
}

spec fn would_help(asked: [Waiver], policy: Policy, situation: Situation, option: Option) -> Bool {
  if policy.bans(option) {
    every ban: Ban {
      if obstacles.is_broken(ban, policy, option) { easing.is_lifted(ban, policy.name, asked) }
    }
  } else {
    not promises.can_be_served(policy, situation, option)
      and would_serve(asked, policy, situation, option)
  }
}

// The waivers excuse the policy, or let some copy follow one of its routes.
pub spec fn would_serve(
  asked: [Waiver],
  policy: Policy,
  situation: Situation,
  option: Option,
) -> Bool {
  easing.is_exempt(policy.name, asked) or any route in policy.routes {
    any a_copy: OpenCopy {
      would_be_possible(a_copy, asked, situation, option)
        and clear_the_way(asked, a_copy, policy, route, situation)
    }
  }
}

pub spec fn would_be_possible(
  a_copy: OpenCopy,
  asked: [Waiver],
  situation: Situation,
  option: Option,
) -> Bool {
  promises.is_possible(situation, option, a_copy) or every amended: Option {
    if easing.is_amended(amended, option, asked) { promises.is_allowed(situation, amended, a_copy) }
  }
}

// With these waivers, the route would take the copy, and no policy would ban it.
pub spec fn clear_the_way(
  asked: [Waiver],
  a_copy: OpenCopy,
  policy: Policy,
  route: Route,
  situation: Situation,
) -> Bool {
  is_taken = every feature in easing.features_of(a_copy) {
    easing.tolerates(route, feature, situation.dates)
      or easing.is_conceded(feature, policy.name, route.name, asked, situation.dates)
  }

  is_taken and every other in situation.policies {
    if other.banned_licenses.has(a_copy.license) {
      easing.is_lifted(:license(a_copy.license), other.name, asked)
    }
  }
}

// The lists only differ in their concessions, and `more` concede whatever `fewer` do.
pub spec fn go_as_far(more: [Waiver], fewer: [Waiver], dates: Timeline) -> Bool {
  (every waiver in more { waiver is :concession(_) or fewer.has(waiver) })
    and every waiver in fewer {
      if waiver is :concession(given) {
        every feature: Feature {
          if easing.covers(given.accepts, feature, dates) {
            easing.is_conceded(feature, given.policy, given.route, more, dates)
          }
        }
      } else {
        more.has(waiver)
      }
    }
}

pub proof fn also_remove_an_obstacle(
  more: [Waiver],
  fewer: [Waiver],
  situation: Situation,
  option: Option,
) {
  require remove_an_obstacle(fewer, situation, option), go_as_far(more, fewer, situation.dates)

  claim remove_an_obstacle(more, situation, option)

  prove every amended: Option {
    easing.is_amended(amended, option, more) == easing.is_amended(amended, option, fewer)
  }

  prove every policy in situation.policies {
    every route in policy.routes {
      every a_copy: OpenCopy {
        if clear_the_way(fewer, a_copy, policy, route, situation) {
          clear_the_way(more, a_copy, policy, route, situation)
        }
      }
    }
  }
}

pub proof fn fewer_obstacles_are_left(
  asked: [Waiver],
  situation: Situation,
  option: Option,
  eased: Situation,
  amended: Option,
) {
  require remove_an_obstacle(asked, situation, option)
  require easing.has_eased_policies(eased, situation, asked),
    easing.is_amended(amended, option, asked)

  claim obstacles.count(eased, amended) < obstacles.count(situation, option)

  leniency.nothing_is_undone(eased, amended, situation, option)
  prove every at, policy in situation.policies {
    if would_serve(asked, policy, situation, option) {
      promises.can_be_served(eased.policies[at], eased, amended)
    }
  } by {
    is_then_served(asked, at, situation, option, eased, amended)
  }

  prove every record in situation.recorded {
    if would_excuse(asked, record, situation, option) {
      not promises.is_exposed(record, eased, amended)
    }
  }

  // The last kind of obstacle is a ban.
  prove every at, policy in situation.policies {
    if would_help(asked, policy, situation, option) { not eased.policies[at].bans(amended) }
  }

  prove every at, policy in situation.policies {
    if would_help(asked, policy, situation, option) {
      obstacles.count_for(eased.policies[at], eased, amended)
        < obstacles.count_for(policy, situation, option)
    }
  }

  // Neither part of the count grows, and one of them shrinks.
  prove if any policy in situation.policies { would_help(asked, policy, situation, option) } {
    obstacles.count_for_policies(eased, amended) < obstacles.count_for_policies(situation, option)
  } else {
    obstacles.count_exposed(eased, amended) < obstacles.count_exposed(situation, option)
  }
}

proof fn is_then_served(
  asked: [Waiver],
  at: Size,
  situation: Situation,
  option: Option,
  eased: Situation,
  amended: Option,
) {
  require at < situation.policies.size,
    would_serve(asked, situation.policies[at], situation, option)
  require easing.has_eased_policies(eased, situation, asked),
    easing.is_amended(amended, option, asked)

  claim promises.can_be_served(eased.policies[at], eased, amended)

  spec policy = situation.policies[at]
  leniency.is_still_allowed(situation, option, eased, amended)
  leniency.is_still_allowed(situation, amended, eased, amended)
  prove every a_copy: OpenCopy {
    if would_be_possible(a_copy, asked, situation, option) {
      promises.is_possible(eased, amended, a_copy)
    }
  }

  prove every position, widened in eased.policies[at].routes {
    every a_copy: OpenCopy {
      if clear_the_way(asked, a_copy, policy, policy.routes[position], situation) {
        promises.follows(a_copy, widened, situation.dates)
      }
    }
  } by {
    easing.features_decide(a_copy, widened, situation.dates)
  }
}
