// Proves that more waivers never hurt, and that it doesn't matter in which order they're granted.
import ./copies { OpenCopy }
import ./dates { Timeline }
import ./easing { Feature }
import ./journals { Option }
import ./obstacles
import ./policies { Policy, Route }
import ./promises
import ./situations { Situation }
import ./waivers { Waiver }

// Whatever satisfies `policy` satisfies `looser` too.
pub spec fn is_as_lenient(looser: Policy, policy: Policy, dates: Timeline) -> Bool {
  (every license in looser.banned_licenses { policy.banned_licenses.has(license) })
    and (every model in looser.banned_models { policy.banned_models.has(model) })
    and (looser.routes.is_empty() or are_as_wide(looser.routes, policy.routes, dates))
}

spec fn are_as_wide(wider: [Route], routes: [Route], dates: Timeline) -> Bool {
  wider.size == routes.size and every at, route in routes { is_as_wide(wider[at], route, dates) }
}

spec fn is_as_wide(wider: Route, route: Route, dates: Timeline) -> Bool {
  every feature: Feature {
    if easing.tolerates(route, feature, dates) { easing.tolerates(wider, feature, dates) }
  }
}

pub spec fn asks_no_more(looser: Situation, situation: Situation) -> Bool {
  looser == Situation { ..situation, policies: looser.policies }
    and looser.policies.size == situation.policies.size
    and every at, policy in situation.policies {
      is_as_lenient(looser.policies[at], policy, situation.dates)
    }
}

pub spec fn permits_no_less(wider: Option, option: Option) -> Bool {
  wider == Option { ..option, permissions: wider.permissions }
    and every permission in option.permissions { wider.permissions.has(permission) }
}

pub spec fn includes(all: [Waiver], part: [Waiver]) -> Bool {
  every waiver in part { all.has(waiver) }
}

pub spec fn would_unblock(asked: [Waiver], situation: Situation, option: Option) -> Bool {
  any eased: Situation {
    any amended: Option {
      easing.has_eased_policies(eased, situation, asked)
        and easing.is_amended(amended, option, asked)
        and obstacles.count(eased, amended) == 0
    }
  }
}

// Granting two lists of waivers at once, along with any others, does as much as granting one and
// then the other.
pub proof fn at_once_is_as_good(
  situation: Situation,
  first: [Waiver],
  second: [Waiver],
  all: [Waiver],
  halfway: Situation,
  in_turn: Situation,
  at_once: Situation,
) {
  require includes(all, first), includes(all, second)
  require easing.has_eased_policies(halfway, situation, first)
  require easing.has_eased_policies(in_turn, halfway, second)
  require easing.has_eased_policies(at_once, situation, all)

  claim asks_no_more(at_once, in_turn)

  waivers_add_up(situation, first, second, halfway, in_turn)
  prove every at, policy in situation.policies {
    is_as_lenient(at_once.policies[at], in_turn.policies[at], situation.dates)
  } by {
    more_waivers_ask_less(
      policy,
      first + second,
      all,
      in_turn.policies[at],
      at_once.policies[at],
      situation.dates,
    )
  }
}

pub proof fn waivers_add_up(
  situation: Situation,
  first: [Waiver],
  second: [Waiver],
  halfway: Situation,
  eased: Situation,
) {
  require easing.has_eased_policies(halfway, situation, first)
  require easing.has_eased_policies(eased, halfway, second)

  claim easing.has_eased_policies(eased, situation, first + second)
}

proof fn more_waivers_ask_less(
  policy: Policy,
  fewer: [Waiver],
  more: [Waiver],
  eased: Policy,
  looser: Policy,
  dates: Timeline,
) {
  require includes(more, fewer)
  require easing.is_eased(eased, policy, fewer, dates), easing.is_eased(looser, policy, more, dates)

  claim is_as_lenient(looser, eased, dates)
}

proof fn still_serves(looser: Policy, policy: Policy, dates: Timeline) {
  require is_as_lenient(looser, policy, dates)

  claim looser.routes.is_empty() or every a_copy: OpenCopy {
    if promises.serves(a_copy, policy, dates) { promises.serves(a_copy, looser, dates) }
  }

  prove every at, wider in looser.routes {
    every a_copy: OpenCopy {
      if promises.follows(a_copy, policy.routes[at], dates) {
        promises.follows(a_copy, wider, dates)
      }
    }
  } by {
    easing.features_decide(a_copy, policy.routes[at], dates)
  }
}

// What the journal allows doesn't depend on the policies, and more permissions only add to it.
pub proof fn is_still_allowed(
  situation: Situation,
  option: Option,
  other: Situation,
  wider: Option,
) {
  require other == Situation { ..situation, policies: other.policies },
    permits_no_less(wider, option)

  claim every a_copy: OpenCopy {
    if promises.is_permitted(situation, option, a_copy) {
      promises.is_permitted(other, wider, a_copy)
    }
  }

  claim every a_copy: OpenCopy {
    if promises.is_allowed(situation, option, a_copy) { promises.is_allowed(other, wider, a_copy) }
  }
}

// Asking less and permitting more puts no new obstacle in the way.
pub proof fn nothing_is_undone(
  looser: Situation,
  wider: Option,
  situation: Situation,
  option: Option,
) {
  require asks_no_more(looser, situation), permits_no_less(wider, option)

  claim every at, policy in situation.policies {
    obstacles.count_for(looser.policies[at], looser, wider)
      <= obstacles.count_for(policy, situation, option)
  }

  claim every record in situation.recorded {
    if promises.is_exposed(record, looser, wider) { promises.is_exposed(record, situation, option) }
  }

  claim obstacles.count_exposed(looser, wider) <= obstacles.count_exposed(situation, option)
  claim obstacles.count_for_policies(looser, wider)
    <= obstacles.count_for_policies(situation, option)
  claim obstacles.count(looser, wider) <= obstacles.count(situation, option)

  is_still_allowed(situation, option, looser, wider)
  prove every a_copy: OpenCopy {
    if promises.is_usable(situation, option, a_copy) { promises.is_usable(looser, wider, a_copy) }
  }

  prove every at, policy in situation.policies {
    if promises.can_be_served(policy, situation, option) {
      promises.can_be_served(looser.policies[at], looser, wider)
    }
  } by {
    still_serves(looser.policies[at], policy, situation.dates)
  }
}

// If some waivers would unblock an option, so does anything that goes at least as far as they do.
pub proof fn stays_unblocked(
  asked: [Waiver],
  situation: Situation,
  option: Option,
  looser: Situation,
  wider: Option,
) {
  require would_unblock(asked, situation, option)
  require every eased: Situation {
    if easing.has_eased_policies(eased, situation, asked) { asks_no_more(looser, eased) }
  }

  require every amended: Option {
    if easing.is_amended(amended, option, asked) { permits_no_less(wider, amended) }
  }

  claim obstacles.count(looser, wider) == 0

  prove every eased: Situation {
    every amended: Option {
      if asks_no_more(looser, eased) and permits_no_less(wider, amended) {
        obstacles.count(looser, wider) <= obstacles.count(eased, amended)
      }
    }
  } by {
    nothing_is_undone(looser, wider, eased, amended)
  }
}

// Waivers that would unblock an option do so once they're applied.
pub proof fn do_unblock(
  asked: [Waiver],
  situation: Situation,
  option: Option,
  eased: Situation,
  amended: Option,
) {
  require would_unblock(asked, situation, option)
  require easing.has_eased_policies(eased, situation, asked),
    easing.is_amended(amended, option, asked)

  claim obstacles.count(eased, amended) == 0

  prove every other: Situation {
    if easing.has_eased_policies(other, situation, asked) { asks_no_more(eased, other) }
  }

  stays_unblocked(asked, situation, option, eased, amended)
}
