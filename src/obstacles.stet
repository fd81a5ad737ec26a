// What it means for a clash to be true. Only claims use these definitions, and they're kept apart
// from the code that finds clashes so that one slip can't change both.
import ./clashes { Clash, Fault, NearMiss, NoCopy }
import ./copies { OpenCopy }
import ./dates { Timeline }
import ./journals { Option }
import ./policies { Policy, Route }
import ./promises
import ./records { Record }
import ./situations { Situation }
import ./waivers { Ban, PolicyBan }

// An option is blocked just when this isn't zero.
pub spec fn count(situation: Situation, option: Option) -> Int {
  claim result >= 0
  claim (result == 0)
    == ((every record in situation.recorded { not promises.is_exposed(record, situation, option) })
      and every policy in situation.policies { count_for(policy, situation, option) == 0 })

  count_exposed(situation, option) + count_for_policies(situation, option)
}

pub spec fn count_exposed(situation: Situation, option: Option) -> Int {
  claim result >= 0
  claim (result == 0)
    == every record in situation.recorded { not promises.is_exposed(record, situation, option) }

  range_list(0, situation.recorded.size)
    .sum(at => Int(promises.is_exposed(situation.recorded[at], situation, option)))
}

pub spec fn count_for_policies(situation: Situation, option: Option) -> Int {
  claim result >= 0
  claim (result == 0)
    == every policy in situation.policies { count_for(policy, situation, option) == 0 }

  range_list(0, situation.policies.size)
    .sum(at => count_for(situation.policies[at], situation, option))
}

// A policy can block an option in two ways: by banning it, and by wanting a copy that it can't
// have.
pub spec fn count_for(policy: Policy, situation: Situation, option: Option) -> Int {
  claim result >= 0

  Int(policy.bans(option)) + Int(not promises.can_be_served(policy, situation, option))
}

// A route is only blamed if its policy can't be served by any route at all.
pub spec fn is_true_of(clash: Clash, policy: Policy, situation: Situation, option: Option) -> Bool {
  if clash is :banned(banned) {
    return banned.policy == policy.name and is_broken(banned.ban, policy, option)
  }

  not promises.can_be_served(policy, situation, option)
    and any route in policy.routes { stops(clash, policy, route, situation, option) }
}

// The clashes name each of the policy's bans that's broken. If it can't be served, they also say
// what stops each of its routes.
pub spec fn are_complete_for(
  found: [Clash],
  policy: Policy,
  situation: Situation,
  option: Option,
) -> Bool {
  names_each_ban = every ban: Ban {
    if is_broken(ban, policy, option) { found.has(:banned(PolicyBan { policy: policy.name, ban })) }
  }

  names_each_ban
    and (promises.can_be_served(policy, situation, option) or every route in policy.routes {
      any clash in found { stops(clash, policy, route, situation, option) }
    })
}

// The clash gives the number of this open copy, and something that's wrong with it.
pub spec fn is_true_of_deposit(
  clash: Clash,
  number: Int,
  record: Record,
  situation: Situation,
  option: Option,
) -> Bool {
  promises.is_open(record, situation) and match clash {
    :unpermitted(named) => named.deposit == number
      and not promises.may_stay_open(record, situation, option)
      and promises.is_first_embargo_end(named.embargo_ends, record, situation, option)
    :banned_deposit(named) => named.deposit == number
      and named.license == record.deposit.license
      and any policy in situation.policies {
        policy.name == named.policy and policy.banned_licenses.has(record.deposit.license)
      }
    :banned(_) | :no_copy(_) | :near_miss(_) => false
  }
}

// If the copy is open, the clashes say so if it's not permitted, and name each policy that bans it.
pub spec fn are_complete_for_deposit(
  found: [Clash],
  number: Int,
  record: Record,
  situation: Situation,
  option: Option,
) -> Bool {
  if promises.is_open(record, situation) {
    (promises.may_stay_open(record, situation, option)
        or any clash in found { clash is :unpermitted(named) and named.deposit == number })
      and every policy in situation.policies {
        if policy.banned_licenses.has(record.deposit.license) {
          any clash in found {
            clash is :banned_deposit(named)
              and named.deposit == number
              and named.policy == policy.name
          }
        }
      }
  }
}

pub spec fn is_broken(ban: Ban, policy: Policy, option: Option) -> Bool {
  match ban {
    :model(model) => policy.banned_models.has(model) and option.model == model
    :license(license) =>
      policy.banned_licenses.has(license) and option.open_access?.license == license
  }
}

pub spec fn stops(
  clash: Clash,
  policy: Policy,
  route: Route,
  situation: Situation,
  option: Option,
) -> Bool {
  match clash {
    :banned(_) | :unpermitted(_) | :banned_deposit(_) => false
    :no_copy(wanted) => wanted == NoCopy {
      policy: policy.name,
      route: route.name,
      places: route.places,
      versions: route.versions,
    }
      and not any a_copy: OpenCopy {
        promises.is_possible(situation, option, a_copy) and is_wanted(a_copy, route)
      }
    :near_miss(miss) => miss.policy == policy.name and is_near_miss(miss, route, situation, option)
  }
}

spec fn is_near_miss(miss: NearMiss, route: Route, situation: Situation, option: Option) -> Bool {
  miss.route == route.name
    and promises.is_possible(situation, option, miss.closest)
    and is_wanted(miss.closest, route)
    and has_first_possible_days(miss.closest, situation, option)
    and not miss.faults.is_empty()
    and every fault: Fault {
      miss.faults.has(fault)
        == has_fault(miss.closest, fault, route, situation.policies, situation.dates)
    }
}

// The same version couldn't be in the same host under the same license any sooner.
pub spec fn has_first_possible_days(
  a_copy: OpenCopy,
  situation: Situation,
  option: Option,
) -> Bool {
  every other: OpenCopy {
    if promises.is_possible(situation, option, other)
        and other.host == a_copy.host
        and other.version == a_copy.version
        and other.license == a_copy.license {
      a_copy.deposit.from <= other.deposit.from and a_copy.public.from <= other.public.from
    }
  }
}

pub spec fn is_wanted(a_copy: OpenCopy, route: Route) -> Bool {
  route.versions.has(a_copy.version) and a_copy.host.is_among(route.places)
}

pub spec fn has_fault(
  a_copy: OpenCopy,
  fault: Fault,
  route: Route,
  policies: [Policy],
  dates: Timeline,
) -> Bool {
  match fault {
    :needs_license(licenses) => route.licenses == licenses and not licenses.has(a_copy.license)
    :needs_deposit_by(day) =>
      route.deposit_by is some(when) and when.date(dates) == day and day < a_copy.deposit.from
    :needs_public_by(day) =>
      route.public_by is some(when) and when.date(dates) == day and day < a_copy.public.from
    :license_banned_by(name) => any policy in policies {
      policy.name == name and policy.banned_licenses.has(a_copy.license)
    }
  }
}
