// Explains why a publishing option has no compliant plan.
import time { Date }
import ./bans
import ./copies { OpenCopy, Places, Versions }
import ./dates { Timeline }
import ./exposures { BannedDeposit, Unpermitted }
import ./journals { Option }
import ./names { Name, Names }
import ./obstacles
import ./permissions
import ./planner
import ./policies { Policy, Route }
import ./promises
import ./situations { Situation }
import ./waivers { PolicyBan }

pub type Clash =
  | banned(PolicyBan)
  | no_copy(NoCopy)
  | near_miss(NearMiss)
  | unpermitted(Unpermitted)
  | banned_deposit(BannedDeposit)

// None of the versions that a route wants can be opened in any of its places.
pub data NoCopy { policy: Name, route: Name, places: Places, versions: Versions }

// Of the copies with the right version and place for a route, the one that comes closest.
pub data NearMiss { policy: Name, route: Name, closest: OpenCopy, faults: List<Fault> }

pub type Fault =
  | needs_license(Names)
  | needs_deposit_by(Date)
  | needs_public_by(Date)
  | license_banned_by(Name)

// Each clash is true of one of these policies, and none of theirs is left out.
spec fn are_right_for(
  found: [Clash],
  policies: [Policy],
  situation: Situation,
  option: Option,
) -> Bool {
  (every clash in found {
    any policy in policies { obstacles.is_true_of(clash, policy, situation, option) }
  }) and every policy in policies { obstacles.are_complete_for(found, policy, situation, option) }
}

// The clashes are those of the open copies, and then those of the policies.
pub spec fn are_right(found: [Clash], situation: Situation, option: Option) -> Bool {
  opaque

  any of_deposits: List<Clash> {
    any of_policies: List<Clash> {
      found == of_deposits + of_policies
        and exposures.are_right(of_deposits, situation.recorded.size, situation, option)
        and are_right_for(of_policies, situation.policies, situation, option)
    }
  }
}

pub fn explain(situation: Situation, option: Option) -> List<Clash> {
  claim result.is_empty() == (obstacles.count(situation, option) == 0)
  claim are_right(result, situation, option)

  exposures.explain(situation, option) + policy_clashes(situation, option)
}

// Lists each ban that the option breaks, and what stops each route of each policy that no copy can
// serve.
fn policy_clashes(situation: Situation, option: Option) -> List<Clash> {
  claim result.is_empty() == (obstacles.count_for_policies(situation, option) == 0)
  claim are_right_for(result, situation.policies, situation, option)

  possible = possible_copies(situation, option)
  usable = planner.candidates(situation, option)
  var found = List<Clash>()
  for at, policy in situation.policies {
    invariant found.is_empty() == situation.policies[..at].all(
      done => planner.can_satisfy(done, option, usable, situation.dates)
    )

    invariant are_right_for(found, situation.policies[..at], situation, option)

    proof planner.candidates_decide(policy, usable, situation, option)
    found += bans.broken_by(option, policy).map(ban => Clash.banned(ban))
    if not planner.can_serve(policy, option, usable, situation.dates) {
      found += policy.routes.map(route => route_clash(situation, policy, route, possible))
    }
  }

  found
}

// Every open copy that the journal's terms allow, whatever the policies say.
pub fn possible_copies(situation: Situation, option: Option) -> List<OpenCopy> {
  claim are_all_possible(result, situation, option)

  var possible = permissions.allowed(situation, option)
  if option.journal_copy(situation.dates) is some(a_copy) { possible.insert(0, a_copy) }
  possible
}

pub spec fn are_all_possible(possible: [OpenCopy], situation: Situation, option: Option) -> Bool {
  (every a_copy in possible {
    promises.is_possible(situation, option, a_copy)
      and copies.has_fixed_days(a_copy)
      and permissions.is_prompt(a_copy, situation)
  })
    and every other: OpenCopy {
      if promises.is_possible(situation, option, other) {
        any early in possible { permissions.is_as_early(early, other) }
      }
    }
}

fn route_clash(situation: Situation, policy: Policy, route: Route, possible: [OpenCopy]) -> Clash {
  proved require policy.routes.has(route)
  proved require every a_copy in possible { copies.has_fixed_days(a_copy) }
  claim every option: Option {
    if are_all_possible(possible, situation, option)
        and not promises.can_be_served(policy, situation, option) {
      obstacles.stops(result, policy, route, situation, option)
    }
  }

  closest = closest_copy(situation, route, possible) else return :no_copy(NoCopy {
    policy: policy.name,
    route: route.name,
    places: route.places,
    versions: route.versions,
  })

  :near_miss(NearMiss {
    policy: policy.name,
    route: route.name,
    closest,
    faults: faults(closest, route, situation.policies, situation.dates),
  })
}

// Of the copies with the right version and place, the one with the fewest faults. Ties go to the
// upload that's least overdue, and then to the earliest opening.
fn closest_copy(situation: Situation, route: Route, possible: [OpenCopy]) -> OpenCopy? {
  proved require every a_copy in possible { copies.has_fixed_days(a_copy) }
  claim (result is not none) == any a_copy in possible { obstacles.is_wanted(a_copy, route) }
  claim if result is some(closest) {
    possible.has(closest) and obstacles.is_wanted(closest, route)
  }

  claim if result is some(closest) { is_soonest(closest, possible) }
  claim every option: Option {
    if result is some(closest) and are_all_possible(possible, situation, option) {
      obstacles.has_first_possible_days(closest, situation, option)
    }
  }

  possible
    .filter(a_copy => route.versions.has(a_copy.version) and a_copy.host.is_among(route.places))
    .min_by(
      a_copy => (
        faults(a_copy, route, situation.policies, situation.dates).size,
        days_overdue(a_copy.deposit.from, route.deposit_deadline(situation.dates)),
        a_copy.public.from,
      )
    )
}

fn days_overdue(day: Date, deadline: Date?) -> Int {
  due = deadline else return 0
  max(0, day.day_number() - due.day_number())
}

spec fn is_soonest(closest: OpenCopy, possible: [OpenCopy]) -> Bool {
  every other in possible {
    if copies.has_fixed_days(closest) and permissions.is_as_early(other, closest) {
      closest.public.from <= other.public.from
    }
  }
}

// What keeps a copy from being used for a route, apart from its version and place.
pub fn faults(a_copy: OpenCopy, route: Route, policies: [Policy], dates: Timeline) -> List<Fault> {
  claim if copies.has_fixed_days(a_copy) {
    every fault: Fault {
      result.has(fault) == obstacles.has_fault(a_copy, fault, route, policies, dates)
    }
  }

  claim result.size == fault_count(a_copy, route, policies, dates)

  var found = List<Fault>()
  if route.licenses is some(licenses) and not licenses.has(a_copy.license) {
    found.push(:needs_license(licenses))
  }

  if route.deposit_deadline(dates) is some(deadline) and not a_copy.deposit.meets(deadline) {
    found.push(:needs_deposit_by(deadline))
  }

  if route.public_deadline(dates) is some(deadline) and not a_copy.public.meets(deadline) {
    found.push(:needs_public_by(deadline))
  }

  for policy in take bans.banning(a_copy.license, policies) {
    found.push(:license_banned_by(policy))
  }

  found
}

spec fn fault_count(a_copy: OpenCopy, route: Route, policies: [Policy], dates: Timeline) -> Int {
  Int(not names.allows(route.licenses, a_copy.license))
    + Int(not promises.is_in_time(a_copy.deposit, route.deposit_by, dates))
    + Int(not promises.is_in_time(a_copy.public, route.public_by, dates))
    + policies.count(policy => policy.banned_licenses.has(a_copy.license))
}
