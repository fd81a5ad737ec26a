// Explains why a publishing option has no compliant plan.
import time { Date }
import ./copies { OpenCopy, Places, Versions }
import ./dates { Timeline }
import ./deposits
import ./journals { Option }
import ./names { Name, Names }
import ./planner
import ./policies { Policy, Route }
import ./situations { Situation }
import ./waivers { PolicyBan }

pub type Clash = banned(PolicyBan) | no_copy(NoCopy) | near_miss(NearMiss)

// None of the versions that a route wants can be opened in any of its places.
pub data NoCopy { policy: Name, route: Name, places: Places, versions: Versions }

// Of the copies with the right version and place for a route, the one that comes closest.
pub data NearMiss { policy: Name, route: Name, closest: OpenCopy, faults: List<Fault> }

pub type Fault =
  | needs_license(Names)
  | needs_deposit_by(Date)
  | needs_public_by(Date)
  | license_banned_by(Name)

// Lists each ban that the option breaks, and what stops each route of each policy that no copy can
// serve.
pub fn explain(situation: Situation, option: Option) -> List<Clash> {
  claim result.is_empty() == planner.can_comply(situation, option)

  possible = possible_copies(situation, option)
  usable = planner.candidates(situation, option)
  var found = List<Clash>()
  for at, policy in situation.policies {
    invariant found.is_empty() == situation.policies[..at].all(
      done => planner.can_satisfy(done, option, usable, situation.dates)
    )

    found += broken_bans(policy, option).map(ban => Clash.banned(ban))
    if not planner.can_serve(policy, option, usable, situation.dates) {
      found += policy.routes.map(route => route_clash(situation, policy, route, possible))
    }
  }

  found
}

// Every open copy that the journal's terms allow, whatever the policies say.
pub fn possible_copies(situation: Situation, option: Option) -> List<OpenCopy> {
  var possible = deposits.allowed(situation, option)
  if option.journal_copy(situation.dates) is some(open) { possible.insert(0, open) }
  possible
}

// The bans that publishing by this option breaks, before anything is deposited.
pub fn broken_bans(policy: Policy, option: Option) -> List<PolicyBan> {
  claim result.is_empty() == not policy.bans(option)

  var broken = List<PolicyBan>()
  if policy.banned_models.has(option.model) {
    broken.push(PolicyBan { policy: policy.name, ban: :model(option.model) })
  }

  if option.open_access is some(access) and policy.banned_licenses.has(access.license) {
    broken.push(PolicyBan { policy: policy.name, ban: :license(access.license) })
  }

  broken
}

fn route_clash(situation: Situation, policy: Policy, route: Route, possible: [OpenCopy]) -> Clash {
  misses = possible
    .filter(open => route.versions.has(open.version) and open.host.is_among(route.places))
    .map(open => NearMiss {
      policy: policy.name,
      route: route.name,
      closest: open,
      faults: faults(open, route, situation.policies, situation.dates),
    })

  match misses.min_by(miss => (miss.faults.size, miss.closest.public.from)) {
    some(nearest) => :near_miss(nearest)
    none => :no_copy(NoCopy {
      policy: policy.name,
      route: route.name,
      places: route.places,
      versions: route.versions,
    })
  }
}

// What keeps a copy from being used for a route, apart from its version and place.
pub fn faults(open: OpenCopy, route: Route, policies: [Policy], dates: Timeline) -> List<Fault> {
  var found = List<Fault>()
  if route.licenses is some(licenses) and not licenses.has(open.license) {
    found.push(:needs_license(licenses))
  }

  if route.deposit_deadline(dates) is some(deadline) and not open.deposit.meets(deadline) {
    found.push(:needs_deposit_by(deadline))
  }

  if route.public_deadline(dates) is some(deadline) and not open.public.meets(deadline) {
    found.push(:needs_public_by(deadline))
  }

  for policy in policies {
    if policy.banned_licenses.has(open.license) { found.push(:license_banned_by(policy.name)) }
  }

  found
}
