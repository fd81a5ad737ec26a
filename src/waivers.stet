// Waivers, and what each changes once it's granted.
import json { Json }
import ./copies { Place, Version }
import ./dates { Timeline, When }
import ./easing { Feature }
import ./journals { Model, Option, Permission }
import ./names { Name }
import ./policies { Policy, Route }

// An addendum comes from the journal, and the others from a policy's issuer.
pub type Waiver =
  | concession(Concession)
  | lifted_ban(PolicyBan)
  | exemption(Exemption)
  | addendum(Addendum)

pub Waiver is Json

// One route of a policy accepts one more thing, and its other conditions stand.
pub data Concession { policy: Name, route: Name, accepts: Term }

pub type Term = place(Place) | version(Version) | license(Name) | deposit_by(When) | public_by(When)

pub data PolicyBan { policy: Name, ban: Ban }

pub type Ban = license(Name) | model(Model)

// The policy asks for no open copy of this paper. Its bans stand.
pub data Exemption { policy: Name }

// A journal gives one more permission, for one of its options.
pub data Addendum { journal: Name, option: Name, permission: Permission }

// The policy that the waiver eases. An addendum has none.
pub fn Waiver.policy(self) -> Name? {
  match self {
    :concession(concession) => concession.policy
    :lifted_ban(lifted) => lifted.policy
    :exemption(exemption) => exemption.policy
    :addendum(_) => none
  }
}

// Returns the policy as it stands once these waivers are granted.
pub fn ease(policy: Policy, granted: [Waiver], dates: Timeline) -> Policy {
  claim result.name == policy.name
    and result.issuer == policy.issuer
    and result.papers == policy.papers
    and result.grants_waivers == policy.grants_waivers

  // Each waiver does all that it says, and no more.
  claim easing.is_eased(result, policy, granted, dates)

  // No waiver reaches a policy that it doesn't name.
  claim if granted.all(waiver => waiver.policy() != policy.name) { result == policy }

  var eased = policy
  for at, waiver in granted {
    // Its bans and routes are as the waivers so far leave them.
    invariant easing.has_eased_bans(eased, policy, granted[..at])
    invariant easing.has_eased_routes(eased, policy, granted[..at], dates)

    match waiver {
      :concession(concession) if concession.policy == policy.name =>
        widen_named(edit eased.routes, concession, dates)
      :lifted_ban(lifted) if lifted.policy == policy.name => match lifted.ban {
        :license(license) => eased.banned_licenses.retain(banned => banned != license)
        :model(model) => eased.banned_models.retain(banned => banned != model)
      }
      :exemption(exemption) if exemption.policy == policy.name => eased.routes.clear()
      else => {}
    }
  }

  eased
}

// Returns the option with the permissions that these waivers add to it.
pub fn amend(option: Option, granted: [Waiver]) -> Option {
  claim easing.is_amended(result, option, granted)

  var amended = option
  for waiver in granted {
    if waiver is :addendum(addendum) and addendum.option == option.name {
      amended.permissions.push(addendum.permission)
    }
  }

  amended
}

fn widen_named(edit routes: List<Route>, concession: Concession, dates: Timeline) {
  claim routes.size == old routes.size
  claim every at, route in old routes {
    if route.name == concession.route {
      also_accepts(routes[at], route, concession.accepts, dates)
    } else {
      routes[at] == route
    }
  }

  for edit route in routes {
    if route.name == concession.route { widen(edit route, concession.accepts, dates) }
  }
}

spec fn also_accepts(widened: Route, route: Route, term: Term, dates: Timeline) -> Bool {
  widened.name == route.name and every feature: Feature {
    easing.tolerates(widened, feature, dates)
      == (easing.tolerates(route, feature, dates) or easing.covers(term, feature, dates))
  }
}

fn widen(edit route: Route, term: Term, dates: Timeline) {
  claim also_accepts(route, old route, term, dates)

  match term {
    :place(place) => route.places.push(place)
    :version(version) => route.versions.push(version)
    :license(license) => if edit route.licenses is some(licenses) { licenses.push(license) }
    :deposit_by(when) => route.deposit_by = postponed(route.deposit_by, when, dates)
    :public_by(when) => route.public_by = postponed(route.public_by, when, dates)
  }
}

// A waiver never brings a deadline forward, or sets one where there was none.
fn postponed(deadline: When?, until: When, dates: Timeline) -> When? {
  current = try deadline
  if until.date(dates) > current.date(dates) { until } else { current }
}
