// Says exactly what waivers do to a policy. Only claims use these definitions, and they're kept
// apart from the code that applies waivers so that one slip can't change both.
import ./copies { Host, OpenCopy, Version, Window }
import ./dates { Timeline }
import ./journals { Model, Option, Permission }
import ./names { Name }
import ./policies { Policy, Route }
import ./promises
import ./situations { Situation }
import ./waivers { Ban, Exemption, PolicyBan, Term, Waiver }

// One of the five things about a copy that a route has a condition on.
pub type Feature = host(Host) | version(Version) | license(Name) | upload(Window) | opening(Window)

pub spec fn features_of(a_copy: OpenCopy) -> [Feature] {
  [
    :host(a_copy.host),
    :version(a_copy.version),
    :license(a_copy.license),
    :upload(a_copy.deposit),
    :opening(a_copy.public),
  ]
}

pub spec fn tolerates(route: Route, feature: Feature, dates: Timeline) -> Bool {
  match feature {
    :host(host) => host.is_among(route.places)
    :version(version) => route.versions.has(version)
    :license(license) => if route.licenses is some(licenses) { licenses.has(license) }
    :upload(window) => promises.is_in_time(window, route.deposit_by, dates)
    :opening(window) => promises.is_in_time(window, route.public_by, dates)
  }
}

// A route has no conditions but these five.
pub proof fn features_decide(a_copy: OpenCopy, route: Route, dates: Timeline) {
  claim promises.follows(a_copy, route, dates)
    == every feature in features_of(a_copy) { tolerates(route, feature, dates) }
}

// A term only covers a feature of its own kind.
pub spec fn covers(term: Term, feature: Feature, dates: Timeline) -> Bool {
  match term {
    :place(place) => feature is :host(host) and copies.means(place, host)
    :version(version) => feature == :version(version)
    :license(license) => feature == :license(license)
    :deposit_by(when) => feature is :upload(window) and promises.is_in_time(window, when, dates)
    :public_by(when) => feature is :opening(window) and promises.is_in_time(window, when, dates)
  }
}

pub spec fn is_conceded(
  feature: Feature,
  policy: Name,
  route: Name,
  granted: [Waiver],
  dates: Timeline,
) -> Bool {
  any waiver in granted {
    waiver is :concession(concession)
      and concession.policy == policy
      and concession.route == route
      and covers(concession.accepts, feature, dates)
  }
}

pub spec fn is_lifted(ban: Ban, policy: Name, granted: [Waiver]) -> Bool {
  granted.has(:lifted_ban(PolicyBan { policy, ban }))
}

pub spec fn is_exempt(policy: Name, granted: [Waiver]) -> Bool {
  granted.has(:exemption(Exemption { policy }))
}

// The route tolerates what it did before, what was conceded for it, and nothing else.
pub spec fn is_widened(
  widened: Route,
  route: Route,
  policy: Name,
  granted: [Waiver],
  dates: Timeline,
) -> Bool {
  widened.name == route.name and every feature: Feature {
    tolerates(widened, feature, dates)
      == (tolerates(route, feature, dates)
        or is_conceded(feature, policy, route.name, granted, dates))
  }
}

// An exemption removes all of the routes. Without one, no route is added or removed.
pub spec fn has_eased_routes(
  eased: Policy,
  policy: Policy,
  granted: [Waiver],
  dates: Timeline,
) -> Bool {
  if is_exempt(policy.name, granted) { return eased.routes.is_empty() }
  eased.routes.size == policy.routes.size and every at, route in policy.routes {
    is_widened(eased.routes[at], route, policy.name, granted, dates)
  }
}

// A ban stands unless that very ban was lifted.
pub spec fn has_eased_bans(eased: Policy, policy: Policy, granted: [Waiver]) -> Bool {
  (every license: Name {
    eased.banned_licenses.has(license)
      == (policy.banned_licenses.has(license)
        and not is_lifted(:license(license), policy.name, granted))
  })
    and every model: Model {
      eased.banned_models.has(model)
        == (policy.banned_models.has(model) and not is_lifted(:model(model), policy.name, granted))
    }
}

pub spec fn is_eased(eased: Policy, policy: Policy, granted: [Waiver], dates: Timeline) -> Bool {
  eased.name == policy.name
    and has_eased_routes(eased, policy, granted, dates)
    and has_eased_bans(eased, policy, granted)
}

pub spec fn has_eased_policies(eased: Situation, situation: Situation, granted: [Waiver]) -> Bool {
  eased == Situation { ..situation, policies: eased.policies }
    and eased.policies.size == situation.policies.size
    and every at, policy in situation.policies {
      is_eased(eased.policies[at], policy, granted, situation.dates)
    }
}

spec fn is_added(permission: Permission, option: Name, granted: [Waiver]) -> Bool {
  any waiver in granted {
    waiver is :addendum(addendum)
      and addendum.option == option
      and addendum.permission == permission
  }
}

// The option gains the permissions of its own addenda, and nothing else about it changes.
pub spec fn is_amended(amended: Option, option: Option, granted: [Waiver]) -> Bool {
  amended == Option { ..option, permissions: amended.permissions }
    and every permission: Permission {
      amended.permissions.has(permission)
        == (option.permissions.has(permission) or is_added(permission, option.name, granted))
    }
}
