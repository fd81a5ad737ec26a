// Says that a waiver makes up no names. Only claims use these definitions.
import ./copies { OpenCopy, Place }
import ./easing
import ./journals { Option, Permission }
import ./names { Name }
import ./situations { Situation }
import ./waivers { Term, Waiver }

// A waiver may repeat a license of the option or of a recorded deposit, so this supposes that those
// are declared.
pub spec fn make_up_no_names(asked: [Waiver], situation: Situation, option: Option) -> Bool {
  if has_licenses_of(situation, option) { has_waivers(situation, option.name, asked) }
}

// Every name in the waiver comes from the situation, or is the option's own.
pub spec fn has_waiver(situation: Situation, option: Name, waiver: Waiver) -> Bool {
  match waiver {
    :concession(concession) => has_route(situation, concession.policy, concession.route)
      and has_term(situation, concession.accepts)
    :lifted_ban(lifted) => has_policy(situation, lifted.policy)
      and if lifted.ban is :license(license) { situation.licenses.has(license) }
    :exemption(exemption) => has_policy(situation, exemption.policy)
    :addendum(addendum) => addendum.journal == situation.journal
      and addendum.option == option
      and has_permission(situation, addendum.permission)
  }
}

pub spec fn has_waivers(situation: Situation, option: Name, asked: [Waiver]) -> Bool {
  every waiver in asked { has_waiver(situation, option, waiver) }
}

pub spec fn has_licenses_of(situation: Situation, option: Option) -> Bool {
  (if option.open_access is some(access) { situation.licenses.has(access.license) })
    and (every record in situation.recorded { situation.licenses.has(record.deposit.license) })
    and every permission in option.permissions {
      every license in permission.licenses { situation.licenses.has(license) }
    }
}

pub spec fn has_copy(situation: Situation, a_copy: OpenCopy) -> Bool {
  has_place(situation, a_copy.host.place()) and situation.licenses.has(a_copy.license)
}

pub spec fn has_permission(situation: Situation, permission: Permission) -> Bool {
  permission.funder is none
    and (every place in permission.places { has_place(situation, place) })
    and every license in permission.licenses { situation.licenses.has(license) }
}

pub spec fn has_policy(situation: Situation, name: Name) -> Bool {
  any policy in situation.policies { policy.name == name }
}

pub spec fn has_route(situation: Situation, policy: Name, name: Name) -> Bool {
  any named in situation.policies {
    named.name == policy and any route in named.routes { route.name == name }
  }
}

spec fn has_term(situation: Situation, term: Term) -> Bool {
  match term {
    :place(place) => has_place(situation, place)
    :license(license) => situation.licenses.has(license)
    :version(_) | :deposit_by(_) | :public_by(_) => true
  }
}

spec fn has_place(situation: Situation, place: Place) -> Bool {
  if place is :repository(name) {
    (any repository in situation.repositories { repository.name == name })
      or any record in situation.recorded { record.archive.name == name }
  }
}

// Granting waivers brings in no new names.
pub proof fn easing_adds_none(eased: Situation, situation: Situation, granted: [Waiver]) {
  require easing.has_eased_policies(eased, situation, granted)

  claim every option: Name {
    every waiver: Waiver {
      if has_waiver(eased, option, waiver) { has_waiver(situation, option, waiver) }
    }
  }
}
