// The extra permissions that a journal could be asked for, so that a route can be followed.
import ./copies { OpenCopy, Version }
import ./dates { Timeline, When }
import ./journals { Option, Permission }
import ./names { Name }
import ./permissions
import ./policies { Route }
import ./promises
import ./records { Record }
import ./situations { Situation }
import ./vocabulary

// A permission for one version, repository and license, with the copy that it would allow.
pub data Proposal { permission: Permission, allows: OpenCopy }

pub spec fn is_sound(proposal: Proposal, situation: Situation, option: Option) -> Bool {
  is_enough = every amended: Option {
    if amended.permissions.has(proposal.permission) {
      promises.is_allowed(situation, amended, proposal.allows)
    }
  }

  is_enough
    and copies.has_fixed_days(proposal.allows)
    and if vocabulary.has_licenses_of(situation, option) {
      vocabulary.has_permission(situation, proposal.permission)
        and vocabulary.has_copy(situation, proposal.allows)
    }
}

// Those for recorded copies come first, and then those that a journal is likelier to give: earlier
// versions, and licenses that it already uses. Some are for versions and places that the route's
// issuer would have to concede.
pub fn proposals(situation: Situation, option: Option, route: Route) -> List<Proposal> {
  claim every proposal in result { is_sound(proposal, situation, option) }

  licenses = likeliest_licenses(situation, option)
  var found =
    situation.recorded.filter_map(record => proposal_for(record, situation, option, route))
  for version in Version.all {
    for repository in situation.repositories {
      embargo_ends = longest_embargo(option, route, not repository.holds_embargoed, situation.dates)
      for license in licenses {
        if not repository.takes(version, license) { continue }
        permission = Permission {
          version,
          places: [:repository(repository.name)],
          licenses: [license],
          embargo_ends,
        }

        a_copy = permissions.earliest(situation, permission, repository, license)
        if situation.has_recorded(a_copy) { continue }
        prove is_sound(Proposal { permission, allows: a_copy }, situation, option)
        found.push(Proposal { permission, allows: a_copy })
      }
    }
  }

  found
}

// It's none for an open copy, if the embargo that the route can bear hasn't ended yet.
fn proposal_for(record: Record, situation: Situation, option: Option, route: Route) -> Proposal? {
  claim if result is some(proposal) and situation.recorded.has(record) {
    is_sound(proposal, situation, option)
  }

  embargo_ends = longest_embargo(option, route, delays_upload: false, dates: situation.dates)
  Proposal {
    permission: record.deposit.permission(embargo_ends),
    allows: try permissions.counted_under(embargo_ends.date(situation.dates), record, situation),
  }
}

fn likeliest_licenses(situation: Situation, option: Option) -> List<Name> {
  claim if vocabulary.has_licenses_of(situation, option) {
    every license in result { situation.licenses.has(license) }
  }

  var licenses = List<Name>()
  for license in option.permissions.flat_map(given => given.licenses) + situation.licenses {
    licenses.push_unique(license)
  }

  licenses
}

// The longest embargo that the route can bear. If it can bear any, the journal keeps its own
// longest.
fn longest_embargo(option: Option, route: Route, delays_upload: Bool, dates: Timeline) -> When {
  var deadlines = List<When>()
  if route.public_by is some(deadline) { deadlines.push(deadline) }
  if route.deposit_by is some(deadline) and delays_upload { deadlines.push(deadline) }

  if deadlines.min_by(when => when.date(dates)) is some(first) { return first }

  embargoes = option.permissions.map(permission => permission.embargo_ends)
  embargoes.max_by(when => when.date(dates)) else :at(:publication)
}
