// Finds the bans that stand in the way of an option or a license, and the waivers that lift them.
import ./easing
import ./journals { Option }
import ./names { Name }
import ./obstacles
import ./policies { Policy }
import ./waivers { Ban, PolicyBan, Waiver }

// The bans that publishing by this option breaks, before anything is deposited.
pub fn broken_by(option: Option, policy: Policy) -> List<PolicyBan> {
  claim result.is_empty() == not policy.bans(option)
  claim every named in result { named.policy == policy.name }
  claim every ban: Ban {
    result.has(PolicyBan { policy: policy.name, ban }) == obstacles.is_broken(ban, policy, option)
  }

  var broken = List<PolicyBan>()
  if policy.banned_models.has(option.model) {
    broken.push(PolicyBan { policy: policy.name, ban: :model(option.model) })
  }

  if option.open_access is some(access) and policy.banned_licenses.has(access.license) {
    broken.push(PolicyBan { policy: policy.name, ban: :license(access.license) })
  }

  broken
}

// The names of the policies that ban this license.
pub fn banning(license: Name, policies: [Policy]) -> List<Name> {
  claim result.size == policies.count(policy => policy.banned_licenses.has(license))
  claim every name: Name {
    result.has(name)
      == any policy in policies { policy.name == name and policy.banned_licenses.has(license) }
  }

  var found = List<Name>()
  for policy in policies {
    if policy.banned_licenses.has(license) { found.push(policy.name) }
  }

  found
}

// The waivers that would leave no policy banning this license.
pub fn waivers_to_allow(license: Name, policies: [Policy]) -> List<Waiver> {
  claim every policy in policies {
    if policy.banned_licenses.has(license) {
      easing.is_lifted(:license(license), policy.name, result)
    }
  }

  banning(license, policies)
    .map(policy => Waiver.lifted_ban(PolicyBan { policy, ban: :license(license) }))
}
