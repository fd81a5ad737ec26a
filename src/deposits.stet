// Works out the deposits that a journal's permissions allow.
import ./copies { OpenCopy, Window }
import ./journals { Option, Permission }
import ./names { Name }
import ./promises
import ./repositories { Repository }
import ./situations { Situation }

// Lists every deposit that the option allows, each on its earliest dates.
pub fn allowed(situation: Situation, option: Option) -> List<OpenCopy> {
  claim every deposit in result { promises.is_allowed(situation, option, deposit) }
  claim every permission in option.permissions {
    every repository in situation.repositories {
      every license in permission.licenses {
        if can_use(situation, permission, repository, license) {
          result.has(earliest(situation, permission, repository, license))
        }
      }
    }
  }

  var deposits = List<OpenCopy>()
  for permission in option.permissions {
    for repository in situation.repositories {
      for license in permission.licenses {
        if can_use(situation, permission, repository, license) {
          deposits.push(earliest(situation, permission, repository, license))
        }
      }
    }
  }

  deposits
}

// The same deposit as `other`, made and opened no later than `other` can be.
pub spec fn is_as_early(deposit: OpenCopy, other: OpenCopy) -> Bool {
  deposit.host == other.host
    and deposit.version == other.version
    and deposit.license == other.license
    and deposit.deposit.meets(other.deposit.from)
    and deposit.public.meets(other.public.from)
}

pub proof fn none_is_missed(situation: Situation, option: Option, other: OpenCopy) {
  require promises.is_allowed(situation, option, other)

  claim any deposit in allowed(situation, option) { is_as_early(deposit, other) }
}

fn can_use(
  situation: Situation,
  permission: Permission,
  repository: Repository,
  license: Name,
) -> Bool {
  if permission.funder is some(funder) and not situation.funders.has(funder) { return false }
  repository.host().is_among(permission.places) and repository.takes(permission.version, license)
}

// The deposit under this permission, on the first days that it can be made and opened.
pub fn earliest(
  situation: Situation,
  permission: Permission,
  repository: Repository,
  license: Name,
) -> OpenCopy {
  ready = max(situation.today, situation.dates.date_of(permission.version.exists_from))
  opens = max(ready, permission.embargo_ends.date(situation.dates))
  OpenCopy {
    host: repository.host(),
    version: permission.version,
    license,
    deposit: Window.only(if repository.holds_embargoed { ready } else { opens }),
    public: Window.only(opens),
  }
}
