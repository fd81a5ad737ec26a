// Works out the copies that a journal's permissions allow.
import time { Date }
import ./copies { Host, OpenCopy, Window }
import ./journals { Option, Permission }
import ./names { Name }
import ./promises
import ./records { Record }
import ./repositories { Repository }
import ./situations { Situation }

// Lists every copy that the option allows, each on its earliest dates. The recorded ones come
// first, and no new one repeats any of them.
pub fn allowed(situation: Situation, option: Option) -> List<OpenCopy> {
  claim every a_copy in result { is_listable(a_copy, situation, option) }
  claim every permission in option.permissions { has_all_under(result, permission, situation) }

  // So any other copy that's allowed is one of these, on the same or later days.
  claim every other: OpenCopy {
    if promises.is_allowed(situation, option, other) {
      any a_copy in result { is_as_early(a_copy, other) }
    }
  }

  var found = situation.recorded.filter_map(record => counted(record, situation, option))
  hosts = situation.repositories.map(repository => repository.host())
  for at, permission in option.permissions {
    invariant every a_copy in found { is_listable(a_copy, situation, option) }
    invariant every done in option.permissions[..at] { has_all_under(found, done, situation) }

    found += new_under(permission, hosts, situation)
  }

  found
}

// The new copies that one permission allows. `hosts` are the repositories', which are slow to
// make again for each of hundreds of addenda.
fn new_under(permission: Permission, hosts: [Host], situation: Situation) -> List<OpenCopy> {
  proved require hosts == situation.repositories.map(repository => repository.host())
  claim has_all_under(result, permission, situation)
  claim every a_copy in result {
    any repository in situation.repositories {
      any license in permission.licenses {
        can_use(situation, permission, repository, license)
          and a_copy == earliest(situation, permission, repository, license)
          and not promises.is_recorded(situation, a_copy)
      }
    }
  }

  var found = List<OpenCopy>()
  for at, repository in situation.repositories {
    if not reaches(permission, hosts[at], situation) { continue }
    for license in permission.licenses {
      if repository.takes(permission.version, license) {
        a_copy = earliest(situation, permission, repository, license)
        if not situation.has_recorded(a_copy) { found.push(a_copy) }
      }
    }
  }

  found
}

spec fn has_all_under(listed: [OpenCopy], permission: Permission, situation: Situation) -> Bool {
  every repository in situation.repositories {
    every license in permission.licenses {
      if can_use(situation, permission, repository, license)
          and not promises.is_recorded(
            situation,
            earliest(situation, permission, repository, license),
          ) {
        listed.has(earliest(situation, permission, repository, license))
      }
    }
  }
}

spec fn is_listable(a_copy: OpenCopy, situation: Situation, option: Option) -> Bool {
  promises.is_allowed(situation, option, a_copy)
    and copies.has_fixed_days(a_copy)
    and is_prompt(a_copy, situation)
}

// A repository that can keep the file closed is given a new copy as soon as it exists.
pub spec fn is_prompt(a_copy: OpenCopy, situation: Situation) -> Bool {
  if a_copy.host is :repository(archive)
      and archive.holds_embargoed
      and not promises.is_recorded(situation, a_copy) {
    a_copy.deposit.from == a_copy.version.first_upload(situation.today, situation.dates)
  }
}

// The same copy as `other`, made and opened no later than `other` can be.
pub spec fn is_as_early(a_copy: OpenCopy, other: OpenCopy) -> Bool {
  a_copy.host == other.host
    and a_copy.version == other.version
    and a_copy.license == other.license
    and a_copy.deposit.meets(other.deposit.from)
    and a_copy.public.meets(other.public.from)
}

spec fn can_use(
  situation: Situation,
  permission: Permission,
  repository: Repository,
  license: Name,
) -> Bool {
  reaches(permission, repository.host(), situation)
    and repository.takes(permission.version, license)
}

fn reaches(permission: Permission, host: Host, situation: Situation) -> Bool {
  if permission.funder is some(funder) and not situation.funders.has(funder) { return false }
  host.is_among(permission.places)
}

// The copy under this permission, on the first days that it can be made and opened.
pub fn earliest(
  situation: Situation,
  permission: Permission,
  repository: Repository,
  license: Name,
) -> OpenCopy {
  ready = permission.version.first_upload(situation.today, situation.dates)
  opens = max(ready, permission.embargo_ends.date(situation.dates))
  OpenCopy {
    host: repository.host(),
    version: permission.version,
    license,
    deposit: Window.only(if repository.holds_embargoed { ready } else { opens }),
    public: Window.only(opens),
  }
}

// The recorded copy, on the first day that it can count as public. It's none if the option doesn't
// permit it.
pub fn counted(record: Record, situation: Situation, option: Option) -> OpenCopy? {
  claim is_first_count(result, record, situation, option)
  claim if promises.is_open(record, situation) {
    (result is not none) == promises.may_stay_open(record, situation, option)
  }

  counted_under(try first_embargo_end(record, situation, option), record, situation)
}

// The journal allows `first`, and allows the recorded copy to count no sooner.
pub spec fn is_first_count(
  first: OpenCopy?,
  record: Record,
  situation: Situation,
  option: Option,
) -> Bool {
  (if first is some(a_copy) {
    promises.is_permitted(situation, option, a_copy)
      and promises.stands_for(a_copy, record, situation, option)
      and copies.has_fixed_days(a_copy)
  })
    and every other: OpenCopy {
      if promises.is_permitted(situation, option, other)
          and promises.stands_for(other, record, situation, option) {
        first is some(a_copy) and is_as_early(a_copy, other)
      }
    }
}

pub fn counted_under(embargo_ends: Date, record: Record, situation: Situation) -> OpenCopy? {
  if record.deposit.public is some(opened) and record.deposit.is_open(situation.today) {
    // Until the paper is submitted, a preprint is judged as it will be on that day.
    if embargo_ends > max(situation.today, situation.dates.submitted) { return none }
    return record.opened_on(max(opened, embargo_ends))
  }

  record.opened_on(max(situation.today, embargo_ends))
}

// It's none if no permission covers the copy's version, place and license.
pub fn first_embargo_end(record: Record, situation: Situation, option: Option) -> Date? {
  claim promises.is_first_embargo_end(result, record, situation, option)

  covering = option.permissions.filter(
    permission => permission.version == record.deposit.version
      and permission.licenses.has(record.deposit.license)
      and reaches(permission, :repository(record.archive), situation)
  )

  covering.map(permission => permission.embargo_ends.date(situation.dates)).min()
}
