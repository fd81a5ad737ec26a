// What it means for a plan to be right. Only claims use these definitions, and they're kept apart
// from the code that makes plans so that one slip can't change both.
import time { Date }
import ./copies { OpenCopy, Version, Window }
import ./dates { Timeline, When }
import ./journals { Option }
import ./names { Name }
import ./policies { Policy, Route }
import ./records { Record }
import ./situations { Situation }

// A single permission has to cover the version, the place, the license and the date together.
pub spec fn is_permitted(situation: Situation, option: Option, a_copy: OpenCopy) -> Bool {
  any permission in option.permissions {
    permission.version == a_copy.version
      and a_copy.host.is_among(permission.places)
      and permission.licenses.has(a_copy.license)
      and a_copy.public.from >= permission.embargo_ends.date(situation.dates)
      and if permission.funder is some(funder) { situation.funders.has(funder) }
  }
}

// The repository takes this copy, and wouldn't show it before the day that's planned.
pub spec fn is_hosted(situation: Situation, a_copy: OpenCopy) -> Bool {
  any repository in situation.repositories {
    repository.host() == a_copy.host
      and repository.versions.has(a_copy.version)
      and (if repository.licenses is some(licenses) { licenses.has(a_copy.license) })
      and (repository.holds_embargoed or a_copy.deposit == a_copy.public)
  }
}

pub spec fn has_a_day(window: Window) -> Bool {
  if window.by is some(deadline) { window.from <= deadline }
}

// The authors have the submitted manuscript before they submit it.
pub spec fn exists_on(day: Date, version: Version, dates: Timeline) -> Bool {
  match version {
    :submitted => true
    :accepted => dates.accepted <= day
    :published => dates.published <= day
  }
}

// The authors can keep to these dates.
pub spec fn is_timely(situation: Situation, a_copy: OpenCopy) -> Bool {
  situation.today <= a_copy.deposit.from
    and exists_on(a_copy.deposit.from, a_copy.version, situation.dates)
    and a_copy.deposit.from <= a_copy.public.from
    and a_copy.deposit.meets(a_copy.public.by)
    and has_a_day(a_copy.deposit)
    and has_a_day(a_copy.public)
}

pub spec fn is_record_of(record: Record, a_copy: OpenCopy) -> Bool {
  a_copy.host == :repository(record.archive)
    and a_copy.version == record.deposit.version
    and a_copy.license == record.deposit.license
}

pub spec fn is_recorded(situation: Situation, a_copy: OpenCopy) -> Bool {
  any record in situation.recorded { is_record_of(record, a_copy) }
}

// The authors can still deposit this copy, and it repeats no deposit that they've made.
pub spec fn is_new(situation: Situation, a_copy: OpenCopy) -> Bool {
  is_hosted(situation, a_copy)
    and is_timely(situation, a_copy)
    and not is_recorded(situation, a_copy)
}

pub spec fn is_open(record: Record, situation: Situation) -> Bool {
  record.deposit.public is some(day) and day <= situation.today
}

// Some permission's embargo on the copy ends by today, or by submission if that's later.
pub spec fn may_stay_open(record: Record, situation: Situation, option: Option) -> Bool {
  is_permitted(situation, option, record.opened_on(max(situation.today, situation.dates.submitted)))
}

// The copy is this recorded deposit, with its real upload. If that's open, it counts from no sooner
// than it opened, and only if it may stay open. If it's closed, it opens today at the soonest.
pub spec fn stands_for(
  a_copy: OpenCopy,
  record: Record,
  situation: Situation,
  option: Option,
) -> Bool {
  is_record_of(record, a_copy)
    and a_copy.deposit == Window { from: record.deposit.uploaded, by: record.deposit.uploaded }
    and has_a_day(a_copy.public)
    and if record.deposit.public is some(day) and day <= situation.today {
      day <= a_copy.public.from and may_stay_open(record, situation, option)
    } else {
      situation.today <= a_copy.public.from
    }
}

// Whether it's new or recorded, a copy needs a permission for the day that it counts from.
pub spec fn is_allowed(situation: Situation, option: Option, a_copy: OpenCopy) -> Bool {
  is_permitted(situation, option, a_copy)
    and (is_new(situation, a_copy)
      or any record in situation.recorded { stands_for(a_copy, record, situation, option) })
}

pub spec fn is_banned(license: Name, situation: Situation) -> Bool {
  any policy in situation.policies { policy.banned_licenses.has(license) }
}

// The copy is open, though the journal or a policy doesn't allow it.
pub spec fn is_exposed(record: Record, situation: Situation, option: Option) -> Bool {
  is_open(record, situation)
    and (not may_stay_open(record, situation, option)
      or is_banned(record.deposit.license, situation))
}

pub spec fn is_in_time(window: Window, deadline: When?, dates: Timeline) -> Bool {
  if deadline is some(when) { window.by is some(last) and last <= when.date(dates) }
}

pub spec fn follows(a_copy: OpenCopy, route: Route, dates: Timeline) -> Bool {
  a_copy.host.is_among(route.places)
    and route.versions.has(a_copy.version)
    and (if route.licenses is some(licenses) { licenses.has(a_copy.license) })
    and is_in_time(a_copy.deposit, route.deposit_by, dates)
    and is_in_time(a_copy.public, route.public_by, dates)
}

pub spec fn serves(a_copy: OpenCopy, policy: Policy, dates: Timeline) -> Bool {
  any route in policy.routes { follows(a_copy, route, dates) }
}

pub spec fn satisfies(option: Option, chosen: [OpenCopy], policy: Policy, dates: Timeline) -> Bool {
  has_open_copy = policy.routes.is_empty()
    or (option.journal_copy(dates) is some(a_copy) and serves(a_copy, policy, dates))
    or any a_copy in chosen { serves(a_copy, policy, dates) }

  has_open_copy
    and not policy.banned_models.has(option.model)
    and (if option.open_access is some(access) { not policy.banned_licenses.has(access.license) })
    and every a_copy in chosen { not policy.banned_licenses.has(a_copy.license) }
}

// Publishing by this option with these copies, new or recorded, satisfies every policy within the
// journal's terms.
pub spec fn is_compliant(situation: Situation, option: Option, chosen: [OpenCopy]) -> Bool {
  (every a_copy in chosen { is_allowed(situation, option, a_copy) })
    and (every record in situation.recorded { not is_exposed(record, situation, option) })
    and every policy in situation.policies { satisfies(option, chosen, policy, situation.dates) }
}

// The copy is the journal's own, or one in a repository that the journal allows.
pub spec fn is_possible(situation: Situation, option: Option, a_copy: OpenCopy) -> Bool {
  option.journal_copy(situation.dates) == a_copy or is_allowed(situation, option, a_copy)
}

// The journal allows this copy, and no policy bans it.
pub spec fn is_usable(situation: Situation, option: Option, a_copy: OpenCopy) -> Bool {
  is_allowed(situation, option, a_copy)
    and every policy in situation.policies { not policy.banned_licenses.has(a_copy.license) }
}

// The policy wants no open copy, or there's some way to give it one.
pub spec fn can_be_served(policy: Policy, situation: Situation, option: Option) -> Bool {
  policy.routes.is_empty()
    or (option.journal_copy(situation.dates) is some(a_copy)
      and serves(a_copy, policy, situation.dates))
    or any a_copy: OpenCopy {
      is_usable(situation, option, a_copy) and serves(a_copy, policy, situation.dates)
    }
}

// The journal permits the copy to be public from that day on, and no sooner. With none, it never
// does.
pub spec fn is_first_embargo_end(
  first: Date?,
  record: Record,
  situation: Situation,
  option: Option,
) -> Bool {
  every day: Date {
    is_permitted(situation, option, record.opened_on(day)) == (first is some(end) and end <= day)
  }
}

// The journal permits the recorded copy to open on that day, and no policy bans it.
pub spec fn may_open_on(day: Date, record: Record, situation: Situation, option: Option) -> Bool {
  is_permitted(situation, option, record.opened_on(day))
    and not is_banned(record.deposit.license, situation)
}
