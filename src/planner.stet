// Chooses copies that, with one publishing option, satisfy every policy together.
import time { Date }
import ./copies { OpenCopy, Version, Window }
import ./dates { Timeline }
import ./exposures
import ./journals { Option }
import ./obstacles
import ./permissions
import ./policies { Policy }
import ./promises
import ./records { Record }
import ./schedule
import ./situations { Situation }

// Returns the new copies to deposit, or none if no choice of them would comply.
pub fn choose_copies(situation: Situation, option: Option) -> List<OpenCopy>? {
  claim if result is some(found) { complete_the_records(found, situation, option) }
  claim (result is not none) == (obstacles.count(situation, option) == 0)

  if not can_comply(situation, option) { return none }
  made = situation.recorded.filter_map(record => candidate(record, situation, option))
  waiting =
    situation.policies.filter(policy => not can_serve(policy, option, made, situation.dates))
  prove every policy in waiting {
    every a_copy in candidates(situation, option) {
      if policy.accepts(a_copy, situation.dates) { promises.is_new(situation, a_copy) }
    }
  } by {
    only_new_ones_serve(policy, a_copy, situation, option)
  }

  chosen = cover(waiting, candidates(situation, option), situation.dates)
  prove every a_copy in chosen {
    promises.is_new(situation, a_copy) and promises.is_usable(situation, option, a_copy)
  }

  schedule.for_new(chosen, waiting, situation.dates)
}

// These copies are new and usable, and serve each policy that the copies at hand can't.
pub spec fn complete_the_records(found: [OpenCopy], situation: Situation, option: Option) -> Bool {
  (every a_copy in found {
    promises.is_new(situation, a_copy) and promises.is_usable(situation, option, a_copy)
  })
    and every policy in situation.policies {
      promises.satisfies(option, found, policy, situation.dates)
        or has_recorded_copy(policy, situation, option)
    }
}

pub spec fn has_recorded_copy(policy: Policy, situation: Situation, option: Option) -> Bool {
  any record in situation.recorded {
    candidate(record, situation, option) is some(a_copy)
      and promises.serves(a_copy, policy, situation.dates)
  }
}

proof fn only_new_ones_serve(
  policy: Policy,
  a_copy: OpenCopy,
  situation: Situation,
  option: Option,
) {
  require not has_recorded_copy(policy, situation, option)
  require promises.is_usable(situation, option, a_copy),
    promises.serves(a_copy, policy, situation.dates)

  claim promises.is_new(situation, a_copy)

  prove every record in situation.recorded {
    if promises.stands_for(a_copy, record, situation, option) {
      candidate(record, situation, option) is some(first)
        and promises.serves(first, policy, situation.dates)
    }
  }
}

pub fn can_comply(situation: Situation, option: Option) -> Bool {
  claim result == (obstacles.count(situation, option) == 0)

  if situation.recorded.any(record => exposures.blocks(record, situation, option)) { return false }
  usable = candidates(situation, option)
  prove every policy in situation.policies {
    can_satisfy(policy, option, usable, situation.dates)
      == (obstacles.count_for(policy, situation, option) == 0)
  } by {
    candidates_decide(policy, usable, situation, option)
  }

  situation.policies.all(policy => can_satisfy(policy, option, usable, situation.dates))
}

// If any copies at all would comply, on any dates, the planner finds some that do.
pub proof fn no_plan_is_missed(situation: Situation, option: Option, other: [OpenCopy]) {
  require promises.is_compliant(situation, option, other)

  claim if choose_copies(situation, option) returns chosen { chosen is not none }
  claim obstacles.count(situation, option) == 0

  prove every policy in situation.policies { promises.can_be_served(policy, situation, option) }
}

// However long it is until submission, nothing blocks an option if a preprint that's posted today
// would complete the other copies, and the journal and a repository would have it.
pub proof fn no_preprint_is_overlooked(
  situation: Situation,
  option: Option,
  preprint: OpenCopy,
  others: [OpenCopy],
) {
  require preprint.version == :submitted, not promises.is_recorded(situation, preprint)
  require preprint.deposit == Window.only(situation.today), preprint.public == preprint.deposit
  require promises.is_permitted(situation, option, preprint),
    promises.is_hosted(situation, preprint)
  require every a_copy in others { promises.is_allowed(situation, option, a_copy) }
  require every record in situation.recorded { not promises.is_exposed(record, situation, option) }
  require every policy in situation.policies {
    promises.satisfies(option, others + [preprint], policy, situation.dates)
  }

  claim obstacles.count(situation, option) == 0

  no_plan_is_missed(situation, option, others + [preprint])
}

// A version is never deposited on the strength of permissions for other versions.
pub proof fn no_permission_is_borrowed(situation: Situation, option: Option, version: Version) {
  require every permission in option.permissions { permission.version != version }

  claim if choose_copies(situation, option) is some(chosen) {
    every a_copy in chosen { a_copy.version != version }
  }
}

// On a day when a version is still under all of its embargoes, no copy of it is opened, and none
// has been given to a repository that can't keep it closed.
pub proof fn nothing_leaks(situation: Situation, option: Option, version: Version, day: Date) {
  require every permission in option.permissions {
    if permission.version == version { day < permission.embargo_ends.date(situation.dates) }
  }

  claim if choose_copies(situation, option) is some(chosen) {
    every a_copy in chosen {
      if a_copy.version == version { is_hidden(a_copy, day, situation) }
    }
  }
}

spec fn is_hidden(a_copy: OpenCopy, day: Date, situation: Situation) -> Bool {
  can_be_closed = any repository in situation.repositories {
    repository.host() == a_copy.host and repository.holds_embargoed
  }

  day < a_copy.public.from and (can_be_closed or day < a_copy.deposit.from)
}

pub fn can_satisfy(policy: Policy, option: Option, usable: [OpenCopy], dates: Timeline) -> Bool {
  not policy.bans(option) and can_serve(policy, option, usable, dates)
}

// Whether the policy can have the open copy that it wants.
pub fn can_serve(policy: Policy, option: Option, usable: [OpenCopy], dates: Timeline) -> Bool {
  not policy.needs_deposit(option, dates) or usable.any(a_copy => policy.accepts(a_copy, dates))
}

// The copies that the journal allows and that no policy bans.
pub fn candidates(situation: Situation, option: Option) -> List<OpenCopy> {
  claim stand_for_all(result, situation, option)

  banned = Set.of(situation.policies.flat_map(policy => policy.banned_licenses))
  permissions.allowed(situation, option).filter(a_copy => not banned.has(a_copy.license))
}

// The recorded copy on its first possible day, if the journal allows it and no policy bans it.
pub fn candidate(record: Record, situation: Situation, option: Option) -> OpenCopy? {
  claim if promises.is_banned(record.deposit.license, situation) {
    result is none
  } else {
    permissions.is_first_count(result, record, situation, option)
  }

  claim if promises.is_open(record, situation) {
    (result is none) == promises.is_exposed(record, situation, option)
  }

  if situation.bans(record.deposit.license) { return none }
  permissions.counted(record, situation, option)
}

// These copies are usable, and any other that's usable is one of them on the same or later days.
pub spec fn stand_for_all(usable: [OpenCopy], situation: Situation, option: Option) -> Bool {
  (every a_copy in usable { promises.is_usable(situation, option, a_copy) })
    and every other: OpenCopy {
      if promises.is_usable(situation, option, other) {
        any early in usable { permissions.is_as_early(early, other) }
      }
    }
}

pub proof fn candidates_decide(
  policy: Policy,
  usable: [OpenCopy],
  situation: Situation,
  option: Option,
) {
  require stand_for_all(usable, situation, option)

  claim can_serve(policy, option, usable, situation.dates)
    == promises.can_be_served(policy, situation, option)
}

// For each policy that's still unserved, takes the copy that serves the most others with it.
// Ties go to the later version, and then to the earlier opening.
fn cover(waiting: [Policy], usable: [OpenCopy], dates: Timeline) -> List<OpenCopy> {
  proved require schedule.all_served(waiting, usable, dates)
  claim never panics
  claim every a_copy in result {
    usable.has(a_copy) and any policy in waiting { policy.accepts(a_copy, dates) }
  }

  claim schedule.all_served(waiting, result, dates)

  var chosen = List<OpenCopy>()
  for at, policy in waiting {
    if chosen.any(a_copy => policy.accepts(a_copy, dates)) { continue }
    fitting = usable.filter(a_copy => policy.accepts(a_copy, dates))
    best = fitting.max_by(
      a_copy => (
        waiting[at..].count(other => other.accepts(a_copy, dates)),
        Int(a_copy.version),
        -a_copy.public.from.day_number(),
      )
    ) else panic("can_comply found a copy for each policy")
    chosen.push(best)
  }

  chosen
}
