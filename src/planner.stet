// Chooses deposits that, with one publishing option, satisfy every policy together.
import time { Date }
import ./copies { OpenCopy, Version, Window }
import ./dates { Timeline }
import ./deposits
import ./exposures
import ./journals { Option }
import ./obstacles
import ./policies { Policy }
import ./promises
import ./records { Record }
import ./schedule
import ./situations { Situation }

// Returns the new deposits to make, or none if no choice of them would comply.
pub fn choose_deposits(situation: Situation, option: Option) -> List<OpenCopy>? {
  claim if result is some(found) { complete_the_records(found, situation, option) }
  claim (result is not none) == (obstacles.count(situation, option) == 0)

  if not can_comply(situation, option) { return none }
  made = situation.recorded.filter_map(record => candidate(record, situation, option))
  waiting =
    situation.policies.filter(policy => not can_serve(policy, option, made, situation.dates))
  prove every policy in waiting {
    every open in candidates(situation, option) {
      if policy.accepts(open, situation.dates) { promises.is_new(situation, open) }
    }
  } by {
    only_new_ones_serve(policy, open, situation, option)
  }

  chosen = cover(waiting, candidates(situation, option), situation.dates)
  prove every deposit in chosen {
    promises.is_new(situation, deposit) and promises.is_usable(situation, option, deposit)
  }

  schedule.for_new(chosen, waiting, situation.dates)
}

// These deposits are new and usable, and serve each policy that the copies at hand can't.
pub spec fn complete_the_records(found: [OpenCopy], situation: Situation, option: Option) -> Bool {
  (every deposit in found {
    promises.is_new(situation, deposit) and promises.is_usable(situation, option, deposit)
  })
    and every policy in situation.policies {
      promises.satisfies(option, found, policy, situation.dates)
        or has_recorded_copy(policy, situation, option)
    }
}

pub spec fn has_recorded_copy(policy: Policy, situation: Situation, option: Option) -> Bool {
  any record in situation.recorded {
    candidate(record, situation, option) is some(open)
      and promises.serves(open, policy, situation.dates)
  }
}

proof fn only_new_ones_serve(policy: Policy, open: OpenCopy, situation: Situation, option: Option) {
  require not has_recorded_copy(policy, situation, option)
  require promises.is_usable(situation, option, open),
    promises.serves(open, policy, situation.dates)

  claim promises.is_new(situation, open)

  prove every record in situation.recorded {
    if promises.stands_for(open, record, situation, option) {
      candidate(record, situation, option) is some(first)
        and promises.serves(first, policy, situation.dates)
    }
  }
}

pub fn can_comply(situation: Situation, option: Option) -> Bool {
  claim result == (obstacles.count(situation, option) == 0)

  if situation.recorded.any(record => exposures.blocks(record, situation, option)) { return false }
  usable = candidates(situation, option)
  prove every policy in situation.policies {
    can_satisfy(policy, option, usable, situation.dates)
      == (obstacles.count_for(policy, situation, option) == 0)
  } by {
    candidates_decide(policy, usable, situation, option)
  }

  situation.policies.all(policy => can_satisfy(policy, option, usable, situation.dates))
}

// If any deposits at all would comply, on any dates, the planner finds some that do.
pub proof fn no_plan_is_missed(situation: Situation, option: Option, other: [OpenCopy]) {
  require promises.is_compliant(situation, option, other)

  claim if choose_deposits(situation, option) returns chosen { chosen is not none }
  claim obstacles.count(situation, option) == 0

  prove every policy in situation.policies { promises.can_be_served(policy, situation, option) }
}

// However long it is until submission, nothing blocks an option if a preprint that's posted today
// would complete the other deposits, and the journal and a repository would have it.
pub proof fn no_preprint_is_overlooked(
  situation: Situation,
  option: Option,
  preprint: OpenCopy,
  others: [OpenCopy],
) {
  require preprint.version == :submitted, not promises.is_recorded(situation, preprint)
  require preprint.deposit == Window.only(situation.today), preprint.public == preprint.deposit
  require promises.is_permitted(situation, option, preprint),
    promises.is_hosted(situation, preprint)
  require every deposit in others { promises.is_allowed(situation, option, deposit) }
  require every record in situation.recorded { not promises.is_exposed(record, situation, option) }
  require every policy in situation.policies {
    promises.satisfies(option, others + [preprint], policy, situation.dates)
  }

  claim obstacles.count(situation, option) == 0

  no_plan_is_missed(situation, option, others + [preprint])
}

// A version is never deposited on the strength of permissions for other versions.
pub proof fn no_permission_is_borrowed(situation: Situation, option: Option, version: Version) {
  require every permission in option.permissions { permission.version != version }

  claim if choose_deposits(situation, option) is some(chosen) {
    every deposit in chosen { deposit.version != version }
  }
}

// On a day when a version is still under all of its embargoes, no deposit of it is opened, and none
// has been given to a repository that can't keep it closed.
pub proof fn nothing_leaks(situation: Situation, option: Option, version: Version, day: Date) {
  require every permission in option.permissions {
    if permission.version == version { day < permission.embargo_ends.date(situation.dates) }
  }

  claim if choose_deposits(situation, option) is some(chosen) {
    every deposit in chosen {
      if deposit.version == version { is_hidden(deposit, day, situation) }
    }
  }
}

spec fn is_hidden(deposit: OpenCopy, day: Date, situation: Situation) -> Bool {
  can_be_closed = any repository in situation.repositories {
    repository.host() == deposit.host and repository.holds_embargoed
  }

  day < deposit.public.from and (can_be_closed or day < deposit.deposit.from)
}

pub fn can_satisfy(policy: Policy, option: Option, usable: [OpenCopy], dates: Timeline) -> Bool {
  not policy.bans(option) and can_serve(policy, option, usable, dates)
}

// Whether the policy can have the open copy that it wants.
pub fn can_serve(policy: Policy, option: Option, usable: [OpenCopy], dates: Timeline) -> Bool {
  not policy.needs_deposit(option, dates) or usable.any(deposit => policy.accepts(deposit, dates))
}

// The deposits that the journal allows and that no policy bans.
pub fn candidates(situation: Situation, option: Option) -> List<OpenCopy> {
  claim stand_for_all(result, situation, option)

  banned = Set.of(situation.policies.flat_map(policy => policy.banned_licenses))
  deposits.allowed(situation, option).filter(deposit => not banned.has(deposit.license))
}

// The recorded copy on its first possible day, if the journal allows it and no policy bans it.
pub fn candidate(record: Record, situation: Situation, option: Option) -> OpenCopy? {
  claim if promises.is_banned(record.deposit.license, situation) {
    result is none
  } else {
    deposits.is_first_count(result, record, situation, option)
  }

  claim if promises.is_open(record, situation) {
    (result is none) == promises.is_exposed(record, situation, option)
  }

  if situation.bans(record.deposit.license) { return none }
  deposits.counted(record, situation, option)
}

// These deposits are usable, and any other that's usable is one of them on the same or later days.
pub spec fn stand_for_all(usable: [OpenCopy], situation: Situation, option: Option) -> Bool {
  (every deposit in usable { promises.is_usable(situation, option, deposit) })
    and every other: OpenCopy {
      if promises.is_usable(situation, option, other) {
        any early in usable { deposits.is_as_early(early, other) }
      }
    }
}

pub proof fn candidates_decide(
  policy: Policy,
  usable: [OpenCopy],
  situation: Situation,
  option: Option,
) {
  require stand_for_all(usable, situation, option)

  claim can_serve(policy, option, usable, situation.dates)
    == promises.can_be_served(policy, situation, option)
}

// For each policy that's still unserved, takes the deposit that serves the most others with it.
// Ties go to the later version, and then to the earlier opening.
fn cover(waiting: [Policy], usable: [OpenCopy], dates: Timeline) -> List<OpenCopy> {
  proved require schedule.all_served(waiting, usable, dates)
  claim never panics
  claim every deposit in result {
    usable.has(deposit) and any policy in waiting { policy.accepts(deposit, dates) }
  }

  claim schedule.all_served(waiting, result, dates)

  var chosen = List<OpenCopy>()
  for at, policy in waiting {
    if chosen.any(deposit => policy.accepts(deposit, dates)) { continue }
    fitting = usable.filter(deposit => policy.accepts(deposit, dates))
    best = fitting.max_by(
      deposit => (
        waiting[at..].count(other => other.accepts(deposit, dates)),
        Int(deposit.version),
        -deposit.public.from.day_number(),
      )
    ) else panic("can_comply found a deposit for each policy")
    chosen.push(best)
  }

  chosen
}
