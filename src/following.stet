// Proves that authors who follow a plan, and record what they do, still have a way to comply.
import time { Date }
import ./catalogs { Catalog }
import ./copies { OpenCopy, Window }
import ./easing
import ./finder
import ./journals { Option }
import ./leniency
import ./obstacles
import ./papers { Paper }
import ./plans { Plan }
import ./promises
import ./records { Deposit, Record }
import ./releases { Release }
import ./situations { Situation }
import ./validity
import ./verdicts

// If the authors follow a plan and record what they do, that option has a plan on every later day.
pub proof fn a_followed_plan_lasts(
  catalog: Catalog,
  paper: Paper,
  today: Date,
  plan: Plan,
  revised: Paper,
  later: Date,
) {
  require finder.find(catalog, paper, today) returns advice and advice.plans.has(plan)
  require revised == Paper { ..paper, option: revised.option, deposits: revised.deposits }
  require revised.option == paper.option or revised.option == plan.option
  require validity.is_answerable(catalog, revised, later)
  require was_followed(plan, Situation(catalog, paper, today), Situation(catalog, revised, later))

  claim if finder.find(catalog, revised, later) returns next {
    verdicts.has_plan(next.plans, plan.option)
  }

  if finder.find(catalog, revised, later) returns _ {
    spec at_first = Situation(catalog, paper, today)
    spec at_last = Situation(catalog, revised, later)
    spec journal = catalog.journal_of(paper)

    // Recording deposits doesn't change which policies the paper is under.
    prove situations.in_scope(catalog.policies, revised)
      == situations.in_scope(catalog.policies, paper)
    prove at_last.policies == at_first.policies
    prove verdicts.is_rightly_offered(plan, at_first, journal, paper)
    prove every option in journal.options {
      every amended: Option {
        every same: Option {
          if easing.is_amended(amended, option, paper.waivers)
              and easing.is_amended(same, option, paper.waivers)
              and plans.is_sound(plan, at_first, amended) {
            obstacles.count(at_last, same) == 0
          }
        }
      }
    } by {
      nothing_blocks(plan, at_first, at_last, amended)
      leniency.nothing_is_undone(at_last, same, at_last, amended)
    }
  }
}

// Between the two days, the authors have done what the plan told them to, and nothing else. Their
// old deposits keep their numbers.
pub spec fn was_followed(plan: Plan, earlier: Situation, later: Situation) -> Bool {
  earlier.today <= later.today
    and plan.recorded.size == earlier.recorded.size
    and earlier.recorded.size <= later.recorded.size
    and (every at, record in later.recorded {
      if at < earlier.recorded.size {
        was_released(record, earlier.recorded[at], plan.recorded[at], later.today)
      } else {
        any a_copy in plan.deposits { promises.is_record_of(record, a_copy) }
      }
    })
    and every a_copy in plan.deposits { is_under_way(a_copy, later) }
}

spec fn was_released(record: Record, was: Record, release: Release, today: Date) -> Bool {
  record.archive == was.archive
    and record.deposit == Deposit { ..was.deposit, public: record.deposit.public }
    and match release.state {
      :open => record.deposit.public == was.deposit.public
      :keep_closed => not (record.deposit.public is some(day) and day <= today)
      :to_open => release.public is some(window) and keeps_to(record, window, today)
    }
}

// It was uploaded on one of its days, or there's still time.
spec fn is_under_way(a_copy: OpenCopy, situation: Situation) -> Bool {
  (promises.is_recorded(situation, a_copy) or has_time_left(a_copy.deposit, situation.today))
    and every record in situation.recorded {
      if promises.is_record_of(record, a_copy) {
        is_within(record.deposit.uploaded, a_copy.deposit)
          and keeps_to(record, a_copy.public, situation.today)
      }
    }
}

// It opened on one of the window's days, or there's still time.
spec fn keeps_to(record: Record, window: Window, today: Date) -> Bool {
  if record.deposit.public is some(day) and day <= today {
    is_within(day, window)
  } else {
    has_time_left(window, today)
  }
}

spec fn is_within(day: Date, window: Window) -> Bool {
  window.from <= day and has_time_left(window, day)
}

spec fn has_time_left(window: Window, today: Date) -> Bool {
  if window.by is some(deadline) { today <= deadline }
}

pub proof fn nothing_blocks(plan: Plan, earlier: Situation, later: Situation, option: Option) {
  require later == Situation { ..earlier, today: later.today, recorded: later.recorded }
  require plans.is_sound(plan, earlier, option), was_followed(plan, earlier, later)

  claim obstacles.count(later, option) == 0

  prove every made: List<OpenCopy> {
    if plans.complies_with(made, plan, earlier, option) { obstacles.count(later, option) == 0 }
  } by {
    prove every a_copy in plan.deposits { promises.is_usable(earlier, option, a_copy) }
    prove every at, record in later.recorded { not promises.is_exposed(record, later, option) } by {
      is_not_exposed(at, plan, earlier, later, option)
    }

    prove every a_copy in made { has_stand_in(a_copy, later, option) } by {
      recorded_copy_lasts(a_copy, plan, earlier, later, option)
    }

    prove every a_copy in plan.deposits { has_stand_in(a_copy, later, option) } by {
      new_copy_lasts(a_copy, earlier, later, option)
    }

    still_complies(made + plan.deposits, earlier, later, option)
  }
}

// There's a usable copy that meets whatever deadlines this one did.
spec fn has_stand_in(a_copy: OpenCopy, situation: Situation, option: Option) -> Bool {
  any other: OpenCopy { stands_in(other, a_copy, situation, option) }
}

spec fn stands_in(other: OpenCopy, a_copy: OpenCopy, situation: Situation, option: Option) -> Bool {
  promises.is_usable(situation, option, other)
    and other.host == a_copy.host
    and other.version == a_copy.version
    and other.license == a_copy.license
    and other.deposit.meets(a_copy.deposit.by)
    and other.public.meets(a_copy.public.by)
}

proof fn still_complies(all: [OpenCopy], earlier: Situation, later: Situation, option: Option) {
  require later == Situation { ..earlier, today: later.today, recorded: later.recorded }
  require promises.is_compliant(earlier, option, all)
  require every a_copy in all { has_stand_in(a_copy, later, option) }
  require every record in later.recorded { not promises.is_exposed(record, later, option) }

  claim obstacles.count(later, option) == 0

  prove every policy in later.policies { not policy.bans(option) }
  prove every policy in later.policies { promises.can_be_served(policy, later, option) }
}

proof fn is_not_exposed(
  at: Size,
  plan: Plan,
  earlier: Situation,
  later: Situation,
  option: Option,
) {
  require later == Situation { ..earlier, today: later.today, recorded: later.recorded }
  require at < later.recorded.size, was_followed(plan, earlier, later)
  require releases.are_right(plan.recorded, earlier, option)
  require every record in earlier.recorded { not promises.is_exposed(record, earlier, option) }
  require every a_copy in plan.deposits { promises.is_usable(earlier, option, a_copy) }

  claim not promises.is_exposed(later.recorded[at], later, option)

  spec record = later.recorded[at]
  if record.deposit.public is some(day) and day <= later.today {
    if at >= earlier.recorded.size {
      prove promises.may_open_on(day, record, earlier, option)
    } else if not promises.is_open(earlier.recorded[at], earlier) {
      prove promises.may_open_on(day, earlier.recorded[at], earlier, option)
    }
  }
}

proof fn recorded_copy_lasts(
  a_copy: OpenCopy,
  plan: Plan,
  earlier: Situation,
  later: Situation,
  option: Option,
) {
  require later == Situation { ..earlier, today: later.today, recorded: later.recorded }
  require was_followed(plan, earlier, later), releases.are_right(plan.recorded, earlier, option)
  require promises.is_usable(earlier, option, a_copy),
    releases.is_listed(a_copy, plan.recorded, earlier)

  claim has_stand_in(a_copy, later, option)

  prove every at, was in earlier.recorded {
    if promises.is_record_of(was, a_copy)
        and (promises.is_open(was, earlier) or plan.recorded[at].public == a_copy.public) {
      has_stand_in(a_copy, later, option)
    }
  } by {
    prove promises.stands_for(a_copy, was, earlier, option)
    if promises.is_open(was, earlier) {
      prove promises.stands_for(a_copy, later.recorded[at], later, option)
      prove stands_in(a_copy, a_copy, later, option)
    } else {
      record_stands_in(later.recorded[at], a_copy, later, option)
    }
  }
}

proof fn new_copy_lasts(a_copy: OpenCopy, earlier: Situation, later: Situation, option: Option) {
  require later == Situation { ..earlier, today: later.today, recorded: later.recorded }
  require promises.is_new(earlier, a_copy), promises.is_usable(earlier, option, a_copy)
  require is_under_way(a_copy, later)

  claim has_stand_in(a_copy, later, option)

  if later.recorded.first_where(each => promises.is_record_of(each, a_copy)) is some(record) {
    record_stands_in(record, a_copy, later, option)
  } else {
    spec put_off = OpenCopy {
      ..a_copy,
      deposit: Window.only(max(a_copy.deposit.from, later.today)),
      public: Window.only(max(a_copy.public.from, later.today)),
    }

    // A copy that isn't uploaded yet can still be uploaded today.
    prove promises.is_new(later, put_off)
  }
}

proof fn record_stands_in(record: Record, a_copy: OpenCopy, situation: Situation, option: Option) {
  require situation.recorded.has(record), promises.is_record_of(record, a_copy)
  require promises.is_permitted(situation, option, a_copy),
    not promises.is_banned(a_copy.license, situation)
  require has_time_left(a_copy.deposit, record.deposit.uploaded), promises.has_a_day(a_copy.public)
  require keeps_to(record, a_copy.public, situation.today)

  claim has_stand_in(a_copy, situation, option)

  spec opens = if record.deposit.public is some(day) and day <= situation.today {
    day
  } else {
    max(a_copy.public.from, situation.today)
  }

  // The stand-in is the recorded copy, on the day that it opened or the first that's left.
  prove stands_in(record.opened_on(opens), a_copy, situation, option)
}
