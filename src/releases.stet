// Says what's left to do with each recorded deposit.
import time { Date }
import ./copies { OpenCopy, Window }
import ./journals { Option }
import ./planner
import ./promises
import ./records { Record }
import ./schedule
import ./situations { Situation }

pub type ReleaseState = open | keep_closed | to_open

// Only a copy that's to be opened has a window.
pub data Release { number: Int, state: ReleaseState, public: Window? = none }

// Each recorded deposit is listed in order, in its real state. A closed one's window starts on the
// first day that it may open, and it's only kept closed if there's no such day.
pub spec fn are_right(listed: [Release], situation: Situation, option: Option) -> Bool {
  listed.size == situation.recorded.size and every at, record in situation.recorded {
    listed[at].number == at + 1
      and (listed[at].state == :open) == promises.is_open(record, situation)
      and (listed[at].state == :to_open) == (listed[at].public is not none)
      and (promises.is_open(record, situation)
        or is_first_day(listed[at].public?.from, record, situation, option))
  }
}

spec fn is_first_day(first: Date?, record: Record, situation: Situation, option: Option) -> Bool {
  every day: Date {
    (situation.today <= day and promises.may_open_on(day, record, situation, option))
      == (first is some(start) and start <= day)
  }
}

// The copy is a recorded one that's open, or that's listed with this window.
pub spec fn is_listed(a_copy: OpenCopy, listed: [Release], situation: Situation) -> Bool {
  any at, record in situation.recorded {
    promises.is_record_of(record, a_copy)
      and (promises.is_open(record, situation) or listed.get(at)?.public == a_copy.public)
  }
}

// These are just the closed copies that are set to open when they may not, or after the deadline
// that they're listed with.
pub spec fn are_the_warnings(
  numbers: [Int],
  listed: [Release],
  situation: Situation,
  option: Option,
) -> Bool {
  (every number in numbers { 1 <= number <= situation.recorded.size })
    and every at, record in situation.recorded {
      numbers.has(at + 1)
        == (record.deposit.public is some(day)
          and situation.today < day
          and (not promises.may_open_on(day, record, situation, option)
            or (listed.get(at)?.public?.by is some(deadline) and deadline < day)))
    }
}

// Each recorded deposit has a copy if it can give a usable one.
pub spec fn are_their_copies(made: [OpenCopy?], situation: Situation, option: Option) -> Bool {
  made.size == situation.recorded.size
    and every at, record in situation.recorded { is_its_copy(made[at], record, situation, option) }
}

spec fn is_its_copy(made: OpenCopy?, record: Record, situation: Situation, option: Option) -> Bool {
  (if made is some(a_copy) {
    promises.stands_for(a_copy, record, situation, option)
      and promises.is_permitted(situation, option, a_copy)
      and not promises.is_banned(a_copy.license, situation)
  })
    and (promises.is_open(record, situation)
      or is_first_day(made?.public.from, record, situation, option))
}

pub spec fn serve_all_they_can(made: [OpenCopy?], situation: Situation, option: Option) -> Bool {
  every policy in situation.policies {
    if policy.needs_deposit(option, situation.dates)
        and planner.has_recorded_copy(policy, situation, option) {
      any each in made {
        each is some(a_copy) and promises.serves(a_copy, policy, situation.dates)
      }
    }
  }
}

// Returns the copy that each recorded deposit gives, if any, with no deadline. This is for a
// blocked option, which has no plan for a policy to rely on.
pub fn unscheduled_copies(situation: Situation, option: Option) -> List<OpenCopy?> {
  claim are_their_copies(result, situation, option)
  claim every made in result { made?.public.by is none }

  var made = first_copies(situation, option)
  for edit entry in made {
    if edit entry is some(a_copy) { a_copy.public.by = none }
  }

  made
}

fn first_copies(situation: Situation, option: Option) -> List<OpenCopy?> {
  claim are_their_copies(result, situation, option)
  claim every at, record in situation.recorded {
    result[at] == planner.candidate(record, situation, option)
  }

  situation.recorded.map(record => planner.candidate(record, situation, option))
}

// Returns the copy that each recorded deposit gives, if any. A closed one has the latest deadline
// that the policies which rely on it allow.
pub fn scheduled_copies(situation: Situation, option: Option) -> List<OpenCopy?> {
  claim are_their_copies(result, situation, option)
  claim serve_all_they_can(result, situation, option)

  wanting = situation.policies.filter(policy => policy.needs_deposit(option, situation.dates))
  var made = first_copies(situation, option)
  for at in last_to_open_first(situation.recorded) {
    invariant are_their_copies(made, situation, option)
    invariant every policy in wanting {
      if planner.has_recorded_copy(policy, situation, option) {
        schedule.is_served(policy, made, situation.dates)
      }
    }

    if situation.recorded[at].deposit.is_open(situation.today) { continue }
    schedule.extend_deadlines(edit made, at, :uploaded, wanting, situation.dates)
  }

  made
}

// So if several copies could serve a policy, the one that's set to open first is left with its
// deadline. New copies have no such day, and are taken in the order that they were chosen.
fn last_to_open_first(recorded: [Record]) -> List<Int> {
  claim every at in result { 0 <= at < recorded.size }

  ranked = List.filled_by(recorded.size, at => (schedule.lateness(recorded[at].deposit.public), at))
  ranked.sorted().reversed().map(((_, at)) => at)
}

pub fn list(made: [OpenCopy?], situation: Situation) -> List<Release> {
  proved require made.size == situation.recorded.size
  claim result.size == made.size
  claim every at, record in situation.recorded {
    result[at].number == at + 1
      and (result[at].state == :open) == promises.is_open(record, situation)
      and (result[at].state == :to_open) == (result[at].public is not none)
      and result[at].public
        == if promises.is_open(record, situation) { none } else { made[at]?.public }
  }

  var listed = List<Release>()
  for at, record in situation.recorded {
    number = at + 1
    if record.deposit.is_open(situation.today) {
      listed.push(Release { number, state: :open })
    } else if made[at] is some(a_copy) {
      listed.push(Release { number, state: :to_open, public: a_copy.public })
    } else {
      listed.push(Release { number, state: :keep_closed })
    }
  }

  listed
}

// The numbers of the closed copies that are set to open on a day that their windows don't have. One
// that must stay closed has no window.
pub fn to_change(listed: [Release], situation: Situation) -> List<Int> {
  proved require listed.size == situation.recorded.size
  claim every number in result { 1 <= number <= listed.size }
  claim every at, record in situation.recorded {
    result.has(at + 1)
      == (record.deposit.public is some(day)
        and situation.today < day
        and not (listed[at].public is some(window) and window.includes(day)))
  }

  var numbers = List<Int>()
  for at, record in situation.recorded {
    day = record.deposit.public else continue
    if record.deposit.is_open(situation.today) { continue }
    is_fine = listed[at].public is some(window) and window.includes(day)
    if not is_fine { numbers.push(at + 1) }
  }

  numbers
}
