// Says what's left to do with each recorded deposit.
import time { Date }
import ./copies { OpenCopy, Window }
import ./dates { Timeline }
import ./journals { Option }
import ./planner
import ./policies { Policy }
import ./records { Record }
import ./schedule
import ./situations { Situation }

pub type ReleaseState = open | keep_closed | to_open

// Only a copy that's to be opened has a window.
pub data Release { number: Int, state: ReleaseState, public: Window? = none }

// Returns the copy that each recorded deposit gives, if any, with no deadline.
pub fn without_deadlines(situation: Situation, option: Option) -> List<OpenCopy?> {
  situation.recorded.map(
    record => planner.candidate(record, situation, option)
      .map(open => with_deadline(open, [], situation.dates))
  )
}

// Returns the copy that each recorded deposit gives, if any. A closed one has the latest deadline
// that the policies which rely on it allow.
pub fn with_deadlines(situation: Situation, option: Option) -> List<OpenCopy?> {
  wanting = situation.policies.filter(policy => policy.needs_deposit(option, situation.dates))
  var made = situation.recorded.map(record => planner.candidate(record, situation, option))
  for at in last_to_open_first(situation.recorded) {
    open = made[at] else continue
    if situation.recorded[at].is_open(situation.today) { continue }
    relying = wanting.filter(
      policy => policy.accepts(open, situation.dates)
        and not is_served(policy, made[..at], situation.dates)
        and not is_served(policy, made[at + 1..], situation.dates)
    )

    made[at] = with_deadline(open, relying, situation.dates)
  }

  made
}

// If several copies could serve a policy, the last in this order is left with its deadline.
fn last_to_open_first(recorded: [Record]) -> List<Int> {
  List
    .filled_by(recorded.size, at => at)
    .sorted_by(at => schedule.lateness(recorded[at].public))
    .reversed()
}

fn is_served(policy: Policy, made: [OpenCopy?], dates: Timeline) -> Bool {
  made.any(each => each is some(open) and policy.accepts(open, dates))
}

fn with_deadline(open: OpenCopy, relying: [Policy], dates: Timeline) -> OpenCopy {
  var extended = open
  extended.public.by = none
  for policy in relying {
    extended.public.by = schedule.earlier(extended.public.by, last_day(policy, open, dates))
  }

  extended
}

// The file is already uploaded, so the most lenient route is the one that waits longest for it to
// open.
fn last_day(policy: Policy, open: OpenCopy, dates: Timeline) -> Date? {
  followed = policy.routes.filter(route => route.accepts(open, dates))
  route = followed.max_by(each => schedule.lateness(each.public_deadline(dates)))
    else panic("a policy that relies on a copy accepts it")
  route.public_deadline(dates)
}

pub fn list(made: [OpenCopy?], situation: Situation) -> List<Release> {
  require made.size == situation.recorded.size

  var listed = List<Release>()
  for at, record in situation.recorded {
    number = at + 1
    if record.is_open(situation.today) {
      listed.push(Release { number, state: :open })
    } else if made[at] is some(open) {
      listed.push(Release { number, state: :to_open, public: open.public })
    } else {
      listed.push(Release { number, state: :keep_closed })
    }
  }

  listed
}

// The numbers of the closed copies that are set to open on a day that their windows don't have. One
// that gives no copy has no window, since it must stay closed.
pub fn to_change(made: [OpenCopy?], situation: Situation) -> List<Int> {
  require made.size == situation.recorded.size

  var numbers = List<Int>()
  for at, record in situation.recorded {
    day = record.public else continue
    if record.is_open(situation.today) { continue }
    is_fine = made[at] is some(open) and open.public.includes(day)
    if not is_fine { numbers.push(at + 1) }
  }

  numbers
}
