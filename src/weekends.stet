// Brings a plan's weekend deadlines forward to Friday. This is done to a finished plan, so that its
// deposits and routes are still chosen by the policies' real deadlines.
import time { Date }
import ./copies { OpenCopy, Window }
import ./journals { Option }
import ./plans { Plan }
import ./promises
import ./releases { Release }
import ./situations { Situation }

const friday = 5

// The plans only differ in their deadlines and warnings.
pub spec fn is_brought_forward(given: Plan, real: Plan) -> Bool {
  claim if result { has_close_deadlines(given, real) }

  given == Plan {
    ..real,
    change_release: given.change_release,
    recorded: given.recorded,
    deposits: given.deposits,
  }
    and given.recorded.size == real.recorded.size
    and (every at, release in real.recorded { is_same_release(given.recorded[at], release) })
    and given.deposits.size == real.deposits.size
    and every at, open in real.deposits { is_same_copy(given.deposits[at], open) }
}

spec fn is_same_release(given: Release, real: Release) -> Bool {
  given.number == real.number and given.state == real.state and match real.public {
    some(window) => given.public is some(shorter) and is_off_weekend(shorter, window)
    none => given.public is none
  }
}

spec fn is_same_copy(given: OpenCopy, real: OpenCopy) -> Bool {
  given == OpenCopy { ..real, deposit: given.deposit, public: given.public }
    and is_off_weekend(given.deposit, real.deposit)
    and is_off_weekend(given.public, real.public)
}

// The deadline is the Friday before its weekend if the window has that day, and otherwise stays.
spec fn is_off_weekend(given: Window, real: Window) -> Bool {
  given.from == real.from and match real.by {
    some(deadline) => given.by is some(day)
      and if deadline.weekday() is 6 | 7
          and deadline.day_number() - real.from.day_number() >= deadline.weekday() - 5 {
            day.weekday() == 5 and is_a_little_sooner(day, deadline)
          } else {
            day == deadline
          }
    none => given.by is none
  }
}

// No deadline is added or dropped, or is later, or is more than two days earlier.
pub spec fn has_close_deadlines(given: Plan, real: Plan) -> Bool {
  given.recorded.size == real.recorded.size
    and (every at, release in real.recorded {
      is_close(given.recorded[at].public?.by, release.public?.by)
    })
    and given.deposits.size == real.deposits.size
    and every at, open in real.deposits {
      is_close(given.deposits[at].deposit.by, open.deposit.by)
        and is_close(given.deposits[at].public.by, open.public.by)
    }
}

spec fn is_close(given: Date?, real: Date?) -> Bool {
  match real {
    some(deadline) => given is some(day) and is_a_little_sooner(day, deadline)
    none => given is none
  }
}

spec fn is_a_little_sooner(day: Date, deadline: Date) -> Bool {
  0 <= deadline.day_number() - day.day_number() <= 2
}

pub fn avoid(plan: Plan, situation: Situation) -> Plan {
  proved require plan.recorded.size == situation.recorded.size
  claim is_brought_forward(result, plan)

  // A plan stays sound, even if it was made for policies that waivers have eased.
  claim every eased: Situation {
    every option: Option {
      if eased.today == situation.today
          and eased.recorded == situation.recorded
          and plans.is_sound(plan, eased, option) {
        plans.is_sound(result, eased, option)
      }
    }
  }

  recorded =
    plan.recorded.map(release => Release { ..release, public: release.public.map(shorten) })
  given = Plan {
    ..plan,
    change_release: releases.to_change(recorded, situation),
    recorded,
    deposits: plan.deposits.map(shorten_both),
  }

  prove every eased: Situation {
    every option: Option {
      every made: List<OpenCopy> {
        if plans.complies_with(made, plan, eased, option) {
          any shorter: List<OpenCopy> { plans.complies_with(shorter, given, eased, option) }
        }
      }
    }
  } by {
    still_complies(made, made.map(shorten_both), plan, given, eased, option)
  }

  given
}

proof fn still_complies(
  made: List<OpenCopy>,
  shorter: List<OpenCopy>,
  real: Plan,
  given: Plan,
  situation: Situation,
  option: Option,
) {
  require plans.complies_with(made, real, situation, option)
  require given.routes == real.routes, given.journal_copy == real.journal_copy
  require shorter == made.map(shorten_both), given.deposits == real.deposits.map(shorten_both)
  require given.recorded.size == real.recorded.size
  require every at, release in real.recorded {
    given.recorded[at].public == release.public.map(shorten)
  }

  claim plans.complies_with(shorter, given, situation, option)

  prove every open in shorter { releases.is_listed(open, given.recorded, situation) }
  prove every open in made + real.deposits { (shorter + given.deposits).has(shorten_both(open)) }
  prove promises.is_compliant(situation, option, shorter + given.deposits)

  plans.routes_are_still_named(
    real,
    made + real.deposits,
    given,
    shorter + given.deposits,
    situation,
  )
}

fn shorten_both(open: OpenCopy) -> OpenCopy {
  claim is_same_copy(result, open)
  claim every situation: Situation {
    if promises.is_timely(situation, open) { promises.is_timely(situation, result) }
  }

  OpenCopy { ..open, deposit: shorten(open.deposit), public: shorten(open.public) }
}

// A window that starts on the weekend of its deadline has no Friday, so it stays as it is.
fn shorten(window: Window) -> Window {
  claim is_off_weekend(result, window)

  // The authors are always left a day, and it's only a weekend if they had no other.
  claim if promises.has_a_day(window) { promises.has_a_day(result) }
  claim every day: Date {
    if window.includes(day) and day.weekday() <= 5 {
      result.includes(day) and not (result.by?.weekday() is some(6 | 7))
    }
  }

  deadline = window.by else return window
  if deadline.weekday() <= friday { return window }
  last_friday = deadline.day_number() - (deadline.weekday() - friday)
  if last_friday < window.from.day_number() { return window }
  Window { ..window, by: Date.from_day_number(last_friday) }
}
