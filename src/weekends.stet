// Brings weekend deadlines forward to Friday. This is done to finished advice, so that each plan's
// deposits and routes are still chosen by the policies' real deadlines. The spec functions repeat
// the rule on purpose, so that one slip can't change both.
import time { Date }
import ./answers { Advice, Blocked }
import ./catalogs { Catalog }
import ./copies { OpenCopy, Window }
import ./finder
import ./journals { Option }
import ./names { Name }
import ./papers { Paper }
import ./plans { Plan }
import ./promises
import ./releases { Release }
import ./situations { Situation }
import ./validity
import ./verdicts

const friday = 5

// Moves the deadlines of every plan in the advice, whether it's offered or a blocked option shows
// it.
pub fn avoid(advice: Advice, situation: Situation) -> Advice {
  proved require every plan in advice.plans { lists_each_record(plan, situation) }
  proved require every refused in advice.blocked {
    lists_each_record(refused.if_granted, situation)
  }

  claim is_avoided(result, advice, situation)

  // All that was right about the advice still is.
  claim every at, plan in advice.plans {
    every option: Option {
      if plans.is_sound(plan, situation, option) {
        plans.is_sound(result.plans[at], situation, option)
      }
    }
  }

  claim every at, refused in advice.blocked {
    every option: Option {
      if verdicts.is_explained(refused, situation, option) {
        verdicts.is_explained(result.blocked[at], situation, option)
      }
    }
  }

  claim every name: Name {
    verdicts.times_listed(name, result.plans, result.blocked)
      == verdicts.times_listed(name, advice.plans, advice.blocked)
  }

  Advice {
    ..advice,
    plans: advice.plans.map(plan => bring_forward(plan, situation)),
    blocked: advice.blocked.map(refused => Blocked {
      ..refused,
      if_granted: bring_forward(refused.if_granted, situation),
    }),
  }
}

fn bring_forward(plan: Plan, situation: Situation) -> Plan {
  proved require lists_each_record(plan, situation)
  claim is_brought_forward(result, plan)

  // A plan stays sound, even if it was made for policies that waivers have eased.
  claim every eased: Situation {
    every option: Option {
      if eased.today == situation.today
          and eased.recorded == situation.recorded
          and plans.is_sound(plan, eased, option) {
        plans.is_sound(result, eased, option)
      }
    }
  }

  recorded =
    plan.recorded.map(release => Release { ..release, public: release.public.map(shorten) })
  given = Plan {
    ..plan,
    change_release: releases.to_change(recorded, situation),
    recorded,
    deposits: plan.deposits.map(shorten_both),
  }

  prove every eased: Situation {
    every option: Option {
      every made: List<OpenCopy> {
        if plans.complies_with(made, plan, eased, option) {
          any shorter: List<OpenCopy> { plans.complies_with(shorter, given, eased, option) }
        }
      }
    }
  } by {
    still_complies(made, made.map(shorten_both), plan, given, eased, option)
  }

  given
}

fn shorten_both(a_copy: OpenCopy) -> OpenCopy {
  claim is_same_copy(result, a_copy)
  claim every situation: Situation {
    if promises.is_timely(situation, a_copy) { promises.is_timely(situation, result) }
  }

  OpenCopy { ..a_copy, deposit: shorten(a_copy.deposit), public: shorten(a_copy.public) }
}

// A window that starts on the weekend of its deadline has no Friday, so it stays as it is.
fn shorten(window: Window) -> Window {
  claim is_shortened(result, window)

  // The authors are always left a day, and it's only a weekend if they had no other.
  claim if promises.has_a_day(window) { promises.has_a_day(result) }
  claim every day: Date {
    if window.includes(day) and day.weekday() <= 5 {
      result.includes(day) and not (result.by?.weekday() is some(6 | 7))
    }
  }

  deadline = window.by else return window
  if deadline.weekday() <= friday { return window }
  last_friday = deadline.day_number() - (deadline.weekday() - friday)
  if last_friday < window.from.day_number() { return window }
  Window { ..window, by: Date.from_day_number(last_friday) }
}

// Once a plan's deadlines have moved, its warnings are worked out again, by comparing each recorded
// deposit with the plan's entry at the same position. So it needs an entry for each, as every sound
// plan has.
spec fn lists_each_record(plan: Plan, situation: Situation) -> Bool {
  plan.recorded.size == situation.recorded.size
}

// `real` is the advice with the policies' own deadlines, and `given` only differs in its plans.
pub spec fn is_avoided(given: Advice, real: Advice, situation: Situation) -> Bool {
  given == Advice { ..real, plans: given.plans, blocked: given.blocked }
    and given.plans.size == real.plans.size
    and (every at, plan in real.plans { is_made_from(given.plans[at], plan, situation) })
    and given.blocked.size == real.blocked.size
    and every at, refused in real.blocked {
      given.blocked[at] == Blocked { ..refused, if_granted: given.blocked[at].if_granted }
        and is_made_from(given.blocked[at].if_granted, refused.if_granted, situation)
    }
}

// This names the call too, so that granting.stet can tell that equal plans are still equal.
spec fn is_made_from(given: Plan, real: Plan, situation: Situation) -> Bool {
  lists_each_record(real, situation)
    and given == bring_forward(real, situation)
    and is_brought_forward(given, real)
}

// The plans only differ in their deadlines and warnings.
spec fn is_brought_forward(given: Plan, real: Plan) -> Bool {
  claim if result { has_close_deadlines(given, real) }

  given == Plan {
    ..real,
    change_release: given.change_release,
    recorded: given.recorded,
    deposits: given.deposits,
  }
    and given.recorded.size == real.recorded.size
    and (every at, release in real.recorded { is_same_release(given.recorded[at], release) })
    and given.deposits.size == real.deposits.size
    and every at, a_copy in real.deposits { is_same_copy(given.deposits[at], a_copy) }
}

spec fn is_same_release(given: Release, real: Release) -> Bool {
  given.number == real.number and given.state == real.state and match real.public {
    some(window) => given.public is some(shorter) and is_shortened(shorter, window)
    none => given.public is none
  }
}

spec fn is_same_copy(given: OpenCopy, real: OpenCopy) -> Bool {
  given == OpenCopy { ..real, deposit: given.deposit, public: given.public }
    and is_shortened(given.deposit, real.deposit)
    and is_shortened(given.public, real.public)
}

// The deadline is the Friday before its weekend if the window has that day, and otherwise stays.
spec fn is_shortened(given: Window, real: Window) -> Bool {
  given.from == real.from and match real.by {
    some(deadline) => given.by is some(day)
      and if deadline.weekday() is 6 | 7
          and deadline.day_number() - real.from.day_number() >= deadline.weekday() - 5 {
            day.weekday() == 5 and is_a_little_sooner(day, deadline)
          } else {
            day == deadline
          }
    none => given.by is none
  }
}

// No deadline is added or dropped, or is later, or is more than two days earlier.
spec fn has_close_deadlines(given: Plan, real: Plan) -> Bool {
  given.recorded.size == real.recorded.size
    and (every at, release in real.recorded {
      is_close(given.recorded[at].public?.by, release.public?.by)
    })
    and given.deposits.size == real.deposits.size
    and every at, a_copy in real.deposits {
      is_close(given.deposits[at].deposit.by, a_copy.deposit.by)
        and is_close(given.deposits[at].public.by, a_copy.public.by)
    }
}

spec fn is_close(given: Date?, real: Date?) -> Bool {
  match real {
    some(deadline) => given is some(day) and is_a_little_sooner(day, deadline)
    none => given is none
  }
}

spec fn is_a_little_sooner(day: Date, deadline: Date) -> Bool {
  0 <= deadline.day_number() - day.day_number() <= 2
}

// Avoiding weekends changes no option's standing or cost, and takes at most two days off a
// deadline.
pub proof fn weekends_only_move_deadlines(
  catalog: Catalog,
  avoiding: Catalog,
  paper: Paper,
  today: Date,
  real: Advice,
  given: Advice,
) {
  require not catalog.avoid_weekends, avoiding == Catalog { ..catalog, avoid_weekends: true }
  require finder.find(catalog, paper, today) returns first and first == real
  require finder.find(avoiding, paper, today) returns second and second == given

  claim is_avoided(given, real, Situation(catalog, paper, today))

  // That gives the rule, and these rule out its harm in other words.
  claim every at, plan in real.plans { has_close_deadlines(given.plans[at], plan) }
  claim every at, refused in real.blocked {
    has_close_deadlines(given.blocked[at].if_granted, refused.if_granted)
  }
}

// Nor does it change which papers get advice.
pub proof fn weekends_refuse_nothing(catalog: Catalog, paper: Paper, today: Date) {
  claim validity.is_answerable(Catalog { ..catalog, avoid_weekends: true }, paper, today)
    == validity.is_answerable(Catalog { ..catalog, avoid_weekends: false }, paper, today)
}

proof fn still_complies(
  made: List<OpenCopy>,
  shorter: List<OpenCopy>,
  real: Plan,
  given: Plan,
  situation: Situation,
  option: Option,
) {
  require plans.complies_with(made, real, situation, option)
  require given.routes == real.routes, given.journal_copy == real.journal_copy
  require shorter == made.map(shorten_both), given.deposits == real.deposits.map(shorten_both)
  require given.recorded.size == real.recorded.size
  require every at, release in real.recorded {
    given.recorded[at].public == release.public.map(shorten)
  }

  claim plans.complies_with(shorter, given, situation, option)

  prove every a_copy in shorter { releases.is_listed(a_copy, given.recorded, situation) }
  prove every a_copy in made + real.deposits {
    (shorter + given.deposits).has(shorten_both(a_copy))
  }

  prove promises.is_compliant(situation, option, shorter + given.deposits)

  plans.routes_are_still_named(
    real,
    made + real.deposits,
    given,
    shorter + given.deposits,
    situation,
  )
}
