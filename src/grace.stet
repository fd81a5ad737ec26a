// Leaves time for a waiver to arrive, by asking for no date that's less than 30 days off.
import time { Date }
import ./copies { OpenCopy, Window }
import ./dates { Timeline, When }
import ./easing
import ./journals { Option }
import ./leniency
import ./obstacles
import ./policies { Policy, Route }
import ./progress
import ./promises
import ./situations { Situation }
import ./vocabulary
import ./waivers { Concession, Term, Waiver }

// The 30th day after today, or the calendar's last if that comes first.
pub fn thirtieth_day(today: Date) -> Date {
  claim every day: Date {
    (day <= result) == (day.day_number() <= today.day_number() + 30)
  }

  today.plus_days(30) else Date { year: 9999, month: 12, day: 31 }
}

// Returns the same waivers, with each deadline that's before `not_before` put off to that day.
// With none, nothing is put off.
pub fn extend(asked: [Waiver], not_before: Date?, dates: Timeline) -> List<Waiver> {
  claim if not_before is some(until) { all_last(result, until, dates) }
  claim progress.go_as_far(result, asked, dates)
  claim every situation: Situation {
    every option: Option {
      if vocabulary.make_up_no_names(asked, situation, option) {
        vocabulary.make_up_no_names(result, situation, option)
      }
    }
  }

  until = not_before else return copy asked
  asked.map(waiver => extend_one(waiver, until, dates))
}

fn extend_one(waiver: Waiver, until: Date, dates: Timeline) -> Waiver {
  :concession(concession) = waiver else return waiver
  accepts: Term = match concession.accepts {
    :deposit_by(when) => :deposit_by(:on(max(when.date(dates), until)))
    :public_by(when) => :public_by(:on(max(when.date(dates), until)))
    else => return waiver
  }

  :concession(Concession { ..concession, accepts })
}

// None of the waivers runs out before this day.
pub spec fn all_last(asked: [Waiver], until: Date, dates: Timeline) -> Bool {
  every waiver in asked {
    if waiver is :concession(concession)
        and concession.accepts is :deposit_by(when) | :public_by(when) {
      until <= when.date(dates)
    }
  }
}

// Each deadline that passes between today and `later` is one that these waivers move.
pub spec fn move_all_that_pass(asked: [Waiver], situation: Situation, later: Date) -> Bool {
  every policy in situation.policies {
    every route in policy.routes {
      (if passes(route.deposit_by, situation, later) {
        any when: When { concedes(asked, policy, route, :deposit_by(when)) }
      })
        and if passes(route.public_by, situation, later) {
          any when: When { concedes(asked, policy, route, :public_by(when)) }
        }
    }
  }
}

spec fn passes(deadline: When?, situation: Situation, later: Date) -> Bool {
  deadline is some(when) and situation.today <= when.date(situation.dates) < later
}

spec fn concedes(asked: [Waiver], policy: Policy, route: Route, accepts: Term) -> Bool {
  asked.has(:concession(Concession { policy: policy.name, route: route.name, accepts }))
}

// Each closed copy that's set to open by the later day is allowed to.
pub spec fn may_all_open(situation: Situation, option: Option, later: Date) -> Bool {
  every record in situation.recorded {
    if record.deposit.public is some(day) and situation.today < day <= later {
      promises.may_open_on(day, record, situation, option)
    }
  }
}

// Waivers that would unblock an option today still would on a later day that they last until.
pub proof fn still_unblock(asked: [Waiver], situation: Situation, option: Option, later: Date) {
  require leniency.would_unblock(asked, situation, option)
  require all_last(asked, later, situation.dates), move_all_that_pass(asked, situation, later)
  require situation.today <= later, may_all_open(situation, option, later)

  claim leniency.would_unblock(asked, Situation { ..situation, today: later }, option)

  prove every eased: Situation {
    every amended: Option {
      if easing.has_eased_policies(eased, situation, asked)
          and easing.is_amended(amended, option, asked)
          and obstacles.count(eased, amended) == 0 {
        obstacles.count(Situation { ..eased, today: later }, amended) == 0
          and easing.has_eased_policies(
            Situation { ..eased, today: later },
            Situation { ..situation, today: later },
            asked,
          )
      }
    }
  } by {
    prove every at, policy in eased.policies {
      every position, widened in policy.routes { can_wait(widened, situation, later) }
    } by {
      widened_route_can_wait(
        widened,
        situation.policies[at].routes[position],
        situation.policies[at],
        asked,
        situation,
        later,
      )
    }

    prove may_all_open(eased, amended, later)
    none_is_exposed(eased, amended, later)
    prove every policy in eased.policies {
      promises.can_be_served(policy, Situation { ..eased, today: later }, amended)
    } by {
      is_still_served(policy, eased, amended, later)
    }
  }
}

spec fn can_wait(route: Route, situation: Situation, later: Date) -> Bool {
  not passes(route.deposit_by, situation, later) and not passes(route.public_by, situation, later)
}

proof fn widened_route_can_wait(
  widened: Route,
  route: Route,
  policy: Policy,
  asked: [Waiver],
  situation: Situation,
  later: Date,
) {
  require situation.policies.has(policy), policy.routes.has(route)
  require easing.is_widened(widened, route, policy.name, asked, situation.dates)
  require all_last(asked, later, situation.dates), move_all_that_pass(asked, situation, later)

  claim can_wait(widened, situation, later)

  prove if easing.tolerates(widened, :upload(Window.only(situation.today)), situation.dates) {
    easing.tolerates(widened, :upload(Window.only(later)), situation.dates)
  }

  prove if easing.tolerates(widened, :opening(Window.only(situation.today)), situation.dates) {
    easing.tolerates(widened, :opening(Window.only(later)), situation.dates)
  }
}

proof fn none_is_exposed(situation: Situation, option: Option, later: Date) {
  require every record in situation.recorded { not promises.is_exposed(record, situation, option) }
  require situation.today <= later, may_all_open(situation, option, later)

  claim every record in situation.recorded {
    not promises.is_exposed(record, Situation { ..situation, today: later }, option)
  }
}

// A copy that would serve the policy today can be put off until the later day.
proof fn is_still_served(policy: Policy, situation: Situation, option: Option, later: Date) {
  require promises.can_be_served(policy, situation, option)
  require every route in policy.routes { can_wait(route, situation, later) }
  require situation.today <= later, may_all_open(situation, option, later)

  claim promises.can_be_served(policy, Situation { ..situation, today: later }, option)

  prove every a_copy: OpenCopy {
    if promises.is_usable(situation, option, a_copy)
        and promises.serves(a_copy, policy, situation.dates) {
      promises.is_usable(
        Situation { ..situation, today: later },
        option,
        put_off(a_copy, situation, later),
      ) and promises.serves(put_off(a_copy, situation, later), policy, situation.dates)
    }
  }
}

// What has already happened stays as it is.
spec fn put_off(a_copy: OpenCopy, situation: Situation, later: Date) -> OpenCopy {
  is_open = any record in situation.recorded {
    promises.is_record_of(record, a_copy) and promises.is_open(record, situation)
  }

  if is_open { return a_copy }
  OpenCopy {
    ..a_copy,
    deposit: if promises.is_recorded(situation, a_copy) {
      a_copy.deposit
    } else {
      Window.only(max(a_copy.deposit.from, later))
    },
    public: Window.only(max(a_copy.public.from, later)),
  }
}
