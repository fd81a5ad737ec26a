// Brings a plan's weekend deadlines forward to Friday. This is done to a finished plan, so that its
// deposits and routes are still chosen by the policies' real deadlines.
import time { Date }
import ./copies { OpenCopy, Window }
import ./plans { Plan }
import ./releases { Release }
import ./situations { Situation }

const friday = 5

pub fn avoid(plan: Plan, situation: Situation) -> Plan {
  proved require plan.recorded.size == situation.recorded.size

  recorded =
    plan.recorded.map(release => Release { ..release, public: release.public.map(shorten) })
  Plan {
    ..plan,
    change_release: releases.to_change(recorded, situation),
    recorded,
    deposits: plan.deposits.map(open => OpenCopy {
      ..open,
      deposit: shorten(open.deposit),
      public: shorten(open.public),
    }),
  }
}

// A window that starts on the weekend of its deadline has no Friday, so it stays as it is.
fn shorten(window: Window) -> Window {
  deadline = window.by else return window
  if deadline.weekday() <= friday { return window }
  last_friday = deadline.day_number() - (deadline.weekday() - friday)
  if last_friday < window.from.day_number() { return window }
  Window { ..window, by: Date.from_day_number(last_friday) }
}
