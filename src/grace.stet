// Leaves time for a waiver to arrive, by asking for no date that's less than 30 days off.
import time { Date }
import ./dates { When }
import ./policies { Policy, Route }
import ./situations { Situation }
import ./waivers { Concession, Term, Waiver }

// Each deadline that passes between today and `later` is one that these waivers move.
pub spec fn move_all_that_pass(asked: [Waiver], situation: Situation, later: Date) -> Bool {
  every policy in situation.policies {
    every route in policy.routes {
      (if passes(route.deposit_by, situation, later) {
        any when: When { concedes(asked, policy, route, :deposit_by(when)) }
      })
        and if passes(route.public_by, situation, later) {
          any when: When { concedes(asked, policy, route, :public_by(when)) }
        }
    }
  }
}

spec fn passes(deadline: When?, situation: Situation, later: Date) -> Bool {
  deadline is some(when) and situation.today <= when.date(situation.dates) < later
}

spec fn concedes(asked: [Waiver], policy: Policy, route: Route, accepts: Term) -> Bool {
  asked.has(:concession(Concession { policy: policy.name, route: route.name, accepts }))
}
