// What `find` answers: a plan for each publishing option, or the reasons that it has none.
import json { Json }
import time { Date }
import ./clashes { Clash }
import ./fees { Cost }
import ./names { Name }
import ./plans { Plan }
import ./records { Deposit }
import ./scopes { Trigger }
import ./waivers { Waiver }

pub data Advice {
  title: Name,
  journal: Name,
  currency: Name,
  today: Date,
  // The publication date that the advice assumes, if that day is still to come.
  expected_publication: Date? = none,
  policies: List<Applied>,
  deposits: List<Deposit> = [],  // The paper's own, which plans and clashes refer to by number.
  // Each publishing option is in one of these lists. Both have the cheapest first.
  plans: List<Plan>,
  blocked: List<Blocked>,
}

pub Advice is Json { omits_defaults = true }

// A policy that the paper is under.
pub data Applied { policy: Name, issuer: Name, because_of: List<Trigger>, grants_waivers: Bool }

// A publishing option that has no compliant plan. It would have one if all of `waivers` were
// granted.
pub data Blocked {
  option: Name,
  cost: Cost,
  change_release: List<Int> = [],  // The recorded deposits that are set to open when they mustn't.
  clashes: List<Clash>,
  waivers: List<Waiver>,
  if_granted: Plan,  // Today's plan, if just these waivers were added after the paper's own.
}

pub Blocked is Json { omits_defaults = true }

// Once a paper is published, its option is settled, and a plan for any other would be false advice.
pub data OptionNeeded {}

pub OptionNeeded is Shown {
  fn text(self) -> Text {
    `the paper is already published, so it has to name its "option"`
  }
}
