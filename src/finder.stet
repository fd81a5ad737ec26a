// The library's entry point: finds the ways to publish a paper that satisfy all of its policies.
import json { Json }
import time { Date }
import ./catalogs { Catalog, NameError }
import ./fees { Cost }
import ./journals { Journal, Option }
import ./names { Name }
import ./papers { Paper }
import ./planner
import ./plans { Plan }
import ./scopes { Trigger }
import ./situations { Situation }

pub data Advice {
  title: Name,
  journal: Name,
  currency: Name,
  today: Date,
  policies: List<Applied>,
  // Each publishing option is in one of these lists. Both have the cheapest first.
  plans: List<Plan>,
  blocked: List<Blocked>,
}

pub Advice is Json

// A policy that the paper is under.
pub data Applied { policy: Name, issuer: Name, because_of: List<Trigger> }

// A publishing option that has no compliant plan.
pub data Blocked { option: Name, cost: Cost }

// Once a paper is published, its option is settled, and a plan for any other would be false advice.
pub data OptionNeeded {}

pub OptionNeeded is Shown {
  fn text(self) -> Text {
    `the paper is already published, so it has to name its "option"`
  }
}

pub fn find(catalog: Catalog, paper: Paper, today: Date) -> Advice {
  claim if succeeds {
    any journal in catalog.journals {
      journal.name == paper.journal
        and result == advise(Situation(catalog, paper, today), journal, paper)
    }
  }

  catalog.check()
  catalog.check_paper(paper)
  chosen = catalog.journal_of(paper)
  match paper.option {
    some(name) => if not chosen.options.any(option => option.name == name) {
      fail NameError.unknown(:option, name, "the paper")
    }
    none => if paper.dates.published < today { fail OptionNeeded {} }
  }

  advise(Situation(catalog, paper, today), chosen, paper)
}

fn advise(situation: Situation, journal: Journal, paper: Paper) -> Advice {
  // Every plan that's offered complies, and is priced by its own option.
  claim every plan in result.plans {
    any option in journal.options {
      is_available(option, paper)
        and plans.is_sound(plan, situation, option)
        and plan.cost == fees.cost(option.fee, option.agreements, paper)
    }
  }

  // Every option that can comply is offered.
  claim every option in journal.options {
    if is_available(option, paper) and planner.can_comply(situation, option) {
      any plan in result.plans { plan.option == option.name }
    }
  }

  var offered = List<Plan>(), blocked = List<Blocked>()
  for option in journal.options {
    if not is_available(option, paper) { continue }
    match plans.plan_for(situation, option, paper) {
      some(plan) => offered.push(plan)
      none => blocked.push(Blocked {
        option: option.name,
        cost: fees.cost(option.fee, option.agreements, paper),
      })
    }
  }

  Advice {
    title: paper.title,
    journal: journal.name,
    currency: journal.currency,
    today: situation.today,
    policies: situation.policies.map(policy => Applied {
      policy: policy.name,
      issuer: policy.issuer.organization(),
      because_of: policy.triggers(paper),
    }),
    plans: offered.sorted_by(plan => plan.cost.due),
    blocked: blocked.sorted_by(option => option.cost.due),
  }
}

fn is_available(option: Option, paper: Paper) -> Bool {
  paper.option is none or paper.option == option.name
}
