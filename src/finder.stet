// The library's entry point: finds the ways to publish a paper that satisfy all of its policies.
import json { Json }
import time { Date }
import ./catalogs { Catalog }
import ./clashes { Clash }
import ./fees { Cost }
import ./journals { Journal, Option }
import ./names { Name }
import ./papers { Paper }
import ./planner
import ./plans { Plan }
import ./remedies
import ./scopes { Trigger }
import ./situations { Situation }
import ./validity
import ./waivers { Waiver }

pub data Advice {
  title: Name,
  journal: Name,
  currency: Name,
  today: Date,
  policies: List<Applied>,
  // Each publishing option is in one of these lists. Both have the cheapest first.
  plans: List<Plan>,
  blocked: List<Blocked>,
}

pub Advice is Json

// A policy that the paper is under.
pub data Applied { policy: Name, issuer: Name, because_of: List<Trigger>, grants_waivers: Bool }

// A publishing option that has no compliant plan. It would have one if all of `waivers` were
// granted.
pub data Blocked { option: Name, cost: Cost, clashes: List<Clash>, waivers: List<Waiver> }

// Once a paper is published, its option is settled, and a plan for any other would be false advice.
pub data OptionNeeded {}

pub OptionNeeded is Shown {
  fn text(self) -> Text {
    `the paper is already published, so it has to name its "option"`
  }
}

pub fn find(catalog: Catalog, paper: Paper, today: Date) -> Advice {
  claim succeeds == is_answerable(catalog, paper, today)
  claim if succeeds {
    any journal in catalog.journals {
      journal.name == paper.journal
        and result == advise(Situation(catalog, paper, today), journal, paper)
    }
  }

  catalog.check()
  catalog.check_paper(paper)
  if paper.option is none and paper.dates.published < today { fail OptionNeeded {} }
  advise(Situation(catalog, paper, today), catalog.journal_of(paper), paper)
}

pub spec fn is_answerable(catalog: Catalog, paper: Paper, today: Date) -> Bool {
  validity.is_valid_catalog(catalog)
    and validity.is_valid_paper(paper, catalog)
    and (today <= paper.dates.published or paper.option is not none)
}

fn advise(situation: Situation, journal: Journal, paper: Paper) -> Advice {
  // Every plan that's offered complies, and is priced by its own option.
  claim every plan in result.plans {
    any option in journal.options {
      is_available(option, paper)
        and plans.is_sound(plan, situation, waivers.amend(option, paper.waivers))
        and plan.cost == fees.cost(option.fee, option.agreements, paper)
    }
  }

  // Every option that can comply is offered.
  claim every option in journal.options {
    if is_available(option, paper)
        and planner.can_comply(situation, waivers.amend(option, paper.waivers)) {
      any plan in result.plans { plan.option == option.name }
    }
  }

  // An option is only called blocked if it is, and then its waivers would unblock it.
  claim every refused in result.blocked {
    any option in journal.options {
      is_explained(refused, situation, waivers.amend(option, paper.waivers))
    }
  }

  var offered = List<Plan>(), blocked = List<Blocked>()
  for at, option in journal.options {
    invariant every done in journal.options[..at] {
      if is_available(done, paper)
          and planner.can_comply(situation, waivers.amend(done, paper.waivers)) {
        any plan in offered { plan.option == done.name }
      }
    }

    if not is_available(option, paper) { continue }
    amended = waivers.amend(option, paper.waivers)
    match plans.plan_for(situation, amended, paper) {
      some(plan) => offered.push(plan)
      none => blocked.push(blocked_option(situation, amended, paper))
    }
  }

  Advice {
    title: paper.title,
    journal: journal.name,
    currency: journal.currency,
    today: situation.today,
    policies: situation.policies.map(policy => Applied {
      policy: policy.name,
      issuer: policy.issuer.organization(),
      because_of: policy.triggers(paper),
      grants_waivers: policy.grants_waivers,
    }),
    plans: cheapest_first(offered),
    blocked: blocked.sorted_by(option => option.cost.due),
  }
}

spec fn is_explained(blocked: Blocked, situation: Situation, option: Option) -> Bool {
  blocked.option == option.name
    and not planner.can_comply(situation, option)
    and not blocked.clashes.is_empty()
    and remedies.resolves(situation, option, blocked.waivers)
}

fn blocked_option(situation: Situation, option: Option, paper: Paper) -> Blocked {
  proved require not planner.can_comply(situation, option)
  claim is_explained(result, situation, option)

  Blocked {
    option: option.name,
    cost: fees.cost(option.fee, option.agreements, paper),
    clashes: clashes.explain(situation, option),
    waivers: remedies.waivers_for(situation, option),
  }
}

fn cheapest_first(offered: [Plan]) -> List<Plan> {
  claim every plan in offered { result.has(plan) }
  claim every plan in result { offered.has(plan) }

  offered.sorted_by(plan => plan.cost.due)
}

fn is_available(option: Option, paper: Paper) -> Bool {
  // Only the choice of another option rules one out.
  claim result == not (paper.option is some(chosen) and chosen != option.name)

  paper.option is none or paper.option == option.name
}
