// Finds the ways to publish a paper that satisfy all of its policies.
import time { Date }
import ./answers { Advice, Applied, Blocked, OptionNeeded }
import ./catalogs { Catalog }
import ./clashes
import ./fees
import ./granting
import ./journals { Journal, Option }
import ./leniency
import ./names { Name }
import ./obstacles
import ./papers { Paper }
import ./plans { Plan }
import ./records
import ./releases
import ./remedies
import ./situations { Situation }
import ./validity
import ./verdicts
import ./waivers { Waiver }
import ./weekends

// Checks the input, gives each option a plan or the reasons that it has none, and then moves
// weekend deadlines if the catalog says to.
pub fn find(catalog: Catalog, paper: Paper, today: Date) -> Advice {
  claim terminates
  claim never panics
  claim succeeds == validity.is_answerable(catalog, paper, today)
  claim if succeeds {
    situation = Situation(catalog, paper, today)
    real = advise(situation, catalog.journal_of(paper), paper)
    if catalog.avoid_weekends {
      weekends.is_avoided(result, real, situation)
    } else {
      result == real
    }
  }

  // Whether or not they avoid weekends, the plans comply, and the cheapest is first.
  claim if succeeds {
    every plan in result.plans {
      verdicts.is_rightly_offered(
        plan,
        Situation(catalog, paper, today),
        catalog.journal_of(paper),
        paper,
      )
    }
  }

  claim if succeeds { result.plans.map(plan => plan.cost.due).is_sorted() }

  // Each blocked option is explained, and the plan that it shows would comply given its waivers.
  claim if succeeds {
    every refused in result.blocked {
      verdicts.is_rightly_blocked(
        refused,
        Situation(catalog, paper, today),
        catalog.journal_of(paper),
        paper,
      )
    }
  }

  // Every option that can comply is offered.
  claim if succeeds {
    every option in catalog.journal_of(paper).options {
      if papers.is_available(option, paper) {
        verdicts.has_plan(result.plans, option.name)
          or verdicts.is_obstructed(option, Situation(catalog, paper, today), paper)
      }
    }
  }

  // Each available option is listed once, either as a plan or as blocked, and the others aren't.
  claim if succeeds {
    every option in catalog.journal_of(paper).options {
      verdicts.times_listed(option.name, result.plans, result.blocked)
        == Int(papers.is_available(option, paper))
    }
  }

  // The advice gives the paper's publication date as expected until that day, and no other date.
  claim if succeeds {
    every day: Date {
      (result.expected_publication == day) == (day == paper.dates.published and today < day)
    }
  }

  catalog.check()
  catalog.check_paper(paper)
  records.check(paper, catalog, today)
  if paper.option is none and paper.dates.published < today { fail OptionNeeded {} }
  chosen = catalog.journal_of(paper)
  prove every at, option in chosen.options {
    verdicts.times_available(option.name, chosen.options, paper)
      == Int(papers.is_available(option, paper))
  } by {
    verdicts.is_available_once(chosen.options, at, paper)
  }

  situation = Situation(catalog, paper, today)
  advice = advise(situation, chosen, paper)
  if catalog.avoid_weekends { weekends.avoid(advice, situation) } else { advice }
}

// The advice for input that's been checked, with the policies' own deadlines.
pub fn advise(situation: Situation, journal: Journal, paper: Paper) -> Advice {
  // Every plan that's offered complies, and is priced by its own option.
  claim every plan in result.plans { verdicts.is_rightly_offered(plan, situation, journal, paper) }

  // Every option that can comply is offered.
  claim every option in journal.options {
    if papers.is_available(option, paper) {
      verdicts.has_plan(result.plans, option.name)
        or verdicts.is_obstructed(option, situation, paper)
    }
  }

  // An option is only called blocked if it is. Then its waivers would unblock it, and it's priced
  // just as a plan would be.
  claim every refused in result.blocked {
    verdicts.is_rightly_blocked(refused, situation, journal, paper)
  }

  // Plans are made in one way, whether they're offered or only shown.
  claim every plan in result.plans { granting.is_planned(plan, situation, journal, paper) }
  claim every refused in result.blocked { granting.is_foreseen(refused, situation, journal, paper) }

  // No available option is left out or listed twice, and nothing else is listed.
  claim every name: Name {
    verdicts.times_listed(name, result.plans, result.blocked)
      == verdicts.times_available(name, journal.options, paper)
  }

  claim result.plans.map(plan => plan.cost.due).is_sorted()
  claim result.blocked.map(refused => refused.cost.due).is_sorted()
  claim result.deposits == paper.deposits
  claim result.expected_publication
    == if situation.today < paper.dates.published { paper.dates.published } else { none }
  claim result.journal == journal.name and result.currency == journal.currency
  claim result.policies.map(applied => applied.policy)
    == situation.policies.map(policy => policy.name)

  var offered = List<Plan>(), blocked = List<Blocked>()
  for at, option in journal.options {
    // Each plan so far is in the right list.
    invariant every plan in offered { verdicts.is_rightly_offered(plan, situation, journal, paper) }
    invariant every plan in offered { granting.is_planned(plan, situation, journal, paper) }

    // So is each blocked one.
    invariant every refused in blocked {
      verdicts.is_rightly_blocked(refused, situation, journal, paper)
    }

    invariant every done in journal.options[..at] {
      if papers.is_available(done, paper) {
        verdicts.has_plan(offered, done.name) or verdicts.is_obstructed(done, situation, paper)
      }
    }

    invariant every name: Name {
      verdicts.times_listed(name, offered, blocked)
        == verdicts.times_available(name, journal.options[..at], paper)
    }

    if not papers.is_available(option, paper) { continue }
    amended = waivers.amend(option, paper.waivers)
    match plans.plan_for(situation, amended, paper) {
      some(plan) => offered.push(plan)
      none => blocked.push(blocked_option(situation, amended, paper))
    }
  }

  Advice {
    title: paper.title,
    journal: journal.name,
    currency: journal.currency,
    today: situation.today,
    expected_publication: if situation.today < paper.dates.published {
      paper.dates.published
    } else {
      none
    },
    policies: situation.policies.map(policy => Applied {
      policy: policy.name,
      issuer: policy.issuer.organization(),
      because_of: policy.triggers(paper),
      grants_waivers: policy.grants_waivers,
    }),
    deposits: paper.deposits,
    plans: cheapest_first(offered),
    blocked: blocked.sorted_by(option => option.cost.due),
  }
}

fn blocked_option(situation: Situation, option: Option, paper: Paper) -> Blocked {
  proved require obstacles.count(situation, option) > 0
  claim verdicts.is_explained(result, situation, option)
  claim result.cost == fees.cost(option.fee, option.agreements, paper)
  claim granting.is_planned_with(result.if_granted, result.waivers, situation, option, paper)

  listed = releases.list(releases.unscheduled_copies(situation, option), situation)
  asked = remedies.waivers_for(situation, option)
  Blocked {
    option: option.name,
    cost: fees.cost(option.fee, option.agreements, paper),
    change_release: releases.to_change(listed, situation),
    clashes: clashes.explain(situation, option),
    waivers: asked,
    if_granted: plan_with(asked, situation, option, paper) else panic("the waivers unblock it"),
  }
}

fn plan_with(asked: [Waiver], situation: Situation, option: Option, paper: Paper) -> Plan? {
  claim if leniency.would_unblock(asked, situation, option) { result is not none }
  claim if result is some(plan) {
    granting.is_planned_with(plan, asked, situation, option, paper)
  }

  claim if result is some(plan) {
    verdicts.would_be_sound(plan, asked, situation, option)
      and plan.cost == fees.cost(option.fee, option.agreements, paper)
  }

  eased = situation.eased_by(asked)
  amended = waivers.amend(option, asked)
  prove if leniency.would_unblock(asked, situation, option) {
    obstacles.count(eased, amended) == 0
  } by {
    leniency.do_unblock(asked, situation, option, eased, amended)
  }

  plans.plan_for(eased, amended, paper)
}

fn cheapest_first(offered: [Plan]) -> List<Plan> {
  claim is_permutation(result, offered)
  claim every plan in offered { result.has(plan) }
  claim every plan in result { offered.has(plan) }

  offered.sorted_by(plan => plan.cost.due)
}
