// Finds the ways to publish a paper that satisfy all of its policies.
import time { Date }
import ./answers { Advice, Applied, Blocked }
import ./catalogs { Catalog }
import ./clashes
import ./fees
import ./granting
import ./journals { Journal, Option }
import ./leniency
import ./names { Name }
import ./obstacles
import ./papers { Paper }
import ./plans { Plan }
import ./records
import ./releases
import ./remedies
import ./situations { Situation }
import ./validity
import ./verdicts
import ./waivers { Waiver }
import ./weekends

// Once a paper is published, its option is settled, and a plan for any other would be false advice.
pub data OptionNeeded {}

pub OptionNeeded is Shown {
  fn text(self) -> Text {
    `the paper is already published, so it has to name its "option"`
  }
}

pub fn find(catalog: Catalog, paper: Paper, today: Date) -> Advice {
  claim terminates
  claim never panics
  claim succeeds == validity.is_answerable(catalog, paper, today)
  claim if succeeds {
    is_given_as(
      result,
      advise(Situation(catalog, paper, today), catalog.journal_of(paper), paper),
      Situation(catalog, paper, today),
      catalog.avoid_weekends,
    )
  }

  // Whether or not they avoid weekends, the plans comply, and the cheapest is first.
  claim if succeeds {
    every plan in result.plans {
      verdicts.is_rightly_offered(
        plan,
        Situation(catalog, paper, today),
        catalog.journal_of(paper),
        paper,
      )
    }
  }

  claim if succeeds { result.plans.map(plan => plan.cost.due).is_sorted() }

  // Each blocked option is explained, and the plan that it shows would comply given its waivers.
  claim if succeeds {
    every refused in result.blocked {
      verdicts.is_rightly_blocked(
        refused,
        Situation(catalog, paper, today),
        catalog.journal_of(paper),
        paper,
      )
    }
  }

  // Every option that can comply is offered.
  claim if succeeds {
    every option in catalog.journal_of(paper).options {
      if papers.is_available(option, paper) {
        verdicts.has_plan(result.plans, option.name)
          or verdicts.is_obstructed(option, Situation(catalog, paper, today), paper)
      }
    }
  }

  // Each available option is listed once, either as a plan or as blocked, and the others aren't.
  claim if succeeds {
    every option in catalog.journal_of(paper).options {
      verdicts.times_listed(option.name, result.plans, result.blocked)
        == Int(papers.is_available(option, paper))
    }
  }

  // The advice gives the paper's publication date as expected until that day, and no other date.
  claim if succeeds {
    every day: Date {
      (result.expected_publication == day) == (day == paper.dates.published and today < day)
    }
  }

  catalog.check()
  catalog.check_paper(paper)
  records.check(paper, catalog, today)
  if paper.option is none and paper.dates.published < today { fail OptionNeeded {} }
  chosen = catalog.journal_of(paper)
  prove every at, option in chosen.options {
    verdicts.times_available(option.name, chosen.options, paper)
      == Int(papers.is_available(option, paper))
  } by {
    verdicts.is_available_once(chosen.options, at, paper)
  }

  situation = Situation(catalog, paper, today)
  advice = advise(situation, chosen, paper)
  if not catalog.avoid_weekends { return advice }
  prove every refused in advice.blocked {
    refused.if_granted.recorded.size == situation.recorded.size
  }

  Advice {
    ..advice,
    plans: avoid_weekends(advice.plans, situation),
    blocked: advice.blocked.map(refused => avoid_weekends_if_granted(refused, situation)),
  }
}

// `real` is the advice with the policies' own deadlines.
spec fn is_given_as(
  given: Advice,
  real: Advice,
  situation: Situation,
  avoids_weekends: Bool,
) -> Bool {
  if not avoids_weekends { return given == real }
  given == Advice { ..real, plans: given.plans, blocked: given.blocked }
    and given.plans.size == real.plans.size
    and (every at, plan in real.plans { is_off_weekends(given.plans[at], plan, situation) })
    and given.blocked.size == real.blocked.size
    and every at, refused in real.blocked {
      given.blocked[at] == Blocked { ..refused, if_granted: given.blocked[at].if_granted }
        and is_off_weekends(given.blocked[at].if_granted, refused.if_granted, situation)
    }
}

spec fn is_off_weekends(given: Plan, real: Plan, situation: Situation) -> Bool {
  real.recorded.size == situation.recorded.size
    and given == weekends.avoid(real, situation)
    and weekends.is_brought_forward(given, real)
}

// Avoiding weekends changes no option's standing or cost, and takes at most two days off a
// deadline.
pub proof fn weekends_only_move_deadlines(
  catalog: Catalog,
  avoiding: Catalog,
  paper: Paper,
  today: Date,
  real: Advice,
  given: Advice,
) {
  require not catalog.avoid_weekends, avoiding == Catalog { ..catalog, avoid_weekends: true }
  require find(catalog, paper, today) returns first and first == real
  require find(avoiding, paper, today) returns second and second == given

  claim is_given_as(given, real, Situation(catalog, paper, today), true)
  claim given.blocked.size == real.blocked.size and given.plans.size == real.plans.size
  claim every at, plan in real.plans {
    given.plans[at].option == plan.option and given.plans[at].cost == plan.cost
  }

  claim every at, plan in real.plans { weekends.has_close_deadlines(given.plans[at], plan) }
  claim every at, refused in real.blocked {
    given.blocked[at] == Blocked { ..refused, if_granted: given.blocked[at].if_granted }
      and given.blocked[at].if_granted.cost == refused.if_granted.cost
      and weekends.has_close_deadlines(given.blocked[at].if_granted, refused.if_granted)
  }

  prove avoiding.journal_of(paper) == catalog.journal_of(paper)
  prove Situation(avoiding, paper, today) == Situation(catalog, paper, today)
  prove every at, plan in real.plans { weekends.is_brought_forward(given.plans[at], plan) }
}

// Nor does it change which papers get advice.
pub proof fn weekends_refuse_nothing(catalog: Catalog, paper: Paper, today: Date) {
  claim validity.is_answerable(Catalog { ..catalog, avoid_weekends: true }, paper, today)
    == validity.is_answerable(Catalog { ..catalog, avoid_weekends: false }, paper, today)
}

// The advice for input that's been checked, with the policies' own deadlines.
pub fn advise(situation: Situation, journal: Journal, paper: Paper) -> Advice {
  // Every plan that's offered complies, and is priced by its own option.
  claim every plan in result.plans { verdicts.is_rightly_offered(plan, situation, journal, paper) }

  // Every option that can comply is offered.
  claim every option in journal.options {
    if papers.is_available(option, paper) {
      verdicts.has_plan(result.plans, option.name)
        or verdicts.is_obstructed(option, situation, paper)
    }
  }

  // An option is only called blocked if it is. Then its waivers would unblock it, and it's priced
  // just as a plan would be.
  claim every refused in result.blocked {
    verdicts.is_rightly_blocked(refused, situation, journal, paper)
  }

  // Plans are made in one way, whether they're offered or only shown.
  claim every plan in result.plans { granting.is_planned(plan, situation, journal, paper) }
  claim every refused in result.blocked { granting.is_foreseen(refused, situation, journal, paper) }

  // No available option is left out or listed twice, and nothing else is listed.
  claim every name: Name {
    verdicts.times_listed(name, result.plans, result.blocked)
      == verdicts.times_available(name, journal.options, paper)
  }

  claim result.plans.map(plan => plan.cost.due).is_sorted()
  claim result.blocked.map(refused => refused.cost.due).is_sorted()
  claim result.deposits == paper.deposits
  claim result.expected_publication
    == if situation.today < paper.dates.published { paper.dates.published } else { none }
  claim result.journal == journal.name and result.currency == journal.currency
  claim result.policies.map(applied => applied.policy)
    == situation.policies.map(policy => policy.name)

  var offered = List<Plan>(), blocked = List<Blocked>()
  for at, option in journal.options {
    // Each plan so far is in the right list.
    invariant every plan in offered { verdicts.is_rightly_offered(plan, situation, journal, paper) }
    invariant every plan in offered { granting.is_planned(plan, situation, journal, paper) }

    // So is each blocked one.
    invariant every refused in blocked {
      verdicts.is_rightly_blocked(refused, situation, journal, paper)
    }

    invariant every done in journal.options[..at] {
      if papers.is_available(done, paper) {
        verdicts.has_plan(offered, done.name) or verdicts.is_obstructed(done, situation, paper)
      }
    }

    invariant every name: Name {
      verdicts.times_listed(name, offered, blocked)
        == verdicts.times_available(name, journal.options[..at], paper)
    }

    if not papers.is_available(option, paper) { continue }
    amended = waivers.amend(option, paper.waivers)
    match plans.plan_for(situation, amended, paper) {
      some(plan) => offered.push(plan)
      none => blocked.push(blocked_option(situation, amended, paper))
    }
  }

  Advice {
    title: paper.title,
    journal: journal.name,
    currency: journal.currency,
    today: situation.today,
    expected_publication: if situation.today < paper.dates.published {
      paper.dates.published
    } else {
      none
    },
    policies: situation.policies.map(policy => Applied {
      policy: policy.name,
      issuer: policy.issuer.organization(),
      because_of: policy.triggers(paper),
      grants_waivers: policy.grants_waivers,
    }),
    deposits: paper.deposits,
    plans: cheapest_first(offered),
    blocked: blocked.sorted_by(option => option.cost.due),
  }
}

fn blocked_option(situation: Situation, option: Option, paper: Paper) -> Blocked {
  proved require obstacles.count(situation, option) > 0
  claim verdicts.is_explained(result, situation, option)
  claim result.cost == fees.cost(option.fee, option.agreements, paper)
  claim granting.is_planned_with(result.if_granted, result.waivers, situation, option, paper)

  listed = releases.list(releases.without_deadlines(situation, option), situation)
  asked = remedies.waivers_for(situation, option)
  Blocked {
    option: option.name,
    cost: fees.cost(option.fee, option.agreements, paper),
    change_release: releases.to_change(listed, situation),
    clashes: clashes.explain(situation, option),
    waivers: asked,
    if_granted: plan_with(asked, situation, option, paper) else panic("the waivers unblock it"),
  }
}

fn plan_with(asked: [Waiver], situation: Situation, option: Option, paper: Paper) -> Plan? {
  claim if leniency.would_unblock(asked, situation, option) { result is not none }
  claim if result is some(plan) {
    granting.is_planned_with(plan, asked, situation, option, paper)
  }

  claim if result is some(plan) {
    verdicts.would_be_sound(plan, asked, situation, option)
      and plan.cost == fees.cost(option.fee, option.agreements, paper)
  }

  eased = situation.eased_by(asked)
  amended = waivers.amend(option, asked)
  prove if leniency.would_unblock(asked, situation, option) {
    obstacles.count(eased, amended) == 0
  } by {
    leniency.do_unblock(asked, situation, option, eased, amended)
  }

  plans.plan_for(eased, amended, paper)
}

fn cheapest_first(offered: [Plan]) -> List<Plan> {
  claim is_permutation(result, offered)
  claim every plan in offered { result.has(plan) }
  claim every plan in result { offered.has(plan) }

  offered.sorted_by(plan => plan.cost.due)
}

fn avoid_weekends(offered: [Plan], situation: Situation) -> List<Plan> {
  proved require every plan in offered { plan.recorded.size == situation.recorded.size }
  claim result.size == offered.size
  claim every at, plan in offered { is_off_weekends(result[at], plan, situation) }
  claim every at, plan in offered {
    every option: Option {
      if plans.is_sound(plan, situation, option) { plans.is_sound(result[at], situation, option) }
    }
  }

  claim every name: Name {
    result.count(plan => plan.option == name) == offered.count(plan => plan.option == name)
  }

  offered.map(plan => weekends.avoid(plan, situation))
}

fn avoid_weekends_if_granted(refused: Blocked, situation: Situation) -> Blocked {
  proved require refused.if_granted.recorded.size == situation.recorded.size
  claim result == Blocked { ..refused, if_granted: result.if_granted }
  claim is_off_weekends(result.if_granted, refused.if_granted, situation)
  claim every option: Option {
    if verdicts.is_explained(refused, situation, option) {
      verdicts.is_explained(result, situation, option)
    }
  }

  Blocked { ..refused, if_granted: weekends.avoid(refused.if_granted, situation) }
}
