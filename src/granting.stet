// Proves that the advised waivers work once they're copied into the paper.
import time { Date }
import ./answers { Advice, Blocked }
import ./catalogs { Catalog }
import ./dates { Timeline }
import ./easing
import ./finder
import ./grace
import ./journals { Journal, Option }
import ./leniency
import ./names { Name }
import ./obstacles
import ./papers { Paper }
import ./plans { Plan }
import ./policies { Policy }
import ./releases
import ./situations { Situation }
import ./validity
import ./verdicts
import ./vocabulary
import ./waivers { Waiver }

// A paper is never refused for having waivers that it was advised to get.
pub proof fn advised_waivers_are_accepted(
  catalog: Catalog,
  paper: Paper,
  today: Date,
  advice: Advice,
  revised: Paper,
) {
  require finder.find(catalog, paper, today) returns given and given == advice
  require revised == Paper { ..paper, waivers: revised.waivers }
  require every waiver in revised.waivers {
    paper.waivers.has(waiver) or any refused in advice.blocked { refused.waivers.has(waiver) }
  }

  claim validity.is_answerable(catalog, revised, today)

  spec situation = Situation(catalog, paper, today)
  spec journal = catalog.journal_of(paper)
  spec options = journal.options.map(option => option.name)
  situation_names_are_declared(situation, catalog, paper.waivers, options)
  prove catalog.journals.first_where(each => each.name == paper.journal) == journal
  prove every refused in advice.blocked {
    verdicts.is_rightly_blocked(refused, situation, journal, paper)
  }

  prove every option in journal.options {
    every amended: Option {
      if easing.is_amended(amended, option, paper.waivers) {
        vocabulary.has_licenses_of(situation, amended)
      }
    }
  } by {
    prove validity.is_valid_option(option, catalog)
    prove every permission in amended.permissions {
      validity.is_valid_permission(permission, catalog)
    }
  }

  prove every refused in advice.blocked {
    every waiver in refused.waivers {
      validity.is_valid_waiver(waiver, paper.journal, options, catalog)
    }
  } by {
    prove any option in journal.options { vocabulary.has_waiver(situation, option.name, waiver) }
  }
}

proof fn situation_names_are_declared(
  situation: Situation,
  catalog: Catalog,
  granted: [Waiver],
  options: [Name],
) {
  require validity.are_distinct(catalog.policies.map(policy => policy.name))
  require situation.licenses == catalog.licenses
  require every repository in situation.repositories { catalog.repositories.has(repository) }
  require every record in situation.recorded {
    any repository in catalog.repositories { repository.name == record.archive.name }
  }

  require every eased in situation.policies {
    any policy in catalog.policies { easing.is_eased(eased, policy, granted, situation.dates) }
  }

  claim every option in options {
    every waiver: Waiver {
      if vocabulary.has_waiver(situation, option, waiver) {
        validity.is_valid_waiver(waiver, situation.journal, options, catalog)
      }
    }
  }
}

// Once a blocked option's waivers are added to the paper, that option gets a plan. They may be in
// any order, and among any others. That holds on the day of the advice and for 30 days more, unless
// a deadline that they don't move has passed, or a release date that it warned of has arrived.
pub proof fn granted_waivers_give_a_plan(
  catalog: Catalog,
  paper: Paper,
  today: Date,
  refused: Blocked,
  revised: Paper,
  later: Date,
) {
  require finder.find(catalog, paper, today) returns advice and advice.blocked.has(refused)
  require revised == Paper { ..paper, option: revised.option, waivers: revised.waivers }
  require revised.option == paper.option or revised.option == refused.option
  require leniency.includes(revised.waivers, paper.waivers),
    leniency.includes(revised.waivers, refused.waivers)
  require today <= later, later.day_number() <= today.day_number() + 30
  require grace.move_all_that_pass(refused.waivers, Situation(catalog, paper, today), later)
  require every at, deposit in paper.deposits {
    if refused.change_release.has(at + 1) and deposit.public is some(day) { later < day }
  }

  claim if finder.find(catalog, revised, later) returns next {
    verdicts.has_plan(next.plans, refused.option)
  }

  if finder.find(catalog, revised, later) returns _ {
    spec at_first = Situation(catalog, paper, today)
    spec situation = Situation { ..at_first, today: later }
    spec at_once = Situation(catalog, revised, later)
    spec unwaived = Situation {
      ..situation,
      policies: situations.in_scope(catalog.policies, paper),
    }

    spec journal = catalog.journal_of(paper)
    prove catalog.journal_of(revised) == journal
    prove verdicts.is_rightly_blocked(refused, at_first, journal, paper)
    prove every amended: Option {
      if leniency.would_unblock(refused.waivers, at_first, amended)
          and releases.are_the_warnings(refused.change_release, [], at_first, amended) {
        leniency.would_unblock(refused.waivers, situation, amended)
      }
    } by {
      grace.still_unblock(refused.waivers, at_first, amended, later)
    }

    // Waivers don't change which policies the paper is under.
    prove situations.in_scope(catalog.policies, revised) == unwaived.policies
    prove every in_turn: Situation {
      if easing.has_eased_policies(in_turn, situation, refused.waivers) {
        leniency.asks_no_more(at_once, in_turn)
      }
    } by {
      leniency.at_once_is_as_good(
        unwaived, paper.waivers, refused.waivers, revised.waivers, situation, in_turn, at_once,
      )
    }

    prove every option in journal.options {
      every amended: Option {
        every wider: Option {
          if easing.is_amended(amended, option, paper.waivers)
              and easing.is_amended(wider, option, revised.waivers)
              and leniency.would_unblock(refused.waivers, situation, amended) {
            obstacles.count(at_once, wider) == 0
          }
        }
      }
    } by {
      leniency.stays_unblocked(refused.waivers, situation, amended, at_once, wider)
    }
  }
}

// The plan that a blocked option shows is the very one that it gets on the same day, once just its
// waivers are added after the paper's own.
pub proof fn the_shown_plan_is_given(
  catalog: Catalog,
  paper: Paper,
  today: Date,
  refused: Blocked,
  revised: Paper,
) {
  require finder.find(catalog, paper, today) returns advice and advice.blocked.has(refused)
  require revised == Paper { ..paper, waivers: revised.waivers }
  require revised.waivers == paper.waivers + refused.waivers

  claim if finder.find(catalog, revised, today) returns next { next.plans.has(refused.if_granted) }

  if finder.find(catalog, revised, today) returns next {
    spec before = Situation(catalog, paper, today)
    spec after = Situation(catalog, revised, today)
    spec journal = catalog.journal_of(paper)
    prove catalog.journal_of(revised) == journal
    prove after == Situation { ..before, policies: after.policies }

    // On the same day, no deadline has passed and no release date has arrived.
    prove grace.move_all_that_pass(refused.waivers, before, today)
    prove verdicts.is_rightly_blocked(refused, before, journal, paper)
    granted_waivers_give_a_plan(catalog, paper, today, refused, revised, today)
    prove verdicts.has_plan(next.plans, refused.option)
    prove every shown in finder.advise(before, journal, paper).blocked {
      every plan in finder.advise(after, journal, revised).plans {
        if shown.waivers == refused.waivers and plan.option == shown.option {
          plan == shown.if_granted
        }
      }
    } by {
      is_the_same_plan(
        plan,
        shown,
        situations.in_scope(catalog.policies, paper),
        before,
        after,
        journal,
        paper,
        revised,
      )
    }
  }
}

// These three say which calls a plan came from, so that two pieces of advice can be compared.
pub spec fn is_planned(plan: Plan, situation: Situation, journal: Journal, paper: Paper) -> Bool {
  any option in journal.options {
    option.name == plan.option
      and waivers.amend(option, paper.waivers) returns _
      and plans.plan_for(situation, waivers.amend(option, paper.waivers), paper) == plan
  }
}

pub spec fn is_foreseen(
  refused: Blocked,
  situation: Situation,
  journal: Journal,
  paper: Paper,
) -> Bool {
  any option in journal.options {
    option.name == refused.option
      and waivers.amend(option, paper.waivers) returns _
      and is_planned_with(
        refused.if_granted,
        refused.waivers,
        situation,
        waivers.amend(option, paper.waivers),
        paper,
      )
  }
}

pub spec fn is_planned_with(
  plan: Plan,
  asked: [Waiver],
  situation: Situation,
  option: Option,
  paper: Paper,
) -> Bool {
  situation.eased_by(asked) returns _
    and waivers.amend(option, asked) returns _
    and plans.plan_for(situation.eased_by(asked), waivers.amend(option, asked), paper) == plan
}

proof fn is_the_same_plan(
  plan: Plan,
  shown: Blocked,
  unwaived: [Policy],
  before: Situation,
  after: Situation,
  journal: Journal,
  paper: Paper,
  revised: Paper,
) {
  require is_foreseen(shown, before, journal, paper), is_planned(plan, after, journal, revised)
  require plan.option == shown.option,
    validity.are_distinct(journal.options.map(option => option.name))
  require revised == Paper { ..paper, waivers: revised.waivers }
  require revised.waivers == paper.waivers + shown.waivers
  require after == Situation { ..before, policies: after.policies }
  require situations.are_eased_from(before.policies, unwaived, paper.waivers, before.dates)
  require situations.are_eased_from(after.policies, unwaived, revised.waivers, before.dates)

  claim plan == shown.if_granted

  prove every at, policy in unwaived {
    before.eased_by(shown.waivers).policies[at] == after.policies[at]
  } by {
    ease_in_turn(policy, paper.waivers, shown.waivers, revised.waivers, before.dates)
  }

  // So both plans are made for the same policies, and below for the same terms.
  prove before.eased_by(shown.waivers) == after
  prove every option in journal.options {
    if waivers.amend(option, paper.waivers) returns halfway
        and waivers.amend(halfway, shown.waivers) returns in_turn
        and waivers.amend(option, revised.waivers) returns at_once {
      in_turn == at_once
    }
  } by {
    amend_in_turn(option, paper.waivers, shown.waivers, revised.waivers)
  }
}

// Granting two lists of waivers in turn gives the very same policy as granting them at once.
proof fn ease_in_turn(
  policy: Policy,
  first: List<Waiver>,
  second: List<Waiver>,
  all: List<Waiver>,
  dates: Timeline,
) {
  require all == first + second

  claim waivers.ease(waivers.ease(policy, first, dates), second, dates)
    == waivers.ease(policy, all, dates)

  spec halfway = waivers.ease(policy, first, dates)
  prove every count in 0..first.size + 1 {
    waivers.ease.given(policy, all, dates).after(count).eased
      == waivers.ease.given(policy, first, dates).after(count).eased
  }

  prove every count in 0..second.size + 1 {
    waivers.ease.given(policy, all, dates).after(first.size + count).eased
      == waivers.ease.given(halfway, second, dates).after(count).eased
  }
}

proof fn amend_in_turn(
  option: Option,
  first: List<Waiver>,
  second: List<Waiver>,
  all: List<Waiver>,
) {
  require all == first + second

  claim waivers.amend(waivers.amend(option, first), second) == waivers.amend(option, all)

  spec halfway = waivers.amend(option, first)
  prove every count in 0..first.size + 1 {
    waivers.amend.given(option, all).after(count).amended
      == waivers.amend.given(option, first).after(count).amended
  }

  prove every count in 0..second.size + 1 {
    waivers.amend.given(option, all).after(first.size + count).amended
      == waivers.amend.given(halfway, second).after(count).amended
  }
}
