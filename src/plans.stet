// A compliant plan, as it's offered to the authors.
import json { Json }
import time { Date }
import ./copies { Host, OpenCopy, Version }
import ./dates { Timeline, When }
import ./fees { Cost }
import ./journals { Option }
import ./names { Name }
import ./obstacles
import ./papers { Paper }
import ./planner
import ./policies { Policy }
import ./promises
import ./releases { Release }
import ./situations { Situation }

pub data Plan {
  option: Name,
  cost: Cost,
  change_release: List<Int> = [],  // The recorded deposits that are set to open on a wrong day.
  journal_copy: OpenCopy?,
  recorded: List<Release> = [],  // One for each of the paper's deposits, in order.
  deposits: List<OpenCopy>,      // Only the new ones.
  routes: List<RouteTaken>,
}

pub Plan is Json { omits_defaults = true }

// Which copy satisfies a policy, and by which of its routes.
pub data RouteTaken { policy: Name, route: Name, host: Host, version: Version, license: Name }

pub spec fn is_sound(plan: Plan, situation: Situation, option: Option) -> Bool {
  opaque

  plan.option == option.name
    and plan.journal_copy == option.journal_copy(situation.dates)
    and (every a_copy in plan.deposits { promises.is_new(situation, a_copy) })
    and releases.are_right(plan.recorded, situation, option)
    and releases.are_the_warnings(plan.change_release, plan.recorded, situation, option)
    and any made: List<OpenCopy> { complies_with(made, plan, situation, option) }
}

// `made` are the recorded copies that the plan counts on.
pub spec fn complies_with(
  made: [OpenCopy],
  plan: Plan,
  situation: Situation,
  option: Option,
) -> Bool {
  (every a_copy in made { releases.is_listed(a_copy, plan.recorded, situation) })
    and promises.is_compliant(situation, option, made + plan.deposits)
    and names_its_routes(plan, made + plan.deposits, situation)
}

// The plan names a route for each policy that asks for a copy, and each that it names is followed.
spec fn names_its_routes(plan: Plan, counted: [OpenCopy], situation: Situation) -> Bool {
  all = if plan.journal_copy is some(own) { [own] + counted } else { counted }
  are_all_followed(plan.routes, situation.policies, all, situation.dates)
}

spec fn are_all_followed(
  routes: [RouteTaken],
  policies: [Policy],
  all: [OpenCopy],
  dates: Timeline,
) -> Bool {
  asking = policies.filter(policy => not policy.routes.is_empty())
  routes.size == asking.size
    and every at, policy in asking { is_followed(routes[at], policy, all, dates) }
}

spec fn is_followed(taken: RouteTaken, policy: Policy, all: [OpenCopy], dates: Timeline) -> Bool {
  taken.policy == policy.name and any route in policy.routes {
    route.name == taken.route and any a_copy in all {
      a_copy.host == taken.host
        and a_copy.version == taken.version
        and a_copy.license == taken.license
        and promises.follows(a_copy, route, dates)
    }
  }
}

// Each route is still followed if every copy is given deadlines that are no later.
pub proof fn routes_are_still_named(
  plan: Plan,
  counted: [OpenCopy],
  hastened: Plan,
  sooner: [OpenCopy],
  situation: Situation,
) {
  require names_its_routes(plan, counted, situation)
  require hastened.routes == plan.routes, hastened.journal_copy == plan.journal_copy
  require every a_copy in counted {
    any other in sooner { is_due_no_later(other, a_copy) }
  }

  claim names_its_routes(hastened, sooner, situation)
}

spec fn is_due_no_later(other: OpenCopy, a_copy: OpenCopy) -> Bool {
  other == OpenCopy { ..a_copy, deposit: other.deposit, public: other.public }
    and other.deposit.meets(a_copy.deposit.by)
    and other.public.meets(a_copy.public.by)
}

// However early a copy was really opened, it's never said to meet a deadline that comes before all
// of its version's embargoes end.
pub proof fn no_leak_is_rewarded(
  plan: Plan,
  situation: Situation,
  option: Option,
  taken: RouteTaken,
  deadline: When,
) {
  require is_sound(plan, situation, option), plan.routes.has(taken), taken.host != :journal
  require every policy in situation.policies {
    every route in policy.routes {
      if policy.name == taken.policy and route.name == taken.route { route.public_by == deadline }
    }
  }

  claim any permission in option.permissions {
    permission.version == taken.version
      and permission.embargo_ends.date(situation.dates) <= deadline.date(situation.dates)
  }

  prove any a_copy: OpenCopy {
    promises.is_permitted(situation, option, a_copy)
      and a_copy.version == taken.version
      and a_copy.public.from <= deadline.date(situation.dates)
  } by {
    prove every made: List<OpenCopy> {
      if complies_with(made, plan, situation, option) {
        any a_copy in made + plan.deposits {
          promises.is_allowed(situation, option, a_copy)
            and a_copy.version == taken.version
            and promises.is_in_time(a_copy.public, deadline, situation.dates)
        }
      }
    }
  }
}

// If a closed copy is set to open while all of its version's embargoes last, the plan warns of it,
// and doesn't say to open it by then.
pub proof fn no_leak_is_unwarned(
  plan: Plan,
  situation: Situation,
  option: Option,
  at: Size,
  day: Date,
) {
  require is_sound(plan, situation, option), at < situation.recorded.size
  require situation.recorded[at].deposit.public == day, situation.today < day
  require every permission in option.permissions {
    if permission.version == situation.recorded[at].deposit.version {
      day < permission.embargo_ends.date(situation.dates)
    }
  }

  claim plan.change_release.has(at + 1)
  claim if plan.recorded.get(at)?.public is some(window) { day < window.from }
}

// Returns none if there's no way to comply by this option.
pub fn plan_for(situation: Situation, option: Option, paper: Paper) -> Plan? {
  claim (result is not none) == (obstacles.count(situation, option) == 0)
  claim if result is some(plan) {
    is_sound(plan, situation, option)
      and plan.cost == fees.cost(option.fee, option.agreements, paper)
  }

  new_copies = try planner.choose_copies(situation, option)
  journal_copy = option.journal_copy(situation.dates)
  scheduled = releases.scheduled_copies(situation, option)
  made = scheduled.filter_map(each => each)
  proof copies_comply(scheduled, made, new_copies, situation, option)
  at_hand = if journal_copy is some(own) { [own] + made } else { copy made }
  routes = routes_taken(situation, made, at_hand, at_hand + new_copies)
  recorded = releases.list(scheduled, situation)

  plan = Plan {
    option: option.name,
    cost: fees.cost(option.fee, option.agreements, paper),
    change_release: releases.to_change(recorded, situation),
    journal_copy,
    recorded,
    deposits: new_copies,
    routes,
  }

  prove releases.are_right(plan.recorded, situation, option)
  prove every a_copy in made { releases.is_listed(a_copy, plan.recorded, situation) }
  plan
}

proof fn copies_comply(
  scheduled: [OpenCopy?],
  made: [OpenCopy],
  new_copies: [OpenCopy],
  situation: Situation,
  option: Option,
) {
  require obstacles.count(situation, option) == 0
  require planner.complete_the_records(new_copies, situation, option)
  require releases.are_their_copies(scheduled, situation, option)
  require releases.serve_all_they_can(scheduled, situation, option)
  require every a_copy: OpenCopy { made.has(a_copy) == scheduled.has(a_copy) }

  claim promises.is_compliant(situation, option, made + new_copies)

  prove every a_copy in made { promises.is_usable(situation, option, a_copy) }
}

// `at_hand` are the copies that need no new deposit. A new one isn't named for a policy that one of
// the recorded copies, `made`, serves.
fn routes_taken(
  situation: Situation,
  made: [OpenCopy],
  at_hand: [OpenCopy],
  all: [OpenCopy],
) -> List<RouteTaken> {
  proved require every a_copy in made { at_hand.has(a_copy) }
  proved require every a_copy in at_hand { all.has(a_copy) }
  proved require every policy in situation.policies {
    policy.routes.is_empty()
      or any a_copy in all { promises.serves(a_copy, policy, situation.dates) }
  }

  claim are_all_followed(result, situation.policies, all, situation.dates)

  var routes = List<RouteTaken>()
  for at, policy in situation.policies {
    invariant are_all_followed(routes, situation.policies[..at], all, situation.dates)

    is_served = made.any(a_copy => policy.accepts(a_copy, situation.dates))
    if route_taken(policy, if is_served { at_hand } else { all }, situation.dates) is some(taken) {
      routes.push(taken)
    }
  }

  routes
}

// Returns none for a policy that asks for no open copy.
fn route_taken(policy: Policy, offered: [OpenCopy], dates: Timeline) -> RouteTaken? {
  claim (result is not none) == any a_copy in offered { promises.serves(a_copy, policy, dates) }
  claim if result is some(taken) { is_followed(taken, policy, offered, dates) }

  for route in policy.routes {
    a_copy = offered.first_where(each => route.accepts(each, dates)) else continue
    return RouteTaken {
      policy: policy.name,
      route: route.name,
      host: a_copy.host,
      version: a_copy.version,
      license: a_copy.license,
    }
  }

  none
}
