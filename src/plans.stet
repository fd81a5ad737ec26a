// A compliant plan, as it's offered to the authors.
import json { Json }
import ./copies { Host, OpenCopy, Version }
import ./dates { Timeline }
import ./fees { Cost }
import ./journals { Option }
import ./names { Name }
import ./papers { Paper }
import ./planner
import ./policies { Policy }
import ./promises
import ./releases { Release }
import ./situations { Situation }

pub data Plan {
  option: Name,
  cost: Cost,
  change_release: List<Int> = [],  // The recorded deposits that are set to open on a wrong day.
  journal_copy: OpenCopy?,
  recorded: List<Release> = [],  // One for each of the paper's deposits, in order.
  deposits: List<OpenCopy>,      // Only the new ones.
  routes: List<RouteTaken>,
}

pub Plan is Json { omits_defaults = true }

// Which copy satisfies a policy, and by which of its routes.
pub data RouteTaken { policy: Name, route: Name, host: Host, version: Version, license: Name }

pub spec fn is_sound(plan: Plan, situation: Situation, option: Option) -> Bool {
  opaque

  plan.option == option.name
    and plan.journal_copy == option.journal_copy(situation.dates)
    and promises.is_compliant(situation, option, plan.deposits)
    and names_its_routes(plan, situation)
}

// The plan names a route for each policy that asks for a copy, and each that it names is followed.
spec fn names_its_routes(plan: Plan, situation: Situation) -> Bool {
  open_copies = if plan.journal_copy is some(open) { [open] + plan.deposits } else { plan.deposits }
  asking = situation.policies.filter(policy => not policy.routes.is_empty())
  plan.routes.size == asking.size and every at, policy in asking {
    is_followed(plan.routes[at], policy, open_copies, situation.dates)
  }
}

spec fn is_followed(
  taken: RouteTaken,
  policy: Policy,
  open_copies: [OpenCopy],
  dates: Timeline,
) -> Bool {
  taken.policy == policy.name and any route in policy.routes {
    route.name == taken.route and any open in open_copies {
      open.host == taken.host
        and open.version == taken.version
        and open.license == taken.license
        and promises.follows(open, route, dates)
    }
  }
}

// Returns none if there's no way to comply by this option.
pub fn plan_for(situation: Situation, option: Option, paper: Paper) -> Plan? {
  claim (result is not none) == planner.can_comply(situation, option)
  claim if result is some(plan) {
    is_sound(plan, situation, option)
      and plan.cost == fees.cost(option.fee, option.agreements, paper)
  }

  deposits = try planner.choose_deposits(situation, option)
  journal_copy = option.journal_copy(situation.dates)
  scheduled = releases.with_deadlines(situation, option)
  made = scheduled.filter_map(each => each)
  at_hand = if journal_copy is some(open) { [open] + made } else { copy made }
  open_copies = at_hand + deposits

  Plan {
    option: option.name,
    cost: fees.cost(option.fee, option.agreements, paper),
    change_release: releases.to_change(scheduled, situation),
    journal_copy,
    recorded: releases.list(scheduled, situation),
    deposits,
    routes: situation.policies.filter_map(policy => {
      // A new deposit isn't named for a policy that a recorded one serves.
      is_served = made.any(open => policy.accepts(open, situation.dates))
      route_taken(policy, if is_served { at_hand } else { open_copies }, situation.dates)
    }),
  }
}

// Returns none for a policy that asks for no open copy.
fn route_taken(policy: Policy, open_copies: [OpenCopy], dates: Timeline) -> RouteTaken? {
  claim (result is not none) == any open in open_copies { promises.serves(open, policy, dates) }
  claim if result is some(taken) { is_followed(taken, policy, open_copies, dates) }

  for route in policy.routes {
    open = open_copies.first_where(each => route.accepts(each, dates)) else continue
    return RouteTaken {
      policy: policy.name,
      route: route.name,
      host: open.host,
      version: open.version,
      license: open.license,
    }
  }

  none
}
