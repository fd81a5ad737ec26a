// Finds the waivers that would give a blocked option a compliant plan.
import ./clashes
import ./copies { OpenCopy, Place }
import ./journals { Option }
import ./planner
import ./policies { Policy, Route }
import ./situations { Situation }
import ./waivers { Concession, Exemption, PolicyBan, Term, Waiver }

// Whether the option would have a compliant plan if these waivers were granted.
pub fn resolves(situation: Situation, option: Option, asked: [Waiver]) -> Bool {
  planner.can_comply(situation.eased_by(asked), waivers.amend(option, asked))
}

// Returns waivers that together unblock the option, and none that could be spared.
pub fn waivers_for(situation: Situation, option: Option) -> List<Waiver> {
  claim resolves(situation, option, result)

  // Each round satisfies one more policy, and no waiver undoes an earlier round.
  var asked = List<Waiver>()
  while not resolves(situation, option, asked) {
    asked += next_remedy(situation.eased_by(asked), waivers.amend(option, asked))
  }

  // A waiver that was asked for one policy may have made another's needless.
  for at in reverse 0..asked.size {
    invariant resolves(situation, option, asked)

    others = asked[..at] + asked[at + 1..]
    if resolves(situation, option, others) { asked = others }
  }

  asked
}

// Returns the mildest waivers that remove one obstacle from the first policy that has any.
fn next_remedy(situation: Situation, option: Option) -> List<Waiver> {
  usable = planner.candidates(situation, option)
  policy = situation.policies.first_where(
    each => not planner.can_satisfy(each, option, usable, situation.dates)
  ) else panic("the option is blocked")
  if policy.bans(option) {
    return clashes.broken_bans(policy, option).map(ban => Waiver.lifted_ban(ban))
  }

  // The first of several equal choices wins, so the copies that open soonest go first.
  possible = clashes.possible_copies(situation, option).sorted_by(open => open.public.from)
  var choices = policy.routes.flat_map(
    route => possible.map(open => waivers_to_use(open, policy, route, situation))
  )
  choices.push([:exemption(Exemption { policy: policy.name })])
  choices.min_by(choice => weight(choice)) else never
}

// What the issuers would have to waive for this copy to satisfy this route.
fn waivers_to_use(
  open: OpenCopy,
  policy: Policy,
  route: Route,
  situation: Situation,
) -> List<Waiver> {
  var needed = List<Waiver>()
  if not open.host.is_among(route.places) {
    needed.push(concession(policy, route, :place(open.host.place())))
  }

  if not route.versions.has(open.version) {
    needed.push(concession(policy, route, :version(open.version)))
  }

  for fault in clashes.faults(open, route, situation.policies, situation.dates) {
    needed.push(match fault {
      :needs_license(_) => concession(policy, route, :license(open.license))
      :needs_deposit_by(_) => concession(policy, route, :deposit_by(:on(open.deposit.from)))
      :needs_public_by(_) => concession(policy, route, :public_by(:on(open.public.from)))
      :license_banned_by(name) =>
        :lifted_ban(PolicyBan { policy: name, ban: :license(open.license) })
    })
  }

  needed
}

fn concession(policy: Policy, route: Route, accepts: Term) -> Waiver {
  :concession(Concession { policy: policy.name, route: route.name, accepts })
}

// How much a waiver is to ask, from the least to the most.
type Burden = other_terms | other_copy | lifted_ban | no_copy

fn burden(waiver: Waiver) -> Burden {
  match waiver {
    :concession(asked) => if asked.accepts is :place(_) | :version(_) {
      :other_copy
    } else {
      :other_terms
    }
    :lifted_ban(_) => :lifted_ban
    :exemption(_) | :addendum(_) => :no_copy
  }
}

// A choice is judged by its heaviest waiver, and then by how many it has.
fn weight(choice: [Waiver]) -> (Int, Int) {
  heaviest =
    choice.map(waiver => Int(burden(waiver))).max() else panic("a blocked policy needs a waiver")
  (heaviest, choice.size)
}
