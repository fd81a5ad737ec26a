// Finds the waivers that would give a blocked option a compliant plan.
import ./addenda { Proposal }
import ./clashes
import ./copies { OpenCopy, Place }
import ./journals { Option }
import ./leniency
import ./names { Name }
import ./planner
import ./policies { Policy, Route }
import ./situations { Situation }
import ./vocabulary
import ./waivers { Addendum, Concession, Exemption, PolicyBan, Term, Waiver }

// Whether the option would have a compliant plan if these waivers were granted.
pub fn resolves(situation: Situation, option: Option, asked: [Waiver]) -> Bool {
  claim if result { leniency.would_unblock(asked, situation, option) }

  planner.can_comply(situation.eased_by(asked), waivers.amend(option, asked))
}

// Returns waivers that together unblock the option, and none that could be spared.
pub fn waivers_for(situation: Situation, option: Option) -> List<Waiver> {
  claim resolves(situation, option, result)
  claim leniency.would_unblock(result, situation, option)
  claim vocabulary.make_up_no_names(result, situation, option)

  // Each round satisfies one more policy, and no waiver undoes an earlier round.
  var asked = List<Waiver>()
  while not resolves(situation, option, asked) {
    invariant vocabulary.make_up_no_names(asked, situation, option)

    eased = situation.eased_by(asked)
    amended = waivers.amend(option, asked)
    proof vocabulary.easing_adds_none(eased, situation, asked)
    asked += next_remedy(eased, amended)
  }

  // A waiver that was asked for one policy may have made another's needless.
  for at in reverse 0..asked.size {
    others = asked[..at] + asked[at + 1..]
    if resolves(situation, option, others) { asked = others }
  }

  asked
}

// Returns the mildest waivers that remove one obstacle from the first policy that has any.
fn next_remedy(situation: Situation, option: Option) -> List<Waiver> {
  claim vocabulary.make_up_no_names(result, situation, option)

  usable = planner.candidates(situation, option)
  policy = situation.policies.first_where(
    each => not planner.can_satisfy(each, option, usable, situation.dates)
  ) else panic("the option is blocked")
  if policy.bans(option) {
    return clashes.broken_bans(policy, option).map(ban => Waiver.lifted_ban(ban))
  }

  choices = ways_to_serve(policy, situation, option)
  choices.min_by(choice => weight(choice, situation.policies))
    else panic("an exemption is always a choice")
}

// Lists sets of waivers, any one of which would give the policy its open copy or excuse it. The
// first of several equal choices wins, so the copies that open soonest go first.
fn ways_to_serve(policy: Policy, situation: Situation, option: Option) -> List<List<Waiver>> {
  proved require situation.policies.has(policy)
  claim every choice in result { vocabulary.make_up_no_names(choice, situation, option) }

  possible = clashes.possible_copies(situation, option).sorted_by(open => open.public.from)
  prove if vocabulary.has_licenses_of(situation, option) {
    every open in possible { vocabulary.has_copy(situation, open) }
  }

  var choices: List<List<Waiver>> = [[:exemption(Exemption { policy: policy.name })]]
  for route in policy.routes {
    for open in possible { choices.push(waivers_to_use(open, policy, route, situation)) }
    for proposal in addenda.proposals(situation, option, route) {
      choices.push(waivers_to_adopt(proposal, policy, route, situation, option))
    }
  }

  choices
}

// The proposal's addendum, and what the issuers would have to waive for its deposit.
fn waivers_to_adopt(
  proposal: Proposal,
  policy: Policy,
  route: Route,
  situation: Situation,
  option: Option,
) -> List<Waiver> {
  proved require situation.policies.has(policy) and policy.routes.has(route)
  proved require addenda.is_sound(proposal, situation, option)
  claim vocabulary.make_up_no_names(result, situation, option)

  addendum = Waiver.addendum(Addendum { option: option.name, permission: proposal.permission })
  waivers_to_use(proposal.deposit, policy, route, situation) + [addendum]
}

// What the issuers would have to waive for this copy to satisfy this route.
fn waivers_to_use(
  open: OpenCopy,
  policy: Policy,
  route: Route,
  situation: Situation,
) -> List<Waiver> {
  proved require situation.policies.has(policy)
    and policy.routes.has(route)
    and copies.has_fixed_days(open)
  claim if vocabulary.has_copy(situation, open) {
    every option: Name { vocabulary.has_waivers(situation, option, result) }
  }

  var needed = List<Waiver>()
  if not open.host.is_among(route.places) {
    needed.push(concession(policy, route, :place(open.host.place())))
  }

  if not route.versions.has(open.version) {
    needed.push(concession(policy, route, :version(open.version)))
  }

  for fault in clashes.faults(open, route, situation.policies, situation.dates) {
    needed.push(match fault {
      :needs_license(_) => concession(policy, route, :license(open.license))
      :needs_deposit_by(_) => concession(policy, route, :deposit_by(:on(open.deposit.from)))
      :needs_public_by(_) => concession(policy, route, :public_by(:on(open.public.from)))
      :license_banned_by(name) =>
        :lifted_ban(PolicyBan { policy: name, ban: :license(open.license) })
    })
  }

  needed
}

fn concession(policy: Policy, route: Route, accepts: Term) -> Waiver {
  :concession(Concession { policy: policy.name, route: route.name, accepts })
}

// How much a waiver is to ask, from the least to the most.
type Burden = other_terms | other_copy | lifted_ban | no_copy | new_contract

fn burden(waiver: Waiver) -> Burden {
  match waiver {
    :concession(asked) => if asked.accepts is :place(_) | :version(_) {
      :other_copy
    } else {
      :other_terms
    }
    :lifted_ban(_) => :lifted_ban
    :exemption(_) => :no_copy
    :addendum(_) => :new_contract
  }
}

// A choice is judged first by whether it needs an issuer that doesn't grant waivers, then by its
// heaviest waiver, and then by how many it has.
fn weight(choice: [Waiver], policies: [Policy]) -> (Bool, Int, Int) {
  is_unlikely = choice
    .filter_map(waiver => waiver.policy())
    .any(name => policies.any(policy => not policy.grants_waivers and policy.name == name))
  heaviest =
    choice.map(waiver => Int(burden(waiver))).max() else panic("a blocked policy needs a waiver")
  (is_unlikely, heaviest, choice.size)
}
