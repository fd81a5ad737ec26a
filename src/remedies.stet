// Finds the waivers that would give a blocked option a compliant plan.
import time { Date }
import ./addenda { Proposal }
import ./bans
import ./burdens { Scale, Weight }
import ./clashes
import ./copies { OpenCopy }
import ./dates { Timeline }
import ./easing
import ./exposures
import ./grace
import ./journals { Option }
import ./leniency
import ./names { Name }
import ./obstacles
import ./planner
import ./policies { Policy, Route }
import ./progress
import ./promises
import ./situations { Situation }
import ./vocabulary
import ./waivers { Addendum, Concession, Exemption, Term, Waiver }

// Returns waivers that together unblock the option, and none that could be spared or made milder.
//
// It takes two searches. The first finds what would do if it were granted today, and the second
// leaves 30 days for the answers. With those days in it from the start, a search could copy a
// deadline that it had put off into an addendum's embargo.
pub fn waivers_for(situation: Situation, option: Option) -> List<Waiver> {
  claim leniency.would_unblock(result, situation, option)
  claim vocabulary.make_up_no_names(result, situation, option)
  claim grace.all_last(result, grace.thirtieth_day(situation.today), situation.dates)

  with_time_to_answer(if_granted_today(situation, option), situation, option)
}

// The mildest waivers, each with the earliest date that would do.
fn if_granted_today(situation: Situation, option: Option) -> List<Waiver> {
  claim will_do(result, none, situation, option)

  enough = enough_waivers([], none, situation, option)
  mildest(enough, enough, none, situation, option)
}

// Puts off each date that's less than 30 days away, and drops or softens the waivers that the later
// dates make needless.
fn with_time_to_answer(for_today: [Waiver], situation: Situation, option: Option) -> List<Waiver> {
  proved require vocabulary.make_up_no_names(for_today, situation, option)
  claim will_do(result, grace.thirtieth_day(situation.today), situation, option)

  not_before = grace.thirtieth_day(situation.today)
  asked = enough_waivers(for_today, not_before, situation, option)
  put_off = asked.filter(waiver => not for_today.has(waiver))
  suspects = asked.filter(waiver => put_off.any(later => might_spare(later, waiver)))
  mildest(asked, suspects, not_before, situation, option)
}

// Throughout the search, no date that's asked for is earlier than `not_before`, if there is one.
spec fn will_do(asked: [Waiver], not_before: Date?, situation: Situation, option: Option) -> Bool {
  leniency.would_unblock(asked, situation, option)
    and vocabulary.make_up_no_names(asked, situation, option)
    and if not_before is some(day) { grace.all_last(asked, day, situation.dates) }
}

// With a later deadline, a policy may take another copy. That might do without the policy's other
// concessions, or without an addendum or a lifted ban.
fn might_spare(later: Waiver, other: Waiver) -> Bool {
  other != later and (other.policy() == later.policy() or other is :addendum(_) | :lifted_ban(_))
}

// Reconsiders the suspects, which are the waivers that might not be needed as they are. Any change
// can affect the others, so it then reconsiders them all, for as long as that makes them milder.
fn mildest(
  given: [Waiver],
  suspects: [Waiver],
  not_before: Date?,
  situation: Situation,
  option: Option,
) -> List<Waiver> {
  proved require will_do(given, not_before, situation, option)
  claim will_do(result, not_before, situation, option)

  scale = Scale(situation)
  var asked = copy given, revised = reconsidered(given, suspects, not_before, situation, option)
  while scale.is_milder(revised, asked) {
    invariant will_do(asked, not_before, situation, option)
      and will_do(revised, not_before, situation, option)
    decreases (scale.weight(asked).as_number(), scale.weight(asked).days)

    asked = revised
    revised = reconsidered(asked, asked, not_before, situation, option)
  }

  asked
}

// An addendum or a lifted ban that was asked for one policy can help another. So this takes each
// suspect out in turn, to see whether the others leave less to ask for.
fn reconsidered(
  asked: [Waiver],
  suspects: [Waiver],
  not_before: Date?,
  situation: Situation,
  option: Option,
) -> List<Waiver> {
  proved require will_do(asked, not_before, situation, option)
  claim will_do(result, not_before, situation, option)

  scale = Scale(situation)
  var best = copy asked
  for waiver in suspects {
    rest = best.filter(each => each != waiver)
    if waiver is :lifted_ban(_) and must_stay_lifted(waiver, rest, scale, situation, option) {
      continue
    }

    other = enough_waivers(rest, not_before, situation, option)
    if scale.is_milder(other, best) { best = other }
  }

  best
}

// Whether nothing milder could take a lifted ban's place. This is only a shortcut: the search would
// reach the same answer, but not until it had found each policy another copy.
//
// It tries the best case, on a scratch copy of the policies. Each policy whose concessions would be
// milder than this waiver loses its routes, so that it wants no open copy at all. No concession
// could do more, so if the option is still blocked, none of them would unblock it.
//
// If the ban's issuer grants no waivers, addenda and other issuers' waivers are milder too. But
// then every policy loses its routes, so all that can still block the option is this very ban.
fn must_stay_lifted(
  lifted: Waiver,
  rest: [Waiver],
  scale: Scale,
  situation: Situation,
  option: Option,
) -> Bool {
  var best_case = situation.eased_by(rest)
  for edit policy in best_case.policies {
    if policy.grants_waivers or scale.is_last_resort(lifted) { policy.routes.clear() }
  }

  not planner.can_comply(best_case, waivers.amend(option, rest))
}

// Adds to `given` until the option is unblocked. Each round removes at least one obstacle, and no
// waiver undoes an earlier round.
fn enough_waivers(
  given: [Waiver],
  not_before: Date?,
  situation: Situation,
  option: Option,
) -> List<Waiver> {
  proved require vocabulary.make_up_no_names(given, situation, option)
  claim terminates
  claim will_do(result, not_before, situation, option)

  var asked = grace.extend(given, not_before, situation.dates)
  var eased = situation.eased_by(asked), amended = waivers.amend(option, asked)
  while not planner.can_comply(eased, amended) {
    invariant easing.has_eased_policies(eased, situation, asked)
    invariant easing.is_amended(amended, option, asked)
    invariant vocabulary.make_up_no_names(asked, situation, option)
    invariant if not_before is some(day) { grace.all_last(asked, day, situation.dates) }
    decreases obstacles.count(eased, amended)

    least = next_remedy(eased, amended)
    remedy = grace.extend(least, not_before, situation.dates)
    looser = eased.eased_by(remedy)
    wider = waivers.amend(amended, remedy)
    proof vocabulary.easing_adds_none(eased, situation, asked)

    // So the remedy only has names that the first situation does.
    prove if vocabulary.has_licenses_of(situation, option) {
      vocabulary.has_licenses_of(eased, amended)
    }

    prove vocabulary.make_up_no_names(remedy, situation, option)
    proof progress.also_remove_an_obstacle(remedy, least, eased, amended)
    proof progress.fewer_obstacles_are_left(remedy, eased, amended, looser, wider)
    proof leniency.waivers_add_up(situation, asked, remedy, eased, looser)

    (eased, amended) = (looser, wider)
    asked += remedy
  }

  asked
}

// Returns the mildest waivers that remove one obstacle. Open copies go first, since they have only
// one remedy, and may then serve a policy.
fn next_remedy(situation: Situation, option: Option) -> List<Waiver> {
  proved require obstacles.count(situation, option) > 0
  claim never panics
  claim progress.remove_an_obstacle(result, situation, option)
  claim vocabulary.make_up_no_names(result, situation, option)

  if situation.recorded.first_where(each => exposures.blocks(each, situation, option))
      is some(record) {
    return exposures.waivers_for(record, situation, option)
  }

  usable = planner.candidates(situation, option)
  prove every each in situation.policies {
    planner.can_serve(each, option, usable, situation.dates)
      == promises.can_be_served(each, situation, option)
  } by {
    planner.candidates_decide(each, usable, situation, option)
  }

  policy = situation.policies.first_where(
    each => not planner.can_satisfy(each, option, usable, situation.dates)
  ) else panic("the option is blocked")
  if policy.bans(option) {
    return bans.broken_by(option, policy).map(ban => Waiver.lifted_ban(ban))
  }

  scale = Scale(situation)
  ways_to_serve(policy, scale, situation, option).min_by(choice => scale.weight(choice))
    else panic("an exemption is always a choice")
}

// Lists sets of waivers, any one of which would give the policy its open copy or excuse it. The
// first of several equal choices wins, so the copies that open soonest go first.
fn ways_to_serve(
  policy: Policy,
  scale: Scale,
  situation: Situation,
  option: Option,
) -> List<List<Waiver>> {
  proved require situation.policies.has(policy)
  claim not result.is_empty()
  claim every choice in result { progress.would_serve(choice, policy, situation, option) }
  claim every choice in result { vocabulary.make_up_no_names(choice, situation, option) }

  possible = clashes.possible_copies(situation, option).sorted_by(a_copy => a_copy.public.from)
  prove if vocabulary.has_licenses_of(situation, option) {
    every a_copy in possible { vocabulary.has_copy(situation, a_copy) }
  }

  var choices: List<List<Waiver>> = [[:exemption(Exemption { policy: policy.name })]]
  for route in policy.routes {
    for at in shortlist(possible, policy, route, scale, situation.dates) {
      choices.push(waivers_to_use(possible[at], policy, route, situation))
    }

    // An addendum is more to ask than an exemption, unless the issuer grants no waivers.
    if policy.grants_waivers { continue }
    proposals = addenda.proposals(situation, option, route)
    proposed = proposals.map(proposal => proposal.allows)
    for at in shortlist(proposed, policy, route, scale, situation.dates) {
      choices.push(waivers_to_adopt(proposals[at], policy, route, situation, option))
    }
  }

  choices
}

// Returns the position of the first copy with the mildest concessions under each license, in order.
// No other can be the best choice, as copies under one license need the same bans lifted. Every
// policy may have such a ban, so listing them for each copy would be slow.
fn shortlist(
  offered: [OpenCopy],
  policy: Policy,
  route: Route,
  scale: Scale,
  dates: Timeline,
) -> List<Int> {
  claim every at in result { 0 <= at < offered.size }

  var best = Map<Name, (Weight, Int)>()
  for at, a_copy in offered {
    invariant every _, kept in best { 0 <= kept.1 < offered.size }

    weight = scale.weight(concessions(a_copy, policy, route, dates))
    if best.get(a_copy.license) is some((least, _)) and least <= weight { continue }
    best[a_copy.license] = (weight, at)
  }

  best.values().map(((_, at)) => at).sorted()
}

// The proposal's addendum, and what the issuers would have to waive for its copy.
fn waivers_to_adopt(
  proposal: Proposal,
  policy: Policy,
  route: Route,
  situation: Situation,
  option: Option,
) -> List<Waiver> {
  proved require situation.policies.has(policy) and policy.routes.has(route)
  proved require addenda.is_sound(proposal, situation, option)
  claim progress.would_serve(result, policy, situation, option)
  claim vocabulary.make_up_no_names(result, situation, option)

  addendum = Waiver.addendum(Addendum {
    journal: situation.journal,
    option: option.name,
    permission: proposal.permission,
  })

  waivers_to_use(proposal.allows, policy, route, situation) + [addendum]
}

// What the issuers would have to waive for this copy to satisfy this route.
fn waivers_to_use(
  a_copy: OpenCopy,
  policy: Policy,
  route: Route,
  situation: Situation,
) -> List<Waiver> {
  proved require situation.policies.has(policy)
    and policy.routes.has(route)
    and copies.has_fixed_days(a_copy)
  claim progress.clear_the_way(result, a_copy, policy, route, situation)
  claim if vocabulary.has_copy(situation, a_copy) {
    every option: Name { vocabulary.has_waivers(situation, option, result) }
  }

  concessions(a_copy, policy, route, situation.dates)
    + bans.waivers_to_allow(a_copy.license, situation.policies)
}

// What the route's own issuer would have to accept of this copy.
fn concessions(a_copy: OpenCopy, policy: Policy, route: Route, dates: Timeline) -> List<Waiver> {
  var needed = List<Waiver>()
  if not a_copy.host.is_among(route.places) {
    needed.push(concession(policy, route, :place(a_copy.host.place())))
  }

  if not route.versions.has(a_copy.version) {
    needed.push(concession(policy, route, :version(a_copy.version)))
  }

  if not names.allows(route.licenses, a_copy.license) {
    needed.push(concession(policy, route, :license(a_copy.license)))
  }

  if not a_copy.deposit.meets(route.deposit_deadline(dates)) {
    needed.push(concession(policy, route, :deposit_by(:on(a_copy.deposit.from))))
  }

  if not a_copy.public.meets(route.public_deadline(dates)) {
    needed.push(concession(policy, route, :public_by(:on(a_copy.public.from))))
  }

  needed
}

fn concession(policy: Policy, route: Route, accepts: Term) -> Waiver {
  :concession(Concession { policy: policy.name, route: route.name, accepts })
}
