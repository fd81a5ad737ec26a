import json
import random
import ./catalogs { NameError }
import ./copies { OpenCopy, Window }
import ./dates
import ./generated { Question, answer }
import ./model { Act }
import ./policies { Policy, Route }
import ./releases { Release, ReleaseState }
import ./report
import ./repositories { Repository }
import ./samples {
  advice_on, advice_under, catalog, day, hybrid, permission, policy, route, subscription,
}
import ./scopes { Funder, University }

fn both_options(months: dates.Count) -> Catalog {
  catalog(
    [policy("A", [route(:any_repository, months)])],
    [hybrid(), subscription([permission(:accepted, 12)])],
  )
}

test "each option is offered or blocked, with the cheapest plan first" {
  lenient = advice_under(both_options(12))
  expect lenient.plans.map(plan => plan.option) == ["Standard", "Open"] and lenient.blocked == []

  strict = advice_under(both_options(0))
  expect strict.plans.map(plan => plan.option) == ["Open"]
  expect strict.blocked.map(option => option.option) == ["Standard"]
}

test "a policy that doesn't apply blocks nothing" {
  other = Policy {
    ..policy("B", [route(:journal, 0)]),
    issuer: :funder(Funder { name: "Council" }),
  }

  advice = advice_under(catalog([policy("A", []), other], [subscription([])]))
  expect advice.policies
    == [Applied { policy: "A", issuer: "Trust", because_of: [:grant("T-1")], grants_waivers: true }]
  expect advice.plans.size == 1
}

test "another university's repository isn't used" {
  var given = catalog([policy("A", [route(:kind(:institutional), 0)])], [hybrid()])
  given.repositories[0].university = "South"
  expect advice_under(given).plans.size == 1
  given.repositories[0].university = "West"
  expect advice_under(given).plans == []
}

test "a policy that takes any institutional repository can be met in a coauthor's" {
  var given = samples.example_catalog()
  southgate = "Southgate Institute"
  given.repositories.push(Repository {
    ..given.repositories[0],
    name: "Southgate Archive",
    university: southgate,
  })

  given.policies.push(Policy {
    name: "Southgate policy",
    issuer: :university(University { name: southgate }),
    routes: [Route { name: "repository", places: [:kind(:institutional)], versions: [:accepted] }],
  })

  [plan] = advice_on("2027-01-07", samples.open_choice(), given).plans else panic("it has a plan")
  expect plan.deposits.size == 2
  expect plan.deposits == advice_on("2027-01-07", samples.open_choice()).plans[0].deposits
  expect plan.routes.last() is some(taken)
    and taken.policy == "Southgate policy"
    and samples.host_name(taken.host) == "Northfield Commons"
}

test "a published paper is only planned for by the option that it took" {
  late = day("2027-09-01")
  expect find(both_options(12), samples.paper(), late) fails OptionNeeded {}

  advice = find(both_options(12), Paper { ..samples.paper(), option: "Standard" }, late)
  expect advice.plans.map(plan => plan.option) == ["Standard"] and advice.blocked == []
  expect find(
    both_options(12),
    Paper { ..samples.paper(), option: "Gold" },
    late,
  ) fails NameError.unknown(:option, "Gold", _)
}

fn first_month(window: Window) -> Int { window.from.month }

fn last_month(window: Window) -> Int { window.by?.month else model.last_month }

// Carries out a deposit, in the month that `pick` takes from each of its windows.
fn act_on(question: Question, new_copy: OpenCopy, pick: fn(Window) -> Int) -> Act {
  name = samples.host_name(new_copy.host)
  repository = question.catalog.repositories.first_where(each => each.name == name)
    else panic("it's in the catalog")
  uploaded = pick(new_copy.deposit)
  opened = if repository.holds_embargoed { pick(new_copy.public) } else { uploaded }
  Act { repository, version: new_copy.version, license: new_copy.license, uploaded, opened }
}

// Opens each recorded copy that the plan says to, in the month that `pick` takes from its window.
fn releases_in(question: Question, recorded: [Release], pick: fn(Window) -> Int) -> List<Act> {
  recorded.filter_map(
    release => model.recorded_act(
      question,
      question.paper.deposits[release.number - 1],
      pick(try release.public),
    )
  )
}

fn check_releases(question: Question, option: Option, plan: Plan) {
  expect plan.recorded.size == question.paper.deposits.size
  for at, made in question.paper.deposits {
    release = plan.recorded[at]
    months = List.filled_by(model.last_month, month => month + 1)
    first = months.first_where(month => model.can_open(question, option, made, month))
    expect release.number == at + 1 and release.public?.from.month == first
    expect (release.state == :open) == model.is_open(question, made)
    expect (release.state == :to_open) == (first is not none)
  }
}

// Whether the journal's copy and the recorded ones would do for the policy, with no new deposit.
fn needs_nothing_new(question: Question, option: Option, plan: Plan, name: Name) -> Bool {
  var alone = question
  alone.catalog.policies.retain(each => each.name == name)
  model.complies(alone, option, releases_in(question, plan.recorded, first_month))
}

fn expected_warnings(question: Question, option: Option, recorded: [Release]) -> List<Int> {
  var numbers = List<Int>()
  for at, made in question.paper.deposits {
    opens = made.public else continue
    is_late = recorded.get(at)?.public?.by is some(deadline) and opens > deadline
    if opens > question.today
        and (is_late or not model.can_open(question, option, made, opens.month)) {
      numbers.push(at + 1)
    }
  }

  numbers
}

fn compare_with_model(question: Question) {
  advice = answer(question)
  expect advice.policies.map(applied => applied.policy)
    == model.applicable(question).map(each => each.name)
  expect advice.plans.map(plan => plan.cost.due).is_sorted()

  for option in question.catalog.journals[0].options {
    if question.paper.option is some(chosen) and chosen != option.name { continue }
    offered = advice.plans.filter(plan => plan.option == option.name)
    expect offered.size + advice.blocked.count(blocked => blocked.option == option.name) == 1
    expect (offered.size == 1) == model.is_possible(question, option)

    for blocked in advice.blocked.filter(each => each.option == option.name) {
      expect blocked.change_release == expected_warnings(question, option, [])
    }

    for plan in offered {
      check_releases(question, option, plan)
      expect plan.change_release == expected_warnings(question, option, plan.recorded)

      early = plan.deposits.map(new_copy => act_on(question, new_copy, first_month))
        + releases_in(question, plan.recorded, first_month)
      late = plan.deposits.map(new_copy => act_on(question, new_copy, last_month))
        + releases_in(question, plan.recorded, last_month)
      expect model.complies(question, option, early) and model.complies(question, option, late)
      expect plan.routes.size
        == model.applicable(question).count(each => not each.routes.is_empty())

      // No deposit could be left out, and no deadline for an upload could be later.
      for at, new_copy in plan.deposits {
        expect not model.complies(question, option, early[..at] + early[at + 1..])
        var overdue = copy late
        overdue[at].uploaded += 1
        overdue[at].opened = max(overdue[at].opened, overdue[at].uploaded)
        expect model.complies(question, option, overdue) == (new_copy.deposit.by is none)
      }

      // Nor could a recorded copy's deadline, for the policies that need no new deposit.
      var served = copy question
      served.catalog.policies.retain(each => needs_nothing_new(question, option, plan, each.name))
      for at, window in plan.recorded.filter_map(release => release.public) {
        var overdue = releases_in(question, plan.recorded, last_month)
        overdue[at].opened += 1
        expect model.complies(served, option, overdue) == (window.by is none)
      }

      // Each new deposit is for some policy that no recorded one can serve.
      var unserved = copy question
      unserved.catalog.policies.retain(
        each => not needs_nothing_new(question, option, plan, each.name)
      )
      for at in 0..plan.deposits.size {
        expect not model.complies(unserved, option, early[..at] + early[at + 1..])
      }
    }
  }
}

test "the plans agree with a model that tries every deposit on every date" (seed: u64) {
  for offset in 0..10 { compare_with_model(generated.question(seed +% u64(offset))) }
}

test "the plans agree with the model when some deposits are already made" (seed: u64) {
  for offset in 0..10 {
    compare_with_model(generated.question_with_deposits(seed +% u64(offset)))
  }
}

test "the plans agree with the model before the paper is submitted" (seed: u64) {
  for offset in 0..10 {
    compare_with_model(generated.question_before_submission(seed +% u64(offset)))
  }
}

test "generated deposits reach each state, deadlines, warnings and both of their own clashes" {
  answers = List.filled_by(300, seed => answer(generated.question_with_deposits(u64(seed))))
  offered = answers.flat_map(advice => advice.plans)
  listed = offered.flat_map(plan => plan.recorded)
  for state in ReleaseState.all { expect listed.count(release => release.state == state) >= 5 }
  expect listed.count(release => release.public?.by is not none) >= 3
  expect offered.count(plan => not plan.change_release.is_empty()) >= 5

  found = answers.flat_map(advice => advice.blocked).flat_map(blocked => blocked.clashes)
  expect found.any(clash => clash is :unpermitted(_))
    and found.any(clash => clash is :banned_deposit(_))
}

test "a deposit that opens on upload spares another deposit a deadline" {
  compare_with_model(generated.question(46_225))
}

test "generated questions reach plans with several deposits, and each kind of waiver" {
  answers = List.filled_by(300, seed => answer(generated.question(u64(seed))))
  expect answers.count(advice => advice.plans.any(plan => plan.deposits.size >= 2)) >= 10

  asked = answers.flat_map(advice => advice.blocked).flat_map(blocked => blocked.waivers)
  expect asked.any(waiver => waiver is :concession(_))
    and asked.any(waiver => waiver is :lifted_ban(_))
  expect asked.any(waiver => waiver is :exemption(_))
    and asked.any(waiver => waiver is :addendum(_))
}

fn has_plan_with(question: Question, option: Name, granted: [Waiver]) -> Bool {
  // The waivers go through JSON, as they do when they're copied from the advice to the paper.
  copied = json.decode_strict<List<Waiver>>(json.encode(copy granted))
  paper = Paper { ..question.paper, waivers: question.paper.waivers + copied }
  answer(Question { ..question, paper }).plans.any(plan => plan.option == option)
}

fn try_waivers(question: Question) {
  for blocked in answer(question).blocked {
    asked = blocked.waivers
    expect has_plan_with(question, blocked.option, asked)
    for at in 0..asked.size {
      expect not has_plan_with(question, blocked.option, asked[..at] + asked[at + 1..])
    }

    expect not blocked.clashes.any(clash => clash is :near_miss(miss) and miss.faults.is_empty())
  }
}

test "the waivers unblock their option once they're on the paper, and each is needed" (seed: u64) {
  var question = each(generated.question(seed), generated.question_with_deposits(seed))
  try_waivers(question)

  // The same holds for a paper that has been granted some already.
  question.paper.waivers = answer(question).blocked.map(blocked => blocked.waivers[0])
  try_waivers(question)
}

test "every option has a plan once all of the waivers are granted, in any order" (seed: u64) {
  var question = each(generated.question(seed), generated.question_with_deposits(seed))
  question.paper.waivers = answer(question).blocked.flat_map(blocked => blocked.waivers)
  var rng = random.new(seed)
  rng.shuffle(edit question.paper.waivers)
  expect answer(question).blocked == []
}

test "advice reads back from its JSON" (seed: u64) {
  advice = answer(each(generated.question(seed), generated.question_with_deposits(seed)))
  expect json.decode_strict<Advice>(json.encode(advice)) == advice
}

// The example, where Harbor wants a preprint by 2027-01-10, five days before submission.
fn wanting_preprint(embargo_ends: dates.When) -> Catalog {
  var given = samples.example_catalog()
  given.journals[0].options[1].permissions[0].embargo_ends = embargo_ends
  given.policies[0].routes = [
    Route {
      name: "preprint",
      places: [:kind(:preprint)],
      versions: [:submitted],
      deposit_by: :on(day("2027-01-10")),
    },
  ]

  given
}

fn report_on(today: Str, given: Catalog) -> Text {
  report.describe(advice_on(today, samples.by_subscription(), given))
}

test "a preprint that the journal already allows can be posted before submission" {
  given = wanting_preprint(:on(day("2020-01-01")))
  expect advice_on("2027-01-07", samples.by_subscription(), given).blocked == []
  expect report_on("2027-01-07", given).contains(
    "\n  Deposit the submitted manuscript in SeaPrints under CC-BY:"
      + "\n    upload it by 2027-01-10, and no earlier than 2027-01-07"
      + "\n    it becomes public as soon as it's uploaded\n"
  )
  expect report_on("2027-01-07", given).contains(
    `Harbor open access (route "preprint") is met by the submitted manuscript in SeaPrints under CC-BY.`
  )
  expect report_on("2027-01-11", given)
    .contains("it needs a deposit by 2027-01-10, but the first possible day is 2027-01-11\n")
}

test "a preprint that's under embargo is only uploaded early where it can be kept closed" {
  var given = wanting_preprint(:at(:submission))
  expect report_on("2027-01-07", given)
    .contains("it needs a deposit by 2027-01-10, but the first possible day is 2027-01-15\n")

  given.repositories[2].holds_embargoed = true
  expect advice_on("2027-01-07", samples.by_subscription(), given).plans is [plan]
    and plan.deposits[0].deposit == Window { from: day("2027-01-07"), by: day("2027-01-10") }
    and plan.deposits[0].public == Window { from: day("2027-01-15"), by: none }
}
