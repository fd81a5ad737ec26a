import ./answers { Advice }
import ./copies { Version }
import ./papers { Paper }
import ./plans { Plan }
import ./policies { Policy, Route }
import ./records { Deposit }
import ./report
import ./samples {
  advice_on, day, hybrid, marine, northfield, open_choice, permission, policy, route, subscription,
}

fn to_open(number: Int, from: Str, by: Str?) -> Release {
  Release { number, state: :to_open, public: Window { from: day(from), by: by.map(day) } }
}

test "a deposit that was made in time still counts once its deadline has passed" {
  expect report.describe(advice_on("2027-07-10", open_choice([northfield()])))
      .lines()
      .last_items(11)
    == [
      "Plan 1: Open Choice",
      "  Cost: 850.00 USD (Northfield read and publish covers 2,550.00 of 3,400.00)",
      "  The journal opens the published version under CC-BY on 2027-09-01.",
      "  Deposit 1, the accepted manuscript in Northfield Commons under CC-BY, was uploaded on 2027-05-01:",
      "    make it public by 2029-09-01, and no earlier than 2027-09-01",
      "  Deposit the published version in Marine Central under CC-BY:",
      "    upload it by 2028-09-01, and no earlier than 2027-09-01",
      "    make it public by 2028-09-01, and no earlier than 2027-09-01",
      `  Harbor open access (route "journal") is met by the published version in the journal under CC-BY.`,
      `  Council public access (route "repository") is met by the published version in Marine Central under CC-BY.`,
      `  Northfield faculty policy (route "repository") is met by the accepted manuscript in Northfield Commons under CC-BY.`,
    ]
}

test "once every copy is open, nothing is left to do" {
  advice = advice_on("2030-01-01", open_choice([northfield(), marine()]))
  expect advice.plans is [plan]
    and plan.recorded == [Release { number: 1, state: :open }, Release { number: 2, state: :open }]
    and plan.deposits == []
  expect report.describe(advice).lines().last_items(7)[..4] == [
    "  Deposit 1, the accepted manuscript in Northfield Commons under CC-BY, was uploaded on 2027-05-01:",
    "    public since 2027-09-01",
    "  Deposit 2, the published version in Marine Central under CC-BY, was uploaded on 2027-09-05:",
    "    public since 2027-09-05",
  ]
}

test "a closed copy can be opened on the day of its deadline" {
  advice =
    advice_on("2029-09-01", open_choice([marine(), Deposit { ..northfield(), public: none }]))
  expect advice.plans[0].recorded[1] == to_open(2, "2029-09-01", "2029-09-01")
  expect report.describe(advice).contains("\n    make it public on 2029-09-01, and no earlier\n")
}

fn closed(repository: Str, version: Version = :accepted) -> Deposit {
  Deposit { repository, version, license: "CC-BY", uploaded: day("2027-05-01") }
}

// Unless it's given another option, the journal allows the accepted manuscript anywhere, from
// 2028-02-29.
fn plan_with(
  made: [Deposit],
  policies: [Policy],
  option: Option = subscription([permission(:accepted, 6)]),
) -> Plan {
  paper = Paper { ..samples.paper(), deposits: made }
  advice = advice_on("2027-06-01", paper, samples.catalog(policies, [option]))
  [plan] = advice.plans else panic("the option has a plan")
  plan
}

test "a copy that no permission covers stays closed, and serves no policy" {
  plan = plan_with(
    [closed("Campus", :submitted)],
    [policy("A", [Route { ..route(:any_repository, 12), versions: [:submitted, :accepted] }])],
  )

  expect plan.recorded == [Release { number: 1, state: :keep_closed }]
  expect plan.deposits.map(a_copy => a_copy.version) == [:accepted]
}

test "a copy under a banned license stays closed" {
  sponsor = Policy { ..policy("B", []), banned_licenses: ["CC-BY"] }
  either = subscription([permission(:accepted, 6), permission(:accepted, 6, "CC-BY-NC")])
  plan = plan_with([closed("Campus")], [policy("A", [route(:any_repository, 12)]), sponsor], either)
  expect plan.recorded == [Release { number: 1, state: :keep_closed }]
  expect plan.deposits.map(a_copy => a_copy.license) == ["CC-BY-NC"]
}

test "a copy has no deadline if no policy relies on it" {
  expect plan_with([closed("Campus")], []).recorded == [to_open(1, "2028-02-29", none)]

  either = policy("A", [route(:any_repository, 12), Route { ..route(:journal, 0), name: "gold" }])
  gold = Option { ..hybrid(), permissions: [permission(:accepted, 6)] }
  expect plan_with([closed("Campus")], [either], gold).recorded == [to_open(1, "2028-02-29", none)]
}

test "a deadline to upload doesn't shorten the time to open a copy that met it" {
  prompt = Route {
    ..route(:any_repository, 24),
    name: "prompt",
    deposit_by: :on(day("2027-05-01")),
  }

  plan = plan_with([closed("Campus")], [policy("A", [route(:any_repository, 12), prompt])])
  expect plan.recorded == [to_open(1, "2028-02-29", "2029-08-31")]
}

test "of two closed copies that would do, the one that's set to open first gets the deadline" {
  anywhere = [policy("A", [route(:any_repository, 12)])]
  expect plan_with([closed("Campus"), closed("Central")], anywhere).recorded
    == [to_open(1, "2028-02-29", "2028-08-31"), to_open(2, "2028-02-29", none)]

  timed = Deposit { ..closed("Central"), public: day("2028-03-01") }
  expect plan_with([closed("Campus"), timed], anywhere).recorded
    == [to_open(1, "2028-02-29", none), to_open(2, "2028-02-29", "2028-08-31")]
}

test "a policy stays with its recorded copy, even if a new deposit would serve it too" {
  campus = Route { ..route(:repository("Campus"), 24), name: "campus" }
  plan = plan_with(
    [closed("Campus")],
    [
      policy("A", [route(:repository("Central"), 12), campus]),
      policy("B", [route(:repository("Central"), 9)]),
    ],
  )

  expect plan.recorded == [to_open(1, "2028-02-29", "2029-08-31")]
  expect plan.routes.map(taken => samples.host_name(taken.host)) == ["Campus", "Central"]
}

test "a copy counts in a repository that wouldn't take it today" {
  var catalog = samples.catalog(
    [policy("A", [route(:repository("Campus"), 12)])],
    [subscription([permission(:accepted, 6)])],
  )

  catalog.repositories[0].university = "West"
  catalog.repositories[0].versions = [:published]
  paper = Paper { ..samples.paper(), deposits: [closed("Campus")] }
  expect advice_on("2027-06-01", paper, catalog).plans.size == 1
}

const warning = "  Change the release date of deposit 1, now 2027-09-01."

// The line that's directly under the only option's cost.
fn under_cost(advice: Advice) -> Text {
  lines = report.describe(advice).lines().map(line => copy line)
  at = lines.find_where(line => line.starts_with("  Cost: ")) else panic("an option has a cost")
  lines[at + 1]
}

// The advice on 2027-08-01, once publication has moved to 2027-11-01.
fn delayed(public: Str?) -> Advice {
  made = Deposit { ..northfield(), public: public.map(day) }
  paper = samples.published_on("2027-11-01", open_choice([made]))
  advice_on("2027-08-01", paper)
}

test "a plan warns of a release date that's inside an embargo that has moved" {
  advice = delayed("2027-09-01")
  expect advice.plans is [plan]
    and plan.recorded == [to_open(1, "2027-11-01", "2029-11-01")]
    and plan.change_release == [1]
  expect under_cost(advice) == warning
}

test "a release date may be any day of the copy's window, or not be set" {
  expect delayed(each("2027-10-31", "2029-11-02")).plans[0].change_release == [1]
  expect delayed(each(none, "2027-11-01", "2029-11-01")).plans[0].change_release == []
}

test "a blocked option warns of a copy that must stay closed, and so does its plan" {
  without = samples.by_subscription()
  var paper = Paper { ..without, deposits: [northfield()] }
  advice = advice_on("2027-06-01", paper)
  paper.waivers = advice.blocked[0].waivers
  expect paper.waivers == advice_on("2027-06-01", without).blocked[0].waivers
  expect paper.waivers.size == 2 and advice.blocked[0].change_release == [1]
  expect under_cost(advice) == warning
  expect advice.blocked[0].if_granted.change_release == [1]
  expect report.describe(advice).contains("Only if all of those are granted:\n  {warning}\n")
  expect report.describe(advice).contains("was uploaded on 2027-05-01:\n      keep it closed\n")

  waived = advice_on("2027-06-01", paper)
  expect under_cost(waived) == warning
  expect report.describe(waived).contains("was uploaded on 2027-05-01:\n    keep it closed\n")
  expect waived.plans[0].deposits.any(
    a_copy => samples.host_name(a_copy.host) == "Northfield Commons"
      and a_copy.license == "CC-BY-NC-ND"
  )
}

test "a blocked option warns of an embargo, but not of a deadline" {
  opens = each("2027-08-31", "2027-09-01", "2040-01-01")
  late = Deposit { ..northfield(), uploaded: day("2027-07-20"), public: day(opens) }
  expect advice_on("2027-08-01", open_choice([late])).blocked[0].change_release.is_empty()
    == (opens != "2027-08-31")
}

test "a release date that the waivers would make right is only to be changed without them" {
  var catalog = samples.example_catalog()
  catalog.policies.retain(each => each.name != "Northfield faculty policy")
  catalog.policies[0].grants_waivers = false
  paper = samples.by_subscription([Deposit { ..northfield(), repository: "Marine Central" }])
  advice = advice_on("2027-06-01", paper, catalog)

  [blocked] = advice.blocked else panic("the option is blocked")
  expect blocked.change_release == [1]
  expect blocked.if_granted.recorded == [to_open(1, "2027-09-01", "2027-09-01")]
  expect blocked.if_granted.change_release == [] and blocked.if_granted.deposits == []
  expect samples.lines_through_waivers(report.describe(advice)).last_items(2) == [
    "  To unblock it:",
    "    ask Coastal Ecology to permit the accepted manuscript in Marine Central under CC-BY, public at publication",
  ]

  expect under_cost(advice)
    == "  Change the release date of deposit 1, now 2027-09-01, unless the waivers below are granted first."
}
