import time { Date }
import ./generated { Question, answer }
import ./journals { OpenAccess, Option }
import ./papers { Paper }
import ./policies { Policy, Route }
import ./samples { advice_on, advice_under, day, hybrid, permission, policy, route, subscription }
import ./scopes { University }

// The lines of the report's last section, below its heading and its cost, as far as its waivers.
fn details(given: Policy, option: Option) -> List<Text> {
  advice = advice_under(samples.catalog([given], [option]))
  report = describe(advice)
  sections = report.split_text("\n\n")
  samples.lines_through_waivers(sections[sections.size - 1])[2..].map(line => copy line.trim())
}

test "an addendum is asked of the journal" {
  firm = Policy { ..policy("A", [route(:kind(:subject), 6)]), grants_waivers: false }
  expect details(firm, subscription([])) == [
    `A (route "main") has no copy to use:`,
    "it needs the accepted manuscript or published version to be open in any subject repository",
    "To unblock it:",
    "ask Coasts to permit the accepted manuscript in Central under CC-BY, public 6 months after publication",
  ]
}

test "the authors are warned if a waiver is unlikely" {
  expect details(
    Policy { ..policy("A", []), banned_models: [:hybrid], grants_waivers: false },
    hybrid(),
  )
    == [
      "A bans hybrid publishing, which this option uses.",
      "To unblock it:",
      "ask Trust, which doesn't normally grant waivers, to lift the ban on hybrid publishing in A",
    ]
}

test "a late deposit is shown with both dates" {
  expect details(
    policy("A", [Route { ..route(:kind(:subject), 0), deposit_by: :at(:acceptance) }]),
    hybrid(),
  )
    == [
      `A (route "main") can't use the published version in Central:`,
      "it needs a deposit by 2027-04-10, but the first possible day is 2027-08-31",
      "To unblock it:",
      `ask Trust to accept a deposit by 2027-08-31 for A (route "main")`,
    ]
}

test "a window may be a single day, or have no end" {
  prompt = Route { ..route(:kind(:subject), 0), deposit_by: :at(:acceptance), public_by: none }
  expect details(policy("A", [prompt]), subscription([permission(:accepted, 12)])) == [
    "Deposit the accepted manuscript in Central under CC-BY:",
    "upload it on 2027-04-10, and no earlier",
    "make it public no earlier than 2028-08-31",
    `A (route "main") is met by the accepted manuscript in Central under CC-BY.`,
  ]
}

test "each kind of request is put into words" {
  anywhere = policy("A", [route(:any_repository, 0)])
  expect details(anywhere, subscription([])).last()
    == "ask Trust to excuse the paper from the open copy that A needs"
  expect details(anywhere, subscription([permission(:submitted, 0)])).last()
    == `ask Trust to accept the submitted manuscript for A (route "main")`
  expect details(policy("A", [route(:journal, 0)]), subscription([permission(:accepted, 0)])).last()
    == `ask Trust to accept a copy in Campus for A (route "main")`
}

test "a paper that's under no policy is told so" {
  advice = advice_under(samples.catalog([], [subscription([])]))
  expect describe(advice)
    .ends_with("No policy in the catalog applies.\n\nPlan 1: Standard\n  Cost: 0.00 USD")
}

test "the authors are warned when uploading is what makes a copy public" {
  prompt = Route { ..route(:kind(:subject), 24), deposit_by: :months_after(12, :publication) }
  var catalog = samples.catalog([policy("A", [prompt])], [subscription([permission(:accepted, 6)])])
  catalog.repositories[1].holds_embargoed = false
  expect describe(advice_under(catalog)).contains(
    "by 2028-08-31, and no earlier than 2028-02-29\n    it becomes public as soon as it's uploaded"
  )
}

test "a journal that opens its copy after an embargo is shown with that later day" {
  delayed = Option {
    ..subscription([]),
    open_access: OpenAccess { license: "CC-BY", from: :months_after(12, :publication) },
  }

  expect details(policy("A", []), delayed)
    == ["The journal opens the published version under CC-BY on 2028-08-31."]
}

test "the first days to upload and to open aren't mixed up" {
  prompt = policy("A", [Route { ..route(:kind(:subject), 0), deposit_by: :at(:submission) }])
  expect details(prompt, subscription([permission(:accepted, 12)]))[1..3] == [
    "it needs a deposit by 2027-01-15, but the first possible day is 2027-04-10",
    "it needs public access by 2027-08-31, but the first possible day is 2028-08-31",
  ]
}

test "a ban is blamed on the policy that has it, whose own issuer is asked to lift it" {
  wanting = policy("A", [route(:kind(:subject), 0)])
  banning = Policy {
    ..policy("B", []),
    issuer: :university(University { name: "South" }),
    banned_licenses: ["CC-BY"],
  }

  catalog = samples.catalog([wanting, banning], [subscription([permission(:accepted, 0)])])
  report = describe(advice_under(catalog))
  expect samples.lines_through_waivers(report).last_items(3) == [
    "    the copy would be under CC-BY, which B bans",
    "  To unblock it:",
    "    ask South to lift the ban on the license CC-BY in B",
  ]
}

test "two copies that differ only in their licenses are told apart" {
  free = policy("A", [Route { ..route(:kind(:subject), 0), licenses: ["CC-BY"] }])
  limited = policy("B", [Route { ..route(:kind(:subject), 0), licenses: ["CC-BY-NC"] }])
  either = subscription([permission(:accepted, 0), permission(:accepted, 0, "CC-BY-NC")])
  catalog = samples.catalog([free, limited], [either])
  report = describe(advice_under(catalog))
  expect report.lines().last_items(2) == [
    `  A (route "main") is met by the accepted manuscript in Central under CC-BY.`,
    `  B (route "main") is met by the accepted manuscript in Central under CC-BY-NC.`,
  ]
}

test "advice can be described once a caller has left out its policies" {
  catalog = samples.catalog([policy("A", [route(:journal, 0)])], [subscription([])])
  advice = advice_under(catalog)
  expect samples.lines_through_waivers(describe(Advice { ..advice, policies: [] })).last()
    == "    ask the issuer of A to excuse the paper from the open copy that A needs"
}

test "advice can be described once a caller has left out its deposits" {
  paper = samples.published_on("2027-11-01", samples.open_choice([samples.northfield()]))
  advice = advice_on("2027-08-01", paper)
  report = describe(Advice { ..advice, deposits: [] })
  expect report.contains("\n  Change the release date of deposit 1.\n")
  expect report.contains("\n  Deposit 1:\n    make it public by 2029-11-01, ")
}

// The lines that give one clash with one fault, and one request.
fn clash_and_request(paper: Paper, today: Str) -> List<Text> {
  report = describe(advice_on(today, paper))
  samples.lines_through_waivers(report).last_items(4).map(line => copy line.trim())
}

const northfield_route = `Northfield faculty policy (route "repository")`

test "a deposit that was uploaded late is shown with its real day, and counts once that's waived" {
  var paper = samples.open_choice([Deposit { ..samples.northfield(), uploaded: day("2027-07-20") }])
  expect clash_and_request(paper, "2027-08-01") == [
    "{northfield_route} can't use the accepted manuscript in Northfield Commons (deposit 1):",
    "it needs a deposit by 2027-07-09, but the copy was uploaded on 2027-07-20",
    "To unblock it:",
    "ask Northfield University to accept a deposit by 2027-08-31 for {northfield_route}",
  ]

  paper.waivers = advice_on("2027-08-01", paper).blocked[0].waivers
  expect clash_and_request(paper, "2027-10-01")[3]
    == "{northfield_route} is met by the accepted manuscript in Northfield Commons under CC-BY."
}

test "a copy that's still closed after its deadline is shown with the day of the advice" {
  paper = samples.open_choice([samples.marine(), Deposit { ..samples.northfield(), public: none }])
  expect clash_and_request(paper, "2029-09-02") == [
    "{northfield_route} can't use the accepted manuscript in Northfield Commons (deposit 2):",
    "it needs public access by 2029-09-01, but the first possible day is 2029-09-02",
    "To unblock it:",
    "ask Northfield University to accept public access by 2029-10-02 for {northfield_route}",
  ]
}

test "a copy that opened inside its embargo only counts as public from the embargo's end" {
  opened = day("2027-05-01")
  paper = Paper {
    ..samples.paper(),
    option: "Standard",
    deposits: [
      Deposit {
        repository: "Central",
        version: :accepted,
        license: "CC-BY",
        uploaded: opened,
        public: opened,
      },
    ],
  }

  catalog = samples.catalog(
    [policy("A", [route(:kind(:subject), 0)])],
    [subscription([permission(:accepted, 12), permission(:accepted, 6)])],
  )

  expect describe(advice_on("2029-01-01", paper, catalog)).contains(
    "it needs public access by 2027-08-31, but the copy counts as public from 2028-02-29\n"
  )
}

fn closed_manuscript(repository: Str, license: Str) -> Paper {
  samples.by_subscription([Deposit { ..samples.northfield(), repository, license, public: none }])
}

test "a closed copy is shown with the license that it has, and the first day that it could open" {
  paper = closed_manuscript("Marine Central", "CC-BY-NC")
  report = describe(advice_on("2027-06-01", paper, samples.only_policy("Harbor open access")))
  expect report.cut_text("\n  To unblock it:").0.lines().last_items(3) == [
    `  Harbor open access (route "repository") can't use the accepted manuscript in Marine Central (deposit 1):`,
    "    it needs CC-BY, but the copy is under CC-BY-NC",
    "    it needs public access by 2027-09-01, but the first possible day is 2028-03-01",
  ]
}

test "a closed copy under a banned license is shown as that, and stays closed" {
  var catalog = samples.only_policy("Northfield faculty policy")
  catalog.policies[0].banned_licenses = ["CC-BY-NC-ND"]
  advice = advice_on("2027-06-01", closed_manuscript("Northfield Commons", "CC-BY-NC-ND"), catalog)
  expect samples.lines_through_waivers(describe(advice)).last_items(3) == [
    "    the copy is under CC-BY-NC-ND, which Northfield faculty policy bans",
    "  To unblock it:",
    "    ask Northfield University to accept a copy in Marine Central for {northfield_route}",
  ]

  expect advice.blocked[0].if_granted.recorded == [Release { number: 1, state: :keep_closed }]
}

// Reads a window back from a line such as "upload it by 2027-07-09, and no earlier than
// 2027-04-10".
fn window_in(line: Str) -> Window? {
  days = line.words().filter_map(word => Date.parse(word.trim_suffix(",")))
  match days {
    [first] if line.contains(" on {first}, and no earlier") => Window { from: first, by: first }
    [first] if line.ends_with("no earlier than {first}") => Window { from: first, by: none }
    [last, first] if line.ends_with("no earlier than {first}") => Window { from: first, by: last }
    else => none
  }
}

fn check_plan_section(text: Str, plan: Plan) {
  parts = text.split_text("\n  Deposit the ")
  expect parts.size == 1 + plan.deposits.size
  for at, new_copy in plan.deposits {
    lines = parts[at + 1].lines()
    expect lines[0].starts_with(new_copy.version.name)
    expect lines[0].ends_with(" in {samples.host_name(new_copy.host)} under {new_copy.license}:")
    expect window_in(lines[1]) == new_copy.deposit

    opening = if lines[2].ends_with("as soon as it's uploaded") { lines[1] } else { lines[2] }
    expect window_in(opening) == new_copy.public
  }
}

// The policies take any repository but disagree on the license, so plans often have like deposits.
fn with_rival_licenses(take question: Question) -> Question {
  licenses = question.catalog.licenses
  for at in 0..question.catalog.policies.size {
    for edit wanted in question.catalog.policies[at].routes {
      wanted.places = [:any_repository]
      wanted.licenses = [licenses[at % licenses.size]]
    }
  }

  question
}

test "each deposit that's said to meet a policy is just one of the plan's" (seed: u64) {
  for offset in 0..20 {
    question = with_rival_licenses(generated.question(seed +% u64(offset)))
    report = describe(answer(question))
    for text in report.split_text("\n\n") {
      for line in text.lines().filter(each => not each.contains("in the journal")) {
        named = line.cut_text(" is met by ").1 else continue
        step = "Deposit {named.trim_suffix(".")}"
        expect text.count("{step}:") + text.count("{step} ") == 1
      }
    }
  }
}

// The proofs end at the advice, so this checks that the authors read what was proved.
test "the report gives every option, each deposit's own dates, and every waiver" (seed: u64) {
  question = generated.question(seed)
  advice = answer(question)
  report = describe(advice)
  sections = report.split_text("\n\n")

  offered = sections.filter(text => text.starts_with("Plan "))
  expect offered.size == advice.plans.size
  for at, plan in advice.plans {
    expect offered[at].starts_with("Plan {at + 1}: {plan.option}\n")
    check_plan_section(offered[at], plan)
  }

  refused = sections.filter(text => text.starts_with("Blocked: "))
  expect refused.size == advice.blocked.size
  for at, blocked in advice.blocked {
    expect refused[at].starts_with("Blocked: {blocked.option}\n")
    expect refused[at].count("\n    ask ") == blocked.waivers.size
  }
}

test "with or without a plan, a report warns just when publication is still to come" (seed: u64) {
  question = generated.question_on_any_day(seed)
  published = question.paper.dates.published
  third_line = copy describe(answer(question)).lines()[2]
  if question.today < published {
    expect third_line.starts_with("This assumes publication on {published}. ")
  } else {
    expect third_line == ""
  }
}

test "a blocked option shows an upload that's due today, in the plan that its waivers lead to" {
  advice = advice_on("2027-07-09", samples.by_subscription())
  expect advice.plans == []
  expect describe(advice).lines().last_items(13) == [
    "  To unblock it:",
    `    ask Harbor Trust to accept the license CC-BY-NC for Harbor open access (route "repository")`,
    `    ask Harbor Trust to accept public access by 2028-03-01 for Harbor open access (route "repository")`,
    "  Only if all of those are granted:",
    "    Deposit the accepted manuscript in Marine Central under CC-BY-NC:",
    "      upload it by 2028-03-01, and no earlier than 2027-07-09",
    "      make it public on 2028-03-01, and no earlier",
    "    Deposit the accepted manuscript in Northfield Commons under CC-BY-NC-ND:",
    "      upload it on 2027-07-09, and no earlier",
    "      make it public by 2029-09-01, and no earlier than 2029-03-01",
    `    Harbor open access (route "repository") is met by the accepted manuscript in Marine Central under CC-BY-NC.`,
    `    Council public access (route "repository") is met by the accepted manuscript in Marine Central under CC-BY-NC.`,
    "    {northfield_route} is met by the accepted manuscript in Northfield Commons under CC-BY-NC-ND.",
  ]
}

// The report's section whose heading ends with this option.
fn section_on(option: Str, question: Question) -> Text {
  report = describe(answer(question))
  report.split_text("\n\n").first_where(text => text.lines()[0].ends_with(": {option}"))
    else panic("each option has a section")
}

fn compare_with_granted(question: Question) {
  for blocked in answer(question).blocked {
    var granted = copy question
    granted.paper.waivers += blocked.waivers
    plan = section_on(blocked.option, granted)
    expect plan.starts_with("Plan ")

    steps = plan.lines()[2..].map(line => "\n  {line}").join("")
    expect section_on(blocked.option, question)
      .ends_with("\n  Only if all of those are granted:{steps}")
  }
}

test "a blocked option ends with all that the authors are told once its waivers are granted" (
  seed: u64,
) {
  var question = each(
    generated.question_on_any_day(seed),
    generated.question_with_deposits_on_any_day(seed),
    generated.question_avoiding_weekends(seed),
  )

  compare_with_granted(question)

  // The same holds for a paper that has been granted some already.
  question.paper.waivers = answer(question).blocked.map(blocked => blocked.waivers[0])
  compare_with_granted(question)
}

// How the option's own warning of this deposit ends, after the date. It's none if there isn't one.
fn warning_end(number: Int, option: Str, question: Question) -> Text? {
  opens = try question.paper.deposits[number - 1].public
  text = section_on(option, question)
  rest = try text.cut_text("\n  Change the release date of deposit {number}, now {opens}").1
  rest.cut('\n').0
}

test "a blocked option says outright to change a release date just if its waivers wouldn't help" {
  var outright = 0, conditional = 0
  for seed in 0..1000 {
    var question = generated.question_avoiding_weekends(u64(seed))
    question.catalog.avoid_weekends = seed < 500
    for blocked in answer(question).blocked {
      var granted = copy question
      granted.paper.waivers += blocked.waivers
      for number in 1..=question.paper.deposits.size {
        ending = warning_end(number, blocked.option, question)
        if not blocked.change_release.has(number) {
          expect ending is none
        } else if warning_end(number, blocked.option, granted) is some(once_granted) {
          expect ending == "." and once_granted == "."
          outright += 1
        } else {
          expect ending == ", unless the waivers below are granted first."
          conditional += 1
        }
      }
    }
  }

  expect min(outright, conditional) >= 10
}
