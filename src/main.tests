// These tests run the real main on a simulated machine, whose date is 2027-03-01.
import server/scenarios { CommandResult, run_command, start_command, write_file }
import ./samples

const paper_file: [u8] = embed "../examples/paper.json"
const advice_file: [u8] = embed "../examples/advice.txt"

fn with_tool(scene: fn()) {
  scenarios.run(
    main,
    autostart: false,
    files: [("catalog", samples.catalog_json().bytes), ("paper", paper_file)],
    scene,
  )
}

fn run_with_paper_edit(original: Str, edited: Str) -> CommandResult {
  write_file("edited", paper_file.replace(original, edited))
  run_command("catalog edited")
}

fn refusal(message: Str) -> CommandResult {
  CommandResult { exit_code: 2, stderr: "oa-route: {message}\n" }
}

test "the example gives the advice that's saved beside it" with scenarios {
  with_tool(() => {
    expect run_command("catalog paper --today 2027-01-07")
      == CommandResult { stdout: advice_file.utf8_lossy() }
  })
}

test "the JSON is the library's advice, as of the machine's date" with scenarios {
  with_tool(() => {
    expected = oa_route.find(
      samples.example_catalog(),
      json.decode<Paper>(paper_file),
      samples.day("2027-03-01"),
    ) catch e {
      panic("{e}")
    }

    expect json.try_decode<Advice>(run_command("catalog paper --json").stdout) == expected
  })
}

test "it exits with 1 when no plan complies" with scenarios {
  with_tool(() => {
    outcome = run_with_paper_edit("Science Council", "Tidewater Labs")
    expect outcome.exit_code == 1 and outcome.stdout.contains("No plan satisfies every policy.")
  })
}

test "input that's wrong is refused with the reason" with scenarios {
  with_tool(() => {
    expect run_command("missing paper") == refusal("missing: no such file or folder")
    expect run_with_paper_edit("Harbor Trust", "Harbour Trust")
      == refusal(`grant "HT-2291" names the funder "Harbour Trust", which isn't in the catalog`)
    expect run_with_paper_edit("2027-09-01", "2027-04-01")
      == refusal(`edited: "dates": must be in the order submitted, accepted, published`)
    expect run_with_paper_edit("true", "false")
      == refusal(`edited: "authors": must include a corresponding author`)
    expect run_with_paper_edit(`"title"`, `"optoin": "Subscription", "title"`).exit_code == 2
    expect run_command("catalog paper --today 2027-09-02")
      == refusal(`the paper is already published, so it has to name its "option"`)
  })
}

test "it exits with 3 when its output is lost" with scenarios {
  with_tool(() => {
    process = start_command("catalog paper")
    process.close_output()
    expect process.wait_for_exit(1m) == 3
  })
}

// The example's catalog, where Harbor grants no waivers, and Reef Letters has the same options as
// Coastal Ecology.
fn write_firm_catalog() {
  var catalog = samples.example_catalog()
  catalog.policies[0].grants_waivers = false
  catalog.journals.push(oa_route.Journal { ..catalog.journals[0], name: "Reef Letters" })
  write_file("catalog", json.encode(catalog))
}

// Runs the example's paper at this journal, with waivers that are given as JSON.
fn run_at(journal: Str, granted: Str) -> CommandResult {
  fields = "\"{journal}\", \"waivers\": [{granted}]"
  write_file("edited", paper_file.replace(`"Coastal Ecology"`, fields))
  run_command("catalog edited --today 2027-01-07 --json")
}

fn advice_in(outcome: CommandResult) -> Advice {
  json.decode_strict<Advice>(outcome.stdout) catch e { panic("{e}") }
}

fn advised_addendum() -> Text {
  [waiver] = advice_in(run_at("Coastal Ecology", "")).blocked[0].waivers else panic("one will do")
  json.encode(waiver)
}

test "an advised addendum names its journal, and can be copied into the paper" with scenarios {
  with_tool(() => {
    write_firm_catalog()
    addendum = advised_addendum()
    expect addendum
      == `{"addendum":{"journal":"Coastal Ecology","option":"Subscription",`
        + `"permission":{"version":"accepted","places":[{"repository":"Marine Central"}],`
        + `"licenses":["CC-BY"],"embargo_ends":"at publication"}}}`
    expect advice_in(run_at("Coastal Ecology", addendum)).plans.map(plan => plan.option)
      == ["Subscription", "Open Choice"]
  })
}

test "an addendum is refused once the paper moves to another journal" with scenarios {
  with_tool(() => {
    write_firm_catalog()
    expect run_at("Reef Letters", advised_addendum()) == refusal(
      `waiver 1 is an addendum from "Coastal Ecology", but the paper's journal is "Reef Letters"`
    )
  })
}

test "an addendum that names no journal is refused" with scenarios {
  with_tool(() => {
    write_firm_catalog()
    unnamed = advised_addendum().replace(`"journal":"Coastal Ecology",`, "")
    expect run_at("Coastal Ecology", unnamed)
      == refusal(`edited: "waivers[0].addendum.journal": is needed`)
  })
}

const warning = "This assumes publication on 2027-09-01. "
  + "If any of the paper's dates moves, run it again before you upload or open a copy."

test "until the paper is published, the advice says which day it assumes" with scenarios {
  with_tool(() => {
    command = "catalog paper --today {each("2027-01-07", "2027-08-31")}"
    expect run_command(command).stdout.lines()[2..4] == [warning, ""]
    expect run_command("{command} --json").stdout.contains(`"expected_publication": "2027-09-01"`)
  })
}

test "from the day of publication, nothing is said to be assumed" with scenarios {
  with_tool(() => {
    command = "catalog paper --today 2027-09-01"
    expect run_command(command).stdout.lines()[2..4] == ["", "Policies that apply"]
    expect not run_command("{command} --json").stdout.contains("expected_publication")
  })
}

const northfield =
  `{"repository": "Northfield Commons", "version": "accepted", "license": "CC-BY", `
    + `"uploaded": "2027-05-01", "public": "2027-09-01"}`

// Runs the example's paper under Open Choice, with deposits that are given as JSON.
fn run_with_deposits(made: Str, flags: Str) -> CommandResult {
  fields = "\"option\": \"Open Choice\", \"deposits\": [{made}], \"title\""
  write_file("edited", paper_file.replace(`"title"`, fields))
  run_command("catalog edited {flags}")
}

test "a deposit that can't be true is refused by its number" with scenarios {
  with_tool(() => {
    closed_preprint = `{"repository": "SeaPrints", "version": "submitted", "license": "CC-BY", `
      + `"uploaded": "2026-12-01"}`
    cases: List<(Text, Text, Int)> = [
      (northfield, "2027-04-30", 1),
      (northfield.replace("2027-05-01", "2027-04-09"), "2027-07-10", 1),
      (northfield.replace("2027-09-01", "2027-04-30"), "2027-07-10", 1),
      ("{northfield}, {northfield}", "2027-07-10", 2),
      (northfield.replace("Commons", "Common"), "2027-07-10", 1),
      (closed_preprint, "2027-07-10", 1),
    ]

    for (made, today, number) in cases {
      outcome = run_with_deposits(made, "--today {today}")
      expect outcome.exit_code == 2 and outcome.stdout == ""
      expect outcome.stderr.starts_with("oa-route: deposit {number} ")
    }
  })
}

// The text of the first plan's field in the JSON, or none if it's left out.
fn plan_field(outcome: CommandResult, name: Str) -> Text? {
  advice = json.parse(outcome.stdout) catch e { panic("{e}") }
  (try advice.at("plans").item(0).get(name)).json()
}

test "the JSON gives each recorded deposit's state, and the release dates to change"
    with scenarios {
  with_tool(() => {
    uncovered = northfield.replace("CC-BY", "CC-BY-NC")
    closed = run_with_deposits("{northfield}, {uncovered}", "--today 2027-07-10 --json")
    expect plan_field(closed, "recorded")
      == `[{"number":1,"state":"to_open","public":{"from":"2027-09-01","by":"2029-09-01"}},`
        + `{"number":2,"state":"keep_closed"}]`
    expect plan_field(closed, "change_release") == "[2]"

    open = run_with_deposits(northfield, "--today 2027-09-01 --json")
    expect plan_field(open, "recorded") == `[{"number":1,"state":"open"}]`
    expect plan_field(open, "change_release") is none
  })
}

test "without deposits, the JSON has none of their fields" with scenarios {
  with_tool(() => {
    printed = run_command("catalog paper --json").stdout
    expect not printed.contains("recorded") and not printed.contains("change_release")
    expect printed.count(`"deposits"`) == 2  // The new ones, of the plan and of `if_granted`.
  })
}

test "the JSON gives `if_granted` as a plan, though it isn't one of the plans" with scenarios {
  with_tool(() => {
    var paper = samples.by_subscription()
    command = "catalog edited --today 2027-07-09 --json"
    write_file("edited", json.encode(paper))
    blocked = run_command(command)
    expect blocked.exit_code == 1 and advice_in(blocked).plans == []

    paper.waivers = advice_in(blocked).blocked[0].waivers
    write_file("edited", json.encode(paper))
    before = json.parse(blocked.stdout) catch e { panic("{e}") }
    granted = run_command(command)
    after = json.parse(granted.stdout) catch e { panic("{e}") }
    expect granted.exit_code == 0
    expect before.at("blocked").item(0).at("if_granted").json() == after.at("plans").item(0).json()
  })
}

// Runs the example's paper under Open Choice, with `avoid_weekends` given as JSON or left out.
fn run_with_setting(setting: Str?, flags: Str) -> CommandResult {
  field = if setting is some(value) { "\"avoid_weekends\": {value}, " } else { "" }
  write_file("catalog", samples.catalog_json().replace(`"funders"`, "{field}\"funders\""))
  run_with_deposits("", "--today 2027-01-07 {flags}")
}

test "the report and the JSON only avoid weekends if the catalog says to" with scenarios {
  with_tool(() => {
    flags = each("", "--json")
    plain = run_with_setting(none, flags)
    expect plain.exit_code == 0 and plain.stdout.count("2029-09-01") == 1
    expect run_with_setting("false", flags) == plain
    expect run_with_setting("true", flags)
      == CommandResult { stdout: plain.stdout.replace("2029-09-01", "2029-08-31") }
  })
}

test "avoid_weekends is refused unless it's true or false" with scenarios {
  with_tool(() => {
    expect run_with_setting(each(`"yes"`, `"true"`, "1", "[]"), "")
      == refusal(`catalog: "avoid_weekends": must be true or false`)
    expect run_with_setting("null", "") == refusal(`catalog: "avoid_weekends": is null`)
  })
}

fn run_on(catalog: Catalog, paper: Paper) -> CommandResult {
  write_file("catalog", json.encode(catalog))
  write_file("edited", json.encode(paper))
  run_command("catalog edited --today 2027-01-07")
}

test "nothing follows the waivers if they would leave nothing to do" with scenarios {
  with_tool(() => {
    var catalog = samples.only_policy("Harbor open access")
    catalog.journals[0].options[1].permissions = []
    outcome = run_on(catalog, samples.by_subscription())
    expect outcome.exit_code == 1
    expect outcome.stdout.lines().last_items(3) == [
      "  To unblock it:",
      "    ask Harbor Trust to excuse the paper from the open copy that Harbor open access needs",
      "  Only if all of those are granted:",
    ]
  })
}

test "an exempted policy is listed as applying, but its plan doesn't mention it" with scenarios {
  with_tool(() => {
    var paper = samples.open_choice()
    paper.waivers = [:exemption(oa_route.Exemption { policy: "Northfield faculty policy" })]
    outcome = run_on(samples.example_catalog(), paper)
    expect outcome.exit_code == 0
    expect outcome.stdout.lines().last_items(10) == [
      "  Northfield faculty policy (Northfield University), through Ada Okafor",
      "",
      "Plan 1: Open Choice",
      "  Cost: 850.00 USD (Northfield read and publish covers 2,550.00 of 3,400.00)",
      "  The journal opens the published version under CC-BY on 2027-09-01.",
      "  Deposit the published version in Marine Central under CC-BY:",
      "    upload it by 2028-09-01, and no earlier than 2027-09-01",
      "    make it public by 2028-09-01, and no earlier than 2027-09-01",
      `  Harbor open access (route "journal") is met by the published version in the journal under CC-BY.`,
      `  Council public access (route "repository") is met by the published version in Marine Central under CC-BY.`,
    ]
  })
}
