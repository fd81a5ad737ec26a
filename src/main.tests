// These tests run the real main on a simulated machine, whose date is 2027-03-01.
import server/scenarios { CommandResult, run_command, start_command, write_file }
import ./samples

const paper_file: [u8] = embed "../examples/paper.json"
const advice_file: [u8] = embed "../examples/advice.txt"

fn with_tool(scene: fn()) {
  scenarios.run(
    main,
    autostart: false,
    files: [("catalog", samples.catalog_json().bytes), ("paper", paper_file)],
    scene,
  )
}

fn run_with_paper_edit(original: Str, edited: Str) -> CommandResult {
  write_file("edited", paper_file.replace(original, edited))
  run_command("catalog edited")
}

fn refusal(message: Str) -> CommandResult {
  CommandResult { exit_code: 2, stderr: "oa-route: {message}\n" }
}

test "the example gives the advice that's saved beside it" with scenarios {
  with_tool(() => {
    expect run_command("catalog paper --today 2027-01-07")
      == CommandResult { stdout: advice_file.utf8_lossy() }
  })
}

test "the JSON is the library's advice, as of the machine's date" with scenarios {
  with_tool(() => {
    expected = oa_route.find(
      samples.example_catalog(),
      json.decode<Paper>(paper_file),
      samples.day("2027-03-01"),
    ) catch e {
      panic("{e}")
    }

    expect json.try_decode<Advice>(run_command("catalog paper --json").stdout) == expected
  })
}

test "it exits with 1 when no plan complies" with scenarios {
  with_tool(() => {
    outcome = run_with_paper_edit("Science Council", "Tidewater Labs")
    expect outcome.exit_code == 1 and outcome.stdout.contains("No plan satisfies every policy.")
  })
}

test "input that's wrong is refused with the reason" with scenarios {
  with_tool(() => {
    expect run_command("missing paper") == refusal("missing: no such file or folder")
    expect run_with_paper_edit("Harbor Trust", "Harbour Trust")
      == refusal(`grant "HT-2291" names the funder "Harbour Trust", which isn't in the catalog`)
    expect run_with_paper_edit("2027-09-01", "2027-04-01")
      == refusal(`edited: "dates": must be in the order submitted, accepted, published`)
    expect run_with_paper_edit("true", "false")
      == refusal(`edited: "authors": must include a corresponding author`)
    expect run_with_paper_edit(`"title"`, `"optoin": "Subscription", "title"`).exit_code == 2
    expect run_command("catalog paper --today 2027-09-02")
      == refusal(`the paper is already published, so it has to name its "option"`)
  })
}

test "it exits with 3 when its output is lost" with scenarios {
  with_tool(() => {
    process = start_command("catalog paper")
    process.close_output()
    expect process.wait_for_exit(1m) == 3
  })
}
