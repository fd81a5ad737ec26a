import ./journals { Option }
import ./policies { Policy, Route }
import ./samples { day, hybrid, permission, policy, route, subscription }

// The lines of the report's last section, below its heading and its cost.
fn details(given: Policy, option: Option) -> List<Text> {
  advice = finder.find(samples.catalog([given], [option]), samples.paper(), day("2027-01-07"))
  report = describe(advice)
  sections = report.split_text("\n\n")
  sections[sections.size - 1].lines()[2..].map(line => copy line.trim())
}

test "an addendum is asked of the journal" {
  firm = Policy { ..policy("A", [route(:kind(:subject), 6)]), grants_waivers: false }
  expect details(firm, subscription([])) == [
    `A (route "main") has no copy to use:`,
    "it needs the accepted manuscript or published version to be open in any subject repository",
    "To unblock it:",
    "ask Coasts to permit the accepted manuscript in Central under CC-BY, public 6 months after publication",
  ]
}

test "the authors are warned if a waiver is unlikely" {
  expect details(
    Policy { ..policy("A", []), banned_models: [:hybrid], grants_waivers: false },
    hybrid(),
  )
    == [
      "A bans hybrid publishing, which this option uses.",
      "To unblock it:",
      "ask Trust, which doesn't normally grant waivers, to lift the ban on hybrid publishing in A",
    ]
}

test "a late deposit is shown with both dates" {
  expect details(
    policy("A", [Route { ..route(:kind(:subject), 0), deposit_by: :at(:acceptance) }]),
    hybrid(),
  )
    == [
      `A (route "main") can't use the published version in Central:`,
      "it needs a deposit by 2027-04-10, but the first possible day is 2027-08-31",
      "To unblock it:",
      `ask Trust to accept a deposit on 2027-08-31 for A (route "main")`,
    ]
}

test "a window may be a single day, or have no end" {
  prompt = Route { ..route(:kind(:subject), 0), deposit_by: :at(:acceptance), public_by: none }
  expect details(policy("A", [prompt]), subscription([permission(:accepted, 12)])) == [
    "Deposit the accepted manuscript in Central under CC-BY:",
    "upload it on 2027-04-10, and no earlier",
    "make it public no earlier than 2028-08-31",
    `A (route "main") is met by the accepted manuscript in Central.`,
  ]
}

test "each kind of request is put into words" {
  anywhere = policy("A", [route(:any_repository, 0)])
  expect details(anywhere, subscription([])).last()
    == "ask Trust to excuse the paper from the open copy that A needs"
  expect details(anywhere, subscription([permission(:submitted, 0)])).last()
    == `ask Trust to accept the submitted manuscript for A (route "main")`
  expect details(policy("A", [route(:journal, 0)]), subscription([permission(:accepted, 0)])).last()
    == `ask Trust to accept a copy in Campus for A (route "main")`
}

test "a paper that's under no policy is told so" {
  advice = finder.find(samples.catalog([], [subscription([])]), samples.paper(), day("2027-01-07"))
  expect describe(advice)
    .ends_with("No policy in the catalog applies.\n\nPlan 1: Standard\n  Cost: 0.00 USD")
}

test "the authors are warned when uploading is what makes a copy public" {
  prompt = Route { ..route(:kind(:subject), 24), deposit_by: :months_after(12, :publication) }
  var catalog = samples.catalog([policy("A", [prompt])], [subscription([permission(:accepted, 6)])])
  catalog.repositories[1].holds_embargoed = false
  expect describe(finder.find(catalog, samples.paper(), day("2027-01-07"))).contains(
    "by 2028-08-31, and no earlier than 2028-02-29\n    it becomes public as soon as it's uploaded"
  )
}
