import ./samples

fn problem_with(catalog: Catalog) -> Text? {
  catalog.check() catch e { return "{e}" }
  none
}

test "the example catalog is accepted" { expect problem_with(samples.example_catalog()) is none }

test "a name that's misspelled anywhere in the catalog is refused" {
  name = each("CC-BY", "Harbor Trust", "Science Council", "Northfield University", "Marine Central")
  parts = samples.catalog_json().split_text("\"{name}\"")
  expect parts.size > 2
  for at in 1..parts.size {
    misspelled = parts[..at].join("\"{name}\"") + `"Typo"` + parts[at..].join("\"{name}\"")
    expect json.decode<Catalog>(misspelled).check() fails NameError.unknown(_, _, _)
  }
}

test "a name can't stand for two things" {
  original = samples.example_catalog()
  expect problem_with(Catalog {
    ..original,
    repositories: original.repositories + original.repositories,
  }) == `the catalog has more than one repository named "Northfield Commons"`

  expect problem_with(Catalog { ..original, policies: original.policies + original.policies })
    == `the catalog has more than one policy named "Harbor open access"`
  expect problem_with(Catalog { ..original, journals: original.journals + original.journals })
    == `the catalog has more than one journal named "Coastal Ecology"`

  var catalog = samples.example_catalog()
  catalog.journals[0].options[0].name = "Subscription"
  expect problem_with(catalog)
    == `journal "Coastal Ecology" has more than one option named "Subscription"`
  catalog.policies[0].routes[1].name = "journal"
  expect problem_with(catalog)
    == `policy "Harbor open access" has more than one route named "journal"`
}

test "a paper's funders, universities and journal have to be in the catalog" {
  var catalog = samples.example_catalog()
  expect catalog.check_paper(samples.paper()) fails NameError.unknown(:funder, "Trust", _)
  catalog.funders.push("Trust")
  catalog.universities.push("North")
  expect catalog.check_paper(samples.paper()) fails NameError.unknown(:university, "South", _)
  catalog.universities.push("South")
  expect catalog.check_paper(samples.paper()) fails NameError.unknown(:journal, "Coasts", _)
  catalog.journals[0].name = "Coasts"
  expect catalog.check_paper(samples.paper()) succeeds
}

test "an open option has to give its license" {
  unlicensed = samples.catalog_json().replace(`"open_access": {"license": "CC-BY"},`, "")
  expect json.decode<Catalog>(unlicensed) fails json.Error { path: "journals[0].options[0]", .. }
}

test "an option or a route that belongs elsewhere isn't said to be missing from the catalog" {
  expect "{NameError.unknown(:option, "Open", "the paper")}"
    == `the paper names the option "Open", which isn't in the paper's journal`
  expect "{NameError.unknown(:route, "journal", "waiver 1")}"
    == `waiver 1 names the route "journal", which isn't in its policy`
}
