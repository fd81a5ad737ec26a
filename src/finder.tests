import ./catalogs { NameError }
import ./dates
import ./policies { Policy }
import ./samples { catalog, day, hybrid, permission, policy, route, subscription }
import ./scopes { Funder }

fn advice_on(given: Catalog) -> Advice { find(given, samples.paper(), day("2027-01-07")) }

fn both_options(months: dates.Count) -> Catalog {
  catalog(
    [policy("A", [route(:any_repository, months)])],
    [hybrid(), subscription([permission(:accepted, 12)])],
  )
}

test "each option is offered or blocked, with the cheapest plan first" {
  lenient = advice_on(both_options(12))
  expect lenient.plans.map(plan => plan.option) == ["Standard", "Open"] and lenient.blocked == []

  strict = advice_on(both_options(0))
  expect strict.plans.map(plan => plan.option) == ["Open"]
  expect strict.blocked.map(option => option.option) == ["Standard"]
}

test "a policy that doesn't apply blocks nothing" {
  other = Policy {
    ..policy("B", [route(:journal, 0)]),
    issuer: :funder(Funder { name: "Council" }),
  }

  advice = advice_on(catalog([policy("A", []), other], [subscription([])]))
  expect advice.policies
    == [Applied { policy: "A", issuer: "Trust", because_of: [:grant("T-1")], grants_waivers: true }]
  expect advice.plans.size == 1
}

test "another university's repository isn't used" {
  var given = catalog([policy("A", [route(:kind(:institutional), 0)])], [hybrid()])
  given.repositories[0].university = "South"
  expect advice_on(given).plans.size == 1
  given.repositories[0].university = "West"
  expect advice_on(given).plans == []
}

test "a published paper is only planned for by the option that it took" {
  late = day("2027-09-01")
  expect find(both_options(12), samples.paper(), late) fails OptionNeeded {}

  advice = find(both_options(12), Paper { ..samples.paper(), option: "Standard" }, late)
  expect advice.plans.map(plan => plan.option) == ["Standard"] and advice.blocked == []
  expect find(
    both_options(12),
    Paper { ..samples.paper(), option: "Gold" },
    late,
  ) fails NameError.unknown(:option, "Gold", _)
}
