import ./samples { day, permission, situation, subscription }

fn listed(given: Situation, permissions: [Permission]) -> List<Text> {
  allowed(given, subscription(permissions)).map(
    a_copy => "{a_copy.version.name} {samples.host_name(a_copy.host)} {a_copy.deposit.from} {a_copy.public.from}"
  )
}

fn only_in(repository: Repository) -> Situation {
  Situation { ..situation(), repositories: [repository] }
}

test "each version keeps its own embargo, and only goes where it's taken" {
  expect listed(situation(), [permission(:submitted, 0), permission(:accepted, 12)]) == [
    "submitted Campus 2027-01-07 2027-08-31",
    "accepted Campus 2027-04-10 2028-08-31",
    "accepted Central 2027-04-10 2028-08-31",
  ]
}

test "a permission only covers its own places" {
  institutional = Permission { ..permission(:accepted, 0), places: [:kind(:institutional)] }
  expect listed(situation(), [institutional]) == ["accepted Campus 2027-04-10 2027-08-31"]
}

test "a permission for a funder's papers needs a grant from that funder" {
  expect listed(situation(), [Permission { ..permission(:accepted, 0), funder: "Trust" }]).size == 2
  expect listed(situation(), [Permission { ..permission(:accepted, 0), funder: "Council" }]) == []
}

test "a repository can refuse a license" {
  choosy = Repository { ..samples.central(), licenses: ["CC0"] }
  expect listed(only_in(choosy), [permission(:accepted, 0)]) == []
}

test "a repository that can't hold a closed file isn't given it until the embargo ends" {
  immediate = Repository { ..samples.central(), holds_embargoed: false }
  expect listed(only_in(immediate), [permission(:accepted, 12)])
    == ["accepted Central 2028-08-31 2028-08-31"]
}

test "nothing is scheduled in the past, or before its version exists" {
  late = Situation { ..only_in(samples.central()), today: day("2029-01-01") }
  expect listed(late, [permission(:accepted, 12)]) == ["accepted Central 2029-01-01 2029-01-01"]

  eager = Permission { ..permission(:published, 0), embargo_ends: :at(:submission) }
  expect listed(only_in(samples.central()), [eager]) == ["published Central 2027-08-31 2027-08-31"]
}
