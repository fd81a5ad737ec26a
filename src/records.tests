import ./samples { advice_on, day, marine, northfield, preprint }

fn refusal(made: [Deposit], today: Str = "2027-07-10") -> Text? {
  paper = samples.open_choice(made)
  _ = advice_on(today, paper) catch e { return "{e}" }
  none
}

test "a deposit's names have to be declared" {
  expect refusal([Deposit { ..northfield(), repository: "Northfield Common" }])
    == `deposit 1 names the repository "Northfield Common", which isn't in the catalog`
  expect refusal([preprint(), Deposit { ..northfield(), license: "CC0" }])
    == `deposit 2 names the license "CC0", which isn't in the catalog`
}

test "two deposits have to differ in their repository, version or license" {
  expect refusal([northfield(), preprint(), Deposit { ..northfield(), public: none }])
    == "deposit 3 has the same repository, version and license as an earlier one"
  expect refusal([
    northfield(),
    Deposit { ..northfield(), repository: "Marine Central" },
    Deposit { ..northfield(), version: :submitted },
    Deposit { ..northfield(), license: "CC-BY-NC" },
  ]) is none
}

test "a deposit is uploaded by the day of the advice, and by the day that it opens" {
  expect refusal([northfield()], "2027-04-30")
    == "deposit 1 is uploaded after the day of the advice"
  expect refusal([northfield()], "2027-05-01") is none
  expect refusal([Deposit { ..northfield(), public: day("2027-04-30") }])
    == "deposit 1 is public before it's uploaded"
  expect refusal([Deposit { ..northfield(), public: day("2027-05-01") }]) is none
}

test "only a preprint can be uploaded before the day that its version dates from" {
  too_soon = "deposit 1 is uploaded before its version existed"
  expect refusal([Deposit { ..northfield(), uploaded: day("2027-04-09") }]) == too_soon
  expect refusal([Deposit { ..northfield(), uploaded: day("2027-04-10") }]) is none
  expect refusal([Deposit { ..marine(), uploaded: day("2027-08-31") }], "2028-01-01") == too_soon
  expect refusal([Deposit { ..marine(), uploaded: day("2027-09-01") }], "2028-01-01") is none
  expect refusal([preprint()]) is none
}

test "a repository that can't keep a file closed opened it on upload" {
  expect refusal([Deposit { ..preprint(), public: each(none, day("2026-12-02")) }])
    == `deposit 1 is in a repository that can't keep a file closed, so its "public" has to be its "uploaded"`
}

test "a repository isn't asked what it takes" {
  expect refusal([Deposit { ..preprint(), license: "CC-BY-NC" }]) is none
  expect refusal([Deposit { ..marine(), version: :submitted }], "2028-01-01") is none
}
