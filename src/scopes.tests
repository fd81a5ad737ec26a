import ./samples { day }

fn bound_by(issuer: Issuer, periods: PaperDates = PaperDates {}) -> List<Trigger> {
  triggers(samples.paper(), issuer, periods)
}

test "a funder's policy binds the grants that it awarded in the policy's period" {
  expect bound_by(:funder(Funder { name: "Trust" })) == [:grant("T-1")]
  expect bound_by(:funder(Funder { name: "Council" })) == []

  from_that_day = Funder { name: "Trust", grants_awarded: Period { from: day("2025-06-01") } }
  from_next_day = Funder { name: "Trust", grants_awarded: Period { from: day("2025-06-02") } }
  expect bound_by(:funder(from_that_day)) == [:grant("T-1")]
  expect bound_by(:funder(from_next_day)) == []
}

test "a university's policy binds any coauthor, by any of their affiliations" {
  expect bound_by(:university(University { name: "North" })) == [:author("Ada"), :author("Ben")]
  expect bound_by(:university(University { name: "South" })) == [:author("Ben")]
  expect bound_by(:university(University { name: "West" })) == []
}

test "a role only counts at the university where it's held" {
  expect bound_by(:university(University { name: "South", roles: [:graduate_student] }))
    == [:author("Ben")]
  expect bound_by(:university(University { name: "North", roles: [:graduate_student] })) == []
}

test "a policy can bind corresponding authors alone" {
  expect bound_by(:university(University { name: "North", corresponding_only: true }))
    == [:author("Ada")]
  expect bound_by(:university(University { name: "South", corresponding_only: true })) == []
}

test "a policy only covers papers from its own period" {
  trust = Issuer.funder(Funder { name: "Trust" })
  spring = Period { from: day("2027-03-01"), until: day("2027-05-31") }
  expect bound_by(trust, PaperDates { accepted: spring }) == [:grant("T-1")]
  expect bound_by(trust, PaperDates { submitted: spring }) == []
  expect bound_by(trust, PaperDates { published: spring }) == []
}
