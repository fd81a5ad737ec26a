import ./journals { Permission }
import ./papers { Grant, Paper }
import ./records { Deposit }
import ./releases { Release }
import ./report
import ./samples { advice_on, day, northfield, preprint }
import ./waivers { PolicyBan }

fn open_choice_addendum(made: Deposit, embargo_ends: Str) -> Waiver {
  :addendum(Addendum {
    journal: "Coastal Ecology",
    option: "Open Choice",
    permission: Permission {
      version: made.version,
      places: [:repository(made.repository)],
      licenses: [made.license],
      embargo_ends: :on(day(embargo_ends)),
    },
  })
}

fn delayed() -> Paper {
  samples.published_on("2027-11-01", samples.open_choice([northfield()]))
}

test "a copy that opened inside its embargo blocks the option, until the journal permits it" {
  advice = advice_on("2027-09-01", delayed())
  [blocked] = advice.blocked else panic("the option is blocked")
  expect blocked.clashes[0]
    == :unpermitted(Unpermitted { deposit: 1, embargo_ends: day("2027-11-01") })
  expect blocked.waivers == [open_choice_addendum(northfield(), "2027-09-01")]
  expect advice_on("2027-09-01", Paper { ..delayed(), waivers: blocked.waivers }).plans.size == 1

  expect samples.lines_through_waivers(report.describe(advice)).last_items(7) == [
    "  The journal doesn't permit deposit 1, which is already public:",
    "    it's the accepted manuscript in Northfield Commons under CC-BY, public since 2027-09-01",
    "    its embargo ends on 2027-11-01",
    `  Northfield faculty policy (route "repository") can't use the published version in Northfield Commons:`,
    "    it needs a deposit by 2027-07-09, but the first possible day is 2027-11-01",
    "  To unblock it:",
    "    ask Coastal Ecology to permit the accepted manuscript in Northfield Commons under CC-BY, public on 2027-09-01",
  ]
}

test "a copy that opened too soon stops blocking on the day that its embargo ends" {
  expect advice_on("2027-10-31", delayed()).plans == []
  expect report.describe(advice_on("2027-11-01", delayed()))
    .contains("was uploaded on 2027-05-01:\n    public since 2027-09-01\n")
}

fn with_preprint() -> Paper { Paper { ..samples.example_paper(), deposits: [preprint()] } }

test "a preprint from before submission only blocks the options that don't permit it" {
  advice = advice_on("2027-01-07", with_preprint())
  [subscription, open_choice] = advice.blocked else panic("both are blocked")
  var expected = advice_on("2027-01-07", samples.example_paper()).blocked
  expected[0].if_granted.recorded = [Release { number: 1, state: :open }]
  expect [subscription] == expected
  expect open_choice.clashes == [:unpermitted(Unpermitted { deposit: 1, embargo_ends: none })]
  expect open_choice.waivers == [open_choice_addendum(preprint(), "2026-12-01")]
  expect report.describe(advice)
    .contains("\n    no permission covers that version, place and license\n")
}

test "an open copy under a banned license blocks the option, until the ban is lifted" {
  var paper = Paper { ..with_preprint(), option: "Subscription" }
  paper.waivers = advice_on("2027-01-07", paper).blocked[0].waivers
  expect paper.waivers.size == 2 and advice_on("2027-01-07", paper).plans.size == 1

  paper.grants.push(Grant { funder: "Tidewater Labs", number: "TL-7", awarded: day("2026-01-01") })
  advice = advice_on("2027-01-07", paper)
  lifted = Waiver.lifted_ban(PolicyBan { policy: "Tidewater contract", ban: :license("CC-BY") })
  expect advice.blocked[0].waivers == [lifted]
  expect samples.lines_through_waivers(report.describe(advice)).last_items(3)[0]
    == "  Tidewater contract bans the license CC-BY, and deposit 1 is already public under it."

  paper.waivers.push(lifted)
  expect advice_on("2027-01-07", paper).plans.size == 1
}

test "a ban that the journal's copy and two deposits all break is lifted once" {
  var paper = samples.open_choice([northfield(), samples.marine()])
  paper.grants.push(Grant { funder: "Tidewater Labs", number: "TL-7", awarded: day("2026-01-01") })
  expect advice_on("2027-10-01", paper).blocked[0].waivers is [:lifted_ban(_)]
}
