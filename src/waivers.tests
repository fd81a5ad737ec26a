import ./catalogs { NameError }
import ./dates { Count }
import ./journals { Journal }
import ./papers { Paper }
import ./report
import ./samples { advice_on, concede, day, hybrid, permission, subscription }

// The options that have a plan. The subscription's embargo is 12 months.
fn offered(policies: [Policy], granted: [Waiver]) -> List<Name> {
  catalog = samples.catalog(policies, [subscription([permission(:accepted, 12)]), hybrid()])
  advice = advice_on("2027-01-07", Paper { ..samples.paper(), waivers: granted }, catalog)
  advice.plans.map(plan => plan.option)
}

fn six_months(name: Name) -> Policy { samples.policy(name, [samples.route(:any_repository, 6)]) }

fn delay(name: Name, months: Count) -> Waiver {
  concede(name, :public_by(:months_after(months, :publication)))
}

test "a concession goes as far as it says, and no further" {
  expect offered([six_months("A")], [delay("A", 12)]) == ["Standard", "Open"]
  expect offered([six_months("A")], [delay("A", 11)]) == ["Open"]
  expect offered([six_months("A")], [concede("A", :version(:submitted))]) == ["Open"]
}

test "a concession only eases its own policy and route" {
  expect offered([six_months("A"), six_months("B")], [delay("A", 12)]) == ["Open"]

  other = Route { ..samples.route(:any_repository, 6), name: "other" }
  expect offered([samples.policy("A", [samples.route(:journal, 0), other])], [delay("A", 12)])
    == ["Open"]
}

test "a concession never makes a policy stricter" {
  term = each(Term.public_by(:at(:submission)), :deposit_by(:at(:submission)), :license("CC-BY-NC"))
  expect offered([six_months("A")], [concede("A", term)]) == ["Open"]
}

test "an exemption leaves the bans, and lifting one ban leaves the others" {
  strict = [Policy { ..six_months("A"), banned_models: [:hybrid], banned_licenses: ["CC-BY"] }]
  model = Waiver.lifted_ban(PolicyBan { policy: "A", ban: :model(:hybrid) })
  license = Waiver.lifted_ban(PolicyBan { policy: "A", ban: :license("CC-BY") })
  expect offered(strict, [:exemption(Exemption { policy: "A" })]) == ["Standard"]
  expect offered(strict, [model]) == [] and offered(strict, [license]) == []
  expect offered(strict, [model, license]) == ["Open"]
}

test "lifting a ban that the policy doesn't have changes nothing" {
  var paper = samples.open_choice()
  without = report.describe(advice_on("2027-01-07", paper))
  paper.waivers = [:lifted_ban(PolicyBan { policy: "Harbor open access", ban: :license("CC-BY") })]
  expect report.describe(advice_on("2027-01-07", paper)) == without
}

fn addendum(option: Name, version: Version) -> Waiver {
  :addendum(Addendum { journal: "Coasts", option, permission: permission(version, 6) })
}

test "an addendum only covers its own option and version" {
  expect offered([six_months("A")], [addendum("Standard", :accepted)]) == ["Standard", "Open"]
  expect offered([six_months("A")], [addendum("Standard", :submitted)]) == ["Open"]
  expect offered([six_months("A")], [addendum("Open", :accepted)]) == ["Open"]
}

fn permit(given: Permission) -> Waiver {
  :addendum(Addendum { journal: "Coasts", option: "Standard", permission: given })
}

test "a waiver with a misspelled name is refused" {
  waiver = each(
    delay("B", 12),
    concede("A", :license("Typo")),
    concede("A", :place(:repository("Typo"))),
    :concession(Concession { policy: "A", route: "Typo", accepts: :version(:submitted) }),
    :lifted_ban(PolicyBan { policy: "Typo", ban: :model(:hybrid) }),
    :lifted_ban(PolicyBan { policy: "A", ban: :license("Typo") }),
    :exemption(Exemption { policy: "Typo" }),
    addendum("Typo", :accepted),
    permit(permission(:accepted, 6, "Typo")),
    permit(Permission { ..permission(:accepted, 6), places: [:repository("Typo")] }),
    permit(Permission { ..permission(:accepted, 6), funder: "Typo" }),
  )
  expect offered([six_months("A")], [waiver]) fails NameError.unknown(_, _, "waiver 1")
}

test "another journal's addendum is refused as that, whatever else it names" {
  foreign = Waiver.addendum(Addendum {
    journal: "Reefs",
    option: each("Standard", "Green"),
    permission: permission(:accepted, 6),
  })

  expect offered([six_months("A")], [delay("A", 12), foreign]) fails NameError.other_journal(
    "Reefs",
    "Coasts",
    "waiver 2",
  )
}

test "an issuer's waivers are good at any journal" {
  strict = Policy { ..six_months("A"), banned_models: [:subscription] }
  var catalog =
    samples.catalog([strict, six_months("B")], [subscription([permission(:accepted, 12)])])
  catalog.journals.push(Journal { ..catalog.journals[0], name: "Reefs" })
  paper = Paper {
    ..samples.paper(),
    journal: each("Coasts", "Reefs"),
    waivers: [
      delay("A", 12),
      :lifted_ban(PolicyBan { policy: "A", ban: :model(:subscription) }),
      :exemption(Exemption { policy: "B" }),
    ],
  }

  expect advice_on("2027-01-07", paper, catalog).plans.size == 1
}
