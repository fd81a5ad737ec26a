import ./copies { Version }
import ./dates { When }
import ./journals { Permission }
import ./names { Name }
import ./records { Deposit, Record }
import ./samples { concede, day, hybrid, permission, policy, route, situation, subscription }
import ./waivers { PolicyBan }

fn bans_cc_by(name: Name) -> Policy { Policy { ..policy(name, []), banned_licenses: ["CC-BY"] } }

test "each policy is asked to wait for the shortest embargo, and no longer" {
  policies = [
    policy("A", [route(:any_repository, 0)]),
    policy("B", [route(:any_repository, 12)]),
    policy("C", [route(:any_repository, 6)]),
  ]
  until = Term.public_by(:on(day("2028-08-31")))
  expect waivers_for(
    situation(policies),
    subscription([permission(:accepted, 24), permission(:accepted, 12)]),
  ) == [concede("A", until), concede("C", until)]
}

test "the right version on other terms is preferred to a preprint" {
  strict = situation([policy("A", [Route { ..route(:any_repository, 0), licenses: ["CC-BY"] }])])
  expect waivers_for(strict, subscription([
    permission(:submitted, 0),
    permission(:accepted, 12, "CC-BY-NC"),
  ])) == [concede("A", :license("CC-BY-NC")), concede("A", :public_by(:on(day("2028-08-31"))))]
  expect waivers_for(strict, subscription([permission(:submitted, 0)]))
    == [concede("A", :version(:submitted))]
}

test "a missed deadline needs leave to deposit within 30 days" {
  prompt = policy("A", [Route { ..route(:any_repository, 0), deposit_by: :at(:acceptance) }])
  late = Situation { ..situation([prompt]), today: day("2027-05-01") }
  expect waivers_for(late, subscription([permission(:accepted, 0)]))
    == [concede("A", :deposit_by(:on(day("2027-05-31"))))]
}

test "an exemption is asked for when the journal allows no copy" {
  expect waivers_for(situation([policy("A", [route(:any_repository, 0)])]), subscription([]))
    == [:exemption(Exemption { policy: "A" })]
}

test "a ban is lifted by the policy that has it" {
  both = situation([policy("A", [route(:any_repository, 0)]), bans_cc_by("B")])
  expect waivers_for(both, each(hybrid(), subscription([permission(:accepted, 0)])))
    == [:lifted_ban(PolicyBan { policy: "B", ban: :license("CC-BY") })]
}

test "a later date is preferred to another place" {
  central = situation([policy("A", [route(:repository("Central"), 0)])])
  on_campus = Permission { ..permission(:accepted, 0), places: [:repository("Campus")] }
  expect waivers_for(central, subscription([on_campus, permission(:accepted, 12)]))
    == [concede("A", :public_by(:on(day("2028-08-31"))))]
}

test "another version is preferred to lifting a ban" {
  both = situation([policy("A", [route(:any_repository, 0)]), bans_cc_by("B")])
  green = subscription([permission(:accepted, 0), permission(:submitted, 0, "CC-BY-NC")])
  expect waivers_for(both, green) == [concede("A", :version(:submitted))]
}

test "one waiver is preferred to two of the same weight" {
  strict = situation([policy("A", [Route { ..route(:any_repository, 0), licenses: ["CC-BY"] }])])
  green = subscription([permission(:accepted, 6, "CC-BY-NC"), permission(:accepted, 12)])
  expect waivers_for(strict, green) == [concede("A", :public_by(:on(day("2028-08-31"))))]
}

test "another license is preferred to a later date, whichever permission comes first" {
  var given: List<Permission> = [permission(:accepted, 6), permission(:accepted, 0, "CC-BY-NC")]
  if each(false, true) { given.reverse() }
  var catalog = samples.only_policy("Harbor open access")
  catalog.journals[0].options[1].permissions = given
  expect samples.advice_on("2027-01-07", samples.by_subscription(), catalog).blocked[0].waivers
    == [concede("Harbor open access", :license("CC-BY-NC"), "repository")]
}

fn firm(name: Name, wanted: Route) -> Policy {
  Policy { ..policy(name, [wanted]), grants_waivers: false }
}

fn central_addendum(given: Permission) -> Waiver {
  :addendum(Addendum {
    journal: "Coasts",
    option: "Standard",
    permission: Permission { ..given, places: [:repository("Central")] },
  })
}

test "if the issuer grants no waivers, the journal is asked for as little as will do" {
  strict = situation([firm("A", route(:kind(:subject), 6))])
  expect waivers_for(strict, subscription([permission(:accepted, 12, "CC-BY-NC")]))
    == [central_addendum(permission(:accepted, 6, "CC-BY-NC"))]
}

test "a deadline to upload only shortens an addendum's embargo where uploading opens the file" {
  prompt = Route { ..route(:kind(:subject), 6), deposit_by: :months_after(3, :publication) }
  var strict = situation([firm("A", prompt)])
  expect waivers_for(strict, subscription([])) == [central_addendum(permission(:accepted, 6))]
  strict.repositories[1].holds_embargoed = false
  expect waivers_for(strict, subscription([])) == [central_addendum(permission(:accepted, 3))]
}

test "if a route has no deadline, an addendum keeps the journal's longest embargo" {
  patient = situation([firm("A", Route { ..route(:kind(:subject), 0), public_by: none })])
  preprints = subscription([permission(:submitted, 6), permission(:submitted, 18)])
  expect waivers_for(patient, preprints) == [central_addendum(permission(:accepted, 18))]
}

test "a waiver that an addendum makes needless isn't asked for" {
  both = situation([policy("A", [route(:any_repository, 6)]), firm("B", route(:kind(:subject), 0))])
  expect waivers_for(both, subscription([permission(:accepted, 12)]))
    == [central_addendum(permission(:accepted, 0))]
}

test "an issuer that grants no waivers is still asked if nobody else can help" {
  expect waivers_for(
    situation([firm("A", route(:journal, 0))]),
    subscription([permission(:accepted, 0)]),
  ) == [concede("A", :place(:repository("Campus")))]
}

test "an issuer only has to wait for the embargo that an addendum leaves" {
  both =
    situation([policy("A", [route(:kind(:subject), 0)]), firm("B", route(:kind(:subject), 12))])
  expect waivers_for(both, subscription([permission(:accepted, 24)])) == [
    central_addendum(permission(:accepted, 12)),
    concede("A", :public_by(:on(day("2028-08-31")))),
  ]
}

test "no exemption is asked for if another policy's addendum gives a copy" {
  both =
    situation([policy("A", [route(:kind(:subject), 0)]), firm("B", route(:kind(:subject), 12))])
  expect not waivers_for(both, subscription([])).any(waiver => waiver is :exemption(_))
}

test "a late deposit is of the version that's ready first, even if another would open sooner" {
  prompt = policy("A", [Route { ..route(:any_repository, 24), deposit_by: :at(:acceptance) }])
  late = Situation { ..situation([prompt]), today: day("2027-05-01") }
  expect waivers_for(late, subscription([permission(:accepted, 12), permission(:published, 0)]))
    == [concede("A", :deposit_by(:on(day("2027-05-31"))))]
}

test "the shortest wait is asked for, whichever route it's on" {
  on_campus = Route { ..route(:repository("Campus"), 0), name: "campus" }
  either = situation([policy("A", [on_campus, route(:repository("Central"), 0)])])
  sooner = Permission { ..permission(:accepted, 1), places: [:repository("Central")] }
  expect waivers_for(either, subscription([permission(:accepted, 24), sooner]))
    == [concede("A", :public_by(:on(day("2027-09-30"))))]
}

test "an issuer that grants no waivers is only asked for what the journal can't give" {
  prompt = firm("A", Route { ..route(:kind(:subject), 6), deposit_by: :at(:acceptance) })
  late = Situation { ..situation([prompt]), today: day("2027-05-01") }
  expect waivers_for(late, subscription([permission(:accepted, 12)])) == [
    concede("A", :deposit_by(:on(day("2027-05-31")))),
    central_addendum(permission(:accepted, 6)),
  ]
}

test "no longer wait is asked for if another copy is ready within the 30 days" {
  prompt = policy("A", [
    Route {
      ..route(:kind(:subject), 0),
      deposit_by: :at(:acceptance),
      public_by: :at(:acceptance),
    },
  ])
  late = Situation { ..situation([prompt]), today: day("2027-08-06") }
  soon = Permission { ..permission(:accepted, 0), embargo_ends: :days_after(15, :publication) }

  // The manuscript could be deposited today and opened on day 40, but the published version is
  // ready on day 25.
  until = When.on(day("2027-09-05"))
  expect waivers_for(late, subscription([soon, permission(:published, 0)]))
    == [concede("A", :deposit_by(until)), concede("A", :public_by(until))]
}

test "the 30 days aren't added to an addendum's embargo" {
  strict = firm("A", Route { ..route(:kind(:subject), 0), licenses: ["CC-BY"] })
  late = Situation { ..situation([strict]), today: day("2027-10-01") }
  extension = concede("A", :public_by(:on(day("2027-10-31"))))
  expect waivers_for(late, subscription([]))
    == [extension, central_addendum(permission(:accepted, 0))]

  // Here the addendum is only chosen once B's ban is lifted, when A's deadline has already moved.
  both = Situation {
    ..late,
    policies: [strict, Policy { ..bans_cc_by("B"), grants_waivers: false }],
  }

  gold = Option {
    ..hybrid(),
    name: "Standard",
    permissions: [permission(:accepted, 0, "CC-BY-NC")],
  }

  expect waivers_for(both, gold) == [
    extension,
    :lifted_ban(PolicyBan { policy: "B", ban: :license("CC-BY") }),
    central_addendum(Permission { ..permission(:accepted, 0), embargo_ends: :on(late.today) }),
  ]
}

fn in_central(uploaded: Str, public: Str? = none, version: Version = :accepted) -> Record {
  Record {
    deposit: Deposit {
      repository: "Central",
      version,
      license: "CC-BY",
      uploaded: day(uploaded),
      public: public.map(day),
    },
    archive: samples.central().archive(),
  }
}

test "an addendum for a copy that was uploaded in time spares a firm issuer's deadline" {
  prompt = firm("A", Route { ..route(:any_repository, 6), deposit_by: :at(:acceptance) })
  late = Situation {
    ..situation([prompt]),
    today: day("2027-05-01"),
    repositories: [samples.campus()],
    recorded: [in_central("2027-04-10")],
  }

  expect waivers_for(late, subscription([])) == [central_addendum(permission(:accepted, 6))]
}

test "an addendum lets a copy that opened too soon count from an earlier day" {
  late = Situation {
    ..situation([firm("A", route(:kind(:subject), 6))]),
    today: day("2029-01-01"),
    recorded: [in_central("2027-04-10", "2027-09-01")],
  }

  expect waivers_for(late, subscription([permission(:accepted, 12)]))
    == [central_addendum(permission(:accepted, 6))]
}

test "a ban is lifted for a closed copy, if only that copy will do" {
  prompt = firm("A", Route { ..route(:any_repository, 6), deposit_by: :at(:acceptance) })
  late = Situation {
    ..situation([prompt, bans_cc_by("B")]),
    today: day("2027-05-01"),
    recorded: [in_central("2027-04-10")],
  }

  either = subscription([permission(:accepted, 0), permission(:accepted, 0, "CC-BY-NC")])
  expect waivers_for(late, either)
    == [:lifted_ban(PolicyBan { policy: "B", ban: :license("CC-BY") })]
}

test "a date that's asked for a preprint isn't put off until submission" {
  wanted = Route {
    ..route(:kind(:subject), 0),
    versions: [:submitted],
    deposit_by: :on(day("2026-09-01")),
  }

  early = Situation {
    ..situation([policy("A", [wanted])]),
    today: day("2026-11-01"),
    recorded: [in_central("2026-10-01", version: :submitted)],
  }

  expect waivers_for(early, subscription([permission(:submitted, 0)]))
    == [concede("A", :deposit_by(:on(day("2026-12-01"))))]
}

test "a new preprint's waiver is for the first day that would do, even before submission" {
  wanted = Route {
    ..route(:repository("Central"), 0),
    versions: [:submitted],
    public_by: :on(day("2026-09-01")),
  }

  on_campus = Route { ..wanted, name: "campus", places: [:repository("Campus")] }
  var early = Situation {
    ..situation([policy("A", [on_campus, wanted])]),
    today: day("2026-10-01"),
  }

  early.repositories[1].versions = [:submitted]

  (embargo_ends, asked) = each(("2020-01-01", "2026-10-31"), ("2026-11-15", "2026-11-15"))
  anywhere = Permission { ..permission(:submitted, 0), embargo_ends: :on(day("2026-12-15")) }
  sooner = Permission {
    ..anywhere,
    places: [:repository("Central")],
    embargo_ends: :on(day(embargo_ends)),
  }

  expect waivers_for(early, subscription([anywhere, sooner]))
    == [concede("A", :public_by(:on(day(asked))))]
}
