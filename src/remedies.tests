import ./names { Name }
import ./samples { day, hybrid, permission, policy, route, situation, subscription }

fn accept(name: Name, accepts: Term) -> Waiver {
  :concession(Concession { policy: name, route: "main", accepts })
}

fn bans_cc_by(name: Name) -> Policy { Policy { ..policy(name, []), banned_licenses: ["CC-BY"] } }

test "each policy is asked to wait for the shortest embargo, and no longer" {
  policies = [
    policy("A", [route(:any_repository, 0)]),
    policy("B", [route(:any_repository, 12)]),
    policy("C", [route(:any_repository, 6)]),
  ]
  until = Term.public_by(:on(day("2028-08-31")))
  expect waivers_for(
    situation(policies),
    subscription([permission(:accepted, 24), permission(:accepted, 12)]),
  ) == [accept("A", until), accept("C", until)]
}

test "the right version on other terms is preferred to a preprint" {
  strict = situation([policy("A", [Route { ..route(:any_repository, 0), licenses: ["CC-BY"] }])])
  expect waivers_for(strict, subscription([
    permission(:submitted, 0),
    permission(:accepted, 12, "CC-BY-NC"),
  ])) == [accept("A", :license("CC-BY-NC")), accept("A", :public_by(:on(day("2028-08-31"))))]
  expect waivers_for(strict, subscription([permission(:submitted, 0)]))
    == [accept("A", :version(:submitted))]
}

test "a missed deadline needs leave to deposit today" {
  prompt = policy("A", [Route { ..route(:any_repository, 0), deposit_by: :at(:acceptance) }])
  late = Situation { ..situation([prompt]), today: day("2027-05-01") }
  expect waivers_for(late, subscription([permission(:accepted, 0)]))
    == [accept("A", :deposit_by(:on(late.today)))]
}

test "an exemption is asked for when the journal allows no copy" {
  expect waivers_for(situation([policy("A", [route(:any_repository, 0)])]), subscription([]))
    == [:exemption(Exemption { policy: "A" })]
}

test "a ban is lifted by the policy that has it" {
  both = situation([policy("A", [route(:any_repository, 0)]), bans_cc_by("B")])
  expect waivers_for(both, each(hybrid(), subscription([permission(:accepted, 0)])))
    == [:lifted_ban(PolicyBan { policy: "B", ban: :license("CC-BY") })]
}
