import ./samples { day, hybrid, permission, policy, route, situation, subscription }

fn faults_of(clashes: [Clash]) -> List<Fault>? {
  [:near_miss(miss)] = clashes else return none
  miss.faults
}

test "only the policy and the conditions that clash are named" {
  strict = policy("A", [Route { ..route(:any_repository, 6), licenses: ["CC-BY"] }])
  lenient = policy("B", [route(:any_repository, 12)])
  found =
    explain(situation([strict, lenient]), subscription([permission(:accepted, 12, "CC-BY-NC")]))
  expect faults_of(found) == [:needs_license(["CC-BY"]), :needs_public_by(day("2028-02-29"))]
}

test "the copy that comes closest is the one that's shown" {
  green =
    subscription([permission(:accepted, 24), permission(:accepted, 12), permission(:submitted, 0)])
  expect explain(situation([policy("A", [route(:any_repository, 6)])]), green) is [:near_miss(miss)]
    and miss.closest.public.from == day("2028-08-31")
}

test "a copy with fewer faults comes closer than one that opens sooner" {
  strict = policy("A", [Route { ..route(:any_repository, 0), licenses: ["CC-BY"] }])
  green = subscription([permission(:accepted, 6, "CC-BY-NC"), permission(:accepted, 12)])
  expect faults_of(explain(situation([strict]), green)) == [:needs_public_by(day("2027-08-31"))]
}

test "a published version comes too late for a deposit at acceptance" {
  prompt = policy("A", [Route { ..route(:any_repository, 0), deposit_by: :at(:acceptance) }])
  expect faults_of(explain(situation([prompt]), hybrid())) == [:needs_deposit_by(day("2027-04-10"))]
}

test "when two policies clash with each other, both are named" {
  both = situation([
    policy("A", [route(:any_repository, 0)]),
    Policy { ..policy("B", []), banned_licenses: ["CC-BY"] },
  ])
  expect explain(both, subscription([permission(:accepted, 0)])) is [:near_miss(miss)]
    and miss.policy == "A"
    and miss.faults == [:license_banned_by("B")]
}

test "a route with no copy at all says what it wanted" {
  expect explain(
    situation([policy("A", [route(:journal, 0)])]),
    subscription([permission(:accepted, 0)]),
  )
    == [
      :no_copy(NoCopy {
        policy: "A",
        route: "main",
        places: [:journal],
        versions: [:accepted, :published],
      }),
    ]
}

test "each ban that an option breaks is named" {
  strict = Policy { ..policy("A", []), banned_licenses: ["CC-BY"], banned_models: [:hybrid] }
  expect explain(situation([strict]), hybrid()) == [
    :banned(PolicyBan { policy: "A", ban: :model(:hybrid) }),
    :banned(PolicyBan { policy: "A", ban: :license("CC-BY") }),
  ]
}

test "a missed deposit is shown with the copy that can be deposited first" {
  prompt = policy("A", [Route { ..route(:any_repository, 24), deposit_by: :at(:acceptance) }])
  late = Situation { ..situation([prompt]), today: day("2027-05-01") }
  green = subscription([permission(:accepted, 12), permission(:published, 0)])
  expect explain(late, green) is [:near_miss(miss)] and miss.closest.deposit.from == late.today
}
