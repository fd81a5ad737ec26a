import ./policies { Route }
import ./samples { hybrid, permission, policy, route, subscription }

fn planned(policies: [Policy], option: Option) -> List<Text>? {
  chosen = try choose_copies(samples.situation(policies), option)
  chosen.map(a_copy => "{a_copy.version.name} {samples.host_name(a_copy.host)} {a_copy.license}")
}

test "nothing is deposited if no policy needs it" {
  expect planned([], subscription([permission(:accepted, 0)])) == []
  expect planned([policy("A", [route(:journal, 0)])], hybrid()) == []
}

test "one deposit serves several policies where it can" {
  anywhere = policy("A", [route(:any_repository, 12)])
  central = policy("B", [route(:repository("Central"), 12)])
  campus = policy("C", [route(:kind(:institutional), 12)])
  green = subscription([permission(:accepted, 6)])
  expect planned([anywhere, central], green) == ["accepted Central CC-BY"]
  expect planned([central, campus], green) == ["accepted Central CC-BY", "accepted Campus CC-BY"]
}

test "an embargo may end on the deadline, but no later" {
  six_months = policy("A", [route(:repository("Central"), 6)])
  expect planned([six_months], subscription([permission(:accepted, 6)])) is not none
  expect planned([six_months], subscription([permission(:accepted, 7)])) is none
}

test "a preprint's freedom doesn't extend to the accepted manuscript" {
  at_once = policy("A", [route(:any_repository, 0)])
  expect planned([at_once], subscription([permission(:submitted, 0), permission(:accepted, 12)]))
    is none
}

test "the published version's permission doesn't extend to the accepted manuscript" {
  manuscript = policy("A", [Route { ..route(:any_repository, 0), versions: [:accepted] }])
  expect planned([manuscript], hybrid()) is none
}

test "one permission's license isn't combined with another's embargo" {
  strict = policy("A", [Route { ..route(:any_repository, 0), licenses: ["CC-BY"] }])
  split = subscription([permission(:accepted, 0, "CC-BY-NC"), permission(:accepted, 12, "CC-BY")])
  expect planned([strict], split) is none
}

test "one policy's ban binds the copies that are made for another" {
  central = policy("A", [route(:repository("Central"), 0)])
  sponsor = Policy { ..policy("B", []), banned_licenses: ["CC-BY"] }
  either = subscription([permission(:accepted, 0, "CC-BY"), permission(:accepted, 0, "CC-BY-NC")])
  expect planned([central, sponsor], either) == ["accepted Central CC-BY-NC"]
  expect planned([central, sponsor], subscription([permission(:accepted, 0)])) is none
  expect planned([sponsor], hybrid()) is none
}

test "a policy can ban hybrid publishing" {
  no_hybrid = Policy { ..policy("A", []), banned_models: [:hybrid] }
  expect planned([no_hybrid], hybrid()) is none
  expect planned([no_hybrid], subscription([])) == []
}
