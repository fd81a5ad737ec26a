import ./permissions
import ./planner
import ./samples { day, permission, policy, route, subscription }
import ./situations { Situation }

fn shown(window: Window) -> Text {
  if window.by is some(last) { "{window.from}..{last}" } else { "{window.from}.." }
}

// The journal allows the accepted manuscript anywhere, from 2028-02-29.
fn scheduled(policies: [Policy], today: Str = "2027-01-07") -> List<Text>? {
  situation = Situation { ..samples.situation(policies), today: day(today) }
  chosen = try planner.choose_copies(situation, subscription([permission(:accepted, 6)]))
  chosen.map(
    a_copy => "{samples.host_name(a_copy.host)} {shown(a_copy.deposit)} {shown(a_copy.public)}"
  )
}

fn prompt_deposit() -> Route {
  Route { ..route(:any_repository, 24), deposit_by: :months_after(3, :acceptance) }
}

test "a shared deposit gets the tightest of each kind of deadline" {
  expect scheduled([
    policy("A", [route(:repository("Central"), 12)]),
    policy("B", [prompt_deposit()]),
  ]) == ["Central 2027-04-10..2027-07-10 2028-02-29..2028-08-31"]
}

test "of one policy's routes, the most lenient sets the deadlines" {
  expect scheduled([policy("A", [prompt_deposit(), route(:any_repository, 12)])])
    == ["Campus 2027-04-10..2028-08-31 2028-02-29..2028-08-31"]
}

test "no deadline is made up" {
  expect scheduled([policy("A", [Route { ..route(:any_repository, 0), public_by: none }])])
    == ["Campus 2027-04-10.. 2028-02-29.."]
}

test "a deadline can be met on its day, and not after" {
  prompt = [policy("A", [prompt_deposit()])]
  expect scheduled(prompt, "2027-07-10") == ["Campus 2027-07-10..2027-07-10 2028-02-29..2029-08-31"]
  expect scheduled(prompt, "2027-07-11") is none
}

test "a deposit that a later one makes needless is dropped" {
  situation = samples.situation()
  both = permissions.allowed(situation, subscription([permission(:accepted, 6)]))
  wanted = [
    policy("A", [route(:any_repository, 12)]),
    policy("B", [route(:repository("Central"), 12)]),
  ]
  expect both.size == 2
  expect for_new(both, wanted, situation.dates).map(a_copy => samples.host_name(a_copy.host))
    == ["Central"]
}
