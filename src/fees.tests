import ./samples { day }

fn north(percent: Percent) -> Agreement {
  Agreement { name: "{percent} off", university: "North", percent }
}

fn due(agreements: [Agreement], fee: Money = 3000) -> Money {
  cost(fee, agreements, samples.paper()).due
}

test "the best agreement is used, and no other with it" {
  expect cost(3000, [north(10), north(25), north(15)], samples.paper())
    == Cost { fee: 3000, agreement: "25.00 off", covered: 750, due: 2250 }
  expect due([]) == 3000 and due([north(100)]) == 0
}

test "an agreement covers no more than its cap" {
  capped = Agreement { ..north(100), up_to: 1000 }
  expect due([capped]) == 2000 and due([capped], 800) == 0 and due([capped, north(50)]) == 1500
}

test "a share is rounded down" { expect due([north(12.5)], 999.99) == 875 }

test "a coauthor who isn't corresponding brings no discount" {
  expect due([Agreement { ..north(100), university: "South" }]) == 3000
}

test "an agreement has to be running on the day of acceptance, with an article left" {
  expect due([Agreement { ..north(100), accepted: Period { until: day("2027-04-10") } }]) == 0
  expect due([Agreement { ..north(100), accepted: Period { until: day("2027-04-09") } }]) == 3000
  expect due([Agreement { ..north(100), articles_left: 1 }]) == 0
  expect due([Agreement { ..north(100), articles_left: 0 }]) == 3000
}
