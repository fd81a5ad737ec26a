import ./catalogs { Catalog }
import ./dates { Timeline }
import ./generated { Question, answer }
import ./model
import ./papers { Paper }
import ./policies { Route }
import ./records { Deposit }
import ./report
import ./samples {
  advice_on, day, northfield, open_choice, permission, policy, route, subscription,
}

fn avoiding(catalog: Catalog = samples.example_catalog()) -> Catalog {
  Catalog { ..catalog, avoid_weekends: true }
}

fn window(from: Str, by: Str) -> Window { Window { from: day(from), by: day(by) } }

fn accepted_on(date: Str, made: [Deposit] = []) -> Paper {
  paper = open_choice(made)
  Paper { ..paper, dates: Timeline { ..paper.dates, accepted: day(date) } }
}

fn new_deposit_in(repository: Str, advice: Advice) -> OpenCopy {
  advice.plans[0].deposits.first_where(a_copy => samples.host_name(a_copy.host) == repository)
    else panic("the plan has a deposit there")
}

test "a Saturday deadline is brought forward, and Fridays and first days stay" {
  expect report.describe(advice_on("2027-01-07", open_choice([]), avoiding()))
      .lines()
      .last_items(9)[..6]
    == [
      "  Deposit the published version in Marine Central under CC-BY:",
      "    upload it by 2028-09-01, and no earlier than 2027-09-01",
      "    make it public by 2028-09-01, and no earlier than 2027-09-01",
      "  Deposit the accepted manuscript in Northfield Commons under CC-BY:",
      "    upload it by 2027-07-09, and no earlier than 2027-04-10",
      "    make it public by 2029-08-31, and no earlier than 2027-09-01",
    ]
}

test "a Sunday deadline to upload is brought forward, and a Monday one stays" {
  (accepted, due) = each(("2027-04-12", "2027-07-09"), ("2027-04-13", "2027-07-12"))
  advice = advice_on("2027-01-07", accepted_on(accepted), avoiding())
  expect new_deposit_in("Northfield Commons", advice).deposit == window(accepted, due)
}

test "both of a deposit's deadlines are brought forward" {
  advice = advice_on("2027-01-07", samples.published_on("2027-09-03", open_choice([])), avoiding())
  marine = new_deposit_in("Marine Central", advice)
  expect marine.deposit == window("2027-09-03", "2028-09-01") and marine.public == marine.deposit
  expect new_deposit_in("Northfield Commons", advice).public.by == day("2029-09-03")
}

test "a recorded copy's release date is judged by the Friday" {
  opens = each("2029-09-01", "2029-08-31")
  plan = advice_on(
    "2027-07-12",
    open_choice([Deposit { ..northfield(), public: day(opens) }]),
    avoiding(),
  ).plans[0]
  expect plan.recorded[0].public == window("2027-09-01", "2029-08-31")
  expect plan.change_release == if opens == "2029-09-01" { [1] } else { [] }
}

test "a copy that was uploaded on the weekend is in time, and a clash gives the real deadline" {
  made = Deposit { ..northfield(), uploaded: day("2027-07-11") }
  expect report.describe(advice_on("2027-07-12", accepted_on("2027-04-12", [made]), avoiding()))
    .ends_with(
      `Northfield faculty policy (route "repository") is met by the accepted manuscript in Northfield Commons under CC-BY.`
    )

  missed = advice_on("2027-07-12", accepted_on("2027-04-12"), avoiding())
  expect missed.plans == [] and report.describe(missed).contains("needs a deposit by 2027-07-11,")
}

test "a copy that was opened on the weekend is in time" {
  made = Deposit { ..northfield(), public: day("2029-09-01") }
  expect advice_on("2029-09-03", open_choice([made, samples.marine()]), avoiding()).plans is [plan]
    and plan.change_release == []
}

test "a waiver is asked for a Saturday, and its plan gives the Friday" {
  var paper = open_choice([])
  blocked = advice_on("2027-07-15", paper, avoiding())
  expect report.describe(blocked)
    .contains("ask Northfield University to accept a deposit by 2027-08-14 for ")

  paper.waivers = blocked.blocked[0].waivers
  expect new_deposit_in("Northfield Commons", advice_on("2027-07-15", paper, avoiding())).deposit
    == window("2027-07-15", "2027-08-13")
}

test "the plan that a blocked option shows avoids weekends, and its clashes and waivers don't" {
  paper = Paper { ..accepted_on("2027-04-12"), option: "Subscription" }
  given = advice_on("2027-01-07", paper, avoiding()).blocked[0]
  real = advice_on("2027-01-07", paper).blocked[0]
  expect given.clashes == real.clashes and given.waivers == real.waivers

  a_copy = given.if_granted.deposits[1]
  expect samples.host_name(a_copy.host) == "Northfield Commons"
  expect a_copy.deposit.by == day("2027-07-09") and a_copy.public.by == day("2029-08-31")
  expect real.if_granted.deposits[1].deposit.by == day("2027-07-11")
}

test "once the Friday has passed, the plan gives the real deadline" {
  (today, due) =
    each(("2027-07-09", "2027-07-09"), ("2027-07-10", "2027-07-11"), ("2027-07-11", "2027-07-11"))

  advice = advice_on(today, accepted_on("2027-04-12"), avoiding())
  expect new_deposit_in("Northfield Commons", advice).deposit == window(today, due)
}

// The plan for a policy with these routes, where the embargo ends on Saturday 2027-09-04.
fn plan_with(routes: [Route], holds_embargoed: Bool = true, made: [Deposit] = []) -> Plan {
  var option = subscription([permission(:accepted, 0)])
  option.permissions[0].embargo_ends = :on(day("2027-09-04"))
  var catalog = avoiding(samples.catalog([policy("A", routes)], [option]))
  catalog.repositories[1].holds_embargoed = holds_embargoed
  advice_on("2027-06-01", Paper { ..samples.paper(), deposits: made }, catalog).plans[0]
}

fn due_on(date: Str) -> Route {
  Route { ..route(:repository("Central"), 0), name: "by {date}", public_by: :on(day(date)) }
}

test "a deadline isn't brought forward into an embargo" {
  due = each("2027-09-04", "2027-09-05")
  weekend = window("2027-09-04", due)
  expect plan_with([due_on(due)]).deposits is [held]
    and held.deposit == window("2027-06-01", "2027-09-03")
    and held.public == weekend

  // Here an upload on Friday would open the copy.
  expect plan_with([due_on(due)], holds_embargoed: false).deposits is [shown]
    and shown.deposit == weekend
    and shown.public == weekend

  made = Deposit { ..northfield(), repository: "Central", public: day(due) }
  plan = plan_with([due_on(due)], made: [made])
  expect plan.recorded[0].public == weekend and plan.change_release == []
}

test "a plan keeps its route, even if the Friday would meet an earlier one" {
  plan = plan_with([due_on("2027-09-10"), due_on("2027-09-12")])
  expect plan.deposits[0].public.by == day("2027-09-10") and plan.routes[0].route == "by 2027-09-12"
}

test "the calendar's first weekend has no Friday before it" {
  first = window("0000-01-01", each("0000-01-01", "0000-01-02"))
  expect first.from.weekday() == 6 and shorten(first) == first
}

fn plain_answer(take question: Question) -> Advice {
  question.catalog.avoid_weekends = false
  answer(question)
}

fn move_by_model(edit plan: Plan, paper: Paper) {
  for edit a_copy in plan.deposits {
    a_copy.deposit = model.off_weekend(a_copy.deposit)
    a_copy.public = model.off_weekend(a_copy.public)
  }

  for edit release in plan.recorded {
    given = model.off_weekend(release.public else continue)
    release.public = given
    opens = paper.deposits[release.number - 1].public else continue
    if given.by is some(deadline) and deadline < opens {
      plan.change_release.push_unique(release.number)
    }
  }

  plan.change_release.sort()
}

fn compare_with_model(question: Question) {
  var expected = plain_answer(question)
  for edit plan in expected.plans { move_by_model(edit plan, question.paper) }
  for edit blocked in expected.blocked { move_by_model(edit blocked.if_granted, question.paper) }
  expect answer(question) == expected
}

// Chance seldom sets a closed copy to open on its real deadline, so this does.
fn at_the_last_minute(take question: Question) -> Question {
  for release in plain_answer(question).plans.flat_map(plan => plan.recorded) {
    question.paper.deposits[release.number - 1].public = release.public?.by else continue
  }

  question
}

test "the advice only differs in the deadlines and warnings that the model gives" (seed: u64) {
  for offset in 0..20 {
    question = generated.question_avoiding_weekends(seed +% u64(offset))
    compare_with_model(question)
    compare_with_model(at_the_last_minute(question))
  }
}

test "generated questions reach each kind of deadline, a new warning and a weekend that stays" {
  var uploads = 0, openings = 0, releases = 0, warnings = 0, stays = 0
  for seed in 0..3000 {
    question = at_the_last_minute(generated.question_avoiding_weekends(u64(seed)))
    compare_with_model(question)
    plain = plain_answer(question)
    for at, plan in answer(question).plans {
      real = plain.plans[at]
      releases += Int(plan.recorded != real.recorded)
      warnings += Int(plan.change_release != real.change_release)
      for position, a_copy in plan.deposits {
        uploads += Int(a_copy.deposit != real.deposits[position].deposit)
        openings += Int(a_copy.public != real.deposits[position].public)
        stays += Int(a_copy.public.by is some(deadline) and model.is_weekend(deadline))
      }
    }
  }

  expect min(uploads, openings) >= 20 and min(releases, warnings) >= 3 and stays >= 3
}
