import ./generated { Question, answer }
import ./model
import ./names { Name }
import ./papers { Paper }
import ./report
import ./samples { advice_on, concede, day }

// The example's paper, once it has chosen an option.
fn choosing(option: Name, granted: [Waiver] = []) -> Paper {
  Paper { ..samples.example_paper(), option, waivers: granted }
}

fn asked_on(today: Str, option: Name, granted: [Waiver] = []) -> List<Waiver> {
  advice_on(today, choosing(option, granted)).blocked.flat_map(blocked => blocked.waivers)
}

fn late_opening(deadline: Str) -> Waiver {
  concede("Harbor open access", :public_by(:on(day(deadline))), "repository")
}

fn late_deposit(deadline: Str) -> Waiver {
  concede("Northfield faculty policy", :deposit_by(:on(day(deadline))), "repository")
}

test "a missed deadline is moved to 30 days from now, and the clash still gives today" {
  text = report.describe(advice_on("2027-07-10", choosing("Open Choice")))
  expect samples.lines_through_waivers(text).last_items(3) == [
    "    it needs a deposit by 2027-07-09, but the first possible day is 2027-07-10",
    "  To unblock it:",
    `    ask Northfield University to accept a deposit by 2027-08-09 for Northfield faculty policy (route "repository")`,
  ]
}

test "a waiver is good through its own date, and no longer" {
  granted = asked_on("2027-07-10", "Open Choice")
  expect advice_on(
    each("2027-07-10", "2027-07-11", "2027-08-09"),
    choosing("Open Choice", granted),
  ).plans.size == 1
  expect asked_on("2027-08-10", "Open Choice", granted) == [late_deposit("2027-09-09")]
}

test "each date is the later of the first that would do and the 30th day" {
  license = concede("Harbor open access", :license("CC-BY-NC"), "repository")
  expect asked_on("2028-01-30", "Subscription")
    == [license, late_opening("2028-03-01"), late_deposit("2028-02-29")]
  expect asked_on("2028-02-01", "Subscription")
    == [license, late_opening("2028-03-02"), late_deposit("2028-03-02")]
}

test "a deadline that can still be met stays as it is" {
  expect asked_on(each("2027-07-01", "2027-07-09"), "Subscription") == [
    concede("Harbor open access", :license("CC-BY-NC"), "repository"),
    late_opening("2028-03-01"),
  ]
}

test "the 30 days stop at the end of the calendar" {
  today = each("9999-12-01", "9999-12-02", "9999-12-31")
  expect asked_on(today, "Open Choice").has(late_deposit("9999-12-31"))
  expect asked_on("9999-11-30", "Open Choice").has(late_deposit("9999-12-30"))
}

// The deadlines that are still to come, and that these waivers don't move.
fn standing_deadlines(question: Question, asked: [Waiver]) -> List<Date> {
  var standing = List<Date?>()
  for policy in model.applicable(question) {
    for route in policy.routes {
      var upload = route.deposit_by, opening = route.public_by
      for waiver in asked {
        :concession(given) = waiver else continue
        if given.policy != policy.name or given.route != route.name { continue }
        if given.accepts is :deposit_by(_) { upload = none }
        if given.accepts is :public_by(_) { opening = none }
      }

      standing += [upload?.date(question.paper.dates), opening?.date(question.paper.dates)]
    }
  }

  standing.filter_map(deadline => deadline).filter(deadline => deadline >= question.today)
}

fn try_30_days(question: Question) {
  for blocked in answer(question).blocked {
    paper = Paper { ..question.paper, option: blocked.option, waivers: blocked.waivers }
    standing = standing_deadlines(question, blocked.waivers)
    warned = blocked.change_release.filter_map(number => paper.deposits[number - 1].public)
    for delay in 0..=30 {
      later = question.today.plus_days(delay) else panic("that's in 2027")
      if standing.any(deadline => deadline < later) { break }
      if warned.any(release => release <= later) { break }
      expect answer(Question { ..question, paper, today: later }).plans.size == 1
    }
  }
}

test "the waivers give a plan for 30 days, or until a deadline that they didn't move" (seed: u64) {
  try_30_days(generated.question_on_any_day(seed))
}

test "a release date only cuts the 30 days short if the authors were told to change it" (
  seed: u64,
) {
  try_30_days(generated.question_with_deposits_on_any_day(seed))
}

test "avoiding weekends doesn't cut the 30 days short" (seed: u64) {
  try_30_days(generated.question_avoiding_weekends(seed))
}
