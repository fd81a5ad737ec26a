// Acts as authors who follow their plan, record what they do, and keep asking for advice.
import random { Rng }
import time { Date }
import ./copies { Window }
import ./generated { Question, answer }
import ./plans { Plan }
import ./records { Deposit }
import ./samples

fn days_after(start: Date, count: Int) -> Date {
  start.plus_days(count) else panic("that's near 2027")
}

// A day of the window, and often its first or last.
fn day_in(edit rng: Rng, window: Window) -> Date {
  last = window.by else days_after(window.from, 100)
  if rng.chance(0.6) {
    return if rng.chance(0.5) { window.from } else { last }
  }

  days_after(window.from, rng.between(0, last.day_number() - window.from.day_number()))
}

// A day to open a copy that's still to come may be set in advance, or not.
fn as_recorded(edit rng: Rng, opens: Date, later: Date) -> Date? {
  if opens <= later or rng.chance(0.5) { opens } else { none }
}

// Returns the deposits as they stand on the later day.
fn follow(edit rng: Rng, plan: Plan, before: [Deposit], later: Date) -> List<Deposit> {
  var made = copy before
  for release in plan.recorded {
    edit deposit = made[release.number - 1]

    // A release date that the plan doesn't warn of is left alone.
    if deposit.public is not none and not plan.change_release.has(release.number) { continue }
    deposit.public = none
    if release.public is some(window) {
      opens = day_in(edit rng, window)
      deposit.public = as_recorded(edit rng, opens, later)
    }
  }

  for step in plan.deposits {
    uploaded = day_in(edit rng, step.deposit)
    if uploaded > later { continue }
    opens = if step.host.opens_on_upload() {
      uploaded
    } else {
      max(uploaded, day_in(edit rng, step.public))
    }

    made.push(Deposit {
      repository: samples.host_name(step.host),
      version: step.version,
      license: step.license,
      uploaded,
      public: as_recorded(edit rng, opens, later),
    })
  }

  made
}

fn keep_following(take question: Question, seed: u64) {
  var rng = random.new(seed)
  question.paper.option = "O0"
  question.paper.waivers = answer(question).blocked.flat_map(blocked => blocked.waivers)
  for _ in 0..12 {
    advice = answer(question)
    expect advice.blocked == []
    plan = advice.plans[0]
    expect not plan.deposits.any(step => question.paper.deposits.any(made => made.matches(step)))

    question.today =
      days_after(question.today, rng.between(0, if rng.chance(0.5) { 2 } else { 90 }))
    question.paper.deposits = follow(edit rng, plan, question.paper.deposits, question.today)
  }
}

test "authors who follow their plan always have one, and never repeat a deposit" (seed: u64) {
  keep_following(generated.question_on_any_day(seed), seed)
  keep_following(generated.question_with_deposits_on_any_day(seed), seed)
}

test "so do authors whose plans avoid weekends" (seed: u64) {
  keep_following(generated.question_avoiding_weekends(seed), seed)
}

test "so do authors who start before they submit" (seed: u64) {
  keep_following(generated.question_before_submission(seed), seed)
}
