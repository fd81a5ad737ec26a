// Checks on generated questions that the advice never asks for more than it has to. The order of
// waivers is taken from NOTES.md, and kept apart from the code that chooses them.
import ./clashes
import ./copies { OpenCopy, Place, Version }
import ./dates { Timeline, When }
import ./generated { Question, answer }
import ./journals { Model, Permission }
import ./names { Name }
import ./papers { Paper }
import ./policies { Policy, Route }
import ./samples { day }
import ./situations { Situation }
import ./waivers { Addendum, Ban, Concession, Exemption, PolicyBan, Term, Waiver }

fn policy_named(question: Question, name: Name) -> Policy {
  question.catalog.policies.first_where(policy => policy.name == name) else panic("it's declared")
}

// The lower it is, the milder the waiver.
fn rank(question: Question, waiver: Waiver) -> (Bool, Int) {
  is_last_resort = waiver.policy() is some(name) and not policy_named(question, name).grants_waivers
  kind = match waiver {
    :concession(Concession { accepts: :license(_) | :deposit_by(_) | :public_by(_), .. }) => 1
    :concession(_) => 2
    :lifted_ban(_) => 3
    :exemption(_) => 4
    :addendum(_) => 5
  }

  (is_last_resort, kind)
}

// The most generous waivers of each kind, from each issuer and from the journal.
fn every_waiver(question: Question, option: Name) -> List<Waiver> {
  licenses = question.catalog.licenses
  much_later = When.on(day("2099-01-01"))
  terms = licenses.map(license => Term.license(license))
    + Version.all.map(version => Term.version(version))
    + [Place.journal, :any_repository].map(place => Term.place(place))
    + [Term.deposit_by(much_later), :public_by(much_later)]
  bans = licenses.map(license => Ban.license(license)) + Model.all.map(model => Ban.model(model))

  var all = Version.all.map(version => Waiver.addendum(Addendum {
    journal: question.paper.journal,
    option,
    permission: Permission {
      version,
      places: [:any_repository],
      licenses,
      embargo_ends: :at(:submission),
    },
  }))

  for policy in question.catalog.policies {
    all.push(:exemption(Exemption { policy: policy.name }))
    for ban in bans {
      all.push(:lifted_ban(PolicyBan { policy: policy.name, ban }))
    }

    for route in policy.routes {
      for accepts in terms {
        all.push(:concession(Concession { policy: policy.name, route: route.name, accepts }))
      }
    }
  }

  all
}

// If the waiver gives a date that's more than 30 days off, these give the day before, on each of
// its policy's routes.
fn one_day_sooner(question: Question, waiver: Waiver) -> List<Waiver> {
  :concession(asked) = waiver else return []
  accepts: Term = match asked.accepts {
    :deposit_by(when) if days_off(when, question) > 30 =>
      :deposit_by(day_before(when, question.paper.dates))
    :public_by(when) if days_off(when, question) > 30 =>
      :public_by(day_before(when, question.paper.dates))
    else => return []
  }

  policy_named(question, asked.policy).routes.map(route => Waiver.concession(Concession {
    policy: asked.policy,
    route: route.name,
    accepts,
  }))
}

fn days_off(when: When, question: Question) -> Int {
  when.date(question.paper.dates).day_number() - question.today.day_number()
}

fn day_before(when: When, dates: Timeline) -> When {
  :on(when.date(dates).plus_days(-1) else panic("generated dates are in 2027"))
}

fn unblock(granted: [Waiver], question: Question, option: Name) -> Bool {
  paper = Paper { ..question.paper, option, waivers: granted }
  answer(Question { ..question, paper }).blocked.is_empty()
}

fn try_milder_waivers(question: Question) {
  for blocked in answer(question).blocked {
    all = every_waiver(question, blocked.option)
    for at, waiver in blocked.waivers {
      others = blocked.waivers[..at] + blocked.waivers[at + 1..]
      milder = all.filter(other => rank(question, other) < rank(question, waiver))
      expect not unblock(others + milder, question, blocked.option)
      expect not unblock(others + one_day_sooner(question, waiver), question, blocked.option)
    }
  }
}

test "no waiver could give way to milder ones, or to an earlier date" (seed: u64) {
  try_milder_waivers(generated.question(seed))
}

test "waivers are reconsidered once a later one frees a license or opens a copy" {
  try_milder_waivers(generated.question(each(128, 12193496799399267999, 1807628087749915772)))
}

test "no waiver could be milder when deadlines are just missed or close" (seed: u64) {
  try_milder_waivers(generated.question_on_any_day(seed))
}

test "no waiver could be milder when some deposits are already made" (seed: u64) {
  try_milder_waivers(generated.question_with_deposits_on_any_day(seed))
}

test "no waiver could be milder before the paper is submitted" (seed: u64) {
  try_milder_waivers(generated.question_before_submission(seed))
}

test "waivers are reconsidered once the 30 days let a policy take a later copy" {
  try_milder_waivers(generated.question_on_any_day(each(1038, 1646, 7028, 8156)))
}

// How far the copy is from each of the route's conditions, apart from its version and place.
fn shortfalls(a_copy: OpenCopy, route: Route, situation: Situation) -> List<Int> {
  wrong_license = route.licenses is some(licenses) and not licenses.has(a_copy.license)
  bans = situation.policies.count(policy => policy.banned_licenses.has(a_copy.license))
  var found: List<Int> = [Int(wrong_license), bans]
  for (first, deadline) in [
    (a_copy.deposit.from, route.deposit_by),
    (a_copy.public.from, route.public_by),
  ] {
    due = deadline?.date(situation.dates) else first
    found.push(max(0, first.day_number() - due.day_number()))
  }

  found
}

test "no copy comes nearer to a route in every way than the one that's shown" (seed: u64) {
  question = generated.question(seed)
  situation = Situation(question.catalog, question.paper, question.today)
  for option in question.catalog.journals[0].options {
    for clash in clashes.explain(situation, option) {
      :near_miss(miss) = clash else continue
      route = policy_named(question, miss.policy).routes
          .first_where(each => each.name == miss.route)
        else panic("it's declared")
      shown = shortfalls(miss.closest, route, situation)
      for a_copy in clashes.possible_copies(situation, option) {
        if not (route.versions.has(a_copy.version) and a_copy.host.is_among(route.places)) {
          continue
        }

        other = shortfalls(a_copy, route, situation)
        expect other == shown or any at, amount in other { amount > shown[at] }
      }
    }
  }
}
