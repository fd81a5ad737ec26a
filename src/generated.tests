// Makes small random catalogs and papers, whose names often overlap. Unless a function says
// otherwise, its dates are each the first of a month in 2027, so that a model can try them all.
import random { Rng }
import time { Date }
import ./answers { Advice }
import ./catalogs { Catalog }
import ./copies { Place, RepositoryKind, Version }
import ./dates { Event, Timeline, When }
import ./finder
import ./journals { Model, OpenAccess, Option, Permission }
import ./names { Name }
import ./papers { Paper, Role }
import ./policies { Policy, Route }
import ./records { Deposit }
import ./repositories { Repository }
import ./samples
import ./scopes { Funder, Issuer, University }

pub data Question { catalog: Catalog, paper: Paper, today: Date }

pub fn answer(asked: Question) -> Advice { finder.find(asked.catalog, asked.paper, asked.today) }

// A paper that's published by then has to name its option, so it's given the journal's first.
fn ask_on(edit asked: Question, today: Date) {
  asked.today = today
  if today > asked.paper.dates.published { asked.paper.option = "O0" }
}

const licenses: List<Name> = ["CC-BY", "CC-BY-NC"]
const funders: List<Name> = ["Trust", "Council"]
const universities: List<Name> = ["North", "South", "West"]
const repository_names: List<Name> = ["R1", "R2", "R3"]

const places: List<Place> = [
  :any_repository,
  :kind(:institutional),
  :kind(:subject),
  :repository("R1"),
  :repository("R2"),
]

pub fn question(seed: u64) -> Question {
  var rng = random.new(seed)
  policies = List.filled_by(rng.between(1, 10), at => policy(edit rng, "P{at}"))
  options = List.filled_by(2, at => option(edit rng, "O{at}"))
  repositories = repository_names.map(name => repository(edit rng, name))

  accepted = rng.between(1, 3)
  dates = Timeline {
    submitted: first_of(1),
    accepted: first_of(accepted),
    published: first_of(accepted + rng.below(3)),
  }

  var asked = Question {
    catalog: Catalog { ..samples.catalog(policies, options), repositories },
    paper: Paper { ..samples.paper(), dates },
    today: dates.submitted,
  }

  ask_on(edit asked, first_of(rng.between(1, 4)))
  asked
}

// A question that's asked on any day up to July, so that deadlines are often just missed or close.
// The model can't answer these.
pub fn question_on_any_day(seed: u64) -> Question {
  var asked = question(seed)
  ask_on(edit asked, first_of(1).plus_days(Int(seed % 200)) else panic("that's in 2027"))
  asked
}

// A question that's asked in any month up to July, about a paper that has made some deposits. They
// take no account of what the journal allows or the repository takes.
pub fn question_with_deposits(seed: u64) -> Question {
  var asked = question(seed), rng = random.new(~seed)
  ask_on(edit asked, first_of(rng.between(1, 7)))
  if rng.chance(0.3) {
    asked.paper.dates = Timeline { ..asked.paper.dates, submitted: asked.paper.dates.accepted }
  }

  for _ in 0..rng.between(1, 5) {
    made = deposit(edit rng, asked) else continue
    is_repeat = asked.paper.deposits.any(
      other => (other.repository, other.version, other.license)
        == (made.repository, made.version, made.license)
    )

    if not is_repeat { asked.paper.deposits.push(made) }
  }

  asked
}

// The same, on any day of that month. The model can't answer these.
pub fn question_with_deposits_on_any_day(seed: u64) -> Question {
  var asked = question_with_deposits(seed)
  today = asked.today.with_day(1 + Int(seed % 28))
  ask_on(edit asked, today)
  asked
}

// A question with or without deposits, whose catalog avoids weekends. All of its dates are moved to
// one day of their months, so that deadlines fall on every day of the week.
pub fn question_avoiding_weekends(seed: u64) -> Question {
  var asked = if seed % 3 == 0 { question(seed) } else { question_with_deposits(seed) }
  day = 1 + Int(seed % 28)
  asked.catalog.avoid_weekends = true
  asked.today = asked.today.with_day(day)
  asked.paper.dates = Timeline {
    submitted: asked.paper.dates.submitted.with_day(day),
    accepted: asked.paper.dates.accepted.with_day(day),
    published: asked.paper.dates.published.with_day(day),
  }

  for edit made in asked.paper.deposits {
    made.uploaded = made.uploaded.with_day(day)
    made.public = made.public?.with_day(day)
  }

  asked
}

// A question that's asked before submission, whose embargoes and deadlines are often before it too.
pub fn question_before_submission(seed: u64) -> Question {
  var asked = question(seed), rng = random.new(~seed)
  asked.today = first_of(rng.between(1, 3))
  asked.paper.option = none
  asked.paper.dates = Timeline {
    submitted: first_of(4),
    accepted: first_of(rng.between(4, 5)),
    published: first_of(5),
  }

  for edit offered in asked.catalog.journals[0].options {
    for edit given in offered.permissions {
      if rng.chance(0.5) { given.embargo_ends = by_submission(edit rng) }
    }
  }

  for edit asking in asked.catalog.policies {
    for edit wanted in asking.routes {
      if rng.chance(0.3) { wanted.deposit_by = by_submission(edit rng) }
      if rng.chance(0.2) { wanted.public_by = by_submission(edit rng) }
    }
  }

  asked
}

fn by_submission(edit rng: Rng) -> When { :on(first_of(rng.between(1, 4))) }

// It's none if the version that's drawn doesn't exist yet.
fn deposit(edit rng: Rng, asked: Question) -> Deposit? {
  host = one_of(edit rng, asked.catalog.repositories)
  version = one_of(edit rng, Version.all)
  written = version.first_upload(first_of(1), asked.paper.dates)
  if written > asked.today { return none }

  uploaded = first_of(rng.between(written.month, asked.today.month))
  var public: Date? = uploaded
  if host.holds_embargoed {
    public = if rng.chance(0.3) { none } else { first_of(rng.between(uploaded.month, 9)) }
  }

  Deposit { repository: host.name, version, license: one_of(edit rng, licenses), uploaded, public }
}

fn first_of(month: Int) -> Date { Date.of(2027, month, 1) else panic("that's a month") }

fn one_of<T: Copy>(edit rng: Rng, items: [T]) -> T { items[rng.below(items.size)] }

fn some_of<T: Copy>(edit rng: Rng, items: [T]) -> List<T> { rng.sample(items, rng.between(1, 2)) }

fn when(edit rng: Rng) -> When { :months_after(rng.below(4), one_of(edit rng, Event.all)) }

fn repository(edit rng: Rng, name: Name) -> Repository {
  Repository {
    name,
    kind: one_of(edit rng, [RepositoryKind.institutional, :subject]),
    versions: if rng.chance(0.3) { some_of(edit rng, Version.all) } else { copy Version.all[..] },
    licenses: if rng.chance(0.2) { some_of(edit rng, licenses) } else { none },
    university: if rng.chance(0.3) { one_of(edit rng, universities) } else { none },
    holds_embargoed: rng.chance(0.7),
  }
}

fn issuer(edit rng: Rng) -> Issuer {
  if rng.chance(0.6) { return :funder(Funder { name: one_of(edit rng, funders) }) }
  :university(University {
    name: one_of(edit rng, universities),
    roles: if rng.chance(0.3) { some_of(edit rng, Role.all) } else { none },
    corresponding_only: rng.chance(0.3),
  })
}

fn policy(edit rng: Rng, name: Name) -> Policy {
  Policy {
    name,
    issuer: issuer(edit rng),
    routes: List.filled_by(rng.below(4), at => route(edit rng, "W{at}")),
    banned_licenses: if rng.chance(0.1) { some_of(edit rng, licenses) } else { [] },
    banned_models: if rng.chance(0.1) { some_of(edit rng, Model.all) } else { [] },
    grants_waivers: rng.chance(0.5),
  }
}

fn route(edit rng: Rng, name: Name) -> Route {
  Route {
    name,
    places: some_of(edit rng, places + [Place.journal]),
    versions: some_of(edit rng, Version.all),
    licenses: if rng.chance(0.5) { some_of(edit rng, licenses) } else { none },
    deposit_by: if rng.chance(0.4) { when(edit rng) } else { none },
    public_by: if rng.chance(0.6) { when(edit rng) } else { none },
  }
}

fn option(edit rng: Rng, name: Name) -> Option {
  model = one_of(edit rng, [Model.subscription, :subscription, :subscription, :hybrid, :open])
  Option {
    name,
    model,
    fee: if rng.chance(0.5) { 3000 } else { 0 },
    open_access: if model != :subscription or rng.chance(0.2) {
      OpenAccess { license: one_of(edit rng, licenses), from: when(edit rng) }
    } else {
      none
    },
    permissions: List.filled_by(one_of(edit rng, [0, 2, 5, 10, 20]), _ => permission(edit rng)),
  }
}

fn permission(edit rng: Rng) -> Permission {
  Permission {
    version: one_of(edit rng, Version.all),
    places: some_of(edit rng, places),
    licenses: some_of(edit rng, licenses),
    embargo_ends: when(edit rng),
    funder: if rng.chance(0.2) { one_of(edit rng, funders) } else { none },
  }
}
