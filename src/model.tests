// A slow, plain model of compliance for generated questions. It counts in months of 2027, and calls
// none of the library's functions.
import time { Date }
import ./copies { Place, Version, Window }
import ./dates { When }
import ./generated { Question }
import ./journals { Option }
import ./names { Name }
import ./policies { Policy }
import ./records { Deposit }
import ./repositories { Repository }

// No embargo or deadline in a generated question is as late as this.
pub const last_month = 9

// A copy that's uploaded in one month and opened in another. With no repository, it's the
// journal's.
pub data Act {
  repository: Repository?,
  version: Version,
  license: Name,
  uploaded: Int,
  opened: Int,
}

pub fn applicable(question: Question) -> List<Policy> {
  question.catalog.policies.filter(policy => match policy.issuer {
    :funder(funder) => question.paper.grants.any(grant => grant.funder == funder.name)
    :university(university) => question.paper.authors
      .filter(author => author.corresponding or not university.corresponding_only)
      .flat_map(author => author.affiliations)
      .filter(post => post.university == university.name)
      .any(post => university.roles?.has(post.role) else true)
  })
}

pub fn complies(question: Question, option: Option, acts: [Act]) -> Bool {
  var open = copy acts
  if option.open_access is some(access) {
    uploaded = question.paper.dates.published.month
    opened = max(Int(uploaded), month(question, access.from))
    open.push(Act {
      repository: none,
      version: :published,
      license: access.license,
      uploaded,
      opened,
    })
  }

  for made in question.paper.deposits.filter(each => is_open(question, each)) {
    open.push(open_act(question, option, made) else return false)
  }

  acts.all(act => is_legal(question, option, act))
    and applicable(question).all(
      policy => not policy.banned_models.has(option.model)
        and not open.any(act => policy.banned_licenses.has(act.license))
        and (policy.routes.is_empty() or open.any(act => pleases(question, policy, act)))
    )
}

// An extra deposit can only hurt by its license, so this makes every legal one that nobody bans.
pub fn is_possible(question: Question, option: Option) -> Bool {
  banned = applicable(question).flat_map(policy => policy.banned_licenses)
  var acts = List<Act>()
  for repository in question.catalog.repositories {
    for version in Version.all {
      for license in question.catalog.licenses.filter(name => not banned.has(name)) {
        for uploaded in 1..=last_month {
          for opened in uploaded..=last_month {
            acts.push(Act { repository, version, license, uploaded, opened })
          }
        }
      }
    }
  }

  complies(question, option, acts.filter(act => is_legal(question, option, act)))
}

pub fn is_open(question: Question, made: Deposit) -> Bool {
  made.public is some(day) and day <= question.today
}

pub fn recorded_act(question: Question, made: Deposit, opened: Int) -> Act {
  Act {
    repository: question.catalog.repositories.first_where(each => each.name == made.repository),
    version: made.version,
    license: made.license,
    uploaded: made.uploaded.month,
    opened,
  }
}

// What an open copy counts as, or none if the journal doesn't permit it.
fn open_act(question: Question, option: Option, made: Deposit) -> Act? {
  for embargo_ends in 1..=max(question.today, question.paper.dates.submitted).month {
    if is_permitted(question, option, recorded_act(question, made, embargo_ends)) {
      return recorded_act(question, made, max(embargo_ends, Int(try made.public?.month)))
    }
  }

  none
}

// Whether a closed copy could be opened in that month, as far as the journal and the bans go.
pub fn can_open(question: Question, option: Option, made: Deposit, opened: Int) -> Bool {
  is_legal(question, option, recorded_act(question, made, opened))
    and not applicable(question).any(policy => policy.banned_licenses.has(made.license))
}

// All that can still be done with a recorded copy is to open it, if it's closed.
fn is_legal(question: Question, option: Option, act: Act) -> Bool {
  repository = act.repository else return false
  paper = question.paper
  for made in paper.deposits {
    if (made.repository, made.version, made.license)
        == (repository.name, act.version, act.license) {
      return not is_open(question, made)
        and act.uploaded == made.uploaded.month
        and act.opened >= question.today.month
        and is_permitted(question, option, act)
    }
  }

  written = [question.today, paper.dates.accepted, paper.dates.published][Int(act.version)]
  posts = paper.authors.flat_map(author => author.affiliations)

  max(question.today, written).month <= act.uploaded <= act.opened
    and (repository.holds_embargoed or act.uploaded == act.opened)
    and repository.versions.has(act.version)
    and (repository.licenses?.has(act.license) else true)
    and (repository.university is none
      or posts.any(post => post.university == repository.university))
    and is_permitted(question, option, act)
}

fn is_permitted(question: Question, option: Option, act: Act) -> Bool {
  option.permissions.any(
    permission => permission.version == act.version
      and permission.licenses.has(act.license)
      and permission.places.any(place => is_in(place, act))
      and month(question, permission.embargo_ends) <= act.opened
      and (permission.funder is none
        or question.paper.grants.any(grant => grant.funder == permission.funder))
  )
}

fn pleases(question: Question, policy: Policy, act: Act) -> Bool {
  policy.routes.any(
    route => route.places.any(place => is_in(place, act))
      and route.versions.has(act.version)
      and (route.licenses?.has(act.license) else true)
      and not (route.deposit_by is some(upload_by) and act.uploaded > month(question, upload_by))
      and not (route.public_by is some(open_by) and act.opened > month(question, open_by))
  )
}

fn is_in(place: Place, act: Act) -> Bool {
  match place {
    :journal => act.repository is none
    :any_repository => act.repository is not none
    :kind(kind) => act.repository?.kind == kind
    :repository(name) => act.repository?.name == name
  }
}

fn month(question: Question, when: When) -> Int {
  if when is :on(date) { return date.month }
  :months_after(count, event) = when else panic("generated questions count in months")
  given = question.paper.dates
  [given.submitted, given.accepted, given.published][Int(event)].month + count
}

// The window that a plan gives when it avoids weekends. This part of the model counts in days.
pub fn off_weekend(real: Window) -> Window {
  deadline = real.by else return real
  last_weekday = real.from.through(deadline).last_where(date => not is_weekend(date))
  Window { from: real.from, by: last_weekday else deadline }
}

pub fn is_weekend(date: Date) -> Bool {
  saturday = Date { year: 2027, month: 1, day: 2 }
  (date.day_number() - saturday.day_number()).floor_mod(7) < 2
}
