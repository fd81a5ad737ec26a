// Decides whether a paper is under a policy.
import ./dates { Event, Period }
import ./names { Name }
import ./papers { Author, Grant, Paper, Role }

pub type Roles = List<Role> where it.size > 0, "can't be empty"

// Whose policy it is, and which of their grants or people it binds.
pub type Issuer = funder(Funder) | university(University)

pub data Funder { name: Name, grants_awarded: Period = Period {} }

// With no `roles`, the policy binds everyone at the university.
pub data University { name: Name, roles: Roles? = none, corresponding_only: Bool = false }

// A policy only covers a paper whose dates all fall in these periods.
pub data PaperDates {
  submitted: Period = Period {},
  accepted: Period = Period {},
  published: Period = Period {},
}

pub fn Issuer.organization(self) -> Name {
  match self {
    :funder(funder) => funder.name
    :university(university) => university.name
  }
}

pub spec fn is_in_scope(paper: Paper, issuer: Issuer, periods: PaperDates) -> Bool {
  is_in_force = periods.submitted.includes(paper.dates.submitted)
    and periods.accepted.includes(paper.dates.accepted)
    and periods.published.includes(paper.dates.published)

  is_in_force and match issuer {
    :funder(funder) => any grant in paper.grants {
      grant.funder == funder.name and funder.grants_awarded.includes(grant.awarded)
    }
    :university(university) => any author in paper.authors {
      (author.corresponding or not university.corresponding_only)
        and any affiliation in author.affiliations {
          affiliation.university == university.name
            and if university.roles is some(roles) { roles.has(affiliation.role) }
        }
    }
  }
}

// What brings a paper under a policy.
pub type Trigger = grant(number: Name) | author(name: Name)

// Lists the grants or authors that bring the paper under a policy. It's empty if the policy doesn't
// apply.
pub fn triggers(paper: Paper, issuer: Issuer, periods: PaperDates) -> List<Trigger> {
  claim result.is_empty() == not is_in_scope(paper, issuer, periods)

  if not periods.cover(paper) { return [] }
  match issuer {
    :funder(funder) =>
      paper.grants.filter(grant => funder.binds(grant)).map(grant => Trigger.grant(grant.number))
    :university(university) => paper.authors
      .filter(author => university.binds(author))
      .map(author => Trigger.author(author.name))
  }
}

fn PaperDates.cover(self, paper: Paper) -> Bool {
  @submitted.includes(paper.dates.submitted)
    and @accepted.includes(paper.dates.accepted)
    and @published.includes(paper.dates.published)
}

fn Funder.binds(self, grant: Grant) -> Bool {
  grant.funder == @name and @grants_awarded.includes(grant.awarded)
}

fn University.binds(self, author: Author) -> Bool {
  if @corresponding_only and not author.corresponding { return false }
  author.affiliations.any(
    affiliation => affiliation.university == @name and @binds_role(affiliation.role)
  )
}

fn University.binds_role(self, role: Role) -> Bool {
  if @roles is some(roles) { roles.has(role) } else { true }
}
