// What the librarian supplies, and the checks that its names fit together.
//
// Every name has to be declared, because a misspelled funder or university would otherwise match
// no policy, and a plan that ignores its policy would be called compliant.
import json { Json }
import ./copies { Place }
import ./journals { Journal, Option, Permission }
import ./names { Name, Names }
import ./papers { Paper }
import ./policies { Policy }
import ./repositories { Repository }
import ./validity
import ./waivers { Waiver }

pub data Catalog {
  licenses: List<Name>,
  funders: List<Name>,
  universities: List<Name>,
  repositories: List<Repository>,
  policies: List<Policy>,
  journals: List<Journal>,
  avoid_weekends: Bool = false,  // Whether plans bring weekend deadlines forward to Friday.
}

pub Catalog is Json

pub table Noun | declared_in: Str {
  license      | "the catalog"
  funder       | "the catalog"
  university   | "the catalog"
  repository   | "the catalog"
  policy       | "the catalog"
  route        | "its policy"
  journal      | "the catalog"
  option       | "the paper's journal"
}

// `owner` says where the name was found, as in `policy "Wellcome"`.
pub type NameError =
  | unknown(noun: Noun, name: Name, owner: Text)
  | repeated(noun: Noun, name: Name, owner: Text)
  | other_journal(name: Name, expected: Name, owner: Text)

pub NameError is Shown {
  fn text(self) -> Text {
    match self {
      :unknown(noun, name, owner) =>
        "{owner} names the {noun.name} \"{name}\", which isn't in {noun.declared_in}"
      :repeated(noun, name, owner) => "{owner} has more than one {noun.name} named \"{name}\""
      :other_journal(name, expected, owner) =>
        "{owner} is an addendum from \"{name}\", but the paper's journal is \"{expected}\""
    }
  }
}

// Fails if a name in the catalog refers to nothing, or to two things.
internal fn Catalog.check(self) {
  claim succeeds == validity.is_valid_catalog(self)

  check_distinct(:repository, @repositories.map(repository => repository.name), "the catalog")
  check_distinct(:policy, @policies.map(policy => policy.name), "the catalog")
  check_distinct(:journal, @journals.map(journal => journal.name), "the catalog")

  for repository in @repositories { @check_repository(repository) }
  for policy in @policies { @check_policy(policy) }
  for journal in @journals {
    owner = "journal \"{journal.name}\""
    check_distinct(:option, journal.options.map(option => option.name), owner)
    for option in journal.options { @check_option(option, owner) }
  }
}

// Fails if the paper names anything that the catalog doesn't have, or has another journal's
// addendum.
internal fn Catalog.check_paper(self, paper: Paper) {
  claim succeeds == validity.is_valid_paper(paper, self)

  for grant in paper.grants {
    check_known(:funder, grant.funder, @funders, "grant \"{grant.number}\"")
  }

  for author in paper.authors {
    for affiliation in author.affiliations {
      check_known(:university, affiliation.university, @universities, "author \"{author.name}\"")
    }
  }

  journal = @journal_of(paper)
  options = journal.options.map(option => option.name)
  if paper.option is some(name) { check_known(:option, name, options, "the paper") }
  for at, waiver in paper.waivers {
    @check_waiver(waiver, paper.journal, options, "waiver {at + 1}")
  }
}

internal fn Catalog.journal_of(self, paper: Paper) -> read Journal {
  claim if succeeds { @journals.has(result) and result.name == paper.journal }

  @journals.first_where(journal => journal.name == paper.journal)
    else fail NameError.unknown(:journal, paper.journal, "the paper")
}

fn Catalog.check_repository(self, repository: Repository) {
  claim succeeds == validity.is_valid_repository(repository, self)

  owner = "repository \"{repository.name}\""
  if repository.licenses is some(licenses) { @check_licenses(licenses, owner) }
  if repository.university is some(name) { check_known(:university, name, @universities, owner) }
}

fn Catalog.check_policy(self, policy: Policy) {
  claim succeeds == validity.is_valid_policy(policy, self)

  owner = "policy \"{policy.name}\""
  match policy.issuer {
    :funder(funder) => check_known(:funder, funder.name, @funders, owner)
    :university(university) => check_known(:university, university.name, @universities, owner)
  }

  @check_licenses(policy.banned_licenses, owner)
  check_distinct(:route, policy.routes.map(route => route.name), owner)
  for route in policy.routes {
    @check_places(route.places, owner)
    if route.licenses is some(licenses) { @check_licenses(licenses, owner) }
  }
}

fn Catalog.check_option(self, option: Option, owner: Str) {
  claim succeeds == validity.is_valid_option(option, self)

  if option.open_access is some(access) { @check_licenses([access.license], owner) }
  for permission in option.permissions { @check_permission(permission, owner) }
  for agreement in option.agreements {
    check_known(:university, agreement.university, @universities, owner)
  }
}

fn Catalog.check_permission(self, permission: Permission, owner: Str) {
  claim succeeds == validity.is_valid_permission(permission, self)

  @check_places(permission.places, owner)
  @check_licenses(permission.licenses, owner)
  if permission.funder is some(name) { check_known(:funder, name, @funders, owner) }
}

fn Catalog.check_waiver(self, waiver: Waiver, journal: Name, options: [Name], owner: Str) {
  claim succeeds == validity.is_valid_waiver(waiver, journal, options, self)

  match waiver {
    :concession(concession) => {
      policy = @policy_named(concession.policy, owner)
      check_known(:route, concession.route, policy.routes.map(route => route.name), owner)
      match concession.accepts {
        :place(place) => @check_places([place], owner)
        :license(license) => @check_licenses([license], owner)
        :version(_) | :deposit_by(_) | :public_by(_) => {}
      }
    }
    :lifted_ban(lifted) => {
      _ = @policy_named(lifted.policy, owner)
      if lifted.ban is :license(license) { @check_licenses([license], owner) }
    }
    :exemption(exemption) => _ = @policy_named(exemption.policy, owner)
    :addendum(addendum) => {
      if addendum.journal != journal {
        fail NameError.other_journal(addendum.journal, journal, owner)
      }

      check_known(:option, addendum.option, options, owner)
      @check_permission(addendum.permission, owner)
    }
  }
}

fn Catalog.policy_named(self, name: Name, owner: Str) -> read Policy {
  @policies.first_where(policy => policy.name == name)
    else fail NameError.unknown(:policy, name, owner)
}

fn Catalog.check_licenses(self, licenses: [Name], owner: Str) {
  claim succeeds == validity.are_valid_licenses(licenses, self)

  for license in licenses { check_known(:license, license, @licenses, owner) }
}

fn Catalog.check_places(self, places: [Place], owner: Str) {
  claim succeeds == every place in places { validity.is_valid_place(place, self) }

  for place in places {
    if place is :repository(name) and not @repositories.any(repository => repository.name == name) {
      fail NameError.unknown(:repository, name, owner)
    }
  }
}

fn check_known(noun: Noun, name: Name, known: [Name], owner: Str) {
  if not known.has(name) { fail NameError.unknown(noun, name, owner) }
}

fn check_distinct(noun: Noun, given: [Name], owner: Str) {
  claim succeeds == validity.are_distinct(given)

  var seen = Set<Text>()
  for name in given {
    if not seen.add(name) { fail NameError.repeated(noun, name, owner) }
  }
}
