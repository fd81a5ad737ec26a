// Says which catalogs and papers fit together. Only claims use these definitions, and they're kept
// apart from the checks in catalogs.stet and records.stet so that one slip can't change both.
import time { Date }
import ./catalogs { Catalog }
import ./copies { Place }
import ./dates { Timeline }
import ./journals { Journal, Option, Permission }
import ./names { Name }
import ./papers { Paper }
import ./policies { Policy }
import ./records { Deposit }
import ./repositories { Repository }
import ./waivers { Term, Waiver }

pub spec fn is_answerable(catalog: Catalog, paper: Paper, today: Date) -> Bool {
  is_valid_catalog(catalog)
    and is_valid_paper(paper, catalog)
    and has_valid_deposits(paper, catalog, today)
    and (today <= paper.dates.published or paper.option is not none)
}

pub spec fn is_valid_catalog(catalog: Catalog) -> Bool {
  are_distinct(catalog.repositories.map(repository => repository.name))
    and are_distinct(catalog.policies.map(policy => policy.name))
    and are_distinct(catalog.journals.map(journal => journal.name))
    and (every repository in catalog.repositories { is_valid_repository(repository, catalog) })
    and (every policy in catalog.policies { is_valid_policy(policy, catalog) })
    and every journal in catalog.journals { is_valid_journal(journal, catalog) }
}

pub spec fn is_valid_paper(paper: Paper, catalog: Catalog) -> Bool {
  journal = catalog.journals.first_where(each => each.name == paper.journal) else return false
  options = journal.options.map(option => option.name)

  (every grant in paper.grants { catalog.funders.has(grant.funder) })
    and (if paper.option is some(chosen) { options.has(chosen) })
    and (every waiver in paper.waivers { is_valid_waiver(waiver, paper.journal, options, catalog) })
    and every author in paper.authors {
      every affiliation in author.affiliations { catalog.universities.has(affiliation.university) }
    }
}

pub spec fn has_valid_deposits(paper: Paper, catalog: Catalog, today: Date) -> Bool {
  every later, deposit in paper.deposits {
    is_valid_deposit(deposit, catalog, paper.dates, today) and every earlier in 0..later {
      other = paper.deposits[earlier]
      other.repository != deposit.repository
        or other.version != deposit.version
        or other.license != deposit.license
    }
  }
}

pub spec fn is_valid_deposit(
  deposit: Deposit,
  catalog: Catalog,
  dates: Timeline,
  today: Date,
) -> Bool {
  repository =
    catalog.repositories.first_where(each => each.name == deposit.repository) else return false

  catalog.licenses.has(deposit.license)
    and deposit.uploaded <= today
    and (if deposit.public is some(opens) { deposit.uploaded <= opens })
    and (if deposit.version == :accepted { dates.accepted <= deposit.uploaded })
    and (if deposit.version == :published { dates.published <= deposit.uploaded })
    and (repository.holds_embargoed or deposit.public == deposit.uploaded)
}

pub spec fn are_distinct(given: [Name]) -> Bool {
  every later in 0..given.size {
    every earlier in 0..later { given[earlier] != given[later] }
  }
}

pub spec fn is_valid_repository(repository: Repository, catalog: Catalog) -> Bool {
  (if repository.licenses is some(licenses) { are_valid_licenses(licenses, catalog) })
    and if repository.university is some(name) { catalog.universities.has(name) }
}

pub spec fn is_valid_policy(policy: Policy, catalog: Catalog) -> Bool {
  has_known_issuer = match policy.issuer {
    :funder(funder) => catalog.funders.has(funder.name)
    :university(university) => catalog.universities.has(university.name)
  }

  has_known_issuer
    and are_valid_licenses(policy.banned_licenses, catalog)
    and are_distinct(policy.routes.map(route => route.name))
    and every route in policy.routes {
      (every place in route.places { is_valid_place(place, catalog) })
        and if route.licenses is some(licenses) { are_valid_licenses(licenses, catalog) }
    }
}

pub spec fn is_valid_journal(journal: Journal, catalog: Catalog) -> Bool {
  are_distinct(journal.options.map(option => option.name))
    and every option in journal.options { is_valid_option(option, catalog) }
}

pub spec fn is_valid_option(option: Option, catalog: Catalog) -> Bool {
  (if option.open_access is some(access) { catalog.licenses.has(access.license) })
    and (every permission in option.permissions { is_valid_permission(permission, catalog) })
    and every agreement in option.agreements { catalog.universities.has(agreement.university) }
}

pub spec fn is_valid_permission(permission: Permission, catalog: Catalog) -> Bool {
  (every place in permission.places { is_valid_place(place, catalog) })
    and are_valid_licenses(permission.licenses, catalog)
    and if permission.funder is some(name) { catalog.funders.has(name) }
}

// `journal` is the paper's journal, and `options` are the names of its options.
pub spec fn is_valid_waiver(
  waiver: Waiver,
  journal: Name,
  options: [Name],
  catalog: Catalog,
) -> Bool {
  match waiver {
    :concession(concession) => has_route(catalog, concession.policy, concession.route)
      and is_valid_term(concession.accepts, catalog)
    :lifted_ban(lifted) => has_policy(catalog, lifted.policy)
      and if lifted.ban is :license(license) { catalog.licenses.has(license) }
    :exemption(exemption) => has_policy(catalog, exemption.policy)
    :addendum(addendum) => addendum.journal == journal
      and options.has(addendum.option)
      and is_valid_permission(addendum.permission, catalog)
  }
}

pub spec fn has_policy(catalog: Catalog, name: Name) -> Bool {
  any policy in catalog.policies { policy.name == name }
}

pub spec fn has_route(catalog: Catalog, policy: Name, name: Name) -> Bool {
  catalog.policies.first_where(each => each.name == policy) is some(named)
    and any route in named.routes { route.name == name }
}

spec fn is_valid_term(term: Term, catalog: Catalog) -> Bool {
  match term {
    :place(place) => is_valid_place(place, catalog)
    :license(license) => catalog.licenses.has(license)
    :version(_) | :deposit_by(_) | :public_by(_) => true
  }
}

pub spec fn are_valid_licenses(licenses: [Name], catalog: Catalog) -> Bool {
  every license in licenses { catalog.licenses.has(license) }
}

pub spec fn is_valid_place(place: Place, catalog: Catalog) -> Bool {
  if place is :repository(name) {
    any repository in catalog.repositories { repository.name == name }
  }
}
