// All that's known of one paper, apart from the journal's terms.
import time { Date }
import ./catalogs { Catalog }
import ./copies { OpenCopy }
import ./dates { Timeline }
import ./easing
import ./names { Name }
import ./papers { Paper }
import ./policies { Policy }
import ./promises
import ./records { Records }
import ./repositories { Repository }
import ./scopes
import ./validity
import ./waivers { Waiver }

pub data Situation {
  journal: Name,
  dates: Timeline,
  today: Date,
  funders: List<Name>,
  licenses: List<Name>,
  policies: List<Policy>,          // Only those that apply, as eased by any waivers.
  repositories: List<Repository>,  // Only those that are open to the authors.
  recorded: Records = [],
}

pub fn Situation.new(catalog: Catalog, paper: Paper, today: Date) -> Situation {
  proved require validity.has_valid_deposits(paper, catalog, today)
  claim result.journal == paper.journal and result.dates == paper.dates and result.today == today
  claim result.funders == paper.grants.map(grant => grant.funder)
  claim result.licenses == catalog.licenses
  claim records.are_all_of(result.recorded, paper.deposits, catalog)
  claim result.repositories
    == catalog.repositories.filter(repository => repository.is_open_to(paper))

  // It has every policy that the paper is under, and no other, as the paper's waivers leave them.
  claim are_eased_from(
    result.policies,
    in_scope(catalog.policies, paper),
    paper.waivers,
    paper.dates,
  )

  var applicable = List<Policy>()
  for policy in catalog.policies {
    if not policy.triggers(paper).is_empty() {
      applicable.push(waivers.ease(policy, paper.waivers, paper.dates))
    }
  }

  Situation {
    journal: paper.journal,
    dates: paper.dates,
    today,
    funders: paper.grants.map(grant => grant.funder),
    licenses: catalog.licenses,
    policies: applicable,
    repositories: catalog.repositories.filter(repository => repository.is_open_to(paper)),
    recorded: records.of(paper, catalog),
  }
}

pub fn Situation.has_recorded(self, a_copy: OpenCopy) -> Bool {
  claim result == promises.is_recorded(self, a_copy)

  // No two of a catalog's repositories share a name, but the claim is about any host at all.
  @recorded.any(
    record => record.deposit.matches(a_copy)
      and a_copy.host is :repository(archive)
      and archive == record.archive
  )
}

pub fn Situation.bans(self, license: Name) -> Bool {
  claim result == promises.is_banned(license, self)

  @policies.any(policy => policy.banned_licenses.has(license))
}

pub spec fn in_scope(policies: [Policy], paper: Paper) -> [Policy] {
  policies.filter(policy => scopes.is_in_scope(paper, policy.issuer, policy.papers))
}

// The situation as it would be if these waivers were granted too.
pub fn Situation.eased_by(self, granted: [Waiver]) -> Situation {
  // The first claim follows from the second, but it's the form that the search for waivers needs.
  // granting.stet needs the second, to show that two plans are the very same.
  claim easing.has_eased_policies(result, self, granted)
  claim are_eased_from(result.policies, @policies, granted, @dates)

  Situation { ..self, policies: @policies.map(policy => waivers.ease(policy, granted, @dates)) }
}

// Each policy is just what `ease` returns for the one in the same position. A proof can only use
// `ease`'s own claims about a call that's known to return, so this says that too.
pub spec fn are_eased_from(
  eased: [Policy],
  policies: [Policy],
  granted: [Waiver],
  dates: Timeline,
) -> Bool {
  eased.size == policies.size and every at, policy in policies {
    waivers.ease(policy, granted, dates) returns _
      and eased[at] == waivers.ease(policy, granted, dates)
  }
}
