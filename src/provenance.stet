// Proves that a plan never relies on another journal's permission.
import time { Date }
import ./catalogs { Catalog }
import ./easing
import ./finder
import ./journals { Option, Permission }
import ./papers { Paper }
import ./plans { Plan }
import ./situations { Situation }
import ./verdicts

// Each deposit in a plan is allowed by a permission that the paper's own journal gave.
pub proof fn no_other_journal_is_relied_on(
  catalog: Catalog,
  paper: Paper,
  today: Date,
  plan: Plan,
) {
  require finder.find(catalog, paper, today) returns advice and advice.plans.has(plan)

  claim any terms: Option {
    plans.is_sound(plan, Situation(catalog, paper, today), terms)
      and every permission in terms.permissions { is_from_own_journal(permission, catalog, paper) }
  }

  spec journal = catalog.journal_of(paper)
  prove verdicts.is_rightly_offered(plan, Situation(catalog, paper, today), journal, paper)
  prove every waiver in paper.waivers {
    if waiver is :addendum(addendum) { addendum.journal == paper.journal }
  }

  // An option's terms are its own permissions and those addenda.
  prove every option in journal.options {
    every terms: Option {
      if easing.is_amended(terms, option, paper.waivers) {
        every permission in terms.permissions { is_from_own_journal(permission, catalog, paper) }
      }
    }
  }
}

spec fn is_from_own_journal(permission: Permission, catalog: Catalog, paper: Paper) -> Bool {
  is_in_its_terms = any journal in catalog.journals {
    journal.name == paper.journal
      and any option in journal.options { option.permissions.has(permission) }
  }

  is_in_its_terms or any waiver in paper.waivers {
    waiver is :addendum(addendum)
      and addendum.journal == paper.journal
      and addendum.permission == permission
  }
}
