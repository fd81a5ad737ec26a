// Proves that the advised waivers work once they're copied into the paper.
part of finder

// Once a blocked option's waivers are added to the paper, that option gets a plan. They may be in
// any order, and among any others.
pub proof fn granted_waivers_give_a_plan(
  catalog: Catalog,
  paper: Paper,
  today: Date,
  refused: Blocked,
  revised: Paper,
) {
  require find(catalog, paper, today) returns advice and advice.blocked.has(refused)
  require revised == Paper { ..paper, waivers: revised.waivers }
  require leniency.includes(revised.waivers, paper.waivers),
    leniency.includes(revised.waivers, refused.waivers)

  claim if find(catalog, revised, today) returns next { has_plan(next.plans, refused.option) }

  if find(catalog, revised, today) returns _ {
    spec situation = Situation(catalog, paper, today)
    spec at_once = Situation(catalog, revised, today)
    spec unwaived = Situation {
      ..situation,
      policies: situations.in_scope(catalog.policies, paper),
    }

    spec journal = catalog.journal_of(paper)
    prove catalog.journal_of(revised) == journal
    prove is_rightly_blocked(refused, situation, journal, paper)
    prove situations.in_scope(catalog.policies, revised) == unwaived.policies
    prove at_once.repositories == situation.repositories
    prove every in_turn: Situation {
      if easing.has_eased_policies(in_turn, situation, refused.waivers) {
        leniency.asks_no_more(at_once, in_turn)
      }
    } by {
      leniency.at_once_is_as_good(
        unwaived, paper.waivers, refused.waivers, revised.waivers, situation, in_turn, at_once,
      )
    }

    prove every option in journal.options {
      every amended: Option {
        every wider: Option {
          if easing.is_amended(amended, option, paper.waivers)
              and easing.is_amended(wider, option, revised.waivers)
              and leniency.would_unblock(refused.waivers, situation, amended) {
            obstacles.count(at_once, wider) == 0
          }
        }
      }
    } by {
      leniency.stays_unblocked(refused.waivers, situation, amended, at_once, wider)
    }
  }
}
