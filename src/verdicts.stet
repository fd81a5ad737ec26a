// What it means for the advice on each option to be right, whether it's a plan or blocked. Only
// claims use these definitions, and they're kept apart from finder.stet so that one slip can't
// change both.
import ./answers { Blocked }
import ./clashes
import ./easing
import ./fees
import ./grace
import ./journals { Journal, Option }
import ./leniency
import ./names { Name }
import ./obstacles
import ./papers { Paper }
import ./plans { Plan }
import ./releases
import ./situations { Situation }
import ./validity
import ./vocabulary
import ./waivers { Waiver }

pub spec fn has_plan(offered: [Plan], option: Name) -> Bool {
  any plan in offered { plan.option == option }
}

// Something blocks the option, even with the paper's own addenda.
pub spec fn is_obstructed(option: Option, situation: Situation, paper: Paper) -> Bool {
  any amended: Option {
    easing.is_amended(amended, option, paper.waivers) and obstacles.count(situation, amended) > 0
  }
}

pub spec fn times_listed(name: Name, offered: [Plan], blocked: [Blocked]) -> Int {
  offered.count(plan => plan.option == name) + blocked.count(refused => refused.option == name)
}

pub spec fn times_available(name: Name, options: [Option], paper: Paper) -> Int {
  options.count(option => option.name == name and papers.is_available(option, paper))
}

pub proof fn is_available_once(options: [Option], at: Size, paper: Paper) {
  require at < options.size, validity.are_distinct(options.map(option => option.name))

  claim times_available(options[at].name, options, paper)
    == Int(papers.is_available(options[at], paper))
}

// The plan complies by one of the options that the paper can take, and has that option's cost.
pub spec fn is_rightly_offered(
  plan: Plan,
  situation: Situation,
  journal: Journal,
  paper: Paper,
) -> Bool {
  any option in journal.options {
    papers.is_available(option, paper)
      and plan.cost == fees.cost(option.fee, option.agreements, paper)
      and any amended: Option {
        easing.is_amended(amended, option, paper.waivers)
          and plans.is_sound(plan, situation, amended)
      }
  }
}

pub spec fn is_rightly_blocked(
  blocked: Blocked,
  situation: Situation,
  journal: Journal,
  paper: Paper,
) -> Bool {
  any option in journal.options {
    papers.is_available(option, paper)
      and blocked.cost == fees.cost(option.fee, option.agreements, paper)
      and any amended: Option {
        easing.is_amended(amended, option, paper.waivers)
          and is_explained(blocked, situation, amended)
      }
  }
}

// The option is blocked, its clashes and warnings are true, and its waivers would unblock it.
pub spec fn is_explained(blocked: Blocked, situation: Situation, option: Option) -> Bool {
  blocked.option == option.name
    and obstacles.count(situation, option) > 0
    and not blocked.clashes.is_empty()
    and clashes.are_right(blocked.clashes, situation, option)
    and releases.are_the_warnings(blocked.change_release, [], situation, option)
    and leniency.would_unblock(blocked.waivers, situation, option)
    and grace.all_last(blocked.waivers, grace.thirtieth_day(situation.today), situation.dates)
    and vocabulary.make_up_no_names(blocked.waivers, situation, option)
    and blocked.if_granted.cost == blocked.cost
    and would_be_sound(blocked.if_granted, blocked.waivers, situation, option)
}

// The plan complies with the policies and the journal's terms, as these waivers would leave them.
pub spec fn would_be_sound(
  plan: Plan,
  asked: [Waiver],
  situation: Situation,
  option: Option,
) -> Bool {
  any eased: Situation {
    any amended: Option {
      easing.has_eased_policies(eased, situation, asked)
        and easing.is_amended(amended, option, asked)
        and plans.is_sound(plan, eased, amended)
    }
  }
}
