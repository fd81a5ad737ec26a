// Recorded copies that are already open, though the journal or a policy doesn't allow it. They
// can't be taken back, so each blocks the option.
import time { Date }
import ./bans
import ./clashes { Clash }
import ./journals { Option }
import ./names { Name }
import ./obstacles
import ./permissions
import ./planner
import ./progress
import ./promises
import ./records { Record }
import ./situations { Situation }
import ./vocabulary
import ./waivers { Addendum, Waiver }

// If a permission covers the copy, `embargo_ends` is the first day that one would let it be open.
pub data Unpermitted { deposit: Int, embargo_ends: Date? }

pub data BannedDeposit { deposit: Int, policy: Name, license: Name }

pub fn blocks(record: Record, situation: Situation, option: Option) -> Bool {
  claim result == promises.is_exposed(record, situation, option)

  record.deposit.is_open(situation.today) and planner.candidate(record, situation, option) is none
}

// Each clash is true of one of the first so many deposits, and none of theirs is left out.
pub spec fn are_right(found: [Clash], count: Size, situation: Situation, option: Option) -> Bool {
  count <= situation.recorded.size
    and (every clash in found {
      any at in 0..count {
        obstacles.is_true_of_deposit(clash, at + 1, situation.recorded[at], situation, option)
      }
    })
    and every at in 0..count {
      obstacles.are_complete_for_deposit(found, at + 1, situation.recorded[at], situation, option)
    }
}

pub fn explain(situation: Situation, option: Option) -> List<Clash> {
  claim are_right(result, situation.recorded.size, situation, option)

  var found = List<Clash>()
  for at, record in situation.recorded {
    if record.deposit.is_open(situation.today) {
      found += clashes_of(at + 1, record, situation, option)
    }
  }

  found
}

fn clashes_of(number: Int, record: Record, situation: Situation, option: Option) -> List<Clash> {
  proved require promises.is_open(record, situation)
  claim every clash in result {
    obstacles.is_true_of_deposit(clash, number, record, situation, option)
  }

  claim obstacles.are_complete_for_deposit(result, number, record, situation, option)

  var found = bans.banning(record.deposit.license, situation.policies)
    .map(policy => Clash.banned_deposit(BannedDeposit {
      deposit: number,
      policy,
      license: record.deposit.license,
    }))

  if permissions.counted(record, situation, option) is none {
    embargo_ends = permissions.first_embargo_end(record, situation, option)
    found.insert(0, :unpermitted(Unpermitted { deposit: number, embargo_ends }))
  }

  found
}

// The waivers that let an open copy stay as it is.
pub fn waivers_for(record: Record, situation: Situation, option: Option) -> List<Waiver> {
  proved require situation.recorded.has(record) and promises.is_open(record, situation)
  claim progress.would_excuse(result, record, situation, option)
  claim vocabulary.make_up_no_names(result, situation, option)

  var needed = bans.waivers_to_allow(record.deposit.license, situation.policies)
  if record.deposit.public is some(opened)
      and permissions.counted(record, situation, option) is none {
    permission = record.deposit.permission(:on(opened))

    // That permission is enough by itself.
    prove every amended: Option {
      if amended.permissions.has(permission) { promises.may_stay_open(record, situation, amended) }
    }

    needed.push(:addendum(Addendum { journal: situation.journal, option: option.name, permission }))
  }

  needed
}
