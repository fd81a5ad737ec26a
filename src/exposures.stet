// Recorded copies that are already open, though the journal or a policy doesn't allow it. They
// can't be taken back, so each blocks the option.
import time { Date }
import ./clashes { Clash }
import ./deposits
import ./journals { Option }
import ./names { Name }
import ./planner
import ./records { Record }
import ./situations { Situation }
import ./waivers { Addendum, PolicyBan, Waiver }

// If a permission covers the copy, `embargo_ends` is the first day that one would let it be open.
pub data Unpermitted { deposit: Int, embargo_ends: Date? }

pub data BannedDeposit { deposit: Int, policy: Name, license: Name }

pub fn blocks(record: Record, situation: Situation, option: Option) -> Bool {
  record.is_open(situation.today) and planner.candidate(record, situation, option) is none
}

pub fn explain(situation: Situation, option: Option) -> List<Clash> {
  var found = List<Clash>()
  for at, record in situation.recorded {
    if record.is_open(situation.today) { found += clashes_of(at + 1, record, situation, option) }
  }

  found
}

fn clashes_of(number: Int, record: Record, situation: Situation, option: Option) -> List<Clash> {
  var found = banning(record, situation).map(policy => Clash.banned_deposit(BannedDeposit {
    deposit: number,
    policy,
    license: record.license,
  }))

  if deposits.counted(record, situation, option) is none {
    embargo_ends = deposits.first_embargo_end(record, situation, option)
    found.insert(0, :unpermitted(Unpermitted { deposit: number, embargo_ends }))
  }

  found
}

// The waivers that let an open copy stay as it is.
pub fn waivers_for(record: Record, situation: Situation, option: Option) -> List<Waiver> {
  var needed = banning(record, situation)
    .map(policy => Waiver.lifted_ban(PolicyBan { policy, ban: :license(record.license) }))

  if record.public is some(opened) and deposits.counted(record, situation, option) is none {
    permission = record.permission(:on(opened))
    needed.push(:addendum(Addendum { journal: situation.journal, option: option.name, permission }))
  }

  needed
}

fn banning(record: Record, situation: Situation) -> List<Name> {
  situation.policies
    .filter(policy => policy.banned_licenses.has(record.license))
    .map(policy => policy.name)
}
