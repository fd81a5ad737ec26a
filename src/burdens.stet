// Decides which of two sets of waivers is less to ask for.
import time { Date }
import ./dates { Timeline }
import ./names { Name }
import ./situations { Situation }
import ./waivers { Waiver }

const calendar_start = Date { year: 0, month: 1, day: 1 }

// How much a waiver is to ask, from the most to the least.
type Burden = new_contract | no_copy | lifted_ban | other_copy | other_terms

// The number of waivers that have each burden, in Burden's order.
type Tally = [Size; 5]

// Weights are compared part by part, so one waiver outweighs any number of milder ones.
pub type Weight {
  last_resorts: Tally,  // From issuers that grant no waivers.
  others: Tally,
  // From the calendar's start to each waiver's date, in total. This only decides between sets with
  // as many waivers, so the set with the earlier dates is milder.
  pub readonly days: i128,
}

pub Weight is Ordered

// What weights depend on, worked out once so that no waiver needs a search of the situation.
pub type Scale {
  firm: Set<Name>,  // The policies whose issuers grant no waivers.
  dates: Timeline,
  first_sent: Date,  // The day of submission, or of the first recorded upload if that's earlier.
}

pub fn Scale.new(situation: Situation) -> Scale {
  var firm = Set<Name>()
  for policy in situation.policies {
    if not policy.grants_waivers { _ = firm.add(policy.name) }
  }

  var first_sent = situation.dates.submitted
  for record in situation.recorded { first_sent = min(first_sent, record.deposit.uploaded) }
  Scale { firm, dates: situation.dates, first_sent }
}

pub fn Scale.is_milder(self, asked: [Waiver], other: [Waiver]) -> Bool {
  @weight(asked) < @weight(other)
}

pub fn Scale.weight(self, asked: [Waiver]) -> Weight {
  claim result.days >= 0

  var total = Weight { last_resorts: [0; 5], others: [0; 5], days: 0 }
  for at, waiver in asked {
    invariant every kind in 0..5 { total.last_resorts[kind] <= at and total.others[kind] <= at }

    edit tally = if @is_last_resort(waiver) { total.last_resorts } else { total.others }
    tally[Int(burden(waiver))] += 1
    total.days += @day_of(waiver).day_number() - calendar_start.day_number()
  }

  total
}

// The tallies as the digits of one number, to show that waivers can't get milder forever.
pub spec fn Weight.as_number(self) -> Int {
  append_digits(append_digits(0, @last_resorts), @others)
}

spec fn append_digits(start: Int, tally: Tally) -> Int {
  base = 1 << 57  // More than any Size.
  ((((start * base + tally[0]) * base + tally[1]) * base + tally[2]) * base + tally[3]) * base
    + tally[4]
}

fn burden(waiver: Waiver) -> Burden {
  match waiver {
    :concession(asked) => if asked.accepts is :place(_) | :version(_) {
      :other_copy
    } else {
      :other_terms
    }
    :lifted_ban(_) => :lifted_ban
    :exemption(_) => :no_copy
    :addendum(_) => :new_contract
  }
}

pub fn Scale.is_last_resort(self, waiver: Waiver) -> Bool {
  waiver.policy() is some(name) and @firm.has(name)
}

// A waiver with no date weighs as much as one for the day that the paper is first sent out. So the
// choice between a license and a date doesn't depend on the day of the advice.
fn Scale.day_of(self, waiver: Waiver) -> Date {
  if waiver is :concession(asked) and asked.accepts is :deposit_by(when) | :public_by(when) {
    when.date(@dates)
  } else {
    @first_sent
  }
}
