// Decides which of two sets of waivers is less to ask for.
import ./situations { Situation }
import ./waivers { Waiver }

// How much a waiver is to ask, from the most to the least.
type Burden = new_contract | no_copy | lifted_ban | other_copy | other_terms

// The number of waivers that have each burden, in Burden's order.
type Tally = [Size; 5]

// Weights are compared part by part, so one waiver outweighs any number of milder ones.
pub type Weight {
  last_resorts: Tally,  // From issuers that grant no waivers.
  others: Tally,
  pub readonly days: i128,  // From the first day to each waiver's date, in total.
}

pub Weight is Ordered

pub fn is_milder(asked: [Waiver], other: [Waiver], situation: Situation) -> Bool {
  weight(asked, situation) < weight(other, situation)
}

pub fn weight(asked: [Waiver], situation: Situation) -> Weight {
  claim result.days >= 0

  var total = Weight { last_resorts: [0; 5], others: [0; 5], days: 0 }
  for at, waiver in asked {
    invariant every kind in 0..5 { total.last_resorts[kind] <= at and total.others[kind] <= at }

    edit tally = if is_last_resort(waiver, situation) { total.last_resorts } else { total.others }
    tally[Int(burden(waiver))] += 1
    total.days += days_to_wait(waiver, situation)
  }

  total
}

// The tallies as the digits of one number, to show that waivers can't get milder forever.
pub spec fn Weight.as_number(self) -> Int {
  append_digits(append_digits(0, @last_resorts), @others)
}

spec fn append_digits(start: Int, tally: Tally) -> Int {
  base = 1 << 57  // More than any Size.
  ((((start * base + tally[0]) * base + tally[1]) * base + tally[2]) * base + tally[3]) * base
    + tally[4]
}

fn burden(waiver: Waiver) -> Burden {
  match waiver {
    :concession(asked) => if asked.accepts is :place(_) | :version(_) {
      :other_copy
    } else {
      :other_terms
    }
    :lifted_ban(_) => :lifted_ban
    :exemption(_) => :no_copy
    :addendum(_) => :new_contract
  }
}

fn is_last_resort(waiver: Waiver, situation: Situation) -> Bool {
  name = waiver.policy() else return false
  situation.policies.any(policy => not policy.grants_waivers and policy.name == name)
}

// A waiver with no date weighs as much as one for the day that the paper is first sent out. So the
// choice between a license and a date doesn't depend on the day of the advice.
fn days_to_wait(waiver: Waiver, situation: Situation) -> Int {
  day = if waiver is :concession(asked) and asked.accepts is :deposit_by(when) | :public_by(when) {
    when.date(situation.dates)
  } else {
    situation.first_sent()
  }

  max(0, day.day_number() - situation.first_day().day_number())
}
