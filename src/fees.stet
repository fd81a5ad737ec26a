// What the authors pay, once a university's agreement with the journal has covered its share.
import ./dates { Period }
import ./names { Name }
import ./papers { Paper }

pub type Amount = Decimal(2)
pub type Money = Amount where it >= 0

pub type Rate = Decimal(2)
pub type Percent = Rate where 0 <= it <= 100

// Covers part of the fee, for a paper with a corresponding author at the university.
pub data Agreement {
  name: Name,
  university: Name,
  percent: Percent,
  up_to: Money? = none,
  accepted: Period = Period {},
  articles_left: Size? = none,
}

pub data Cost { fee: Money, agreement: Name?, covered: Money, due: Money }

pub spec fn is_entitled(paper: Paper, agreement: Agreement) -> Bool {
  agreement.accepted.includes(paper.dates.accepted)
    and (if agreement.articles_left is some(count) { count >= 1 })
    and any author in paper.authors {
      author.corresponding and any affiliation in author.affiliations {
        affiliation.university == agreement.university
      }
    }
}

// Applies the one agreement that covers the most. Agreements are never added together.
pub fn cost(fee: Money, agreements: [Agreement], paper: Paper) -> Cost {
  claim result.fee == fee and result.due + result.covered == fee and 0 <= result.due <= fee
  claim (result.agreement is none) == (result.covered == 0)
  claim if result.covered > 0 {
    any agreement in agreements {
      is_entitled(paper, agreement)
        and result.agreement == agreement.name
        and result.covered == agreement.share_of(fee)
    }
  }

  claim every agreement in agreements {
    if is_entitled(paper, agreement) { result.covered >= agreement.share_of(fee) }
  }

  var best = Cost { fee, agreement: none, covered: 0, due: fee }
  for agreement in agreements {
    covered = agreement.share_of(fee)
    if agreement.covers(paper) and covered > best.covered {
      best = Cost { fee, agreement: agreement.name, covered, due: fee - covered }
    }
  }

  best
}

fn Agreement.covers(self, paper: Paper) -> Bool {
  @articles_left != 0
    and @accepted.includes(paper.dates.accepted)
    and paper.authors.any(author => author.corresponding and author.is_at(@university))
}

// This rounds down, so that the authors are never quoted too little.
fn Agreement.share_of(self, fee: Money) -> Money {
  claim result <= fee and result.units * 10_000 <= fee.units * @percent.units
  claim if @up_to is some(cap) { result <= cap }

  // One cent more would be over the cap or the percentage.
  claim result == @up_to or (result.units + 1) * 10_000 > fee.units * @percent.units

  share = fee.mul_div(@percent.units, 10_000, :down) else never
  if @up_to is some(cap) { min(share, cap) } else { share }
}
