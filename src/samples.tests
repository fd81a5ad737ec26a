// Values that the tests of several modules start from.
import time { Date }
import ./dates { Timeline }

pub fn day(text: Str) -> Date { Date.parse(text) else panic("a test's dates are valid") }

pub fn timeline() -> Timeline {
  Timeline {
    submitted: day("2027-01-15"),
    accepted: day("2027-04-10"),
    published: day("2027-08-31"),
  }
}
