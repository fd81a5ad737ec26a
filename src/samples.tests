// Values that the tests of several modules start from.
import time { Date }
import ./dates { Timeline }
import ./papers { Affiliation, Author, Grant, Paper }

pub fn day(text: Str) -> Date { Date.parse(text) else panic("a test's dates are valid") }

pub fn timeline() -> Timeline {
  Timeline {
    submitted: day("2027-01-15"),
    accepted: day("2027-04-10"),
    published: day("2027-08-31"),
  }
}

pub fn paper() -> Paper {
  ada = Author {
    name: "Ada",
    affiliations: [Affiliation { university: "North", role: :faculty }],
    corresponding: true,
  }

  ben = Author {
    name: "Ben",
    affiliations: [
      Affiliation { university: "South", role: :graduate_student },
      Affiliation { university: "North", role: :staff },
    ],
  }

  Paper {
    title: "Tides",
    journal: "Coasts",
    dates: timeline(),
    authors: [ada, ben],
    grants: [Grant { funder: "Trust", number: "T-1", awarded: day("2025-06-01") }],
  }
}
