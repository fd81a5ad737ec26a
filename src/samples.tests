// Values that the tests of several modules start from.
import time { Date }
import ./copies { Version }
import ./dates { Count, Timeline }
import ./journals { Option, Permission }
import ./names { Name }
import ./papers { Affiliation, Author, Grant, Paper }
import ./repositories { Repository }
import ./situations { Situation }

pub fn day(text: Str) -> Date { Date.parse(text) else panic("a test's dates are valid") }

pub fn timeline() -> Timeline {
  Timeline {
    submitted: day("2027-01-15"),
    accepted: day("2027-04-10"),
    published: day("2027-08-31"),
  }
}

pub fn paper() -> Paper {
  ada = Author {
    name: "Ada",
    affiliations: [Affiliation { university: "North", role: :faculty }],
    corresponding: true,
  }

  ben = Author {
    name: "Ben",
    affiliations: [
      Affiliation { university: "South", role: :graduate_student },
      Affiliation { university: "North", role: :staff },
    ],
  }

  Paper {
    title: "Tides",
    journal: "Coasts",
    dates: timeline(),
    authors: [ada, ben],
    grants: [Grant { funder: "Trust", number: "T-1", awarded: day("2025-06-01") }],
  }
}

pub fn campus() -> Repository {
  Repository {
    name: "Campus",
    kind: :institutional,
    versions: [:submitted, :accepted, :published],
    university: "North",
    holds_embargoed: true,
  }
}

pub fn central() -> Repository {
  Repository {
    name: "Central",
    kind: :subject,
    versions: [:accepted, :published],
    holds_embargoed: true,
  }
}

pub fn situation() -> Situation {
  Situation {
    dates: timeline(),
    today: day("2027-01-07"),
    funders: ["Trust"],
    repositories: [campus(), central()],
  }
}

// Permission for any repository, with an embargo of so many months from publication.
pub fn permission(version: Version, months: Count, license: Name = "CC-BY") -> Permission {
  Permission {
    version,
    places: [:any_repository],
    licenses: [license],
    embargo_ends: :months_after(months, :publication),
  }
}

pub fn subscription(permissions: [Permission]) -> Option {
  Option { name: "Standard", model: :subscription, permissions }
}
