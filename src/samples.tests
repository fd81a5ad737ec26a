// Values that the tests of several modules start from.
import json
import time { Date }
import ./answers { Advice }
import ./catalogs { Catalog }
import ./copies { Host, OpenCopy, Place, Version }
import ./dates { Count, Timeline }
import ./finder
import ./journals { Journal, OpenAccess, Option, Options, Permission }
import ./names { Name }
import ./papers { Affiliation, Author, Grant, Paper }
import ./policies { Policy, Route }
import ./records { Deposit }
import ./repositories { Repository }
import ./scopes { Funder }
import ./situations { Situation }
import ./waivers { Concession, Term, Waiver }

pub fn day(text: Str) -> Date { Date.parse(text) else panic("a test's dates are valid") }

pub fn timeline() -> Timeline {
  Timeline {
    submitted: day("2027-01-15"),
    accepted: day("2027-04-10"),
    published: day("2027-08-31"),
  }
}

pub fn paper() -> Paper {
  ada = Author {
    name: "Ada",
    affiliations: [Affiliation { university: "North", role: :faculty }],
    corresponding: true,
  }

  ben = Author {
    name: "Ben",
    affiliations: [
      Affiliation { university: "South", role: :graduate_student },
      Affiliation { university: "North", role: :staff },
    ],
  }

  Paper {
    title: "Tides",
    journal: "Coasts",
    dates: timeline(),
    authors: [ada, ben],
    grants: [Grant { funder: "Trust", number: "T-1", awarded: day("2025-06-01") }],
  }
}

pub fn campus() -> Repository {
  Repository {
    name: "Campus",
    kind: :institutional,
    versions: [:submitted, :accepted, :published],
    university: "North",
    holds_embargoed: true,
  }
}

pub fn central() -> Repository {
  Repository {
    name: "Central",
    kind: :subject,
    versions: [:accepted, :published],
    holds_embargoed: true,
  }
}

pub fn situation(policies: [Policy] = []) -> Situation {
  Situation {
    journal: "Coasts",
    dates: timeline(),
    today: day("2027-01-07"),
    funders: ["Trust"],
    licenses: ["CC-BY", "CC-BY-NC"],
    policies,
    repositories: [campus(), central()],
  }
}

// Permission for any repository, with an embargo of so many months from publication.
pub fn permission(version: Version, months: Count, license: Name = "CC-BY") -> Permission {
  Permission {
    version,
    places: [:any_repository],
    licenses: [license],
    embargo_ends: :months_after(months, :publication),
  }
}

pub fn subscription(permissions: [Permission]) -> Option {
  Option { name: "Standard", model: :subscription, fee: 0, permissions }
}

pub fn hybrid(license: Name = "CC-BY") -> Option {
  Option {
    name: "Open",
    model: :hybrid,
    fee: 3000,
    open_access: OpenAccess { license },
    permissions: [permission(:published, 0, license)],
  }
}

// A route that wants a peer-reviewed version in this place, within so many months of publication.
pub fn route(place: Place, months: Count) -> Route {
  Route {
    name: "main",
    places: [place],
    versions: [:accepted, :published],
    public_by: :months_after(months, :publication),
  }
}

pub fn policy(name: Name, routes: [Route]) -> Policy {
  Policy { name, issuer: :funder(Funder { name: "Trust" }), routes }
}

pub fn concede(name: Name, accepts: Term, on_route: Name = "main") -> Waiver {
  :concession(Concession { policy: name, route: on_route, accepts })
}

pub fn host_name(host: Host) -> Text {
  if host is :repository(archive) { archive.name } else { "journal" }
}

// A report's lines, as far as the end of its first blocked option's waivers.
pub fn lines_through_waivers(report: Str) -> List<Text> {
  report.cut_text("\n  Only if all of those are granted:").0.lines().map(line => copy line)
}

const catalog_file: [u8] = embed "../examples/catalog.json"

pub fn catalog_json() -> Str { catalog_file.utf8() else panic("the example is text") }

pub fn example_catalog() -> Catalog {
  json.decode_strict<Catalog>(catalog_file) catch e { panic("{e}") }
}

// The example's catalog, with none of its policies but this one.
pub fn only_policy(name: Str) -> Catalog {
  var example = example_catalog()
  example.policies.retain(each => each.name == name)
  example
}

const paper_file: [u8] = embed "../examples/paper.json"

pub fn example_paper() -> Paper {
  json.decode_strict<Paper>(paper_file) catch e { panic("{e}") }
}

pub fn advice_on(today: Str, given: Paper, under: Catalog = example_catalog()) -> Advice {
  finder.find(under, given, day(today))
}

pub fn open_choice(made: [Deposit] = []) -> Paper {
  Paper { ..example_paper(), option: "Open Choice", deposits: made }
}

pub fn by_subscription(made: [Deposit] = []) -> Paper {
  Paper { ..example_paper(), option: "Subscription", deposits: made }
}

pub fn published_on(date: Str, given: Paper) -> Paper {
  Paper { ..given, dates: Timeline { ..given.dates, published: day(date) } }
}

// Three deposits of the example's paper.
pub fn northfield() -> Deposit {
  Deposit {
    repository: "Northfield Commons",
    version: :accepted,
    license: "CC-BY",
    uploaded: day("2027-05-01"),
    public: day("2027-09-01"),
  }
}

pub fn marine() -> Deposit {
  Deposit {
    repository: "Marine Central",
    version: :published,
    license: "CC-BY",
    uploaded: day("2027-09-05"),
    public: day("2027-09-05"),
  }
}

pub fn preprint() -> Deposit {
  Deposit {
    repository: "SeaPrints",
    version: :submitted,
    license: "CC-BY",
    uploaded: day("2026-12-01"),
    public: day("2026-12-01"),
  }
}

// A catalog for `paper()`.
pub fn catalog(policies: [Policy], options: Options) -> Catalog {
  Catalog {
    licenses: ["CC-BY", "CC-BY-NC"],
    funders: ["Trust", "Council"],
    universities: ["North", "South", "West"],
    repositories: [campus(), central()],
    policies,
    journals: [Journal { name: "Coasts", currency: "USD", options }],
  }
}

// The advice for `paper()`, eight days before it's submitted.
pub fn advice_under(given: Catalog) -> Advice { advice_on("2027-01-07", paper(), given) }
