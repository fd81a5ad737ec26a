// A journal's terms: the ways to publish in it, and what each lets the authors deposit.
import ./copies { OpenCopy, Places, Version, Window }
import ./dates { Timeline, When }
import ./fees { Agreement, Money }
import ./names { Name, Names }

pub data Journal { name: Name, currency: Name, options: Options }

pub type Options = List<Option> where it.size > 0, "can't be empty"

// One way to publish in a journal. The authors choose exactly one.
pub data Option {
  name: Name,
  model: Model,
  fee: Money,
  agreements: List<Agreement> = [],
  // If an open option could leave this out, its license would escape the policies' bans.
  open_access: OpenAccess? = none,
  permissions: List<Permission> = [],
}
  where model == :subscription or open_access is not none,
    "needs open_access, as it's hybrid or open"

// `hybrid` is open access for one article, in a journal that otherwise needs a subscription.
pub type Model = subscription | hybrid | open

// The journal itself makes the published version free to read.
pub data OpenAccess { license: Name, from: When = :at(:publication) }

// Lets the authors deposit one version in any of these places, under any one of these licenses.
pub data Permission {
  version: Version,
  places: Places,
  licenses: Names,
  embargo_ends: When,
  // If this is given, the permission is only for papers with a grant from that funder.
  funder: Name? = none,
} where not places.has(:journal), "can only have repositories as its places"

// Returns the copy that's free on the journal's own site, if there is one.
pub fn Option.journal_copy(self, dates: Timeline) -> OpenCopy? {
  claim (result is none) == (@open_access is none)
  claim if result is some(a_copy) and @open_access is some(terms) {
    a_copy.host == :journal
      and a_copy.version == :published
      and a_copy.license == terms.license
      and a_copy.deposit == Window { from: dates.published, by: dates.published }
  }

  // It opens on the first day that the paper is both published and out of the journal's embargo.
  claim if result is some(a_copy) and @open_access is some(terms) {
    embargo_ends = terms.from.date(dates)
    opens = if embargo_ends < dates.published { dates.published } else { embargo_ends }
    a_copy.public == Window { from: opens, by: opens }
  }

  access = try @open_access
  OpenCopy {
    host: :journal,
    version: :published,
    license: access.license,
    deposit: Window.only(dates.published),
    public: Window.only(max(dates.published, access.from.date(dates))),
  }
}
