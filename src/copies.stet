// A copy of the paper that anyone may read: which version it is, where it's kept, and from when.
import time { Date }
import ./dates { Event, Timeline }
import ./names { Name }

// The submitted manuscript has no first day, since a preprint may be posted before submission.
pub table Version | exists_from: Event? | title: Str {
  submitted       | none                | "submitted manuscript"
  accepted        | :acceptance         | "accepted manuscript"
  published       | :publication        | "published version"
}

// The first day, from `start` on, that the authors have this version to upload.
internal fn Version.first_upload(self, start: Date, dates: Timeline) -> Date {
  claim result == match self {
    :submitted => start
    :accepted => max(start, dates.accepted)
    :published => max(start, dates.published)
  }

  event = @exists_from else return start
  max(start, dates.date_of(event))
}

pub type Versions = List<Version> where it.size > 0, "can't be empty"

pub type RepositoryKind = institutional | subject | preprint | general

// Where a copy is kept.
pub type Host = journal | repository(Archive)

pub data Archive { name: Name, kind: RepositoryKind, holds_embargoed: Bool }

pub fn Host.opens_on_upload(self) -> Bool {
  self is :repository(archive) and not archive.holds_embargoed
}

// How a policy or a journal names the hosts that it means.
pub type Place = journal | any_repository | kind(RepositoryKind) | repository(Name)

pub type Places = List<Place> where it.size > 0, "can't be empty"

pub spec fn means(place: Place, host: Host) -> Bool {
  match place {
    :journal => host is :journal
    :any_repository => host is :repository(_)
    :kind(kind) => host is :repository(archive) and archive.kind == kind
    :repository(name) => host is :repository(archive) and archive.name == name
  }
}

// The place that means this host and no other.
pub fn Host.place(self) -> Place {
  match self {
    :journal => :journal
    :repository(archive) => :repository(archive.name)
  }
}

pub fn Host.is_among(self, places: [Place]) -> Bool {
  claim result == any place in places { means(place, self) }

  match self {
    :journal => places.has(:journal)
    :repository(archive) => places.any(place => match place {
      :journal => false
      :any_repository => true
      :kind(kind) => kind == archive.kind
      :repository(name) => name == archive.name
    })
  }
}

// The first day on which something may be done, and its deadline if it has one.
pub data Window { from: Date, by: Date? }

pub fn Window.only(day: Date) -> Window { Window { from: day, by: day } }

pub fn Window.includes(self, day: Date) -> Bool { @from <= day and Window.only(day).meets(@by) }

// Whether every day of the window is in time for the deadline.
pub fn Window.meets(self, deadline: Date?) -> Bool {
  claim result == not (deadline is some(due) and (@by is none or (@by is some(end) and end > due)))

  limit = deadline else return true
  @by is some(last) and last <= limit
}

// A copy with the days on which it's uploaded and opened. It may be the journal's own, a new one
// that a plan asks for, or the one that a recorded Deposit gives, and it may not be open yet.
//
// `copy` is a keyword, so a variable that holds one is `a_copy`, or is named for its role. Three of
// the library's methods call theirs `open`, since callers may pass it by that label.
pub data OpenCopy {
  host: Host,
  version: Version,
  license: Name,
  deposit: Window,  // When the file is uploaded to the host.
  public: Window,   // When the file is opened to readers.
}

// Each of its windows is a single day, as it is until a plan gives it deadlines.
pub spec fn has_fixed_days(a_copy: OpenCopy) -> Bool {
  a_copy.deposit.by == a_copy.deposit.from and a_copy.public.by == a_copy.public.from
}

test "a repository is matched by its name or its kind, and the journal only as the journal" {
  arxiv = Host.repository(Archive { name: "arXiv", kind: :preprint, holds_embargoed: false })
  place = each(Place.any_repository, :kind(:preprint), :repository("arXiv"))
  expect arxiv.is_among([place]) and not Host.journal.is_among([place])
  expect not arxiv.is_among([:journal, :kind(:subject), :repository("Zenodo")])
  expect Host.journal.is_among([:journal])
}
