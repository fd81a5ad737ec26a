// The deposits that the authors have already made, and the checks that they could have been.
import time { Date }
import ./catalogs { Catalog, NameError }
import ./copies { Archive, OpenCopy, Version, Window }
import ./dates { Timeline, When }
import ./journals { Permission }
import ./names { Name }
import ./papers { Paper }
import ./promises
import ./validity

// A deposit as the paper records it. One that's only planned is an OpenCopy.
pub data Deposit {
  repository: Name,
  version: Version,
  license: Name,
  uploaded: Date,
  public: Date? = none,  // The day that it opened, or is set to open.
}

// Whether the copy is this deposit, on any days.
pub fn Deposit.matches(self, open: OpenCopy) -> Bool {
  open.version == @version
    and open.host is :repository(archive)
    and archive.name == @repository
    and open.license == @license
}

internal fn Deposit.is_open(self, today: Date) -> Bool { @public is some(opens) and opens <= today }

fn Deposit.repeats(self, other: Deposit) -> Bool {
  @version == other.version and @repository == other.repository and @license == other.license
}

// A deposit only names its repository, so this keeps the catalog's description beside it.
pub data Record { deposit: Deposit, archive: Archive } where archive.name == deposit.repository

pub type Records = List<Record> where are_distinct(it)

fn are_distinct(recorded: [Record]) -> Bool {
  every later, record in recorded {
    every earlier in 0..later { not record.deposit.repeats(recorded[earlier].deposit) }
  }
}

// Each record is the deposit with the same number, in the catalog's repository of that name.
pub spec fn are_all_of(recorded: [Record], made: [Deposit], catalog: Catalog) -> Bool {
  recorded.size == made.size and every at, record in recorded {
    record.deposit == made[at]
      and catalog.repositories.first_where(each => each.name == made[at].repository)
        is some(repository)
      and repository.host() == :repository(record.archive)
  }
}

pub fn of(paper: Paper, catalog: Catalog) -> Records {
  proved require any today: Date { validity.has_valid_deposits(paper, catalog, today) }
  claim never panics
  claim are_all_of(result, paper.deposits, catalog)

  paper.deposits.map(deposit => {
    repository = catalog.repositories.first_where(each => each.name == deposit.repository)
      else panic("check found each deposit's repository")
    Record { deposit, archive: repository.archive() }
  })
}

// The copy that this deposit gives if it's public from that day.
pub fn Record.opened_on(self, day: Date) -> OpenCopy {
  claim promises.is_record_of(self, result)
    and result.deposit == Window { from: @deposit.uploaded, by: @deposit.uploaded }
    and result.public == Window { from: day, by: day }

  OpenCopy {
    host: :repository(@archive),
    version: @deposit.version,
    license: @deposit.license,
    deposit: Window.only(@deposit.uploaded),
    public: Window.only(day),
  }
}

// A permission for just this copy.
internal fn Deposit.permission(self, embargo_ends: When) -> Permission {
  Permission {
    version: @version,
    places: [:repository(@repository)],
    licenses: [@license],
    embargo_ends,
  }
}

// A paper's deposits are numbered from 1.
pub data DepositError { number: Int, problem: DepositProblem }

pub table DepositProblem  | wording: Str {
  repeated                | "has the same repository, version and license as an earlier one"
  uploaded_after_today    | "is uploaded after the day of the advice"
  uploaded_after_public   | "is public before it's uploaded"
  uploaded_before_version | "is uploaded before its version existed"
  not_public_on_upload    | `is in a repository that can't keep a file closed, so its "public" has to be its "uploaded"`
}

pub DepositError is Shown {
  fn text(self) -> Text { "deposit {@number} {@problem.wording}" }
}

// Fails on the first deposit that can't be true. It doesn't ask what a repository takes, or from
// whom, since the repository took the file.
pub fn check(paper: Paper, catalog: Catalog, today: Date) {
  claim succeeds == validity.has_valid_deposits(paper, catalog, today)

  for at, deposit in paper.deposits {
    number = at + 1
    repository = catalog.repositories.first_where(each => each.name == deposit.repository)
      else fail NameError.unknown(:repository, deposit.repository, "deposit {number}")
    if not catalog.licenses.has(deposit.license) {
      fail NameError.unknown(:license, deposit.license, "deposit {number}")
    }

    if paper.deposits[..at].any(earlier => deposit.repeats(earlier)) {
      fail DepositError { number, problem: :repeated }
    }

    if deposit.problem_with_days(repository.holds_embargoed, paper.dates, today) is some(problem) {
      fail DepositError { number, problem }
    }
  }
}

fn Deposit.problem_with_days(
  self,
  can_be_closed: Bool,
  dates: Timeline,
  today: Date,
) -> DepositProblem? {
  if @uploaded > today { return :uploaded_after_today }
  if @public is some(opens) and @uploaded > opens { return :uploaded_after_public }
  if @uploaded < @version.first_upload(@uploaded, dates) { return :uploaded_before_version }
  if not can_be_closed and @public != @uploaded { return :not_public_on_upload }
  none
}
