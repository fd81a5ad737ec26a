// What a funder or a university asks of a paper.
import time { Date }
import ./copies { OpenCopy, Places, Versions, Window }
import ./dates { Timeline, When }
import ./journals { Model, Option }
import ./names { Name, Names }
import ./obstacles
import ./papers { Paper }
import ./promises
import ./scopes { Issuer, PaperDates, Trigger }
import ./waivers { Ban }

pub data Policy {
  name: Name,
  issuer: Issuer,
  papers: PaperDates = PaperDates {},
  // Any one route satisfies the policy. With none, it asks for no open copy.
  routes: List<Route>,
  // Bans bind the whole plan, including the copies that are made for other policies.
  banned_licenses: List<Name> = [],
  banned_models: List<Model> = [],
  // If this is false, the issuer is only asked for a waiver as a last resort.
  grants_waivers: Bool = true,
}

// Conditions that a single copy has to meet, all at once. One that's left out is always met.
pub data Route {
  name: Name,
  places: Places,
  versions: Versions,
  licenses: Names? = none,
  deposit_by: When? = none,
  public_by: When? = none,
}

pub fn Route.deposit_deadline(self, dates: Timeline) -> Date? { (try @deposit_by).date(dates) }

pub fn Route.public_deadline(self, dates: Timeline) -> Date? { (try @public_by).date(dates) }

pub fn Route.accepts(self, open: OpenCopy, dates: Timeline) -> Bool {
  @versions.has(open.version)
    and open.host.is_among(@places)
    and names.allows(@licenses, open.license)
    and open.deposit.meets(@deposit_deadline(dates))
    and open.public.meets(@public_deadline(dates))
}

pub fn Policy.triggers(self, paper: Paper) -> List<Trigger> {
  scopes.triggers(paper, @issuer, @papers)
}

pub fn Policy.accepts(self, open: OpenCopy, dates: Timeline) -> Bool {
  claim result == promises.serves(open, self, dates)

  @routes.any(route => route.accepts(open, dates))
}

// Whether the policy wants an open copy that the journal doesn't already provide.
pub fn Policy.needs_deposit(self, option: Option, dates: Timeline) -> Bool {
  if option.journal_copy(dates) is some(own) and @accepts(own, dates) { return false }
  not @routes.is_empty()
}

pub fn Policy.bans(self, option: Option) -> Bool {
  claim result == any ban: Ban { obstacles.is_broken(ban, self, option) }

  prove @banned_models.has(option.model) == obstacles.is_broken(:model(option.model), self, option)
  prove if option.open_access is some(terms) {
    @banned_licenses.has(terms.license)
      == obstacles.is_broken(:license(terms.license), self, option)
  }

  @banned_models.has(option.model)
    or (option.open_access is some(access) and @banned_licenses.has(access.license))
}
