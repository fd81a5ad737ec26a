// Finds the ways to publish a paper that satisfy every coauthor's funder and university.
// This is all that other programs can use. README.md describes the input and what's proved.

pub module

import time { Date }
import ./src/answers
import ./src/catalogs
import ./src/clashes
import ./src/copies
import ./src/dates
import ./src/exposures
import ./src/fees
import ./src/finder
import ./src/journals
import ./src/names
import ./src/papers
import ./src/plans
import ./src/policies
import ./src/records
import ./src/releases
import ./src/report
import ./src/repositories
import ./src/scopes
import ./src/waivers

// Gives each of the journal's options either a compliant plan, or its clashes and the waivers that
// would resolve them.
pub fn find(catalog: Catalog, paper: Paper, today: Date) -> Advice
    fails NameError | DepositError | OptionNeeded {
  claim same as finder.find

  finder.find(catalog, paper, today)
}

// Puts advice into words for the authors.
pub fn describe(advice: Advice) -> Text {
  claim never panics

  report.describe(advice)
}

// What the librarian supplies.
pub type Catalog = catalogs.Catalog
pub type Repository = repositories.Repository
pub type Policy = policies.Policy
pub type Route = policies.Route
pub type Issuer = scopes.Issuer
pub type Funder = scopes.Funder
pub type University = scopes.University
pub type Roles = scopes.Roles
pub type PaperDates = scopes.PaperDates
pub type Journal = journals.Journal
pub type Option = journals.Option
pub type Options = journals.Options
pub type Model = journals.Model
pub type OpenAccess = journals.OpenAccess
pub type Permission = journals.Permission
pub type Agreement = fees.Agreement
pub type Paper = papers.Paper
pub type Author = papers.Author
pub type Authors = papers.Authors
pub type Affiliation = papers.Affiliation
pub type Role = papers.Role
pub type Grant = papers.Grant
pub type Deposit = records.Deposit

// What `find` returns, or fails with.
pub type Advice = answers.Advice
pub type Applied = answers.Applied
pub type Blocked = answers.Blocked
pub type Trigger = scopes.Trigger
pub type Plan = plans.Plan
pub type Release = releases.Release
pub type ReleaseState = releases.ReleaseState
pub type RouteTaken = plans.RouteTaken
pub type Cost = fees.Cost
pub type OpenCopy = copies.OpenCopy
pub type Host = copies.Host
pub type Archive = copies.Archive
pub type Window = copies.Window
pub type Clash = clashes.Clash
pub type NoCopy = clashes.NoCopy
pub type NearMiss = clashes.NearMiss
pub type Fault = clashes.Fault
pub type Unpermitted = exposures.Unpermitted
pub type BannedDeposit = exposures.BannedDeposit
pub type NameError = catalogs.NameError
pub type Noun = catalogs.Noun
pub type DepositError = records.DepositError
pub type DepositProblem = records.DepositProblem
pub type OptionNeeded = answers.OptionNeeded

// Waivers, which the advice asks for and a paper lists once they're granted.
pub type Waiver = waivers.Waiver
pub type Concession = waivers.Concession
pub type Term = waivers.Term
pub type PolicyBan = waivers.PolicyBan
pub type Ban = waivers.Ban
pub type Exemption = waivers.Exemption
pub type Addendum = waivers.Addendum

// What all of those are made of.
pub type Name = names.Name
pub type Names = names.Names
pub type Version = copies.Version
pub type Versions = copies.Versions
pub type Place = copies.Place
pub type Places = copies.Places
pub type RepositoryKind = copies.RepositoryKind
pub type Timeline = dates.Timeline
pub type Event = dates.Event
pub type When = dates.When
pub type Count = dates.Count
pub type Period = dates.Period
pub type Amount = fees.Amount
pub type Money = fees.Money
pub type Rate = fees.Rate
pub type Percent = fees.Percent
