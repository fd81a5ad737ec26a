// Takes deposits that serve every policy, and makes them as little work for the authors as it can.
import time { Date }
import ./copies { OpenCopy, Window }
import ./dates { Timeline }
import ./policies { Policy, Route }

pub spec fn all_served(policies: [Policy], deposits: [OpenCopy], dates: Timeline) -> Bool {
  every policy in policies {
    any deposit in deposits { policy.accepts(deposit, dates) }
  }
}

// Drops each deposit whose policies are all served by the others.
pub fn drop_needless(edit deposits: List<OpenCopy>, policies: [Policy], dates: Timeline) {
  proved require all_served(policies, deposits, dates)
  claim all_served(policies, deposits, dates)
  claim every deposit in deposits { (old deposits).has(deposit) }

  for at in reverse 0..deposits.size {
    if relying_on(at, deposits, policies, dates).is_empty() { deposits.remove(at) }
  }
}

// Gives each deposit the latest deadlines that the policies which rely on it allow.
pub fn extend_deadlines(edit deposits: List<OpenCopy>, policies: [Policy], dates: Timeline) {
  proved require all_served(policies, deposits, dates)
  proved require every deposit in deposits { windows_agree(deposit) }
  claim all_served(policies, deposits, dates)
  claim deposits.size == old deposits.size
  claim every at, deposit in deposits { only_has_longer(deposit, (old deposits)[at]) }

  for at in 0..deposits.size {
    deposits[at] = with_deadlines(deposits[at], relying_on(at, deposits, policies, dates), dates)
  }
}

// The same deposit as `original`, with the same first days, and deadlines that are no earlier.
pub spec fn only_has_longer(deposit: OpenCopy, original: OpenCopy) -> Bool {
  deposit.host == original.host
    and deposit.version == original.version
    and deposit.license == original.license
    and deposit.deposit.from == original.deposit.from
    and deposit.public.from == original.public.from
    and original.deposit.meets(deposit.deposit.by)
    and original.public.meets(deposit.public.by)
    and windows_agree(deposit)
}

spec fn windows_agree(deposit: OpenCopy) -> Bool {
  deposit.deposit.meets(deposit.public.by)
    and if deposit.host.opens_on_upload() { deposit.deposit == deposit.public }
}

// The policies that are served by the deposit at this position, and by no other.
fn relying_on(at: Size, deposits: [OpenCopy], policies: [Policy], dates: Timeline) -> List<Policy> {
  require at < deposits.size

  policies.filter(
    policy => policy.accepts(deposits[at], dates)
      and not deposits[..at].any(other => policy.accepts(other, dates))
      and not deposits[at + 1..].any(other => policy.accepts(other, dates))
  )
}

fn with_deadlines(deposit: OpenCopy, relying: [Policy], dates: Timeline) -> OpenCopy {
  proved require windows_agree(deposit)
  proved require every policy in relying { policy.accepts(deposit, dates) }
  claim only_has_longer(result, deposit)
  claim every policy in relying { policy.accepts(result, dates) }

  var extended = deposit
  extended.deposit.by = none
  extended.public.by = none
  for policy in relying {
    invariant only_has_longer(extended, deposit)

    route = most_lenient_route(policy, deposit, dates)
    extended.deposit.by = earlier(extended.deposit.by, last_day_to_deposit(route, dates))
    extended.public.by = earlier(extended.public.by, route.public_deadline(dates))
    if deposit.host.opens_on_upload() { extended.public.by = extended.deposit.by }
    prove route.accepts(extended, dates)
  }

  extended
}

fn most_lenient_route(policy: Policy, deposit: OpenCopy, dates: Timeline) -> Route {
  proved require policy.accepts(deposit, dates)
  claim never panics
  claim policy.routes.has(result) and result.accepts(deposit, dates)

  followed = policy.routes.filter(route => route.accepts(deposit, dates))
  followed.max_by(
    route => (lateness(last_day_to_deposit(route, dates)), lateness(route.public_deadline(dates)))
  ) else panic("a policy that relies on a deposit accepts it")
}

// A file has to be deposited before it can be opened, so both deadlines bind the deposit.
fn last_day_to_deposit(route: Route, dates: Timeline) -> Date? {
  earlier(route.deposit_deadline(dates), route.public_deadline(dates))
}

// In these two functions, none is a deadline that never comes.
pub fn earlier(first: Date?, second: Date?) -> Date? {
  if first is some(a) and second is some(b) { min(a, b) } else { first else second }
}

pub fn lateness(deadline: Date?) -> Int {
  if deadline is some(date) { date.day_number() } else { Int.max_value() }
}
