// Takes copies that serve some policies, and makes them as little work for the authors as it can.
// New copies and recorded ones get their deadlines in the same way, apart from what Stage says.
//
// In a list of copies, none is a gap: a new copy that was dropped, or a recorded one that can't be
// used. It keeps the others in their positions.
import time { Date }
import ./copies { OpenCopy, Window }
import ./dates { Timeline }
import ./policies { Policy, Route }

// A copy that's still to be uploaded gets a deadline for that, and another to open. One that's
// uploaded keeps its real day, and only gets the second.
pub type Stage = to_upload | uploaded

pub spec fn all_served(policies: [Policy], chosen: [OpenCopy], dates: Timeline) -> Bool {
  every policy in policies {
    any a_copy in chosen { policy.accepts(a_copy, dates) }
  }
}

// Returns the new copies that can't be spared, with their deadlines.
pub fn for_new(chosen: [OpenCopy], policies: [Policy], dates: Timeline) -> List<OpenCopy> {
  proved require all_served(policies, chosen, dates)
  proved require every a_copy in chosen { windows_agree(a_copy) }
  claim all_served(policies, result, dates)
  claim every a_copy in result {
    any original in chosen { only_has_longer(a_copy, original, :to_upload) }
  }

  var kept: List<OpenCopy?> = chosen.map(a_copy => some(a_copy))
  drop_needless(edit kept, policies, dates)
  for at in 0..kept.size { extend_deadlines(edit kept, at, :to_upload, policies, dates) }
  kept.filter_map(entry => entry)
}

// Drops each copy whose policies are all served by the others.
fn drop_needless(edit entries: List<OpenCopy?>, policies: [Policy], dates: Timeline) {
  claim serve_as_many(entries, old entries, policies, dates)
  claim entries.size == old entries.size
  claim every at, entry in entries { entry is none or entry == (old entries)[at] }

  for at in reverse 0..entries.size {
    if relying_on(at, entries, policies, dates).is_empty() { entries[at] = none }
  }
}

// Gives the copy at this position the latest deadlines that the policies which rely on it allow.
// If several copies could serve a policy, the last of them to be extended is left with its
// deadline.
pub fn extend_deadlines(
  edit entries: List<OpenCopy?>,
  at: Size,
  stage: Stage,
  policies: [Policy],
  dates: Timeline,
) {
  proved require at < entries.size
  proved require if stage == :to_upload and entries[at] is some(a_copy) { windows_agree(a_copy) }
  claim serve_as_many(entries, old entries, policies, dates)
  claim entries.size == old entries.size
  claim every other, entry in entries { other == at or entry == (old entries)[other] }
  claim match (old entries)[at] {
    some(original) => entries[at] is some(a_copy) and only_has_longer(a_copy, original, stage)
    none => entries[at] is none
  }

  a_copy = entries[at] else return
  entries[at] = with_deadlines(a_copy, stage, relying_on(at, entries, policies, dates), dates)
}

// Each policy that was served before still is.
spec fn serve_as_many(
  entries: [OpenCopy?],
  before: [OpenCopy?],
  policies: [Policy],
  dates: Timeline,
) -> Bool {
  every policy in policies {
    if is_served(policy, before, dates) { is_served(policy, entries, dates) }
  }
}

// The same copy as `original`, with the same first days, and deadlines that are no earlier.
pub spec fn only_has_longer(a_copy: OpenCopy, original: OpenCopy, stage: Stage) -> Bool {
  a_copy.host == original.host
    and a_copy.version == original.version
    and a_copy.license == original.license
    and a_copy.deposit.from == original.deposit.from
    and a_copy.public.from == original.public.from
    and original.deposit.meets(a_copy.deposit.by)
    and original.public.meets(a_copy.public.by)
    and match stage {
      :to_upload => windows_agree(a_copy)
      :uploaded => a_copy.deposit == original.deposit
    }
}

spec fn windows_agree(a_copy: OpenCopy) -> Bool {
  a_copy.deposit.meets(a_copy.public.by)
    and if a_copy.host.opens_on_upload() { a_copy.deposit == a_copy.public }
}

// The policies that are served by the copy at this position, and by no other.
fn relying_on(at: Size, entries: [OpenCopy?], policies: [Policy], dates: Timeline) -> List<Policy> {
  require at < entries.size

  a_copy = entries[at] else return []
  policies.filter(
    policy => policy.accepts(a_copy, dates)
      and not is_served(policy, entries[..at], dates)
      and not is_served(policy, entries[at + 1..], dates)
  )
}

pub fn is_served(policy: Policy, entries: [OpenCopy?], dates: Timeline) -> Bool {
  entries.any(entry => entry is some(a_copy) and policy.accepts(a_copy, dates))
}

fn with_deadlines(a_copy: OpenCopy, stage: Stage, relying: [Policy], dates: Timeline) -> OpenCopy {
  proved require if stage == :to_upload { windows_agree(a_copy) }
  proved require every policy in relying { policy.accepts(a_copy, dates) }
  claim only_has_longer(result, a_copy, stage)
  claim if relying.is_empty() { result.public.by is none }
  claim every policy in relying { policy.accepts(result, dates) }

  var extended = a_copy
  extended.public.by = none
  if stage == :to_upload { extended.deposit.by = none }
  for policy in relying {
    invariant only_has_longer(extended, a_copy, stage)

    route = most_lenient_route(policy, a_copy, stage, dates)
    extended.public.by = earlier(extended.public.by, route.public_deadline(dates))
    if stage == :to_upload {
      extended.deposit.by = earlier(extended.deposit.by, last_day_to_upload(route, stage, dates))
      if a_copy.host.opens_on_upload() { extended.public.by = extended.deposit.by }
    }

    prove route.accepts(extended, dates)
  }

  extended
}

// Of the routes that the copy follows, the one that waits longest for its upload, if that's still
// to come, and then for it to open.
fn most_lenient_route(policy: Policy, a_copy: OpenCopy, stage: Stage, dates: Timeline) -> Route {
  proved require policy.accepts(a_copy, dates)
  claim never panics
  claim policy.routes.has(result) and result.accepts(a_copy, dates)

  followed = policy.routes.filter(route => route.accepts(a_copy, dates))
  followed.max_by(
    route => (
      lateness(last_day_to_upload(route, stage, dates)),
      lateness(route.public_deadline(dates)),
    )
  ) else panic("a policy that relies on a copy accepts it")
}

// A file has to be uploaded before it can be opened, so both deadlines bind an upload that's still
// to come.
fn last_day_to_upload(route: Route, stage: Stage, dates: Timeline) -> Date? {
  if stage == :uploaded { return none }
  earlier(route.deposit_deadline(dates), route.public_deadline(dates))
}

// In these two functions, none is a deadline that never comes.
fn earlier(first: Date?, second: Date?) -> Date? {
  if first is some(a) and second is some(b) { min(a, b) } else { first else second }
}

pub fn lateness(deadline: Date?) -> Int {
  if deadline is some(date) { date.day_number() } else { Int.max_value() }
}
