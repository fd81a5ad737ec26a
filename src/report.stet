// Puts advice into words for the authors.
import ./answers { Advice, Applied, Blocked }
import ./clashes { Clash, Fault, NearMiss }
import ./copies { Host, OpenCopy, Place, Window }
import ./dates { When }
import ./exposures { Unpermitted }
import ./fees { Cost, Money }
import ./journals { Permission }
import ./plans { Plan }
import ./records { Deposit }
import ./releases { Release }
import ./scopes { Trigger }
import ./waivers { Ban, Term, Waiver }

pub fn describe(advice: Advice) -> Text {
  claim never panics

  var sections: List<Text> = [title_section(advice), policies_section(advice.policies)]

  if advice.plans.is_empty() { sections.push("No plan satisfies every policy.") }
  for at, plan in advice.plans { sections.push(plan_section(at + 1, plan, advice)) }
  for blocked in advice.blocked { sections.push(blocked_section(blocked, advice)) }
  sections.join("\n\n")
}

fn section(heading: Str, lines: [Text]) -> Text {
  heading + lines.map(line => "\n  {line}").join("")
}

fn title_section(advice: Advice) -> Text {
  title = "{advice.title}\n{advice.journal}, as of {advice.today}"
  expected = advice.expected_publication else return title
  "{title}\nThis assumes publication on {expected}. "
    + "If any of the paper's dates moves, run it again before you upload or open a copy."
}

fn policies_section(policies: [Applied]) -> Text {
  if policies.is_empty() { return "No policy in the catalog applies." }
  lines = policies.map(
    applied => "{applied.policy} ({applied.issuer}), through {applied.because_of.map(trigger_text).join(", ")}"
  )
  section("Policies that apply", lines)
}

fn plan_section(number: Int, plan: Plan, advice: Advice) -> Text {
  lines = [cost_line(plan.cost, advice.currency)] + plan_lines(plan, advice)
  section("Plan {number}: {plan.option}", lines)
}

fn plan_lines(plan: Plan, advice: Advice) -> List<Text> {
  var lines = plan.change_release.map(number => "{warning_text(number, advice)}.")
  if plan.journal_copy is some(journal_copy) {
    lines.push(
      "The journal opens the {journal_copy.version.title} under {journal_copy.license} on {journal_copy.public.from}."
    )
  }

  lines += plan.recorded.flat_map(release => release_lines(release, advice))
  for new_copy in plan.deposits {
    lines.push(
      "Deposit the {new_copy.version.title} in {host_text(new_copy.host)} under {new_copy.license}:"
    )
    lines.push("  upload it {window_text(new_copy.deposit)}")
    if new_copy.host.opens_on_upload() {
      lines.push("  it becomes public as soon as it's uploaded")
    } else {
      lines.push("  make it public {window_text(new_copy.public)}")
    }
  }

  for taken in plan.routes {
    served_by = "the {taken.version.title} in {host_text(taken.host)} under {taken.license}"
    lines.push("{route_text(taken.policy, taken.route)} is met by {served_by}.")
  }

  lines
}

fn warning_text(number: Int, advice: Advice) -> Text {
  warning = "Change the release date of deposit {number}"
  if numbered(number, advice)?.public is some(day) { "{warning}, now {day}" } else { warning }
}

fn release_lines(release: Release, advice: Advice) -> List<Text> {
  deposit = numbered(release.number, advice)
  heading = if deposit is some(made) {
    "Deposit {release.number}, {deposit_text(made)}, was uploaded on {made.uploaded}:"
  } else {
    "Deposit {release.number}:"
  }

  step = match release.state {
    :open => if deposit?.public is some(day) { "public since {day}" } else { "public" }
    :keep_closed => "keep it closed"
    :to_open => if release.public is some(window) {
      "make it public {window_text(window)}"
    } else {
      "make it public"
    }
  }

  [heading, "  {step}"]
}

// It's only none in advice that a caller has edited.
fn numbered(number: Int, advice: Advice) -> Deposit? {
  if 1 <= number <= advice.deposits.size { advice.deposits[number - 1] } else { none }
}

fn deposit_text(deposit: Deposit) -> Text {
  "the {deposit.version.title} in {deposit.repository} under {deposit.license}"
}

fn blocked_section(blocked: Blocked, advice: Advice) -> Text {
  var lines: List<Text> = [cost_line(blocked.cost, advice.currency)]
  lines += blocked.change_release.map(number => blocked_warning_line(number, blocked, advice))
  lines += blocked.clashes.flat_map(clash => clash_lines(clash, advice))
  lines.push("To unblock it:")
  for waiver in blocked.waivers {
    lines.push("  ask {grantor_text(waiver, advice)} to {request_text(waiver)}")
  }

  lines.push("Only if all of those are granted:")
  lines += plan_lines(blocked.if_granted, advice).map(line => "  {line}")
  section("Blocked: {blocked.option}", lines)
}

fn blocked_warning_line(number: Int, blocked: Blocked, advice: Advice) -> Text {
  warning = warning_text(number, advice)
  if blocked.if_granted.change_release.has(number) { return "{warning}." }
  "{warning}, unless the waivers below are granted first."
}

fn clash_lines(clash: Clash, advice: Advice) -> List<Text> {
  match clash {
    :banned(banned) => ["{banned.policy} bans {ban_text(banned.ban)}, which this option uses."]
    :no_copy(wanted) => {
      versions = wanted.versions.map(version => version.title).join(" or ")
      [
        "{route_text(wanted.policy, wanted.route)} has no copy to use:",
        "  it needs the {versions} to be open in {places_text(wanted.places)}",
      ]
    }
    :near_miss(miss) => near_miss_lines(miss, advice)
    :unpermitted(unpermitted) => unpermitted_lines(unpermitted, advice)
    :banned_deposit(banned) => [
      "{banned.policy} bans the license {banned.license}, and deposit {banned.deposit} is already public under it.",
    ]
  }
}

fn near_miss_lines(miss: NearMiss, advice: Advice) -> List<Text> {
  closest = miss.closest
  heading = "{route_text(miss.policy, miss.route)} can't use the {closest.version.title} in {host_text(closest.host)}"
  at = advice.deposits.find_where(deposit => deposit.matches(closest))
    else return ["{heading}:"]
      + miss.faults.map(fault => "  {fault_text(fault, closest, :planned)}")

  state: CopyState = if advice.deposits[at].is_open(advice.today) { :open } else { :closed }
  ["{heading} (deposit {at + 1}):"]
    + miss.faults.map(fault => "  {fault_text(fault, closest, state)}")
}

fn unpermitted_lines(unpermitted: Unpermitted, advice: Advice) -> List<Text> {
  var lines: List<Text> = [
    "The journal doesn't permit deposit {unpermitted.deposit}, which is already public:",
  ]
  if numbered(unpermitted.deposit, advice) is some(made) and made.public is some(day) {
    lines.push("  it's {deposit_text(made)}, public since {day}")
  }

  if unpermitted.embargo_ends is some(day) {
    lines.push("  its embargo ends on {day}")
  } else {
    lines.push("  no permission covers that version, place and license")
  }

  lines
}

// A near miss's copy is still to be made, or is a recorded one. Its faults are worded to suit.
table CopyState | verb: Str  | before_upload: Str          | before_opening: Str {
  planned       | "would be" | "the first possible day is" | "the first possible day is"
  closed        | "is"       | "the copy was uploaded on"  | "the first possible day is"
  open          | "is"       | "the copy was uploaded on"  | "the copy counts as public from"
}

fn fault_text(fault: Fault, closest: OpenCopy, state: CopyState) -> Text {
  match fault {
    :needs_license(licenses) =>
      "it needs {licenses.join(" or ")}, but the copy {state.verb} under {closest.license}"
    :needs_deposit_by(deadline) =>
      "it needs a deposit by {deadline}, but {state.before_upload} {closest.deposit.from}"
    :needs_public_by(deadline) =>
      "it needs public access by {deadline}, but {state.before_opening} {closest.public.from}"
    :license_banned_by(policy) =>
      "the copy {state.verb} under {closest.license}, which {policy} bans"
  }
}

fn grantor_text(waiver: Waiver, advice: Advice) -> Text {
  name = waiver.policy() else return advice.journal
  applied =
    advice.policies.first_where(each => each.policy == name) else return "the issuer of {name}"
  if applied.grants_waivers { return applied.issuer }
  "{applied.issuer}, which doesn't normally grant waivers,"
}

fn request_text(waiver: Waiver) -> Text {
  match waiver {
    :concession(asked) =>
      "accept {term_text(asked.accepts)} for {route_text(asked.policy, asked.route)}"
    :lifted_ban(asked) => "lift the ban on {ban_text(asked.ban)} in {asked.policy}"
    :exemption(asked) => "excuse the paper from the open copy that {asked.policy} needs"
    :addendum(asked) => "permit {permission_text(asked.permission)}"
  }
}

fn term_text(term: Term) -> Text {
  match term {
    :place(place) => "a copy in {place_text(place)}"
    :version(version) => "the {version.title}"
    :license(license) => "the license {license}"
    :deposit_by(when) => "a deposit {deadline_text(when)}"
    :public_by(when) => "public access {deadline_text(when)}"
  }
}

fn permission_text(permission: Permission) -> Text {
  deposit = "the {permission.version.title} in {places_text(permission.places)}"
  "{deposit} under {permission.licenses.join(" or ")}, public {when_text(permission.embargo_ends)}"
}

fn deadline_text(when: When) -> Text {
  if when is :on(date) { "by {date}" } else { "{when}" }
}

fn when_text(when: When) -> Text {
  if when is :on(date) { "on {date}" } else { "{when}" }
}

fn route_text(policy: Str, route: Str) -> Text { "{policy} (route \"{route}\")" }

fn ban_text(ban: Ban) -> Text {
  match ban {
    :license(license) => "the license {license}"
    :model(model) => "{model.name} publishing"
  }
}

fn places_text(places: [Place]) -> Text { places.map(place_text).join(" or ") }

fn place_text(place: Place) -> Text {
  match place {
    :journal => "the journal"
    :any_repository => "any repository"
    :kind(kind) => "any {kind.name} repository"
    :repository(name) => name
  }
}

fn cost_line(cost: Cost, currency: Str) -> Text {
  due = "Cost: {money_text(cost.due)} {currency}"
  agreement = cost.agreement else return due
  "{due} ({agreement} covers {money_text(cost.covered)} of {money_text(cost.fee)})"
}

fn money_text(amount: Money) -> Text { amount.text().with_commas() }

fn trigger_text(trigger: Trigger) -> Text {
  match trigger {
    :grant(number) => "grant {number}"
    :author(name) => name
  }
}

fn host_text(host: Host) -> Text {
  match host {
    :journal => "the journal"
    :repository(archive) => archive.name
  }
}

fn window_text(window: Window) -> Text {
  deadline = window.by else return "no earlier than {window.from}"
  if deadline == window.from { return "on {deadline}, and no earlier" }
  "by {deadline}, and no earlier than {window.from}"
}
