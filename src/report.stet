// Puts advice into words for the authors.
import ./copies { Host, OpenCopy, Window }
import ./fees { Cost, Money }
import ./finder { Advice, Applied, Blocked }
import ./plans { Plan }
import ./scopes { Trigger }

pub fn describe(advice: Advice) -> Text {
  var sections: List<Text> = [
    "{advice.title}\n{advice.journal}, as of {advice.today}",
    policies_section(advice.policies),
  ]

  if advice.plans.is_empty() { sections.push("No plan satisfies every policy.") }
  for at, plan in advice.plans { sections.push(plan_section(at + 1, plan, advice.currency)) }
  for blocked in advice.blocked { sections.push(blocked_section(blocked, advice.currency)) }
  sections.join("\n\n")
}

fn section(heading: Str, lines: [Text]) -> Text {
  heading + lines.map(line => "\n  {line}").join("")
}

fn policies_section(policies: [Applied]) -> Text {
  if policies.is_empty() { return "No policy in the catalog applies." }
  lines = policies.map(
    applied => "{applied.policy} ({applied.issuer}), through {applied.because_of.map(trigger_text).join(", ")}"
  )
  section("Policies that apply", lines)
}

fn plan_section(number: Int, plan: Plan, currency: Str) -> Text {
  var lines: List<Text> = [cost_line(plan.cost, currency)]
  if plan.journal_copy is some(open) {
    lines.push(
      "The journal opens the {open.version.title} under {open.license} on {open.public.from}."
    )
  }

  for deposit in plan.deposits {
    lines.push(
      "Deposit the {deposit.version.title} in {host_text(deposit.host)} under {deposit.license}:"
    )
    lines.push("  upload it {window_text(deposit.deposit)}")
    lines.push("  make it public {window_text(deposit.public)}")
  }

  for taken in plan.routes {
    served_by = "the {taken.version.title} in {host_text(taken.host)}"
    lines.push("{taken.policy} is met by {served_by} (route \"{taken.route}\").")
  }

  section("Plan {number}: {plan.option}", lines)
}

fn blocked_section(blocked: Blocked, currency: Str) -> Text {
  section("Blocked: {blocked.option}", [cost_line(blocked.cost, currency)])
}

fn cost_line(cost: Cost, currency: Str) -> Text {
  due = "Cost: {money_text(cost.due)} {currency}"
  agreement = cost.agreement else return due
  "{due} ({agreement} covers {money_text(cost.covered)} of {money_text(cost.fee)})"
}

fn money_text(amount: Money) -> Text { amount.text().with_commas() }

fn trigger_text(trigger: Trigger) -> Text {
  match trigger {
    :grant(number) => "grant {number}"
    :author(name) => name
  }
}

fn host_text(host: Host) -> Text {
  match host {
    :journal => "the journal"
    :repository(archive) => archive.name
  }
}

fn window_text(window: Window) -> Text {
  deadline = window.by else return "no earlier than {window.from}"
  if deadline == window.from { return "on {deadline}, and no earlier" }
  "by {deadline}, and no earlier than {window.from}"
}
