// Writes verdicts and answers for people, or as JSON.
import json
import printf
import ./faults { Fault }
import ./grading { Verdict, Weakness }
import ./sales { Answer, Decisions, Order }
import ./site { Seconds }

pub fn as_json(verdicts: [Verdict]) -> Text { json.pretty(json.encode(verdicts)) + "\n" }

pub fn as_text(verdicts: [Verdict]) -> Text {
  printable(verdicts.flat_map(verdict_lines) + [promises_kept(verdicts)])
}

pub fn decisions_as_json(decisions: Decisions) -> Text {
  json.pretty(json.encode(decisions)) + "\n"
}

pub fn decisions_as_text(orders: [Order], decisions: Decisions) -> Text {
  var lines = List<Text>()
  for at, answer in decisions.answers {
    order = orders[at]
    decision = if answer.accepted { "accepted" } else { "REFUSED" }
    lines.push("{order.name}: {decision} ({order.watts} W, {order.promised})")
    if not answer.accepted {
      details = answer.blocked_by.flat_map(verdict_lines) + offer_lines(order, answer)
      lines.append(details.map(line => "  {line}"))
    }
  }

  lines.push("orders accepted: {decisions.answers.count(it => it.accepted)} of {orders.size}")
  lines.push(promises_kept(decisions.verdicts))
  printable(lines)
}

// A line break in a name could otherwise pass for another rack's verdict.
fn printable(lines: [Text]) -> Text {
  lines.map(line => "{printf.replace_control_chars(line)}\n").join("")
}

fn promises_kept(verdicts: [Verdict]) -> Text {
  "promises kept: {verdicts.count(verdict => verdict.promise_kept)} of {verdicts.size}"
}

fn offer_lines(order: Order, answer: Answer) -> List<Text> {
  var lines = List<Text>()
  if answer.offer_watts is some(watts) { lines.push("could have {watts} W at {order.promised}") }
  if answer.offer_grade is some(grade) { lines.push("could have {order.watts} W at {grade}") }
  if lines.is_empty() { ["nothing to offer"] } else { lines }
}

fn verdict_lines(verdict: Verdict) -> List<Text> {
  weakness = verdict.weakness else return [headline(verdict)]
  faults = weakness.faults.map(fault => "{fault.component} {fault.trouble.phrase}")
  [
    headline(verdict),
    "  not {weakness.prevents}: {outcome(weakness)}",
    "  because {faults.join(", ")}",
  ]
}

fn headline(verdict: Verdict) -> Text {
  promise = if verdict.promise_kept { "promised" } else { "BELOW the promised" }
  "{verdict.rack}: {verdict.grade else "no grade"} ({promise} {verdict.promised})"
}

fn outcome(weakness: Weakness) -> Text {
  trial = match (weakness.failed, weakness.blackouts) {
    (none, false) => "on a normal day"
    (none, true) => "during the blackouts"
    (some(failed), false) => "without {failed}"
    (some(failed), true) => "without {failed} during the blackouts"
  }

  "{trial}, it loses {weakness.loses.name} {moment(weakness.second)}"
}

fn moment(second: Seconds) -> Text {
  if second == 0 { return "at once" }
  clock = [second / 3600 % 24, second / 60 % 60, second % 60].map(part => part.zero_pad(2))
  "at {clock.join(":")} on day {second / 86_400 + 1}"
}

expect moment(86_399) == "at 23:59:59 on day 1"
expect moment(86_400) == "at 00:00:00 on day 2"

test "a name can't add a line to the report" {
  verdict = Verdict {
    rack: "r1: gold\nr2",
    promised: "gold",
    grade: none,
    promise_kept: false,
    weakness: none,
  }

  expect as_text([verdict]).lines().size == 2
}

test "a weakness says that it took both a failure and the blackouts" {
  weakness = Weakness {
    prevents: "gold",
    failed: "gen-a",
    blackouts: true,
    second: 90_061,
    loses: :power,
    faults: [Fault { component: "gen-b", trouble: :out_of_fuel }],
  }

  verdict = Verdict { rack: "r1", promised: "gold", grade: "silver", promise_kept: false, weakness }
  expect as_text([verdict]).lines() == [
    "r1: silver (BELOW the promised gold)",
    "  not gold: without gen-a during the blackouts, it loses power at 01:01:01 on day 2",
    "  because gen-b is out of fuel",
    "promises kept: 0 of 1",
  ]
}
