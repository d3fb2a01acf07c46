// Writes verdicts for people, or as JSON.
import json
import printf
import ./faults { Fault }
import ./grading { Verdict, Weakness }
import ./site { Seconds }

pub fn as_json(verdicts: [Verdict]) -> Text { json.pretty(json.encode(verdicts)) + "\n" }

pub fn as_text(verdicts: [Verdict]) -> Text {
  var lines = List<Text>()
  for verdict in verdicts {
    lines.push(headline(verdict))
    if verdict.weakness is some(weakness) {
      faults = weakness.faults.map(fault => "{fault.component} {fault.trouble.phrase}")
      lines.push("  not {weakness.prevents}: {outcome(weakness)}")
      lines.push("  because {faults.join(", ")}")
    }
  }

  lines.push("promises kept: {verdicts.count(verdict => verdict.promise_kept)} of {verdicts.size}")

  // A line break in a name could otherwise pass for another rack's verdict.
  lines.map(line => "{printf.replace_control_chars(line)}\n").join("")
}

fn headline(verdict: Verdict) -> Text {
  promise = if verdict.promise_kept { "promised" } else { "BELOW the promised" }
  "{verdict.rack}: {verdict.grade else "no grade"} ({promise} {verdict.promised})"
}

fn outcome(weakness: Weakness) -> Text {
  trial = match (weakness.failed, weakness.blackouts) {
    (none, false) => "on a normal day"
    (none, true) => "during the blackouts"
    (some(failed), false) => "without {failed}"
    (some(failed), true) => "without {failed} during the blackouts"
  }

  "{trial}, it loses {weakness.loses.name} {moment(weakness.second)}"
}

fn moment(second: Seconds) -> Text {
  if second == 0 { return "at once" }
  clock = [second / 3600 % 24, second / 60 % 60, second % 60].map(part => part.zero_pad(2))
  "at {clock.join(":")} on day {second / 86_400 + 1}"
}

expect moment(86_399) == "at 23:59:59 on day 1"
expect moment(86_400) == "at 00:00:00 on day 2"

test "a name can't add a line to the report" {
  verdict = Verdict {
    rack: "r1: gold\nr2",
    promised: "gold",
    grade: none,
    promise_kept: false,
    weakness: none,
  }

  expect as_text([verdict]).lines().size == 2
}

test "a weakness says that it took both a failure and the blackouts" {
  weakness = Weakness {
    prevents: "gold",
    failed: "gen-a",
    blackouts: true,
    second: 90_061,
    loses: :power,
    faults: [Fault { component: "gen-b", trouble: :out_of_fuel }],
  }

  verdict = Verdict { rack: "r1", promised: "gold", grade: "silver", promise_kept: false, weakness }
  expect as_text([verdict]).lines() == [
    "r1: silver (BELOW the promised gold)",
    "  not gold: without gen-a during the blackouts, it loses power at 01:01:01 on day 2",
    "  because gen-b is out of fuel",
    "promises kept: 0 of 1",
  ]
}
