// These tests run the real main on a simulated machine.
import server/scenarios { CommandResult, run_command }

const example: Str = embed "../examples/midrand.json"
const example_report: Str = embed "../examples/midrand.out"

const one_rack = `
  {
    "feeds": [{"name": "grid", "watts": 1100}],
    "coolers": [{"name": "c", "watts": 100, "from": ["grid"], "removes_watts": 1000}],
    "racks": [{"name": "r", "watts": 1000, "from": ["grid"], "cooled_by": ["c"], "promised": "a"}],
    "grades": [{"name": "a"}, {"name": "b", "failures": ["feed"]}],
    "schedule": {"minutes": 60}
  }
  `

fn with_tool(scene: fn()) {
  scenarios.run(main, autostart: false, files: [("site.json", example)], scene)
}

fn refusal(message: Str) -> CommandResult {
  CommandResult { exit_code: 2, stderr: "rackgrade: {message}\n" }
}

test "a broken promise exits with 1" with scenarios {
  with_tool(() => {
    expect run_command("site.json") == CommandResult { exit_code: 1, stdout: example_report }
    expect run_command("", input: one_rack.replace("1100", "1099")) == CommandResult {
      exit_code: 1,
      stdout: """
        r: no grade (BELOW the promised a)
          not a: on a normal day, it loses power at once
          because grid is overloaded
        promises kept: 0 of 1

        """,
    }
  })
}

test "kept promises exit with 0, and can be printed as JSON" with scenarios {
  expected = `{"rack":"r","promised":"a","grade":"a","promise_kept":true,"weakness":`
    + `{"prevents":"b","failed":"grid","blackouts":false,"second":0,"loses":"power",`
    + `"faults":[{"component":"grid","trouble":"failed"}]}}`
  with_tool(() => {
    expect run_command("--json", input: one_rack)
      == CommandResult { stdout: json.pretty("[{expected}]") + "\n" }
  })
}

test "a site that can't be graded exits with 2" with scenarios {
  with_tool(() => {
    expect run_command("x") == refusal(`"x": no such file or folder`)
    expect run_command("", input: one_rack.replace("1100", "1.5"))
      == refusal(`line 2: "feeds[0].watts": must be a whole number`)
    expect run_command("", input: one_rack.replace(`["c"]`, `["d"]`))
      == refusal("'r' is cooled by 'd', which isn't a cooler")
  })
}

test "a grade with blackouts is refused if the schedule has none" with scenarios {
  schedule = each(`"minutes": 60`, `"minutes": 60, "blackouts": []`)
  calm = one_rack.replace(`"minutes": 60`, schedule)
  with_tool(() => {
    expect run_command("", input: calm.replace(`"failures": ["feed"]`, `"blackouts": true`))
      == refusal("'b' asks for blackouts, but the schedule has no blackouts")
    expect run_command("", input: calm).exit_code == 0
  })
}

test "a damaged site is graded or refused, with no panic" (position: u16, new_byte: u8?) {
  var source = copy one_rack.bytes
  at = Int(position) % source.size
  if new_byte is some(byte) { source[at] = byte } else { source.truncate(at) }
  site = Site.from_json(source) catch _ { return }
  verdicts = grade_racks(site) catch _ { return }
  expect verdicts.size == site.racks.size
}
