// These tests run the real main on a simulated machine.
import printf
import server/scenarios { CommandResult, run_command }
import ./samples { gold_order, two_feeds }

const example: Str = embed "../examples/midrand.json"
const example_orders: Str = embed "../examples/orders.json"
const example_report: Str = embed "../examples/midrand.out"

const one_rack = `
  {
    "feeds": [{"name": "grid", "watts": 1100}],
    "coolers": [{"name": "c", "watts": 100, "from": ["grid"], "removes_watts": 1000}],
    "racks": [{"name": "r", "watts": 1000, "from": ["grid"], "cooled_by": ["c"], "promised": "a"}],
    "grades": [{"name": "a"}, {"name": "b", "failures": ["feed"]}],
    "schedule": {"minutes": 60}
  }
  `

fn with_tool(scene: fn()) {
  scenarios.run(main, autostart: false, files: [("site.json", example)], scene)
}

fn refusal(message: Str) -> CommandResult {
  CommandResult { exit_code: 2, stderr: "rackgrade: {message}\n" }
}

test "a broken promise exits with 1" with scenarios {
  with_tool(() => {
    expect run_command("site.json") == CommandResult { exit_code: 1, stdout: example_report }
    expect run_command("", input: one_rack.replace("1100", "1099")) == CommandResult {
      exit_code: 1,
      stdout: """
        r: no grade (BELOW the promised a)
          not a: on a normal day, it loses power at once
          because grid is overloaded
        promises kept: 0 of 1

        """,
    }
  })
}

test "kept promises exit with 0, and can be printed as JSON" with scenarios {
  expected = `{"rack":"r","promised":"a","grade":"a","promise_kept":true,"weakness":`
    + `{"prevents":"b","failed":"grid","blackouts":false,"second":0,"loses":"power",`
    + `"faults":[{"component":"grid","trouble":"failed"}]}}`
  with_tool(() => {
    expect run_command("--json", input: one_rack)
      == CommandResult { stdout: json.pretty("[{expected}]") + "\n" }
  })
}

test "a site that can't be graded exits with 2" with scenarios {
  with_tool(() => {
    expect run_command("x") == refusal(`"x": no such file or folder`)
    expect run_command("", input: one_rack.replace("1100", "1.5"))
      == refusal(`line 2: "feeds[0].watts": must be a whole number`)
    expect run_command("", input: one_rack.replace(`["c"]`, `["d"]`))
      == refusal("'r' is cooled by 'd', which isn't a cooler")
  })
}

test "a grade with blackouts is refused if the schedule has none" with scenarios {
  schedule = each(`"minutes": 60`, `"minutes": 60, "blackouts": []`)
  calm = one_rack.replace(`"minutes": 60`, schedule)
  with_tool(() => {
    expect run_command("", input: calm.replace(`"failures": ["feed"]`, `"blackouts": true`))
      == refusal("'b' asks for blackouts, but the schedule has no blackouts")
    expect run_command("", input: calm).exit_code == 0
  })
}

test "a switch that shares and isn't parallel is refused by name" with scenarios {
  flags = each(`"share": true`, `"share": true, "parallel": false`)
  switches = `"switches": [{"name": "bus", "watts": 1, "from": ["grid"], ` + flags + "}], "
  with_tool(() => {
    expect run_command("", input: one_rack.replace(`"racks"`, switches + `"racks"`))
      == refusal("'bus' shares its load, but isn't a parallel switch")
  })
}

test "a damaged site is graded or refused, with no panic" (position: u16, new_byte: u8?) {
  var source = copy one_rack.bytes
  at = Int(position) % source.size
  if new_byte is some(byte) { source[at] = byte } else { source.truncate(at) }
  site = Site.from_json(source) catch _ { return }
  verdicts = grade_racks(site) catch _ { return }
  expect verdicts.size == site.racks.size
}

// Runs the command on the site, with these orders in a file, and expects the result.
fn expect_answers(site: Site, orders: Str, expected: CommandResult, flags: Str = "") {
  scenarios.run(main, autostart: false, files: [("orders.json", orders)], () => {
    expect run_command("{flags}--orders orders.json", input: json.encode(site)) == expected
  })
}

test "each order gets a line, and a refused one its blockers and offers" with scenarios {
  orders = [gold_order("n1", 3000), gold_order("n2", 3000), gold_order("n3", 1000)]
  stdout = """
    n1: accepted (3000 W, gold)
    n2: REFUSED (3000 W, gold)
      n2: bronze (BELOW the promised gold)
        not gold: without a, it loses power at once
        because a has failed, b is overloaded
      could have 1000 W at gold
      could have 3000 W at bronze
    n3: accepted (1000 W, gold)
    orders accepted: 2 of 3
    promises kept: 3 of 3

    """
  expect_answers(two_feeds(), json.encode(orders), CommandResult { exit_code: 1, stdout })
}

test "several blockers come in the site's order, and there may be nothing to offer" with scenarios {
  var site = two_feeds()
  site.coolers[0].removes_watts = 6000
  site.racks[0].promised = "bronze"
  stdout = """
    n1: REFUSED (7000 W, gold)
      r1: no grade (BELOW the promised bronze)
        not bronze: on a normal day, it loses cooling at once
        because c is overloaded
      n1: no grade (BELOW the promised gold)
        not bronze: on a normal day, it loses cooling at once
        because c is overloaded
      nothing to offer
    orders accepted: 0 of 1
    promises kept: 1 of 1

    """
  orders = json.encode([gold_order("n1", 7000)])
  expect_answers(site, orders, CommandResult { exit_code: 1, stdout })
}

test "accepted orders exit with 0, even where an old promise is broken" with scenarios {
  var site = two_feeds()
  site.racks[0].from = ["a"]
  order = Order { ..gold_order("n\n1", 2000), promised: "bronze" }
  name = printf.replace_control_chars(order.name)
  stdout = "{name}: accepted (2000 W, bronze)\norders accepted: 1 of 1\npromises kept: 1 of 2\n"
  expect_answers(site, json.encode([order]), CommandResult { stdout })
}

test "an empty list of orders exits with 0" with scenarios {
  stdout = "orders accepted: 0 of 0\npromises kept: 1 of 1\n"
  expect_answers(two_feeds(), "[]", CommandResult { stdout })
}

test "answers can be printed as JSON" with scenarios {
  var site = two_feeds()
  site.coolers[0].removes_watts = 7500
  orders = [gold_order("n1", 3000), Order { ..gold_order("r1", 100), change: true }]
  expected = `{"answers":[{"order":"n1","accepted":false,"blocked_by":[{"rack":"n1",`
    + `"promised":"gold","grade":null,"promise_kept":false,"weakness":{"prevents":"bronze",`
    + `"failed":null,"blackouts":false,"second":0,"loses":"cooling",`
    + `"faults":[{"component":"c","trouble":"overloaded"}]}}],`
    + `"offer_watts":1500,"offer_grade":null},`
    + `{"order":"r1","accepted":true,"blocked_by":[],"offer_watts":null,"offer_grade":null}],`
    + `"verdicts":[{"rack":"r1","promised":"gold","grade":"gold","promise_kept":true,`
    + `"weakness":null}]}`
  stdout = json.pretty(expected) + "\n"
  expect_answers(site, json.encode(orders), CommandResult { exit_code: 1, stdout }, "--json ")
}

test "a bad order exits with 2 and is named, and no answers are printed" with scenarios {
  n2 = gold_order("n2", 1)
  (second, message) = each(
    (gold_order("r1", 1), "the order 'r1' is invalid: the name 'r1' is used twice"),
    (gold_order("n1", 1), "two orders are named 'n1'"),
    (Order { ..n2, change: true }, "the order 'n2' is a change, but the site has no such rack"),
    (
      Order { ..n2, promised: "tin" },
      "the order 'n2' is invalid: 'n2' is promised 'tin', which isn't a grade",
    ),
    (
      Order { ..n2, from: ["z"] },
      "the order 'n2' is invalid: 'n2' draws from 'z', which isn't a feed, a switch, a generator or a battery",
    ),
  )

  expect_answers(two_feeds(), json.encode([gold_order("n1", 1000), second]), refusal(message))
}

const two_orders = `
  [
    {"name": "n1", "watts": 1000, "from": ["a", "b"], "cooled_by": ["c"], "promised": "gold"},
    {"name": "n2", "watts": 2000, "from": ["a"], "cooled_by": ["c"], "promised": "bronze"}
  ]
  `

test "orders that can't be read are called the orders, and named if they can be" with scenarios {
  (written, instead, message) = each(
    ("2000", "-1", ` at 'n2': line 3: "[1].watts": must be 0 to 1000000000000`),
    (`["a"]`, "[]", ` at 'n2': line 3: "[1].from": can't be empty`),
    (`"watts": 2000, `, "", ` at 'n2': line 3: "[1].watts": is needed`),
    (
      `"bronze"`,
      `"bronze", "chnage": true`,
      ` at 'n2': line 3: "[1]": line 3: chnage isn't allowed here. Did you mean change?`,
    ),
    (`"name": "n2"`, `"name": 2`, `: line 3: "[1].name": must be a string`),
    ("\n]", "", ": line 3: must be JSON, but ends too soon"),
  )

  orders = two_orders.replace(written, instead)
  expect_answers(two_feeds(), orders, refusal("can't read the orders{message}"))
}

test "a missing file of orders exits with 2" with scenarios {
  with_tool(() => {
    expect run_command("site.json --orders x")
      == refusal(`can't read the orders: "x": no such file or folder`)
  })
}

test "--orders may be given only once" with scenarios {
  files = [("site.json", example), ("orders.json", example_orders), ("empty.json", "[]")]
  scenarios.run(main, autostart: false, files: files.map(x => (x.0, x.1.bytes)), () => {
    second = each("--orders empty.json", "--orders orders.json", "--orders=empty.json")
    expect run_command("--orders orders.json {second} site.json")
      == refusal("--orders may be given only once")
  })
}

test "--json may be repeated, which hides nothing" with scenarios {
  with_tool(() => {
    expect run_command("--json --json site.json") == run_command("--json site.json")
  })
}

test "a bad site is refused with orders as it is without" with scenarios {
  var site = two_feeds()
  site.racks[0].cooled_by = ["d"]
  expect_answers(site, two_orders, refusal("'r1' is cooled by 'd', which isn't a cooler"))
}
