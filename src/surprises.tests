// Rules that can surprise a user, by flattering a grade or by giving a low one. README.md warns of
// each, or NOTES.md gives it.
import json
import server/scenarios { CommandResult, run_command }
import ./main
import ./results { grades, lines_of, report_on }
import ./sales { Order, answer_orders }
import ./site {
  Battery, Blackout, Cooler, Feed, Generator, Grade, Name, Rack, Schedule, Seconds, Site, Switch,
  WattHours, Watts,
}

fn rack(name: Name, watts: Watts, from: Name) -> Rack {
  Rack { name, watts, from: [from], cooled_by: ["c"], promised: "bronze" }
}

// Rack r and its cooler draw from one component. The grid is out from 01:00 to 02:00.
fn one_rack(watts: Watts, from: Name) -> Site {
  Site {
    feeds: [Feed { name: "grid", watts: 10_000 }],
    coolers: [Cooler { name: "c", watts: 0, from: [from], removes_watts: 100_000 }],
    racks: [rack("r", watts, from)],
    grades: [Grade { name: "bronze" }, Grade { name: "silver", blackouts: true }],
    schedule: Schedule { minutes: 180, blackouts: [Blackout { start_minute: 60, minutes: 60 }] },
  }
}

// grid ─┬─ ats ── r and c
//    g ─┘
fn on_generator(start_seconds: Seconds) -> Site {
  Site {
    ..one_rack(6000, "ats"),
    switches: [Switch { name: "ats", watts: 10_000, from: ["grid", "g"] }],
    generators: [Generator { name: "g", watts: 10_000, start_seconds }],
  }
}

// grid ── u ── r and c
fn on_battery(watts: Watts, watt_hours: WattHours) -> Site {
  Site {
    ..one_rack(watts, "u"),
    batteries: [Battery { name: "u", watts: 10_000, from: "grid", watt_hours, charge_watts: 0 }],
  }
}

// The report on a rack that doesn't have this on a normal day.
fn no_grade(name: Str, need: Str, overloaded: Str) -> List<Text> {
  [
    "{name}: no grade (BELOW the promised bronze)",
    "not bronze: on a normal day, it loses {need} at once",
    "because {overloaded} is overloaded",
  ]
}

test "a 1 W load that's wired straight to a generator hides its start time" {
  var site = on_generator(30)
  expect report_on(site) == [
    "r: bronze (promised bronze)",
    "not silver: during the blackouts, it loses power at 01:00:00 on day 1",
    "because grid is blacked out, g is still starting",
  ]

  site.racks.push(rack("r2", 1, "g"))
  expect grades(site) == ["silver", "silver"]
}

test "a shed rack drains no battery" {
  var site = on_battery(5000, 6000)
  site.racks.push(rack("r2", 5000, "u"))
  expect report_on(site) == ["r", "r2"][..].flat_map(name => [
    "{name}: bronze (promised bronze)",
    "not silver: during the blackouts, it loses power at 01:36:00 on day 1",
    "because u is empty, grid is blacked out",
  ])

  site.racks[1].watts = 5001
  expect report_on(site) == ["r: silver (promised bronze)"] + no_grade("r2", "power", "u")
}

test "a short schedule lets a battery stand in for a second feed" {
  var site = on_battery(10_000, 1000)
  site.grades[1] = Grade { name: "silver", failures: [:feed] }
  site.schedule = Schedule { minutes: 6 }
  expect grades(site) == ["silver"]

  site.schedule.minutes = 7
  expect report_on(site) == [
    "r: bronze (promised bronze)",
    "not silver: without grid, it loses power at 00:06:00 on day 1",
    "because u is empty, grid has failed",
  ]
}

test "during the blackouts, a grade removes only the kinds that it lists itself" {
  var site = on_generator(0)
  site.grades[1] = Grade { name: "silver", failures: [:generator] }
  site.grades.push(Grade { name: "gold", blackouts: true, failures: [:feed] })
  expect grades(site) == ["gold"]

  site.grades[2].failures.push(:generator)
  expect report_on(site) == [
    "r: silver (promised bronze)",
    "not gold: without g during the blackouts, it loses power at 01:00:00 on day 1",
    "because grid is blacked out, g has failed",
  ]
}

test "power isn't moved to make room at a parallel switch" {
  var site = one_rack(10_000, "bus")
  site.feeds = [Feed { name: "a", watts: 10_000 }, Feed { name: "b", watts: 10_000 }]
  site.switches = [Switch { name: "bus", watts: 10_000, from: ["a", "b"], parallel: true }]
  site.racks.push(rack("r2", 10_000, "a"))
  expect grades(site) == ["bronze", none]
  expect report_on(site)[3..] == no_grade("r2", "power", "a")

  site.switches[0].from = ["b", "a"]
  expect grades(site) == ["bronze", "bronze"]
}

test "an order may take the power of a rack that has no grade, and may have a grade's name"
    with scenarios {
  var site = on_generator(0)
  site.coolers[0].removes_watts = 5999
  site.coolers.push(Cooler { name: "c2", watts: 0, from: ["ats"], removes_watts: 100_000 })
  expect report_on(site) == no_grade("r", "cooling", "c")

  order = Order {
    name: "silver",
    watts: 10_000,
    from: ["ats"],
    cooled_by: ["c2"],
    promised: "silver",
  }

  expect lines_of(answer_orders(site, [order]).verdicts)[..3] == no_grade("r", "power", "ats")

  stdout = "silver: accepted (10000 W, silver)\norders accepted: 1 of 1\npromises kept: 1 of 2\n"
  scenarios.run(main.main, autostart: false, files: [("orders.json", json.encode([order]))], () => {
    expect run_command("--orders orders.json", input: json.encode(site))
      == CommandResult { exit_code: 0, stdout }
  })
}
