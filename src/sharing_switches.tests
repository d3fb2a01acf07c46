// What racks get from a sharing switch: how it divides their load, how its batteries recharge, and
// which generators start behind it.
import json
import random
import ./allocation { Need }
import ./grading { grade_racks }
import ./results { grades, report_on }
import ./sales { Order, answer_orders }
import ./samples { paralleled, sharing, transfer }
import ./site {
  Battery, Blackout, Feed, Generator, PositiveMinutes, Rack, Schedule, Seconds, Site, Switch,
}

const all_empty = "u1 is empty, grid is blacked out, u2 is empty, u3 is empty"

// The report if the rack loses power at this time during the blackouts.
fn dark_at(time: Str, faults: Str = all_empty, rack: Str = "r") -> List<Text> {
  [
    "{rack}: bronze (BELOW the promised silver)",
    "not silver: during the blackouts, it loses power at {time} on day 1",
    "because {faults}",
  ]
}

// ---- Dividing a load ----

test "three modules that share a load run down together" {
  expect report_on(paralleled()) == [
    "r: silver (promised silver)",
    "not gold: without u1 during the blackouts, it loses power at 02:20:00 on day 1",
    "because u1 has failed, u2 is empty, grid is blacked out, u3 is empty",
  ]
}

test "without sharing, the last module is left with too much" {
  source = json.encode(paralleled()).replace(`,"share":true`, each(`,"share":false`, ""))
  expect report_on(Site.from_json(source))
    == dark_at("02:30:00", "u1 is empty, grid is blacked out, u2 is empty, u3 is overloaded")
}

test "the modules carry a blackout for all the energy that they hold, and no longer" {
  var site = paralleled()
  site.schedule.blackouts[0].minutes = 120
  expect grades(site) == ["silver"]

  site.schedule.blackouts[0].minutes = 121
  expect report_on(site) == dark_at("03:00:00")
}

test "when one module is empty, the others share its part" {
  var site = paralleled()
  site.batteries[0].watt_hours = 40_000
  expect report_on(site) == dark_at("02:36:00")
}

test "an odd watt goes to the first input" {
  var site = paralleled()
  site.batteries = []
  site.feeds.append([Feed { name: "a", watts: 5000 }, Feed { name: "b", watts: 5000 }])
  site.switches[0].from = ["a", "b"]
  r = Rack { ..site.racks[0], watts: 5001, promised: "bronze" }
  site.racks = [
    r,
    Rack { ..r, name: "ra", watts: 2499, from: ["a"] },
    Rack { ..r, name: "rb", watts: 2500, from: ["b"] },
  ]
  expect grades(site) == ["bronze", "bronze", "bronze"]

  site.racks[1].watts = 2500
  expect grades(site) == ["bronze", none, "bronze"]
}

test "a generator joins in the second that it has started" {
  var site = paralleled()
  site.batteries = []
  site.generators = [
    Generator { name: "g1", watts: 100_000, start_seconds: 0, fuel_watt_hours: 20_000 },
    Generator { name: "g2", watts: 100_000, start_seconds: 600 },
  ]
  site.switches[0].from = ["g1", "g2"]
  site.switches.push(Switch { ..transfer("ats", ["grid", "bus"]), watts: 300_000 })
  site.coolers[0].from = ["ats"]
  r = Rack { ..site.racks[0], watts: 60_000, from: ["ats"] }
  site.racks = [r, Rack { ..r, name: "r0", watts: 0, from: ["grid", "g1"] }]

  site.switches[0].share = each(true, false)
  time = if site.switches[0].share { "01:30:00" } else { "01:20:00" }
  expect report_on(site) == [
    "r: gold (promised silver)",
    "r0: bronze (BELOW the promised silver)",
    "not silver: during the blackouts, it loses power at {time} on day 1",
    "because grid is blacked out, g1 is out of fuel",
  ]
}

test "an order is judged on the site with its sharing" {
  var site = paralleled()
  site.racks[0].watts = 120_000
  site.schedule.blackouts[0].minutes = 120
  order = Order { name: "n1", watts: 60_000, from: ["bus"], cooled_by: ["c"], promised: "silver" }
  answer = answer_orders(site, [order]).answers[0]
  expect not answer.accepted and answer.offer_watts == 30_000 and answer.offer_grade is none
  expect answer.blocked_by.map(it => it.rack) == ["r", "n1"]
  for it in answer.blocked_by {
    expect it.weakness?.loses == :power and it.weakness?.second == 160 * 60
  }
}

test "a sharing switch can fail" {
  var site = paralleled()
  site.grades[2].failures = [:switch]
  expect report_on(site)[1..]
    == ["not gold: without bus, it loses power at once", "because bus has failed"]
}

test "a sharing switch adds its inputs together, even if one can't carry an equal share" {
  var site = paralleled()
  site.batteries[0].watts = 20_000
  site.racks[0].watts = 220_000
  expect grades(site) == ["bronze"]

  site.racks[0].watts = 220_001
  expect report_on(site)[1..] == [
    "not bronze: on a normal day, it loses power at once",
    "because u1 is overloaded, u2 is overloaded, u3 is overloaded",
  ]
}

test "a battery's recharge is divided too" {
  var site = paralleled()
  site.feeds.push(Feed { name: "cable", watts: 300_000, from: "bus" })
  site.batteries.push(Battery {
    ..site.batteries[0],
    name: "v",
    from: "cable",
    charge_watts: 90_000,
  })

  site.racks = [
    Rack { ..site.racks[0], watts: 90_000, from: ["v"] },
    Rack { ..site.racks[0], name: "r0", watts: 0, from: ["u1"] },
  ]
  site.batteries[0].watt_hours = 30_000

  // v gives an hour of r's load, and then u1 has a third of that load and of the recharge.
  site.schedule.blackouts.push(Blackout { start_minute: 0, minutes: 60, feeds: ["cable"] })
  expect grade_racks(site)[1].weakness?.second == 90 * 60
}

// ---- Recharging ----

// Three modules of 1,000 W and 1,000 Wh carry 1,500 W. The first blackout leaves 250 Wh between
// them, and the grid then has 450 W to spare for two hours, until a second one begins at 04:50.
fn short_gap(second_blackout: PositiveMinutes) -> Site {
  var site = paralleled()
  site.feeds[0].watts = 1950
  site.racks[0].watts = 1500
  for edit it in site.batteries {
    it.watts = 1000
    it.watt_hours = 1000
    it.charge_watts = 500
  }

  site.grades.truncate(2)
  site.schedule = Schedule {
    minutes: 600,
    blackouts: [
      Blackout { start_minute: 60, minutes: 110 },
      Blackout { start_minute: 290, minutes: second_blackout },
    ],
  }

  site
}

test "identical modules recharge together, so all that they get back can be used" {
  expect grades(short_gap(each(40, 46))) == ["silver"]
  expect report_on(short_gap(47)) == dark_at("05:36:00")
}

test "modules that don't share are no bank" {
  var site = short_gap(40)
  site.switches[0].share = false
  expect report_on(site)
    == dark_at("02:30:00", "u1 is empty, grid is blacked out, u2 is empty, u3 is overloaded")
}

test "the others divide what a small charger can't take" {
  var site = short_gap(47)
  site.batteries[2].charge_watts = 50
  expect report_on(site) == dark_at("05:36:00")
}

test "a bank recharges in the turn of whichever of its batteries is listed first" {
  var site = short_gap(47)
  site.feeds[0].watts = 2100
  site.racks.push(Rack { ..site.racks[0], name: "rv", watts: 150, from: ["v"] })
  site.coolers[0].from = ["bus", "v"]
  site.batteries.insert(1, Battery { ..site.batteries[0], name: "v", watt_hours: 300 })
  expect report_on(site)
    == dark_at("05:36:00") + dark_at("05:00:00", "v is empty, grid is blacked out", rack: "rv")

  site.batteries.swap(0, 1)
  expect report_on(site) == dark_at("05:25:00") + ["rv: silver (promised silver)"]
}

test "modules recharge together, so they start the next blackout alike" {
  var site = paralleled()
  site.feeds[0].watts = 200_000
  for edit it in site.batteries { it.charge_watts = 50_000 }

  // An hour's spare power gives back 50 kWh, so between them they hold 80 minutes of r's load.
  // u3 gets no odd watt, which costs the last second.
  site.schedule.blackouts = [
    Blackout { start_minute: 0, minutes: 60 },
    Blackout { start_minute: 120, minutes: 120 },
  ]
  expect report_on(site) == dark_at("03:19:59")
}

// Each rack's grade, and when it loses what. That leaves out the names of the components.
fn limits(site: Site) -> List<(Text?, Seconds?, Need?)> {
  grade_racks(site).map(it => (it.grade, it.weakness?.second, it.weakness?.loses))
}

// Every figure is a multiple of the number of modules, so there are no odd watts.
test "identical modules last just as long as one battery of their total size" {
  var rng = random.new(each(0..300)), site = short_gap(1)
  module = Battery {
    ..site.batteries[0],
    watt_hours: rng.between(200, 1000),
    charge_watts: rng.below(600),
  }

  site.batteries = site.batteries.map(it => Battery { ..module, name: it.name })
  rng.shuffle(edit site.batteries)
  site.racks[0].watts = 3 * rng.between(100, 1000)
  site.feeds[0].watts = site.racks[0].watts + 3 * rng.below(600)
  site.schedule.blackouts = List.filled_by(10, hour => {
    Blackout { start_minute: hour * 60, minutes: rng.between(1, 50) }
  })

  whole = Battery {
    ..module,
    name: "bus",
    watts: 3 * module.watts,
    watt_hours: 3 * module.watt_hours,
    charge_watts: 3 * module.charge_watts,
  }

  expect limits(site) == limits(Site { ..site, switches: [], batteries: [whole] })
}

// ---- Generators ----

//  a ─┬─ ta ── ua ─┬─ bus ── r and c
// ga ─┘            │
//  b ─┬─ tb ── ub ─┘
// gb ─┘
// Each module holds 20 minutes of its half of r's load. Only b is out, from 01:00 to 02:50.
fn two_supplies() -> Site {
  var site = paralleled()
  site.feeds = [Feed { name: "a", watts: 10_000 }, Feed { name: "b", watts: 10_000 }]
  generator = Generator { name: "ga", watts: 10_000, start_seconds: 10 }
  site.generators = [generator, Generator { ..generator, name: "gb" }]
  site.switches = [
    Switch { ..sharing("bus", ["ua", "ub"]), watts: 300_000 },
    Switch { ..transfer("ta", ["a", "ga"]), watts: 10_000 },
    Switch { ..transfer("tb", ["b", "gb"]), watts: 10_000 },
  ]

  module = Battery { name: "ua", watts: 1000, from: "ta", watt_hours: 250, charge_watts: 0 }
  site.batteries = [module, Battery { ..module, name: "ub", from: "tb" }]
  site.racks[0].watts = 1500
  site.grades.truncate(2)
  site.schedule.minutes = 600
  site.schedule.blackouts = [Blackout { start_minute: 60, minutes: 110, feeds: ["b"] }]
  site
}

test "a module's own generator starts, wherever it's listed and whichever feeds are out" {
  var site = two_supplies()
  if each(false, true) { site.switches[0].from = ["ub", "ua"] }
  if each(false, true) { site.schedule.blackouts[0].feeds = none }
  expect grades(site) == ["silver"]
}

test "the module drains once its generator has run dry" {
  var site = two_supplies()
  site.generators[1].fuel_watt_hours = 750
  expect report_on(site)
    == dark_at("02:20:00", "ua is overloaded, ub is empty, b is blacked out, gb is out of fuel")
}

test "a switch that doesn't share still starts no generator behind a later input" {
  var site = two_supplies()
  site.switches[0].share = false
  expect report_on(site) == dark_at("01:30:00", "ua is overloaded, ub is empty, b is blacked out")
}

test "a generator with no grid connection of its own isn't started to help a live one" {
  var site = two_supplies()
  site.feeds = [Feed { name: "grid", watts: 1000 }]
  site.generators = [Generator { name: "g", watts: 10_000, start_seconds: 0 }]
  site.switches = [Switch { ..site.switches[0], from: ["grid", "g"] }]
  site.batteries = []
  site.schedule.blackouts[0].feeds = none
  expect report_on(site) == [
    "r: no grade (BELOW the promised silver)",
    "not bronze: on a normal day, it loses power at once",
    "because grid is overloaded",
  ]
}
