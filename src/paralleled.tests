// What racks get from a switch that shares their load.
import json
import ./grading { grade_racks }
import ./report
import ./sales { Order, answer_orders }
import ./samples { paralleled, transfer }
import ./site { Battery, Blackout, Feed, Generator, Rack, Site, Switch }

// What the report says of each rack.
fn report_on(site: Site) -> List<Text> {
  text = report.as_text(grade_racks(site))
  lines = text.lines()
  lines[..lines.size - 1].map(line => Text(line.trim()))
}

fn grades(site: Site) -> List<Text?> { grade_racks(site).map(verdict => verdict.grade) }

// The report if all three modules are empty at this time.
fn dark_at(time: Str) -> List<Text> {
  [
    "r: bronze (BELOW the promised silver)",
    "not silver: during the blackouts, it loses power at {time} on day 1",
    "because u1 is empty, grid is blacked out, u2 is empty, u3 is empty",
  ]
}

test "three modules that share a load run down together" {
  expect report_on(paralleled()) == [
    "r: silver (promised silver)",
    "not gold: without u1 during the blackouts, it loses power at 02:20:00 on day 1",
    "because u1 has failed, u2 is empty, grid is blacked out, u3 is empty",
  ]
}

test "without sharing, the last module is left with too much" {
  source = json.encode(paralleled()).replace(`,"share":true`, each(`,"share":false`, ""))
  expect report_on(Site.from_json(source)) == [
    "r: bronze (BELOW the promised silver)",
    "not silver: during the blackouts, it loses power at 02:30:00 on day 1",
    "because u1 is empty, grid is blacked out, u2 is empty, u3 is overloaded",
  ]
}

test "the modules carry a blackout for all the energy that they hold, and no longer" {
  var site = paralleled()
  site.schedule.blackouts[0].minutes = 120
  expect grades(site) == ["silver"]

  site.schedule.blackouts[0].minutes = 121
  expect report_on(site) == dark_at("03:00:00")
}

test "when one module is empty, the others share its part" {
  var site = paralleled()
  site.batteries[0].watt_hours = 40_000
  expect report_on(site) == dark_at("02:36:00")
}

test "an odd watt goes to the first input" {
  var site = paralleled()
  site.batteries = []
  site.feeds.append([Feed { name: "a", watts: 5000 }, Feed { name: "b", watts: 5000 }])
  site.switches[0].from = ["a", "b"]
  r = Rack { ..site.racks[0], watts: 5001, promised: "bronze" }
  site.racks = [
    r,
    Rack { ..r, name: "ra", watts: 2499, from: ["a"] },
    Rack { ..r, name: "rb", watts: 2500, from: ["b"] },
  ]
  expect grades(site) == ["bronze", "bronze", "bronze"]

  site.racks[1].watts = 2500
  expect grades(site) == ["bronze", none, "bronze"]
}

test "a generator joins in the second that it has started" {
  var site = paralleled()
  site.batteries = []
  site.generators = [
    Generator { name: "g1", watts: 100_000, start_seconds: 0, fuel_watt_hours: 20_000 },
    Generator { name: "g2", watts: 100_000, start_seconds: 600 },
  ]
  site.switches[0].from = ["g1", "g2"]
  site.switches.push(Switch { ..transfer("ats", ["grid", "bus"]), watts: 300_000 })
  site.coolers[0].from = ["ats"]
  r = Rack { ..site.racks[0], watts: 60_000, from: ["ats"] }
  site.racks = [r, Rack { ..r, name: "r0", watts: 0, from: ["grid", "g1"] }]

  site.switches[0].share = each(true, false)
  time = if site.switches[0].share { "01:30:00" } else { "01:20:00" }
  expect report_on(site) == [
    "r: gold (promised silver)",
    "r0: bronze (BELOW the promised silver)",
    "not silver: during the blackouts, it loses power at {time} on day 1",
    "because grid is blacked out, g1 is out of fuel",
  ]
}

test "an order is judged on the site with its sharing" {
  var site = paralleled()
  site.racks[0].watts = 120_000
  site.schedule.blackouts[0].minutes = 120
  order = Order { name: "n1", watts: 60_000, from: ["bus"], cooled_by: ["c"], promised: "silver" }
  answer = answer_orders(site, [order]).answers[0]
  expect not answer.accepted and answer.offer_watts == 30_000 and answer.offer_grade is none
  expect answer.blocked_by.map(it => it.rack) == ["r", "n1"]
  for it in answer.blocked_by {
    expect it.weakness?.loses == :power and it.weakness?.second == 160 * 60
  }
}

test "a sharing switch can fail" {
  var site = paralleled()
  site.grades[2].failures = [:switch]
  expect report_on(site)[1..]
    == ["not gold: without bus, it loses power at once", "because bus has failed"]
}

test "a sharing switch adds its inputs together, even if one can't carry an equal share" {
  var site = paralleled()
  site.batteries[0].watts = 20_000
  site.racks[0].watts = 220_000
  expect grades(site) == ["bronze"]

  site.racks[0].watts = 220_001
  expect report_on(site)[1..] == [
    "not bronze: on a normal day, it loses power at once",
    "because u1 is overloaded, u2 is overloaded, u3 is overloaded",
  ]
}

test "a battery's recharge is divided too" {
  var site = paralleled()
  site.feeds.push(Feed { name: "cable", watts: 300_000, from: "bus" })
  site.batteries.push(Battery {
    ..site.batteries[0],
    name: "v",
    from: "cable",
    charge_watts: 90_000,
  })

  site.racks = [
    Rack { ..site.racks[0], watts: 90_000, from: ["v"] },
    Rack { ..site.racks[0], name: "r0", watts: 0, from: ["u1"] },
  ]
  site.batteries[0].watt_hours = 30_000

  // v gives an hour of r's load, and then u1 has a third of that load and of the recharge.
  site.schedule.blackouts.push(Blackout { start_minute: 0, minutes: 60, feeds: ["cable"] })
  expect grade_racks(site)[1].weakness?.second == 90 * 60
}

test "modules recharge together, so they start the next blackout alike" {
  var site = paralleled()
  site.feeds[0].watts = 200_000
  for edit it in site.batteries { it.charge_watts = 50_000 }

  // An hour's spare power gives back 50 kWh, so between them they hold 80 minutes of r's load.
  // u3 gets no odd watt, which costs the last second.
  site.schedule.blackouts = [
    Blackout { start_minute: 0, minutes: 60 },
    Blackout { start_minute: 120, minutes: 120 },
  ]
  expect report_on(site) == dark_at("03:19:59")
}
