// Which generators start behind a sharing switch.
import ./faults { Fault }
import ./grading { grade_racks }
import ./samples { outcomes, paralleled, sharing, transfer }
import ./site { Battery, Blackout, Feed, Generator, Site, Switch }

//  a ─┬─ ta ── ua ─┬─ bus ── r and c
// ga ─┘            │
//  b ─┬─ tb ── ub ─┘
// gb ─┘
// Each module holds 20 minutes of its half of r's load. Only b is out, from 01:00 to 02:50.
fn two_supplies() -> Site {
  var site = paralleled()
  site.feeds = [Feed { name: "a", watts: 10_000 }, Feed { name: "b", watts: 10_000 }]
  generator = Generator { name: "ga", watts: 10_000, start_seconds: 10 }
  site.generators = [generator, Generator { ..generator, name: "gb" }]
  site.switches = [
    Switch { ..sharing("bus", ["ua", "ub"]), watts: 300_000 },
    Switch { ..transfer("ta", ["a", "ga"]), watts: 10_000 },
    Switch { ..transfer("tb", ["b", "gb"]), watts: 10_000 },
  ]

  module = Battery { name: "ua", watts: 1000, from: "ta", watt_hours: 250, charge_watts: 0 }
  site.batteries = [module, Battery { ..module, name: "ub", from: "tb" }]
  site.racks[0].watts = 1500
  site.grades.truncate(2)
  site.schedule.minutes = 600
  site.schedule.blackouts = [Blackout { start_minute: 60, minutes: 110, feeds: ["b"] }]
  site
}

test "a module's own generator starts, wherever it's listed and whichever feeds are out" {
  var site = two_supplies()
  if each(false, true) { site.switches[0].from = ["ub", "ua"] }
  if each(false, true) { site.schedule.blackouts[0].feeds = none }
  expect outcomes(site) == ["silver"]
}

test "the module drains once its generator has run dry" {
  var site = two_supplies()
  site.generators[1].fuel_watt_hours = 750
  expect outcomes(site) == ["bronze, no power at 02:20:00"]
}

test "a switch that doesn't share still starts no generator behind a later input" {
  var site = two_supplies()
  site.switches[0].share = false
  expect outcomes(site) == ["bronze, no power at 01:30:00"]
}

test "a generator with no grid connection of its own isn't started to help a live one" {
  var site = two_supplies()
  site.feeds = [Feed { name: "grid", watts: 1000 }]
  site.generators = [Generator { name: "g", watts: 10_000, start_seconds: 0 }]
  site.switches = [Switch { ..site.switches[0], from: ["grid", "g"] }]
  site.batteries = []
  site.schedule.blackouts[0].feeds = none
  expect outcomes(site) == ["no grade, no power at 00:00:00"]
  expect grade_racks(site)[0].weakness?.faults
    == [Fault { component: "grid", trouble: :overloaded }]
}
