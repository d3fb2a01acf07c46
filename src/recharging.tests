// How the batteries of a sharing switch recharge.
import random
import ./samples { outcomes, paralleled }
import ./site { Battery, Blackout, PositiveMinutes, Rack, Schedule, Site }

// Three modules of 1,000 W and 1,000 Wh carry 1,500 W. The first blackout leaves 250 Wh between
// them, and the grid then has 450 W to spare for two hours, until a second one begins at 04:50.
fn short_gap(second_blackout: PositiveMinutes) -> Site {
  var site = paralleled()
  site.feeds[0].watts = 1950
  site.racks[0].watts = 1500
  for edit it in site.batteries {
    it.watts = 1000
    it.watt_hours = 1000
    it.charge_watts = 500
  }

  site.grades.truncate(2)
  site.schedule = Schedule {
    minutes: 600,
    blackouts: [
      Blackout { start_minute: 60, minutes: 110 },
      Blackout { start_minute: 290, minutes: second_blackout },
    ],
  }

  site
}

test "identical modules recharge together, so all that they get back can be used" {
  expect outcomes(short_gap(each(40, 46))) == ["silver"]
  expect outcomes(short_gap(47)) == ["bronze, no power at 05:36:00"]
}

test "modules that don't share are no bank" {
  var site = short_gap(40)
  site.switches[0].share = false
  expect outcomes(site) == ["bronze, no power at 02:30:00"]
}

test "the others divide what a small charger can't take" {
  var site = short_gap(47)
  site.batteries[2].charge_watts = 50
  expect outcomes(site) == ["bronze, no power at 05:36:00"]
}

test "a bank recharges in the turn of whichever of its batteries is listed first" {
  var site = short_gap(47)
  site.feeds[0].watts = 2100
  site.racks.push(Rack { ..site.racks[0], name: "rv", watts: 150, from: ["v"] })
  site.coolers[0].from = ["bus", "v"]
  site.batteries.insert(1, Battery { ..site.batteries[0], name: "v", watt_hours: 300 })
  expect outcomes(site) == ["bronze, no power at 05:36:00", "bronze, no power at 05:00:00"]

  site.batteries.swap(0, 1)
  expect outcomes(site) == ["bronze, no power at 05:25:00", "silver"]
}

// Every figure is a multiple of the number of modules, so there are no odd watts.
test "identical modules last just as long as one battery of their total size" {
  var rng = random.new(each(0..300)), site = short_gap(1)
  module = Battery {
    ..site.batteries[0],
    watt_hours: rng.between(200, 1000),
    charge_watts: rng.below(600),
  }

  site.batteries = site.batteries.map(it => Battery { ..module, name: it.name })
  rng.shuffle(edit site.batteries)
  site.racks[0].watts = 3 * rng.between(100, 1000)
  site.feeds[0].watts = site.racks[0].watts + 3 * rng.below(600)
  site.schedule.blackouts = List.filled_by(10, hour => {
    Blackout { start_minute: hour * 60, minutes: rng.between(1, 50) }
  })

  whole = Battery {
    ..module,
    name: "bus",
    watts: 3 * module.watts,
    watt_hours: 3 * module.watt_hours,
    charge_watts: 3 * module.charge_watts,
  }

  expect outcomes(site) == outcomes(Site { ..site, switches: [], batteries: [whole] })
}
