// Makes small, tangled sites whose capacity and energy are often only just enough.
import random { Rng }
import ./site {
  Battery, Blackout, Cooler, Feed, Generator, Grade, Kind, Name, Rack, Schedule, Site, Switch,
}

pub fn random_site(seed: Int) -> Site {
  var rng = random.new(seed)
  var site = Site {
    feeds: [Feed { name: "grid", watts: rating(edit rng) }],
    racks: [],
    grades: [],
    schedule: Schedule { minutes: 4 },
  }

  var power: List<Name> = ["grid"], coolers = List<Name>()
  for number in 0..rng.between(2, 8) {
    name: Name = "p{number}"
    add_power(edit rng, edit site, name, power)

    // A generator is usually a standby, behind a switch.
    if site.generators.last()?.name == name and rng.chance(0.7) {
      from: List<Name> = [some_of(edit rng, power)[0], name]
      site.switches.push(Switch { name: "ats{number}", watts: rating(edit rng), from })
      power.push("ats{number}")
    } else {
      power.push(name)
    }
  }

  for number in 0..rng.between(1, 3) {
    name: Name = "c{number}"
    site.coolers.push(Cooler {
      name,
      watts: rng.below(3) * 50,
      from: some_of(edit rng, power),
      removes_watts: rating(edit rng),
      cooled_by: if number > 0 and rng.chance(0.3) { some_of(edit rng, coolers) } else { [] },
    })

    coolers.push(name)
  }

  for level in 0..3 {
    site.grades.push(Grade {
      name: "g{level}",
      blackouts: rng.below(3) < level,
      failures: rng.sample(Kind.all, level * 2),
    })
  }

  for number in 0..rng.between(1, 4) {
    site.racks.push(Rack {
      name: "r{number}",
      watts: if rng.chance(0.05) { 0 } else { rng.below(400) },
      from: some_of(edit rng, power.last_items(4)),
      cooled_by: some_of(edit rng, coolers),
      promised: "g{rng.below(3)}",
    })
  }

  feeds = site.feeds.map(feed => feed.name)
  for _ in 0..rng.between(1, 3) {
    start_minute = rng.below(4)
    site.schedule.blackouts.push(Blackout {
      start_minute,
      minutes: if start_minute < 3 and rng.chance(0.2) { 2 } else { 1 },
      feeds: if rng.chance(0.3) { some_of(edit rng, feeds) } else { none },
    })
  }

  rng.shuffle(edit site.batteries)
  rng.shuffle(edit site.coolers)
  site
}

// A site that runs for up to a week of blackouts, with stores that last for hours and recharge so
// slowly that they often run down over several days.
pub fn random_week(seed: Int) -> Site {
  var site = random_site(seed), rng = random.new(-seed)
  for edit it in site.generators {
    it.start_seconds = rng.below(4) * 100
    if it.fuel_watt_hours is not none { it.fuel_watt_hours = rng.below(8000) }
  }

  for edit it in site.batteries {
    it.watt_hours = rng.below(4000)
    it.charge_watts = rng.below(150)
  }

  set_days_of_blackouts(edit rng, edit site)
  site
}

fn set_days_of_blackouts(edit rng: Rng, edit site: Site) {
  feeds = site.feeds.map(feed => feed.name)
  days = rng.between(1, 7)
  site.schedule = Schedule { minutes: days * 1440 }
  for _ in 0..days * 3 {
    minutes = rng.between(1, 270)
    site.schedule.blackouts.push(Blackout {
      start_minute: rng.between(0, days * 1440 - minutes),
      minutes,
      feeds: if rng.chance(0.2) { some_of(edit rng, feeds) } else { none },
    })
  }
}

// A row of racks that each have a battery. In a blackout those all recharge from one generator,
// whose fuel then runs out, and often they compete for what their supply has to spare.
pub fn random_row(seed: Int) -> Site {
  var rng = random.new(seed)
  var site = Site {
    feeds: [Feed { name: "grid", watts: 5000 }],
    generators: [
      Generator { name: "gen", watts: 5000, start_seconds: 20, fuel_watt_hours: rng.below(30) },
    ],
    switches: [Switch { name: "ats", watts: rng.between(400, 1200), from: ["grid", "gen"] }],
    coolers: [Cooler { name: "crac", watts: 0, from: ["ups0"], removes_watts: 5000 }],
    racks: [],
    grades: [Grade { name: "g0" }],
    schedule: Schedule {
      minutes: 12,
      blackouts: [
        Blackout { start_minute: 0, minutes: 1 },
        Blackout { start_minute: 2, minutes: 10 },
      ],
    },
  }

  for number in 0..rng.between(2, 5) {
    name: Name = "ups{number}"
    site.batteries.push(Battery {
      name,
      watts: 500,
      from: "ats",
      watt_hours: rng.between(1, 3),
      charge_watts: rng.below(300),
    })

    site.racks.push(Rack {
      name: "r{number}",
      watts: rng.between(50, 150),
      from: [name],
      cooled_by: ["crac"],
      promised: "g0",
    })
  }

  site
}

// Generators that back each other up through tangled switches, with tanks that last from less than
// a second to a few minutes. Each rack has its own battery, which is never recharged, so the second
// at which it runs out shows every gap in its supply.
pub fn random_backups(seed: Int) -> Site {
  var rng = random.new(seed)
  var site = Site {
    feeds: [Feed { name: "grid", watts: 50_000 }, Feed { name: "aux", watts: 1 }],
    batteries: [Battery { name: "ups", watts: 1, from: "aux", watt_hours: 1, charge_watts: 0 }],
    coolers: [Cooler { name: "crac", watts: 0, from: ["ups"], removes_watts: 50_000 }],
    racks: [],
    grades: [Grade { name: "g0" }],
    schedule: Schedule { minutes: 5 },
  }

  var power: List<Name> = ["grid"]
  for number in 0..rng.between(2, 4) {
    name: Name = "gen{number}"
    site.generators.push(Generator {
      name,
      watts: if rng.chance(0.1) { 100 } else { 50_000 },
      start_seconds: rng.below(4) * 25,
      fuel_watt_hours: match rng.below(4) {
        0 => none
        1 => rng.below(2)
        else => rng.below(200)
      },
    })

    power.push(name)
  }

  for number in 0..rng.between(2, 6) {
    name: Name = "p{number}"
    from: List<Name> = rng.sample(power, rng.between(2, 3))
    watts = 50_000
    match rng.below(6) {
      0 | 1 => site.feeds.push(Feed { name, watts, from: from[0] })
      2 if rng.chance(0.5) => site.batteries.push(Battery {
        name,
        watts,
        from: from[0],
        watt_hours: rng.below(30),
        charge_watts: rng.below(2000),
      })
      else => site.switches.push(Switch { name, watts, from, parallel: rng.chance(0.2) })
    }

    power.push(name)
  }

  for number in 0..rng.between(1, 2) {
    (switch, battery): (Name, Name) = ("ats{number}", "ups{number}")
    site.switches.push(Switch { name: switch, watts: 50_000, from: rng.sample(power, 3) })
    site.batteries.push(Battery {
      name: battery,
      watts: 50_000,
      from: switch,
      watt_hours: rng.below(100),
      charge_watts: 0,
    })

    site.racks.push(Rack {
      name: "r{number}",
      watts: rng.between(2000, 6000),
      from: [battery],
      cooled_by: ["crac"],
      promised: "g0",
    })
  }

  feeds = site.feeds.map(feed => feed.name)
  for _ in 0..3 {
    site.schedule.blackouts.push(Blackout {
      start_minute: rng.below(4),
      minutes: rng.between(1, 2),
      feeds: if rng.chance(0.4) { some_of(edit rng, feeds) } else { none },
    })
  }

  site
}

// A site on the grid alone, whose racks compete for a few watts of cooling, through several layers
// of coolers. Now and then there's too little power too.
pub fn random_hall(seed: Int) -> Site {
  var rng = random.new(seed)
  var site = Site {
    feeds: [Feed { name: "grid", watts: rng.between(15, 60) }, Feed { name: "aux", watts: 3 }],
    racks: [],
    grades: [Grade { name: "g0" }, Grade { name: "g1", failures: [:feed, :cooler] }],
    schedule: Schedule { minutes: 1 },
  }

  var coolers = List<Name>()
  for number in 0..rng.between(2, 7) {
    name: Name = "c{number}"
    site.coolers.push(Cooler {
      name,
      watts: rng.below(3),
      from: if rng.chance(0.2) { ["aux"] } else { ["grid"] },
      removes_watts: rng.below(13),
      cooled_by: if number > 1 and rng.chance(0.6) { some_of(edit rng, coolers) } else { [] },
    })

    coolers.push(name)
  }

  for number in 0..rng.between(2, 8) {
    site.racks.push(Rack {
      name: "r{number}",
      watts: rng.below(8),
      from: ["grid"],
      cooled_by: some_of(edit rng, coolers.last_items(5)),
      promised: "g{rng.below(2)}",
    })
  }

  rng.shuffle(edit site.coolers)
  site
}

// Layers of switches that mostly share, whose ways part and meet again. Loads are a few watts, so
// odd ones matter, and the model can follow each of them.
pub fn random_sharing(seed: Int) -> Site {
  var rng = random.new(seed)
  var site = Site {
    feeds: [Feed { name: "grid", watts: rng.between(30, 200) }, Feed { name: "aux", watts: 25 }],
    generators: [
      Generator {
        name: "gen",
        watts: rng.between(20, 100),
        start_seconds: rng.below(3) * 50,
        fuel_watt_hours: rng.below(8),
      },
    ],
    racks: [],
    grades: [Grade { name: "g0" }],
    schedule: Schedule { minutes: 20 },
  }

  var power: List<Name> = ["grid", "aux", "gen"]
  for number in 0..rng.between(4, 10) {
    name: Name = "p{number}"
    watts = if rng.chance(0.6) { 200 } else { rng.below(40) }
    from: List<Name> = rng.sample(power.last_items(6), rng.between(2, 3))
    match rng.below(10) {
      0 => site.feeds.push(Feed { name, watts, from: from[0] })
      1 | 2 => site.switches.push(Switch { name, watts, from, parallel: rng.chance(0.6) })
      3..=6 => site.switches.push(Switch { name, watts, from, parallel: true, share: true })
      else => site.batteries.push(Battery {
        name,
        watts,
        from: from[0],
        watt_hours: rng.between(1, 2),
        charge_watts: rng.below(40),
      })
    }

    power.push(name)
  }

  from = some_of(edit rng, power)
  site.coolers.push(Cooler { name: "crac", watts: rng.below(8), from, removes_watts: 200 })
  for number in 0..rng.between(1, 4) {
    site.racks.push(Rack {
      name: "r{number}",
      watts: rng.below(30),
      from: some_of(edit rng, power.last_items(4)),
      cooled_by: ["crac"],
      promised: "g0",
    })
  }

  for _ in 0..3 {
    site.schedule.blackouts.push(Blackout {
      start_minute: rng.below(14),
      minutes: rng.between(1, 7),
      feeds: if rng.chance(0.3) { ["grid"] } else { none },
    })
  }

  site
}

// Two buses of modules that compete to recharge between blackouts, from a supply that may itself be
// shared by generators whose fuel runs out. Now and then a module has another supply or another
// user, and so isn't of the bank.
pub fn random_banks(seed: Int) -> Site {
  var rng = random.new(seed)
  var site = Site {
    feeds: [
      Feed { name: "grid", watts: rng.between(20, 60) },
      Feed { name: "cable", watts: 200, from: "ats" },
    ],
    switches: [
      Switch { name: "gens", watts: 200, from: ["gen0", "gen1"], parallel: true, share: true },
      Switch { name: "ats", watts: 200, from: ["grid", "gens"] },
    ],
    coolers: [Cooler { name: "crac", watts: 0, from: ["bus0", "bus1"], removes_watts: 200 }],
    racks: [],
    grades: [Grade { name: "g0" }],
    schedule: Schedule {
      minutes: 30,
      blackouts: [
        Blackout { start_minute: 0, minutes: rng.between(1, 3) },
        Blackout { start_minute: rng.between(4, 8), minutes: 22 },
      ],
    },
  }

  for number in 0..2 {
    site.generators.push(Generator {
      name: "gen{number}",
      watts: rng.between(20, 60),
      start_seconds: 90,
      fuel_watt_hours: rng.below(3),
    })

    bus: Name = "bus{number}"
    from = List.filled_by(rng.between(2, 4), module => Name("u{number}{module}"))
    site.switches.push(Switch { name: bus, watts: 200, from, parallel: true, share: true })
    for name in from {
      site.batteries.push(Battery {
        name,
        watts: rng.between(8, 20),
        from: if rng.chance(0.1) { "cable" } else { "ats" },
        watt_hours: rng.between(1, 2),
        charge_watts: rng.below(12),
      })
    }

    site.racks.push(Rack {
      name: "r{number}",
      watts: rng.between(8, 20),
      from: if rng.chance(0.2) { [bus, from[1]] } else { [bus] },
      cooled_by: ["crac"],
      promised: "g0",
    })
  }

  rng.shuffle(edit site.batteries)
  site
}

// Modules on a sharing switch that each have their own supply, from some of a grid connection, a
// generator and a spare generator that they all have. No module can carry the rack alone.
pub fn random_supplies(seed: Int) -> Site {
  var rng = random.new(seed)
  var site = Site {
    generators: [Generator { name: "spare", watts: 100, start_seconds: 70, fuel_watt_hours: 1 }],
    coolers: [Cooler { name: "crac", watts: 0, from: ["bus"], removes_watts: 100 }],
    racks: [Rack { name: "r", watts: 45, from: ["bus"], cooled_by: ["crac"], promised: "g0" }],
    grades: [Grade { name: "g0" }],
    schedule: Schedule { minutes: 20 },
  }

  for number in 0..3 {
    (grid, generator, switch): (Name, Name, Name) = ("grid{number}", "gen{number}", "ats{number}")
    site.feeds.push(Feed { name: grid, watts: 100 })
    site.generators.push(Generator {
      name: generator,
      watts: 100,
      start_seconds: rng.below(3) * 50,
      fuel_watt_hours: rng.below(3),
    })

    var from: List<Name> = [grid, generator, "spare"]
    if rng.chance(0.4) { from = some_of(edit rng, from) }
    site.switches.push(Switch { name: switch, watts: 100, from, parallel: rng.chance(0.2) })
    site.batteries.push(Battery {
      name: "u{number}",
      watts: rng.between(15, 25),
      from: switch,
      watt_hours: 1,
      charge_watts: rng.below(5),
    })

    if rng.chance(0.7) {
      start_minute = rng.below(5)
      site.schedule.blackouts.push(Blackout { start_minute, minutes: 15, feeds: [grid] })
    }
  }

  from: List<Name> = ["u0", "u1", "u2"]
  site.switches.push(Switch { name: "bus", watts: 100, from, parallel: true, share: true })
  site
}

// Several drawn sites as the halls of one, with their lists shuffled together. Most of their grid
// connections become cables from a common supply, which is often too small for all of them.
pub fn random_campus(seed: Int) -> Site {
  var rng = random.new(seed), site = random_site(seed)
  site.schedule.minutes = 30
  site.feeds.push(Feed { name: "east", watts: rng.below(6000) })
  site.feeds.push(Feed { name: "west", watts: rng.below(6000) })
  site.feeds.push(Feed { name: "cable", watts: 6000, from: "east" })
  parallel = rng.chance(0.5)
  site.switches.push(Switch {
    name: "main",
    watts: rng.below(6000),
    from: ["cable", "west"],
    parallel,
    share: parallel and rng.chance(0.5),
  })

  supplies: List<Name> = ["grid", "east", "cable", "main", "main"]
  for number in 0..rng.between(2, 4) {
    hall_seed = rng.below(1000)
    var hall = match rng.below(5) {
      0 => random_hall(hall_seed)
      1 => random_sharing(hall_seed)
      2 => random_banks(hall_seed)
      3 => random_supplies(hall_seed)
      else => random_site(hall_seed)
    }

    add_prefix(edit hall, "h{number}-")
    for edit it in hall.feeds {
      if it.from is none and rng.chance(0.8) { it.from = some_of(edit rng, supplies)[0] }
    }

    site.feeds.extend(hall.feeds)
    site.switches.extend(hall.switches)
    site.generators.extend(hall.generators)
    site.batteries.extend(hall.batteries)
    site.coolers.extend(hall.coolers)
    site.racks.extend(hall.racks)
    site.schedule.blackouts.extend(hall.schedule.blackouts.filter(it => it.feeds is not none))
  }

  rng.shuffle(edit site.feeds)
  rng.shuffle(edit site.batteries)
  rng.shuffle(edit site.coolers)
  rng.shuffle(edit site.racks)
  site
}

// A campus that runs for up to a week of blackouts. Its stores are made to last for hours, and its
// chargers are slowed, so that they often run down over several days.
pub fn random_campus_week(seed: Int) -> Site {
  var site = random_campus(seed), rng = random.new(-seed)
  for edit it in site.generators {
    if it.fuel_watt_hours is some(fuel) { it.fuel_watt_hours = fuel * rng.between(100, 1000) }
  }

  for edit it in site.batteries {
    it.watt_hours *= rng.between(50, 400)
    it.charge_watts /= rng.between(1, 4)
  }

  set_days_of_blackouts(edit rng, edit site)
  site
}

// So many halls of one rack each that several are put together in each section. A few have a
// generator, and their stores last for about as long as the blackouts.
pub fn random_tiny_halls(seed: Int) -> Site {
  var rng = random.new(seed)
  var site = Site {
    feeds: [
      Feed { name: "east", watts: 1_000_000 },
      Feed { name: "west", watts: 1_000_000 },
      Feed { name: "cable", watts: 1_000_000, from: "east" },
    ],
    racks: [],
    grades: [
      Grade { name: "g0" },
      Grade { name: "g1", blackouts: true },
      Grade { name: "g2", blackouts: true, failures: [:generator] },
    ],
    schedule: Schedule {
      minutes: 6,
      blackouts: [
        Blackout { start_minute: 0, minutes: rng.between(1, 2) },
        Blackout { start_minute: 3, minutes: rng.between(1, 3), feeds: ["east"] },
      ],
    },
  }

  for number in 0..200 {
    var from: Name = some_of(edit rng, ["east", "west", "cable"])[0]
    if rng.chance(0.1) {
      generator: Name = "gen{number}"
      site.generators.push(Generator {
        name: generator,
        watts: 500,
        start_seconds: rng.below(3) * 20,
        fuel_watt_hours: rng.below(10),
      })

      site.switches.push(Switch { name: "ats{number}", watts: 500, from: [from, generator] })
      from = "ats{number}"
    }

    (battery, cooler): (Name, Name) = ("ups{number}", "crac{number}")
    site.batteries.push(Battery {
      name: battery,
      watts: 500,
      from,
      watt_hours: rng.between(1, 4) * 2,
      charge_watts: rng.below(3) * 60,
    })

    site.coolers.push(Cooler { name: cooler, watts: 0, from: [battery], removes_watts: 150 })
    site.racks.push(Rack {
      name: "r{number}",
      watts: if rng.chance(0.05) { 180 } else { rng.between(1, 2) * 60 },
      from: [battery],
      cooled_by: [cooler],
      promised: "g{rng.below(3)}",
    })
  }

  rng.shuffle(edit site.batteries)
  rng.shuffle(edit site.racks)
  site
}

fn add_prefix(edit site: Site, prefix: Str) {
  for edit it in site.feeds {
    it.name = prefix + it.name
    if it.from is some(from) { it.from = Name(prefix + from) }
  }

  for edit it in site.switches {
    it.name = prefix + it.name
    it.from = prefixed(prefix, it.from)
  }

  for edit it in site.generators { it.name = prefix + it.name }
  for edit it in site.batteries {
    it.name = prefix + it.name
    it.from = prefix + it.from
  }

  for edit it in site.coolers {
    it.name = prefix + it.name
    it.from = prefixed(prefix, it.from)
    it.cooled_by = prefixed(prefix, it.cooled_by)
  }

  for edit it in site.racks {
    it.name = prefix + it.name
    it.from = prefixed(prefix, it.from)
    it.cooled_by = prefixed(prefix, it.cooled_by)
  }

  for edit it in site.schedule.blackouts {
    if it.feeds is some(feeds) { it.feeds = prefixed(prefix, feeds) }
  }
}

fn prefixed(prefix: Str, names: [Name]) -> List<Name> { names.map(name => Name(prefix + name)) }

fn add_power(edit rng: Rng, edit site: Site, name: Name, earlier: [Name]) {
  watts = rating(edit rng)
  inputs = some_of(edit rng, earlier)
  match rng.below(8) {
    0 => site.feeds.push(Feed { name, watts, from: if rng.chance(0.5) { inputs[0] } else { none } })
    1 | 2 => site.switches.push(Switch { name, watts, from: inputs, parallel: rng.chance(0.4) })
    3 | 4 => site.generators.push(Generator {
      name,
      watts,
      start_seconds: rng.below(4) * 25,
      fuel_watt_hours: if rng.chance(0.6) { rng.below(20) } else { none },
    })
    else => site.batteries.push(Battery {
      name,
      watts,
      from: inputs[0],
      watt_hours: rng.below(15),
      charge_watts: rng.below(500),
    })
  }
}

fn rating(edit rng: Rng) -> site.Watts {
  if rng.chance(0.6) { 2000 } else { rng.below(800) }
}

fn some_of(edit rng: Rng, names: [Name]) -> List<Name> { rng.sample(names, rng.between(1, 3)) }
