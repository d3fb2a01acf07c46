// Small sites for tests to vary.
import ./plant { Plant }
import ./sales { Order }
import ./site { Battery, Blackout, Cooler, Feed, Generator, Grade, Rack, Schedule, Site, Switch }

// grid ─┬─ ats-a ── ups-a ─┬─ r1 and crah
//  gen ─┘                  │
// grid ──────────── ups-b ─┘
pub fn two_sided() -> Site {
  Site {
    feeds: [Feed { name: "grid", watts: 10_000 }],
    switches: [Switch { name: "ats-a", watts: 5000, from: ["grid", "gen"] }],
    generators: [Generator { name: "gen", watts: 5000, start_seconds: 30 }],
    batteries: [battery("ups-a", "ats-a"), battery("ups-b", "grid")],
    coolers: [Cooler { name: "crah", watts: 200, from: ["ups-a", "ups-b"], removes_watts: 5000 }],
    racks: [rack("r1", 1000, ["ups-a", "ups-b"])],
    grades: [Grade { name: "basic" }],
    schedule: Schedule { minutes: 600 },
  }
}

pub const ample = 1_000_000  // watts

// grid ─┬─ ats ── u ── r and crah
//   g1 ─┤
//   g2 ─┘
// The grid is out from 01:00 to 03:00. r draws 1 Wh a second, so g1 has an hour of fuel.
pub fn backed_up() -> Site {
  Site {
    feeds: [Feed { name: "grid", watts: ample }],
    switches: [transfer("ats", ["grid", "g1", "g2"])],
    generators: [
      Generator { name: "g1", watts: ample, start_seconds: 10, fuel_watt_hours: 3600 },
      Generator { name: "g2", watts: ample, start_seconds: 600 },
    ],
    batteries: [Battery { name: "u", watts: ample, from: "ats", watt_hours: 300, charge_watts: 0 }],
    coolers: [Cooler { name: "crah", watts: 0, from: ["u"], removes_watts: ample }],
    racks: [Rack { name: "r", watts: 3600, from: ["u"], cooled_by: ["crah"], promised: "silver" }],
    grades: [Grade { name: "bronze" }, Grade { name: "silver", blackouts: true }],
    schedule: Schedule { minutes: 240, blackouts: [Blackout { start_minute: 60, minutes: 120 }] },
  }
}

// a ─┬─ r1 and c
// b ─┘
// Either feed alone has 4,000 W to spare, and gold asks a rack to survive the loss of one.
pub fn two_feeds() -> Site {
  Site {
    feeds: [Feed { name: "a", watts: 10_000 }, Feed { name: "b", watts: 10_000 }],
    coolers: [Cooler { name: "c", watts: 0, from: ["a", "b"], removes_watts: 100_000 }],
    racks: [Rack { name: "r1", watts: 6000, from: ["a", "b"], cooled_by: ["c"], promised: "gold" }],
    grades: [Grade { name: "bronze" }, Grade { name: "gold", failures: [:feed] }],
    schedule: Schedule { minutes: 120 },
  }
}

// grid ─┬─ u1 ─┬─ bus ── r and c
//       ├─ u2 ─┤
//       └─ u3 ─┘
// The modules share r's load, and hold two hours of it. The grid is out from 01:00 to 02:50.
pub fn paralleled() -> Site {
  modules: site.Names = ["u1", "u2", "u3"]
  Site {
    feeds: [Feed { name: "grid", watts: ample }],
    switches: [Switch { ..sharing("bus", modules), watts: 300_000 }],
    batteries: modules.map(name => {
      Battery { name, watts: 100_000, from: "grid", watt_hours: 100_000, charge_watts: 0 }
    }),
    coolers: [Cooler { name: "c", watts: 0, from: ["bus"], removes_watts: ample }],
    racks: [
      Rack { name: "r", watts: 150_000, from: ["bus"], cooled_by: ["c"], promised: "silver" },
    ],
    grades: [
      Grade { name: "bronze" },
      Grade { name: "silver", blackouts: true },
      Grade { name: "gold", blackouts: true, failures: [:battery] },
    ],
    schedule: Schedule { minutes: 240, blackouts: [Blackout { start_minute: 60, minutes: 110 }] },
  }
}

// An order for the site with two feeds.
pub fn gold_order(name: site.Name, watts: site.Watts) -> Order {
  Order { name, watts, from: ["a", "b"], cooled_by: ["c"], promised: "gold" }
}

pub fn transfer(name: site.Name, from: site.Names) -> Switch { Switch { name, watts: ample, from } }

pub fn sharing(name: site.Name, from: site.Names) -> Switch {
  Switch { name, watts: ample, from, parallel: true, share: true }
}

pub fn battery(name: site.Name, from: site.Name) -> Battery {
  Battery { name, watts: 3000, from, watt_hours: 1200, charge_watts: 600 }
}

pub fn rack(name: site.Name, watts: site.Watts, from: site.Names) -> Rack {
  Rack { name, watts, from, cooled_by: ["crah"], promised: "basic" }
}

pub fn id(plant: Plant, name: Str) -> Size { plant.find(name) else panic("no such component") }
