// A small site for tests to vary.
import ./plant { Plant }
import ./site { Battery, Cooler, Feed, Generator, Grade, Rack, Schedule, Site, Switch }

// grid ─┬─ ats-a ── ups-a ─┬─ r1 and crah
//  gen ─┘                  │
// grid ──────────── ups-b ─┘
pub fn two_sided() -> Site {
  Site {
    feeds: [Feed { name: "grid", watts: 10_000 }],
    switches: [Switch { name: "ats-a", watts: 5000, from: ["grid", "gen"] }],
    generators: [Generator { name: "gen", watts: 5000, start_seconds: 30 }],
    batteries: [battery("ups-a", "ats-a"), battery("ups-b", "grid")],
    coolers: [Cooler { name: "crah", watts: 200, from: ["ups-a", "ups-b"], removes_watts: 5000 }],
    racks: [rack("r1", 1000, ["ups-a", "ups-b"])],
    grades: [Grade { name: "basic" }],
    schedule: Schedule { minutes: 600 },
  }
}

pub fn battery(name: site.Name, from: site.Name) -> Battery {
  Battery { name, watts: 3000, from, watt_hours: 1200, charge_watts: 600 }
}

pub fn rack(name: site.Name, watts: site.Watts, from: site.Names) -> Rack {
  Rack { name, watts, from, cooled_by: ["crah"], promised: "basic" }
}

pub fn id(plant: Plant, name: Str) -> Size { plant.find(name) else panic("no such component") }
