import ./samples { ample, battery, transfer }
import ./site { Cooler, Feed, Generator, Grade, Name, Rack, Schedule, Site }

// grid ── board ─┬─ ups-a ── rack-a and crah-a
//                └─ ups-b ── rack-b and crah-b
// With its charger, each hall can draw 1,800 W.
fn two_halls() -> Site { halls(["a", "b"]) }

fn halls(names: [Text]) -> Site {
  var site = Site {
    feeds: [
      Feed { name: "grid", watts: ample },
      Feed { name: "board", watts: ample, from: "grid" },
    ],
    racks: [],
    grades: [Grade { name: "basic" }],
    schedule: Schedule { minutes: 60 },
  }

  for hall in names {
    (ups, crah): (Name, Name) = ("ups-{hall}", "crah-{hall}")
    site.batteries.push(battery(ups, "board"))
    site.coolers.push(Cooler { name: crah, watts: 200, from: [ups], removes_watts: 5000 })
    site.racks.push(Rack {
      name: "rack-{hall}",
      watts: 1000,
      from: [ups],
      cooled_by: [crah],
      promised: "basic",
    })
  }

  site
}

fn outline(site: Site) -> List<Text> {
  split(Plant.new(site)).map(it => {
    (it.plant.components.map(part => part.name) + it.plant.racks.map(rack => rack.name)).join(" ")
  })
}

test "halls that have only an ample supply in common are sections" {
  expect outline(two_halls())
    == ["grid board ups-a crah-a rack-a", "grid board ups-b crah-b rack-b"]
}

test "a feed that the halls could fill joins them" {
  var site = two_halls()
  feed = each(0, 1)
  site.feeds[feed].watts = 3601
  expect outline(site).size == 2

  site.feeds[feed].watts = 3600
  expect outline(site).size == 1
}

test "a rack counts for no more than its cords can carry" {
  var site = two_halls()
  site.racks[0].watts = 1_000_000_000_000
  expect outline(site).size == 2
}

test "a generator joins the halls, however large it is" {
  var site = two_halls()
  site.generators = [Generator { name: "gen", watts: ample, start_seconds: 10 }]
  site.switches = [transfer("ats", ["grid", "gen"])]
  site.feeds[1].from = "ats"
  expect outline(site).size == 1
}

test "a cooler, its cord or a chiller joins the halls" {
  var site = two_halls()
  match each(0..3) {
    0 => site.racks[0].cooled_by = ["crah-a", "crah-b"]
    1 => site.coolers[0].from = ["ups-a", "ups-b"]
    else => site.coolers[0].cooled_by = ["crah-b"]
  }

  expect outline(site).size == 1
}

test "a battery that no rack uses still counts against its supply" {
  var site = two_halls()
  site.batteries.push(battery("spare", "grid"))
  site.feeds[0].watts = 4201
  expect outline(site).size == 3

  site.feeds[0].watts = 4200
  expect outline(site).size == 1
}

test "tiny sections are put together" {
  parts = split(Plant.new(halls(List.filled_by(500, number => "{number}"))))
  expect 64 <= parts.size <= 128 and parts.sum(it => it.racks.size) == 500
}
