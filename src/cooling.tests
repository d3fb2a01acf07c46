// How racks compete for their coolers.
import random
import ./faults { Fault }
import ./grading { Weakness, grade_racks }
import ./random_sites { random_hall, random_site }
import ./results { grades }
import ./site { Blackout, Cooler, Feed, Grade, Name, Names, Rack, Schedule, Site, Watts }

// It has plenty of power.
fn hall(coolers: [Cooler], racks: [Rack]) -> Site {
  Site {
    feeds: [Feed { name: "grid", watts: 1_000_000 }],
    coolers,
    racks,
    grades: [Grade { name: "basic" }],
    schedule: Schedule { minutes: 60 },
  }
}

fn cooler(name: Name, removes_watts: Watts = 5000, cooled_by: [Name] = []) -> Cooler {
  Cooler { name, watts: 0, from: ["grid"], removes_watts, cooled_by }
}

fn rack(name: Name, watts: Watts, cooled_by: Names) -> Rack {
  Rack { name, watts, from: ["grid"], cooled_by, promised: "basic" }
}

fn overloaded(component: Str) -> Fault { Fault { component, trouble: :overloaded } }

// r1 can use either cooler, and r2 only the one that r1 lists first.
fn two_racks() -> Site {
  hall([cooler("c1"), cooler("c2")], [rack("r1", 5000, ["c1", "c2"]), rack("r2", 5000, ["c1"])])
}

test "five rows between six coolers survive the loss of any one, however they're listed" {
  var site = hall(List.filled_by(6, number => cooler("c{number}", 110_000)), [])
  site.grades.push(Grade { name: "spare", failures: [:cooler] })
  for row in 0..5 {
    for place in 0..20 {
      listed = rack("r{row}-{place}", 5000, ["c{row}", "c{row + 1}"])
      site.racks.push(Rack { ..listed, promised: "spare" })
    }
  }

  expect grades(site).count(grade => grade == "spare") == 100

  site.racks.reverse()
  expect grades(site).count(grade => grade == "spare") == 100

  var rng = random.new(1)
  for _ in 0..5 {
    rng.shuffle(edit site.racks)
    expect grades(site).count(grade => grade == "spare") == 100
  }
}

test "an earlier rack's heat moves to make room for a later one" {
  expect grades(two_racks()) == ["basic", "basic"]
}

test "a rack that's too large for its cooler is told that the cooler is overloaded" {
  var site = two_racks()
  site.racks[1].watts = 5001
  expect grades(site) == ["basic", none]
  expect grade_racks(site)[1].weakness == Weakness {
    prevents: "basic",
    failed: none,
    blackouts: false,
    second: 0,
    loses: :cooling,
    faults: [overloaded("c1")],
  }
}

test "an air handler's heat moves to its other chiller" {
  site = hall(
    [cooler("h1"), cooler("h2"), cooler("a1", 5000, ["h1", "h2"]), cooler("a2", 5000, ["h1"])],
    [rack("r1", 5000, ["a1"]), rack("r2", 5000, ["a2"])],
  )

  expect grades(site) == ["basic", "basic"]
}

test "several racks move in turn to make room" {
  site = hall(
    [cooler("c1"), cooler("c2"), cooler("c3")],
    [rack("r1", 5000, ["c2", "c3"]), rack("r2", 5000, ["c1", "c2"]), rack("r3", 5000, ["c1"])],
  )

  expect grades(site) == ["basic", "basic", "basic"]
}

test "a rack that can't be fully cooled keeps what it can get against later racks" {
  var site = two_racks()
  site.racks[0].watts = 6000
  site.racks.push(rack("r3", 1, ["c2"]))
  expect grades(site) == ["basic", none, none]

  site.racks[1].watts = 3999
  expect grades(site) == ["basic", "basic", "basic"]
}

test "heat can't move to a cooler that has no power, so the higher promise keeps the other" {
  var site = two_racks()
  site.feeds.push(Feed { name: "second", watts: 1_000_000 })
  site.coolers[1].from = ["second"]
  site.schedule.blackouts = [Blackout { start_minute: 10, minutes: 5, feeds: ["second"] }]
  site.grades.push(Grade { name: "dark", blackouts: true })
  weakness = Weakness {
    prevents: "dark",
    failed: none,
    blackouts: true,
    second: 600,
    loses: :cooling,
    faults: [overloaded("c1")],
  }

  expect grades(site) == ["dark", "basic"]
  expect grade_racks(site)[1].weakness == weakness

  site.racks[1].promised = "dark"
  expect grades(site) == ["basic", "dark"]
  expect grade_racks(site)[0].weakness == Weakness {
    ..weakness,
    faults: [
      overloaded("c1"),
      Fault { component: "c2", trouble: :unpowered },
      Fault { component: "second", trouble: :blacked_out },
    ],
  }
}

test "the largest racks move as small ones do" {
  most = 1_000_000_000_000
  var site = hall(List.filled_by(3, number => cooler("c{number}", most)), [])
  lists: List<Names> = [["c0", "c1", "c2"], ["c0", "c1", "c2"], ["c0"], ["c2"]]
  for number, cooled_by in lists {
    site.feeds.push(Feed { name: "f{number}", watts: most })
    site.racks.push(Rack { ..rack("r{number}", most, cooled_by), from: ["f{number}"] })
  }

  expect grades(site) == ["basic", "basic", "basic", none]
}

test "the order of a cooled_by list never changes a grade" {
  set_time_limit(120s)
  seed = each(0..500)
  var rng = random.new(seed)
  for site in [random_hall(seed), random_site(seed)] {
    var shuffled = copy site
    for edit it in shuffled.racks { rng.shuffle(edit it.cooled_by) }
    for edit it in shuffled.coolers { rng.shuffle(edit it.cooled_by) }
    expect grades(shuffled) == grades(site)
  }
}
