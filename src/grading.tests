import ./model { Outage, expect_outage, first_outages }
import ./problem { Problem }
import ./random_sites { random_hall, random_site }
import ./samples { rack, two_sided }
import ./site { Battery, Blackout, Feed, Kind }
import ./timeline { Interruption }

// The sample site with four grades, and a blackout that its two batteries just cover.
fn graded_site() -> Site {
  var site = two_sided()
  site.grades = [
    Grade { name: "basic" },
    Grade { name: "silver", blackouts: true },
    Grade { name: "gold", failures: [:feed, :switch, :generator, :battery] },
    Grade { name: "platinum", blackouts: true, failures: Kind.all },
  ]
  site.schedule.blackouts = [Blackout { start_minute: 60, minutes: 120 }]
  site
}

// The same site, with no blackouts in its schedule or its grades.
fn calm_site() -> Site {
  var site = graded_site()
  site.schedule.blackouts = []
  for edit grade in site.grades { grade.blackouts = false }
  site
}

test "a rack gets the grade it supports, and the weakness that prevents the next" {
  var site = graded_site()
  site.racks[0].promised = "platinum"
  weakness = Weakness {
    prevents: "platinum",
    failed: "crah",
    blackouts: false,
    second: 0,
    loses: :cooling,
    faults: [Fault { component: "crah", trouble: :failed }],
  }

  expect grade_racks(site)
    == [Verdict { rack: "r1", promised: "platinum", grade: "gold", promise_kept: false, weakness }]
}

test "a rack at the top grade has no weakness" {
  var site = graded_site()
  site.grades[3].failures = [:generator]
  expect grade_racks(site) == [
    Verdict {
      rack: "r1",
      promised: "basic",
      grade: "platinum",
      promise_kept: true,
      weakness: none,
    },
  ]
}

test "a rack that doesn't fit on a normal day has no grade" {
  var site = graded_site()
  site.racks[0].watts = 5001
  verdict = grade_racks(site)[0]
  expect verdict.grade is none
    and not verdict.promise_kept
    and verdict.weakness?.prevents == "basic"
}

test "two feeds from one substation aren't independent of it" {
  var site = calm_site()
  site.feeds.push(Feed { name: "substation", watts: 9000 })
  site.feeds.push(Feed { name: "east", watts: 9000, from: "substation" })
  site.feeds.push(Feed { name: "west", watts: 9000, from: "substation" })
  site.racks[0].from = ["east", "west"]
  expect grade_racks(site)[0].grade == "silver"
  expect grade_racks(site)[0].weakness?.failed == "substation"

  site.feeds[3].from = none
  expect grade_racks(site)[0].grade == "gold"
}

test "spare capacity goes to the higher promise, and between equals to the rack listed first" {
  var site = calm_site()
  site.racks = [rack("r1", 1500, ["ups-a", "ups-b"]), rack("r2", 1500, ["ups-a", "ups-b"])]
  expect grade_racks(site).map(verdict => verdict.grade) == ["gold", "silver"]

  site.racks[1].promised = "gold"
  expect grade_racks(site).map(verdict => verdict.grade) == ["silver", "gold"]
}

test "a promise has to name exactly one grade" {
  var site = graded_site()
  site.racks[0].promised = "diamond"
  expect grade_racks(site) fails Problem.not_grade("r1", "diamond")

  site.grades[1].name = "gold"
  expect grade_racks(site) fails Problem.duplicate_name("gold")
}

test "the first grade that asks for blackouts is named if there are none, whatever is promised" {
  var site = graded_site()
  site.schedule.blackouts = []
  site.racks.truncate(each(0, 1))
  expect grade_racks(site) fails Problem.no_blackouts("silver")

  site.grades[1].blackouts = false
  expect grade_racks(site) fails Problem.no_blackouts("platinum")
}

test "a site with no racks has no verdicts" {
  expect grade_racks(Site { ..graded_site(), racks: [] }).is_empty()
}

// The components that a grade removes, and none for the trial that removes nothing.
fn removals(site: Site, grade: Grade) -> List<Text?> {
  var names: List<Text?> = [none]
  for kind in grade.failures {
    match kind {
      :feed => for it in site.feeds { names.push(it.name) }
      :switch => for it in site.switches { names.push(it.name) }
      :generator => for it in site.generators { names.push(it.name) }
      :battery => for it in site.batteries { names.push(it.name) }
      :cooler => for it in site.coolers { names.push(it.name) }
    }
  }

  names
}

fn check_against_model(site: Site) {
  var outages = Map<(Text?, Bool), Map<Text, Outage>>()
  for at, verdict in grade_racks(site) {
    var earned: Text? = none, missed: Grade? = none
    for grade in site.grades {
      for failed in removals(site, grade) {
        for blackouts in [false, grade.blackouts] {
          trial = (failed, blackouts)
          if not outages.has(trial) { outages[trial] = first_outages(site, failed, blackouts) }
          if outages[trial].has(verdict.rack) { missed = grade }
        }
      }

      if missed is not none { break }
      earned = grade.name
    }

    expect verdict.grade == earned and verdict.weakness?.prevents == missed?.name
    if verdict.weakness is some(weakness) {
      found = Interruption {
        second: weakness.second,
        need: weakness.loses,
        faults: weakness.faults,
      }

      outage = outages[(weakness.failed, weakness.blackouts)][verdict.rack]
      expect_outage(site, site.racks[at], found, outage)
    }
  }
}

test "verdicts match a second-by-second model" {
  set_time_limit(120s)
  check_against_model(random_site(each(0..150)))
}

test "verdicts on crowded halls match the model" {
  set_time_limit(120s)
  check_against_model(random_hall(each(0..15)))
}

test "the random sites reach every grade and every kind of fault" {
  var grades = Set<Text?>(), troubles = Set<faults.Trouble>()
  for seed in 0..150 {
    for verdict in grade_racks(random_site(seed)) {
      grades.add(verdict.grade)
      if verdict.weakness is some(weakness) {
        troubles.extend(weakness.faults.map(fault => fault.trouble))
      }
    }
  }

  expect grades.size == 4 and troubles == Set.of(faults.Trouble.all)
}

test "the largest numbers and the longest schedule don't overflow" {
  most = 1_000_000_000_000
  var site = graded_site()
  site.feeds[0].watts = most
  site.switches[0].watts = most
  site.generators[0].start_seconds = 60_000_000_000
  site.generators[0].fuel_watt_hours = most
  site.batteries[0] = Battery {
    name: "ups-a",
    watts: most,
    from: "ats-a",
    watt_hours: most,
    charge_watts: most,
  }

  site.coolers[0].watts = 0
  site.coolers[0].removes_watts = most
  site.racks = [rack("r1", most - 1, ["ups-a"])]

  // The first blackout leaves a minute of energy, and one spare watt adds less than a second more.
  site.schedule.minutes = 1_000_000_000
  site.schedule.blackouts = [
    Blackout { start_minute: 0, minutes: 59 },
    Blackout { start_minute: 999_999_000, minutes: 1000 },
  ]
  expect grade_racks(site)[0].weakness?.second == 999_999_001 * 60
}
