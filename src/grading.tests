import ./samples { rack, two_sided }
import ./site { Blackout, Feed, Kind }

// The sample site with four grades, and a blackout that its two batteries just cover.
fn graded_site() -> Site {
  var site = two_sided()
  site.grades = [
    Grade { name: "basic" },
    Grade { name: "silver", blackouts: true },
    Grade { name: "gold", failures: [:feed, :switch, :generator, :battery] },
    Grade { name: "platinum", blackouts: true, failures: Kind.all },
  ]
  site.schedule.blackouts = [Blackout { start_minute: 60, minutes: 120 }]
  site
}

test "a rack gets the grade it supports, and the weakness that prevents the next" {
  var site = graded_site()
  site.racks[0].promised = "platinum"
  weakness = Weakness {
    prevents: "platinum",
    failed: "crah",
    blackouts: false,
    second: 0,
    loses: :cooling,
    faults: [Fault { component: "crah", trouble: :failed }],
  }

  expect grade_racks(site)
    == [Verdict { rack: "r1", promised: "platinum", grade: "gold", promise_kept: false, weakness }]
}

test "a rack at the top grade has no weakness" {
  var site = graded_site()
  site.grades[3].failures = [:generator]
  expect grade_racks(site) == [
    Verdict {
      rack: "r1",
      promised: "basic",
      grade: "platinum",
      promise_kept: true,
      weakness: none,
    },
  ]
}

test "a rack that doesn't fit on a normal day has no grade" {
  var site = graded_site()
  site.racks[0].watts = 5001
  verdict = grade_racks(site)[0]
  expect verdict.grade is none
    and not verdict.promise_kept
    and verdict.weakness?.prevents == "basic"
}

test "two feeds from one substation aren't independent of it" {
  var site = graded_site()
  site.feeds.push(Feed { name: "substation", watts: 9000 })
  site.feeds.push(Feed { name: "east", watts: 9000, from: "substation" })
  site.feeds.push(Feed { name: "west", watts: 9000, from: "substation" })
  site.racks[0].from = ["east", "west"]
  site.schedule.blackouts = []
  expect grade_racks(site)[0].grade == "silver"
  expect grade_racks(site)[0].weakness?.failed == "substation"

  site.feeds[3].from = none
  expect grade_racks(site)[0].grade == "gold"
}

test "spare capacity goes to the higher promise, and between equals to the rack listed first" {
  var site = graded_site()
  site.racks = [rack("r1", 1500, ["ups-a", "ups-b"]), rack("r2", 1500, ["ups-a", "ups-b"])]
  site.schedule.blackouts = []
  expect grade_racks(site).map(verdict => verdict.grade) == ["gold", "silver"]

  site.racks[1].promised = "gold"
  expect grade_racks(site).map(verdict => verdict.grade) == ["silver", "gold"]
}

test "a promise has to name exactly one grade" {
  var site = graded_site()
  site.racks[0].promised = "diamond"
  expect grade_racks(site) fails Problem.not_grade("r1", "diamond")

  site.grades[1].name = "gold"
  expect grade_racks(site) fails Problem.duplicate_name("gold")
}

test "a site with no racks has no verdicts" {
  expect grade_racks(Site { ..graded_site(), racks: [] }).is_empty()
}
