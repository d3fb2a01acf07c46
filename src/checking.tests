import ./samples { rack, two_sided }
import ./site { Blackout, Feed, Name }

fn with_blackout(blackout: Blackout) -> Site {
  Site { ..two_sided(), schedule: Schedule { minutes: 60, blackouts: [blackout] } }
}

test "a blackout has to end within the schedule" {
  _ = check_site(with_blackout(Blackout { start_minute: 59, minutes: 1 }))
  expect check_site(with_blackout(Blackout {
    start_minute: 59,
    minutes: 2,
  })) fails :blackout_past_end(59)
}

test "a blackout has to be on a feed" {
  name: Name = each("gen", "nothing")
  site = with_blackout(Blackout { start_minute: 0, minutes: 1, feeds: [name] })
  expect check_site(site) fails Problem.not_feed(name)
}

// Each problem that's added is reported in place of all those before it.
test "of several problems, the same one is always reported first" {
  var site = two_sided()
  site.grades[0].blackouts = true
  expect check_site(site) fails :no_blackouts("basic")

  site.racks[0].promised = "tin"
  expect check_site(site) fails :not_grade("r1", "tin")

  site.schedule.blackouts = [Blackout { start_minute: 600, minutes: 1 }]
  expect check_site(site) fails :not_grade("r1", "tin")

  site.grades.push(Grade { name: "basic" })
  expect check_site(site) fails :duplicate_name("basic")

  site.racks[0].cooled_by = ["nothing"]
  expect check_site(site) fails :not_cooler("r1", "nothing")

  site.switches[0].from = ["ups-a"]
  expect check_site(site) fails :circular(["ats-a", "ups-a"])

  site.switches[0].share = true
  expect check_site(site) fails :not_parallel("ats-a")

  site.feeds.push(Feed { name: "cable", watts: 1, from: "nothing" })
  expect check_site(site) fails :not_power("cable", "nothing")

  site.racks.push(rack("gen", 1, ["grid"]))
  expect check_site(site) fails :duplicate_name("gen")
}
