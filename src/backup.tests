// What a rack gets when one generator backs up another.
import ./grading { grade_racks }
import ./results { report_on }
import ./samples { ample, backed_up, transfer }
import ./site { Blackout, Feed, Grade, Site, Switch }

const silver: List<Text> = ["r: silver (promised silver)"]

fn bronze(outcome: Str, faults: Str) -> List<Text> {
  ["r: bronze (BELOW the promised silver)", "not silver: {outcome}", "because {faults}"]
}

// The report if the battery runs out at this time, while g2 starts in place of g1.
fn dark_while_g2_starts(time: Str) -> List<Text> {
  bronze(
    "during the blackouts, it loses power at {time} on day 1",
    "u is empty, grid is blacked out, g1 is out of fuel, g2 is still starting",
  )
}

// The sample site with no grid or battery in the rack's way, and a silver that removes a generator.
fn on_generators_alone() -> Site {
  var site = backed_up()
  site.switches = [transfer("ats", ["g1", "g2"])]
  site.generators[0].fuel_watt_hours = none
  site.batteries = []
  site.racks[0].from = ["ats"]
  site.coolers[0].from = ["ats"]
  site.grades[1] = Grade { name: "silver", failures: [:generator] }
  site
}

test "a backup starts only when the main generator runs dry" {
  expect report_on(backed_up()) == dark_while_g2_starts("02:05:00")
}

test "a battery has to bridge both starts, to the second" {
  var site = backed_up()
  site.batteries[0].watt_hours = 610
  expect report_on(site) == silver

  site.batteries[0].watt_hours = 609
  expect report_on(site) == dark_while_g2_starts("02:10:09")
}

test "a backup waits even with other components between the generators and the switch" {
  var site = backed_up()
  site.feeds.push(Feed { name: "cable", watts: ample, from: "g2" })
  site.switches = [transfer("first", ["grid", "g1"]), transfer("ats", ["first", "cable"])]
  expect report_on(site) == dark_while_g2_starts("02:05:00")
}

test "a parallel switch starts its generators together" {
  var site = backed_up()
  site.switches = [
    Switch { name: "bus", watts: ample, from: ["g1", "g2"], parallel: true },
    transfer("ats", ["grid", "bus"]),
  ]
  expect report_on(site) == silver
}

test "an input with a grid connection behind it calls its own generator" {
  var site = backed_up()
  site.switches = [
    transfer("a", ["grid", "g1"]),
    transfer("b", ["grid", "g2"]),
    transfer("ats", ["a", "b"]),
  ]
  expect report_on(site) == silver
}

test "a quick backup waits for a slow main generator, and isn't blamed" {
  var site = backed_up()
  site.generators[0].start_seconds = 600
  site.generators[0].fuel_watt_hours = none
  site.generators[1].start_seconds = 10
  expect report_on(site) == bronze(
    "during the blackouts, it loses power at 01:05:00 on day 1",
    "u is empty, grid is blacked out, g1 is still starting",
  )
}

test "a backup needs its whole start time when the main generator fails" {
  var site = on_generators_alone()
  expect report_on(site)
    == bronze("without g1, it loses power at once", "g1 has failed, g2 is still starting")

  site.generators[1].start_seconds = 0
  expect report_on(site) == silver
}

test "silver needs a blackout in the schedule only if it asks for blackouts" {
  var site = backed_up()
  site.schedule.blackouts = []
  expect grade_racks(site) fails :no_blackouts("silver")

  site.grades[1].blackouts = false
  expect report_on(site) == silver
}

test "a backup is already running if the main generator's tank holds nothing" {
  var site = on_generators_alone()
  site.grades[1].failures = []
  site.generators[0].fuel_watt_hours = 0
  expect report_on(site) == silver

  site.generators[0].fuel_watt_hours = 1
  expect report_on(site)[1..] == [
    "not bronze: on a normal day, it loses power at 00:00:01 on day 1",
    "because g1 is out of fuel, g2 is still starting",
  ]
}

test "a backup waits even for a generator that's too small" {
  var site = backed_up()
  site.generators[0].watts = 3599
  site.generators[1].start_seconds = 0
  expect report_on(site) == bronze(
    "during the blackouts, it loses power at 01:00:10 on day 1",
    "grid is blacked out, g1 is overloaded",
  )
}

test "a backup that another load calls starts with the main generator" {
  var site = backed_up()
  site.switches.push(transfer("other", ["grid", "g2"]))
  expect report_on(site) == dark_while_g2_starts("02:05:00")

  site.coolers[0].from = ["u", "other"]
  expect report_on(site) == silver
}

test "a backup stops when the way to the main generator is back, if that lasts for a second" {
  var site = backed_up()
  site.feeds = [Feed { name: "cable", watts: ample, from: "g1" }]
  site.switches = [transfer("ats", ["cable", "g2"])]
  site.schedule.blackouts = [Blackout { start_minute: 0, minutes: 60, feeds: ["cable"] }]
  site.racks[0].watts = 7200
  site.batteries[0].watt_hours = 1200  // one start of g2
  site.generators[0].start_seconds = 0
  site.generators[0].fuel_watt_hours = 2
  expect report_on(site) == bronze(
    "during the blackouts, it loses power at 01:00:01 on day 1",
    "u is empty, g1 is out of fuel, g2 is still starting",
  )

  site.generators[0].fuel_watt_hours = 1
  expect report_on(site) == silver
}
