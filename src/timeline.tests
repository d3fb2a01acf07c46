// In the sample site, the rack and its cooler draw 1,200 W, which one battery carries for an hour.
// A battery recharges at half that rate.
import ./model { expect_outage, first_outages }
import ./random_sites {
  random_backups, random_banks, random_row, random_sharing, random_site, random_supplies,
  random_week,
}
import ./samples { battery, id, two_sided }
import ./site { Blackout, Minutes, PositiveMinutes, Site }

// Each rack's first interruption during the site's blackouts. Racks are served as they're listed.
fn run_trial(site: Site, failed: Text? = none) -> List<Interruption?> {
  plant = Plant.new(site)
  order = List.filled_by(site.racks.size, rack => Size(rack))
  follow(plant, order, schedule.periods(plant, site.schedule), failed.map(name => id(plant, name)))
}

// The first interruption of the first rack, given each blackout's start and length.
fn first_interruption(
  take site: Site,
  blackouts: [(Minutes, PositiveMinutes)],
  failed: Text? = none,
) -> Interruption? {
  site.schedule.blackouts =
    blackouts.map(((start_minute, minutes)) => Blackout { start_minute, minutes })
  run_trial(site, failed)[0]
}

// The sample site with everything on ups-a.
fn one_sided() -> Site {
  var site = two_sided()
  site.racks[0].from = ["ups-a"]
  site.coolers[0].from = ["ups-a"]
  site
}

test "a battery carries a blackout of exactly its length, and no longer" {
  expect first_interruption(one_sided(), [(10, 60)], failed: "gen") is none
  expect first_interruption(one_sided(), [(10, 61)], failed: "gen")?.second == 70 * 60
}

test "a short gap between blackouts only partly recharges a battery" {
  expect first_interruption(one_sided(), [(0, 60), (180, 60)], failed: "gen") is none
  expect first_interruption(one_sided(), [(0, 60), (100, 60)], failed: "gen")?.second == 120 * 60
}

test "a battery recharges only from what its supply has to spare" {
  var site = one_sided()
  site.feeds[0].watts = 1300
  expect first_interruption(site, [(0, 60), (180, 60)], failed: "gen")?.second == 190 * 60
}

test "when one battery runs out, the other takes the whole load with no gap" {
  var site = two_sided()
  site.batteries[0].watt_hours = 7
  site.racks[0].watts = 1007
  expect first_interruption(site, [(0, 120)], failed: "gen")?.second == 3599
}

test "a battery has to bridge every start of its generator" {
  var site = one_sided()
  site.batteries[0].watt_hours = 15  // 45 seconds
  site.batteries[0].charge_watts = 0
  expect first_interruption(site, [(0, 100), (100, 100)]) is none
  expect first_interruption(site, [(0, 100), (101, 100)])?.second == 101 * 60 + 15
}

test "a generator's fuel also pays for recharging" {
  var site = one_sided()
  site.generators[0].fuel_watt_hours = 1200
  expect first_interruption(site, [(0, 300)])?.second == 2 * 3600
}

test "a cooler with no battery stops while the generator starts" {
  var site = one_sided()
  site.coolers[0].from = ["ats-a"]
  expect first_interruption(site, [(10, 60)])?.need == :cooling
  expect first_interruption(site, [(10, 60)])?.second == 600
}

test "a generator that's the main supply is running from the start" {
  var site = one_sided()
  site.racks[0].from = ["gen"]
  expect first_interruption(site, []) is none
}

test "batteries in series add their energy" {
  var site = one_sided()
  site.batteries.push(battery("ups-c", "ats-a"))
  site.batteries[0].from = "ups-c"
  expect first_interruption(site, [(0, 300)], failed: "gen")?.second == 2 * 3600
}

fn story(interruption: Interruption?) -> Text {
  found = interruption else return "none"
  faults = found.faults.map(fault => "{fault.component} {fault.trouble.name}")
  "{found.need.name}: {faults.join(", ")}"
}

test "an interruption names each fault upstream, once" {
  expect story(first_interruption(two_sided(), [(0, 300)], failed: "gen"))
    == "power: ups-a empty, grid blacked_out, gen failed, ups-b empty"
}

test "it doesn't look past a failed component" {
  expect story(first_interruption(one_sided(), [(0, 300)], failed: "ats-a"))
    == "power: ups-a empty, ats-a failed"
}

test "it tells a generator that's starting from one that's out of fuel" {
  var site = one_sided()
  site.coolers[0].from = ["ats-a"]
  expect story(first_interruption(site, [(0, 1)]))
    == "cooling: crah unpowered, grid blacked_out, gen starting"

  site.generators[0].fuel_watt_hours = 0
  expect story(first_interruption(site, [(0, 1)]))
    == "cooling: crah unpowered, grid blacked_out, gen out_of_fuel"
}

test "it names what's overloaded, for a rack or for its cooler" {
  var site = one_sided()
  site.switches[0].watts = 1199
  expect story(first_interruption(site, [])) == "power: ats-a overloaded"

  site.switches[0].watts = 199
  site.racks[0].from = ["ups-b"]
  expect story(first_interruption(site, [])) == "cooling: crah unpowered, ats-a overloaded"
}

test "it names what's overloaded on each of a cooler's cords" {
  var site = two_sided()
  site.coolers[0].watts = 6001
  expect story(first_interruption(site, []))
    == "cooling: crah unpowered, ups-a overloaded, ups-b overloaded"
}

// Compares a trial during the blackouts with the model's.
fn check_trial(site: Site, failed: Text?, strides: Bool = false) {
  var equals = copy site
  for edit rack in equals.racks { rack.promised = "g0" }
  expected = first_outages(equals, failed, true, strides)
  interruptions = run_trial(site, failed)
  for at, rack in site.racks {
    expect (interruptions[at] is not none) == expected.has(rack.name)
    if interruptions[at] is some(found) { expect_outage(site, rack, found, expected[rack.name]) }
  }
}

// Compares two trials of a drawn site with the model's: one with nothing failed, and one without a
// component that the seed picks.
fn check_two_trials(draw: fn(Int) -> Site, seed: Int, strides: Bool = false) {
  site = draw(seed)
  components = Plant.new(site).components
  check_trial(site, none, strides)
  check_trial(site, components[seed % components.size].name, strides)
}

// A verdict shows only the first trial that a rack fails, so this compares the others too.
test "every single failure during blackouts matches a second-by-second model" {
  set_time_limit(120s)
  site = random_site(each(1000..1150))
  for component in Plant.new(site).components { check_trial(site, component.name) }
}

test "batteries that fill at different times match the model, whether or not they compete" {
  set_time_limit(120s)
  check_trial(random_row(each(0..100)), none)
}

test "generators that back each other up match the model" {
  set_time_limit(120s)
  check_two_trials(random_backups, each(0..400))
}

test "switches that share match the model" {
  set_time_limit(120s)
  check_two_trials(random_sharing, each(0..150), strides: true)
}

test "modules with their own supplies match the model" {
  set_time_limit(120s)
  check_two_trials(random_supplies, each(0..100), strides: true)
}

test "banks of modules match the model, with nothing failed and with a module failed" {
  set_time_limit(120s)
  site = random_banks(each(0..150))
  check_trial(site, none, strides: true)
  check_trial(site, site.batteries[0].name, strides: true)
}

test "sharing changes the outcome of many of the drawn sites" {
  outcomes = List.filled_by(150, seed => {
    var site = random_sharing(seed)
    shared = run_trial(site).map(it => it?.second)
    for edit switch in site.switches { switch.share = false }
    shared != run_trial(site).map(it => it?.second)
  })

  expect outcomes.count(differs => differs) >= 30
}

test "the model's strides change none of its answers" {
  set_time_limit(120s)
  site = random_site(each(0..300))
  expect first_outages(site, none, true, strides: true) == first_outages(site, none, true)
}

test "days of blackouts match the model" {
  set_time_limit(120s)
  check_two_trials(random_week, each(0..60), strides: true)
}

test "the drawn weeks have racks that last for days and then fail, and racks that never do" {
  var late = 0, unbroken = 0
  for seed in 0..60 {
    interruptions = run_trial(random_week(seed))
    late += interruptions.count(it => it is some(found) and found.second > 86_400)
    unbroken += interruptions.count(it => it is none)
  }

  expect late >= 20 and unbroken >= 20
}
