import ./samples { id, two_sided }
import ./site { Site }

// The sample site with the grid and the generator both up.
type Bench { plant: Plant, paths: Paths, ledger: Ledger }

fn Bench.new(site: Site) -> Bench {
  plant = Plant.new(site)
  conditions = plant.components.map(each => {
    if each.kind is :feed | :generator { Condition.source } else { Condition.relay }
  })

  ledger = Ledger.new(plant.components.map(each => each.rating))
  Bench { plant, paths: Paths.new(plant, conditions), ledger }
}

// Returns the names of what was full, if the load didn't fit.
fn Bench.power(edit self, watts: Watts, cords: [Str]) -> List<Text>? {
  load = Load { watts, cords: cords.map(name => id(@plant, name)) }
  shortfall = try @paths.power(edit @ledger, :rack(0), load)
  shortfall.full.map(full => @plant.components[full].name)
}

fn Bench.carried(self, name: Str) -> Int {
  @ledger.capacity[id(@plant, name)] - @ledger.spare[id(@plant, name)]
}

test "a load draws equally on its cords, and counts once where they meet" {
  var bench = Bench.new(two_sided())
  expect bench.power(1001, ["ups-a", "ups-b"]) is none
  expect ["ups-a", "ups-b", "grid", "gen"].map(name => bench.carried(name)) == [501, 500, 1001, 0]
}

test "a cord that can't carry its share leaves it all to the other" {
  var bench = Bench.new(two_sided())
  expect bench.power(2900, ["ups-b"]) is none
  expect bench.power(1000, ["ups-a", "ups-b"]) is none
  expect bench.carried("ups-a") == 1000 and bench.carried("ups-b") == 2900
}

test "a load that's one watt too large takes nothing" {
  var bench = Bench.new(two_sided())
  expect bench.power(3001, ["ups-a"]) == ["ups-a"]
  expect bench.power(3000, ["ups-a"]) is none
}

test "two cords don't double what their shared feed has" {
  var site = two_sided()
  site.feeds[0].watts = 1500
  var bench = Bench.new(site)
  expect bench.power(1501, ["ups-a", "ups-b"]) == ["grid", "grid"]
}

test "only a parallel switch adds its inputs together" {
  var site = two_sided()
  site.feeds[0].watts = 1500
  var transfer = Bench.new(site)
  expect transfer.power(2000, ["ats-a"]) == ["grid"]

  site.switches[0].parallel = true
  var parallel = Bench.new(site)
  expect parallel.power(2000, ["ats-a"]) is none
  expect parallel.carried("grid") == 1500 and parallel.carried("gen") == 500
}

test "a load of no watts still needs a live cord" {
  var bench = Bench.new(two_sided())
  expect bench.power(0, ["ups-a"]) is none
  expect bench.power(0, ["crah"]) == []
}
