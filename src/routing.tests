import ./samples { ample, id, paralleled, sharing, two_sided }
import ./site { Feed, Name, Site, Switch }

// The sample site with the grid and the generator both up.
type Bench { plant: Plant, paths: Paths, ledger: Ledger }

fn Bench.new(site: Site) -> Bench {
  plant = Plant.new(site)
  conditions = plant.components.map(each => {
    if each.kind is :feed | :generator { Condition.source } else { Condition.relay }
  })

  ledger = Ledger.new(plant.components.map(each => each.rating))
  Bench { plant, paths: Paths.new(plant, conditions), ledger }
}

// Returns the names of what was full, if the load didn't fit.
fn Bench.power(edit self, watts: Watts, cords: [Str]) -> List<Text>? {
  load = Load { watts, cords: cords.map(name => id(@plant, name)) }
  shortfall = try @paths.power(edit @ledger, :rack(0), load)
  shortfall.full.map(full => @plant.components[full].name)
}

fn Bench.carried(self, name: Str) -> Int {
  @ledger.capacity[id(@plant, name)] - @ledger.spare[id(@plant, name)]
}

test "a load draws equally on its cords, and counts once where they meet" {
  var bench = Bench.new(two_sided())
  expect bench.power(1001, ["ups-a", "ups-b"]) is none
  expect ["ups-a", "ups-b", "grid", "gen"].map(name => bench.carried(name)) == [501, 500, 1001, 0]
}

test "a cord that can't carry its share leaves it all to the other" {
  var bench = Bench.new(two_sided())
  expect bench.power(2900, ["ups-b"]) is none
  expect bench.power(1000, ["ups-a", "ups-b"]) is none
  expect bench.carried("ups-a") == 1000 and bench.carried("ups-b") == 2900
}

test "a load that's one watt too large takes nothing" {
  var bench = Bench.new(two_sided())
  expect bench.power(3001, ["ups-a"]) == ["ups-a"]
  expect bench.power(3000, ["ups-a"]) is none
}

test "two cords don't double what their shared feed has" {
  var site = two_sided()
  site.feeds[0].watts = 1500
  var bench = Bench.new(site)
  expect bench.power(1501, ["ups-a", "ups-b"]) == ["grid", "grid"]
}

test "only a parallel switch adds its inputs together" {
  var site = two_sided()
  site.feeds[0].watts = 1500
  var transfer = Bench.new(site)
  expect transfer.power(2000, ["ats-a"]) == ["grid"]

  site.switches[0].parallel = true
  var parallel = Bench.new(site)
  expect parallel.power(2000, ["ats-a"]) is none
  expect parallel.carried("grid") == 1500 and parallel.carried("gen") == 500
}

test "a load of no watts still needs a live cord" {
  var bench = Bench.new(two_sided())
  expect bench.power(0, ["ups-a"]) is none
  expect bench.power(0, ["crah"]) == []
}

fn Bench.on_modules(self) -> List<Int> { ["u1", "u2", "u3"].map(name => @carried(name)) }

test "a sharing switch divides each load by itself, with odd watts on its first inputs" {
  var bench = Bench.new(paralleled())
  expect bench.power(302, ["bus"]) is none and bench.on_modules() == [101, 101, 100]
  expect bench.power(1, ["bus"]) is none and bench.on_modules() == [102, 101, 100]
}

test "a load that comes to a sharing switch by two cords is divided as one" {
  var site = paralleled()
  site.feeds.push(Feed { name: "east", watts: ample, from: "bus" })
  site.feeds.push(Feed { name: "west", watts: ample, from: "bus" })
  var bench = Bench.new(site)
  expect bench.power(8, ["east", "west"]) is none and bench.on_modules() == [3, 3, 2]
}

test "an input carries what it can of its share, and the others divide the rest" {
  var site = paralleled()
  site.batteries[0].watts = 10
  var bench = Bench.new(site)
  expect bench.power(301, ["bus"]) is none and bench.on_modules() == [10, 146, 145]
}

test "inputs behind one full component have equal parts of it" {
  var site = paralleled()
  site.feeds.push(Feed { name: "small", watts: 60 })
  site.batteries[0].from = "small"
  site.batteries[1].from = "small"
  var bench = Bench.new(site)
  expect bench.power(300, ["bus"]) is none and bench.on_modules() == [30, 30, 240]
}

test "a load that doesn't fit through a sharing switch takes nothing" {
  var site = paralleled()
  site.switches[0].watts = 299
  var bench = Bench.new(site)
  expect bench.power(300, ["bus"]) == ["bus"] and bench.on_modules() == [0, 0, 0]
}

test "a terawatt is divided through layers of sharing switches, which have a trillion ways" {
  most = 1_000_000_000_000
  var site = paralleled(), from: List<Name> = ["a", "b"]
  site.feeds.append([Feed { name: "a", watts: 12_345 }, Feed { name: "b", watts: most }])
  for layer in 0..40 {
    names: List<Name> = ["left{layer}", "right{layer}"]
    for name in names {
      site.switches.push(Switch { ..sharing(name, from), watts: most })
    }

    from = names
  }

  var bench = Bench.new(site)
  expect bench.power(most, ["left39"]) is none
  expect bench.carried("a") == 12_345 and bench.carried("b") == most - 12_345
  expect bench.carried("left0") == most / 2 and bench.carried("right0") == most / 2
}

test "identical modules differ by at most a watt for each load, even when they're full" (
  loads: List<u16>,
) {
  var bench = Bench.new(paralleled()), total = 0
  for count, watts in loads {
    fits = total + watts <= 300_000
    expect (bench.power(watts, ["bus"]) is none) == fits
    if fits { total += watts }

    carried = bench.on_modules()
    expect carried.sum() == total and carried.reversed().is_sorted()
    expect carried[0] - carried[2] <= count + 1
  }
}
