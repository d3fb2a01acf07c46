import ./faults
import ./model { cooling_given, first_on_each_way, power_carried }
import ./random_sites { random_hall, random_sharing }
import ./samples { id, rack, two_sided }
import ./site { Cooler, Site }

// Allocates on grid power, with empty batteries and the named components failed.
fn allocate_without(plant: Plant, order: [Size], failed: [Str]) -> Allocation {
  conditions = plant.components.map(component => match component.role {
    _ if failed.has(component.name) => Condition.failed
    :grid => Condition.source
    :generator(_, _) => Condition.stopped
    :cooler(_) => Condition.unpowered
    else => Condition.relay
  })

  allocate(plant, conditions, order)
}

// What each rack lacks.
fn needs(site: Site, order: [Size], failed: [Str] = []) -> List<Need?> {
  allocate_without(Plant.new(site), order, failed).lacks.map(lack => lack?.need)
}

test "the capacity that survives a failure goes to one rack, and not to both" {
  var site = two_sided()
  site.racks = [rack("r1", 2000, ["ups-a", "ups-b"]), rack("r2", 2000, ["ups-a", "ups-b"])]
  expect needs(site, [0, 1]) == [none, none]
  expect needs(site, [0, 1], failed: ["ups-a"]) == [none, :power]
  expect needs(site, [1, 0], failed: ["ups-a"]) == [:power, none]
}

test "a rack that doesn't fit leaves room for a smaller one" {
  var site = two_sided()
  site.racks = [rack("r1", 2901, ["ups-a"]), rack("r2", 2900, ["ups-a"])]
  expect needs(site, [0, 1]) == [:power, none]
}

test "a rack with power isn't protected when its cooler has none" {
  var site = two_sided()
  site.coolers[0].from = ["ups-a"]
  expect needs(site, [0], failed: ["ups-b"]) == [none]
  expect needs(site, [0], failed: ["ups-a"]) == [:cooling]
}

test "cooling capacity isn't promised twice either" {
  var site = two_sided()
  site.coolers[0].removes_watts = 1999
  site.racks.push(rack("r2", 1000, ["ups-a"]))
  expect needs(site, [0, 1]) == [none, :cooling]
}

test "a cooler needs one of the coolers that it sends its heat to" {
  var site = two_sided()
  site.coolers[0].cooled_by = ["chiller-a", "chiller-b"]
  site.coolers.push(Cooler { name: "chiller-a", watts: 1, from: ["ups-a"], removes_watts: 1000 })
  site.coolers.push(Cooler { name: "chiller-b", watts: 1, from: ["ups-b"], removes_watts: 1000 })
  expect needs(site, [0], failed: ["chiller-a"]) == [none]
  expect needs(site, [0], failed: ["chiller-a", "ups-b"]) == [:cooling]
}

test "a rack that lacks cooling still takes its power" {
  var site = two_sided()
  site.coolers.push(Cooler { name: "fan", watts: 0, from: ["grid"], removes_watts: 5000 })
  site.racks = [rack("r1", 2000, ["ups-a"]), rack("r2", 2000, ["ups-a"])]
  site.racks[0].cooled_by = ["fan"]
  expect needs(site, [0, 1], failed: ["fan"]) == [:cooling, :power]
}

test "each rack gets all the cooling that it can have without taking any from an earlier one" {
  set_time_limit(120s)
  var site = random_hall(each(0..1500))
  for edit it in site.racks { it.promised = "g0" }
  plant = Plant.new(site)
  failed = each("aux", "c0", "nothing")
  allocation = allocate_without(plant, List.filled_by(site.racks.size, at => Size(at)), [failed])
  promises = allocation.cooling.ledger.promises
  expected = cooling_given(site, failed)
  for at, it in site.racks {
    given = promises.filter(promise => promise.user == :rack(at)).sum(promise => promise.watts)
    expect given == (expected.get(it.name) else 0)

    lack = allocation.lacks[at] else continue
    if lack.need is :cooling and it.watts > 0 { expect given < it.watts }
    for fault in faults.explain(plant, allocation, plant.racks[at], lack) {
      named = id(plant, fault.component)
      if fault.trouble is :overloaded and plant.components[named].kind is :cooler {
        carried = promises.filter(promise => promise.route.has(named)).sum(promise => promise.watts)
        expect carried == plant.components[named].rating
      }
    }
  }
}

test "a rack that lacks cooling is told the first full cooler on each of its ways out" {
  set_time_limit(120s)
  site = random_hall(each(0..1500))
  plant = Plant.new(site)
  order = List.filled_by(site.racks.size, at => Size(at))
  allocation = allocate_without(plant, order, [each("aux", "c0", "nothing")])
  var working = Set<Text>(), full = Set<Text>()
  for cooler in plant.coolers {
    name = plant.components[cooler].name
    if allocation.conditions[cooler].is_working() { working.add(name) }
    if allocation.cooling.ledger.spare[cooler] == 0 { full.add(name) }
  }

  for at, it in site.racks {
    if allocation.lacks[at] is some(lack) and lack.need is :cooling {
      named = faults.explain(plant, allocation, plant.racks[at], lack)
        .filter(fault => fault.trouble is :overloaded and working.has(fault.component))
        .map(fault => fault.component)
      expect first_on_each_way(site, working, it.cooled_by, full) == Set.of(named)
    }
  }
}

test "where switches share, each component carries just what it would a watt at a time" {
  set_time_limit(120s)
  var site = random_sharing(each(0..1500))
  site.generators[0].start_seconds = 1
  for edit it in site.batteries { it.watt_hours = 0 }
  plant = Plant.new(site)
  failed = each("aux", "nothing")
  allocation = allocate_without(plant, List.filled_by(site.racks.size, at => Size(at)), [failed])
  (carried, unserved) = power_carried(site, failed)
  for at, component in plant.components {
    expect component.rating - allocation.power.ledger.spare[at] == carried[component.name]
  }

  for at, it in site.racks {
    expect (allocation.lacks[at] is not none) == unserved.has(it.name)
  }
}
