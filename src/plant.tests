import ./samples { id, rack, two_sided }

test "names become numbers, whatever order they're listed in" {
  plant = Plant.new(two_sided())
  expect plant.components[id(plant, "ats-a")].inputs == [id(plant, "grid"), id(plant, "gen")]
  expect plant.components[id(plant, "ups-b")].role == :battery(1200 * 3600, 600)
  expect plant.racks[0].load.cords == plant.banks.flatten()
    and plant.racks[0].coolers == plant.coolers
}

test "racks and components can't share a name" {
  var site = two_sided()
  site.racks[0].name = "gen"
  expect Plant.new(site) fails :duplicate_name("gen")
}

test "power comes only from power equipment" {
  name: site.Name = each("nothing", "crah", "r1")
  var site = two_sided()
  site.batteries[0].from = name
  expect Plant.new(site) fails Problem.not_power("ups-a", name)
}

test "cooling comes only from coolers" {
  var site = two_sided()
  site.racks[0].cooled_by = ["ups-a"]
  expect Plant.new(site) fails :not_cooler("r1", "ups-a")
}

test "one cord can't be listed as two" {
  var site = two_sided()
  site.racks[0].from = ["ups-a", "ups-a"]
  expect Plant.new(site) fails :listed_twice("r1", "ups-a")
}

test "nothing can supply itself" {
  var site = two_sided()
  site.switches[0].from = ["grid", "ups-a"]
  expect Plant.new(site) fails :circular(["ats-a", "ups-a"])

  site = two_sided()
  site.coolers[0].cooled_by = ["crah"]
  expect Plant.new(site) fails :circular(["crah"])
}

test "only a parallel switch can share its load" {
  var site = two_sided()
  site.switches[0].share = true
  expect Plant.new(site) fails :not_parallel("ats-a")

  site.switches[0].parallel = true
  plant = Plant.new(site)
  expect plant.components[id(plant, "ats-a")].role == :switch(:sharing)
}

test "an excerpt is the plant of a site that has only those components and racks" {
  var site = two_sided()
  site.coolers[0].from = ["ups-b"]
  site.racks.push(rack("r2", 100, ["ups-b"]))
  whole = Plant.new(site)
  ids = ["grid", "ups-b", "crah"][..].map(name => id(whole, name))
  excerpt = whole.excerpt(ids, [1]).plant

  (site.switches, site.generators) = ([], [])
  _ = site.batteries.remove(0)
  _ = site.racks.remove(0)
  expect excerpt == Plant.new(site)
}
