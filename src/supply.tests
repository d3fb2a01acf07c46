import ./samples { id, two_sided }

// The sample site with empty batteries, a stopped generator and the given changes.
fn trace_with(plant: Plant, changes: [(Str, Condition)]) -> List<Bool> {
  var conditions = List.filled(plant.components.size, Condition.relay)
  conditions[id(plant, "grid")] = :source
  conditions[id(plant, "gen")] = :stopped
  for (name, condition) in changes { conditions[id(plant, name)] = condition }
  trace_live(plant, conditions)
}

fn live_names(changes: [(Str, Condition)]) -> List<Text> {
  plant = Plant.new(two_sided())
  is_live = trace_with(plant, changes)
  plant.components.filter(each => is_live[id(plant, each.name)]).map(each => each.name).sorted()
}

expect live_names([]) == ["ats-a", "grid", "ups-a", "ups-b"]
expect live_names([("ats-a", :failed)]) == ["grid", "ups-b"]
expect live_names([("grid", :failed)]) == []
expect live_names([("grid", :blacked_out), ("gen", :source)]) == ["ats-a", "gen", "ups-a"]
expect live_names([("grid", :blacked_out), ("ups-b", :source)]) == ["ups-b"]

test "a transfer switch uses its first live input, and a parallel one uses them all" {
  var site = two_sided()
  parallel = each(false, true)
  site.switches[0].parallel = parallel
  plant = Plant.new(site)
  switch = plant.components[id(plant, "ats-a")]
  (grid, gen) = (id(plant, "grid"), id(plant, "gen"))

  both = trace_with(plant, [("gen", :source)])
  expect inputs_in_use(switch, both) == if parallel { [grid, gen] } else { [grid] }
  expect inputs_in_use(switch, trace_with(plant, [("gen", :source), ("grid", :failed)])) == [gen]
}
