// Decides which generators are called to run.
import ./plant { Plant }
import ./supply { Condition }

// Each component's condition if the grid were the only source.
pub fn on_grid_alone(plant: Plant, dark: [Size], failed: Size?) -> List<Condition> {
  claim result.size == plant.components.size
  claim if failed is some(id) and id < result.size { result[id] is :failed }

  List.filled_by(plant.components.size, id => match plant.components[id].role {
    _ if failed == id => Condition.failed
    _ if dark.has(id) => Condition.blacked_out
    :grid => Condition.source
    :transfer | :junction | :battery(_, _) => Condition.relay
    :generator(_, _) => Condition.stopped
    :cooler(_) => Condition.unpowered
  })
}

// Says for each component whether a load is calling on it. A load calls on all of its cords, and a
// component calls on its inputs as far as the first that has grid power.
pub fn called_on(plant: Plant, grid_conditions: [Condition]) -> List<Bool> {
  has_grid = supply.trace_live(plant, grid_conditions)
  var is_called = List.filled(plant.components.size, false)
  for rack in plant.racks {
    for cord in rack.load.cords { is_called[cord] = true }
  }

  for id, component in plant.components {
    if component.role is :cooler(load) and grid_conditions[id] is not :failed {
      for cord in load.cords { is_called[cord] = true }
    }
  }

  for id, component in reverse plant.components {
    if not is_called[id] or not grid_conditions[id].is_working() { continue }
    for input in component.inputs {
      is_called[input] = true
      if has_grid[input] { break }
    }
  }

  is_called
}
