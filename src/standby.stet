// Decides which generators are called to run.
import ./plant { Plant }
import ./supply { Condition }

// Whether power gets here from a grid connection, with the `dark` feeds and the `failed` one out.
pub spec fn has_grid_power(plant: Plant, dark: [Size], failed: Size?, id: Size) -> Bool {
  decreases id

  component = plant.components.get(id) else return false
  failed != id and not dark.has(id) and match component.role {
    :grid => true
    :transfer | :junction | :battery(_, _) => any input in component.inputs {
      has_grid_power(plant, dark, failed, input)
    }
    :generator(_, _) | :cooler(_) => false
  }
}

// Whether this is a cord of a rack, or of a cooler that hasn't failed.
pub spec fn is_cord(plant: Plant, failed: Size?, id: Size) -> Bool {
  (any rack in plant.racks { rack.load.cords.has(id) })
    or any cooler, component in plant.components {
      failed != cooler and component.role is :cooler(load) and load.cords.has(id)
    }
}

// Whether a way leads here from a load, on which nothing is out and no input that's listed ahead
// has grid power.
pub spec fn is_needed(plant: Plant, dark: [Size], failed: Size?, id: Size) -> Bool {
  decreases max(plant.components.size - id, 0)

  is_cord(plant, failed, id) or any user, component in plant.components {
    user > id
      and failed != user
      and not dark.has(user)
      and is_needed(plant, dark, failed, user)
      and any at, input in component.inputs {
        input == id and every ahead in 0..at {
          not has_grid_power(plant, dark, failed, component.inputs[ahead])
        }
      }
  }
}

// Each component's condition if the grid were the only source.
pub fn on_grid_alone(plant: Plant, dark: [Size], failed: Size?) -> List<Condition> {
  claim result.size == plant.components.size
  claim if failed is some(id) and id < result.size { result[id] is :failed }

  List.filled_by(plant.components.size, id => match plant.components[id].role {
    _ if failed == id => Condition.failed
    _ if dark.has(id) => Condition.blacked_out
    :grid => Condition.source
    :transfer | :junction | :battery(_, _) => Condition.relay
    :generator(_, _) => Condition.stopped
    :cooler(_) => Condition.unpowered
  })
}

// Says for each component whether a load is calling on it. A load calls on all of its cords, and a
// component calls on its inputs as far as the first that has grid power.
pub fn called_on(plant: Plant, dark: [Size], failed: Size?) -> List<Bool> {
  claim are_needed(plant, dark, failed, result)

  grid_conditions = on_grid_alone(plant, dark, failed)
  has_grid = supply.trace_live(plant, grid_conditions)
  prove every id, is_live in has_grid {
    if has_grid_power(plant, dark, failed, id) { is_live }
  }

  var is_called = List.filled(plant.components.size, false)
  for rack in plant.racks {
    invariant are_needed(plant, dark, failed, is_called)

    for cord in rack.load.cords { is_called[cord] = true }
  }

  for id, component in plant.components {
    if component.role is :cooler(load) and grid_conditions[id] is not :failed {
      for cord in load.cords { is_called[cord] = true }
    }
  }

  for id, component in reverse plant.components {
    invariant are_needed(plant, dark, failed, is_called)

    if not is_called[id] or not grid_conditions[id].is_working() { continue }
    for at, input in component.inputs {
      invariant every ahead in 0..at { not has_grid[component.inputs[ahead]] }

      is_called[input] = true
      if has_grid[input] { break }
    }
  }

  is_called
}

// Whether all that's called is needed.
pub spec fn are_needed(plant: Plant, dark: [Size], failed: Size?, is_called: [Bool]) -> Bool {
  is_called.size == plant.components.size and every id, called in is_called {
    if called { is_needed(plant, dark, failed, id) }
  }
}
