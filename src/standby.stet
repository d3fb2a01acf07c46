// Decides which generators are called to run.
import ./plant { Component, Plant }
import ./supply { Condition }

// Whether power gets here from a grid connection, with the `dark` feeds and the `failed` one out.
pub spec fn has_grid_power(plant: Plant, dark: [Size], failed: Size?, id: Size) -> Bool {
  decreases id

  component = plant.components.get(id) else return false
  failed != id and not dark.has(id) and match component.role {
    :grid => true
    :cable | :switch(_) | :battery(_, _) => any input in component.inputs {
      has_grid_power(plant, dark, failed, input)
    }
    :generator(_, _) | :cooler(_) => false
  }
}

// Whether this is a cord of a rack, or of a cooler that hasn't failed.
pub spec fn is_cord(plant: Plant, failed: Size?, id: Size) -> Bool {
  (any rack in plant.racks { rack.load.cords.has(id) })
    or any cooler, component in plant.components {
      failed != cooler and component.role is :cooler(load) and load.cords.has(id)
    }
}

// Whether a generator that has fuel has a way here on which nothing is out. It needn't be running.
pub spec fn has_generator(
  plant: Plant,
  dark: [Size],
  failed: Size?,
  is_dry: [Bool],
  id: Size,
) -> Bool {
  decreases id

  component = plant.components.get(id) else return false
  failed != id and not dark.has(id) and match component.role {
    :generator(_, _) => is_dry.get(id) == false
    :cable | :switch(_) | :battery(_, _) => any input in component.inputs {
      has_generator(plant, dark, failed, is_dry, input)
    }
    :grid | :cooler(_) => false
  }
}

// Whether a component turns to its input at this position. It doesn't if one that's listed ahead
// has grid power. At a transfer switch, an input with no grid connection behind it also waits while
// a generator can supply one that's listed ahead. A sharing switch always turns to an input that
// has a grid connection behind it.
pub spec fn turns_to(
  plant: Plant,
  dark: [Size],
  failed: Size?,
  is_dry: [Bool],
  user: Component,
  at: Int,
) -> Bool {
  input = user.inputs.get(at) else return false
  is_wired_to_grid = has_grid_power(plant, [], none, input)
  if user.role is :switch(:sharing) and is_wired_to_grid { return true }
  may_wait = user.role is :switch(:transfer) and not is_wired_to_grid
  every ahead in 0..at {
    not has_grid_power(plant, dark, failed, user.inputs[ahead])
      and not (may_wait and has_generator(plant, dark, failed, is_dry, user.inputs[ahead]))
  }
}

// Whether `user` isn't out, and turns to `id`.
pub spec fn calls_on(
  plant: Plant,
  dark: [Size],
  failed: Size?,
  is_dry: [Bool],
  user: Size,
  id: Size,
) -> Bool {
  component = plant.components.get(user) else return false
  failed != user and not dark.has(user) and any at, input in component.inputs {
    input == id and turns_to(plant, dark, failed, is_dry, component, at)
  }
}

// Whether a way leads here from a load, on which each component calls on the next.
pub spec fn is_needed(plant: Plant, dark: [Size], failed: Size?, is_dry: [Bool], id: Size) -> Bool {
  decreases max(plant.components.size - id, 0)

  is_cord(plant, failed, id) or any user in id + 1..plant.components.size {
    is_needed(plant, dark, failed, is_dry, user) and calls_on(plant, dark, failed, is_dry, user, id)
  }
}

// Each component's condition if the grid were the only source.
pub fn on_grid_alone(plant: Plant, dark: [Size], failed: Size?) -> List<Condition> {
  claim result.size == plant.components.size
  claim if failed is some(id) and id < result.size { result[id] is :failed }

  List.filled_by(plant.components.size, id => match plant.components[id].role {
    _ if failed == id => Condition.failed
    _ if dark.has(id) => Condition.blacked_out
    :grid => Condition.source
    :cable | :switch(_) | :battery(_, _) => Condition.relay
    :generator(_, _) => Condition.stopped
    :cooler(_) => Condition.unpowered
  })
}

// The sources behind a component.
data Sources {
  is_wired_to_grid: Bool = false,  // even by a way that's out
  has_grid_power: Bool = false,
  has_generator: Bool = false,
}

fn trace_sources(plant: Plant, dark: [Size], failed: Size?, is_dry: [Bool]) -> List<Sources> {
  proved require is_dry.size == plant.components.size
  claim result.size == plant.components.size
  claim every id, it in result {
    it.is_wired_to_grid == has_grid_power(plant, [], none, id)
      and it.has_grid_power == has_grid_power(plant, dark, failed, id)
      and it.has_generator == has_generator(plant, dark, failed, is_dry, id)
  }

  var sources = List<Sources>()
  for id, component in plant.components {
    is_up = failed != id and not dark.has(id)
    sources.push(match component.role {
      :grid => Sources { is_wired_to_grid: true, has_grid_power: is_up }
      :generator(_, _) => Sources { has_generator: is_up and not is_dry[id] }
      :cooler(_) => Sources {}
      :cable | :switch(_) | :battery(_, _) => Sources {
        is_wired_to_grid: component.inputs.any(input => sources[input].is_wired_to_grid),
        has_grid_power: is_up and component.inputs.any(input => sources[input].has_grid_power),
        has_generator: is_up and component.inputs.any(input => sources[input].has_generator),
      }
    })
  }

  sources
}

// Says for each component whether a load is calling on it. A load calls on all of its cords, and a
// component calls on the inputs that it turns to.
pub fn called_on(plant: Plant, dark: [Size], failed: Size?, is_dry: [Bool]) -> List<Bool> {
  proved require is_dry.size == plant.components.size
  claim result.size == plant.components.size
  claim every id, called in result { called == is_needed(plant, dark, failed, is_dry, id) }

  // A sharing switch never holds back an input that has a grid connection behind it.
  claim every id, switch in plant.components {
    if switch.role is :switch(:sharing) and result[id] and failed != id and not dark.has(id) {
      every input in switch.inputs {
        if has_grid_power(plant, [], none, input) { result[input] }
      }
    }
  }

  sources = trace_sources(plant, dark, failed, is_dry)
  var is_called = cords(plant, failed)
  for user, component in reverse plant.components {
    invariant is_called.size == plant.components.size and every id, called in is_called {
      called
        == (is_cord(plant, failed, id) or any later in user..plant.components.size {
          is_needed(plant, dark, failed, is_dry, later)
            and calls_on(plant, dark, failed, is_dry, later, id)
        })
    }

    if not is_called[user] or failed == user or dark.has(user) { continue }
    spec before = is_called
    var grid_is_ahead = false, backups_wait = false
    for at, input in component.inputs {
      invariant is_called.size == before.size and every id, called in is_called {
        called
          == (before[id] or any done in 0..at {
            component.inputs[done] == id and turns_to(plant, dark, failed, is_dry, component, done)
          })
      }

      invariant grid_is_ahead
        == any ahead in 0..at { sources[component.inputs[ahead]].has_grid_power }
      invariant backups_wait
        == (component.role is :switch(:transfer)
          and any ahead in 0..at { sources[component.inputs[ahead]].has_generator })

      behind = sources[input]
      is_turned_to = if behind.is_wired_to_grid {
        component.role is :switch(:sharing) or not grid_is_ahead
      } else {
        not grid_is_ahead and not backups_wait
      }

      if is_turned_to { is_called[input] = true }
      if behind.has_grid_power { grid_is_ahead = true }
      if component.role is :switch(:transfer) and behind.has_generator { backups_wait = true }
    }
  }

  is_called
}

// Says for each component whether it's a cord of a rack, or of a cooler that hasn't failed.
fn cords(plant: Plant, failed: Size?) -> List<Bool> {
  claim result.size == plant.components.size
  claim every id, is_used in result { is_used == is_cord(plant, failed, id) }

  var is_used = List.filled(plant.components.size, false)
  for rack in plant.racks {
    for cord in rack.load.cords { is_used[cord] = true }
  }

  for id, component in plant.components {
    if component.role is :cooler(load) and failed != id {
      for cord in load.cords { is_used[cord] = true }
    }
  }

  is_used
}
