// Traces which components are live at one instant, whatever their capacity.
import ./plant { Plant }

// A component's own state, which says nothing about its inputs.
pub type Condition =
  | source  // can supply without an input
  | relay   // can only pass on what its inputs give
  | failed
  | blacked_out
  | stopped  // a generator that nothing has called for
  | starting
  | out_of_fuel
  | unpowered

pub fn Condition.is_working(self) -> Bool { self is :source | :relay }

// Says for each component whether it has anything to give.
pub fn trace_live(plant: Plant, conditions: [Condition]) -> List<Bool> {
  require conditions.size == plant.components.size
  claim is_traced(plant, conditions, result)

  var is_live = List<Bool>()
  for id, component in plant.components {
    has_input = component.inputs.any(input => is_live[input])
    is_live.push(conditions[id] is :source or (conditions[id] is :relay and has_input))
  }

  is_live
}

pub spec fn is_traced(plant: Plant, conditions: [Condition], is_live: [Bool]) -> Bool {
  is_live.size == plant.components.size
    and conditions.size == is_live.size
    and every id, component in plant.components {
      is_live[id]
        == (conditions[id] is :source
          or (conditions[id] is :relay and any input in component.inputs { is_live[input] }))
    }
}

// Whether every way from `id` back to a source passes through `shared`.
pub spec fn hangs_on(plant: Plant, conditions: [Condition], id: Int, shared: Int) -> Bool {
  decreases max(id, 0)

  if not 0 <= id < min(plant.components.size, conditions.size) { return false }
  if id == shared { return true }
  conditions[id] is not :source
    and every input in plant.components[id].inputs { hangs_on(plant, conditions, input, shared) }
}

// However many feeds branch from a component and meet again, they all go dark with it.
pub proof fn shared_failure_reaches_every_feed(
  plant: Plant,
  conditions: [Condition],
  is_live: [Bool],
  feed: Int,
  shared: Int,
) {
  require is_traced(plant, conditions, is_live)
  require 0 <= shared < conditions.size, conditions[shared] is :failed
  require hangs_on(plant, conditions, feed, shared)
  decreases max(feed, 0)
  claim not is_live[feed]

  if feed != shared {
    prove every input in plant.components[feed].inputs { not is_live[input] } by {
      shared_failure_reaches_every_feed(plant, conditions, is_live, input, shared)
    }
  }
}

// Whether a transfer switch uses its first live input, and anything else uses all of them.
pub spec fn uses_live_inputs(component: plant.Component, is_live: [Bool], in_use: [Size]) -> Bool {
  opaque

  live = component.inputs.filter(input => is_live.get(input) == true)
  in_use == if component.role is :switch(:transfer) { live[..min(live.size, 1)] } else { live }
}

// The inputs that a component draws from. A battery that has none of these uses its store.
pub fn inputs_in_use(component: plant.Component, is_live: [Bool]) -> List<Size> {
  claim every input in result { component.inputs.has(input) and is_live[input] }
  claim result.is_empty() == every input in component.inputs { not is_live[input] }
  claim if component.role is :switch(:transfer) { result.size <= 1 }
  claim uses_live_inputs(component, is_live, result)

  var inputs = component.inputs.filter(input => is_live[input])
  if component.role is :switch(:transfer) { inputs.truncate(1) }
  inputs
}
