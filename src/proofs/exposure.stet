// Rules 2 to 4 for a whole trial, worded as the harm that mustn't happen. None of this runs.
import ../allocation { Allocation, coolers_have_power, is_served, needs_its_chillers }
import ../energy { joules_given, joules_supplied }
import ../plant { Plant, Rack }
import ../schedule { Period }
import ../supply { Condition, is_traced, shared_failure_reaches_every_feed }
import ../timeline { Interruption }
import ./history {
  History, Span, are_conditions_of, capacity_of, end_of, is_allocated, is_first_lack, is_history,
  is_outcome, is_span, are_left_by,
}

// Whether every way from `id` back to the grid, a generator or a battery passes through `shared`.
pub spec fn is_behind(plant: Plant, id: Size, shared: Size) -> Bool {
  decreases id

  component = plant.components.get(id) else return false
  id == shared
    or (component.role is :cable | :switch(_)
      and every input in component.inputs { is_behind(plant, input, shared) })
}

// Whether a cooler is `shared`, or needs it for all of its power or for every way out of its heat.
pub spec fn cools_through(plant: Plant, id: Size, shared: Size) -> Bool {
  decreases id

  component = plant.components.get(id) else return false
  :cooler(load) = component.role else return false
  id == shared
    or (every cord in load.cords { is_behind(plant, cord, shared) })
    or (not component.inputs.is_empty()
      and every input in component.inputs { cools_through(plant, input, shared) })
}

// Whether all of the rack's power, or all of its cooling, depends on one component.
pub spec fn relies_on(plant: Plant, rack: Rack, shared: Size) -> Bool {
  opaque

  (every cord in rack.load.cords { is_behind(plant, cord, shared) })
    or every cooler in rack.coolers { cools_through(plant, cooler, shared) }
}

// Whether the rack has all of its watts and as much cooling, from coolers that have all of theirs.
pub spec fn is_protected(plant: Plant, allocation: Allocation, at: Size) -> Bool {
  plant.racks.get(at) is some(rack)
    and is_served(allocation.power, :rack(at), rack.load.cords, rack.load.watts)
    and is_served(allocation.cooling, :rack(at), rack.coolers, rack.load.watts)
    and coolers_have_power(plant, allocation.conditions, allocation.power)
}

// Rule 3: a rack that a trial doesn't interrupt is protected during every second of it.
pub proof fn no_second_is_unprotected(
  plant: Plant,
  order: [Size],
  periods: [Period],
  failed: Size?,
  spans: [Span],
  at: Size,
  second: Int,
) {
  require is_history(plant, order, periods, failed, spans), is_first_lack(spans, at, none)
  require 0 <= second < end_of(spans)
  decreases spans.size
  claim any span in spans {
    span.start <= second < span.end and is_protected(plant, span.allocation, at)
  }

  last = spans[spans.size - 1]
  if second < last.start {
    no_second_is_unprotected(plant, order, periods, failed, spans[..spans.size - 1], at, second)
  }
}

pub spec fn joules_out(spans: [Span], id: Size) -> Int {
  spans.sum(span => {
    joules_supplied(span.allocation.power, span.charging, span.stores, span.end - span.start, id)
  })
}

pub spec fn joules_in(spans: [Span], id: Size) -> Int {
  spans.sum(span => joules_given(span.charging, span.stores, span.end - span.start, id))
}

// Rule 4: however many blackouts there are, a store gives no more than it started with and was
// given.
pub proof fn no_energy_comes_from_nowhere(
  plant: Plant,
  order: [Size],
  periods: [Period],
  failed: Size?,
  spans: [Span],
  id: Size,
  holds: Int,
) {
  require is_history(plant, order, periods, failed, spans)
  require id < plant.components.size, capacity_of(plant.components[id]) is some(it) and it == holds
  decreases spans.size
  claim joules_out(spans, id) + (spans.last()?.left.get(id)?.stored else 0)
    <= holds + joules_in(spans, id)

  if spans.last() is some(last) {
    earlier = spans[..spans.size - 1]
    history_splits(plant, order, periods, failed, spans)
    no_energy_comes_from_nowhere(plant, order, periods, failed, earlier, id, holds)
  }
}

// Rule 2: however many feeds or coolers a rack has, it's interrupted by the failure of a component
// that they all depend on.
pub proof fn shared_failure_interrupts(
  plant: Plant,
  order: [Size],
  periods: [Period],
  shared: Size,
  interruptions: [Interruption?],
  at: Size,
) {
  require is_outcome(plant, order, periods, shared, interruptions),
    any period in periods { period.end > 0 }
  require at < plant.racks.size == interruptions.size,
    relies_on(plant, plant.racks[at], shared),
    shared < plant.components.size
  claim interruptions[at]?.second == 0

  prove every history: History {
    if is_history(plant, order, periods, shared, history.spans) and end_of(history.spans) > 0 {
      history.spans[0].start == 0 and history.spans[0].allocation.lacks.get(at) != some(none)
    }
  } by {
    first = history.spans[0]
    shared_failure_leaves_a_lack(plant, order, periods[first.period].dark, shared, first, at)
  }
}

proof fn history_splits(
  plant: Plant,
  order: [Size],
  periods: [Period],
  failed: Size?,
  spans: [Span],
) {
  require is_history(plant, order, periods, failed, spans), not spans.is_empty()

  spec earlier = spans[..spans.size - 1]
  spec last = spans[spans.size - 1]
  claim is_history(plant, order, periods, failed, earlier)
    and is_span(plant, order, periods, failed, last)
  claim last.start == end_of(earlier) and are_left_by(plant, earlier, last.stores)
}

proof fn shared_failure_leaves_a_lack(
  plant: Plant,
  order: [Size],
  dark: [Size],
  shared: Size,
  span: Span,
  at: Size,
) {
  require are_conditions_of(plant, shared, dark, span.stores, span.conditions),
    shared < plant.components.size
  require is_allocated(plant, span.conditions, order, span.allocation)
  require at < plant.racks.size, relies_on(plant, plant.racks[at], shared)
  claim span.allocation.lacks.get(at) != some(none)

  found = span.allocation
  prove every id in 0..plant.components.size {
    if is_behind(plant, id, shared) { not found.power.paths.is_live[id] }
  } by {
    shared_failure_reaches_every_feed(plant, span.conditions, found.power.paths.is_live, id, shared)
  }

  prove every id in 0..plant.components.size {
    if cools_through(plant, id, shared) { not found.cooling.paths.is_live[id] }
  } by {
    shared_failure_reaches_every_cooler(plant, found, id, shared)
  }
}

proof fn shared_failure_reaches_every_cooler(
  plant: Plant,
  found: Allocation,
  id: Size,
  shared: Size,
) {
  require is_traced(plant, found.conditions, found.cooling.paths.is_live),
    coolers_have_power(plant, found.conditions, found.power)
  require found.conditions.get(shared) == :failed, cools_through(plant, id, shared)
  require needs_its_chillers(plant, found.conditions)
  require every at in 0..plant.components.size {
    if is_behind(plant, at, shared) { found.power.paths.is_live.get(at) == false }
  }

  decreases id
  claim not found.cooling.paths.is_live[id]

  prove every input in plant.components[id].inputs {
    if cools_through(plant, input, shared) { not found.cooling.paths.is_live[input] }
  } by {
    shared_failure_reaches_every_cooler(plant, found, input, shared)
  }
}
