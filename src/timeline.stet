// Follows a site through a schedule, with at most one component failed.
//
// Nothing changes between two events, so time jumps from each to the next: a period ends, a
// generator is ready, or a store runs out or fills up.
import ./allocation { Allocation, Need, allocate }
import ./energy { Loading, Stores, is_rated }
import ./faults { Fault, explain }
import ./plant { Plant }
import ./schedule { Period }
import ./site { Seconds }
import ./standby
import ./storage { Store }
import ./supply { Condition }

pub data Interruption { second: Seconds, need: Need, faults: List<Fault> }

// Returns the first interruption of each rack. Racks are served in `order`.
pub fn follow(
  plant: Plant,
  order: [Size],
  periods: [Period],
  failed: Size?,
) -> List<Interruption?> {
  proved require order.all_distinct(at => at)
  claim result.size == plant.racks.size

  var interruptions = List<Interruption?>.filled(plant.racks.size, none)
  var state = State.new(plant)

  // Blackouts repeat, so most conditions come up many times. They're allocated only the first time,
  // and the interruptions that they cause are already recorded after that.
  var loadings = Map<List<Condition>, Loading>()
  for period in periods {
    invariant every _, known in loadings { is_rated(known.power, plant) }

    grid_conditions = standby.on_grid_alone(plant, period.dark, failed)
    state.call_generators(plant, grid_conditions)

    while state.now < period.end {
      invariant every _, known in loadings { is_rated(known.power, plant) }

      conditions = state.conditions(plant, grid_conditions)
      if loadings.get(conditions) is some(loading) {
        state.advance(plant, loading, period.end)
        continue
      }

      allocation = allocate(plant, conditions, order)
      loading = Loading.new(allocation.power)
      start = state.now
      state.advance(plant, loading, period.end)

      // Conditions that don't last for a second interrupt nothing.
      if state.now > start {
        record(edit interruptions, plant, allocation, start)
        loadings[conditions] = loading
      }
    }
  }

  interruptions
}

fn record(
  edit interruptions: List<Interruption?>,
  plant: Plant,
  allocation: Allocation,
  second: Seconds,
) {
  claim interruptions.size == (old interruptions).size

  for at, lack in allocation.lacks {
    if interruptions[at] is none and lack is some(found) {
      faults = explain(plant, allocation, plant.racks[at], found)
      interruptions[at] = Interruption { second, need: found.need, faults }
    }
  }
}

type State {
  now: Seconds,
  stores: Stores,
  ready_at: Map<Size, Int>,  // for each generator that has been called
}

// The schedule begins on a normal day: the stores are full, and any generator that runs on such a
// day is running.
fn State.new(plant: Plant) -> State {
  is_called = standby.called_on(plant, standby.on_grid_alone(plant, [], none))
  var state = State { now: 0, stores: Map(), ready_at: Map() }
  for id, component in plant.components {
    if component.role is :battery(holds, _) { state.stores[id] = Store.full(holds) }
    if component.role is :generator(_, fuel) {
      if fuel is some(holds) { state.stores[id] = Store.full(holds) }
      if is_called[id] { state.ready_at[id] = 0 }
    }
  }

  state
}

// A generator that's no longer called stops, and needs its whole start time again.
fn State.call_generators(edit self, plant: Plant, grid_conditions: [Condition]) {
  is_called = standby.called_on(plant, grid_conditions)
  @ready_at.retain((id, _) => is_called[id])
  for id, component in plant.components {
    if component.role is :generator(start_seconds, _) and is_called[id] and not @ready_at.has(id) {
      @ready_at[id] = @now + start_seconds
    }
  }
}

fn State.conditions(self, plant: Plant, grid_conditions: [Condition]) -> List<Condition> {
  claim result.size == grid_conditions.size
  claim every id, had in grid_conditions {
    if had is :failed { result[id] is :failed }
  }

  List.filled_by(grid_conditions.size, id => match plant.components[id].role {
    _ if grid_conditions[id] is :failed => Condition.failed
    :battery(_, _) => if @is_empty(id) { Condition.relay } else { Condition.source }
    :generator(_, _) => @generator_condition(id)
    :grid | :transfer | :junction | :cooler(_) => grid_conditions[id]
  })
}

fn State.generator_condition(self, id: Size) -> Condition {
  if @is_empty(id) { return :out_of_fuel }
  ready_at = @ready_at.get(id) else return :stopped
  if @now < ready_at { :starting } else { :source }
}

fn State.is_empty(self, id: Size) -> Bool { @stores.get(id) is some(store) and store.is_empty() }

// Moves on to the next event, or to `end` if that's sooner. That may take no time.
fn State.advance(edit self, plant: Plant, loading: Loading, end: Seconds) {
  proved require is_rated(loading.power, plant) and @now < end

  var seconds: Seconds = end - @now
  for _, ready_at in @ready_at {
    if ready_at > @now { seconds = min(seconds, ready_at - @now) }
  }

  @now += loading.run(plant, edit @stores, seconds).seconds
}
