// Follows a site through a schedule, with at most one component failed.
//
// Nothing changes between two events, so time jumps from each to the next: a period ends, a
// generator is ready, or a store runs out or fills up.
import ./allocation { Allocation, Need, allocate }
import ./faults { Fault, explain }
import ./ledger { Ledger }
import ./plant { Plant }
import ./routing { Paths }
import ./schedule { Period }
import ./site { Seconds, Watts }
import ./standby
import ./storage { NetWatts, Store }
import ./supply { Condition }

pub data Interruption { second: Seconds, need: Need, faults: List<Fault> }

// Returns the first interruption of each rack. Racks are served in `order`.
pub fn follow(
  plant: Plant,
  order: [Size],
  periods: [Period],
  failed: Size?,
) -> List<Interruption?> {
  proved require order.all_distinct(at => at)
  claim result.size == plant.racks.size

  var interruptions = List<Interruption?>.filled(plant.racks.size, none)
  var state = State.new(plant)

  // Blackouts repeat, so most conditions come up many times. They're allocated only the first time,
  // and the interruptions that they cause are already recorded after that.
  var loadings = Map<List<Condition>, Loading>()
  for period in periods {
    grid_conditions = standby.on_grid_alone(plant, period.dark, failed)
    state.call_generators(plant, grid_conditions)

    while state.now < period.end {
      conditions = state.conditions(plant, grid_conditions)
      if not loadings.has(conditions) {
        allocation = allocate(plant, conditions, order)
        loading = Loading { paths: allocation.power.paths, spare: allocation.power.ledger.spare }

        // Conditions that don't last for a second interrupt nothing.
        if state.exhaust_low_stores(state.rates(plant, loading)) { continue }
        record(edit interruptions, plant, allocation, state.now)
        loadings[conditions] = loading
      }

      rates = state.rates(plant, loadings[conditions])
      if not state.exhaust_low_stores(rates) { state.advance(rates, period.end) }
    }
  }

  interruptions
}

fn record(
  edit interruptions: List<Interruption?>,
  plant: Plant,
  allocation: Allocation,
  second: Seconds,
) {
  claim interruptions.size == (old interruptions).size

  for at, lack in allocation.lacks {
    if interruptions[at] is none and lack is some(found) {
      faults = explain(plant, allocation, plant.racks[at], found)
      interruptions[at] = Interruption { second, need: found.need, faults }
    }
  }
}

// Where power flows, and what the racks and coolers leave to spare.
type Loading { paths: Paths, spare: List<Watts> }

type State {
  now: Seconds,
  stores: Map<Size, Store>,  // for each battery, and each generator whose fuel is limited
  ready_at: Map<Size, Int>,  // for each generator that has been called
}

// The schedule begins on a normal day: the stores are full, and any generator that runs on such a
// day is running.
fn State.new(plant: Plant) -> State {
  is_called = standby.called_on(plant, standby.on_grid_alone(plant, [], none))
  var state = State { now: 0, stores: Map(), ready_at: Map() }
  for id, component in plant.components {
    if component.role is :battery(holds, _) { state.stores[id] = Store.full(holds) }
    if component.role is :generator(_, fuel) {
      if fuel is some(holds) { state.stores[id] = Store.full(holds) }
      if is_called[id] { state.ready_at[id] = 0 }
    }
  }

  state
}

// A generator that's no longer called stops, and needs its whole start time again.
fn State.call_generators(edit self, plant: Plant, grid_conditions: [Condition]) {
  is_called = standby.called_on(plant, grid_conditions)
  @ready_at.retain((id, _) => is_called[id])
  for id, component in plant.components {
    if component.role is :generator(start_seconds, _) and is_called[id] and not @ready_at.has(id) {
      @ready_at[id] = @now + start_seconds
    }
  }
}

fn State.conditions(self, plant: Plant, grid_conditions: [Condition]) -> List<Condition> {
  claim result.size == grid_conditions.size
  claim every id, had in grid_conditions {
    if had is :failed { result[id] is :failed }
  }

  List.filled_by(grid_conditions.size, id => match plant.components[id].role {
    _ if grid_conditions[id] is :failed => Condition.failed
    :battery(_, _) => if @is_empty(id) { Condition.relay } else { Condition.source }
    :generator(_, _) => @generator_condition(id)
    :grid | :transfer | :junction | :cooler(_) => grid_conditions[id]
  })
}

fn State.generator_condition(self, id: Size) -> Condition {
  if @is_empty(id) { return :out_of_fuel }
  ready_at = @ready_at.get(id) else return :stopped
  if @now < ready_at { :starting } else { :source }
}

fn State.is_empty(self, id: Size) -> Bool { @stores.get(id) is some(store) and store.is_empty() }

// The rate of each store. Batteries recharge from what the loads have left, in the order listed.
fn State.rates(self, plant: Plant, loading: Loading) -> Map<Size, NetWatts> {
  paths = loading.paths
  var rates = Map<Size, NetWatts>(), leftover = Ledger.new(loading.spare)
  for id in plant.batteries {
    :battery(_, charge_watts) = plant.components[id].role else panic("only batteries are listed")
    if not paths.is_live[id] or @stores[id].is_full() { continue }
    [input] = paths.in_use[id] else continue

    spare_before = leftover.spare[input]
    _ = paths.draw(edit leftover, :battery(id), [input], charge_watts)
    rates[id] = spare_before - leftover.spare[input]
  }

  for id, _ in @stores {
    if paths.in_use[id].is_empty() { rates[id] = leftover.spare[id] - plant.components[id].rating }
  }

  rates
}

// Empties each store that can't last one more second, so that its loads can move to another source
// with no gap. Returns whether there was one.
fn State.exhaust_low_stores(edit self, rates: Map<Size, NetWatts>) -> Bool {
  var has_exhausted = false
  for id, rate in rates {
    if rate < 0 and @stores[id].seconds_at(rate) == 0 {
      @stores[id].exhaust()
      has_exhausted = true
    }
  }

  has_exhausted
}

// Moves on to the next event, or to `end` if that's sooner.
fn State.advance(edit self, rates: Map<Size, NetWatts>, end: Seconds) {
  var seconds: Int = end - @now
  for _, ready_at in @ready_at {
    if ready_at > @now { seconds = min(seconds, ready_at - @now) }
  }

  for id, rate in rates {
    if @stores[id].seconds_at(rate) is some(limit) { seconds = min(seconds, limit) }
  }

  for id, rate in rates { @stores[id].run(rate, seconds) }
  @now += seconds
}
