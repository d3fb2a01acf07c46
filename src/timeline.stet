// Follows a site through a schedule, with at most one component failed.
//
// Nothing changes between two events, so time jumps from each to the next: a period ends, a
// generator is ready, a store runs out, or a battery fills up and leaves more power for others.
part proofs/timeline

import ./allocation { Allocation, Need, allocate, is_rated }
import ./energy { Run, have_run, is_carried_over, run_stores }
import ./faults { Fault, explain }
import ./ledger { Promise }
import ./plant { Plant }
import ./proofs/history {
  History, Span, are_conditions_of, are_left_by, are_stores_of, capacity_of, dry_in, end_of,
  has_had_time, have_started, is_allocated, is_first_lack, is_history, is_needed_in,
  is_normally_needed, is_outcome, is_span,
}
import ./recharging { Loading, is_recharge_of }
import ./schedule { Period }
import ./site { Seconds }
import ./standby
import ./storage { Store, Stores }
import ./supply { Condition }

pub data Interruption { second: Seconds, need: Need, faults: List<Fault> }

// Returns the first interruption of each rack. Racks are served in `order`.
pub fn follow(
  plant: Plant,
  order: [Size],
  periods: [Period],
  failed: Size?,
) -> List<Interruption?> {
  proved require order.all_distinct(at => at)
  claim result.size == plant.racks.size

  // They're the first lacks in a history of this trial that has no gaps. See proofs/history.stet.
  claim is_outcome(plant, order, periods, failed, result)

  var interruptions = List<Interruption?>.filled(plant.racks.size, none)
  var state = State.new(plant)
  spec var spans = List<Span>()

  // Blackouts repeat, so most conditions come up many times. They're allocated only the first time,
  // and the interruptions that they cause are already recorded after that.
  var known = Map<List<Condition>, Known>()
  for at, period in periods {
    invariant state.comes_after(plant, order, periods, failed, spans, interruptions)
    invariant is_cache(plant, order, interruptions, known)
    invariant every done in 0..at { periods[done].end <= state.now }
    invariant are_ready_times(plant, periods, failed, spans, state.ready_at, state.now)

    grid_conditions = standby.on_grid_alone(plant, period.dark, failed)
    var calls = state.calls(plant, period.dark, failed)
    while state.now < period.end {
      invariant state.comes_after(plant, order, periods, failed, spans, interruptions)
      invariant is_cache(plant, order, interruptions, known)
      invariant every done in 0..at { periods[done].end <= state.now }
      invariant are_ready_times(plant, periods, failed, spans, state.ready_at, state.now)
      invariant are_called(plant, period.dark, failed, calls, state.ready_at, state.now)

      // A tank that has run dry may end a backup's wait.
      if state.dry_tanks(plant) != calls.is_dry { calls = state.calls(plant, period.dark, failed) }

      conditions = state.conditions(plant, grid_conditions, calls.ready_at)
      prove are_conditions_of(plant, failed, period.dark, state.stores, conditions)
      spec before = state
      spec recorded = interruptions
      start = state.now
      end = calls.next_ready(start, period.end)
      step = state.step(plant, order, conditions, end, edit known, edit interruptions)

      // A generator stops only once a second has passed in which it wasn't called.
      if state.now > start { state.ready_at = calls.ready_at }

      // A step that takes time adds a span to the history.
      spec span = Span {
        start: before.now,
        end: state.now,
        period: at,
        conditions,
        allocation: step.allocation,
        charging: step.charging,
        stores: before.stores,
        left: state.stores,
      }

      spec so_far = if state.now > before.now { spans + [span] } else { spans }
      prove state.comes_after(plant, order, periods, failed, so_far, interruptions)
          and are_ready_times(plant, periods, failed, so_far, state.ready_at, state.now) by {
        if state.now > before.now {
          spans_end_in_order(plant, order, periods, failed, spans)
          calls_carry_on(plant, periods, failed, spans, span, before.ready_at, calls)
          ready_have_started(plant, periods, failed, spans, span, calls.ready_at)
          span_extends_history(plant, order, periods, failed, spans, span)
          span_is_recorded(spans, span, recorded, interruptions)
        } else {
          remainders_carry_over(plant, spans, before.stores, state.stores)
        }
      }

      spec spans = so_far
    }
  }

  proof history_is_outcome(plant, order, periods, failed, History { spans }, interruptions)
  interruptions
}

// What's kept of an allocation.
data Known { loading: Loading, allocation: ProofOnly<Allocation> }

// Where power went during a step.
data Step { allocation: ProofOnly<Allocation>, charging: ProofOnly<List<Promise>> }

// Runs in these conditions until `end` or a store's next event, and records what they interrupt.
fn State.step(
  edit self,
  plant: Plant,
  order: [Size],
  conditions: List<Condition>,
  end: Seconds,
  edit known: Map<List<Condition>, Known>,
  edit interruptions: List<Interruption?>,
) -> Step {
  proved require @now < end
    and order.all_distinct(at => at)
    and interruptions.size == plant.racks.size
  proved require is_cache(plant, order, interruptions, known)
  claim identical(@ready_at, old @ready_at)
  claim old @now <= @now <= end and is_cache(plant, order, interruptions, known)
  claim if @now == old @now {
    is_carried_over(plant, old @stores, @stores) and interruptions == old interruptions
  } else {
    is_allocated(plant, conditions, order, result.allocation)
      and adds_lacks(old interruptions, interruptions, result.allocation, old @now)
      and is_recharge_of(plant, result.allocation.power, old @stores, result.charging)
      and have_run(result.allocation.power, result.charging, @now - old @now, old @stores, @stores)
  }

  if known.get(conditions) is some(it) {
    run = @advance(plant, it.loading, end)
    return Step { allocation: it.allocation, charging: run.charging }
  }

  allocation = allocate(plant, conditions, order)
  loading = Loading.new(allocation.power)
  start = @now
  run = @advance(plant, loading, end)

  // Conditions that don't last for a second interrupt nothing.
  if run.seconds > 0 {
    record(edit interruptions, plant, allocation, start)
    known[conditions] = Known { loading, allocation: proof_only(allocation) }
  }

  Step { allocation: proof_only(allocation), charging: run.charging }
}

fn record(
  edit interruptions: List<Interruption?>,
  plant: Plant,
  allocation: Allocation,
  second: Seconds,
) {
  proved require allocation.lacks.size == interruptions.size
  claim interruptions.size == (old interruptions).size
  claim adds_lacks(old interruptions, interruptions, allocation, second)

  for at, lack in allocation.lacks {
    if interruptions[at] is none and lack is some(found) {
      faults = explain(plant, allocation, plant.racks[at], found)
      interruptions[at] = Interruption { second, need: found.need, faults }
    }
  }
}

type State {
  now: Seconds,
  stores: Stores,
  ready_at: Map<Size, Int>,  // for each generator that was called in the second before
}

// When each generator that's called is ready. Within a period, only a dry tank changes that.
data Calls { is_dry: List<Bool>, ready_at: Map<Size, Int> }

// The next second at which a generator is ready, or `end` if that's sooner.
fn Calls.next_ready(self, now: Seconds, end: Seconds) -> Seconds {
  proved require now < end
  claim now < result <= end
  claim every _, second in @ready_at { second <= now or result <= second }

  var next = end
  for _, ready_at in @ready_at {
    if now < ready_at < next { next = ready_at }
  }

  next
}

// The schedule begins on a normal day: the stores are full, and any generator that runs on such a
// day is running.
fn State.new(plant: Plant) -> State {
  claim result.now == 0 and are_stores_of(plant, result.stores)
  claim every _, store in result.stores { store.is_full() }
  claim every id, component in plant.components {
    if component.role is :generator(_, _) {
      result.ready_at.get(id) == if is_normally_needed(plant, id) { some(0) } else { none }
    }
  }

  is_dry = plant.components.map(it => it.role is :generator(_, fuel) and fuel == 0)
  is_called = standby.called_on(plant, [], none, is_dry)
  prove every id, called in is_called { called == is_normally_needed(plant, id) }
  var state = State { now: 0, stores: Map(), ready_at: Map() }
  for id, component in plant.components {
    invariant every other, it in plant.components {
      state.ready_at.get(other)
        == if other < id and it.role is :generator(_, _) and is_called[other] {
          some(0)
        } else {
          none
        }
    }

    if component.role is :battery(holds, _) { state.stores[id] = Store.full(holds) }
    if component.role is :generator(_, fuel) {
      if fuel is some(holds) { state.stores[id] = Store.full(holds) }
      if is_called[id] { state.ready_at[id] = 0 }
    }
  }

  state
}

// A generator that's no longer called stops, and needs its whole start time again.
fn State.calls(self, plant: Plant, dark: [Size], failed: Size?) -> Calls {
  claim result.is_dry == dry_in(plant, @stores)
  claim are_called(plant, dark, failed, result, @ready_at, @now)

  is_dry = @dry_tanks(plant)
  is_called = standby.called_on(plant, dark, failed, is_dry)
  var ready_at = Map<Size, Int>()
  for id, component in plant.components {
    if component.role is :generator(start_seconds, _) and is_called[id] {
      ready_at[id] = @ready_at.get(id) else (@now + start_seconds)
    }
  }

  Calls { is_dry, ready_at }
}

fn State.dry_tanks(self, plant: Plant) -> List<Bool> {
  claim result == dry_in(plant, @stores)

  List.filled_by(plant.components.size, id => {
    plant.components[id].role is :generator(_, _) and @is_empty(id)
  })
}

fn State.conditions(
  self,
  plant: Plant,
  grid_conditions: [Condition],
  ready_at: Map<Size, Int>,
) -> List<Condition> {
  claim result.size == grid_conditions.size
  claim every id, had in grid_conditions {
    if had is :failed { result[id] is :failed }
  }

  claim are_ready(plant, ready_at, result, @now)

  List.filled_by(grid_conditions.size, id => match plant.components[id].role {
    _ if grid_conditions[id] is :failed => Condition.failed
    :battery(_, _) => if @is_empty(id) { Condition.relay } else { Condition.source }
    :generator(_, _) => @generator_condition(id, ready_at.get(id))
    :grid | :cable | :switch(_) | :cooler(_) => grid_conditions[id]
  })
}

fn State.generator_condition(self, id: Size, ready_at: Int?) -> Condition {
  if @is_empty(id) { return :out_of_fuel }
  second = ready_at else return :stopped
  if @now < second { :starting } else { :source }
}

fn State.is_empty(self, id: Size) -> Bool { @stores.get(id) is some(store) and store.is_empty() }

// Moves on to a store's next event, or to `end` if that's sooner. That may take no time.
fn State.advance(edit self, plant: Plant, loading: Loading, end: Seconds) -> Run {
  proved require is_rated(loading.power, plant) and @now < end
  claim identical(@ready_at, old @ready_at)
  claim @now == old @now + result.seconds <= end
    and is_recharge_of(plant, loading.power, old @stores, result.charging)
  claim if result.seconds == 0 {
    is_carried_over(plant, old @stores, @stores)
  } else {
    have_run(loading.power, result.charging, result.seconds, old @stores, @stores)
  }

  run = run_stores(plant, loading, edit @stores, end - @now)
  @now += run.seconds
  run
}
