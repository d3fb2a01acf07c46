// What the result of a trial means. All of this is for claims, and none of it runs.
//
// A trial's history is a list of spans, which follow each other with no gap. Nothing changes during
// a span but the energy in the stores, and that a battery stops recharging once it's full.
import ../allocation { Allocation, allocate }
import ../energy { have_run, is_carried_over }
import ../ledger { Promise }
import ../plant { Component, Joules, Plant }
import ../recharging { is_recharge_of }
import ../schedule { Period }
import ../standby { is_needed }
import ../storage { Stores }
import ../supply { Condition }
import ../timeline { Interruption }

pub spec data Span {
  start: Int,
  end: Int,
  period: Int,  // the position of the period that it's in
  conditions: List<Condition>,
  allocation: Allocation,
  charging: List<Promise>,
  stores: Stores,  // at its start
  left: Stores,    // at its end
}

pub spec data History { spans: List<Span> }

pub spec fn capacity_of(component: Component) -> Joules? {
  match component.role {
    :battery(holds, _) => holds
    :generator(_, fuel) => fuel
    :grid | :cable | :switch(_) | :cooler(_) => none
  }
}

// Whether there's a store of the right size for each battery, and each generator with limited fuel.
pub spec fn are_stores_of(plant: Plant, stores: Stores) -> Bool {
  every id, component in plant.components { stores.get(id)?.holds == capacity_of(component) }
}

// Whether the failed component is out, and so are the dark feeds and the empty stores, and no
// others. `have_started` says when a generator runs.
pub spec fn are_conditions_of(
  plant: Plant,
  failed: Size?,
  dark: [Size],
  stores: Stores,
  conditions: [Condition],
) -> Bool {
  conditions.size == plant.components.size and every id, condition in conditions {
    is_empty = stores.get(id)?.stored == 0
    match plant.components[id].role {
      _ if failed == id => condition is :failed
      :battery(_, _) => if is_empty { condition is :relay } else { condition is :source }
      :generator(_, _) => if is_empty {
        condition is :out_of_fuel
      } else {
        condition is :stopped | :starting | :source
      }
      _ if dark.has(id) => condition is :blacked_out
      :grid => condition is :source
      :cable | :switch(_) => condition is :relay
      :cooler(_) => condition is :unpowered
    }
  }
}

// Says for each component whether it's a generator whose tank is empty.
pub spec fn dry_in(plant: Plant, stores: Stores) -> [Bool] {
  range_list(0, plant.components.size).map(id => {
    plant.components[id].role is :generator(_, _) and stores.get(id)?.stored == 0
  })
}

// On a normal day nothing is out, and only a tank that holds nothing is empty.
pub spec fn is_normally_needed(plant: Plant, id: Size) -> Bool {
  is_needed(
    plant,
    [],
    none,
    plant.components.map(it => it.role is :generator(_, fuel) and fuel == 0),
    id,
  )
}

pub spec fn is_needed_in(
  plant: Plant,
  periods: [Period],
  failed: Size?,
  span: Span,
  id: Size,
) -> Bool {
  periods.get(span.period) is some(period)
    and is_needed(plant, period.dark, failed, dry_in(plant, span.stores), id)
}

// Whether a generator has been needed with no break for its whole start time, up to this second of
// the last of the spans. The time before the schedule is a normal day.
pub spec fn has_had_time(
  plant: Plant,
  periods: [Period],
  failed: Size?,
  spans: [Span],
  id: Size,
  second: Int,
) -> Bool {
  some(:generator(start_seconds, _)) = plant.components.get(id)?.role else return false
  (start_seconds <= second or is_normally_needed(plant, id)) and every span in spans {
    span.end + start_seconds <= second or is_needed_in(plant, periods, failed, span, id)
  }
}

// Whether each generator runs, at every second of the last of the spans, just if it has had the
// time to start, and is stopped just if it isn't needed. One that has failed or is out of fuel is
// neither.
pub spec fn have_started(plant: Plant, periods: [Period], failed: Size?, spans: [Span]) -> Bool {
  opaque

  span = spans.last() else return true
  every id, component in plant.components {
    if component.role is :generator(_, _)
        and span.conditions.get(id) is some(condition)
        and condition is :stopped | :starting | :source {
      (condition is not :stopped) == is_needed_in(plant, periods, failed, span, id)
        and every second in span.start..span.end {
          (condition is :source) == has_had_time(plant, periods, failed, spans, id, second)
        }
    }
  }
}

// Whether this is what `allocate` returns, so that all of its claims apply.
pub spec fn is_allocated(
  plant: Plant,
  conditions: [Condition],
  order: [Size],
  allocation: Allocation,
) -> Bool {
  opaque

  conditions.size == plant.components.size
    and (every id, component in plant.components {
      if component.role is :cooler(_) { not conditions[id].is_working() }
    })
    and order.all_distinct(at => at)
    and allocate(plant, conditions, order) returns _
    and identical(allocate(plant, conditions, order), allocation)
}

pub spec fn is_span(
  plant: Plant,
  order: [Size],
  periods: [Period],
  failed: Size?,
  span: Span,
) -> Bool {
  opaque

  0 <= span.period < periods.size
    and (span.period == 0 or periods[span.period - 1].end <= span.start)
    and span.start < span.end <= periods[span.period].end
    and are_stores_of(plant, span.stores)
    and are_conditions_of(plant, failed, periods[span.period].dark, span.stores, span.conditions)
    and is_allocated(plant, span.conditions, order, span.allocation)
    and is_recharge_of(plant, span.allocation.power, span.stores, span.charging)
    and have_run(
      span.allocation.power,
      span.charging,
      span.end - span.start,
      span.stores,
      span.left,
    )
}

pub spec fn end_of(spans: [Span]) -> Int { spans.last()?.end else 0 }

// Whether `stores` are what the spans leave, or are full if there have been none.
pub spec fn are_left_by(plant: Plant, spans: [Span], stores: Stores) -> Bool {
  opaque

  if spans.last() is some(last) { return is_carried_over(plant, last.left, stores) }
  every id, store in stores {
    store.stored == store.holds
      or (store.stored == 0 and store.holds < (plant.components.get(id)?.rating else 0))
  }
}

pub spec fn is_history(
  plant: Plant,
  order: [Size],
  periods: [Period],
  failed: Size?,
  spans: [Span],
) -> Bool {
  opaque

  every at, span in spans {
    is_span(plant, order, periods, failed, span)
      and span.start == end_of(spans[..at])
      and are_left_by(plant, spans[..at], span.stores)
      and have_started(plant, periods, failed, spans[..at + 1])
  }
}

// Whether the interruption is the start of the first span in which the rack lacks something, or is
// none if it never does.
pub spec fn is_first_lack(spans: [Span], rack: Int, interruption: Interruption?) -> Bool {
  (every span in spans {
    span.allocation.lacks.get(rack) == some(none)
      or (interruption is some(found) and found.second <= span.start)
  })
    and if interruption is some(found) {
      any span in spans {
        span.start == found.second
          and span.allocation.lacks.get(rack) is some(some(lack))
          and lack.need == found.need
      }
    }
}

// Whether the interruptions are those of a history that runs to the end of the periods.
pub spec fn is_outcome(
  plant: Plant,
  order: [Size],
  periods: [Period],
  failed: Size?,
  interruptions: [Interruption?],
) -> Bool {
  opaque

  any history: History {
    is_history(plant, order, periods, failed, history.spans)
      and (every period in periods { period.end <= end_of(history.spans) })
      and every rack, interruption in interruptions {
        is_first_lack(history.spans, rack, interruption)
      }
  }
}
