// How each step of `follow` adds to the trial's history.
part of timeline

// Whether the spans are the trial's history so far, and leave this state and these interruptions.
spec fn State.comes_after(
  self,
  plant: Plant,
  order: [Size],
  periods: [Period],
  failed: Size?,
  spans: [Span],
  interruptions: [Interruption?],
) -> Bool {
  is_history(plant, order, periods, failed, spans)
    and @now == end_of(spans)
    and are_left_by(plant, spans, @stores)
    and are_stores_of(plant, @stores)
    and interruptions.size == plant.racks.size
    and are_recorded(spans, interruptions)
}

// Whether each interruption is its rack's first lack so far.
spec fn are_recorded(spans: [Span], interruptions: [Interruption?]) -> Bool {
  opaque

  every rack, interruption in interruptions {
    is_first_lack(spans, rack, interruption)
      and if interruption is some(found) { found.second <= end_of(spans) }
  }
}

// Whether each rack that lacks something has an interruption.
spec fn covers(interruptions: [Interruption?], allocation: Allocation) -> Bool {
  allocation.lacks.size == interruptions.size
    and every rack, lack in allocation.lacks { lack is none or interruptions[rack] is not none }
}

// Whether `after` adds just the lacks of racks that had no interruption yet.
spec fn adds_lacks(
  before: [Interruption?],
  after: [Interruption?],
  allocation: Allocation,
  second: Int,
) -> Bool {
  allocation.lacks.size == before.size == after.size and every rack, lack in allocation.lacks {
    if before[rack] is none and lack is some(found) {
      after[rack] is some(added) and added.second == second and added.need == found.need
    } else {
      after[rack] == before[rack]
    }
  }
}

// Whether a saved loading is never stale, and skipping its lacks loses no interruption.
spec fn is_cache(
  plant: Plant,
  order: [Size],
  interruptions: [Interruption?],
  known: Map<List<Condition>, Known>,
) -> Bool {
  opaque

  every conditions, it in known {
    is_allocated(plant, conditions, order, it.allocation)
      and it.loading.power == it.allocation.power
      and is_rated(it.loading.power, plant)
      and covers(interruptions, it.allocation)
  }
}

proof fn span_extends_history(
  plant: Plant,
  order: [Size],
  periods: [Period],
  failed: Size?,
  spans: [Span],
  span: Span,
) {
  require is_history(plant, order, periods, failed, spans),
    is_span(plant, order, periods, failed, span)
  require span.start == end_of(spans), are_left_by(plant, spans, span.stores)
  require have_started(plant, periods, failed, spans + [span])
  claim is_history(plant, order, periods, failed, spans + [span])
  claim are_left_by(plant, spans + [span], span.left) and are_stores_of(plant, span.left)
}

proof fn span_is_recorded(
  spans: [Span],
  span: Span,
  before: [Interruption?],
  after: [Interruption?],
) {
  require are_recorded(spans, before), adds_lacks(before, after, span.allocation, span.start)
  require end_of(spans) == span.start <= span.end
  claim are_recorded(spans + [span], after)
}

proof fn remainders_carry_over(plant: Plant, spans: [Span], before: Stores, after: Stores) {
  require are_left_by(plant, spans, before),
    are_stores_of(plant, before),
    is_carried_over(plant, before, after)
  claim are_left_by(plant, spans, after) and are_stores_of(plant, after)
}

proof fn history_is_outcome(
  plant: Plant,
  order: [Size],
  periods: [Period],
  failed: Size?,
  history: History,
  interruptions: [Interruption?],
) {
  require is_history(plant, order, periods, failed, history.spans),
    are_recorded(history.spans, interruptions)
  require every period in periods { period.end <= end_of(history.spans) }
  claim is_outcome(plant, order, periods, failed, interruptions)
}

proof fn spans_end_in_order(
  plant: Plant,
  order: [Size],
  periods: [Period],
  failed: Size?,
  spans: [Span],
) {
  require is_history(plant, order, periods, failed, spans)
  decreases spans.size
  claim every span in spans { span.end <= end_of(spans) }

  if not spans.is_empty() {
    spans_end_in_order(plant, order, periods, failed, spans[..spans.size - 1])
  }
}

// Whether, looking from `since` on, each generator first has had the time to start when it's ready.
// One that isn't called could begin to start at the end of the spans.
spec fn are_ready_times(
  plant: Plant,
  periods: [Period],
  failed: Size?,
  spans: [Span],
  ready_at: Map<Size, Int>,
  since: Int,
) -> Bool {
  opaque

  every id, component in plant.components {
    if component.role is :generator(start_seconds, _) {
      first = max(since, ready_at.get(id) else (end_of(spans) + start_seconds))
      has_had_time(plant, periods, failed, spans, id, first)
        and (first == since or not has_had_time(plant, periods, failed, spans, id, first - 1))
    }
  }
}

// Whether just the generators that are needed are called. Each that wasn't `before` starts `now`.
spec fn are_called(
  plant: Plant,
  dark: [Size],
  failed: Size?,
  calls: Calls,
  before: Map<Size, Int>,
  now: Int,
) -> Bool {
  every id, component in plant.components {
    if component.role is :generator(start_seconds, _) {
      calls.ready_at.has(id) == standby.is_needed(plant, dark, failed, calls.is_dry, id)
        and if calls.ready_at.get(id) is some(second) {
          second == (before.get(id) else (now + start_seconds))
        }
    }
  }
}

// Whether each generator that could run is stopped just if it isn't called, and runs just if it was
// to be ready by now.
spec fn are_ready(
  plant: Plant,
  ready_at: Map<Size, Int>,
  conditions: [Condition],
  now: Int,
) -> Bool {
  every id, component in plant.components {
    if component.role is :generator(_, _)
        and conditions.get(id) is some(condition)
        and condition is :stopped | :starting | :source {
      (condition is not :stopped) == ready_at.has(id)
        and (condition is :source) == (ready_at.get(id) is some(second) and second <= now)
    }
  }
}

proof fn calls_carry_on(
  plant: Plant,
  periods: [Period],
  failed: Size?,
  spans: [Span],
  span: Span,
  before: Map<Size, Int>,
  calls: Calls,
) {
  require 0 <= span.period < periods.size, end_of(spans) == span.start, 0 <= span.start < span.end
  require every done in spans { done.end <= span.start }
  require are_ready_times(plant, periods, failed, spans, before, span.start)
  require calls.is_dry == dry_in(plant, span.stores)
  require are_called(plant, periods[span.period].dark, failed, calls, before, span.start)
  claim are_ready_times(plant, periods, failed, spans + [span], calls.ready_at, span.start)
  claim are_ready_times(plant, periods, failed, spans + [span], calls.ready_at, span.end)
  claim every id, component in plant.components {
    if component.role is :generator(_, _) {
      calls.ready_at.has(id) == is_needed_in(plant, periods, failed, span, id)
    }
  }
}

proof fn ready_have_started(
  plant: Plant,
  periods: [Period],
  failed: Size?,
  spans: [Span],
  span: Span,
  ready_at: Map<Size, Int>,
) {
  require are_ready_times(plant, periods, failed, spans + [span], ready_at, span.start),
    are_ready(plant, ready_at, span.conditions, span.start)
  require every _, second in ready_at { second <= span.start or span.end <= second }
  require every id, component in plant.components {
    if component.role is :generator(_, _) {
      ready_at.has(id) == is_needed_in(plant, periods, failed, span, id)
    }
  }

  claim have_started(plant, periods, failed, spans + [span])
}
