// Why a generator starts at the same second in its section as in the whole plant, though the two
// histories are cut into different spans.
part of agreement

spec fn Progress.is_valid(self) -> Bool {
  is_history(@study.plant, @study.order, @periods(), @trial.failed, @spans)
}

spec fn Progress.has_span(self, span: Span) -> Bool {
  is_span(@study.plant, @study.order, @periods(), @trial.failed, span)
}

spec fn Progress.outage_in(self, span: Span) -> Outage {
  dark = @periods().get(span.period)?.dark else []
  Outage { dark, failed: @trial.failed, is_dry: dry_in(@study.plant, span.stores) }
}

spec fn Progress.needs(self, span: Span, id: Size) -> Bool {
  is_needed_in(@study.plant, @periods(), @trial.failed, span, id)
}

spec fn Progress.is_ready(self, id: Size, second: Int) -> Bool {
  has_had_time(@study.plant, @periods(), @trial.failed, @spans, id, second)
}

proof fn outages_agree(
  section: Excerpt,
  blackouts: [Blackout],
  own: Progress,
  whole: Progress,
  first: Span,
  other: Span,
  second: Int,
) {
  spec plant = whole.study.plant

  require is_excerpt_of(section, plant), own.study.plant == section.plant
  require are_exact(section.plant, blackouts, own.periods()),
    are_exact(plant, blackouts, whole.periods())
  require own.has_span(first), whole.has_span(other), own.trial == within(section, whole.trial)
  require second >= 0, first.start <= second < first.end, other.start <= second < other.end
  require are_same_empty(section, first, other)

  claim is_same_outage(section, own.outage_in(first), whole.outage_in(other))

  positions_ascend(section.components)

  prove every at, id in section.components {
    is_dark(section.plant, blackouts, at, second) == is_dark(plant, blackouts, id, second)
  }
}

proof fn some_span_has(run: Progress, count: Int, second: Int) {
  require run.is_valid()
  require 0 <= count <= run.spans.size, 0 <= second < end_of(run.spans[..count])
  decreases count
  claim any span in run.spans { span.start <= second < span.end }

  if second < run.spans[count - 1].start { some_span_has(run, count - 1, second) }
}

proof fn spans_are_in_order(run: Progress, count: Int) {
  require run.is_valid(), 0 <= count <= run.spans.size
  decreases count
  claim end_of(run.spans[..count]) >= 0
  claim every span in run.spans[..count] {
    0 <= span.start < span.end and span.start <= run.spans[count - 1].start
  }

  if count > 0 { spans_are_in_order(run, count - 1) }
}

spec fn are_same_needs(run: Progress, id: Size, other: Progress, other_id: Size) -> Bool {
  every first in run.spans {
    every span in other.spans {
      if overlap(first, span) { run.needs(first, id) == other.needs(span, other_id) }
    }
  }
}

// Either trial may be the section's.
proof fn readiness_carries_over(
  run: Progress,
  id: Size,
  other: Progress,
  other_id: Size,
  blackouts: [Blackout],
  second: Int,
) {
  require run.has_reached(blackouts, second), other.has_reached(blackouts, second)
  require are_same_needs(run, id, other, other_id)
  require run.study.plant.components.get(id)?.role
    == other.study.plant.components.get(other_id)?.role
  require is_normally_needed(run.study.plant, id) == is_normally_needed(other.study.plant, other_id)
  require run.needs(run.spans[run.spans.size - 1], id), run.is_ready(id, second)
  claim other.is_ready(other_id, second)

  spans_are_in_order(other, other.spans.size)
  if run.study.plant.components.get(id)?.role is some(:generator(start_seconds, _)) {
    prove every span in other.spans {
      span.end + start_seconds <= second or other.needs(span, other_id)
    } by {
      some_span_has(run, run.spans.size, min(span.end - 1, second))
    }
  }
}

proof fn starts_agree(
  survey: Survey,
  part: Size,
  blackouts: [Blackout],
  own: Progress,
  whole: Progress,
  second: Int,
  at: Size,
) {
  require part < survey.sections.size

  spec section = survey.sections[part]

  require own.has_reached(blackouts, second), whole.has_reached(blackouts, second)
  require are_in_step(survey.plant, section, own, whole)
  require at < section.components.size,
    section.plant.components.get(at)?.role is some(:generator(_, _))

  spec id = section.components[at]
  spec is_called = own.needs(own.spans[own.spans.size - 1], at)
  claim is_called == whole.needs(whole.spans[whole.spans.size - 1], id)
  claim if is_called { own.is_ready(at, second) == whole.is_ready(id, second) }

  prove is_excerpt_of(section, survey.plant)
  spans_are_in_order(whole, whole.spans.size)
  prove every first in own.spans {
    every other in whole.spans {
      if overlap(first, other) { own.needs(first, at) == whole.needs(other, id) }
    }
  } by {
    outages_agree(section, blackouts, own, whole, first, other, max(first.start, other.start))
    needs_agree(survey, part, own.outage_in(first), whole.outage_in(other), at)
  }

  needs_agree(survey, part, normal_day(section.plant), normal_day(survey.plant), at)
  if is_called and own.is_ready(at, second) {
    readiness_carries_over(own, at, whole, id, blackouts, second)
  }

  if is_called and whole.is_ready(id, second) {
    readiness_carries_over(whole, id, own, at, blackouts, second)
  }
}
