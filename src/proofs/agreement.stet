// How far a section's trial is proved to agree with that trial of the whole site.
//
// For as long as the same batteries and tanks are empty in both, they have the same things out, run
// the same generators and have the same paths for power. It isn't proved that they send the same
// watts along those paths, and so drain the stores alike and interrupt the same racks. The claims
// on `allocate` limit what a load gets, but don't fix it. survey.tests compares the two.
part same_calls, same_paths, same_starts

import ../allocation { Service, is_faithful }
import ../ladder { Study, Trial }
import ../plant { Excerpt, Plant, are_numbers_for, is_excerpt_of, positions_ascend }
import ../routing { Paths }
import ../schedule { Period, are_exact, hits, is_dark, start_of }
import ../sections { count_with }
import ../site { Blackout }
import ../standby { calls_on, has_generator, has_grid_power, is_cord, is_needed, turns_to }
import ../supply { Condition, is_traced }
import ../survey { Survey, within }
import ./history {
  Span, dry_in, end_of, has_had_time, have_started, is_history, is_needed_in, is_normally_needed,
  is_span,
}

// Whether each of the section's components is in the same condition in the whole plant.
pub spec fn are_same_conditions(section: Excerpt, own: [Condition], whole: [Condition]) -> Bool {
  every at, id in section.components { own.get(at) == whole.get(id) }
}

// Whether each is live in both or in neither, and draws from the same inputs in the same way.
pub spec fn are_same_paths(section: Excerpt, own: Paths, whole: Paths) -> Bool {
  every at, id in section.components {
    at < own.is_live.size
      and id < whole.is_live.size
      and own.is_live[at] == whole.is_live[id]
      and own.divides[at] == whole.divides[id]
      and are_numbers_for(section.components, own.in_use[at], whole.in_use[id])
  }
}

// The history of a trial so far. `Study.run` claims that its result comes from one.
pub spec data Progress { study: Study, trial: Trial, spans: List<Span> }

pub spec fn Progress.periods(self) -> [Period] {
  if @trial.blackouts { @study.dark } else { @study.calm }
}

// Whether the trial has just these blackouts, and its last span has this second in it.
pub spec fn Progress.has_reached(self, blackouts: [Blackout], second: Int) -> Bool {
  are_exact(@study.plant, blackouts, @periods())
    and is_history(@study.plant, @study.order, @periods(), @trial.failed, @spans)
    and @spans.last() is some(span)
    and span.start <= second < span.end
}

pub spec fn overlap(first: Span, other: Span) -> Bool {
  max(first.start, other.start) < min(first.end, other.end)
}

pub spec fn are_same_empty(section: Excerpt, own: Span, whole: Span) -> Bool {
  every at, id in section.components {
    (own.stores.get(at)?.stored == 0) == (whole.stores.get(id)?.stored == 0)
  }
}

// Whether these are one trial, of a section and of the whole plant, and the same stores of that
// section have been empty in both all along.
pub spec fn are_in_step(plant: Plant, section: Excerpt, own: Progress, whole: Progress) -> Bool {
  own.study.plant == section.plant
    and whole.study.plant == plant
    and own.trial == within(section, whole.trial)
    and every first in own.spans {
      every other in whole.spans {
        if overlap(first, other) { are_same_empty(section, first, other) }
      }
    }
}

// While the two trials are in step, the other sections can't change what's out, running or live in
// this one.
pub proof fn section_has_the_same_supply(
  survey: Survey,
  part: Size,
  blackouts: [Blackout],
  own: Progress,
  whole: Progress,
  second: Int,
) {
  require part < survey.sections.size

  spec section = survey.sections[part]

  require own.has_reached(blackouts, second), whole.has_reached(blackouts, second)
  require are_in_step(survey.plant, section, own, whole)

  spec first = own.spans[own.spans.size - 1]
  spec other = whole.spans[whole.spans.size - 1]
  claim are_same_conditions(section, first.conditions, other.conditions)
  claim are_same_paths(section, first.allocation.power.paths, other.allocation.power.paths)

  plant = survey.plant
  spans_are_in_order(whole, whole.spans.size)
  prove own.has_span(first)
    and have_started(section.plant, own.periods(), own.trial.failed, own.spans)
  prove whole.has_span(other)
    and have_started(plant, whole.periods(), whole.trial.failed, whole.spans)
  outages_agree(section, blackouts, own, whole, first, other, second)
  prove every at, id in section.components {
    first.conditions.get(at) == other.conditions.get(id)
  } by {
    if section.plant.components[at].role is :generator(_, _) {
      starts_agree(survey, part, blackouts, own, whole, second, at)
    }
  }

  paths_agree(
    plant, section, first.allocation.power, first.conditions, other.allocation.power,
    other.conditions,
  )
}
