// Takes each section of a site up the grades by itself, and gives the results for the whole site.
//
// - A Plant is the site's equipment, linked by number.
// - A section is a part of the plant that can't affect the rest. sections.stet finds them.
// - An Excerpt holds one section, as a smaller plant with its own numbers. It also has the number
//   that each of those components and racks has in the whole plant.
// - A Study runs trials on one plant. Here that's an excerpt's, with the site's schedule.
// - A Survey is the whole plant, with an excerpt and a study for each section.
part proofs/survey

import ./checking { CheckedSite, are_promises_of, can_try_blackouts, check_site, level_of }
import ./ladder { Stop, Study, Trial, asks_for }
import ./plant {
  Excerpt, Plant, has_components_of, has_racks_of, is_connected, is_excerpt_of, is_same_component,
  is_same_rack, positions_ascend,
}
import ./proofs/exposure { cools_through, is_behind, relies_on }
import ./schedule { are_periods_of }
import ./sections { are_sections_of }
import ./site { Grade, Site }
import ./timeline { Interruption }

// A rack's section, and its position there.
pub data Place { section: Size, rack: Size }

pub type Survey {
  pub readonly plant: Plant,
  pub readonly sections: List<Excerpt>,
  pub readonly studies: List<Study>,  // for each section
  pub readonly places: List<Place>,   // for each rack
  pub readonly promised: List<Size>,  // the position of each rack's promised grade
}
  claim are_sections_of(@sections, @plant) and are_studies_of(@studies, @sections)
  claim @places.size == @plant.racks.size
  claim every at, place in @places { is_place(place, @sections, at) }

pub spec fn are_studies_of(studies: [Study], sections: [Excerpt]) -> Bool {
  studies.size == sections.size and every at, study in studies { study.plant == sections[at].plant }
}

pub spec fn is_place(place: Place, sections: [Excerpt], rack: Int) -> Bool {
  sections.get(place.section) is some(section) and section.racks.get(place.rack) == rack
}

// Whether the first rack was promised more than the second, or as much and is listed before it.
pub spec fn comes_before(site: Site, first: Size, second: Size) -> Bool {
  if max(first, second) >= site.racks.size { return false }
  lead = level_of(site.grades, site.racks[first].promised)
    - level_of(site.grades, site.racks[second].promised)
  lead > 0 or (lead == 0 and first < second)
}

// Whether the study has the site's schedule, and serves the section's racks in the site's order.
pub spec fn is_study_of(site: Site, section: Excerpt, study: Study) -> Bool {
  opaque

  // Each trial runs for the whole schedule, with just its blackouts or with none.
  are_periods_of(study.plant, site.schedule.minutes, [], study.calm)
    and are_periods_of(study.plant, site.schedule.minutes, site.schedule.blackouts, study.dark)
    // Every rack is served once, from the highest promise down.
    and study.order.size == section.racks.size
    and (every rack in 0..section.racks.size { study.order.has(rack) })
    and every later, rack in study.order {
      rack < section.racks.size and every earlier in 0..later {
        comes_before(site, section.racks[study.order[earlier]], section.racks[rack])
      }
    }
}

// Checks the site, and gets each of its sections ready for trials.
pub fn survey_of(site: Site) -> Survey {
  claim if succeeds {
    has_racks_of(result.plant, site)
      and has_components_of(result.plant, site)
      and is_connected(result.plant)
  }

  claim if succeeds {
    are_promises_of(site, result.promised) and can_try_blackouts(site)
  }

  claim if succeeds {
    every at, study in result.studies { is_study_of(site, result.sections[at], study) }
  }

  CheckedSite { plant, promised } = take check_site(site)
  parts = sections.split(plant)
  var studies = List<Study>()
  for section in parts {
    invariant every done, study in studies { is_study_of(site, parts[done], study) }

    studies.push(study_of(site, promised, section))
  }

  places = places_in(parts, plant.racks.size)
  Survey { plant, sections: parts, studies, places, promised }
}

fn study_of(site: Site, promised: [Size], section: Excerpt) -> Study {
  proved require promised.size == site.racks.size
    and every at, level in promised { level == level_of(site.grades, site.racks[at].promised) }
  claim result.plant == section.plant and is_study_of(site, section, result)

  proof positions_ascend(section.racks)
  Study.new(section.plant, highest_first(section.racks.map(at => promised[at])), site.schedule)
}

fn highest_first(levels: [Size]) -> List<Size> {
  claim result.size == levels.size and every rack in 0..levels.size { result.has(rack) }
  claim every later, rack in result {
    rack < levels.size and every earlier in 0..later {
      levels[result[earlier]] > levels[rack]
        or (levels[result[earlier]] == levels[rack] and result[earlier] < rack)
    }
  }

  List.filled_by(levels.size, rack => Size(rack)).sorted_by(rack => -levels[rack])
}

fn places_in(sections: [Excerpt], rack_count: Size) -> List<Place> {
  claim result.size == rack_count and every at, place in result { is_place(place, sections, at) }

  var found = Map<Size, Place>()
  for section, it in sections {
    invariant every at, place in found { is_place(place, sections, at) }

    for rack, at in it.racks { found[at] = Place { section, rack } }
  }

  List.filled_by(rack_count, at => found.get(at) else panic("each rack has a section"))
}

// What a trial of the whole site is to one section. If the failed component is elsewhere, nothing
// that the section depends on has failed.
pub spec fn within(section: Excerpt, trial: Trial) -> Trial {
  id = trial.failed else return trial
  own = section.components.find(id) else return Trial { ..trial, failed: none }
  Trial { ..trial, failed: own }
}

// The rack's first interruption in a trial, if it has one. The whole result is none if running the
// trial on its section panics or never ends.
pub spec fn Survey.outcome(self, trial: Trial, at: Size) -> (Interruption?)? {
  place = try @places.get(at)
  study = try @studies.get(place.section)
  own = within(try @sections.get(place.section), trial)
  if study.run(own) returns _ { study.run(own).get(place.rack) } else { none }
}

pub spec fn Survey.comes_through(self, trial: Trial, at: Size) -> Bool {
  @outcome(trial, at) == some(none)
}

// Returns the first trial of the lowest grade that interrupts each rack.
pub fn Survey.climb(self, grades: [Grade]) -> List<Stop?> {
  claim result.size == @plant.racks.size
  claim every at, stop in result { @is_stop(grades, at, stop) }

  var climbs = List<List<Stop?>>()
  for study in @studies {
    invariant every at, stops in climbs { ladder.is_climb(@studies[at], grades, stops) }

    climbs.push(ladder.climb(study, grades))
  }

  var stops = List<Stop?>()
  for at, place in @places {
    invariant stops.size == at and every rack, stop in stops { @is_stop(grades, rack, stop) }

    proof stop_carries_over(self, grades, at, climbs[place.section])
    stops.push(in_whole(@sections[place.section], climbs[place.section][place.rack]))
  }

  stops
}

// Whether the rack comes through every trial of the grades below its stop, and a trial of that
// grade really interrupts it.
pub spec fn Survey.is_stop(self, grades: [Grade], at: Size, stop: Stop?) -> Bool {
  opaque

  (every level, grade in grades {
    every trial: Trial {
      if level < (stop?.level else grades.size) and asks_for(@plant, grade, trial) {
        @comes_through(trial, at)
      }
    }
  })
    and if stop is some(found) {
      found.level < grades.size
        and asks_for(@plant, grades[found.level], found.trial)
        and @outcome(found.trial, at) == some(some(found.interruption))
    }
}

// Gives the failed component its number in the whole plant.
fn in_whole(section: Excerpt, stop: Stop?) -> Stop? {
  found = try stop
  failed = found.trial.failed.map(own => section.components[own])
  Stop { ..found, trial: Trial { ..found.trial, failed } }
}

// Rule 2: a rack doesn't come through the loss of anything on which all its power or cooling
// depends.
pub proof fn survivor_is_independent(survey: Survey, at: Size, id: Size) {
  require is_connected(survey.plant), at < survey.plant.racks.size
  require survey.comes_through(Trial { failed: id, blackouts: false }, at)
  claim not relies_on(survey.plant, survey.plant.racks[at], id)

  place = survey.places[at]
  section = survey.sections[place.section]
  if relies_on(survey.plant, survey.plant.racks[at], id) {
    reliance_carries_over(survey.plant, section, place.rack, id)
  }
}
