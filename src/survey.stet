// Takes each section of a site up the grades by itself, and gives the results for the whole site.
//
// - A Plant is the site's equipment, linked by number.
// - A section is a part of the plant that can't affect the rest. sections.stet finds them.
// - An Excerpt holds one section, as a smaller plant with its own numbers. It also has the number
//   that each of those components and racks has in the whole plant.
// - A Study runs trials on one plant. Here that's an excerpt's, with the site's schedule.
// - A Survey is the whole plant, with an excerpt and a study for each section.
part proofs/survey

import ./ladder { Stop, Study, Trial, asks_for }
import ./plant { Excerpt, Plant, is_excerpt_of, is_same_component, is_same_rack, positions_ascend }
import ./proofs/exposure { cools_through, is_behind, relies_on }
import ./sections { are_sections_of }
import ./site { Grade }
import ./timeline { Interruption }

// A rack's section, and its position there.
pub data Place { section: Size, rack: Size }

pub type Survey {
  pub readonly plant: Plant,
  pub readonly sections: List<Excerpt>,
  pub readonly studies: List<Study>,  // for each section
  pub readonly places: List<Place>,   // for each rack
}
  claim are_sections_of(@sections, @plant) and are_studies_of(@studies, @sections)
  claim @places.size == @plant.racks.size
  claim every at, place in @places { is_place(place, @sections, at) }

pub spec fn are_studies_of(studies: [Study], sections: [Excerpt]) -> Bool {
  studies.size == sections.size and every at, study in studies { study.plant == sections[at].plant }
}

pub spec fn is_place(place: Place, sections: [Excerpt], rack: Int) -> Bool {
  sections.get(place.section) is some(section) and section.racks.get(place.rack) == rack
}

pub fn Survey.new(
  take plant: Plant,
  take sections: List<Excerpt>,
  take studies: List<Study>,
) -> Survey {
  proved require are_sections_of(sections, plant) and are_studies_of(studies, sections)
  claim result.plant == old plant
    and result.sections == old sections
    and result.studies == old studies

  var found = Map<Size, Place>()
  for section, it in sections {
    invariant every at, place in found { is_place(place, sections, at) }

    for rack, at in it.racks { found[at] = Place { section, rack } }
  }

  places =
    List.filled_by(plant.racks.size, at => found.get(at) else panic("each rack has a section"))
  Survey { plant, sections, studies, places }
}

// What a trial of the whole site is to one section. If the failed component is elsewhere, nothing
// that the section depends on has failed.
pub spec fn within(section: Excerpt, trial: Trial) -> Trial {
  id = trial.failed else return trial
  own = section.components.find(id) else return Trial { ..trial, failed: none }
  Trial { ..trial, failed: own }
}

// The rack's first interruption in a trial, if it has one. The whole result is none if running the
// trial on its section panics or never ends.
pub spec fn Survey.outcome(self, trial: Trial, at: Size) -> (Interruption?)? {
  place = try @places.get(at)
  study = try @studies.get(place.section)
  own = within(try @sections.get(place.section), trial)
  if study.run(own) returns _ { study.run(own).get(place.rack) } else { none }
}

pub spec fn Survey.comes_through(self, trial: Trial, at: Size) -> Bool {
  @outcome(trial, at) == some(none)
}

// Returns the first trial of the lowest grade that interrupts each rack.
pub fn Survey.climb(self, grades: [Grade]) -> List<Stop?> {
  claim result.size == @plant.racks.size
  claim every at, stop in result { @is_stop(grades, at, stop) }

  var climbs = List<List<Stop?>>()
  for study in @studies {
    invariant every at, stops in climbs { ladder.is_climb(@studies[at], grades, stops) }

    climbs.push(ladder.climb(study, grades))
  }

  var stops = List<Stop?>()
  for at, place in @places {
    invariant stops.size == at and every rack, stop in stops { @is_stop(grades, rack, stop) }

    proof stop_carries_over(self, grades, at, climbs[place.section])
    stops.push(in_whole(@sections[place.section], climbs[place.section][place.rack]))
  }

  stops
}

// Whether the rack comes through every trial of the grades below its stop, and a trial of that
// grade really interrupts it.
pub spec fn Survey.is_stop(self, grades: [Grade], at: Size, stop: Stop?) -> Bool {
  opaque

  (every level, grade in grades {
    every trial: Trial {
      if level < (stop?.level else grades.size) and asks_for(@plant, grade, trial) {
        @comes_through(trial, at)
      }
    }
  })
    and if stop is some(found) {
      found.level < grades.size
        and asks_for(@plant, grades[found.level], found.trial)
        and @outcome(found.trial, at) == some(some(found.interruption))
    }
}

// Gives the failed component its number in the whole plant.
fn in_whole(section: Excerpt, stop: Stop?) -> Stop? {
  found = try stop
  failed = found.trial.failed.map(own => section.components[own])
  Stop { ..found, trial: Trial { ..found.trial, failed } }
}

// Whether every load, switch and cable is connected to something.
pub spec fn is_connected(plant: Plant) -> Bool {
  opaque

  (every rack in plant.racks {
    not rack.load.cords.is_empty() and not rack.coolers.is_empty()
  })
    and every it in plant.components {
      (if it.role is :cable | :switch(_) { not it.inputs.is_empty() })
        and if it.role is :cooler(load) { not load.cords.is_empty() }
    }
}

// Rule 2: a rack doesn't come through the loss of anything on which all its power or cooling
// depends.
pub proof fn survivor_is_independent(survey: Survey, at: Size, id: Size) {
  require is_connected(survey.plant), at < survey.plant.racks.size
  require survey.comes_through(Trial { failed: id, blackouts: false }, at)
  claim not relies_on(survey.plant, survey.plant.racks[at], id)

  place = survey.places[at]
  section = survey.sections[place.section]
  if relies_on(survey.plant, survey.plant.racks[at], id) {
    reliance_carries_over(survey.plant, section, place.rack, id)
  }
}
