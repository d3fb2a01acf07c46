// Grades every rack of a site.
import json { Json }
import ./allocation { Need }
import ./faults { Fault }
import ./ladder { Stop, Study, Trial, asks_for }
import ./plant { Excerpt, Plant, has_components_of, has_racks_of, positions_ascend }
import ./problem { Problem }
import ./proofs/exposure { relies_on }
import ./schedule { are_periods_of }
import ./sections
import ./site { Grade, Seconds, Site }
import ./survey { Survey, are_studies_of, is_connected, survivor_is_independent }
import ./timeline { Interruption }

pub data Verdict {
  rack: Text,
  promised: Text,
  grade: Text?,  // none if it can't support even the lowest
  promise_kept: Bool,
  weakness: Weakness?,  // none if it has the highest grade
}

// A trial that the next grade asks for, and how the rack failed it.
pub data Weakness {
  prevents: Text,
  failed: Text?,  // the component that was removed
  blackouts: Bool,
  second: Seconds,  // counted from the start of the schedule
  loses: Need,
  faults: List<Fault>,
}

pub Verdict is Json { writes_null = true }
pub Weakness is Json { writes_null = true }

// The position of the grade that has this name.
pub spec fn level_of(grades: [Grade], name: Text) -> Int {
  grades.find_where(grade => grade.name == name) else grades.size
}

// How many grades the verdict gives, counting from the lowest.
pub spec fn grades_given(grades: [Grade], verdict: Verdict) -> Int {
  if verdict.grade is some(name) { level_of(grades, name) + 1 } else { 0 }
}

// Whether the weakness is this interruption, in this trial.
pub spec fn tells_of(weakness: Weakness, plant: Plant, trial: Trial, found: Interruption?) -> Bool {
  weakness.blackouts == trial.blackouts
    and match trial.failed {
      none => weakness.failed is none
      some(id) => id < plant.components.size and weakness.failed == plant.components[id].name
    }
    and found is some(it)
    and weakness.second == it.second
    and weakness.loses == it.need
    and weakness.faults == it.faults
}

// Returns a verdict for each rack, in the order that the site lists them.
pub fn grade_racks(site: Site) -> List<Verdict> {
  claim if succeeds {
    result.size == site.racks.size and every at, verdict in result {
      given = grades_given(site.grades, verdict)
      verdict.rack == site.racks[at].name
        and verdict.promised == site.racks[at].promised
        and verdict.promise_kept == (level_of(site.grades, verdict.promised) < given)
        and given <= site.grades.size
        and (verdict.weakness is none) == (given == site.grades.size)
    }
  }

  // A rack comes through every trial of its grade, and of those below it.
  claim if succeeds and survey_of(site) returns survey {
    every at, verdict in result {
      every level in 0..grades_given(site.grades, verdict) {
        every trial: Trial {
          if asks_for(survey.plant, site.grades[level], trial) { survey.comes_through(trial, at) }
        }
      }
    }
  }

  // Its weakness is how it fails a trial of the very next grade.
  claim if succeeds and survey_of(site) returns survey {
    every at, verdict in result {
      if verdict.weakness is some(weakness) {
        next = site.grades[grades_given(site.grades, verdict)]
        weakness.prevents == next.name and any trial: Trial {
          asks_for(survey.plant, next, trial)
            and survey.outcome(trial, at) is some(found)
            and tells_of(weakness, survey.plant, trial, found)
        }
      }
    }
  }

  // No rack has a grade that removes a component on which all its power or cooling depends.
  claim if succeeds and survey_of(site) returns survey {
    every at, verdict in result {
      every level in 0..grades_given(site.grades, verdict) {
        every id, component in survey.plant.components {
          if site.grades[level].failures.has(component.kind) {
            survey.comes_through(Trial { failed: id, blackouts: false }, at)
              and not relies_on(survey.plant, survey.plant.racks[at], id)
          }
        }
      }
    }
  }

  // No rack has a grade for blackouts, or one above it, from a schedule that has none.
  claim if succeeds and site.schedule.blackouts.is_empty() {
    every verdict in result {
      every level in 0..grades_given(site.grades, verdict) { not site.grades[level].blackouts }
    }
  }

  survey = survey_of(site)
  promised = promised_levels(site)
  if site.schedule.blackouts.is_empty()
      and site.grades.first_where(it => it.blackouts) is some(grade) {
    fail Problem.no_blackouts(grade.name)
  }

  stops = survey.climb(site.grades)
  prove every at, _ in stops {
    every id: Size {
      if survey.comes_through(Trial { failed: id, blackouts: false }, at) {
        not relies_on(survey.plant, survey.plant.racks[at], id)
      }
    }
  } by {
    survivor_is_independent(survey, at, id)
  }

  var verdicts = List<Verdict>()
  for at, stop in stops {
    invariant verdicts.size == at and every rack, done in verdicts {
      done.rack == site.racks[rack].name
        and is_verdict(done, survey.plant, site.grades, promised[rack], stops[rack])
    }

    verdicts.push(verdict(survey.plant, site.grades, site.racks[at].name, promised[at], stop))
  }

  verdicts
}

// Whether the verdict says where the rack stopped, and why.
spec fn is_verdict(
  verdict: Verdict,
  plant: Plant,
  grades: [Grade],
  promised: Size,
  stop: Stop?,
) -> Bool {
  promised < grades.size
    and verdict.promised == grades[promised].name
    and verdict.promise_kept == (promised < grades_given(grades, verdict))
    and match stop {
      none => grades_given(grades, verdict) == grades.size and verdict.weakness is none
      some(found) => grades_given(grades, verdict) == found.level < grades.size
        and verdict.weakness is some(weakness)
        and weakness.prevents == grades[found.level].name
        and tells_of(weakness, plant, found.trial, found.interruption)
    }
}

// Whether the first rack was promised more than the second, or as much and is listed before it.
pub spec fn comes_before(site: Site, first: Size, second: Size) -> Bool {
  if max(first, second) >= site.racks.size { return false }
  lead = level_of(site.grades, site.racks[first].promised)
    - level_of(site.grades, site.racks[second].promised)
  lead > 0 or (lead == 0 and first < second)
}

// Whether the study has the site's schedule, and serves the section's racks in the site's order.
pub spec fn is_study_of(site: Site, section: Excerpt, study: Study) -> Bool {
  opaque

  // Each trial runs for the whole schedule, with just its blackouts or with none.
  are_periods_of(study.plant, site.schedule.minutes, [], study.calm)
    and are_periods_of(study.plant, site.schedule.minutes, site.schedule.blackouts, study.dark)
    // Every rack is served once, from the highest promise down.
    and study.order.size == section.racks.size
    and (every rack in 0..section.racks.size { study.order.has(rack) })
    and every later, rack in study.order {
      rack < section.racks.size and every earlier in 0..later {
        comes_before(site, section.racks[study.order[earlier]], section.racks[rack])
      }
    }
}

pub fn survey_of(site: Site) -> Survey {
  claim if succeeds {
    has_racks_of(result.plant, site)
      and has_components_of(result.plant, site)
      and is_connected(result.plant)
  }

  claim if succeeds {
    every at, study in result.studies { is_study_of(site, result.sections[at], study) }
  }

  plant = Plant.new(site)
  promised = promised_levels(site)
  schedule.check(plant, site.schedule)
  parts = sections.split(plant)
  var studies = List<Study>()
  for at, section in parts {
    invariant are_studies_of(studies, parts[..at])
    invariant every done, study in studies { is_study_of(site, parts[done], study) }

    studies.push(study_of(site, promised, section))
  }

  prove is_connected(plant)
  Survey.new(plant, parts, studies)
}

fn study_of(site: Site, promised: [Size], section: Excerpt) -> Study {
  proved require promised.size == site.racks.size
    and every at, level in promised { level == level_of(site.grades, site.racks[at].promised) }
  claim result.plant == section.plant and is_study_of(site, section, result)

  proof positions_ascend(section.racks)
  Study.new(section.plant, highest_first(section.racks.map(at => promised[at])), site.schedule)
}

fn highest_first(levels: [Size]) -> List<Size> {
  claim result.size == levels.size and every rack in 0..levels.size { result.has(rack) }
  claim every later, rack in result {
    rack < levels.size and every earlier in 0..later {
      levels[result[earlier]] > levels[rack]
        or (levels[result[earlier]] == levels[rack] and result[earlier] < rack)
    }
  }

  List.filled_by(levels.size, rack => Size(rack)).sorted_by(rack => -levels[rack])
}

// The position of each rack's promised grade.
fn promised_levels(site: Site) -> List<Size> {
  claim if succeeds {
    (every level, grade in site.grades { level_of(site.grades, grade.name) == level })
      and result.size == site.racks.size
      and every at, level in result {
        level < site.grades.size and site.grades[level].name == site.racks[at].promised
      }
  }

  var levels = Map<Text, Size>()
  for level, grade in site.grades {
    invariant every name, lower in levels { lower < level and site.grades[lower].name == name }
    invariant every lower in 0..level { levels.get(site.grades[lower].name) == lower }

    if levels.has(grade.name) { fail Problem.duplicate_name(grade.name) }
    levels[grade.name] = level
  }

  site.racks.map(rack => {
    levels.get(rack.promised) else fail Problem.not_grade(rack.name, rack.promised)
  })
}

fn verdict(plant: Plant, grades: [Grade], rack: Str, promised: Size, stop: Stop?) -> Verdict {
  require promised < grades.size
  require if stop is some(found) { found.level < grades.size }

  // A promise is never reported as kept if the rack stopped at that grade or below it.
  claim result.promise_kept == (stop is none or (stop is some(found) and promised < found.level))
  claim match stop {
    none => result.weakness is none and result.grade == grades[grades.size - 1].name
    some(found) => result.weakness is some(weakness)
      and weakness.prevents == grades[found.level].name
      and if found.level == 0 {
        result.grade is none
      } else {
        result.grade == grades[found.level - 1].name
      }
  }

  claim result.rack == rack
  claim if every level, grade in grades { level_of(grades, grade.name) == level } {
    is_verdict(result, plant, grades, promised, stop)
  }

  earned = stop?.level else grades.size
  Verdict {
    rack,
    promised: grades[promised].name,
    grade: if earned > 0 { grades[earned - 1].name } else { none },
    promise_kept: promised < earned,
    weakness: stop.map(found => Weakness {
      prevents: grades[found.level].name,
      failed: found.trial.failed.map(id => plant.components[id].name),
      blackouts: found.trial.blackouts,
      second: found.interruption.second,
      loses: found.interruption.need,
      faults: found.interruption.faults,
    }),
  }
}
