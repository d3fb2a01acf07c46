// Grades every rack of a site.
import json { Json }
import ./allocation { Need }
import ./exposure { relies_on }
import ./faults { Fault }
import ./ladder { Stop, Study, Trial, asks_for }
import ./plant { Plant, has_components_of, has_racks_of }
import ./problem { Problem }
import ./schedule { are_periods_of }
import ./site { Grade, Seconds, Site }
import ./timeline { Interruption }

pub data Verdict {
  rack: Text,
  promised: Text,
  grade: Text?,  // none if it can't support even the lowest
  promise_kept: Bool,
  weakness: Weakness?,  // none if it has the highest grade
}

// A trial that the next grade asks for, and how the rack failed it.
pub data Weakness {
  prevents: Text,
  failed: Text?,  // the component that was removed
  blackouts: Bool,
  second: Seconds,  // counted from the start of the schedule
  loses: Need,
  faults: List<Fault>,
}

pub Verdict is Json { writes_null = true }
pub Weakness is Json { writes_null = true }

// The position of the grade that has this name.
pub spec fn level_of(grades: [Grade], name: Text) -> Int {
  grades.find_where(grade => grade.name == name) else grades.size
}

// How many grades the verdict gives, counting from the lowest.
pub spec fn grades_given(grades: [Grade], verdict: Verdict) -> Int {
  if verdict.grade is some(name) { level_of(grades, name) + 1 } else { 0 }
}

// Whether the weakness is this interruption, in this trial.
pub spec fn tells_of(weakness: Weakness, plant: Plant, trial: Trial, found: Interruption?) -> Bool {
  weakness.blackouts == trial.blackouts
    and match trial.failed {
      none => weakness.failed is none
      some(id) => id < plant.components.size and weakness.failed == plant.components[id].name
    }
    and found is some(it)
    and weakness.second == it.second
    and weakness.loses == it.need
    and weakness.faults == it.faults
}

// Returns a verdict for each rack, in the order that the site lists them.
pub fn grade_racks(site: Site) -> List<Verdict> {
  claim if succeeds {
    result.size == site.racks.size and every at, verdict in result {
      given = grades_given(site.grades, verdict)
      verdict.rack == site.racks[at].name
        and verdict.promised == site.racks[at].promised
        and verdict.promise_kept == (level_of(site.grades, verdict.promised) < given)
        and given <= site.grades.size
        and (verdict.weakness is none) == (given == site.grades.size)
    }
  }

  // A rack comes through every trial of its grade, and of those below it.
  claim if succeeds and study_of(site) returns study {
    every at, verdict in result {
      every level in 0..grades_given(site.grades, verdict) {
        every trial: Trial {
          if asks_for(study.plant, site.grades[level], trial) { study.run(trial)[at] is none }
        }
      }
    }
  }

  // Its weakness is how it fails a trial of the very next grade.
  claim if succeeds and study_of(site) returns study {
    every at, verdict in result {
      if verdict.weakness is some(weakness) {
        next = site.grades[grades_given(site.grades, verdict)]
        weakness.prevents == next.name and any trial: Trial {
          asks_for(study.plant, next, trial)
            and tells_of(weakness, study.plant, trial, study.run(trial)[at])
        }
      }
    }
  }

  // No rack has a grade that removes a component on which all its power or cooling depends.
  claim if succeeds and study_of(site) returns study {
    every at, verdict in result {
      every level in 0..grades_given(site.grades, verdict) {
        every id, component in study.plant.components {
          if site.grades[level].failures.has(component.kind) {
            study.run(Trial { failed: id, blackouts: false })[at] is none
              and not relies_on(study.plant, study.plant.racks[at], id)
          }
        }
      }
    }
  }

  // No rack has a grade for blackouts, or one above it, from a schedule that has none.
  claim if succeeds and site.schedule.blackouts.is_empty() {
    every verdict in result {
      every level in 0..grades_given(site.grades, verdict) { not site.grades[level].blackouts }
    }
  }

  study = study_of(site)
  promised = promised_levels(site)
  if site.schedule.blackouts.is_empty()
      and site.grades.first_where(it => it.blackouts) is some(grade) {
    fail Problem.no_blackouts(grade.name)
  }

  stops = ladder.climb(study, site.grades)
  var verdicts = List<Verdict>()
  for at, stop in stops {
    invariant verdicts.size == at and every rack, done in verdicts {
      done.rack == site.racks[rack].name
        and is_verdict(done, study.plant, site.grades, promised[rack], stops[rack])
    }

    verdicts.push(verdict(study.plant, site.grades, site.racks[at].name, promised[at], stop))
  }

  verdicts
}

// Whether the verdict says where the rack stopped, and why.
spec fn is_verdict(
  verdict: Verdict,
  plant: Plant,
  grades: [Grade],
  promised: Size,
  stop: Stop?,
) -> Bool {
  promised < grades.size
    and verdict.promised == grades[promised].name
    and verdict.promise_kept == (promised < grades_given(grades, verdict))
    and match stop {
      none => grades_given(grades, verdict) == grades.size and verdict.weakness is none
      some(found) => grades_given(grades, verdict) == found.level < grades.size
        and verdict.weakness is some(weakness)
        and weakness.prevents == grades[found.level].name
        and tells_of(weakness, plant, found.trial, found.interruption)
    }
}

// Whether the first rack was promised more than the second, or as much and is listed before it.
pub spec fn comes_before(site: Site, first: Size, second: Size) -> Bool {
  if max(first, second) >= site.racks.size { return false }
  lead = level_of(site.grades, site.racks[first].promised)
    - level_of(site.grades, site.racks[second].promised)
  lead > 0 or (lead == 0 and first < second)
}

pub fn study_of(site: Site) -> Study {
  claim if succeeds {
    has_racks_of(result.plant, site) and has_components_of(result.plant, site)
  }

  // Each trial runs for the whole schedule, with just its blackouts or with none.
  claim if succeeds {
    are_periods_of(result.plant, site.schedule.minutes, [], result.calm)
      and are_periods_of(result.plant, site.schedule.minutes, site.schedule.blackouts, result.dark)
  }

  // Every rack is served once, from the highest promise down.
  claim if succeeds {
    result.order.size == site.racks.size
      and (every rack in 0..site.racks.size { result.order.has(rack) })
      and every later, rack in result.order {
        every earlier in 0..later { comes_before(site, result.order[earlier], rack) }
      }
  }

  plant = Plant.new(site)
  Study.new(plant, highest_first(promised_levels(site)), site.schedule)
}

fn highest_first(levels: [Size]) -> List<Size> {
  claim result.size == levels.size and every rack in 0..levels.size { result.has(rack) }
  claim every later, rack in result {
    rack < levels.size and every earlier in 0..later {
      levels[result[earlier]] > levels[rack]
        or (levels[result[earlier]] == levels[rack] and result[earlier] < rack)
    }
  }

  List.filled_by(levels.size, rack => Size(rack)).sorted_by(rack => -levels[rack])
}

// The position of each rack's promised grade.
fn promised_levels(site: Site) -> List<Size> {
  claim if succeeds {
    (every level, grade in site.grades { level_of(site.grades, grade.name) == level })
      and result.size == site.racks.size
      and every at, level in result {
        level < site.grades.size and site.grades[level].name == site.racks[at].promised
      }
  }

  var levels = Map<Text, Size>()
  for level, grade in site.grades {
    invariant every name, lower in levels { lower < level and site.grades[lower].name == name }
    invariant every lower in 0..level { levels.get(site.grades[lower].name) == lower }

    if levels.has(grade.name) { fail Problem.duplicate_name(grade.name) }
    levels[grade.name] = level
  }

  site.racks.map(rack => {
    levels.get(rack.promised) else fail Problem.not_grade(rack.name, rack.promised)
  })
}

fn verdict(plant: Plant, grades: [Grade], rack: Str, promised: Size, stop: Stop?) -> Verdict {
  require promised < grades.size
  require if stop is some(found) { found.level < grades.size }

  // A promise is never reported as kept if the rack stopped at that grade or below it.
  claim result.promise_kept == (stop is none or (stop is some(found) and promised < found.level))
  claim match stop {
    none => result.weakness is none and result.grade == grades[grades.size - 1].name
    some(found) => result.weakness is some(weakness)
      and weakness.prevents == grades[found.level].name
      and if found.level == 0 {
        result.grade is none
      } else {
        result.grade == grades[found.level - 1].name
      }
  }

  claim result.rack == rack
  claim if every level, grade in grades { level_of(grades, grade.name) == level } {
    is_verdict(result, plant, grades, promised, stop)
  }

  earned = stop?.level else grades.size
  Verdict {
    rack,
    promised: grades[promised].name,
    grade: if earned > 0 { grades[earned - 1].name } else { none },
    promise_kept: promised < earned,
    weakness: stop.map(found => Weakness {
      prevents: grades[found.level].name,
      failed: found.trial.failed.map(id => plant.components[id].name),
      blackouts: found.trial.blackouts,
      second: found.interruption.second,
      loses: found.interruption.need,
      faults: found.interruption.faults,
    }),
  }
}
