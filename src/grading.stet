// Grades every rack of a site.
import json { Json }
import ./allocation { Need }
import ./checking { have_distinct_names, level_of }
import ./faults { Fault }
import ./ladder { Stop, Trial, asks_for }
import ./plant { Plant }
import ./proofs/exposure { relies_on }
import ./site { Grade, Seconds, Site }
import ./survey { survey_of, survivor_is_independent }
import ./timeline { Interruption }

pub data Verdict {
  rack: Text,
  promised: Text,
  grade: Text?,  // none if it can't support even the lowest
  promise_kept: Bool,
  weakness: Weakness?,  // none if it has the highest grade
}

// A trial that the next grade asks for, and how the rack failed it.
pub data Weakness {
  prevents: Text,
  failed: Text?,  // the component that was removed
  blackouts: Bool,
  second: Seconds,  // counted from the start of the schedule
  loses: Need,
  faults: List<Fault>,
}

pub Verdict is Json { writes_null = true }
pub Weakness is Json { writes_null = true }

// How many grades the verdict gives, counting from the lowest.
pub spec fn grades_given(grades: [Grade], verdict: Verdict) -> Int {
  if verdict.grade is some(name) { level_of(grades, name) + 1 } else { 0 }
}

// Whether the weakness is this interruption, in this trial.
pub spec fn tells_of(weakness: Weakness, plant: Plant, trial: Trial, found: Interruption?) -> Bool {
  weakness.blackouts == trial.blackouts
    and match trial.failed {
      none => weakness.failed is none
      some(id) => id < plant.components.size and weakness.failed == plant.components[id].name
    }
    and found is some(it)
    and weakness.second == it.second
    and weakness.loses == it.need
    and weakness.faults == it.faults
}

// Returns a verdict for each rack, in the order that the site lists them.
pub fn grade_racks(site: Site) -> List<Verdict> {
  claim if succeeds {
    result.size == site.racks.size and every at, verdict in result {
      given = grades_given(site.grades, verdict)
      verdict.rack == site.racks[at].name
        and verdict.promised == site.racks[at].promised
        and verdict.promise_kept == (level_of(site.grades, verdict.promised) < given)
        and given <= site.grades.size
        and (verdict.weakness is none) == (given == site.grades.size)
    }
  }

  // A rack comes through every trial of its grade, and of those below it.
  claim if succeeds and survey_of(site) returns survey {
    every at, verdict in result {
      every level in 0..grades_given(site.grades, verdict) {
        every trial: Trial {
          if asks_for(survey.plant, site.grades[level], trial) { survey.comes_through(trial, at) }
        }
      }
    }
  }

  // Its weakness is how it fails a trial of the very next grade.
  claim if succeeds and survey_of(site) returns survey {
    every at, verdict in result {
      if verdict.weakness is some(weakness) {
        next = site.grades[grades_given(site.grades, verdict)]
        weakness.prevents == next.name and any trial: Trial {
          asks_for(survey.plant, next, trial)
            and survey.outcome(trial, at) is some(found)
            and tells_of(weakness, survey.plant, trial, found)
        }
      }
    }
  }

  // No rack has a grade that removes a component on which all its power or cooling depends.
  claim if succeeds and survey_of(site) returns survey {
    every at, verdict in result {
      every level in 0..grades_given(site.grades, verdict) {
        every id, component in survey.plant.components {
          if site.grades[level].failures.has(component.kind) {
            survey.comes_through(Trial { failed: id, blackouts: false }, at)
              and not relies_on(survey.plant, survey.plant.racks[at], id)
          }
        }
      }
    }
  }

  // No rack has a grade for blackouts, or one above it, from a schedule that has none.
  claim if succeeds and site.schedule.blackouts.is_empty() {
    every verdict in result {
      every level in 0..grades_given(site.grades, verdict) { not site.grades[level].blackouts }
    }
  }

  survey = survey_of(site)
  stops = survey.climb(site.grades)
  prove every at, _ in stops {
    every id: Size {
      if survey.comes_through(Trial { failed: id, blackouts: false }, at) {
        not relies_on(survey.plant, survey.plant.racks[at], id)
      }
    }
  } by {
    survivor_is_independent(survey, at, id)
  }

  var verdicts = List<Verdict>()
  for at, stop in stops {
    invariant verdicts.size == at and every rack, done in verdicts {
      done.rack == site.racks[rack].name
        and is_verdict(done, survey.plant, site.grades, survey.promised[rack], stops[rack])
    }

    verdicts.push(
      verdict(survey.plant, site.grades, site.racks[at].name, survey.promised[at], stop)
    )
  }

  verdicts
}

// Whether the verdict says where the rack stopped, and why.
spec fn is_verdict(
  verdict: Verdict,
  plant: Plant,
  grades: [Grade],
  promised: Size,
  stop: Stop?,
) -> Bool {
  promised < grades.size
    and verdict.promised == grades[promised].name
    and verdict.promise_kept == (promised < grades_given(grades, verdict))
    and match stop {
      none => grades_given(grades, verdict) == grades.size and verdict.weakness is none
      some(found) => grades_given(grades, verdict) == found.level < grades.size
        and verdict.weakness is some(weakness)
        and weakness.prevents == grades[found.level].name
        and tells_of(weakness, plant, found.trial, found.interruption)
    }
}

fn verdict(plant: Plant, grades: [Grade], rack: Str, promised: Size, stop: Stop?) -> Verdict {
  require promised < grades.size
  require if stop is some(found) { found.level < grades.size }
  proved require have_distinct_names(grades)
  claim result.rack == rack and is_verdict(result, plant, grades, promised, stop)

  earned = stop?.level else grades.size
  Verdict {
    rack,
    promised: grades[promised].name,
    grade: if earned > 0 { grades[earned - 1].name } else { none },
    promise_kept: promised < earned,
    weakness: stop.map(found => Weakness {
      prevents: grades[found.level].name,
      failed: found.trial.failed.map(id => plant.components[id].name),
      blackouts: found.trial.blackouts,
      second: found.interruption.second,
      loses: found.interruption.need,
      faults: found.interruption.faults,
    }),
  }
}
