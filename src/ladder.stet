// Works out which trials each grade asks for, and how far up the grades each rack gets.
import ./plant { Plant }
import ./proofs/exposure { relies_on }
import ./proofs/history { is_outcome }
import ./schedule { Period, are_periods_of }
import ./site { Grade, Kind, Schedule }
import ./timeline { Interruption }

// One run through the schedule.
pub data Trial { failed: Size?, blackouts: Bool }

// All that a trial needs. Racks are served in `order`.
pub type Study {
  pub readonly plant: Plant,
  pub readonly order: List<Size>,
  pub readonly calm: List<Period>,
  pub readonly dark: List<Period>,
}
  claim @order.all_distinct(rack => rack)
  claim any period in @calm { period.end > 0 }

pub fn Study.new(take plant: Plant, take order: List<Size>, times: Schedule) -> Study {
  proved require order.all_distinct(rack => rack)
  claim result.plant == old plant and result.order == old order
  claim are_periods_of(result.plant, times.minutes, [], result.calm)
    and are_periods_of(result.plant, times.minutes, times.blackouts, result.dark)

  dark = schedule.periods(plant, times)
  Study { plant, order, calm: schedule.without_blackouts(times), dark }
}

pub fn Study.run(self, trial: Trial) -> List<Interruption?> {
  claim result.size == @plant.racks.size
  claim is_outcome(
    @plant,
    @order,
    if trial.blackouts { @dark } else { @calm },
    trial.failed,
    result,
  )

  // A rack is interrupted by the loss of anything on which all its power or cooling depends.
  claim every at, rack in @plant.racks {
    if trial.failed is some(id)
        and id < @plant.components.size
        and not trial.blackouts
        and relies_on(@plant, rack, id) {
      result[at] is not none
    }
  } by {
    if trial.failed is some(id) {
      exposure.shared_failure_interrupts(@plant, @order, @calm, id, result, at)
    }
  }

  timeline.follow(@plant, @order, if trial.blackouts { @dark } else { @calm }, trial.failed)
}

// What a grade's definition means.
pub spec fn asks_for(plant: Plant, grade: Grade, trial: Trial) -> Bool {
  (grade.blackouts or not trial.blackouts)
    and (trial.failed is none or fails_one_of(plant.components, grade.failures, trial))
}

pub spec fn fails_one_of(components: [plant.Component], kinds: [Kind], trial: Trial) -> Bool {
  trial.failed is some(id) and id < components.size and kinds.has(components[id].kind)
}

// The milder trials come first, so that a weakness blames no more than it has to.
pub fn trials_for(plant: Plant, grade: Grade) -> List<Trial> {
  claim every trial: Trial { result.has(trial) == asks_for(plant, grade, trial) }

  var trials: List<Trial> = [Trial { failed: none, blackouts: false }]
  if grade.blackouts { trials.push(Trial { failed: none, blackouts: true }) }
  trials.append(single_failures(plant, grade.failures, false))
  if grade.blackouts { trials.append(single_failures(plant, grade.failures, true)) }
  trials
}

fn single_failures(plant: Plant, kinds: [Kind], blackouts: Bool) -> List<Trial> {
  claim every trial: Trial {
    result.has(trial)
      == (trial.blackouts == blackouts and fails_one_of(plant.components, kinds, trial))
  }

  var trials = List<Trial>()
  for id, component in plant.components {
    if kinds.has(component.kind) { trials.push(Trial { failed: id, blackouts }) }
  }

  trials
}

// Where a rack stopped. It has earned every grade below `level`.
pub data Stop { level: Size, trial: Trial, interruption: Interruption }

// Whether each rack's stop, if it has one, is a trial of the lowest grade that interrupts it.
pub spec fn is_climb(study: Study, grades: [Grade], stops: [Stop?]) -> Bool {
  opaque

  stops.size == study.plant.racks.size
    // No rack earns a grade if a trial of that grade, or of a lower one, interrupts it.
    and (every level, grade in grades {
      every trial: Trial {
        if asks_for(study.plant, grade, trial) { are_stopped(study, trial, stops, level) }
      }
    })
    // A rack stops only where a trial of that grade really interrupts it.
    and every rack, stop in stops {
      if stop is some(found) {
        found.level < grades.size
          and asks_for(study.plant, grades[found.level], found.trial)
          and study.run(found.trial) returns _
          and study.run(found.trial)[rack] == found.interruption
      }
    }
}

// Runs the trials of each grade in turn, and returns the first that interrupts each rack.
pub fn climb(study: Study, grades: [Grade]) -> List<Stop?> {
  claim is_climb(study, grades, result)

  var stops = List<Stop?>.filled(study.plant.racks.size, none), done = Set<Trial>()
  for level, grade in grades {
    invariant every lower in 0..level {
      every trial: Trial {
        if asks_for(study.plant, grades[lower], trial) { are_stopped(study, trial, stops, lower) }
      }
    }

    try_grade(study, trials_for(study.plant, grade), level, edit done, edit stops)
  }

  stops
}

// Whether each rack has stopped at `level` or below, or else comes through the trial.
pub spec fn are_stopped(study: Study, trial: Trial, stops: [Stop?], level: Int) -> Bool {
  every rack, stop in stops {
    (stop is some(found) and found.level <= level)
      or (study.run(trial) returns _ and study.run(trial).get(rack) == some(none))
  }
}

// Runs the trials that aren't `done` yet, and stops each rack that one of them interrupts.
fn try_grade(
  study: Study,
  trials: [Trial],
  level: Size,
  edit done: Set<Trial>,
  edit stops: List<Stop?>,
) {
  proved require stops.size == study.plant.racks.size
  proved require every stop in stops {
    if stop is some(found) { found.level <= level }
  }

  proved require every trial: Trial {
    if done.has(trial) { are_stopped(study, trial, stops, level) }
  }

  claim stops.size == (old stops).size
  claim every trial in trials { done.has(trial) }
  claim every trial: Trial {
    if done.has(trial) { are_stopped(study, trial, stops, level) }
  }

  claim every rack, stop in stops {
    stop == (old stops)[rack]
      or ((old stops)[rack] is none
        and stop is some(found)
        and found.level == level
        and trials.has(found.trial)
        and study.run(found.trial) returns _
        and study.run(found.trial)[rack] == found.interruption)
  }

  for trial in trials {
    if done.has(trial) { continue }
    done.add(trial)
    if stops.has(none) { stop_interrupted(edit stops, level, trial, study.run(trial)) }
  }
}

fn stop_interrupted(edit stops: List<Stop?>, level: Size, trial: Trial, outcomes: [Interruption?]) {
  // A trial is worth its time only while it can still change a verdict.
  proved require stops.has(none)
  claim stops.size == (old stops).size
  claim every rack, had in old stops {
    stops[rack]
      == if had is none and outcomes[rack] is some(interruption) {
        some(Stop { level, trial, interruption })
      } else {
        had
      }
  }

  require outcomes.size == stops.size

  for rack, edit stop in stops {
    if stop is none and outcomes[rack] is some(interruption) {
      stop = Stop { level, trial, interruption }
    }
  }
}
