// The library's entry: grades every rack of a site.
import json { Json }
import ./allocation { Need }
import ./faults { Fault }
import ./ladder { Stop, Study }
import ./plant { Plant }
import ./problem { Problem }
import ./schedule
import ./site { Grade, Seconds, Site }

pub data Verdict {
  rack: Text,
  promised: Text,
  grade: Text?,  // none if it can't support even the lowest
  promise_kept: Bool,
  weakness: Weakness?,  // none if it has the highest grade
}

// A trial that the next grade asks for, and how the rack failed it.
pub data Weakness {
  prevents: Text,
  failed: Text?,  // the component that was removed
  blackouts: Bool,
  second: Seconds,  // counted from the start of the schedule
  loses: Need,
  faults: List<Fault>,
}

pub Verdict is Json { writes_null = true }
pub Weakness is Json { writes_null = true }

// Returns a verdict for each rack, in the order that the site lists them.
pub fn grade_racks(site: Site) -> List<Verdict> {
  plant = Plant.new(site)
  promised = promised_levels(site)
  study = Study {
    plant,
    order: List.filled_by(site.racks.size, rack => Size(rack)).sorted_by(rack => -promised[rack]),
    calm: schedule.without_blackouts(site.schedule),
    dark: schedule.periods(plant, site.schedule),
  }

  stops = ladder.climb(study, site.grades)
  List.filled_by(stops.size, rack => {
    verdict(study.plant, site.grades, site.racks[rack].name, promised[rack], stops[rack])
  })
}

// The position of each rack's promised grade.
fn promised_levels(site: Site) -> List<Size> {
  var levels = Map<Text, Size>()
  for level, grade in site.grades {
    if levels.has(grade.name) { fail Problem.duplicate_name(grade.name) }
    levels[grade.name] = level
  }

  site.racks.map(rack => {
    levels.get(rack.promised) else fail Problem.not_grade(rack.name, rack.promised)
  })
}

fn verdict(plant: Plant, grades: [Grade], rack: Str, promised: Size, stop: Stop?) -> Verdict {
  require promised < grades.size
  require if stop is some(found) { found.level < grades.size }

  // A promise is never reported as kept if the rack stopped at that grade or below it.
  claim result.promise_kept == (stop is none or (stop is some(found) and promised < found.level))
  claim match stop {
    none => result.weakness is none and result.grade == grades[grades.size - 1].name
    some(found) => result.weakness is some(weakness)
      and weakness.prevents == grades[found.level].name
      and if found.level == 0 {
        result.grade is none
      } else {
        result.grade == grades[found.level - 1].name
      }
  }

  earned = stop?.level else grades.size
  Verdict {
    rack,
    promised: grades[promised].name,
    grade: if earned > 0 { grades[earned - 1].name } else { none },
    promise_kept: promised < earned,
    weakness: stop.map(found => Weakness {
      prevents: grades[found.level].name,
      failed: found.trial.failed.map(id => plant.components[id].name),
      blackouts: found.trial.blackouts,
      second: found.interruption.second,
      loses: found.interruption.need,
      faults: found.interruption.faults,
    }),
  }
}
