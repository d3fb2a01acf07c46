// Checks that a site makes sense, before any of it is graded.
import ./plant { Plant, has_components_of, has_racks_of, is_connected }
import ./problem { Problem }
import ./site { Grade, Schedule, Site }

// What checking finds out on its way.
pub data CheckedSite {
  plant: Plant,
  promised: List<Size>,  // the position of each rack's promised grade
}

// Fails with the site's first problem, in the order of the checks here.
pub fn check_site(site: Site) -> CheckedSite fails Problem {
  claim if succeeds {
    has_racks_of(result.plant, site)
      and has_components_of(result.plant, site)
      and is_connected(result.plant)
  }

  claim if succeeds {
    are_promises_of(site, result.promised) and can_try_blackouts(site)
  }

  // Linking the equipment finds any problem with its names or connections.
  plant = Plant.new(site)
  promised = promised_levels(site)
  check_blackouts(plant, site.schedule)
  check_grades_have_blackouts(site)
  CheckedSite { plant, promised }
}

// The position of the grade that has this name.
pub spec fn level_of(grades: [Grade], name: Text) -> Int {
  grades.find_where(grade => grade.name == name) else grades.size
}

pub spec fn have_distinct_names(grades: [Grade]) -> Bool {
  every level, grade in grades { level_of(grades, grade.name) == level }
}

// Whether each level is the position of the one grade that its rack is promised.
pub spec fn are_promises_of(site: Site, levels: [Size]) -> Bool {
  have_distinct_names(site.grades)
    and levels.size == site.racks.size
    and every at, level in levels {
      level < site.grades.size and site.grades[level].name == site.racks[at].promised
    }
}

// Whether the schedule has blackouts, if any grade asks for them.
pub spec fn can_try_blackouts(site: Site) -> Bool {
  not site.schedule.blackouts.is_empty() or every grade in site.grades { not grade.blackouts }
}

// Grades can't have the same name, and each rack has to be promised one of them.
fn promised_levels(site: Site) -> List<Size> {
  claim if succeeds { are_promises_of(site, result) }

  var levels = Map<Text, Size>()
  for level, grade in site.grades {
    invariant every name, lower in levels { lower < level and site.grades[lower].name == name }
    invariant every lower in 0..level { levels.get(site.grades[lower].name) == lower }

    if levels.has(grade.name) { fail Problem.duplicate_name(grade.name) }
    levels[grade.name] = level
  }

  site.racks.map(rack => {
    levels.get(rack.promised) else fail Problem.not_grade(rack.name, rack.promised)
  })
}

// Each blackout has to end within the schedule, and name only feeds.
fn check_blackouts(plant: Plant, schedule: Schedule) {
  for blackout in schedule.blackouts {
    if blackout.start_minute + blackout.minutes > schedule.minutes {
      fail Problem.blackout_past_end(blackout.start_minute)
    }

    names = blackout.feeds else continue
    for name in names {
      feed = plant.find(name) else fail Problem.not_feed(name)
      if plant.components[feed].kind is not :feed { fail Problem.not_feed(name) }
    }
  }
}

fn check_grades_have_blackouts(site: Site) {
  claim if succeeds { can_try_blackouts(site) }

  if site.schedule.blackouts.is_empty()
      and site.grades.first_where(it => it.blackouts) is some(grade) {
    fail Problem.no_blackouts(grade.name)
  }
}
