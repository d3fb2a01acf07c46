import ./random_sites { random_campus }
import ./site { Kind }

// The site as one study, in which every trial runs through all of it.
fn whole_study(site: Site) -> Study {
  order = List.filled_by(site.racks.size, rack => Size(rack)).sorted_by(rack => {
    -(site.grades.find_where(it => it.name == site.racks[rack].promised)
      else panic("no such grade"))
  })

  Study.new(Plant.new(site), order, site.schedule)
}

test "each rack stops at the same trial, second and faults as in trials of the whole site" {
  set_time_limit(120s)
  site = random_campus(each(0..200))
  expect survey_of(site).climb(site.grades) == ladder.climb(whole_study(site), site.grades)
}

// A stop shows only the first trial that a rack fails, so this compares the others too.
test "every trial gives each section what it gives the whole site" {
  set_time_limit(120s)
  site = random_campus(each(200..240))
  (survey, whole) = (survey_of(site), whole_study(site))
  for trial in ladder.trials_for(survey.plant, Grade {
    name: "all",
    blackouts: true,
    failures: Kind.all,
  }) {
    expected = whole.run(trial)
    for at, section in survey.sections {
      own = trial.failed.map(id => section.components.find(id)) else none
      expect survey.studies[at].run(Trial { ..trial, failed: own })
        == section.racks.map(rack => expected[rack])
    }
  }
}

test "many of the drawn campuses have a supply in common, and many have halls that it joins" {
  var sharing = 0, joined = 0
  for seed in 0..100 {
    var site = random_campus(seed)
    parts = survey_of(site).sections
    ids = parts.flat_map(it => it.components)
    if Set.of(ids).size < ids.size { sharing += 1 }

    for edit it in site.feeds { it.watts = 1_000_000 }
    for edit it in site.switches { it.watts = 1_000_000 }
    if survey_of(site).sections.size > parts.size { joined += 1 }
  }

  expect sharing >= 30 and joined >= 30
}
