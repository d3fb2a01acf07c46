// Compares the trials of each section with those of the whole site, since it's only partly proved
// that they agree.
import ./random_sites { random_campus, random_campus_week, random_tiny_halls }
import ./site { Kind }

// The site as one study, in which every trial runs through all of it.
fn whole_study(site: Site) -> Study {
  order = List.filled_by(site.racks.size, rack => Size(rack)).sorted_by(rack => {
    -(site.grades.find_where(it => it.name == site.racks[rack].promised)
      else panic("no such grade"))
  })

  Study.new(Plant.new(site), order, site.schedule)
}

// Each rack has to stop at the same trial, second and faults.
fn check_stops(site: Site) {
  expect survey_of(site).climb(site.grades) == ladder.climb(whole_study(site), site.grades)
}

// A stop shows only the first trial that a rack fails, so this compares the others too.
fn check_trials(site: Site) {
  (survey, whole) = (survey_of(site), whole_study(site))
  trials =
    ladder.trials_for(survey.plant, Grade { name: "all", blackouts: true, failures: Kind.all })
  for trial in trials {
    expected = whole.run(trial)
    for at, section in survey.sections {
      own = trial.failed.map(id => section.components.find(id)) else none
      expect survey.studies[at].run(Trial { ..trial, failed: own })
        == section.racks.map(rack => expected[rack])
    }
  }
}

test "each rack stops at the same trial, second and faults as in trials of the whole site" {
  set_time_limit(120s)
  check_stops(random_campus(each(0..200)))
}

test "every trial gives each section what it gives the whole site" {
  set_time_limit(120s)
  check_trials(random_campus(each(200..240)))
}

test "racks stop as in the whole site through days of blackouts" {
  set_time_limit(120s)
  check_stops(random_campus_week(each(0..100)))
}

test "every trial agrees with the whole site's through days of blackouts" {
  set_time_limit(120s)
  check_trials(random_campus_week(each(100..130)))
}

test "tiny sections that are put together agree with the whole site" {
  set_time_limit(120s)
  site = random_tiny_halls(each(0..5))
  check_stops(site)
  check_trials(site)
}

test "many of the drawn campuses have a supply in common, and many have halls that it joins" {
  var sharing = 0, joined = 0
  for seed in 0..100 {
    var site = random_campus(seed)
    parts = survey_of(site).sections
    ids = parts.flat_map(it => it.components)
    if Set.of(ids).size < ids.size { sharing += 1 }

    for edit it in site.feeds { it.watts = 1_000_000 }
    for edit it in site.switches { it.watts = 1_000_000 }
    if survey_of(site).sections.size > parts.size { joined += 1 }
  }

  expect sharing >= 30 and joined >= 30
}

test "the drawn weeks have several sections, and racks that last for days and then fail" {
  var split = 0, late = 0, unbroken = 0
  for seed in 0..100 {
    survey = survey_of(random_campus_week(seed))
    if survey.sections.count(it => not it.racks.is_empty()) < 2 { continue }
    split += 1
    interruptions = survey.studies.flat_map(it => it.run(Trial { failed: none, blackouts: true }))
    late += interruptions.count(it => it is some(found) and found.second > 86_400)
    unbroken += interruptions.count(it => it is none)
  }

  expect split >= 50 and late >= 20 and unbroken >= 20
}

test "the drawn tiny halls are put together, and their racks stop at every grade" {
  site = random_tiny_halls(each(0..5))
  survey = survey_of(site)
  expect survey.sections.count(it => it.racks.size > 1) >= 50
  expect Set.of(survey.climb(site.grades).map(stop => stop?.level)).size == 4
}
