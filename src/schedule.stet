// Turns a schedule's blackouts, which may overlap and come in any order, into a run of periods.
import ./plant { Plant }
import ./problem { Problem }
import ./site { Blackout, Schedule, Seconds }

// The same feeds are dark from the end of the period before, or from 0, until `end`.
pub data Period { end: Seconds, dark: List<Size> }

pub fn periods(plant: Plant, schedule: Schedule) -> List<Period> {
  // How the number of blackouts on each feed changes, at each minute when one does.
  var changes = Map<Int, List<(Size, Int)>>()
  changes[schedule.minutes] = []
  for blackout in schedule.blackouts {
    end = blackout.start_minute + blackout.minutes
    if end > schedule.minutes { fail Problem.blackout_past_end(blackout.start_minute) }
    for feed in feeds_hit(plant, blackout) {
      changes.get_or_insert(blackout.start_minute, []).push((feed, 1))
      changes.get_or_insert(end, []).push((feed, -1))
    }
  }

  var found = List<Period>(), blackouts_on = List.filled(plant.components.size, 0)
  for minute in changes.keys().sorted() {
    var dark = List<Size>()
    for feed, count in blackouts_on {
      if count > 0 { dark.push(feed) }
    }

    if minute > 0 { found.push(Period { end: minute * 60, dark }) }
    for (feed, change) in changes[minute] { blackouts_on[feed] += change }
  }

  found
}

// The same length of time, with the grid up throughout.
pub fn without_blackouts(schedule: Schedule) -> List<Period> {
  [Period { end: schedule.minutes * 60, dark: [] }]
}

fn feeds_hit(plant: Plant, blackout: Blackout) -> List<Size> {
  var feeds = List<Size>()
  if blackout.feeds is some(names) {
    for name in names {
      feed = plant.find(name) else fail Problem.not_feed(name)
      if plant.components[feed].kind is not :feed { fail Problem.not_feed(name) }
      feeds.push(feed)
    }
  } else {
    for id, component in plant.components {
      if component.role is :grid { feeds.push(id) }
    }
  }

  feeds
}
