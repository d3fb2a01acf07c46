// Turns a schedule's blackouts, which may overlap and come in any order, into a run of periods.
part proofs/schedule

import ./plant { Plant }
import ./site { Blackout, Schedule, Seconds }

// The same feeds are dark from the end of the period before, or from 0, until `end`.
pub data Period { end: Seconds, dark: List<Size> }

// Whether the blackout names this feed or, if it names none, whether the feed is a grid connection.
pub spec fn hits(plant: Plant, blackout: Blackout, feed: Size) -> Bool {
  component = plant.components.get(feed) else return false
  names = blackout.feeds else return component.role is :grid
  any name in names { name == component.name }
}

pub spec fn is_dark(plant: Plant, blackouts: [Blackout], feed: Size, second: Int) -> Bool {
  any blackout in blackouts {
    hits(plant, blackout, feed)
      and blackout.start_minute * 60 <= second < (blackout.start_minute + blackout.minutes) * 60
  }
}

pub spec fn start_of(periods: [Period], at: Int) -> Int { periods.get(at - 1)?.end else 0 }

// Whether a feed is dark in a period just if a blackout hits it, at every second of that period.
pub spec fn are_exact(plant: Plant, blackouts: [Blackout], periods: [Period]) -> Bool {
  opaque

  every at, period in periods {
    start_of(periods, at) < period.end and every second in start_of(periods, at)..period.end {
      every feed: Size {
        period.dark.has(feed) == is_dark(plant, blackouts, feed, second)
      }
    }
  }
}

pub spec fn are_periods_of(
  plant: Plant,
  minutes: Int,
  blackouts: [Blackout],
  periods: [Period],
) -> Bool {
  periods.last()?.end == minutes * 60 and are_exact(plant, blackouts, periods)
}

// How the number of blackouts on each feed changes, at each minute when one does.
type Changes = Map<Int, List<(Size, Int)>>

// The site has to have been checked. The plant may be a section of the site, and then a
// blackout of other feeds begins no period.
pub fn periods(plant: Plant, schedule: Schedule) -> List<Period> {
  claim are_periods_of(plant, schedule.minutes, schedule.blackouts, result)

  changes = changes_in(plant, schedule)
  minutes = changes.keys().sorted()
  var found = List<Period>(), blackouts_on = List.filled(plant.components.size, 0)
  for at, minute in minutes {
    spec since = if at == 0 { -1 } else { minutes[at - 1] }

    invariant every feed, count in blackouts_on {
      count == cover(plant, schedule.blackouts, feed, since)
    }

    invariant start_of(found, found.size) == max(since, 0) * 60
      and are_exact(plant, schedule.blackouts, found)

    prove since < minute and every between in since + 1..minute { not changes.has(between) }
    prove every feed, count in blackouts_on {
      every quiet in since..minute { count == cover(plant, schedule.blackouts, feed, quiet) }
    } by {
      nothing_changes_between(plant, schedule.blackouts, changes, feed, since, quiet)
    }

    dark = feeds_counted(blackouts_on)
    prove every second in max(since, 0) * 60..minute * 60 {
      every feed: Size {
        dark.has(feed) == is_dark(plant, schedule.blackouts, feed, second)
      }
    } by {
      covered_is_dark(plant, schedule.blackouts, feed, second)
    }

    if minute > 0 { found.push(Period { end: minute * 60, dark }) }
    apply(edit blackouts_on, changes[minute])
    prove every feed, count in blackouts_on {
      count == cover(plant, schedule.blackouts, feed, minute)
    } by {
      prove change_at(changes, feed, minute)
        == cover(plant, schedule.blackouts, feed, minute)
          - cover(plant, schedule.blackouts, feed, minute - 1)
    }
  }

  found
}

fn changes_in(plant: Plant, schedule: Schedule) -> Changes {
  claim result.has(schedule.minutes)
    and (every minute, _ in result { 0 <= minute <= schedule.minutes })
    and are_changes_of(plant, schedule.blackouts, result)

  var changes = Changes()
  changes[schedule.minutes] = []
  for at, blackout in schedule.blackouts {
    invariant are_changes_of(plant, schedule.blackouts[..at], changes)

    end = blackout.start_minute + blackout.minutes
    if end > schedule.minutes { panic("the site has been checked") }
    feeds = feeds_hit(plant, blackout)
    add_changes(edit changes, blackout.start_minute, feeds, 1)
    add_changes(edit changes, end, feeds, -1)
  }

  changes
}

fn add_changes(edit changes: Changes, minute: Int, feeds: [Size], change: Int) {
  proved require feeds.all_distinct(feed => feed)
  claim every other: Int {
    other == minute or changes.has(other) == (old changes).has(other)
  }

  claim if (old changes).has(minute) { changes.has(minute) }
  claim every feed: Size {
    every other: Int {
      change_at(changes, feed, other)
        == change_at(old changes, feed, other)
          + if other == minute and feeds.has(feed) { change } else { 0 }
    }
  }

  for at, hit in feeds {
    invariant every other: Int {
      other == minute or changes.has(other) == (old changes).has(other)
    }

    invariant if (old changes).has(minute) { changes.has(minute) }
    invariant every feed: Size {
      every other: Int {
        change_at(changes, feed, other)
          == change_at(old changes, feed, other)
            + if other == minute and feeds[..at].has(feed) { change } else { 0 }
      }
    }

    changes.get_or_insert(minute, []).push((hit, change))
  }
}

fn feeds_counted(counts: [Int]) -> List<Size> {
  claim every feed: Size {
    result.has(feed) == (feed < counts.size and counts[feed] > 0)
  }

  var feeds = List<Size>()
  for feed, count in counts {
    if count > 0 { feeds.push(feed) }
  }

  feeds
}

fn apply(edit counts: List<Int>, changes: [(Size, Int)]) {
  claim counts.size == (old counts).size
  claim every feed, had in old counts { counts[feed] == had + change_of(changes, feed) }

  for (changed, change) in changes { counts[changed] += change }
}

// The same length of time, with the grid up throughout.
pub fn without_blackouts(schedule: Schedule) -> List<Period> {
  [Period { end: schedule.minutes * 60, dark: [] }]
}

fn feeds_hit(plant: Plant, blackout: Blackout) -> List<Size> {
  claim result.all_distinct(feed => feed)
    and every feed: Size { result.has(feed) == hits(plant, blackout, feed) }

  var feeds = List<Size>()
  if blackout.feeds is some(names) {
    for name in names {
      if plant.find(name) is some(feed) { feeds.push_unique(feed) }
    }
  } else {
    for id, component in plant.components {
      if component.role is :grid { feeds.push(id) }
    }
  }

  feeds
}
