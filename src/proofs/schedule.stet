// Why adding up the changes gives the number of blackouts on each feed.
part of schedule

// The number of blackouts on a feed during a minute.
spec fn cover(plant: Plant, blackouts: [Blackout], feed: Size, minute: Int) -> Int {
  blackouts.count(
    it => hits(plant, it, feed) and it.start_minute <= minute < it.start_minute + it.minutes
  )
}

spec fn change_of(changes: [(Size, Int)], feed: Size) -> Int {
  changes.sum(change => if change.0 == feed { change.1 } else { 0 })
}

spec fn change_at(changes: Changes, feed: Size, minute: Int) -> Int {
  if changes.get(minute) is some(listed) { change_of(listed, feed) } else { 0 }
}

spec fn are_changes_of(plant: Plant, blackouts: [Blackout], changes: Changes) -> Bool {
  every feed: Size {
    every minute: Int {
      change_at(changes, feed, minute)
        == cover(plant, blackouts, feed, minute) - cover(plant, blackouts, feed, minute - 1)
    }
  }
}

proof fn nothing_changes_between(
  plant: Plant,
  blackouts: [Blackout],
  changes: Changes,
  feed: Size,
  since: Int,
  until: Int,
) {
  require are_changes_of(plant, blackouts, changes), since <= until
  require every minute in since + 1..=until { not changes.has(minute) }
  decreases until - since
  claim cover(plant, blackouts, feed, until) == cover(plant, blackouts, feed, since)

  if since < until {
    nothing_changes_between(plant, blackouts, changes, feed, since, until - 1)
  }
}

proof fn covered_is_dark(plant: Plant, blackouts: [Blackout], feed: Size, second: Int) {
  require second >= 0
  claim is_dark(plant, blackouts, feed, second) == (cover(plant, blackouts, feed, second / 60) > 0)
}
