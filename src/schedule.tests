import ./samples { two_sided }
import ./site { Feed }

// Each period's last minute and dark feeds, in an hour at a site with two grid feeds and a cable.
fn outline(blackouts: [Blackout]) -> List<Text> {
  var site = two_sided()
  site.feeds.push(Feed { name: "metro", watts: 1 })
  site.feeds.push(Feed { name: "cable", watts: 1, from: "grid" })
  plant = Plant.new(site)
  periods(plant, Schedule { minutes: 60, blackouts }).map(period => {
    "{period.end / 60}:{period.dark.map(id => plant.components[id].name).join(",")}"
  })
}

expect outline([]) == ["60:"]

test "a blackout that names no feed takes every grid connection" {
  expect outline([Blackout { start_minute: 0, minutes: 60 }]) == ["60:grid,metro"]
}

test "blackouts may overlap, and come in any order" {
  blackouts = [
    Blackout { start_minute: 20, minutes: 20, feeds: ["grid"] },
    Blackout { start_minute: 10, minutes: 20 },
  ]
  expect outline(blackouts) == ["10:", "20:grid,metro", "30:grid,metro", "40:grid", "60:"]
}

test "a feed that a blackout names twice is dark for just that blackout" {
  expect outline([Blackout { start_minute: 10, minutes: 20, feeds: ["grid", "grid"] }])
    == ["10:", "30:grid", "60:"]
}

test "a blackout of another section's feeds begins no period" {
  blackouts = [Blackout { start_minute: 10, minutes: 20, feeds: ["elsewhere"] }]
  expect periods(Plant.new(two_sided()), Schedule { minutes: 60, blackouts })
    == [Period { end: 3600, dark: [] }]
}
