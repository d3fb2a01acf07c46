const smallest = `
  {
    "feeds": [{"name": "grid", "watts": 9000}],
    "racks": [{"name": "r", "watts": 500, "from": ["grid"], "cooled_by": ["c"], "promised": "gold"}],
    "grades": [{"name": "gold", "failures": ["feed", "cooler"]}],
    "schedule": {"minutes": 60}
  }
  `

test "a site is read from JSON, and what's left out takes its default" {
  site = Site.from_json(smallest)
  expect site.feeds == [Feed { name: "grid", watts: 9000, from: none }]
  expect site.grades == [Grade { name: "gold", blackouts: false, failures: [:feed, :cooler] }]
  expect site.batteries.is_empty() and site.schedule.blackouts.is_empty()
}

test "a load is a whole number of watts" {
  watts = each("500.5", "-1", "1000000000001", `"500"`)
  expect Site.from_json(smallest.replace("500", watts)) fails json.Error {
    path: "racks[0].watts",
    ..,
  }
}

test "a rack has to name its cooling" {
  expect Site.from_json(smallest.replace(`["c"]`, "[]")) fails json.Error {
    path: "racks[0].cooled_by",
    ..,
  }
}

test "a misspelled field is refused" {
  expect Site.from_json(smallest.replace("9000", `9000, "form": "mains"`)) fails json.Error { .. }
}
