import ./samples { id, rack, two_sided }

const calm = Trial { failed: none, blackouts: false }
const dark = Trial { failed: none, blackouts: true }

test "a grade with blackouts and failures asks for them apart and together" {
  plant = Plant.new(two_sided())
  gen = id(plant, "gen")
  expect trials_for(plant, Grade { name: "basic" }) == [calm]
  expect trials_for(plant, Grade { name: "top", blackouts: true, failures: [:generator] })
    == [calm, dark, Trial { failed: gen, blackouts: false }, Trial { failed: gen, blackouts: true }]
}

test "a rack stops at the first grade that it fails, even if it would pass a higher one" {
  var site = two_sided()
  site.racks.push(rack("r2", 100, ["ups-b"]))
  plant = Plant.new(site)
  grades = [Grade { name: "a" }, Grade { name: "b", failures: [:battery] }, Grade { name: "c" }]

  [none, some(stop)] =
    climb(Study.new(plant, [0, 1], site.schedule), grades) else panic("only r2 has a single cord")
  expect stop.level == 1 and stop.trial == Trial { failed: id(plant, "ups-b"), blackouts: false }
}
