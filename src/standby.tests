import ./samples { id, two_sided }
import ./site { Site }

fn is_generator_called(site: Site, dark: [Str] = [], failed: Str? = none) -> Bool {
  plant = Plant.new(site)
  dark_ids = dark.map(name => id(plant, name))
  is_dry = List.filled(plant.components.size, false)
  called_on(plant, dark_ids, failed.map(name => id(plant, name)), is_dry)[id(plant, "gen")]
}

test "a generator stands by until its switch loses the grid" {
  var site = two_sided()
  site.switches[0].parallel = each(false, true)
  expect not is_generator_called(site)
  expect not is_generator_called(site, failed: "ups-b")
  expect is_generator_called(site, dark: ["grid"])
  expect is_generator_called(site, failed: "grid")
}

test "a failed switch calls nothing" {
  expect not is_generator_called(two_sided(), dark: ["grid"], failed: "ats-a")
}

test "a generator that's listed ahead of the grid always runs" {
  var site = two_sided()
  site.switches[0].from = ["gen", "grid"]
  expect is_generator_called(site)
}
