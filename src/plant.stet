// A site's equipment, checked and linked by number.
//
// Power and cooling form one network. A component's inputs are where it gets what it passes on:
// power for most, and for a cooler, the removal of heat.
import graph
import ./problem { Problem }
import ./site { Kind, Seconds, Site, Watts }

// Stored energy is counted in watt-seconds, so that draining it needs no rounding.
pub type Joules = Int where 0 <= it <= 3_600_000_000_000_000

pub data Load { watts: Watts, cords: List<Size> }

pub type Role =
  | grid
  | transfer  // uses one input at a time
  | junction  // uses all of its inputs
  | generator(start_seconds: Seconds, fuel: Joules?)
  | battery(holds: Joules, charge_watts: Watts)
  | cooler(Load)

pub data Component { name: Text, kind: Kind, rating: Watts, role: Role, inputs: List<Size> }
pub data Rack { name: Text, load: Load, coolers: List<Size> }

// The racks that list the same coolers, in any order, are one zone. It makes no difference which of
// them sends heat where, so a search for cooling can go zone by zone instead of rack by rack.
pub data Zones {
  coolers: List<List<Size>>,  // for each zone, as its first rack lists them
  of_rack: List<Size>,
}

pub data Plant {
  components: List<Component>,  // each comes after its inputs
  racks: List<Rack>,            // these three are in the order that the site lists them
  coolers: List<Size>,
  batteries: List<Size>,
  zones: Zones,
}
  where every id, component in components {
    every input in component.inputs { input < id }
  }

pub fn Plant.new(site: Site) -> Plant {
  listed = Directory.new(site, listed_names(site))
  directory = Directory.new(site, upstream_first(link_components(site, listed)))
  racks = site.racks.map(rack => Rack {
    name: rack.name,
    load: Load { watts: rack.watts, cords: directory.power(rack.name, rack.from) },
    coolers: directory.cooling(rack.name, rack.cooled_by),
  })

  Plant {
    components: link_components(site, directory).sorted_by(each => directory.id(each.name)),
    racks,
    coolers: site.coolers.map(cooler => directory.id(cooler.name)),
    batteries: site.batteries.map(battery => directory.id(battery.name)),
    zones: Zones.new(racks),
  }
}

fn Zones.new(racks: [Rack]) -> Zones {
  var zones = Zones { coolers: [], of_rack: [] }, numbers = Map<List<Size>, Size>()
  for rack in racks {
    zone = numbers.get_or_insert(rack.coolers.sorted(), zones.coolers.size)
    if zone == zones.coolers.size { zones.coolers.push(rack.coolers) }
    zones.of_rack.push(zone)
  }

  zones
}

pub fn Plant.find(self, name: Str) -> Size? { @components.find_where(each => each.name == name) }

// The components' names, in the order that `link_components` returns them.
fn listed_names(site: Site) -> List<Text> {
  var names = List<Text>()
  for feed in site.feeds { names.push(feed.name) }
  for switch in site.switches { names.push(switch.name) }
  for generator in site.generators { names.push(generator.name) }
  for battery in site.batteries { names.push(battery.name) }
  for cooler in site.coolers { names.push(cooler.name) }

  var seen = Set.of(List<Text>())
  for name in names + site.racks.map(rack => Text(rack.name)) {
    if seen.has(name) { fail Problem.duplicate_name(name) }
    seen.add(name)
  }

  names
}

fn link_components(site: Site, directory: Directory) -> List<Component> {
  feeds = site.feeds.map(feed => Component {
    name: feed.name,
    kind: :feed,
    rating: feed.watts,
    role: if feed.from is none { :grid } else { :junction },
    inputs: if feed.from is some(from) { directory.power(feed.name, [from]) } else { [] },
  })

  switches = site.switches.map(switch => Component {
    name: switch.name,
    kind: :switch,
    rating: switch.watts,
    role: if switch.parallel { :junction } else { :transfer },
    inputs: directory.power(switch.name, switch.from),
  })

  generators = site.generators.map(generator => Component {
    name: generator.name,
    kind: :generator,
    rating: generator.watts,
    role: :generator(generator.start_seconds, generator.fuel_watt_hours.map(joules)),
    inputs: [],
  })

  batteries = site.batteries.map(battery => Component {
    name: battery.name,
    kind: :battery,
    rating: battery.watts,
    role: :battery(joules(battery.watt_hours), battery.charge_watts),
    inputs: directory.power(battery.name, [battery.from]),
  })

  coolers = site.coolers.map(cooler => Component {
    name: cooler.name,
    kind: :cooler,
    rating: cooler.removes_watts,
    role: :cooler(Load { watts: cooler.watts, cords: directory.power(cooler.name, cooler.from) }),
    inputs: directory.cooling(cooler.name, cooler.cooled_by),
  })

  feeds + switches + generators + batteries + coolers
}

fn joules(watt_hours: site.WattHours) -> Joules { watt_hours * 3600 }

// The components' names, each after those of its inputs.
fn upstream_first(components: [Component]) -> List<Text> {
  needs = graph.Graph.of(components, (edges, component) => {
    for input in component.inputs { edges.add(input) }
  })

  order = needs.reverse_toposort() catch cycle {
    fail Problem.circular(cycle.nodes.map(id => components[id].name))
  }

  order.map(id => components[id].name)
}

// Turns names into numbers.
type Directory { ids: Map<Text, Size>, coolers: Set<Text> }

fn Directory.new(site: Site, names: [Text]) -> Directory {
  var directory = Directory { ids: Map(), coolers: Set() }
  for id, name in names { directory.ids[name] = id }
  for cooler in site.coolers { directory.coolers.add(cooler.name) }
  directory
}

fn Directory.id(self, name: Str) -> Size { @ids.get(name) else panic("every component is listed") }

fn Directory.power(self, user: Str, names: [site.Name]) -> List<Size> {
  for name in names {
    if not @ids.has(name) or @coolers.has(name) { fail Problem.not_power(user, name) }
  }

  @distinct_ids(user, names)
}

fn Directory.cooling(self, user: Str, names: [site.Name]) -> List<Size> {
  for name in names {
    if not @coolers.has(name) { fail Problem.not_cooler(user, name) }
  }

  @distinct_ids(user, names)
}

// A name that's listed twice is most likely a slip for a second, redundant component.
fn Directory.distinct_ids(self, user: Str, names: [site.Name]) -> List<Size> {
  var ids = List<Size>()
  for name in names {
    if ids.has(@id(name)) { fail Problem.listed_twice(user, name) }
    ids.push(@id(name))
  }

  ids
}
