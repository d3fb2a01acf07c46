// A site's equipment, linked by number.
//
// Power and cooling form one network. A component's inputs are where it gets what it passes on:
// power for most, and for a cooler, the removal of heat.
part excerpt

import graph
import ./banks { are_banks, find_banks }
import ./problem { Problem }
import ./site { Kind, Seconds, Site, Watts }

// Stored energy is counted in watt-seconds, so that draining it needs no rounding.
pub type Joules = Int where 0 <= it <= 3_600_000_000_000_000

pub data Load { watts: Watts, cords: List<Size> }

// How a switch uses its live inputs.
pub type Mode =
  | transfer  // only the first
  | parallel  // all of them, filling each before the next
  | sharing   // all of them, dividing each load equally

pub type Role =
  | grid
  | cable  // any feed that isn't a grid connection
  | switch(Mode)
  | generator(start_seconds: Seconds, fuel: Joules?)
  | battery(holds: Joules, charge_watts: Watts)
  | cooler(Load)

pub data Component { name: Text, kind: Kind, rating: Watts, role: Role, inputs: List<Size> }
pub data Rack { name: Text, load: Load, coolers: List<Size> }

// The racks that list the same coolers, in any order, are one zone. It makes no difference which of
// them sends heat where, so a search for cooling can go zone by zone instead of rack by rack.
pub data Zones {
  coolers: List<List<Size>>,  // for each zone, as its first rack lists them
  of_rack: List<Size>,
}

pub type Plant {
  pub readonly components: List<Component>,  // each comes after its inputs
  pub readonly racks: List<Rack>,            // these two are in the order that the site lists them
  pub readonly coolers: List<Size>,
  pub readonly banks: List<List<Size>>,  // the batteries, in the order that they recharge
  pub readonly zones: Zones,
}
  where every id, component in components {
    every input in component.inputs { input < id }
  }
  claim is_cooled_by_coolers(@components, @racks, @coolers)
  claim every id in @coolers { @components.get(id)?.role is some(:cooler(_)) }
  claim is_zoned(@racks, @zones)
  claim are_banks(@components, @racks, @banks)
  claim every component in @components { component.inputs.all_distinct(id => id) }
  claim @components.all_distinct(component => component.name)

// Whether heat only ever goes to one of the `coolers`, and each of those is listed once.
pub spec fn is_cooled_by_coolers(components: [Component], racks: [Rack], coolers: [Size]) -> Bool {
  opaque

  coolers.all_distinct(id => id)
    and (every rack in racks {
      every id in rack.coolers { coolers.has(id) }
    })
    and every id in coolers {
      id < components.size and every input in components[id].inputs { coolers.has(input) }
    }
}

// Whether each rack's zone has just that rack's coolers.
pub spec fn is_zoned(racks: [Rack], zones: Zones) -> Bool {
  opaque

  zones.of_rack.size == racks.size and every at, zone in zones.of_rack {
    zone < zones.coolers.size
      and every id: Size { zones.coolers[zone].has(id) == racks[at].coolers.has(id) }
  }
}

// Whether these are the components that have these names, in the same order.
pub spec fn are_named(components: [Component], ids: [Size], names: [Text]) -> Bool {
  ids.size == names.size
    and every at, id in ids { id < components.size and components[id].name == names[at] }
}

// Whether the plant has the site's racks, in the same order, each connected as the site says.
pub spec fn has_racks_of(plant: Plant, site: Site) -> Bool {
  plant.racks.size == site.racks.size and every at, rack in plant.racks {
    rack.name == site.racks[at].name
      and rack.load.watts == site.racks[at].watts
      and are_named(plant.components, rack.load.cords, site.racks[at].from)
      and are_named(plant.components, rack.coolers, site.racks[at].cooled_by)
  }
}

// Whether `ids` are the numbers of the `listed` names, if each component has its name in `names`.
pub spec fn stand_for(names: [Text], ids: [Size], listed: [Text]) -> Bool {
  ids.size == listed.size and every at, id in ids { names.get(id) == listed[at] }
}

// Whether the site lists this component, with the same figures and connections.
pub spec fn is_listed(site: Site, names: [Text], part: Component) -> Bool {
  opaque

  match part.kind {
    :feed => any it in site.feeds {
      part.name == it.name and part.rating == it.watts and match it.from {
        none => part.role is :grid and part.inputs.is_empty()
        some(from) => part.role is :cable and stand_for(names, part.inputs, [from])
      }
    }
    :switch => any it in site.switches {
      part.name == it.name
        and part.rating == it.watts
        and stand_for(names, part.inputs, it.from)
        and part.role is :switch(mode)
        and match mode {
          :transfer => not it.parallel
          :parallel => it.parallel and not it.share
          :sharing => it.parallel and it.share
        }
    }
    :generator => any it in site.generators {
      part.name == it.name
        and part.rating == it.watts
        and part.inputs.is_empty()
        and part.role is :generator(start_seconds, fuel)
        and start_seconds == it.start_seconds
        and match it.fuel_watt_hours {
          none => fuel is none
          some(watt_hours) => fuel is some(holds) and holds == watt_hours * 3600
        }
    }
    :battery => any it in site.batteries {
      part.name == it.name
        and part.rating == it.watts
        and stand_for(names, part.inputs, [it.from])
        and part.role is :battery(holds, charge_watts)
        and holds == it.watt_hours * 3600
        and charge_watts == it.charge_watts
    }
    :cooler => any it in site.coolers {
      part.name == it.name
        and part.rating == it.removes_watts
        and stand_for(names, part.inputs, it.cooled_by)
        and part.role is :cooler(load)
        and load.watts == it.watts
        and stand_for(names, load.cords, it.from)
    }
  }
}

// Whether the plant has each of the site's components, and no others.
pub spec fn has_components_of(plant: Plant, site: Site) -> Bool {
  opaque

  names = plant.components.map(component => component.name)
  (every name in names_of(site) { names.has(name) })
    and every component in plant.components { is_listed(site, names, component) }
}

// Whether every load, switch and cable is connected to something.
pub spec fn is_connected(plant: Plant) -> Bool {
  opaque

  (every rack in plant.racks {
    not rack.load.cords.is_empty() and not rack.coolers.is_empty()
  })
    and every it in plant.components {
      (if it.role is :cable | :switch(_) { not it.inputs.is_empty() })
        and if it.role is :cooler(load) { not load.cords.is_empty() }
    }
}

// Links the site's equipment, or fails with the first problem in this order: a name that's used
// twice, a bad component, a circle of supply, and a bad rack.
pub fn Plant.new(site: Site) -> Plant {
  claim if succeeds {
    has_racks_of(result, site) and has_components_of(result, site)
  }

  // Each component has to be numbered after its inputs, and only the links can give that order. So
  // they're linked twice: first as they're listed, to sort them, and then with their final numbers.
  names = listed_names(site)
  as_listed = link_components(site, Directory.new(site, names))
  order = upstream_first(as_listed)
  directory = Directory.new(site, order.map(at => names[at]))
  racks = link_racks(site, directory)
  linked = link_components(site, directory)
  components = order.map(at => linked[at])
  prove components.map(component => component.name) == directory.names
  prove components.all_distinct(component => component.name)
  prove every name in names { directory.names.has(name) }
  prove every component in components { is_listed(site, directory.names, component) }
  coolers = site.coolers.map(cooler => directory.id(cooler.name))

  // Names are unique, so a cooler's number leads back to the component that was made from it.
  prove every at, id in coolers { order[id] == linked.size - site.coolers.size + at }
  prove every id: Size {
    if directory.is_cooler(id) { coolers.has(id) }
  }

  batteries = site.batteries.map(battery => directory.id(battery.name))
  banks = find_banks(components, racks, batteries)
  Plant { components, racks, coolers, banks, zones: Zones.new(racks) }
}

fn Zones.new(racks: [Rack]) -> Zones {
  claim is_zoned(racks, result)

  var zones = Zones { coolers: [], of_rack: [] }, numbers = Map<List<Size>, Size>()
  for rack in racks {
    invariant every coolers, zone in numbers {
      zone < zones.coolers.size
        and every id: Size { zones.coolers[zone].has(id) == coolers.has(id) }
    }

    zone = numbers.get_or_insert(rack.coolers.sorted(), zones.coolers.size)
    if zone == zones.coolers.size { zones.coolers.push(rack.coolers) }
    zones.of_rack.push(zone)
  }

  zones
}

pub fn Plant.find(self, name: Str) -> Size? { @components.find_where(each => each.name == name) }

// The components' names, in the order that `link_components` returns them.
pub spec fn names_of(site: Site) -> [Text] {
  site.feeds.map(it => Text(it.name))
    + site.switches.map(it => Text(it.name))
    + site.generators.map(it => Text(it.name))
    + site.batteries.map(it => Text(it.name))
    + site.coolers.map(it => Text(it.name))
}

fn listed_names(site: Site) -> List<Text> {
  claim if succeeds {
    result == names_of(site) and result.all_distinct(name => name)
  }

  names = site.feeds.map(it => Text(it.name))
    + site.switches.map(it => Text(it.name))
    + site.generators.map(it => Text(it.name))
    + site.batteries.map(it => Text(it.name))
    + site.coolers.map(it => Text(it.name))

  var seen = Set.of(List<Text>())
  all_names = names + site.racks.map(rack => Text(rack.name))
  for at, name in all_names {
    invariant all_names[..at].all_distinct(each => each)
    invariant every earlier in all_names[..at] { seen.has(earlier) }

    if seen.has(name) { fail Problem.duplicate_name(name) }
    seen.add(name)
  }

  names
}

fn link_racks(site: Site, directory: Directory) -> List<Rack> {
  claim if succeeds {
    result.size == site.racks.size and every at, rack in result {
      rack.name == site.racks[at].name
        and rack.load.watts == site.racks[at].watts
        and directory.numbers(site.racks[at].from, rack.load.cords)
        and directory.numbers(site.racks[at].cooled_by, rack.coolers)
        and every id in rack.coolers { directory.is_cooler(id) }
    }
  }

  var racks = List<Rack>()
  for rack in site.racks {
    racks.push(Rack {
      name: rack.name,
      load: Load { watts: rack.watts, cords: directory.power(rack.name, rack.from) },
      coolers: directory.cooling(rack.name, rack.cooled_by),
    })
  }

  racks
}

fn link_components(site: Site, directory: Directory) -> List<Component> {
  claim if succeeds { result.map(component => component.name) == names_of(site) }
  claim if succeeds {
    every component in result { component.inputs.all_distinct(id => id) }
  }

  claim if succeeds {
    every component in result { is_listed(site, directory.names, component) }
  }

  claim if succeeds {
    every component in result[result.size - site.coolers.size..] {
      component.role is :cooler(_)
        and every input in component.inputs { directory.is_cooler(input) }
    }
  }

  feeds = site.feeds.map(feed => Component {
    name: feed.name,
    kind: :feed,
    rating: feed.watts,
    role: if feed.from is none { :grid } else { :cable },
    inputs: if feed.from is some(from) { directory.power(feed.name, [from]) } else { [] },
  })

  switches = site.switches.map(switch => Component {
    name: switch.name,
    kind: :switch,
    rating: switch.watts,
    role: :switch(mode_of(switch)),
    inputs: directory.power(switch.name, switch.from),
  })

  generators = site.generators.map(generator => Component {
    name: generator.name,
    kind: :generator,
    rating: generator.watts,
    role: :generator(generator.start_seconds, generator.fuel_watt_hours.map(joules)),
    inputs: [],
  })

  batteries = site.batteries.map(battery => Component {
    name: battery.name,
    kind: :battery,
    rating: battery.watts,
    role: :battery(joules(battery.watt_hours), battery.charge_watts),
    inputs: directory.power(battery.name, [battery.from]),
  })

  coolers = site.coolers.map(cooler => Component {
    name: cooler.name,
    kind: :cooler,
    rating: cooler.removes_watts,
    role: :cooler(Load { watts: cooler.watts, cords: directory.power(cooler.name, cooler.from) }),
    inputs: directory.cooling(cooler.name, cooler.cooled_by),
  })

  prove every it in feeds { is_listed(site, directory.names, it) }
  prove every it in switches { is_listed(site, directory.names, it) }
  prove every it in generators { is_listed(site, directory.names, it) }
  prove every it in batteries { is_listed(site, directory.names, it) }
  prove every it in coolers { is_listed(site, directory.names, it) }
  feeds + switches + generators + batteries + coolers
}

fn mode_of(switch: site.Switch) -> Mode {
  if switch.parallel {
    return if switch.share { :sharing } else { :parallel }
  }

  if switch.share { fail Problem.not_parallel(switch.name) }
  :transfer
}

fn joules(watt_hours: site.WattHours) -> Joules { watt_hours * 3600 }

// The components' positions, each after those of its inputs.
fn upstream_first(components: [Component]) -> List<Size> {
  claim if succeeds {
    is_ordering(result, components.size) and result.all_distinct(at => at)
  } by {
    pigeonhole(List.filled_by(components.size, at => Size(at)), at => at, result)
  }

  needs = graph.Graph.of(components, (edges, component) => {
    for input in component.inputs { edges.add(input) }
  })

  order = needs.reverse_toposort() catch cycle {
    fail Problem.circular(cycle.nodes.map(id => components[id].name))
  }

  order.map(at => Size(at))
}

spec fn is_ordering(order: [Size], count: Int) -> Bool {
  order.size == count and every at in 0..count { order.has(at) }
}

// Turns names into numbers.
type Directory { ids: Map<Text, Size>, coolers: Set<Text>, names: ProofOnly<List<Text>> }
  claim every name, id in @ids { @names.get(id) == name }

spec fn Directory.is_cooler(self, id: Size) -> Bool {
  any name in @coolers { @ids.get(name) == id }
}

spec fn Directory.numbers(self, names: [Text], ids: [Size]) -> Bool {
  ids.size == names.size and every at, name in names { @ids.get(name) == ids[at] }
}

fn Directory.new(site: Site, names: [Text]) -> Directory {
  claim result.names == names
  claim every name in result.coolers {
    any cooler in site.coolers { cooler.name == name }
  }

  var directory = Directory { ids: Map(), coolers: Set(), names: proof_only(names) }
  for id, name in names { directory.ids[name] = id }
  for cooler in site.coolers { directory.coolers.add(cooler.name) }
  directory
}

fn Directory.id(self, name: Str) -> Size { @ids.get(name) else panic("every component is listed") }

fn Directory.power(self, user: Str, names: [site.Name]) -> List<Size> {
  claim if succeeds { @numbers(names, result) and result.all_distinct(id => id) }

  for name in names {
    if not @ids.has(name) or @coolers.has(name) { fail Problem.not_power(user, name) }
  }

  @distinct_ids(user, names)
}

fn Directory.cooling(self, user: Str, names: [site.Name]) -> List<Size> {
  claim if succeeds {
    @numbers(names, result)
      and result.all_distinct(id => id)
      and every id in result { @is_cooler(id) }
  }

  for name in names {
    if not @coolers.has(name) { fail Problem.not_cooler(user, name) }
  }

  @distinct_ids(user, names)
}

// A name that's listed twice is most likely a slip for a second, redundant component.
fn Directory.distinct_ids(self, user: Str, names: [site.Name]) -> List<Size> {
  claim if succeeds { @numbers(names, result) and result.all_distinct(id => id) }

  var ids = List<Size>()
  for name in names {
    if ids.has(@id(name)) { fail Problem.listed_twice(user, name) }
    ids.push(@id(name))
  }

  ids
}
