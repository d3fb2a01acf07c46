// Why all the heat that's planned can be booked.
//
// Heat that enters a cooler leaves it again, and booking takes the same watts from each link of a
// route, so that stays true of the heat that's left.
part of heat

// Whether the links from a node go to just those of the `coolers` that are live.
spec fn leads_to(traffic: Traffic, paths: Paths, from: Int, coolers: [Size]) -> Bool {
  (every key, _ in traffic {
    if key.0 == from { enters(paths, coolers, key.1) }
  })
    and every id in coolers {
      if paths.is_live.get(id) == true { traffic.has((from, inlet_of(id))) }
    }
}

spec fn sends_heat_on(plant: Plant, paths: Paths, id: Size) -> Bool {
  plant.coolers.has(id) and paths.is_live.get(id) == true and not paths.in_use[id].is_empty()
}

spec fn has_ways_out(plant: Plant, paths: Paths, traffic: Traffic) -> Bool {
  (every zone, coolers in plant.zones.coolers {
    leads_to(traffic, paths, zone_of(plant, zone), coolers)
  })
    and every id in plant.coolers {
      if sends_heat_on(plant, paths, id) {
        leads_to(traffic, paths, outlet_of(id), paths.in_use[id])
          and into(traffic, inlet_of(id)) <= out_of(traffic, outlet_of(id))
      }
    }
}

spec fn fits_in_spare(plant: Plant, traffic: Traffic, spare: [Watts]) -> Bool {
  spare.size == plant.components.size
    and every id, watts in spare { into(traffic, inlet_of(id)) <= watts }
}

spec fn starts_at_zones(plant: Plant, quotas: [Quota?]) -> Bool {
  quotas.size == plant.racks.size and every at, quota in quotas {
    if quota is some(it) { it.node == node_of(plant, at) }
  }
}

spec fn heat_on(traffic: Traffic, from: Int, to: Int) -> Int {
  source = Size.of(from) else return 0
  target = Size.of(to) else return 0
  traffic.get((source, target)) else 0
}

// The heat on the link by which a route from `node` enters one of its coolers.
spec fn heat_at(traffic: Traffic, node: Size, route: [Size], hop: Int) -> Int {
  id = route.get(hop) else return 0
  heat_on(traffic, if hop == 0 { node } else { outlet_of(route[hop - 1]) }, inlet_of(id))
}

// Whether there's unbooked heat on each link of the route.
spec fn is_planned(traffic: Traffic, node: Size, route: [Size]) -> Bool {
  every hop in 0..route.size { heat_at(traffic, node, route, hop) > 0 }
}

// Whether `after` has `watts` less on each link of the route.
spec fn is_taken(before: Traffic, after: Traffic, node: Size, route: [Size], watts: Int) -> Bool {
  (every key: (Size, Size) { after.has(key) == before.has(key) })
    and (every id: Size {
      into(after, inlet_of(id))
        == into(before, inlet_of(id)) - if route.has(id) { watts } else { 0 }
    })
    and every from: Int {
      out_of(after, from) == out_of(before, from) - watts_from(node, route, watts, from)
    }
}

spec fn watts_from(node: Size, route: [Size], watts: Int, from: Int) -> Int {
  if route.is_empty() { return 0 }
  (if from == node { watts } else { 0 })
    + if any id in route[..route.size - 1] { from == outlet_of(id) } { watts } else { 0 }
}

proof fn some_link_has_heat(traffic: Traffic, paths: Paths, from: Size, coolers: [Size]) {
  require leads_to(traffic, paths, from, coolers), out_of(traffic, from) > 0
  claim any id in coolers {
    paths.is_live.get(id) == true and heat_on(traffic, from, inlet_of(id)) > 0
  }
}

proof fn link_is_part_of_inflow(traffic: Traffic, from: Size, to: Size) {
  claim (traffic.get((from, to)) else 0) <= into(traffic, to)
}

proof fn zone_is_linked(plant: Plant, paths: Paths, traffic: Traffic, at: Size) {
  require has_ways_out(plant, paths, traffic), at < plant.racks.size
  claim leads_to(traffic, paths, node_of(plant, at), plant.racks[at].coolers)
  claim every id in plant.racks[at].coolers { plant.coolers.has(id) }
  claim zone_of(plant, 0) <= node_of(plant, at) < node_count(plant)
}

proof fn taking_keeps_ways_out(
  plant: Plant,
  paths: Paths,
  before: Traffic,
  after: Traffic,
  node: Size,
  route: [Size],
  watts: Watts,
) {
  require has_ways_out(plant, paths, before), is_taken(before, after, node, route, watts)
  require node >= zone_of(plant, 0)
  claim has_ways_out(plant, paths, after)
}

spec fn carried_from(links: [Link], node: Int) -> Int {
  links.sum(link => if link.from == node { link.carried } else { 0 })
}

spec fn carried_to(links: [Link], node: Int) -> Int {
  links.sum(link => if link.to == node { link.carried } else { 0 })
}

// What enters a cooler goes through it and out, and is within its rating.
proof fn heat_passes_through(
  plant: Plant,
  paths: Paths,
  links: [Link],
  quotas: [Quota?],
  id: Size,
) {
  require is_network_of(plant, paths, links),
    is_sent(plant, links, quotas),
    starts_at_zones(plant, quotas)
  require id < plant.components.size, every link in links { link.carried <= link.limit }
  claim carried_to(links, inlet_of(id)) <= carried_from(links, outlet_of(id))
  claim carried_to(links, inlet_of(id)) <= plant.components[id].rating

  prove sent_by(links, inlet_of(id))
    == carried_from(links, inlet_of(id)) - carried_to(links, inlet_of(id))
  prove sent_by(links, outlet_of(id))
    == carried_from(links, outlet_of(id)) - carried_to(links, outlet_of(id))
  prove every link in links {
    if link.from == inlet_of(id) { link.to == outlet_of(id) }
  }
}

proof fn sent_heat_gets_outside(
  plant: Plant,
  paths: Paths,
  links: [Link],
  quotas: [Quota?],
  traffic: Traffic,
) {
  require is_laid_on(paths, plant),
    is_network_of(plant, paths, links),
    is_traffic_on(traffic, links)
  require is_sent(plant, links, quotas), starts_at_zones(plant, quotas)
  require every link in links { link.carried <= link.limit }
  claim has_ways_out(plant, paths, traffic)
  claim fits_in_spare(plant, traffic, plant.components.map(component => component.rating))
  claim every zone in 0..plant.zones.coolers.size {
    quotas_at(quotas, zone_of(plant, zone)) <= out_of(traffic, zone_of(plant, zone))
  }

  prove every id, component in plant.components {
    into(traffic, inlet_of(id)) <= min(out_of(traffic, outlet_of(id)), component.rating)
  } by {
    heat_passes_through(plant, paths, links, quotas, id)
  }

  prove every id in plant.coolers {
    if sends_heat_on(plant, paths, id) { leads_to(traffic, paths, outlet_of(id), paths.in_use[id]) }
  }
}
