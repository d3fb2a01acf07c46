// Why a rack that the network turns away couldn't have had more cooling in any other way.
//
// Its node is inside a bottleneck, whose links out are all full. The racks inside have quotas that
// add up to those links' limits. Any other way to cool also has to take their heat through the
// coolers of those links, so it can't give them more between them.
part of heat

spec fn inlet_of(cooler: Int) -> Int { 2 * cooler + 1 }
spec fn outlet_of(cooler: Int) -> Int { 2 * cooler + 2 }
spec fn zone_of(plant: Plant, zone: Int) -> Int { inlet_of(plant.components.size) + zone }
spec fn node_count(plant: Plant) -> Int { zone_of(plant, plant.zones.coolers.size) }
spec fn node_of(plant: Plant, at: Int) -> Int { zone_of(plant, plant.zones.of_rack.get(at) else 0) }
spec fn needs(plant: Plant, at: Int) -> Int { plant.racks.get(at)?.load.watts else 0 }

// The cooler whose rating is a link's limit.
spec fn cooler_of(link: Link) -> Int {
  ((if link.to == sink { link.from } else { link.to }) - 1) / 2
}

spec fn has_cooler_rating(plant: Plant, link: Link) -> Bool {
  0 <= cooler_of(link) < plant.components.size
    and link.limit == plant.components[cooler_of(link)].rating
}

spec fn links_to(links: [Link], paths: Paths, from: Int, coolers: [Size]) -> Bool {
  every id in coolers {
    if paths.is_live.get(id) == true { has_link(links, from, inlet_of(id)) }
  }
}

spec fn links_cooler(links: [Link], paths: Paths, id: Size) -> Bool {
  if paths.is_live.get(id) != true { return true }
  has_link(links, inlet_of(id), outlet_of(id))
    and (if paths.in_use[id].is_empty() { has_link(links, outlet_of(id), sink) })
    and links_to(links, paths, outlet_of(id), paths.in_use[id])
}

// Whether `to` is the inlet of one of the `coolers` that's live.
spec fn enters(paths: Paths, coolers: [Size], to: Int) -> Bool {
  any id in coolers { to == inlet_of(id) and paths.is_live.get(id) == true }
}

// Whether heat can go straight from one node to the other.
spec fn is_step(plant: Plant, paths: Paths, from: Int, to: Int) -> Bool {
  if plant.zones.coolers.get(from - zone_of(plant, 0)) is some(coolers) {
    return enters(paths, coolers, to)
  }

  onward = paths.in_use.get((from - 1) / 2) else return false
  if from % 2 == 1 {
    to == from + 1
  } else if onward.is_empty() {
    to == sink
  } else {
    enters(paths, onward, to)
  }
}

spec fn limit_from(links: [Link], node: Int) -> Int {
  links.sum(link => if link.from == node { link.limit } else { 0 })
}

spec fn is_unused(plant: Plant, paths: Paths, network: Network) -> Bool {
  network.is_reached.size == node_count(plant)
    and not network.is_reached.has(true)
    and every link in network.links {
      link.carried == 0
        and has_cooler_rating(plant, link)
        and is_step(plant, paths, link.from, link.to)
    }
}

// Whether there's a link for every step that heat can take, and for no other.
spec fn is_network_of(plant: Plant, paths: Paths, links: [Link]) -> Bool {
  opaque

  (every link in links {
    has_cooler_rating(plant, link) and is_step(plant, paths, link.from, link.to)
  })
    and (every id, component in plant.components {
      limit_from(links, inlet_of(id)) <= component.rating
    })
    and (every zone, coolers in plant.zones.coolers {
      links_to(links, paths, zone_of(plant, zone), coolers)
    })
    and every id in plant.coolers { links_cooler(links, paths, id) }
}

spec fn quotas_at(quotas: [Quota?], node: Int) -> Int {
  quotas.sum(quota => if quota is some(it) and it.node == node { it.watts } else { 0 })
}

// Whether just these racks have quotas, and each starts at its zone.
spec fn are_quotas_of(plant: Plant, quotas: [Quota?], racks: [Size]) -> Bool {
  quotas.size == plant.racks.size and every at, quota in quotas {
    (quota is not none) == racks.has(at)
      and if quota is some(it) {
        it.node == node_of(plant, at) and it.watts <= needs(plant, at)
      }
  }
}

// Whether the links carry the quotas to the sink, and nothing else.
spec fn is_sent(plant: Plant, links: [Link], quotas: [Quota?]) -> Bool {
  every node in 1..node_count(plant) { sent_by(links, node) == quotas_at(quotas, node) }
}

proof fn same_links_same_network(plant: Plant, paths: Paths, before: [Link], after: [Link]) {
  require is_network_of(plant, paths, before), has_same_links(before, after)
  claim is_network_of(plant, paths, after)
}

proof fn stays_fair(plant: Plant, paths: Paths, before: [Quota?], after: [Quota?], order: [Size]) {
  require is_fair(plant, paths, before, order)
  require every at in order { watts_of(after, at) == watts_of(before, at) }
  claim is_fair(plant, paths, after, order)
}

spec fn is_in(inside: [Bool], node: Int) -> Bool { inside.get(node) == true }

spec fn leaves(inside: [Bool], link: Link) -> Bool {
  is_in(inside, link.from) and not is_in(inside, link.to)
}

spec fn limit_out(links: [Link], inside: [Bool]) -> Int {
  links.sum(link => if leaves(inside, link) { link.limit } else { 0 })
}

spec fn is_held_in(plant: Plant, inside: [Bool], promise: Promise) -> Bool {
  promise.user is :rack(at) and is_in(inside, node_of(plant, at))
}

// The next two count only the nodes below `end`, for the induction.
spec fn carried_out(links: [Link], inside: [Bool], end: Int) -> Int {
  links.sum(link => {
    (if link.from < end and is_in(inside, link.from) { link.carried } else { 0 })
      - (if link.to < end and is_in(inside, link.to) { link.carried } else { 0 })
  })
}

spec fn quotas_in(quotas: [Quota?], inside: [Bool], end: Int) -> Int {
  quotas.sum(quota => if quota is some(it) and it.node < end and is_in(inside, it.node) {
    it.watts
  } else {
    0
  })
}

proof fn quotas_are_carried_out(links: [Link], quotas: [Quota?], inside: [Bool], end: Int) {
  require every node in 0..end {
    if is_in(inside, node) { sent_by(links, node) == quotas_at(quotas, node) }
  }

  decreases max(end, 0)
  claim carried_out(links, inside, end) == quotas_in(quotas, inside, end)

  if end > 0 {
    quotas_are_carried_out(links, quotas, inside, end - 1)
    if is_in(inside, end - 1) {
      prove carried_out(links, inside, end)
        == carried_out(links, inside, end - 1) + sent_by(links, end - 1)
    }
  }
}

// A route that's inside at one of its coolers has to leave by a link of that cooler or a later one.
proof fn route_leaves(
  plant: Plant,
  paths: Paths,
  links: [Link],
  inside: [Bool],
  route: [Size],
  hop: Int,
) {
  require is_laid_on(paths, plant), is_network_of(plant, paths, links), not is_in(inside, sink)
  require 0 <= hop < route.size,
    is_chain(paths, route),
    paths.in_use[route[route.size - 1]].is_empty()
  require plant.coolers.has(route[hop]), is_in(inside, inlet_of(route[hop]))
  decreases route.size - hop
  claim any link in links { leaves(inside, link) and route.has(cooler_of(link)) }

  prove links_cooler(links, paths, route[hop])

  if hop + 1 < route.size {
    prove paths.in_use[route[hop]].has(route[hop + 1])
    if is_in(inside, inlet_of(route[hop + 1])) {
      route_leaves(plant, paths, links, inside, route, hop + 1)
    }
  }
}

proof fn promise_leaves(
  plant: Plant,
  paths: Paths,
  links: [Link],
  inside: [Bool],
  at: Size,
  route: [Size],
) {
  require is_laid_on(paths, plant), is_network_of(plant, paths, links), not is_in(inside, sink)
  require at < plant.racks.size,
    is_complete(paths, plant.racks[at].coolers, route),
    is_in(inside, node_of(plant, at))
  claim any link in links { leaves(inside, link) and route.has(cooler_of(link)) }

  prove plant.zones.coolers[plant.zones.of_rack[at]].has(route[0])

  if is_in(inside, inlet_of(route[0])) { route_leaves(plant, paths, links, inside, route, 0) }
}

spec fn crossing(inside: [Bool], promise: Promise, link: Link) -> Int {
  if leaves(inside, link) and promise.route.has(cooler_of(link)) { promise.watts } else { 0 }
}

spec fn given_in(plant: Plant, promises: [Promise], inside: [Bool], end: Int) -> Int {
  promises.sum(
    promise => if promise.user is :rack(at) and at < end and is_in(inside, node_of(plant, at)) {
      promise.watts
    } else {
      0
    }
  )
}

proof fn no_way_passes_the_limit(
  plant: Plant,
  paths: Paths,
  links: [Link],
  inside: [Bool],
  other: [Promise],
) {
  require is_laid_on(paths, plant), is_network_of(plant, paths, links), not is_in(inside, sink)
  require is_way_to_cool(plant, paths, other)
  claim given_in(plant, other, inside, plant.racks.size) <= limit_out(links, inside)

  prove every promise in other {
    (if is_held_in(plant, inside, promise) { promise.watts } else { 0 })
      <= links.sum(link => crossing(inside, promise, link))
  } by {
    if promise.user is :rack(at) and is_in(inside, node_of(plant, at)) {
      promise_leaves(plant, paths, links, inside, at, promise.route)
    }
  }

  sum_by_rows_or_columns(
    other,
    links,
    (promise, link) => crossing(inside, promise, link),
    promise => links.sum(link => crossing(inside, promise, link)),
    link => other.sum(promise => crossing(inside, promise, link)),
  )
  prove every link in links {
    other.sum(promise => crossing(inside, promise, link))
      <= if leaves(inside, link) { link.limit } else { 0 }
  } by {
    if leaves(inside, link) {
      prove other.sum(promise => crossing(inside, promise, link))
        == carried_by(other, cooler_of(link))
    }
  }
}

// If every other rack keeps its quota, whatever one rack gains is gained by those inside as a
// whole.
proof fn gain_adds_up(
  plant: Plant,
  quotas: [Quota?],
  inside: [Bool],
  other: [Promise],
  at: Size,
  end: Size,
) {
  require end <= quotas.size, is_in(inside, node_of(plant, at))
  require every rack, quota in quotas {
    (if quota is some(it) { it.node == node_of(plant, rack) })
      and (rack == at or given_to(other, :rack(rack)) >= watts_of(quotas, rack))
  }

  decreases end
  claim given_in(plant, other, inside, end) - quotas_in(quotas[..end], inside, inside.size)
    >= if at < end { given_to(other, :rack(at)) - watts_of(quotas, at) } else { 0 }

  if end > 0 { gain_adds_up(plant, quotas, inside, other, at, end - 1) }
}

proof fn bottleneck_gives_most(
  plant: Plant,
  paths: Paths,
  links: [Link],
  inside: [Bool],
  quotas: [Quota?],
  earlier: [Size],
  at: Size,
) {
  require is_laid_on(paths, plant),
    is_network_of(plant, paths, links),
    is_sent(plant, links, quotas)
  require is_bottleneck(links, inside),
    inside.size == node_count(plant),
    is_in(inside, node_of(plant, at))
  require at < quotas.size == plant.racks.size
  require every rack, quota in quotas {
    (if quota is some(it) { it.node == node_of(plant, rack) })
      and (rack == at or earlier.has(rack) or watts_of(quotas, rack) == 0)
  }

  claim is_most_possible(plant, paths, quotas, earlier, at)

  quotas_are_carried_out(links, quotas, inside, inside.size)

  // The links out are full and nothing comes in, so the quotas inside use up the whole limit.
  prove limit_out(links, inside) <= carried_out(links, inside, inside.size)
  prove every other: List<Promise> {
    if is_way_to_cool(plant, paths, other)
        and every rack in earlier { given_to(other, :rack(rack)) >= watts_of(quotas, rack) } {
      given_to(other, :rack(at)) <= watts_of(quotas, at)
    }
  } by {
    no_way_passes_the_limit(plant, paths, links, inside, other)
    gain_adds_up(plant, quotas, inside, other, at, quotas.size)
  }
}
