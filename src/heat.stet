// Plans which of the working coolers take each rack's heat.
//
// A later rack may move an earlier one's heat, so all of it is planned before any is promised.
part proofs/heat, proofs/booking

import ./flow {
  Link, Network, Traffic, has_link, has_same_links, into, is_bottleneck, is_traffic_on, out_of,
  sent_by, sink,
}
import ./ledger { Ledger, Promise, Route, carried_by, given_to }
import ./plant { Plant }
import ./routing { Paths, adds_routes, is_chain, is_complete }
import ./site { Watts }

// The watts of cooling that a rack gets, and the node of the network where they start.
pub data Quota { node: Size, watts: Watts }

pub type Plan {
  pub readonly quotas: List<Quota?>,  // none for a rack that has no power, or has been booked
  unbooked: Traffic,                  // the heat on each link that isn't in the ledger yet
}

// A cooler is two nodes, and the link between them is limited to its rating. The zones come last.
fn inlet(cooler: Size) -> Size { 2 * cooler + 1 }
fn outlet(cooler: Size) -> Size { 2 * cooler + 2 }
fn zone_node(plant: Plant, zone: Size) -> Size { inlet(plant.components.size) + zone }

// Whether the paths join only the plant's components, and only as they're connected.
pub spec fn is_laid_on(paths: Paths, plant: Plant) -> Bool {
  paths.is_live.size == plant.components.size and every id, component in plant.components {
    every input in paths.in_use[id] { component.inputs.has(input) }
  }
}

pub spec fn watts_of(quotas: [Quota?], at: Int) -> Int {
  if quotas.get(at) is some(some(quota)) { quota.watts } else { 0 }
}

// Whether the promises are a way to cool the racks. Each takes a rack's heat outside through
// live coolers, and no cooler is over its rating.
pub spec fn is_way_to_cool(plant: Plant, paths: Paths, promises: [Promise]) -> Bool {
  (every promise in promises {
    promise.user is :rack(at)
      and at < plant.racks.size
      and is_complete(paths, plant.racks[at].coolers, promise.route)
  }) and every id, component in plant.components { carried_by(promises, id) <= component.rating }
}

// Whether no way to cool gives a rack more than its quota, while the `earlier` racks keep
// theirs.
pub spec fn is_most_possible(
  plant: Plant,
  paths: Paths,
  quotas: [Quota?],
  earlier: [Size],
  at: Size,
) -> Bool {
  opaque

  every other: List<Promise> {
    if is_way_to_cool(plant, paths, other)
        and every rack in earlier { given_to(other, :rack(rack)) >= watts_of(quotas, rack) } {
      given_to(other, :rack(at)) <= watts_of(quotas, at)
    }
  }
}

// Whether each rack in turn has all of its watts, or else the most that it could have.
pub spec fn is_fair(plant: Plant, paths: Paths, quotas: [Quota?], order: [Size]) -> Bool {
  every place, at in order {
    at < plant.racks.size
      and (watts_of(quotas, at) == plant.racks[at].load.watts
        or is_most_possible(plant, paths, quotas, order[..place], at))
  }
}

// Gives each of the `powered` racks in turn as much cooling as it can have, while those before it
// keep as many watts as they had.
pub fn Plan.new(plant: Plant, paths: Paths, powered: [Size]) -> Plan {
  proved require is_laid_on(paths, plant)
  proved require powered.all_distinct(at => at) and every at in powered { at < plant.racks.size }
  claim is_fair(plant, paths, result.quotas, powered)
  claim result.quotas.size == plant.racks.size
    and every at in powered { result.quotas[at] is not none }
  claim result.fits(plant, paths, plant.components.map(component => component.rating))

  var network = cooling_network(plant, paths)
  var quotas = List<Quota?>.filled(plant.racks.size, none), done = 0

  // Racks of one zone that come one after another need only one search between them.
  while done < powered.size {
    invariant are_quotas_of(plant, quotas, powered[..done])
      and is_sent(plant, network.links, quotas)

    zone = plant.zones.of_rack[powered[done]]
    rest = powered[done..]
    run = rest[..rest.find_where(at => plant.zones.of_rack[at] != zone) else rest.size]
    spec links_before = network.links
    spec quotas_before = quotas
    sent = network.send(zone_node(plant, zone), run.sum(at => plant.racks[at].load.watts))
    fill_quotas(edit quotas, plant, run, zone_node(plant, zone), sent)

    proof same_links_same_network(plant, paths, links_before, network.links)
    prove is_sent(plant, network.links, quotas)
    prove are_quotas_of(plant, quotas, powered[..done + run.size])
    proof stays_fair(plant, paths, quotas_before, quotas, powered[..done])
    prove every place, at in run {
      watts_of(quotas, at) == plant.racks[at].load.watts
        or is_most_possible(plant, paths, quotas, powered[..done + place], at)
    } by {
      if watts_of(quotas, at) != plant.racks[at].load.watts {
        prove every rack in 0..quotas.size {
          rack == at or powered[..done + place].has(rack) or watts_of(quotas, rack) == 0
        }

        bottleneck_gives_most(
          plant,
          paths,
          network.links,
          network.is_reached,
          quotas,
          powered[..done + place],
          at,
        )
      }
    }

    done += run.size
  }

  unbooked = network.carried()
  proof sent_heat_gets_outside(plant, paths, network.links, quotas, unbooked)
  Plan { quotas, unbooked }
}

// Fills the quota of each rack of a `run` before the next.
fn fill_quotas(edit quotas: List<Quota?>, plant: Plant, run: [Size], node: Size, watts: Int) {
  proved require quotas.size == plant.racks.size and run.all_distinct(at => at)
  proved require every at in run { at < quotas.size and quotas[at] is none }
  proved require 0 <= watts <= run.sum(at => needs(plant, at))
  claim quotas.size == (old quotas).size
  claim every at, quota in quotas {
    if run.has(at) {
      quota is some(it) and it.node == node and it.watts <= needs(plant, at)
    } else {
      quota == (old quotas)[at]
    }
  }

  claim every other: Int {
    quotas_at(quotas, other) == quotas_at(old quotas, other) + if other == node { watts } else { 0 }
  }

  claim every place, at in run {
    watts_of(quotas, at) == needs(plant, at)
      or (watts < run.sum(each => needs(plant, each))
        and every later in place + 1..run.size { watts_of(quotas, run[later]) == 0 })
  }

  var left = watts
  for place, at in run {
    invariant left == max(watts - run[..place].sum(each => needs(plant, each)), 0)
    invariant every rack, quota in quotas {
      if run[..place].has(rack) {
        quota is some(it) and it.node == node and it.watts <= needs(plant, rack)
      } else {
        quota == (old quotas)[rack]
      }
    }

    invariant every other: Int {
      quotas_at(quotas, other)
        == quotas_at(old quotas, other) + if other == node { watts - left } else { 0 }
    }

    invariant every short in 0..place {
      watts_of(quotas, run[short]) == needs(plant, run[short])
        or (watts < run[..place].sum(each => needs(plant, each))
          and every later in short + 1..place { watts_of(quotas, run[later]) == 0 })
    }

    quota = min(left, plant.racks[at].load.watts)
    quotas[at] = Quota { node, watts: quota }
    left -= quota
  }
}

// A link for each step that heat can take, with nothing on it yet.
fn cooling_network(plant: Plant, paths: Paths) -> Network {
  proved require is_laid_on(paths, plant)
  claim is_network_of(plant, paths, result.links) and result.is_reached.size == node_count(plant)
  claim every link in result.links { link.carried == 0 }

  var network = Network.new(zone_node(plant, plant.zones.coolers.size))
  for zone, coolers in plant.zones.coolers {
    invariant every id in 0..plant.components.size { limit_from(network.links, inlet_of(id)) == 0 }
    invariant every done in 0..zone {
      links_to(network.links, paths, zone_of(plant, done), plant.zones.coolers[done])
    }

    link_to_coolers(edit network, plant, paths, zone_node(plant, zone), coolers)
  }

  for at, id in plant.coolers {
    invariant is_unused(plant, paths, network)
    invariant every zone, coolers in plant.zones.coolers {
      links_to(network.links, paths, zone_of(plant, zone), coolers)
    }

    invariant every other, component in plant.components {
      limit_from(network.links, inlet_of(other))
        <= if plant.coolers[..at].has(other) { component.rating } else { 0 }
    }

    invariant every done in plant.coolers[..at] { links_cooler(network.links, paths, done) }

    if not paths.is_live[id] { continue }
    rating = plant.components[id].rating
    network.add_link(inlet(id), outlet(id), rating)
    if paths.in_use[id].is_empty() { network.add_link(outlet(id), sink, rating) }
    link_to_coolers(edit network, plant, paths, outlet(id), paths.in_use[id])
  }

  network
}

fn link_to_coolers(edit network: Network, plant: Plant, paths: Paths, from: Size, coolers: [Size]) {
  proved require is_unused(plant, paths, network)
  proved require every id in coolers {
    if paths.is_live.get(id) == true { is_step(plant, paths, from, inlet_of(id)) }
  }

  claim every node: Int {
    node == from or limit_from(network.links, node) == limit_from(old network.links, node)
  }

  claim is_unused(plant, paths, network) and links_to(network.links, paths, from, coolers)
  claim every link in old network.links { network.links.has(link) }

  for id in coolers {
    if paths.is_live[id] {
      network.add_link(from, inlet(id), plant.components[id].rating)
    }
  }
}

// Whether each quota that's still to be booked has a way outside, which `spare` has room for.
pub spec fn Plan.fits(self, plant: Plant, paths: Paths, spare: [Watts]) -> Bool {
  opaque

  has_ways_out(plant, paths, @unbooked)
    and fits_in_spare(plant, @unbooked, spare)
    and starts_at_zones(plant, @quotas)
    and every zone in 0..plant.zones.coolers.size {
      quotas_at(@quotas, zone_of(plant, zone)) <= out_of(@unbooked, zone_of(plant, zone))
    }
}

// Promises a rack its quota, and returns how many watts that is.
pub fn Plan.book(edit self, plant: Plant, paths: Paths, edit ledger: Ledger, at: Size) -> Watts {
  proved require is_laid_on(paths, plant) and @fits(plant, paths, ledger.spare)
  proved require at < @quotas.size and @quotas[at] is not none
  claim never panics
  claim terminates
  claim @fits(plant, paths, ledger.spare)
  claim @quotas == (old @quotas).with_item_at(at, none) and result == watts_of(old @quotas, at)
  claim ledger.capacity == old ledger.capacity
  claim adds_routes(old ledger.promises, ledger.promises, paths, :rack(at), plant.racks[at].coolers)
  claim given_to(ledger.promises, :rack(at)) == given_to(old ledger.promises, :rack(at)) + result

  quota = @quotas[at].take() else panic("only a powered rack is cooled")
  coolers = plant.racks[at].coolers
  var missing = quota.watts
  while missing > 0 {
    invariant given_to(ledger.promises, :rack(at)) + missing
      == given_to(old ledger.promises, :rack(at)) + quota.watts
    invariant ledger.capacity == old ledger.capacity
    invariant adds_routes(old ledger.promises, ledger.promises, paths, :rack(at), coolers)
    invariant @quotas == (old @quotas).with_item_at(at, none)
    invariant has_ways_out(plant, paths, @unbooked)
      and fits_in_spare(plant, @unbooked, ledger.spare)
    invariant every zone in 0..plant.zones.coolers.size {
      node = zone_of(plant, zone)
      quotas_at(@quotas, node) + (if node == quota.node { missing } else { 0 })
        <= out_of(@unbooked, node)
    }

    decreases missing

    spec before = @unbooked
    spec spare = ledger.spare
    proof zone_is_linked(plant, paths, before, at)
    route = planned_route(@unbooked, proof_only(plant), paths, quota.node, coolers)
    watts = take_from_links(edit @unbooked, quota.node, route, missing)
    proof taking_keeps_ways_out(plant, paths, before, @unbooked, quota.node, route, watts)
    prove every id in route {
      watts <= spare[id] and is_taken(before, @unbooked, quota.node, route, watts)
    }

    booked = ledger.promise(:rack(at), watts, route)
    prove booked == watts
    missing -= booked
  }

  quota.watts
}

// Follows the heat that isn't booked yet, from `node` until it's outside.
fn planned_route(
  unbooked: Traffic,
  plant: ProofOnly<Plant>,
  paths: Paths,
  node: Size,
  coolers: [Size],
) -> Route {
  proved require is_laid_on(paths, plant) and has_ways_out(plant, paths, unbooked)
  proved require leads_to(unbooked, paths, node, coolers) and out_of(unbooked, node) > 0
  proved require every id in coolers { plant.coolers.has(id) }
  claim never panics
  claim terminates
  claim is_complete(paths, coolers, result) and is_planned(unbooked, node, result)

  var route = List<Size>(), from = node
  loop {
    invariant is_chain(paths, route) and (route.is_empty() or coolers.has(route[0]))
    invariant every i in 0..route.size {
      every j in 0..i { route[i] < route[j] }
    }

    invariant is_planned(unbooked, node, route) and every id in route { plant.coolers.has(id) }
    invariant from == if route.last() is some(last) { outlet_of(last) } else { node }
    invariant if route.last() is some(last) { into(unbooked, inlet_of(last)) > 0 }
    decreases route.last() else plant.components.size

    choices = if route.last() is some(last) { paths.in_use[last][..] } else { coolers }
    if choices.is_empty() and not route.is_empty() { return route }

    prove leads_to(unbooked, paths, from, choices) and out_of(unbooked, from) > 0
    prove every id in choices { id < plant.components.size and plant.coolers.has(id) }
    proof some_link_has_heat(unbooked, paths, from, choices)
    next = choices.first_where(id => paths.is_live[id] and unbooked[(from, inlet(id))] > 0)
      else panic("all the heat that's planned gets outside")
    proof link_is_part_of_inflow(unbooked, from, inlet(next))
    route.push(next)
    from = outlet(next)
  }
}

// Takes as much of `wanted` as every link of the route has unbooked, and returns how much that is.
fn take_from_links(edit unbooked: Traffic, node: Size, route: Route, wanted: Watts) -> Watts {
  proved require wanted > 0 and is_planned(unbooked, node, route)
  claim never panics
  claim 0 < result <= wanted and is_taken(old unbooked, unbooked, node, route, result)

  var watts = wanted
  for hop in 0..route.size {
    invariant 0 < watts <= wanted
      and every done in 0..hop { watts <= heat_at(unbooked, node, route, done) }

    watts = min(watts, unbooked[link_at(node, route, hop)])
  }

  for hop in 0..route.size {
    invariant is_taken(old unbooked, unbooked, node, route[..hop], watts)
    invariant every later in hop..route.size { watts <= heat_at(unbooked, node, route, later) }

    unbooked[link_at(node, route, hop)] -= watts
  }

  watts
}

fn link_at(node: Size, route: [Size], hop: Size) -> (Size, Size) {
  (if hop == 0 { node } else { outlet(route[hop - 1]) }, inlet(route[hop]))
}
