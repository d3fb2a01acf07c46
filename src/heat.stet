// Shares out the racks' heat among the working coolers.
//
// A later rack may move an earlier one's heat, so all of it is planned before any is promised.
import ./flow { Network, sink }
import ./ledger { Ledger, Route, given_to }
import ./plant { Plant }
import ./routing { Paths, adds_routes, is_chain, is_complete }
import ./site { Watts }

// The watts that a rack gets, and the node of the network where they start.
data Share { node: Size, watts: Watts }

pub type Plan {
  shares: List<Share?>,                // none for a rack that has no power
  unbooked: Map<(Size, Size), Watts>,  // the heat on each link that isn't in the ledger yet
}

// A cooler is two nodes, and the link between them is limited to its rating. The zones come last.
fn inlet(cooler: Size) -> Size { 2 * cooler + 1 }
fn outlet(cooler: Size) -> Size { 2 * cooler + 2 }
fn zone_node(plant: Plant, zone: Size) -> Size { inlet(plant.components.size) + zone }

// Gives each of the `powered` racks in turn as much cooling as it can have, while those before it
// keep as many watts as they had.
pub fn Plan.new(plant: Plant, paths: Paths, powered: [Size]) -> Plan {
  var network = Network.new(zone_node(plant, plant.zones.coolers.size))
  for zone, coolers in plant.zones.coolers {
    link_to_coolers(edit network, plant, paths, zone_node(plant, zone), coolers)
  }

  for id in plant.coolers {
    if not paths.is_live[id] { continue }
    rating = plant.components[id].rating
    network.add_link(inlet(id), outlet(id), rating)
    if paths.in_use[id].is_empty() { network.add_link(outlet(id), sink, rating) }
    link_to_coolers(edit network, plant, paths, outlet(id), paths.in_use[id])
  }

  // Racks of one zone that come one after another need only one search between them.
  var shares = List<Share?>.filled(plant.racks.size, none)
  for run in powered.chunks_by(at => plant.zones.of_rack[at]) {
    node = zone_node(plant, plant.zones.of_rack[run[0]])
    var left = network.send(node, run.sum(at => plant.racks[at].load.watts))
    for at in run {
      watts = min(left, plant.racks[at].load.watts)
      shares[at] = Share { node, watts }
      left -= watts
    }
  }

  Plan { shares, unbooked: network.carried() }
}

fn link_to_coolers(edit network: Network, plant: Plant, paths: Paths, from: Size, coolers: [Size]) {
  proved require not network.is_reached.has(true)

  for id in coolers {
    if paths.is_live[id] {
      network.add_link(from, inlet(id), plant.components[id].rating)
    }
  }
}

// Promises a rack its share, from its `coolers`, and returns how many watts that is.
pub fn Plan.book(edit self, paths: Paths, edit ledger: Ledger, at: Size, coolers: [Size]) -> Watts {
  claim ledger.capacity == old ledger.capacity
  claim adds_routes(old ledger.promises, ledger.promises, paths, :rack(at), coolers)
  claim given_to(ledger.promises, :rack(at)) == given_to(old ledger.promises, :rack(at)) + result

  share = @shares[at] else panic("only a powered rack is cooled")
  var missing = share.watts
  while missing > 0 {
    invariant given_to(ledger.promises, :rack(at)) + missing
      == given_to(old ledger.promises, :rack(at)) + share.watts

    route = @planned_route(paths, share.node, coolers)
    watts = @take_from_links(share.node, route, missing)
    missing -= ledger.promise(:rack(at), watts, route)
  }

  share.watts
}

// Follows the heat that isn't booked yet, from `node` until it's outside.
fn Plan.planned_route(self, paths: Paths, node: Size, coolers: [Size]) -> Route {
  claim is_complete(paths, coolers, result)

  var route = List<Size>(), from = node
  loop {
    invariant is_chain(paths, route) and (route.is_empty() or coolers.has(route[0]))

    choices = if route.last() is some(last) { paths.in_use[last][..] } else { coolers }
    if choices.is_empty() and not route.is_empty() { return route }

    next = choices.first_where(id => paths.is_live[id] and @unbooked[(from, inlet(id))] > 0)
      else panic("all the heat that's planned gets outside")
    route.push(next)
    from = outlet(next)
  }
}

// Takes as much of `wanted` as every link of the route has unbooked, and returns how much that is.
fn Plan.take_from_links(edit self, node: Size, route: Route, wanted: Watts) -> Watts {
  claim result <= wanted

  links = List.filled_by(route.size, hop => {
    (if hop == 0 { node } else { outlet(route[hop - 1]) }, inlet(route[hop]))
  })

  var watts = wanted
  for link in links { watts = min(watts, @unbooked[link]) }
  for link in links { @unbooked[link] -= watts }
  watts
}
