// Sends watts through a network of limited links, and moves what was sent earlier to make room.
//
// This finds a maximum flow by augmenting paths, one sender at a time. The library's
// `graph.Network.max_flow` takes only 32-bit limits, and can't keep what earlier senders have.
part proofs/flow

import ./site { Watts }

// The node that everything is sent to.
pub const sink: Size = 0

pub data Link { from: Size, to: Size, limit: Watts, carried: Watts = 0 }

// Each holds a link's number. Going against a link takes back some of what it carries, which then
// has to go on by another way.
type Step = along(Size) | against(Size)

type Node { leaving: List<Size> = [], entering: List<Size> = [] }

pub type Network {
  pub readonly links: List<Link>,
  pub readonly is_reached: List<Bool>,  // between searches, only if a node is cut off from the sink
  reached_by: List<Step?>,              // none where the search began
  nodes: List<Node>,
}
  claim @is_reached.size == @nodes.size == @reached_by.size and is_indexed(@nodes, @links)
  claim every link in @links { link.carried <= link.limit }
  claim is_bottleneck(@links, @is_reached)

// How much more leaves a node than enters it.
pub spec fn sent_by(links: [Link], node: Int) -> Int {
  links.sum(link => {
    (if link.from == node { link.carried } else { 0 })
      - (if link.to == node { link.carried } else { 0 })
  })
}

// Whether nothing more can get from the nodes `inside` to the sink, since each link that leaves
// them is full, and none brings in anything that could be sent elsewhere.
pub spec fn is_bottleneck(links: [Link], inside: [Bool]) -> Bool {
  sink < inside.size and not inside[sink] and every link in links {
    link.from < inside.size
      and link.to < inside.size
      and (if inside[link.from] and not inside[link.to] { link.carried >= link.limit })
      and (if inside[link.to] and not inside[link.from] { link.carried == 0 })
  }
}

// Whether the links differ only in what they carry.
pub spec fn has_same_links(before: [Link], after: [Link]) -> Bool {
  after.size == before.size and every id, link in after {
    link.from == before[id].from and link.to == before[id].to and link.limit == before[id].limit
  }
}

pub fn Network.new(node_count: Size) -> Network {
  require sink < node_count
  claim result.links.is_empty() and result.is_reached == List.filled(node_count, false)

  Network {
    links: [],
    is_reached: List.filled(node_count, false),
    reached_by: List.filled(node_count, none),
    nodes: List.filled(node_count, Node {}),
  }
}

// Add every link before sending anything, and each only once. A node's links are filled in the
// order that they're added.
pub fn Network.add_link(edit self, from: Size, to: Size, limit: Watts) {
  proved require not @is_reached.has(true)
  claim @links == old @links + [Link { from, to, limit }] and @is_reached == old @is_reached

  @nodes[from].leaving.push(@links.size)
  @nodes[to].entering.push(@links.size)
  @links.push(Link { from, to, limit })
}

// Sends as much of `wanted` as any arrangement allows, and returns how much that is. What was sent
// before may change its way, but all of it still arrives.
pub fn Network.send(edit self, from: Size, wanted: Int) -> Int {
  require from != sink, from < @is_reached.size, wanted >= 0
  claim has_same_links(old @links, @links) and @is_reached.size == (old @is_reached).size
  claim 0 <= result <= wanted

  // No earlier sender loses a watt, and none is lost on the way.
  claim every node in 1..@is_reached.size {
    sent_by(@links, node) == sent_by(old @links, node) + if node == from { result } else { 0 }
  }

  // A sender is turned away only from inside a bottleneck.
  claim result == wanted or @is_reached[from]

  var missing = wanted
  while missing > 0 {
    steps = @find_way(from) else break
    missing -= @carry_along(from, steps, missing)
  }

  wanted - missing
}

// The watts that go from each node to each other that it's linked to.
pub type Traffic = Map<(Size, Size), Watts>

pub spec fn out_of(traffic: Traffic, node: Int) -> Int {
  traffic.entry_list().sum(entry => if entry.key.0 == node { entry.value } else { 0 })
}

pub spec fn into(traffic: Traffic, node: Int) -> Int {
  traffic.entry_list().sum(entry => if entry.key.1 == node { entry.value } else { 0 })
}

pub spec fn has_link(links: [Link], from: Int, to: Int) -> Bool {
  any link in links { link.from == from and link.to == to }
}

pub spec fn is_traffic_on(traffic: Traffic, links: [Link]) -> Bool {
  (every link in links { traffic.has((link.from, link.to)) })
    and (every key, _ in traffic { has_link(links, key.0, key.1) })
    and every node: Int {
      out_of(traffic, node) == links.sum(link => if link.from == node { link.carried } else { 0 })
        and into(traffic, node) == links.sum(link => if link.to == node { link.carried } else { 0 })
    }
}

pub fn Network.carried(self) -> Traffic {
  claim is_traffic_on(result, @links)

  var traffic = Traffic()
  for at, link in @links {
    invariant is_traffic_on(traffic, @links[..at])

    traffic.get_or_insert((link.from, link.to), 0) += link.carried
  }

  traffic
}

// Finds the way to the sink that goes against the fewest links. Since it's always the fewest, the
// number of ways that `send` needs depends on the network's size, and not on the number of watts.
fn Network.find_way(edit self, from: Size) -> List<Step>? {
  require from != sink, from < @is_reached.size
  claim @links == old @links and @is_reached.size == (old @is_reached).size
  claim if result is some(steps) {
    is_way(@links, @is_reached, from, steps)
  } else {
    @is_reached[from]
  }

  var pending: List<(Size, Step?)> = [(from, none)], reached = List<Size>(), turned_back = 0
  while not @is_reached[sink] {
    invariant @is_reached.size == @nodes.size == @reached_by.size
      and 0 <= turned_back <= reached.size

    // This search marks only nodes that weren't cut off, so its marks can be taken back.
    invariant every node, had in old @is_reached {
      @is_reached[node] == (had or reached.has(node)) and not (had and reached.has(node))
    }

    // Each is reached from an earlier one, so the way back from the sink uses no link twice.
    invariant is_tree(@links, from, reached, @reached_by)
    invariant every entry in pending { can_reach(@links, from, reached, entry.0, entry.1) }
    invariant @is_reached[from] or pending.has((from, none))
    invariant every id, link in @links {
      if @is_reached[link.from] and not @is_reached[link.to] and link.carried < link.limit {
        pending.has((link.to, :along(id)))
      }
    }

    invariant every id, link in @links {
      if @is_reached[link.to] and not @is_reached[link.from] and link.carried > 0 {
        pending.has((link.from, :against(id))) or reached[turned_back..].has(link.to)
      }
    }

    if pending.pop() is some((node, step)) {
      if @is_reached[node] { continue }
      @is_reached[node] = true
      @reached_by[node] = step
      reached.push(node)
      add_steps_along(edit pending, @links, @nodes[node].leaving)
    } else {
      // A search that fails leaves its marks. No later way can leave those nodes either, so nothing
      // changes among them, and they needn't be searched again for each sender that's turned away.
      node = try reached.get(turned_back)
      turned_back += 1
      add_steps_against(edit pending, @links, @nodes[node].entering)
    }
  }

  for at, node in reached {
    invariant every other, had in old @is_reached {
      @is_reached[other] == (had or (reached.has(other) and not reached[..at].has(other)))
    }

    @is_reached[node] = false
  }

  @steps_back_from_sink(proof_only(from), proof_only(reached))
}

fn add_steps_along(edit pending: List<(Size, Step?)>, links: [Link], ids: [Size]) {
  claim every entry in old pending { pending.has(entry) }
  claim every id in ids {
    if links[id].carried < links[id].limit { pending.has((links[id].to, :along(id))) }
  }

  claim every entry in pending {
    (old pending).has(entry)
      or (entry.1 is some(:along(id))
        and ids.has(id)
        and id < links.size
        and entry.0 == links[id].to
        and links[id].carried < links[id].limit)
  }

  for id in reverse ids {
    if room_for(links, :along(id)) > 0 { pending.push((links[id].to, :along(id))) }
  }
}

fn add_steps_against(edit pending: List<(Size, Step?)>, links: [Link], ids: [Size]) {
  claim every entry in old pending { pending.has(entry) }
  claim every id in ids {
    if links[id].carried > 0 { pending.has((links[id].from, :against(id))) }
  }

  claim every entry in pending {
    (old pending).has(entry)
      or (entry.1 is some(:against(id))
        and ids.has(id)
        and id < links.size
        and entry.0 == links[id].from
        and links[id].carried > 0)
  }

  for id in ids {
    if room_for(links, :against(id)) > 0 { pending.push((links[id].from, :against(id))) }
  }
}

fn Network.steps_back_from_sink(
  self,
  from: ProofOnly<Size>,
  reached: ProofOnly<List<Size>>,
) -> List<Step> {
  proved require is_tree(@links, from, reached, @reached_by) and reached.has(sink)
  proved require every node in reached { not @is_reached[node] }
  claim is_way(@links, @is_reached, from, result)

  var steps = List<Step>(), node = sink
  spec var at = reached.find_where(each => each == sink) else 0
  while @reached_by[node] is some(step) {
    invariant 0 <= at < reached.size and reached[at] == node
    invariant is_way(@links, @is_reached, node, steps)
    invariant every taken in steps { not reached[..at + 1].has(head(@links, taken)) }

    steps.push(step)
    node = match step {
      :along(id) => @links[id].from
      :against(id) => @links[id].to
    }

    spec at = reached[..at].find_where(each => each == node) else 0
  }

  steps
}

// Sends as much of `wanted` as every step has room for, and returns how much that is.
fn Network.carry_along(edit self, from: Size, steps: [Step], wanted: Int) -> Int {
  proved require from != sink and wanted > 0 and is_way(@links, @is_reached, from, steps)
  claim has_same_links(old @links, @links) and @is_reached == old @is_reached
  claim 0 < result <= wanted
  claim every node in 1..@is_reached.size {
    sent_by(@links, node) == sent_by(old @links, node) + if node == from { result } else { 0 }
  }

  var watts = wanted
  for at, step in steps {
    invariant 0 < watts <= wanted and every done in steps[..at] { watts <= room(@links, done) }

    watts = min(watts, room_for(@links, step))
  }

  for at, step in steps {
    invariant has_same_links(old @links, @links) and is_bottleneck(@links, @is_reached)
    invariant every later in at..steps.size { watts <= room(@links, steps[later]) }
    invariant every node in 1..@is_reached.size {
      sent_by(@links, node)
        == sent_by(old @links, node)
          + if node == start(old @links, steps[..at]) { watts } else { 0 }
    }

    carry(edit @links, step, watts)
  }

  watts
}

fn room_for(links: [Link], step: Step) -> Watts {
  claim result == room(links, step)

  match step {
    :along(id) => links[id].limit - links[id].carried
    :against(id) => links[id].carried
  }
}

fn carry(edit links: List<Link>, step: Step, watts: Watts) {
  claim has_same_links(old links, links)
  claim every id, had in old links {
    links[id].carried
      == had.carried
        + if step == :along(id) { watts } else if step == :against(id) { -watts } else { 0 }
  }

  claim every node: Size {
    sent_by(links, node)
      == sent_by(old links, node)
        + (if node == tail(old links, step) { watts } else { 0 })
        - (if node == head(old links, step) { watts } else { 0 })
  }

  match step {
    :along(id) => links[id].carried += watts
    :against(id) => links[id].carried -= watts
  }
}
