// Sends watts through a network of limited links, and moves what was sent earlier to make room.
//
// This finds a maximum flow by augmenting paths, one sender at a time. The library's
// `graph.Network.max_flow` takes only 32-bit limits, and can't keep what earlier senders have.
import ./site { Watts }

// The node that everything is sent to.
pub const sink: Size = 0

type Link { from: Size, to: Size, limit: Watts, carried: Watts = 0 }

// Each holds a link's number. Going against a link takes back some of what it carries, which then
// has to go on by another way.
type Step = along(Size) | against(Size)

type Node {
  leaving: List<Size> = [],
  entering: List<Size> = [],
  is_reached: Bool = false,  // between searches, only if the node is cut off from the sink
  reached_by: Step? = none,  // none where the search began
}

pub type Network { nodes: List<Node>, links: List<Link> }

pub fn Network.new(node_count: Size) -> Network {
  Network { nodes: List.filled(node_count, Node {}), links: [] }
}

// Add every link before sending anything, and each only once. A node's links are filled in the
// order that they're added.
pub fn Network.add_link(edit self, from: Size, to: Size, limit: Watts) {
  @nodes[from].leaving.push(@links.size)
  @nodes[to].entering.push(@links.size)
  @links.push(Link { from, to, limit })
}

// Sends as much of `wanted` as any arrangement allows, and returns how much that is. What was sent
// before may change its way, but all of it still arrives.
pub fn Network.send(edit self, from: Size, wanted: Int) -> Int {
  var missing = wanted
  while missing > 0 and @find_way(from) is some(steps) {
    var watts = missing
    for step in steps { watts = min(watts, @room_for(step)) }
    for step in steps { @carry(step, watts) }
    missing -= watts
  }

  wanted - missing
}

// The watts that go from each node to each other that it's linked to.
pub fn Network.carried(self) -> Map<(Size, Size), Watts> {
  Map.of(@links, link => ((link.from, link.to), link.carried))
}

// Finds the way to the sink that goes against the fewest links. Since it's always the fewest, the
// number of ways that `send` needs depends on the network's size, and not on the number of watts.
fn Network.find_way(edit self, from: Size) -> List<Step>? {
  var pending: List<(Size, Step?)> = [(from, none)], reached = List<Size>(), turned_back = 0
  while not @nodes[sink].is_reached {
    if pending.pop() is some((node, step)) {
      if @nodes[node].is_reached { continue }
      @nodes[node].is_reached = true
      @nodes[node].reached_by = step
      reached.push(node)
      for id in reverse @nodes[node].leaving {
        if @room_for(:along(id)) > 0 { pending.push((@links[id].to, :along(id))) }
      }
    } else {
      // A search that fails leaves its marks. No later way can leave those nodes either, so nothing
      // changes among them, and they needn't be searched again for each sender that's turned away.
      node = try reached.get(turned_back)
      turned_back += 1
      for id in @nodes[node].entering {
        if @room_for(:against(id)) > 0 { pending.push((@links[id].from, :against(id))) }
      }
    }
  }

  for node in reached { @nodes[node].is_reached = false }
  @steps_back_from_sink()
}

fn Network.steps_back_from_sink(self) -> List<Step> {
  var steps = List<Step>(), node = sink
  while @nodes[node].reached_by is some(step) {
    steps.push(step)
    node = match step {
      :along(id) => @links[id].from
      :against(id) => @links[id].to
    }
  }

  steps
}

fn Network.room_for(self, step: Step) -> Watts {
  match step {
    :along(id) => @links[id].limit - @links[id].carried
    :against(id) => @links[id].carried
  }
}

fn Network.carry(edit self, step: Step, watts: Watts) {
  match step {
    :along(id) => @links[id].carried += watts
    :against(id) => @links[id].carried -= watts
  }
}
