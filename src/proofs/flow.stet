// The terms that the search for a way is proved in.
part of flow

// Whether each node lists just the links that leave it and enter it.
spec fn is_indexed(nodes: [Node], links: [Link]) -> Bool {
  (every id, link in links {
    link.from < nodes.size
      and nodes[link.from].leaving.has(id)
      and link.to < nodes.size
      and nodes[link.to].entering.has(id)
  })
    and every at, node in nodes {
      (every id in node.leaving { id < links.size and links[id].from == at })
        and every id in node.entering { id < links.size and links[id].to == at }
    }
}

spec fn link_of(step: Step) -> Size {
  match step {
    :along(id) | :against(id) => id
  }
}

// The node that a step leaves.
spec fn tail(links: [Link], step: Step) -> Size {
  link = links.get(link_of(step)) else return sink
  if step is :along(_) { link.from } else { link.to }
}

// The node that a step arrives at.
spec fn head(links: [Link], step: Step) -> Size {
  link = links.get(link_of(step)) else return sink
  if step is :along(_) { link.to } else { link.from }
}

spec fn room(links: [Link], step: Step) -> Int {
  link = links.get(link_of(step)) else return 0
  if step is :along(_) { link.limit - link.carried } else { link.carried }
}

// Where some steps begin, if they're listed from the sink back.
spec fn start(links: [Link], steps: [Step]) -> Size {
  if steps.is_empty() { sink } else { tail(links, steps[steps.size - 1]) }
}

// Whether the steps lead from `from` to the sink, with room, and use no link twice and no node
// that's cut off.
spec fn is_way(links: [Link], is_cut_off: [Bool], from: Size, steps: [Step]) -> Bool {
  start(links, steps) == from and every at, step in steps {
    room(links, step) > 0
      and head(links, step) == (if at == 0 { sink } else { tail(links, steps[at - 1]) })
      and is_cut_off.get(head(links, step)) == false
      and is_cut_off.get(tail(links, step)) == false
      and every earlier in 0..at { link_of(steps[earlier]) != link_of(step) }
  }
}

// Whether `node` is where the search began, or one step on from a node that it has reached.
spec fn can_reach(links: [Link], from: Size, reached: [Size], node: Size, by_step: Step?) -> Bool {
  step = by_step else return node == from
  room(links, step) > 0 and head(links, step) == node and reached.has(tail(links, step))
}

// Whether each node was reached once, and from an earlier one.
spec fn is_tree(links: [Link], from: Size, reached: [Size], reached_by: [Step?]) -> Bool {
  every at, node in reached {
    node < reached_by.size
      and not reached[..at].has(node)
      and can_reach(links, from, reached[..at], node, reached_by[node])
  }
}
