// Splits a plant into sections that can't affect each other, such as the halls of a campus.
//
// A trial takes time for each component at each event. By itself a section has fewer of both, and
// needs no trial for a failure elsewhere.
//
// Sections may have grid feeds and switches in common, if those are rated for more than all of them
// could draw. Such a component holds no energy, needs no starting and is never full, so nothing
// that happens in one section shows in another. proofs/independence.stet and
// proofs/agreement.stet prove part of that.
import graph { Graph }
import ./plant { Component, Excerpt, Load, Plant, Positions, is_excerpt_of, positions_ascend }

// Whether a component only passes on the grid's power, or that of its inputs.
pub spec fn only_conducts(component: Component) -> Bool {
  component.role is :grid | :cable | :switch(_)
}

pub spec fn cord_ratings(plant: Plant, cords: [Size]) -> Int {
  cords.sum(cord => plant.components.get(cord)?.rating else 0)
}

pub spec fn most_for_rack(plant: Plant, load: Load) -> Int {
  min(load.watts, cord_ratings(plant, load.cords))
}

pub spec fn most_for_component(component: Component) -> Int {
  match component.role {
    :cooler(load) => load.watts
    :battery(_, charge_watts) => charge_watts
    :grid | :cable | :switch(_) | :generator(_, _) => 0
  }
}

// The most that a plant's racks, coolers and chargers could draw at once.
pub spec fn peak_of(plant: Plant) -> Int {
  opaque

  plant.racks.sum(rack => most_for_rack(plant, rack.load))
    + plant.components.sum(component => most_for_component(component))
}

pub spec fn count_with(sections: [Excerpt], id: Size) -> Int {
  sections.count(section => section.components.has(id))
}

pub spec fn peak_through(sections: [Excerpt], id: Size) -> Int {
  sections.sum(section => if section.components.has(id) { peak_of(section.plant) } else { 0 })
}

// Whether each generator, battery and cooler is in just one section, and anything that's in several
// is rated for more than they could draw between them.
pub spec fn are_sections_of(sections: [Excerpt], plant: Plant) -> Bool {
  opaque

  (every section in sections { is_excerpt_of(section, plant) })
    and every id, component in plant.components {
      if only_conducts(component) {
        count_with(sections, id) <= 1 or peak_through(sections, id) < component.rating
      } else {
        count_with(sections, id) == 1
      }
    }
}

pub fn split(plant: Plant) -> List<Excerpt> {
  claim are_sections_of(result, plant)

  // At first no feed is taken to be too small. One that proves to be joins its sections together.
  connections = connections_in(plant)
  var is_tight = List.filled(plant.components.size, false)
  loop {
    groups = groups_in(connections, may_be_common(plant, is_tight))
    sections = groups.map(members => section_for(plant, connections, members))
    tight = tight_components(plant, sections)
    if tight.is_empty() { return sections }
    for id in tight {
      if is_tight[id] {
        panic("all that draws from a tight component is in one section")
      }

      is_tight[id] = true
    }
  }
}

// Leads from each component, and then from each rack, to all that it gets power or cooling from.
fn connections_in(plant: Plant) -> Graph {
  var connections = Graph.new()
  for component in plant.components {
    for id in component.inputs { connections.add(id) }
    if component.role is :cooler(load) {
      for id in load.cords { connections.add(id) }
    }

    connections.end_node()
  }

  for rack in plant.racks {
    for id in rack.load.cords + rack.coolers { connections.add(id) }
    connections.end_node()
  }

  connections
}

// Says for each component whether it, and all that's behind it, only conducts and isn't tight.
fn may_be_common(plant: Plant, is_tight: [Bool]) -> List<Bool> {
  var is_common = List<Bool>()
  for id, component in plant.components {
    is_common.push(
      conducts(component) and not is_tight[id] and component.inputs.all(input => is_common[input])
    )
  }

  is_common
}

fn conducts(component: Component) -> Bool { component.role is :grid | :cable | :switch(_) }

// Groups what's connected without the common components.
fn groups_in(connections: Graph, is_common: [Bool]) -> List<List<Int>> {
  apart = connections.filter_edges((_, edge) => not is_common[edge.target])
  var groups = List<List<Int>>()
  for members in apart.connected_components().to_lists() {
    if is_common.get(members[0]) == true { continue }

    // Each section costs a pass over the plant and the schedule, so tiny ones are put together.
    if groups.last() is some(last) and (last.size + members.size) * 64 < connections.node_count {
      groups[groups.size - 1].extend(members)
    } else {
      groups.push(members)
    }
  }

  groups
}

// The members of a group, and the common components that they use.
fn section_for(plant: Plant, connections: Graph, members: [Int]) -> Excerpt {
  claim is_excerpt_of(result, plant)

  // allow(slow-guard): it's one more pass over the section
  nodes = connections.reachable(members).map(node => Size(node)).sorted()
  count = plant.components.size
  first_rack = nodes.partition_point(node => node < count)

  // allow(slow-guard): so is this
  plant.excerpt(nodes[..first_rack], nodes[first_rack..].map(node => node - count))
}

// The components that are in several of the sections, and that those might fill.
fn tight_components(plant: Plant, sections: [Excerpt]) -> List<Size> {
  proved require every section in sections { is_excerpt_of(section, plant) }
  claim if result.is_empty() { are_sections_of(sections, plant) }

  var uses = List.filled(plant.components.size, Use {})
  for at, section in sections {
    invariant uses.size == plant.components.size and every id, it in uses {
      it.count == count_with(sections[..at], id) and it.peak == peak_through(sections[..at], id)
    }

    add_use(edit uses, section.components, peak(section.plant))
  }

  var tight = List<Size>()
  for id, component in plant.components {
    if not conducts(component) and uses[id].count != 1 { panic("only what conducts is common") }
    if uses[id].count > 1 and uses[id].peak >= component.rating { tight.push(id) }
  }

  tight
}

// How many sections have a component, and the most that they could draw.
data Use { count: Int = 0, peak: Int = 0 }

fn add_use(edit uses: List<Use>, ids: Positions, watts: Int) {
  claim uses.size == (old uses).size
  claim every id, had in old uses {
    uses[id].count == had.count + (if ids.has(id) { 1 } else { 0 })
      and uses[id].peak == had.peak + if ids.has(id) { watts } else { 0 }
  }

  proof positions_ascend(ids)
  for id in ids {
    uses[id].count += 1
    uses[id].peak += watts
  }
}

fn peak(plant: Plant) -> Int {
  claim result == peak_of(plant)

  // A rack that's too large for its cords draws nothing, however many watts an order asks for.
  for_racks = plant.racks.sum(rack => {
    min(rack.load.watts, rack.load.cords.sum(cord => plant.components[cord].rating))
  })

  for_racks + plant.components.sum(component => match component.role {
    :cooler(load) => load.watts
    :battery(_, charge_watts) => charge_watts
    :grid | :cable | :switch(_) | :generator(_, _) => 0
  })
}
