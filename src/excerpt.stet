// Copies some of a plant's components and racks into a smaller plant, which numbers them afresh.
part of plant

// Positions in a list, which keep its order.
pub type Positions = List<Size> where every i in 1..it.size { it[i - 1] < it[i] }

pub type Excerpt {
  pub readonly plant: Plant,
  pub readonly components: Positions,  // these two are the numbers in the whole plant
  pub readonly racks: Positions,
}

// Whether `own` are the excerpt's numbers for `ids`, if it has these `components`.
pub spec fn are_numbers_for(components: [Size], own: [Size], ids: [Size]) -> Bool {
  own.size == ids.size and every at, id in own { components.get(id) == ids[at] }
}

pub spec fn is_same_load(components: [Size], own: Load, load: Load) -> Bool {
  own.watts == load.watts and are_numbers_for(components, own.cords, load.cords)
}

pub spec fn is_same_component(components: [Size], own: Component, it: Component) -> Bool {
  own.name == it.name
    and own.kind == it.kind
    and own.rating == it.rating
    and are_numbers_for(components, own.inputs, it.inputs)
    and if it.role is :cooler(load) {
      own.role is :cooler(own_load) and is_same_load(components, own_load, load)
    } else {
      own.role == it.role
    }
}

pub spec fn is_same_rack(components: [Size], own: Rack, it: Rack) -> Bool {
  own.name == it.name
    and is_same_load(components, own.load, it.load)
    and are_numbers_for(components, own.coolers, it.coolers)
}

// Whether each of its components and racks has all the figures and connections that it has in the
// whole plant. So the excerpt also has all that they depend on.
pub spec fn is_excerpt_of(excerpt: Excerpt, whole: Plant) -> Bool {
  opaque

  excerpt.plant.components.size == excerpt.components.size
    and excerpt.plant.racks.size == excerpt.racks.size
    and (every own, id in excerpt.components {
      id < whole.components.size
        and is_same_component(
          excerpt.components,
          excerpt.plant.components[own],
          whole.components[id],
        )
    })
    and every own, at in excerpt.racks {
      at < whole.racks.size
        and is_same_rack(excerpt.components, excerpt.plant.racks[own], whole.racks[at])
    }
}

// `ids` has to have all that those components and racks are connected to.
pub fn Plant.excerpt(self, take ids: Positions, take positions: Positions) -> Excerpt {
  claim result.components == old ids and result.racks == old positions
  claim is_excerpt_of(result, self)

  proof positions_ascend(ids)
  numbers = Numbers.new(ids)
  var components = List<Component>(), racks = List<Rack>()
  for id in ids { components.push(numbers.component(@components[id])) }

  for at in positions { racks.push(numbers.rack(@racks[at])) }

  coolers = numbers.among(@coolers)
  proof copies_are_cooled(self, ids, positions, components, racks, coolers)
  banks = find_banks(components, racks, numbers.among(@banks.flatten()))
  plant = Plant { components, racks, coolers, banks, zones: Zones.new(racks) }
  Excerpt { plant, components: ids, racks: positions }
}

// Turns the whole plant's numbers into an excerpt's.
type Numbers { own: Map<Size, Size>, ids: ProofOnly<List<Size>> }
  claim every id, number in @own { @ids.get(number) == id }
  claim every id in @ids { @own.has(id) }

fn Numbers.new(ids: [Size]) -> Numbers {
  claim result.ids == ids

  var own = Map<Size, Size>()
  for number, id in ids { own[id] = number }
  Numbers { own, ids: proof_only(ids) }
}

fn Numbers.all(self, ids: [Size]) -> List<Size> {
  claim are_numbers_for(@ids, result, ids)

  ids.map(id => @own.get(id) else panic("an excerpt has all that it's connected to"))
}

// Those of the components that the excerpt has, in the same order.
fn Numbers.among(self, ids: [Size]) -> List<Size> {
  claim every number in result { number < @ids.size and ids.has(@ids[number]) }
  claim every id in ids {
    if @ids.has(id) {
      any number in result { @ids[number] == id }
    }
  }

  claim if ids.all_distinct(id => id) { result.all_distinct(number => number) }

  var numbers = List<Size>()
  for id in ids {
    if @own.get(id) is some(number) { numbers.push(number) }
  }

  numbers
}

fn Numbers.load(self, load: Load) -> Load { Load { ..load, cords: @all(load.cords) } }

fn Numbers.component(self, component: Component) -> Component {
  claim is_same_component(@ids, result, component)

  role = if component.role is :cooler(load) { Role.cooler(@load(load)) } else { component.role }
  Component { ..component, role, inputs: @all(component.inputs) }
}

fn Numbers.rack(self, rack: Rack) -> Rack {
  claim is_same_rack(@ids, result, rack)

  Rack { ..rack, load: @load(rack.load), coolers: @all(rack.coolers) }
}

pub proof fn positions_ascend(positions: Positions) {
  claim every at, later in positions {
    every earlier in 0..at { positions[earlier] < later }
  }
}

proof fn copies_are_cooled(
  whole: Plant,
  ids: [Size],
  positions: [Size],
  components: [Component],
  racks: [Rack],
  coolers: [Size],
) {
  require components.size == ids.size, racks.size == positions.size, ids.all_distinct(id => id)
  require every own, id in ids {
    id < whole.components.size and is_same_component(ids, components[own], whole.components[id])
  }

  require every own, at in positions {
    at < whole.racks.size and is_same_rack(ids, racks[own], whole.racks[at])
  }

  require coolers.all_distinct(id => id)
  require every own: Size {
    coolers.has(own) == (own < ids.size and whole.coolers.has(ids[own]))
  }

  claim is_cooled_by_coolers(components, racks, coolers)
  claim every id in coolers { components.get(id)?.role is some(:cooler(_)) }
}
