// Why power has the same paths in a section as in the whole plant, given the same conditions.
part of agreement

proof fn live_agrees(
  plant: Plant,
  section: Excerpt,
  own: Service,
  own_conditions: [Condition],
  whole: Service,
  conditions: [Condition],
  at: Size,
) {
  require is_excerpt_of(section, plant), are_same_conditions(section, own_conditions, conditions)
  require is_traced(section.plant, own_conditions, own.paths.is_live),
    is_traced(plant, conditions, whole.paths.is_live)
  require at < section.components.size
  decreases at
  claim own.paths.is_live[at] == whole.paths.is_live[section.components[at]]

  prove every place, input in section.plant.components[at].inputs {
    own.paths.is_live[input]
      == whole.paths.is_live[plant.components[section.components[at]].inputs[place]]
  } by {
    live_agrees(plant, section, own, own_conditions, whole, conditions, input)
  }
}

proof fn live_inputs_agree(
  components: [Size],
  own: [Size],
  ids: [Size],
  own_live: [Bool],
  live: [Bool],
) {
  require are_numbers_for(components, own, ids)
  require every at, id in components { own_live.get(at) == live.get(id) }
  decreases own.size
  claim are_numbers_for(
    components,
    own.filter(input => own_live.get(input) == true),
    ids.filter(input => live.get(input) == true),
  )

  if not own.is_empty() {
    live_inputs_agree(components, own[..own.size - 1], ids[..ids.size - 1], own_live, live)
  }
}

proof fn paths_agree(
  plant: Plant,
  section: Excerpt,
  own: Service,
  own_conditions: [Condition],
  whole: Service,
  conditions: [Condition],
) {
  require is_excerpt_of(section, plant), are_same_conditions(section, own_conditions, conditions)
  require is_faithful(own, section.plant, own_conditions), is_faithful(whole, plant, conditions)
  claim are_same_paths(section, own.paths, whole.paths)

  prove every at, id in section.components { own.paths.is_live[at] == whole.paths.is_live[id] } by {
    live_agrees(plant, section, own, own_conditions, whole, conditions, at)
  }

  prove every at, id in section.components {
    are_numbers_for(section.components, own.paths.in_use[at], whole.paths.in_use[id])
  } by {
    live_inputs_agree(
      section.components,
      section.plant.components[at].inputs,
      plant.components[id].inputs,
      own.paths.is_live,
      whole.paths.is_live,
    )
  }
}
