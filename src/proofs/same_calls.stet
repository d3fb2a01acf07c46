// Why a generator is needed in its section just when it's needed in the whole plant.
part of agreement

// What's out during a span, in one plant's numbers.
spec data Outage { dark: List<Size>, failed: Size?, is_dry: List<Bool> }

spec fn normal_day(plant: Plant) -> Outage {
  Outage {
    dark: [],
    failed: none,
    is_dry: plant.components.map(it => it.role is :generator(_, fuel) and fuel == 0),
  }
}

spec fn is_same_outage(section: Excerpt, own: Outage, whole: Outage) -> Bool {
  every at, id in section.components {
    own.dark.has(at) == whole.dark.has(id)
      and (own.failed == at) == (whole.failed == id)
      and own.is_dry.get(at) == whole.is_dry.get(id)
  }
}

spec fn is_needed_during(plant: Plant, outage: Outage, id: Size) -> Bool {
  is_needed(plant, outage.dark, outage.failed, outage.is_dry, id)
}

proof fn sources_agree(plant: Plant, section: Excerpt, own: Outage, whole: Outage, at: Size) {
  require is_excerpt_of(section, plant), is_same_outage(section, own, whole)
  require at < section.components.size
  decreases at

  spec id = section.components[at]
  claim has_grid_power(section.plant, [], none, at) == has_grid_power(plant, [], none, id)
  claim has_grid_power(section.plant, own.dark, own.failed, at)
    == has_grid_power(plant, whole.dark, whole.failed, id)
  claim has_generator(section.plant, own.dark, own.failed, own.is_dry, at)
    == has_generator(plant, whole.dark, whole.failed, whole.is_dry, id)

  prove every place, input in section.plant.components[at].inputs {
    same = plant.components[id].inputs[place]
    has_grid_power(section.plant, [], none, input) == has_grid_power(plant, [], none, same)
      and has_grid_power(section.plant, own.dark, own.failed, input)
        == has_grid_power(plant, whole.dark, whole.failed, same)
      and has_generator(section.plant, own.dark, own.failed, own.is_dry, input)
        == has_generator(plant, whole.dark, whole.failed, whole.is_dry, same)
  } by {
    sources_agree(plant, section, own, whole, input)
  }
}

proof fn calls_agree(
  plant: Plant,
  section: Excerpt,
  own: Outage,
  whole: Outage,
  user: Size,
  at: Size,
) {
  require is_excerpt_of(section, plant), is_same_outage(section, own, whole)
  require user < section.components.size, at < section.components.size
  claim calls_on(section.plant, own.dark, own.failed, own.is_dry, user, at) == calls_on(
    plant,
    whole.dark,
    whole.failed,
    whole.is_dry,
    section.components[user],
    section.components[at],
  )

  positions_ascend(section.components)
  component = section.plant.components[user]
  original = plant.components[section.components[user]]
  prove every place, input in component.inputs {
    same = original.inputs[place]
    has_grid_power(section.plant, [], none, input) == has_grid_power(plant, [], none, same)
      and has_grid_power(section.plant, own.dark, own.failed, input)
        == has_grid_power(plant, whole.dark, whole.failed, same)
      and has_generator(section.plant, own.dark, own.failed, own.is_dry, input)
        == has_generator(plant, whole.dark, whole.failed, whole.is_dry, same)
  } by {
    sources_agree(plant, section, own, whole, input)
  }

  prove every place, _ in component.inputs {
    turns_to(section.plant, own.dark, own.failed, own.is_dry, component, place)
      == turns_to(plant, whole.dark, whole.failed, whole.is_dry, original, place)
  }
}

proof fn need_reaches_whole(plant: Plant, section: Excerpt, own: Outage, whole: Outage, at: Size) {
  require is_excerpt_of(section, plant), is_same_outage(section, own, whole)
  require at < section.components.size, is_needed_during(section.plant, own, at)
  decreases section.components.size - at
  claim is_needed_during(plant, whole, section.components[at])

  prove every user in at + 1..section.components.size {
    if is_needed_during(section.plant, own, user)
        and calls_on(section.plant, own.dark, own.failed, own.is_dry, user, at) {
      is_needed_during(plant, whole, section.components[at])
    }
  } by {
    need_reaches_whole(plant, section, own, whole, user)
    calls_agree(plant, section, own, whole, user, at)
  }
}

// Whether no other section has the component.
spec fn is_only_in(survey: Survey, part: Size, id: Size) -> Bool {
  every other, section in survey.sections { other == part or not section.components.has(id) }
}

// Whether some section has the cord, and a load there that draws from it.
proof fn cord_is_in_a_section(survey: Survey, failed: Size?, id: Size) {
  require is_cord(survey.plant, failed, id)
  claim any section in survey.sections {
    section.components.find(id) is some(at)
      and is_cord(section.plant, within(section, Trial { failed, blackouts: false }).failed, at)
  }

  if survey.plant.racks.find_where(rack => rack.load.cords.has(id)) is some(rack) {
    place = survey.places[rack]
    section = survey.sections[place.section]
    positions_ascend(section.components)
    prove is_excerpt_of(section, survey.plant)
    prove section.components.find(id) is some(at)
      and section.plant.racks[place.rack].load.cords.has(at)
  }

  prove every cooler, component in survey.plant.components {
    if failed != cooler and component.role is :cooler(load) and load.cords.has(id) {
      any section in survey.sections {
        section.components.find(id) is some(at)
          and is_cord(section.plant, within(section, Trial { failed, blackouts: false }).failed, at)
      }
    }
  } by {
    prove count_with(survey.sections, cooler) == 1
    if survey.sections.first_where(it => it.components.has(cooler)) is some(section)
        and section.components.find(cooler) is some(own) {
      positions_ascend(section.components)
      prove is_excerpt_of(section, survey.plant)
      prove section.components.find(id) is some(at)
        and section.plant.components[own].role is :cooler(own_load)
        and own_load.cords.has(at)
    }
  }
}

proof fn needed_is_in_a_section(survey: Survey, whole: Outage, id: Size) {
  require is_needed_during(survey.plant, whole, id)
  decreases max(survey.plant.components.size - id, 0)
  claim any section in survey.sections { section.components.has(id) }

  if is_cord(survey.plant, whole.failed, id) { cord_is_in_a_section(survey, whole.failed, id) }
  prove every user in id + 1..survey.plant.components.size {
    if is_needed_during(survey.plant, whole, user)
        and survey.plant.components[user].inputs.has(id) {
      any section in survey.sections { section.components.has(id) }
    }
  } by {
    needed_is_in_a_section(survey, whole, user)
  }
}

// No load of another section calls on what only this one has.
proof fn need_reaches_section(survey: Survey, part: Size, own: Outage, whole: Outage, at: Size) {
  require part < survey.sections.size

  spec section = survey.sections[part]

  require is_same_outage(section, own, whole), at < section.components.size
  require is_only_in(survey, part, section.components[at])
  require is_needed_during(survey.plant, whole, section.components[at])
  decreases section.components.size - at

  claim is_needed_during(section.plant, own, at)

  id = section.components[at]
  if is_cord(survey.plant, whole.failed, id) { cord_is_in_a_section(survey, whole.failed, id) }

  prove every user in id + 1..survey.plant.components.size {
    if is_needed_during(survey.plant, whole, user)
        and calls_on(survey.plant, whole.dark, whole.failed, whole.is_dry, user, id) {
      is_needed_during(section.plant, own, at)
    }
  } by {
    needed_is_in_a_section(survey, whole, user)
    prove is_only_in(survey, part, user) and section.components.has(user)
    if section.components.find(user) is some(own_user) {
      need_reaches_section(survey, part, own, whole, own_user)
      calls_agree(survey.plant, section, own, whole, own_user, at)
    }
  }
}

proof fn needs_agree(survey: Survey, part: Size, own: Outage, whole: Outage, at: Size) {
  require part < survey.sections.size

  spec section = survey.sections[part]

  require is_same_outage(section, own, whole)
  require section.plant.components.get(at)?.role is some(:generator(_, _))

  claim at < section.components.size
    and is_needed_during(section.plant, own, at)
      == is_needed_during(survey.plant, whole, section.components[at])

  // A generator is in just one section, so only that section's loads can call on it.
  id = section.components[at]
  prove is_only_in(survey, part, id)
  if is_needed_during(section.plant, own, at) {
    need_reaches_whole(survey.plant, section, own, whole, at)
  }

  if is_needed_during(survey.plant, whole, id) {
    need_reaches_section(survey, part, own, whole, at)
  }
}
