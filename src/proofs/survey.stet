// Carries what's proved of a section over to the whole plant.
part of survey

proof fn stop_carries_over(survey: Survey, grades: [Grade], at: Size, stops: [Stop?]) {
  require at < survey.places.size

  spec place = survey.places[at]
  spec section = survey.sections[place.section]

  require ladder.is_climb(survey.studies[place.section], grades, stops)

  claim place.rack < stops.size
  claim survey.is_stop(grades, at, in_whole(section, stops[place.rack]))

  // No trial is missed. One whose failure is elsewhere is the trial in which nothing fails.
  prove every grade in grades {
    every trial: Trial {
      if asks_for(survey.plant, grade, trial) {
        asks_for(section.plant, grade, within(section, trial))
      }
    }
  }
}

proof fn reliance_carries_over(plant: Plant, section: Excerpt, rack: Size, shared: Size) {
  require is_connected(plant), is_excerpt_of(section, plant), rack < section.racks.size
  require relies_on(plant, plant.racks[section.racks[rack]], shared)
  claim section.components.find(shared) is some(own)
    and relies_on(section.plant, section.plant.racks[rack], own)

  prove every at, id in section.components {
    if is_behind(plant, id, shared) {
      section.components.find(shared) is some(own) and is_behind(section.plant, at, own)
    }
  } by {
    supply_carries_over(plant, section, at, shared)
  }

  prove every at, id in section.components {
    if cools_through(plant, id, shared) {
      section.components.find(shared) is some(own) and cools_through(section.plant, at, own)
    }
  } by {
    cooling_carries_over(plant, section, at, shared)
  }
}

proof fn supply_carries_over(plant: Plant, section: Excerpt, at: Size, shared: Size) {
  require is_connected(plant), is_excerpt_of(section, plant), at < section.components.size
  require is_behind(plant, section.components[at], shared)
  decreases at
  claim section.components.find(shared) is some(own) and is_behind(section.plant, at, own)

  id = section.components[at]
  component = section.plant.components[at]
  if id != shared {
    prove every input in component.inputs {
      section.components.find(shared) is some(own) and is_behind(section.plant, input, own)
    } by {
      supply_carries_over(plant, section, input, shared)
    }
  }
}

proof fn cooling_carries_over(plant: Plant, section: Excerpt, at: Size, shared: Size) {
  require is_connected(plant), is_excerpt_of(section, plant), at < section.components.size
  require cools_through(plant, section.components[at], shared)
  decreases at
  claim section.components.find(shared) is some(own) and cools_through(section.plant, at, own)

  id = section.components[at]
  component = section.plant.components[at]
  if id != shared
      and plant.components[id].role is :cooler(load)
      and component.role is :cooler(own_load) {
    if every cord in load.cords { is_behind(plant, cord, shared) } {
      prove every cord in own_load.cords {
        section.components.find(shared) is some(own) and is_behind(section.plant, cord, own)
      } by {
        supply_carries_over(plant, section, cord, shared)
      }
    } else {
      prove every input in component.inputs {
        section.components.find(shared) is some(own) and cools_through(section.plant, input, own)
      } by {
        cooling_carries_over(plant, section, input, shared)
      }
    }
  }
}
