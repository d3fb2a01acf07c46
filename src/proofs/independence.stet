// Rule 1 for a site that's graded in sections, worded as the harm that mustn't happen: sections
// that each seem fine overloading what they have in common. None of this runs.
import ../allocation { Service, is_rated, is_wired, is_within_loads }
import ../ledger { Promise, carried_by, given_to }
import ../plant { Excerpt, Plant, is_excerpt_of }
import ../recharging { is_recharge_possible }
import ../schedule { Period }
import ../sections {
  are_sections_of, cord_ratings, count_with, most_for_component, most_for_rack, peak_of,
  peak_through,
}
import ./history { Span, is_span }

// Whether the span could be from any trial of this plant.
pub spec fn is_moment_of(plant: Plant, span: Span) -> Bool {
  any order: List<Size>, periods: List<Period>, failed: Size? {
    is_span(plant, order, periods, failed, span)
  }
}

// The watts that go through one of the whole plant's components, for a section's loads and
// recharging.
pub spec fn carried_for(section: Excerpt, span: Span, id: Size) -> Int {
  own = section.components.find(id) else return 0
  carried_by(span.allocation.power.ledger.promises, own) + carried_by(span.charging, own)
}

pub spec fn carried_for_all(sections: [Excerpt], spans: [Span], id: Size) -> Int {
  section = sections.last() else return 0
  span = spans.last() else return 0
  carried_for_all(sections[..sections.size - 1], spans[..spans.size - 1], id)
    + carried_for(section, span, id)
}

// Whatever is happening in each section, no component carries more than its rating for all of them
// together. One that's in several is never even full, so it turns no load away.
pub proof fn sections_overload_nothing(plant: Plant, sections: [Excerpt], spans: [Span], id: Size) {
  require are_sections_of(sections, plant), id < plant.components.size, spans.size == sections.size
  require every at, span in spans { is_moment_of(sections[at].plant, span) }
  claim carried_for_all(sections, spans, id) <= plant.components[id].rating
  claim if count_with(sections, id) > 1 {
    carried_for_all(sections, spans, id) < plant.components[id].rating
  }

  sections_add_up(plant, sections, spans, id)
}

proof fn sections_add_up(plant: Plant, sections: [Excerpt], spans: [Span], id: Size) {
  require every section in sections { is_excerpt_of(section, plant) }
  require id < plant.components.size, spans.size == sections.size
  require every at, span in spans { is_moment_of(sections[at].plant, span) }
  decreases sections.size

  spec carried = carried_for_all(sections, spans, id)
  claim carried <= peak_through(sections, id)
  claim if count_with(sections, id) == 0 { carried <= 0 }
  claim if count_with(sections, id) == 1 { carried <= plant.components[id].rating }

  if sections.last() is some(section) {
    span = spans[spans.size - 1]
    sections_add_up(plant, sections[..sections.size - 1], spans[..spans.size - 1], id)
    if section.components.find(id) is some(own) {
      prove is_excerpt_of(section, plant) and is_moment_of(section.plant, span)
      peak_is_never_passed(section.plant, span.allocation.power, span.charging, own)
    }
  }
}

proof fn peak_is_never_passed(plant: Plant, power: Service, charging: [Promise], id: Size) {
  require is_supplying(plant, power), is_recharge_possible(plant, power, charging)
  claim carried_by(power.ledger.promises, id) + carried_by(charging, id) <= peak_of(plant)

  promises = power.ledger.promises
  racks_add_up(plant, power, plant.racks.size)
  components_add_up(plant, power, charging, plant.components.size)
  prove carried_by(promises, id)
    <= for_racks(promises, plant.racks.size) + for_coolers(promises, plant.components.size)
  prove carried_by(charging, id) <= for_batteries(charging, plant.components.size)
}

spec fn is_supplying(plant: Plant, power: Service) -> Bool {
  is_rated(power, plant) and is_wired(power, plant, :power) and is_within_loads(plant, power)
}

// These three count only the users below `end`, for the induction.
spec fn for_racks(promises: [Promise], end: Int) -> Int {
  promises.sum(promise => if promise.user is :rack(at) and at < end { promise.watts } else { 0 })
}

spec fn for_coolers(promises: [Promise], end: Int) -> Int {
  promises.sum(promise => if promise.user is :cooler(id) and id < end { promise.watts } else { 0 })
}

spec fn for_batteries(promises: [Promise], end: Int) -> Int {
  promises.sum(promise => if promise.user is :battery(id) and id < end { promise.watts } else { 0 })
}

proof fn racks_add_up(plant: Plant, power: Service, end: Size) {
  require is_supplying(plant, power), end <= plant.racks.size
  decreases end

  spec promises = power.ledger.promises
  claim for_racks(promises, end) <= plant.racks[..end].sum(rack => most_for_rack(plant, rack.load))

  if end > 0 {
    cords = plant.racks[end - 1].load.cords
    racks_add_up(plant, power, end - 1)
    cords_add_up(plant, power, cords)
    prove for_racks(promises, end)
      == for_racks(promises, end - 1) + given_to(promises, :rack(end - 1))
  }
}

spec fn starting_at(promises: [Promise], cords: [Size]) -> Int {
  promises.sum(promise => {
    if promise.route.first() is some(cord) and cords.has(cord) { promise.watts } else { 0 }
  })
}

proof fn cords_add_up(plant: Plant, power: Service, cords: [Size]) {
  require is_supplying(plant, power)
  decreases cords.size

  spec promises = power.ledger.promises
  claim starting_at(promises, cords) <= cord_ratings(plant, cords)

  if cords.last() is some(cord) {
    others = cords[..cords.size - 1]
    cords_add_up(plant, power, others)
    prove starting_at(promises, cords) <= starting_at(promises, others) + carried_by(promises, cord)
  }
}

proof fn components_add_up(plant: Plant, power: Service, charging: [Promise], end: Size) {
  require is_supplying(plant, power), is_recharge_possible(plant, power, charging)
  require end <= plant.components.size
  decreases end

  spec promises = power.ledger.promises
  claim for_coolers(promises, end) + for_batteries(charging, end)
    <= plant.components[..end].sum(component => most_for_component(component))

  if end > 0 {
    components_add_up(plant, power, charging, end - 1)
    prove for_coolers(promises, end)
      == for_coolers(promises, end - 1) + given_to(promises, :cooler(end - 1))
    prove for_batteries(charging, end)
      == for_batteries(charging, end - 1) + given_to(charging, :battery(end - 1))
  }
}
