// Carries what's proved of the plan for the heat over to what each rack is promised.
part of allocation

spec fn is_cooled_if_possible(
  plant: Plant,
  cooling: Service,
  lacks: [Lack?],
  order: [Size],
) -> Bool {
  every place, at in order {
    if lacks.get(at) is some(some(_)) { not could_be_cooled(plant, cooling, order[..place], at) }
  }
}

// Whether `part` has some of the racks of `order`, each once and in the same order.
spec fn is_part_of(part: [Size], order: [Size]) -> Bool {
  part.all_distinct(at => at) and (every at in part { order.has(at) }) and every turn, at in part {
    every place, same in order {
      if same == at {
        every earlier in 0..turn { order[..place].has(part[earlier]) }
      }
    }
  }
}

spec fn is_short(plant: Plant, paths: Paths, quotas: [heat.Quota?], at: Size) -> Bool {
  at < plant.racks.size
    and (watts_of(quotas, at) < plant.racks[at].load.watts
      or not has_live(paths, plant.racks[at].coolers))
}

spec fn is_for_racks(service: Service) -> Bool {
  every promise in service.ledger.promises { promise.user is :rack(_) }
}

proof fn no_rack_exceeds_its_quota(
  plant: Plant,
  running: [Condition],
  cooling: Service,
  quotas: [heat.Quota?],
  powered: [Size],
  place: Size,
) {
  require is_faithful(cooling, plant, running),
    is_wired(cooling, plant, :cooling),
    is_for_racks(cooling)
  require is_fair(plant, cooling.paths, quotas, powered), place < powered.size
  require every at in powered[..place] {
    given_to(cooling.ledger.promises, :rack(at)) >= watts_of(quotas, at)
  }

  claim watts_of(quotas, powered[place]) == plant.racks[powered[place]].load.watts
    or given_to(cooling.ledger.promises, :rack(powered[place])) <= watts_of(quotas, powered[place])

  prove is_way_to_cool(plant, cooling.paths, cooling.ledger.promises)
}

proof fn short_quota_is_all_there_is(
  plant: Plant,
  cooling: Service,
  quotas: [heat.Quota?],
  powered: [Size],
  place: Size,
) {
  require is_fair(plant, cooling.paths, quotas, powered)
  require every at in powered {
    given_to(cooling.ledger.promises, :rack(at)) >= watts_of(quotas, at)
  }

  require place < powered.size, is_short(plant, cooling.paths, quotas, powered[place])
  claim not could_be_cooled(plant, cooling, powered[..place], powered[place])
}

// Counting the earlier racks that have no power can't make it easier to cool a rack.
proof fn earlier_racks_only_hinder(
  plant: Plant,
  cooling: Service,
  lacks: [Lack?],
  powered: [Size],
  order: [Size],
  place: Size,
) {
  require is_cooled_if_possible(plant, cooling, lacks, powered), is_part_of(powered, order)
  require place < order.size, powered.has(order[place]), lacks.get(order[place]) is some(some(_))
  claim not could_be_cooled(plant, cooling, order[..place], order[place])
}
