// Rule 15, worded as the harm that mustn't happen: one of a sharing switch's identical batteries
// running down or recharging ahead of another. None of this runs.
import ../allocation { Service, is_divided, is_faithful, is_wired }
import ../banks { feeds_only, is_bank_of, is_module }
import ../energy { supplied }
import ../heat
import ../ledger { Promise, User, carried_by, given_to }
import ../plant { Plant }
import ../recharging {
  are_banks_even, by_bank, charge_limit, is_bank_even, is_recharge_divided, is_recharge_possible,
  left_by,
}
import ../routing {
  Paths, drawn_from, has_room, is_chain, is_each_even, is_even, promised_to, stays_even, takes_step,
}
import ../schedule { Period }
import ./history { Span, is_allocated, is_span }

pub spec fn is_listed_ahead(ids: [Size], first: Size, second: Size) -> Bool {
  any at, id in ids { id == second and ids[..at].has(first) }
}

// Whether these are two batteries with the same rating and supply, which feed only a sharing switch
// and are listed there in this order.
pub spec fn are_twins(plant: Plant, switch: Size, first: Size, second: Size) -> Bool {
  plant.components.get(switch) is some(bus)
    and bus.role is :switch(:sharing)
    and is_listed_ahead(bus.inputs, first, second)
    and plant.components[first].role is :battery(_, _)
    and plant.components[second].role is :battery(_, _)
    and plant.components[first].rating == plant.components[second].rating
    and plant.components[first].inputs == plant.components[second].inputs
    and feeds_only(plant.components, plant.racks, first, switch)
    and feeds_only(plant.components, plant.racks, second, switch)
}

// Whether `users` has everyone who draws through the switch.
pub spec fn has_users_of(users: [User], promises: [Promise], switch: Size) -> Bool {
  every promise in promises {
    if promise.route.has(switch) { users.has(promise.user) }
  }
}

// Rule 15: while both have power, the first gives what the second does, and at most one odd watt
// more for each load and each recharging bank that the switch supplies.
pub proof fn twins_run_down_together(
  plant: Plant,
  order: [Size],
  periods: [Period],
  failed: Size?,
  span: Span,
  switch: Size,
  first: Size,
  second: Size,
  loads: [User],
  recharging: [User],
) {
  spec power = span.allocation.power

  require is_span(plant, order, periods, failed, span), are_twins(plant, switch, first, second)
  require power.paths.is_live.get(first) == true, power.paths.is_live.get(second) == true
  require has_users_of(loads, power.ledger.promises, switch)
  require has_users_of(recharging, by_bank(plant, span.charging), switch)

  spec lead = supplied(power, span.charging, first) - supplied(power, span.charging, second)
  claim 0 <= lead <= loads.size + recharging.size

  prove is_faithful(power, plant, span.conditions)
    and is_wired(power, plant, :power)
    and is_divided(power)
  prove is_recharge_possible(plant, power, span.charging)
    and is_recharge_divided(plant, power, span.charging)
  spec left = left_by(power, span.charging)
  prove is_listed_ahead(power.paths.in_use[switch], first, second) and power.paths.divides[switch]
  prove is_each_even(power.paths, left, power.ledger.promises) by {
    prove every user: User {
      is_even(power.paths, left, promised_to(power.ledger.promises, user))
    } by {
      stays_even(power.paths, power.ledger.spare, left, promised_to(power.ledger.promises, user))
    }
  }

  odd_watts_add_up(power.paths, left, power.ledger.promises, loads, switch, first, second)
  spec banked = by_bank(plant, span.charging)
  odd_watts_add_up(power.paths, left, banked, recharging, switch, first, second)
  all_comes_by_switch(plant, power, span.charging, switch, first)
  all_comes_by_switch(plant, power, span.charging, switch, second)
  prove every id in [first, second] {
    drawn_for(power.ledger.promises, loads, switch, id)
        == drawn_from(power.ledger.promises, switch, id)
      and drawn_for(banked, recharging, switch, id) == drawn_from(span.charging, switch, id)
  }

  // One that has no room is at its rating, which the other can't be above.
  prove every id in [first, second] {
    carried = carried_by(power.ledger.promises, id) + carried_by(span.charging, id)
    left[id] == plant.components[id].rating - carried
      and left[id] >= 0
      and if power.paths.in_use[id].is_empty() { has_room(power.paths, left, id) == (left[id] > 0) }
  }
}

// Rule 15: while neither has failed or is full, two that have the same charger get the same
// recharge, but for an odd watt on the first.
pub proof fn twins_recharge_together(
  plant: Plant,
  order: [Size],
  periods: [Period],
  failed: Size?,
  span: Span,
  switch: Size,
  first: Size,
  second: Size,
) {
  require is_span(plant, order, periods, failed, span), are_twins(plant, switch, first, second)
  require plant.components[first].role == plant.components[second].role
  require every id in [first, second] {
    failed != id and span.stores.get(id) is some(store) and not store.is_full()
  }

  spec lead = given_to(span.charging, :battery(first)) - given_to(span.charging, :battery(second))
  claim 0 <= lead <= 1

  paths = span.allocation.power.paths
  prove is_allocated(plant, span.conditions, order, span.allocation)
  prove is_faithful(span.allocation.power, plant, span.conditions)
  prove are_banks_even(plant, paths, span.stores, span.charging)
  prove paths.in_use[first].is_empty() == paths.in_use[second].is_empty()
  prove charge_limit(plant, paths, span.stores, first)
    == charge_limit(plant, paths, span.stores, second)
  if plant.banks.first_where(it => it.has(first) or it.has(second)) is some(bank) {
    twins_are_one_bank(plant, switch, first, second, bank)
    prove is_bank_even(plant, paths, span.stores, span.charging, bank)
  }
}

proof fn twins_are_one_bank(plant: Plant, switch: Size, first: Size, second: Size, bank: [Size]) {
  require are_twins(plant, switch, first, second)
  require is_bank_of(plant.components, plant.racks, first, bank)
    or is_bank_of(plant.components, plant.racks, second, bank)
  claim is_listed_ahead(bank, first, second)
}

proof fn all_comes_by_switch(
  plant: Plant,
  power: Service,
  charging: [Promise],
  switch: Size,
  id: Size,
) {
  require is_recharge_possible(plant, power, charging), is_wired(power, plant, :power)
  require heat.is_laid_on(power.paths, plant), feeds_only(plant.components, plant.racks, id, switch)
  require plant.components.get(switch)?.role is some(:switch(_))
  claim carried_by(power.ledger.promises, id) == drawn_from(power.ledger.promises, switch, id)
  claim carried_by(charging, id) == drawn_from(charging, switch, id)

  prove every promise in power.ledger.promises {
    promise.route.has(id) == takes_step(promise.route, switch, id)
  }

  prove every promise in charging {
    promise.watts == 0 or promise.route.has(id) == takes_step(promise.route, switch, id)
  }
}

spec fn drawn_for(promises: [Promise], users: [User], switch: Size, input: Size) -> Int {
  promises.sum(promise => {
    if users.has(promise.user) and takes_step(promise.route, switch, input) {
      promise.watts
    } else {
      0
    }
  })
}

spec fn is_lead_within(
  paths: Paths,
  spare: [Int],
  first: Size,
  second: Size,
  lead: Int,
  most: Int,
) -> Bool {
  (if has_room(paths, spare, first) { lead >= 0 })
    and if has_room(paths, spare, second) { lead <= most }
}

proof fn odd_watts_add_up(
  paths: Paths,
  spare: [Int],
  promises: [Promise],
  users: [User],
  switch: Size,
  first: Size,
  second: Size,
) {
  require is_each_even(paths, spare, promises), paths.divides.get(switch) == true
  require is_listed_ahead(paths.in_use[switch], first, second)
  decreases users.size

  spec lead = drawn_for(promises, users, switch, first) - drawn_for(promises, users, switch, second)
  claim is_lead_within(paths, spare, first, second, lead, users.size)

  if users.last() is some(user) {
    others = users[..users.size - 1]
    odd_watts_add_up(paths, spare, promises, others, switch, first, second)
    own = promised_to(promises, user)
    prove every input: Size {
      drawn_for(promises, users, switch, input)
        == drawn_for(promises, others, switch, input)
          + if others.has(user) { 0 } else { drawn_from(own, switch, input) }
    }
  }
}
