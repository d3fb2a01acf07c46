// The terms that recharging is claimed in, and why one bank leaves each earlier one as it was.
part of recharging

// Whether `charging` follows every rule of recharging, given these loads and stores.
pub spec fn is_recharge_of(
  plant: Plant,
  power: Service,
  stores: Stores,
  charging: [Promise],
) -> Bool {
  is_recharge_possible(plant, power, charging)
    and is_recharge_divided(plant, power, charging)
    and are_banks_even(plant, power.paths, stores, charging)
}

// Whether `charging` takes only what the loads leave to spare. It has to come to a working battery,
// from a source and through the battery's input, and no faster than its charger allows.
pub spec fn is_recharge_possible(plant: Plant, power: Service, charging: [Promise]) -> Bool {
  power.paths.is_live.size == plant.components.size
    and (every promise in charging {
      promise.user is :battery(id)
        and power.paths.is_live.get(id) == true
        and is_complete(power.paths, power.paths.in_use[id], promise.route)
    })
    and every id, component in plant.components {
      carried_by(power.ledger.promises, id) + carried_by(charging, id) <= component.rating
        and given_to(charging, :battery(id))
          <= if component.role is :battery(_, most) { most } else { 0 }
    }
}

// What each component has to spare after the loads and the recharging.
pub spec fn left_by(power: Service, charging: [Promise]) -> [Int] {
  range_list(0, power.ledger.spare.size)
    .map(id => power.ledger.spare[id] - carried_by(charging, id))
}

// The user that stands for a battery's whole bank, which is its first battery.
pub spec fn user_of_bank(plant: Plant, user: User) -> User {
  opaque

  :battery(id) = user else return user
  bank = plant.banks.first_where(it => it.has(id)) else return user
  :battery(bank[0])
}

pub spec fn by_bank(plant: Plant, charging: [Promise]) -> [Promise] {
  charging.map(promise => Promise { ..promise, user: user_of_bank(plant, promise.user) })
}

// Whether each sharing switch divides each bank's recharge equally, as one load.
pub spec fn is_recharge_divided(plant: Plant, power: Service, charging: [Promise]) -> Bool {
  opaque

  is_each_even(power.paths, left_by(power, charging), by_bank(plant, charging))
}

// What a battery's charger can take. That's nothing if it has failed, is full or has a dark input.
pub spec fn charge_limit(plant: Plant, paths: Paths, stores: Stores, id: Size) -> Int {
  some(:battery(_, charge_watts)) = plant.components.get(id)?.role else return 0
  store = stores.get(id) else return 0
  has_input = paths.is_live.get(id) == true and not paths.in_use[id].is_empty()
  if has_input and store.stored < store.holds { charge_watts } else { 0 }
}

// Whether the parts are equal, with odd watts on the first. One is smaller only if it's at its
// limit.
pub spec fn are_equal_parts(parts: [Int], limits: [Int]) -> Bool {
  parts.size == limits.size and every at, part in parts {
    part <= limits[at] and every ahead in 0..at {
      (if parts[ahead] < limits[ahead] { parts[ahead] >= part })
        and if part < limits[at] { parts[ahead] <= part + 1 }
    }
  }
}

// Whether the batteries of a bank have equal parts of what reaches it, as their chargers allow.
pub spec fn is_bank_even(
  plant: Plant,
  paths: Paths,
  stores: Stores,
  charging: [Promise],
  bank: [Size],
) -> Bool {
  opaque

  are_equal_parts(
    bank.map(id => given_to(charging, :battery(id))),
    bank.map(id => charge_limit(plant, paths, stores, id)),
  )
}

// Whether only the banks are recharged, and each of them evenly.
pub spec fn are_banks_even(
  plant: Plant,
  paths: Paths,
  stores: Stores,
  charging: [Promise],
) -> Bool {
  opaque

  is_for_banks(charging, plant.banks)
    and every bank in plant.banks { is_bank_even(plant, paths, stores, charging, bank) }
}

pub spec fn is_for_banks(charging: [Promise], banks: [List<Size>]) -> Bool {
  every promise in charging {
    promise.user is :battery(id) and any bank in banks { bank.has(id) }
  }
}

// Whether recharging takes all that some component has to spare.
pub spec fn fills_a_component(power: Service, charging: [Promise]) -> Bool {
  any promise in charging {
    any id in promise.route { power.ledger.spare.get(id) == carried_by(charging, id) }
  }
}

// Whether a bank of several batteries recharges through a sharing switch.
pub spec fn divides_a_bank(plant: Plant, power: Service, charging: [Promise]) -> Bool {
  any promise in charging {
    promise.user is :battery(id)
      and (any bank in plant.banks { bank.size > 1 and bank.has(id) })
      and any hop in promise.route { power.paths.divides.get(hop) == true }
  }
}

// Whether the ledger recharges batteries that have room, and `net` has the watts that each gets.
pub spec fn Loading.is_booked(
  self,
  plant: Plant,
  stores: Stores,
  leftover: Ledger,
  net: Map<Size, NetWatts>,
) -> Bool {
  leftover.capacity == @spare
    and is_recharge_possible(plant, @power, leftover.promises)
    and (every id: Size {
      (net.get(id) else 0) == given_to(leftover.promises, :battery(id))
    })
    and every id, _ in net { charge_limit(plant, @paths, stores, id) > 0 }
}

// Whether `after` only adds promises to `before`, all for these batteries.
spec fn adds_to_bank(before: [Promise], after: [Promise], bank: [Size]) -> Bool {
  before.size <= after.size
    and after[..before.size] == before
    and every i in before.size..after.size { after[i].user is :battery(id) and bank.has(id) }
}

// Whether `after` adds a recharge for just this bank, as one load and in equal parts.
spec fn Loading.is_turn_of(
  self,
  plant: Plant,
  stores: Stores,
  bank: [Size],
  before: Ledger,
  after: Ledger,
) -> Bool {
  adds_to_bank(before.promises, after.promises, bank)
    and is_even(@paths, after.spare, after.promises[before.promises.size..])
    and is_bank_even(plant, @paths, stores, after.promises, bank)
}

proof fn bank_is_one_load(plant: Plant, paths: Paths, before: Ledger, after: Ledger, at: Size) {
  require at < plant.banks.size, adds_to_bank(before.promises, after.promises, plant.banks[at])
  require after.capacity == before.capacity, is_for_banks(before.promises, plant.banks[..at])

  spec added = after.promises[before.promises.size..]

  require is_each_even(paths, before.spare, by_bank(plant, before.promises))
  require is_even(paths, after.spare, added)

  claim is_each_even(paths, after.spare, by_bank(plant, after.promises))

  prove every bank in plant.banks {
    every id in bank { user_of_bank(plant, :battery(id)) == :battery(bank[0]) }
  }

  prove every from: Size, to: Size {
    routing.drawn_from(by_bank(plant, added), from, to) == routing.drawn_from(added, from, to)
  }

  routing.load_keeps_each_even(
    paths,
    before.spare,
    after.spare,
    by_bank(plant, before.promises),
    by_bank(plant, added),
    :battery(plant.banks[at][0]),
  )
}

proof fn earlier_banks_stay_even(
  plant: Plant,
  paths: Paths,
  stores: Stores,
  before: [Promise],
  after: [Promise],
  at: Size,
) {
  require at < plant.banks.size, adds_to_bank(before, after, plant.banks[at])
  require every done in 0..at {
    is_bank_even(plant, paths, stores, before, plant.banks[done])
  }

  claim every done in 0..at { is_bank_even(plant, paths, stores, after, plant.banks[done]) }

  prove every id: Size {
    plant.banks[at].has(id) or given_to(after, :battery(id)) == given_to(before, :battery(id))
  }
}

// What a user is given over one input is just what that input gains, and nobody else's changes.
proof fn all_comes_through_input(
  before: [Promise],
  after: [Promise],
  paths: Paths,
  user: User,
  input: Size,
) {
  require routing.adds_routes(before, after, paths, user, [input])
  decreases after.size
  claim carried_by(after, input) - carried_by(before, input)
    == given_to(after, user) - given_to(before, user)
  claim every other: User {
    other == user or given_to(after, other) == given_to(before, other)
  }

  if after.size > before.size {
    all_comes_through_input(before, after[..after.size - 1], paths, user, input)
  }
}
