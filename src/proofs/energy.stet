// Why recharging one bank leaves each earlier one as it was.
part of energy

// Whether the ledger recharges batteries that have room, and `net` has the watts that each gets.
spec fn Loading.is_booked(
  self,
  plant: Plant,
  stores: Stores,
  leftover: Ledger,
  net: Map<Size, NetWatts>,
) -> Bool {
  leftover.capacity == @spare
    and is_recharging(plant, @power, leftover.promises)
    and (every id: Size {
      (net.get(id) else 0) == given_to(leftover.promises, :battery(id))
    })
    and every id, _ in net { charge_limit(plant, @paths, stores, id) > 0 }
}

// Whether `after` only adds promises to `before`, all for these batteries.
spec fn adds_to_bank(before: [Promise], after: [Promise], bank: [Size]) -> Bool {
  before.size <= after.size
    and after[..before.size] == before
    and every i in before.size..after.size { after[i].user is :battery(id) and bank.has(id) }
}

proof fn bank_is_one_load(plant: Plant, paths: Paths, before: Ledger, after: Ledger, at: Size) {
  require at < plant.banks.size, adds_to_bank(before.promises, after.promises, plant.banks[at])
  require after.capacity == before.capacity, is_for_banks(before.promises, plant.banks[..at])

  spec added = after.promises[before.promises.size..]

  require is_each_even(paths, before.spare, by_bank(plant, before.promises))
  require is_even(paths, after.spare, added)

  claim is_each_even(paths, after.spare, by_bank(plant, after.promises))

  prove every bank in plant.banks {
    every id in bank { load_of(plant, :battery(id)) == :battery(bank[0]) }
  }

  prove every from: Size, to: Size {
    routing.drawn_from(by_bank(plant, added), from, to) == routing.drawn_from(added, from, to)
  }

  routing.load_keeps_each_even(
    paths,
    before.spare,
    after.spare,
    by_bank(plant, before.promises),
    by_bank(plant, added),
    :battery(plant.banks[at][0]),
  )
}

proof fn earlier_banks_stay_even(
  plant: Plant,
  paths: Paths,
  stores: Stores,
  before: [Promise],
  after: [Promise],
  at: Size,
) {
  require at < plant.banks.size, adds_to_bank(before, after, plant.banks[at])
  require every done in 0..at {
    is_bank_even(plant, paths, stores, before, plant.banks[done])
  }

  claim every done in 0..at { is_bank_even(plant, paths, stores, after, plant.banks[done]) }

  prove every id: Size {
    plant.banks[at].has(id) or given_to(after, :battery(id)) == given_to(before, :battery(id))
  }
}

// What a user is given over one input is just what that input gains, and nobody else's changes.
proof fn all_comes_through_input(
  before: [Promise],
  after: [Promise],
  paths: Paths,
  user: User,
  input: Size,
) {
  require routing.adds_routes(before, after, paths, user, [input])
  decreases after.size
  claim carried_by(after, input) - carried_by(before, input)
    == given_to(after, user) - given_to(before, user)
  claim every other: User {
    other == user or given_to(after, other) == given_to(before, other)
  }

  if after.size > before.size {
    all_comes_through_input(before, after[..after.size - 1], paths, user, input)
  }
}
