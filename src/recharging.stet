// Recharges the batteries from what the racks and coolers leave to spare, one bank after another.
part proofs/recharging

import ./allocation { Service, is_rated }
import ./ledger { Ledger, Promise, User, carried_by, given_to }
import ./plant { Plant }
import ./routing { Paths, Shortfall, is_complete, is_each_even, is_even }
import ./site { Watts }
import ./storage { NetWatts, Stores }

// Where power flows, and what the racks and coolers leave to spare.
pub type Loading {
  pub readonly paths: Paths,
  pub readonly spare: List<Watts>,
  pub readonly power: ProofOnly<Service>,
}
  claim @paths == @power.paths and @spare == @power.ledger.spare

pub fn Loading.new(power: Service) -> Loading {
  claim result.power == power

  Loading { paths: power.paths, spare: power.ledger.spare, power: proof_only(power) }
}

// Books each bank's recharge in `leftover`, and puts the watts that each battery gets in `net`.
pub fn Loading.recharge(
  self,
  plant: Plant,
  stores: Stores,
  edit leftover: Ledger,
  edit net: Map<Size, NetWatts>,
) {
  proved require is_rated(@power, plant) and leftover.capacity == @spare
  proved require leftover.promises.is_empty() and net.is_empty()
  claim @is_booked(plant, stores, leftover, net)
  claim is_recharge_of(plant, @power, stores, leftover.promises)

  proof routing.no_loads_are_even(@paths, leftover.spare)
  for at, bank in plant.banks {
    invariant @is_booked(plant, stores, leftover, net)
    invariant is_for_banks(leftover.promises, plant.banks[..at])
    invariant is_each_even(@paths, leftover.spare, by_bank(plant, leftover.promises))
    invariant every done in 0..at {
      is_bank_even(plant, @paths, stores, leftover.promises, plant.banks[done])
    }

    spec before = leftover
    if bank is [id] {
      @recharge_alone(plant, stores, id, edit leftover, edit net)
    } else {
      @recharge_together(plant, stores, bank, edit leftover, edit net)
    }

    proof bank_is_one_load(plant, @paths, before, leftover, at)
    proof earlier_banks_stay_even(plant, @paths, stores, before.promises, leftover.promises, at)
  }

  prove leftover.spare == left_by(@power, leftover.promises)
}

// A battery that's a bank by itself takes all that reaches it, up to its charger's limit.
fn Loading.recharge_alone(
  self,
  plant: Plant,
  stores: Stores,
  id: Size,
  edit leftover: Ledger,
  edit net: Map<Size, NetWatts>,
) {
  proved require is_rated(@power, plant) and @is_booked(plant, stores, leftover, net)
  proved require given_to(leftover.promises, :battery(id)) == 0
  claim @is_booked(plant, stores, leftover, net)
  claim @is_turn_of(plant, stores, [id], old leftover, leftover)

  watts = @limit(plant, stores, id)
  if watts == 0 { return }
  since = leftover.promises.size
  _ = @charge(proof_only(plant), proof_only(stores), id, watts, since, edit leftover, edit net)
}

// Several batteries have equal parts of what reaches them, and count as one load at any sharing
// switch on its way.
fn Loading.recharge_together(
  self,
  plant: Plant,
  stores: Stores,
  bank: [Size],
  edit leftover: Ledger,
  edit net: Map<Size, NetWatts>,
) {
  proved require is_rated(@power, plant) and @is_booked(plant, stores, leftover, net)
  proved require bank.all_distinct(id => id)
    and every id in bank { given_to(leftover.promises, :battery(id)) == 0 }
  claim @is_booked(plant, stores, leftover, net)
  claim @is_turn_of(plant, stores, bank, old leftover, leftover)

  if bank.all(id => @limit(plant, stores, id) == 0) { return }
  limits = bank.map(id => @limit(plant, stores, id))
  parts = equal_parts(@reaching(plant, bank[0], limits.sum(), edit leftover), limits)
  since = leftover.promises.size
  for at, id in bank {
    invariant @is_booked(plant, stores, leftover, net)
    invariant adds_to_bank(old leftover.promises, leftover.promises, bank[..at])
    invariant is_even(@paths, leftover.spare, leftover.promises[since..])
    invariant every place, it in bank {
      given_to(leftover.promises, :battery(it)) == if place < at { parts[place] } else { 0 }
    }

    if parts[at] == 0 { continue }
    shortfall =
      @charge(proof_only(plant), proof_only(stores), id, parts[at], since, edit leftover, edit net)
    if shortfall is not none { panic("a bank's parts add up to what reaches it") }
  }
}

// Draws up to `watts` for a battery. The promises from position `since` on are for its bank.
fn Loading.charge(
  self,
  plant: ProofOnly<Plant>,
  stores: ProofOnly<Stores>,
  id: Size,
  watts: Watts,
  since: Size,
  edit leftover: Ledger,
  edit net: Map<Size, NetWatts>,
) -> Shortfall? {
  proved require is_rated(@power, plant) and @is_booked(plant, stores, leftover, net)
  proved require given_to(leftover.promises, :battery(id)) == 0
    and 0 < watts <= charge_limit(plant, @paths, stores, id)
  proved require since <= leftover.promises.size
    and is_even(@paths, leftover.spare, leftover.promises[since..])
  claim @is_booked(plant, stores, leftover, net)
  claim adds_to_bank(old leftover.promises, leftover.promises, [id])
  claim is_even(@paths, leftover.spare, leftover.promises[since..])
  claim every other: Size {
    other == id
      or given_to(leftover.promises, :battery(other))
        == given_to(old leftover.promises, :battery(other))
  }

  claim given_to(leftover.promises, :battery(id)) <= watts
  claim if result is none { given_to(leftover.promises, :battery(id)) == watts }

  [input] = @paths.in_use[id] else panic("a battery that can take a charge has a live input")
  spare_before = leftover.spare[input]
  shortfall = @paths.draw(edit leftover, since, :battery(id), [input], watts)
  proof all_comes_through_input(
    old leftover.promises,
    leftover.promises,
    @paths,
    :battery(id),
    input,
  )
  net[id] = spare_before - leftover.spare[input]
  shortfall
}

fn Loading.limit(self, plant: Plant, stores: Stores, id: Size) -> Watts {
  claim result == charge_limit(plant, @paths, stores, id)

  :battery(_, charge_watts) = plant.components[id].role else panic("only batteries are recharged")
  has_input = @paths.is_live[id] and not @paths.in_use[id].is_empty()
  if has_input and not stores[id].is_full() { charge_watts } else { 0 }
}

// How much of `wanted` would reach this battery's input. Nothing stays promised.
fn Loading.reaching(self, plant: Plant, id: Size, wanted: Int, edit leftover: Ledger) -> Watts {
  claim leftover.capacity == old leftover.capacity and leftover.promises == old leftover.promises

  input = plant.components[id].inputs[0]
  (since, spare) = (leftover.promises.size, leftover.spare[input])
  _ = @paths.draw(edit leftover, since, :battery(id), [input], min(wanted, spare))
  reached = spare - leftover.spare[input]
  leftover.withdraw_after(since)
  reached
}

// The batteries that recharge through a full component, and those of a bank whose recharge is
// divided on its way, since what's left of that load is divided afresh when one of them is full.
pub fn Loading.competing(self, plant: Plant, leftover: Ledger) -> Set<User> {
  proved require leftover.capacity == @spare
  claim if not result.is_empty() {
    fills_a_component(@power, leftover.promises) or divides_a_bank(plant, @power, leftover.promises)
  }

  var banked = Set<Size>(), competing = Set<User>()
  for bank in plant.banks {
    if bank.size > 1 { banked.extend(bank) }
  }

  prove every id in banked {
    any bank in plant.banks { bank.size > 1 and bank.has(id) }
  }

  for promise in leftover.promises {
    is_banked = promise.user is :battery(id) and banked.has(id)
    if promise.route.any(hop => leftover.spare[hop] == 0 or (is_banked and @paths.divides[hop])) {
      competing.add(promise.user)
    }
  }

  competing
}

// Divides the watts that reach a bank among chargers that can each take up to their limit.
fn equal_parts(watts: Watts, limits: [Watts]) -> List<Watts> {
  claim are_equal_parts(result, limits)

  // Each pass either brings a charger to its limit, or leaves only odd watts.
  var level = 0, left = Int(watts)
  loop {
    with_room = limits.count(limit => limit > level)
    if with_room == 0 or left < with_room { break }
    level += left / with_room
    left = watts - limits.sum(limit => min(limit, level))
  }

  var parts = List<Watts>()
  for at, limit in limits {
    invariant parts.size == at and every done, part in parts {
      if limits[done] <= level {
        part == limits[done]
      } else {
        part == level + 1 or (part == level and left <= 0)
      }
    }

    invariant are_equal_parts(parts, limits[..at])

    if limit > level and left > 0 {
      parts.push(level + 1)
      left -= 1
    } else {
      parts.push(min(limit, level))
    }
  }

  parts
}

expect equal_parts(450, [500, 500, 50]) == [200, 200, 50]
expect equal_parts(11, [0, 9, 9, 9]) == [0, 4, 4, 3]
expect equal_parts(10, [3, 9, 9]) == [3, 4, 3]
expect equal_parts(30, [3, 9, 9]) == [3, 9, 9]
