// Runs a site's batteries and tanks from one event to the next.
part proofs/energy

import ./allocation { Service, is_rated }
import ./ledger { Ledger, Promise, User, carried_by, given_to }
import ./plant { Plant }
import ./recharging { Loading, divides_a_bank, fills_a_component, is_recharge_of }
import ./site { Seconds }
import ./storage { NetWatts, Stores }

// How long some stores ran for, and how they were recharged.
pub data Run { seconds: Seconds, charging: ProofOnly<List<Promise>> }

// Runs the stores until the flow of power may change, or for `most` seconds if that's sooner. If
// any can't last one more second, they're emptied and no time passes, so that their loads can move
// to another source with no gap.
pub fn run_stores(plant: Plant, loading: Loading, edit stores: Stores, most: Seconds) -> Run {
  proved require is_rated(loading.power, plant) and most > 0
  claim result.seconds <= most and is_recharge_of(plant, loading.power, old stores, result.charging)
  claim if result.seconds == 0 {
    is_carried_over(plant, old stores, stores)
  } else {
    have_run(loading.power, result.charging, result.seconds, old stores, stores)
  }

  // Every stop costs a pass over the whole site, so there's none without a reason.
  claim result.seconds == most
    or may_change(plant, loading.power, result.charging, old stores, result.seconds)

  rates = Rates.new(plant, loading, stores)
  seconds = steady_seconds(stores, rates, most)
  if seconds == 0 {
    exhaust_low(edit stores, rates.net)
  } else {
    add_all(edit stores, rates.gains(proof_only(plant), loading.power, stores, seconds))
  }

  Run { seconds, charging: proof_only(rates.charging) }
}

// How fast the stores change, and the promises that recharge the batteries.
data Rates {
  net: Map<Size, NetWatts>,
  charging: List<Promise>,
  competing: Set<User>,  // the batteries that may change the others' recharge when they fill up
}

fn Rates.new(plant: Plant, loading: Loading, stores: Stores) -> Rates {
  proved require is_rated(loading.power, plant)
  claim are_rates_of(result, plant, loading.power, stores)
  claim if not result.competing.is_empty() {
    fills_a_component(loading.power, result.charging)
      or divides_a_bank(plant, loading.power, result.charging)
  }

  var net = Map<Size, NetWatts>(), leftover = Ledger.new(loading.spare)
  net.reserve(stores.size)
  loading.recharge(plant, stores, edit leftover, edit net)

  spec charges = net
  for id, _ in stores {
    invariant every other: Size {
      net.get(other)
        == if stores.has(other)
            and not _rest.has(other)
            and loading.paths.in_use[other].is_empty() {
              leftover.spare[other] - plant.components[other].rating
            } else {
              charges.get(other)
            }
    }

    if loading.paths.in_use[id].is_empty() {
      net[id] = leftover.spare[id] - plant.components[id].rating
    }
  }

  Rates { net, competing: loading.competing(plant, leftover), charging: leftover.promises }
}

// How long the flow of power stays as it is, to a limit of `most`. A battery that competes with no
// other can fill up meanwhile, since they'd all get just what they had.
fn steady_seconds(stores: Stores, rates: Rates, most: Seconds) -> Seconds {
  proved require every id, _ in rates.net { stores.has(id) }
  claim result <= most and can_last(stores, rates.net, result)
  claim result == most or not rates.competing.is_empty() or runs_out(stores, rates.net, result)

  var seconds = most
  for id, rate in rates.net {
    invariant every done, its_rate in rates.net {
      _rest.has(done) or its_rate >= 0 or seconds <= stores[done].stored / -its_rate
    }

    if rate > 0 and not rates.competing.has(:battery(id)) { continue }
    if stores[id].seconds_at(rate) is some(limit) { seconds = min(seconds, limit) }
  }

  seconds
}

fn exhaust_low(edit stores: Stores, rates: Map<Size, NetWatts>) {
  claim every id, _ in stores { (old stores).has(id) }
  claim every id, had in old stores {
    stores.get(id) is some(store)
      and store.holds == had.holds
      and store.stored == if had.stored < -(rates.get(id) else 0) { 0 } else { had.stored }
  }

  for id, edit store in stores {
    if rates.get(id) is some(rate) and store.stored < -rate { store.exhaust() }
  }
}

// The joules that each store gains in this time, which are negative for one that supplies.
fn Rates.gains(
  self,
  plant: ProofOnly<Plant>,
  power: ProofOnly<Service>,
  stores: Stores,
  seconds: Seconds,
) -> Map<Size, Int> {
  proved require are_rates_of(self, plant, power, stores) and can_last(stores, @net, seconds)
  claim every id, store in stores {
    gain = result.get(id) else 0
    store.stored + gain >= 0
      and gain
        == joules_given(@charging, stores, seconds, id)
          - joules_supplied(power, @charging, stores, seconds, id)
  }

  var gains = Map<Size, Int>()
  gains.reserve(@net.size)
  for id, rate in @net {
    invariant every other: Size {
      (gains.get(other) else 0)
        == if _rest.has(other) { 0 } else { @full_rate_gain(stores, seconds, other) }
    }

    time = if rate > 0 { @time_to_charge(stores, seconds, :battery(id)) } else { seconds }
    gains[id] = rate * time
  }

  // A store keeps what a battery didn't take once it was full.
  for at, promise in @charging {
    invariant every id, _ in stores {
      kept = (gains.get(id) else 0) - @full_rate_gain(stores, seconds, id)
      kept >= 0
        and kept
          == if uses_own_supply(power, id) {
            carried_by(@charging[..at], id) * seconds
              - drawn_through(@charging[..at], @charging, stores, seconds, id)
          } else {
            0
          }
    }

    source = promise.route[promise.route.size - 1]
    prove every id: Size {
      (id == source) == (promise.route.has(id) and uses_own_supply(power, id))
    }

    if not stores.has(source) { continue }
    idle = seconds - @time_to_charge(stores, seconds, promise.user)
    gains.get_or_insert(source, 0) += promise.watts * idle
  }

  gains
}

fn Rates.time_to_charge(self, stores: Stores, most: Seconds, user: User) -> Int {
  claim 0 <= result <= most
  claim if user is :battery(id) and (@net.get(id) else 0) == given_to(@charging, user) {
    result == charging_time(@charging, stores, most, user)
  }

  :battery(id) = user else panic("only batteries are recharged")
  min(most, stores[id].seconds_at(@net[id]) else 0)
}

fn add_all(edit stores: Stores, gains: Map<Size, Int>) {
  proved require every id, store in stores { store.stored + (gains.get(id) else 0) >= 0 }
  claim every id, _ in stores { (old stores).has(id) }
  claim every id, had in old stores {
    stores.get(id) is some(store)
      and store.holds == had.holds
      and store.stored == min(had.stored + (gains.get(id) else 0), had.holds)
  }

  for id, edit store in stores {
    if gains.get(id) is some(joules) { store.add(joules) }
  }
}
