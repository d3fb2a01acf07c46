// Drains and recharges a site's batteries and tanks.
import ./allocation { Service }
import ./ledger { Ledger, Promise, carried_by, given_to }
import ./plant { Plant }
import ./routing { Paths, is_complete }
import ./site { Seconds, Watts }
import ./storage { NetWatts, Store }

// For each battery, and each generator whose fuel is limited.
pub type Stores = Map<Size, Store>

// Where power flows, and what the racks and coolers leave to spare.
pub type Loading { paths: Paths, spare: List<Watts>, pub readonly power: ProofOnly<Service> }
  claim @paths == @power.paths and @spare == @power.ledger.spare

pub fn Loading.new(power: Service) -> Loading {
  claim result.power == power

  Loading { paths: power.paths, spare: power.ledger.spare, power: proof_only(power) }
}

// How fast the stores change, and the promises that recharge the batteries.
pub data Rates { net: Map<Size, NetWatts>, charging: ProofOnly<List<Promise>> }

// Whether `charging` takes only what the loads leave to spare. It has to come to a working battery,
// from a source and through the battery's input, and no faster than its charger allows.
pub spec fn is_recharging(plant: Plant, power: Service, charging: [Promise]) -> Bool {
  power.paths.is_live.size == plant.components.size
    and (every promise in charging {
      promise.user is :battery(id)
        and power.paths.is_live.get(id) == true
        and is_complete(power.paths, power.paths.in_use[id], promise.route)
    })
    and every id, component in plant.components {
      carried_by(power.ledger.promises, id) + carried_by(charging, id) <= component.rating
        and given_to(charging, :battery(id))
          <= if component.role is :battery(_, most) { most } else { 0 }
    }
}

// The watts that come out of a store: all that its component carries while it has no live input.
pub spec fn supplied(power: Service, charging: [Promise], id: Int) -> Int {
  if power.paths.in_use.get(id) is some(inputs) and inputs.is_empty() {
    carried_by(power.ledger.promises, id) + carried_by(charging, id)
  } else {
    0
  }
}

pub spec fn net_watts(power: Service, charging: [Promise], id: Size) -> Int {
  given_to(charging, :battery(id)) - supplied(power, charging, id)
}

pub spec fn is_rated(power: Service, plant: Plant) -> Bool {
  power.ledger.capacity == plant.components.map(component => component.rating)
    and power.paths.is_live.size == plant.components.size
}

// The rate of each store. Batteries recharge from what the loads have left, in the order listed.
pub fn Loading.rates(self, plant: Plant, stores: Stores) -> Rates {
  proved require is_rated(@power, plant)
  claim is_recharging(plant, @power, result.charging)
  claim every id, _ in stores {
    (result.net.get(id) else 0) == net_watts(@power, result.charging, id)
  }

  claim every id, rate in result.net {
    stores.get(id) is some(store)
      and (rate <= 0 or not store.is_full())
      and id < plant.components.size
      and -rate <= plant.components[id].rating
  }

  var net = Map<Size, NetWatts>(), leftover = Ledger.new(@spare)
  for at, id in plant.batteries {
    invariant leftover.capacity == @spare and is_recharging(plant, @power, leftover.promises)
    invariant every other: Size {
      (net.get(other) else 0) == given_to(leftover.promises, :battery(other))
    }

    invariant every other, _ in net {
      plant.batteries[..at].has(other)
        and stores.get(other) is some(store)
        and not store.is_full()
        and other < plant.components.size
        and not @paths.in_use[other].is_empty()
    }

    :battery(_, charge_watts) = plant.components[id].role else panic("only batteries are listed")
    if not @paths.is_live[id] or stores[id].is_full() { continue }
    [input] = @paths.in_use[id] else continue

    spec before = leftover.promises
    spare_before = leftover.spare[input]
    _ = @paths.draw(edit leftover, :battery(id), [input], charge_watts)
    proof all_comes_through_input(before, leftover.promises, @paths, :battery(id), input)
    net[id] = spare_before - leftover.spare[input]
  }

  spec charges = net
  for id, _ in stores {
    invariant every other: Size {
      net.get(other)
        == if stores.has(other) and not _rest.has(other) and @paths.in_use[other].is_empty() {
          leftover.spare[other] - plant.components[other].rating
        } else {
          charges.get(other)
        }
    }

    if @paths.in_use[id].is_empty() { net[id] = leftover.spare[id] - plant.components[id].rating }
  }

  Rates { net, charging: proof_only(leftover.promises) }
}

// What a user is given over one input is just what that input gains, and nobody else's changes.
proof fn all_comes_through_input(
  before: [Promise],
  after: [Promise],
  paths: Paths,
  user: ledger.User,
  input: Size,
) {
  require routing.adds_routes(before, after, paths, user, [input])
  decreases after.size
  claim carried_by(after, input) - carried_by(before, input)
    == given_to(after, user) - given_to(before, user)
  claim every other: ledger.User {
    other == user or given_to(after, other) == given_to(before, other)
  }

  if after.size > before.size {
    all_comes_through_input(before, after[..after.size - 1], paths, user, input)
  }
}

// Whether the stores are as they were, but for remainders of less than a second at full power.
pub spec fn is_carried_over(plant: Plant, before: Stores, after: Stores) -> Bool {
  (every id, _ in after { before.has(id) }) and every id, had in before {
    after.get(id) is some(store)
      and store.holds == had.holds
      and (store.stored == had.stored
        or (store.stored == 0 and had.stored < (plant.components.get(id)?.rating else 0)))
  }
}

// Whether each store has lost just what it supplied, and gained what it was given and had room for.
pub spec fn have_run(
  power: Service,
  charging: [Promise],
  seconds: Int,
  before: Stores,
  after: Stores,
) -> Bool {
  (every id, _ in after { before.has(id) }) and every id, had in before {
    after.get(id) is some(store)
      and store.holds == had.holds
      and store.stored == min(had.stored + net_watts(power, charging, id) * seconds, had.holds)
  }
}

// Whether the sharing may have to change within a second of this time: a store may run out, or a
// battery that fills up may free a full component for the others.
pub spec fn may_change(power: Service, charging: [Promise], stores: Stores, seconds: Int) -> Bool {
  (any id, store in stores { store.stored < supplied(power, charging, id) * (seconds + 1) })
    or any promise in charging {
      any id in promise.route { power.ledger.spare.get(id) == carried_by(charging, id) }
    }
}

// How long some stores ran for, and how they were recharged.
pub data Run { seconds: Seconds, charging: ProofOnly<List<Promise>> }

// Runs the stores until one is used up or full, or for `most` seconds if that's sooner. If any
// can't last one more second, they're emptied and no time passes, so that their loads can move to
// another source with no gap.
pub fn Loading.run(self, plant: Plant, edit stores: Stores, most: Seconds) -> Run {
  proved require is_rated(@power, plant) and most > 0
  claim result.seconds <= most and is_recharging(plant, @power, result.charging)
  claim if result.seconds == 0 {
    is_carried_over(plant, old stores, stores)
  } else {
    have_run(@power, result.charging, result.seconds, old stores, stores)
  }

  // Every stop costs a pass over the whole site, so there's none without a reason.
  claim result.seconds == most or may_change(@power, result.charging, old stores, result.seconds)

  rates = @rates(plant, stores)
  seconds = steady_seconds(stores, rates.net, most)
  if seconds == 0 {
    exhaust_low(edit stores, rates.net)
  } else {
    run_all(edit stores, rates.net, seconds)
  }

  Run { seconds, charging: rates.charging }
}

// How long every store can keep its rate up, to a limit of `most`.
fn steady_seconds(stores: Stores, rates: Map<Size, NetWatts>, most: Seconds) -> Seconds {
  claim result <= most
  claim every id, rate in rates { stores.get(id) is some(store) and store.lasts(rate, result) }

  var seconds = most
  for id, rate in rates {
    invariant every done, its_rate in rates {
      _rest.has(done) or (stores.get(done) is some(store) and store.lasts(its_rate, seconds))
    }

    if stores[id].seconds_at(rate) is some(limit) { seconds = min(seconds, limit) }
  }

  seconds
}

fn exhaust_low(edit stores: Stores, rates: Map<Size, NetWatts>) {
  claim every id, _ in stores { (old stores).has(id) }
  claim every id, had in old stores {
    stores.get(id) is some(store)
      and store.holds == had.holds
      and store.stored == if had.stored < -(rates.get(id) else 0) { 0 } else { had.stored }
  }

  for id, edit store in stores {
    if rates.get(id) is some(rate) and store.stored < -rate { store.exhaust() }
  }
}

fn run_all(edit stores: Stores, rates: Map<Size, NetWatts>, seconds: Seconds) {
  proved require every id, rate in rates {
    stores.get(id) is some(store) and store.lasts(rate, seconds)
  }

  claim every id, _ in stores { (old stores).has(id) }
  claim every id, had in old stores {
    stores.get(id) is some(store)
      and store.holds == had.holds
      and store.stored == min(had.stored + (rates.get(id) else 0) * seconds, had.holds)
  }

  for id, edit store in stores {
    if rates.get(id) is some(rate) { store.run(rate, seconds) }
  }
}
