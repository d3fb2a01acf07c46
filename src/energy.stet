// Drains and recharges a site's batteries and tanks.
part proofs/energy

import ./allocation { Service }
import ./banks { are_equal_parts }
import ./ledger { Ledger, Promise, User, carried_by, given_to }
import ./plant { Plant }
import ./routing { Paths, is_complete, is_each_even, is_even }
import ./site { Seconds, Watts }
import ./storage { NetWatts, Store }

// For each battery, and each generator whose fuel is limited.
pub type Stores = Map<Size, Store>

// Where power flows, and what the racks and coolers leave to spare.
pub type Loading { paths: Paths, spare: List<Watts>, pub readonly power: ProofOnly<Service> }
  claim @paths == @power.paths and @spare == @power.ledger.spare

pub fn Loading.new(power: Service) -> Loading {
  claim result.power == power

  Loading { paths: power.paths, spare: power.ledger.spare, power: proof_only(power) }
}

// How fast the stores change, and the promises that recharge the batteries.
pub data Rates {
  net: Map<Size, NetWatts>,
  charging: List<Promise>,
  competing: Set<User>,  // the batteries that may change the others' recharge when they fill up
}

// What each component has to spare after the loads and the recharging.
pub spec fn left_by(power: Service, charging: [Promise]) -> [Int] {
  range_list(0, power.ledger.spare.size)
    .map(id => power.ledger.spare[id] - carried_by(charging, id))
}

// The user that stands for a battery's whole bank, which is its first battery.
pub spec fn load_of(plant: Plant, user: User) -> User {
  opaque

  :battery(id) = user else return user
  bank = plant.banks.first_where(it => it.has(id)) else return user
  :battery(bank[0])
}

pub spec fn by_bank(plant: Plant, charging: [Promise]) -> [Promise] {
  charging.map(promise => Promise { ..promise, user: load_of(plant, promise.user) })
}

// Whether each sharing switch divides each bank's recharge equally, as one load.
pub spec fn is_recharge_divided(plant: Plant, power: Service, charging: [Promise]) -> Bool {
  opaque

  is_each_even(power.paths, left_by(power, charging), by_bank(plant, charging))
}

// What a battery's charger can take. That's nothing if it has failed, is full or has a dark input.
pub spec fn charge_limit(plant: Plant, paths: Paths, stores: Stores, id: Size) -> Int {
  some(:battery(_, charge_watts)) = plant.components.get(id)?.role else return 0
  store = stores.get(id) else return 0
  has_input = paths.is_live.get(id) == true and not paths.in_use[id].is_empty()
  if has_input and store.stored < store.holds { charge_watts } else { 0 }
}

// Whether the batteries of a bank have equal parts of what reaches it, as their chargers allow.
pub spec fn is_bank_even(
  plant: Plant,
  paths: Paths,
  stores: Stores,
  charging: [Promise],
  bank: [Size],
) -> Bool {
  opaque

  are_equal_parts(
    bank.map(id => given_to(charging, :battery(id))),
    bank.map(id => charge_limit(plant, paths, stores, id)),
  )
}

// Whether only the banks are recharged, and each of them evenly.
pub spec fn are_banks_even(
  plant: Plant,
  paths: Paths,
  stores: Stores,
  charging: [Promise],
) -> Bool {
  opaque

  is_for_banks(charging, plant.banks)
    and every bank in plant.banks { is_bank_even(plant, paths, stores, charging, bank) }
}

pub spec fn is_for_banks(charging: [Promise], banks: [List<Size>]) -> Bool {
  every promise in charging {
    promise.user is :battery(id) and any bank in banks { bank.has(id) }
  }
}

// Whether `charging` takes only what the loads leave to spare. It has to come to a working battery,
// from a source and through the battery's input, and no faster than its charger allows.
pub spec fn is_recharging(plant: Plant, power: Service, charging: [Promise]) -> Bool {
  power.paths.is_live.size == plant.components.size
    and (every promise in charging {
      promise.user is :battery(id)
        and power.paths.is_live.get(id) == true
        and is_complete(power.paths, power.paths.in_use[id], promise.route)
    })
    and every id, component in plant.components {
      carried_by(power.ledger.promises, id) + carried_by(charging, id) <= component.rating
        and given_to(charging, :battery(id))
          <= if component.role is :battery(_, most) { most } else { 0 }
    }
}

// Whether a component has no live input, so that all it carries comes from itself.
pub spec fn uses_own_supply(power: Service, id: Int) -> Bool {
  power.paths.in_use.get(id) is some(inputs) and inputs.is_empty()
}

// The watts that come out of a store: all that its component carries while it has no live input.
pub spec fn supplied(power: Service, charging: [Promise], id: Int) -> Int {
  if uses_own_supply(power, id) {
    carried_by(power.ledger.promises, id) + carried_by(charging, id)
  } else {
    0
  }
}

pub spec fn net_watts(power: Service, charging: [Promise], id: Size) -> Int {
  given_to(charging, :battery(id)) - supplied(power, charging, id)
}

// Whether recharging takes all that some component has to spare.
pub spec fn fills_a_component(power: Service, charging: [Promise]) -> Bool {
  any promise in charging {
    any id in promise.route { power.ledger.spare.get(id) == carried_by(charging, id) }
  }
}

// Whether a bank of several batteries recharges through a sharing switch.
pub spec fn divides_a_bank(plant: Plant, power: Service, charging: [Promise]) -> Bool {
  any promise in charging {
    promise.user is :battery(id)
      and (any bank in plant.banks { bank.size > 1 and bank.has(id) })
      and any hop in promise.route { power.paths.divides.get(hop) == true }
  }
}

// Whether these are the stores' rates, with these loads.
spec fn are_rates_of(rates: Rates, plant: Plant, power: Service, stores: Stores) -> Bool {
  is_recharging(plant, power, rates.charging)
    and is_recharge_divided(plant, power, rates.charging)
    and are_banks_even(plant, power.paths, stores, rates.charging)
    and (every id, _ in stores {
      (rates.net.get(id) else 0) == net_watts(power, rates.charging, id)
    })
    and (every id, rate in rates.net {
      stores.get(id) is some(store)
        and (rate <= 0 or not store.is_full())
        and id < plant.components.size
        and -rate <= plant.components[id].rating
    })
    and every id, inputs in power.paths.in_use {
      if inputs.is_empty() { given_to(rates.charging, :battery(id)) == 0 }
    }
}

pub spec fn is_rated(power: Service, plant: Plant) -> Bool {
  power.ledger.capacity == plant.components.map(component => component.rating)
    and power.paths.is_live.size == plant.components.size
}

// The rate of each store. Banks recharge from what the loads have left, one after another.
pub fn Loading.rates(self, plant: Plant, stores: Stores) -> Rates {
  proved require is_rated(@power, plant)
  claim are_rates_of(result, plant, @power, stores)
  claim if not result.competing.is_empty() {
    fills_a_component(@power, result.charging) or divides_a_bank(plant, @power, result.charging)
  }

  var net = Map<Size, NetWatts>(), leftover = Ledger.new(@spare)
  net.reserve(stores.size)
  @recharge_all(plant, stores, edit leftover, edit net)

  spec charges = net
  for id, _ in stores {
    invariant every other: Size {
      net.get(other)
        == if stores.has(other) and not _rest.has(other) and @paths.in_use[other].is_empty() {
          leftover.spare[other] - plant.components[other].rating
        } else {
          charges.get(other)
        }
    }

    if @paths.in_use[id].is_empty() { net[id] = leftover.spare[id] - plant.components[id].rating }
  }

  Rates { net, competing: @competing(plant, leftover), charging: leftover.promises }
}

// The batteries that recharge through a full component, and those of a bank whose recharge is
// divided on its way, since what's left of that load is divided afresh when one of them is full.
fn Loading.competing(self, plant: Plant, leftover: Ledger) -> Set<User> {
  proved require leftover.capacity == @spare
  claim if not result.is_empty() {
    fills_a_component(@power, leftover.promises) or divides_a_bank(plant, @power, leftover.promises)
  }

  var banked = Set<Size>(), competing = Set<User>()
  for bank in plant.banks {
    if bank.size > 1 { banked.extend(bank) }
  }

  prove every id in banked {
    any bank in plant.banks { bank.size > 1 and bank.has(id) }
  }

  for promise in leftover.promises {
    is_banked = promise.user is :battery(id) and banked.has(id)
    if promise.route.any(hop => leftover.spare[hop] == 0 or (is_banked and @paths.divides[hop])) {
      competing.add(promise.user)
    }
  }

  competing
}

fn Loading.recharge_all(
  self,
  plant: Plant,
  stores: Stores,
  edit leftover: Ledger,
  edit net: Map<Size, NetWatts>,
) {
  proved require is_rated(@power, plant) and leftover.capacity == @spare
  proved require leftover.promises.is_empty() and net.is_empty()
  claim @is_booked(plant, stores, leftover, net)
  claim is_recharge_divided(plant, @power, leftover.promises)
  claim are_banks_even(plant, @paths, stores, leftover.promises)

  var parts = List<Watts>()
  proof routing.no_loads_are_even(@paths, leftover.spare)
  for at, bank in plant.banks {
    invariant @is_booked(plant, stores, leftover, net)
    invariant is_for_banks(leftover.promises, plant.banks[..at])
    invariant is_each_even(@paths, leftover.spare, by_bank(plant, leftover.promises))
    invariant every done in 0..at {
      is_bank_even(plant, @paths, stores, leftover.promises, plant.banks[done])
    }

    spec before = leftover
    @recharge(plant, stores, bank, edit parts, edit leftover, edit net)
    proof bank_is_one_load(plant, @paths, before, leftover, at)
    proof earlier_banks_stay_even(plant, @paths, stores, before.promises, leftover.promises, at)
  }

  prove leftover.spare == left_by(@power, leftover.promises)
}

// Recharges one bank. Its batteries' promises count as one load at any sharing switch. `parts` is
// scratch space, which saves a list for each battery at each event.
fn Loading.recharge(
  self,
  plant: Plant,
  stores: Stores,
  bank: [Size],
  edit parts: List<Watts>,
  edit leftover: Ledger,
  edit net: Map<Size, NetWatts>,
) {
  proved require is_rated(@power, plant) and @is_booked(plant, stores, leftover, net)
  proved require bank.all_distinct(id => id)
    and every id in bank { given_to(leftover.promises, :battery(id)) == 0 }
  claim @is_booked(plant, stores, leftover, net)
  claim adds_to_bank(old leftover.promises, leftover.promises, bank)
  claim is_even(@paths, leftover.spare, leftover.promises[(old leftover.promises).size..])
  claim is_bank_even(plant, @paths, stores, leftover.promises, bank)

  parts.clear()
  for at, id in bank {
    invariant parts == bank[..at].map(it => charge_limit(plant, @paths, stores, it))

    parts.push(@limit(plant, stores, id))
  }

  if parts.all(watts => watts == 0) { return }
  if bank.size > 1 {
    parts = banks.divide(@reaching(plant, bank[0], parts.sum(), edit leftover), parts)
  }

  since = leftover.promises.size
  for at, id in bank {
    invariant @is_booked(plant, stores, leftover, net)
    invariant adds_to_bank(old leftover.promises, leftover.promises, bank[..at])
    invariant is_even(@paths, leftover.spare, leftover.promises[since..])
    invariant every place, it in bank {
      given = given_to(leftover.promises, :battery(it))
      if place >= at {
        given == 0
      } else {
        given <= parts[place] and (bank.size == 1 or given == parts[place])
      }
    }

    if parts[at] == 0 { continue }
    [input] = @paths.in_use[id] else panic("a battery that can take a charge has a live input")
    spec before = leftover
    spare_before = leftover.spare[input]
    shortfall = @paths.draw(edit leftover, since, :battery(id), [input], parts[at])
    if bank.size > 1 and shortfall is not none { panic("a bank's parts add up to what reaches it") }
    proof all_comes_through_input(before.promises, leftover.promises, @paths, :battery(id), input)
    net[id] = spare_before - leftover.spare[input]
  }
}

fn Loading.limit(self, plant: Plant, stores: Stores, id: Size) -> Watts {
  claim result == charge_limit(plant, @paths, stores, id)

  :battery(_, charge_watts) = plant.components[id].role else panic("only batteries are recharged")
  has_input = @paths.is_live[id] and not @paths.in_use[id].is_empty()
  if has_input and not stores[id].is_full() { charge_watts } else { 0 }
}

// How much of `wanted` would reach this battery's input. Nothing stays promised.
fn Loading.reaching(self, plant: Plant, id: Size, wanted: Int, edit leftover: Ledger) -> Watts {
  claim leftover.capacity == old leftover.capacity and leftover.promises == old leftover.promises

  input = plant.components[id].inputs[0]
  (since, spare) = (leftover.promises.size, leftover.spare[input])
  _ = @paths.draw(edit leftover, since, :battery(id), [input], min(wanted, spare))
  reached = spare - leftover.spare[input]
  leftover.withdraw_after(since)
  reached
}

// Whether the stores are as they were, but for remainders of less than a second at full power.
pub spec fn is_carried_over(plant: Plant, before: Stores, after: Stores) -> Bool {
  (every id, _ in after { before.has(id) }) and every id, had in before {
    after.get(id) is some(store)
      and store.holds == had.holds
      and (store.stored == had.stored
        or (store.stored == 0 and had.stored < (plant.components.get(id)?.rating else 0)))
  }
}

// For how many of the `seconds` a battery recharges: all of them, or until it's full.
pub spec fn charging_time(charging: [Promise], stores: Stores, seconds: Int, user: User) -> Int {
  :battery(id) = user else return 0
  store = stores.get(id) else return 0
  watts = given_to(charging, user)
  if watts <= 0 { 0 } else { min(seconds, (store.holds - store.stored).ceil_div(watts)) }
}

pub spec fn joules_given(charging: [Promise], stores: Stores, seconds: Int, id: Size) -> Int {
  given_to(charging, :battery(id)) * charging_time(charging, stores, seconds, :battery(id))
}

// The joules that the `counted` promises, of all that are `charging`, draw through a component.
pub spec fn drawn_through(
  counted: [Promise],
  charging: [Promise],
  stores: Stores,
  seconds: Int,
  id: Size,
) -> Int {
  counted.sum(promise => {
    time = charging_time(charging, stores, seconds, promise.user)
    if promise.route.has(id) { promise.watts * time } else { 0 }
  })
}

// The joules that come out of a store. Each battery draws on it only until it's full.
pub spec fn joules_supplied(
  power: Service,
  charging: [Promise],
  stores: Stores,
  seconds: Int,
  id: Size,
) -> Int {
  if not uses_own_supply(power, id) { return 0 }
  carried_by(power.ledger.promises, id) * seconds
    + drawn_through(charging, charging, stores, seconds, id)
}

// Whether each store has lost just what it supplied, and gained what it was given and had room for.
pub spec fn have_run(
  power: Service,
  charging: [Promise],
  seconds: Int,
  before: Stores,
  after: Stores,
) -> Bool {
  (every id, _ in after { before.has(id) }) and every id, had in before {
    gain = joules_given(charging, before, seconds, id)
      - joules_supplied(power, charging, before, seconds, id)
    after.get(id) is some(store)
      and store.holds == had.holds
      and store.stored == min(had.stored + gain, had.holds)
  }
}

// Whether the sharing may have to change within a second of this time: a store may run out, or a
// battery that fills up may free a full component for the others, or change how its bank's load is
// divided.
pub spec fn may_change(
  plant: Plant,
  power: Service,
  charging: [Promise],
  stores: Stores,
  seconds: Int,
) -> Bool {
  (any id, store in stores { store.stored < supplied(power, charging, id) * (seconds + 1) })
    or fills_a_component(power, charging)
    or divides_a_bank(plant, power, charging)
}

// How long some stores ran for, and how they were recharged.
pub data Run { seconds: Seconds, charging: ProofOnly<List<Promise>> }

// Runs the stores until the sharing may change, or for `most` seconds if that's sooner. If any
// can't last one more second, they're emptied and no time passes, so that their loads can move to
// another source with no gap.
pub fn Loading.run(self, plant: Plant, edit stores: Stores, most: Seconds) -> Run {
  proved require is_rated(@power, plant) and most > 0
  claim result.seconds <= most and is_recharging(plant, @power, result.charging)
  claim is_recharge_divided(plant, @power, result.charging)
  claim are_banks_even(plant, @power.paths, old stores, result.charging)
  claim if result.seconds == 0 {
    is_carried_over(plant, old stores, stores)
  } else {
    have_run(@power, result.charging, result.seconds, old stores, stores)
  }

  // Every stop costs a pass over the whole site, so there's none without a reason.
  claim result.seconds == most
    or may_change(plant, @power, result.charging, old stores, result.seconds)

  rates = @rates(plant, stores)
  seconds = steady_seconds(stores, rates, most)
  if seconds == 0 {
    exhaust_low(edit stores, rates.net)
  } else {
    add_all(edit stores, rates.gains(proof_only(plant), @power, stores, seconds))
  }

  Run { seconds, charging: proof_only(rates.charging) }
}

spec fn can_last(stores: Stores, net: Map<Size, NetWatts>, seconds: Int) -> Bool {
  every id, rate in net {
    stores.get(id) is some(store) and -rate * seconds <= store.stored
  }
}

// Whether some store can't keep its rate up for one second more than this.
spec fn runs_out(stores: Stores, net: Map<Size, NetWatts>, seconds: Int) -> Bool {
  any id, rate in net {
    rate < 0 and stores.get(id) is some(store) and store.stored < -rate * (seconds + 1)
  }
}

// How long the sharing stays as it is, to a limit of `most`. A battery that competes with no other
// can fill up meanwhile, since they'd all get just what they had.
fn steady_seconds(stores: Stores, rates: Rates, most: Seconds) -> Seconds {
  proved require every id, _ in rates.net { stores.has(id) }
  claim result <= most and can_last(stores, rates.net, result)
  claim result == most or not rates.competing.is_empty() or runs_out(stores, rates.net, result)

  var seconds = most
  for id, rate in rates.net {
    invariant every done, its_rate in rates.net {
      _rest.has(done) or its_rate >= 0 or seconds <= stores[done].stored / -its_rate
    }

    if rate > 0 and not rates.competing.has(:battery(id)) { continue }
    if stores[id].seconds_at(rate) is some(limit) { seconds = min(seconds, limit) }
  }

  seconds
}

fn exhaust_low(edit stores: Stores, rates: Map<Size, NetWatts>) {
  claim every id, _ in stores { (old stores).has(id) }
  claim every id, had in old stores {
    stores.get(id) is some(store)
      and store.holds == had.holds
      and store.stored == if had.stored < -(rates.get(id) else 0) { 0 } else { had.stored }
  }

  for id, edit store in stores {
    if rates.get(id) is some(rate) and store.stored < -rate { store.exhaust() }
  }
}

// The joules that each store gains in this time, which are negative for one that supplies.
fn Rates.gains(
  self,
  plant: ProofOnly<Plant>,
  power: ProofOnly<Service>,
  stores: Stores,
  seconds: Seconds,
) -> Map<Size, Int> {
  proved require are_rates_of(self, plant, power, stores) and can_last(stores, @net, seconds)
  claim every id, store in stores {
    gain = result.get(id) else 0
    store.stored + gain >= 0
      and gain
        == joules_given(@charging, stores, seconds, id)
          - joules_supplied(power, @charging, stores, seconds, id)
  }

  var gains = Map<Size, Int>()
  gains.reserve(@net.size)
  for id, rate in @net {
    invariant every other: Size {
      (gains.get(other) else 0)
        == if _rest.has(other) { 0 } else { @full_rate_gain(stores, seconds, other) }
    }

    time = if rate > 0 { @time_to_charge(stores, seconds, :battery(id)) } else { seconds }
    gains[id] = rate * time
  }

  // A store keeps what a battery didn't take once it was full.
  for at, promise in @charging {
    invariant every id, _ in stores {
      kept = (gains.get(id) else 0) - @full_rate_gain(stores, seconds, id)
      kept >= 0
        and kept
          == if uses_own_supply(power, id) {
            carried_by(@charging[..at], id) * seconds
              - drawn_through(@charging[..at], @charging, stores, seconds, id)
          } else {
            0
          }
    }

    source = promise.route[promise.route.size - 1]
    prove every id: Size {
      (id == source) == (promise.route.has(id) and uses_own_supply(power, id))
    }

    if not stores.has(source) { continue }
    idle = seconds - @time_to_charge(stores, seconds, promise.user)
    gains.get_or_insert(source, 0) += promise.watts * idle
  }

  gains
}

// What a store would gain if the batteries that it recharges drew on it for all of the time.
spec fn Rates.full_rate_gain(self, stores: Stores, seconds: Int, id: Size) -> Int {
  rate = @net.get(id) else 0
  if rate > 0 { joules_given(@charging, stores, seconds, id) } else { rate * seconds }
}

fn Rates.time_to_charge(self, stores: Stores, most: Seconds, user: User) -> Int {
  claim 0 <= result <= most
  claim if user is :battery(id) and (@net.get(id) else 0) == given_to(@charging, user) {
    result == charging_time(@charging, stores, most, user)
  }

  :battery(id) = user else panic("only batteries are recharged")
  min(most, stores[id].seconds_at(@net[id]) else 0)
}

fn add_all(edit stores: Stores, gains: Map<Size, Int>) {
  proved require every id, store in stores { store.stored + (gains.get(id) else 0) >= 0 }
  claim every id, _ in stores { (old stores).has(id) }
  claim every id, had in old stores {
    stores.get(id) is some(store)
      and store.holds == had.holds
      and store.stored == min(had.stored + (gains.get(id) else 0), had.holds)
  }

  for id, edit store in stores {
    if gains.get(id) is some(joules) { store.add(joules) }
  }
}
