// The terms that running the stores is claimed in.
part of energy

// Whether a component has no live input, so that all it carries comes from itself.
pub spec fn uses_own_supply(power: Service, id: Int) -> Bool {
  power.paths.in_use.get(id) is some(inputs) and inputs.is_empty()
}

// The watts that come out of a store: all that its component carries while it has no live input.
pub spec fn supplied(power: Service, charging: [Promise], id: Int) -> Int {
  if uses_own_supply(power, id) {
    carried_by(power.ledger.promises, id) + carried_by(charging, id)
  } else {
    0
  }
}

pub spec fn net_watts(power: Service, charging: [Promise], id: Size) -> Int {
  given_to(charging, :battery(id)) - supplied(power, charging, id)
}

// Whether these are the stores' rates, with these loads.
spec fn are_rates_of(rates: Rates, plant: Plant, power: Service, stores: Stores) -> Bool {
  is_recharge_of(plant, power, stores, rates.charging)
    and (every id, _ in stores {
      (rates.net.get(id) else 0) == net_watts(power, rates.charging, id)
    })
    and (every id, rate in rates.net {
      stores.get(id) is some(store)
        and (rate <= 0 or not store.is_full())
        and id < plant.components.size
        and -rate <= plant.components[id].rating
    })
    and every id, inputs in power.paths.in_use {
      if inputs.is_empty() { given_to(rates.charging, :battery(id)) == 0 }
    }
}

// Whether the stores are as they were, but for remainders of less than a second at full power.
pub spec fn is_carried_over(plant: Plant, before: Stores, after: Stores) -> Bool {
  (every id, _ in after { before.has(id) }) and every id, had in before {
    after.get(id) is some(store)
      and store.holds == had.holds
      and (store.stored == had.stored
        or (store.stored == 0 and had.stored < (plant.components.get(id)?.rating else 0)))
  }
}

// For how many of the `seconds` a battery recharges: all of them, or until it's full.
pub spec fn charging_time(charging: [Promise], stores: Stores, seconds: Int, user: User) -> Int {
  :battery(id) = user else return 0
  store = stores.get(id) else return 0
  watts = given_to(charging, user)
  if watts <= 0 { 0 } else { min(seconds, (store.holds - store.stored).ceil_div(watts)) }
}

pub spec fn joules_given(charging: [Promise], stores: Stores, seconds: Int, id: Size) -> Int {
  given_to(charging, :battery(id)) * charging_time(charging, stores, seconds, :battery(id))
}

// The joules that the `counted` promises, of all that are `charging`, draw through a component.
pub spec fn drawn_through(
  counted: [Promise],
  charging: [Promise],
  stores: Stores,
  seconds: Int,
  id: Size,
) -> Int {
  counted.sum(promise => {
    time = charging_time(charging, stores, seconds, promise.user)
    if promise.route.has(id) { promise.watts * time } else { 0 }
  })
}

// The joules that come out of a store. Each battery draws on it only until it's full.
pub spec fn joules_supplied(
  power: Service,
  charging: [Promise],
  stores: Stores,
  seconds: Int,
  id: Size,
) -> Int {
  if not uses_own_supply(power, id) { return 0 }
  carried_by(power.ledger.promises, id) * seconds
    + drawn_through(charging, charging, stores, seconds, id)
}

// Whether each store has lost just what it supplied, and gained what it was given and had room for.
pub spec fn have_run(
  power: Service,
  charging: [Promise],
  seconds: Int,
  before: Stores,
  after: Stores,
) -> Bool {
  (every id, _ in after { before.has(id) }) and every id, had in before {
    gain = joules_given(charging, before, seconds, id)
      - joules_supplied(power, charging, before, seconds, id)
    after.get(id) is some(store)
      and store.holds == had.holds
      and store.stored == min(had.stored + gain, had.holds)
  }
}

// Whether the flow of power may have to change within a second of this time: a store may run out,
// or a battery that fills up may free a full component for the others, or change how its bank's
// load is divided.
pub spec fn may_change(
  plant: Plant,
  power: Service,
  charging: [Promise],
  stores: Stores,
  seconds: Int,
) -> Bool {
  (any id, store in stores { store.stored < supplied(power, charging, id) * (seconds + 1) })
    or fills_a_component(power, charging)
    or divides_a_bank(plant, power, charging)
}

spec fn can_last(stores: Stores, net: Map<Size, NetWatts>, seconds: Int) -> Bool {
  every id, rate in net {
    stores.get(id) is some(store) and -rate * seconds <= store.stored
  }
}

// Whether some store can't keep its rate up for one second more than this.
spec fn runs_out(stores: Stores, net: Map<Size, NetWatts>, seconds: Int) -> Bool {
  any id, rate in net {
    rate < 0 and stores.get(id) is some(store) and store.stored < -rate * (seconds + 1)
  }
}

// What a store would gain if the batteries that it recharges drew on it for all of the time.
spec fn Rates.full_rate_gain(self, stores: Stores, seconds: Int, id: Size) -> Int {
  rate = @net.get(id) else 0
  if rate > 0 { joules_given(@charging, stores, seconds, id) } else { rate * seconds }
}
