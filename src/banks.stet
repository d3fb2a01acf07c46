// Finds the batteries that recharge as one load. recharging.stet says how they do.
//
// Batteries that feed only one sharing switch, the same one, and have the same input, are a bank.
// Any other battery is counted as a bank of one.
import ./plant { Component, Rack }

pub spec fn feeds_only(components: [Component], racks: [Rack], id: Size, switch: Size) -> Bool {
  (every rack in racks { not rack.load.cords.has(id) }) and every user, it in components {
    (user == switch or not it.inputs.has(id))
      and if it.role is :cooler(load) { not load.cords.has(id) }
  }
}

spec fn is_battery_on(components: [Component], id: Size, switch: Size) -> Bool {
  components.get(id)?.role is some(:battery(_, _))
    and components.get(switch) is some(bus)
    and bus.role is :switch(:sharing)
    and bus.inputs.has(id)
}

// Whether this is a battery that feeds only this sharing switch.
pub spec fn is_module(components: [Component], racks: [Rack], id: Size, switch: Size) -> Bool {
  opaque

  is_battery_on(components, id, switch) and feeds_only(components, racks, id, switch)
}

// Whether the batteries are just the bank of `id`, in the order that their switch lists them.
pub spec fn is_bank_of(components: [Component], racks: [Rack], id: Size, bank: [Size]) -> Bool {
  opaque

  ((every switch: Size { not is_module(components, racks, id, switch) }) and bank == [id])
    or any switch: Size {
      is_module(components, racks, id, switch)
        and bank == components[switch].inputs.filter(it => {
          is_module(components, racks, it, switch)
            and components[it].inputs == components[id].inputs
        })
    }
}

// Whether each is a whole bank, and no battery is there twice.
pub spec fn are_banks(components: [Component], racks: [Rack], banks: [List<Size>]) -> Bool {
  every at, bank in banks {
    not bank.is_empty() and bank.all_distinct(id => id) and every id in bank {
      is_bank_of(components, racks, id, bank)
        and every earlier in 0..at { not banks[earlier].has(id) }
    }
  }
}

// Each bank comes in the turn of whichever of its batteries is first in `batteries`.
pub fn find_banks(components: [Component], racks: [Rack], batteries: [Size]) -> List<List<Size>> {
  proved require every component in components { component.inputs.all_distinct(id => id) }
  claim are_banks(components, racks, result)

  switches = switches_of_modules(components, racks)
  var banks = List<List<Size>>(), seen = Set<Size>()
  for id in batteries {
    invariant are_banks(components, racks, banks)
    invariant every other: Size {
      seen.has(other) == any bank in banks { bank.has(other) }
    }

    if seen.has(id) { continue }
    bank = bank_with(components, proof_only(racks), switches, id)
    seen.extend(bank)
    banks.push(bank)
  }

  banks
}

fn bank_with(
  components: [Component],
  racks: ProofOnly<List<Rack>>,
  switches: [Size?],
  id: Size,
) -> List<Size> {
  proved require are_switches(components, racks, switches)
  proved require every component in components { component.inputs.all_distinct(it => it) }
  claim result.has(id) and result.all_distinct(it => it)
  claim every it in result { is_bank_of(components, racks, it, result) }

  switch = switches[id] else return [id]
  components[switch].inputs.filter(it => {
    switches[it] == switch and components[it].inputs == components[id].inputs
  })
}

spec fn are_switches(components: [Component], racks: [Rack], switches: [Size?]) -> Bool {
  switches.size == components.size and every id, found in switches {
    every switch: Size {
      (found == switch) == is_module(components, racks, id, switch)
    }
  }
}

// For each battery that feeds only a sharing switch, that switch.
fn switches_of_modules(components: [Component], racks: [Rack]) -> List<Size?> {
  claim are_switches(components, racks, result)

  // Each begins as the last sharing switch that the battery feeds, and any other use rules it out.
  var switches = List<Size?>.filled(components.size, none)
  for user, component in components {
    invariant switches.size == components.size and every id, found in switches {
      if found is some(switch) {
        is_battery_on(components, id, switch)
      } else {
        every earlier in 0..user { not is_battery_on(components, id, earlier) }
      }
    }

    if component.role is not :switch(:sharing) { continue }
    for id in component.inputs {
      if components[id].role is :battery(_, _) { switches[id] = user }
    }
  }

  spec fed = switches
  for user, component in components {
    invariant switches.size == fed.size and every id, found in switches {
      found
        == if fed[id] is some(switch) and feeds_only(components[..user], [], id, switch) {
          fed[id]
        } else {
          none
        }
    }

    spec before = switches
    for at, input in component.inputs {
      invariant switches.size == fed.size and every id, found in switches {
        found
          == if component.inputs[..at].has(id) and before[id] != user { none } else { before[id] }
      }

      if switches[input] != user { switches[input] = none }
    }

    if component.role is :cooler(load) { rule_out(edit switches, load.cords) }
  }

  for at, rack in racks {
    invariant switches.size == fed.size and every id, found in switches {
      found
        == if fed[id] is some(switch) and feeds_only(components, racks[..at], id, switch) {
          fed[id]
        } else {
          none
        }
    }

    rule_out(edit switches, rack.load.cords)
  }

  switches
}

fn rule_out(edit switches: List<Size?>, cords: [Size]) {
  claim switches.size == (old switches).size
  claim every id, had in old switches {
    switches[id] == if cords.has(id) { none } else { had }
  }

  for cord in cords { switches[cord] = none }
}
