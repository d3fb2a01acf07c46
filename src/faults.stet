// Explains why a rack lacks power or cooling.
import ./allocation { Allocation, Lack }
import ./plant { Plant }

pub table Trouble | phrase: Str {
  failed          | "has failed"
  blacked_out     | "is blacked out"
  starting        | "is still starting"
  out_of_fuel     | "is out of fuel"
  empty           | "is empty"
  unpowered       | "has no power"
  overloaded      | "is overloaded"
}

pub data Fault { component: Text, trouble: Trouble }

// Lists what's wrong upstream of the rack, following each connection outward in turn.
pub fn explain(plant: Plant, allocation: Allocation, rack: plant.Rack, lack: Lack) -> List<Fault> {
  var seen = Set<Size>(), full = Set.of(lack.shortfall.full)
  var pending = (if lack.need is :power { rack.load.cords } else { rack.coolers }).reversed()
  while pending.pop() is some(id) {
    if seen.has(id) { continue }
    seen.add(id)

    component = plant.components[id]
    if component.role is :cooler(load) and allocation.cooler_shortfalls.get(id) is some(shortfall) {
      full.extend(shortfall.full)
      pending.extend(load.cords.reversed())
    } else if allocation.conditions[id].is_working() {
      pending.extend(component.inputs.reversed())
    }
  }

  seen.filter_map(id => Fault {
    component: plant.components[id].name,
    trouble: try trouble_with(plant.components[id], id, allocation, full),
  })
}

fn trouble_with(
  component: plant.Component,
  id: Size,
  allocation: Allocation,
  full: Set<Size>,
) -> Trouble? {
  match allocation.conditions[id] {
    :failed => :failed
    :blacked_out => :blacked_out
    :starting => :starting
    :out_of_fuel => :out_of_fuel
    :unpowered => :unpowered
    :relay if component.kind is :battery and not allocation.power.paths.is_live[id] => :empty
    :source | :relay if full.has(id) => :overloaded
    :source | :relay | :stopped => none
  }
}
