// Allocates a site's power and cooling at one instant.
part proofs/allocation

import ./heat { Plan, is_fair, is_laid_on, is_most_possible, is_way_to_cool, watts_of }
import ./ledger { Ledger, Promise, User, given_to }
import ./plant { Load, Plant }
import ./routing {
  Paths, Shortfall, blames_only_full, describes, has_live, is_complete, is_each_even,
}
import ./supply { Condition }

pub type Need = power | cooling
pub data Lack { need: Need, shortfall: Shortfall }

// The live paths of power or of cooling, and what has been promised along them.
pub data Service { paths: Paths, ledger: Ledger }

pub data Allocation {
  conditions: List<Condition>,  // with the coolers that got power now working
  power: Service,
  cooling: Service,
  cooler_shortfalls: Map<Size, Shortfall>,
  lacks: List<Lack?>,  // none for each rack that's protected
}

pub spec fn is_served(service: Service, user: User, starts: [Size], watts: Int) -> Bool {
  given_to(service.ledger.promises, user) >= watts and has_live(service.paths, starts)
}

// Whether the service is limited by the ratings, and follows the conditions.
pub spec fn is_faithful(service: Service, plant: Plant, conditions: [Condition]) -> Bool {
  service.ledger.capacity == plant.components.map(component => component.rating)
    and describes(service.paths, plant, conditions)
}

// Whether the service has the plant's components, with their ratings.
pub spec fn is_rated(power: Service, plant: Plant) -> Bool {
  power.ledger.capacity == plant.components.map(component => component.rating)
    and power.paths.is_live.size == plant.components.size
}

// Whether each promise follows live components, from what its user is connected to, to a source.
pub spec fn is_wired(service: Service, plant: Plant, need: Need) -> Bool {
  every promise in service.ledger.promises {
    is_complete(service.paths, connections(plant, promise.user, need), promise.route)
  }
}

pub spec fn connections(plant: Plant, user: User, need: Need) -> [Size] {
  match user {
    :rack(at) if at < plant.racks.size => if need is :power {
      plant.racks[at].load.cords
    } else {
      plant.racks[at].coolers
    }
    :cooler(id) if id < plant.components.size => if plant.components[id].role is :cooler(load) {
      load.cords
    } else {
      []
    }
    else => []
  }
}

// Whether each sharing switch divides each load equally.
pub spec fn is_divided(power: Service) -> Bool {
  is_each_even(power.paths, power.ledger.spare, power.ledger.promises)
}

// Whether no rack or cooler is given more power than it draws.
pub spec fn is_within_loads(plant: Plant, power: Service) -> Bool {
  opaque

  every user: User {
    given_to(power.ledger.promises, user) <= watts_drawn(plant, user)
  }
}

pub spec fn watts_drawn(plant: Plant, user: User) -> Int {
  match user {
    :rack(at) => plant.racks.get(at)?.load.watts else 0
    :cooler(id) => if plant.components.get(id)?.role is some(:cooler(load)) {
      load.watts
    } else {
      0
    }
    :battery(_) => 0
  }
}

// Whether every working cooler has all of its watts.
pub spec fn coolers_have_power(plant: Plant, conditions: [Condition], power: Service) -> Bool {
  conditions.size == plant.components.size and every id, component in plant.components {
    if component.role is :cooler(load) and conditions[id].is_working() {
      is_served(power, :cooler(id), load.cords, load.watts)
    }
  }
}

pub spec fn needs_its_chillers(plant: Plant, conditions: [Condition]) -> Bool {
  every id, component in plant.components {
    if component.role is :cooler(_) and conditions.get(id) == :source {
      component.inputs.is_empty()
    }
  }
}

pub spec fn blames_only_full_coolers(lacks: [Lack?], cooling: Service) -> Bool {
  every lack in lacks {
    if lack is some(found) and found.need is :cooling {
      blames_only_full(found.shortfall, cooling.ledger.spare)
    }
  }
}

// Whether some other use of the working coolers would cool the rack, and leave each of the
// `earlier` racks all that it has.
pub spec fn could_be_cooled(plant: Plant, cooling: Service, earlier: [Size], at: Size) -> Bool {
  opaque

  at < plant.racks.size
    and has_live(cooling.paths, plant.racks[at].coolers)
    and any other: List<Promise> {
      is_way_to_cool(plant, cooling.paths, other)
        and given_to(other, :rack(at)) >= plant.racks[at].load.watts
        and every rack in earlier {
          given_to(other, :rack(rack)) >= given_to(cooling.ledger.promises, :rack(rack))
        }
    }
}

// Serves the coolers, and then the racks in `order`. Each cooler starts as failed or unpowered.
pub fn allocate(plant: Plant, conditions: [Condition], order: [Size]) -> Allocation {
  require conditions.size == plant.components.size
  require every id, component in plant.components {
    if component.role is :cooler(_) { not conditions[id].is_working() }
  }

  proved require order.all_distinct(at => at)

  // A rack is protected only while it has all of its watts, and as much cooling.
  claim result.lacks.size == plant.racks.size
  claim every at, rack in plant.racks {
    if result.lacks[at] is none {
      is_served(result.power, :rack(at), rack.load.cords, rack.load.watts)
        and is_served(result.cooling, :rack(at), rack.coolers, rack.load.watts)
    }
  }

  // No rack is failed for cooling that it could have had without taking any from an earlier rack.
  claim every place, at in order {
    if result.lacks[at]?.need == :cooling {
      not could_be_cooled(plant, result.cooling, order[..place], at)
    }
  }

  // Nor does a rack hold cooling that it has no use for.
  claim every at, rack in plant.racks {
    given_to(result.cooling.ledger.promises, :rack(at))
      <= if result.lacks[at]?.need == :power { 0 } else { rack.load.watts }
  }

  // A cooler is blamed for a shortfall only if it's full, even after the later racks are served.
  claim blames_only_full_coolers(result.lacks, result.cooling)

  // Cooling counts only while it has power.
  claim coolers_have_power(plant, result.conditions, result.power)
  claim is_faithful(result.power, plant, conditions) and is_wired(result.power, plant, :power)
  claim is_faithful(result.cooling, plant, result.conditions)
    and is_wired(result.cooling, plant, :cooling)
  claim every id, had in conditions { had is :unpowered or result.conditions[id] == had }

  claim is_divided(result.power) and is_within_loads(plant, result.power)

  // A cooler that lists chillers can't get its heat outside without them.
  claim needs_its_chillers(plant, result.conditions)

  var power = Service.new(plant, conditions), running = copy conditions
  var cooler_shortfalls = Map<Size, Shortfall>()
  proof routing.no_loads_are_even(power.paths, power.ledger.spare)
  for at, id in plant.coolers {
    invariant is_within_loads(plant, power)
    invariant is_divided(power) and every promise in power.ledger.promises {
      promise.user is :cooler(served) and plant.coolers[..at].has(served)
    }

    if conditions[id] is not :unpowered { continue }
    cooler = plant.components[id]
    :cooler(load) = cooler.role else panic("only coolers are listed as coolers")
    if power.give_power(plant, :cooler(id), load) is some(shortfall) {
      cooler_shortfalls[id] = shortfall
    } else {
      running[id] = if cooler.inputs.is_empty() { :source } else { :relay }
    }
  }

  // A rack that lacks cooling keeps its power, since it still drains the batteries.
  unserved: Lack? = Lack { need: :power, shortfall: Shortfall { full: [] } }
  var lacks = List.filled(plant.racks.size, unserved), powered = List<Size>()
  for place, at in order {
    invariant is_part_of(powered, order[..place])
    invariant every other in order[..place] { other < plant.racks.size }
    invariant coolers_have_power(plant, running, power)
    invariant is_within_loads(plant, power)
    invariant is_divided(power) and every promise in power.ledger.promises {
      if promise.user is :rack(served) { order[..place].has(served) }
    }

    invariant every other, rack in plant.racks {
      if powered.has(other) {
        is_served(power, :rack(other), rack.load.cords, rack.load.watts)
      }
    }

    if power.give_power(plant, :rack(at), plant.racks[at].load) is some(shortfall) {
      lacks[at] = Lack { need: :power, shortfall }
    } else {
      powered.push(at)
    }
  }

  cooling = cool(plant, running, powered, edit lacks)
  prove every place, at in order {
    if lacks[at]?.need == :cooling { not could_be_cooled(plant, cooling, order[..place], at) }
  } by {
    earlier_racks_only_hinder(plant, cooling, lacks, powered, order, place)
  }

  Allocation { conditions: running, power, cooling, cooler_shortfalls, lacks }
}

// Allocates the cooling to the `powered` racks, and sets what each of those lacks.
fn cool(plant: Plant, running: [Condition], powered: [Size], edit lacks: List<Lack?>) -> Service {
  proved require lacks.size == plant.racks.size and running.size == plant.components.size
  proved require powered.all_distinct(at => at) and every at in powered { at < plant.racks.size }
  proved require every lack in lacks { lack?.need == :power }
  claim is_faithful(result, plant, running) and is_wired(result, plant, :cooling)
  claim lacks.size == plant.racks.size and blames_only_full_coolers(lacks, result)
  claim every at, rack in plant.racks {
    (powered.has(at) or lacks[at] == (old lacks)[at])
      and if lacks[at] is none { is_served(result, :rack(at), rack.coolers, rack.load.watts) }
  }

  claim is_cooled_if_possible(plant, result, lacks, powered)
  claim every at, rack in plant.racks {
    given_to(result.ledger.promises, :rack(at))
      <= if lacks[at]?.need == :power { 0 } else { rack.load.watts }
  }

  var cooling = Service.new(plant, running), plan = Plan.new(plant, cooling.paths, powered)
  spec quotas = plan.quotas
  for place, at in powered {
    invariant every other, rack in plant.racks {
      if powered[..place].has(other) {
        lacks[other]?.need != :power
          and given_to(cooling.ledger.promises, :rack(other)) <= rack.load.watts
      } else {
        given_to(cooling.ledger.promises, :rack(other)) == 0
      }
    }

    invariant every later in place..powered.size {
      plan.quotas[powered[later]] == quotas[powered[later]]
    }

    lacks[at] = if cooling.give_cooling(plant, edit plan, at) is some(shortfall) {
      Lack { need: :cooling, shortfall }
    } else {
      none
    }

    proof no_rack_exceeds_its_quota(plant, running, cooling, quotas, powered, place)
  }

  prove every place, at in powered {
    if lacks[at] is not none { not could_be_cooled(plant, cooling, powered[..place], at) }
  } by {
    short_quota_is_all_there_is(plant, cooling, quotas, powered, place)
  }

  cooling
}

fn Service.new(plant: Plant, conditions: [Condition]) -> Service {
  ratings = plant.components.map(component => component.rating)
  Service { paths: Paths.new(plant, conditions), ledger: Ledger.new(ratings) }
}

// Whether `after` differs only in having promised more.
spec fn extends(before: Service, after: Service) -> Bool {
  after.paths == before.paths
    and after.ledger.capacity == before.ledger.capacity
    and every user: User {
      given_to(after.ledger.promises, user) >= given_to(before.ledger.promises, user)
    }
}

fn Service.give_power(edit self, plant: Plant, user: User, load: Load) -> Shortfall? {
  proved require load.cords == connections(plant, user, :power), is_wired(self, plant, :power)
  proved require is_divided(self) and every promise in @ledger.promises { promise.user != user }
  proved require load.watts == watts_drawn(plant, user) and is_within_loads(plant, self)
  claim extends(old self, self) and is_wired(self, plant, :power) and is_within_loads(plant, self)
  claim if result is none { is_served(self, user, load.cords, load.watts) }
  claim is_divided(self)
  claim every promise in @ledger.promises {
    promise.user == user or (old @ledger.promises).has(promise)
  }

  shortfall = @paths.power(edit @ledger, user, load)
  spec before = old @ledger
  spec added = @ledger.promises[before.promises.size..]
  prove @ledger.promises == before.promises + added
  proof routing.load_keeps_each_even(
    @paths, before.spare, @ledger.spare, before.promises, added, user,
  )
  shortfall
}

fn Service.give_cooling(edit self, plant: Plant, edit plan: Plan, at: Size) -> Shortfall? {
  require at < plant.racks.size
  proved require is_wired(self, plant, :cooling)
    and is_for_racks(self)
    and is_laid_on(@paths, plant)
  proved require plan.fits(plant, @paths, @ledger.spare)
    and at < plan.quotas.size
    and plan.quotas[at] is not none
  claim extends(old self, self) and is_wired(self, plant, :cooling)
  claim if result is none {
    is_served(self, :rack(at), plant.racks[at].coolers, plant.racks[at].load.watts)
  }

  claim if result is some(shortfall) { blames_only_full(shortfall, @ledger.spare) }
  claim is_for_racks(self) and plan.quotas == (old plan.quotas).with_item_at(at, none)
  claim result is none or is_short(plant, @paths, old plan.quotas, at)

  claim every user: User {
    given_to(@ledger.promises, user)
      <= given_to(old @ledger.promises, user)
        + if user == :rack(at) { plant.racks[at].load.watts } else { 0 }
  }

  // The rest of the plan still fits, unless the rack found more than its quota.
  spec quota = watts_of(old plan.quotas, at)
  claim given_to(@ledger.promises, :rack(at)) >= quota
  claim plan.fits(plant, @paths, @ledger.spare)
    or (quota < plant.racks[at].load.watts and given_to(@ledger.promises, :rack(at)) > quota)
  claim every id, had in old @ledger.spare { @ledger.spare[id] <= had }

  rack = plant.racks[at]
  booked = plan.book(plant, @paths, edit @ledger, at)

  // The plan leaves no way for any more, so asking for the rest only finds what's full.
  since = @ledger.promises.size
  @paths.draw(edit @ledger, since, :rack(at), rack.coolers, rack.load.watts - booked)
}
