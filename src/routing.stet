// Finds routes for loads through the live components, and books them in a ledger.
part sharing, proofs/sharing

import ./ledger { Ledger, Promise, Route, User, carried_by, given_to }
import ./plant { Load, Plant }
import ./site { Watts }
import ./supply { Condition }

pub type Paths {
  pub readonly is_live: List<Bool>,
  pub readonly in_use: List<List<Size>>,  // the inputs that each component draws from
  pub readonly divides: List<Bool>,       // whether each is a sharing switch with several of those
  has_sharing: Bool,                      // so that other sites needn't look for one on each route
}
  claim @in_use.size == @is_live.size == @divides.size
  claim every id, inputs in @in_use {
    every input in inputs { input < id and @is_live[input] }
  }
  claim every id, inputs in @in_use {
    if @divides[id] { @has_sharing and inputs.all_distinct(input => input) }
  }

pub fn Paths.new(plant: Plant, conditions: [Condition]) -> Paths {
  require conditions.size == plant.components.size
  claim describes(result, plant, conditions)

  is_live = supply.trace_live(plant, conditions)
  var in_use = List<List<Size>>()
  for component in plant.components { in_use.push(supply.inputs_in_use(component, is_live)) }
  divides = List.filled_by(in_use.size, id => {
    plant.components[id].role is :switch(:sharing) and in_use[id].size > 1
  })

  Paths { is_live, in_use, has_sharing: divides.has(true), divides }
}

pub spec fn describes(paths: Paths, plant: Plant, conditions: [Condition]) -> Bool {
  supply.is_traced(plant, conditions, paths.is_live) and every id, component in plant.components {
    (every input in paths.in_use[id] { component.inputs.has(input) })
      and (if paths.in_use[id].is_empty() and paths.is_live[id] { conditions[id] is :source })
      and (if component.role is :switch(:transfer) { paths.in_use[id].size <= 1 })
      and paths.divides[id] == (component.role is :switch(:sharing) and paths.in_use[id].size > 1)
      and supply.uses_live_inputs(component, paths.is_live, paths.in_use[id])
  }
}

pub spec fn has_live(paths: Paths, ids: [Size]) -> Bool {
  any id in ids { id < paths.is_live.size and paths.is_live[id] }
}

// Whether the components are all live, and each draws from the next.
pub spec fn is_chain(paths: Paths, route: [Size]) -> Bool {
  (every id in route { id < paths.is_live.size and paths.is_live[id] })
    and every i in 1..route.size { paths.in_use[route[i - 1]].has(route[i]) }
}

// Whether the route leads from one of `starts` all the way to a source.
pub spec fn is_complete(paths: Paths, starts: [Size], route: [Size]) -> Bool {
  route.size > 0
    and starts.has(route[0])
    and is_chain(paths, route)
    and paths.in_use[route[route.size - 1]].is_empty()
}

// Whether `after` only adds promises to `before`, all for this user and over complete routes.
pub spec fn adds_routes(
  before: [Promise],
  after: [Promise],
  paths: Paths,
  user: User,
  starts: [Size],
) -> Bool {
  before.size <= after.size
    and after[..before.size] == before
    and every i in before.size..after.size {
      after[i].user == user and is_complete(paths, starts, after[i].route)
    }
}

// A load didn't get all that it needs. If nothing is full, nothing that it's connected to is live.
pub data Shortfall { full: List<Size> }

// Whether all that the shortfall blames has nothing to spare.
pub spec fn blames_only_full(shortfall: Shortfall, spare: [Watts]) -> Bool {
  every id in shortfall.full { id < spare.size and spare[id] == 0 }
}

type Search = found(Route) | blocked(Shortfall)

// Finds the first route that has capacity to spare, trying inputs in the order they're listed.
// Without `inline`, grading is 3% slower.
inline fn Paths.find_route(self, spare: [Watts], starts: [Size]) -> Search {
  claim if result is :found(route) { is_complete(self, starts, route) }
  claim if result is :blocked(shortfall) { blames_only_full(shortfall, spare) }
  claim if result is :blocked(_) {
    every start in starts { not has_room(self, spare, start) }
  }

  var route = List<Size>(), dead_ends = Set<Size>(), full = List<Size>()
  route.reserve(8)  // so that most routes never have to grow
  loop {
    invariant is_chain(self, route) and (route.is_empty() or starts.has(route[0]))
    invariant every id in dead_ends { not has_room(self, spare, id) }

    choices = if route.last() is some(last) { @in_use[last][..] } else { starts }
    if choices.is_empty() and not route.is_empty() { return :found(route) }

    if choices.first_where(id => @is_live[id] and not dead_ends.has(id)) is some(next) {
      if spare[next] > 0 {
        route.push(next)
      } else {
        full.push(next)
        dead_ends.add(next)
      }
    } else {
      dead_ends.add(route.pop() else return :blocked(Shortfall { full }))
    }
  }
}

// Promises `watts` from `starts`, filling each before the next. If they don't have that much, the
// user keeps what there was. A sharing switch counts the promises from position `since` on as part
// of the same load.
pub fn Paths.draw(
  self,
  edit ledger: Ledger,
  since: Size,
  user: User,
  starts: [Size],
  watts: Watts,
) -> Shortfall? {
  proved require since <= ledger.promises.size
    and is_even(self, ledger.spare, ledger.promises[since..])
  claim ledger.capacity == old ledger.capacity
  claim adds_routes(old ledger.promises, ledger.promises, self, user, starts)
  claim is_even(self, ledger.spare, ledger.promises[since..])
  claim if result is none {
    given_to(ledger.promises, user) == given_to(old ledger.promises, user) + watts
      and has_live(self, starts)
  }

  claim if result is some(shortfall) { blames_only_full(shortfall, ledger.spare) }
  claim if watts == 0 and has_live(self, starts) { result is none }
  claim given_to(ledger.promises, user) <= given_to(old ledger.promises, user) + watts
  claim every id, had in old ledger.spare {
    had - ledger.spare[id] <= given_to(ledger.promises, user) - given_to(old ledger.promises, user)
  }

  // Even a load of no watts needs a live connection.
  if not starts.any(start => @is_live[start]) { return Shortfall { full: [] } }

  var missing = watts
  while missing > 0 {
    invariant given_to(ledger.promises, user) + missing
      == given_to(old ledger.promises, user) + watts

    match take @find_route(ledger.spare, starts) {
      :found(route) if @has_sharing and route.any(id => @divides[id]) =>
        missing -= @promise_divided(edit ledger, since, user, missing, route)
      :found(route) => {
        spec before = ledger
        missing -= ledger.promise(user, missing, route)
        proof stays_even(self, before.spare, ledger.spare, before.promises[since..])
        spec added = ledger.promises[ledger.promises.size - 1]
        proof leg_keeps_even(self, ledger.spare, before.promises[since..], added)
      }
      :blocked(shortfall) => return shortfall
    }
  }

  none
}

// Powers a load in full or not at all. As redundant power supplies do, it draws equally on its live
// cords. A cord that can't carry its part is dropped, and the others take over.
pub fn Paths.power(self, edit ledger: Ledger, user: User, load: Load) -> Shortfall? {
  claim ledger.capacity == old ledger.capacity
  claim adds_routes(old ledger.promises, ledger.promises, self, user, load.cords)
  claim is_even(self, ledger.spare, ledger.promises[(old ledger.promises).size..])
  claim if result is none {
    given_to(ledger.promises, user) == given_to(old ledger.promises, user) + load.watts
      and has_live(self, load.cords)
  } else {
    ledger.promises == old ledger.promises
  }

  count_before = ledger.promises.size
  var cords = load.cords.filter(cord => @is_live[cord]), full = List<Size>()
  while not cords.is_empty() {
    invariant every cord in cords { load.cords.has(cord) and @is_live[cord] }

    (at, shortfall) = @draw_on_cords(edit ledger, user, cords, load.watts) else return none
    ledger.withdraw_after(count_before)
    _ = cords.remove(at)
    full.extend(shortfall.full)
  }

  Shortfall { full }
}

// Draws equally on the cords, with odd watts on the first. It stops at the first cord that falls
// short, and returns its position.
fn Paths.draw_on_cords(
  self,
  edit ledger: Ledger,
  user: User,
  cords: [Size],
  watts: Watts,
) -> (Size, Shortfall)? {
  require not cords.is_empty()
  claim ledger.capacity == old ledger.capacity
  claim adds_routes(old ledger.promises, ledger.promises, self, user, cords)
  claim is_even(self, ledger.spare, ledger.promises[(old ledger.promises).size..])
  claim if result is none {
    given_to(ledger.promises, user) == given_to(old ledger.promises, user) + watts
  }

  since = ledger.promises.size
  var missing = watts
  for at, cord in cords {
    invariant given_to(ledger.promises, user) + missing
      == given_to(old ledger.promises, user) + watts

    part = missing.ceil_div(cords.size - at)
    if @draw(edit ledger, since, user, [cord], part) is some(shortfall) { return (at, shortfall) }
    missing -= part
  }

  none
}
