// Divides a load equally among the inputs of each sharing switch that it passes through.
//
// The rule is for one watt at a time: it goes to the input that has had the least of this load, of
// those with room, and to the first of equals. Until a component fills up, the same inputs have
// room, so any number of watts that fits can be divided at once, and the result is the same.
part of routing

// Whether a way leads from here to a source on which everything is live and has watts to spare.
pub spec fn has_room(paths: Paths, spare: [Int], id: Size) -> Bool {
  decreases id

  id < min(paths.is_live.size, spare.size)
    and paths.is_live[id]
    and spare[id] > 0
    and (paths.in_use[id].is_empty()
      or any input in paths.in_use[id] { has_room(paths, spare, input) })
}

pub spec fn takes_step(route: [Size], from: Size, to: Size) -> Bool {
  any i in 1..route.size { route[i - 1] == from and route[i] == to }
}

pub spec fn drawn_from(promises: [Promise], switch: Size, input: Size) -> Int {
  promises.sum(promise => if takes_step(promise.route, switch, input) { promise.watts } else { 0 })
}

// Whether each sharing switch divides these promises equally, with odd watts on its first inputs.
// An input has less than that only if it has no room.
pub spec fn is_even(paths: Paths, spare: [Int], promises: [Promise]) -> Bool {
  opaque

  every switch, inputs in paths.in_use {
    if paths.divides[switch] {
      every at, later in inputs {
        every ahead in 0..at {
          lead = drawn_from(promises, switch, inputs[ahead]) - drawn_from(promises, switch, later)
          (if has_room(paths, spare, inputs[ahead]) { lead >= 0 })
            and if has_room(paths, spare, later) { lead <= 1 }
        }
      }
    }
  }
}

pub spec fn promised_to(promises: [Promise], user: User) -> [Promise] {
  promises.filter(promise => promise.user == user)
}

// Whether each load is divided equally by itself.
pub spec fn is_each_even(paths: Paths, spare: [Int], promises: [Promise]) -> Bool {
  opaque

  every user: User { is_even(paths, spare, promised_to(promises, user)) }
}

// Promises some of `wanted`, or all of it if that overfills nothing, and returns how much. `route`
// is the first that has room, and the load's earlier promises are those from position `since` on.
fn Paths.promise_divided(
  self,
  edit ledger: Ledger,
  since: Size,
  user: User,
  wanted: Watts,
  take route: Route,
) -> Watts {
  proved require route.size > 0 and is_complete(self, [route[0]], route)
  proved require since <= ledger.promises.size
    and is_even(self, ledger.spare, ledger.promises[since..])
  spec start = (old route)[0]
  claim is_even(self, ledger.spare, ledger.promises[since..])
  claim ledger.capacity == old ledger.capacity and result <= wanted
  claim adds_routes(old ledger.promises, ledger.promises, self, user, [start])
  claim given_to(ledger.promises, user) == given_to(old ledger.promises, user) + result
  claim every id, had in old ledger.spare { 0 <= had - ledger.spare[id] <= result }

  leg = @first_leg(route)
  var watts = wanted
  loop {
    parts = @divide(ledger.spare, ledger.promises[since..], Promise { user, watts, route: leg })
    if scaled_to_fit(watts, parts, ledger.spare) is some(fewer) {
      watts = fewer
    } else {
      spec divided = ledger.promises[since..] + parts
      ledger.promise_all(parts)
      prove ledger.promises[since..] == divided
      proof stays_even(self, old ledger.spare, ledger.spare, divided)
      return watts
    }
  }
}

// If the parts of `watts` would overfill a component, returns a smaller figure to try. That needn't
// be the most that fits, since the rest is divided later.
fn scaled_to_fit(watts: Watts, parts: [Promise], spare: [Watts]) -> Watts? {
  proved require total_of(parts) == watts
  claim if result is some(fewer) {
    fewer <= watts
  } else {
    every id, room in spare { carried_by(parts, id) <= room }
  }

  var carried = Map<Size, Int>()
  for at, part in parts {
    invariant every id, room in spare {
      if room < watts { (carried.get(id) else 0) == carried_by(parts[..at], id) }
    }

    for hop, id in part.route {
      invariant every other, room in spare {
        if room < watts {
          (carried.get(other) else 0)
            == carried_by(parts[..at], other)
              + if part.route[..hop].has(other) { part.watts } else { 0 }
        }
      }

      if spare[id] < watts { carried.get_or_insert(id, 0) += part.watts }
    }
  }

  var fewer: Watts? = none
  for id, load in carried {
    if load <= spare[id] { continue }
    if watts == 1 { panic("one watt takes only ways that have room") }
    fewer = min(fewer else watts, max(Int(i128(watts) * spare[id] / load), 1))
  }

  fewer
}

// The route as far as the first switch that divides a load, or all of it if there's none.
fn Paths.first_leg(self, take route: Route) -> Route {
  proved require route.size > 0 and is_complete(self, [route[0]], route)
  claim is_leg(self, (old route)[0], result)

  if route.find_where(id => @divides[id]) is some(at) { route.truncate(at + 1) }
  route
}

// Splits a promise whose route stops at a sharing switch into parts that each reach a source.
//
// The switch nearest the load goes first, so all that comes to a switch is divided together. Parts
// that were divided one by one would double with each layer of switches.
fn Paths.divide(self, spare: [Watts], earlier: [Promise], take whole: Promise) -> List<Promise> {
  proved require whole.route.size > 0 and is_leg(self, whole.route[0], whole.route)
  proved require is_even(self, spare, earlier)
  claim is_even(self, spare, earlier + result)
  claim total_of(result) == old whole.watts
  claim every part in result {
    part.user == old whole.user and is_complete(self, [(old whole.route)[0]], part.route)
  }

  spec user = whole.user
  spec start = whole.route[0]
  proof leg_keeps_even(self, spare, earlier, whole)
  var parts: List<Promise> = [whole]
  while parts.map(part => last_hop(part.route)).filter(id => @divides[id]).max() is some(switch) {
    invariant are_begun(self, user, start, parts) and total_of(parts) == old whole.watts

    @divide_at(switch, spare, earlier, edit parts)
  }

  parts
}

// Sends on the parts that stop at the switch, so that its inputs with room end up with equal shares
// of the load, counting what they've had of it already.
fn Paths.divide_at(
  self,
  switch: Size,
  spare: [Watts],
  earlier: [Promise],
  edit parts: List<Promise>,
) {
  proved require switch < @divides.size and @divides[switch]
  proved require is_even(self, spare, earlier + parts)
  claim is_even(self, spare, earlier + parts)
  claim total_of(parts) == total_of(old parts)
  claim every user: User, start: Size {
    if are_begun(self, user, start, old parts) { are_begun(self, user, start, parts) }
  }

  legs = @legs_with_room(switch, spare)
  had = legs.map(leg => drawn(earlier, switch, leg[0]) + drawn(parts, switch, leg[0]))
  total = had.sum() + parts.sum(part => if last_hop(part.route) == switch { part.watts } else { 0 })
  for at, leg in legs {
    invariant every done in 0..at {
      drawn_from(earlier, switch, legs[done][0]) + drawn_from(parts, switch, legs[done][0])
        == equal_share(total, legs.size, done)
    }

    invariant every from: Size, to: Size {
      if @divides.get(from) == true {
        drawn_from(parts, from, to) == drawn_from(old parts, from, to)
          or (from == switch
            and drawn_from(parts, from, to) > drawn_from(old parts, from, to)
            and any done in 0..at { legs[done][0] == to })
      }
    }

    @send_on(edit parts, switch, leg, equal_share(total, legs.size, at) - had[at])
  }
}

// The first way on from each of the switch's inputs that has room.
fn Paths.legs_with_room(self, switch: Size, spare: [Watts]) -> List<Route> {
  proved require switch < @divides.size and @divides[switch]
  claim are_legs_from(self, spare, @in_use[switch], result)

  var legs = List<Route>()
  for input in @in_use[switch] {
    if take @find_route(spare, [input]) is :found(route) { legs.push(@first_leg(route)) }
  }

  legs
}

// Odd watts go one each to the first shares.
fn equal_share(total: Int, count: Size, at: Size) -> Int {
  total / count + if at < total % count { 1 } else { 0 }
}

// Moves some of the watts that stop at the switch on to the end of `leg`.
fn Paths.send_on(self, edit parts: List<Promise>, switch: Size, leg: Route, watts: Watts) {
  proved require switch < @in_use.size and leg.size > 0
  proved require @in_use[switch].has(leg[0]) and is_leg(self, leg[0], leg)
  claim every from: Size, to: Size {
    if @divides.get(from) == true {
      drawn_from(parts, from, to)
        == drawn_from(old parts, from, to) + if from == switch and to == leg[0] { watts } else { 0 }
    }
  }

  claim total_of(parts) == total_of(old parts)
  claim every user: User, start: Size {
    if are_begun(self, user, start, old parts) { are_begun(self, user, start, parts) }
  }

  var missing = watts
  while missing > 0 {
    invariant every from: Size, to: Size {
      if @divides.get(from) == true {
        drawn_from(parts, from, to)
          == drawn_from(old parts, from, to)
            + if from == switch and to == leg[0] { watts - missing } else { 0 }
      }
    }

    at = parts.find_where(part => last_hop(part.route) == switch)
      else panic("the shares add up to what came to the switch")
    prove every from: Size, to: Size {
      if @divides.get(from) == true {
        takes_step(parts[at].route + leg, from, to)
          == (takes_step(parts[at].route, from, to) or (from == switch and to == leg[0]))
      }
    } by {
      steps_join(parts[at].route, leg, from, to)
    }

    prove not takes_step(parts[at].route, switch, leg[0])
    moved = min(missing, parts[at].watts)
    parts.push(Promise { user: parts[at].user, watts: moved, route: parts[at].route + leg })
    if moved == parts[at].watts { parts.remove(at) } else { parts[at].watts -= moved }
    missing -= moved
  }
}

// The watts that the switch draws from this input, for these promises.
fn drawn(promises: [Promise], switch: Size, input: Size) -> Int {
  claim result == drawn_from(promises, switch, input)

  promises.sum(promise => if has_step(promise.route, switch, input) { promise.watts } else { 0 })
}

fn has_step(route: Route, from: Size, to: Size) -> Bool {
  claim result == takes_step(route, from, to)

  route.find(from) is some(at) and route.get(at + 1) == to
}

fn last_hop(route: [Size]) -> Size { route[route.size - 1] }
