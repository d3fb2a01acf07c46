// Divides a load equally among the inputs of each sharing switch that it passes through.
//
// The rule is for one watt at a time: it goes to the input that has had the least of this load, of
// those with room, and to the first of equals. Until a component fills up, the same inputs have
// room, so any number of watts that fits can be divided at once, and the result is the same.
part of routing

// Promises some of `wanted`, or all of it if that overfills nothing, and returns how much. `route`
// is the first that has room, and the load's earlier promises are those from position `since` on.
fn Paths.promise_divided(
  self,
  edit ledger: Ledger,
  since: Size,
  user: User,
  wanted: Watts,
  take route: Route,
) -> Watts {
  proved require route.size > 0 and is_complete(self, [route[0]], route)
  spec start = (old route)[0]
  claim ledger.capacity == old ledger.capacity and result <= wanted
  claim adds_routes(old ledger.promises, ledger.promises, self, user, [start])
  claim given_to(ledger.promises, user) == given_to(old ledger.promises, user) + result
  claim every id, had in old ledger.spare { 0 <= had - ledger.spare[id] <= result }

  leg = @first_leg(route)
  var watts = wanted
  loop {
    parts = @divide(ledger.spare, ledger.promises[since..], Promise { user, watts, route: leg })
    if scaled_to_fit(watts, parts, ledger.spare) is some(fewer) {
      watts = fewer
    } else {
      ledger.promise_all(parts)
      return watts
    }
  }
}

// If the parts of `watts` would overfill a component, returns a smaller figure to try. That needn't
// be the most that fits, since the rest is divided later.
fn scaled_to_fit(watts: Watts, parts: [Promise], spare: [Watts]) -> Watts? {
  proved require total_of(parts) == watts
  claim if result is some(fewer) {
    fewer <= watts
  } else {
    every id, room in spare { carried_by(parts, id) <= room }
  }

  var carried = Map<Size, Int>()
  for at, part in parts {
    invariant every id, room in spare {
      if room < watts { (carried.get(id) else 0) == carried_by(parts[..at], id) }
    }

    for hop, id in part.route {
      invariant every other, room in spare {
        if room < watts {
          (carried.get(other) else 0)
            == carried_by(parts[..at], other)
              + if part.route[..hop].has(other) { part.watts } else { 0 }
        }
      }

      if spare[id] < watts { carried.get_or_insert(id, 0) += part.watts }
    }
  }

  var fewer: Watts? = none
  for id, load in carried {
    if load <= spare[id] { continue }
    if watts == 1 { panic("one watt takes only ways that have room") }
    fewer = min(fewer else watts, max(Int(i128(watts) * spare[id] / load), 1))
  }

  fewer
}

// The route as far as the first switch that divides a load, or all of it if there's none.
fn Paths.first_leg(self, take route: Route) -> Route {
  proved require route.size > 0 and is_complete(self, [route[0]], route)
  claim is_begun(self, (old route)[0], result)

  if route.find_where(id => @divides[id]) is some(at) { route.truncate(at + 1) }
  route
}

// Splits a promise whose route stops at a sharing switch into parts that each reach a source.
//
// The switch nearest the load goes first, so all that comes to a switch is divided together. Parts
// that were divided one by one would double with each layer of switches.
fn Paths.divide(self, spare: [Watts], earlier: [Promise], take whole: Promise) -> List<Promise> {
  proved require whole.route.size > 0 and is_begun(self, whole.route[0], whole.route)
  claim total_of(result) == old whole.watts
  claim every part in result {
    part.user == old whole.user and is_complete(self, [(old whole.route)[0]], part.route)
  }

  spec user = whole.user
  spec start = whole.route[0]
  var parts: List<Promise> = [whole]
  while parts.map(part => end_of(part.route)).filter(id => @divides[id]).max() is some(switch) {
    invariant are_begun(self, user, start, parts) and total_of(parts) == old whole.watts

    @divide_at(switch, spare, earlier, edit parts)
  }

  parts
}

// Sends on the parts that stop at the switch, so that its inputs with room end up with equal shares
// of the load, counting what they've had of it already.
fn Paths.divide_at(
  self,
  switch: Size,
  spare: [Watts],
  earlier: [Promise],
  edit parts: List<Promise>,
) {
  claim total_of(parts) == total_of(old parts)
  claim every user: User, start: Size {
    if are_begun(self, user, start, old parts) { are_begun(self, user, start, parts) }
  }

  var legs = List<Route>()
  for input in @in_use[switch] {
    if take @find_route(spare, [input]) is :found(route) { legs.push(@first_leg(route)) }
  }

  had = legs.map(leg => drawn(earlier, switch, leg[0]) + drawn(parts, switch, leg[0]))
  total = had.sum() + parts.sum(part => if end_of(part.route) == switch { part.watts } else { 0 })
  for at, leg in legs {
    @send_on(edit parts, switch, leg, equal_share(total, legs.size, at) - had[at])
  }
}

// Odd watts go one each to the first shares.
fn equal_share(total: Int, count: Size, at: Size) -> Int {
  total / count + if at < total % count { 1 } else { 0 }
}

// Moves some of the watts that stop at the switch on to the end of `leg`.
fn Paths.send_on(self, edit parts: List<Promise>, switch: Size, leg: Route, watts: Watts) {
  proved require switch < @in_use.size and leg.size > 0
  proved require @in_use[switch].has(leg[0]) and is_begun(self, leg[0], leg)
  claim total_of(parts) == total_of(old parts)
  claim every user: User, start: Size {
    if are_begun(self, user, start, old parts) { are_begun(self, user, start, parts) }
  }

  var missing = watts
  while missing > 0 {
    at = parts.find_where(part => end_of(part.route) == switch)
      else panic("the shares add up to what came to the switch")
    moved = min(missing, parts[at].watts)
    parts.push(Promise { user: parts[at].user, watts: moved, route: parts[at].route + leg })
    if moved == parts[at].watts { parts.remove(at) } else { parts[at].watts -= moved }
    missing -= moved
  }
}

// The watts that the switch draws from this input, for these promises.
fn drawn(promises: [Promise], switch: Size, input: Size) -> Int {
  promises.sum(promise => if has_step(promise.route, switch, input) { promise.watts } else { 0 })
}

fn has_step(route: [Size], from: Size, to: Size) -> Bool {
  route.find(from) is some(at) and route.get(at + 1) == to
}

fn end_of(route: [Size]) -> Size { route[route.size - 1] }
