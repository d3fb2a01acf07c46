// The terms that dividing a load is proved in.
part of routing

spec fn total_of(promises: [Promise]) -> Int { promises.sum(promise => promise.watts) }

// Whether the route leads from `start` to a source, or to a switch that divides a load.
spec fn is_begun(paths: Paths, start: Size, route: [Size]) -> Bool {
  route.size > 0
    and route[0] == start
    and is_chain(paths, route)
    and (paths.in_use[route[route.size - 1]].is_empty() or paths.divides[route[route.size - 1]])
}

spec fn are_begun(paths: Paths, user: User, start: Size, parts: [Promise]) -> Bool {
  every part in parts { part.user == user and is_begun(paths, start, part.route) }
}

// Whether the route is begun, and stops at the first switch that divides a load.
spec fn is_leg(paths: Paths, start: Size, route: [Size]) -> Bool {
  is_begun(paths, start, route) and every i in 0..route.size - 1 { not paths.divides[route[i]] }
}

proof fn room_only_shrinks(paths: Paths, before: [Int], after: [Int], id: Size) {
  require is_within(after, before), has_room(paths, after, id)
  decreases id
  claim has_room(paths, before, id)

  prove every input in paths.in_use[id] {
    if has_room(paths, after, input) { has_room(paths, before, input) }
  } by {
    room_only_shrinks(paths, before, after, input)
  }
}

pub proof fn stays_even(paths: Paths, before: [Int], after: [Int], promises: [Promise]) {
  require is_within(after, before), is_even(paths, before, promises)
  claim is_even(paths, after, promises)

  prove every id: Size {
    if has_room(paths, after, id) { has_room(paths, before, id) }
  } by {
    room_only_shrinks(paths, before, after, id)
  }
}

proof fn leg_keeps_even(paths: Paths, spare: [Watts], promises: [Promise], leg: Promise) {
  require is_even(paths, spare, promises),
    leg.route.size > 0,
    is_leg(paths, leg.route[0], leg.route)
  claim is_even(paths, spare, promises + [leg])
}

pub spec fn is_within(spare: [Int], most: [Int]) -> Bool {
  spare.size == most.size and every id, room in spare { room <= most[id] }
}

proof fn steps_join(head: [Size], tail: [Size], from: Size, to: Size) {
  require head.size > 0, tail.size > 0
  claim takes_step(head + tail, from, to)
    == (takes_step(head, from, to)
      or (head[head.size - 1] == from and tail[0] == to)
      or takes_step(tail, from, to))
}

// Whether there's a leg from each of the inputs that has room, in their order.
spec fn are_legs_from(paths: Paths, spare: [Watts], inputs: [Size], legs: [Route]) -> Bool {
  (every leg in legs {
    leg.size > 0 and inputs.has(leg[0]) and is_leg(paths, leg[0], leg)
  })
    and (every input in inputs {
      if has_room(paths, spare, input) {
        any leg in legs { leg[0] == input }
      }
    })
    and every at, leg in legs {
      every before in 0..at {
        every place, input in inputs {
          if input == legs[before][0] {
            every ahead in 0..=place { inputs[ahead] != leg[0] }
          }
        }
      }
    }
}

pub proof fn no_loads_are_even(paths: Paths, spare: [Int]) { claim is_each_even(paths, spare, []) }

// A load that's divided equally leaves each earlier one as it was.
pub proof fn load_keeps_each_even(
  paths: Paths,
  had: [Int],
  spare: [Int],
  before: [Promise],
  added: [Promise],
  user: User,
) {
  require is_within(spare, had), every promise in added { promise.user == user }
  require every promise in before { promise.user != user }
  require is_each_even(paths, had, before), is_even(paths, spare, added)
  claim is_each_even(paths, spare, before + added)

  prove every other: User { is_even(paths, spare, promised_to(before + added, other)) } by {
    if other == user {
      prove promised_to(before + added, other) == added
    } else {
      prove promised_to(before + added, other) == promised_to(before, other)
      stays_even(paths, had, spare, promised_to(before, other))
    }
  }
}
