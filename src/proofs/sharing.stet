// The terms that dividing a load is proved in.
part of routing

spec fn total_of(promises: [Promise]) -> Int { promises.sum(promise => promise.watts) }

// Whether the route leads from `start` to a source, or to a switch that divides a load.
spec fn is_begun(paths: Paths, start: Size, route: [Size]) -> Bool {
  route.size > 0
    and route[0] == start
    and is_chain(paths, route)
    and (paths.in_use[route[route.size - 1]].is_empty() or paths.divides[route[route.size - 1]])
}

spec fn are_begun(paths: Paths, user: User, start: Size, parts: [Promise]) -> Bool {
  every part in parts { part.user == user and is_begun(paths, start, part.route) }
}
