// Keeps account of the capacity that has been promised at one instant.
import ./site { Watts }

pub type User = rack(Size) | cooler(Size) | battery(Size)

// Components, from the one that a user is connected to back to a source. Inputs have the lower
// numbers, so none comes twice.
pub type Route = List<Size>
  where every i in 0..it.size {
    every j in 0..i { it[i] < it[j] }
  }

pub data Promise { user: User, watts: Watts, route: Route }

pub spec fn carried_by(promises: [Promise], id: Int) -> Int {
  promises.sum(promise => if promise.route.has(id) { promise.watts } else { 0 })
}

pub spec fn given_to(promises: [Promise], user: User) -> Int {
  promises.sum(promise => if promise.user == user { promise.watts } else { 0 })
}

pub type Ledger {
  pub readonly capacity: List<Watts>,
  pub readonly spare: List<Watts>,
  pub readonly promises: List<Promise>,
}
  claim @spare.size == @capacity.size
  claim every id, limit in @capacity { @spare[id] == limit - carried_by(@promises, id) }

  // Spare capacity is never promised twice.
  claim every id, limit in @capacity { carried_by(@promises, id) <= limit }

pub fn Ledger.new(capacity: [Watts]) -> Ledger {
  claim result.capacity == capacity and result.promises.is_empty()

  Ledger { capacity, spare: capacity, promises: [] }
}

// Promises as much of `wanted` as the whole route has to spare, and returns how much that is.
pub fn Ledger.promise(edit self, user: User, wanted: Watts, take route: Route) -> Watts {
  require every id in route { id < @spare.size }
  claim never panics
  claim @capacity == old @capacity
  claim @promises == old @promises + [Promise { user, watts: result, route: old route }]
  claim result <= wanted
  claim result == wanted or any id in old route { @spare[id] == 0 }
  claim every id, had in old @spare {
    @spare[id] == if (old route).has(id) { had - result } else { had }
  }

  var watts = wanted
  for at, id in route {
    invariant watts == wanted or any narrowest in route[..at] { @spare[narrowest] == watts }
    invariant every done in route[..at] { watts <= @spare[done] }

    watts = min(watts, @spare[id])
  }

  for id in route { @spare[id] -= watts }

  @promises.push(Promise { user, watts, route })
  watts
}

// Makes promises that are known to fit together.
pub fn Ledger.promise_all(edit self, take more: List<Promise>) {
  proved require every id, room in @spare { carried_by(more, id) <= room }
  claim @capacity == old @capacity and @promises == old @promises + old more

  for at, it in take more {
    invariant @capacity == old @capacity and @promises == old @promises + (old more)[..at]

    _ = @promise(it.user, it.watts, take it.route)
  }
}

// Takes back all but the first `count` promises.
pub fn Ledger.withdraw_after(edit self, count: Size) {
  require count <= @promises.size
  claim @capacity == old @capacity
  claim @promises == (old @promises)[..count]

  while @promises.size > count { @withdraw_last() }
}

fn Ledger.withdraw_last(edit self) {
  claim @capacity == old @capacity
  claim @promises == (old @promises)[..(old @promises).size - 1]

  last = @promises.pop() else panic("there's a promise to withdraw")
  spec before = @spare
  for at, id in last.route {
    invariant every other, had in before {
      @spare[other] == if last.route[..at].has(other) { had + last.watts } else { had }
    }

    @spare[id] += last.watts
  }
}

test "two routes share what their common component has" {
  var ledger = Ledger.new([1000, 800, 800])
  expect ledger.promise(:rack(0), 600, [1, 0]) == 600
  expect ledger.promise(:rack(1), 600, [2, 0]) == 400
  expect ledger.spare == [0, 200, 400]

  ledger.withdraw_after(1)
  expect ledger.spare == [400, 200, 800]
}
