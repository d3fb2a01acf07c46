// 3 can send through 1 or 2, and 4 only through 1. Each of those passes on `limit` watts.
fn fork(limit: Watts) -> Network {
  var network = Network.new(5)
  for (from, to) in [(1, sink), (2, sink), (3, 1), (3, 2), (4, 1)] {
    network.add_link(from, to, limit)
  }

  network
}

test "a sender fills its links in order, and gets no more than they carry" {
  var network = fork(10)
  expect network.send(3, 12) == 12
  expect network.carried()[(3, 1)] == 10 and network.carried()[(3, 2)] == 2
  expect network.send(3, 12) == 8
}

test "only as much moves as has to" {
  var network = fork(10)
  expect network.send(3, 10) == 10 and network.send(4, 3) == 3
  expect network.carried()[(3, 1)] == 7 and network.carried()[(3, 2)] == 3
}

test "a sender that's turned away doesn't hold up one that has another way" {
  var network = fork(10)
  expect network.send(4, 11) == 10 and network.send(4, 1) == 0
  expect network.send(3, 11) == 10
}

test "a narrow link between two wide ways doesn't make the watts go one at a time" {
  half = 500_000_000_000
  var network = Network.new(4)
  network.add_link(1, 2, 1)
  for (from, to) in [(3, 1), (3, 2), (1, sink), (2, sink)] { network.add_link(from, to, half) }
  expect network.send(3, 2 * half) == 2 * half
}
