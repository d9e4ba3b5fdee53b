import ./test/samples { sample }

// Starts with every space full, and empties those in `order`.
fn fed_times(network: Network, order: [Size], expected: [Int]) -> List<Int> {
  links = network.links()
  var dry_from = List.filled(network.spaces.size, end_of_time)
  var supply = Supply.new(network, links, dry_from, expected)
  for index, space in order {
    dry_from[space] = index + 1
    supply.cut(proof_only(network), links, dry_from, space, index + 1)
  }

  supply.fed_until
}

test "water is stranded when it loses its last route, whatever order was expected" {
  passages = [(0, 1, 0), (0, 2, 0), (1, 3, 0), (2, 4, 0), (3, 4, 0), (4, 5, 0)]
  network = sample(6, passages, inlets: [0], outlets: [])
  expected = [0, each(1..4), each(1..4), each(1..4), each(1..4), 0]
  expect fed_times(network, [1, 2], expected) == [end_of_time, 1, 2, 2, 2, 2]
  expect fed_times(network, [2, 3], expected) == [end_of_time, end_of_time, 1, 2, 2, 2]
}

test "a route to any inlet will do" {
  network = sample(5, [(0, 1, 0), (1, 2, 0), (2, 3, 0), (3, 4, 0)], inlets: [0, 4], outlets: [])
  expected = [0, each(1, 3), 2, each(1, 3), 0]
  expect fed_times(network, [1], expected)[2] == end_of_time
  expect fed_times(network, [1, 3], expected)[2] == 2
}

test "a space is fed through the neighbor that's expected to last longer" {
  network = sample(4, [(0, 1, 0), (0, 2, 0), (1, 3, 0), (2, 3, 0)], inlets: [0], outlets: [])
  full = List.filled(4, end_of_time)
  expect Supply.new(network, network.links(), full, [0, 1, 2, 3]).sources[3] == 2
  expect Supply.new(network, network.links(), full, [0, 2, 1, 3]).sources[3] == 1
}
