import ./test/samples { sample }

fn order(network: Network) -> List<Size> {
  sweep(network, network.links()).steps.map(step => step.to)
}

test "the easiest passage anywhere on the front goes next, whichever way it's written" {
  network = sample(5, [(0, 1, 5), (2, 0, 3), (2, 3, 9), (4, 1, 1)], inlets: [0], outlets: [])
  expect order(network) == [2, 1, 4, 3]
}

test "a tie goes to the passage that's listed first, and not to the one that was met first" {
  network = sample(4, [(1, 3, 7), (0, 2, 7), (0, 1, 1)], inlets: [0], outlets: [])
  expect order(network) == [1, 3, 2]
}

test "gravity sends the water down a harder passage, or up one if it's negative" {
  var network = sample(3, [(0, 1, 1), (0, 2, 4)], inlets: [0], outlets: [])
  network.spaces[1].height = 1
  network.spaces[2].height = -1
  expect order(network) == [1, 2]
  expect order(Network { ..network, gravity: 2 }) == [2, 1]
  expect order(Network { ..network, gravity: -2 }) == [1, 2]
}

test "a space fills once, and one that has no passage to the water stays dry" {
  network = sample(4, [(0, 2, 8), (0, 2, 6), (0, 0, 1), (0, 1, 1)], inlets: [0, 1, 0], outlets: [])
  swept = sweep(network, network.links())
  expect swept.steps == [Step { passage: 1, from: 0, to: 2, pressure: 6 }]
  expect swept.wet_at == [0, 0, 1, end_of_time]
}
