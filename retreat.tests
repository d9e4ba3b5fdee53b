import ./forecast { rehearse }
import ./test/samples { sample }

fn dry_times(network: Network, fates: [Fate]) -> List<Int> {
  rehearse(network, network.links(), fates)
}

test "the highest pressure goes first, and of equal ones, the space that was filled last" {
  var network = sample(4, [(0, 1, 0), (0, 2, 0), (0, 3, 0)], inlets: [0], outlets: [1, 2, 3])
  fates: List<Fate> = [:filled(0), :filled(2), :filled(3), :filled(1)]
  expect dry_times(network, fates) == [end_of_time, 2, 1, 3]

  network.spaces[3].release_pressure = 1
  expect dry_times(network, fates) == [end_of_time, 3, 2, 1]
}

test "water waits for the air to reach it, however high its pressure is" {
  var network = sample(4, [(0, 1, 0), (1, 2, 0), (2, 3, 0)], inlets: [0], outlets: [3])
  network.spaces[1].release_pressure = 9
  expect dry_times(network, [:filled(0), :filled(1), :filled(2), :open]) == [end_of_time, 2, 1, 0]
}

test "trapped air empties nothing until the whole pocket is freed" {
  passages = [(0, 1, 0), (0, 2, 0), (1, 3, 0), (3, 4, 0), (4, 2, 0)]
  var network = sample(5, passages, inlets: [0], outlets: [2])
  network.spaces[1].release_pressure = 9
  fates: List<Fate> = [:filled(0), :filled(1), :filled(2), :trapped(2), :trapped(2)]
  expect dry_times(network, fates) == [end_of_time, 2, 1, 0, 0]
}

test "an inlet never empties, even if it's an outlet" {
  network = sample(3, [(0, 1, 0), (0, 2, 0)], inlets: [0], outlets: [0, 2])
  expect dry_times(network, [:filled(0), :trapped(0), :open]) == [end_of_time, 0, 0]
}
