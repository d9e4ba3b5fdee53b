import ./test/samples { sample }

fn order(run: Invasion) -> List<Size> { run.steps.map(step => step.to) }

//   0 - 1 - 2 - 3, where 4 and then 5 hang from 1, and 6 is alone.
fn side_branch() -> Network {
  sample(7, [(0, 1, 5), (1, 2, 8), (2, 3, 2), (1, 4, 1), (4, 5, 1)], inlets: [0], outlets: [3])
}

test "a side branch is sealed when the water passes its mouth, however easy it is to enter" {
  run = invade(side_branch())
  expect order(run) == [1, 2, 3]
  expect run.fates
    == [:filled(0), :filled(1), :filled(2), :filled(3), :trapped(1), :trapped(1), :trapped(0)]
}

test "a space is open until the time of its fate" {
  run = invade(side_branch())
  expect run.fates[4].state_at(0) == :open and run.fates[4].state_at(1) == :trapped
  expect run.fates[2].state_at(1) == :open and run.fates[2].state_at(2) == :filled
}

test "a space that has two ways out is only trapped when it loses the second" {
  passages = [(0, 1, 1), (0, 2, 2), (1, 3, 9), (2, 3, 9), (1, 4, 5), (2, 4, 5)]
  run = invade(sample(5, passages, inlets: [0], outlets: [4]))
  expect order(run) == [1, 2, 4] and run.fates[3] == :trapped(2)
}

test "the water goes on after one outlet fills, but that outlet lets no more air out" {
  passages = [(0, 1, 1), (0, 2, 2), (2, 1, 2), (0, 3, 3), (3, 4, 4)]
  run = invade(sample(5, passages, inlets: [0], outlets: [1, 4]))
  expect order(run) == [1, 3, 4] and run.fates[2] == :trapped(1)
}

test "air that the water can't reach stays open if it has an outlet" {
  run = invade(sample(3, [(1, 2, 1)], inlets: [0], outlets: [2]))
  expect run.steps.is_empty() and run.fates == [:filled(0), :open, :open]
}

test "nothing fills without an inlet, or without an outlet" {
  expect invade(sample(2, [(0, 1, 1)], inlets: [], outlets: [1])).fates == [:open, :open]
  expect invade(sample(2, [(0, 1, 1)], inlets: [0], outlets: [])).fates == [:filled(0), :trapped(0)]
}

test "a network that makes no sense is refused" {
  expect invade(sample(2, [(0, 2, 1)], inlets: [0], outlets: [1])) fails :unknown_end(0)
}

test "each space's volume moves from open to filled or trapped when the space does" {
  spaces = List.filled_by(7, index => Space { volume: 10.pow(index) })
  expect invade(Network { ..side_branch(), spaces }).volumes == [
    Volumes { filled: 1, trapped: 1_000_000, open: 111_110 },
    Volumes { filled: 11, trapped: 1_110_000, open: 1_100 },
    Volumes { filled: 111, trapped: 1_110_000, open: 1_000 },
    Volumes { filled: 1_111, trapped: 1_110_000, open: 0 },
  ]
}

test "volumes are exact up to the largest Int" {
  var network = sample(3, [(0, 1, 1)], inlets: [0], outlets: [1])
  network.spaces[1].volume = Int.max_value() - 2
  expect invade(network).volumes[1] == Volumes { filled: Int.max_value() - 1, trapped: 1, open: 0 }
}

test "breakthrough is at the outlet that fills first, wherever it's listed" {
  run = invade(sample(4, [(0, 1, 1), (1, 2, 2), (1, 3, 3)], inlets: [0], outlets: [3, 2]))
  expect run.breakthrough == Breakthrough { time: 2, outlet: 2 }
}

test "breakthrough is at the start if an inlet is an outlet, and may never come" {
  expect invade(sample(2, [], inlets: [0, 1], outlets: [1, 0])).breakthrough
    == Breakthrough { time: 0, outlet: 1 }
  expect invade(sample(2, [], inlets: [0], outlets: [1])).breakthrough is none
}

test "pockets come in the order that they were sealed, even before the first step" {
  expect invade(side_branch()).pockets
    == [Pocket { time: 0, spaces: [6], volume: 1 }, Pocket { time: 1, spaces: [4, 5], volume: 2 }]
}

test "one step can seal several pockets" {
  passages = [(0, 1, 1), (1, 2, 9), (1, 5, 1), (5, 3, 1), (1, 4, 1)]
  expect invade(sample(6, passages, inlets: [0], outlets: [2])).pockets
    == [Pocket { time: 1, spaces: [3, 5], volume: 2 }, Pocket { time: 1, spaces: [4], volume: 1 }]
}

// A row of spaces with the inlet at one end and the outlet at the other.
fn row(resistances: [Int]) -> Network {
  passages = List.filled_by(resistances.size, index => (Int(index), index + 1, resistances[index]))
  sample(resistances.size + 1, passages, inlets: [0], outlets: [resistances.size])
}

test "the curve has each step's pressure, and the highest so far" {
  expect invade(row([-4, 7, 2])).curve == [
    CurvePoint { filled: 2, pressure: -4, peak: -4 },
    CurvePoint { filled: 3, pressure: 7, peak: 7 },
    CurvePoint { filled: 4, pressure: 2, peak: 7 },
  ]
}

test "a burst lasts until a step needs more than its first did" {
  expect invade(row([5, 1, 3, 5, 6, 9, 2])).bursts == [
    Burst { start: 0, end: 4, pressure: 5, volume: 4 },
    Burst { start: 4, end: 5, pressure: 6, volume: 1 },
    Burst { start: 5, end: 7, pressure: 9, volume: 2 },
  ]
}

test "a hard passage into a pocket is in neither the curve nor the bursts" {
  run = invade(sample(3, [(0, 1, 3), (0, 2, 50)], inlets: [0], outlets: [1]))
  expect run.curve == [CurvePoint { filled: 2, pressure: 3, peak: 3 }]
  expect run.bursts == [Burst { start: 0, end: 1, pressure: 3, volume: 1 }]
}

test "pressures can be the least and the greatest Int" {
  extremes = [Int.min_value(), Int.max_value()]
  expect invade(row(extremes)).bursts.map(burst => burst.pressure) == extremes
}
