// Pressure tests that were worked out by hand.

import invasion { Network, Passage, Space, Volumes, invade, pressure_test }

// Space 0 is the inlet. Each passage is its two ends and its resistance.
fn stone(volumes: [Int], releases: [Int], passages: [(Int, Int, Int)], outlet: Int) -> Network {
  Network {
    spaces: List.filled_by(volumes.size, index => {
      Space { volume: volumes[index], release_pressure: releases[index] }
    }),
    passages: passages.map(((a, b, resistance)) => Passage { a, b, resistance }),
    inlets: [0],
    outlets: [outlet],
  }
}

fn side_pocket() -> Network {
  stone([1, 20, 3, 7], [0, 30, 40, 0], [(0, 1, 50), (1, 2, 80), (1, 3, 10)], outlet: 2)
}

test "with no limit, the filling is a plain invasion" {
  run = pressure_test(side_pocket())
  expect run.filling == invade(side_pocket())
  expect [49, 50, 80].map(pressure => run.filled_going_up(pressure)) == [1, 21, 24]
}

test "the filling takes a step that needs just the limit, and leaves what's beyond it open" {
  run = pressure_test(side_pocket(), limit: 50)
  expect run.filling.fates == [:filled(0), :filled(1), :open, :trapped(1)]
  expect run.filling.breakthrough is none
  expect run.filling.volumes.last() == Volumes { filled: 21, trapped: 7, open: 3 }
  expect run.filled_going_up(100) == 21
}

test "nothing happens below the first step's pressure" {
  run = pressure_test(side_pocket(), limit: 49)
  expect run.filling.steps.is_empty() and run.filling.pockets.is_empty()
  pressure = each(Int.min_value(), 0, 49, 50, Int.max_value())
  expect run.filled_going_up(pressure) == 1
}

test "a withdrawal pressure that's out of range is refused at any limit, but only by a test" {
  var network = stone([1, 1], [0, Int.max_value()], [(0, 1, 5)], outlet: 1)
  network.gravity = 1
  network.spaces[1].height = 1
  expect pressure_test(network) fails :withdrawal_overflow(1)
  expect pressure_test(network, limit: 0) fails :withdrawal_overflow(1)
  expect invade(network).steps.map(step => (step.to, step.pressure)) == [(1, 6)]

  // Any flaw that a plain invasion refuses comes first.
  network.outlets.push(2)
  expect pressure_test(network) fails :unknown_outlet(2)
}
