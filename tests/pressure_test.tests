// Pressure tests that were worked out by hand.

import invasion {
  Burst, Network, Passage, Pocket, PressureTest, Space, Volumes, invade, pressure_test,
}
import ../test/checks { summary }
import ../test/samples {
  hub_limit, hub_of_pockets, long_finger, sample, side_pocket, tile_a, tile_b, tiled,
}

test "with no limit, the filling is a plain invasion" {
  run = pressure_test(side_pocket())
  expect run.filling == invade(side_pocket())
  expect [49, 50, 80].map(pressure => run.filled_going_up(pressure)) == [1, 21, 24]
}

test "the filling takes a step that needs just the limit, and leaves what's beyond it open" {
  run = pressure_test(side_pocket(), limit: 50)
  expect run.filling.fates == [:filled(0), :filled(1), :open, :trapped(1)]
  expect run.filling.breakthrough is none
  expect run.filling.volumes.last() == Volumes { filled: 21, trapped: 7, open: 3 }
  expect run.filled_going_up(100) == 21
}

test "nothing happens below the first step's pressure" {
  run = pressure_test(side_pocket(), limit: 49)
  expect run.filling.steps.is_empty() and run.filling.pockets.is_empty()
  pressure = each(Int.min_value(), 0, 49, 50, Int.max_value())
  expect run.filled_going_up(pressure) == 1 and run.filled_going_down(pressure) == 1
}

test "a withdrawal pressure that's out of range is refused at any limit, but only by a test" {
  releases = [0, Int.max_value()]
  var network =
    sample(2, [(0, 1, 5)], outlets: [1], releases: releases, heights: [0, 1], gravity: 1)
  expect pressure_test(network) fails :withdrawal_overflow(1)
  expect pressure_test(network, limit: 0) fails :withdrawal_overflow(1)
  expect invade(network).steps.map(step => (step.to, step.pressure)) == [(1, 6)]

  // Any flaw that a plain invasion refuses comes first.
  network.outlets.push(2)
  expect pressure_test(network) fails :unknown_outlet(2)
}

test "an inlet's withdrawal pressure has to fit too, although it never empties" {
  releases = [Int.max_value(), 0]
  network = sample(2, [(0, 1, 5)], outlets: [1], releases: releases, heights: [1, 0], gravity: 1)
  expect pressure_test(network) fails :withdrawal_overflow(0)
  _ = pressure_test(network) catch reason {
    expect "{reason}" == "the pressure to empty space 0 doesn't fit in an Int"
  }
}

// The space and the pressure of each filling step.
fn filled(run: PressureTest) -> List<(Size, Int)> {
  run.filling.steps.map(step => (step.to, step.pressure))
}

// The same for each withdrawal step.
fn emptied(run: PressureTest) -> List<(Size, Int)> {
  run.withdrawal.steps.map(step => (step.space, step.pressure))
}

// The filled, trapped, open and stranded volumes at each time of the withdrawal.
fn volumes_down(run: PressureTest) -> List<(Int, Int, Int, Int)> {
  run.withdrawal.volumes.map(now => (now.filled, now.trapped, now.open, now.stranded))
}

test "the air comes back through a filled outlet, and frees the pocket" {
  run = pressure_test(side_pocket())
  expect emptied(run) == [(2, 40), (1, 30)]
  expect run.withdrawal.fates == [:stays_filled, :emptied(2), :emptied(1), :freed(2)]
  expect run.withdrawal.freed_at == [2] and run.withdrawal.stranded.is_empty()
  expect volumes_down(run) == [(24, 7, 0, 0), (21, 7, 3, 0), (1, 0, 30, 0)]
  expect run.withdrawal.bursts == [
    Burst { start: 0, end: 1, pressure: 40, volume: 3 },
    Burst { start: 1, end: 2, pressure: 30, volume: 20 },
  ]

  expect [41, 40, 30].map(pressure => run.filled_going_down(pressure)) == [24, 21, 1]
}

test "the withdrawal begins wherever the limit stopped the filling" {
  run = pressure_test(side_pocket(), limit: 50)
  expect emptied(run) == [(1, 30)]
  expect run.withdrawal.fates == [:stays_filled, :emptied(1), :stays_open, :freed(1)]
  expect run.withdrawal.freed_at == [1]
  expect emptied(pressure_test(side_pocket(), limit: 49)) == []
}

test "water that's cut off from the inlet is stranded, and never empties" {
  run = pressure_test(long_finger(), limit: 30)
  expect run.filling.steps.map(step => step.to) == [1, 2, 3]
  expect emptied(run) == [(1, 8)]
  expect run.withdrawal.fates
    == [:stays_filled, :emptied(1), :stranded(1), :stranded(1), :stays_open]
  expect run.withdrawal.stranded == [Pocket { time: 1, spaces: [2, 3], volume: 12 }]
  expect volumes_down(run).last() == (13, 0, 18, 12)
}

test "of equal pressures, the space that was filled last empties first" {
  run = pressure_test(long_finger(releases: [0, 0, 0, 0, 0]), limit: 30)
  expect emptied(run) == [(3, 0), (2, 0), (1, 0)]
  expect run.withdrawal.bursts == [Burst { start: 0, end: 3, pressure: 0, volume: 14 }]
}

test "water can leave by a passage that it never took" {
  var network = long_finger()
  network.passages.push(Passage { a: 0, b: 3, resistance: 99 })
  run = pressure_test(network, limit: 30)
  expect emptied(run) == [(1, 8), (3, 5)]
  expect run.withdrawal.fates
    == [:stays_filled, :emptied(1), :stranded(2), :emptied(2), :stays_open]
  expect run.withdrawal.stranded == [Pocket { time: 2, spaces: [2], volume: 4 }]
}

// Space 4 is trapped between spaces 2 and 3, and the air can only get to it through space 2.
fn guarded_pocket(release_of_2: Int) -> Network {
  passages = [(0, 1, 10), (1, 2, 20), (0, 3, 15), (2, 4, 99), (3, 4, 99), (1, 5, 99), (2, 5, 99)]
  releases = [0, 9, release_of_2, 7, 0, 0]
  sample(6, passages, outlets: [5], volumes: [1, 2, 4, 8, 16, 32], releases: releases)
}

test "a pocket behind stranded water is never freed, so the water around it stays" {
  run = pressure_test(guarded_pocket(8), limit: 30)
  expect run.filling.steps.map(step => step.to) == [1, 3, 2]
  expect emptied(run) == [(1, 9)]
  expect run.withdrawal.fates
    == [:stays_filled, :emptied(1), :stranded(1), :stays_filled, :stays_trapped, :stays_open]
  expect run.withdrawal.freed_at == [none]
  expect volumes_down(run).last() == (13, 16, 34, 4)
}

test "a pocket that's freed lets the air at the water around it" {
  run = pressure_test(guarded_pocket(10), limit: 30)
  expect emptied(run) == [(2, 10), (1, 9), (3, 7)]
  expect run.withdrawal.fates[4] == :freed(1) and run.withdrawal.freed_at == [1]
  expect volumes_down(run).last() == (1, 0, 62, 0)
}

test "a burst on the way down lasts until a step's pressure is lower than its first's" {
  passages = [(0, 1, 10), (1, 2, 30), (2, 3, 20), (3, 4, 90)]
  network = sample(5, passages, outlets: [4], volumes: [1, 2, 4, 8, 16], releases: [0, 8, 5, 5, 0])
  run = pressure_test(network, limit: 30)
  expect emptied(run) == [(3, 5), (2, 5), (1, 8)]
  expect run.withdrawal.bursts == [Burst { start: 0, end: 3, pressure: 5, volume: 14 }]
  expect run.withdrawal.curve.map(point => (point.filled, point.pressure, point.lowest))
    == [(7, 5, 5), (3, 5, 5), (1, 8, 5)]
  expect run.filled_going_down(6) == 15 and run.filled_going_down(5) == 1
}

test "gravity counts on the way down too" {
  passages = [(0, 1, 30), (0, 2, 10), (1, 3, 99), (2, 3, 99)]
  network = sample(
    4,
    passages,
    outlets: [3],
    volumes: [1, 2, 4, 8],
    releases: [0, 15, 0, 0],
    heights: [0, -1, 2, 0],
    gravity: 10,
  )
  run = pressure_test(network, limit: 50)
  expect filled(run) == [(1, 20), (2, 30)]
  expect emptied(run) == [(2, 20), (1, 5)]
}

test "one step can strand several bodies of water, which come in the order of their lowest spaces" {
  passages = [(0, 1, 1), (1, 4, 1), (4, 2, 1), (1, 3, 1), (1, 5, 9), (2, 5, 9), (3, 5, 9)]
  network = sample(6, passages, outlets: [5], volumes: [1, 2, 4, 8, 16, 32], releases: [0, 1])
  run = pressure_test(network, limit: 1)
  expect run.withdrawal.stranded
    == [Pocket { time: 1, spaces: [2, 4], volume: 20 }, Pocket { time: 1, spaces: [3], volume: 8 }]
}

test "a space can empty at a pressure that's above the limit" {
  passages = [(0, 1, 5), (1, 2, 99)]
  network = sample(3, passages, outlets: [2], volumes: [1, 2, 4], releases: [0, 70, 0])
  run = pressure_test(network, limit: 5)
  expect filled(run) == [(1, 5)] and emptied(run) == [(1, 70)]
  expect run.filled_going_down(71) == 3 and run.filled_going_down(70) == 1
}

test "a stranded outlet lets no air in" {
  passages = [(0, 1, 1), (1, 2, 2), (2, 3, 3)]
  network = sample(4, passages, outlets: [1, 2], volumes: [1, 2, 4, 8], releases: [0, 9, 5, 0])
  run = pressure_test(network)
  expect run.filling.fates == [:filled(0), :filled(1), :filled(2), :trapped(2)]
  expect emptied(run) == [(1, 9)]
  expect run.withdrawal.fates == [:stays_filled, :emptied(1), :stranded(1), :stays_trapped]
  expect run.withdrawal.freed_at == [none]
  expect volumes_down(run).last() == (5, 8, 2, 4)
}

test "with no outlets, all the air is one pocket that's never freed" {
  network = sample(3, [(0, 1, 1), (1, 2, 2)], outlets: [], volumes: [1, 2, 4], releases: [0, 9, 5])
  run = pressure_test(network)
  expect filled(run) == [] and emptied(run) == []
  expect run.filling.pockets == [Pocket { time: 0, spaces: [1, 2], volume: 6 }]
  expect run.withdrawal.freed_at == [none]
  pressure = each(-5, 0, 100)
  expect run.filled_going_up(pressure) == 1 and run.filled_going_down(pressure) == 1
}

test "a network with no spaces is accepted, and nothing happens in it" {
  run = pressure_test(sample(0, [], inlets: []))
  expect filled(run) == [] and emptied(run) == []
  expect run.filling.volumes == [Volumes { filled: 0, trapped: 0, open: 0 }]
  expect volumes_down(run) == [(0, 0, 0, 0)]
  expect run.filling.breakthrough is none
  expect run.filled_going_up(0) == 0 and run.filled_going_down(0) == 0
}

test "a burst can have no volume, going up or going down" {
  passages = [(0, 1, 1), (1, 2, 2), (2, 3, 99)]
  network = sample(4, passages, outlets: [3], volumes: [1, 2, 0, 4], releases: [0, 3, 7, 0])
  run = pressure_test(network, limit: 2)
  expect run.filling.bursts.map(burst => (burst.volume, burst.pressure)) == [(2, 1), (0, 2)]
  expect run.withdrawal.bursts.map(burst => (burst.volume, burst.pressure)) == [(0, 7), (2, 3)]
  expect run.filled_going_down(4) == 3 and run.filled_going_down(3) == 1
}

test "a fluid that floats can be tested to a negative limit" {
  network = sample(
    4,
    [(0, 1, 4), (0, 2, 9), (1, 3, 0), (2, 3, 0)],
    outlets: [3],
    volumes: [1, 2, 4, 8],
    releases: [0, 1, 2, 0],
    heights: [0, 1, 3, 0],
    gravity: -10,
  )
  run = pressure_test(network, limit: -6)
  expect filled(run) == [(2, -21), (1, -6)] and emptied(run) == [(1, -9), (2, -28)]
  expect [-22, -21, -6].map(pressure => run.filled_going_up(pressure)) == [1, 5, 7]
  expect [-8, -9, -28].map(pressure => run.filled_going_down(pressure)) == [7, 5, 1]
}

test "lattices that repeat a tile strand many bodies of water" {
  expect summary(pressure_test(tiled(tile_a(), 30, 30)))
    == "708 up, 336 down: 402 filled, 66 trapped, 432 open, 372 stranded in 113"
  expect summary(pressure_test(tiled(tile_b(), 6, 100)))
    == "494 up, 201 down: 299 filled, 0 trapped, 301 open, 293 stranded in 52"
}

test "the pockets around a stranded hub are freed one by one, from their other sides" {
  run = pressure_test(hub_of_pockets(5), hub_limit)
  expect run.filling.pockets.flat_map(pocket => pocket.spaces) == [10, 11, 12, 13, 14]
  expect run.withdrawal.steps.map(step => step.space) == [2, 5, 6, 7, 8, 9]
  expect run.withdrawal.fates[3] == :stranded(1) and run.withdrawal.fates[4] == :stranded(6)
  expect summary(run) == "8 up, 6 down: 3 filled, 0 trapped, 12 open, 2 stranded in 2"
}
