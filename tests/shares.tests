// Shares that were worked out by hand.

import invasion { Invasion, Network, Shares, Volumes, Withdrawal, invade, pressure_test }
import ../test/samples { long_finger, sample, side_pocket }

// With a total of 40, each share in these tests is exact.
const round_volumes = [2, 20, 8, 10]

// Space 1 is trapped from the start, and space 2 fills.
fn fork(volumes: [Int]) -> Network {
  sample(3, [(0, 1, 5), (0, 2, 5)], outlets: [2], volumes: volumes)
}

// The filled, trapped and open shares at each time that has any.
fn shares_up(run: Invasion, scale: Int) -> List<(Int, Int, Int)> {
  List
    .filled_by(run.volumes.size, time => run.shares_at(time, scale))
    .filter_map(shares => shares.map(now => (now.filled, now.trapped, now.open)))
}

// The same for a withdrawal, along with the stranded share.
fn shares_down(half: Withdrawal, scale: Int) -> List<(Int, Int, Int, Int)> {
  List
    .filled_by(half.volumes.size, time => half.shares_at(time, scale))
    .filter_map(shares => shares.map(now => (now.filled, now.trapped, now.open, now.stranded)))
}

test "an invasion and a test's filling can be read in percent" {
  percent = [(5, 0, 95), (55, 25, 20), (75, 25, 0)]
  expect shares_up(invade(side_pocket(round_volumes)), 100) == percent
  expect shares_up(pressure_test(side_pocket(round_volumes)).filling, 100) == percent
}

test "a withdrawal can be read in parts per thousand" {
  run = pressure_test(side_pocket(round_volumes))
  expect shares_down(run.withdrawal, 1000)
    == [(750, 250, 0, 0), (550, 250, 200, 0), (50, 0, 950, 0)]
}

test "the readings can be on a scale, going up and going down" {
  run = pressure_test(side_pocket(round_volumes))
  expect [49, 50, 80].map(pressure => run.share_going_up(pressure, 1000)) == [50, 550, 750]
  expect [41, 40, 30].map(pressure => run.share_going_down(pressure, 1000)) == [750, 550, 50]
}

test "the stranded share is a share of the whole network" {
  run = pressure_test(long_finger(), limit: 30)
  expect shares_down(run.withdrawal, 100) == [(48, 0, 52, 0), (42, 0, 58, 39)]
  expect run.share_going_down(9, 100) == 48 and run.share_going_down(8, 100) == 42
}

test "a stranded share's half is rounded up" {
  run = pressure_test(long_finger(volumes: [0, 75, 100, 25, 800]), limit: 30)
  expect shares_down(run.withdrawal, 100) == [(20, 0, 80, 0), (13, 0, 87, 13)]
}

test "a filled share's half is rounded up" {
  expect shares_up(invade(fork([125, 203, 672])), 100) == [(13, 20, 67), (80, 20, 0)]
}

test "the shares add up to the scale, even where the nearest whole numbers don't" {
  expect shares_up(invade(fork([1, 1, 1])), 100) == [(33, 33, 34), (67, 33, 0)]
  expect shares_up(invade(fork([125, 205, 670])), 100) == [(13, 20, 67), (80, 20, 0)]
  expect shares_up(invade(fork([1, 1, 0])), 1) == [(1, 0, 0), (1, 0, 0)]
}

test "the trapped share stays still while the trapped volume does" {
  expect shares_up(invade(fork([124, 203, 673])), 100) == [(12, 20, 68), (80, 20, 0)]
}

test "the volumes and the scale can be as large as an Int allows" {
  (inlet, outlet) = (3_000_000_000_000_000_000, 6_000_000_000_000_000_000)
  run = invade(sample(2, [(0, 1, 5)], outlets: [1], volumes: [inlet, outlet]))
  expect run.shares_at(0, 1_000_000) == Shares { filled: 333_333, trapped: 0, open: 666_667 }
  expect run.shares_at(0, inlet + outlet) == Shares { filled: inlet, trapped: 0, open: outlet }
  expect run.shares_at(1, Int.max_value())
    == Shares { filled: 9_223_372_036_854_775_807, trapped: 0, open: 0 }
}

test "there's no answer on a scale below 1" {
  scale = each(0, -100, Int.min_value())
  expect shares_up(invade(side_pocket(round_volumes)), scale) == []
  run = pressure_test(side_pocket(round_volumes))
  expect shares_up(run.filling, scale) == [] and shares_down(run.withdrawal, scale) == []
  expect run.share_going_up(50, scale) is none and run.share_going_down(40, scale) is none
}

test "there's no answer at a time that the run doesn't have" {
  time = each(-1, 3, Int.min_value(), Int.max_value())
  expect invade(side_pocket(round_volumes)).shares_at(time, 100) is none
  run = pressure_test(side_pocket(round_volumes))
  expect run.filling.shares_at(time, 100) is none and run.withdrawal.shares_at(time, 100) is none
}

test "each half of a test has its own times" {
  run = pressure_test(long_finger(), limit: 30)
  expect run.filling.shares_at(3, 100) == Shares { filled: 48, trapped: 0, open: 52 }
  expect run.filling.shares_at(4, 100) is none and run.withdrawal.shares_at(2, 100) is none
}

test "a network with no volume is invaded, but has no answer on any scale" {
  scale = each(0, 1, 100, Int.max_value())
  network = side_pocket([0, 0, 0, 0])
  expect invade(network).steps.size == 2
  expect shares_up(invade(network), scale) == []
  run = pressure_test(network)
  expect shares_up(run.filling, scale) == [] and shares_down(run.withdrawal, scale) == []
  expect run.share_going_up(50, scale) is none and run.share_going_down(40, scale) is none
}

test "a run that was edited has no shares for volumes that no network could have" {
  (filled, trapped, open) = each((-1, 2, 2), (2, -1, 2), (2, 2, -1), (Int.max_value(), 0, 1))
  var run = invade(side_pocket(round_volumes))
  run.volumes[0] = Volumes { filled, trapped, open }
  expect run.shares_at(0, 100) is none
}

test "a withdrawal that was edited has no shares if the stranded volume isn't a part of the filled" {
  var half = copy pressure_test(side_pocket(round_volumes)).withdrawal
  half.volumes[0].stranded = each(-1, 31, Int.max_value())
  expect half.shares_at(0, Int.max_value()) is none
}
