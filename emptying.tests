import random
import ./invasion { Passage, pressure_test }
import ./test/samples {
  drawn_tile, hub_limit, hub_of_pockets, hub_with_a_tail, tile_a, tile_b, tiled,
}

// The foreseen order is the real one, and cuts off no space twice. The rehearsal's order gives the
// same withdrawal, if it has no budget.
fn expect_both_orders_agree(network: Network, limit: Int? = none) {
  run = pressure_test(network, limit)
  (links, start) = (network.links(), run.filling.fates)
  foreseen = foresee(network, links, start)
  for space, fate in run.withdrawal.fates {
    expect foreseen[space] == match fate {
      :emptied(time) => time
      :stays_filled | :stranded(_) => end_of_time
      :stays_trapped | :freed(_) | :stays_open => 0
    }
  }

  expected = Emptying { steps: run.withdrawal.steps, fates: run.withdrawal.fates }
  once_each = forecast.regrowth_effort(0) * start.size + 2 * network.passages.size
  expect try_to_withdraw(network, links, start, foreseen, once_each) == expected
  expect try_to_withdraw(network, links, start, rehearse(network, links, start), none) == expected
}

fn is_rehearsal_over_budget(network: Network, limit: Int? = none) -> Bool {
  (links, start) = (network.links(), pressure_test(network, limit).filling.fates)
  try_to_withdraw(network, links, start, rehearse(network, links, start), budget(network)) is none
}

test "a rehearsal that misleads is given up, and the foreseen order gives the same withdrawal" {
  cases: List<(Network, Int?)> = [
    (tiled(tile_a(), 60, 60), none),
    (tiled(tile_b(), 6, 400), none),
    (hub_of_pockets(3000), hub_limit),
    (hub_with_a_tail(), hub_limit),
  ]

  for (network, limit) in cases {
    expect is_rehearsal_over_budget(network, limit)
    expect_both_orders_agree(network, limit)
  }
}

test "a rehearsal that's near enough is kept" {
  cases: List<(Network, Int?)> = [(tiled(tile_b(), 6, 401), none), (hub_of_pockets(90), hub_limit)]
  for (network, limit) in cases {
    expect not is_rehearsal_over_budget(network, limit)
    expect_both_orders_agree(network, limit)
  }
}

test "the foreseen order is right for any tile" {
  for seed in 0..300 {
    var rng = random.new(seed)
    expect_both_orders_agree(tiled(drawn_tile(edit rng), rng.between(2, 20), rng.between(2, 40)))
  }
}

test "so it is with more passages and outlets anywhere, and with a limit" {
  for seed in 0..300 {
    var rng = random.new(seed), network = tiled(drawn_tile(edit rng), rng.between(1, 20), 20)
    (count, levels) = (network.spaces.size, rng.between(1, 50))
    network.gravity = rng.between(-1, 1)
    for _ in 0..rng.below(count) {
      b = if rng.chance(0.2) { count / 2 } else { rng.below(count) }
      network.passages.push(Passage { a: rng.below(count), b, resistance: 0 })
    }

    for _ in 0..rng.below(9) { network.outlets.push(rng.below(count)) }
    for edit passage in network.passages { passage.resistance = rng.below(levels) }
    for edit space in network.spaces { space.release_pressure = rng.below(levels) }
    expect_both_orders_agree(network, if rng.chance(0.5) { rng.below(levels) } else { none })
  }
}
