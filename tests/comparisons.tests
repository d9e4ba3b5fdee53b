// Compares all that the package returns for a network with what the slow models say.

import invasion { Invasion, Network, invade, pressure_test }
import ../test/samples { greatest, least }
import ./model
import ./shares_model
import ./withdrawal_model

// Coarse scales make halves common, and fine ones need more than an Int for their products.
const scales = [least, 0, 1, 2, 7, 100, 1_000_000, greatest - 1, greatest]

// `network` has to be valid.
pub fn expect_same_as_model(network: Network) {
  expect_same_filling(network, invade(network), model.replay(network))
}

fn expect_same_filling(network: Network, run: Invasion, expected: model.Replay) {
  expect run.steps == expected.steps
  for time, states in expected.states {
    expect run.fates.map(fate => fate.state_at(time)) == states
  }

  expect run.volumes == expected.states.map(states => model.volumes(network, states))
  expect run.pockets == model.pockets(network, expected)
  expect run.curve == model.curve(network, expected)
  expect run.bursts == model.bursts(network, expected)
  expect run.breakthrough == model.breakthrough(network, expected)

  total = network.spaces.sum(space => space.volume)
  expect run.volumes.all(volumes => volumes.filled + volumes.trapped + volumes.open == total)
  for scale in scales {
    for time in -1..=run.volumes.size {
      shares_model.expect_shares(run.shares_at(time, scale), run.volumes.get(time), total, scale)
    }
  }
}

// `network` may have flaws, and then `invade` has to name the first.
pub fn expect_same_outcome(network: Network) {
  if model.flaws(network).first() is some(flaw) {
    expect invade(network) fails flaw
  } else {
    expect_same_as_model(network)
  }
}

// The pressures at which a reading could change, and those on either side.
fn pressures_near(pressures: [Int]) -> List<Int> {
  var near: List<Int> = [least, greatest]
  for pressure in pressures {
    near.extend([-1, 0, 1].filter_map(offset => pressure.checked_add(offset)))
  }

  near
}

// The same for a pressure test.
pub fn expect_same_test(network: Network, limit: Int?) {
  if (model.flaws(network) + model.withdrawal_flaws(network)).first() is some(flaw) {
    expect pressure_test(network, limit) fails flaw
    return
  }

  run = pressure_test(network, limit)
  total = network.spaces.sum(space => space.volume)
  filling = model.replay(network, limit)
  expect_same_filling(network, run.filling, filling)
  for pressure in pressures_near(filling.steps.map(step => step.pressure)) {
    filled = model.filled_going_up(network, filling, pressure)
    expect run.filled_going_up(pressure) == filled
    for scale in scales {
      expect run.share_going_up(pressure, scale) == shares_model.reading(filled, total, scale)
    }
  }

  withdrawal = run.withdrawal
  expected = withdrawal_model.replay(network, filling)
  expect withdrawal.steps == expected.steps
  for time, states in expected.states {
    expect withdrawal.fates.map(fate => fate.state_at(time)) == states
    for space, fate in withdrawal.fates {
      expect fate.is_stranded_at(time) == expected.stranded[time].has(space)
    }
  }

  expect withdrawal.volumes == withdrawal_model.volumes(network, expected)
  expect withdrawal.stranded == withdrawal_model.stranded(network, expected)
  expect withdrawal.freed_at
    == run.filling.pockets.map(pocket => withdrawal_model.freed_at(expected, pocket))
  expect withdrawal.curve == withdrawal_model.curve(network, expected)
  expect withdrawal.bursts == withdrawal_model.bursts(network, expected)
  for pressure in pressures_near(expected.steps.map(step => step.pressure)) {
    filled = withdrawal_model.filled_going_down(network, expected, pressure)
    expect run.filled_going_down(pressure) == filled
    for scale in scales {
      expect run.share_going_down(pressure, scale) == shares_model.reading(filled, total, scale)
    }
  }

  expect withdrawal.volumes.all(volumes => volumes.filled + volumes.trapped + volumes.open == total)
  for scale in scales {
    for time in -1..=withdrawal.volumes.size {
      shares = withdrawal.shares_at(time, scale)
      shares_model.expect_withdrawal_shares(shares, withdrawal.volumes.get(time), total, scale)
    }
  }
}
