// What's true of the shares of any run, in terms of the network that it came from. These say what
// mustn't go wrong in a table or a plot, whichever way each share is rounded.

part proofs/share_laws

import ./invasion {
  Fate, Invasion, Network, Volumes, Withdrawal, WithdrawalFate, WithdrawalVolumes, invade,
  pressure_test,
}
import ./rules
import ./shares { Shares, WithdrawalShares, is_nearest }
import ./withdrawal_rules

pub proof fn an_invasion_has_true_shares(network: Network, time: Int, scale: Int) {
  claim if invade(network) returns run {
    are_true_shares(network, run, time, scale, run.shares_at(time, scale))
  }
}

pub proof fn a_test_has_true_shares(network: Network, limit: Int?, time: Int, scale: Int) {
  claim if pressure_test(network, limit) returns run {
    are_true_shares(network, run.filling, time, scale, run.filling.shares_at(time, scale))
      and are_true_withdrawal_shares(
        network,
        run.withdrawal,
        time,
        scale,
        run.withdrawal.shares_at(time, scale),
      )
  }
}

pub proof fn a_test_has_true_readings(network: Network, limit: Int?, pressure: Int, scale: Int) {
  claim if pressure_test(network, limit) returns run {
    is_true_reading(
      network,
      run.filled_going_up(pressure),
      scale,
      run.share_going_up(pressure, scale),
    )
      and is_true_reading(
        network,
        run.filled_going_down(pressure),
        scale,
        run.share_going_down(pressure, scale),
      )
  }
}

// A plot never shows water leaving or a pocket shrinking on the way up, or the reverse on the way
// down.
pub proof fn an_invasions_shares_go_one_way(
  network: Network,
  earlier: Int,
  later: Int,
  scale: Int,
) {
  require earlier <= later

  claim if invade(network) returns run {
    only_fill(run.shares_at(earlier, scale), run.shares_at(later, scale))
  }

  if invade(network) returns run {
    filling_shares_go_one_way(network, run, earlier, later, scale)
  }
}

pub proof fn a_tests_shares_go_one_way(
  network: Network,
  limit: Int?,
  earlier: Int,
  later: Int,
  scale: Int,
) {
  require earlier <= later

  claim if pressure_test(network, limit) returns run {
    only_fill(run.filling.shares_at(earlier, scale), run.filling.shares_at(later, scale))
      and only_empty(
        run.withdrawal.shares_at(earlier, scale),
        run.withdrawal.shares_at(later, scale),
      )
  }

  if pressure_test(network, limit) returns run {
    filling_shares_go_one_way(network, run.filling, earlier, later, scale)
    withdrawal_shares_go_one_way(network, run.withdrawal, earlier, later, scale)
  }
}

spec fn only_fill(earlier: Shares?, later: Shares?) -> Bool {
  if earlier is some(first) and later is some(second) {
    first.filled <= second.filled and first.trapped <= second.trapped and first.open >= second.open
  }
}

spec fn only_empty(earlier: WithdrawalShares?, later: WithdrawalShares?) -> Bool {
  if earlier is some(first) and later is some(second) {
    first.filled >= second.filled
      and first.trapped >= second.trapped
      and first.open <= second.open
      and first.stranded <= second.stranded
  }
}

spec fn are_true_shares(
  network: Network,
  run: Invasion,
  time: Int,
  scale: Int,
  answer: Shares?,
) -> Bool {
  total = network.total_volume()
  has_answer = scale >= 1 and total != 0 and 0 <= time <= run.steps.size
  parts = answer else return not has_answer
  has_answer
    and run.volumes.get(time) is some(now)
    and is_within_a_part(parts.filled, now.filled, total, scale)
    and is_within_a_part(parts.trapped, now.trapped, total, scale)
    and is_within_a_part(parts.open, now.open, total, scale)
    and parts.filled + parts.trapped + parts.open == scale
}

spec fn are_true_withdrawal_shares(
  network: Network,
  half: Withdrawal,
  time: Int,
  scale: Int,
  answer: WithdrawalShares?,
) -> Bool {
  total = network.total_volume()
  has_answer = scale >= 1 and total != 0 and 0 <= time <= half.steps.size
  parts = answer else return not has_answer
  has_answer
    and half.volumes.get(time) is some(now)
    and is_within_a_part(parts.filled, now.filled, total, scale)
    and is_within_a_part(parts.trapped, now.trapped, total, scale)
    and is_within_a_part(parts.open, now.open, total, scale)
    and is_within_a_part(parts.stranded, now.stranded, total, scale)
    and parts.filled + parts.trapped + parts.open == scale
    and parts.stranded <= parts.filled
}

spec fn is_true_reading(network: Network, filled: Int, scale: Int, answer: Int?) -> Bool {
  total = network.total_volume()
  has_answer = scale >= 1 and total != 0
  share = answer else return not has_answer
  has_answer and is_nearest(share, filled, total, scale)
}

// The share is on the scale, and less than one part from `volume * scale / total`.
spec fn is_within_a_part(share: Int, volume: Int, total: Int, scale: Int) -> Bool {
  0 <= share <= scale and -total < volume * scale - share * total < total
}
