// Measures a withdrawal, by recasting its fates for the code that measures a filling.

part proofs/tally

import ./emptying { WithdrawalFate }
import ./network { Links, Network, Space }
import ./pockets { Pocket, find_pockets }
import ./routes { route_carries }
import ./rules
import ./trapping { Fate, State }
import ./volumes { Volumes, volumes_over_time }
import ./withdrawal_rules

// The volume of all the spaces that are in each state. `stranded` is a part of `filled`.
pub data WithdrawalVolumes { filled: Int, trapped: Int, open: Int, stranded: Int }

internal spec fn WithdrawalVolumes.are_possible(self) -> Bool {
  0 <= @stranded <= @filled and @trapped >= 0 and @open >= 0
}

// The volumes at each time from 0 to `last_time`.
internal fn withdrawal_volumes(
  network: Network,
  fates: [WithdrawalFate],
  last_time: Size,
) -> List<WithdrawalVolumes> {
  proved require network.is_valid() and fates.size == network.spaces.size
  proved require withdrawal_rules.end_by(last_time, fates)
  claim result.size == last_time + 1
    and withdrawal_rules.accounts_for_volume(network, fates, result)

  rewound = fates.map(fate => played_backward(fate, last_time))
  backward = volumes_over_time(network, rewound, last_time)
  recast = stranded_as_trapped(fates)
  cut_off = volumes_over_time(network, recast, last_time)
  var volumes = List<WithdrawalVolumes>()
  for time in 0..last_time + 1 {
    invariant volumes.size == time and withdrawal_rules.accounts_for_volume(network, fates, volumes)

    proof rewinding_keeps_volumes(network.spaces, fates, time, rewound, last_time - time)
    proof trapped_volume_is_stranded(network.spaces, fates, recast, time)
    Volumes { filled, trapped, open } = backward[last_time - time]
    volumes.push(WithdrawalVolumes { filled, trapped, open, stranded: cut_off[time].trapped })
  }

  volumes
}

// The bodies of stranded water, in the order that they were cut off, and then by their lowest
// spaces.
internal fn find_stranded(network: Network, links: Links, fates: [WithdrawalFate]) -> List<Pocket> {
  proved require network.is_valid()
    and network.has_links(links)
    and fates.size == network.spaces.size
  proved require emptying.strands_neighbors_together(network, fates)
  claim withdrawal_rules.are_stranded_bodies(network, fates, result)

  find_pockets(network, links, stranded_as_trapped(fates))
}

// When each of the `sealed` pockets is freed, if ever. `start` has the fates at the end of the
// filling.
internal fn freeing_times(
  network: ProofOnly<Network>,
  start: [Fate],
  sealed: [Pocket],
  fates: [WithdrawalFate],
) -> List<Size?> {
  proved require pockets.hold_the_trapped_air(network.spaces, start, sealed)
    and pockets.are_connected(network, start, sealed)
  proved require withdrawal_rules.starts_from(start, fates)
    and emptying.frees_neighbors_together(network, start, fates)
  claim withdrawal_rules.are_freeing_times(sealed, fates, result)

  prove every pocket in sealed {
    every member in pocket.spaces { fates.get(member) == fates.get(pocket.spaces[0]) }
  } by {
    pocket_shares_fate(network, start, fates, pocket.spaces[0], member)
  }

  sealed.map(pocket => if fates[pocket.spaces[0]] is :freed(time) { time } else { none })
}

// Played backward from `last_time`, a withdrawal only fills spaces and traps air.
fn played_backward(fate: WithdrawalFate, last_time: Size) -> Fate {
  proved require if fate is :emptied(time) | :freed(time) { 1 <= time <= last_time }

  match fate {
    :stays_filled | :stranded(_) => :filled(0)
    :emptied(time) => :filled(last_time - time + 1)
    :stays_trapped => :trapped(0)
    :freed(time) => :trapped(last_time - time + 1)
    :stays_open => :open
  }
}

// Stranded water stands in for trapped air, and every other space, wet or dry, for the water that
// walls it in. This only lets the filling's code find the bodies and their volume. The rules for
// those, in withdrawal_rules.stet, are about the real fates.
fn stranded_as_trapped(fates: [WithdrawalFate]) -> List<Fate> {
  claim has_stranded_as_trapped(fates, result)

  fates.map(fate => if fate is :stranded(time) { Fate.trapped(time) } else { Fate.filled(0) })
}
