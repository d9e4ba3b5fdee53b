// Accounts for every space's volume at every time.

part proofs/volumes

import ./network { Network, Space }
import ./rules { volume_in }
import ./trapping { Fate, State }

// The volume of all the spaces that are in each state.
pub data Volumes { filled: Int, trapped: Int, open: Int }

internal spec fn Volumes.are_possible(self) -> Bool {
  @filled >= 0 and @trapped >= 0 and @open >= 0
}

// The volumes at each time from 0 to `last_time`.
internal fn volumes_over_time(network: Network, fates: [Fate], last_time: Size) -> List<Volumes> {
  proved require network.is_valid() and fates.size == network.spaces.size
  proved require every fate in fates {
    if fate is :filled(time) | :trapped(time) { time <= last_time }
  }

  claim result.size == last_time + 1 and rules.accounts_for_volume(network, fates, result)

  var newly_filled = List.filled(last_time + 1, 0), newly_trapped = List.filled(last_time + 1, 0)
  var total = 0
  for index, space in network.spaces {
    invariant total == network.spaces[..index].sum(done => done.volume)
    invariant are_gains(newly_filled, :filled, network.spaces, fates, index)
    invariant are_gains(newly_trapped, :trapped, network.spaces, fates, index)

    total += space.volume
    match fates[index] {
      :filled(time) => newly_filled[time] += space.volume
      :trapped(time) => newly_trapped[time] += space.volume
      :open => {}
    }
  }

  var volumes = List<Volumes>(), filled = 0, trapped = 0
  for time in 0..last_time + 1 {
    invariant volumes.size == time and rules.accounts_for_volume(network, fates, volumes)
    invariant filled == volume_of_first(fates.size, :filled, network.spaces, fates, time - 1)
    invariant trapped == volume_of_first(fates.size, :trapped, network.spaces, fates, time - 1)

    proof states_share_the_total(fates.size, network.spaces, fates, time)
    filled += newly_filled[time]
    trapped += newly_trapped[time]
    volumes.push(Volumes { filled, trapped, open: total - filled - trapped })
  }

  volumes
}
