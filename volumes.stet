// Accounts for every space's volume at every time.

import ./network { Space }
import ./trapping { Fate }

// The volume of all the spaces that are in each state.
pub data Volumes { filled: Int, trapped: Int, open: Int }

// The volumes at each time from 0 to `last_time`.
internal fn volumes_over_time(spaces: [Space], fates: [Fate], last_time: Size) -> List<Volumes> {
  var newly_filled = List.filled(last_time + 1, 0), newly_trapped = List.filled(last_time + 1, 0)
  var total = 0
  for index, space in spaces {
    total += space.volume
    match fates[index] {
      :filled(time) => newly_filled[time] += space.volume
      :trapped(time) => newly_trapped[time] += space.volume
      :open => {}
    }
  }

  var volumes = List<Volumes>(), filled = 0, trapped = 0
  for time in 0..last_time + 1 {
    filled += newly_filled[time]
    trapped += newly_trapped[time]
    volumes.push(Volumes { filled, trapped, open: total - filled - trapped })
  }

  volumes
}
