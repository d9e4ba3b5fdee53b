// Groups the trapped spaces into pockets.

import ./network { Links, Space }
import ./trapping { Fate }

// A connected body of air that was sealed off at `time`. Its spaces are in ascending order.
pub data Pocket { time: Size, spaces: List<Size>, volume: Int }

// Returns the pockets in the order that they were sealed, and then by their lowest spaces.
//
// Trapped spaces that are neighbors shared their way out, and so lost it at the same time. So a
// pocket is just a connected group of the spaces that end up trapped.
internal fn find_pockets(spaces: [Space], links: Links, fates: [Fate]) -> List<Pocket> {
  var pockets = List<Pocket>(), is_placed = List.filled(fates.size, false)
  for first, fate in fates {
    :trapped(time) = fate else continue
    if is_placed[first] { continue }
    found = links.graph.mark_reached(edit is_placed, [first], (_, to) => fates[to] is :trapped(_))
    var members = found.map(space => Size(space))
    members.sort()
    volume = members.sum(space => spaces[space].volume)
    pockets.push(Pocket { time, spaces: members, volume })
  }

  pockets.sort_by_int(pocket => pocket.time)
  pockets
}
