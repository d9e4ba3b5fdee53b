// Groups the trapped spaces into pockets.

import ./network { Links, Network, Space }
import ./trapping { Fate }

// A connected body of air that was sealed off at `time`. Its spaces are in ascending order.
pub data Pocket { time: Size, spaces: List<Size>, volume: Int }

const no_pocket = -1

// Returns the pockets in the order that they were sealed, and then by their lowest spaces.
internal fn find_pockets(network: Network, links: Links, fates: [Fate]) -> List<Pocket> {
  proved require network.is_valid()
    and network.has_links(links)
    and fates.size == network.spaces.size
  claim hold_the_trapped_air(network.spaces, fates, result)

  var pockets = List<Pocket>(), pocket_of = List.filled(fates.size, no_pocket)
  for space, fate in fates {
    invariant every other, label in pocket_of {
      label == no_pocket
        or (0 <= label < pockets.size and fates[other] == Fate.trapped(pockets[label].time))
    }

    invariant every pocket in pockets { pocket.is_sound(network.spaces, fates) }
    invariant every pocket in pockets {
      pocket.volume <= network.spaces[..space].sum(done => done.volume)
    }

    invariant every label, pocket in pockets {
      every member in pocket.spaces { member < space and pocket_of[member] == label }
    }

    invariant every done in 0..space {
      fates[done] is not :trapped(_)
        or (pocket_of[done] != no_pocket and pockets[pocket_of[done]].spaces.has(done))
    }

    :trapped(time) = fate else continue
    if pocket_of[space] == no_pocket {
      label_pocket(edit pocket_of, links, fates, space, pockets.size)
      pockets.push(Pocket { time, spaces: [], volume: 0 })
    }

    edit pocket = pockets[pocket_of[space]]
    pocket.spaces.push(space)
    pocket.volume += network.spaces[space].volume
  }

  pockets.sort_by_int(pocket => pocket.time)
  pockets
}

// Labels `first`, and every space that was trapped along with it.
fn label_pocket(edit pocket_of: [Int], links: Links, fates: [Fate], first: Size, label: Size) {
  proved require pocket_of.size == fates.size and links.graph.node_count == fates.size
  proved require first < fates.size and pocket_of[first] == no_pocket
  claim pocket_of[first] == label
    and only_labels(label, fates[first], fates, old pocket_of, pocket_of)

  pocket_of[first] = label
  var pending: List<Size> = [first]
  while pending.pop() is some(space) {
    decreases pending.size + pocket_of.count(other => other == no_pocket)

    spec work = pending.size + pocket_of.count(other => other == no_pocket)
    for next in links.successors(space) {
      invariant pending.size + pocket_of.count(other => other == no_pocket) == work

      if pocket_of[next] == no_pocket and fates[next] == fates[first] {
        pocket_of[next] = label
        pending.push(next)
      }
    }
  }
}

// Each trapped space is in just one pocket, and the pockets hold nothing else.
internal spec fn hold_the_trapped_air(spaces: [Space], fates: [Fate], pockets: [Pocket]) -> Bool {
  (every pocket in pockets { pocket.is_sound(spaces, fates) }) and every space, fate in fates {
    fate is not :trapped(_) or pockets.count(pocket => pocket.spaces.has(space)) == 1
  }
}

// Its spaces are in ascending order, were all trapped at its time, and add up to its volume.
spec fn Pocket.is_sound(self, spaces: [Space], fates: [Fate]) -> Bool {
  @spaces.size > 0
    and (every index in 1..@spaces.size { @spaces[index - 1] < @spaces[index] })
    and (every member in @spaces { fates.get(member) == Fate.trapped(@time) })
    and @volume == @spaces.sum(member => spaces.get(member)?.volume else 0)
}

spec fn only_labels(label: Int, fate: Fate, fates: [Fate], before: [Int], after: [Int]) -> Bool {
  before.size == fates.size and after.size == fates.size and every space, now in after {
    now == before[space] or (before[space] == no_pocket and now == label and fates[space] == fate)
  }
}
