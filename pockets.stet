// Groups the trapped spaces into pockets.

part proofs/pockets

import ./network { Exits, Links, Network, Space, exits_of }
import ./routes { has_route, route_begins, route_extends }
import ./rules
import ./trapping { Fate }

// A connected body of air that was sealed off at `time`, or of water that was stranded then. Its
// spaces are in ascending order.
pub data Pocket { time: Size, spaces: List<Size>, volume: Int }

const no_pocket = -1

// Returns the pockets in the order that they were sealed, and then by their lowest spaces.
internal fn find_pockets(network: Network, links: Links, fates: [Fate]) -> List<Pocket> {
  proved require network.is_valid()
    and network.has_links(links)
    and fates.size == network.spaces.size
  proved require rules.seals_neighbors_together(network, fates)
  claim hold_the_trapped_air(network.spaces, fates, result)
  claim are_whole(network, fates, result)
  claim are_connected(network, fates, result)
  claim are_in_order(result)

  var pockets = List<Pocket>(), pocket_of = List.filled(fates.size, no_pocket)
  for space, fate in fates {
    invariant every other, label in pocket_of {
      label == no_pocket
        or (0 <= label < pockets.size and fates[other] == Fate.trapped(pockets[label].time))
    }

    // A search never stops partway through a body of air, which is why each pocket is whole.
    invariant neighbors_share_labels(network, fates, pocket_of)
    invariant every later, pocket in pockets {
      every earlier in 0..later { pockets[earlier].lowest() < pocket.lowest() }
    }

    invariant every pocket in pockets { pocket.is_sound(network.spaces, fates) }
    invariant every other, label in pocket_of {
      label == no_pocket or is_reachable(network, fates, pockets[label].spaces[0], other)
    }

    invariant every pocket in pockets {
      pocket.volume <= network.spaces[..space].sum(done => done.volume)
    }

    invariant every label, pocket in pockets {
      every member in pocket.spaces { member < space and pocket_of[member] == label }
    }

    invariant every done in 0..space {
      fates[done] is not :trapped(_)
        or (pocket_of[done] != no_pocket and pockets[pocket_of[done]].spaces.has(done))
    }

    :trapped(time) = fate else continue
    if pocket_of[space] == no_pocket {
      label_pocket(edit pocket_of, proof_only(network), links, fates, space, pockets.size)
      pockets.push(Pocket { time, spaces: [], volume: 0 })
    }

    edit pocket = pockets[pocket_of[space]]
    pocket.spaces.push(space)
    pocket.volume += network.spaces[space].volume
  }

  prove hold_the_trapped_air(network.spaces, fates, pockets)

  // The sort is stable, so pockets of the same time stay in the order of their lowest spaces.
  pockets.sort_by_int(pocket => pocket.time)
  pockets
}

// Labels `first`, and every space that was trapped along with it.
fn label_pocket(
  edit pocket_of: [Int],
  network: ProofOnly<Network>,
  links: Links,
  fates: [Fate],
  first: Size,
  label: Size,
) {
  proved require network.has_links(links) and neighbors_share_labels(network, fates, pocket_of)
  proved require first < fates.size and pocket_of[first] == no_pocket
  claim pocket_of[first] == label
    and only_labels(network, first, label, fates, old pocket_of, pocket_of)
  claim neighbors_share_labels(network, fates, pocket_of)

  proof reaches_itself(network, fates, first)
  pocket_of[first] = label
  var pending: List<Size> = [first]
  while pending.pop() is some(space) {
    decreases pending.size + pocket_of.count(other => other == no_pocket)
    invariant is_searching(network, first, label, fates, old pocket_of, pocket_of, pending)
    invariant every other in 0..fates.size {
      pocket_of[other] == (old pocket_of)[other]
        or pending.has(other)
        or has_labeled_neighbors(network, fates, pocket_of, other)
    }

    Exits { passages, neighbors } = exits_of(network, links, space)
    spec work = pending.size + pocket_of.count(other => other == no_pocket)
    for index, next in neighbors {
      invariant pending.size + pocket_of.count(other => other == no_pocket) == work
      invariant is_searching(network, first, label, fates, old pocket_of, pocket_of, pending)
      invariant every other in 0..fates.size {
        other == space
          or pocket_of[other] == (old pocket_of)[other]
          or pending.has(other)
          or has_labeled_neighbors(network, fates, pocket_of, other)
      }

      invariant every done in 0..index {
        pocket_of[neighbors[done]] != no_pocket or fates[neighbors[done]] != fates[first]
      }

      if pocket_of[next] == no_pocket and fates[next] == fates[first] {
        proof reach_spreads(network, fates, first, passages[index], space, next)
        pocket_of[next] = label
        pending.push(next)
      }
    }
  }
}

// Each trapped space is in just one pocket, and the pockets hold nothing else.
internal spec fn hold_the_trapped_air(spaces: [Space], fates: [Fate], pockets: [Pocket]) -> Bool {
  (every pocket in pockets { pocket.is_sound(spaces, fates) }) and every space, fate in fates {
    fate is not :trapped(_) or pockets.count(pocket => pocket.spaces.has(space)) == 1
  }
}

// It adds up, and its spaces were all trapped at its time.
spec fn Pocket.is_sound(self, spaces: [Space], fates: [Fate]) -> Bool {
  @adds_up(spaces) and every member in @spaces { fates.get(member) == Fate.trapped(@time) }
}

// It has some spaces, which are in ascending order and add up to its volume.
internal spec fn Pocket.adds_up(self, spaces: [Space]) -> Bool {
  @spaces.size > 0
    and (every index in 1..@spaces.size { @spaces[index - 1] < @spaces[index] })
    and @volume == @spaces.sum(member => spaces.get(member)?.volume else 0)
}

// From the moment that a pocket is sealed, each passage out of it leads to water. So no body of air
// is split between pockets.
internal spec fn are_whole(network: Network, fates: [Fate], pockets: [Pocket]) -> Bool {
  every pocket in pockets { pocket.is_whole(network, fates) }
}

spec fn Pocket.is_whole(self, network: Network, fates: [Fate]) -> Bool {
  every member in @spaces {
    every passage: Int, next: Int {
      if network.joins(passage, member, next) {
        @spaces.has(next) or rules.is_in(:filled, fates, next, @time)
      }
    }
  }
}

// Air can get from a pocket's first space to each of its others. So no pocket holds two bodies of
// air, even if the same step sealed both.
internal spec fn are_connected(network: Network, fates: [Fate], pockets: [Pocket]) -> Bool {
  every pocket in pockets { pocket.is_connected(network, fates) }
}

spec fn Pocket.is_connected(self, network: Network, fates: [Fate]) -> Bool {
  every member in @spaces { is_reachable(network, fates, @spaces[0], member) }
}

// Some route leads from one space to the other, through spaces that all have the same fate.
internal spec fn is_reachable(network: Network, fates: [Fate], from: Int, to: Int) -> Bool {
  opaque
  has_route(network, [from], to, stop => fates.get(stop) == fates.get(from))
}

// The pockets that were sealed first come first, and then those with the lowest spaces.
internal spec fn are_in_order(pockets: [Pocket]) -> Bool {
  every later, pocket in pockets {
    every earlier in 0..later { pockets[earlier].comes_before(pocket) }
  }
}

spec fn Pocket.comes_before(self, other: Pocket) -> Bool {
  @time < other.time or (@time == other.time and @lowest() < other.lowest())
}

spec fn Pocket.lowest(self) -> Int { @spaces.first() else 0 }
