// Keeps track of which water still has a route to an inlet, as spaces empty.
//
// Playing time backward, as trapping.stet does, won't do here. Stranded water frees no pocket, so
// the order of the steps depends on the answer. Instead each space that's fed has a neighbor as its
// source, which makes trees that grow from the inlets. When a space empties, only the branch that
// hung from it is in doubt. That's cut off, and grown again from the water around it.
//
// Any trees give the right answer, but their shape decides the time. They grow through the water
// that's expected to last longest, so that little hangs from a space by the time that it empties.
// If the expected order is right, only water that's really stranded is ever cut off.

import ./front { end_of_time }
import ./network { Exits, Links, Network, exits_of }

const no_source = -1

internal data Supply {
  // When each space is first without a route through water to an inlet, or else `end_of_time`.
  fed_until: List<Int>,
  sources: List<Int>,
  // A guess at when each space will be dry.
  expected: List<Int>,
}

// A chance for `space` to be fed by its neighbor `source`.
data Graft { expected: Int, space: u32, source: u32 }

// A space holds water if its time in `dry_from` is `end_of_time`.
internal fn Supply.new(
  network: Network,
  links: Links,
  dry_from: [Int],
  take expected: List<Int>,
) -> Supply {
  var fed_until = List.filled(dry_from.size, 0)
  for inlet in network.inlets { fed_until[inlet] = end_of_time }

  var supply = Supply { fed_until, sources: List.filled(dry_from.size, no_source), expected }
  everywhere = List.filled_by(dry_from.size, space => Size(space))
  supply.regrow(proof_only(network), links, dry_from, everywhere)
  supply
}

// Strands the water that has no route but through `emptied`, which has just become dry.
internal fn Supply.cut(
  edit self,
  network: ProofOnly<Network>,
  links: Links,
  dry_from: [Int],
  emptied: Size,
) {
  time = dry_from[emptied]
  @fed_until[emptied] = time
  var branch: List<Size> = [emptied], searched = 0
  while searched < branch.size {
    space = branch[searched]
    for next in exits_of(network, links, space).neighbors {
      if @sources[next] == space and @fed_until[next] == end_of_time {
        @fed_until[next] = time
        branch.push(next)
      }
    }

    searched += 1
  }

  @regrow(network, links, dry_from, branch)
}

// Feeds all the water in `doubtful` that has a route to water that's fed.
fn Supply.regrow(
  edit self,
  network: ProofOnly<Network>,
  links: Links,
  dry_from: [Int],
  doubtful: [Size],
) {
  var grafts = Heap<Graft>()
  for space in doubtful {
    if not @is_cut_off(dry_from, space) { continue }
    neighbors = exits_of(network, links, space).neighbors
    source = neighbors.first_where(next => @fed_until[next] == end_of_time) else continue
    grafts.push(Graft { expected: @expected[space], space: u32(space), source }, lasts_longer)
  }

  while grafts.pop(lasts_longer) is some(Graft { space, source, .. }) {
    // Another neighbor may have fed it while this graft was waiting.
    if @fed_until[space] == end_of_time { continue }
    @fed_until[space] = end_of_time
    @sources[space] = source
    for next in exits_of(network, links, space).neighbors {
      if @is_cut_off(dry_from, next) {
        grafts.push(Graft { expected: @expected[next], space: next, source: space }, lasts_longer)
      }
    }
  }
}

fn Supply.is_cut_off(self, dry_from: [Int], space: Size) -> Bool {
  @fed_until[space] != end_of_time and dry_from[space] == end_of_time
}

fn lasts_longer(a: Graft, b: Graft) -> Bool { a.expected > b.expected }
