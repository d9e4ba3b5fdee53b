// Keeps track of which water still has a route to an inlet, as spaces empty.
//
// Playing time backward, as trapping.stet does, won't do here. Stranded water frees no pocket, so
// the order of the steps depends on the answer. Instead each space that's fed has a neighbor as its
// source, which makes trees that grow from the inlets. When a space empties, only the branch that
// hung from it is in doubt. That's cut off, and grown again from the water around it.
//
// Any trees give the right answer, but their shape decides the time. They grow through the water
// that's expected to last longest, so that little hangs from a space by the time that it empties.
// If the expected order is right, only water that's really stranded is ever cut off. If it's wrong,
// the same water may be cut off at every step, so forecast.stet has a budget for `effort`.

part proofs/supply

import ./emptying { WithdrawalFate }
import ./forecast { regrowth_effort }
import ./network { Exits, Links, Network, exits_of }
import ./routes { route_begins, route_carries, route_extends }
import ./timeline { end_of_time }
import ./withdrawal_rules

const no_source = -1

internal data Supply {
  // When each space is first without a route through water to an inlet, or else `end_of_time`.
  fed_until: List<Int>,
  sources: List<Int>,
  // A guess at when each space will be dry.
  expected: List<Int>,
  // The total `regrowth_effort` of the spaces that have been cut off, each time that they were.
  effort: Int = 0,
  // Only for the proof: how many sources lie between each space and its inlet.
  depths: ProofOnly<Depths>,
}

// A chance for `space` to be fed by its neighbor `source`.
data Graft { expected: Int, space: u32, source: u32 }

// A space holds water if its time in `dry_from` is `end_of_time`.
internal fn Supply.new(
  network: Network,
  links: Links,
  dry_from: [Int],
  take expected: List<Int>,
) -> Supply {
  proved require network.is_valid() and network.has_links(links)
  proved require dry_from.size == network.spaces.size and expected.size == dry_from.size
  proved require every time in dry_from { time == 0 or time == end_of_time }
  proved require every inlet in network.inlets { dry_from[inlet] == end_of_time }
  claim result.is_sound(network, dry_from, 0)

  var fed_until = List.filled(dry_from.size, 0)
  for index, inlet in network.inlets {
    invariant every space, time in fed_until {
      time == if network.inlets[..index].has(space) { end_of_time } else { 0 }
    }

    fed_until[inlet] = end_of_time
  }

  sources = List.filled(dry_from.size, no_source)
  var supply = Supply {
    fed_until,
    sources,
    expected,
    depths: proof_only(Depths { of: dry_from.map(_ => 0) }),
  }

  everywhere = List.filled_by(dry_from.size, space => Size(space))
  supply.regrow(proof_only(network), links, dry_from, everywhere, 0)
  supply
}

// Strands the water that has no route but through `emptied`, which has just become dry.
internal fn Supply.cut(
  edit self,
  network: ProofOnly<Network>,
  links: Links,
  dry_from: [Int],
  emptied: Size,
  time: Size,
) {
  proved require network.is_valid() and network.has_links(links)
  proved require dry_from.get(emptied) == time and time > 0 and not network.inlets.has(emptied)
  proved require @is_sound(network, dry_from.with_item_at(emptied, end_of_time), time - 1)
  proved require @fed_until[emptied] == end_of_time
  claim @is_sound(network, dry_from, time)
  claim only_changes(end_of_time, time, old @fed_until, @fed_until)

  @fed_until[emptied] = time
  var branch: List<Size> = [emptied], searched = 0
  while searched < branch.size {
    decreases branch.size - searched + @fed_until.count(until => until == end_of_time)
    invariant 0 <= searched <= branch.size and @fed_until[emptied] == time
    invariant is_branch(network, branch, time, old @fed_until, @fed_until)
    invariant every child, source in @sources {
      @fed_until[child] != end_of_time
        or source == no_source
        or @fed_until[source] == end_of_time
        or any at in searched..branch.size { branch[at] == source }
    }

    space = branch[searched]
    neighbors = exits_of(network, links, space).neighbors
    @effort = @effort.saturating_add(regrowth_effort(neighbors.size))
    spec work = branch.size + @fed_until.count(until => until == end_of_time)
    for index, next in neighbors {
      invariant branch.size + @fed_until.count(until => until == end_of_time) == work
      invariant branch.get(searched) == space and @fed_until[emptied] == time
      invariant is_branch(network, branch, time, old @fed_until, @fed_until)
      invariant every child, source in @sources {
        @fed_until[child] != end_of_time
          or source == no_source
          or @fed_until[source] == end_of_time
          or any at in searched..branch.size { branch[at] == source }
      }

      invariant every done in 0..index {
        @sources[neighbors[done]] != space or @fed_until[neighbors[done]] != end_of_time
      }

      if @sources[next] == space and @fed_until[next] == end_of_time {
        @fed_until[next] = time
        branch.push(next)
      }
    }

    searched += 1
  }

  @regrow(network, links, dry_from, branch, time)
}

// Feeds all the water in `doubtful` that has a route to water that's fed.
fn Supply.regrow(
  edit self,
  network: ProofOnly<Network>,
  links: Links,
  dry_from: [Int],
  doubtful: [Size],
  now: Size,
) {
  proved require network.is_valid()
    and network.has_links(links)
    and @has_sound_trees(network, dry_from, now)
  proved require every space in doubtful { space < dry_from.size }
  proved require every passage: Int, from: Int, to: Int {
    if @could_graft(network, dry_from, passage, from, to) { doubtful.has(to) }
  }

  claim @is_sound(network, dry_from, now)
  claim only_changes(now, end_of_time, old @fed_until, @fed_until)

  var grafts = Heap<Graft>()
  for index, space in doubtful {
    invariant every graft in grafts.items() { @is_real(network, dry_from, graft) }
    invariant every passage: Int, from: Int, to: Int {
      if @could_graft(network, dry_from, passage, from, to) and doubtful[..index].has(to) {
        has_graft(grafts.items(), to)
      }
    }

    if not @is_cut_off(dry_from, space) { continue }
    neighbors = exits_of(network, links, space).neighbors
    source = neighbors.first_where(next => @fed_until[next] == end_of_time) else continue
    grafts.push(Graft { expected: @expected[space], space: u32(space), source }, lasts_longer)
  }

  loop {
    decreases (@fed_until.count(until => until != end_of_time), grafts.size)
    invariant @has_sound_trees(network, dry_from, now)
    invariant every graft in grafts.items() { @is_real(network, dry_from, graft) }
    invariant every passage: Int, from: Int, to: Int {
      if @could_graft(network, dry_from, passage, from, to) { has_graft(grafts.items(), to) }
    }

    spec before = grafts.items()
    Graft { space, source, .. } = grafts.pop(lasts_longer) else break

    // Another neighbor may have fed it while this graft was waiting.
    if @fed_until[space] == end_of_time { continue }
    @fed_until[space] = end_of_time
    @sources[space] = source
    @depths = proof_only(Depths { of: @depths.of.with_item_at(space, @depths.of[source] + 1) })
    neighbors = exits_of(network, links, space).neighbors
    for index, next in neighbors {
      invariant every other in before { other.space == space or grafts.items().has(other) }
      invariant every done in 0..index {
        @fed_until[neighbors[done]] == end_of_time
          or dry_from[neighbors[done]] != end_of_time
          or has_graft(grafts.items(), neighbors[done])
      }

      if @is_cut_off(dry_from, next) {
        grafts.push(Graft { expected: @expected[next], space: next, source: space }, lasts_longer)
      }
    }
  }
}

fn Supply.is_cut_off(self, dry_from: [Int], space: Size) -> Bool {
  proved require space < @fed_until.size and space < dry_from.size

  @fed_until[space] != end_of_time and dry_from[space] == end_of_time
}

fn lasts_longer(a: Graft, b: Graft) -> Bool { a.expected > b.expected }

// All that's true of a supply between steps, when `now` of them have been taken.
internal spec fn Supply.is_sound(self, network: Network, dry_from: [Int], now: Int) -> Bool {
  @has_sound_trees(network, dry_from, now) and every passage: Int, from: Int, to: Int {
    not @could_graft(network, dry_from, passage, from, to)
  }
}

// `fed_until` is right, except that water which it calls stranded from `now` may yet be fed.
spec fn Supply.has_sound_trees(self, network: Network, dry_from: [Int], now: Int) -> Bool {
  dry_from.size == network.spaces.size
    and @fed_until.size == dry_from.size
    and @sources.size == dry_from.size
    and @expected.size == dry_from.size
    and @depths.of.size == dry_from.size
    and (every depth in @depths.of { depth >= 0 })
    and (every space, until in @fed_until {
      (until == end_of_time or 0 <= until <= now)
        and (dry_from[space] == end_of_time or dry_from[space] == until)
    })
    and (every space, source in @sources {
      if network.inlets.has(space) {
        source == no_source and @fed_until[space] == end_of_time
      } else {
        @fed_until[space] == 0 or @can_hang_from(network, space, source)
      }
    })
    and every passage: Int, from: Int, to: Int {
      if network.joins(passage, from, to) {
        @fed_until[to] >= min(min(@fed_until[from], dry_from[to]), now)
      }
    }
}

// The source is a neighbor that's fed for longer, or for as long and is nearer to the inlet. So no
// chain of sources goes in a circle.
spec fn Supply.can_hang_from(self, network: Network, space: Int, source: Int) -> Bool {
  until = @fed_until.get(space) else return false
  source_until = @fed_until.get(source) else return false
  (any passage: Int { network.joins(passage, source, space) })
    and until <= source_until
    and (until < source_until or (@depths.of.get(source) else 0) < (@depths.of.get(space) else 0))
}

// The passage leads from water that's fed to water that isn't.
spec fn Supply.could_graft(
  self,
  network: Network,
  dry_from: [Int],
  passage: Int,
  from: Int,
  to: Int,
) -> Bool {
  network.joins(passage, from, to)
    and @fed_until.get(from) == end_of_time
    and @fed_until.get(to) != end_of_time
    and dry_from.get(to) == end_of_time
}

// Each time is as it was, or has changed from `from` to `to`.
internal spec fn only_changes(from: Int, to: Int, before: [Int], after: [Int]) -> Bool {
  after.size == before.size and every space, time in after {
    time == before[space] or (before[space] == from and time == to)
  }
}
