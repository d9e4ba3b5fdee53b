// Lets the air back in, and queues the water that it reaches in the order that it would empty.
//
// A retreat doesn't know whether that water still has a route to an inlet. Its caller decides
// which candidates empty.

part proofs/retreat

import ./emptying { WithdrawalFate }
import ./network { Exits, Links, Network, exits_of }
import ./routes { has_route, route_begins, route_carries, route_extends }
import ./rules
import ./timeline { end_of_time }
import ./trapping { Fate }
import ./withdrawal_rules

// A space that's waiting for its turn to empty. `filled_at` is its time in the filling.
internal data Candidate { pressure: Int, filled_at: Size, space: Size }

// The times are those of the withdrawal, and `end_of_time` for what hasn't happened yet.
internal data Retreat {
  // When each space is first without water.
  dry_from: List<Int>,
  // When each space first holds open air.
  open_from: List<Int>,
  // When each space became a candidate. It only does so once, however many ways the air has into
  // it.
  offered_at: List<Int>,
  candidates: Heap<Candidate>,
}

// `start` has the fates at the end of the filling.
internal fn Retreat.new(network: Network, links: Links, start: [Fate]) -> Retreat {
  proved require can_start(network, links, start)
  claim result.is_sound(network, start, 0)
  claim every space, time in result.offered_at { time == end_of_time or result.is_waiting(space) }

  var retreat = Retreat {
    dry_from: start.map(fate => if fate is :filled(_) { end_of_time } else { 0 }),
    open_from: start.map(fate => if fate is :open { 0 } else { end_of_time }),
    offered_at: List.filled(start.size, end_of_time),
    candidates: Heap(),
  }

  spec fresh = retreat
  proof open_air_is_vented(network, start, retreat.dry_from)
  for index, outlet in network.outlets {
    invariant every done in network.outlets[..index] { retreat.has_offered(start, done, 0) }

    retreat.offer(network, start, outlet, 0)
  }

  for space, fate in start {
    invariant retreat.has_sound_queue(network, start, 0) and retreat.only_adds_offers(fresh, 0)
    invariant every passage: Int, from: Int, to: Int {
      if network.joins(passage, to, from) and to < space and start[from] is :open {
        retreat.has_offered(start, to, 0)
      }
    }

    if fate is not :filled(_) { continue }
    neighbors = exits_of(proof_only(network), links, space).neighbors
    if neighbors.any(next => start[next] is :open) { retreat.offer(network, start, space, 0) }
  }

  retreat
}

// Removes the candidate that goes first. The caller either empties it, or passes it over for good.
internal fn Retreat.next_candidate(
  edit self,
  network: ProofOnly<Network>,
  start: ProofOnly<List<Fate>>,
  now: Size,
) -> Candidate? {
  proved require @is_sound(network, start, now)
  claim @is_sound(network, start, now)
  claim @dry_from == old @dry_from
    and @open_from == old @open_from
    and @offered_at == old @offered_at
  claim if result is some(first) {
    @is_real(network, start, first)
      and not @is_waiting(first.space)
      and @candidates.size < old @candidates.size
      and every other in (old self).candidates.items() {
        not beats(other.pressure, other.filled_at, first.pressure, first.filled_at)
          and (other.space == first.space or @is_waiting(other.space))
      }
  } else {
    old @candidates.size == 0
  }

  @candidates.pop(goes_first)
}

// Lets the air into `space`, and through it into any pocket that it touches.
internal fn Retreat.empty(
  edit self,
  network: Network,
  links: Links,
  start: [Fate],
  space: Size,
  time: Size,
) {
  proved require can_start(network, links, start)
    and time > 0
    and @is_sound(network, start, time - 1)
  proved require space < start.size and @dry_from[space] == end_of_time
  proved require @offered_at[space] != end_of_time and not @is_waiting(space)
  claim @is_sound(network, start, time)
  claim @dry_from == (old @dry_from).with_item_at(space, time)
  claim @only_adds_offers(old self, time)

  @dry_from[space] = time
  proof emptying_vents(network, old @dry_from, old @open_from, space, time)
  @open_from[space] = time
  var pending: List<Size> = [space]
  while pending.pop() is some(opened) {
    decreases pending.size + @open_from.count(since => since == end_of_time)
    invariant @is_spreading(network, start, time, pending) and @only_adds_offers(old self, time)
    invariant every other in 0..start.size {
      pending.has(other) or @has_spread(network, start, other)
    }

    Exits { passages, neighbors } = exits_of(proof_only(network), links, opened)
    spec work = pending.size + @open_from.count(since => since == end_of_time)
    for index, next in neighbors {
      invariant pending.size + @open_from.count(since => since == end_of_time) == work
      invariant @dry_from == (old @dry_from).with_item_at(space, time)
        and @open_from[opened] == time
      invariant @is_spreading(network, start, time, pending) and @only_adds_offers(old self, time)
      invariant every other in 0..start.size {
        other == opened or pending.has(other) or @has_spread(network, start, other)
      }

      invariant every done in 0..index { @has_reached(start, neighbors[done], time) }

      if @dry_from[next] == end_of_time {
        @offer(network, start, next, time)
      } else if @open_from[next] == end_of_time {
        proof vented_from_spreads(network, @dry_from, passages[index], opened, time, next, time)
        @open_from[next] = time
        pending.push(next)
      }
    }
  }
}

// Makes a candidate of a space that the filling's steps filled, unless it has been one already.
fn Retreat.offer(edit self, network: Network, start: [Fate], space: Size, time: Size) {
  proved require network.can_withdraw(start.size) and @has_sound_queue(network, start, time)
  proved require space < start.size and is_exposed(network, @open_from, space, time)
  claim @has_sound_queue(network, start, time) and @has_offered(start, space, time)
  claim @only_adds_offers(old self, time)
  claim @dry_from == old @dry_from and @open_from == old @open_from

  if @offered_at[space] != end_of_time { return }
  :filled(filled_at) = start[space] else return
  if filled_at == 0 { return }
  pressure = network.withdrawal_pressure(space) else panic("the network has been checked")
  @offered_at[space] = time
  @candidates.push(Candidate { pressure, filled_at, space }, goes_first)
}

fn goes_first(a: Candidate, b: Candidate) -> Bool {
  a.pressure > b.pressure or (a.pressure == b.pressure and a.filled_at > b.filled_at)
}

// `start` is how a filling could leave the network.
internal spec fn can_start(network: Network, links: Links, start: [Fate]) -> Bool {
  network.is_valid()
    and network.has_links(links)
    and start.size == network.spaces.size
    and network.can_withdraw(start.size)
    and rules.is_settled(network, start)
}

// All that's true of a retreat between steps, when `now` of them have been taken.
internal spec fn Retreat.is_sound(self, network: Network, start: [Fate], now: Int) -> Bool {
  @has_sound_air(network, start, now)
    and @has_sound_queue(network, start, now)
    and (every outlet in network.outlets { @has_offered(start, outlet, 0) })
    and every space in 0..start.size { @has_spread(network, start, space) }
}

// The times suit how each space started, and air is only open if it has a way out.
spec fn Retreat.has_sound_air(self, network: Network, start: [Fate], now: Int) -> Bool {
  @dry_from.size == start.size
    and @open_from.size == start.size
    and (every space, fate in start {
      (dry, open) = (@dry_from[space], @open_from[space])
      match fate {
        :filled(since) => dry == open and (open == end_of_time or (since > 0 and 1 <= open <= now))
        :trapped(_) => dry == 0 and (open == end_of_time or 1 <= open <= now)
        :open => dry == 0 and open == 0
      }
    })
    and every space, time in @open_from {
      time == end_of_time or is_vented_from(network, @dry_from, space, time)
    }
}

// Only water that the air has reached is offered, and each space is in the queue at most once.
spec fn Retreat.has_sound_queue(self, network: Network, start: [Fate], now: Int) -> Bool {
  start.size == network.spaces.size
    and @dry_from.size == start.size
    and @offered_at.size == start.size
    and is_heap(
      @candidates.items(),
      (a, b) => beats(a.pressure, a.filled_at, b.pressure, b.filled_at),
    )
    and (every candidate in @candidates.items() { @is_real(network, start, candidate) })
    and (every candidate in @candidates.items() { @candidates.items().count_of(candidate) == 1 })
    and every space, time in @offered_at {
      if time == end_of_time {
        not can_drain(start, space) or @dry_from[space] == end_of_time
      } else {
        0 <= time <= now
          and can_drain(start, space)
          and is_exposed(network, @open_from, space, time)
      }
    }
}

internal spec fn Retreat.is_real(
  self,
  network: Network,
  start: [Fate],
  candidate: Candidate,
) -> Bool {
  start.get(candidate.space) == Fate.filled(candidate.filled_at)
    and candidate.pressure == network.exact_withdrawal_pressure(candidate.space)
    and @dry_from.get(candidate.space) == end_of_time
    and @offered_at.get(candidate.space) != end_of_time
}

internal spec fn Retreat.is_waiting(self, space: Int) -> Bool {
  any candidate in @candidates.items() { candidate.space == space }
}

// No candidate is lost, and each space that's been offered since `before` is waiting.
internal spec fn Retreat.only_adds_offers(self, before: Retreat, time: Int) -> Bool {
  @offered_at.size == before.offered_at.size
    and (every kept in before.candidates.items() { @candidates.items().has(kept) })
    and every space, since in @offered_at {
      since == before.offered_at[space]
        or (before.offered_at[space] == end_of_time and since == time and @is_waiting(space))
    }
}

// The air in `space` has got to each of its neighbors, as soon as it could.
spec fn Retreat.has_spread(self, network: Network, start: [Fate], space: Int) -> Bool {
  time = @open_from.get(space) else return false
  time == end_of_time or every passage: Int, next: Int {
    if network.joins(passage, space, next) { @has_reached(start, next, time) }
  }
}

// By `time`, a pocket has been opened, or water has been offered.
spec fn Retreat.has_reached(self, start: [Fate], space: Int, time: Int) -> Bool {
  @has_offered(start, space, time)
    and (start.get(space) is not some(:trapped(_)) or (@open_from.get(space) else 0) <= time)
}

spec fn Retreat.has_offered(self, start: [Fate], space: Int, time: Int) -> Bool {
  not can_drain(start, space) or (@offered_at.get(space) else 0) <= time
}

// It holds water at the start, and isn't an inlet.
spec fn can_drain(start: [Fate], space: Int) -> Bool {
  start.get(space) is some(:filled(since)) and since > 0
}

// It's an outlet, or a passage joins it to air that's open at `time`.
spec fn is_exposed(network: Network, open_from: [Int], space: Int, time: Int) -> Bool {
  network.outlets.has(space) or any passage: Int, from: Int {
    network.joins(passage, from, space) and open_from.get(from) is some(since) and since <= time
  }
}

// One space has a higher pressure than another, or the same and was filled later.
spec fn beats(pressure: Int, filled_at: Int, other_pressure: Int, other_filled_at: Int) -> Bool {
  if pressure == other_pressure { filled_at > other_filled_at } else { pressure > other_pressure }
}
