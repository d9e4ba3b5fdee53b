// Lets the air back in, and queues the water that it reaches in the order that it would empty.
//
// This doesn't know whether that water still has a route to an inlet. supply.stet does.

import ./front { end_of_time }
import ./network { Exits, Links, Network, exits_of }
import ./trapping { Fate }

// A space that's waiting for its turn to empty. `filled_at` is its time in the filling.
internal data Candidate { pressure: Int, filled_at: Size, space: Size }

// The times are those of the withdrawal, and `end_of_time` for what hasn't happened yet.
internal data Retreat {
  // When each space is first without water.
  dry_from: List<Int>,
  // When each space first holds open air.
  open_from: List<Int>,
  // A space only becomes a candidate once, however many ways the air has into it.
  is_offered: List<Bool>,
  candidates: Heap<Candidate>,
}

// `fates` are those at the end of the filling.
internal fn Retreat.new(network: Network, links: Links, fates: [Fate]) -> Retreat {
  var retreat = Retreat {
    dry_from: fates.map(fate => if fate is :filled(_) { end_of_time } else { 0 }),
    open_from: fates.map(fate => if fate is :open { 0 } else { end_of_time }),
    is_offered: List.filled(fates.size, false),
    candidates: Heap(),
  }

  for outlet in network.outlets { retreat.offer(network, fates, outlet) }
  for space, fate in fates {
    if fate is not :filled(_) { continue }
    neighbors = exits_of(proof_only(network), links, space).neighbors
    if neighbors.any(next => fates[next] is :open) { retreat.offer(network, fates, space) }
  }

  retreat
}

// Removes the candidate that goes first. The caller either empties it, or passes it over for good.
internal fn Retreat.next_candidate(edit self) -> Candidate? { @candidates.pop(goes_first) }

// Lets the air into `space`, and through it into any pocket that it touches.
internal fn Retreat.empty(
  edit self,
  network: Network,
  links: Links,
  fates: [Fate],
  space: Size,
  time: Size,
) {
  @dry_from[space] = time
  @open_from[space] = time
  var pending: List<Size> = [space]
  while pending.pop() is some(opened) {
    for next in exits_of(proof_only(network), links, opened).neighbors {
      if @dry_from[next] == end_of_time {
        @offer(network, fates, next)
      } else if @open_from[next] == end_of_time {
        @open_from[next] = time
        pending.push(next)
      }
    }
  }
}

// Makes a candidate of a space that the filling's steps filled, unless it has been one already.
fn Retreat.offer(edit self, network: Network, fates: [Fate], space: Size) {
  if @is_offered[space] { return }
  :filled(filled_at) = fates[space] else return
  if filled_at == 0 { return }
  pressure = network.withdrawal_pressure(space) else panic("the network has been checked")
  @is_offered[space] = true
  @candidates.push(Candidate { pressure, filled_at, space }, goes_first)
}

fn goes_first(a: Candidate, b: Candidate) -> Bool {
  a.pressure > b.pressure or (a.pressure == b.pressure and a.filled_at > b.filled_at)
}

// When each space would be dry, if water could empty even without a route to an inlet.
internal fn rehearse(network: Network, links: Links, fates: [Fate]) -> List<Int> {
  var retreat = Retreat.new(network, links, fates), time: Size = 0
  while retreat.next_candidate() is some(candidate) {
    time += 1
    retreat.empty(network, links, fates, candidate.space, time)
  }

  retreat.dry_from
}
