// Finds when each space's air loses its way out, and drops the steps that this forbids.
//
// Going forward, any step might cut a region off, and finding out would take a search each time.
// So this plays the sweep backward. Then the water only retreats, regions only open up, and each
// space has to be visited once.

part proofs/trapping

import ./front { Step, Sweep, is_finished, is_record, takes_easiest }
import ./network { Exits, Links, Network, exits_of }
import ./routes { has_route, route_begins, route_carries, route_extends }
import ./rules
import ./timeline { end_of_time }

// An open space holds air that can still reach an outlet.
pub type State = filled | trapped | open

// How a space ends up, and from what time. A time is the number of steps that have been taken.
pub type Fate = filled(time: Size) | trapped(time: Size) | open

// A space is open until the time of its fate, and never changes after that.
pub fn Fate.state_at(self, time: Int) -> State {
  claim (result == :filled) == (self is :filled(since) and time >= since)
  claim (result == :trapped) == (self is :trapped(since) and time >= since)

  // The rules are all written in terms of `is_in`, so this makes them true of what a caller reads.
  claim rules.is_in(result, [self], 0, time)

  match self {
    :filled(since) if since <= time => :filled
    :trapped(since) if since <= time => :trapped
    else => :open
  }
}

// The steps that are really taken, and the fate of each space.
internal data History { steps: List<Step>, fates: List<Fate> }

internal fn trap_air(network: Network, links: Links, sweep: Sweep) -> History {
  proved require network.is_valid() and network.has_links(links)
  proved require is_record(network, sweep.steps, sweep.wet_at)
  proved require takes_easiest(network, sweep.steps, sweep.wet_at)
    and is_finished(network, sweep.wet_at)
  claim rules.fills_by_steps(network, result.steps, result.fates)
  claim rules.always_takes_easiest(network, result.steps, result.fates)
  claim rules.has_nothing_eligible(network, result.fates, result.steps.size)
  claim rules.traps_just_cut_off_air(network, result.steps, result.fates)

  open_until = closing_times(network, links, sweep)

  // `real_time` turns a time in the sweep into one that counts only the steps that are kept.
  var steps = List<Step>(), real_time: List<Size> = [0]

  // Only for the proof: where each of `steps` is in the sweep.
  spec var kept: List<Int> = []
  for index, step in sweep.steps {
    // So far, the steps that are kept are the sweep's, in order, and `real_time` counts them.
    invariant real_time.size == index + 1
      and is_renumbering(sweep, open_until, real_time, kept, steps)

    if open_until[step.to] == index + 1 {
      steps.push(step)
      spec kept = kept + [index]
    }

    real_time.push(steps.size)
  }

  fates = List.filled_by(open_until.size, space => {
    fate_of(open_until[space], sweep.wet_at[space], real_time)
  })

  proof renumbering_keeps_rules(network, sweep, open_until, real_time, kept, steps, fates)
  History { steps, fates }
}

fn fate_of(open_until: Int, wet_at: Int, real_time: [Size]) -> Fate {
  proved require open_until == end_of_time or 0 <= open_until < real_time.size

  if open_until == end_of_time { return :open }
  time = real_time[open_until]
  if open_until == wet_at { :filled(time) } else { :trapped(time) }
}

// For each space, the time in the sweep at which it stops being open, or else `end_of_time`.
fn closing_times(network: Network, links: Links, sweep: Sweep) -> List<Int> {
  proved require network.is_valid() and network.has_links(links)
  proved require is_record(network, sweep.steps, sweep.wet_at)
  claim is_rewound_to(1, network, sweep, result)

  // A space that's left at 0 was never open.
  var open_until = List.filled(network.spaces.size, 0)
  var is_outlet = List.filled(network.spaces.size, false)
  for index, outlet in network.outlets {
    invariant every space, flag in is_outlet { flag == network.outlets[..index].has(space) }
    invariant are_marks_sound(sweep.steps.size + 1, network, sweep, open_until)
    invariant every done in network.outlets[..index] {
      sweep.wet_at[done] != end_of_time or open_until[done] == end_of_time
    }

    is_outlet[outlet] = true
    if sweep.wet_at[outlet] == end_of_time and open_until[outlet] == 0 {
      proof outlet_is_vented_until(network, sweep.wet_at, outlet)
      reopen(edit open_until, proof_only(network), links, sweep.wet_at, outlet)
    }
  }

  for index, step in reverse sweep.steps {
    invariant is_rewound_to(index + 1, network, sweep, open_until)

    exits = exits_of(proof_only(network), links, step.to)
    if is_outlet[step.to] or exits.neighbors.any(next => open_until[next] != 0) {
      proof step_is_vented(network, exits, sweep, open_until, index)
      reopen(edit open_until, proof_only(network), links, sweep.wet_at, step.to)
    }
  }

  open_until
}

// Marks `vent`, and all the air that has no way out but through it, as open until it gets wet.
fn reopen(
  edit open_until: [Int],
  network: ProofOnly<Network>,
  links: Links,
  wet_at: [Int],
  vent: Size,
) {
  proved require network.has_links(links) and wet_at.size == network.spaces.size
  proved require open_until.size == wet_at.size and vent < wet_at.size
  proved require open_until[vent] == 0
    and wet_at[vent] > 0
    and is_vented_until(network, wet_at, vent, wet_at[vent])
  claim open_until[vent] == wet_at[vent]
  claim only_adds_marks(wet_at[vent], network, wet_at, old open_until, open_until)
  claim every space in 0..wet_at.size {
    open_until[space] == (old open_until)[space]
      or has_marked_neighbors(wet_at[vent], network, wet_at, open_until, space)
  }

  time = wet_at[vent]
  open_until[vent] = time
  var pending: List<Size> = [vent]
  while pending.pop() is some(space) {
    decreases pending.size + open_until.count(until => until == 0)
    invariant open_until[vent] == time
      and only_adds_marks(time, network, wet_at, old open_until, open_until)
    invariant every waiting in pending {
      waiting < wet_at.size and open_until[waiting] != (old open_until)[waiting]
    }

    Exits { passages, neighbors } = exits_of(network, links, space)
    spec work = pending.size + open_until.count(until => until == 0)
    for index, next in neighbors {
      invariant pending.size + open_until.count(until => until == 0) == work
      invariant open_until[vent] == time
        and only_adds_marks(time, network, wet_at, old open_until, open_until)

      invariant every other in 0..wet_at.size {
        other == space
          or open_until[other] == (old open_until)[other]
          or pending.has(other)
          or has_marked_neighbors(time, network, wet_at, open_until, other)
      }

      invariant every done in 0..index {
        open_until[neighbors[done]] != 0 or wet_at[neighbors[done]] < time
      }

      if open_until[next] == 0 and wet_at[next] >= time {
        proof vented_until_spreads(network, wet_at, passages[index], space, time, next, time)
        open_until[next] = time
        pending.push(next)
      }
    }
  }
}

internal spec fn History.follows_rules(self, network: Network) -> Bool {
  rules.fills_by_steps(network, @steps, @fates)
    and rules.always_takes_easiest(network, @steps, @fates)
    and rules.traps_just_cut_off_air(network, @steps, @fates)
}
