// Advances the front as if air were never trapped.
//
// That's enough to find the real order. A pocket has only water around it, so whatever happens
// inside it changes nothing outside. trapping.stet finds the steps that went into pockets, and the
// real order is this one without them.

import ./network { Exits, Links, Network, exits_of, greatest_int }
import ./timeline { end_of_time }

// The water crosses `passage` from the filled space `from`, and fills the space `to`. `pressure` is
// the passage's resistance, plus gravity times the height of `to`.
pub data Step { passage: Size, from: Size, to: Size, pressure: Int }

// `wet_at` has the number of steps after which each space holds water, or else `end_of_time`.
internal data Sweep { steps: List<Step>, wet_at: List<Int> }

// A step that's waiting for its turn. Most of a large run's time goes on fetching these from the
// heap, so they're half the size of a Step.
data Candidate { pressure: Int, passage: u32, to: u32 }

// `lowest` has the lowest pressure of each space's candidates. A higher one could never win, so
// it's kept out of the heap.
data Front { candidates: Heap<Candidate>, lowest: List<Int> }

internal fn sweep(network: Network, links: Links) -> Sweep {
  proved require network.is_valid() and network.has_links(links)
  claim is_record(network, result.steps, result.wet_at)
  claim takes_easiest(network, result.steps, result.wet_at)
  claim is_finished(network, result.wet_at)

  var wet_at = List.filled(network.spaces.size, end_of_time)
  for index, inlet in network.inlets {
    invariant every space, time in wet_at {
      time == if network.inlets[..index].has(space) { 0 } else { end_of_time }
    }

    wet_at[inlet] = 0
  }

  var front = Front { candidates: Heap(), lowest: List.filled(wet_at.size, Int.max_value()) }
  for space in 0..wet_at.size {
    invariant front.is_sound(network, wet_at)
    invariant every from in 0..space { wet_at[from] != 0 or front.covers(network, wet_at, from) }

    if wet_at[space] == 0 { front.extend(network, links, wet_at, space) }
  }

  var steps = List<Step>()
  loop {
    decreases (wet_at.count(time => time == end_of_time), front.candidates.size)
    invariant is_record(network, steps, wet_at)
    invariant takes_easiest(network, steps, wet_at)
    invariant front.is_sound(network, wet_at)
    invariant every from, time in wet_at {
      time == end_of_time or front.covers(network, wet_at, from)
    }

    spec front_before = front
    spec wet_before = wet_at
    Candidate { pressure, passage, to } = front.candidates.pop(goes_first) else break
    prove every other in front_before.candidates.items() {
      other.to == to or front.candidates.items().has(other)
    }

    // The water may have come by another passage while this one was waiting.
    if wet_at[to] != end_of_time { continue }
    steps.push(Step { passage, from: network.passages[passage].other_end(to), to, pressure })
    wet_at[to] = steps.size
    prove every from, time in wet_before {
      time == end_of_time or front.covers(network, wet_at, from)
    }

    front.extend(network, links, wet_at, to)
  }

  Sweep { steps, wet_at }
}

// Offers each passage from a newly wet space to a dry one.
fn Front.extend(edit self, network: Network, links: Links, wet_at: [Int], from: Size) {
  proved require network.is_valid() and network.has_links(links) and @is_sound(network, wet_at)
  proved require from < wet_at.size and wet_at[from] != end_of_time
  claim @is_sound(network, wet_at) and @covers(network, wet_at, from)
  claim every other in 0..wet_at.size {
    if (old self).covers(network, wet_at, other) { @covers(network, wet_at, other) }
  }

  Exits { passages, neighbors } = exits_of(proof_only(network), links, from)
  for index, to in neighbors {
    invariant @is_sound(network, wet_at)
    invariant every kept in (old self).candidates.items() { @candidates.items().has(kept) }
    invariant every done in 0..index {
      wet_at[neighbors[done]] != end_of_time
        or @offers(
          neighbors[done],
          network.exact_pressure(passages[done], neighbors[done]),
          passages[done],
        )
    }

    if wet_at[to] != end_of_time { continue }
    passage = passages[index]
    pressure = network.pressure(passage, to) else panic("the network has been checked")
    if pressure > @lowest[to] { continue }
    @lowest[to] = pressure
    @candidates.push(Candidate { pressure, passage, to }, goes_first)
  }
}

fn goes_first(a: Candidate, b: Candidate) -> Bool {
  a.pressure < b.pressure or (a.pressure == b.pressure and a.passage < b.passage)
}

// The steps lead from wet spaces to dry ones, and `wet_at` records them and the inlets.
internal spec fn is_record(network: Network, steps: [Step], wet_at: [Int]) -> Bool {
  wet_at.size == network.spaces.size
    and steps.size < end_of_time
    and (every space, time in wet_at { (time == 0) == network.inlets.has(space) })
    and (every space, time in wet_at {
      time == 0 or time == end_of_time or (1 <= time <= steps.size and steps[time - 1].to == space)
    })
    and every index, step in steps {
      network.joins(step.passage, step.from, step.to)
        and step.pressure == network.exact_pressure(step.passage, step.to)
        and wet_at[step.from] <= index
        and wet_at[step.to] == index + 1
    }
}

internal spec fn takes_easiest(network: Network, steps: [Step], wet_at: [Int]) -> Bool {
  wet_at.size == network.spaces.size and every index, step in steps {
    every passage: Int, from: Int, to: Int {
      if network.joins(passage, from, to) and wet_at[from] <= index < wet_at[to] {
        not beats(network.exact_pressure(passage, to), passage, step.pressure, step.passage)
      }
    }
  }
}

// One way in is easier than another, or as easy and listed before it.
spec fn beats(pressure: Int, passage: Int, other_pressure: Int, other_passage: Int) -> Bool {
  if pressure == other_pressure { passage < other_passage } else { pressure < other_pressure }
}

// No passage leads from a wet space to a dry one.
internal spec fn is_finished(network: Network, wet_at: [Int]) -> Bool {
  wet_at.size == network.spaces.size and every passage: Int, from: Int, to: Int {
    if network.joins(passage, from, to) and wet_at[from] != end_of_time {
      wet_at[to] != end_of_time
    }
  }
}

// Each candidate is a real step from a wet space, and `lowest` is true of each dry one.
spec fn Front.is_sound(self, network: Network, wet_at: [Int]) -> Bool {
  wet_at.size == network.spaces.size
    and @lowest.size == wet_at.size
    and is_heap(@candidates.items(), (a, b) => beats(a.pressure, a.passage, b.pressure, b.passage))
    and (every candidate in @candidates.items() { candidate.is_real(network, wet_at) })
    and every to, pressure in @lowest {
      wet_at[to] != end_of_time or pressure == greatest_int or @offers(to, pressure, greatest_int)
    }
}

spec fn Candidate.is_real(self, network: Network, wet_at: [Int]) -> Bool {
  ends = network.passages.get(@passage) else return false
  from = if ends.a == @to { ends.b } else { ends.a }
  network.joins(@passage, from, @to)
    and wet_at.get(from) != end_of_time
    and @pressure == network.exact_pressure(@passage, @to)
}

// For each step from `from` to a dry space, a candidate fills that space at least as easily.
spec fn Front.covers(self, network: Network, wet_at: [Int], from: Int) -> Bool {
  every passage: Int, to: Int {
    if network.joins(passage, from, to) and wet_at.get(to) == end_of_time {
      @offers(to, network.exact_pressure(passage, to), passage)
    }
  }
}

spec fn Front.offers(self, to: Int, pressure: Int, passage: Int) -> Bool {
  any candidate in @candidates.items() {
    candidate.to == to and not beats(pressure, passage, candidate.pressure, candidate.passage)
  }
}
