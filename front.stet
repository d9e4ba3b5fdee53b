// Advances the front as if air were never trapped.
//
// That's enough to find the real order. A pocket has only water around it, so whatever happens
// inside it changes nothing outside. trapping.stet finds the steps that went into pockets, and the
// real order is this one without them.

import ./network { Links, Network }

// The water crosses `passage` from the filled space `from`, and fills the space `to`. `pressure` is
// the passage's resistance, plus gravity times the height of `to`.
pub data Step { passage: Size, from: Size, to: Size, pressure: Int }

// Stands for a time that doesn't come, and is later than any that does.
internal const end_of_time = Int.max_value()

// `wet_at` has the number of steps after which each space holds water, or else `end_of_time`.
internal data Sweep { steps: List<Step>, wet_at: List<Int> }

// A step that's waiting for its turn. Most of a large run's time goes on fetching these from the
// heap, so they're half the size of a Step.
data Candidate { pressure: Int, passage: u32, to: u32 }

// `lowest` has the lowest pressure of each space's candidates. A higher one could never win, so
// it's kept out of the heap.
data Front { candidates: Heap<Candidate>, lowest: List<Int> }

internal fn sweep(network: Network, links: Links) -> Sweep {
  var wet_at = List.filled(network.spaces.size, end_of_time)
  for inlet in network.inlets { wet_at[inlet] = 0 }

  var front = Front { candidates: Heap(), lowest: List.filled(wet_at.size, Int.max_value()) }
  for space in 0..wet_at.size {
    if wet_at[space] == 0 { front.extend(network, links, wet_at, space) }
  }

  var steps = List<Step>()
  while front.candidates.pop(goes_first) is some(Candidate { pressure, passage, to }) {
    // The water may have come by another passage while this one was waiting.
    if wet_at[to] != end_of_time { continue }
    ends = network.passages[passage]
    steps.push(Step { passage, from: if ends.a == to { ends.b } else { ends.a }, to, pressure })
    wet_at[to] = steps.size
    front.extend(network, links, wet_at, to)
  }

  Sweep { steps, wet_at }
}

// Offers each passage from a newly wet space to a dry one.
fn Front.extend(edit self, network: Network, links: Links, wet_at: [Int], from: Size) {
  passages = links.out_edges(from)
  for index, to in links.successors(from) {
    if wet_at[to] != end_of_time { continue }
    passage = passages[index]
    pressure = network.pressure(passage, to) else panic("the network has been checked")
    if pressure > @lowest[to] { continue }
    @lowest[to] = pressure
    @candidates.push(Candidate { pressure, passage, to }, goes_first)
  }
}

fn goes_first(a: Candidate, b: Candidate) -> Bool {
  a.pressure < b.pressure or (a.pressure == b.pressure and a.passage < b.passage)
}
