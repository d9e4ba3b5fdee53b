// Advances the front as if air were never trapped.
//
// That's enough to find the real order. A pocket has only water around it, so whatever happens
// inside it changes nothing outside. trapping.stet finds the steps that went into pockets, and the
// real order is this one without them.

import ./network { Links, Network }

// The water crosses `passage` from the filled space `from`, and fills the space `to`. `pressure` is
// the passage's resistance, plus gravity times the height of `to`.
pub data Step { passage: Size, from: Size, to: Size, pressure: Int }

// Stands for a time that doesn't come, and is later than any that does.
internal const end_of_time = Int.max_value()

// `wet_at` has the number of steps after which each space holds water, or else `end_of_time`.
internal data Sweep { steps: List<Step>, wet_at: List<Int> }

internal fn sweep(network: Network, links: Links) -> Sweep {
  var wet_at = List.filled(network.spaces.size, end_of_time)
  for inlet in network.inlets { wet_at[inlet] = 0 }

  var front = Heap<Step>()
  for space in 0..wet_at.size {
    if wet_at[space] == 0 { extend_front(edit front, network, links, wet_at, space) }
  }

  var steps = List<Step>()
  while front.pop(goes_first) is some(step) {
    // The water may have come by another passage while this one was waiting.
    if wet_at[step.to] != end_of_time { continue }
    steps.push(step)
    wet_at[step.to] = steps.size
    extend_front(edit front, network, links, wet_at, step.to)
  }

  Sweep { steps, wet_at }
}

// Adds each step from a newly wet space to a dry one.
fn extend_front(edit front: Heap<Step>, network: Network, links: Links, wet_at: [Int], from: Size) {
  passages = links.out_edges(from)
  for index, to in links.successors(from) {
    if wet_at[to] != end_of_time { continue }
    passage = passages[index]
    pressure = network.pressure(passage, to) else panic("the network has been checked")
    front.push(Step { passage, from, to, pressure }, goes_first)
  }
}

fn goes_first(a: Step, b: Step) -> Bool {
  a.pressure < b.pressure or (a.pressure == b.pressure and a.passage < b.passage)
}
