// Invades networks of a million spaces, in the shapes that are hardest on each part of the package,
// and prints how long each took.

import invasion { Invasion, Network, Passage, Shares, Space, invade }
import random

const count = 1_000_000
const max_resistance = 1_000_000

data Unexpected { what: Text }

fn check(holds: Bool, what: Str) {
  if not holds { fail Unexpected { what } }
}

// Invades a network whose spaces each have a volume of 1.
fn timed(name: Str, take passages: List<Passage>, inlets: [Int], outlets: [Int]) -> Invasion {
  network = Network { spaces: List.filled(count, Space {}), passages, inlets, outlets }
  start = Clock.monotonic()
  run = invade(network)
  elapsed = Clock.monotonic() - start
  Console.print("{name}: {run.steps.size} steps and {run.pockets.size} pockets in {elapsed}")

  last = run.volumes[run.steps.size]
  check(last.filled == inlets.size + run.steps.size, "each step fills one space")
  check(
    last.trapped == run.pockets.sum(pocket => pocket.volume),
    "the pockets hold the trapped air",
  )
  check(last.filled + last.trapped == count and last.open == 0, "no space is left open")
  ask_at_every_time(run)
  run
}

// Each space is one part in a million. The largest scale needs more than an Int for its products.
fn ask_at_every_time(run: Invasion) {
  start = Clock.monotonic()
  for time, now in run.volumes {
    parts = Shares { filled: now.filled, trapped: now.trapped, open: now.open }
    check(run.shares_at(time, count) == parts, "parts per million count the spaces")
    finest = run.shares_at(time, Int.max_value()) else fail Unexpected { what: "no shares" }
    check(finest.filled + finest.trapped + finest.open == Int.max_value(), "the shares add up")
  }

  elapsed = Clock.monotonic() - start
  Console.print("  its shares at every time, on two scales, in {elapsed}")
  check(elapsed < 10s, "the shares take a moment and not minutes")
}

// The water goes from one face to the opposite one. On a large lattice, it gets across at the
// pressure that opens the share of passages that's known as the bond percolation threshold.
fn lattice(name: Str, side: Int, threshold: F64) {
  var rng = random.new(1), passages = List<Passage>()
  for a in 0..count {
    var stride = 1
    while stride < count {
      if a / stride % side < side - 1 {
        passages.push(Passage { a, b: a + stride, resistance: rng.below(max_resistance) })
      }

      stride *= side
    }
  }

  face = List.filled_by(count / side, space => Int(space))
  run = timed(name, passages, inlets: face, outlets: face.map(space => count - 1 - space))
  breakthrough = run.breakthrough else fail Unexpected { what: "no breakthrough" }
  share = F64(run.curve[breakthrough.time - 1].peak) / F64(max_resistance)
  check((share - threshold).abs() < 0.01, "breakthrough at {share} is near {threshold}")
}

fn main() {
  lattice("square lattice", side: 1000, threshold: 0.5)
  lattice("cubic lattice", side: 100, threshold: 0.2488)

  links = List.filled_by(count - 1, a => Passage { a, b: a + 1, resistance: a })
  chain = timed("chain", links, inlets: [0], outlets: [count - 1])
  check(chain.bursts.size == count - 1, "each step along the chain is a burst")

  sealed = timed("sealed chain", links, inlets: [0], outlets: [1])
  check(sealed.pockets.size == 1, "the rest of the chain is one pocket")

  spokes = List.filled_by(count - 1, index => Passage { a: index + 1, b: 1, resistance: 0 })
  star = timed("star", spokes + [Passage { a: 0, b: 1, resistance: 0 }], inlets: [0], outlets: [2])
  check(star.pockets.size == count - 3, "filling the hub seals every other spoke")

  // Each of these would take quadratic time if a search began again for every outlet, if a space's
  // passages were read again whenever it's named, or if the front were scanned for the easiest.
  fan = List.filled_by(count - 1, index => Passage { a: 0, b: index + 1, resistance: -index })
  everywhere = List.filled_by(count, space => Int(space))
  open_fan = timed("fan of outlets", fan, inlets: [0], outlets: everywhere)
  check(open_fan.steps.size == count - 1, "every outlet of the fan fills")

  spaces = List.filled(count, Space {})
  dry = invade(Network { spaces, passages: fan, inlets: [], outlets: everywhere })
  check(dry.volumes[0].open == count, "a fan with no inlet stays open")

  (inlets, outlets) = (List.filled(count, 0), List.filled(count, 1))
  repeated = invade(Network { spaces, passages: fan, inlets, outlets })
  check(repeated.steps.size == 1, "an inlet or an outlet that's listed many times counts once")

  parallel = List.filled_by(count, index => Passage { a: 0, b: 1, resistance: -index })
  bundle = timed("parallel passages", parallel, inlets: [0], outlets: [1])
  check(bundle.steps.map(step => step.passage) == [count - 1], "only the easiest one is taken")
}
