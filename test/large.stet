// Invades networks of a million spaces, in the shapes that are hardest on each part of the package,
// and prints how long each took.

import invasion { Invasion, Network, Passage, Shares, Space, invade }
import ./checks { Unexpected, check, timed }
import ./samples { max_pressure, random_lattice }

const count = 1_000_000

// A million spaces, each with a volume of 1.
fn joined_by(take passages: List<Passage>, inlets: [Int], outlets: [Int]) -> Network {
  Network { spaces: List.filled(count, Space {}), passages, inlets, outlets }
}

// Invades a million spaces of volume 1, and checks what's true of any that leaves none open.
fn checked_invasion(name: Str, network: Network) -> Invasion {
  (run, elapsed) = timed(() => invade(network))
  Console.print("{name}: {run.steps.size} steps and {run.pockets.size} pockets in {elapsed}")

  last = run.volumes[run.steps.size]
  check(last.filled == network.inlets.size + run.steps.size, "each step fills one space")
  check(
    last.trapped == run.pockets.sum(pocket => pocket.volume),
    "the pockets hold the trapped air",
  )
  check(last.filled + last.trapped == count and last.open == 0, "no space is left open")

  (_, asking) = timed(() => check_shares(run))
  Console.print("  its shares at every time, on two scales, in {asking}")
  check(asking < 10s, "the shares take a moment and not minutes")
  run
}

// Each space is one part in a million. The largest scale needs more than an Int for its products.
fn check_shares(run: Invasion) {
  for time, now in run.volumes {
    parts = Shares { filled: now.filled, trapped: now.trapped, open: now.open }
    check(run.shares_at(time, count) == parts, "parts per million count the spaces")
    finest = run.shares_at(time, Int.max_value()) else fail Unexpected { what: "no shares" }
    check(finest.filled + finest.trapped + finest.open == Int.max_value(), "the shares add up")
  }
}

// The water goes from one face to the opposite one. On a large lattice, it gets across at the
// pressure that opens the share of passages that's known as the bond percolation threshold.
fn check_threshold(name: Str, lattice: Network, threshold: F64) {
  run = checked_invasion(name, lattice)
  breakthrough = run.breakthrough else fail Unexpected { what: "no breakthrough" }
  share = F64(run.curve[breakthrough.time - 1].peak) / F64(max_pressure)
  check((share - threshold).abs() < 0.01, "breakthrough at {share} is near {threshold}")
}

fn main() {
  check_threshold("square lattice", random_lattice(side: 1000, dimensions: 2), threshold: 0.5)
  check_threshold("cubic lattice", random_lattice(side: 100, dimensions: 3), threshold: 0.2488)

  links = List.filled_by(count - 1, a => Passage { a, b: a + 1, resistance: a })
  chain = checked_invasion("chain", joined_by(links, inlets: [0], outlets: [count - 1]))
  check(chain.bursts.size == count - 1, "each step along the chain is a burst")

  sealed = checked_invasion("sealed chain", joined_by(links, inlets: [0], outlets: [1]))
  check(sealed.pockets.size == 1, "the rest of the chain is one pocket")

  spokes = List.filled_by(count - 1, index => Passage { a: index + 1, b: 1, resistance: 0 })
  stem = Passage { a: 0, b: 1, resistance: 0 }
  star = checked_invasion("star", joined_by(spokes + [stem], inlets: [0], outlets: [2]))
  check(star.pockets.size == count - 3, "filling the hub seals every other spoke")

  // Each of these would take quadratic time if a search began again for every outlet, if a space's
  // passages were read again whenever it's named, or if the front were scanned for the easiest.
  fan = List.filled_by(count - 1, index => Passage { a: 0, b: index + 1, resistance: -index })
  everywhere = List.filled_by(count, space => Int(space))
  open_fan = checked_invasion("fan of outlets", joined_by(fan, inlets: [0], outlets: everywhere))
  check(open_fan.steps.size == count - 1, "every outlet of the fan fills")

  dry = invade(joined_by(fan, inlets: [], outlets: everywhere))
  check(dry.volumes[0].open == count, "a fan with no inlet stays open")

  (inlets, outlets) = (List.filled(count, 0), List.filled(count, 1))
  repeated = invade(joined_by(fan, inlets, outlets))
  check(repeated.steps.size == 1, "an inlet or an outlet that's listed many times counts once")

  parallel = List.filled_by(count, index => Passage { a: 0, b: 1, resistance: -index })
  bundle = checked_invasion("parallel passages", joined_by(parallel, inlets: [0], outlets: [1]))
  check(bundle.steps.map(step => step.passage) == [count - 1], "only the easiest one is taken")
}
