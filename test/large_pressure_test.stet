// Runs pressure tests on networks of a million spaces, and prints how long each took.

import invasion { Network, Passage, PressureTest, Space, pressure_test }
import random
import ./samples { hub_limit, hub_of_pockets }

const count = 1_000_000
const max_pressure = 1_000_000

data Unexpected { what: Text }

fn check(holds: Bool, what: Str) {
  if not holds { fail Unexpected { what } }
}

// Tests a network whose spaces each have a volume of 1.
fn timed(name: Str, network: Network, limit: Int? = none) -> PressureTest {
  start = Clock.monotonic()
  run = pressure_test(network, limit)
  elapsed = Clock.monotonic() - start
  (up, down) = (run.filling.steps.size, run.withdrawal.steps.size)
  last = run.withdrawal.volumes[down]
  Console.print("{name}: {up} filled, {down} emptied and {last.stranded} stranded in {elapsed}")

  check(elapsed < 1m, "{name} takes seconds and not minutes")
  check(last.filled == network.inlets.size + up - down, "each step fills or empties one space")
  check(last.filled + last.trapped + last.open == count, "the volumes add up")
  check(
    last.stranded == run.withdrawal.stranded.sum(body => body.volume),
    "the bodies hold the stranded water",
  )
  ask_at_every_time(run)
  run
}

// Each space is one part in a million, so on that scale the shares are the volumes.
fn ask_at_every_time(run: PressureTest) {
  start = Clock.monotonic()
  for time, now in run.filling.volumes {
    check(run.filling.shares_at(time, count)?.filled == now.filled, "the filled share")
  }

  for time, now in run.withdrawal.volumes {
    check(run.withdrawal.shares_at(time, count)?.stranded == now.stranded, "the stranded share")
  }

  elapsed = Clock.monotonic() - start
  Console.print("  its shares at every time in {elapsed}")
  check(elapsed < 10s, "the shares take a moment and not minutes")

  for pressure in 0..=max_pressure by 100 {
    check(run.share_going_up(pressure, count) == run.filled_going_up(pressure), "going up")
    check(run.share_going_down(pressure, count) == run.filled_going_down(pressure), "going down")
  }
}

// A separate hub of pockets spoils the rehearsal, so the whole network's order has to be foreseen.
// No resistance may be above `hub_limit`. `alone` is the network's test with no hub.
fn time_beside_a_hub(name: Str, take network: Network, alone: PressureTest) {
  var both = network
  extra = hub_of_pockets(100_000)
  both.spaces.extend(extra.spaces)
  both.passages.extend(extra.passages.map(passage => {
    Passage { ..passage, a: count + passage.a, b: count + passage.b }
  }))

  both.inlets.extend(extra.inlets.map(space => count + space))
  both.outlets.extend(extra.outlets.map(space => count + space))

  start = Clock.monotonic()
  run = pressure_test(both, hub_limit)
  elapsed = Clock.monotonic() - start
  Console.print("{name} beside a hub of pockets in {elapsed}")
  check(elapsed < 1m, "{name} still takes seconds and not minutes")
  check(
    run.withdrawal.steps.filter(step => step.space < count) == alone.withdrawal.steps,
    "{name} empties as it does alone",
  )
}

// The inlets are one face, and the outlets are the opposite one.
fn lattice(side: Int) -> Network {
  var rng = random.new(1), passages = List<Passage>()
  for a in 0..count {
    var stride = 1
    while stride < count {
      if a / stride % side < side - 1 {
        passages.push(Passage { a, b: a + stride, resistance: rng.below(max_pressure) })
      }

      stride *= side
    }
  }

  face = List.filled_by(count / side, space => Int(space))
  Network {
    spaces: List.filled_by(count, _ => Space { release_pressure: rng.below(max_pressure) }),
    passages,
    outlets: face.map(space => count - 1 - space),
    inlets: face,
  }
}

fn main() {
  // The limits are just past the percolation thresholds, where the water is most ragged.
  var square = lattice(side: 1000)
  _ = timed("square lattice", square)
  _ = timed("square lattice to a limit", square, limit: 505_000)

  cube = lattice(side: 100)
  _ = timed("cubic lattice", cube)
  _ = timed("cubic lattice to a limit", cube, limit: 260_000)

  // The air gets in everywhere, so a poor guess at the order would cut off large branches.
  square.outlets = List.filled_by(count / 31, index => count - 1 - 31 * index)
  scattered = timed("square lattice with scattered outlets", square)
  for edit passage in square.passages { passage.resistance -= max_pressure }
  time_beside_a_hub("that lattice", square, scattered)

  spaces = List.filled_by(count, space => Space { release_pressure: -space })
  links = List.filled_by(count - 1, a => Passage { a, b: a + 1, resistance: 0 })
  row = Network { spaces, passages: links, inlets: [0], outlets: [count - 1] }
  chain = timed("chain", row)
  check(chain.withdrawal.steps.size == count - 1, "the chain empties from its far end")
  time_beside_a_hub("the chain", row, chain)

  // This would take quadratic time if the hub looked for a new route whenever it lost one.
  var spokes = List<Passage>()
  for b in 1..count - 1 {
    spokes.extend([Passage { a: 0, b, resistance: 0 }, Passage { a: count - 1, b, resistance: 1 }])
  }

  outlets = List.filled_by(count, space => Int(space))
  wheel = Network { spaces, passages: spokes, inlets: [0], outlets }
  hub = timed("hub", wheel)
  check(hub.withdrawal.fates[count - 1] == :stranded(count - 2), "the last spoke strands the hub")
  time_beside_a_hub("the hub", wheel, hub)
}
