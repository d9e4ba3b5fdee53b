// Runs pressure tests on networks of a million spaces, and prints how long each took.

import invasion { Network, Passage, PressureTest, Space, pressure_test }
import ./checks { check, timed }
import ./samples { hub_limit, hub_of_pockets, max_pressure, random_lattice, side_by_side }

const count = 1_000_000

// Tests a million spaces of volume 1, and checks what's true of any such test.
fn checked_test(name: Str, network: Network, limit: Int? = none) -> PressureTest {
  (run, elapsed) = timed(() => pressure_test(network, limit))
  (up, down) = (run.filling.steps.size, run.withdrawal.steps.size)
  last = run.withdrawal.volumes[down]
  Console.print("{name}: {up} filled, {down} emptied and {last.stranded} stranded in {elapsed}")

  check(elapsed < 1m, "{name} takes seconds and not minutes")
  check(last.filled == network.inlets.size + up - down, "each step fills or empties one space")
  check(last.filled + last.trapped + last.open == count, "the volumes add up")
  check(
    last.stranded == run.withdrawal.stranded.sum(body => body.volume),
    "the bodies hold the stranded water",
  )

  (_, asking) = timed(() => check_shares(run))
  Console.print("  its shares at every time in {asking}")
  check(asking < 10s, "the shares take a moment and not minutes")
  check_readings(run)
  run
}

// Each space is one part in a million, so on that scale the shares are the volumes.
fn check_shares(run: PressureTest) {
  for time, now in run.filling.volumes {
    check(run.filling.shares_at(time, count)?.filled == now.filled, "the filled share")
  }

  for time, now in run.withdrawal.volumes {
    check(run.withdrawal.shares_at(time, count)?.stranded == now.stranded, "the stranded share")
  }
}

fn check_readings(run: PressureTest) {
  for pressure in 0..=max_pressure by 100 {
    check(run.share_going_up(pressure, count) == run.filled_going_up(pressure), "going up")
    check(run.share_going_down(pressure, count) == run.filled_going_down(pressure), "going down")
  }
}

// A separate hub of pockets spoils the rehearsal, so the whole network's order has to be foreseen.
// No resistance may be above `hub_limit`. `alone` is the network's test with no hub.
fn check_beside_a_hub(name: Str, take network: Network, alone: PressureTest) {
  both = side_by_side(network, hub_of_pockets(100_000))
  (run, elapsed) = timed(() => pressure_test(both, hub_limit))
  Console.print("{name} beside a hub of pockets in {elapsed}")
  check(elapsed < 1m, "{name} still takes seconds and not minutes")
  check(
    run.withdrawal.steps.filter(step => step.space < count) == alone.withdrawal.steps,
    "{name} empties as it does alone",
  )
}

fn main() {
  // The limits are just past the percolation thresholds, where the water is most ragged.
  var square = random_lattice(side: 1000, dimensions: 2)
  _ = checked_test("square lattice", square)
  _ = checked_test("square lattice to a limit", square, limit: 505_000)

  cube = random_lattice(side: 100, dimensions: 3)
  _ = checked_test("cubic lattice", cube)
  _ = checked_test("cubic lattice to a limit", cube, limit: 260_000)

  // The air gets in everywhere, so a poor guess at the order would cut off large branches.
  square.outlets = List.filled_by(count / 31, index => count - 1 - 31 * index)
  scattered = checked_test("square lattice with scattered outlets", square)
  for edit passage in square.passages { passage.resistance -= max_pressure }
  check_beside_a_hub("that lattice", square, scattered)

  spaces = List.filled_by(count, space => Space { release_pressure: -space })
  links = List.filled_by(count - 1, a => Passage { a, b: a + 1, resistance: 0 })
  row = Network { spaces, passages: links, inlets: [0], outlets: [count - 1] }
  chain = checked_test("chain", row)
  check(chain.withdrawal.steps.size == count - 1, "the chain empties from its far end")
  check_beside_a_hub("the chain", row, chain)

  // This would take quadratic time if the hub looked for a new route whenever it lost one.
  var spokes = List<Passage>()
  for b in 1..count - 1 {
    spokes.extend([Passage { a: 0, b, resistance: 0 }, Passage { a: count - 1, b, resistance: 1 }])
  }

  outlets = List.filled_by(count, space => Int(space))
  wheel = Network { spaces, passages: spokes, inlets: [0], outlets }
  hub = checked_test("hub", wheel)
  check(hub.withdrawal.fates[count - 1] == :stranded(count - 2), "the last spoke strands the hub")
  check_beside_a_hub("the hub", wheel, hub)
}
