// Checks that pressure tests of networks that repeat a pattern take seconds, and not minutes.

import invasion { Network, PressureTest, pressure_test }
import ./checks { Unexpected, check, summary, timed }
import ./samples { drawn_lattice, hub_limit, hub_of_pockets, tile_a, tile_b, tiled }

// A million spaces may take ten seconds.
const time_per_space = 10us

// Other scripts share the machine, so a test is only too slow if it's so three times running.
fn test_in_time(name: Str, network: Network, limit: Int? = none) -> PressureTest {
  var times = List<Duration>()
  while times.size < 3 {
    (run, elapsed) = timed(() => pressure_test(network, limit))
    if elapsed < time_per_space * network.spaces.size {
      Console.print("{name}: {summary(run)}, in {elapsed}")
      return run
    }

    times.push(elapsed)
  }

  fail Unexpected { what: "{name} has {network.spaces.size} spaces, and took {times}" }
}

fn check_summary(name: Str, network: Network, expected: Str, limit: Int? = none) {
  check(summary(test_in_time(name, network, limit)) == expected, "{name} gives {expected}")
}

// Few tiles are hard, and nobody can tell which. So this tries thousands on small lattices, and
// then the slowest of them on large ones.
fn check_drawn_tiles() {
  var tried = List.filled_by(8000, seed => {
    network = drawn_lattice(seed, 5_000)
    (_, elapsed) = timed(() => pressure_test(network))
    (seed, elapsed)
  })

  tried.sort_by(((_, elapsed)) => elapsed)
  for (seed, _) in tried.last_items(20) {
    _ = test_in_time("the tile of seed {seed}", drawn_lattice(seed, 100_000))
  }
}

fn main() {
  check_drawn_tiles()

  // These come before the larger ones so that a slow build fails in seconds.
  _ = test_in_time("a small lattice of tile A", tiled(tile_a(), 400, 400))
  _ = test_in_time("a short strip of tile B", tiled(tile_b(), 6, 6_666))
  _ = test_in_time("a small hub", hub_of_pockets(50_000), hub_limit)

  check_summary(
    "tile A",
    tiled(tile_a(), 1000, 1000),
    "832584 up, 276616 down: 556968 filled, 77252 trapped, 365780 open, 555968 stranded in 109873",
  )
  check_summary(
    "tile B at an even depth",
    tiled(tile_b(), 6, 53_332),
    "266654 up, 106665 down: 159995 filled, 0 trapped, 159997 open, 159989 stranded in 26668",
  )
  check_summary(
    "tile B at an odd depth",
    tiled(tile_b(), 6, 13_333),
    "66659 up, 6673 down: 59992 filled, 0 trapped, 20006 open, 59986 stranded in 3",
  )
  check_summary(
    "the hub",
    hub_of_pockets(499_997),
    "500000 up, 499998 down: 3 filled, 0 trapped, 999996 open, 2 stranded in 2",
    hub_limit,
  )
  _ = test_in_time("a million spaces of tile B", tiled(tile_b(), 6, 166_666))
}
