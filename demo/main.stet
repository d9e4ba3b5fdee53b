// Lets water into the top of a slab of stone, first without gravity and then with it, and draws
// each slab at the moment that the water reaches the bottom.

import invasion { Invasion, Network, Passage, Space, State, invade }
import random

const width = 36
const depth = 24

// A square lattice whose passages have random resistances. The top row is wet, and the air leaves
// by the bottom row.
fn slab(seed: Int) -> Network {
  var rng = random.new(seed), passages = List<Passage>()
  count = width * depth
  for a in 0..count {
    if (a + 1) % width != 0 {
      passages.push(Passage { a, b: a + 1, resistance: rng.below(1000) })
    }

    if a + width < count {
      passages.push(Passage { a, b: a + width, resistance: rng.below(1000) })
    }
  }

  Network {
    spaces: List.filled_by(count, space => Space { volume: 1, height: -(space / width) }),
    passages,
    inlets: List.filled_by(width, column => column),
    outlets: List.filled_by(width, column => count - width + column),
  }
}

table symbol(state: State) -> Str {
  :filled  => "██"
  :trapped => "()"
  :open    => " ·"
}

fn draw(run: Invasion, time: Int) {
  for row in run.fates.chunks(width) {
    Console.print(row.map(fate => symbol(fate.state_at(time))).join(""))
  }
}

fn report(run: Invasion) {
  breakthrough = run.breakthrough else {
    Console.print("The water never reaches an outlet.")
    return
  }

  time = breakthrough.time
  draw(run, time)

  volumes = run.volumes[time]
  pocket_count = run.pockets.count(pocket => pocket.time <= time)
  Console.print("Breakthrough after {time} steps, in column {breakthrough.outlet % width}.")
  Console.print(
    "{volumes.filled} filled, {volumes.open} open, and {volumes.trapped} trapped "
      + "in {pocket_count.with_noun("pocket", "pockets")}."
  )

  Console.print("Pressure  Filled  The bursts of 10 steps or more that had begun by then")
  for burst in run.bursts {
    if burst.start >= time or burst.end - burst.start < 10 { continue }
    filled = run.volumes[burst.end].filled
    Console.print("{"{burst.pressure}".pad_start(8)}{"{filled}".pad_start(8)}  +{burst.volume}")
  }
}

fn main() {
  Console.print(
    "{symbol(:filled)} water   {symbol(:trapped)} trapped air  {symbol(:open)} open air"
  )
  var stone = slab(seed: 1)
  for gravity in [0, 25] {
    Console.print("\nGravity {gravity}")
    stone.gravity = gravity
    report(invade(stone))
  }
}
