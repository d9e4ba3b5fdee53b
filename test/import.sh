#!/bin/sh
# Adds the package to a new project, as a user would. An importer proves again whatever it relies
# on, and takes less for granted than this project does, so `stet prove` here can't stand in for it.
set -eu

package=$PWD
project=$(mktemp -d)
trap 'rm -rf "$project"' EXIT
cd "$project"
stet new . tool empty > /dev/null
stet add "$package" seep/invasion

# Prints one of README.md's blocks of code, given its language and its number among those.
readme_block() {
  awk -v fence="\`\`\`$1" -v wanted="$2" '
    $0 == "```" { inside = 0 }
    inside { print }
    $0 == fence { inside = ++count == wanted }
  ' "$package/README.md"
}

for example in 1 2 3; do
  echo "README.md's example $example prints what it says, and is proved never to panic"
  { echo 'must not panic'; readme_block stet $example; } > src/main.stet
  stet run src/main.stet > printed
  readme_block text $example | diff - printed
  stet prove --thorough
done

echo "A user's own claims follow from the package's"
cat > src/main.stet << 'END'
must not panic
must terminate

import seep/invasion { Invasion, Network, Passage, Space, invade }

// The volumes add up, trapped air is never filled, and no easier passage is passed over.
fn follow(network: Network) -> Invasion {
  claim if succeeds {
    every now in result.volumes {
      now.filled + now.trapped + now.open == network.spaces.sum(space => space.volume)
    }
  }
  claim if succeeds {
    every pocket in result.pockets {
      every step in result.steps { not pocket.spaces.has(step.to) }
    }
  }
  claim if succeeds {
    every time, step in result.steps {
      every passage in network.passages {
        if network.gravity == 0
            and result.fates[passage.a].state_at(time) == :filled
            and result.fates[passage.b].state_at(time) == :open {
          network.passages[step.passage].resistance <= passage.resistance
        }
      }
    }
  }

  invade(network)
}

// Every position and time that comes back can be looked up, with no test.
fn look_up_everything(network: Network) {
  run = invade(network)
  for time, step in run.steps {
    Console.print("{network.passages[step.passage]} {run.curve[time]} {run.volumes[time + 1]}")
    Console.print("{network.spaces[step.from]} {run.fates[step.to].state_at(time)}")
  }

  for pocket in run.pockets {
    for space in pocket.spaces {
      Console.print("{network.spaces[space]} {run.volumes[pocket.time]}")
    }
  }

  for burst in run.bursts { Console.print("{run.steps[burst.start..burst.end]}") }
  if run.breakthrough is some(breakthrough) {
    Console.print("{network.spaces[breakthrough.outlet]} {run.volumes[breakthrough.time]}")
  }
}

fn main() {
  passages = [Passage { a: 0, b: 1, resistance: Env.args().size }]
  network = Network { spaces: [Space {}, Space {}], passages, inlets: [0], outlets: [1] }
  look_up_everything(network)
  _ = follow(network)
}
END
stet prove --thorough

echo "So do a user's claims about a pressure test"
cat > src/main.stet << 'END'
must not panic
must terminate

import seep/invasion { Network, Passage, PressureTest, Space, pressure_test }

// The limit is kept, the volumes add up, and stranded water never empties.
fn follow(network: Network, limit: Int) -> PressureTest {
  claim if succeeds { every step in result.filling.steps { step.pressure <= limit } }
  claim if succeeds {
    every now in result.withdrawal.volumes {
      now.filled + now.trapped + now.open == network.spaces.sum(space => space.volume)
    }
  }
  claim if succeeds {
    every body in result.withdrawal.stranded {
      every step in result.withdrawal.steps { not body.spaces.has(step.space) }
    }
  }

  pressure_test(network, limit)
}

// Every position and time that comes back can be looked up, with no test.
fn look_up_everything(network: Network, pressure: Int) {
  run = pressure_test(network)
  down = run.withdrawal
  Console.print("{run.filled_going_up(pressure)} {run.filled_going_down(pressure)}")
  for time, step in down.steps {
    Console.print("{network.spaces[step.space]} {down.curve[time]} {down.volumes[time + 1]}")
    fate = down.fates[step.space]
    Console.print("{fate.state_at(time)} {fate.is_stranded_at(time)}")
  }

  for body in down.stranded {
    for space in body.spaces { Console.print("{network.spaces[space]} {down.volumes[body.time]}") }
  }

  for index, pocket in run.filling.pockets {
    if down.freed_at[index] is some(time) { Console.print("{pocket.volume} {down.volumes[time]}") }
  }

  for burst in down.bursts { Console.print("{down.steps[burst.start..burst.end]}") }
}

fn main() {
  number = Env.args().size
  passages = [Passage { a: 0, b: 1, resistance: number }]
  network = Network { spaces: [Space {}, Space {}], passages, inlets: [0], outlets: [1] }
  look_up_everything(network, number)
  _ = follow(network, number)
}
END
stet prove --thorough

echo "So do a user's claims about shares"
cat > src/main.stet << 'END'
must not panic
must terminate

import seep/invasion { Network, Passage, Space, invade, pressure_test }

// A network with any volume always has an answer in percent, and the percentages add up.
fn percent_at_end(network: Network) -> Int {
  proved require network.spaces.sum(space => space.volume) > 0
  claim if succeeds { result == 100 }

  run = invade(network)
  shares = run.shares_at(run.steps.size, 100) else panic("no shares")
  shares.filled + shares.trapped + shares.open
}

// So do a withdrawal and the readings.
fn print_test(network: Network, pressure: Int) {
  proved require network.spaces.sum(space => space.volume) > 0

  run = pressure_test(network)
  shares = run.withdrawal.shares_at(0, 100) else panic("no shares")
  up = run.share_going_up(pressure, 100) else panic("no reading going up")
  down = run.share_going_down(pressure, 100) else panic("no reading going down")
  Console.print("{shares} {up} {down}")
}

fn main() {
  number = Env.args().size
  passages = [Passage { a: 0, b: 1, resistance: number }]
  network = Network { spaces: [Space {}, Space {}], passages, inlets: [0], outlets: [1] }
  _ = percent_at_end(network)
  print_test(network, number)
}
END
stet prove --thorough
