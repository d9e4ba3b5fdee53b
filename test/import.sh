#!/bin/sh
# Adds the package to a new project, as a user would. An importer proves again whatever it relies
# on, and takes less for granted than this project does, so `stet prove` here can't stand in for it.
set -eu

package=$PWD
project=$(mktemp -d)
trap 'rm -rf "$project"' EXIT
cd "$project"
stet new . tool empty > /dev/null
stet add "$package" seep/invasion

# Prints README.md's block of code in the given language.
readme_block() { sed -n "/^\`\`\`$1\$/,/^\`\`\`\$/p" "$package/README.md" | sed '1d;$d'; }

echo "README.md's example prints what it says, and is proved never to panic"
{ echo 'must not panic'; readme_block stet; } > src/main.stet
stet run src/main.stet > printed
readme_block text | diff - printed
stet prove --thorough

echo "A user's own claims follow from the package's"
cat > src/main.stet << 'END'
must not panic
must terminate

import seep/invasion { Invasion, Network, Passage, Space, invade }

// The volumes add up, trapped air is never filled, and no easier passage is passed over.
fn follow(network: Network) -> Invasion {
  claim if succeeds {
    every now in result.volumes {
      now.filled + now.trapped + now.open == network.spaces.sum(space => space.volume)
    }
  }
  claim if succeeds {
    every pocket in result.pockets {
      every step in result.steps { not pocket.spaces.has(step.to) }
    }
  }
  claim if succeeds {
    every time, step in result.steps {
      every passage in network.passages {
        if network.gravity == 0
            and result.fates[passage.a].state_at(time) == :filled
            and result.fates[passage.b].state_at(time) == :open {
          network.passages[step.passage].resistance <= passage.resistance
        }
      }
    }
  }

  invade(network)
}

// Every position and time that comes back can be looked up, with no test.
fn look_up_everything(network: Network) {
  run = invade(network)
  for time, step in run.steps {
    Console.print("{network.passages[step.passage]} {run.curve[time]} {run.volumes[time + 1]}")
    Console.print("{network.spaces[step.from]} {run.fates[step.to].state_at(time)}")
  }

  for pocket in run.pockets {
    for space in pocket.spaces {
      Console.print("{network.spaces[space]} {run.volumes[pocket.time]}")
    }
  }

  for burst in run.bursts { Console.print("{run.steps[burst.start..burst.end]}") }
  if run.breakthrough is some(breakthrough) {
    Console.print("{network.spaces[breakthrough.outlet]} {run.volumes[breakthrough.time]}")
  }
}

fn main() {
  passages = [Passage { a: 0, b: 1, resistance: Env.args().size }]
  network = Network { spaces: [Space {}, Space {}], passages, inlets: [0], outlets: [1] }
  look_up_everything(network)
  _ = follow(network)
}
END
stet prove --thorough
