// A slow, literal reading of SPEC.md. It calls nothing in the package, and searches the whole
// network for trapped air after every step.

import invasion {
  Breakthrough, Burst, CurvePoint, InvalidNetwork, Network, Pocket, State, Step, Volumes,
}

// Everything that's wrong with a network that isn't too large, in the order that NOTES.md gives.
pub fn flaws(network: Network) -> List<InvalidNetwork> {
  var flaws = List<InvalidNetwork>(), total: i128 = 0
  for index, space in network.spaces {
    if space.volume < 0 { flaws.push(:negative_volume(index)) }
    total += space.volume
  }

  if Int.of(total) is none { flaws.push(:volume_overflow) }
  for index, passage in network.passages {
    ends = [passage.a, passage.b]
    if ends.any(end => network.spaces.get(end) is none) {
      flaws.push(:unknown_end(index))
    } else if ends.any(end => Int.of(passage.resistance + weight(network, end)) is none) {
      flaws.push(:pressure_overflow(index))
    }
  }

  for inlet in network.inlets {
    if network.spaces.get(inlet) is none { flaws.push(:unknown_inlet(inlet)) }
  }

  for outlet in network.outlets {
    if network.spaces.get(outlet) is none { flaws.push(:unknown_outlet(outlet)) }
  }

  flaws
}

// A pressure test refuses these, if there's no other flaw.
pub fn withdrawal_flaws(network: Network) -> List<InvalidNetwork> {
  var flaws = List<InvalidNetwork>()
  for index, space in network.spaces {
    if Int.of(space.release_pressure + weight(network, index)) is none {
      flaws.push(:withdrawal_overflow(index))
    }
  }

  flaws
}

// `states` has the state of every space at time 0, and then after each step.
pub data Replay { steps: List<Step>, states: List<List<State>> }

pub fn replay(network: Network, limit: Int? = none) -> Replay {
  var states = List.filled(network.spaces.size, State.open)
  for inlet in network.inlets { states[inlet] = :filled }
  trap_cut_off_air(network, edit states)

  var run = Replay { steps: [], states: [states] }
  while eligible_steps(network, states).min_by(step => (step.pressure, step.passage))
      is some(step) {
    if limit is some(highest) and step.pressure > highest { break }
    states[step.to] = :filled
    trap_cut_off_air(network, edit states)
    run.steps.push(step)
    run.states.push(states)
  }

  run
}

fn eligible_steps(network: Network, states: [State]) -> List<Step> {
  var steps = List<Step>()
  for index, passage in network.passages {
    for (from, to) in [(passage.a, passage.b), (passage.b, passage.a)] {
      if states[from] == :filled and states[to] == :open {
        pressure = Int(passage.resistance + weight(network, to))
        steps.push(Step { passage: index, from, to, pressure })
      }
    }
  }

  steps
}

// What gravity adds to the pressure into a space. This may not fit in an Int even if the sum does.
pub fn weight(network: Network, space: Int) -> i128 {
  i128(network.gravity) * i128(network.spaces[space].height)
}

fn trap_cut_off_air(network: Network, edit states: [State]) {
  vented = connected_air(network, states, network.outlets)
  for space in 0..states.size {
    if states[space] == :open and not vented.has(space) { states[space] = :trapped }
  }
}

// The spaces that air can get to from any of `starts` without crossing water.
pub fn connected_air(network: Network, states: [State], starts: [Int]) -> Set<Int> {
  var found = Set.of(starts.filter(space => states[space] != :filled))
  loop {
    size_before = found.size
    for passage in network.passages {
      if found.has(passage.a) and states[passage.b] != :filled { found.add(passage.b) }
      if found.has(passage.b) and states[passage.a] != :filled { found.add(passage.a) }
    }

    if found.size == size_before { return found }
  }
}

pub fn volumes(network: Network, states: [State]) -> Volumes {
  var volumes = Volumes { filled: 0, trapped: 0, open: 0 }
  for index, space in network.spaces {
    match states[index] {
      :filled => volumes.filled += space.volume
      :trapped => volumes.trapped += space.volume
      :open => volumes.open += space.volume
    }
  }

  volumes
}

pub fn breakthrough(network: Network, run: Replay) -> Breakthrough? {
  for time, states in run.states {
    for outlet in network.outlets {
      if states[outlet] == :filled { return Breakthrough { time, outlet } }
    }
  }

  none
}

// Each body of air, as it is at the moment when it's cut off.
pub fn pockets(network: Network, run: Replay) -> List<Pocket> {
  var pockets = List<Pocket>()
  for time, states in run.states {
    for space, state in states {
      if state != :trapped or pockets.any(pocket => pocket.spaces.has(space)) { continue }
      spaces = connected_air(network, states, [space]).keys().sorted().map(member => Size(member))
      volume = spaces.sum(member => network.spaces[member].volume)
      pockets.push(Pocket { time, spaces, volume })
    }
  }

  pockets
}

pub fn curve(network: Network, run: Replay) -> List<CurvePoint> {
  pressures = run.steps.map(step => step.pressure)
  List.filled_by(pressures.size, index => CurvePoint {
    filled: volumes(network, run.states[index + 1]).filled,
    pressure: pressures[index],
    peak: pressures[..index + 1].sorted()[index],
  })
}

pub fn bursts(network: Network, run: Replay) -> List<Burst> {
  var bursts = List<Burst>()
  for index, step in run.steps {
    if run.steps[..index].all(earlier => earlier.pressure < step.pressure) {
      bursts.push(Burst { start: index, end: index, pressure: step.pressure, volume: 0 })
    }

    edit burst = bursts[bursts.size - 1]
    burst.end += 1
    burst.volume += network.spaces[step.to].volume
  }

  bursts
}

pub fn filled_going_up(network: Network, run: Replay, pressure: Int) -> Int {
  time = run.steps.find_where(step => step.pressure > pressure) else run.steps.size
  volumes(network, run.states[time]).filled
}
