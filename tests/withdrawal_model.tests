// A slow, literal reading of the rules for withdrawal. It calls nothing in the package, and
// searches the whole network for open air and for stranded water after every step.

import invasion {
  Burst, Network, Pocket, State, Volumes, WithdrawalPoint, WithdrawalStep, WithdrawalVolumes,
}
import ./model

// `states` and `stranded` have the spaces as they are at time 0, and then after each step.
pub data Replay { steps: List<WithdrawalStep>, states: List<List<State>>, stranded: List<Set<Int>> }

pub fn replay(network: Network, filling: model.Replay) -> Replay {
  var states = copy filling.states[filling.steps.size]
  var run = Replay { steps: [], states: [], stranded: [] }
  loop {
    fed = connected_water(network, states, network.inlets)
    spaces = List.filled_by(states.size, space => Int(space))
    run.states.push(states)
    run.stranded.push(
      Set.of(spaces.filter(space => states[space] == :filled and not fed.has(space)))
    )

    ready = spaces.filter(space => fed.has(space) and can_let_air_in(network, states, space))
    space = ready.max_by(space => {
      (pressure_of(network, space), filling.steps.find_where(step => step.to == space) else -1)
    }) else return run

    run.steps.push(WithdrawalStep { space, pressure: pressure_of(network, space) })
    states[space] = :open
    for freed in model.connected_air(network, states, [space]) { states[freed] = :open }
  }
}

fn pressure_of(network: Network, space: Int) -> Int {
  Int(network.spaces[space].release_pressure + model.weight(network, space))
}

fn can_let_air_in(network: Network, states: [State], space: Int) -> Bool {
  if network.inlets.has(space) { return false }
  network.outlets.has(space) or network.passages.any(passage => {
    (passage.a == space and states[passage.b] == :open)
      or (passage.b == space and states[passage.a] == :open)
  })
}

// The spaces that a route through water joins to any of `starts`, which hold water.
fn connected_water(network: Network, states: [State], starts: [Int]) -> Set<Int> {
  var found = Set.of(starts)
  loop {
    size_before = found.size
    for passage in network.passages {
      if found.has(passage.a) and states[passage.b] == :filled { found.add(passage.b) }
      if found.has(passage.b) and states[passage.a] == :filled { found.add(passage.a) }
    }

    if found.size == size_before { return found }
  }
}

pub fn volumes(network: Network, run: Replay) -> List<WithdrawalVolumes> {
  List.filled_by(run.states.size, time => {
    Volumes { filled, trapped, open } = model.volumes(network, run.states[time])
    stranded = run.stranded[time].keys().sum(space => network.spaces[space].volume)
    WithdrawalVolumes { filled, trapped, open, stranded }
  })
}

// Each body of water, as it is at the moment when it's cut off.
pub fn stranded(network: Network, run: Replay) -> List<Pocket> {
  var bodies = List<Pocket>()
  for time, states in run.states {
    for space in run.stranded[time].keys().sorted() {
      if bodies.any(body => body.spaces.has(space)) { continue }
      spaces = connected_water(network, states, [space]).keys().sorted().map(member => Size(member))
      volume = spaces.sum(member => network.spaces[member].volume)
      bodies.push(Pocket { time, spaces, volume })
    }
  }

  bodies
}

pub fn freed_at(run: Replay, pocket: Pocket) -> Size? {
  try run.states.find_where(states => pocket.spaces.all(space => states[space] == :open))
}

pub fn curve(network: Network, run: Replay) -> List<WithdrawalPoint> {
  pressures = run.steps.map(step => step.pressure)
  List.filled_by(pressures.size, index => WithdrawalPoint {
    filled: model.volumes(network, run.states[index + 1]).filled,
    pressure: pressures[index],
    lowest: pressures[..index + 1].sorted()[0],
  })
}

pub fn bursts(network: Network, run: Replay) -> List<Burst> {
  var bursts = List<Burst>()
  for index, step in run.steps {
    if run.steps[..index].all(earlier => step.pressure < earlier.pressure) {
      bursts.push(Burst { start: index, end: index, pressure: step.pressure, volume: 0 })
    }

    edit burst = bursts[bursts.size - 1]
    burst.end += 1
    burst.volume += network.spaces[step.space].volume
  }

  bursts
}

pub fn filled_going_down(network: Network, run: Replay, pressure: Int) -> Int {
  time = run.steps.find_where(step => step.pressure < pressure) else run.steps.size
  model.volumes(network, run.states[time]).filled
}
