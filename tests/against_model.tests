import invasion { Invasion, Network, Passage, Space, invade, pressure_test }
import random
import ../test/samples { hub_limit, hub_of_pockets }
import ./model
import ./shares_model
import ./withdrawal_model

// Coarse scales make halves common, and fine ones need more than an Int for their products.
const scales = [least, 0, 1, 2, 7, 100, 1_000_000, greatest - 1, greatest]

fn expect_same_as_model(network: Network) {
  expect_same_filling(network, invade(network), model.replay(network))
}

fn expect_same_filling(network: Network, run: Invasion, expected: model.Replay) {
  expect run.steps == expected.steps
  for time, states in expected.states {
    expect run.fates.map(fate => fate.state_at(time)) == states
  }

  expect run.volumes == expected.states.map(states => model.volumes(network, states))
  expect run.pockets == model.pockets(network, expected)
  expect run.curve == model.curve(network, expected)
  expect run.bursts == model.bursts(network, expected)
  expect run.breakthrough == model.breakthrough(network, expected)

  total = network.spaces.sum(space => space.volume)
  expect run.volumes.all(volumes => volumes.filled + volumes.trapped + volumes.open == total)
  for scale in scales {
    for time in -1..=run.volumes.size {
      shares_model.expect_shares(run.shares_at(time, scale), run.volumes.get(time), total, scale)
    }
  }
}

// So few values make ties, loops, doubled passages and inlets that are outlets common.
type Id = Int where 0 <= it < 7
type Small = Int where -3 <= it <= 3

test "any small network is invaded as the model says" (
  spaces: [(u8, Small); 7],
  passages: List<(Id, Id, Small)>,
  inlets: List<Id>,
  outlets: List<Id>,
  gravity: Small,
) {
  expect_same_as_model(Network {
    spaces: spaces.map(((volume, height)) => Space { volume, height }),
    passages: passages.map(((a, b, resistance)) => Passage { a, b, resistance }),
    inlets: inlets.map(id => Int(id)),
    outlets: outlets.map(id => Int(id)),
    gravity,
  })
}

test "every network of four spaces, each pair joined easily, hardly or not at all" {
  pairs = [(0, 1), (0, 2), (0, 3), (1, 2), (1, 3), (2, 3)]
  for choices in 0..3.pow(6) {
    var passages = List<Passage>()
    for index, (a, b) in pairs {
      resistance = choices / 3.pow(index) % 3
      if resistance > 0 { passages.push(Passage { a, b, resistance }) }
    }

    for outlet_count in 1..=3 {
      spaces = List.filled_by(4, space => Space { volume: 1 << space })
      outlets = List.filled_by(outlet_count, index => 3 - index)
      expect_same_as_model(Network { spaces, passages, inlets: [0], outlets })
    }
  }
}

// A square lattice with some passages missing and a few shortcuts, which has long runs and many
// pockets, as the small networks don't.
fn worn_lattice(seed: Int) -> Network {
  var rng = random.new(seed), passages = List<Passage>()
  width = rng.between(2, 9)
  count = width * rng.between(2, 9)
  levels = rng.between(1, 50)
  for a in 0..count {
    var neighbors = List<Int>()
    if (a + 1) % width != 0 { neighbors.push(a + 1) }
    if a + width < count { neighbors.push(a + width) }
    if rng.chance(0.05) { neighbors.push(rng.below(count)) }
    for b in neighbors {
      if rng.chance(0.85) {
        passages.push(Passage { a, b, resistance: rng.below(levels) })
      }
    }
  }

  rng.shuffle(edit passages)
  Network {
    spaces: List.filled_by(count, space => Space { volume: rng.below(9), height: space / width }),
    passages,
    inlets: List.filled_by(rng.between(1, 3), _ => rng.below(width)),
    outlets: List.filled_by(rng.between(1, 6), _ => count - 1 - rng.below(2 * width)),
    gravity: rng.between(-3, 3),
  }
}

test "worn lattices are invaded as the model says" {
  for seed in 0..200 { expect_same_as_model(worn_lattice(seed)) }
}

const least = Int.min_value()
const greatest = Int.max_value()
const small = [-2, -1, 0, 1, 2]
const huge = [least, least + 1, least / 2, greatest / 2, greatest / 2 + 1, greatest - 1, greatest]

// The square of 3_037_000_499 is the largest that fits in an Int.
const roots = [-3_037_000_500, -3_037_000_499, 3_037_000_499, 3_037_000_500]

fn pick(edit rng: random.Rng, choices: [Int]) -> Int { choices[rng.below(choices.size)] }

// A worn lattice whose numbers are as large as a valid network's can be. Numbers that were drawn
// separately would nearly always be refused.
fn extreme_lattice(seed: Int) -> Network {
  var rng = random.new(seed), network = worn_lattice(seed)
  (gravities, heights) = match rng.below(3) {
    0 => (huge[..], small[..])
    1 => (small[..], huge[..])
    else => (roots[..], roots[..])
  }

  // Most spaces are level, since few passages could join heights that are so far apart.
  network.gravity = pick(edit rng, gravities)
  level = pick(edit rng, heights)
  var spare_volume = greatest
  for edit space in network.spaces {
    space.height = if rng.chance(0.7) { level } else { pick(edit rng, heights) }
    space.volume = spare_volume / pick(edit rng, [2, 9, 100, 1 << 32, greatest])
    spare_volume -= space.volume
  }

  network.spaces[rng.below(network.spaces.size)].volume += spare_volume

  var passages = List<Passage>()
  for passage in network.passages {
    // These resistances fit in an Int, and so do their pressures in both directions.
    (a, b) = (model.weight(network, passage.a), model.weight(network, passage.b))
    low = Int.of(least - min(min(a, b), 0)) else continue
    high = Int.of(greatest - max(max(a, b), 0)) else continue
    if low > high { continue }
    slack = min(i128(high) - low, rng.below(3))
    resistance = Int(if rng.chance(0.5) { low + slack } else { high - slack })
    passages.push(Passage { ..passage, resistance })
  }

  Network { ..network, passages }
}

test "lattices whose numbers are at the ends of an Int are invaded as the model says" (seed: Int) {
  expect_same_as_model(extreme_lattice(seed))
}

test "those lattices really do take the water to the ends of an Int" {
  var pressures = Set<Int>(), has_overflowing_weight = false, has_huge_pocket = false
  for seed in 0..100 {
    network = extreme_lattice(seed)
    expect network.spaces.sum(space => space.volume) == greatest
    expect_same_as_model(network)

    run = invade(network)
    for step in run.steps {
      pressures.add(step.pressure)
      if Int.of(model.weight(network, step.to)) is none { has_overflowing_weight = true }
    }

    if run.pockets.any(pocket => pocket.volume > greatest / 2) { has_huge_pocket = true }
  }

  expect pressures.has_all(Set.of([least, least + 1, greatest - 1, greatest]))
  expect has_overflowing_weight and has_huge_pocket
}

fn expect_same_outcome(network: Network) {
  if model.flaws(network).first() is some(flaw) {
    expect invade(network) fails flaw
  } else {
    expect_same_as_model(network)
  }
}

test "any network at all is refused or invaded as the model says" (network: Network) {
  expect_same_outcome(network)
}

test "every mix of extreme resistance, gravity and heights is refused or invaded as it should be" {
  numbers = small[..] + huge
  for resistance in numbers {
    for gravity in numbers {
      for inlet_height in numbers {
        for outlet_height in numbers {
          spaces = [inlet_height, outlet_height].map(height => Space { height })
          passages = [Passage { a: 0, b: 1, resistance }]
          expect_same_outcome(Network { spaces, passages, inlets: [0], outlets: [1], gravity })
        }
      }
    }
  }
}

test "every mix of extreme volumes is refused or invaded as it should be" {
  numbers = small[..] + huge
  passages = [Passage { a: 0, b: 1, resistance: 1 }]
  for inlet in numbers {
    for outlet in numbers {
      for pocket in numbers {
        spaces = [inlet, outlet, pocket].map(volume => Space { volume })
        expect_same_outcome(Network { spaces, passages, inlets: [0], outlets: [1] })
      }
    }
  }
}

// The pressures at which a reading could change, and those on either side.
fn pressures_near(pressures: [Int]) -> List<Int> {
  var near: List<Int> = [least, greatest]
  for pressure in pressures {
    near.extend([-1, 0, 1].filter_map(offset => pressure.checked_add(offset)))
  }

  near
}

fn expect_same_test(network: Network, limit: Int?) {
  if (model.flaws(network) + model.withdrawal_flaws(network)).first() is some(flaw) {
    expect pressure_test(network, limit) fails flaw
    return
  }

  run = pressure_test(network, limit)
  total = network.spaces.sum(space => space.volume)
  filling = model.replay(network, limit)
  expect_same_filling(network, run.filling, filling)
  for pressure in pressures_near(filling.steps.map(step => step.pressure)) {
    filled = model.filled_going_up(network, filling, pressure)
    expect run.filled_going_up(pressure) == filled
    for scale in scales {
      expect run.share_going_up(pressure, scale) == shares_model.reading(filled, total, scale)
    }
  }

  withdrawal = run.withdrawal
  expected = withdrawal_model.replay(network, filling)
  expect withdrawal.steps == expected.steps
  for time, states in expected.states {
    expect withdrawal.fates.map(fate => fate.state_at(time)) == states
    for space, fate in withdrawal.fates {
      expect fate.is_stranded_at(time) == expected.stranded[time].has(space)
    }
  }

  expect withdrawal.volumes == withdrawal_model.volumes(network, expected)
  expect withdrawal.stranded == withdrawal_model.stranded(network, expected)
  expect withdrawal.freed_at
    == run.filling.pockets.map(pocket => withdrawal_model.freed_at(expected, pocket))
  expect withdrawal.curve == withdrawal_model.curve(network, expected)
  expect withdrawal.bursts == withdrawal_model.bursts(network, expected)
  for pressure in pressures_near(expected.steps.map(step => step.pressure)) {
    filled = withdrawal_model.filled_going_down(network, expected, pressure)
    expect run.filled_going_down(pressure) == filled
    for scale in scales {
      expect run.share_going_down(pressure, scale) == shares_model.reading(filled, total, scale)
    }
  }

  expect withdrawal.volumes.all(volumes => volumes.filled + volumes.trapped + volumes.open == total)
  for scale in scales {
    for time in -1..=withdrawal.volumes.size {
      shares = withdrawal.shares_at(time, scale)
      shares_model.expect_withdrawal_shares(shares, withdrawal.volumes.get(time), total, scale)
    }
  }
}

test "a pressure test of any small network goes as the model says" (
  spaces: [(u8, Small, Small); 7],
  passages: List<(Id, Id, Small)>,
  inlets: List<Id>,
  outlets: List<Id>,
  gravity: Small,
  limit: Small?,
) {
  network = Network {
    spaces: spaces.map(((volume, height, release_pressure)) => {
      Space { volume, height, release_pressure }
    }),
    passages: passages.map(((a, b, resistance)) => Passage { a, b, resistance }),
    inlets: inlets.map(id => Int(id)),
    outlets: outlets.map(id => Int(id)),
    gravity,
  }

  expect_same_test(network, limit.map(highest => Int(highest)))
}

// No limit, or else the pressure of one of the invasion's steps.
fn pick_limit(edit rng: random.Rng, network: Network) -> Int? {
  steps = model.replay(network).steps
  if rng.chance(0.3) { none } else { rng.choice(steps)?.pressure }
}

test "pressure tests of worn lattices go as the model says" {
  for seed in 0..300 {
    var rng = random.new(seed + 1000), network = worn_lattice(seed)
    levels = rng.between(1, 50)
    for edit space in network.spaces { space.release_pressure = rng.below(levels) }
    expect_same_test(network, pick_limit(edit rng, network))
    expect_same_as_model(network)
  }
}

test "a pressure test whose rehearsal misleads goes as the model says" {
  expect_same_test(hub_of_pockets(90), hub_limit)
}

test "pressure tests whose numbers are at the ends of an Int go as the model says" (seed: Int) {
  var rng = random.new(seed), network = extreme_lattice(seed)
  for space in 0..network.spaces.size {
    // This is as near to an end as the space's weight allows.
    wanted = pick(edit rng, huge) - model.weight(network, space)
    network.spaces[space].release_pressure = Int(min(max(wanted, least), greatest))
  }

  expect_same_test(network, pick_limit(edit rng, network))
}

test "any pressure test at all is refused or goes as the model says" (
  network: Network,
  limit: Int?,
) {
  expect_same_test(network, limit)
}

test "every mix of extreme release pressure, gravity and height is refused or tested as it should be" {
  numbers = small[..] + huge
  passages = [Passage { a: 0, b: 1, resistance: 0 }]
  for release_pressure in numbers {
    for gravity in numbers {
      for height in numbers {
        for position in 0..3 {
          var spaces = List.filled(3, Space {})
          spaces[position] = Space { height, release_pressure }
          expect_same_test(Network { spaces, passages, inlets: [0], outlets: [1], gravity }, none)
        }
      }
    }
  }
}
