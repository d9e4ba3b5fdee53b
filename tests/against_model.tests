// Tries the package against the slow models, on networks that are drawn or counted through.

import invasion { Network, Passage, Space, invade }
import random
import ../test/samples {
  draw_extreme_releases, extreme_lattice, greatest, hub_limit, hub_of_pockets, hub_with_a_tail,
  huge, least, small, worn_lattice,
}
import ./comparisons { expect_same_as_model, expect_same_outcome, expect_same_test }
import ./model

// So few values make ties, loops, doubled passages and inlets that are outlets common.
type Id = Int where 0 <= it < 7
type Small = Int where -3 <= it <= 3

test "any small network is invaded as the model says" (
  spaces: [(u8, Small); 7],
  passages: List<(Id, Id, Small)>,
  inlets: List<Id>,
  outlets: List<Id>,
  gravity: Small,
) {
  expect_same_as_model(Network {
    spaces: spaces.map(((volume, height)) => Space { volume, height }),
    passages: passages.map(((a, b, resistance)) => Passage { a, b, resistance }),
    inlets: inlets.map(id => Int(id)),
    outlets: outlets.map(id => Int(id)),
    gravity,
  })
}

test "every network of four spaces, each pair joined easily, hardly or not at all" {
  pairs = [(0, 1), (0, 2), (0, 3), (1, 2), (1, 3), (2, 3)]
  for choices in 0..3.pow(6) {
    var passages = List<Passage>()
    for index, (a, b) in pairs {
      resistance = choices / 3.pow(index) % 3
      if resistance > 0 { passages.push(Passage { a, b, resistance }) }
    }

    for outlet_count in 1..=3 {
      spaces = List.filled_by(4, space => Space { volume: 1 << space })
      outlets = List.filled_by(outlet_count, index => 3 - index)
      expect_same_as_model(Network { spaces, passages, inlets: [0], outlets })
    }
  }
}

test "worn lattices are invaded as the model says" {
  for seed in 0..200 { expect_same_as_model(worn_lattice(seed)) }
}

test "lattices whose numbers are at the ends of an Int are invaded as the model says" (seed: Int) {
  expect_same_as_model(extreme_lattice(seed))
}

test "those lattices really do take the water to the ends of an Int" {
  var pressures = Set<Int>(), has_overflowing_weight = false, has_huge_pocket = false
  for seed in 0..100 {
    network = extreme_lattice(seed)
    expect network.spaces.sum(space => space.volume) == greatest
    expect_same_as_model(network)

    run = invade(network)
    for step in run.steps {
      pressures.add(step.pressure)
      if Int.of(model.weight(network, step.to)) is none { has_overflowing_weight = true }
    }

    if run.pockets.any(pocket => pocket.volume > greatest / 2) { has_huge_pocket = true }
  }

  expect pressures.has_all(Set.of([least, least + 1, greatest - 1, greatest]))
  expect has_overflowing_weight and has_huge_pocket
}

test "any network at all is refused or invaded as the model says" (network: Network) {
  expect_same_outcome(network)
}

test "every mix of extreme resistance, gravity and heights is refused or invaded as it should be" {
  numbers = small[..] + huge
  for resistance in numbers {
    for gravity in numbers {
      for inlet_height in numbers {
        for outlet_height in numbers {
          spaces = [inlet_height, outlet_height].map(height => Space { height })
          passages = [Passage { a: 0, b: 1, resistance }]
          expect_same_outcome(Network { spaces, passages, inlets: [0], outlets: [1], gravity })
        }
      }
    }
  }
}

test "every mix of extreme volumes is refused or invaded as it should be" {
  numbers = small[..] + huge
  passages = [Passage { a: 0, b: 1, resistance: 1 }]
  for inlet in numbers {
    for outlet in numbers {
      for pocket in numbers {
        spaces = [inlet, outlet, pocket].map(volume => Space { volume })
        expect_same_outcome(Network { spaces, passages, inlets: [0], outlets: [1] })
      }
    }
  }
}

test "a pressure test of any small network goes as the model says" (
  spaces: [(u8, Small, Small); 7],
  passages: List<(Id, Id, Small)>,
  inlets: List<Id>,
  outlets: List<Id>,
  gravity: Small,
  limit: Small?,
) {
  network = Network {
    spaces: spaces.map(((volume, height, release_pressure)) => {
      Space { volume, height, release_pressure }
    }),
    passages: passages.map(((a, b, resistance)) => Passage { a, b, resistance }),
    inlets: inlets.map(id => Int(id)),
    outlets: outlets.map(id => Int(id)),
    gravity,
  }

  expect_same_test(network, limit.map(highest => Int(highest)))
}

// No limit, or else the pressure of one of the invasion's steps.
fn pick_limit(edit rng: random.Rng, network: Network) -> Int? {
  steps = model.replay(network).steps
  if rng.chance(0.3) { none } else { rng.choice(steps)?.pressure }
}

test "pressure tests of worn lattices go as the model says" {
  for seed in 0..300 {
    var rng = random.new(seed + 1000), network = worn_lattice(seed)
    levels = rng.between(1, 50)
    for edit space in network.spaces { space.release_pressure = rng.below(levels) }
    expect_same_test(network, pick_limit(edit rng, network))
    expect_same_as_model(network)
  }
}

// emptying.tests checks which way each of these two networks takes.
test "a pressure test whose rehearsal is wrong, but is kept, goes as the model says" {
  expect_same_test(hub_of_pockets(90), hub_limit)
}

test "a pressure test whose rehearsal is given up goes as the model says" {
  expect_same_test(hub_with_a_tail(), hub_limit)
}

test "pressure tests whose numbers are at the ends of an Int go as the model says" (seed: Int) {
  var rng = random.new(seed), network = extreme_lattice(seed)
  draw_extreme_releases(edit rng, edit network)
  expect_same_test(network, pick_limit(edit rng, network))
}

test "any pressure test at all is refused or goes as the model says" (
  network: Network,
  limit: Int?,
) {
  expect_same_test(network, limit)
}

test "every mix of extreme release pressure, gravity and height is refused or tested as it should be" {
  numbers = small[..] + huge
  passages = [Passage { a: 0, b: 1, resistance: 0 }]
  for release_pressure in numbers {
    for gravity in numbers {
      for height in numbers {
        for position in 0..3 {
          var spaces = List.filled(3, Space {})
          spaces[position] = Space { height, release_pressure }
          expect_same_test(Network { spaces, passages, inlets: [0], outlets: [1], gravity }, none)
        }
      }
    }
  }
}
