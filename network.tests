const largest = Int.max_value()

fn pair() -> Network {
  Network {
    spaces: [Space {}, Space { height: 2 }],
    passages: [Passage { a: 0, b: 1, resistance: 5 }],
    inlets: [0],
    outlets: [1],
  }
}

test "an ordinary network and an empty one are accepted" {
  pair().check()
  Network { spaces: [], passages: [], inlets: [], outlets: [] }.check()
}

test "a space that doesn't exist is refused wherever it's named" {
  missing = each(-1, 2, largest, Int.min_value())
  expect Network { ..pair(), inlets: [0, missing] }.check() fails :unknown_inlet(missing)
  expect Network { ..pair(), outlets: [1, missing] }.check() fails :unknown_outlet(missing)

  var network = pair()
  (a, b) = each((0, missing), (missing, 0))
  network.passages.push(Passage { a, b, resistance: 1 })
  expect network.check() fails :unknown_end(1)
}

test "volumes may be anything from zero to a total of the largest Int" {
  var network = pair()
  network.spaces = [Space { volume: largest }, Space { volume: 0 }]
  network.check()

  network.spaces[1].volume = 1
  expect network.check() fails :volume_overflow

  network.spaces[1].volume = -1
  expect network.check() fails :negative_volume(1)
}

test "a negative volume isn't mistaken for a total that doesn't fit" {
  spaces = [largest, 1, -5].map(volume => Space { volume })
  expect Network { ..pair(), spaces }.check() fails :negative_volume(2)
}

test "gravity adds the weight of the water up to the space that's entered" {
  network = Network { ..pair(), gravity: 10 }
  expect network.pressure(0, 1) == 25 and network.pressure(0, 0) == 5
}

test "a pressure is refused only if the whole sum doesn't fit" {
  var network = Network { ..pair(), gravity: largest / 2 + 1 }
  expect network.check() fails :pressure_overflow(0)

  network.passages[0].resistance = -1
  network.check()
  expect network.pressure(0, 1) == largest
}

test "a pressure that doesn't fit is refused in either direction, even far from the water" {
  (a, b) = each((0, 1), (1, 0))
  (resistance, gravity) = each((largest - 1, 1), (Int.min_value() + 1, -1))
  var network = Network { ..pair(), inlets: [], gravity }
  network.passages.push(Passage { a, b, resistance })
  expect network.check() fails :pressure_overflow(1)
}

test "of several flaws, the first is named: in the spaces, then passages, inlets and outlets" {
  var network = Network {
    spaces: [largest, 1, -1, -1].map(volume => Space { volume, height: 1 }),
    passages: [Passage { a: 0, b: 1, resistance: largest }, Passage { a: 0, b: 9, resistance: 0 }],
    inlets: [0, 8, 7],
    outlets: [0, 6, 5],
    gravity: 1,
  }

  expect network.check() fails :negative_volume(2)
  network.spaces.truncate(2)
  expect network.check() fails :volume_overflow
  network.spaces[0].volume = 1
  expect network.check() fails :pressure_overflow(0)
  network.passages.reverse()
  expect network.check() fails :unknown_end(0)
  network.passages.clear()
  expect network.check() fails :unknown_inlet(8)
  network.inlets.clear()
  expect network.check() fails :unknown_outlet(6)
}

test "a space empties at its release pressure plus the weight of the water up to it" {
  var network = Network { ..pair(), gravity: 10 }
  network.spaces[1].release_pressure = -3
  expect network.withdrawal_pressure(0) == 0 and network.withdrawal_pressure(1) == 17
}

test "a withdrawal pressure is refused only if the whole sum doesn't fit, and the first is named" {
  spaces = [-1, 0, 0].map(release_pressure => Space { height: 2, release_pressure })
  var network = Network { ..pair(), spaces, passages: [], gravity: largest / 2 + 1 }
  network.check()
  expect network.withdrawal_pressure(0) == largest
  expect network.check_withdrawal() fails :withdrawal_overflow(1)

  network.gravity -= 1
  network.check_withdrawal()
}

fn message(reason: InvalidNetwork) -> Text { "{reason}" }

test message {
  :too_large              => "the network has more than 1073741824 spaces or passages"
  :negative_volume(3)     => "space 3 has a negative volume"
  :volume_overflow        => "the total volume doesn't fit in an Int"
  :unknown_end(4)         => "passage 4 leads to a space that doesn't exist"
  :pressure_overflow(5)   => "the pressure to cross passage 5 doesn't fit in an Int"
  :unknown_inlet(-6)      => "space -6 is an inlet, but doesn't exist"
  :unknown_outlet(7)      => "space 7 is an outlet, but doesn't exist"
  :withdrawal_overflow(8) => "the pressure to empty space 8 doesn't fit in an Int"
}
