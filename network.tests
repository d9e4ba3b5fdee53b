const largest = Int.max_value()

fn pair() -> Network {
  Network {
    spaces: [Space {}, Space { height: 2 }],
    passages: [Passage { a: 0, b: 1, resistance: 5 }],
    inlets: [0],
    outlets: [1],
  }
}

test "an ordinary network and an empty one are accepted" {
  pair().check()
  Network { spaces: [], passages: [], inlets: [], outlets: [] }.check()
}

test "a space that doesn't exist is refused wherever it's named" {
  missing = each(-1, 2, largest, Int.min_value())
  expect Network { ..pair(), inlets: [0, missing] }.check() fails :unknown_inlet(missing)
  expect Network { ..pair(), outlets: [1, missing] }.check() fails :unknown_outlet(missing)

  var network = pair()
  (a, b) = each((0, missing), (missing, 0))
  network.passages.push(Passage { a, b, resistance: 1 })
  expect network.check() fails :unknown_end(1)
}

test "volumes may be anything from zero to a total of the largest Int" {
  var network = pair()
  network.spaces = [Space { volume: largest }, Space { volume: 0 }]
  network.check()

  network.spaces[1].volume = 1
  expect network.check() fails :volume_overflow

  network.spaces[1].volume = -1
  expect network.check() fails :negative_volume(1)
}

test "a negative volume isn't mistaken for a total that doesn't fit" {
  spaces = [largest, 1, -5].map(volume => Space { volume })
  expect Network { ..pair(), spaces }.check() fails :negative_volume(2)
}

test "gravity adds the weight of the water up to the space that's entered" {
  network = Network { ..pair(), gravity: 10 }
  expect network.pressure(0, 1) == 25 and network.pressure(0, 0) == 5
}

test "a pressure is refused only if the whole sum doesn't fit" {
  var network = Network { ..pair(), gravity: largest / 2 + 1 }
  expect network.check() fails :pressure_overflow(0)

  network.passages[0].resistance = -1
  network.check()
  expect network.pressure(0, 1) == largest
}

expect "{InvalidNetwork.negative_volume(3)}" == "space 3 has a negative volume"
