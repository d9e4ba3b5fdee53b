// Builds the networks that the tests and the scripts share.

import invasion { Network, Passage, Space }
import random

// Each passage is its two ends and its resistance. A space that `volumes` leaves out has a volume
// of 1, and one that `releases` or `heights` leaves out has 0.
pub fn sample(
  space_count: Size,
  passages: [(Int, Int, Int)],
  inlets: [Int] = [0],
  outlets: [Int] = [],
  volumes: [Int] = [],
  releases: [Int] = [],
  heights: [Int] = [],
  gravity: Int = 0,
) -> Network {
  Network {
    spaces: List.filled_by(space_count, space => Space {
      volume: volumes.get(space) else 1,
      height: heights.get(space) else 0,
      release_pressure: releases.get(space) else 0,
    }),
    passages: passages.map(((a, b, resistance)) => Passage { a, b, resistance }),
    inlets,
    outlets,
    gravity,
  }
}

// The water goes from space 0 through space 1 to the outlet, and traps space 3 on the way.
pub fn side_pocket(volumes: [Int] = [1, 20, 3, 7]) -> Network {
  passages = [(0, 1, 50), (1, 2, 80), (1, 3, 10)]
  sample(4, passages, outlets: [2], volumes: volumes, releases: [0, 30, 40, 0])
}

// A row of four spaces, where the air can get at the second and the last. With a limit of 30, the
// row fills. With the usual releases, space 1 then empties, and strands the other two.
pub fn long_finger(
  volumes: [Int] = [1, 2, 4, 8, 16],
  releases: [Int] = [0, 8, 5, 5, 0],
) -> Network {
  passages = [(0, 1, 10), (1, 2, 20), (2, 3, 30), (1, 4, 99), (3, 4, 99)]
  sample(5, passages, outlets: [4], volumes: volumes, releases: releases)
}

// A random lattice's resistances and release pressures are all below this.
pub const max_pressure = 1_000_000

// A square or cubic lattice. The inlets are one face, and the outlets are the opposite one.
pub fn random_lattice(side: Int, dimensions: Size) -> Network {
  count = side.pow(dimensions)
  var rng = random.new(1), passages = List<Passage>()
  for a in 0..count {
    for axis in 0..dimensions {
      stride = side.pow(axis)
      if a / stride % side < side - 1 {
        passages.push(Passage { a, b: a + stride, resistance: rng.below(max_pressure) })
      }
    }
  }

  face = List.filled_by(count / side, space => Int(space))
  Network {
    spaces: List.filled_by(count, _ => Space { release_pressure: rng.below(max_pressure) }),
    passages,
    outlets: face.map(space => count - 1 - space),
    inlets: face,
  }
}

// A space's release pressure, and the resistances of the passages to its right and below it.
pub data Cell { right: Int, below: Int, release: Int }

// The cells are listed row by row.
pub data Tile { rows: List<List<Cell>>, gravity: Int }

// Each grid has one digit for each cell, with a slash between rows.
fn tile_of(right: Str, below: Str, release: Str, unit: Int, gravity: Int) -> Tile {
  [rights, belows, releases] = [right, below, release].map(grid => {
    grid.split('/').map(row => row.bytes.map(digit => unit * Int(digit - '0')))
  }) else panic("there are three grids")

  rows = List.filled_by(rights.size, row => List.filled_by(rights[row].size, column => {
    Cell { right: rights[row][column], below: belows[row][column], release: releases[row][column] }
  }))

  Tile { rows, gravity }
}

pub fn tile_a() -> Tile {
  tile_of("812/761/213/336", "183/146/345/843", "289/289/781/748", unit: 1, gravity: 0)
}

pub fn tile_b() -> Tile {
  tile_of("87/82", "93/87", "95/67", unit: 1_000_000, gravity: 1)
}

// A tile of up to 4 by 4 digits. Under gravity they're millions, so that height only settles ties.
pub fn drawn_tile(edit rng: random.Rng) -> Tile {
  (width, depth, gravity) = (rng.between(1, 4), rng.between(1, 4), rng.below(2))
  unit = if gravity == 0 { 1 } else { 1_000_000 }
  rows = List.filled_by(depth, _ => List.filled_by(width, _ => Cell {
    right: unit * rng.between(1, 9),
    below: unit * rng.between(1, 9),
    release: unit * rng.between(1, 9),
  }))

  Tile { rows, gravity }
}

// A square lattice whose first row is the inlets, and whose last row is the outlets.
pub fn tiled(tile: Tile, width: Size, depth: Size) -> Network {
  var spaces = List<Space>(), passages = List<Passage>()
  for row in 0..depth {
    cells = tile.rows[row % tile.rows.size]
    for column in 0..width {
      (a, cell) = (spaces.size, cells[column % cells.size])
      spaces.push(Space { height: -row, release_pressure: cell.release })
      if column + 1 < width {
        passages.push(Passage { a, b: a + 1, resistance: cell.right })
      }

      if row + 1 < depth {
        passages.push(Passage { a, b: a + width, resistance: cell.below })
      }
    }
  }

  inlets = List.filled_by(width, column => Int(column))
  outlets = inlets.map(column => (depth - 1) * width + column)
  Network { spaces, passages, inlets, outlets, gravity: tile.gravity }
}

// A strip or a sheet of about `count` spaces. Its last rows are the same at any size, since tiles
// repeat every 12 rows.
pub fn drawn_lattice(seed: Int, count: Size) -> Network {
  var rng = random.new(seed)
  width = if seed % 4 == 0 { count.isqrt() } else { rng.between(2, 12) }
  tiled(drawn_tile(edit rng), width, (count / width).round_down(12) + rng.below(12))
}

pub const hub_limit = 50

// At `hub_limit`, space 3 borders `count` pockets, and it's stranded before it can free them. Each
// pocket borders one space of a row that feeds space 4.
pub fn hub_of_pockets(count: Size) -> Network {
  var spaces = List.filled(5 + 2 * count, Space {})
  spaces[2].release_pressure = 3 * count
  spaces[3].release_pressure = 2 * count
  var ends: List<(Int, Int, Int)> = [(0, 2, 5), (2, 3, 5), (2, 1, 99), (3, 1, 99), (5, 1, 99)]
  for index in 0..count {
    (rim, pocket) = (5 + index, 5 + count + index)
    spaces[rim].release_pressure = index + 1
    ends.extend([(0, rim, 1), (rim, 4, 0), (rim, pocket, 99), (pocket, 3, 99)])
    if index > 0 { ends.push((rim - 1, rim, 1)) }
  }

  passages = ends.map(((a, b, resistance)) => Passage { a, b, resistance })
  Network { spaces, passages, inlets: [0], outlets: [1] }
}

// A small hub whose space 4 has a long tail. A rehearsal's order cuts that off at every step, so
// it's given up on a network that's still small enough for the slow models.
pub fn hub_with_a_tail() -> Network {
  var network = hub_of_pockets(25), tip = 4
  for _ in 0..50 {
    network.passages.push(Passage { a: tip, b: network.spaces.size, resistance: 0 })
    tip = network.spaces.size
    network.spaces.push(Space {})
  }

  // The tail's air leaves by the outlet, so that it can fill.
  network.passages.push(Passage { a: tip, b: 1, resistance: 99 })
  network
}

// Both networks as one, with no passage between them. The first one's spaces keep their numbers.
pub fn side_by_side(take first: Network, second: Network) -> Network {
  var both = first
  offset = both.spaces.size
  both.spaces.extend(second.spaces)
  both.passages.extend(second.passages.map(passage => {
    Passage { ..passage, a: offset + passage.a, b: offset + passage.b }
  }))

  both.inlets.extend(second.inlets.map(space => offset + space))
  both.outlets.extend(second.outlets.map(space => offset + space))
  both
}

// A square lattice with some passages missing and a few shortcuts, which has long runs and many
// pockets, as the small networks don't.
pub fn worn_lattice(seed: Int) -> Network {
  var rng = random.new(seed), passages = List<Passage>()
  width = rng.between(2, 9)
  count = width * rng.between(2, 9)
  levels = rng.between(1, 50)
  for a in 0..count {
    var neighbors = List<Int>()
    if (a + 1) % width != 0 { neighbors.push(a + 1) }
    if a + width < count { neighbors.push(a + width) }
    if rng.chance(0.05) { neighbors.push(rng.below(count)) }
    for b in neighbors {
      if rng.chance(0.85) {
        passages.push(Passage { a, b, resistance: rng.below(levels) })
      }
    }
  }

  rng.shuffle(edit passages)
  Network {
    spaces: List.filled_by(count, space => Space { volume: rng.below(9), height: space / width }),
    passages,
    inlets: List.filled_by(rng.between(1, 3), _ => rng.below(width)),
    outlets: List.filled_by(rng.between(1, 6), _ => count - 1 - rng.below(2 * width)),
    gravity: rng.between(-3, 3),
  }
}

pub const least = Int.min_value()
pub const greatest = Int.max_value()
pub const small = [-2, -1, 0, 1, 2]

pub const huge = [
  least,
  least + 1,
  least / 2,
  greatest / 2,
  greatest / 2 + 1,
  greatest - 1,
  greatest,
]

// The square of 3_037_000_499 is the largest that fits in an Int.
const roots = [-3_037_000_500, -3_037_000_499, 3_037_000_499, 3_037_000_500]

fn pick(edit rng: random.Rng, choices: [Int]) -> Int { choices[rng.below(choices.size)] }

// What gravity adds to a space's pressures.
fn weight(network: Network, space: Int) -> i128 {
  i128(network.gravity) * i128(network.spaces[space].height)
}

// A worn lattice whose numbers are as large as a valid network's can be. Numbers that were drawn
// separately would nearly always be refused.
pub fn extreme_lattice(seed: Int) -> Network {
  var rng = random.new(seed), network = worn_lattice(seed)
  (gravities, heights) = match rng.below(3) {
    0 => (huge[..], small[..])
    1 => (small[..], huge[..])
    else => (roots[..], roots[..])
  }

  // Most spaces are level, since few passages could join heights that are so far apart.
  network.gravity = pick(edit rng, gravities)
  level = pick(edit rng, heights)
  var spare_volume = greatest
  for edit space in network.spaces {
    space.height = if rng.chance(0.7) { level } else { pick(edit rng, heights) }
    space.volume = spare_volume / pick(edit rng, [2, 9, 100, 1 << 32, greatest])
    spare_volume -= space.volume
  }

  network.spaces[rng.below(network.spaces.size)].volume += spare_volume

  var passages = List<Passage>()
  for passage in network.passages {
    // These resistances fit in an Int, and so do their pressures in both directions.
    (a, b) = (weight(network, passage.a), weight(network, passage.b))
    low = Int.of(least - min(min(a, b), 0)) else continue
    high = Int.of(greatest - max(max(a, b), 0)) else continue
    if low > high { continue }
    slack = min(i128(high) - low, rng.below(3))
    resistance = Int(if rng.chance(0.5) { low + slack } else { high - slack })
    passages.push(Passage { ..passage, resistance })
  }

  Network { ..network, passages }
}

// Gives each space a release pressure that takes it as near to an end of an Int as it can go.
pub fn draw_extreme_releases(edit rng: random.Rng, edit network: Network) {
  for space in 0..network.spaces.size {
    wanted = pick(edit rng, huge) - weight(network, space)
    network.spaces[space].release_pressure = Int(min(max(wanted, least), greatest))
  }
}
