// Builds the networks that the tests and the scripts share.

import invasion { Network, Passage, Space }
import random

// Each passage is its two ends and its resistance. A space that `volumes` leaves out has a volume
// of 1, and one that `releases` or `heights` leaves out has 0.
pub fn sample(
  space_count: Size,
  passages: [(Int, Int, Int)],
  inlets: [Int] = [0],
  outlets: [Int] = [],
  volumes: [Int] = [],
  releases: [Int] = [],
  heights: [Int] = [],
  gravity: Int = 0,
) -> Network {
  Network {
    spaces: List.filled_by(space_count, space => Space {
      volume: volumes.get(space) else 1,
      height: heights.get(space) else 0,
      release_pressure: releases.get(space) else 0,
    }),
    passages: passages.map(((a, b, resistance)) => Passage { a, b, resistance }),
    inlets,
    outlets,
    gravity,
  }
}

// The water goes from space 0 through space 1 to the outlet, and traps space 3 on the way.
pub fn side_pocket(volumes: [Int] = [1, 20, 3, 7]) -> Network {
  passages = [(0, 1, 50), (1, 2, 80), (1, 3, 10)]
  sample(4, passages, outlets: [2], volumes: volumes, releases: [0, 30, 40, 0])
}

// A row of four spaces, where the air can get at the second and the last. With a limit of 30, the
// row fills. With the usual releases, space 1 then empties, and strands the other two.
pub fn long_finger(
  volumes: [Int] = [1, 2, 4, 8, 16],
  releases: [Int] = [0, 8, 5, 5, 0],
) -> Network {
  passages = [(0, 1, 10), (1, 2, 20), (2, 3, 30), (1, 4, 99), (3, 4, 99)]
  sample(5, passages, outlets: [4], volumes: volumes, releases: releases)
}

// A random lattice's resistances and release pressures are all below this.
pub const max_pressure = 1_000_000

// A square or cubic lattice. The inlets are one face, and the outlets are the opposite one.
pub fn random_lattice(side: Int, dimensions: Size) -> Network {
  count = side.pow(dimensions)
  var rng = random.new(1), passages = List<Passage>()
  for a in 0..count {
    for axis in 0..dimensions {
      stride = side.pow(axis)
      if a / stride % side < side - 1 {
        passages.push(Passage { a, b: a + stride, resistance: rng.below(max_pressure) })
      }
    }
  }

  face = List.filled_by(count / side, space => Int(space))
  Network {
    spaces: List.filled_by(count, _ => Space { release_pressure: rng.below(max_pressure) }),
    passages,
    outlets: face.map(space => count - 1 - space),
    inlets: face,
  }
}

// A space's release pressure, and the resistances of the passages to its right and below it.
pub data Cell { right: Int, below: Int, release: Int }

// The cells are listed row by row.
pub data Tile { rows: List<List<Cell>>, gravity: Int }

// Each grid has one digit for each cell, with a slash between rows.
fn tile_of(right: Str, below: Str, release: Str, unit: Int, gravity: Int) -> Tile {
  [rights, belows, releases] = [right, below, release].map(grid => {
    grid.split('/').map(row => row.bytes.map(digit => unit * Int(digit - '0')))
  }) else panic("there are three grids")

  rows = List.filled_by(rights.size, row => List.filled_by(rights[row].size, column => {
    Cell { right: rights[row][column], below: belows[row][column], release: releases[row][column] }
  }))

  Tile { rows, gravity }
}

pub fn tile_a() -> Tile {
  tile_of("812/761/213/336", "183/146/345/843", "289/289/781/748", unit: 1, gravity: 0)
}

pub fn tile_b() -> Tile {
  tile_of("87/82", "93/87", "95/67", unit: 1_000_000, gravity: 1)
}

// A tile of up to 4 by 4 digits. Under gravity they're millions, so that height only settles ties.
pub fn drawn_tile(edit rng: random.Rng) -> Tile {
  (width, depth, gravity) = (rng.between(1, 4), rng.between(1, 4), rng.below(2))
  unit = if gravity == 0 { 1 } else { 1_000_000 }
  rows = List.filled_by(depth, _ => List.filled_by(width, _ => Cell {
    right: unit * rng.between(1, 9),
    below: unit * rng.between(1, 9),
    release: unit * rng.between(1, 9),
  }))

  Tile { rows, gravity }
}

// A square lattice whose first row is the inlets, and whose last row is the outlets.
pub fn tiled(tile: Tile, width: Size, depth: Size) -> Network {
  var spaces = List<Space>(), passages = List<Passage>()
  for row in 0..depth {
    cells = tile.rows[row % tile.rows.size]
    for column in 0..width {
      (a, cell) = (spaces.size, cells[column % cells.size])
      spaces.push(Space { height: -row, release_pressure: cell.release })
      if column + 1 < width {
        passages.push(Passage { a, b: a + 1, resistance: cell.right })
      }

      if row + 1 < depth {
        passages.push(Passage { a, b: a + width, resistance: cell.below })
      }
    }
  }

  inlets = List.filled_by(width, column => Int(column))
  outlets = inlets.map(column => (depth - 1) * width + column)
  Network { spaces, passages, inlets, outlets, gravity: tile.gravity }
}

// A strip or a sheet of about `count` spaces. Its last rows are the same at any size, since tiles
// repeat every 12 rows.
pub fn drawn_lattice(seed: Int, count: Size) -> Network {
  var rng = random.new(seed)
  width = if seed % 4 == 0 { count.isqrt() } else { rng.between(2, 12) }
  tiled(drawn_tile(edit rng), width, (count / width).round_down(12) + rng.below(12))
}

pub const hub_limit = 50

// At `hub_limit`, space 3 borders `count` pockets, and it's stranded before it can free them. Each
// pocket borders one space of a row that feeds space 4.
pub fn hub_of_pockets(count: Size) -> Network {
  var spaces = List.filled(5 + 2 * count, Space {})
  spaces[2].release_pressure = 3 * count
  spaces[3].release_pressure = 2 * count
  var ends: List<(Int, Int, Int)> = [(0, 2, 5), (2, 3, 5), (2, 1, 99), (3, 1, 99), (5, 1, 99)]
  for index in 0..count {
    (rim, pocket) = (5 + index, 5 + count + index)
    spaces[rim].release_pressure = index + 1
    ends.extend([(0, rim, 1), (rim, 4, 0), (rim, pocket, 99), (pocket, 3, 99)])
    if index > 0 { ends.push((rim - 1, rim, 1)) }
  }

  passages = ends.map(((a, b, resistance)) => Passage { a, b, resistance })
  Network { spaces, passages, inlets: [0], outlets: [1] }
}

// Both networks as one, with no passage between them. The first one's spaces keep their numbers.
pub fn side_by_side(take first: Network, second: Network) -> Network {
  var both = first
  offset = both.spaces.size
  both.spaces.extend(second.spaces)
  both.passages.extend(second.passages.map(passage => {
    Passage { ..passage, a: offset + passage.a, b: offset + passage.b }
  }))

  both.inlets.extend(second.inlets.map(space => offset + space))
  both.outlets.extend(second.outlets.map(space => offset + space))
  both
}
