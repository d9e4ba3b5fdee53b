// Builds networks for the other tests.

import ./network { Network, Passage, Space }

// Each passage is its two ends and its resistance. Each space has a volume of 1.
pub fn sample(
  space_count: Size,
  passages: [(Int, Int, Int)],
  inlets: [Int],
  outlets: [Int],
) -> Network {
  Network {
    spaces: List.filled(space_count, Space {}),
    passages: passages.map(((a, b, resistance)) => Passage { a, b, resistance }),
    inlets,
    outlets,
  }
}

// Space 0 is the inlet. Each passage is its two ends and its resistance.
pub fn stone(volumes: [Int], releases: [Int], passages: [(Int, Int, Int)], outlet: Int) -> Network {
  Network {
    spaces: List.filled_by(volumes.size, index => {
      Space { volume: volumes[index], release_pressure: releases[index] }
    }),
    passages: passages.map(((a, b, resistance)) => Passage { a, b, resistance }),
    inlets: [0],
    outlets: [outlet],
  }
}
