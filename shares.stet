// Puts volumes on a scale, on which the network's total volume counts as `scale` parts.

import ./volumes { Volumes }

// The parts of the scale that are in each state. They add up to the scale.
pub data Shares { filled: Int, trapped: Int, open: Int }

internal fn shares_of(volumes: Volumes, scale: Int) -> Shares? {
  if scale < 1 { return none }
  total = try total_of(volumes)

  // The open share takes up both of these roundings. Their halves go opposite ways, or together
  // they could put it off by a whole part.
  filled = scale.mul_div(volumes.filled, total, :half_up) else never
  trapped = scale.mul_div(volumes.trapped, total, :half_down) else never
  Shares { filled, trapped, open: scale - filled - trapped }
}

// This is none if there's nothing to share. A caller can edit a run, so it's also none for volumes
// that no network could have.
fn total_of(volumes: Volumes) -> Int? {
  Volumes { filled, trapped, open } = volumes
  if filled < 0 or trapped < 0 or open < 0 { return none }
  total = try Int.of(i128(filled) + trapped + open)
  if total == 0 { none } else { total }
}
