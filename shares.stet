// Puts volumes on a scale, on which the network's total volume counts as `scale` parts.

import ./tally { WithdrawalVolumes }
import ./volumes { Volumes }

// The parts of the scale that are in each state. They add up to the scale.
pub data Shares { filled: Int, trapped: Int, open: Int }

// The same for a withdrawal. `stranded` is a part of `filled`, and a share of the whole network.
pub data WithdrawalShares { filled: Int, trapped: Int, open: Int, stranded: Int }

internal fn shares_of(volumes: Volumes, scale: Int) -> Shares? {
  if scale < 1 { return none }
  total = try total_of(volumes)

  // The open share takes up both of these roundings. Their halves go opposite ways, or together
  // they could put it off by a whole part.
  filled = scale.mul_div(volumes.filled, total, :half_up) else never
  trapped = scale.mul_div(volumes.trapped, total, :half_down) else never
  Shares { filled, trapped, open: scale - filled - trapped }
}

internal fn withdrawal_shares_of(volumes: WithdrawalVolumes, scale: Int) -> WithdrawalShares? {
  if not (0 <= volumes.stranded <= volumes.filled) { return none }
  by_state = Volumes { filled: volumes.filled, trapped: volumes.trapped, open: volumes.open }
  Shares { filled, trapped, open } = try shares_of(by_state, scale)
  stranded = scale.mul_div(volumes.stranded, try total_of(by_state), :half_up) else never
  WithdrawalShares { filled, trapped, open, stranded }
}

// This is none if there's nothing to share. A caller can edit a run, so it's also none for volumes
// that no network could have.
fn total_of(volumes: Volumes) -> Int? {
  Volumes { filled, trapped, open } = volumes
  if filled < 0 or trapped < 0 or open < 0 { return none }
  total = try Int.of(i128(filled) + trapped + open)
  if total == 0 { none } else { total }
}
