// Puts volumes on a scale, on which the network's total volume counts as `scale` parts.

import ./network { greatest_int }
import ./tally { WithdrawalVolumes }
import ./volumes { Volumes }

// The parts of the scale that are in each state. They add up to the scale.
pub data Shares { filled: Int, trapped: Int, open: Int }

// The same for a withdrawal. `stranded` is a part of `filled`, and a share of the whole network.
pub data WithdrawalShares { filled: Int, trapped: Int, open: Int, stranded: Int }

internal fn shares_of(volumes: Volumes, scale: Int) -> Shares? {
  claim are_shares_of(volumes, scale, result)

  if scale < 1 { return none }
  total = try total_of(volumes)

  // The open share takes up both of these roundings. Their halves go opposite ways, or together
  // they could put it off by a whole part.
  filled = scale.mul_div(volumes.filled, total, :half_up) else never
  trapped = scale.mul_div(volumes.trapped, total, :half_down) else never
  Shares { filled, trapped, open: scale - filled - trapped }
}

internal fn withdrawal_shares_of(volumes: WithdrawalVolumes, scale: Int) -> WithdrawalShares? {
  claim are_withdrawal_shares_of(volumes, scale, result)

  if not (0 <= volumes.stranded <= volumes.filled) { return none }
  by_state = Volumes { filled: volumes.filled, trapped: volumes.trapped, open: volumes.open }
  Shares { filled, trapped, open } = try shares_of(by_state, scale)
  stranded = scale.mul_div(volumes.stranded, try total_of(by_state), :half_up) else never
  WithdrawalShares { filled, trapped, open, stranded }
}

// This is none if there's nothing to share. A caller can edit a run, so it's also none for volumes
// that no network could have.
fn total_of(volumes: Volumes) -> Int? {
  Volumes { filled, trapped, open } = volumes
  if filled < 0 or trapped < 0 or open < 0 { return none }
  total = try Int.of(i128(filled) + trapped + open)
  if total == 0 { none } else { total }
}

// There's an answer just when the scale is at least 1 and there's something to share.
internal spec fn are_shares_of(volumes: Volumes, scale: Int, answer: Shares?) -> Bool {
  total = volumes.filled + volumes.trapped + volumes.open
  can_share = scale >= 1 and 0 < total <= greatest_int and volumes.are_possible()
  shares = answer else return not can_share
  can_share
    and is_nearest(shares.filled, volumes.filled, total, scale)
    and is_nearest_with_half_down(shares.trapped, volumes.trapped, total, scale)
    and shares.filled + shares.trapped + shares.open == scale
}

internal spec fn are_withdrawal_shares_of(
  volumes: WithdrawalVolumes,
  scale: Int,
  answer: WithdrawalShares?,
) -> Bool {
  total = volumes.filled + volumes.trapped + volumes.open
  can_share = scale >= 1 and 0 < total <= greatest_int and volumes.are_possible()
  shares = answer else return not can_share
  can_share
    and is_nearest(shares.filled, volumes.filled, total, scale)
    and is_nearest(shares.stranded, volumes.stranded, total, scale)
    and is_nearest_with_half_down(shares.trapped, volumes.trapped, total, scale)
    and shares.filled + shares.trapped + shares.open == scale
}

// The exact figure, `volume * scale / total`, is from half a part below `share` to just under half
// a part above it.
internal spec fn is_nearest(share: Int, volume: Int, total: Int, scale: Int) -> Bool {
  -total <= 2 * (volume * scale - share * total) < total
}

spec fn is_nearest_with_half_down(share: Int, volume: Int, total: Int, scale: Int) -> Bool {
  -total < 2 * (volume * scale - share * total) <= total
}
