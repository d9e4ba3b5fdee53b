// A literal reading of the rules for shares. It calls nothing in the package.

import invasion { Shares, Volumes, WithdrawalShares, WithdrawalVolumes }

// `volumes` is none if there's no such time.
pub fn expect_shares(answer: Shares?, volumes: Volumes?, total: Int, scale: Int) {
  expect (answer is none) == (scale < 1 or total == 0 or volumes is none)
  (some(shares), some(now)) = (answer, volumes) else return

  expect shares.filled == nearest(now.filled, total, scale)
  expect is_within_a_part(shares.trapped, now.trapped, total, scale)
  expect is_within_a_part(shares.open, now.open, total, scale)
  expect shares.filled + shares.trapped + shares.open == scale
}

pub fn expect_withdrawal_shares(
  answer: WithdrawalShares?,
  volumes: WithdrawalVolumes?,
  total: Int,
  scale: Int,
) {
  expect_shares(
    answer.map(now => Shares { filled: now.filled, trapped: now.trapped, open: now.open }),
    volumes.map(now => Volumes { filled: now.filled, trapped: now.trapped, open: now.open }),
    total,
    scale,
  )

  (some(shares), some(now)) = (answer, volumes) else return
  expect shares.stranded == nearest(now.stranded, total, scale)
}

// `filled` is the plain reading.
pub fn reading(filled: Int, total: Int, scale: Int) -> Int? {
  if scale < 1 or total == 0 { none } else { nearest(filled, total, scale) }
}

// A half is rounded up.
fn nearest(volume: Int, total: Int, scale: Int) -> Int {
  parts = i128(volume) * scale
  Int(parts / total + if 2 * (parts % total) >= total { 1 } else { 0 })
}

fn is_within_a_part(share: Int, volume: Int, total: Int, scale: Int) -> Bool {
  (i128(share) * total - i128(volume) * scale).abs() < total
}
