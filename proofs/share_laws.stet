// Why the shares only go one way: the volumes do, and rounding keeps their order.

part of share_laws

proof fn filling_goes_one_way(
  network: Network,
  fates: [Fate],
  volumes: [Volumes],
  earlier: Int,
  later: Int,
) {
  require network.is_valid(), rules.accounts_for_volume(network, fates, volumes)
  require 0 <= earlier <= later < volumes.size
  claim volumes[earlier].filled <= volumes[later].filled
  claim volumes[earlier].trapped <= volumes[later].trapped
}

proof fn withdrawal_goes_one_way(
  network: Network,
  fates: [WithdrawalFate],
  volumes: [WithdrawalVolumes],
  earlier: Int,
  later: Int,
) {
  require network.is_valid(), withdrawal_rules.accounts_for_volume(network, fates, volumes)
  require 0 <= earlier <= later < volumes.size
  claim volumes[earlier].filled >= volumes[later].filled
  claim volumes[earlier].trapped >= volumes[later].trapped
  claim volumes[earlier].stranded <= volumes[later].stranded
}

proof fn filling_shares_go_one_way(
  network: Network,
  run: Invasion,
  earlier: Int,
  later: Int,
  scale: Int,
) {
  require network.is_valid(),
    rules.accounts_for_volume(network, run.fates, run.volumes),
    earlier <= later
  claim only_fill(run.shares_at(earlier, scale), run.shares_at(later, scale))

  if 0 <= earlier and later < run.volumes.size {
    filling_goes_one_way(network, run.fates, run.volumes, earlier, later)
  }
}

proof fn withdrawal_shares_go_one_way(
  network: Network,
  half: Withdrawal,
  earlier: Int,
  later: Int,
  scale: Int,
) {
  require network.is_valid(),
    withdrawal_rules.accounts_for_volume(network, half.fates, half.volumes),
    earlier <= later
  claim only_empty(half.shares_at(earlier, scale), half.shares_at(later, scale))

  if 0 <= earlier and later < half.volumes.size {
    withdrawal_goes_one_way(network, half.fates, half.volumes, earlier, later)
  }
}
