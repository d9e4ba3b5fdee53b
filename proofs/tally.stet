// Why the recast fates measure the same things.

part of tally

// At `backward_time`, the rewound fates have the states that the withdrawal's do at `time`.
proof fn rewinding_keeps_volumes(
  spaces: [Space],
  fates: [WithdrawalFate],
  time: Int,
  backward: [Fate],
  backward_time: Int,
) {
  require every space in 0..spaces.size {
    every state: State {
      rules.is_in(state, backward, space, backward_time)
        == withdrawal_rules.is_in(state, fates, space, time)
    }
  }

  claim every state: State {
    rules.volume_in(state, spaces, backward, backward_time)
      == withdrawal_rules.volume_in(state, spaces, fates, time)
  }
}

spec fn has_stranded_as_trapped(fates: [WithdrawalFate], recast: [Fate]) -> Bool {
  recast.size == fates.size and every space, fate in fates {
    recast[space] == if fate is :stranded(time) { Fate.trapped(time) } else { Fate.filled(0) }
  }
}

proof fn trapped_volume_is_stranded(
  spaces: [Space],
  fates: [WithdrawalFate],
  recast: [Fate],
  time: Int,
) {
  require has_stranded_as_trapped(fates, recast)
  claim rules.volume_in(:trapped, spaces, recast, time)
    == withdrawal_rules.volume_stranded(spaces, fates, time)
}

// Trapped air shares its fate with all the air that it can reach.
proof fn pocket_shares_fate(
  network: Network,
  start: [Fate],
  fates: [WithdrawalFate],
  first: Int,
  member: Int,
) {
  require emptying.frees_neighbors_together(network, start, fates)
  require start.get(first) is some(:trapped(_)), pockets.is_reachable(network, start, first, member)
  claim fates.get(member) == fates.get(first)

  route_carries(
    network,
    [first],
    member,
    stop => start.get(stop) == start.get(first),
    stop => start.get(stop) == start.get(first) and fates.get(stop) == fates.get(first),
  )
}
