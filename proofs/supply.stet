// Why the trees mark just the water that has a route to an inlet.

part of supply

spec data Depths { of: List<Int> }

// `branch` has the spaces that were fed before this step, and are now in doubt.
spec fn is_branch(
  network: Network,
  branch: [Size],
  time: Int,
  before: [Int],
  after: [Int],
) -> Bool {
  only_changes(end_of_time, time, before, after)
    and (every space in branch { after.get(space) == time and not network.inlets.has(space) })
    and every space, until in after { until == before[space] or branch.has(space) }
}

spec fn Supply.is_real(self, network: Network, dry_from: [Int], graft: Graft) -> Bool {
  (any passage: Int { network.joins(passage, graft.source, graft.space) })
    and @fed_until.get(graft.source) == end_of_time
    and dry_from.get(graft.space) == end_of_time
}

spec fn has_graft(grafts: [Graft], space: Int) -> Bool {
  any graft in grafts { graft.space == space }
}

internal proof fn fed_is_way_back(
  network: Network,
  supply: Supply,
  dry_from: [Int],
  now: Int,
  fates: [WithdrawalFate],
  time: Int,
) {
  require supply.is_sound(network, dry_from, now),
    0 <= time <= now < end_of_time,
    fates.size == dry_from.size
  require every space, dry in dry_from {
    withdrawal_rules.is_in(:filled, fates, space, time) == (time < dry)
  }

  claim every space in 0..fates.size {
    withdrawal_rules.has_way_back(network, fates, space, time) == (time < supply.fed_until[space])
  }

  prove every space in 0..fates.size {
    if time < supply.fed_until[space] { withdrawal_rules.has_way_back(network, fates, space, time) }
  } by {
    sources_lead_back(network, supply, dry_from, now, fates, time, space)
  }

  prove every space in 0..fates.size {
    if withdrawal_rules.has_way_back(network, fates, space, time) { time < supply.fed_until[space] }
  } by {
    route_carries(
      network,
      network.inlets,
      space,
      stop => withdrawal_rules.is_in(:filled, fates, stop, time),
      stop => time < (supply.fed_until.get(stop) else 0),
    )
  }
}

// The chain of sources from a space that's fed is a way back.
proof fn sources_lead_back(
  network: Network,
  supply: Supply,
  dry_from: [Int],
  now: Int,
  fates: [WithdrawalFate],
  time: Int,
  space: Int,
) {
  require supply.has_sound_trees(network, dry_from, now),
    0 <= time <= now < end_of_time,
    fates.size == dry_from.size
  require every other, dry in dry_from {
    withdrawal_rules.is_in(:filled, fates, other, time) == (time < dry)
  }

  require 0 <= space < fates.size, time < supply.fed_until[space]
  claim withdrawal_rules.has_way_back(network, fates, space, time)
  decreases (end_of_time - supply.fed_until[space], supply.depths.of[space])

  if network.inlets.has(space) {
    route_begins(
      network,
      network.inlets,
      space,
      stop => withdrawal_rules.is_in(:filled, fates, stop, time),
    )
  } else {
    source = supply.sources[space]
    sources_lead_back(network, supply, dry_from, now, fates, time, source)
    route_extends(
      network,
      network.inlets,
      source,
      space,
      stop => withdrawal_rules.is_in(:filled, fates, stop, time),
    )
  }
}
