// Why the trees mark just the water that has a route to an inlet.

part of supply

spec data Depths { of: List<Int> }

// `branch` has the spaces that were fed before this step, and are now in doubt.
spec fn is_branch(
  network: Network,
  branch: [Size],
  time: Int,
  before: [Int],
  after: [Int],
) -> Bool {
  only_changes(end_of_time, time, before, after)
    and (every space in branch { after.get(space) == time and not network.inlets.has(space) })
    and every space, until in after { until == before[space] or branch.has(space) }
}

spec fn Supply.is_real(self, network: Network, dry_from: [Int], graft: Graft) -> Bool {
  (any passage: Int { network.joins(passage, graft.source, graft.space) })
    and @fed_until.get(graft.source) == end_of_time
    and dry_from.get(graft.space) == end_of_time
}

spec fn has_graft(grafts: [Graft], space: Int) -> Bool {
  any graft in grafts { graft.space == space }
}
