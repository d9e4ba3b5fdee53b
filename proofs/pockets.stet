// Why the labels mark just the connected bodies of trapped air.

part of pockets

// Each space is as it was, or else has gained the label and can be reached from `first`.
spec fn only_labels(
  network: Network,
  first: Int,
  label: Int,
  fates: [Fate],
  before: [Int],
  after: [Int],
) -> Bool {
  before.size == fates.size and after.size == fates.size and every space, now in after {
    now == before[space]
      or (before[space] == no_pocket
        and now == label
        and fates.get(space) == fates.get(first)
        and is_reachable(network, fates, first, space))
  }
}

spec fn neighbors_share_labels(network: Network, fates: [Fate], pocket_of: [Int]) -> Bool {
  fates.size == network.spaces.size
    and pocket_of.size == fates.size
    and every passage: Int, from: Int, to: Int {
      if network.joins(passage, from, to) and fates[from] == fates[to] {
        pocket_of[from] == pocket_of[to]
      }
    }
}

spec fn has_labeled_neighbors(
  network: Network,
  fates: [Fate],
  pocket_of: [Int],
  space: Int,
) -> Bool {
  fates.size == network.spaces.size
    and pocket_of.size == fates.size
    and every passage: Int, next: Int {
      if network.joins(passage, space, next) and fates[next] == fates[space] {
        pocket_of[next] != no_pocket
      }
    }
}

// The search from `first` is under way, and it has labeled each space that's pending.
spec fn is_searching(
  network: Network,
  first: Int,
  label: Int,
  fates: [Fate],
  before: [Int],
  after: [Int],
  pending: [Size],
) -> Bool {
  after.get(first) == label
    and only_labels(network, first, label, fates, before, after)
    and every waiting in pending { waiting < fates.size and after[waiting] != before[waiting] }
}

proof fn reaches_itself(network: Network, fates: [Fate], space: Int) {
  require 0 <= space < network.spaces.size
  claim is_reachable(network, fates, space, space)

  route_begins(network, [space], space, stop => fates.get(stop) == fates.get(space))
}

proof fn reach_spreads(
  network: Network,
  fates: [Fate],
  first: Int,
  passage: Int,
  from: Int,
  to: Int,
) {
  require is_reachable(network, fates, first, from)
  require network.joins(passage, from, to), fates.get(to) == fates.get(first)
  claim is_reachable(network, fates, first, to)

  route_extends(network, [first], from, to, stop => fates.get(stop) == fates.get(first))
}
