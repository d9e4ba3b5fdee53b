// Why the labels mark just the connected bodies of trapped air.

part of pockets

spec fn only_labels(label: Int, fate: Fate, fates: [Fate], before: [Int], after: [Int]) -> Bool {
  before.size == fates.size and after.size == fates.size and every space, now in after {
    now == before[space] or (before[space] == no_pocket and now == label and fates[space] == fate)
  }
}

spec fn neighbors_share_labels(network: Network, fates: [Fate], pocket_of: [Int]) -> Bool {
  fates.size == network.spaces.size
    and pocket_of.size == fates.size
    and every passage: Int, from: Int, to: Int {
      if network.joins(passage, from, to) and fates[from] == fates[to] {
        pocket_of[from] == pocket_of[to]
      }
    }
}

spec fn has_labeled_neighbors(
  network: Network,
  fates: [Fate],
  pocket_of: [Int],
  space: Int,
) -> Bool {
  fates.size == network.spaces.size
    and pocket_of.size == fates.size
    and every passage: Int, next: Int {
      if network.joins(passage, space, next) and fates[next] == fates[space] {
        pocket_of[next] != no_pocket
      }
    }
}

// The search from `first` is under way, and it has labeled each space that's pending.
spec fn is_searching(
  first: Int,
  label: Int,
  fates: [Fate],
  before: [Int],
  after: [Int],
  pending: [Size],
) -> Bool {
  after.get(first) == label
    and fates.get(first) is some(fate)
    and only_labels(label, fate, fates, before, after)
    and every waiting in pending { waiting < fates.size and after[waiting] != before[waiting] }
}
