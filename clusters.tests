import random
import ./test/samples { sample }

// Whether each space has a route through water to an inlet, by a search of the whole network.
fn fed_by_search(network: Network, links: Links, dry_from: [Int]) -> List<Bool> {
  links.graph.reached_along(network.inlets, (_, to) => dry_from[to] == end_of_time)
}

// The time depends on these, though the answers may not.
fn Clusters.expect_within_levels(edit self) {
  for passage in 0..@levels.size {
    level = @levels[passage]
    if level == 0 { continue }
    cluster = @forest.cluster_of(u32(2 * passage), level)
    expect @forest.cluster_of(u32(2 * passage + 1), level) == cluster
    expect @forest.weight(cluster) <= 1 << level
  }
}

// Empties the spaces in `order`, but for those that hold no water or are inlets.
fn expect_same_as_search(network: Network, start: [Fate], order: [Size]) {
  links = network.links()
  var clusters = Clusters.new(network, start)
  var dry_from = start.map(fate => if fate is :filled(_) { end_of_time } else { 0 })
  for emptied in order {
    if dry_from[emptied] != end_of_time or network.inlets.has(emptied) { continue }
    dry_from[emptied] = 1
    clusters.empty(proof_only(network), links, dry_from, emptied)
    clusters.expect_within_levels()
    for space, is_fed in fed_by_search(network, links, dry_from) {
      if dry_from[space] != end_of_time or network.inlets.has(space) { continue }
      expect clusters.is_fed(space) == is_fed
    }
  }
}

fn full(network: Network) -> List<Fate> {
  List.filled_by(network.spaces.size, space => {
    Fate.filled(if network.inlets.has(space) { 0 } else { 1 })
  })
}

type Id = Int where 0 <= it < 8

test "in any small network, the water that's fed is what a search finds" (
  ends: List<(Id, Id)>,
  inlets: List<Id>,
  order: List<Id>,
) {
  passages = ends.map(((a, b)) => (Int(a), Int(b), 0))
  network = sample(8, passages, inlets.map(id => Int(id)), outlets: [])
  expect_same_as_search(network, full(network), order.map(id => Size(id)))
}

test "so it is in larger ones, with long loops, hubs and air" {
  for seed in 0..120 {
    var rng = random.new(seed), passages = List<(Int, Int, Int)>()
    count = rng.between(20, 150)
    (reach, hub_chance) = (rng.between(1, 1 << rng.below(8)), 0.1 * F64(rng.below(3)))
    for _ in 0..count * rng.between(2, 8) / 2 {
      a = rng.below(count)
      b = if rng.chance(hub_chance) { rng.below(3) } else { (a + rng.between(1, reach)) % count }
      passages.push((a, b, 0))
    }

    inlets = List.filled_by(rng.between(1, 3), _ => rng.below(count))
    network = sample(count, passages, inlets, outlets: [])
    start =
      full(network).map(fate => if fate is :filled(1) and rng.chance(0.05) { :open } else { fate })
    var order = List.filled_by(count, space => Size(space))
    if rng.chance(0.8) { rng.shuffle(edit order) }
    expect_same_as_search(network, start, order)
  }
}
