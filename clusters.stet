// Tells whether water has a route to an inlet as spaces empty, in any order, in m log² m steps in
// all for m passages. It's the cluster forest of Thorup and Wulff-Nilsen, with only deletions.
//
// Each passage through water has a level. A cluster at a level is the water that's joined by
// passages that are no higher, so at level 0 it's one space, and at the top it's a whole body. Its
// weight is how many ends of passages it has, and if it has several spaces, that's at most 2^level.
//
// When a passage is cut, a search from each of its ends looks for another way between them. It
// lowers each passage that it follows, and since none ever rises, that pays for the search.
//
// Its answers are only tested. forecast.stet uses them to foresee a withdrawal's order, so they
// decide how long it takes, and never how it goes.

import ./forest { Forest, Level, max_level }
import ./network { Exits, Links, Network, Passage, exits_of }
import ./timeline { end_of_time }
import ./trapping { Fate }

// An end is marked with its passage's level, which is never 0, and with this if it's in an inlet.
const inlet_mark: Level = 0

internal type Clusters {
  // Its items are the ends of the passages. Those of passage p are 2p and 2p + 1.
  forest: Forest,
  // One of each space's ends, if it started with a passage to other water.
  end_in: List<u32?>,
  // Each passage's level, or 0 if it has been cut or never joined two spaces of water.
  levels: List<Level>,
  top_level: Level,
}
  claim @forest.item_count == 2 * @levels.size
  claim every found in @end_in {
    if found is some(end) { end < @forest.item_count }
  }

// A passage that has no level yet, and the clusters that its ends were last seen in.
data Unplaced { passage: u32, a: u32, b: u32 }

// How a search ends. It's `too_heavy` if it has found more than half of what its level may hold.
type Outcome = met | too_heavy | split_off

// `start` has the fates at the end of the filling.
internal fn Clusters.new(network: Network, start: [Fate]) -> Clusters {
  proved require network.is_valid() and start.size == network.spaces.size
  claim result.suits(network)

  var forest = Forest.new(2 * network.passages.size), unplaced = List<Unplaced>()
  var end_in = List<u32?>.filled(start.size, none)
  for passage, Passage { a, b, .. } in network.passages {
    if a == b or start[a] is not :filled(_) or start[b] is not :filled(_) { continue }
    (end_a, end_b) = (u32(2 * passage), u32(2 * passage + 1))
    for (space, end) in [(a, end_a), (b, end_b)] {
      if start[space] is :filled(0) { forest.set_mark(end, inlet_mark, true) }
      if end_in[space] is some(other) { forest.join(other, end, 0) }
      end_in[space] = end
    }

    unplaced.push(Unplaced { passage: u32(passage), a: end_a, b: end_b })
  }

  var levels = List<Level>.filled(network.passages.size, 0), top_level: Level = 0
  for level in u8(1)..=max_level {
    if unplaced.is_empty() { break }
    unplaced = place(edit forest, edit levels, unplaced, level)
    top_level = level
  }

  Clusters { forest, end_in, levels, top_level }
}

// Gives `level` to each passage whose clusters fit together there, and returns the others. The
// lower that passages start, the less there is for searches to do.
fn place(
  edit forest: Forest,
  edit levels: [Level],
  unplaced: [Unplaced],
  level: Level,
) -> List<Unplaced> {
  proved require level > 0 and forest.item_count == 2 * levels.size
  proved require are_in(forest, unplaced)
  claim forest.item_count == old forest.item_count and are_in(forest, result)

  var others = List<Unplaced>()
  for Unplaced { passage, a, b } in unplaced {
    (ours, theirs) = (forest.cluster_of(a, level), forest.cluster_of(b, level))
    if ours != theirs and not fit_together(forest, ours, theirs, level) {
      others.push(Unplaced { passage, a: ours, b: theirs })
      continue
    }

    forest.join(ours, theirs, level)
    levels[passage] = level
    mark_ends(edit forest, passage, level, true)
  }

  others
}

// Whether a space that holds water, and isn't an inlet, has a route to one.
internal fn Clusters.is_fed(edit self, space: Size) -> Bool {
  proved require space < @end_in.size
  claim @end_in.size == old @end_in.size and @levels.size == old @levels.size

  end = @end_in[space] else return false
  body = @forest.cluster_of(end, @top_level)
  @forest.has_mark(body, inlet_mark)
}

// Cuts the routes through `space`, which has just become dry. One of its passages to water can
// stay, since that's then a dead end. Keeping the lowest saves most.
internal fn Clusters.empty(
  edit self,
  network: ProofOnly<Network>,
  links: Links,
  dry_from: [Int],
  space: Size,
) {
  proved require network.has_links(links) and @suits(network)
  proved require dry_from.size == network.spaces.size and space < dry_from.size
  claim @suits(network)

  Exits { passages, neighbors } = exits_of(network, links, space)
  var kept: u32? = none
  for index, passage in passages {
    invariant @suits(network) and if kept is some(other) { other < @levels.size }

    if dry_from[neighbors[index]] != end_of_time { continue }
    if kept is some(other) and @levels[other] <= @levels[passage] {
      @cut(passage)
    } else if replace(edit kept, passage) is some(other) {
      @cut(other)
    }
  }
}

// Removes a passage, if it's there, and splits each cluster that it was holding together.
fn Clusters.cut(edit self, passage: u32) {
  proved require passage < @levels.size
  claim @end_in.size == old @end_in.size and @levels.size == old @levels.size

  lowest = @levels[passage]
  if lowest == 0 { return }
  @levels[passage] = 0
  mark_ends(edit @forest, passage, lowest, false)
  var a = 2 * passage, b = 2 * passage + 1
  for level in lowest..=@top_level {
    a = @forest.cluster_of(a, level - 1)
    b = @forest.cluster_of(b, level - 1)

    // If both ends have more than half of the cluster, they're still joined.
    var outcome = @search(a, b, level)
    if outcome is :too_heavy { outcome = @search(b, a, level) }
    if outcome is not :split_off { return }
  }
}

// Grows the cluster around `from` that's just below `level`, by lowering its passages at `level`.
// If they run out before it meets `to`, it's split from the rest.
fn Clusters.search(edit self, from: u32, to: u32, level: Level) -> Outcome {
  proved require @forest.has(from) and @forest.has(to) and level > 0
  claim @end_in.size == old @end_in.size and @levels.size == old @levels.size

  below = level - 1
  goal = @forest.cluster_of(to, below)
  var ours = @forest.cluster_of(from, below)
  if ours == goal { return :met }
  while @forest.find_marked(ours, level) is some(end) {
    decreases @forest.marked_count(level)

    spec before = @forest
    ours = @forest.cluster_of(end, below)
    theirs = @forest.cluster_of(end ^ 1, below)
    if theirs == goal { return :met }
    if theirs != ours {
      if not fit_together(@forest, ours, theirs, below) { return :too_heavy }
      @forest.merge(ours, theirs, level)
      ours = @forest.cluster_of(ours, below)
    }

    // Nothing so far has changed an end's marks.
    prove @forest.only_rearranges(before)
    @lower(end, level)
  }

  @forest.split(ours, level)
  :split_off
}

// Moves the passage that `end` belongs to down from `level`.
fn Clusters.lower(edit self, end: u32, level: Level) {
  proved require level > 0 and @forest.is_marked(end, level)
  claim @end_in.size == old @end_in.size and @levels.size == old @levels.size
  claim @forest.marked_count(level) < (old @forest).marked_count(level)

  passage = end / 2
  @levels[passage] = level - 1
  mark_ends(edit @forest, passage, level, false)
  mark_ends(edit @forest, passage, level - 1, true)
}

fn fit_together(forest: Forest, a: u32, b: u32, level: Level) -> Bool {
  proved require forest.has(a) and forest.has(b)

  forest.weight(a) + forest.weight(b) <= 1 << level
}

fn mark_ends(edit forest: Forest, passage: u32, mark: Level, is_on: Bool) {
  proved require passage < forest.item_count / 2
  claim every other: Level {
    other == mark or forest.marked_count(other) == (old forest).marked_count(other)
  }

  claim if not is_on
      and ((old forest).is_marked(2 * passage, mark)
        or (old forest).is_marked(2 * passage + 1, mark)) {
    forest.marked_count(mark) < (old forest).marked_count(mark)
  }

  forest.set_mark(2 * passage, mark, is_on)
  forest.set_mark(2 * passage + 1, mark, is_on)
}

internal spec fn Clusters.suits(self, network: Network) -> Bool {
  @end_in.size == network.spaces.size and @levels.size == network.passages.size
}

spec fn are_in(forest: Forest, unplaced: [Unplaced]) -> Bool {
  every each in unplaced {
    each.passage < forest.item_count / 2 and forest.has(each.a) and forest.has(each.b)
  }
}
