import random

const item_count = 40
const top_level: Level = 4

// The model is a name for each item's cluster, at each level.
fn expect_same_clusters(edit forest: Forest, names: [List<Int>], marks: [Level]) {
  for level in u8(0)..=top_level {
    for item in 0..item_count {
      cluster = forest.cluster_of(u32(item), level)
      members = List
        .filled_by(item_count, other => Int(other))
        .filter(other => names[level][other] == names[level][item])
      expect forest.cluster_of(u32(members[0]), level) == cluster
      expect forest.weight(cluster) == members.size

      marked = members.filter(member => marks[member] == level + 1)
      expect forest.has_mark(cluster, level + 1) == not marked.is_empty()
      found = forest.find_marked(cluster, level + 1)
      expect if found is some(member) { marked.has(Int(member)) } else { marked.is_empty() }
    }
  }
}

test "merges, splits and marks go as they do in plain lists" {
  for seed in 0..20 {
    var rng = random.new(seed), forest = Forest.new(item_count)
    var marks = List<Level>.filled(item_count, 0)
    var names = List.filled(top_level + 1, List.filled_by(item_count, item => Int(item)))
    names[top_level] = List.filled(item_count, 0)
    for item in 1..item_count { forest.join(0, u32(item), top_level) }

    for step in 0..200 {
      (a, b) = (rng.below(item_count), rng.below(item_count))
      level = u8(rng.between(1, top_level))
      (ours, theirs) = (forest.cluster_of(u32(a), level - 1), forest.cluster_of(u32(b), level - 1))
      (our_name, their_name) = (names[level - 1][a], names[level - 1][b])
      if rng.chance(0.3) {
        forest.set_mark(u32(a), marks[a], false)
        forest.set_mark(u32(a), level, true)
        marks[a] = level
      } else if rng.chance(0.2) {
        forest.split(ours, level)
        for item in 0..item_count {
          if names[level - 1][item] == our_name { names[level][item] = item_count + step }
        }
      } else if ours != theirs and names[level][a] == names[level][b] {
        forest.merge(ours, theirs, level)
        for edit name in names[level - 1] {
          if name == their_name { name = our_name }
        }
      }

      if step % 10 == 9 { expect_same_clusters(edit forest, names, marks) }
    }
  }
}

test "joining a cluster to itself changes nothing" {
  var forest = Forest.new(3)
  forest.join(0, 1, 0)
  forest.join(1, 0, 1)
  expect forest.nodes.size == 4 and forest.cluster_of(0, 0) == 3 and forest.weight(3) == 2
}

fn Forest.depth_of(self, node: u32) -> Int {
  var depth = 0, at = node
  while @parent_within(at, above_all) is some(parent) {
    depth += 1
    at = parent
  }

  depth
}

test "climbs take about log n steps, even in a tree that starts as a chain" {
  count = 4096
  var forest = Forest.new(count), steps = 0
  for item in 1..count { forest.join(u32(item - 1), u32(item), 0) }
  expect forest.depth_of(0) == count - 1

  stride = each(0, 1, count - 1, 1237)
  for index in 0..count {
    item = u32(index * stride % count)
    steps += forest.depth_of(item)
    _ = forest.cluster_of(item, 0)
  }

  expect steps < 2 * count * count.bit_width()
}
