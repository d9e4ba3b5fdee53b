// Groups items into clusters that nest by level, and that can be merged and split.
//
// The items are the leaves of binary trees. Each node above them has a level, which is never more
// than its parent's, and an item's cluster at a level is its highest ancestor that's no higher. So
// a cluster is known by its top node. Nodes of the same level can be arranged in any way, and each
// climb through them improves their balance. Over any series of calls, each takes about log n steps
// on average.
//
// An item can be marked with any set of levels. A cluster can only be asked about the marks that
// are above its own level, so that changing a low mark touches few nodes.
//
// The claims only show that the trees stay trees, so that no call panics or goes on forever.

// A forest has at most 2^max_level items, and a u32 has a bit for each level.
internal const max_level = 31

// It's a u8 so that a list of levels is small.
internal type Level = u8 where it <= max_level

// The level of a node that only holds together what was split at `max_level`. A climb that may go
// this high ends at a root.
const above_all = max_level + 1

const no_parent = u32.max_value()

// `weight` counts the items below the node, and `marks` has a bit for each mark that they have.
type Node { parent: u32, left: u32, right: u32, weight: u32, marks: u32, level: u8 }
  where level <= above_all

// The items are the first nodes.
internal type Forest { nodes: List<Node>, pub readonly item_count: Size }
  claim @item_count <= 1 << max_level and @item_count <= @nodes.size
  claim every node in 0..@nodes.size { is_linked(@nodes, @item_count, node) }

  // These keep a new node's number and weight within a u32.
  claim @nodes.size + @nodes.count(node => node.parent == no_parent) == 2 * @item_count
  claim @nodes.sum(node => if node.parent == no_parent { Int(node.weight) } else { 0 })
    == @item_count

// Each item starts alone, with no marks.
internal fn Forest.new(item_count: Size) -> Forest {
  proved require item_count <= 1 << max_level
  claim result.item_count == item_count

  item = Node { parent: no_parent, left: 0, right: 0, weight: 1, marks: 0, level: 0 }
  var nodes = List.filled(item_count, item)
  nodes.reserve(item_count)
  Forest { nodes, item_count }
}

internal fn Forest.weight(self, cluster: u32) -> Int {
  proved require @has(cluster)

  @nodes[cluster].weight
}

// The cluster at `level` that holds `inner`, which is an item or a cluster that's no higher.
internal fn Forest.cluster_of(edit self, inner: u32, level: Level) -> u32 {
  proved require @has(inner)
  claim @has(result) and @only_rearranges(old self)

  @climb(inner, level)
}

// Makes one cluster at `level` of the two that hold `a` and `b`, if they differ. No cluster around
// either may be higher.
internal fn Forest.join(edit self, a: u32, b: u32, level: Level) {
  proved require @has(a) and @has(b)
  claim @item_count == old @item_count and @nodes.size >= old @nodes.size

  left = @climb(a, above_all)
  right = @climb(b, above_all)
  if left == right { return }

  node = u32(@nodes.size)
  @nodes[left].parent = node
  @nodes[right].parent = node
  weight = @nodes[left].weight + @nodes[right].weight
  marks = @nodes[left].marks | @nodes[right].marks
  @nodes.push(Node { parent: no_parent, left, right, weight, marks, level })
}

// `a` and `b` are two clusters of the level below, in the same one at `level`. This makes them one.
internal fn Forest.merge(edit self, a: u32, b: u32, level: Level) {
  proved require @has(a) and @has(b) and level > 0
  claim @only_rearranges(old self)

  // Raising a cluster does nothing for the balance, so these climbs come first.
  _ = @cluster_of(a, level)
  _ = @cluster_of(b, level)
  @raise(b, level)
  @raise(a, level)

  // The last swap has taken b down a step, unless they were the only two.
  if @has_uncle(b, level) { @swap_with_uncle(@sibling(b)) }
  if @parent_within(b, level) is some(parent) {
    @nodes[parent].level = level - 1
    @nodes[parent].marks = @marks_below(parent)
  }
}

// Takes a cluster of the level below out of its cluster at `level`. It stays in the one above that.
internal fn Forest.split(edit self, cluster: u32, level: Level) {
  proved require @has(cluster)
  claim @only_rearranges(old self)

  _ = @cluster_of(cluster, level)
  @raise(cluster, level)
  if @parent_within(cluster, level) is some(parent) { @nodes[parent].level = level + 1 }
}

// Marks that are set before an item is joined to any other can be asked about at every level.
internal fn Forest.set_mark(edit self, item: u32, mark: Level, is_on: Bool) {
  proved require item < @item_count
  claim @item_count == old @item_count and @nodes.size == old @nodes.size
  claim @item_marks() == (old self).item_marks().with_item_at(item, @nodes[item].marks)
  claim every other: Level {
    @is_marked(item, other) == if other == mark { is_on } else { (old self).is_marked(item, other) }
  }

  @nodes[item].marks = with_mark(@nodes[item].marks, mark, is_on)
  spec after = @item_marks()
  var node = item
  while @parent_within(node, Int(mark) - 1) is some(parent) {
    decreases (1 << 32) - @nodes[node].weight
    invariant @item_marks() == after

    below = @marks_below(parent)
    if below == @nodes[parent].marks { return }
    @nodes[parent].marks = below
    node = parent
  }
}

// Whether an item in the cluster has the mark.
internal fn Forest.has_mark(self, cluster: u32, mark: Level) -> Bool {
  proved require @has(cluster)
  claim result == includes(@nodes[cluster].marks, mark)

  (@nodes[cluster].marks & (u32(1) << mark)) != 0
}

// One such item. This doesn't improve the balance, so follow it with a climb from that item.
internal fn Forest.find_marked(self, cluster: u32, mark: Level) -> u32? {
  proved require @has(cluster)
  claim if result is some(item) { @is_marked(item, mark) }

  var node = cluster
  while @has_mark(node, mark) {
    decreases @nodes[node].weight

    if node < @item_count { return node }
    Node { left, right, .. } = @nodes[node]
    node = if @has_mark(left, mark) { left } else { right }
  }

  none
}

// The highest node above `inner`, or itself, whose level is no more than `ceiling`. Most of the
// forest's time is spent here, and it's measurably slower unless it's inline.
inline fn Forest.climb(edit self, inner: u32, ceiling: Int) -> u32 {
  proved require @has(inner)
  claim @has(result) and (ceiling < above_all or @nodes[result].parent == no_parent)
  claim @only_rearranges(old self)

  var node = inner
  while @parent_within(node, ceiling) is some(parent) {
    decreases (1 << 32) - @nodes[node].weight

    grandparent = @parent_within(parent, ceiling) else return parent
    uncle_weight = @nodes[grandparent].weight - @nodes[parent].weight
    if @nodes[node].weight > uncle_weight and @nodes[parent].level == @nodes[grandparent].level {
      @swap_with_uncle(node)
    }

    node = grandparent
  }

  node
}

// Makes a cluster of the level below a child of the top of its cluster at `level`.
fn Forest.raise(edit self, cluster: u32, level: Level) {
  proved require @has(cluster)
  claim @only_rearranges(old self)

  while @has_uncle(cluster, level) {
    decreases (1 << 32) - (@nodes.get(@nodes[cluster].parent)?.weight else 0)

    @swap_with_uncle(cluster)
  }
}

// The node goes up a step and its uncle comes down, so only its parent's items change.
fn Forest.swap_with_uncle(edit self, node: u32) {
  proved require @has(node) and @nodes[node].parent != no_parent
  proved require @nodes[@nodes[node].parent].parent != no_parent
  spec above = old @nodes[@nodes[node].parent].parent
  claim @only_rearranges(old self)
  claim @nodes[node].parent == above and @nodes[above].weight == (old @nodes)[above].weight

  parent = @nodes[node].parent
  grandparent = @nodes[parent].parent
  (left, right) = (@sibling(node), @sibling(parent))
  weight = @nodes[left].weight + @nodes[right].weight
  marks = @nodes[left].marks | @nodes[right].marks
  @nodes[parent] = Node { ..@nodes[parent], left, right, weight, marks }
  @nodes[grandparent] = Node { ..@nodes[grandparent], left: node, right: parent }
  @nodes[node].parent = grandparent
  @nodes[right].parent = parent
}

fn Forest.parent_within(self, node: u32, ceiling: Int) -> u32? {
  proved require @has(node)

  parent = @nodes[node].parent
  if parent != no_parent and @nodes[parent].level <= ceiling { parent } else { none }
}

fn Forest.has_uncle(self, node: u32, level: Level) -> Bool {
  proved require @has(node)

  @parent_within(node, level) is some(parent) and @parent_within(parent, level) is not none
}

fn Forest.sibling(self, node: u32) -> u32 {
  proved require @has(node) and @nodes[node].parent != no_parent

  Node { left, right, .. } = @nodes[@nodes[node].parent]
  if left == node { right } else { left }
}

fn Forest.marks_below(self, node: u32) -> u32 {
  proved require @has(node) and node >= @item_count

  @nodes[@nodes[node].left].marks | @nodes[@nodes[node].right].marks
}

fn with_mark(marks: u32, mark: Level, is_on: Bool) -> u32 {
  claim every other: Level {
    includes(result, other) == if other == mark { is_on } else { includes(marks, other) }
  }

  if is_on { marks | (u32(1) << mark) } else { marks & ~(u32(1) << mark) }
}

// As in network.stet, claims mustn't call compiled code, or importers lose the use of the proofs.

internal spec fn Forest.has(self, node: Int) -> Bool { 0 <= node < @nodes.size }

spec fn includes(marks: u32, mark: Level) -> Bool { (marks & (u32(1) << mark)) != 0 }

internal spec fn Forest.is_marked(self, item: Int, mark: Level) -> Bool {
  0 <= item < @item_count and includes(@nodes[item].marks, mark)
}

internal spec fn Forest.marked_count(self, mark: Level) -> Int {
  @item_marks().count(marks => includes(marks, mark))
}

spec fn Forest.item_marks(self) -> [u32] { @nodes[..@item_count].map(item => item.marks) }

// The nodes, the roots and the items' marks are the same as before.
internal spec fn Forest.only_rearranges(self, before: Forest) -> Bool {
  @item_count == before.item_count
    and @nodes.size == before.nodes.size
    and (every node in 0..@nodes.size {
      (@nodes[node].parent == no_parent) == (before.nodes[node].parent == no_parent)
    })
    and @item_marks() == before.item_marks()
}

// The node agrees with its parent and its children. So weights rise toward a root, and there's no
// way around in a circle.
spec fn is_linked(nodes: [Node], item_count: Int, node: Int) -> Bool {
  Node { parent, left, right, weight, .. } = nodes.get(node) else return false
  weight > 0
    and (parent == no_parent
      or (item_count <= parent < nodes.size
        and (nodes[parent].left == node or nodes[parent].right == node)))
    and (node < item_count
      or (left != right
        and nodes.get(left)?.parent == node
        and nodes.get(right)?.parent == node
        and weight == Int(nodes[left].weight) + nodes[right].weight))
}
