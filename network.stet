// What the user provides, and the check that it makes sense.

import graph

// The most spaces, and the most passages, that the graph library can index.
const max_count = 1 << 30

// A pore. Its height only matters under gravity, and its release pressure only when the water is
// withdrawn.
pub data Space { volume: Int = 1, height: Int = 0, release_pressure: Int = 0 }

// Joins spaces `a` and `b`. Water and air can cross it either way.
pub data Passage { a: Int, b: Int, resistance: Int }

// Spaces and passages are known by their positions in these lists. `gravity` is the pressure that
// it takes to lift the water by one unit of height.
pub data Network {
  spaces: List<Space>,
  passages: List<Passage>,
  inlets: List<Int>,
  outlets: List<Int>,
  gravity: Int = 0,
}

// Why a network was refused. Only a pressure test gives `withdrawal_overflow`.
pub type InvalidNetwork =
  | too_large
  | negative_volume(space: Int)
  | volume_overflow
  | unknown_end(passage: Int)
  | pressure_overflow(passage: Int)
  | unknown_inlet(space: Int)
  | unknown_outlet(space: Int)
  | withdrawal_overflow(space: Int)

InvalidNetwork is Shown {
  fn text(self) -> Text {
    match self {
      :too_large => "the network has more than {max_count} spaces or passages"
      :negative_volume(space) => "space {space} has a negative volume"
      :volume_overflow => "the total volume doesn't fit in an Int"
      :unknown_end(passage) => "passage {passage} leads to a space that doesn't exist"
      :pressure_overflow(passage) => "the pressure to cross passage {passage} doesn't fit in an Int"
      :unknown_inlet(space) => "space {space} is an inlet, but doesn't exist"
      :unknown_outlet(space) => "space {space} is an outlet, but doesn't exist"
      :withdrawal_overflow(space) => "the pressure to empty space {space} doesn't fit in an Int"
    }
  }
}

// Fails with the first thing that's wrong with the network.
internal fn Network.check(self) fails InvalidNetwork {
  claim succeeds == @is_valid()
  claim if fails reason { @has_flaw(reason) and reason is not :withdrawal_overflow(_) }
  claim if @has_flaw(:too_large) { fails :too_large }

  if @spaces.size > max_count or @passages.size > max_count { fail :too_large }

  // This comes before the sum, which a later negative volume could bring back into range.
  if @spaces.find_where(space => space.volume < 0) is some(index) { fail :negative_volume(index) }

  var total = 0
  for space in @spaces {
    total = total.checked_add(space.volume) else fail :volume_overflow
  }

  for index, passage in @passages {
    if not @has_space(passage.a) or not @has_space(passage.b) { fail :unknown_end(index) }
    if @pressure(index, passage.a) is none or @pressure(index, passage.b) is none {
      fail :pressure_overflow(index)
    }
  }

  if @inlets.first_where(space => not @has_space(space)) is some(space) {
    fail :unknown_inlet(space)
  }

  if @outlets.first_where(space => not @has_space(space)) is some(space) {
    fail :unknown_outlet(space)
  }
}

// Fails with the first space whose withdrawal pressure is out of range.
internal fn Network.check_withdrawal(self) fails InvalidNetwork {
  claim succeeds == @can_withdraw(@spaces.size)
  claim if fails reason { reason is :withdrawal_overflow(_) and @has_flaw(reason) }

  for space in 0..@spaces.size {
    if @withdrawal_pressure(space) is none { fail :withdrawal_overflow(space) }
  }
}

// The space at the far end of a passage from `space`.
internal fn Passage.other_end(self, space: Int) -> Int {
  if @a == space { @b } else { @a }
}

fn Network.has_space(self, space: Int) -> Bool { 0 <= space < @spaces.size }

// The pressure that pushes water through a passage into a space, or none if it doesn't fit in an
// Int.
internal fn Network.pressure(self, passage: Int, space: Int) -> Int? {
  proved require 0 <= passage < @passages.size and 0 <= space < @spaces.size
  claim (result is not none) == fits_int(@exact_pressure(passage, space))
  claim if result is some(pressure) { pressure == @exact_pressure(passage, space) }

  Int.of(i128(@passages[passage].resistance) + i128(@gravity) * i128(@spaces[space].height))
}

// The pressure at which a space empties, or none if it doesn't fit in an Int.
internal fn Network.withdrawal_pressure(self, space: Int) -> Int? {
  proved require 0 <= space < @spaces.size
  claim (result is not none) == fits_int(@exact_withdrawal_pressure(space))
  claim if result is some(pressure) { pressure == @exact_withdrawal_pressure(space) }

  Int.of(i128(@spaces[space].release_pressure) + i128(@gravity) * i128(@spaces[space].height))
}

// The passages, indexed by the spaces at their ends.
internal type Links = graph.Network

internal fn Network.links(self) -> Links {
  proved require @is_valid()
  claim @has_links(result)

  ends = @passages.map(passage => (passage.a, passage.b))
  graph.Network.undirected(@spaces.size, ends) else panic("the network has been checked")
}

// The ways out of a space. Each of `passages` leads to the neighbor at the same position.
internal data Exits { passages: [u32], neighbors: [u32] }

internal fn exits_of(network: ProofOnly<Network>, links: Links, from: Size) -> Exits {
  proved require network.has_links(links) and from < network.spaces.size
  claim network.has_exits(from, result)

  Exits { passages: links.out_edges(from), neighbors: links.successors(from) }
}

// The claims are written in terms of these definitions, which are never compiled. If a definition
// calls compiled code, even `Int.max_value()` or `<` on tuples, importers may lose the use of the
// proofs, since they can't assume that the call returns. test/import.sh finds that out.

internal spec fn Network.is_valid(self) -> Bool {
  @spaces.size <= 1 << 30
    and @passages.size <= 1 << 30
    and (every space in @spaces { space.volume >= 0 })
    and fits_int(@total_volume())
    and (every index, passage in @passages {
      0 <= passage.a < @spaces.size
        and 0 <= passage.b < @spaces.size
        and fits_int(@exact_pressure(index, passage.a))
        and fits_int(@exact_pressure(index, passage.b))
    })
    and (every inlet in @inlets { 0 <= inlet < @spaces.size })
    and every outlet in @outlets { 0 <= outlet < @spaces.size }
}

// The withdrawal pressures of the first `count` spaces are in range.
internal spec fn Network.can_withdraw(self, count: Int) -> Bool {
  every space in 0..count { fits_int(@exact_withdrawal_pressure(space)) }
}

// The reason is true of the network, and the space or passage that it names has that flaw.
internal spec fn Network.has_flaw(self, reason: InvalidNetwork) -> Bool {
  match reason {
    :too_large => @spaces.size > 1 << 30 or @passages.size > 1 << 30
    :negative_volume(index) => @spaces.get(index) is some(space) and space.volume < 0
    :volume_overflow => not fits_int(@total_volume())
    :unknown_end(index) => @passages.get(index) is some(passage)
      and (@spaces.get(passage.a) is none or @spaces.get(passage.b) is none)
    :pressure_overflow(index) => @passages.get(index) is some(passage)
      and @joins(index, passage.a, passage.b)
      and not (fits_int(@exact_pressure(index, passage.a))
        and fits_int(@exact_pressure(index, passage.b)))
    :unknown_inlet(space) => @inlets.has(space) and @spaces.get(space) is none
    :unknown_outlet(space) => @outlets.has(space) and @spaces.get(space) is none
    :withdrawal_overflow(space) =>
      @can_withdraw(space) and not fits_int(@exact_withdrawal_pressure(space))
  }
}

internal spec fn Network.total_volume(self) -> Int { @spaces.sum(space => space.volume) }

// Whether a passage leads from one space to another, in either of its directions.
internal spec fn Network.joins(self, passage: Int, from: Int, to: Int) -> Bool {
  0 <= from < @spaces.size
    and 0 <= to < @spaces.size
    and @passages.get(passage) is some(ends)
    and ((ends.a == from and ends.b == to) or (ends.b == from and ends.a == to))
}

internal spec fn Network.exact_pressure(self, passage: Int, to: Int) -> Int {
  (@passages.get(passage)?.resistance else 0) + @gravity * (@spaces.get(to)?.height else 0)
}

internal spec fn Network.exact_withdrawal_pressure(self, space: Int) -> Int {
  (@spaces.get(space)?.release_pressure else 0) + @gravity * (@spaces.get(space)?.height else 0)
}

const least_int = Int.min_value()
internal const greatest_int = Int.max_value()

spec fn fits_int(n: Int) -> Bool { least_int <= n <= greatest_int }

// The links list every passage from both of its ends, and list nothing else.
internal spec fn Network.has_links(self, links: Links) -> Bool {
  links.graph.node_count == @spaces.size
    and links.has_only_edges(@passages.map(passage => (passage.a, passage.b)), true)
    and every index, passage in @passages {
      links.has_numbered_edge(passage.a, passage.b, index)
        and links.has_numbered_edge(passage.b, passage.a, index)
    }
}

internal spec fn Network.has_exits(self, from: Int, exits: Exits) -> Bool {
  Exits { passages, neighbors } = exits
  passages.size == neighbors.size
    and (every index in 0..neighbors.size { @joins(passages[index], from, neighbors[index]) })
    and every passage: Int, to: Int {
      if @joins(passage, from, to) {
        any index in 0..neighbors.size { passages[index] == passage and neighbors[index] == to }
      }
    }
}
