// Why one rule follows from the others, and what they tell a withdrawal about its start.

part of rules

// If two neighbors were dry and only one was open, the other would have a way out through it.
internal proof fn neighbors_are_sealed_together(network: Network, steps: [Step], fates: [Fate]) {
  require fills_by_steps(network, steps, fates), traps_just_cut_off_air(network, steps, fates)
  claim seals_neighbors_together(network, fates)

  prove every passage: Int, from: Int, to: Int {
    if network.joins(passage, from, to) and fates.get(from) is some(:trapped(time)) {
      fates.get(to) == fates.get(from) or is_in(:filled, fates, to, time)
    }
  } by {
    // Neither neighbor can still be open when the other is trapped.
    if fates[from] is :trapped(time) { way_out_spreads(network, fates, passage, to, from, time) }
    if fates[to] is :trapped(time) { way_out_spreads(network, fates, passage, from, to, time) }
  }
}

proof fn way_out_spreads(
  network: Network,
  fates: [Fate],
  passage: Int,
  from: Int,
  to: Int,
  time: Int,
) {
  require network.joins(passage, from, to)
  claim if has_way_out(network, fates, from, time) and not is_in(:filled, fates, to, time) {
    has_way_out(network, fates, to, time)
  }

  if has_way_out(network, fates, from, time) and not is_in(:filled, fates, to, time) {
    route_extends(network, network.outlets, from, to, stop => not is_in(:filled, fates, stop, time))
  }
}

// A way out only depends on where the water is.
internal proof fn way_out_carries_over(network: Network, one: [Fate], other: [Fate], time: Int) {
  require every space: Int {
    is_in(:filled, one, space, time) == is_in(:filled, other, space, time)
  }

  claim every space in 0..one.size {
    has_way_out(network, one, space, time) == has_way_out(network, other, space, time)
  }
}

// What a withdrawal needs to know of the fates at the end of the filling.
internal spec fn is_settled(network: Network, fates: [Fate]) -> Bool {
  fates.size == network.spaces.size
    and (every space, fate in fates { (fate is :filled(0)) == network.inlets.has(space) })
    and (every outlet in network.outlets { fates.get(outlet) is not some(:trapped(_)) })
    and (every space, fate in fates { fate is not :open or has_dry_route(network, fates, space) })
    and every passage: Int, from: Int, to: Int {
      if network.joins(passage, from, to) and fates[from] is :open { fates[to] is not :trapped(_) }
    }
}

// Some route from the space to an outlet is never filled.
internal spec fn has_dry_route(network: Network, fates: [Fate], space: Int) -> Bool {
  opaque
  has_route(network, network.outlets, space, stop => fates.get(stop) is not some(:filled(_)))
}

internal proof fn filling_settles(network: Network, steps: [Step], fates: [Fate]) {
  require network.is_valid(), seals_neighbors_together(network, fates)
  require fills_by_steps(network, steps, fates), traps_just_cut_off_air(network, steps, fates)
  claim is_settled(network, fates)

  prove every outlet in network.outlets { fates.get(outlet) is not some(:trapped(_)) } by {
    if fates[outlet] is :trapped(time) {
      route_begins(network, network.outlets, outlet, stop => not is_in(:filled, fates, stop, time))
    }
  }
}
