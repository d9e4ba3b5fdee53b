// Why the air that's marked as open has a way out.

part of retreat

// A route leads from an outlet to the space, and all of it is dry by `time`.
spec fn is_vented(network: Network, dry_from: [Int], space: Int, time: Int) -> Bool {
  opaque
  dry_from.size == network.spaces.size and any route: Route {
    network.is_route(route, space) and every stop in route.stops { dry_from[stop] <= time }
  }
}

// A step is under way, and it has opened each space that's pending.
spec fn Retreat.is_spreading(
  self,
  network: Network,
  start: [Fate],
  time: Int,
  pending: [Size],
) -> Bool {
  @has_sound_air(network, start, time)
    and @has_sound_queue(network, start, time)
    and every waiting in pending { @open_from.get(waiting) == time }
}

proof fn open_air_is_vented(network: Network, start: [Fate], dry_from: [Int]) {
  require start.size == network.spaces.size, dry_from.size == start.size
  require rules.is_settled(network, start)
  require every space, fate in start { fate is :filled(_) or dry_from[space] == 0 }
  claim every space, fate in start { fate is not :open or is_vented(network, dry_from, space, 0) }
}

// The space that empties has a way out, and no other space loses one.
proof fn emptying_vents(
  network: Network,
  dry_from: [Int],
  open_from: [Int],
  space: Int,
  time: Int,
) {
  require dry_from.size == network.spaces.size, open_from.size == dry_from.size
  require 0 <= space < dry_from.size, time < end_of_time, dry_from[space] == end_of_time
  require is_exposed(network, open_from, space, time)
  require every other, since in open_from {
    since == end_of_time or is_vented(network, dry_from, other, since)
  }

  spec after = dry_from.with_item_at(space, time)
  claim is_vented(network, after, space, time)
  claim every other, since in open_from {
    since == end_of_time or is_vented(network, after, other, since)
  }

  prove every other, since in open_from {
    since == end_of_time or is_vented(network, after, other, since)
  }

  if network.outlets.has(space) {
    route_vents(network, after, Route { stops: [space] }, space, time)
  }

  prove every passage: Int, from: Int {
    if network.joins(passage, from, space) and open_from[from] <= time {
      is_vented(network, after, space, time)
    }
  } by {
    venting_spreads(network, after, passage, from, open_from[from], space, time)
  }
}

proof fn venting_spreads(
  network: Network,
  dry_from: [Int],
  passage: Int,
  from: Int,
  from_time: Int,
  to: Int,
  time: Int,
) {
  require dry_from.size == network.spaces.size, is_vented(network, dry_from, from, from_time)
  require network.joins(passage, from, to), from_time <= time, dry_from[to] <= time
  claim is_vented(network, dry_from, to, time)

  prove every route: Route {
    if network.is_route(route, from)
        and (every stop in route.stops { dry_from[stop] <= from_time }) {
      is_vented(network, dry_from, to, time)
    }
  } by {
    route_vents(network, dry_from, Route { stops: route.stops + [to] }, to, time)
  }
}

proof fn route_vents(network: Network, dry_from: [Int], route: Route, space: Int, time: Int) {
  require dry_from.size == network.spaces.size, network.is_route(route, space)
  require every stop in route.stops { dry_from[stop] <= time }
  claim is_vented(network, dry_from, space, time)
}
