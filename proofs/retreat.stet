// Why the air that's marked as open has a way out.

part of retreat

// A route leads from an outlet to the space, and all of it is dry by `time`.
spec fn is_vented(network: Network, dry_from: [Int], space: Int, time: Int) -> Bool {
  opaque
  dry_from.size == network.spaces.size and any route: Route {
    network.is_route(route, space) and every stop in route.stops { dry_from[stop] <= time }
  }
}

// A step is under way, and it has opened each space that's pending.
spec fn Retreat.is_spreading(
  self,
  network: Network,
  start: [Fate],
  time: Int,
  pending: [Size],
) -> Bool {
  @has_sound_air(network, start, time)
    and @has_sound_queue(network, start, time)
    and every waiting in pending { @open_from.get(waiting) == time }
}

proof fn open_air_is_vented(network: Network, start: [Fate], dry_from: [Int]) {
  require start.size == network.spaces.size, dry_from.size == start.size
  require rules.is_settled(network, start)
  require every space, fate in start { fate is :filled(_) or dry_from[space] == 0 }
  claim every space, fate in start { fate is not :open or is_vented(network, dry_from, space, 0) }
}

// The space that empties has a way out, and no other space loses one.
proof fn emptying_vents(
  network: Network,
  dry_from: [Int],
  open_from: [Int],
  space: Int,
  time: Int,
) {
  require dry_from.size == network.spaces.size, open_from.size == dry_from.size
  require 0 <= space < dry_from.size, time < end_of_time, dry_from[space] == end_of_time
  require is_exposed(network, open_from, space, time)
  require every other, since in open_from {
    since == end_of_time or is_vented(network, dry_from, other, since)
  }

  spec after = dry_from.with_item_at(space, time)
  claim is_vented(network, after, space, time)
  claim every other, since in open_from {
    since == end_of_time or is_vented(network, after, other, since)
  }

  prove every other, since in open_from {
    since == end_of_time or is_vented(network, after, other, since)
  }

  if network.outlets.has(space) {
    route_vents(network, after, Route { stops: [space] }, space, time)
  }

  prove every passage: Int, from: Int {
    if network.joins(passage, from, space) and open_from[from] <= time {
      is_vented(network, after, space, time)
    }
  } by {
    venting_spreads(network, after, passage, from, open_from[from], space, time)
  }
}

proof fn venting_spreads(
  network: Network,
  dry_from: [Int],
  passage: Int,
  from: Int,
  from_time: Int,
  to: Int,
  time: Int,
) {
  require dry_from.size == network.spaces.size, is_vented(network, dry_from, from, from_time)
  require network.joins(passage, from, to), from_time <= time, dry_from[to] <= time
  claim is_vented(network, dry_from, to, time)

  prove every route: Route {
    if network.is_route(route, from)
        and (every stop in route.stops { dry_from[stop] <= from_time }) {
      is_vented(network, dry_from, to, time)
    }
  } by {
    route_vents(network, dry_from, Route { stops: route.stops + [to] }, to, time)
  }
}

proof fn route_vents(network: Network, dry_from: [Int], route: Route, space: Int, time: Int) {
  require dry_from.size == network.spaces.size, network.is_route(route, space)
  require every stop in route.stops { dry_from[stop] <= time }
  claim is_vented(network, dry_from, space, time)
}

internal proof fn open_is_way_out(
  network: Network,
  start: [Fate],
  retreat: Retreat,
  now: Int,
  fates: [WithdrawalFate],
  time: Int,
) {
  require retreat.is_sound(network, start, now), rules.is_settled(network, start)
  require 0 <= time <= now < end_of_time, fates.size == start.size
  require every space, dry in retreat.dry_from {
    withdrawal_rules.is_in(:filled, fates, space, time) == (time < dry)
  }

  claim every space in 0..fates.size {
    withdrawal_rules.has_way_out(network, fates, space, time) == (retreat.open_from[space] <= time)
  }

  prove every space in 0..fates.size {
    if withdrawal_rules.has_way_out(network, fates, space, time) {
      retreat.open_from[space] <= time
    }
  } by {
    prove every route: Route {
      if network.is_route(route, space)
          and (every stop in route.stops {
            not withdrawal_rules.is_in(:filled, fates, stop, time)
          }) {
        retreat.open_from[space] <= time
      }
    } by {
      dry_route_is_open(network, start, retreat, now, time, route, space, route.stops.size - 1)
    }
  }
}

// Openness spreads from the outlet along a route that has no water in it.
proof fn dry_route_is_open(
  network: Network,
  start: [Fate],
  retreat: Retreat,
  now: Int,
  time: Int,
  route: Route,
  space: Int,
  index: Int,
) {
  require retreat.is_sound(network, start, now),
    rules.is_settled(network, start),
    0 <= time <= now < end_of_time
  require network.is_route(route, space), 0 <= index < route.stops.size
  require every stop in route.stops { retreat.dry_from[stop] <= time }
  claim retreat.open_from[route.stops[index]] <= time

  if index > 0 {
    dry_route_is_open(network, start, retreat, now, time, route, space, index - 1)
  }
}
