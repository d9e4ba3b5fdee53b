// Why the air that's marked as open has a way out.
//
// proofs/trapping.stet is its mirror image. There the water advances, so air is vented *until* some
// time. Here it retreats, so air is vented *from* some time.

part of retreat

// A route leads from an outlet to the space, and all of it is dry by `time`.
spec fn is_vented_from(network: Network, dry_from: [Int], space: Int, time: Int) -> Bool {
  opaque
  dry_from.size == network.spaces.size
    and has_route(network, network.outlets, space, stop => (dry_from.get(stop) else 0) <= time)
}

// A step is under way, and it has opened each space that's pending.
spec fn Retreat.is_spreading(
  self,
  network: Network,
  start: [Fate],
  time: Int,
  pending: [Size],
) -> Bool {
  @has_sound_air(network, start, time)
    and @has_sound_queue(network, start, time)
    and every waiting in pending { @open_from.get(waiting) == time }
}

proof fn open_air_is_vented(network: Network, start: [Fate], dry_from: [Int]) {
  require start.size == network.spaces.size, dry_from.size == start.size
  require rules.is_settled(network, start)
  require every space, fate in start { fate is :filled(_) or dry_from[space] == 0 }
  claim every space, fate in start {
    fate is not :open or is_vented_from(network, dry_from, space, 0)
  }
}

// The space that empties has a way out, and no other space loses one.
proof fn emptying_vents(
  network: Network,
  dry_from: [Int],
  open_from: [Int],
  space: Int,
  time: Int,
) {
  require dry_from.size == network.spaces.size, open_from.size == dry_from.size
  require 0 <= space < dry_from.size, time < end_of_time, dry_from[space] == end_of_time
  require is_exposed(network, open_from, space, time)
  require every other, since in open_from {
    since == end_of_time or is_vented_from(network, dry_from, other, since)
  }

  spec after = dry_from.with_item_at(space, time)
  claim is_vented_from(network, after, space, time)
  claim every other, since in open_from {
    since == end_of_time or is_vented_from(network, after, other, since)
  }

  if network.outlets.has(space) { outlet_is_vented_from(network, after, space, time) }

  prove every passage: Int, from: Int {
    if network.joins(passage, from, space) and open_from[from] <= time {
      is_vented_from(network, after, space, time)
    }
  } by {
    vented_from_spreads(network, after, passage, from, open_from[from], space, time)
  }
}

proof fn outlet_is_vented_from(network: Network, dry_from: [Int], outlet: Int, time: Int) {
  require dry_from.size == network.spaces.size, network.outlets.has(outlet)
  require dry_from.get(outlet) == time
  claim is_vented_from(network, dry_from, outlet, time)

  route_begins(network, network.outlets, outlet, stop => (dry_from.get(stop) else 0) <= time)
}

proof fn vented_from_spreads(
  network: Network,
  dry_from: [Int],
  passage: Int,
  from: Int,
  from_time: Int,
  to: Int,
  time: Int,
) {
  require dry_from.size == network.spaces.size, is_vented_from(network, dry_from, from, from_time)
  require network.joins(passage, from, to), from_time <= time, dry_from[to] <= time
  claim is_vented_from(network, dry_from, to, time)

  route_extends(network, network.outlets, from, to, stop => (dry_from.get(stop) else 0) <= time)
}

internal proof fn open_from_is_way_out(
  network: Network,
  start: [Fate],
  retreat: Retreat,
  now: Int,
  fates: [WithdrawalFate],
  time: Int,
) {
  require retreat.is_sound(network, start, now), rules.is_settled(network, start)
  require 0 <= time <= now < end_of_time, fates.size == start.size
  require every space, dry in retreat.dry_from {
    withdrawal_rules.is_in(:filled, fates, space, time) == (time < dry)
  }

  claim every space in 0..fates.size {
    withdrawal_rules.has_way_out(network, fates, space, time) == (retreat.open_from[space] <= time)
  }

  prove every space in 0..fates.size {
    if withdrawal_rules.has_way_out(network, fates, space, time) {
      retreat.open_from[space] <= time
    }
  } by {
    route_carries(
      network,
      network.outlets,
      space,
      stop => not withdrawal_rules.is_in(:filled, fates, stop, time),
      stop => (retreat.open_from.get(stop) else 0) <= time,
    )
  }
}
