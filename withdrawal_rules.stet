// The rules of a withdrawal, in terms of what a caller can see. `pressure_test` claims each of
// them. They're only for proofs, and are never compiled. `start` has the fates at the end of the
// filling.

import ./emptying { WithdrawalFate, WithdrawalStep }
import ./network { Network, Space }
import ./pockets { Pocket }
import ./routes { has_route }
import ./tally { WithdrawalVolumes }
import ./trapping { Fate, State }

// At time 0, each space is as the filling left it.
internal spec fn starts_from(start: [Fate], fates: [WithdrawalFate]) -> Bool {
  fates.size == start.size and every space, fate in start {
    match fate {
      :filled(_) => is_in(:filled, fates, space, 0)
      :trapped(_) => is_in(:trapped, fates, space, 0)
      :open => is_in(:open, fates, space, 0)
    }
  }
}

// Each step empties one space that can empty, and nothing else is ever emptied.
internal spec fn empties_by_steps(
  network: Network,
  steps: [WithdrawalStep],
  fates: [WithdrawalFate],
) -> Bool {
  fates.size == network.spaces.size
    and end_by(steps.size, fates)
    and (every space, fate in fates {
      if fate is :emptied(time) { steps[time - 1].space == space }
    })
    and every time, step in steps {
      can_empty(network, fates, step.space, time)
        and step.pressure == network.exact_withdrawal_pressure(step.space)
        and fates[step.space] is :emptied(since)
        and since == time + 1
    }
}

// Nothing changes after `last_time`, and only a step empties or frees a space.
internal spec fn end_by(last_time: Int, fates: [WithdrawalFate]) -> Bool {
  every fate in fates {
    match fate {
      :emptied(time) | :freed(time) => 1 <= time <= last_time
      :stranded(time) => time <= last_time
      else => true
    }
  }
}

// No space that can empty has a higher pressure than the one that does, or the same and was filled
// later.
internal spec fn always_takes_highest(
  network: Network,
  start: [Fate],
  steps: [WithdrawalStep],
  fates: [WithdrawalFate],
) -> Bool {
  every time, step in steps {
    every other in 0..fates.size {
      if can_empty(network, fates, other, time) {
        is_first_of_two(network, start, step.space, other)
      }
    }
  }
}

internal spec fn is_first_of_two(network: Network, start: [Fate], space: Int, other: Int) -> Bool {
  pressure = network.exact_withdrawal_pressure(space)
  other_pressure = network.exact_withdrawal_pressure(other)
  start.get(space) is some(:filled(time))
    and start.get(other) is some(:filled(other_time))
    and (pressure > other_pressure or (pressure == other_pressure and time >= other_time))
}

internal spec fn has_nothing_to_empty(
  network: Network,
  fates: [WithdrawalFate],
  time: Int,
) -> Bool {
  every space in 0..fates.size { not can_empty(network, fates, space, time) }
}

internal spec fn can_empty(
  network: Network,
  fates: [WithdrawalFate],
  space: Int,
  time: Int,
) -> Bool {
  is_in(:filled, fates, space, time)
    and not network.inlets.has(space)
    and has_way_back(network, fates, space, time)
    and can_let_air_in(network, fates, space, time)
}

internal spec fn can_let_air_in(
  network: Network,
  fates: [WithdrawalFate],
  space: Int,
  time: Int,
) -> Bool {
  network.outlets.has(space) or any passage: Int, from: Int {
    network.joins(passage, from, space) and is_in(:open, fates, from, time)
  }
}

// At every time, the stranded spaces are exactly those whose water has no way back to an inlet.
internal spec fn strands_just_cut_off_water(
  network: Network,
  steps: [WithdrawalStep],
  fates: [WithdrawalFate],
) -> Bool {
  every time in 0..=steps.size {
    every space in 0..fates.size {
      is_stranded(fates, space, time)
        == (is_in(:filled, fates, space, time) and not has_way_back(network, fates, space, time))
    }
  }
}

// Once water has no way back, no step ever empties it.
internal spec fn spares_cut_off_water(
  network: Network,
  steps: [WithdrawalStep],
  fates: [WithdrawalFate],
) -> Bool {
  every later, step in steps {
    every time in 0..=later { has_way_back(network, fates, step.space, time) }
  }
}

// At every time, the open spaces are exactly those whose air has a way out.
internal spec fn opens_just_vented_air(
  network: Network,
  steps: [WithdrawalStep],
  fates: [WithdrawalFate],
) -> Bool {
  every time in 0..=steps.size {
    every space in 0..fates.size {
      is_in(:open, fates, space, time) == has_way_out(network, fates, space, time)
    }
  }
}

// Some route from the space to an inlet is all water.
internal spec fn has_way_back(
  network: Network,
  fates: [WithdrawalFate],
  space: Int,
  time: Int,
) -> Bool {
  opaque
  has_route(network, network.inlets, space, stop => is_in(:filled, fates, stop, time))
}

// Some route from the space to an outlet has no water in it.
internal spec fn has_way_out(
  network: Network,
  fates: [WithdrawalFate],
  space: Int,
  time: Int,
) -> Bool {
  opaque
  has_route(network, network.outlets, space, stop => not is_in(:filled, fates, stop, time))
}

internal spec fn is_in(state: State, fates: [WithdrawalFate], space: Int, time: Int) -> Bool {
  fate = fates.get(space) else return false
  match fate {
    :emptied(since) | :freed(since) if since <= time => state == :open
    :stays_filled | :emptied(_) | :stranded(_) => state == :filled
    :stays_trapped | :freed(_) => state == :trapped
    :stays_open => state == :open
  }
}

internal spec fn is_stranded(fates: [WithdrawalFate], space: Int, time: Int) -> Bool {
  fates.get(space) is some(:stranded(since)) and since <= time
}

// At every time, each volume is the sum of the spaces in that state, and the three make the total.
internal spec fn accounts_for_volume(
  network: Network,
  fates: [WithdrawalFate],
  volumes: [WithdrawalVolumes],
) -> Bool {
  every time, now in volumes {
    now.filled == volume_in(:filled, network.spaces, fates, time)
      and now.trapped == volume_in(:trapped, network.spaces, fates, time)
      and now.open == volume_in(:open, network.spaces, fates, time)
      and now.stranded == volume_stranded(network.spaces, fates, time)
      and now.filled + now.trapped + now.open == network.total_volume()
  }
}

internal spec fn volume_in(
  state: State,
  spaces: [Space],
  fates: [WithdrawalFate],
  time: Int,
) -> Int {
  range_list(0, spaces.size)
    .sum(space => if is_in(state, fates, space, time) { spaces[space].volume } else { 0 })
}

internal spec fn volume_stranded(spaces: [Space], fates: [WithdrawalFate], time: Int) -> Int {
  range_list(0, spaces.size)
    .sum(space => if is_stranded(fates, space, time) { spaces[space].volume } else { 0 })
}

// Each stranded space is in just one body, and each body is the whole of some connected water that
// was stranded at its time.
internal spec fn are_stranded_bodies(
  network: Network,
  fates: [WithdrawalFate],
  bodies: [Pocket],
) -> Bool {
  (every space, fate in fates {
    fate is not :stranded(_) or bodies.count(body => body.spaces.has(space)) == 1
  })
    and (every body in bodies {
      body.adds_up(network.spaces)
        and is_all_stranded(fates, body)
        and is_connected(network, fates, body)
        and is_whole(network, fates, body)
    })
    and pockets.are_in_order(bodies)
}

spec fn is_all_stranded(fates: [WithdrawalFate], body: Pocket) -> Bool {
  every member in body.spaces { fates.get(member) == WithdrawalFate.stranded(body.time) }
}

// A route leads from a body's first space to each of its others, through water that was stranded
// along with it.
spec fn is_connected(network: Network, fates: [WithdrawalFate], body: Pocket) -> Bool {
  every member in body.spaces {
    has_route(
      network,
      [body.spaces[0]],
      member,
      stop => fates.get(stop) == WithdrawalFate.stranded(body.time),
    )
  }
}

// From the moment that a body is stranded, no passage out of it leads to water.
spec fn is_whole(network: Network, fates: [WithdrawalFate], body: Pocket) -> Bool {
  every member in body.spaces {
    every passage: Int, next: Int {
      if network.joins(passage, member, next) {
        body.spaces.has(next) or not is_in(:filled, fates, next, body.time)
      }
    }
  }
}

// Each pocket's time is when all of its spaces are freed. With none, they all stay trapped.
internal spec fn are_freeing_times(
  sealed: [Pocket],
  fates: [WithdrawalFate],
  freed_at: [Size?],
) -> Bool {
  freed_at.size == sealed.size and every index, pocket in sealed {
    every member in pocket.spaces {
      if freed_at[index] is some(time) {
        fates.get(member) == WithdrawalFate.freed(time)
      } else {
        fates.get(member) == WithdrawalFate.stays_trapped
      }
    }
  }
}
