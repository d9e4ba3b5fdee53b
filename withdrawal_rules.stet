// The rules of a withdrawal, in terms of what a caller can see. `pressure_test` claims each of
// them. They're only for proofs, and are never compiled. `start` has the fates at the end of the
// filling.

import ./emptying { WithdrawalFate, WithdrawalStep }
import ./network { Network, Route, Space }
import ./trapping { Fate, State }

// At time 0, each space is as the filling left it.
internal spec fn starts_from(start: [Fate], fates: [WithdrawalFate]) -> Bool {
  fates.size == start.size and every space, fate in start {
    match fate {
      :filled(_) => is_in(:filled, fates, space, 0)
      :trapped(_) => is_in(:trapped, fates, space, 0)
      :open => is_in(:open, fates, space, 0)
    }
  }
}

// Each step empties one space that can empty, and nothing else is ever emptied.
internal spec fn empties_by_steps(
  network: Network,
  steps: [WithdrawalStep],
  fates: [WithdrawalFate],
) -> Bool {
  fates.size == network.spaces.size
    and end_by(steps.size, fates)
    and (every space, fate in fates {
      if fate is :emptied(time) { steps[time - 1].space == space }
    })
    and every time, step in steps {
      can_empty(network, fates, step.space, time)
        and step.pressure == network.exact_withdrawal_pressure(step.space)
        and fates[step.space] is :emptied(since)
        and since == time + 1
    }
}

// Nothing changes after `last_time`, and only a step empties or frees a space.
internal spec fn end_by(last_time: Int, fates: [WithdrawalFate]) -> Bool {
  every fate in fates {
    match fate {
      :emptied(time) | :freed(time) => 1 <= time <= last_time
      :stranded(time) => time <= last_time
      else => true
    }
  }
}

// No space that can empty has a higher pressure than the one that does, or the same and was filled
// later.
internal spec fn always_takes_highest(
  network: Network,
  start: [Fate],
  steps: [WithdrawalStep],
  fates: [WithdrawalFate],
) -> Bool {
  every time, step in steps {
    every other in 0..fates.size {
      if can_empty(network, fates, other, time) {
        is_first_of_two(network, start, step.space, other)
      }
    }
  }
}

internal spec fn is_first_of_two(network: Network, start: [Fate], space: Int, other: Int) -> Bool {
  start.get(space) is some(:filled(time))
    and start.get(other) is some(:filled(other_time))
    and (network.exact_withdrawal_pressure(other), other_time)
      <= (network.exact_withdrawal_pressure(space), time)
}

internal spec fn has_nothing_to_empty(
  network: Network,
  fates: [WithdrawalFate],
  time: Int,
) -> Bool {
  every space in 0..fates.size { not can_empty(network, fates, space, time) }
}

internal spec fn can_empty(
  network: Network,
  fates: [WithdrawalFate],
  space: Int,
  time: Int,
) -> Bool {
  is_in(:filled, fates, space, time)
    and not network.inlets.has(space)
    and has_way_back(network, fates, space, time)
    and can_let_air_in(network, fates, space, time)
}

internal spec fn can_let_air_in(
  network: Network,
  fates: [WithdrawalFate],
  space: Int,
  time: Int,
) -> Bool {
  network.outlets.has(space) or any passage: Int, from: Int {
    network.joins(passage, from, space) and is_in(:open, fates, from, time)
  }
}

// At every time, the stranded spaces are exactly those whose water has no way back to an inlet.
internal spec fn strands_just_cut_off_water(
  network: Network,
  steps: [WithdrawalStep],
  fates: [WithdrawalFate],
) -> Bool {
  every time in 0..=steps.size {
    every space in 0..fates.size {
      is_stranded(fates, space, time)
        == (is_in(:filled, fates, space, time) and not has_way_back(network, fates, space, time))
    }
  }
}

// Once water has no way back, no step ever empties it.
internal spec fn spares_cut_off_water(
  network: Network,
  steps: [WithdrawalStep],
  fates: [WithdrawalFate],
) -> Bool {
  every later, step in steps {
    every time in 0..=later { has_way_back(network, fates, step.space, time) }
  }
}

// At every time, the open spaces are exactly those whose air has a way out.
internal spec fn opens_just_vented_air(
  network: Network,
  steps: [WithdrawalStep],
  fates: [WithdrawalFate],
) -> Bool {
  every time in 0..=steps.size {
    every space in 0..fates.size {
      is_in(:open, fates, space, time) == has_way_out(network, fates, space, time)
    }
  }
}

// Some route from the space to an inlet is all water.
internal spec fn has_way_back(
  network: Network,
  fates: [WithdrawalFate],
  space: Int,
  time: Int,
) -> Bool {
  opaque
  any route: Route {
    network.is_route_from_inlet(route, space)
      and every stop in route.stops { is_in(:filled, fates, stop, time) }
  }
}

// Some route from the space to an outlet has no water in it.
internal spec fn has_way_out(
  network: Network,
  fates: [WithdrawalFate],
  space: Int,
  time: Int,
) -> Bool {
  opaque
  any route: Route {
    network.is_route(route, space)
      and every stop in route.stops { not is_in(:filled, fates, stop, time) }
  }
}

internal spec fn is_in(state: State, fates: [WithdrawalFate], space: Int, time: Int) -> Bool {
  fate = fates.get(space) else return false
  match fate {
    :emptied(since) | :freed(since) if since <= time => state == :open
    :stays_filled | :emptied(_) | :stranded(_) => state == :filled
    :stays_trapped | :freed(_) => state == :trapped
    :stays_open => state == :open
  }
}

internal spec fn is_stranded(fates: [WithdrawalFate], space: Int, time: Int) -> Bool {
  fates.get(space) is some(:stranded(since)) and since <= time
}
