// The rules of SPEC.md, in terms of what a caller can see: the network and the invasion's fields.
// `invade` and `pressure_test` claim them, and `stops_at_limit` is for a test alone. They're only
// for proofs, and are never compiled.

part proofs/rules

import ./front { Step }
import ./network { Network, Space }
import ./routes { has_route, route_begins, route_extends }
import ./trapping { Fate, State }
import ./volumes { Volumes }

// The inlets are filled at time 0. Each step then fills one space through an eligible passage, and
// nothing else is ever filled.
internal spec fn fills_by_steps(network: Network, steps: [Step], fates: [Fate]) -> Bool {
  fates.size == network.spaces.size
    and (every space, fate in fates { (fate is :filled(0)) == network.inlets.has(space) })
    and (every space, fate in fates {
      match fate {
        :filled(time) => time == 0 or (time <= steps.size and steps[time - 1].to == space)
        :trapped(time) => time <= steps.size
        :open => true
      }
    })
    and every time, step in steps {
      is_eligible(network, fates, time, step.passage, step.from, step.to)
        and step.pressure == network.exact_pressure(step.passage, step.to)
        and fates[step.to] is :filled(since)
        and since == time + 1
    }
}

// No eligible passage is easier than the one that's taken, or as easy and listed before it.
internal spec fn always_takes_easiest(network: Network, steps: [Step], fates: [Fate]) -> Bool {
  every time, step in steps { is_easiest(network, fates, time, step) }
}

internal spec fn is_easiest(network: Network, fates: [Fate], time: Int, step: Step) -> Bool {
  every passage: Int, from: Int, to: Int {
    if is_eligible(network, fates, time, passage, from, to) {
      pressure = network.exact_pressure(passage, to)
      step.pressure < pressure or (step.pressure == pressure and step.passage <= passage)
    }
  }
}

internal spec fn has_nothing_eligible(network: Network, fates: [Fate], time: Int) -> Bool {
  every passage: Int, from: Int, to: Int {
    not is_eligible(network, fates, time, passage, from, to)
  }
}

// No step needs more than the limit, and every passage that's still eligible at the end does.
internal spec fn stops_at_limit(
  network: Network,
  steps: [Step],
  fates: [Fate],
  limit: Int?,
) -> Bool {
  highest = limit else return has_nothing_eligible(network, fates, steps.size)
  (every step in steps { step.pressure <= highest }) and every passage: Int, from: Int, to: Int {
    if is_eligible(network, fates, steps.size, passage, from, to) {
      network.exact_pressure(passage, to) > highest
    }
  }
}

// A passage is eligible if it leads from water to open air.
internal spec fn is_eligible(
  network: Network,
  fates: [Fate],
  time: Int,
  passage: Int,
  from: Int,
  to: Int,
) -> Bool {
  network.joins(passage, from, to)
    and is_in(:filled, fates, from, time)
    and is_in(:open, fates, to, time)
}

// At every time, the open spaces are exactly those whose air has a way out.
internal spec fn traps_just_cut_off_air(network: Network, steps: [Step], fates: [Fate]) -> Bool {
  every time in 0..=steps.size {
    every space in 0..fates.size {
      is_in(:open, fates, space, time) == has_way_out(network, fates, space, time)
    }
  }
}

// Once a space has no way out, no step ever fills it.
internal spec fn spares_cut_off_air(network: Network, steps: [Step], fates: [Fate]) -> Bool {
  every later, step in steps {
    every time in 0..=later { has_way_out(network, fates, step.to, time) }
  }
}

// When a space is trapped, each of its neighbors is trapped along with it, or else holds water.
internal spec fn seals_neighbors_together(network: Network, fates: [Fate]) -> Bool {
  every passage: Int, from: Int, to: Int {
    if network.joins(passage, from, to) and fates.get(from) is some(:trapped(time)) {
      fates.get(to) == fates.get(from) or is_in(:filled, fates, to, time)
    }
  }
}

internal spec fn fills_no_space_twice(network: Network, steps: [Step]) -> Bool {
  every later, step in steps {
    not network.inlets.has(step.to) and every earlier in 0..later { steps[earlier].to != step.to }
  }
}

// Some route from the space to an outlet has no water in it.
internal spec fn has_way_out(network: Network, fates: [Fate], space: Int, time: Int) -> Bool {
  opaque
  has_route(network, network.outlets, space, stop => not is_in(:filled, fates, stop, time))
}

internal spec fn is_in(state: State, fates: [Fate], space: Int, time: Int) -> Bool {
  fate = fates.get(space) else return false
  match fate {
    :filled(since) if since <= time => state == :filled
    :trapped(since) if since <= time => state == :trapped
    else => state == :open
  }
}

// At every time, each volume is the sum of the spaces in that state, and the three make the total.
internal spec fn accounts_for_volume(network: Network, fates: [Fate], volumes: [Volumes]) -> Bool {
  every time, now in volumes {
    now.filled == volume_in(:filled, network.spaces, fates, time)
      and now.trapped == volume_in(:trapped, network.spaces, fates, time)
      and now.open == volume_in(:open, network.spaces, fates, time)
      and now.filled + now.trapped + now.open == network.total_volume()
  }
}

internal spec fn volume_in(state: State, spaces: [Space], fates: [Fate], time: Int) -> Int {
  range_list(0, spaces.size)
    .sum(space => if is_in(state, fates, space, time) { spaces[space].volume } else { 0 })
}
