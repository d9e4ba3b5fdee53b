// Why playing the sweep backward finds just the air that's cut off, and why the steps that are kept
// follow the rules.
//
// The water advances here, so air is vented *until* some time. In proofs/retreat.stet it retreats,
// and air is vented *from* some time.

part of trapping

// A route leads from an outlet to the space, and none of it gets wet before `time`.
spec fn is_vented_until(network: Network, wet_at: [Int], space: Int, time: Int) -> Bool {
  opaque
  wet_at.size == network.spaces.size
    and has_route(network, network.outlets, space, stop => (wet_at.get(stop) else 0) >= time)
}

// `open_until` is right for every space that's open just before `time`, and is 0 for the others.
spec fn is_rewound_to(time: Int, network: Network, sweep: Sweep, open_until: [Int]) -> Bool {
  are_marks_sound(time, network, sweep, open_until) and every outlet in network.outlets {
    sweep.wet_at.get(outlet) is some(wet_at) and (wet_at < time or open_until[outlet] == wet_at)
  }
}

// Each marked space is open for as long as it says, and so are its neighbors, unless they get wet.
spec fn are_marks_sound(time: Int, network: Network, sweep: Sweep, open_until: [Int]) -> Bool {
  open_until.size == network.spaces.size
    and sweep.wet_at.size == open_until.size
    and (every space, until in open_until {
      until == 0
        or (time <= until <= sweep.wet_at[space]
          and is_vented_until(network, sweep.wet_at, space, until))
    })
    and (every until in open_until {
      until == 0 or until == end_of_time or is_kept(sweep, open_until, until - 1)
    })
    and every passage: Int, from: Int, to: Int {
      if network.joins(passage, from, to) and sweep.wet_at[to] >= time {
        open_until[to] >= min(open_until[from], sweep.wet_at[to])
      }
    }
}

// Whether a step of the sweep fills a space that was open until then.
spec fn is_kept(sweep: Sweep, open_until: [Int], index: Int) -> Bool {
  sweep.steps.get(index) is some(step) and open_until.get(step.to) == index + 1
}

spec fn only_adds_marks(
  time: Int,
  network: Network,
  wet_at: [Int],
  before: [Int],
  after: [Int],
) -> Bool {
  before.size == wet_at.size and after.size == wet_at.size and every space, until in after {
    until == before[space]
      or (before[space] == 0
        and until == time
        and wet_at[space] >= time
        and is_vented_until(network, wet_at, space, time))
  }
}

spec fn has_marked_neighbors(
  time: Int,
  network: Network,
  wet_at: [Int],
  open_until: [Int],
  space: Int,
) -> Bool {
  wet_at.size == network.spaces.size
    and open_until.size == wet_at.size
    and every passage: Int, next: Int {
      if network.joins(passage, space, next) { open_until[next] != 0 or wet_at[next] < time }
    }
}

proof fn outlet_is_vented_until(network: Network, wet_at: [Int], outlet: Int) {
  require wet_at.size == network.spaces.size, 0 <= outlet < wet_at.size, network.outlets.has(outlet)
  claim is_vented_until(network, wet_at, outlet, wet_at[outlet])

  time = wet_at[outlet]
  route_begins(network, network.outlets, outlet, stop => (wet_at.get(stop) else 0) >= time)
}

// Just before a step, its space is vented if it's an outlet or has a neighbor that's open later.
proof fn step_is_vented(
  network: Network,
  exits: Exits,
  sweep: Sweep,
  open_until: [Int],
  index: Int,
) {
  require is_record(network, sweep.steps, sweep.wet_at)
  require 0 <= index < sweep.steps.size, are_marks_sound(index + 2, network, sweep, open_until)

  spec space = sweep.steps[index].to
  spec neighbors = exits.neighbors

  require network.has_exits(space, exits)
  require network.outlets.has(space) or neighbors.any(next => open_until.get(next) != 0)

  claim is_vented_until(network, sweep.wet_at, space, index + 1)

  if neighbors.find_where(next => open_until.get(next) != 0) is some(at) {
    next = neighbors[at]
    vented_until_spreads(
      network,
      sweep.wet_at,
      exits.passages[at],
      next,
      open_until[next],
      space,
      index + 1,
    )
  } else {
    outlet_is_vented_until(network, sweep.wet_at, space)
  }
}

proof fn vented_until_spreads(
  network: Network,
  wet_at: [Int],
  passage: Int,
  from: Int,
  from_time: Int,
  to: Int,
  time: Int,
) {
  require wet_at.size == network.spaces.size, is_vented_until(network, wet_at, from, from_time)
  require network.joins(passage, from, to), time <= from_time, time <= wet_at[to]
  claim is_vented_until(network, wet_at, to, time)

  route_extends(network, network.outlets, from, to, stop => (wet_at.get(stop) else 0) >= time)
}

// `kept` has the position in the sweep of each of `steps`, and `real_time` counts them.
spec fn is_renumbering(
  sweep: Sweep,
  open_until: [Int],
  real_time: [Size],
  kept: [Int],
  steps: [Step],
) -> Bool {
  1 <= real_time.size <= sweep.steps.size + 1
    and real_time[0] == 0
    and real_time[real_time.size - 1] == steps.size
    and kept.size == steps.size
    and (every later in 0..real_time.size {
      every earlier in 0..=later { real_time[earlier] <= real_time[later] }
    })
    and (every index in 0..real_time.size - 1 {
      if is_kept(sweep, open_until, index) {
        real_time[index + 1] == real_time[index] + 1 and kept.get(real_time[index]) == index
      }
    })
    and every time, index in kept {
      0 <= index < real_time.size - 1
        and is_kept(sweep, open_until, index)
        and real_time[index] == time
        and steps[time] == sweep.steps[index]
    }
}

spec fn are_fates_of(sweep: Sweep, open_until: [Int], real_time: [Size], fates: [Fate]) -> Bool {
  fates.size == open_until.size
    and sweep.wet_at.size == open_until.size
    and every space, until in open_until {
      match fates[space] {
        :open => until == end_of_time
        :filled(since) => real_time.get(until) == since and until == sweep.wet_at[space]
        :trapped(since) => real_time.get(until) == since and until != sweep.wet_at[space]
      }
    }
}

// The fates show at `time` what the closing times show at `sweep_time`.
spec fn is_same_moment(
  sweep: Sweep,
  open_until: [Int],
  sweep_time: Int,
  fates: [Fate],
  time: Int,
) -> Bool {
  0 <= sweep_time <= sweep.steps.size
    and fates.size == open_until.size
    and sweep.wet_at.size == open_until.size
    and every space, until in open_until {
      rules.is_in(:open, fates, space, time) == (sweep_time < until)
        and rules.is_in(:filled, fates, space, time)
          == (until <= sweep_time and until == sweep.wet_at[space])
    }
}

proof fn renumbering_keeps_rules(
  network: Network,
  sweep: Sweep,
  open_until: [Int],
  real_time: [Size],
  kept: [Int],
  steps: [Step],
  fates: [Fate],
) {
  require is_record(network, sweep.steps, sweep.wet_at), is_finished(network, sweep.wet_at)
  require takes_easiest(network, sweep.steps, sweep.wet_at),
    is_rewound_to(1, network, sweep, open_until)
  require real_time.size == sweep.steps.size + 1,
    is_renumbering(sweep, open_until, real_time, kept, steps)
  require are_fates_of(sweep, open_until, real_time, fates)
  claim rules.fills_by_steps(network, steps, fates)
  claim rules.always_takes_easiest(network, steps, fates)
  claim rules.has_nothing_eligible(network, fates, steps.size)
  claim rules.traps_just_cut_off_air(network, steps, fates)

  // Each real time matches the time in the sweep just before the next step that's kept, or else the
  // sweep's end. The rest of the proof carries the sweep's facts across at those times.
  prove every time in 0..=steps.size {
    is_same_moment(sweep, open_until, kept.get(time) else sweep.steps.size, fates, time)
  }

  prove every time, step in steps {
    rules.is_eligible(network, fates, time, step.passage, step.from, step.to)
      and rules.is_easiest(network, fates, time, step)
  } by {
    kept_step_is_easiest(network, sweep, open_until, kept[time], fates, time)
  }

  prove every time in 0..=steps.size {
    every space in 0..fates.size {
      rules.is_in(:open, fates, space, time) == rules.has_way_out(network, fates, space, time)
    }
  } by {
    open_until_is_way_out(
      network,
      sweep,
      open_until,
      kept.get(time) else sweep.steps.size,
      fates,
      time,
    )
  }
}

// A step that's kept was the easiest into any dry space, so it's the easiest into an open one.
proof fn kept_step_is_easiest(
  network: Network,
  sweep: Sweep,
  open_until: [Int],
  index: Int,
  fates: [Fate],
  time: Int,
) {
  require is_record(network, sweep.steps, sweep.wet_at),
    takes_easiest(network, sweep.steps, sweep.wet_at)
  require are_marks_sound(1, network, sweep, open_until), is_kept(sweep, open_until, index)
  require is_same_moment(sweep, open_until, index, fates, time)

  spec step = sweep.steps[index]
  claim rules.is_eligible(network, fates, time, step.passage, step.from, step.to)
  claim rules.is_easiest(network, fates, time, step)
}

proof fn open_until_is_way_out(
  network: Network,
  sweep: Sweep,
  open_until: [Int],
  sweep_time: Int,
  fates: [Fate],
  time: Int,
) {
  require is_record(network, sweep.steps, sweep.wet_at),
    is_rewound_to(1, network, sweep, open_until)
  require is_same_moment(sweep, open_until, sweep_time, fates, time)
  claim every space in 0..fates.size {
    rules.is_in(:open, fates, space, time) == rules.has_way_out(network, fates, space, time)
  }

  prove every space in 0..fates.size {
    if rules.has_way_out(network, fates, space, time) { sweep_time < open_until[space] }
  } by {
    route_carries(
      network,
      network.outlets,
      space,
      stop => not rules.is_in(:filled, fates, stop, time),
      stop => sweep_time < (open_until.get(stop) else 0),
    )
  }
}
