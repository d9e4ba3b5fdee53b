// Finds when each space's air loses its way out, and drops the steps that this forbids.
//
// Going forward, any step might cut a region off, and finding out would take a search each time.
// So this plays the sweep backward. Then the water only retreats, regions only open up, and each
// space has to be visited once.

import ./front { Step, Sweep, end_of_time }
import ./network { Links, Network }

// An open space holds air that can still reach an outlet.
pub type State = filled | trapped | open

// How a space ends up, and from what time. A time is the number of steps that have been taken.
pub type Fate = filled(time: Size) | trapped(time: Size) | open

pub fn Fate.state_at(self, time: Int) -> State {
  match self {
    :filled(since) if since <= time => :filled
    :trapped(since) if since <= time => :trapped
    else => :open
  }
}

// The steps that are really taken, and the fate of each space.
internal data History { steps: List<Step>, fates: List<Fate> }

internal fn trap_air(network: Network, links: Links, sweep: Sweep) -> History {
  open_until = closing_times(network, links, sweep)

  // `real_time` turns a time in the sweep into one that counts only the steps that are kept.
  var steps = List<Step>(), real_time: List<Size> = [0]
  for index, step in sweep.steps {
    if open_until[step.to] == index + 1 { steps.push(step) }
    real_time.push(steps.size)
  }

  fates = List.filled_by(open_until.size, space => {
    fate_of(open_until[space], sweep.wet_at[space], real_time)
  })

  History { steps, fates }
}

fn fate_of(open_until: Int, wet_at: Int, real_time: [Size]) -> Fate {
  if open_until == end_of_time { return :open }
  time = real_time[open_until]
  if open_until == wet_at { :filled(time) } else { :trapped(time) }
}

// For each space, the time in the sweep at which it stops being open, or else `end_of_time`.
fn closing_times(network: Network, links: Links, sweep: Sweep) -> List<Int> {
  // A space that's left at 0 was never open.
  var open_until = List.filled(network.spaces.size, 0)
  var is_outlet = List.filled(network.spaces.size, false)
  for outlet in network.outlets {
    is_outlet[outlet] = true
    if sweep.wet_at[outlet] == end_of_time and open_until[outlet] == 0 {
      reopen(edit open_until, links, sweep.wet_at, outlet)
    }
  }

  for step in reverse sweep.steps {
    if is_outlet[step.to] or links.successors(step.to).any(next => open_until[next] != 0) {
      reopen(edit open_until, links, sweep.wet_at, step.to)
    }
  }

  open_until
}

// Marks `vent`, and all the air that has no way out but through it, as open until it gets wet.
fn reopen(edit open_until: [Int], links: Links, wet_at: [Int], vent: Size) {
  time = wet_at[vent]
  open_until[vent] = time
  var pending: List<Size> = [vent]
  while pending.pop() is some(space) {
    for next in links.successors(space) {
      if open_until[next] == 0 and wet_at[next] >= time {
        open_until[next] = time
        pending.push(next)
      }
    }
  }
}
