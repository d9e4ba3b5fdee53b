// Stops the filling at a limit of pressure.
//
// No step depends on a later one, so it's enough to forget the end of a whole invasion.

import ./network { Network }
import ./rules
import ./trapping { Fate, History }

// The history as it stands before the first step that needs more than `limit`.
internal fn stop_at(network: ProofOnly<Network>, history: History, limit: Int?) -> History {
  proved require history.follows_rules(network)
  proved require rules.has_nothing_eligible(network, history.fates, history.steps.size)
  claim result.follows_rules(network)
  claim rules.stops_at_limit(network, result.steps, result.fates, limit)

  highest = limit else Int.max_value()
  end = history.steps.find_where(step => step.pressure > highest) else history.steps.size
  fates = history.fates.map(fate => fate_by(end, fate))
  prove every time in 0..=end {
    every space in 0..fates.size {
      rules.is_in(:open, fates, space, time) == rules.has_way_out(network, fates, space, time)
    }
  } by {
    rules.way_out_carries_over(network, fates, history.fates, time)
  }

  History { steps: copy history.steps[..end], fates }
}

fn fate_by(end: Int, fate: Fate) -> Fate {
  match fate {
    :filled(time) | :trapped(time) if time > end => :open
    else => fate
  }
}
