// Stops the filling at a limit of pressure.
//
// No step depends on a later one, so it's enough to forget the end of a whole invasion.

import ./trapping { Fate, History }

// The history as it stands before the first step that needs more than `limit`.
internal fn stop_at(take history: History, limit: Int?) -> History {
  History { steps, fates } = take history
  highest = limit else Int.max_value()
  end = steps.find_where(step => step.pressure > highest) else steps.size
  History { steps: copy steps[..end], fates: fates.map(fate => fate_by(end, fate)) }
}

fn fate_by(end: Int, fate: Fate) -> Fate {
  match fate {
    :filled(time) | :trapped(time) if time > end => :open
    else => fate
  }
}
