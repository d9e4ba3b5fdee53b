// What the scripts here use to time a run and to check it.

import invasion { PressureTest }

pub data Unexpected { what: Text }

// Fails unless `holds`. `what` says what should be true.
pub fn check(holds: Bool, what: Str) {
  if not holds { fail Unexpected { what } }
}

// The work's result, and how long it took.
pub fn timed<T, E>(work: fn() -> T fails E) -> (T, Duration) fails E {
  start = Clock.monotonic()
  answer = work()
  (answer, Clock.monotonic() - start)
}

// The steps of both halves, and the volumes and bodies of water at the end.
pub fn summary(run: PressureTest) -> Text {
  down = run.withdrawal
  last = down.volumes[down.steps.size]
  "{run.filling.steps.size} up, {down.steps.size} down: {last.filled} filled, "
    + "{last.trapped} trapped, {last.open} open, {last.stranded} stranded in {down.stranded.size}"
}
