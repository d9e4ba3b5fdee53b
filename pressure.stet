// The curve of pressure against filled volume, and the bursts in it.

import ./front { Step }
import ./volumes { Volumes }

// One step's point on the curve. `filled` is the volume of water once the step is taken. `pressure`
// is what that step needed, which rises and falls as it would behind a slow pump. `peak` is the
// most that any step has needed so far, which is the curve for a pressure that's only ever raised.
pub data CurvePoint { filled: Int, pressure: Int, peak: Int }

// The steps `steps[start..end]`, which fill `volume` in one rush once `pressure` is reached. The
// first needs more pressure than any step before it, and the others need no more than the first.
pub data Burst { start: Size, end: Size, pressure: Int, volume: Int }

internal fn pressure_curve(steps: [Step], volumes: [Volumes]) -> List<CurvePoint> {
  var curve = List<CurvePoint>(), peak = Int.min_value()
  for index, step in steps {
    peak = max(peak, step.pressure)
    curve.push(CurvePoint { filled: volumes[index + 1].filled, pressure: step.pressure, peak })
  }

  curve
}

internal fn find_bursts(steps: [Step], volumes: [Volumes]) -> List<Burst> {
  var bursts = List<Burst>(), start = 0
  while start < steps.size {
    pressure = steps[start].pressure
    var end = start + 1
    while end < steps.size and steps[end].pressure <= pressure { end += 1 }
    bursts.push(Burst { start, end, pressure, volume: volumes[end].filled - volumes[start].filled })
    start = end
  }

  bursts
}
