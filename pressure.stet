// The curve of pressure against filled volume, and the bursts in it.

import ./emptying { WithdrawalStep }
import ./front { Step }
import ./tally { WithdrawalVolumes }
import ./volumes { Volumes }

// One step's point on the curve. `filled` is the volume of water once the step is taken. `pressure`
// is what that step needed, which rises and falls as it would behind a slow pump. `peak` is the
// most that any step has needed so far, which is the curve for a pressure that's only ever raised.
pub data CurvePoint { filled: Int, pressure: Int, peak: Int }

// The same for a step of a withdrawal, where `lowest` is the least pressure of any step so far.
pub data WithdrawalPoint { filled: Int, pressure: Int, lowest: Int }

// The steps `steps[start..end]`, which fill `volume` in one rush once `pressure` is reached. The
// first needs more pressure than any step before it, and the others need no more than the first.
// In a withdrawal they empty `volume`, and it's a lower pressure that begins a burst.
pub data Burst { start: Size, end: Size, pressure: Int, volume: Int }

internal fn pressure_curve(steps: [Step], volumes: [Volumes]) -> List<CurvePoint> {
  proved require volumes.size == steps.size + 1
  claim is_curve_of(steps, volumes, result)

  var curve = List<CurvePoint>(), peak = Int.min_value()
  for index, step in steps {
    peak = max(peak, step.pressure)
    curve.push(CurvePoint { filled: volumes[index + 1].filled, pressure: step.pressure, peak })
  }

  curve
}

internal fn find_bursts(steps: [Step], volumes: [Volumes]) -> List<Burst> {
  proved require volumes.size == steps.size + 1 and every now in volumes { now.filled >= 0 }
  claim are_bursts_of(steps, volumes, result)

  var bursts = List<Burst>(), start = 0
  while start < steps.size {
    // The bursts so far take in just the steps before `start`.
    invariant start <= steps.size and divide_steps(bursts, start)
    invariant start == steps.size
      or every earlier in 0..start { steps[earlier].pressure < steps[start].pressure }

    pressure = steps[start].pressure
    var end = start + 1
    while end < steps.size and steps[end].pressure <= pressure { end += 1 }
    bursts.push(Burst { start, end, pressure, volume: volumes[end].filled - volumes[start].filled })
    start = end
  }

  bursts
}

internal fn falling_curve(
  steps: [WithdrawalStep],
  volumes: [WithdrawalVolumes],
) -> List<WithdrawalPoint> {
  proved require volumes.size == steps.size + 1
  claim is_falling_curve_of(steps, volumes, result)

  var curve = List<WithdrawalPoint>(), lowest = Int.max_value()
  for index, step in steps {
    lowest = min(lowest, step.pressure)
    curve.push(WithdrawalPoint {
      filled: volumes[index + 1].filled,
      pressure: step.pressure,
      lowest,
    })
  }

  curve
}

internal fn falling_bursts(steps: [WithdrawalStep], volumes: [WithdrawalVolumes]) -> List<Burst> {
  proved require volumes.size == steps.size + 1 and every now in volumes { now.filled >= 0 }
  claim are_falling_bursts_of(steps, volumes, result)

  var bursts = List<Burst>(), start = 0
  while start < steps.size {
    // The bursts so far take in just the steps before `start`, which is a new low.
    invariant start <= steps.size and divide_steps(bursts, start)
    invariant start == steps.size
      or every earlier in 0..start { steps[earlier].pressure > steps[start].pressure }

    pressure = steps[start].pressure
    var end = start + 1
    while end < steps.size and steps[end].pressure >= pressure { end += 1 }
    bursts.push(Burst { start, end, pressure, volume: volumes[start].filled - volumes[end].filled })
    start = end
  }

  bursts
}

internal spec fn is_curve_of(steps: [Step], volumes: [Volumes], curve: [CurvePoint]) -> Bool {
  curve.size == steps.size
    and every index, point in curve { is_point_of(steps, volumes, index, point) }
}

spec fn is_point_of(steps: [Step], volumes: [Volumes], index: Int, point: CurvePoint) -> Bool {
  0 <= index < steps.size
    and volumes.size == steps.size + 1
    and point.filled == volumes[index + 1].filled
    and point.pressure == steps[index].pressure
    and (every earlier in 0..=index { steps[earlier].pressure <= point.peak })
    and any earlier in 0..=index { steps[earlier].pressure == point.peak }
}

internal spec fn are_bursts_of(steps: [Step], volumes: [Volumes], bursts: [Burst]) -> Bool {
  divide_steps(bursts, steps.size) and every burst in bursts { is_burst_of(steps, volumes, burst) }
}

// The bursts follow one another from time 0 to `end`, with no gap and no overlap.
spec fn divide_steps(bursts: [Burst], end: Int) -> Bool {
  if bursts.size == 0 { return end == 0 }
  bursts[0].start == 0
    and bursts[bursts.size - 1].end == end
    and every index in 1..bursts.size { bursts[index].start == bursts[index - 1].end }
}

spec fn is_burst_of(steps: [Step], volumes: [Volumes], burst: Burst) -> Bool {
  burst.start < burst.end <= steps.size
    and volumes.size == steps.size + 1
    and burst.pressure == steps[burst.start].pressure
    and burst.volume == volumes[burst.end].filled - volumes[burst.start].filled
    and (every earlier in 0..burst.start { steps[earlier].pressure < burst.pressure })
    and every inside in burst.start..burst.end { steps[inside].pressure <= burst.pressure }
}

internal spec fn is_falling_curve_of(
  steps: [WithdrawalStep],
  volumes: [WithdrawalVolumes],
  curve: [WithdrawalPoint],
) -> Bool {
  curve.size == steps.size
    and every index, point in curve { is_falling_point_of(steps, volumes, index, point) }
}

spec fn is_falling_point_of(
  steps: [WithdrawalStep],
  volumes: [WithdrawalVolumes],
  index: Int,
  point: WithdrawalPoint,
) -> Bool {
  0 <= index < steps.size
    and volumes.size == steps.size + 1
    and point.filled == volumes[index + 1].filled
    and point.pressure == steps[index].pressure
    and (every earlier in 0..=index { steps[earlier].pressure >= point.lowest })
    and any earlier in 0..=index { steps[earlier].pressure == point.lowest }
}

internal spec fn are_falling_bursts_of(
  steps: [WithdrawalStep],
  volumes: [WithdrawalVolumes],
  bursts: [Burst],
) -> Bool {
  divide_steps(bursts, steps.size)
    and every burst in bursts { is_falling_burst_of(steps, volumes, burst) }
}

spec fn is_falling_burst_of(
  steps: [WithdrawalStep],
  volumes: [WithdrawalVolumes],
  burst: Burst,
) -> Bool {
  burst.start < burst.end <= steps.size
    and volumes.size == steps.size + 1
    and burst.pressure == steps[burst.start].pressure
    and burst.volume == volumes[burst.start].filled - volumes[burst.end].filled
    and (every earlier in 0..burst.start { steps[earlier].pressure > burst.pressure })
    and every inside in burst.start..burst.end { steps[inside].pressure >= burst.pressure }
}
