# Notes

## Open questions
None.

## Rules that must always hold
1. The water always takes the easiest eligible passage, and of equally easy ones, the first that I
   listed. It doesn't stop while one is left, except before the first step that needs more than a
   pressure test's limit.
2. A space whose air is cut off from every outlet is never filled afterward.
3. A space is called trapped from the very step that cuts it off, and never while its air has a way
   out. In both halves of a pressure test, air is open exactly when it has a way out.
4. Filled, trapped and open volumes add up exactly to the total, at every moment of either half.
   On any scale, their shares add up exactly to the scale.
5. Breakthrough is the first moment that an outlet holds water.
6. The pockets, the bursts and the curve tell the same story as the filling order: no trapped space
   or step is left out or counted twice. So do a withdrawal's reports and the readings.
7. Each pocket is one whole connected body of air, so pockets can be counted and measured. The same
   goes for each body of stranded water.
8. A network that makes no sense, or whose numbers are too large, is refused with a reason that's
   true of it. It never gives a crash or a wrong answer.
9. My own program can rely on these rules in its proofs, and can call `invade` and
   `pressure_test` under `must not panic`.
10. Water that's cut off from every inlet never empties, and it's called stranded from just the step
    that cuts it off.
11. Each withdrawal step empties the space with the highest pressure of those that can empty, and of
    equal ones, the one that was filled last. Withdrawal never stops while one can empty.
12. No share is off by as much as one part, however large the volumes or the scale. The filled and
    stranded shares are the nearest whole number, with a half rounded up.
13. A reading on a scale is the filled share at the time that the plain reading is taken from.
14. A scale below 1, a total volume of 0 or a time that the run or half doesn't have gives no answer,
    in a way that my program can test for. It never gives a crash.
15. A pressure test of up to a million spaces takes under ten seconds on a square lattice that repeats
    a small tile, or where one space borders many pockets. Twice the spaces take little more than
    twice as long.

## Other rules
- A filling step that only equals the record pressure continues its burst.
- An inlet or an outlet that's listed twice counts once.
- A space may be both an inlet and an outlet. Breakthrough is then at time 0, and if there are
  several such spaces, it's at the first of them in `outlets`.
- Two spaces may be joined by several passages. A passage from a space to itself is never taken.
- With no inlets nothing fills. With no outlets, all but the inlets is trapped at time 0.
- A passage whose pressure wouldn't fit in an Int, in either direction, is refused even if the water
  would never have come to it.
- If a network has several flaws, the refusal names the first. It looks at the network's size, then
  for a negative volume, then at the total volume, and then at each passage, inlet and outlet in turn.
  Only a pressure test goes on to look at each space's withdrawal pressure.
- A pressure test refuses a withdrawal pressure that wouldn't fit in an Int, even an inlet's or that
  of a space that never fills. Only the whole sum has to fit.
- The limit only stops the filling. A space may empty at a pressure that's above it.
- An inlet never empties, so one that's also an outlet lets no air in. Nor does a stranded outlet.
- A withdrawal's burst has the volume that it empties, which is never negative.
- The trapped share is the nearest whole number, with a half rounded down, and the open share is the
  rest of the scale. So no share moves against its volume from one time to the next.
- An `Invasion` or a `Withdrawal` that I build or edit myself has no shares at a time whose volumes no
  network could have: a negative one, a total that doesn't fit in an Int, or more stranded than filled.
