# Notes

## Open questions
None.

## Rules that must always hold
1. The water always takes the easiest eligible passage, and of equally easy ones, the first that I
   listed. It doesn't stop while one is left, except before the first step that needs more than a
   pressure test's limit.
2. At every moment of either half, air is open exactly when it has a way out to an outlet. A space is
   called trapped from the very step that cuts it off, and is never filled afterward.
3. Breakthrough is the first moment that an outlet holds water.
4. Each withdrawal step empties the space with the highest pressure of those that can empty, and of
   equal ones, the one that was filled last. Withdrawal never stops while one can empty.
5. Water that's cut off from every inlet never empties, and it's called stranded from just the step
   that cuts it off.
6. Filled, trapped and open volumes add up exactly to the total, at every moment of either half.
7. Every report and reading tells the same story as the steps, with no space or step left out or
   counted twice. Each pocket of air or body of stranded water is one whole connected body, so they
   can be counted and measured.
8. Shares are rounded as README.md says. Filled, trapped and open add up exactly to the scale, and no
   share is off by as much as one part, however large the volumes or the scale. A reading on a scale
   is the filled share at the time that the plain reading is taken from.
9. Bad input never gives a crash or a wrong answer. A network that makes no sense, or whose numbers
   are too large, is refused with a reason that's true of it. A scale below 1, a total volume of 0 or a
   time that the run or half doesn't have gives no shares, in a way that my program can test for.
10. My own program can rely on these rules in its proofs, and can call `invade` and `pressure_test`
    under `must not panic`.
11. A pressure test of up to a million spaces takes under ten seconds on a square lattice that repeats
    a small tile, and on the hub of pockets on its own. On these, twice the spaces take little more
    than twice as long. `tiled` and `hub_of_pockets` in test/samples.stet build them.

## Other rules
- An inlet or an outlet that's listed twice counts once.
- A space may be both an inlet and an outlet. Breakthrough is then at time 0.
- Two spaces may be joined by several passages. A passage from a space to itself is never taken.
- With no inlets nothing fills. With no outlets, all but the inlets is trapped at time 0.
- A pressure that wouldn't fit in an Int is refused even if it would never be used. That goes for
  either direction of any passage, and in a pressure test, for the withdrawal pressure of any space,
  even an inlet. Only the whole sum has to fit.
- If a network has several flaws, the refusal names the first. It looks at the network's size, then
  for a negative volume, then at the total volume, and then at each passage, inlet and outlet in turn.
- The limit only stops the filling. A space may empty at a pressure that's above it.
- An outlet that can't empty, because it's an inlet or is stranded, lets no air in.
