# Notes

## Open questions
- **Does the water stop at breakthrough?** SPEC.md speaks of the *first* breakthrough, so here it
  goes on until no passage is eligible. An outlet that has filled lets no more air out. So when the
  last dry outlet of a region fills, all of that region's air is trapped. With one outlet, that
  happens at breakthrough itself, which changes the figure that users are likeliest to quote. One
  100 by 100 slab has 32% trapped at breakthrough if its bottom row is the outlets, and 75% if that
  row drains into a single outlet, though the water has taken the same path. The alternative is to
  stop at breakthrough, and call the air that still touches an outlet open.
- **Where does gravity act?** SPEC.md gives passages no height. Here a step needs its passage's
  resistance plus `gravity` times the height of the space that it fills, and "least resistant" means
  the least of that sum. The alternative is to give each passage a height of its own.
- **What is a burst?** Here it begins with a step that needs more pressure than any before it, and
  takes in each later step until the next such record. A step that only equals the record is part
  of the same burst, so a level network of equal passages fills in one. The alternative is to begin
  a new burst there.

## Rules that must always hold
1. The water always takes the easiest eligible passage, and of equally easy ones, the first that I
   listed. It doesn't stop while one is left.
2. A space whose air is cut off from every outlet is never filled afterward.
3. A space is called trapped from the very step that cuts it off, and never while its air has a way
   out.
4. Filled, trapped and open volumes add up exactly to the total, at every moment.
5. Breakthrough is the first moment that an outlet holds water.
6. The pockets, the bursts and the curve tell the same story as the filling order: no trapped space
   or step is left out or counted twice.
7. Each pocket is one whole connected body of air, so pockets can be counted and measured.
8. A network that makes no sense, or whose numbers are too large, is refused with a reason that's
   true of it. It never gives a crash or a wrong answer.
9. My own program can rely on these rules in its proofs, and can call `invade` under `must not panic`.

## Other rules
- An inlet or an outlet that's listed twice counts once.
- A space may be both an inlet and an outlet. Breakthrough is then at time 0, and if there are
  several such spaces, it's at the first of them in `outlets`.
- Two spaces may be joined by several passages. A passage from a space to itself is never taken.
- With no inlets nothing fills. With no outlets, all but the inlets is trapped at time 0.
- A passage whose pressure wouldn't fit in an Int, in either direction, is refused even if the water
  would never have come to it.
- If a network has several flaws, the refusal names the first. It looks at the network's size, then
  for a negative volume, then at the total volume, and then at each passage, inlet and outlet in turn.
