# invasion
This Stet package grows fingers of fluid through any network by invasion percolation. Water starts in
the inlets and always takes the easiest passage next, as long as the air behind that passage can still
get to an outlet. You get back the filling order, the trapped pockets, the bursts, the moment of
breakthrough and a curve of pressure against filled volume. A [pressure test](#a-pressure-test) stops
at a limit and withdraws the water again, to give both curves and the water that never comes back.

## A first run
Add the package to a project with `stet add PATH/TO/THIS/FOLDER seep/invasion`. Then put this in
src/main.stet, and run it with `stet run src/main.stet`.

```stet
import seep/invasion { Network, Passage, Space, invade }

// inlet 0 -- 1 -- 2 outlet
//            |
//            3
fn main() {
  run = invade(Network {
    spaces: [Space { volume: 1 }, Space { volume: 20 }, Space { volume: 3 }, Space { volume: 7 }],
    passages: [
      Passage { a: 0, b: 1, resistance: 50 },
      Passage { a: 1, b: 2, resistance: 80 },
      Passage { a: 1, b: 3, resistance: 10 },
    ],
    inlets: [0],
    outlets: [2],
  })

  for point in run.curve { Console.print("pressure {point.pressure} fills {point.filled}") }
  for pocket in run.pockets { Console.print("{pocket.spaces} trapped at time {pocket.time}") }
  if run.breakthrough is some(breakthrough) {
    volumes = run.volumes[breakthrough.time]
    Console.print("breakthrough at time {breakthrough.time}, with {volumes.trapped} trapped")
  }
}
```
```text
pressure 50 fills 21
pressure 80 fills 24
[3] trapped at time 1
breakthrough at time 2, with 7 trapped
```
Space 3 has the easiest passage of all, but its air has nowhere to go once space 1 is full.

For something larger, run `stet run demo/main.stet` in this folder. It draws a slab of stone with and
without gravity.

## What you give it
- **Spaces and passages** are known by their positions in your lists. A passage works both ways. A
  space's `volume` is 1, and its `height` and `release_pressure` are 0, unless you give them.
- **Every number is an Int,** so that sums and ties are exact. Choose units that are fine enough,
  such as cubic micrometers and millipascals. Resistances, heights and gravity may be negative.
- **Inlets** are full from the start, and **outlets** let air out until they fill. So with just one
  outlet, all the air that's still connected to it counts as trapped from breakthrough on. What was
  sealed off on the way there is in `volumes[breakthrough.time - 1]`, unless that time is 0.
- **Gravity** is optional. A step needs the pressure `resistance + gravity * height`, with the height
  of the space that it fills. So a positive `gravity` draws the water down, and a negative one suits
  a fluid that floats. Of equally easy passages, the one that's listed first wins.

`invade` fails with an `InvalidNetwork` that says why if a volume is negative, a space that's named
doesn't exist, the total volume or a pressure doesn't fit in an Int, or there are more than 2^30
spaces or passages.

## What you get back
A *time* is a number of steps, so time 0 is the start. The water goes on past breakthrough until no
passage is eligible, but you can read off any earlier time, as the demo does.

| Field | What it holds |
|-|-|
| `steps` | The filling order. Each step has its `passage`, the spaces that it went `from` and `to`, and its `pressure`. `steps[..time]` are those taken by `time`. |
| `fates` | For each space, `:filled(time)`, `:trapped(time)` or `:open`. `fates[space].state_at(time)` is its state at any time. |
| `pockets` | Each connected body of trapped air, with its `spaces`, its `volume` and the `time` that it was sealed. The earliest come first, and then those with the lowest spaces. |
| `volumes` | For each time, the `filled`, `trapped` and `open` volume. |
| `curve` | For each step, the volume `filled` after it, the `pressure` that it needed and the `peak` pressure so far. |
| `bursts` | Each rush of `steps[start..end]` that begins with a new highest `pressure`, and the `volume` that it fills. A step that only equals that pressure continues the burst. |
| `breakthrough` | The `time` at which water first reaches an outlet, and which `outlet`. If several outlets are inlets, it's the first of them in `outlets`. It's none if no outlet fills. |

## A pressure test
`pressure_test(network, limit)` raises the pressure to the limit, which is optional, and lowers it
again. Only a test reads a space's `release_pressure`.

```stet
import seep/invasion { Network, Passage, Space, pressure_test }

// inlet 0 -- 1 -- 2 -- 3
//            |         |
//            +--- 4 ---+
//              outlet
fn main() {
  spaces = [(1, 0), (2, 8), (4, 5), (8, 9), (16, 0)]
    .map(((volume, release_pressure)) => Space { volume, release_pressure })
  passages = [(0, 1, 10), (1, 2, 20), (2, 3, 30), (1, 4, 99), (3, 4, 99)]
    .map(((a, b, resistance)) => Passage { a, b, resistance })

  run = pressure_test(Network { spaces, passages, inlets: [0], outlets: [4] }, limit: 30)
  for pressure in [0, 9, 10, 20, 30] {
    (up, down) = (run.filled_going_up(pressure), run.filled_going_down(pressure))
    Console.print("at {pressure}: {up} going up, {down} going down")
  }

  for body in run.withdrawal.stranded {
    Console.print("{body.spaces} stranded at time {body.time}, with volume {body.volume}")
  }
}
```
```text
at 0: 1 going up, 5 going down
at 9: 1 going up, 7 going down
at 10: 3 going up, 15 going down
at 20: 7 going up, 15 going down
at 30: 15 going up, 15 going down
[2] stranded at time 2, with volume 4
```
Space 3 empties first. Then space 1 goes before space 2, which leaves that water with no way back.

**The filling** stops before the first step that needs more than the limit. `run.filling` has all that
`invade` returns, as it stands then. Spaces that only later steps would fill or trap are open.

**The withdrawal** has its own time, which starts again from 0. Each step empties one space, until
none can empty. A space can empty if:
- it holds water and isn't an inlet,
- a route through water leads from it to an inlet, by any passages, and
- it's an outlet, or a passage joins it to open air.

Its pressure is `release_pressure + gravity * height`. The highest goes first, and of equal ones, the
one that was filled last. Water that loses its last route to an inlet is *stranded* from that step.
Trapped air empties nothing, but once a neighbor of a pocket empties, the whole pocket is open.

| Field of `run.withdrawal` | What it holds |
|-|-|
| `steps` | The emptying order. Each step has its `space` and its `pressure`. |
| `fates` | For each space, `:emptied(time)`, `:stranded(time)`, `:freed(time)`, `:stays_filled`, `:stays_trapped` or `:stays_open`. `fates[space].state_at(time)` is its state at any time. Stranded water is `:filled` there, and `is_stranded_at(time)` tells it apart. |
| `stranded` | Each connected body of stranded water, as a `Pocket` with its `spaces`, `volume` and `time`. They're ordered as pockets are. |
| `freed_at` | For each of `run.filling.pockets`, the time that it's freed, or none. |
| `volumes` | For each time, the `filled`, `trapped` and `open` volume, and how much of the filled is `stranded`. |
| `curve` | For each step, the volume `filled` after it, its `pressure` and the `lowest` pressure so far. |
| `bursts` | Each rush of `steps[start..end]` that begins with a new lowest `pressure`, and the `volume` that it empties. |

**Readings** give the filled volume at any pressure. `run.filled_going_up(pressure)` is the volume
before the first filling step that needs more, and `run.filled_going_down(pressure)` is the volume
before the first withdrawal step whose pressure is less. With no such step, it's the volume at the end
of that half.

A test refuses what `invade` refuses, for the same reason. After that, it fails with
`:withdrawal_overflow(space)` for the first space whose withdrawal pressure doesn't fit in an Int.

## Percentages and other scales
On a *scale*, the network's total volume, inlets and all, counts as that many parts: 100 for percent,
or 1000000 for parts per million. A volume's *share* is how many parts it makes.

```stet
import seep/invasion { Network, Passage, Space, invade }

fn main() {
  spaces = [1, 1, 1].map(volume => Space { volume })
  passages = [Passage { a: 0, b: 1, resistance: 5 }]
  run = invade(Network { spaces, passages, inlets: [0], outlets: [1] })
  for time in 0..=run.steps.size {
    shares = run.shares_at(time, scale: 100) else return
    Console.print("{shares.filled}% filled, {shares.trapped}% trapped and {shares.open}% open")
  }
}
```
```text
33% filled, 33% trapped and 34% open
67% filled, 33% trapped and 0% open
```

| Call | What it gives |
|-|-|
| `run.shares_at(time, scale)` of an invasion, or `run.filling.shares_at(time, scale)` of a test | The `filled`, `trapped` and `open` shares, as `Shares`. |
| `run.withdrawal.shares_at(time, scale)` | Those and the `stranded` share, as `WithdrawalShares`. It too is a share of the whole network. |
| `run.share_going_up(pressure, scale)` and `run.share_going_down(pressure, scale)` | The filled share at the time that the plain reading is taken from. |

Each gives none if the scale is less than 1, the total volume is 0, or the run or half has no such time.
Pockets, bodies of water, bursts and curves stay in your own units.

Shares are Ints. The filled and stranded shares are the nearest whole number, with a half rounded up.
The trapped share is the nearest too, with a half rounded down, and the open share is the rest, so
**filled, trapped and open always add up to the scale.** The open share is less than one part from the
exact figure, but it isn't always the nearest, as the 34% above shows.

If you build or edit a run yourself, `shares_at` works from the volumes that you put there. It gives
none if no network could have them: if one is negative, their total doesn't fit in an Int, or more is
stranded than filled.

## How long it takes
These times were measured together on one machine. Each is the median of seven runs.

| Random lattice of a million spaces | `invade` | `pressure_test` | Shares at a million times |
|-|-|-|-|
| Square | 0.9 s | 1.6 s | 15 ms |
| Cubic | 1.9 s | 4.9 s | 15 ms |

The time of `invade` grows as n log n, where n counts the spaces and the passages. That of a pressure
test usually grows a little faster, and at worst as n log² n. A low limit saves only the withdrawal's
time. Each reading is a binary search.

**A pressure test of a network with many passages to each space can take minutes.** The test guesses
the withdrawal's order, and stranded water can spoil that guess. It then begins the withdrawal again by
a slower way, which covers the whole network. That can happen to ordinary networks, such as a few in a
thousand of the lattices that repeat a small tile, and you can't tell which beforehand. These all took
the slower way, and were measured separately from the times above.

| Network of about a million spaces | `pressure_test` |
|-|-|
| Square lattices and strips, with a hundred of the hardest tiles that were found | up to 5.3 s |
| One space that borders 500,000 pockets | 2 s |
| A random cubic lattice, beside a space that borders 60,000 pockets | 17 s |
| 800,000 spaces joined at random by 3 million passages, beside a space that borders 100,000 pockets | 42 s |
| The same with 10 million passages | 141 s, in 1.7 GB, or 16 s without the pockets |

## What's proved
These hold for every network and limit. In `invade` and in a test's filling:
- Each step takes the easiest passage from water to open air, with ties as above. Nothing else fills a
  space, no space fills twice, and one that has lost every way out is never filled afterward.
- `invade` only stops when there's no such passage left. A test takes no step that needs more than its
  limit, and only stops when no such passage is within it.
- Each trapped space is in just one pocket, whose time and volume are right. The pockets hold nothing
  else, and are in order. Each is connected, and every passage out of it leads to water from the moment
  that it's sealed. So a body of air is never split, and two are never given as one.
- The breakthrough, the curve, the bursts and a test's reading going up are as described above.

In a withdrawal:
- It starts with each space as the filling left it. Each step takes the space with the highest pressure
  of those that can empty, or on a tie, the one that was filled last. It only stops when none can empty,
  and nothing else empties a space.
- At every time, water is called stranded exactly when no route through water leads to an inlet. Water
  that has lost every such route never empties.
- Each stranded space is in just one body, whose time and volume are right. The bodies hold nothing
  else, each is whole and connected, and they're in order.
- All of a pocket's spaces are freed at its time in `freed_at`, or else they all stay trapped.
- The curve, the bursts and the reading going down are as described above.

At every time of either half:
- A space is open exactly when a route with no water in it leads to an outlet.
- Each volume is the sum of the spaces in that state, and filled, trapped and open add up to the total.
- Each share, on any scale, is rounded as described above, and is less than one part from the exact
  figure. Filled, trapped and open add up to the scale. None is negative, and stranded is never above
  filled. You get none in just the cases given above.
- During a filling, the filled and trapped shares never fall, and the open share never rises. During
  a withdrawal it's the other way around, and the stranded share never falls.

Of the calls themselves:
- A reading on a scale is the filled share at the time that the plain reading is taken from.
- `invade` and `pressure_test` refuse just the networks described above, with a reason that's true of
  the network. One that's too large is refused for that, whatever else is wrong with it. A test gives
  `:withdrawal_overflow` only if `invade` would accept the network, and names the first such space.
- Both functions, the readings and `shares_at` always end, and never panic.

The proofs stop at a run as it was returned, and at what the readings, `shares_at`, `state_at` and
`is_stranded_at` read from it. They take the claims of Stet's standard and graph libraries as given,
and they assume that memory doesn't run out.

Your own proofs can build on these. You can call `invade` and `pressure_test` under `must not panic`
and `must terminate`, and look up the positions and times that they return without testing them first.

## What's only tested
- The wording of each refusal is only tested. So is which flaw is named when a network has several, and
  that a test names the same one as `invade`.
- test/import.sh checks that the proofs carry over to a program that imports the package. It proves six
  such programs, and checks what the examples above print.
- No time is proved, nor how it grows. Scripts check that a pressure test takes under ten seconds for
  each million spaces on two hard tiles, on the slowest of 8,000 that are drawn at random, and on one
  space that borders many pockets, with nothing beside it. They give other tests of a million spaces a
  minute each, and the shares at every time of such a run ten seconds.
- Scripts also check that `invade` finishes on a million spaces, and that large lattices break through
  at the known percolation thresholds.
- Tests check that the slower way predicts a withdrawal's order rightly. A mistake there could only cost
  time, since the answers are proved whatever order is predicted.
- The demo is tested by when and where its water breaks through.

The tests also compare every field, the readings, shares and refusals with a slow, literal model of the
spec. They do that on small networks, on worn lattices, and with volumes, resistances, release
pressures, heights and gravity at the ends of an Int. No test builds a network of more than 2^30
spaces or passages, so that refusal rests on its proof alone.
