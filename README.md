# invasion
A Stet package that grows fingers of fluid through any network by invasion percolation. Water starts
in the inlets and always takes the easiest passage next, as long as the air behind that passage can
still get to an outlet. You get back the filling order, the trapped pockets, the bursts, the moment of
breakthrough and a curve of pressure against filled volume.

Add it to a project with `stet add PATH/TO/THIS/FOLDER seep/invasion`, and then:

```stet
import seep/invasion { Network, Passage, Space, invade }

// inlet 0 -- 1 -- 2 outlet
//            |
//            3
fn main() {
  run = invade(Network {
    spaces: [Space { volume: 1 }, Space { volume: 20 }, Space { volume: 3 }, Space { volume: 7 }],
    passages: [
      Passage { a: 0, b: 1, resistance: 50 },
      Passage { a: 1, b: 2, resistance: 80 },
      Passage { a: 1, b: 3, resistance: 10 },
    ],
    inlets: [0],
    outlets: [2],
  })

  for point in run.curve { Console.print("pressure {point.pressure} fills {point.filled}") }
  for pocket in run.pockets { Console.print("{pocket.spaces} trapped at time {pocket.time}") }
  if run.breakthrough is some(breakthrough) {
    volumes = run.volumes[breakthrough.time]
    Console.print("breakthrough at time {breakthrough.time}, with {volumes.trapped} trapped")
  }
}
```
```text
pressure 50 fills 21
pressure 80 fills 24
[3] trapped at time 1
breakthrough at time 2, with 7 trapped
```
Space 3 has the easiest passage of all, but its air has nowhere to go once space 1 is full.

For something larger, demo/main.stet draws a slab of stone with and without gravity. Build it with
`stet build demo/main.stet -o tmp/demo`, and run `tmp/demo`.

## What you give it
- **Spaces and passages** are known by their positions in your lists. A passage works both ways. A
  space's `volume` is 1 and its `height` is 0 unless you give them.
- **Every number is an Int,** so that sums and ties are exact. Choose units that are fine enough,
  such as cubic micrometers and millipascals. Resistances, heights and gravity may be negative.
- **Inlets** are full from the start. **Outlets** let air out until they fill. So with
  just one outlet, all the air that's still connected to it counts as trapped from breakthrough on.
  What was sealed off on the way there is in `volumes[breakthrough.time - 1]`, unless that time is 0.
- **Gravity** is optional. A step needs the pressure `resistance + gravity * height`, with the height
  of the space that it fills. So a positive `gravity` draws the water down, and a negative one suits
  a fluid that floats. Of equally easy passages, the one that's listed first wins.

`invade` fails with an `InvalidNetwork` that says why if a volume is negative, a space that's named
doesn't exist, the total volume or a pressure doesn't fit in an Int, or there are more than 2^30
spaces or passages.

## What you get back
A *time* is a number of steps, so time 0 is the start. The water goes on past breakthrough until no
passage is eligible, but you can read off any earlier time, as the demo does.

| Field | What it holds |
|-|-|
| `steps` | The filling order. Each step has its `passage`, the spaces that it went `from` and `to`, and its `pressure`. `steps[..time]` are those taken by `time`. |
| `fates` | For each space, `:filled(time)`, `:trapped(time)` or `:open`. `fates[space].state_at(time)` is its state at any time. |
| `pockets` | Each connected body of trapped air, with its `spaces`, its `volume` and the `time` that it was sealed. The earliest come first, and then those with the lowest spaces. |
| `volumes` | For each time, the `filled`, `trapped` and `open` volume. |
| `curve` | For each step, the volume `filled` after it, the `pressure` that it needed and the `peak` pressure so far. |
| `bursts` | Each rush of `steps[start..end]` that follows a new peak, with its `pressure` and `volume`. |
| `breakthrough` | The `time` at which water first reaches an outlet, and which `outlet`. It's none if that never happens. |

The work grows as n log n with the size of the network. A million spaces take just over 1 s as a
square lattice, and about 2.5 s as a cubic one.

## What's proved
For every network:
- Each step takes the easiest passage from water to open air, with ties as above, and the water only
  stops when there's none left. Nothing else fills a space, and no space fills twice.
- At every time, a space is open exactly when a route with no water in it leads to an outlet. One
  that has lost every such route is never filled afterward.
- At every time, the filled, trapped and open volumes are the sums of the spaces in those states, and
  they add up to the total.
- Breakthrough is the first time that any outlet is filled, and it names that outlet. If several
  outlets are inlets, it names the first of them in `outlets`.
- The curve and the bursts are as described above, with each step in just one burst.
- Each trapped space is in just one pocket, whose time and volume are right, and pockets hold nothing
  else.
- Each pocket is one whole body of air. Its spaces are all connected, and from the moment that it's
  sealed, every passage out of it leads to water. So a body is never split, and two are never given
  as one. The pockets are in the order described above.
- `invade` refuses just the networks that are listed above. The reason that it gives is true of the
  network, and any space or passage that it names has that flaw. A network that's too large is
  refused for that, whatever else is wrong with it.
- `invade` always ends, and never panics.

The proofs stop at what `invade` returns and what `state_at` reads from it. They take the claims of
Stet's standard and graph libraries as given, and they assume that memory doesn't run out. The only
rule that's checked at run time is that your network is valid.

Your own proofs can build on these. You can call `invade` under `must not panic` and `must terminate`,
and look up the positions and times that it returns without testing them first.

## What's only tested
- The wording of each refusal's message.
- Which flaw is named when a network has several, and isn't too large.
- That the proofs carry over to a program that imports the package. test/import.sh proves two such
  programs, and checks what the example above prints.
- That networks of a million spaces finish, and that large lattices break through at the known
  percolation thresholds. The times above were measured, and nothing checks them or the n log n.
- The demo, by when and where its water breaks through.

The tests also compare every field, and refusals, with a slow, literal model of the spec. They do
that on small networks, on worn lattices, and with volumes, resistances, heights and gravity at the
ends of an Int. No test builds a network of more than 2^30 spaces or passages, so that refusal rests
on its proof alone.
