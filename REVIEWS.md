# Reviews

## 2027-01-09, at 76dff07
**No bug found.** One gap that README.md names is for the owner to decide.

### What was tried
All of it went through a separate program that imports the package.
- 30,000 random networks of up to 40 spaces, against a new literal model in Python. They had many
  ties, loops, doubled passages, no spaces, no inlets or outlets, zero volumes, and numbers at the ends
  of an Int. Both halves' steps, volumes, pockets, bodies, freeing times and bursts all agreed. So did
  the breakthrough time, the readings, which networks are refused, and the shares on scales from
  below 1 to the largest Int.
- 6,000 pressure tests of square and cubic lattices of about 160,000 spaces, varying the inlets,
  outlets, gravity and limit, with layered, tied and correlated pressures. Then 1,300 more of that
  size, with long strips and with fractures that touch thousands of spaces. The slowest took 0.75 s.
- Runs edited to hold a negative volume or too large a total. They have no shares at those times.
- An importer's own proofs that the open share is within a part, that stranded is never above filled,
  that the filled and stranded shares go one way, and that each fate's time can be looked up. All were
  proved. The one-way rules needed a step about the volumes first, since an importer can't cite
  proved.stet.

### For the owner to decide
**A network can be built on which a pressure test takes minutes.** README.md warns of n² log n, and
the slowdown is real. It takes only one stranded space that borders many pockets. None of the lattices
above showed it, so it matters most if you test networks that other people supply. Is the warning
enough?

Take spaces 0 to 4, and for each i from 0 to k - 1, a space r = 5 + i and a space p = 5 + k + i.
- Space 0 is the inlet and space 1 the outlet. The limit is 50, and there's no gravity.
- The passages are 0-2 and 2-3 at 5, and 2-1, 3-1 and 5-1 at 99. Then, for each i in turn, come 0-r at
  1, r-4 at 0, r-p and p-3 at 99, and, unless i is 0, one from r - 1 to r at 1.
- Space 2 releases at 3k, space 3 at 2k, each r at i + 1, and the rest at 0.

| k | Spaces | `pressure_test` | If space 3 releases at 4k instead |
|-|-|-|-|
| 50,000 | 100,005 | 2.1 s | 0.04 s |
| 100,000 | 200,005 | 8.7 s | 0.12 s |
| 200,000 | 400,005 | 35 s | 0.21 s |
| 499,997 | 999,999 | 225 s | 0.53 s |

## 2027-01-09, at b6335e9
**One bug found: a pressure test takes minutes on some plain square lattices.** No answer was wrong.

### Bug: a lattice with a repeating pattern can take minutes to test
Both inputs are square lattices, `width` spaces across and `depth` down, tiled with a small pattern,
as an etched micromodel or a weave is.
- The space in `row` and `column` is number `row * width + column`, with volume 1 and height `-row`.
- The first row is the inlets, and the last row is the outlets. There's no limit.
- For each space in turn, list the passage to its right, and then the one below it, where they exist.
- A space takes its release pressure and those two resistances from the tile, which starts at space 0
  and repeats both ways. A slash divides the tile's rows.

| | Tile | Gravity | To the right | Below | Release pressure |
|-|-|-|-|-|-|
| A | 3 across, 4 down | 0 | 8 1 2 / 7 6 1 / 2 1 3 / 3 3 6 | 1 8 3 / 1 4 6 / 3 4 5 / 8 4 3 | 2 8 9 / 2 8 9 / 7 8 1 / 7 4 8 |
| B | 2 by 2, in millions | 1 | 8 7 / 8 2 | 9 3 / 8 7 | 9 5 / 6 7 |

**What's right:** about a second, as for other lattices of these sizes. README.md gives 1.2 s for a
random square lattice of a million spaces, and warns only of a network that's "built to spoil" the
test's guess. These weren't built for that. They came from drawing tiles of digits at random, and no
space has more than four passages.

**What it did,** in an importing program made by `stet build`:

| | Width by depth | Spaces | `invade` | `pressure_test` | With every release pressure 0 |
|-|-|-|-|-|-|
| A | 200 by 200 | 40,000 | 0.01 s | 0.4 s | |
| A | 400 by 400 | 160,000 | 0.06 s | 8.4 s | 0.09 s |
| A | 1,000 by 1,000 | 1,000,000 | 0.46 s | **456 s** | 0.66 s |
| B | 6 by 6,666 | 39,996 | 0.01 s | 3.8 s | |
| B | 6 by 26,666 | 159,996 | 0.04 s | 72 s | 0.06 s |
| B | 6 by 53,332 | 319,992 | 0.12 s | **320 s** | 0.15 s |

It's rare, and a user couldn't foresee it. Of about 34,600 tiled lattices of 40,000 spaces, 24 took
more than ten times the median. B takes 17 s at a depth of 13,332, and 0.03 s at 13,333. Random noise
of up to 1% of a tile's unit made both fast, at the one size of each that was tried.

This bears on the last review's question. The slowdown needs neither a space that borders many pockets
nor a network that someone else supplies, so README.md's warning isn't enough.

### What was tried
The last review compared answers up to 40 spaces, and timed lattices, strips and fractures. This one
tried larger answers, other shapes and other builds, all through programs that import the package.
- 600 networks of 500 to 3,500 spaces, against a new literal model in C++. They were random packings,
  scale-free, small-world and random graphs, trees, clusters, two-layer and two-porosity samples, and
  repeating cells. Pressures were random, tied or set by pore size, and some had a single outlet
  reservoir. Every field of both halves agreed, as did the readings, and the withdrawal's shares on the
  largest scale. So did the 45 slowest tiles, on lattices of about 3,600 spaces.
- 3,000 of those networks at 100,000 spaces, for time. The slowest test took 0.45 s. Then about 54,600
  more of repeating cells, at 20,000 to 40,000 spaces. A few were slow, which led to the bug above.
- Other builds. A development build agreed with the model on 40 networks. JavaScript and Wasm builds of
  an importer agreed with the native one on 200 lattices, with numbers far above 2^53. An importer's own
  test of 90,000 spaces ran in under a second.
