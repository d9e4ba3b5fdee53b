# Reviews

## 2027-01-09, at 76dff07
**No bug found.** One gap that README.md names is for the owner to decide.

### What was tried
All of it went through a separate program that imports the package.
- 30,000 random networks of up to 40 spaces, against a new literal model in Python. They had many
  ties, loops, doubled passages, no spaces, no inlets or outlets, zero volumes, and numbers at the ends
  of an Int. Both halves' steps, volumes, pockets, bodies, freeing times and bursts all agreed. So did
  the breakthrough time, the readings, which networks are refused, and the shares on scales from
  below 1 to the largest Int.
- 6,000 pressure tests of square and cubic lattices of about 160,000 spaces, varying the inlets,
  outlets, gravity and limit, with layered, tied and correlated pressures. Then 1,300 more of that
  size, with long strips and with fractures that touch thousands of spaces. The slowest took 0.75 s.
- Runs edited to hold a negative volume or too large a total. They have no shares at those times.
- An importer's own proofs that the open share is within a part, that stranded is never above filled,
  that the filled and stranded shares go one way, and that each fate's time can be looked up. All were
  proved. The one-way rules needed a step about the volumes first, since an importer can't cite
  proved.stet.

### For the owner to decide
**A network can be built on which a pressure test takes minutes.** README.md warns of n² log n, and
the slowdown is real. It takes only one stranded space that borders many pockets. None of the lattices
above showed it, so it matters most if you test networks that other people supply. Is the warning
enough?

Take spaces 0 to 4, and for each i from 0 to k - 1, a space r = 5 + i and a space p = 5 + k + i.
- Space 0 is the inlet and space 1 the outlet. The limit is 50, and there's no gravity.
- The passages are 0-2 and 2-3 at 5, and 2-1, 3-1 and 5-1 at 99. Then, for each i in turn, come 0-r at
  1, r-4 at 0, r-p and p-3 at 99, and, unless i is 0, one from r - 1 to r at 1.
- Space 2 releases at 3k, space 3 at 2k, each r at i + 1, and the rest at 0.

| k | Spaces | `pressure_test` | If space 3 releases at 4k instead |
|-|-|-|-|
| 50,000 | 100,005 | 2.1 s | 0.04 s |
| 100,000 | 200,005 | 8.7 s | 0.12 s |
| 200,000 | 400,005 | 35 s | 0.21 s |
| 499,997 | 999,999 | 225 s | 0.53 s |
