# Reviews

## 2027-01-07, at eb46a29

Two bugs were found: a slow layout, and a small one in a route's heading.

### What was tried
- About 37,000 generated worlds of up to 50 zones, each with a route, read back by the checks in test/.
  Most were built to need no portal, and got none. There was no panic, lost exit or wrong route.
- 4,000 grids with one random passage added. None got more than one portal.
- 27 shapes of world, from 300 zones to as many as 100,000: grids, trees, roads, spirals, towers, hubs
  and worlds that wrap around.
- Odd tables: stray quotes, line endings, byte-order marks, UTF-16, one cut short, one pasted twice,
  names that look like options, and the program's own picture.
- `--out` as the table, a link to it, a link to another file, a folder and a device, and a full stdout.
- Pictures in Chromium, with a route, and with Hebrew, Arabic, Cyrillic and emoji in the names.

### Bug 1: a large world with no contradiction can take minutes
**Input.** The table that either script prints, with no options. The first is a road of 100,000 zones
that winds:

    import random
    r, way = random.Random(1), 0
    print("from,direction,to")
    for i in range(99999):
        way = (way + r.choice([-1, 0, 1])) % 4
        print(f"Z{i},{'NESW'[way]},Z{i+1}\nZ{i+1},{'SWNE'[way]},Z{i}")

The second is eight floors of 100 by 100, where a passage joins 40% of the pairs of neighbors:

    import random
    r = random.Random(1)
    print("from,direction,to")
    for f in range(8):
        if f: print(f"{f-1} 50 50,D,{f} 50 50\n{f} 50 50,U,{f-1} 50 50")
        for y, x in (divmod(i, 100) for i in range(10000)):
            for go, back, X, Y in ("E","W",x+1,y), ("S","N",x,y+1), ("SE","NW",x+1,y+1), ("SW","NE",x-1,y+1):
                if 0 <= X < 100 and Y < 100 and r.random() < 0.4:
                    print(f"{f} {x} {y},{go},{f} {X} {Y}\n{f} {X} {Y},{back},{f} {x} {y}")

**Right answer.** The atlas in seconds. README.md gives "a grid or a road of 100,000 about 2 seconds",
and names only contradictions as slow. NOTES.md says that README.md tells which worlds are slow.

**What it did.** It found 0 portals in each, and took these times, as built by `stet build`:

| World | Time |
|-|-|
| The winding road | 158 s |
| Its first 30,000 passages, and its first 10,000 | 14 s and 1.6 s |
| A straight road of 100,000, to compare | 0.6 s |
| The eight floors, which have 78,429 zones | 186 s |
| The first floor alone, which has 9,792 | 20 s |
| The eight floors with every passage, to compare | 2 s |

Directions wait as long. On the eight floors, `--report --from "0 50 50" --to "1 50 50"` took 188 s to
give a route of one step. With `--brief` it took 0.1 s.

### Bug 2: a right-to-left name scrambles the route's heading in the picture
**Input.** A table whose one row is `Gate,north,NAME`, with `--to NAME`, opened in Chromium. NAME stands
for the Hebrew נמל (U+05E0 U+05DE U+05DC), and an Arabic name does the same.

**Right answer.** The heading reads `Route from Gate to NAME, 1 step`, in the order that README.md shows.

**What it did.** From left to right it reads `Route from Gate to 1 ,NAME step`, so the count seems to be
part of the name. The steps below it are right.

### For the owner to decide
These could hurt a user, but may be as the owner wants them.

1. **`--brief` is silent about a fork,** as the open question in NOTES.md says. With the rows
   `Gate,e,Pit`, `Gate,e,Mill` and `Mill,w,Gate`, `--brief --to Mill --avoid Pit` writes "From Gate, go
   east to Mill." East also leads to Pit, which is closed and has no way back.
2. **Ditto marks in a column of notes lose an exit, with no warning.** CSV takes all that's between the
   two quotes as one cell, so line 4 is never read, and Harbor is said to have no way back. It's the same
   with tabs. A note such as `say "open"`, unless it's quoted, has the whole table refused.

       from,direction,to,note
       Gate,n,Harbor,ok
       Harbor,e,Mill,"
       Harbor,s,Gate,"
       Mill,w,Harbor,

3. **A shallow crossing can hide most of a corridor.** In 11 of the generated worlds more than half of
   one was hidden, and at worst about four fifths, so that two corridors looked like one. With these
   rows, 60% of the first is hidden, and it seems to join the corridor from Z5 to Z7:

       Z11,southwest,Z14 Z5,northwest,Z7 Z3,southwest,Z6 Z13,west,Z12 Z12,northwest,Z14
       Z5,north,Z11 Z7,south,Z14 Z7,east,Z3 Z4,southwest,Z12 Z10,east,Z4 Z6,east,Z1 Z4,south,Z1
       Z3,south,Z12 Z10,west,Z14

4. **The order of the rows can cost a portal.** `A,s,B`, `D,n,A`, `A,e,D`, `C,e,D` and `A,w,C` get three
   portals, and two in the reverse order.
5. **One crowded gap widens them all.** On a two-way road of 1,000 zones that goes northeast, southeast,
   southwest and northwest in turn, every gap is 1,240 pixels, where it's usually 40. With 3,000 zones
   the picture is 27 million pixels wide.
6. **Many long contradictions take gigabytes,** as README.md says. A road of 16,000 zones, each with an
   exit up to the first, took 2.4 GB for `--report`.

## 2027-01-07, second review, at 30755f6

One new bug was found: two passages can cost a world its floors. No code has changed since the review
above, so its two bugs are still open.

### What was tried
- 1,870 generated worlds of 60 to 800 zones, with long names, up to six floors, a chosen start and a
  route, read back by the checks in test/. There was no panic, lost exit or wrong route.
- About 3,000 grids, on one to three floors, with up to ten passages that are mistyped, wrap around or
  join two floors. Nearly all got about one portal for each, or fewer. The bug is the exception.
- Times for shuffled and sorted rows, a ring or a mistyped grid of 100,000 zones, as many zones with no
  exits or an exit to themselves, and a name of 100,000 words. None took over 2 s.
- Clicks in Chromium on every mark of two atlases. Each brought its partner into view.
- Names and titles with characters that XML forbids, and wide letters. Every picture was valid, and only
  a run of ten arrows, long dashes or emoji spilled out of its box.
- `--out` when killed, over a size limit, from two runs at once, and as a hard link, a named pipe and a
  private file. It was never left half written.
- README.md's `stet release` in a fresh clone, options that are empty or repeated, and line numbers
  after a cell of several lines.

### Bug 1: two passages between floors turn every stair into a portal, and merge the floors
**Input.** The table that this prints, with or without `--report`. It has two floors of 20 by 20 and 16
stairs. Its last four rows are a ramp, two zones wide, that leads east from one floor to the other.

    def both(a, go, back, b): print(f"{a},{go},{b}\n{b},{back},{a}")
    print("from,direction,to")
    for f in "AB":
        for y, x in (divmod(i, 20) for i in range(400)):
            if x < 19: both(f"{f} {x} {y}", "E", "W", f"{f} {x+1} {y}")
            if y < 19: both(f"{f} {x} {y}", "S", "N", f"{f} {x} {y+1}")
            if f == "A" and x % 5 == y % 5 == 0: both(f"A {x} {y}", "U", "D", f"B {x} {y}")
    for y in 0, 1: both(f"A 19 {y}", "E", "W", f"B 0 {y}")

**Right answer.** Two floors, 16 stairs, and the ramp's two passages as portals. SPEC.md "splits floors
into panels" and replaces "a few" exits. Without the last two rows, the program does give two floors
and one portal.

**What it did.** It wrote `800 zones, 3,076 exits, 1 floor, 16 portals`. Both floors are in one panel,
no stair is left, and each of the 16 is listed as a contradiction, so staff are sent to the wrong rows.
It was the same in each of 100 shuffles of the rows.

NOTES.md allows that the fewest portals may be missed, and each reason is true. It's listed as a bug
because the map loses a floor, and the excess grows with the world:

| World | Portals | Enough |
|-|-|-|
| As above, but 30 by 30, with 36 stairs | 36 | 2 |
| 30 by 30, with a stair at every zone, and all stairs listed last | 900 | 2 |
| Three patchy floors of 12 by 12, with three random typos (1 of 600 such worlds) | 17 | 3 |

### For the owner to decide
1. **A table that's filtered on its way in can be overwritten.** `head -n -2 t.csv | atlas - -o t.csv`
   exits with 0, and t.csv is then a picture. That keeps the rule in NOTES.md, but README.md says that
   `--out` is "never over the table". Another table that's named as `--out` is replaced too.
2. **A second `--to` silently replaces the first,** though `--avoid` adds up. `--to Harbor --to Mill`
   gives a route to Mill that needn't pass Harbor.
3. **On a wide map, the picture spreads a route's steps sideways.** On a two-way grid of 30 by 30, a
   route of 8 steps has one step in each column, about 590 pixels apart and each under its own heading.
   A window 1,200 pixels wide shows two steps at a time. `--report` is unaffected.
