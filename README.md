# World Map From Exits

This command is for the support staff of an online game. It reads a table of the game's exits, such as
"from the gate, north to the harbor", and draws the zones as an atlas in SVG. The atlas shows where the
exits contradict one another, and where a player could be stranded. The command can also give a player
directions from one zone to another.

## Drawing an atlas
Build the command, and then draw the town of Saltmarsh, which comes with it:

    $ stet release -o out/atlas
    $ out/atlas examples/saltmarsh.csv --title Saltmarsh --out out/saltmarsh.svg

Open out/saltmarsh.svg in a browser. Each floor has a panel, and corridors stretch to make the zones
fit. One-way passages have arrows, and areas with no way back to the starting zone are shaded red. An
exit that can't be drawn in its direction becomes a pair of portal marks, and the reason is among the
findings below the map. Click a stair or portal mark to jump to its partner.

The starting zone is the table's first, unless `--start ZONE` names another. `--out`, or `-o`, replaces
its file whole or not at all, and without it the result is printed.

A table of your own needs the columns `from`, `direction` and `to`. Each row is one exit, so a two-way
passage takes two rows. A direction has to be one of the eight compass points, up or down, in full or as
initials. In this example, `-` reads the table from standard input, and `--report` writes the findings
as text in place of the picture:

    $ out/atlas - --report <<END
    from,direction,to
    Gate,north,Harbor
    Harbor,south,Gate
    Harbor,north,Pier
    Pier,south,Harbor
    Pier,north,Gate
    Gate,down,Mines
    END
    4 zones, 6 exits, 2 floors, 1 portal

    Portals
      P1: Pier north to Gate (line 6). Contradiction: from Pier, north 3 times to Pier is a loop that goes north but never south.

    One-way passages
      Pier north to Gate (line 6)
      Gate down to Mines (line 7)

    No way back to Gate
      Mines

    Stairs
      S1: Gate down to Mines (line 7). Ground floor to floor -1.

The command exits with 1 for a mistake in the table, with 2 for a wrong option or a file that can't be
read, and with 3 if the output couldn't be written.

## Asking for a route
`--from ZONE` and `--to ZONE` ask for a route. If only one is given, the other is the starting zone.
`--avoid ZONE`, which may be repeated, names a closed zone that the route mustn't enter. It can't be
one of the two ends. With `--report`, the route is all that's written:

    $ out/atlas examples/saltmarsh.csv --report --from Balcony --to "Deep Lake" --avoid Cellar
    Route from Balcony to Deep Lake, 6 steps
      1. Balcony down to Smithy (line 32), by S3, one way
      2. Smithy east to East Gate (line 22)
      3. East Gate south to Mine Head (line 56)
      4. Mine Head down to Mines (line 76), by S7
      5. Mines south to Flooded Shaft (line 88)
      6. Flooded Shaft down to Deep Lake (line 91), by S8, one way, point of no return

The route takes the fewest exits, and a stair or a portal is one step. A step can have these notes:
- `by S3` or `by P1` is the label of its stair or portal on the map.
- `one way` means that no exit comes straight back.
- `not the only exit north` means that the zone has another exit in the step's direction.
- `point of no return` leads from a zone with a way back to the starting zone into one with none.

Without `--report`, the route is drawn on the atlas, and the same lines come first among the findings.
The route is blue, and each zone that it leaves has the step's number. The two ends and the avoided
zones have a ring, and a tag that says "from", "to" or "avoid".

    $ out/atlas examples/saltmarsh.csv --to Mines --out out/route.svg

### When there's no route
No route is an answer too, so the command exits with 0, and lists any exits that are to blame:

    $ out/atlas examples/saltmarsh.csv --report --from "Castaway Isle"
    No route from Castaway Isle to Market Square
      Cut off by: Long Pier west to Riptide (line 72)

- `Blocked` means that there would be a route with nothing avoided. These exits lead into an avoided
  zone from one that the player can still reach.
- `Cut off by` means that there's no route anyway. These exits lead from a zone that has a route to the
  goal into one that has none, on a way to where the player is.

In the picture, the exits to blame are magenta.

### One line for the game's chat
`--brief` writes the same route as one line to paste into the game's chat, in place of the picture or
the report. It needs `--from` or `--to`, and `--report` and `--title` make no difference to it.

    $ out/atlas examples/saltmarsh.csv --brief --to Mines
    From Market Square, go east 3 times to East Gate, south to Mine Head, down to Mines.

Steps in a row that go the same way are joined, stairs and portals too. But a part ends with any step
that the report marks `not the only exit`, so that it names the zone to pick, as in `go east to Road,
east to Mill`. There are no notes, but a point of no return adds a sentence, such as `There is no way
back to Market Square from Deep Lake.` The other answers are `You are already at Gate.` and `There is no
route from Wreck to Gate.`

## Known limits
- `--out` protects only the table and exact copies of it, which it refuses to replace. A table that's
  filtered on its way in, as through `head` or `grep`, can be replaced.
- Stray quotes that pair up as proper ones, as in `"same,5"`, are read as proper ones, and can lose a
  row.
- A Hebrew or Arabic destination scrambles the route's heading in the picture.
- If diagonals crowd one gap between zones, every gap on the map is widened.
- A second `--to` replaces the first, so it can't add a stop to a route.

## How long it takes
No limit is set on a world's size. A few thousand zones usually take a second or less. With no portals,
a grid, a winding road or patchy floors of 100,000 zones take 2 or 3 seconds, and up to about 7 with
many diagonals or with rows in no order. To keep to that, a map of many thousands of zones may be less
compact.

Thousands of contradictions cost more. With exits that lead anywhere at all on one floor, 8,000 zones
take about 7 seconds. Each contradiction's whole loop is kept in memory, so a road of 16,000 zones that
all have an impossible exit to its first takes several gigabytes. `--brief` lays out no map, so
contradictions don't slow it down.

Thousands of diagonals that crowd one gap cost more too, though only in the picture. A spiral of nothing
but diagonals takes about 2 seconds with 10,000 zones, 15 with 20,000, and minutes with 100,000.

## The fine print on tables
The table is UTF-8 text, separated by commas, tabs, semicolons or bars. Other columns are ignored, and
so is a line that's empty once tidied. A row that fills in only `from`, such as `Hermit's Cave,,`, is a
zone with no exits. Every row needs all of its separators, so that one which was cut short can't pass
for such a zone.

### Quotes
A cell in quotes may run over several lines, but must then hold fewer of the table's separators than
it takes to write one row: at most two, for four columns. Otherwise the table is refused, since a
stray quote, such as a ditto mark, may have swallowed a row. If any cell of such a row begins or ends
with a separator, as one between two ditto marks does, the limit is for all of its cells together.
That can refuse a true note that ends with a comma.

### Names that look alike
Each row's `from`, `direction` and `to`, and each zone that an option names, are tidied in this order:
1. These invisible characters are dropped: U+00AD, U+061C, U+200B, U+200E, U+200F, U+202A to U+202E,
   U+2060, U+2066 to U+2069, and U+FEFF.
2. White space is trimmed from the ends. A name that still has a control character, a tab included, is
   refused.
3. Each run of white space, of any kind, becomes one plain space.
4. The text is put in Unicode's composed form, NFC.

Names that are then equal are one zone, with no warning, and the picture and the report show the
tidied name. A cell that's left empty counts as empty. Every other difference makes two zones, even
if they look alike: capitals, an accent against none, a space against none, a letter from another
alphabet, and the joiners U+200C and U+200D, which some languages need. Headings, other columns and
`--title` aren't tidied.

## How sure it is
The proofs cover what's worked out from the zones and exits. Reading the table and the options is only
tested, and so is writing the answers as a picture or as words. Nothing proves that the command
finishes, or that a check never raises a false alarm.

A passage is an exit together with the one that comes straight back, if there is one.

### Proved
- Each exit belongs to exactly one passage, and no passage adds an exit. Each passage gets either one
  corridor or one pair of marks.
- A passage is one-way exactly when the table has no exit that comes straight back.
- A zone is found to have no way back exactly when no chain of exits leads from it to the start, and
  no way in exactly when none leads to it from the start. Shading those zones, and listing them under
  the right heading, are only tested.
- A route can be walked by the table's exits without entering an avoided zone. No such route is
  shorter, and none that's as short has an earlier table line where they first differ. The answer is
  "no route" only when there's none. Where a zone has two exits in one direction, this assumes that
  the player can take the one that the route means.
- With no route, the exits to blame are just those that "When there's no route" describes. Their order
  is only tested.
- When `--brief` joins steps, it loses, adds and reorders none, and joins only those that go the same
  way. A part's direction, count and last zone fit no other walk from where it starts. That it joins
  all that it can is only tested.
- If a route takes away a player's way back to the start, `--brief` finds a point of no return to warn
  of, and it never picks a step that isn't one.

A way back or a way in counts even if it leads through an avoided zone.

### Checked at run time
These rules are checked whenever a map is laid out, before anything is written. If a check fails, the
command stops with exit code 101. It's proved that no map skips these checks, and that one which passes
keeps these rules.
- No two zones share a cell.
- The cells at the ends of every corridor and stair lie in its stated direction.
- No two corridors use the same side or corner of a zone.
- No map at all could draw every exit of a loop that's given as a contradiction.
- No portal could become a corridor or a stair, however the zones were moved, while the map keeps the
  corridors and stairs that it has. A different choice of portals may still need fewer.
- No corridor's line, straight or bent, comes within 3 pixels of a zone other than its own two.

These are checked too, but nothing proves that their checks mean what's said here.
- Each portal's reason is about that exit, and sets it against passages that are drawn.
- Each corridor's line runs from the side that its exit names to the opposite side of the next zone,
  and never turns back.

`--report` draws no lines, so it leaves out the two checks on them. `--brief` makes no map, so it has
none of these checks.

### Only tested
- The table is read as described, and stray quotes lose no row of it unless they pair up as proper ones.
- `--out` replaces its file whole, and refuses to replace the table or an exact copy of it.
- Names are tidied as described. Generated tables with disguised cells give the same picture and report
  as plain ones, and test/look_alikes.py holds the rule against Python's Unicode tables, a character at
  a time.
- The SVG shows the map truly. Scripts read it back, for worlds with chosen starts and with zones that
  have no exits. They check that each exit is there once, that boxes don't overlap, that corridors point
  the right way and miss other zones, and that arrowheads and shade are just where the table calls for
  them.
- Where both stairs and a ramp of compass passages join two floors, and either alone would need no
  portal, no more exits become portals than the smaller of the two has.
- Corridors can be told apart. In the small worlds of test/pictures.py, no two share a stretch of line,
  and none hides more than a third of another. In the other pictures that are read back, no two share a
  track along a gap.
- Arrowheads, shade and the zones' colors can be seen. test/rendered.py has Chromium paint some atlases
  and looks at the pixels. It's skipped if Chromium isn't installed.
- The findings are worded truly. Scripts hold every entry to the table, including the zones, directions
  and lines in each portal's reason.
- A route's options, wording, notes and highlights are as described, and asking for one leaves the map
  and the other findings as they were. test/routes.py works out each answer afresh and reads the picture
  back, and test/rendered.py looks at the route's colors, and at arrowheads and shade beside them.
- The line that `--brief` writes tells the report's route. The scripts hold both to one answer, and obey
  the line as a player would.
- Large worlds with no portals take seconds. test/speed.py tries eleven of them.
- The run-time checks pass on generated and large worlds.

`stet prove --thorough` checks the proofs, and `stet test --thorough --scripts` runs all of the tests.
NOTES.md has the rules, and the choices made where the spec is silent.
