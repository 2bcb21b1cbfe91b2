# Notes

## Rules that must always hold
1. No two zones share a cell.
2. Every corridor points the way that its exit says, and every stair goes up or down as it says.
3. Every exit in the table is on the map exactly once, as a corridor, a stair or a pair of portal
   marks, and the map has no exit that the table lacks.
4. An exit is a portal only for a named contradiction or collision, and that reason is true.
5. No corridor runs through a zone, where it would seem to stop.
6. A zone is marked "no way back" exactly when no chain of exits, stairs and portals included, leads
   from it to the start.
7. No two corridors use the same side or corner of a zone.
8. Corridors meet only to cross. No two share a stretch of line, no bend lies on another corridor, and
   none hides more than a third of another, however often the two cross.
9. A table gives exactly the same picture and report as that table with its cells already tidied, by
   the rule in README.md.
10. Names that differ after tidying are never one zone.
11. A player can walk a route as written without entering an avoided zone, and no such route is
    shorter. "No route" is said only when there's none.
12. Asking for a route changes neither the map's layout, nor its portals, nor its other findings.
13. The line that `--brief` writes tells the same route as the report, with no step lost or added. A
    player who obeys it can walk only that route.
14. No whole row is lost unnoticed: its exit is on the map, or the table is refused. The one known limit
    is stray quotes that pair up as proper ones, as in `"same,5"`. They're read as proper ones, and can
    lose a row.

## Other rules

### The table
- A line that's empty once tidied may be above the headings too, and still counts in line numbers. A
  line with a pair of quotes isn't empty, and nor is one of commas above the headings.
- The limit on a cell of several lines is for the headings too. It goes by the cell as it's typed,
  before any tidying, and a carriage return alone counts as a line break.
- A tab inside a direction is a space, so "north", a tab and "east" is northeast. A tab inside
  `--start`, `--from`, `--to` or `--avoid` finds no zone.
- An exit with an empty name at either end is refused.
- A row that repeats an earlier one, once both are tidied, is the same exit, and is known by the
  earlier line.

### Portals
- A passage is two-way only if an exit comes back in the opposite direction. North from A to B and east
  from B to A are two one-way passages, and one of them is a portal.
- An exit that leads back to its own zone is a contradiction.
- A crossing is never a reason for a portal, and a zone has room for any number of stairs.
- A contradiction's loop joins steps that go the same way. It may take a one-way exit backward, and its
  reason says so at that step.
- The program looks for the fewest portals, counted in exits, but may not find them. Other things being
  equal, a one-way passage gives way to a two-way one, and a later row to an earlier one. Where stairs
  and a ramp both join two floors, the portals may be the ramp, the stairs, or some smaller set, such
  as the one corridor that leads to the ramp. If they're the stairs, the floors are drawn as one.

### The map
- The same table and options always give the same picture.
- The table's first zone is on the ground floor, as is the first zone of any part that no exit joins
  to it. Parts of a floor that no corridor joins are set side by side, and their places mean nothing.
- Stairs needn't line up between floors, and a stair may pass several floors.
- A diagonal needn't be at 45 degrees: "northeast" means some rows north and some columns east. A
  stretched one can be shallow, but it always runs from corner to corner.
- Where corridors cross, the shorter bridges the longer. A diagonal bends where a straight one would
  break rule 5 or rule 8, and it never turns back. Of two straight ones, the longer bends. A gap between
  zones has room for three diagonals side by side, and is crowded when no line is found for one.
- A one-way corridor has its arrowhead where it arrives, and no other corridor covers it.
- The shade for "no way back" is under those zones and the corridors between them. A corridor that
  leads into such an area isn't shaded.
- A map gets a fixed amount of work to shorten its corridors and untangle them, counted in steps and
  not by the clock. If it runs out, there are longer corridors, more crossings, or stairs that pass more
  floors. The rules above still hold.

### Routes
- A step's notes go by the whole table, whatever is avoided.
- An exit is blamed as `Blocked` even if opening its zone wouldn't help. The exits that cut a player
  off are found as if nothing were avoided.
- A route's heading counts as the summary does, as in "1,200 steps". Step numbers have no commas, and
  nor do the counts in `--brief`.
- In `--brief`, a point of no return doesn't end a part, so the second sentence may name a zone that
  the first passes over. A player who already has no way back gets no second sentence.
- In the picture, both marks of a stair or portal stand out if it's on the route or to blame. The
  legend has keys for just the kinds of highlight that are used, and may take more rows for them.
