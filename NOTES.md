# Notes

## Open questions
- Ditto marks in three columns can swallow a row though no one cell holds a row's worth of separators.
  To keep rule 14, a row of several lines is then refused for what its cells hold together, if one of
  them begins or ends with a separator. A true note that ends with a comma can be refused for that.
  Is that wanted? Stray quotes that pair up as proper ones would, as in `"same,5"`, are still read as
  proper ones, and three in each of two rows could lose one.

## Rules that must always hold
1. No two zones share a cell.
2. Every corridor points the way that its exit says, and every stair goes up or down as it says.
3. Every exit in the table is on the map exactly once, as a corridor, a stair or a pair of portal
   marks, and the map has no exit that the table lacks.
4. An exit is a portal only for a named contradiction or collision, and that reason is true.
5. No corridor runs through a zone, where it would seem to stop.
6. A zone is marked "no way back" exactly when no chain of exits leads from it to the start.
7. No two corridors use the same side or corner of a zone.
8. A table gives exactly the same picture and report as that table with its cells already tidied, by
   the rule in README.md. Tidying changes nothing for a table that needs none.
9. Names that differ after tidying are never one zone.
10. A player can walk a route as written without entering an avoided zone, and no such route is
    shorter. "No route" is said only when there's none.
11. Asking for a route changes neither the map's layout, nor its portals, nor its other findings.
12. With no route asked for, the picture and the report have no trace of routes, even in the legend.
13. The line that `--brief` writes tells the same route as the report, with no step lost or added. A
    player who obeys it can walk only that route.
14. No whole row is lost unnoticed: its exit is on the map, or the table is refused.
15. No two corridors share a stretch of line, and no one crossing hides more than a third of a corridor.

## Other rules
- The table is CSV with the columns `from`, `direction` and `to`, and one exit in each row.
- A bare "Cave", with no separators, is refused. Otherwise a row that was cut short or typed with the
  wrong separator would quietly become a zone, and its exit would be lost.
- A line that's empty once tidied is skipped, also above the headings, and still counts in line
  numbers. A line with a pair of quotes isn't empty, and nor is one of commas above the headings.
- The limit on a cell of several lines is for the headings too. It goes by the cell as it's typed,
  before any tidying, and a carriage return alone counts as a line break.
- A tab inside a direction is a space, so "north", a tab and "east" is northeast. A tab inside
  `--start`, `--from`, `--to` or `--avoid` finds no zone.
- Exits such as "in" or "teleport" are refused, since they have no direction to draw and no
  contradiction to name.
- A diagonal needn't be at 45 degrees: "northeast" means some rows north and some columns east. A
  stretched one can be shallow, but it always runs from corner to corner.
- Stairs needn't line up between floors, and a stair may pass several floors.
- There's one starting zone, which is the table's first unless the user names another.
- No limit is set on a world's size. README.md says which worlds are slow.
- A map gets a fixed amount of work to shorten its corridors and untangle them, counted in steps and
  not by the clock. With many thousands of zones it can run out, and then there are longer corridors,
  more crossings, or stairs that pass more floors. The rules above still hold.
- An exit with an empty name at either end is refused.
- A row that repeats an earlier one, once both are tidied, is the same exit, and is known by the
  earlier line.
- A passage is two-way only if an exit comes straight back in the opposite direction. North from A to
  B and east from B to A are two one-way passages, and one of them is a portal.
- An exit that leads back to its own zone is a contradiction.
- A contradiction's loop may take a one-way exit backward, and its reason says so at that step.
- A zone has room for any number of stairs.
- No portal could be made a corridor while the rest of the map's corridors and stairs stay. The
  program looks for the fewest portals, but may not find them. Other things being equal, a one-way
  passage gives way to a two-way one, and a later row to an earlier one.
- Where stairs and compass passages both join two floors, and either group alone would need no portal,
  no more exits become portals than the smaller group has. So if the stairs are fewer, they're the
  portals and the floors are drawn as one. If some other set of passages is fewer still, as where a
  ramp is reached by one corridor, that set may be the portals.
- Corridors may cross, and the shorter one bridges the longer. A crossing is never a reason for a
  portal.
- A one-way corridor has an arrowhead where it arrives, which no other corridor covers.
- The shade for "no way back" is under those zones and the corridors between them. A corridor that
  leads into such an area isn't shaded.
- A diagonal bends if it would touch a zone, or cross another at too shallow an angle, and it never
  turns back. Of two straight ones, the longer bends. No bend lies on another corridor, and if two cross
  more than once, the third that may be hidden is for all of those crossings.
- A gap between zones has room for three diagonals side by side. If no line is found for one, all of
  the map's gaps widen.
- The table's first zone is on the ground floor, as is the first zone of any part that no exit joins
  to it. Parts of a floor that no corridor joins are set side by side, and their places mean nothing.
- Portals and stairs count as ways in and ways back.
- Of equally short routes, the one with the earlier line at the first step where they differ is given.
- A step's notes go by the whole table, whatever is avoided. "Point of no return" goes by the starting
  zone, and not by the route's ends.
- If avoiding zones leaves no route, every exit into one that the player can still get to is blamed,
  even if opening that zone wouldn't help. If there's no route anyway, what's avoided is ignored.
- A route's heading counts as the summary does, as in "1,200 steps". Step numbers have no commas, and
  nor do the counts in `--brief`.
- In `--brief`, a point of no return doesn't end a part, so the second sentence may name a zone that
  the first passes over.
- A contradiction's loop joins steps that go the same way, even where a zone has another such exit.
- `--brief` has no second sentence for a player who already has no way back, since no step loses it.
- In the picture, both marks of a stair or portal stand out if it's on the route or to blame. The
  legend gains keys for just the kinds of highlight that are used, and may take more rows for them.
- The same table and options always give the same picture.
- `--out` is replaced whole or not at all, and is refused if it names the table or an exact copy
  of it, since a table that comes through a pipe can't be told from a copy.
