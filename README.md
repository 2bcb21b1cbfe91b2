# World Map From Exits

Draws an online game's zone map as an SVG atlas, from nothing but a table of its exits. Corridors
stretch to make the zones fit, and each floor gets a panel. An exit that defies geometry becomes a
pair of portal marks, with the reason written below the map. One-way passages have arrows, and areas
with no way back are shaded red. In a browser, click a stair or portal mark to jump to its partner.

## Running it
Build it with `stet release -o out/atlas`. Then:

    out/atlas examples/saltmarsh.csv --title Saltmarsh -o out/saltmarsh.svg
    out/atlas examples/saltmarsh.csv --start Harbor --report

Without `-o` it prints. `--report` gives the findings as text in place of the picture. `--start` names
the zone that players should be able to get back to, which is otherwise the table's first.

The table is UTF-8 text, separated by commas, tabs or semicolons. Use `-` to read standard input.

    from,direction,to
    Gate,north,Harbor
    Harbor,south,Gate
    Gate,down,Mines
    Hermit's Cave,,

Each row is one exit, so a two-way passage takes two. A direction is one of the eight compass points,
up or down, in full or as initials. A row with only `from` is a zone with no exits. Other columns are
ignored.

It exits with 1 for a mistake in the table, 2 for a wrong option or a file that can't be read, and 3
if the output couldn't be written.

A few hundred zones take a moment. A grid of 100,000 takes about 4 seconds, and 20,000 tangled zones
on one floor about 30.

## How sure it is
**Proved**
- Each exit that was read belongs to exactly one passage, and no passage adds an exit.
- No map at all could draw every exit of a loop that's given as a contradiction.

**Checked on every run,** before anything is written. It's proved that no atlas skips these checks,
and that the first two mean what they say.
- No two zones share a cell.
- The cells at the ends of every corridor and stair lie in its stated direction.
- Each portal's reason is about that exit, and sets it against passages that are drawn: they either
  close an impossible loop with it, or already use the same side of a zone.

**Only tested**
- Reading the table, and the wording of the findings.
- The picture itself. Tests read the SVG back, and check that each exit is there once, that boxes
  don't overlap, and that corridors point the right way and miss other zones.
- Which zones have no way back or no way in.
- That no portal is needless, and that the checks above pass, on generated and large worlds.

NOTES.md has the rules, and the choices made where the spec is silent.
