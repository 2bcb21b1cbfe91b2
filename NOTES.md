# Notes

## Open questions
The spec is a short brief. These are the readings that the program follows.

- **What does the table look like?** It's taken to be CSV with the columns `from`, `direction` and
  `to`, and one exit in each row.
- **Does "northeast" mean exactly 45 degrees?** It's taken to mean some rows north and some columns
  east. Holding it to 45 degrees would turn many more exits into portals.
- **Do stairs line up between floors?** They don't have to, and a stair may pass several floors, just
  as a corridor may pass several cells.
- **No way back to where?** To one starting zone, which is the table's first unless the user names
  another.
- **What about exits such as "in" or "teleport"?** They're refused, since they have no direction to
  draw and no contradiction to name.

## Rules that must always hold
1. No two zones share a cell.
2. Every corridor points the way that its exit says, and every stair goes up or down as it says.
3. Every exit in the table is on the map exactly once, as a corridor, a stair or a pair of portal
   marks, and the map has no exit that the table lacks.
4. An exit is a portal only for a named contradiction or collision, and that reason is true.
5. No corridor runs through a zone, where it would seem to stop.
6. A zone is marked "no way back" exactly when no chain of exits leads from it to the start.
