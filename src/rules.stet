// The rules that a map has to keep, and the checks that hold each map to them. The searches that
// choose portals and cells are free to change, since nothing here trusts them.
import ./compass { Axis, Cell, Direction }
import ./geometry { Reason }
import ./passages { Passage }
import ./world { Exit, Zone }

// What each direction means. This doesn't read the table in compass, so it checks that too.
pub spec fn lies(direction: Direction, here: Cell, there: Cell) -> Bool {
  is_level = there.floor == here.floor
  match direction {
    :north => is_level and there.row < here.row and there.column == here.column
    :south => is_level and there.row > here.row and there.column == here.column
    :east => is_level and there.row == here.row and there.column > here.column
    :west => is_level and there.row == here.row and there.column < here.column
    :northeast => is_level and there.row < here.row and there.column > here.column
    :northwest => is_level and there.row < here.row and there.column < here.column
    :southeast => is_level and there.row > here.row and there.column > here.column
    :southwest => is_level and there.row > here.row and there.column < here.column
    :up => there.floor > here.floor
    :down => there.floor < here.floor
  }
}

pub spec fn points_truly(exit: Exit, cells: [Cell]) -> Bool {
  exit.from < cells.size
    and exit.to < cells.size
    and lies(exit.direction, cells[exit.from], cells[exit.to])
}

pub fn check_direction(exit: Exit, cells: [Cell]) -> Bool {
  claim result == points_truly(exit, cells)
  claim result == points_truly(exit.reversed(), cells)

  here = cells.get(exit.from) else return false
  there = cells.get(exit.to) else return false
  way = exit.direction
  moves(here.floor, there.floor) == way.floors
    and (way.is_stair()
      or (moves(here.column, there.column) == way.columns
        and moves(here.row, there.row) == way.rows))
}

fn moves(from: Int, to: Int) -> Int {
  if to > from { 1 } else if to < from { -1 } else { 0 }
}

pub spec fn are_apart(cells: [Cell]) -> Bool {
  every later in 0..cells.size {
    every earlier in 0..later { cells[earlier] != cells[later] }
  }
}

pub fn check_apart(cells: [Cell]) -> Bool {
  claim if result { are_apart(cells) }

  var taken = Set<Cell>()
  for cell in cells {
    if taken.has(cell) { return false }
    taken.add(cell)
  }

  true
}

// Whether a corridor for this exit would meet the zone at this side or corner.
spec fn uses_side(exit: Exit, zone: Zone, side: Direction) -> Bool {
  not exit.direction.is_stair()
    and ((zone == exit.from and side == exit.direction)
      or (zone == exit.to and side == exit.direction.opposite()))
}

// No two corridors use the same side or corner of a zone.
pub spec fn have_own_sides(passages: [Passage], reasons: [Reason?]) -> Bool {
  reasons.size == passages.size and every later in 0..passages.size {
    every earlier in 0..later {
      if reasons[earlier] is none and reasons[later] is none {
        not share_a_side(passages[earlier].exit, passages[later].exit)
      }
    }
  }
}

spec fn share_a_side(one: Exit, other: Exit) -> Bool {
  any zone: Zone {
    any side: Direction { uses_side(one, zone, side) and uses_side(other, zone, side) }
  }
}

pub fn check_sides(passages: [Passage], reasons: [Reason?]) -> Bool {
  claim if result { have_own_sides(passages, reasons) }

  if reasons.size != passages.size { return false }
  var taken = Set<(Zone, Direction)>()
  for index, passage in passages {
    invariant have_own_sides(passages[..index], reasons[..index])
    invariant every earlier in 0..index {
      every zone: Zone {
        every side: Direction {
          if reasons[earlier] is none and uses_side(passages[earlier].exit, zone, side) {
            taken.has((zone, side))
          }
        }
      }
    }

    exit = passage.exit
    if reasons[index] is not none or exit.direction.is_stair() { continue }
    leaving = (exit.from, exit.direction)
    arriving = (exit.to, exit.direction.opposite())
    if taken.has(leaving) or taken.has(arriving) { return false }
    taken.add(leaving)
    taken.add(arriving)
  }

  true
}

// Whether the exits form a closed walk that moves along the axis, and only one way. A stair may
// come out anywhere on its floor, so a walk that has one says nothing about rows or columns.
pub fn is_impossible_ring(axis: Axis, ring: [Exit]) -> Bool {
  if ring.is_empty() or ring[0].from != ring[ring.size - 1].to { return false }
  for at in 1..ring.size {
    if ring[at - 1].to != ring[at].from { return false }
  }

  if axis != :floor and ring.any(step => step.direction.is_stair()) { return false }
  ring.any(step => step.direction.along(axis) > 0)
    != ring.any(step => step.direction.along(axis) < 0)
}

// Whether the reason is about this exit, and sets it against passages that are drawn.
pub fn is_true_reason(reason: Reason, exit: Exit, drawn: Set<Exit>) -> Bool {
  match reason {
    :contradiction(axis, ring) =>
      is_impossible_ring(axis, ring) and ring[0] == exit and ring[1..].all(step => drawn.has(step))
    :collision(wanted, holder) => (wanted == exit or wanted == exit.reversed())
      and not wanted.direction.is_stair()
      and (holder.from, holder.direction) == (wanted.from, wanted.direction)
      and holder.to != wanted.to
      and drawn.has(holder)
  }
}

spec fn is_drawn(exit: Exit, passages: [Passage], reasons: [Reason?]) -> Bool {
  reasons.size == passages.size and any index in 0..passages.size {
    reasons[index] is none
      and (exit == passages[index].exit or exit == passages[index].exit.reversed())
  }
}

// The passages that aren't portals, as seen from each end.
pub fn drawn_exits(passages: [Passage], reasons: [Reason?]) -> Set<Exit> {
  require reasons.size == passages.size
  claim every exit in result { is_drawn(exit, passages, reasons) }

  var drawn = Set<Exit>()
  for index, passage in passages {
    if reasons[index] is none { drawn.extend([passage.exit, passage.exit.reversed()]) }
  }

  drawn
}

pub fn check_passages(passages: [Passage], reasons: [Reason?], cells: [Cell]) -> Bool {
  claim if result { are_sound(passages, reasons, cells) }
  claim if result { need_their_portals(passages, reasons) }

  if reasons.size != passages.size { return false }
  drawn = drawn_exits(passages, reasons)
  for index, passage in passages {
    is_sound = match reasons[index] {
      none => check_direction(passage.exit, cells)
      some(reason) => is_true_reason(reason, passage.exit, drawn)
    }

    if not is_sound { return false }
    prove every moved: List<Cell> {
      if reasons[index] is not none { not has_room_for(passage.exit, passages, reasons, moved) }
    } by {
      if reasons[index] is some(reason) {
        reason_leaves_no_room(reason, passage.exit, drawn, passages, reasons, moved)
      }
    }
  }

  true
}

// Each passage either points truly or has a true reason to be a portal.
pub spec fn are_sound(passages: [Passage], reasons: [Reason?], cells: [Cell]) -> Bool {
  reasons.size == passages.size and every index in 0..passages.size {
    match reasons[index] {
      none => points_truly(passages[index].exit, cells)
      some(reason) => is_true_reason(reason, passages[index].exit, drawn_exits(passages, reasons))
    }
  }
}

// However the zones were moved, no portal could join the corridors and stairs. This doesn't read
// what a reason says, so it would catch a kind of reason that proves nothing.
pub spec fn need_their_portals(passages: [Passage], reasons: [Reason?]) -> Bool {
  reasons.size == passages.size and every index in 0..passages.size {
    every moved: List<Cell> {
      if reasons[index] is not none {
        not has_room_for(passages[index].exit, passages, reasons, moved)
      }
    }
  }
}

// Whether these cells would let a portal be a corridor or a stair, along with all that's drawn.
spec fn has_room_for(portal: Exit, passages: [Passage], reasons: [Reason?], cells: [Cell]) -> Bool {
  reasons.size == passages.size
    and points_truly(portal, cells)
    and every index in 0..passages.size {
      if reasons[index] is none {
        points_truly(passages[index].exit, cells) and not share_a_side(portal, passages[index].exit)
      }
    }
}

// A reason that passes the check leaves no room for its exit, wherever the zones are put.
proof fn reason_leaves_no_room(
  reason: Reason,
  portal: Exit,
  drawn: Set<Exit>,
  passages: [Passage],
  reasons: [Reason?],
  cells: [Cell],
) {
  require reasons.size == passages.size
  require is_true_reason(reason, portal, drawn)
  require every exit in drawn { is_drawn(exit, passages, reasons) }
  claim not has_room_for(portal, passages, reasons, cells)

  match reason {
    :contradiction(axis, ring) => {
      no_map_draws(axis, ring, cells)
      prove if has_room_for(portal, passages, reasons, cells) {
        every step in drawn { points_truly(step, cells) }
      }
    }
    // The holder is drawn, and has a side that the portal needs.
    :collision(wanted, holder) => {
      prove uses_side(portal, wanted.from, wanted.direction)
        and uses_side(holder, wanted.from, wanted.direction)
    }
  }
}

// No map at all could draw every exit of a ring that's named as a contradiction.
pub proof fn no_map_draws(axis: Axis, ring: [Exit], cells: [Cell]) {
  claim if is_impossible_ring(axis, ring) {
    any step in ring { not points_truly(step, cells) }
  }

  if is_impossible_ring(axis, ring) and every step in ring { points_truly(step, cells) } {
    heading = if ring.any(step => step.direction.along(axis) > 0) { 1 } else { -1 }
    walk_gets_somewhere(axis, heading, ring, cells, ring.size - 1)
  }
}

spec fn progress(axis: Axis, heading: Int, cell: Cell) -> Int {
  coordinate = match axis {
    :column => cell.column
    :row => cell.row
    :floor => cell.floor
  }

  if heading > 0 { coordinate } else { -coordinate }
}

// A walk that never turns back has gained ground by step `last`, if any step so far has moved.
proof fn walk_gets_somewhere(axis: Axis, heading: Int, walk: [Exit], cells: [Cell], last: Int) {
  require 0 <= last < walk.size, heading == 1 or heading == -1
  require every step in walk { points_truly(step, cells) }
  require every step in walk { step.direction.along(axis) != -heading }
  require every step in walk { axis == :floor or not step.direction.is_stair() }
  require every at in 1..walk.size { walk[at - 1].to == walk[at].from }

  spec gain =
    progress(axis, heading, cells[walk[last].to]) - progress(axis, heading, cells[walk[0].from])
  claim gain >= 0
  claim every at in 0..=last {
    if walk[at].direction.along(axis) != 0 { gain > 0 }
  }

  if last > 0 { walk_gets_somewhere(axis, heading, walk, cells, last - 1) }
}
