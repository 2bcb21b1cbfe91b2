// Turns cells into pixels: a panel for each floor, and a box for each zone.
import ./atlas { Atlas }
import ./compass { Cell }
import ./lettering
import ./marks { Mark }
import ./shelves { Extent }
import ./world { Zone }

pub const name_size = 12
pub const line_height = 14
pub const mark_size = 10
const mark_height = 16
const mark_gap = 3
const zone_width = 116
const padding = 7
const inner_width = zone_width - 2 * padding
const least_height = 42
const panel_margin = 28
const panel_heading = 30

pub data Point { x: Int, y: Int }
pub data Rect { left: Int, top: Int, width: Int, height: Int }

pub fn Rect.right(self) -> Int { @left + @width }
pub fn Rect.bottom(self) -> Int { @top + @height }
pub fn Rect.center(self) -> Point { Point { x: @left + @width / 2, y: @top + @height / 2 } }

pub fn Rect.grown(self, by: Int) -> Rect {
  Rect { left: @left - by, top: @top - by, width: @width + 2 * by, height: @height + 2 * by }
}

// What's inside a zone's box: its name, and rows of marks below that.
pub data Face { lines: List<Text>, marks: List<PlacedMark>, height: Int }

// The box is measured from the middle of the face's top edge.
pub data PlacedMark { mark: Mark, box: Rect }

fn Face.new(name: Str, marks: [Mark]) -> Face {
  lines = lettering.wrap(name, name_size, inner_width)
  var placed = List<PlacedMark>(), height = lines.size * line_height
  widest = marks.map(mark => lettering.width(mark.caption(), mark_size)).max() else 0
  pitch = widest + 10 + mark_gap
  for row in marks.chunks(max((inner_width + mark_gap) / pitch, 1)) {
    for index, mark in row {
      left = index * pitch - (row.size * pitch - mark_gap) / 2
      box = Rect { left, top: height + mark_gap, width: pitch - mark_gap, height: mark_height }
      placed.push(PlacedMark { mark, box })
    }

    height += mark_gap + mark_height
  }

  Face { lines, marks: placed, height }
}

// Row n reaches from row_tops[n] to a gutter before row_tops[n + 1].
pub data Panel { floor: Int, frame: Rect, gutter: Int, row_tops: List<Int>, occupied: Set<Cell> }

pub fn Panel.column_pitch(self) -> Int { zone_width + @gutter }

pub data Sheet { extent: Extent, panels: List<Panel>, boxes: List<Rect>, faces: List<Face> }

pub fn Sheet.panel(self, floor: Int) -> read Panel {
  @panels[@panels.partition_point(panel => panel.floor > floor)]
}

// The highest floor comes first. `gutter` is the space between one zone's box and the next.
pub fn measure(atlas: Atlas, gutter: Int) -> Sheet {
  cells = atlas.cells
  zone_marks = marks.by_zone(atlas)
  faces = List.filled_by(cells.size, zone => Face(atlas.world.names[zone], zone_marks[zone]))
  by_floor = List.filled_by(cells.size, zone => Zone(zone)).group_by(zone => cells[zone].floor)
  floors = by_floor.entry_list().sorted_by(entry => -entry.key)

  var panels = floors.map(entry => measure_panel(atlas, faces, entry.key, entry.value, gutter))
  packing = shelves.pack(
    panels.map(panel => Extent { width: panel.frame.width, height: panel.frame.height }),
    20,
  )

  var boxes = List.filled(cells.size, Rect { left: 0, top: 0, width: 0, height: 0 })
  for index, corner in packing.corners {
    edit panel = panels[index]
    room = packing.room(index)
    panel.frame = Rect {
      left: corner.left,
      top: corner.top,
      width: room.width,
      height: room.height,
    }

    for zone in floors[index].value {
      boxes[zone] = panel.cell(cells[zone].column, cells[zone].row)
    }
  }

  Sheet { extent: packing.extent, panels, boxes, faces }
}

// Each row is as tall as its fullest zone, so the gutters between boxes are straight.
fn measure_panel(atlas: Atlas, faces: [Face], floor: Int, zones: [Zone], gutter: Int) -> Panel {
  var heights = List<Int>(), columns = 0
  for zone in zones {
    cell = atlas.cells[zone]
    heights.grow_to(cell.row + 1, least_height)
    heights[cell.row] = max(heights[cell.row], faces[zone].height + 2 * padding)
    columns = max(columns, cell.column + 1)
  }

  var row_tops: List<Int> = [panel_heading + panel_margin]
  for row, height in heights { row_tops.push(row_tops[row] + height + gutter) }

  width = columns * (zone_width + gutter) - gutter + 2 * panel_margin
  height = row_tops[heights.size] - gutter + panel_margin
  occupied = Set.of(zones.map(zone => atlas.cells[zone]))
  Panel { floor, frame: Rect { left: 0, top: 0, width, height }, gutter, row_tops, occupied }
}

// The box that a zone in this cell would have.
pub fn Panel.cell(self, column: Int, row: Int) -> Rect {
  Rect {
    left: @frame.left + panel_margin + column * @column_pitch(),
    top: @frame.top + @row_tops[row],
    width: zone_width,
    height: @row_tops[row + 1] - @row_tops[row] - @gutter,
  }
}
