// The line that a corridor follows on the sheet.
import ./compass { Direction }
import ./sheet { Point, Rect, Sheet }
import ./world { Exit }

// A corridor leaves by the side or corner that its direction names, and enters by the opposite one.
pub fn of(sheet: Sheet, exit: Exit) -> List<Point> {
  [
    door(sheet.boxes[exit.from], exit.direction),
    door(sheet.boxes[exit.to], exit.direction.opposite()),
  ]
}

fn door(box: Rect, side: Direction) -> Point {
  Point {
    x: [box.left, box.center().x, box.right()][side.columns + 1],
    y: [box.top, box.center().y, box.bottom()][side.rows + 1],
  }
}
