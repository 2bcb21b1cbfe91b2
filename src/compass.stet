// Directions, and what each one says about the cells at the two ends of an exit.

// Columns count eastward, rows southward and floors upward.
pub type Axis = column | row | floor

pub data Cell { column: Int, row: Int, floor: Int }

pub type Sign = Int where -1 <= it <= 1

pub table Direction | short: Str | columns: Sign | rows: Sign | floors: Sign {
  north             | "N"        | 0             | -1         | 0
  northeast         | "NE"       | 1             | -1         | 0
  east              | "E"        | 1             | 0          | 0
  southeast         | "SE"       | 1             | 1          | 0
  south             | "S"        | 0             | 1          | 0
  southwest         | "SW"       | -1            | 1          | 0
  west              | "W"        | -1            | 0          | 0
  northwest         | "NW"       | -1            | -1         | 0
  up                | "U"        | 0             | 0          | 1
  down              | "D"        | 0             | 0          | -1
}

// Reads a name or its initials in any case, such as "north", "NE" or "South-West".
pub fn Direction.read(text: Str) -> Direction? {
  word = text.replace("-", "").replace(" ", "")
  for direction in Direction.all {
    if word.equals_no_case_ascii(direction.name) or word.equals_no_case_ascii(direction.short) {
      return direction
    }
  }

  none
}

pub fn Direction.along(self, axis: Axis) -> Sign {
  match axis {
    :column => @columns
    :row => @rows
    :floor => @floors
  }
}

pub fn Direction.is_stair(self) -> Bool { @floors != 0 }

// Whether it says anything about the axis. A stair may come out anywhere on its floor.
pub fn Direction.binds(self, axis: Axis) -> Bool { axis == :floor or not @is_stair() }

pub fn Direction.is_diagonal(self) -> Bool { @columns != 0 and @rows != 0 }

// The direction in which an axis counts.
pub table forward(axis: Axis) -> Direction {
  :column => :east
  :row    => :south
  :floor  => :up
}

pub fn Direction.opposite(self) -> Direction {
  claim every axis: Axis { result.along(axis) == -@along(axis) }

  match self {
    :north => :south
    :northeast => :southwest
    :east => :west
    :southeast => :northwest
    :south => :north
    :southwest => :northeast
    :west => :east
    :northwest => :southeast
    :up => :down
    :down => :up
  }
}

test "a direction can be spelled in several ways" {
  expect Direction.read(each("northeast", "NE", "ne", "North-East", "north east")) == :northeast
  expect Direction.read("d") == :down
  expect Direction.read(each("", "-", "in", "nne")) is none
}
