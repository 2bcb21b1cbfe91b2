// The zones and exits of a game.
import ./compass { Axis, Direction }

// A zone's position in `World.names`.
pub type Zone = Size

pub data Exit { from: Zone, direction: Direction, to: Zone }

// The exit that would come straight back, whether or not the world has it.
pub fn Exit.reversed(self) -> Exit {
  Exit { from: @to, direction: @direction.opposite(), to: @from }
}

// This exit or its reverse, whichever doesn't go backward along the axis.
pub fn Exit.facing_forward(self, axis: Axis) -> Exit {
  if @direction.along(axis) < 0 { @reversed() } else { self }
}

// All that a player has to go by, unless they're told where the exit leads.
pub fn Exit.way_out(self) -> (Zone, Direction) { (@from, @direction) }

pub fn Exit.ends(self) -> (Int, Int) { (@from, @to) }

pub type World {
  pub readonly names: List<Text>,      // in order of first mention
  pub readonly exits: Map<Exit, Int>,  // each with the first line that gives it
}
  claim every exit, _ in @exits { exit.from < @names.size and exit.to < @names.size }

pub fn World.new(take names: List<Text>, take exits: Map<Exit, Int>) -> World {
  proved require every exit, _ in exits { exit.from < names.size and exit.to < names.size }

  World { names, exits }
}

pub fn World.find(self, name: Str) -> Zone? {
  claim if result is some(zone) { zone < @names.size and @names[zone] == name }
  claim (result is none) == @names.all(known => known != name)

  @names.find_where(known => known == name)
}

pub fn World.line_of(self, exit: Exit) -> Int {
  @exits.get(exit) else panic("the exit is from the table")
}

// The same zones, but with no exit that leads into one of these.
pub fn World.avoiding(self, avoided: Set<Zone>) -> World {
  claim result.names == @names
  claim every exit, line in result.exits { @exits.get(exit) == line }
  claim every exit: Exit {
    result.exits.has(exit) == (@exits.has(exit) and not avoided.has(exit.to))
  }

  World { names: @names, exits: @exits.filter((exit, _) => not avoided.has(exit.to)) }
}

// Each zone and direction that has more than one exit.
pub fn World.forks(self) -> Set<(Zone, Direction)> {
  claim every exit, _ in @exits {
    if not result.has(exit.way_out()) { @is_only_exit(exit) }
  }

  var last_ends = Map<(Zone, Direction), Zone>(), forks = Set<(Zone, Direction)>()
  for exit, _ in @exits { last_ends[exit.way_out()] = exit.to }
  for exit, _ in @exits {
    invariant every done, _ in @exits {
      _rest.has(done) or last_ends.get(done.way_out()) == done.to or forks.has(done.way_out())
    }

    if last_ends.get(exit.way_out()) != exit.to { forks.add(exit.way_out()) }
  }

  forks
}

pub spec fn World.is_only_exit(self, exit: Exit) -> Bool {
  every other, _ in @exits {
    if other.from == exit.from and other.direction == exit.direction { other == exit }
  }
}
