// Lets the gaps pull their items together, as far as they can.
//
// A gap pulls its ends together by its strength, and holds them apart by its load, which it can
// have only with no slack. When these balance on every item, no positions are better. The loads are
// a flow, which this finds by successive shortest paths. They're kept from one call to the next, so
// a small change takes little work.
part of spacing

// A gap, as seen from one of its ends.
data Link { gap: u32, other: u32, least: u32, is_forward: Bool }

// What one call of `tighten` knows about each item.
type Balance {
  links: List<List<Link>>,
  forces: List<Int>,       // how hard it's pulled and pressed forward, on balance
  delays: List<Int>,       // in `advance`, how far the first item goes before this one has to
  reached_by: List<Size>,  // the gap that gave it that delay
}

const unreached = Int.max_value()

// Moves items until the strain, which is the sum of each gap's length times its strength, is the
// least that the gaps allow, or until it has spent its share of the effort.
//
// Only distances matter, so items only move forward, and no further than they have to. Afterward
// the lowest position is 0.
pub fn Spacing.tighten(edit self, edit effort: Effort) {
  limit = effort.limit(:tightening)
  var balance = @balance()

  // Small moves come first, so that the effort doesn't all go on one corner of a large map.
  var pulled = List.filled_by(@positions.size, item => Size(item)), most_moved = 16
  while not pulled.is_empty() and effort.is_within(limit) {
    for item in pulled {
      while balance.forces[item] > 0 and effort.is_within(limit) {
        last = @advance(item, most_moved, edit balance, edit effort) else break
        @bear(item, last, edit balance)
      }
    }

    pulled.retain(item => balance.forces[item] > 0)
    most_moved *= 8
  }

  @start_at_zero()
}

// Takes the load off each gap that has slack, and adds up what's then left on each item.
fn Spacing.balance(edit self) -> Balance {
  count = @positions.size
  var links = List.filled_by(count, _ => List<Link>()), forces = List.filled(count, 0)
  for index, gap in @gaps {
    if @slack(gap) > 0 { @loads[index] = 0 }
    forces[gap.before] += gap.strength - @loads[index]
    forces[gap.after] -= gap.strength - @loads[index]
    link = Link { gap: u32(index), other: u32(gap.after), least: u32(gap.least), is_forward: true }
    links[gap.before].push(link)
    links[gap.after].push(Link { ..link, other: u32(gap.before), is_forward: false })
  }

  Balance {
    links,
    forces,
    delays: List.filled(count, unreached),
    reached_by: List.filled(count, 0),
  }
}

// Moves an item forward. It takes along those that it comes to press on, and those behind that have
// a load on it, and so on, until they meet one with a backward force. Returns that one, or none if
// it stopped because too many were moving.
fn Spacing.advance(
  edit self,
  first: Size,
  most_moved: Int,
  edit balance: Balance,
  edit effort: Effort,
) -> Size? {
  var reached: List<Size> = [first], moving: List<Size> = [first], next = 0
  var ahead = Heap<(Int, Size)>(), distance = 0
  balance.delays[first] = 0
  while balance.forces[moving[next]] >= 0 and next < most_moved {
    item = moving[next]
    next += 1
    effort.spend(1 + balance.links[item].size)
    for link in balance.links[item] {
      other = Size(link.other)
      if balance.delays[other] <= distance { continue }
      if not link.is_forward and @loads[link.gap] == 0 { continue }
      slack = if link.is_forward {
        @positions[other] - @positions[item] - Int(link.least)
      } else {
        0
      }

      if distance + slack >= balance.delays[other] { continue }

      if balance.delays[other] == unreached { reached.push(other) }
      balance.delays[other] = distance + slack
      balance.reached_by[other] = Size(link.gap)
      if slack == 0 { moving.push(other) } else { ahead.push((distance + slack, other), is_sooner) }
    }

    while next == moving.size {
      (delay, met) = ahead.pop(is_sooner) else panic("a gap limits every pull")
      if delay > balance.delays[met] { continue }
      distance = delay
      moving.push(met)
    }
  }

  for item in reached {
    @positions[item] += max(distance - replace(edit balance.delays[item], unreached), 0)
  }

  if balance.forces[moving[next]] < 0 { moving[next] } else { none }
}

fn is_sooner(a: (Int, Size), b: (Int, Size)) -> Bool { a < b }

// Passes as much of the first item's force to the last as the gaps between them can take.
fn Spacing.bear(edit self, first: Size, last: Size, edit balance: Balance) {
  var force = min(balance.forces[first], -balance.forces[last])
  var pressed = List<Size>(), eased = List<Size>(), item = last
  while item != first {
    index = balance.reached_by[item]
    if @gaps[index].after == item {
      pressed.push(index)
      item = @gaps[index].before
    } else {
      eased.push(index)
      force = min(force, @loads[index])
      item = @gaps[index].after
    }
  }

  for index in pressed { @loads[index] += force }
  for index in eased { @loads[index] -= force }
  balance.forces[first] -= force
  balance.forces[last] += force
}
