type Item = Int where 0 <= it < 5
type Least = Int where 0 <= it <= 2
data Wish { before: Item, after: Item, least: Least }

fn is_satisfied(gaps: [Gap], positions: [Int]) -> Bool {
  gaps.all(gap => positions[gap.after] - positions[gap.before] >= gap.least)
}

fn strain(gaps: [Gap], positions: [Int]) -> Int {
  gaps.sum(gap => gap.strength * (positions[gap.after] - positions[gap.before]))
}

test "a gap is either satisfied, or refused for an impossible ring" (wishes: List<Wish>) {
  var spacing = Spacing(List.filled(5, 0))
  for wish in wishes {
    gap = Gap { before: wish.before, after: wish.after, least: wish.least }
    earlier = spacing
    spacing.add(gap) catch blocked {
      expect spacing.positions == earlier.positions and spacing.gaps == earlier.gaps
      var ring: List<Gap> = [gap]
      for index in blocked.chain { ring.push(spacing.gaps[index]) }
      for at, link in ring { expect link.after == ring[(at + 1) % ring.size].before }
      expect ring.any(link => link.least > 0)
      continue
    }

    expect is_satisfied(earlier.gaps + [gap], spacing.positions)
  }
}

// Five items with these pulls on them, which haven't been tightened.
fn loose(wishes: [Wish]) -> Spacing {
  forward = wishes.filter(wish => wish.before < wish.after)
  Spacing.pushed_apart([0, 7, 3, 20, 11], forward.map(wish => Gap {
    before: wish.before,
    after: wish.after,
    least: 1,
    strength: wish.least,
  }))
}

// Tightening may spend a third of an effort.
fn Spacing.tighten_for(edit self, steps: Int) {
  var effort = Effort(3 * steps)
  @tighten(edit effort)
}

fn expect_least_strain(spacing: Spacing) {
  expect is_satisfied(spacing.gaps, spacing.positions)

  // Five items never need more than five places, so this tries every arrangement.
  for code in 0..3125 {
    other = [code % 5, code / 5 % 5, code / 25 % 5, code / 125 % 5, code / 625]
    if is_satisfied(spacing.gaps, other) {
      expect strain(spacing.gaps, spacing.positions) <= strain(spacing.gaps, other)
    }
  }
}

test "tightening finds the least strain" (wishes: List<Wish>) {
  var spacing = loose(wishes)
  spacing.tighten_for(1_000_000)
  expect_least_strain(spacing)
}

test "it finds it again once more gaps are added" (wishes: List<Wish>, later: List<Wish>) {
  var spacing = loose(wishes)
  for wish in later {
    spacing.tighten_for(1_000_000)
    spacing.add(Gap {
      before: wish.before,
      after: wish.after,
      least: min(wish.least, 1),
    }) catch _ {}
  }

  spacing.tighten_for(1_000_000)
  expect_least_strain(spacing)
}

test "tightening that's cut short keeps the gaps, and does no harm" (
  wishes: List<Wish>,
  effort: u8,
) {
  var spacing = loose(wishes)
  earlier = strain(spacing.gaps, spacing.positions)
  spacing.tighten_for(Int(effort))
  expect is_satisfied(spacing.gaps, spacing.positions)
  expect strain(spacing.gaps, spacing.positions) <= earlier
}
