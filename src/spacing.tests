type Item = Int where 0 <= it < 5
type Least = Int where 0 <= it <= 2
data Wish { before: Item, after: Item, least: Least }

fn is_satisfied(gaps: [Gap], positions: [Int]) -> Bool {
  gaps.all(gap => positions[gap.after] - positions[gap.before] >= gap.least)
}

fn Spacing.strain(self, pulls: [Pull]) -> Int {
  pulls.sum(pull => pull.strength * (@positions[pull.after] - @positions[pull.before]))
}

test "a gap is either satisfied, or refused for an impossible ring" (wishes: List<Wish>) {
  var spacing = Spacing(List.filled(5, 0))
  for wish in wishes {
    gap = Gap { before: wish.before, after: wish.after, least: wish.least }
    earlier = spacing
    spacing.add(gap) catch blocked {
      expect spacing.positions == earlier.positions and spacing.gaps == earlier.gaps
      var ring: List<Gap> = [gap]
      for index in blocked.chain { ring.push(spacing.gaps[index]) }
      for at, link in ring { expect link.after == ring[(at + 1) % ring.size].before }
      expect ring.any(link => link.least > 0)
      continue
    }

    expect is_satisfied(earlier.gaps + [gap], spacing.positions)
  }
}

test "tightening finds the least strain" (wishes: List<Wish>) {
  forward = wishes.filter(wish => wish.before < wish.after)
  gaps = forward.map(wish => Gap { before: wish.before, after: wish.after, least: 1 })
  pulls = forward.map(wish => Pull { before: wish.before, after: wish.after, strength: wish.least })
  var spacing = Spacing.pushed_apart([0, 7, 3, 20, 11], gaps)
  spacing.tighten(pulls)
  expect is_satisfied(gaps, spacing.positions)

  // Five items never need more than five places, so this tries every arrangement.
  for code in 0..3125 {
    other = [code % 5, code / 5 % 5, code / 25 % 5, code / 125 % 5, code / 625]
    if is_satisfied(gaps, other) { expect spacing.strain(pulls) <= Spacing(other).strain(pulls) }
  }
}
