// How much work a layout may spend on looks. It's counted in steps and not by the clock, so that a
// table always gives the same picture. Where it runs out, the map is only less neat.
//
// The whole scheme is this:
// 1. The islands share the map's effort by their numbers of zones. Small ones go first, and each
//    passes on what it doesn't spend.
// 2. An island is untangled, and then compacted with what's left. Compacting puts fences around the
//    diagonals, and both tighten the lanes again and again. As any of those jobs begins, it gets a
//    share of what the island has left, by `Effort.limit`.
// 3. Untangling also stops once it has spent `most_tracing` on tracing, whatever its share is.
// 4. The floors are tightened just once. For that they have a map's effort of their own.
//
// A job looks at its limit only between pieces of work, so it may overspend, even to below 0.

// These take a few seconds.
const steps_per_map = 200_000_000

// Only an island of many thousands of zones spends this many steps on tracing.
const most_tracing = 20_000_000

// Pushing a lane takes about as long as this many steps.
const steps_to_push = 3

// After a round of tracing, settling the lanes takes about this many steps for each piece.
const steps_to_settle = 8

// The steps that are left, and those that went on tracing.
pub type Effort { left: Int, traced: Int = 0 }

pub type Job = untangling | fencing | tightening

// A job stops when only this many steps are left.
pub type Limit { reserve: Int }

pub fn Effort.new(steps: Int = steps_per_map) -> Effort { Effort { left: steps } }

// Sets aside the share of an island that has this many of the zones that aren't laid out yet.
pub fn Effort.split_off(edit self, zones: Size, zones_left: Size) -> Effort {
  share = @left * zones / zones_left
  @left -= share
  Effort(share)
}

pub fn Effort.take_back(edit self, unspent: Effort) { @left += unspent.left }

// The limit for a job that begins now. Untangling may spend half of what's left, which includes the
// tightening that it does. Fencing may spend a quarter, and tightening a third.
pub fn Effort.limit(self, job: Job) -> Limit {
  reserve = match job {
    :untangling => @left / 2
    :fencing => @left * 3 / 4
    :tightening => @left - @left / 3
  }

  Limit { reserve }
}

pub fn Effort.is_within(self, limit: Limit) -> Bool { @left > limit.reserve }

pub fn Effort.may_trace(self, limit: Limit) -> Bool { @is_within(limit) and @traced < most_tracing }

pub fn Effort.spend(edit self, steps: Int) { @left -= steps }

pub fn Effort.spend_on_pushes(edit self, pushes: Int) { @spend(steps_to_push * pushes) }

pub fn Effort.spend_on_tracing(edit self, places: Int, pieces: Size) {
  steps = places + steps_to_settle * pieces
  @traced += steps
  @spend(steps)
}

test "a job may spend just its share of what's left" {
  (job, share) = each((Job.untangling, 60), (Job.fencing, 30), (Job.tightening, 40))
  var effort = Effort(120)
  limit = effort.limit(job)
  effort.spend(share - 1)
  expect effort.is_within(limit)
  effort.spend(1)
  expect not effort.is_within(limit)
}

test "an island passes on what it doesn't spend" {
  var effort = Effort(100)
  var first = effort.split_off(1, 5)
  first.spend(4)
  effort.take_back(first)
  expect effort.split_off(2, 4) == Effort(48)
}

test "tracing stops at its own limit, for just that island" {
  var effort = Effort()
  var first = effort.split_off(1, 2)
  limit = first.limit(:untangling)
  first.spend_on_tracing(most_tracing, 0)
  expect first.is_within(limit) and not first.may_trace(limit)

  effort.take_back(first)
  second = effort.split_off(1, 1)
  expect second.may_trace(second.limit(:untangling))
}
