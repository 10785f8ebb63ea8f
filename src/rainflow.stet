// The new rainflow counter. It looks at four points at a time where the old one looks at three,
// and breaks ties so that both give the counts of ASTM E1049.
part proofs/rainflow

import ./astm
import ./swings
import ./units { Range, Stress }

// Each step from one leftover point to the next is a half cycle.
pub data Cycles { full: List<Range>, leftover: List<Stress> }

// How far the stress moves in all, up and down.
spec fn travel(points: [Stress]) -> Int {
  n = points.size
  if n < 2 {
    0
  } else {
    travel(points[..n - 1]) + (Int(points[n - 1]) - points[n - 2]).abs()
  }
}

// The stress changes at every step, and changes direction at every point between the two ends.
spec fn zigzags(points: [Stress]) -> Bool {
  (every i in 1..points.size { points[i - 1] != points[i] }) and every i in 2..points.size {
    (points[i - 2] < points[i - 1]) == (points[i - 1] > points[i])
  }
}

// It has the same first and last points, and no new ones.
spec fn is_drawn_from(points: [Stress], samples: [Stress]) -> Bool {
  points.first() == samples.first()
    and points.last() == samples.last()
    and every point in points { samples.has(point) }
}

pub spec fn is_level(samples: [Stress]) -> Bool {
  every sample in samples { sample == samples[0] }
}

fn distance(a: Stress, b: Stress) -> Range { max(a, b) - min(a, b) }

// The first and last samples count too, and a level stretch counts once.
fn peaks_and_valleys(samples: [Stress]) -> List<Stress> {
  claim result == astm.reversals(samples)
  claim zigzags(result) and is_drawn_from(result, samples)
  claim travel(result) == travel(samples)
  claim swings.reduces_to(samples, [], result)
  claim (result.size < 2) == is_level(samples)

  var points = List<Stress>()
  for at, sample in samples {
    invariant zigzags(points) and is_drawn_from(points, samples[..at])

    // The last point stands in for the latest sample, until the stress turns and it becomes final.
    invariant points == astm.reversals(samples[..at])
    invariant astm.slope(samples[..at])
      == if points is [.., a, b] { (Int(b) - a).sign() } else { 0 }

    // Dropping a point on a slope or a level stretch doesn't shorten the way.
    invariant travel(points) == travel(samples[..at])

    proof swings.reduces_with_sample(samples[..at], points, sample)
    if points.last() == sample { continue }
    n = points.size
    keeps_direction = n >= 2 and (points[n - 2] < points[n - 1]) == (points[n - 1] < sample)
    if keeps_direction { points[n - 1] = sample } else { points.push(sample) }
  }

  points
}

// Whether the swing from b to c is a full cycle inside the one from a to d. The first test is
// strict, because the standard counts equal swings at the start of a record as half cycles.
fn encloses(a: Stress, b: Stress, c: Stress, d: Stress) -> Bool {
  distance(a, b) > distance(b, c) and distance(b, c) <= distance(c, d)
}

pub fn count(samples: [Stress]) -> Cycles {
  // **These are the standard's cycles,** one for one.
  claim result.full.map(range => Int(range)) == astm.cycles(samples).full
  claim astm.ranges(result.leftover) == astm.cycles(samples).half

  // **No swing is lost or counted twice.** A full cycle goes there and back.
  claim 2 * result.full.sum() + travel(result.leftover) == travel(samples)

  // The same goes for the swings of each size.
  claim swings.reduces_to(samples, result.full, result.leftover)

  // No full cycle is left among the half cycles.
  claim zigzags(result.leftover) and has_no_full_cycle(result.leftover)
  claim not result.full.has(0)
  claim is_drawn_from(result.leftover, samples)

  // There's nothing to count just when the stress never changes.
  claim (result.leftover.size < 2) == is_level(samples)
  claim if is_level(samples) { result.full.is_empty() }

  points = peaks_and_valleys(samples)
  var full = List<Range>(), stack = List<Stress>()
  for at, point in points {
    invariant 2 * full.sum() + travel(stack) == travel(points[..at])
    invariant is_in_step(astm.read_points(points[..at]), stack, full)
    invariant grows_at(stack, astm.read_points(points[..at]).half.size)
    invariant swings.reduces_to(points[..at], full, stack)

    spec before = stack
    push_point(edit stack, edit full, point, proof_only(points[..at]))
    proof drawn_with_point(stack, before, points[..at], point)
  }

  Cycles { full, leftover: stack }
}

spec fn has_no_full_cycle(points: [Stress]) -> Bool {
  every i in 3..points.size {
    not encloses(points[i - 3], points[i - 2], points[i - 1], points[i])
  }
}

// Takes each cycle that the new point completes off the stack, and then puts the point on it.
// `earlier` is the points before this one.
fn push_point(
  edit stack: List<Stress>,
  edit full: List<Range>,
  point: Stress,
  earlier: ProofOnly<List<Stress>>,
) {
  spec tally = astm.read_points(earlier)
  proved require zigzags(stack + [point]) and has_no_full_cycle(stack)
  proved require is_in_step(tally, stack, full) and grows_at(stack, tally.half.size)
  proved require swings.reduces_to(earlier + [point], full, stack + [point])
  claim swings.reduces_to(earlier + [point], full, stack)
  claim is_in_step(astm.read_point(tally, point), stack, full)
  claim grows_at(stack, astm.read_point(tally, point).half.size)
  claim zigzags(stack) and has_no_full_cycle(stack) and is_drawn_from(stack, old stack + [point])
  claim (stack.size >= 2) == (old stack.size >= 1)
  claim full.has(0) == (old full).has(0)
  claim if (old stack).last() is some(top) { (stack[stack.size - 2] < point) == (top < point) }
  claim 2 * full.sum() + travel(stack) == 2 * (old full).sum() + travel(old stack + [point])

  spec var standard = tally
  while stack is [.., a, b, c] and encloses(a, b, c, point) {
    invariant is_in_step(standard, stack, full) and grows_at(stack + [point], standard.half.size)
    invariant astm.read_point(standard, point) == astm.read_point(tally, point)
    invariant swings.reduces_to(earlier + [point], full, stack + [point])
    invariant zigzags(stack + [point]) and has_no_full_cycle(stack)
    invariant stack.is_prefix_of(old stack) and stack.first() == (old stack).first()
    invariant if (old stack).last() is some(top) {
      (stack[stack.size - 1] < point) == (top < point)
    }

    invariant 2 * full.sum() + travel(stack + [point])
      == 2 * (old full).sum() + travel(old stack + [point])

    proof swings.drops_cycle(earlier + [point], full, stack, point, distance(b, c))
    full.push(distance(b, c))
    stack.truncate(stack.size - 2)
    spec standard = astm.Tally {
      ..standard,
      full: standard.full + [Int(distance(b, c))],
      open: standard.open[..standard.open.size - 2],
    }
  }

  stack.push(point)
}

pub fn Cycles.half(self) -> List<Range> {
  claim result.map(range => Int(range)) == astm.ranges(@leftover)
  claim result.sum() == travel(@leftover)

  var ranges = List<Range>()
  for i in 1..@leftover.size {
    invariant ranges.sum() == travel(@leftover.first_items(i))

    ranges.push(distance(@leftover[i - 1], @leftover[i]))
  }

  ranges
}

// How many half cycles have a range of `least` or more, where a full cycle is two.
pub spec fn Cycles.halves_from(self, least: Int) -> Int {
  2 * @full.count(range => range >= least) + astm.ranges(@leftover).count(range => range >= least)
}

// The same, for those of exactly this range.
pub spec fn Cycles.halves_of(self, range: Int) -> Int {
  claim result >= 0
  claim result == @halves_from(range) - @halves_from(range + 1)

  2 * @full.count(each_range => each_range == range)
    + astm.ranges(@leftover).count(each_range => each_range == range)
}

// Whether, for each size, these are the full cycles of `counted` and the swings that its leftover
// points make in a pass.
pub spec fn Cycles.closes(self, counted: Cycles) -> Bool {
  every least: Int {
    if least > 0 {
      @halves_from(least)
        == 2 * counted.full.count(range => range >= least)
          + swings.per_pass(counted.leftover, least)
    }
  }
}

// Returns the cycles in each pass of a record that begins again whenever it ends. The leftover
// half cycles then pair up into whole ones. Damage is taken from these, since a record's own half
// cycles do less than they would in the middle of a longer record of the same traffic.
pub fn Cycles.repeating(self) -> Cycles {
  require not @leftover.is_empty()

  // The only swing that's added is the step from the last sample back to the first.
  claim 2 * result.full.sum() + travel(result.leftover)
    == 2 * @full.sum() + travel(@leftover + [@leftover[0]])

  // **It closes the right cycles.**
  claim result.closes(self)
  claim if not @full.has(0) { result.halves_of(0) == 0 }

  // A lap from the highest point back to itself leaves no swing open.
  highest = @leftover.find_max_by(point => point) else panic("there's a leftover point")
  lap = @leftover[highest..] + @leftover[..highest + 1]
  proof travel_of_lap(@leftover, highest)
  closed = count(lap)
  prove every least: Int {
    if least > 0 {
      closed.halves_from(least) == swings.per_pass(@leftover, least)
    }
  } by {
    swings.per_pass_is_lap(@leftover, highest, least)
    swings.count_of_reduced(
      swings.rising_at(@leftover[highest]),
      lap,
      closed.full,
      closed.leftover,
      least,
    )
    each_range_is_a_swing(closed.leftover, @leftover[highest], least)
  }

  Cycles { full: @full + closed.full, leftover: closed.leftover }
}
