// The terms and lemmas that only the counter's proofs use.
part of rainflow

// The standard discards a point when it counts a half cycle, where this counter leaves it at the
// foot of the stack. The swings grow up to the standard's starting point, and shrink after it.
spec fn is_in_step(tally: astm.Tally, stack: [Stress], full: [Range]) -> Bool {
  start = tally.half.size
  tally.full == full.map(range => Int(range))
    and (start == 0 or start < stack.size)
    and tally.open == stack[start..]
    and (every i in 0..start { tally.half[i] == distance(stack[i], stack[i + 1]) })
    and every i in start + 2..stack.size {
      distance(stack[i - 2], stack[i - 1]) > distance(stack[i - 1], stack[i])
    }
}

// Whether the swing that ends at `start` is no larger than the next one.
spec fn grows_at(points: [Stress], start: Int) -> Bool {
  start == 0
    or (0 < start < points.size - 1
      and distance(points[start - 1], points[start]) <= distance(points[start], points[start + 1]))
}

// A lap is as long wherever it starts.
proof fn travel_of_lap(points: [Stress], start: Size) {
  require start < points.size
  claim travel(points[start..] + points[..start + 1]) == travel(points + [points[0]])
}

// With no full cycle left, a swing that's as large as the one before it spans all before it.
proof fn growing_swing_spans_all(points: [Stress]) {
  require zigzags(points), has_no_full_cycle(points)
  require points is [.., a, b, c] and distance(a, b) <= distance(b, c)
  claim every point in points {
    point <= max(points[points.size - 2], points[points.size - 1])
  }

  if points.size > 3 { growing_swing_spans_all(points[..points.size - 1]) }
}

// What's left of a lap goes down from the top and back again, so no range in it hides another.
proof fn each_range_is_a_swing(points: [Stress], top: Stress, least: Int) {
  require least > 0, zigzags(points), has_no_full_cycle(points)
  require points.first() == top, points.last() == top, every point in points { point <= top }
  claim swings.count(swings.rising_at(top), points, least)
    == astm.ranges(points).count(range => range >= least)

  if points.size >= 3 {
    earlier = points[..points.size - 2]
    if points.size > 3 { growing_swing_spans_all(points[..points.size - 1]) }
    prove earlier.last() == top
    each_range_is_a_swing(earlier, top, least)
    swings.forgets_at_top(swings.rising_at(top), earlier, top, least)
  }
}

proof fn drawn_with_point(after: [Stress], before: [Stress], points: [Stress], point: Stress) {
  require is_drawn_from(before, points), is_drawn_from(after, before + [point])
  claim is_drawn_from(after, points + [point])
}
