// The terms and lemmas that only the counter's proofs use.
part of rainflow

// The standard discards a point when it counts a half cycle, where this counter leaves it at the
// foot of the stack. The swings grow up to the standard's starting point, and shrink after it.
spec fn is_in_step(tally: astm.Tally, stack: [Stress], full: [Range]) -> Bool {
  start = tally.half.size
  tally.full == full.map(range => Int(range))
    and (start == 0 or start < stack.size)
    and tally.open == stack[start..]
    and (every i in 0..start { tally.half[i] == distance(stack[i], stack[i + 1]) })
    and every i in start + 2..stack.size {
      distance(stack[i - 2], stack[i - 1]) > distance(stack[i - 1], stack[i])
    }
}

// Whether the swing that ends at `start` is no larger than the next one.
spec fn grows_at(points: [Stress], start: Int) -> Bool {
  start == 0
    or (0 < start < points.size - 1
      and distance(points[start - 1], points[start]) <= distance(points[start], points[start + 1]))
}

proof fn travel_of_joined(first: [Stress], second: [Stress]) {
  require not first.is_empty(), not second.is_empty()
  claim travel(first + second)
    == travel(first) + (Int(second[0]) - first[first.size - 1]).abs() + travel(second)

  if second.size > 1 { travel_of_joined(first, second[..second.size - 1]) }
}

// A lap is as long wherever it starts.
proof fn travel_of_lap(points: [Stress], start: Size) {
  require start < points.size
  claim travel(points[start..] + points[..start + 1]) == travel(points + [points[0]])

  travel_of_joined(points[start..], points[..start + 1])
}
