// Rainflow counting as ASTM E1049 words it, which is also how the old counter works. Only claims
// use this module. It shares no code with the new counter, so that one slip can't change both.
import ./units { Stress }

// The ranges of the cycles that have been counted, and the points that haven't been discarded.
pub spec data Tally { full: List<Int>, half: List<Int>, open: List<Stress> }

pub spec fn cycles(samples: [Stress]) -> Tally {
  tally = read_points(reversals(samples))

  // Each range that's left at the end is a half cycle.
  Tally { full: tally.full, half: tally.half + ranges(tally.open), open: [] }
}

// The range from each point to the next.
pub spec fn ranges(points: [Stress]) -> [Int] {
  claim result.size == max(points.size - 1, 0)
  claim every i in 0..result.size { result[i] == (Int(points[i + 1]) - points[i]).abs() }

  [.., a, b] = points else return []
  ranges(points[..points.size - 1]) + [(Int(b) - a).abs()]
}

// The first sample, each peak and valley, and the last sample if the stress has moved.
pub spec fn reversals(samples: [Stress]) -> [Stress] {
  if slope(samples) == 0 { turns(samples) } else { turns(samples) + [samples[samples.size - 1]] }
}

// The first sample, and each one after which the stress goes back the way that it came.
spec fn turns(samples: [Stress]) -> [Stress] {
  [.., previous, _] = samples else return samples
  earlier = samples[..samples.size - 1]
  has_turned = slope(earlier) != 0 and slope(samples) != slope(earlier)
  if has_turned { turns(earlier) + [previous] } else { turns(earlier) }
}

// It's 1 if the stress last moved up, -1 if it last moved down, and 0 if it never has.
pub spec fn slope(samples: [Stress]) -> Int {
  claim -1 <= result <= 1 and (result == 0 or samples.size >= 2)

  [.., a, b] = samples else return 0
  if a < b { 1 } else if a > b { -1 } else { slope(samples[..samples.size - 1]) }
}

pub spec fn read_points(points: [Stress]) -> Tally {
  point = points.last() else return Tally { full: [], half: [], open: [] }
  read_point(read_points(points[..points.size - 1]), point)
}

// The three-point rule. The standard calls the latest range X, and the one before it Y.
pub spec fn read_point(tally: Tally, point: Stress) -> Tally {
  decreases tally.open.size

  waiting = Tally { ..tally, open: tally.open + [point] }
  [.., a, b] = tally.open else return waiting
  x = (Int(point) - b).abs()
  y = (Int(b) - a).abs()
  if x < y { return waiting }

  // If Y holds the starting point, it's a half cycle, and the start moves to its second point.
  if tally.open.size == 2 {
    return Tally { ..tally, half: tally.half + [y], open: [b, point] }
  }

  read_point(
    Tally { ..tally, full: tally.full + [y], open: tally.open[..tally.open.size - 2] },
    point,
  )
}
