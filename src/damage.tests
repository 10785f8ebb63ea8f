// The bolted curve gives 2 million cycles of 100 MPa, and an eighth as many of 200 MPa.
test "full cycles and half cycles add up by Miner's rule" {
  cycles = Cycles { full: [100_000, 200_000, 100_000, 1000], leftover: [0, 200_000, 100_000] }
  expect in_lives(total("bolted", cycles)).is_near((2.5 + 1.5 * 8.0) / 2e6, 1e-16)
}

test "ranges below the cutoff do no damage" {
  expect total("bolted", Cycles { full: [1, 40_000], leftover: [0, 40_000] }) == 0
}

test "the C module's code for a range that's off the curve isn't taken for damage" {
  expect total("bolted", Cycles {
    full: [100_000],
    leftover: [0, 600_001],
  }) fails Nonsense.impossible(600_001, _)
}

type OnCurve = Range where it <= 600_000

test "the total is what looking up each cycle by itself gives" (ranges: List<OnCurve>) {
  full = (ranges + ranges).map(range => Range(range))
  expected = full.sum(range => Legacy.damage_per_cycle("bolted", [range])[0])
  expect in_lives(total("bolted", Cycles { full, leftover: [] })).is_near(expected, 1e-14)
}

const two_cycles = Cycles { full: [20, 10], leftover: [] }

test "a value that can't be a share of a life is nonsense" {
  bad = each(F64.nan(), F64.infinity(), -F64.infinity(), -1e-300, 1.000001)
  Legacy.damage_per_cycle.answer_next(each([bad, 0.5], [0.0, bad]))
  expect total("plate", two_cycles) fails Nonsense.impossible(_, _)
}

test "less damage for a larger range is nonsense" {
  Legacy.damage_per_cycle.answer_next([1e-7, 0.0])
  expect total("plate", two_cycles) fails Nonsense.less_than_smaller_range(20, _)
}

test "the smallest damage still counts, and the largest still fits" {
  Legacy.damage_per_cycle.answer_next([0.0, 1e-300])
  expect total("plate", two_cycles) > 0
  Legacy.damage_per_cycle.answer_next([1.0, 1.0])
  expect in_lives(total("plate", Cycles { full: List.filled(99, 20) + [10], leftover: [] }))
    == 100.0
}

test "no curve is nonsense anywhere along its length" {
  (curve, highest) = each(("plate", 700), ("bolted", 600), ("stiffener", 500), ("coverplate", 400))
  ranges = List.filled_by(highest * 1000 + 1, kpa => Range(kpa))
  expect find_nonsense(ranges, Legacy.damage_per_cycle(curve, ranges)) is none
}

test "damage per hour" {
  expect per_hour(500, 180_000, 50_000) == 500  // an hour at 50 Hz
  expect per_hour(500, 90_000, 50_000) == 1000
  expect per_hour(500, 720, 100) == 250  // two hours at 0.1 Hz
  expect per_hour(1, 1_000_000_000, 1) == 1
  expect per_hour(0, 2, 100_000_000) == 0
}
