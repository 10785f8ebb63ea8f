// These tests call the real C code, in its sandbox.

test "the old counter gives the counts of the worked example in ASTM E1049" {
  bins = Legacy.rainflow([-2, 1, -3, 5, -1, 3, -4, 4, -2], 1)
  expect bins.map(bin => bin.full) == [0, 0, 0, 0, 1, 0, 0, 0, 0, 0]
  expect bins.map(bin => bin.half) == [0, 0, 0, 1, 1, 0, 1, 0, 2, 1]
}

test "a signal that never moves has no bins" {
  expect Legacy.rainflow([], 1).is_empty()
  expect Legacy.rainflow([7], 1).is_empty()
  expect Legacy.rainflow([7, 7, 7], 1).is_empty()
}

test "a range on the edge of two bins goes in the upper one" {
  expect Legacy.rainflow([0, 9], 10) == [Bin { half: 1 }]
  expect Legacy.rainflow([0, 10], 10) == [Bin {}, Bin { half: 1 }]
}

test "a curve has a cutoff, two slopes and an end" {
  damages = Legacy.damage_per_cycle("bolted", [40_000, 50_000, 100_000, 200_000, 600_001])
  expect damages[0] == 0.0
  expect damages[1].is_near(2.878e-8, 1e-11)
  expect damages[2] == 1.0 / 2e6 and damages[3] == 8.0 / 2e6
  expect damages[4] == -1.0
}

test "a curve that doesn't exist is refused" {
  expect Legacy.damage_per_cycle(each("", "riveted", "plate\0x"), []) fails UnknownCurve {}
}

type NearCurve = Range where it <= 800_000

// The proof that a repeated record ties with its first pass assumes this.
test "a curve's value for a range doesn't depend on what was asked before" (
  range: NearCurve,
  others: List<NearCurve>,
) {
  curve = each("plate", "bolted", "stiffener", "coverplate")
  first = Legacy.damage_per_cycle(curve, [range])[0]
  ranges = (others + [range]).map(asked => Range(asked))
  _ = Legacy.damage_per_cycle("plate", ranges)
  expect Legacy.damage_per_cycle(curve, ranges).last() == first
}
