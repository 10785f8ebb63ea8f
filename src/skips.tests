import ./helpers { skips_of }

fn listed(skips: Skips) -> Text {
  skips.merged.map(skip => "{skip.first}-{skip.last}").join(" ")
}

test "skips that overlap or touch are merged, in any order, and no others" {
  expect listed(skips_of([(9, 9), (4, 5), (3, 4), (6, 6)])) == "3-6 9-9"
  expect listed(skips_of([(1, 10), (2, 3), (5, 5), (12, 12), (12, 12)])) == "1-10 12-12"
  expect listed(skips_of([])) == ""
}

test "a skip's numbers may be too large for an Int" {
  largest = Integer.from_int(Int.max_value())
  skips = Skips([
    Skip { first: largest.add_int(1), last: largest.mul_int(10) },
    Skip { first: Integer.from_int(5), last: largest },
  ])

  expect listed(skips) == "5-92233720368547758070"
  expect not skips.has(4) and skips.has(5) and skips.has_any_after(1 << 56)
}

type Sample = Int where 1 <= it <= 40
type Extra = Int where 0 <= it <= 6

test "a sample is skipped just when a skip that was given has it" (given: List<(Sample, Extra)>) {
  pairs = given.map(((first, extra)) => (Int(first), first + extra))
  skips = skips_of(pairs)
  for sample in 1..50 {
    expect skips.has(sample) == pairs.any(((first, last)) => first <= sample <= last)
    expect skips.has_any_after(sample) == pairs.any(((_, last)) => last > sample)
  }
}
