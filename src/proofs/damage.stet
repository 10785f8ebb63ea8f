// Adding the damage up a range at a time gives what adding it up a cycle at a time would.
part of damage

proof fn cost_at(at: Int, ranges: [Range], values: [F64]) {
  require rises(ranges), 0 <= at < ranges.size, ranges.size == values.size, 0.0 <= values[at] <= 1.0
  claim cost(ranges[at], ranges, values) == half_cycle_damage(values[at])
}

proof fn sums_by_count(items: [Int], ranges: [Range], f: fn(Int) -> Int) {
  require rises(ranges), every item in items { ranges.any(range => range == item) }
  claim items.sum(f) == ranges.sum(range => f(range) * items.count(item => item == range))

  if items.last() is some(last) {
    earlier = items[..items.size - 1]
    sums_by_count(earlier, ranges, f)
  }
}

proof fn sums_by_range(cycles: Cycles, ranges: [Range], values: [F64]) {
  require lists_ranges(ranges, cycles)
  claim sum_by_cycle(cycles, ranges, values)
    == ranges.sum(range => cost(range, ranges, values) * cycles.halves_of(range))

  full = cycles.full.map(range => Int(range))
  half = astm.ranges(cycles.leftover)
  sums_by_count(full, ranges, range => cost(range, ranges, values))
  sums_by_count(half, ranges, range => cost(range, ranges, values))
  prove every range in ranges {
    cost(range, ranges, values) * cycles.halves_of(range)
      == 2 * (cost(range, ranges, values) * full.count(item => item == range))
        + cost(range, ranges, values) * half.count(item => item == range)
  }
}

// The total for a record's closed cycles is the damage of a pass of its samples.
pub proof fn total_is_of_samples(samples: [Stress], counted: Cycles, closed: Cycles) {
  require swings.reduces_to(samples, counted.full, counted.leftover)
  require closed.closes(counted), closed.halves_of(0) == 0
  claim every ranges: List<Range> {
    every values: List<F64> {
      if lists_ranges(ranges, closed) and ranges.size == values.size and makes_sense(values) {
        is_of_samples(sum_by_cycle(closed, ranges, values), samples, ranges, values)
      }
    }
  } by {
    sums_by_range(closed, ranges, values)
  }

  // A pass of the samples makes the full cycles, and whatever a pass of the leftover points makes.
  prove every range: Range {
    closed.halves_of(range) == swings.halves_per_pass(samples, range)
  } by {
    // The swings of one size are those of at least that size, less those of at least the next.
    if range > 0 {
      swings.per_pass_of_reduced(samples, counted.full, counted.leftover, range)
      swings.per_pass_of_reduced(samples, counted.full, counted.leftover, Int(range) + 1)
    }
  }
}

// The curve is asked about the same ranges for a repeated record. If it gives the same values, the
// damage is multiplied just as the length is.
pub proof fn of_repeated(
  samples: [Stress],
  times: Int,
  short_damage: Int,
  short_ranges: [Range],
  short_values: [F64],
  long_damage: Int,
  long_ranges: [Range],
  long_values: [F64],
) {
  spec long = swings.repeated(samples, times)

  require times >= 1, not samples.is_empty()
  require is_of_samples(short_damage, samples, short_ranges, short_values)
  require is_of_samples(long_damage, long, long_ranges, long_values)

  claim long_ranges == short_ranges
  claim if identical(long_values, short_values) { long_damage == times * short_damage }

  prove every range: Range {
    swings.halves_per_pass(long, range) == times * swings.halves_per_pass(samples, range)
  } by {
    swings.halves_of_repeated(samples, times, range)
  }

  same_members_sorted(long_ranges, short_ranges, (a, b) => a < b)
  sum_scaled(
    short_ranges,
    times,
    range => cost(range, short_ranges, short_values) * swings.halves_per_pass(samples, range),
    range => cost(range, short_ranges, short_values) * swings.halves_per_pass(long, range),
  )
}
