// Adds up fatigue damage by Miner's rule, from the C module's curves.
part proofs/damage

import ./astm
import ./legacy { Crashed, Legacy, UnknownCurve }
import ./rainflow { Cycles }
import ./swings
import ./units { Millihertz, Range, Stress }

// Damage is a whole number of tiny parts of a detail's life. Floats would round a long record's
// sum differently from a short one's, and that could decide which of the two ranks higher.
pub type Damage = i128 where it >= 0

const parts_per_life = 1e18

pub fn in_lives(damage: Damage) -> F64 { F64(damage) / parts_per_life }

pub type Nonsense =
  | impossible(range: Range, value: F64)
  | less_than_smaller_range(range: Range, value: F64)

// The values are a curve's damage per cycle, for ranges in rising order.
pub spec fn makes_sense(values: [F64]) -> Bool {
  (every value in values { not value.is_nan() and value >= 0.0 and value <= 1.0 })
    and every i in 1..values.size { values[i - 1] <= values[i] }
}

fn find_nonsense(ranges: [Range], values: [F64]) -> Nonsense? {
  require ranges.size == values.size
  claim (result is none) == makes_sense(values)

  for i, value in values {
    if not (0.0 <= value <= 1.0) { return :impossible(ranges[i], value) }

    // This catches a zero for a range that's off the curve, which would look healthy.
    if i > 0 and value < values[i - 1] { return :less_than_smaller_range(ranges[i], value) }
  }

  none
}

// This rounds up, so that a little damage never becomes none.
fn half_cycle_damage(value: F64) -> Damage {
  require 0.0 <= value <= 1.0
  claim never panics

  // It's half of the value, to within a part and the rounding of floats.
  claim (F64(result) - value * 5e17).abs() <= 1.001 + value * 1e3

  (value * parts_per_life / 2.0).ceil().to_int() else panic("the value is between 0 and 1")
}

spec fn holds_count(counts: Map<Range, Int>, range: Range, count: Int) -> Bool {
  if counts.get(range) is some(held) { held == count and count > 0 } else { count == 0 }
}

// How many half cycles there are of each range, where a full cycle is two.
fn halves_by_range(cycles: Cycles) -> Map<Range, Int> {
  claim every range: Range { holds_count(result, range, cycles.halves_of(range)) }

  var halves = Map<Range, Int>()
  for at, range in cycles.full {
    invariant every key: Range {
      holds_count(halves, key, 2 * cycles.full[..at].count(done => done == key))
    }

    halves.get_or_insert(range, 0) += 2
  }

  half = cycles.half()
  for at, range in half {
    invariant every key: Range {
      holds_count(
        halves,
        key,
        2 * cycles.full.count(done => done == key) + half[..at].count(done => done == key),
      )
    }

    halves.get_or_insert(range, 0) += 1
  }

  halves
}

// Whether the ranges are those of the cycles, each once and in rising order.
pub spec fn lists_ranges(ranges: [Range], cycles: Cycles) -> Bool {
  rises(ranges) and every range: Range { ranges.has(range) == (cycles.halves_of(range) > 0) }
}

pub spec fn rises(ranges: [Range]) -> Bool { ranges.strictly_sorted((a, b) => a < b) }

// What a half cycle costs, given the curve's value for each of the ranges.
pub spec fn cost(range: Int, ranges: [Range], values: [F64]) -> Int {
  opaque

  claim result >= 0

  at = ranges.find_where(listed => listed == range) else return 0
  if values.get(at) is some(value) and 0.0 <= value <= 1.0 { half_cycle_damage(value) } else { 0 }
}

pub spec fn sum_by_cycle(cycles: Cycles, ranges: [Range], values: [F64]) -> Int {
  2 * cycles.full.sum(range => cost(range, ranges, values))
    + astm.ranges(cycles.leftover).sum(range => cost(range, ranges, values))
}

// Each cycle is looked up by its own range, so the width of the bins can't change the damage.
pub fn total(curve: Str, cycles: Cycles) -> Damage {
  // **Nonsense is never added up.**
  claim if succeeds { find_nonsense returned none }

  // It asks this curve once, about the cycles' ranges, and only fails if it gets no good answer.
  // A call that's taken for a crash may have been stopped at any point.
  claim Legacy.damage_per_cycle.calls.size <= 1
  claim legacy.has_crashed() or Legacy.damage_per_cycle called
  claim before Legacy.damage_per_cycle(name, ranges) {
    name == curve and lists_ranges(ranges, cycles)
  }

  claim legacy.has_crashed()
    or succeeds == any Legacy.damage_per_cycle returned values { makes_sense(values) }
  claim if fails Crashed(_) { legacy.has_crashed() }
  claim if legacy.has_crashed() { fails Crashed(_) }
  claim if fails UnknownCurve(_) { Legacy.damage_per_cycle failed }
  claim if fails Nonsense(_) {
    any Legacy.damage_per_cycle returned values { not makes_sense(values) }
  }

  // **The total is the sum of each cycle's damage.**
  claim if succeeds {
    any Legacy.damage_per_cycle(name, ranges) returned values {
      name == curve
        and lists_ranges(ranges, cycles)
        and ranges.size == values.size
        and makes_sense(values)
        and result == sum_by_cycle(cycles, ranges, values)
    }
  }

  halves = halves_by_range(cycles)
  ranges = halves.keys().sorted()
  values = legacy.damage_per_cycle(curve, ranges)
  if find_nonsense(ranges, values) is some(nonsense) { fail nonsense }

  var sum: Damage = 0
  for i, range in ranges {
    invariant sum == ranges[..i].sum(done => cost(done, ranges, values) * cycles.halves_of(done))

    prove cost(range, ranges, values) == half_cycle_damage(values[i]) by {
      cost_at(i, ranges, values)
    }

    sum += half_cycle_damage(values[i]) * i128(halves[range])
  }

  proof sums_by_range(cycles, ranges, values)
  sum
}

// Whether this is the damage of a pass of these samples, given the curve's answer for their ranges.
pub spec fn is_of_samples(damage: Int, samples: [Stress], ranges: [Range], values: [F64]) -> Bool {
  rises(ranges)
    and (every range: Range {
      ranges.has(range) == (swings.halves_per_pass(samples, range) > 0)
    })
    and ranges.size == values.size
    and makes_sense(values)
    and damage
      == ranges.sum(range => cost(range, ranges, values) * swings.halves_per_pass(samples, range))
}

// The record lasts sample_count * 1000 / sample_rate seconds. The rate is rounded up.
pub spec fn is_per_hour(rate: Int, damage: Int, sample_count: Int, sample_rate: Int) -> Bool {
  (rate - 1) * sample_count * 1000 < damage * sample_rate * 3600
    and rate * sample_count * 1000 >= damage * sample_rate * 3600
}

// Each sample stands for one interval of the gauge's clock.
pub fn per_hour(damage: Damage, sample_count: Size, sample_rate: Millihertz) -> Damage {
  require sample_count > 0
  claim is_per_hour(result, damage, sample_count, sample_rate)

  divisor = i128(sample_count) * 1000
  (damage * sample_rate * 3600 + divisor - 1) / divisor
}

// If a record's damage has grown no faster than its length, its damage per hour hasn't risen.
pub proof fn length_gains_nothing(
  short_per_hour: Int,
  short_damage: Int,
  short_count: Int,
  long_per_hour: Int,
  long_damage: Int,
  long_count: Int,
  sample_rate: Millihertz,
) {
  require short_count > 0, long_count > 0
  require is_per_hour(short_per_hour, short_damage, short_count, sample_rate)
  require is_per_hour(long_per_hour, long_damage, long_count, sample_rate)
  require long_damage * short_count <= short_damage * long_count
  claim long_per_hour <= short_per_hour
}
