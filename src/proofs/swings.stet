// What joining, shortening and rotating a signal do to its swings.
part of swings

pub proof fn of_joined(start: Trend, first: [Stress], second: [Stress], least: Int) {
  claim trend_after(start, first + second, least)
    == trend_after(trend_after(start, first, least), second, least)
  claim count(start, first + second, least)
    == count(start, first, least) + count(trend_after(start, first, least), second, least)

  if not second.is_empty() { of_joined(start, first, second[..second.size - 1], least) }
}

// A sample that's level with the last point is dropped, and one further up its slope replaces it.
pub proof fn reduces_with_sample(samples: [Stress], points: [Stress], sample: Stress) {
  require reduces_to(samples, [], points)
  claim reduces_to(samples + [sample], [], points + [sample])
  claim if points.last() == sample { reduces_to(samples + [sample], [], points) }
  claim if points is [.., a, b] and (a <= b <= sample or a >= b >= sample) {
    reduces_to(samples + [sample], [], points.with_item_at(points.size - 1, sample))
  }
}

// A swing inside a larger one comes out as a full cycle.
pub proof fn drops_cycle(
  samples: [Stress],
  full: [Range],
  stack: [Stress],
  d: Stress,
  range: Range,
) {
  require reduces_to(samples, full, stack + [d])
  require stack is [.., a, b, c]
    and (a <= c < b <= d or a >= c > b >= d)
    and range == (Int(b) - c).abs()
  claim reduces_to(samples, full + [range], stack[..stack.size - 2] + [d])
}

pub proof fn count_of_reduced(
  start: Trend,
  samples: [Stress],
  full: [Range],
  rest: [Stress],
  least: Int,
) {
  require reduces_to(samples, full, rest), 0 < least <= Int.max_value()
  claim count(start, samples, least)
    == 2 * full.count(range => range >= least) + count(start, rest, least)
}

pub proof fn per_pass_of_reduced(samples: [Stress], full: [Range], rest: [Stress], least: Int) {
  require reduces_to(samples, full, rest), 0 < least <= Int.max_value()
  claim per_pass(samples, least) == 2 * full.count(range => range >= least) + per_pass(rest, least)
}

// Whether the trend could have come from stresses that are no higher than `top`.
spec fn is_under(trend: Trend, top: Int, least: Int) -> Bool {
  if trend.is_rising { trend.extreme <= top } else { trend.extreme + least <= top }
}

// The highest point wipes out all memory of what came before it.
pub proof fn forgets_at_top(start: Trend, samples: [Stress], top: Int, least: Int) {
  require least > 0, is_under(start, top, least), every stress in samples { stress <= top }
  claim is_under(trend_after(start, samples, least), top, least)
  claim if samples.last() is some(last) and last == top {
    trend_after(start, samples, least) == rising_at(top)
  }

  if not samples.is_empty() {
    forgets_at_top(start, samples[..samples.size - 1], top, least)
  }
}

// A pass makes the same swings as a lap from the highest point back to itself, and ends in the
// trend that it began in.
pub proof fn per_pass_is_lap(samples: [Stress], highest: Int, least: Int) {
  require least > 0, 0 <= highest < samples.size
  require every stress in samples { stress <= samples[highest] }

  spec settled = trend_after(rising_at(-max_stress), samples, least)
  claim per_pass(samples, least)
    == count(rising_at(samples[highest]), samples[highest..] + samples[..highest + 1], least)
  claim trend_after(settled, samples, least) == settled

  top = samples[highest]
  up_to_top = samples[..highest + 1]
  after_top = samples[highest + 1..]
  forgets_at_top(rising_at(-max_stress), up_to_top, top, least)
  forgets_at_top(settled, up_to_top, top, least)
  of_joined(rising_at(-max_stress), up_to_top, after_top, least)
  of_joined(settled, up_to_top, after_top, least)
  of_joined(rising_at(top), [top], after_top, least)
  of_joined(rising_at(top), samples[highest..], up_to_top, least)
}

// A pass that ends in the trend that it began in makes the same swings every time.
proof fn settled_passes_add_up(settled: Trend, samples: [Stress], times: Int, least: Int) {
  require times >= 0, trend_after(settled, samples, least) == settled
  claim trend_after(settled, repeated(samples, times), least) == settled
  claim count(settled, repeated(samples, times), least) == times * count(settled, samples, least)

  if times > 0 {
    settled_passes_add_up(settled, samples, times - 1, least)
    of_joined(settled, repeated(samples, times - 1), samples, least)
  }
}

proof fn first_pass_settles(start: Trend, samples: [Stress], times: Int, least: Int) {
  spec settled = trend_after(start, samples, least)

  require times >= 1, trend_after(settled, samples, least) == settled

  claim trend_after(start, repeated(samples, times), least) == settled

  if times > 1 { first_pass_settles(start, samples, times - 1, least) }
  of_joined(start, repeated(samples, times - 1), samples, least)
}

spec fn highest_at(samples: [Stress]) -> Int {
  require not samples.is_empty()
  claim 0 <= result < samples.size and every stress in samples { stress <= samples[result] }

  last = samples.size - 1
  if last == 0 { return 0 }
  earlier = highest_at(samples[..last])
  if samples[last] > samples[earlier] { last } else { earlier }
}

proof fn per_pass_of_repeated(samples: [Stress], times: Int, least: Int) {
  require times >= 1, least > 0, not samples.is_empty()
  claim per_pass(repeated(samples, times), least) == times * per_pass(samples, least)

  per_pass_is_lap(samples, highest_at(samples), least)
  first_pass_settles(rising_at(-max_stress), samples, times, least)
  settled_passes_add_up(trend_after(rising_at(-max_stress), samples, least), samples, times, least)
}

// Repeating a record multiplies its cycles of every range, and makes no new ones.
pub proof fn halves_of_repeated(samples: [Stress], times: Int, range: Int) {
  require times >= 1, not samples.is_empty()
  claim halves_per_pass(repeated(samples, times), range) == times * halves_per_pass(samples, range)

  // The swings of exactly this range are the difference of two counts, and both are multiplied.
  if range > 0 {
    per_pass_of_repeated(samples, times, range)
    per_pass_of_repeated(samples, times, range + 1)
  }
}
