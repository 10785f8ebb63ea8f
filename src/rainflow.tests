import random
import ./legacy { Legacy }

test "the worked example in ASTM E1049" {
  cycles = count([-2, 1, -3, 5, -1, 3, -4, 4, -2])
  expect cycles.full == [4]
  expect cycles.half() == [3, 4, 8, 9, 8, 6]
}

test "slopes and level stretches aren't peaks or valleys" {
  expect peaks_and_valleys([0, 0, 1, 1, 2, 5, 5, 3, 3, 1, 4, 4]) == [0, 5, 1, 4]
  expect peaks_and_valleys([3, 3, 3]) == [3]
  expect peaks_and_valleys([]).is_empty()
}

test "equal swings are half cycles at the start, and full cycles inside a larger one" {
  expect count([0, 5, 0, 5, 0]) == Cycles { full: [], leftover: [0, 5, 0, 5, 0] }
  expect count([9, 0, 5, 0, 5, 0]) == Cycles { full: [5, 5], leftover: [9, 0] }
}

test "one large swing completes all the cycles of a vibration that died away" {
  expect count([-5, 4, -3, 2, -1, 9]) == Cycles { full: [3, 7], leftover: [-5, 9] }
}

expect count([-10_000_000, 10_000_000]).half() == [20_000_000]

// Lists each cycle's range once for each of its halves.
fn halves_when_repeating(samples: [Stress]) -> List<Range> {
  cycles = count(samples).repeating()
  (cycles.full + cycles.full + cycles.half()).sorted()
}

test "the worked example for a repeating history in ASTM E1049" {
  expect halves_when_repeating([-2, 1, -3, 5, -1, 3, -4, 4, -2]) == [3, 3, 4, 4, 7, 7, 9, 9]
}

test "a drift is closed by the way back" { expect halves_when_repeating([0, 3, 7]) == [7, 7] }

test "each pass of any short signal adds the same whole cycles, wherever the record starts" {
  for size in 1..=7 {
    for code in 0..Int(4).pow(size) {
      samples = List.filled_by(size, at => Stress((code >> (2 * at)) % 4))
      once = halves_when_repeating(samples)
      expect once.chunks(2).all(pair => pair is [a, b] and a == b)
      expect halves_when_repeating(samples + samples + samples) == (once + once + once).sorted()
      expect halves_when_repeating(samples[1..] + samples[..1]) == once
    }
  }
}

// The old counter's half cycles of each range, where a full cycle is two.
fn old_halves(samples: [Stress]) -> List<Range> {
  var halves = List<Range>()
  for range, bin in Legacy.rainflow(samples, 1) {
    halves.grow_by(2 * bin.full + bin.half, Range(range))
  }

  halves
}

// A run never shows the closed cycles to the old counter, so these tests do.
fn expect_old_counter_closes_the_same(samples: [Stress]) {
  expect (old_halves(samples) + halves_when_repeating(samples)).sorted()
    == old_halves(samples + samples)
}

test "the closed cycles are what a second pass adds for the old counter, on any short signal" {
  set_time_limit(120s)
  for size in 1..=6 {
    for code in 0..Int(4).pow(size) {
      expect_old_counter_closes_the_same(List.filled_by(size, at => Stress((code >> (2 * at)) % 4)))
    }
  }
}

test "the closed cycles are what a second pass adds for the old counter, on noise" {
  levels = each(3, 10, 1000)
  var rng = random.new(each(0..4))
  expect_old_counter_closes_the_same(List.filled_by(500, _ => Stress(rng.below(levels))))
}
