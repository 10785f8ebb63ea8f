import ./units { Millihertz }

fn first_in(samples: [Stress], sample_rate: Millihertz) -> Stretch? {
  first_still(Record { curve: "plate", sample_rate, samples })
}

const traffic: List<Stress> = [0, 80_000, 0]

test "30 minutes is rounded up to whole samples" {
  (sample_rate, size) = each((1, 2), (3, 6), (5, 9), (1000, 1800), (1001, 1802), (100_000, 180_000))
  frozen = List.filled(size, Stress(7000))
  expect first_in(traffic + frozen + traffic, sample_rate) == Stretch { start: 3, end: 3 + size }
  expect first_in(traffic + frozen[1..] + traffic, sample_rate) is none
}

test "a still stretch is found wherever it falls, up to either end of the record" {
  lively = List.filled_by(20, at => Stress(at % 2 * 51))
  at = each(0..=20)
  samples = lively[..at] + List.filled(9, Stress(7000)) + lively[at..]
  expect first_in(samples, 5) == Stretch { start: at, end: at + 9 }
}

test "a record of under 30 minutes is only still as a whole" {
  expect first_in([7000, 7050, 7000], 100_000_000) == Stretch { start: 0, end: 3 }
  expect first_in([7000, 7000, 7051], 100_000_000) is none
  expect first_in([-10_000_000, 10_000_000], 1) is none
}

test "the stretch that begins first is named, even if one that overlaps it is longer" {
  expect first_in([0, 30, 60, 60, 60, 60], 1) == Stretch { start: 0, end: 2 }
}
