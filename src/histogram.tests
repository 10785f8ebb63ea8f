import random
import ./legacy { Legacy }
import ./rainflow
import ./units { Stress }

expect of([0, 9, 10], [30], 10) == [Bin { full: 2 }, Bin { full: 1 }, Bin {}, Bin { half: 1 }]

test "a bin that only one counter reaches is a difference, and empty bins are left out" {
  rows = compare([Bin { full: 1 }], [Bin { full: 1 }, Bin {}, Bin { half: 1 }])
  expect rows.map(row => (row.index, row.differs())) == [(0, false), (2, true)]
}

test "a full cycle isn't the same as two half cycles" {
  expect compare([Bin { full: 1 }], [Bin { half: 2 }])[0].differs()
}

fn expect_agreement(samples: [Stress], width: BinWidth) {
  cycles = rainflow.count(samples)
  expect of(cycles.full, cycles.half(), width) == Legacy.rainflow(samples, width)
}

// These have every arrangement of ties and level stretches that fits in so few samples.
test "the counters agree on every signal of up to 7 samples at 4 levels" {
  set_time_limit(120s)
  for size in 0..=7 {
    for code in 0..Int(4).pow(size) {
      expect_agreement(List.filled_by(size, at => Stress((code >> (2 * at)) % 4)), 1)
    }
  }
}

type WideBin = BinWidth where it >= 100_000  // Narrower ones only make the lists longer.

test "the counters agree on any stresses" (samples: List<Stress>, width: WideBin) {
  expect_agreement(samples, width)
}

test "the counters agree on long noise, with many ties or few" {
  levels = each(2, 3, 10, 1000, 100_000)
  var rng = random.new(each(0..4))
  expect_agreement(List.filled_by(20_000, _ => Stress(rng.below(levels))), 1)
}

test "the counters agree on vibrations that grow and die away, which fill the stack" {
  growing = List.filled_by(5000, at => Stress(if at % 2 == 0 { at } else { -at }))
  dying = growing.reversed()
  expect_agreement(each(growing, dying, growing + dying, dying + growing), 1)
}
