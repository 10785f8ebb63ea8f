fn charge(damage: Damage, sample_count: Size, sample_rate: Millihertz) -> Charge {
  Charge { damage, sample_count, sample_rate }
}

test "a location's damage per hour is the quotient of the sums, and not a mean of its pieces'" {
  an_hour = charge(900, 180_000, 50_000)
  two_hours = charge(0, 720, 100)
  expect estimate("plate", [an_hour, two_hours])
    == Estimate { curve: "plate", hours: 3.0, damage: 900, per_hour: 300 }
}

type Count = Int where 1 <= it <= 300_000_000
type Repeats = Int where 1 <= it <= 30
type Pieces = List<Repeats> where 1 <= it.size <= 30

test "the same traffic has exactly one record's figures, however it's split" (
  once: u64,
  count: Count,
  rate: Millihertz,
  pieces: Pieces,
) {
  pooled = estimate("plate", pieces.map(times => charge(i128(once) * times, count * times, rate)))
  expect pooled.per_hour == damage.per_hour(once, count, rate)
  expect pooled.hours == F64(count * pieces.sum()) * 1000.0 / F64(rate) / 3600.0
}

// Each piece lasts 1000 seconds, and the rates' common multiple has thousands of digits.
test "many odd sample rates add up exactly" {
  charges = List.filled_by(720, at => charge(1000, 99_999_000 + at, 99_999_000 + at))
  expect estimate("plate", charges)
    == Estimate { curve: "plate", hours: 200.0, damage: 720_000, per_hour: 3600 }
}

// Each piece lasts 1000 seconds here too. Adding them one at a time would run out of time.
test "a year of hourly records from 24 loggers may each have a sample rate of its own" {
  charges = List.filled_by(210_240, at => charge(1000, 99_000_000 + at, 99_000_000 + at))
  expect estimate("plate", charges)
    == Estimate { curve: "plate", hours: 58_400.0, damage: 210_240_000, per_hour: 3600 }
}
