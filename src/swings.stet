// Says how many swings of at least some size a signal makes, with no stack and no pairing into
// cycles. Knowing that for every size fixes the range of every cycle. Only claims use this module.
part proofs/swings

import ./units { Range, Stress, max_stress }

// The way that the stress is heading, and the furthest that it has got.
pub spec data Trend { is_rising: Bool, extreme: Int }

// The trend only turns once the stress has come back from its extreme by `least` or more.
pub spec fn Trend.next(self, stress: Int, least: Int) -> Trend {
  retreat = if @is_rising { @extreme - stress } else { stress - @extreme }
  if retreat >= least {
    Trend { is_rising: not @is_rising, extreme: stress }
  } else if retreat < 0 {
    Trend { is_rising: @is_rising, extreme: stress }
  } else {
    self
  }
}

pub spec fn trend_after(start: Trend, samples: [Stress], least: Int) -> Trend {
  stress = samples.last() else return start
  trend_after(start, samples[..samples.size - 1], least).next(stress, least)
}

// Each turn of the trend is one swing.
pub spec fn count(start: Trend, samples: [Stress], least: Int) -> Int {
  claim result >= 0

  if samples.is_empty() { return 0 }
  earlier = samples[..samples.size - 1]
  has_turned =
    trend_after(start, samples, least).is_rising != trend_after(start, earlier, least).is_rising
  count(start, earlier, least) + Int(has_turned)
}

pub spec fn rising_at(stress: Int) -> Trend { Trend { is_rising: true, extreme: stress } }

// The swings that a record makes when it's played for a second time, straight after the first.
pub spec fn per_pass(samples: [Stress], least: Int) -> Int {
  count(trend_after(rising_at(-max_stress), samples, least), samples, least)
}

// How many of those have exactly this range. Each is a half cycle.
pub spec fn halves_per_pass(samples: [Stress], range: Int) -> Int {
  opaque

  if range > 0 { per_pass(samples, range) - per_pass(samples, range + 1) } else { 0 }
}

pub spec fn repeated(samples: [Stress], times: Int) -> [Stress] {
  claim result.size == samples.size * max(times, 0)

  if times <= 0 { [] } else { repeated(samples, times - 1) + samples }
}

// Whether `rest` swings just as `samples` does, except for two swings for each full cycle.
pub spec fn reduces_to(samples: [Stress], full: [Range], rest: [Stress]) -> Bool {
  opaque

  every start: Trend {
    every least: Int {
      if least > 0 {
        trend_after(start, samples, least) == trend_after(start, rest, least)
          and count(start, samples, least)
            == 2 * full.count(range => range >= least) + count(start, rest, least)
      }
    }
  }
}
