// A gauge may be dead if there's a stretch of its record in which the stress hardly moves.
import ./record { Record }
import ./units { Stress }

// No two samples from `start` up to, but not including, `end` differ by more than 0.05 MPa.
spec fn stays_close(samples: [Stress], start: Int, end: Int) -> Bool {
  0 <= start <= end <= samples.size and every i in start..end {
    every j in start..end { samples[i] - samples[j] <= 50 }
  }
}

// They also last 30 minutes, or are the whole record. The sample rate is in millihertz.
spec fn is_still(recorded: Record, start: Int, end: Int) -> Bool {
  stays_close(recorded.samples, start, end)
    and ((end - start) * 1000 >= 1800 * recorded.sample_rate
      or end - start == recorded.samples.size)
}

pub spec fn is_never_still(recorded: Record) -> Bool {
  every start: Int {
    every end: Int { not is_still(recorded, start, end) }
  }
}
