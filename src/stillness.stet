// A gauge may be dead if there's a stretch of its record in which the stress hardly moves.
import ./record { Record }
import ./units { Stress }

// The spec functions repeat these two numbers, so that a slip in one can't pass the claims.
pub const max_spread_kpa = 50
const min_seconds = 30 * 60

// The samples from `start` up to, but not including, `end`. They're counted from 0.
pub data Stretch { start: Size, end: Size }

// No two of these samples differ by more than 0.05 MPa.
spec fn stays_close(samples: [Stress], start: Int, end: Int) -> Bool {
  0 <= start <= end <= samples.size and every i in start..end {
    every j in start..end { samples[i] - samples[j] <= 50 }
  }
}

// They also last 30 minutes, or are the whole record. The sample rate is in millihertz.
spec fn is_still(recorded: Record, start: Int, end: Int) -> Bool {
  stays_close(recorded.samples, start, end)
    and ((end - start) * 1000 >= 1800 * recorded.sample_rate
      or end - start == recorded.samples.size)
}

pub spec fn is_never_still(recorded: Record) -> Bool {
  every start: Int {
    every end: Int { not is_still(recorded, start, end) }
  }
}

// It's still, none begins sooner, and none that begins with it goes further.
pub spec fn is_first_still(recorded: Record, stretch: Stretch) -> Bool {
  is_still(recorded, stretch.start, stretch.end) and every start: Int {
    every end: Int {
      if is_still(recorded, start, end) {
        start > stretch.start or (start == stretch.start and end <= stretch.end)
      }
    }
  }
}

data Extremes { lowest: Stress, highest: Stress }

fn Extremes.at(sample: Stress) -> Extremes { Extremes { lowest: sample, highest: sample } }

fn Extremes.join(self, other: Extremes) -> Extremes {
  Extremes { lowest: min(@lowest, other.lowest), highest: max(@highest, other.highest) }
}

fn Extremes.are_close(self) -> Bool { @highest - @lowest <= max_spread_kpa }

spec fn Extremes.are_of(self, samples: [Stress], start: Int, end: Int) -> Bool {
  0 <= start < end <= samples.size
    and (every i in start..end { @lowest <= samples[i] <= @highest })
    and (any i in start..end { samples[i] == @lowest })
    and any i in start..end { samples[i] == @highest }
}

// The extremes of the last sample before `end`, of the last two, and so on back to `start`, for as
// long as they're close.
fn close_tails(samples: [Stress], start: Size, end: Size) -> List<Extremes> {
  require start < end <= samples.size
  claim result.size <= end - start
  claim every k in 0..result.size { result[k].are_of(samples, end - 1 - k, end) }
  claim result.size == end - start or not stays_close(samples, end - 1 - result.size, end)

  var tails = List<Extremes>(), extremes = Extremes.at(samples[end - 1])
  for at in reverse start..end {
    extremes = extremes.join(Extremes.at(samples[at]))
    if not extremes.are_close() { break }
    tails.push(extremes)
  }

  tails
}

// Where the first run of `length` close samples begins. A run that begins in a block of that length
// is a tail of that block and a head of the next. So each sample is only looked at twice, where
// trying each run by itself would take hours on a stress that drifts slowly.
fn first_close_run(samples: [Stress], length: Size) -> Size? {
  require length > 0
  claim if result is some(start) { stays_close(samples, start, start + length) }
  claim every start in 0..(result else samples.size) {
    not stays_close(samples, start, start + length)
  }

  var block = 0
  while block + length <= samples.size {
    // No run begins in an earlier block.
    invariant every start in 0..block { not stays_close(samples, start, start + length) }

    block_end = block + length
    tails = close_tails(samples, block, block_end)

    // The head takes in the block's last sample too, so that it's never empty.
    var head = Extremes.at(samples[block_end - 1])
    for start in block..block_end {
      invariant every earlier in 0..start { not stays_close(samples, earlier, earlier + length) }
      invariant head.are_of(samples, block_end - 1, max(start + length - 1, block_end))

      last = samples.get(start + length - 1) else return none
      head = head.join(Extremes.at(last))
      if tails.get(block_end - 1 - start) is some(tail) and tail.join(head).are_close() {
        return start
      }
    }

    block = block_end
  }

  none
}

// Where the close samples that begin at `start` end.
fn end_of_close_run(samples: [Stress], start: Size) -> Size {
  require start < samples.size
  claim stays_close(samples, start, result) and not stays_close(samples, start, result + 1)

  var extremes = Extremes.at(samples[start])
  for at in start + 1..samples.size {
    invariant extremes.are_of(samples, start, at) and extremes.are_close()

    extremes = extremes.join(Extremes.at(samples[at]))
    if not extremes.are_close() { return at }
  }

  samples.size
}

pub fn first_still(recorded: Record) -> Stretch? {
  // **It misses no still stretch, and makes none up.**
  claim if result is some(stretch) {
    is_first_still(recorded, stretch)
  } else {
    is_never_still(recorded)
  }

  // Every still stretch begins with one of this length.
  samples = recorded.samples
  length = min((min_seconds * recorded.sample_rate).ceil_div(1000), samples.size)
  start = try first_close_run(samples, length)
  Stretch { start, end: end_of_close_run(samples, start) }
}
