// Takes one unbroken run of samples through both counters and the curves, to a verdict on it.
// That's a whole record, or a piece of one between skips. location.stet puts these together.
import glue
import ./damage { Damage, Nonsense }
import ./histogram { Row }
import ./legacy { Crashed, Legacy, UnknownCurve }
import ./rainflow { Cycles }
import ./record { Record }
import ./stillness { Stretch }
import ./swings
import ./units { BinWidth, Range }

// Why samples that were read can't be assessed.
pub type Fault =
  | old_counter_failed(message: Text)
  | old_module_crashed
  | counters_disagree
  | never_changes
  | still(Stretch)
  | unknown_curve(name: Text)
  | nonsense(Nonsense)

pub data Estimate { curve: Text, hours: F64, damage: Damage, per_hour: Damage }

// What's unassessed has no damage figure, so nothing can mistake it for a low one. It says why
// instead: a piece has one Fault, and a location may have a failure for each of its records.
pub type Verdict<Why> = assessed(Estimate) | unassessed(Why)

// There are no rows if the counters had nothing to count, or couldn't both run.
pub data Assessment { rows: List<Row>, verdict: Verdict<Fault> }

// Whether the figures are this record's, given the curve's values for the ranges in it.
spec fn is_estimate_of(
  estimate: Estimate,
  recorded: Record,
  ranges: [Range],
  values: [F64],
) -> Bool {
  estimate.curve == recorded.curve
    and identical(estimate.hours, hours_in(recorded))
    and damage.is_of_samples(estimate.damage, recorded.samples, ranges, values)
    and damage.is_per_hour(
      estimate.per_hour, estimate.damage, recorded.samples.size, recorded.sample_rate,
    )
}

// The same, where the values are what the C module gave for this record's curve.
spec fn comes_from_curve(estimate: Estimate, recorded: Record) -> Bool {
  any Legacy.damage_per_cycle(curve, ranges) returned values {
    curve == recorded.curve and is_estimate_of(estimate, recorded, ranges, values)
  }
}

// Whether the rows are those of the two counters on this record.
spec fn come_from_counters(rows: [Row], recorded: Record, width: BinWidth) -> Bool {
  any Legacy.rainflow(samples, asked_width) returned old_bins {
    samples == recorded.samples
      and asked_width == width
      and histogram.sets_side_by_side(rows, old_bins, samples, width)
  }
}

// Whether the old counter gave the standard's count in every bin, as the new one is proved to.
spec fn counters_agree(recorded: Record, width: BinWidth) -> Bool {
  any Legacy.rainflow(samples, asked_width) returned old_bins {
    samples == recorded.samples and asked_width == width and every index: Size {
      histogram.is_standard_bin(histogram.bin_at(old_bins, index), index, samples, width)
    }
  }
}

// Whether the samples really have this fault.
spec fn applies(fault: Fault, recorded: Record, rows: [Row]) -> Bool {
  match fault {
    :old_counter_failed(_) => Legacy.rainflow failed
    :old_module_crashed =>
      legacy.rainflow failed Crashed(_) or legacy.damage_per_cycle failed Crashed(_)
    :counters_disagree => any row in rows { row.old_bin != row.new_bin }
    :never_changes => rainflow.is_level(recorded.samples)
    :still(stretch) => stillness.is_first_still(recorded, stretch)
    :unknown_curve(name) => name == recorded.curve and Legacy.damage_per_cycle failed
    :nonsense(_) => any Legacy.damage_per_cycle returned values { not damage.makes_sense(values) }
  }
}

pub fn assess(recorded: Record, width: BinWidth) -> Assessment {
  // **Nothing is assessed if the counters disagree on it, or its damage is nonsense.**
  claim if result.verdict is :assessed(_) { not result.rows.any(row => row.differs()) }
  claim if result.verdict is :assessed(_) { Legacy.rainflow returned _ and damage.total returned _ }

  // **The rows and the figures are those of these samples.**
  claim legacy.rainflow failed or come_from_counters(result.rows, recorded, width)
  claim if result.verdict is :assessed(estimate) {
    counters_agree(recorded, width) and comes_from_curve(estimate, recorded)
  }

  // **A dead gauge isn't assessed,** and any fault that's given is true.
  claim match result.verdict {
    :assessed(_) => not rainflow.is_level(recorded.samples) and stillness.is_never_still(recorded)
    :unassessed(fault) => applies(fault, recorded, result.rows)
  }

  // **A crash in the old module is always given as the fault.**
  claim if legacy.has_crashed() { result.verdict is :unassessed(:old_module_crashed) }

  // The old counter can only fail over this record.
  claim before Legacy.rainflow(samples, asked_width) {
    samples == recorded.samples and asked_width == width
  }

  old_bins = legacy.rainflow(recorded.samples, width) catch e {
    fault: Fault = match e {
      glue.LibraryError(error) => :old_counter_failed(error.message)
      Crashed(_) => :old_module_crashed
    }

    return Assessment { rows: [], verdict: :unassessed(fault) }
  }

  cycles = rainflow.count(recorded.samples)
  new_bins = histogram.of(cycles.full, cycles.half(), width)
  prove every index: Size {
    histogram.is_standard_bin(histogram.bin_at(new_bins, index), index, recorded.samples, width)
  }

  rows = histogram.compare(old_bins, new_bins)
  proof histogram.no_rows_means_no_cycles(rows, old_bins, recorded.samples, width)
  verdict = judge(recorded, cycles, rows)
  Assessment { rows, verdict }
}

fn judge(recorded: Record, cycles: Cycles, rows: [Row]) -> Verdict<Fault> {
  proved require swings.reduces_to(recorded.samples, cycles.full, cycles.leftover)
  proved require not cycles.full.has(0)
  proved require rows.any(row => row.differs())
    or rows.is_empty() == rainflow.is_level(recorded.samples)
  claim match result {
    :assessed(_) => not rows.any(row => row.differs())
      and not rainflow.is_level(recorded.samples)
      and stillness.is_never_still(recorded)
    :unassessed(fault) => applies(fault, recorded, rows)
  }

  claim if result is :assessed(estimate) { comes_from_curve(estimate, recorded) }
  claim if legacy.has_crashed() { result is :unassessed(:old_module_crashed) }

  if rows.any(row => row.differs()) { return :unassessed(:counters_disagree) }
  if rows.is_empty() { return :unassessed(:never_changes) }
  if stillness.first_still(recorded) is some(stretch) { return :unassessed(:still(stretch)) }

  closed = cycles.repeating()
  total = damage.total(recorded.curve, closed) catch e {
    return match e {
      Crashed(_) => :unassessed(:old_module_crashed)
      UnknownCurve(_) => :unassessed(:unknown_curve(recorded.curve))
      Nonsense(nonsense) => :unassessed(:nonsense(nonsense))
    }
  }

  proof damage.total_is_of_samples(recorded.samples, cycles, closed)
  :assessed(Estimate {
    curve: recorded.curve,
    hours: hours_in(recorded),
    damage: total,
    per_hour: damage.per_hour(total, recorded.samples.size, recorded.sample_rate),
  })
}

fn hours_in(recorded: Record) -> F64 {
  claim (result * 3.6 * F64(recorded.sample_rate) - F64(recorded.samples.size)).abs()
    <= 1e-12 * F64(recorded.samples.size)

  F64(recorded.samples.size) * 1000.0 / F64(recorded.sample_rate) / 3600.0
}

// **Running longer gains nothing.** If one record is another's traffic several times over, the two
// have exactly the same damage per hour. `assess` claims `is_estimate_of` of each that it assesses.
pub proof fn repeating_gains_nothing(
  short: Record,
  short_estimate: Estimate,
  short_ranges: [Range],
  short_values: [F64],
  long: Record,
  long_estimate: Estimate,
  long_ranges: [Range],
  long_values: [F64],
  times: Int,
) {
  require is_estimate_of(short_estimate, short, short_ranges, short_values)
  require is_estimate_of(long_estimate, long, long_ranges, long_values)
  require long.samples == swings.repeated(short.samples, times)
  require long.sample_rate == short.sample_rate

  // All that's assumed of the C curve is that the same question gets the same answer.
  require if long_ranges == short_ranges { identical(long_values, short_values) }

  claim long_estimate.per_hour == short_estimate.per_hour

  damage.of_repeated(
    short.samples, times, short_estimate.damage, short_ranges, short_values, long_estimate.damage,
    long_ranges, long_values,
  )

  // The longer record gains nothing.
  damage.length_gains_nothing(
    short_estimate.per_hour, short_estimate.damage, short.samples.size, long_estimate.per_hour,
    long_estimate.damage, long.samples.size, short.sample_rate,
  )

  // Nor does it lose anything, so the two are equal.
  damage.length_gains_nothing(
    long_estimate.per_hour, long_estimate.damage, long.samples.size, short_estimate.per_hour,
    short_estimate.damage, short.samples.size, short.sample_rate,
  )
}
