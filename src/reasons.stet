// Puts into words why a location is unassessed.
import printf
import ./assessment { Fault }
import ./location { Failure, Reason }
import ./quoting { escape_unseen, label }
import ./stillness { max_spread_kpa }
import ./units { mpa }

fn explain_fault(fault: Fault) -> Text {
  match fault {
    :old_counter_failed(message) => "the old counter failed: {message}"
    :old_module_crashed => "the old module crashed"
    :counters_disagree => "the old and new counters disagree"
    :never_changes => "the stress never changes, so the gauge may be dead"
    :still(stretch) =>
      "samples {stretch.start + 1} to {stretch.end} stay within {mpa(max_spread_kpa)} MPa, "
        + "so the gauge may be dead"
    :unknown_curve(name) => "there's no curve named \"{name}\""
    :nonsense(:impossible(range, value)) =>
      "the curve gives an impossible damage, {value}, for a range of {mpa(range)} MPa"
    :nonsense(:less_than_smaller_range(range, value)) =>
      "the curve gives less damage, {value}, for {mpa(range)} MPa than for a smaller range"
  }
}

fn explain(reason: Reason, numbers_samples: Bool) -> Text {
  printf.replace_control_chars(match reason {
    :unreadable(error) => escape_unseen("can't read {error}")
    :bad_record(bad) if numbers_samples and bad.sample_number is some(number) =>
      "line {bad.line_number} (sample {number}): {bad.problem.message}"
    :bad_record(bad) => "line {bad.line_number}: {bad.problem.message}"
    :bad_skips(:go_past(last_sample)) => "a skip goes past the last sample, {last_sample}"
    :bad_skips(:leave_nothing) => "every sample is skipped"
    :bad_piece(fault) => explain_fault(fault)
    :other_curve(name, first) => "its curve is \"{name}\", not \"{first}\""
    :no_records => "there are no records"
  })
}

// A survey's record is named, and its bad sample is numbered so that it can be skipped.
pub fn describe(failure: Failure) -> Text {
  if failure.record_name is some(name) {
    "{label(name)}: {explain(failure.reason, numbers_samples: true)}"
  } else {
    explain(failure.reason, numbers_samples: false)
  }
}
