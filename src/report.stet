// Puts the findings into words and tables. Names may hold anything, so each is made safe to show.
import printf
import system
import unicode
import ./damage { Damage }
import ./gauge { Estimate, Gauge, Reason }
import ./histogram { Row }
import ./ranking { Place }
import ./stillness { max_spread_kpa }
import ./units { BinWidth, Thousandths }

fn mpa(kpa: Int) -> Text { Thousandths.units(kpa).text().without_trailing_zeros() }

fn scientific(value: F64) -> Text { printf.format_double(value, 'e', 3) }

fn lives(amount: Damage) -> Text { scientific(damage.in_lives(amount)) }

fn hours(estimate: Estimate) -> Text { printf.format_double(estimate.hours, 'g', 4) }

// A location's name as it's printed. One that wouldn't show as it is goes in quotes, with escapes,
// so that different names stay different.
fn label(name: Str) -> Text {
  is_plain = name == name.trim()
    and not name.starts_with("\"")
    and not name.chars.any(c => c.is_unsafe_to_print())
  if is_plain { return name }

  // unquoted_line escapes all but these two. quoted_line would cut a long name short.
  escaped = system.unquoted_line(name.replace(`\`, `\\`).replace("\t", `\x09`))
  "\"{escaped}\""
}

fn explain(reason: Reason) -> Text {
  printf.replace_control_chars(match reason {
    :unreadable(error) => "can't read {error}"
    :bad_record(bad) => "line {bad.line_number}: {bad.problem.message}"
    :old_counter_failed(message) => "the old counter failed: {message}"
    :old_module_crashed => "the old module crashed"
    :counters_disagree => "the old and new counters disagree"
    :never_changes => "the stress never changes, so the gauge may be dead"
    :still(stretch) =>
      "samples {stretch.start + 1} to {stretch.end} stay within {mpa(max_spread_kpa)} MPa, "
        + "so the gauge may be dead"
    :unknown_curve(name) => "there's no curve named \"{name}\""
    :nonsense(:impossible(range, value)) =>
      "the curve gives an impossible damage, {value}, for a range of {mpa(range)} MPa"
    :nonsense(:less_than_smaller_range(range, value)) =>
      "the curve gives less damage, {value}, for {mpa(range)} MPa than for a smaller range"
  })
}

// Whether the line has both counters' counts, and names the gauge just when they differ.
spec fn is_line_for(line: [Text], row: Row, name: Str) -> Bool {
  line is [_, _, old_full, new_full, old_half, new_half, mark]
    and old_full == "{row.old_bin.full}"
    and new_full == "{row.new_bin.full}"
    and old_half == "{row.old_bin.half}"
    and new_half == "{row.new_bin.half}"
    and mark == if row.old_bin == row.new_bin { "" } else { "DIFFERENT in {label(name)}" }
}

// Whether the text has a table with a line for each of the gauge's rows, below its headings.
spec fn shows_rows(text: [u8], examined: Gauge) -> Bool {
  any unicode.format_table(cells, _) returned table_text {
    text.contains(table_text)
      and cells.size == examined.rows.size + 1
      and every i, row in examined.rows { is_line_for(cells[i + 1], row, examined.name) }
  }
}

fn histogram_table(examined: Gauge, width: BinWidth) -> Text {
  claim shows_rows(result, examined)

  var cells: List<List<Text>> = [
    ["From MPa", "Below", "Old full", "New full", "Old half", "New half"],
  ]
  for row in examined.rows {
    low = row.index * width
    cells.push([
      mpa(low),
      mpa(low + width),
      "{row.old_bin.full}",
      "{row.new_bin.full}",
      "{row.old_bin.half}",
      "{row.new_bin.half}",
      if row.differs() { "DIFFERENT in {label(examined.name)}" } else { "" },
    ])
  }

  unicode.format_table(cells, List.filled(6, unicode.Align.right))
}

fn section(examined: Gauge, width: BinWidth) -> Text {
  claim examined.rows.is_empty() or shows_rows(result, examined)

  var text = "Gauge {label(examined.name)}\n"
  if not examined.rows.is_empty() {
    text.add(histogram_table(examined, width))
    differences = examined.rows.count(row => row.differs())
    text.add(
      if differences == 0 {
        "The counters agree in every bin.\n"
      } else {
        "The counters differ in {differences.with_noun("bin", "bins")}.\n"
      }
    )
  }

  text.add(match examined.verdict {
    :assessed(estimate) => "Damage: {lives(estimate.damage)} in {hours(estimate)} h\n"
    :unassessed(reason) => "UNASSESSED: {explain(reason)}\n"
  })

  text
}

fn unassessed_line(name: Str, reason: Reason) -> Text {
  claim result.starts_with("  {label(name)}: ")

  "  {label(name)}: {explain(reason)}\n"
}

fn unassessed_list(gauges: [Gauge]) -> Text {
  claim every examined in gauges {
    if examined.verdict is :unassessed(reason) {
      result.contains(unassessed_line(examined.name, reason))
    }
  }

  var lines = ""
  for at, examined in gauges {
    invariant every done in gauges[..at] {
      if done.verdict is :unassessed(reason) { lines.contains(unassessed_line(done.name, reason)) }
    }

    if examined.verdict is :unassessed(reason) { lines.add(unassessed_line(examined.name, reason)) }
  }

  if lines.is_empty() { "" } else { "UNASSESSED, and not known to be healthy\n{lines}\n" }
}

// Whether the text ends in a table, with a line for each place below its headings, in order.
spec fn shows_places(text: [u8], places: [Place]) -> Bool {
  any unicode.format_table(cells, _) returned table_text {
    text.ends_with(table_text) and cells.size == places.size + 1 and every i, place in places {
      cells[i + 1].size == 6
        and cells[i + 1][0] == "{place.rank}"
        and cells[i + 1][1] == label(place.name)
    }
  }
}

fn ranking_table(places: [Place]) -> Text {
  claim places.is_empty() or shows_places(result, places)

  if places.is_empty() { return "No location could be ranked.\n" }

  var cells: List<List<Text>> = [["Rank", "Location", "Curve", "Hours", "Damage", "Per hour"]]
  for place in places {
    estimate = place.estimate
    cells.push([
      "{place.rank}",
      label(place.name),
      estimate.curve,
      hours(estimate),
      lives(estimate.damage),
      lives(estimate.per_hour),
    ])
  }

  "Locations by damage per hour, worst first\n"
    + unicode.format_table(cells, [:right, :left, :left, :right, :right, :right])
}

// The unassessed locations go above the ranking, since its foot is where the healthy ones are.
pub fn whole(gauges: [Gauge], width: BinWidth) -> Text {
  // **Every bin of every gauge is shown.**
  claim every examined in gauges { examined.rows.is_empty() or shows_rows(result, examined) }

  // **Every location is there, as unassessed or in the ranking.**
  claim every examined in gauges {
    if examined.verdict is :unassessed(reason) {
      result.contains(unassessed_line(examined.name, reason))
    }
  }

  claim any ranking.rank(ranked) returned places {
    identical(ranked, gauges) and (places.is_empty() or shows_places(result, places))
  }

  var text = ""
  for examined in gauges { text.add("{section(examined, width)}\n") }
  text + unassessed_list(gauges) + ranking_table(ranking.rank(gauges))
}
