// Puts the findings into words and tables. Names may hold anything, so each is made safe to show.
import printf
import unicode
import ./damage { Damage }
import ./gauge { Estimate, Gauge, Reason }
import ./histogram { Row }
import ./ranking { Place }
import ./units { BinWidth, Thousandths }

fn mpa(kpa: Int) -> Text { Thousandths.units(kpa).text().without_trailing_zeros() }

fn scientific(value: F64) -> Text { printf.format_double(value, 'e', 3) }

fn lives(amount: Damage) -> Text { scientific(damage.in_lives(amount)) }

fn hours(estimate: Estimate) -> Text { printf.format_double(estimate.hours, 'g', 4) }

fn explain(reason: Reason) -> Text {
  printf.replace_control_chars(match reason {
    :unreadable(error) => "can't read {error}"
    :bad_record(bad) => "line {bad.line_number}: {bad.problem.message}"
    :old_counter_failed(message) => "the old counter failed: {message}"
    :counters_disagree => "the old and new counters disagree"
    :never_changes => "the stress never changes, so the gauge may be dead"
    :unknown_curve(name) => "there's no curve named \"{name}\""
    :nonsense(:impossible(range, value)) =>
      "the curve gives an impossible damage, {value}, for a range of {mpa(range)} MPa"
    :nonsense(:less_than_smaller_range(range, value)) =>
      "the curve gives less damage, {value}, for {mpa(range)} MPa than for a smaller range"
  })
}

fn histogram_table(name: Str, rows: [Row], width: BinWidth) -> Text {
  var cells: List<List<Text>> = [
    ["From MPa", "Below", "Old full", "New full", "Old half", "New half"],
  ]
  for row in rows {
    low = row.index * width
    cells.push([
      mpa(low),
      mpa(low + width),
      "{row.old_bin.full}",
      "{row.new_bin.full}",
      "{row.old_bin.half}",
      "{row.new_bin.half}",
      if row.differs() { "DIFFERENT in {name}" } else { "" },
    ])
  }

  unicode.format_table(cells, List.filled(6, unicode.Align.right))
}

fn section(examined: Gauge, width: BinWidth) -> Text {
  var text = "Gauge {printf.replace_control_chars(examined.name)}\n"
  if not examined.rows.is_empty() {
    text.add(histogram_table(examined.name, examined.rows, width))
    differences = examined.rows.count(row => row.differs())
    text.add(
      if differences == 0 {
        "The counters agree in every bin.\n"
      } else {
        "The counters differ in {differences.with_noun("bin", "bins")}.\n"
      }
    )
  }

  text.add(match examined.verdict {
    :assessed(estimate) => "Damage: {lives(estimate.damage)} in {hours(estimate)} h\n"
    :unassessed(reason) => "UNASSESSED: {explain(reason)}\n"
  })

  text
}

fn unassessed_list(gauges: [Gauge]) -> Text {
  var lines = ""
  for examined in gauges {
    if examined.verdict is :unassessed(reason) {
      lines.add("  {printf.replace_control_chars(examined.name)}: {explain(reason)}\n")
    }
  }

  if lines.is_empty() { "" } else { "UNASSESSED, and not known to be healthy\n{lines}\n" }
}

fn ranking_table(places: [Place]) -> Text {
  if places.is_empty() { return "No location could be ranked.\n" }

  var cells: List<List<Text>> = [["Rank", "Location", "Curve", "Hours", "Damage", "Per hour"]]
  for place in places {
    estimate = place.estimate
    cells.push([
      "{place.rank}",
      place.name,
      estimate.curve,
      hours(estimate),
      lives(estimate.damage),
      lives(estimate.per_hour),
    ])
  }

  "Locations by damage per hour, worst first\n"
    + unicode.format_table(cells, [:right, :left, :left, :right, :right, :right])
}

// The unassessed locations go above the ranking, since its foot is where the healthy ones are.
pub fn whole(gauges: [Gauge], width: BinWidth) -> Text {
  var text = ""
  for examined in gauges { text.add("{section(examined, width)}\n") }
  text + unassessed_list(gauges) + ranking_table(ranking.rank(gauges))
}
