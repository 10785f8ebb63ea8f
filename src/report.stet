// Lays out the full report and the short one. reasons.stet words why a location is unassessed.
import printf
import unicode
import ./damage { Damage }
import ./assessment { Estimate }
import ./location { Failure, Location }
import ./quoting { label, name_list }
import ./ranking { Place }
import ./reasons { describe }
import ./tally { Line }
import ./units { BinWidth, mpa }

fn scientific(value: F64) -> Text { printf.format_double(value, 'e', 3) }

fn lives(amount: Damage) -> Text { scientific(damage.in_lives(amount)) }

fn hours(estimate: Estimate) -> Text { printf.format_double(estimate.hours, 'g', 4) }

// Whether the cells have both counters' counts, and name just the records in which they differ.
spec fn is_line_for(cells: [Text], line: Line) -> Bool {
  row = line.row
  cells is [_, _, old_full, new_full, old_half, new_half, mark]
    and old_full == "{row.old_bin.full}"
    and new_full == "{row.new_bin.full}"
    and old_half == "{row.old_bin.half}"
    and new_half == "{row.new_bin.half}"
    and mark
      == if line.differs_in.is_empty() { "" } else { "DIFFERENT in {name_list(line.differs_in)}" }
}

// Whether the text has a table with each of the lines, below its headings.
spec fn shows_rows(text: [u8], lines: [Line]) -> Bool {
  any unicode.format_table(cells, _) returned table_text {
    text.contains(table_text)
      and cells.size == lines.size + 1
      and every i, line in lines { is_line_for(cells[i + 1], line) }
  }
}

fn histogram_table(lines: [Line], width: BinWidth) -> Text {
  claim shows_rows(result, lines)

  var cells: List<List<Text>> = [
    ["From MPa", "Below", "Old full", "New full", "Old half", "New half"],
  ]
  for line in lines {
    row = line.row
    low = row.index * width
    cells.push([
      mpa(low),
      mpa(low + width),
      "{row.old_bin.full}",
      "{row.new_bin.full}",
      "{row.old_bin.half}",
      "{row.new_bin.half}",
      if line.differs_in.is_empty() { "" } else { "DIFFERENT in {name_list(line.differs_in)}" },
    ])
  }

  unicode.format_table(cells, List.filled(6, unicode.Align.right))
}

// The table, and a line that says whether the counters agree in it.
fn comparison(lines: [Line], width: BinWidth) -> Text {
  claim shows_rows(result, lines)

  differences = lines.count(line => not line.differs_in.is_empty())
  histogram_table(lines, width)
    + if differences == 0 {
      "The counters agree in every bin.\n"
    } else {
      "The counters differ in {differences.with_noun("bin", "bins")}.\n"
    }
}

fn title(examined: Location) -> Text {
  kind = if examined.source is :survey(_) { "Location" } else { "Gauge" }
  "{kind} {label(examined.name)}\n"
}

fn heading(examined: Location) -> Text {
  :survey(records) = examined.source else return title(examined)

  var text = title(examined)
  for skipped in records {
    for skip in skipped.skips.merged {
      text.add("Skipped: {label(skipped.record_name)}, samples {skip.first} to {skip.last}\n")
    }
  }

  text
}

fn section(examined: Location, width: BinWidth) -> Text {
  claim examined.lines.is_empty() or shows_rows(result, examined.lines)

  var text = heading(examined)
  if not examined.lines.is_empty() { text.add(comparison(examined.lines, width)) }

  text.add(match examined.verdict {
    :assessed(estimate) => "Damage: {lives(estimate.damage)} in {hours(estimate)} h\n"
    :unassessed(failures) => failures.map(failure => "UNASSESSED: {describe(failure)}\n").join("")
  })

  text
}

fn unassessed_line(name: Str, failure: Failure) -> Text {
  claim result.starts_with("  {label(name)}: ")

  "  {label(name)}: {describe(failure)}\n"
}

fn unassessed_lines(name: Str, failures: [Failure]) -> Text {
  claim every failure in failures { result.contains(unassessed_line(name, failure)) }

  var lines = ""
  for failure in failures { lines.add(unassessed_line(name, failure)) }

  lines
}

spec fn lists_every_failure(text: [u8], locations: [Location]) -> Bool {
  every examined in locations {
    if examined.verdict is :unassessed(failures) {
      every failure in failures { text.contains(unassessed_line(examined.name, failure)) }
    }
  }
}

fn unassessed_list(locations: [Location]) -> Text {
  claim lists_every_failure(result, locations)

  var lines = ""
  for at, examined in locations {
    invariant lists_every_failure(lines, locations[..at])

    if examined.verdict is :unassessed(failures) {
      lines.add(unassessed_lines(examined.name, failures))
    }
  }

  if lines.is_empty() { "" } else { "UNASSESSED, and not known to be healthy\n{lines}\n" }
}

spec fn is_row_for(cells: [Text], place: Place) -> Bool {
  cells is [rank, name, curve, length, total, per_hour]
    and rank == "{place.rank}"
    and name == label(place.name)
    and curve == place.estimate.curve
    and length == hours(place.estimate)
    and total == lives(place.estimate.damage)
    and per_hour == lives(place.estimate.per_hour)
}

// Whether the text ends in a table, with a line for each place below its headings, in order.
spec fn shows_places(text: [u8], places: [Place]) -> Bool {
  any unicode.format_table(cells, _) returned table_text {
    text.ends_with(table_text)
      and cells.size == places.size + 1
      and every i, place in places { is_row_for(cells[i + 1], place) }
  }
}

fn ranking_table(places: [Place]) -> Text {
  claim places.is_empty() or shows_places(result, places)

  if places.is_empty() { return "No location could be ranked.\n" }

  var cells: List<List<Text>> = [["Rank", "Location", "Curve", "Hours", "Damage", "Per hour"]]
  for place in places {
    estimate = place.estimate
    cells.push([
      "{place.rank}",
      label(place.name),
      estimate.curve,
      hours(estimate),
      lives(estimate.damage),
      lives(estimate.per_hour),
    ])
  }

  "Locations by damage per hour, worst first\n"
    + unicode.format_table(cells, [:right, :left, :left, :right, :right, :right])
}

// The unassessed locations go above the ranking, since its foot is where the healthy ones are.
pub fn whole(locations: [Location], width: BinWidth) -> Text {
  // **Every bin of every location is shown.**
  claim every examined in locations {
    examined.lines.is_empty() or shows_rows(result, examined.lines)
  }

  // **Every location is there, as unassessed or in the ranking.**
  claim lists_every_failure(result, locations)

  claim any ranking.rank(ranked) returned places {
    identical(ranked, locations) and (places.is_empty() or shows_places(result, places))
  }

  var text = ""
  for examined in locations { text.add("{section(examined, width)}\n") }
  text + unassessed_list(locations) + ranking_table(ranking.rank(locations))
}

spec fn differing_lines(examined: Location) -> [Line] {
  examined.lines.filter(line => line.differs_in.size > 0)
}

// A section with only the bins in which the counters differ, or nothing if they agree.
fn disagreement(examined: Location, width: BinWidth) -> Text {
  claim differing_lines(examined).is_empty() or shows_rows(result, differing_lines(examined))

  differing = examined.lines.filter(line => not line.differs_in.is_empty())
  if differing.is_empty() { return "" }
  "{title(examined)}{comparison(differing, width)}\n"
}

fn lower_priority(places: [Place]) -> Text {
  claim result.is_empty() == places.is_empty()
  claim every place in places { result.contains(label(place.name)) }

  if places.is_empty() { return "" }
  "\nLower priority: {name_list(places.map(place => copy place.name))}\n"
}

// Whether the text ends in a table of the first places, down to `last_rank`, and then the rest.
spec fn shows_top(text: [u8], places: [Place], last_rank: Int) -> Bool {
  any ranking_table(top) returned table_text {
    any lower_priority(rest) returned names {
      text.ends_with(table_text + names)
        and identical(top + rest, places)
        and (every place in top { place.rank <= last_rank })
        and (every place in rest { place.rank > last_rank })
    }
  }
}

// The top of the ranking, down to `last_rank`, and then only the names of the rest. The unassessed
// locations are listed as in the whole report, since any of them may be the worst, and no
// report hides a bin in which the counters differ.
pub fn short(locations: [Location], width: BinWidth, last_rank: Int) -> Text {
  // **Every bin in which the counters differ is shown.**
  claim every examined in locations {
    differing_lines(examined).is_empty() or shows_rows(result, differing_lines(examined))
  }

  // **Every location is there, as unassessed, in the table or as lower priority.**
  claim lists_every_failure(result, locations)

  claim any ranking.rank(ranked) returned places {
    identical(ranked, locations) and shows_top(result, places, last_rank)
  }

  // **No location is called lower priority unless all in the table are worse,** so no tie is split.
  claim every ranking_table(top) returned _ {
    every lower_priority(rest) returned _ {
      every shown in top {
        every left in rest { shown.estimate.per_hour > left.estimate.per_hour }
      }
    }
  }

  var text = ""
  for at, examined in locations {
    invariant every done in locations[..at] {
      differing_lines(done).is_empty() or shows_rows(text, differing_lines(done))
    }

    text.add(disagreement(examined, width))
  }

  places = ranking.rank(locations)
  cut = places.partition_point(place => place.rank <= last_rank)
  text + unassessed_list(locations) + ranking_table(places[..cut]) + lower_priority(places[cut..])
}
