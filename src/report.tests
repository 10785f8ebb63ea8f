import codec
import system
import ./assessment { Assessment }
import ./helpers { assessed, dead }
import ./histogram { Bin, Row }

// The lines that name a location: its heading, its rank, a bin that differs, and why it's
// unassessed.
fn lines_naming(file_name: [u8]) -> List<Text> {
  name = system.decode_file_name(file_name)
  estimate = Estimate { curve: "plate", hours: 1.0, damage: 0, per_hour: 0 }
  ranked =
    whole([location.of_assessment(name, Assessment { rows: [], verdict: :assessed(estimate) })], 1)
  row = Row { index: 0, old_bin: Bin { half: 1 }, new_bin: Bin {} }
  refused = whole(
    [
      location.of_assessment(name, Assessment {
        rows: [row],
        verdict: :unassessed(:counters_disagree),
      }),
    ],
    1,
  )

  [ranked.lines()[0], ranked.lines()[5], refused.lines()[2], refused.lines()[7]]
}

fn expect_told_apart(a: [u8], b: [u8]) {
  if a == b { return }
  other_lines = lines_naming(b)
  for at, line in lines_naming(a) {
    expect line != other_lines[at]
    expect not line.chars.any(c => c.is_unsafe_to_print())
  }
}

test "names that differ in any byte look different" (start: List<u8>, a: u8, b: u8, end: List<u8>) {
  expect_told_apart(concat([start, [a], end]), concat([start, [b], end]))
}

test "a character that can't be seen still sets a name apart" (name: List<u8>) {
  unseen = each(" ", "\t", "\u{200f}", "\u{202e}")
  expect_told_apart(name, concat([name, unseen]))
}

test "a name isn't taken for another that's printed with its spelling" (name: List<u8>) {
  expect_told_apart(name, lines_naming(name)[0].trim_prefix("Gauge "))
}

test "an ordinary name is printed as it's given" {
  name = each("records/deck.txt", "north pier (2)", `records\deck.txt`, "Опора 1", "橋")
  expect lines_naming(name).all(line => line.contains(" {name}"))
}

test "the short report lists an unassessed location first, and never as lower priority" {
  output = short([assessed("deck", 0), dead("pier"), assessed("hanger", 1)], 5000, 1)
  expect output.starts_with("""
    UNASSESSED, and not known to be healthy
      pier: the stress never changes, so the gauge may be dead

    Locations by damage per hour, worst first
    """)
  expect output.contains("\n   1  hanger ") and output.ends_with("\n\nLower priority: deck\n")
}

test "the short report says when no location could be ranked" {
  expect short([dead("pier")], 5000, 1) == """
    UNASSESSED, and not known to be healthy
      pier: the stress never changes, so the gauge may be dead

    No location could be ranked.

    """
}

test "the short report shows the bins in which the counters differ, and no others" {
  rows: List<Row> = [
    Row { index: 0, old_bin: Bin { full: 1 }, new_bin: Bin {} },
    Row { index: 1, old_bin: Bin { half: 3 }, new_bin: Bin { half: 3 } },
    Row { index: 2, old_bin: Bin { half: 2 }, new_bin: Bin { half: 1 } },
  ]
  pier =
    location.of_assessment("pier", Assessment { rows, verdict: :unassessed(:counters_disagree) })
  expect short([assessed("deck", 0), pier], 50_000, 1).starts_with("""
    Gauge pier
    From MPa  Below  Old full  New full  Old half  New half
           0     50         1         0         0         0  DIFFERENT in pier
         100    150         0         0         2         1  DIFFERENT in pier
    The counters differ in 2 bins.

    UNASSESSED, and not known to be healthy
      pier: the old and new counters disagree

    Locations by damage per hour, worst first
    """)
}

// Unicode's spaces and format characters, from the first after the plain space.
fn unseen_chars() -> List<Char> {
  ranges = (unicode.property_ranges("White_Space") else panic("Unicode has that property"))
    + (unicode.category_ranges("Cf") else panic("Unicode has that category"))
  var chars = List<Char>()
  for ends in ranges.chunks(2) {
    for code in max(ends[0], 0x21)..=ends[1] {
      chars.push(Char.of(u32(code)) else panic("none is a surrogate"))
    }
  }

  chars
}

test "every other space and format character is escaped, wherever its name is printed" {
  (before, after) = each(("", ""), ("de", "ck"), ("pier 2, ", ""))
  chars = unseen_chars()
  expect ['\u{a0}', '\u{ad}', '\u{200b}', '\u{3000}', '\u{feff}'].all(c => chars.has(c))
  for c in chars {
    escaped = codec.hex("{c}").bytes.chunks(2).map(pair => `\x` + pair.utf8_lossy()).join("")
    expect lines_naming("{before}{c}{after}")
      .all(line => line.contains(" \"{before}{escaped}{after}\""))
  }
}

table Part | text: Str {
  letter   | "a"
  comma    | ","
  space    | " "
  no_break | "\u{a0}"
  spelling | `\xc2\xa0`
}

type Name = List<Part> where 1 <= it.size <= 4
type Names = List<Name> where 1 <= it.size <= 4

// Reads a list as a person would. Outside quotes, a comma and any kind of space end a name.
fn names_in(list: Str) -> List<Text> {
  if list.strip_prefix("\"") is some(opened) {
    (quoted, after) = opened.cut('"')
    name = quoted.split_text(`\\`).map(part => part.replace(`\xc2\xa0`, "\u{a0}")).join(`\`)
    var names: List<Text> = [name]
    if after?.strip_prefix(", ") is some(more) { names.extend(names_in(more)) }
    return names
  }

  as_seen = list.replace("\u{a0}", " ")
  (name, after) = as_seen.cut_text(", ")
  var names: List<Text> = [name]
  if after is some(more) { names.extend(names_in(more)) }
  names
}

test "a list of names reads back as just those names" (drawn: Names) {
  names = drawn.map(parts => parts.map(part => part.text).join(""))
  expect names_in(name_list(names)) == names
}
