// Most of these go through the report, so that they cover each place where it prints a name.
import codec
import ./assessment { Assessment, Estimate }
import ./histogram { Bin, Row }
import ./location
import ./report

// The lines that name a location: its heading, its rank, a bin that differs, and why it's
// unassessed.
fn lines_naming(file_name: [u8]) -> List<Text> {
  name = system.decode_file_name(file_name)
  estimate = Estimate { curve: "plate", hours: 1.0, damage: 0, per_hour: 0 }
  ranked = report.whole(
    [location.of_assessment(name, Assessment { rows: [], verdict: :assessed(estimate) })],
    1,
  )
  row = Row { index: 0, old_bin: Bin { half: 1 }, new_bin: Bin {} }
  refused = report.whole(
    [
      location.of_assessment(name, Assessment {
        rows: [row],
        verdict: :unassessed(:counters_disagree),
      }),
    ],
    1,
  )

  [ranked.lines()[0], ranked.lines()[5], refused.lines()[2], refused.lines()[7]]
}

fn expect_told_apart(a: [u8], b: [u8]) {
  if a == b { return }
  other_lines = lines_naming(b)
  for at, line in lines_naming(a) {
    expect line != other_lines[at]
    expect not line.chars.any(c => c.is_unsafe_to_print())
  }
}

test "names that differ in any byte look different" (start: List<u8>, a: u8, b: u8, end: List<u8>) {
  expect_told_apart(concat([start, [a], end]), concat([start, [b], end]))
}

test "a character that can't be seen still sets a name apart" (name: List<u8>) {
  unseen = each(" ", "\t", "\u{200f}", "\u{202e}")
  expect_told_apart(name, concat([name, unseen]))
}

test "a name isn't taken for another that's printed with its spelling" (name: List<u8>) {
  expect_told_apart(name, lines_naming(name)[0].trim_prefix("Gauge "))
}

test "an ordinary name is printed as it's given" {
  name = each("records/deck.txt", "north pier (2)", `records\deck.txt`, "Опора 1", "橋")
  expect lines_naming(name).all(line => line.contains(" {name}"))
}

// Unicode's spaces and format characters, from the first after the plain space.
fn unseen_chars() -> List<Char> {
  ranges = (unicode.property_ranges("White_Space") else panic("Unicode has that property"))
    + (unicode.category_ranges("Cf") else panic("Unicode has that category"))
  var chars = List<Char>()
  for ends in ranges.chunks(2) {
    for code in max(ends[0], 0x21)..=ends[1] {
      chars.push(Char.of(u32(code)) else panic("none is a surrogate"))
    }
  }

  chars
}

test "every other space and format character is escaped, wherever its name is printed" {
  (before, after) = each(("", ""), ("de", "ck"), ("pier 2, ", ""))
  chars = unseen_chars()
  expect ['\u{a0}', '\u{ad}', '\u{200b}', '\u{3000}', '\u{feff}'].all(c => chars.has(c))
  for c in chars {
    escaped = codec.hex("{c}").bytes.chunks(2).map(pair => `\x` + pair.utf8_lossy()).join("")
    expect lines_naming("{before}{c}{after}")
      .all(line => line.contains(" \"{before}{escaped}{after}\""))
  }
}

table Part | text: Str {
  letter   | "a"
  comma    | ","
  space    | " "
  no_break | "\u{a0}"
  spelling | `\xc2\xa0`
}

type Name = List<Part> where 1 <= it.size <= 4
type Names = List<Name> where 1 <= it.size <= 4

// Reads a list as a person would. Outside quotes, a comma and any kind of space end a name.
fn names_in(list: Str) -> List<Text> {
  if list.strip_prefix("\"") is some(opened) {
    (quoted, after) = opened.cut('"')
    name = quoted.split_text(`\\`).map(part => part.replace(`\xc2\xa0`, "\u{a0}")).join(`\`)
    var names: List<Text> = [name]
    if after?.strip_prefix(", ") is some(more) { names.extend(names_in(more)) }
    return names
  }

  as_seen = list.replace("\u{a0}", " ")
  (name, after) = as_seen.cut_text(", ")
  var names: List<Text> = [name]
  if after is some(more) { names.extend(names_in(more)) }
  names
}

test "a list of names reads back as just those names" (drawn: Names) {
  names = drawn.map(parts => parts.map(part => part.text).join(""))
  expect names_in(name_list(names)) == names
}

test "a quoted name's first brace is escaped if a quotation mark follows it" {
  expect label(`{"a, {"b`) == `"\x7b"a, {"b"`
  expect label(`{a, b`) == `"{a, b"`
  expect label(`{"a`) == `{"a`
}
