import system { FakeDisk }
import tasks
import ./helpers { record_of, skips_of }

fn pieces_in(contents: [u8], pairs: [(Int, Int)]) -> List<Piece> {
  var parser = Parser { skips: skips_of(pairs) }
  for line in contents.split('\n') { parser.add_line(line) }
  parser.finish()
}

pub fn parse(contents: [u8]) -> Record { pieces_in(contents, [])[0].recorded }

fn load(path: Path) -> Record { load_pieces(path, Skips([]))[0].recorded }

pub fn with_sample(sample: Str) -> Text { "curve: plate\nhertz: 1\n0\n{sample}\nend: 2" }

const whole = "# Girder 2\ncurve: plate\nhertz: 62.5\n\n 12.5 \n# Rain began.\n-3\n1e2\nend: 3"

expect parse(whole)
  == Record { curve: "plate", sample_rate: 62_500, samples: [12_500, -3000, 100_000] }

test "a sample that isn't a stress is refused" {
  sample = each("NaN", "inf", "1e999", "10000.001", "-10000.001", "1,5", "1 2", "ERR", "hertz: 2")
  expect parse(with_sample(sample)) fails BadRecord {
    line_number: 4,
    problem: :not_a_stress,
    sample_number: some(2),
  }
}

test "a sample rate that isn't one is refused" {
  hertz = each("", "0", "-1", "0.0015", "100000.001", "fast")
  expect parse("curve: plate\nhertz: {hertz}\n0\n1\nend: 2") fails BadRecord {
    line_number: 2,
    problem: :no_sample_rate,
    ..,
  }
}

expect parse("hertz: 1\n0\n1\nend: 2") fails BadRecord { line_number: 1, problem: :no_curve, .. }
expect parse(with_sample("")) fails BadRecord { line_number: 5, problem: :wrong_count, .. }
expect parse(with_sample("1\n2")) fails BadRecord { line_number: 6, problem: :wrong_count, .. }
expect parse("{whole}\n4") fails BadRecord { line_number: 10, problem: :text_after_end, .. }

expect parse("curve: plate\nhertz: 1\n5\nend: 1") fails BadRecord {
  line_number: 4,
  problem: :too_few_samples,
  ..,
}

test "a record that's cut short anywhere is refused" {
  expect parse(whole.bytes[..each(0..whole.size)]) fails BadRecord { .. }
}

test "a damaged byte never changes the number of samples unnoticed" (position: u16, byte: u8) {
  var contents = copy whole.bytes
  contents[Int(position) % whole.size] = byte
  record = parse(contents) catch _ { return }
  expect record.samples.size == 3
}

test "a sample's line that's lost or doubled is noticed" {
  (line, copies) = (each(" 12.5 \n", "-3\n", "1e2\n"), each(0, 2))
  expect parse(whole.replace(line, line.repeat(copies))) fails BadRecord {
    problem: :wrong_count,
    ..,
  }
}

test "skips cut a record into pieces, and blank lines and comments aren't samples" {
  pieces =
    pieces_in("curve: plate\nhertz: 1\nNaN\n1\n2\n\nERR\n# Wet.\n9\n3\nend: 6", [(1, 1), (4, 5)])
  expect pieces == [
    Piece {
      offset: 1,
      recorded: Record { curve: "plate", sample_rate: 1000, samples: [1000, 2000] },
    },
    Piece { offset: 5, recorded: Record { curve: "plate", sample_rate: 1000, samples: [3000] } },
  ]
}

test "a skipped sample may hold anything" (held: List<u8>) {
  line = held.trim()
  if held.has('\n') or line.is_empty() or line.starts_with("#") or line.starts_with("end:") {
    return
  }

  expect pieces_in(record_of("1 ? 2").bytes.replace("?", held), [(2, 2)])
    == pieces_in(record_of("1 0 2"), [(2, 2)])
}

test "a record is unreadable before a skip goes past it, and that's before all are skipped" {
  expect pieces_in(record_of("NaN 1 NaN"), [(1, 1), (4, 4)]) fails BadRecord {
    line_number: 5,
    problem: :not_a_stress,
    sample_number: some(3),
  }

  expect pieces_in("curve: plate\nhertz: 1\n0\n1", [(1, 9)]) fails BadRecord {
    problem: :no_end,
    ..,
  }

  expect pieces_in(with_sample("1\n2"), [(3, 3)]) fails BadRecord { problem: :wrong_count, .. }
  expect pieces_in(record_of("1"), [(1, 1)]) fails BadRecord { problem: :too_few_samples, .. }
  expect pieces_in(record_of("1 2 3"), [(1, 4)]) fails BadSkips.go_past(3)
  expect pieces_in(record_of("1 2 3"), [(1, 3)]) fails BadSkips.leave_nothing
}

// It takes several reads, and its lines are of many lengths, so that some are split between two.
const long_samples = List.filled_by(30_000, at => Stress(at * at % 20_000_001 - 10_000_000))

fn disk_with_long_record() -> FakeDisk {
  lines = long_samples.map(stress => "{Thousandths.units(stress).text()}\r\n").join("")
  var disk = FakeDisk.new()
  disk.write_file("long", "curve: plate\r\nhertz: 50\r\n{lines}end: {long_samples.size}\r\n")
  disk
}

with Fs, Disk, FileInfo, FileControl = disk_with_long_record()

test "a long file reads back sample for sample" {
  expect load("long") == Record { curve: "plate", sample_rate: 50_000, samples: long_samples }
}

test "a disk that fails at any call makes the record unreadable, and not shorter" {
  Fs.failing_calls = [each(0..9)]  // Loading it makes nine calls.
  expect load("long") fails io.Error { .. }
}

test "a disk that fails among skipped samples makes the record unreadable too" {
  Fs.failing_calls = [each(0..9)]
  expect load_pieces("long", skips_of([(3, long_samples.size)])) fails io.Error { .. }
}

const megabyte = 1_000_000

// Loads the record as a machine would whose memory is much smaller than the file.
fn load_in_little_memory(contents: [u8]) -> Record {
  Fs.write_file("large", contents)
  tasks.isolated(limits: tasks.Limits { memory: 6 * megabyte }, () => load("large"))
}

// A logger that sets aside its file's space, and then loses power, leaves zeros after its samples.
test "a record that ends in more zeros than fit in memory is refused" {
  contents = concat(["curve: plate\nhertz: 1\n0\n1\n", List.filled(24 * megabyte, u8(0))])
  expect load_in_little_memory(contents) fails io.Error { reason: :too_large, line_number: 5, .. }
}

test "a line can take a million bytes with its line break, and no more" {
  Fs.write_file("fits", "{"#".repeat(megabyte - 1)}\n{whole}")
  Fs.write_file("over", "{"#".repeat(megabyte)}\n{whole}")
  expect load("fits") == parse(whole)
  expect load("over") fails io.Error { reason: :too_large, line_number: 1, .. }
}

test "a skipped sample may be longer than a line can be, and than fits in memory" {
  zeros = List.filled(each(megabyte - 1, megabyte, 24 * megabyte), u8(0))
  Fs.write_file("large", record_of("1 ? 2").bytes.replace("?", zeros))
  pieces = tasks.isolated(
    limits: tasks.Limits { memory: 6 * megabyte },
    () => load_pieces("large", skips_of([(2, 2)])),
  )
  expect pieces == pieces_in(record_of("1 0 2"), [(2, 2)])
}

test "any other line that's too long is still refused, by its own number" {
  long = "0".repeat(megabyte)
  (line, last_skipped) = each((copy long, 2), ("#{long}", 3), ("end:{long}", 3))
  Fs.write_file("over", record_of("1 {long} {line} 2 3"))
  expect load_pieces("over", skips_of([(2, last_skipped), (5, 5)])) fails io.Error {
    reason: :too_large,
    line_number: 5,
    ..,
  }
}

test "a record that stops in a long skipped sample is cut short" {
  Fs.write_file("stops", "curve: plate\nhertz: 1\n0\n1\n{"0".repeat(2 * megabyte)}")
  expect load_pieces("stops", skips_of([(3, 3)])) fails BadRecord {
    line_number: 5,
    problem: :no_end,
    ..,
  }
}

type Cut = Int where 0 <= it < whole.size

test "damage takes little memory, wherever it begins and whatever fills it" (cut: Cut, filler: u8) {
  set_time_limit(120s)
  contents = concat([whole.bytes[..cut], List.filled(12 * megabyte, filler)])
  _ = load_in_little_memory(contents) catch e {
    expect e is BadRecord(_) | io.Error(_)
    return
  }

  panic("a record with no end was accepted")
}

const error_cells: List<Text> = ["#N/A", "#DIV/0!", "#VALUE!", "#REF!", "#NAME?", "#NUM!", "#NULL!"]

// All that the report is told of a record.
type Outcome = pieces(List<Piece>) | bad_record(BadRecord) | bad_skips(BadSkips) | unreadable(Text)

fn outcome(contents: Str, pairs: [(Int, Int)]) -> Outcome {
  Fs.write_file("record", contents)
  :pieces(load_pieces("record", skips_of(pairs)) catch e {
    return match e {
      BadRecord(bad) => :bad_record(bad)
      BadSkips(bad) => :bad_skips(bad)
      io.Error(error) => :unreadable("{error}")
    }
  })
}

type ErrorCell = Int where 0 <= it < error_cells.size
data Cell { error: ErrorCell?, is_padded: Bool, is_skipped: Bool }
type Column = List<Cell> where it.size <= 8

test "a spreadsheet's error reads as NaN does, wherever it is and whatever is skipped" (
  column: Column,
) {
  var exported = "", with_nans = "", pairs = List<(Int, Int)>()
  for at, cell in column {
    (sample, same) = if cell.error is some(error) {
      (copy error_cells[error], "NaN")
    } else {
      ("{at}", "{at}")
    }

    exported.add(if cell.is_padded { " \t{sample} \r\n" } else { "{sample}\n" })
    with_nans.add("{same}\n")
    if cell.is_skipped { pairs.push((at + 1, at + 1)) }
  }

  expect outcome("curve: plate\nhertz: 1\n{exported}end: {column.size}", pairs)
    == outcome("curve: plate\nhertz: 1\n{with_nans}end: {column.size}", pairs)
}

test "a spreadsheet's error is a comment outside the samples, or with anything added" {
  cell = error_cells[each(0..error_cells.size)]
  near_misses = "{cell} here\n#{cell}\n# {cell[1..]}\n{cell.lower_ascii()}\n{cell[..cell.size - 1]}"
  expect parse("{cell}\ncurve: plate\n{cell}\nhertz: 1\n0\n{near_misses}\n1\nend: 2\n{cell}")
    == parse(record_of("0 1", curve: "plate"))
}

test "a skipped spreadsheet's error may run past the longest line, but only by spaces" {
  contents = record_of("1 ? 2").replace("?", "?{" ".repeat(2 * megabyte)}{each("", "x")}")
  like = if contents.has('x') { "# no" } else { "NaN" }
  expect outcome(contents.replace("?", "#N/A"), [(2, 2)])
    == outcome(contents.replace("?", like), [(2, 2)])
}
