// Reads a gauge's record, a line at a time. README.md gives the layout.
import io
import ./rounding { parse_stress }
import ./skips { Skips }
import ./units { Millihertz, Stress, Thousandths }

// A damaged file may have no line break for gigabytes, and a line is held in memory until it ends.
const max_line_bytes = 1_000_000

// A spreadsheet writes these in place of a number.
const spreadsheet_errors: List<Text> = [
  "#N/A", "#DIV/0!", "#VALUE!", "#REF!", "#NAME?", "#NUM!", "#NULL!",
]

pub data Record { curve: Text, sample_rate: Millihertz, samples: List<Stress> }
  where samples.size >= 1

// A run of samples between skips, as a record of its own. `offset` samples come before it.
pub data Piece { offset: Size, recorded: Record }

pub table Problem | message: Str {
  no_curve        | "expected `curve: NAME`"
  no_sample_rate  | "expected `hertz: N`, from 0.001 to 100000, with at most three decimals"
  not_a_stress    | "expected a stress from -10000 to 10000 MPa"
  wrong_count     | "`end:` doesn't give the number of samples above it"
  too_few_samples | "a record needs at least two samples"
  text_after_end  | "the record goes on after `end:`"
  no_end          | "the record stops here with no `end:` line, so it may have been cut short"
}

// It has a sample's number if that line is a sample.
pub data BadRecord { line_number: Int, problem: Problem, sample_number: Size? = none }

pub type BadSkips = go_past(last_sample: Size) | leave_nothing

type Expected = curve | sample_rate | sample_or_end | nothing

type Parser {
  skips: Skips = Skips([]),
  expected: Expected = :curve,
  line_number: Int = 0,
  curve: Text = "",
  sample_rate: Millihertz? = none,
  sample_count: Size = 0,  // This counts the skipped ones too.
  pieces: List<Piece> = [],
  samples: List<Stress> = [],  // These belong to the piece that hasn't ended yet.
}

// Returns the value in a line such as `curve: plate`.
fn value_of(line: [u8], label: Str) -> Str? { (try line.strip_prefix(label)).trim().utf8() }

// Among the samples, a spreadsheet's error is a sample too, although it begins with `#`.
fn Parser.is_error_sample(self, line: [u8]) -> Bool {
  @expected is :sample_or_end and spreadsheet_errors.any(error => line == error.bytes)
}

fn Parser.is_blank_or_comment(self, line: [u8]) -> Bool {
  line.is_empty() or (line.starts_with("#") and not @is_error_sample(line))
}

fn parse_sample_rate(line: [u8]) -> Millihertz? {
  hertz = try Thousandths.read(try value_of(line, "hertz:"))
  Millihertz.of(hertz.units)
}

fn Parser.refusal(self, problem: Problem) -> BadRecord {
  BadRecord { line_number: @line_number, problem }
}

spec fn Parser.kept(self) -> [Stress] {
  @pieces.flat_map(piece => piece.recorded.samples) + @samples
}

fn Parser.end_piece(edit self) {
  if @samples.is_empty() { return }
  sample_rate = @sample_rate else panic("the sample rate comes before the samples")
  samples = replace(edit @samples, [])
  @pieces.push(Piece {
    offset: @sample_count - samples.size,
    recorded: Record { curve: @curve, sample_rate, samples },
  })
}

fn Parser.add_sample(edit self, line: [u8]) {
  // **A skipped sample is never refused, and nothing of it is kept.**
  claim if (old @skips).has(old @sample_count + 1) {
    succeeds and @samples.is_empty() and @kept() == (old self).kept()
  }

  sample_number = @sample_count + 1
  if @skips.has(sample_number) {
    @end_piece()
  } else {
    @samples.push(parse_stress(line)
      else fail BadRecord { ..@refusal(:not_a_stress), sample_number })
  }

  @sample_count = sample_number
}

fn Parser.add_line(edit self, raw_line: [u8]) {
  @line_number += 1
  line = raw_line.trim()
  if @is_blank_or_comment(line) { return }

  match @expected {
    :curve => {
      @curve = value_of(line, "curve:") else fail @refusal(:no_curve)
      @expected = :sample_rate
    }
    :sample_rate => {
      @sample_rate = parse_sample_rate(line) else fail @refusal(:no_sample_rate)
      @expected = :sample_or_end
    }
    :sample_or_end => if value_of(line, "end:") is some(count) {
      if count.to_int() != @sample_count { fail @refusal(:wrong_count) }
      if @sample_count < 2 { fail @refusal(:too_few_samples) }
      @end_piece()
      @expected = :nothing
    } else {
      @add_sample(line)
    }
    :nothing => fail @refusal(:text_after_end)
  }
}

fn Parser.finish(take self) -> List<Piece> {
  if @expected is not :nothing { fail @refusal(:no_end) }
  if @skips.has_any_after(@sample_count) { fail BadSkips.go_past(@sample_count) }
  if @pieces.is_empty() { fail BadSkips.leave_nothing }
  take @pieces
}

// Whether the next line is a skipped sample, if it begins like this.
fn Parser.would_skip(self, start: [u8]) -> Bool {
  line = start.trim()
  @expected is :sample_or_end
    and @skips.has(@sample_count + 1)
    and not @is_blank_or_comment(line)
    and not line.starts_with("end:")
}

// A skipped sample may be any text, so one that's too long is cut short and not refused.
fn Parser.next_line(self, edit reader: io.Reader) -> List<u8>? {
  reader.read_line(max_line_bytes) catch e {
    start = copy reader.buffered().first_items(max_line_bytes)
    if e.reason is not :too_large or not @would_skip(start) { fail e }

    // With any more text, a spreadsheet's error would be a comment after all.
    must_end = start.trim().starts_with("#")
    reader.skip(start.size)
    while reader.fill(1) > 0 and reader.buffered()[0] != '\n' {
      size = reader.buffered().find_or_end('\n')
      if must_end and not reader.buffered()[..size].trim().is_empty() { fail e }
      reader.skip(size)
    }

    _ = reader.read_line()  // Only the line break is left, and this has the reader count the line.
    start
  }
}

// Without skips, the whole record is one piece.
pub fn load_pieces(path: Path, take skips: Skips) -> List<Piece> {
  claim if succeeds { not result.is_empty() }

  var parser = Parser { skips }, reader = io.reader(path)

  // While a skipped sample may still come, its line may be too long for `each_line`.
  while parser.skips.has_any_after(parser.sample_count) {
    line = parser.next_line(edit reader) else break
    parser.add_line(line)
  }

  // This is faster, and will do once there's nothing left to skip.
  reader.each_line(max_line_bytes, line => parser.add_line(line))
  parser.finish()
}
