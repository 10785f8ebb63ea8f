// Reads a gauge's record, a line at a time. README.md gives the layout.
import io
import ./units { Millihertz, Stress, Thousandths, kpa_per_mpa, max_stress }

// A damaged file may have no line break for gigabytes, and a line is held in memory until it ends.
const max_line_bytes = 1_000_000

pub data Record { curve: Text, sample_rate: Millihertz, samples: List<Stress> }
  where samples.size >= 2

pub table Problem | message: Str {
  no_curve        | "expected `curve: NAME`"
  no_sample_rate  | "expected `hertz: N`, from 0.001 to 100000, with at most three decimals"
  not_a_stress    | "expected a stress from -10000 to 10000 MPa"
  wrong_count     | "`end:` doesn't give the number of samples above it"
  too_few_samples | "a record needs at least two samples"
  text_after_end  | "the record goes on after `end:`"
  no_end          | "the record stops here with no `end:` line, so it may have been cut short"
}

pub data BadRecord { line_number: Int, problem: Problem }

type Expected = curve | sample_rate | sample_or_end | nothing

type Parser {
  expected: Expected = :curve,
  line_number: Int = 0,
  curve: Text = "",
  sample_rate: Millihertz? = none,
  samples: List<Stress> = [],
}

// Returns the value in a line such as `curve: plate`.
fn value_of(line: [u8], label: Str) -> Str? { (try line.strip_prefix(label)).trim().utf8() }

fn parse_sample_rate(line: [u8]) -> Millihertz? {
  hertz = try Thousandths.read(try value_of(line, "hertz:"))
  Millihertz.of(hertz.units)
}

fn parse_stress(line: [u8]) -> Stress? {
  kpa = (try line.to_float()) * F64(kpa_per_mpa)
  Stress.of(try kpa.round().to_int(-max_stress, max_stress))
}

fn Parser.refusal(self, problem: Problem) -> BadRecord {
  BadRecord { line_number: @line_number, problem }
}

fn Parser.add_line(edit self, raw_line: [u8]) {
  @line_number += 1
  line = raw_line.trim()
  if line.is_empty() or line.starts_with("#") { return }

  match @expected {
    :curve => {
      @curve = value_of(line, "curve:") else fail @refusal(:no_curve)
      @expected = :sample_rate
    }
    :sample_rate => {
      @sample_rate = parse_sample_rate(line) else fail @refusal(:no_sample_rate)
      @expected = :sample_or_end
    }
    :sample_or_end => if value_of(line, "end:") is some(count) {
      if count.to_int() != @samples.size { fail @refusal(:wrong_count) }
      if @samples.size < 2 { fail @refusal(:too_few_samples) }
      @expected = :nothing
    } else {
      @samples.push(parse_stress(line) else fail @refusal(:not_a_stress))
    }
    :nothing => fail @refusal(:text_after_end)
  }
}

fn Parser.finish(take self) -> Record {
  if @expected is not :nothing { fail @refusal(:no_end) }
  sample_rate = @sample_rate else panic("the sample rate comes before the end")
  Record { curve: take @curve, sample_rate, samples: take @samples }
}

pub fn load(path: Path) -> Record {
  var parser = Parser {}
  io.reader(path).each_line(max_line_bytes, line => parser.add_line(line))
  parser.finish()
}
