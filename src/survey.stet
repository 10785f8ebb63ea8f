// Reads a survey, which lists each location's records and their skips. README.md gives the layout.
import big { Integer, Nat }
import cli
import io
import settings
import system
import ./skips { Skip }

// One record, by the name that the survey gives it. A name with a zero byte has no path.
pub data Entry { name: Text, path: Path?, skips: List<Skip> }

pub data Plan { name: Text, entries: List<Entry> }

pub table Problem   | message: LogLine {
  unknown_line      | "expected `location:`, `record:` or `skip:`"
  empty_name        | "the name is empty"
  repeated_location | "an earlier location has this name"
  repeated_record   | "an earlier record has this name"
  stray_record      | "this record has no location above it"
  stray_skip        | "this skip has no record above it in its location"
  cut_off_record    | "a commented-out location comes between this record and its location"
  cut_off_skip      | "a commented-out record or location comes between this skip and its record"
  not_a_skip        | "expected `skip: A to B`, in whole numbers with 1 <= A <= B"
}

pub data BadSurvey { line_number: Int, problem: Problem }
data NoLocation {}

// Why a survey can't be used.
pub type Refusal = unreadable(io.Error) | bad_line(BadSurvey) | no_location

pub fn Refusal.message(self, file: cli.File) -> LogLine {
  match self {
    :unreadable(error) => "can't read {error}"
    :bad_line(bad) => "{file}: line {bad.line_number}: {bad.problem.message}"
    :no_location => "{file}: the survey has no location"
  }
}

type Parser {
  line_number: Int = 0,
  plans: List<Plan> = [],
  location_names: Set<Text> = Set(),
  record_names: Set<Text> = Set(),

  // A commented-out location or record ends the one above it, as it would without its `#`.
  has_location_ended: Bool = false,
  has_record_ended: Bool = false,
}

const comment_marks = ascii_set_where(c => c == '#' or c.is_space())

fn parse_number(word: [u8]) -> Integer? {
  (try Nat.parse_decimal(try word.utf8(), system.no_limit)).to_integer()
}

fn parse_skip(value: [u8]) -> Skip? {
  [a, to, b] = value.words().list() else return none
  first = try parse_number(a)
  last = try parse_number(b)
  if to != "to" or first.sign() <= 0 or first.compare(last) > 0 { return none }
  Skip { first, last }
}

fn Parser.refusal(self, problem: Problem) -> BadSurvey {
  BadSurvey { line_number: @line_number, problem }
}

// Names that differ in any byte stay different, even if they aren't UTF-8.
fn Parser.name_in(self, value: [u8]) -> Text {
  if value.trim().is_empty() { fail @refusal(:empty_name) }
  system.decode_file_name(value.trim())
}

fn Parser.add_comment(edit self, line: [u8]) {
  text = line.trim_chars(comment_marks)
  if text.starts_with("location:") { @has_location_ended = true }
  if text.starts_with("location:") or text.starts_with("record:") { @has_record_ended = true }
}

fn Parser.add_line(edit self, raw_line: [u8], path_of: fn(Str) -> Path?) {
  @line_number += 1
  line = raw_line.trim()
  if line.is_empty() { return }

  if line.starts_with("#") {
    @add_comment(line)
  } else if line.strip_prefix("location:") is some(value) {
    name = @name_in(value)
    if not @location_names.add(name) { fail @refusal(:repeated_location) }
    @plans.push(Plan { name, entries: [] })
    @has_location_ended = false
  } else if line.strip_prefix("record:") is some(value) {
    name = @name_in(value)
    if not @record_names.add(name) { fail @refusal(:repeated_record) }
    edit plan = @plans.last() else fail @refusal(:stray_record)
    if @has_location_ended { fail @refusal(:cut_off_record) }
    plan.entries.push(Entry { name, path: path_of(name), skips: [] })
    @has_record_ended = false
  } else if line.strip_prefix("skip:") is some(value) {
    skip = parse_skip(value) else fail @refusal(:not_a_skip)
    edit plan = @plans.last() else fail @refusal(:stray_skip)
    edit entry = plan.entries.last() else fail @refusal(:stray_skip)
    if @has_record_ended { fail @refusal(:cut_off_skip) }
    entry.skips.push(skip)
  } else {
    fail @refusal(:unknown_line)
  }
}

fn parse(contents: [u8], path_of: fn(Str) -> Path?) -> List<Plan> {
  var parser = Parser {}
  for line in (contents.strip_prefix("\u{feff}") else contents).split('\n') {
    parser.add_line(line, path_of)
  }

  if parser.plans.is_empty() { fail NoLocation {} }
  parser.plans
}

fn path_text(survey_name: Str, record_name: Str) -> Text {
  (folder, file) = survey_name.cut_last('/')
  if file is none or record_name.starts_with("/") { record_name } else { "{folder}/{record_name}" }
}

// Call this inside `settings.load`, which is what lets the program read the files that are named.
// It fails with a Refusal.
pub fn load(path: Path) -> List<Plan> {
  contents = settings.read_file(path) catch e { fail Refusal.unreadable(e) }
  parse(contents, name => Path.read(path_text(path.display(), name))) catch e {
    fail match e {
      BadSurvey(bad) => Refusal.bad_line(bad)
      NoLocation(_) => Refusal.no_location
    }
  }
}
