// Compares a survey's location with a slow model, which counts and charges by the C module alone.
import system { FakeDisk }
import ./damage
import ./helpers { old_damage, skips_of }
import ./histogram { Bin }
import ./legacy { Legacy }
import ./units { Stress }

with Fs, Disk, FileInfo, FileControl = FakeDisk.new()

// From -300 to 300 MPa is past the end of the stiffener's curve.
type Level = Int where -3 <= it <= 3
type Levels = List<Level> where 1 <= it.size <= 6
type Gap = Int where 0 <= it <= 2

// Some skipped samples, and then some that are kept.
data Run { gap: Gap, levels: Levels }
type Runs = List<Run> where 1 <= it.size <= 3
type Hertz = Int where 1 <= it <= 3
type Curve = bolted | stiffener

// One visit in eight has lost its file.
type Luck = Int where 0 <= it <= 7
data Visit { runs: Runs, last_gap: Gap, hertz: Hertz, curve: Curve, luck: Luck }
type Visits = List<Visit> where it.size <= 4

fn Visit.is_lost(self) -> Bool { @luck == 5 }

// A skipped sample is none.
fn Visit.samples(self) -> List<Stress?> {
  var samples = List<Stress?>()
  for run in @runs {
    samples.grow_by(run.gap, none)
    for level in run.levels { samples.push(Stress(level * 100_000)) }
  }

  samples.grow_by(@last_gap, none)
  samples
}

fn Visit.save(self, name: Str) -> Entry {
  samples = @samples()
  var lines = "", pairs = List<(Int, Int)>()
  for at, sample in samples {
    lines.add(if sample is some(kpa) { "{kpa / 1000}\n" } else { "NaN\n" })
    if sample is none { pairs.push((at + 1, at + 1)) }
  }

  if not @is_lost() {
    Fs.write_file(name, "curve: {@curve.name}\nhertz: {@hertz}\n{lines}end: {samples.size}\n")
  }

  path: Path = "./{name}"
  Entry { name, path, skips: skips_of(pairs).merged.reversed() }
}

data Model { bins: List<Bin> = List.filled(7, Bin {}), damage: F64 = 0.0, hours: F64 = 0.0 }

// Returns why the record fails, if it does.
fn Model.add(edit self, visit: Visit) -> Text? {
  samples = visit.samples()
  if visit.is_lost() or samples.size < 2 { return "unreadable" }

  var reasons = List<Text>(), next = 1
  for part in samples.split_where(sample => sample is none) {
    piece = part.filter_map(sample => sample)
    first = replace(edit next, next + piece.size + 1)
    if piece.is_empty() { continue }

    for index, bin in Legacy.rainflow(piece, 100_000) {
      @bins[index].full += bin.full
      @bins[index].half += bin.half
    }

    if piece.min() == piece.max() {
      reasons.push(if samples.has(none) { "still {first} to {next - 2}" } else { "level" })
    } else if old_damage(visit.curve.name, piece) is some(once)
        and old_damage(visit.curve.name, piece + piece) is some(twice) {
      @damage += twice - once
      @hours += F64(piece.size) / F64(visit.hertz) / 3600.0
    } else {
      reasons.push("nonsense")
    }
  }

  reasons.first()
}

fn in_short(reason: Reason) -> Text {
  match reason {
    :unreadable(_) | :bad_record(_) => "unreadable"
    :bad_piece(:still(stretch)) => "still {stretch.start + 1} to {stretch.end}"
    :bad_piece(:never_changes) => "level"
    :bad_piece(:nonsense(_)) => "nonsense"
    :other_curve(name, first) => "{name}, not {first}"
    :no_records => "no records"
    else => panic("no visit fails in that way")
  }
}

test "a location's histogram, failures and figures agree with the model's" (visits: Visits) {
  var model = Model {}, expected = List<Text>(), curves = List<Curve>()
  if visits.is_empty() { expected.push(": no records") }
  for at, visit in visits {
    if model.add(visit) is some(reason) {
      expected.push("{at}: {reason}")
      continue
    }

    curves.push(visit.curve)
    if visit.curve != curves[0] {
      expected.push("{at}: {visit.curve.name}, not {curves[0].name}")
    }
  }

  entries = List.filled_by(visits.size, at => visits[at].save("{at}"))
  found = of_plan(Plan { name: "deck", entries }, 100_000)

  expect found.lines.map(line => line.row.new_bin) == model.bins.filter(bin => bin != Bin {})
  for line in found.lines {
    expect line.row.old_bin == model.bins[line.row.index] and line.differs_in.is_empty()
  }

  match found.verdict {
    :assessed(estimate) => {
      expect expected.is_empty() and estimate.curve == curves[0].name
      expect estimate.hours.is_near(model.hours, 1e-15)
      expect damage.in_lives(estimate.damage).is_near(model.damage, 1e-15)
      expect damage.in_lives(estimate.per_hour).is_near(model.damage / model.hours, 1e-12)
    }
    :unassessed(failures) => expect failures.map(
      failure => "{failure.record_name else ""}: {in_short(failure.reason)}"
    ) == expected
  }
}
