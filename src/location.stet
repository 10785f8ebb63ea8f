// Works out what the report says about one location, from one record or from a survey's several.
import io
import ./assessment { Assessment, Fault, Verdict, assess }
import ./legacy
import ./pooling { Charge }
import ./record { BadRecord, BadSkips, Piece, Record }
import ./skips { Skips }
import ./stillness { Stretch }
import ./survey { Entry, Plan }
import ./tally { Line, Tally }
import ./units { BinWidth }

// Why a location is unassessed. All but the last are about one of its records.
pub type Reason =
  | unreadable(io.Error)
  | bad_record(BadRecord)
  | bad_skips(BadSkips)
  | bad_piece(Fault)
  | other_curve(name: Text, first: Text)
  | no_records

// It names the record that failed, if the location is more than that record.
pub data Failure { record_name: Text?, reason: Reason }
pub type Failures = List<Failure> where it.size > 0

pub data Skipped { record_name: Text, skips: Skips }
pub type Source = command_line | survey(List<Skipped>)

pub data Location { name: Text, source: Source, lines: List<Line>, verdict: Verdict<Failures> }

// It fails with the Reason that the record can't be cut into pieces.
fn read_pieces(path: Path, skips: Skips) -> List<Piece> {
  record.load_pieces(path, skips) catch e {
    fail match e {
      io.Error(error) => Reason.unreadable(error)
      BadRecord(bad) => Reason.bad_record(bad)
      BadSkips(bad) => Reason.bad_skips(bad)
    }
  }
}

// Whether it says just what was found, and names itself just where the counters differ.
spec fn Location.is_of(self, found: Assessment) -> Bool {
  @lines.size == found.rows.size
    and (every i, row in found.rows {
      @lines[i].row == row
        and if row.old_bin == row.new_bin {
          @lines[i].differs_in.is_empty()
        } else {
          @lines[i].differs_in == [@name]
        }
    })
    and match found.verdict {
      :assessed(estimate) => @verdict is :assessed(same) and identical(same, estimate)
      :unassessed(fault) => @verdict is :unassessed([failure])
        and failure.record_name is none
        and failure.reason is :bad_piece(same)
        and identical(same, fault)
    }
}

// The verdict for a reason that's the location's own, and not that of one record among several.
fn unassessed_for(take reason: Reason) -> Verdict<Failures> {
  :unassessed([Failure { record_name: none, reason }])
}

// A location that's just one whole record.
pub fn of_assessment(name: Str, found: Assessment) -> Location {
  claim result.name == name and result.is_of(found)

  Location {
    name,
    source: :command_line,
    lines: found.rows.map(row => Line { row, differs_in: if row.differs() { [name] } else { [] } }),
    verdict: match found.verdict {
      :assessed(estimate) => :assessed(estimate)
      :unassessed(fault) => unassessed_for(:bad_piece(fault))
    },
  }
}

// A file on the command line is a location by itself. It has no skips, so it's all one piece.
pub fn of_file(name: Str, path: Path, width: BinWidth) -> Location {
  claim result.name == name

  // This file is read once, with nothing left out.
  claim record.load_pieces.calls.size == 1
  claim before record.load_pieces(from, skips) { from == path and skips.merged.is_empty() }

  // **An unreadable record never passes for a healthy one.**
  claim if result.verdict is :assessed(_) { record.load_pieces returned _ }
  claim if record.load_pieces failed {
    result.lines.is_empty()
      and result.verdict is :unassessed([failure])
      and failure.record_name is none
  }

  // **The lines and the verdict are those of the record in this file,** so all that `assess` claims
  // holds of the location.
  claim record.load_pieces failed or any record.load_pieces returned pieces {
    assess.calls.size == 1 and any assess(given, used_width) returned found {
      given == pieces[0].recorded and used_width == width and result.is_of(found)
    }
  }

  // **A location that the old module crashed on says so.**
  claim if legacy.has_crashed() {
    result.verdict is :unassessed([failure]) and failure.reason is :bad_piece(:old_module_crashed)
  }

  pieces = read_pieces(path, Skips([])) catch reason {
    return Location { name, source: :command_line, lines: [], verdict: unassessed_for(reason) }
  }

  of_assessment(name, assess(pieces[0].recorded, width))
}

// Restates a piece's fault so that it's true of the whole record.
fn fault_in_record(fault: Fault, piece: Piece, skips: Skips) -> Fault {
  match fault {
    // The report numbers samples from the record's start, as skips do.
    :still(stretch) =>
      :still(Stretch { start: piece.offset + stretch.start, end: piece.offset + stretch.end })

    // The stress may change elsewhere in a record that has skips, so say which samples are level.
    :never_changes if not skips.merged.is_empty() =>
      :still(Stretch { start: piece.offset, end: piece.offset + piece.recorded.samples.size })
    else => fault
  }
}

data SoundRecord { curve: Text, charges: List<Charge> }

// Whether the piece was assessed by itself, and this is what it came to.
spec fn is_charge_for(charge: Charge, recorded: Record, width: BinWidth) -> Bool {
  charge.sample_count == recorded.samples.size
    and charge.sample_rate == recorded.sample_rate
    and any assess(given, used_width) returned found {
      given == recorded
        and used_width == width
        and found.verdict is :assessed(estimate)
        and estimate.damage == charge.damage
    }
}

// It fails with the record's Reason.
fn examine_record(entry: Entry, skips: Skips, width: BinWidth, edit tally: Tally) -> SoundRecord {
  claim before record.load_pieces(from, used) { entry.path == from and identical(used, skips) }

  // **It fails just when the record can't be cut into pieces, or one of them fails.**
  claim succeeds
    == (record.load_pieces returned _
      and every assess returned found { found.verdict is :assessed(_) })

  // **Each piece is charged once, as a record of just those samples.**
  claim if succeeds {
    any record.load_pieces returned pieces {
      result.curve == pieces[0].recorded.curve
        and result.charges.size == pieces.size
        and every i, piece in pieces { is_charge_for(result.charges[i], piece.recorded, width) }
    }
  }

  // Every piece is assessed and goes in the tally, even after one has failed.
  claim entry.path is none
    or record.load_pieces failed
    or any record.load_pieces returned pieces { assess.calls.size == pieces.size }
  claim Tally.add.calls.size == assess.calls.size
  claim before Tally.add(_, rows, name) {
    name == entry.name and last assess returned found and found.rows == rows
  }

  path = entry.path else fail Reason.unreadable(io.Error { path: entry.name, reason: :invalid })
  pieces = read_pieces(path, skips)

  var charges = List<Charge>(), first_fault: Fault? = none
  for at, piece in pieces {
    invariant assess.calls.size == at
    invariant (first_fault is none) == every assess returned found { found.verdict is :assessed(_) }
    invariant if first_fault is none {
      charges.size == at
        and every i in 0..at { is_charge_for(charges[i], pieces[i].recorded, width) }
    }

    recorded = piece.recorded
    assessed = assess(recorded, width)
    tally.add(assessed.rows, entry.name)
    match assessed.verdict {
      :assessed(estimate) => charges.push(Charge {
        damage: estimate.damage,
        sample_count: recorded.samples.size,
        sample_rate: recorded.sample_rate,
      })
      :unassessed(fault) => if first_fault is none {
        first_fault = fault_in_record(fault, piece, skips)
      }
    }
  }

  if first_fault is some(fault) { fail Reason.bad_piece(fault) }
  SoundRecord { curve: pieces[0].recorded.curve, charges }
}

spec fn charges_so_far() -> [Charge] {
  examine_record.calls.flat_map(call => if call.result is some(sound) { sound.charges } else { [] })
}

spec fn curves_differ() -> Bool {
  any examine_record returned one {
    any examine_record returned other { one.curve != other.curve }
  }
}

// A survey's location pools all its records. Only one record's samples are in memory at a time.
pub fn of_plan(plan: Plan, width: BinWidth) -> Location {
  claim result.name == plan.name

  // Each record is examined once, in order, with its own skips.
  claim examine_record.calls.size == plan.entries.size
  claim before examine_record(entry, skips, used_width, _) {
    plan.entries.get(examine_record.calls.size) is some(next)
      and identical(entry, next)
      and skips.cover(entry.skips)
      and used_width == width
  }

  // **A location with a failing record is never ranked,** and one that is has all its pieces' sums.
  claim if result.verdict is :assessed(estimate) {
    not plan.entries.is_empty()
      and examine_record never failed
      and (every examine_record returned sound { sound.curve == estimate.curve })
      and pooling.is_pool_of(estimate, charges_so_far())
  }

  // Nothing else leaves it unassessed.
  claim result.verdict is :assessed(_)
    or plan.entries.is_empty()
    or examine_record failed
    or curves_differ()

  var skipped = List<Skipped>(), tally = Tally(), failures = List<Failure>()
  var curve: Text? = none, charges = List<Charge>()
  for at, entry in plan.entries {
    invariant examine_record.calls.size == at

    invariant if failures.is_empty() {
      examine_record never failed
        and (curve is none) == (at == 0)
        and charges == charges_so_far()
        and every examine_record returned sound { curve == sound.curve }
    } else {
      examine_record failed or curves_differ()
    }

    skips = Skips(entry.skips)
    skipped.push(Skipped { record_name: entry.name, skips })
    sound = examine_record(entry, skips, width, edit tally) catch reason {
      failures.push(Failure { record_name: entry.name, reason })
      continue
    }

    if curve is some(first) and sound.curve != first {
      failures.push(Failure { record_name: entry.name, reason: :other_curve(sound.curve, first) })
    } else {
      curve = sound.curve
      charges.extend(sound.charges)
    }
  }

  verdict: Verdict<Failures> = if not failures.is_empty() {
    :unassessed(failures)
  } else if curve is some(name) {
    :assessed(pooling.estimate(name, charges))
  } else {
    unassessed_for(:no_records)
  }

  Location { name: plan.name, source: :survey(skipped), lines: tally.lines(), verdict }
}
