// Works out what the report says about one location, from one record or from a survey's several.
import io
import ./gauge { Estimate, Gauge, Reason }
import ./pooling { Charge }
import ./record { BadRecord, BadSkips, Piece }
import ./skips { Skips }
import ./stillness { Stretch }
import ./survey { Entry, Plan }
import ./tally { Line, Tally }
import ./units { BinWidth }

// It names the record that failed, if the location is more than that record.
pub data Failure { record_name: Text?, reason: Reason }
pub type Failures = List<Failure> where it.size > 0

// An unassessed location has no damage figure, so nothing can mistake it for a low one.
pub type Verdict = assessed(Estimate) | unassessed(Failures)

pub data Skipped { record_name: Text, skips: Skips }
pub type Source = command_line | survey(List<Skipped>)

pub data Location { name: Text, source: Source, lines: List<Line>, verdict: Verdict }

// Whether it says just what was found at the gauge, and names it just where the counters differ.
pub spec fn Location.is_of(self, examined: Gauge) -> Bool {
  @name == examined.name
    and @lines.size == examined.rows.size
    and (every i, row in examined.rows {
      @lines[i].row == row
        and if row.old_bin == row.new_bin {
          @lines[i].differs_in.is_empty()
        } else {
          @lines[i].differs_in == [examined.name]
        }
    })
    and match examined.verdict {
      :assessed(estimate) => @verdict is :assessed(same) and identical(same, estimate)
      :unassessed(reason) => @verdict is :unassessed([failure])
        and failure.record_name is none
        and identical(failure.reason, reason)
    }
}

// A record on the command line is a location by itself.
pub fn of_gauge(examined: Gauge) -> Location {
  claim result.is_of(examined)

  Location {
    name: examined.name,
    source: :command_line,
    lines: examined.rows.map(row => Line {
      row,
      differs_in: if row.differs() { [examined.name] } else { [] },
    }),
    verdict: match examined.verdict {
      :assessed(estimate) => :assessed(estimate)
      :unassessed(reason) => :unassessed([Failure { record_name: none, reason }])
    },
  }
}

// Turns a piece's reason into its record's, which numbers samples from the record's start.
fn reason_in_record(reason: Reason, piece: Piece, skips: Skips) -> Reason {
  stretch = match reason {
    :still(found) => found
    :never_changes if not skips.merged.is_empty() => Stretch {
      start: 0,
      end: piece.recorded.samples.size,
    }
    else => return reason
  }

  :still(Stretch { start: piece.offset + stretch.start, end: piece.offset + stretch.end })
}

data SoundRecord { curve: Text, charges: List<Charge> }

// It fails with the record's Reason. Every piece goes in the tally, even after one has failed.
fn examine_record(entry: Entry, skips: Skips, width: BinWidth, edit tally: Tally) -> SoundRecord {
  path = entry.path else fail Reason.unreadable(io.Error { path: entry.name, reason: :invalid })
  pieces = record.load_pieces(path, skips) catch e {
    fail match e {
      io.Error(error) => Reason.unreadable(error)
      BadRecord(bad) => Reason.bad_record(bad)
      BadSkips(bad) => Reason.bad_skips(bad)
    }
  }

  var charges = List<Charge>(), first_reason: Reason? = none
  for piece in pieces {
    recorded = piece.recorded
    assessed = gauge.assess(entry.name, recorded, width)
    tally.add(assessed.rows, entry.name)
    match assessed.verdict {
      :assessed(estimate) => charges.push(Charge {
        damage: estimate.damage,
        sample_count: recorded.samples.size,
        sample_rate: recorded.sample_rate,
      })
      :unassessed(reason) => if first_reason is none {
        first_reason = reason_in_record(reason, piece, skips)
      }
    }
  }

  if first_reason is some(reason) { fail reason }
  SoundRecord { curve: pieces[0].recorded.curve, charges }
}

// Only one record's samples are in memory at a time.
pub fn examine(plan: Plan, width: BinWidth) -> Location {
  var skipped = List<Skipped>(), tally = Tally(), failures = List<Failure>()
  var curve: Text? = none, charges = List<Charge>()
  for entry in plan.entries {
    skips = Skips(entry.skips)
    skipped.push(Skipped { record_name: entry.name, skips })
    sound = examine_record(entry, skips, width, edit tally) catch reason {
      failures.push(Failure { record_name: entry.name, reason })
      continue
    }

    if curve is some(first) and sound.curve != first {
      failures.push(Failure { record_name: entry.name, reason: :other_curve(sound.curve, first) })
    } else {
      curve = sound.curve
      charges.extend(sound.charges)
    }
  }

  verdict: Verdict = if not failures.is_empty() {
    :unassessed(failures)
  } else if curve is some(name) {
    :assessed(pooling.estimate(name, charges))
  } else {
    :unassessed([Failure { record_name: none, reason: :no_records }])
  }

  Location { name: plan.name, source: :survey(skipped), lines: tally.lines(), verdict }
}
