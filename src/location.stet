// What the report says about one location.
import ./gauge { Estimate, Gauge, Reason }
import ./tally { Line }

// It names the record that failed, if the location is more than that record.
pub data Failure { record_name: Text?, reason: Reason }
pub type Failures = List<Failure> where it.size > 0

// An unassessed location has no damage figure, so nothing can mistake it for a low one.
pub type Verdict = assessed(Estimate) | unassessed(Failures)

pub data Location { name: Text, lines: List<Line>, verdict: Verdict }

// Whether it says just what was found at the gauge, and names it just where the counters differ.
pub spec fn Location.is_of(self, examined: Gauge) -> Bool {
  @name == examined.name
    and @lines.size == examined.rows.size
    and (every i, row in examined.rows {
      @lines[i].row == row
        and if row.old_bin == row.new_bin {
          @lines[i].differs_in.is_empty()
        } else {
          @lines[i].differs_in == [examined.name]
        }
    })
    and match examined.verdict {
      :assessed(estimate) => @verdict is :assessed(same) and identical(same, estimate)
      :unassessed(reason) => @verdict is :unassessed([failure])
        and failure.record_name is none
        and identical(failure.reason, reason)
    }
}

// A record on the command line is a location by itself.
pub fn of_gauge(examined: Gauge) -> Location {
  claim result.is_of(examined)

  Location {
    name: examined.name,
    lines: examined.rows.map(row => Line {
      row,
      differs_in: if row.differs() { [examined.name] } else { [] },
    }),
    verdict: match examined.verdict {
      :assessed(estimate) => :assessed(estimate)
      :unassessed(reason) => :unassessed([Failure { record_name: none, reason }])
    },
  }
}
