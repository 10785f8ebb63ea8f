// Adds up the histograms of a location's pieces.
import ./histogram { Bin, Row }

// It names each record in which the counters differ about this bin, since the sums may still agree.
pub data Line { row: Row, differs_in: List<Text> }

fn empty_line(index: Size) -> Line {
  Line { row: Row { index, old_bin: Bin {}, new_bin: Bin {} }, differs_in: [] }
}

fn sum_of(a: Bin, b: Bin) -> Bin { Bin { full: a.full + b.full, half: a.half + b.half } }

// Whether the line is the earlier one, with one more row from the record of this name.
spec fn Line.extends(self, earlier: Line, row: Row, name: Str) -> Bool {
  @row.index == earlier.row.index
    and @row.old_bin.full == earlier.row.old_bin.full + row.old_bin.full
    and @row.old_bin.half == earlier.row.old_bin.half + row.old_bin.half
    and @row.new_bin.full == earlier.row.new_bin.full + row.new_bin.full
    and @row.new_bin.half == earlier.row.new_bin.half + row.new_bin.half
    and every other: Text {
      @differs_in.has(other)
        == (earlier.differs_in.has(other) or (other == name and row.old_bin != row.new_bin))
    }
}

fn Line.add(edit self, row: Row, name: Str) {
  claim @extends(old self, row, name)

  @row.old_bin = sum_of(@row.old_bin, row.old_bin)
  @row.new_bin = sum_of(@row.new_bin, row.new_bin)

  // A record's pieces come together, so if it's been named already, it's the last.
  is_named = @differs_in.last() is some(latest) and latest == name
  if row.differs() and not is_named { @differs_in.push(name) }
}

pub type Tally { by_index: Map<Size, Line> }
  claim every index, line in @by_index { line.row.index == index }

pub fn Tally.new() -> Tally { Tally { by_index: Map() } }

pub spec fn Tally.at(self, index: Size) -> Line { @by_index.get(index) else empty_line(index) }

// Whether each count is the earlier one, plus what the rows have in that bin.
spec fn is_sum(sum: Row, earlier: Row, rows: [Row], index: Size) -> Bool {
  added = rows.filter(row => row.index == index)
  sum.old_bin.full == earlier.old_bin.full + added.sum(row => row.old_bin.full)
    and sum.old_bin.half == earlier.old_bin.half + added.sum(row => row.old_bin.half)
    and sum.new_bin.full == earlier.new_bin.full + added.sum(row => row.new_bin.full)
    and sum.new_bin.half == earlier.new_bin.half + added.sum(row => row.new_bin.half)
}

// The rows are one piece's, and the name is its record's.
pub fn Tally.add(edit self, rows: [Row], name: Str) {
  claim every index: Size {
    is_sum(@at(index).row, (old self).at(index).row, rows, index)
  }

  // **No difference is lost or made up,** whatever the sums come to.
  claim every index: Size {
    every other: Text {
      @at(index).differs_in.has(other)
        == ((old self).at(index).differs_in.has(other)
          or (other == name
            and any row in rows { row.index == index and row.old_bin != row.new_bin }))
    }
  }

  for row in rows {
    @by_index.get_or_insert(row.index, empty_line(row.index)).add(row, name)
  }
}

pub fn Tally.lines(self) -> List<Line> {
  claim every line in result { line == @at(line.row.index) }
  claim every index: Size { @at(index) == empty_line(index) or result.has(@at(index)) }

  @by_index.values().sorted_by(line => line.row.index)
}
