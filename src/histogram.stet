// Sorts cycles into bins, and sets the old counter's bins beside the new one's.
import ./astm
import ./units { BinWidth, Range, Stress, max_stress }

// Bin i holds the ranges from i * width up to, but not including, (i + 1) * width.
pub data Bin { full: Size = 0, half: Size = 0 }

// A histogram's list stops at its last bin in use, and all the bins after that are empty.
pub fn bin_at(bins: [Bin], index: Size) -> Bin { bins.get(index) else Bin {} }

pub fn of(full: [Range], half: [Range], width: BinWidth) -> List<Bin> {
  claim every index: Size {
    bin_at(result, index).full == full.count(range => range / width == index)
      and bin_at(result, index).half == half.count(range => range / width == index)
  }

  var bins = List<Bin>()
  for at, range in full {
    invariant every index: Size {
      bin_at(bins, index).full == full[..at].count(each_range => each_range / width == index)
        and bin_at(bins, index).half == 0
    }

    bins.grow_to(range / width + 1, Bin {})
    bins[range / width].full += 1
  }

  for at, range in half {
    invariant every index: Size {
      bin_at(bins, index).full == full.count(each_range => each_range / width == index)
        and bin_at(bins, index).half == half[..at].count(each_range => each_range / width == index)
    }

    bins.grow_to(range / width + 1, Bin {})
    bins[range / width].half += 1
  }

  bins
}

pub data Row { index: Size, old_bin: Bin, new_bin: Bin }

pub fn Row.differs(self) -> Bool { @old_bin != @new_bin }

spec fn rows_have(rows: [Row], index: Size) -> Bool {
  any row in rows { row.index == index }
}

// Returns a row for each bin in which either counter has something.
pub fn compare(old_bins: [Bin], new_bins: [Bin]) -> List<Row> {
  claim every row in result {
    row.old_bin == bin_at(old_bins, row.index) and row.new_bin == bin_at(new_bins, row.index)
  }

  // **No difference is hidden,** even in a bin that only one of the lists reaches.
  claim every index: Size {
    if bin_at(old_bins, index) != bin_at(new_bins, index) {
      any row in result { row.index == index and row.differs() }
    }
  }

  // Each bin that's in use comes once, in order, and no other does.
  claim every index: Size {
    rows_have(result, index)
      == (bin_at(old_bins, index) != Bin {} or bin_at(new_bins, index) != Bin {})
  }

  claim every i in 1..result.size { result[i - 1].index < result[i].index }

  var rows = List<Row>()
  for index in 0..max(old_bins.size, new_bins.size) {
    row = Row { index, old_bin: bin_at(old_bins, index), new_bin: bin_at(new_bins, index) }
    if row.old_bin != Bin {} or row.new_bin != Bin {} { rows.push(row) }
  }

  rows
}

// Whether this is what the standard counts in one bin, for these samples.
pub spec fn is_standard_bin(bin: Bin, index: Size, samples: [Stress], width: BinWidth) -> Bool {
  bin.full == astm.cycles(samples).full.count(range => range / width == index)
    and bin.half == astm.cycles(samples).half.count(range => range / width == index)
}

// Whether the rows set the old counter's bins beside the standard's, with each that's in use once.
pub spec fn sets_side_by_side(
  rows: [Row],
  old_bins: [Bin],
  samples: [Stress],
  width: BinWidth,
) -> Bool {
  (every row in rows {
    row.old_bin == bin_at(old_bins, row.index)
      and is_standard_bin(row.new_bin, row.index, samples, width)
  })
    and (every index: Size {
      rows_have(rows, index)
        != (bin_at(old_bins, index) == Bin {} and is_standard_bin(Bin {}, index, samples, width))
    })
    and every i in 1..rows.size { rows[i - 1].index < rows[i].index }
}

pub proof fn no_rows_means_no_cycles(
  rows: [Row],
  old_bins: [Bin],
  samples: [Stress],
  width: BinWidth,
) {
  spec counted = astm.cycles(samples)

  require sets_side_by_side(rows, old_bins, samples, width)
  require every range in counted.half { 0 <= range <= 2 * max_stress }

  claim if rows.is_empty() { counted.half.is_empty() }
  claim if counted.full.is_empty() and counted.half.is_empty() {
    every row in rows { row.old_bin != row.new_bin }
  }

  if counted.half.first() is some(range) {
    prove not is_standard_bin(Bin {}, range / width, samples, width)
  }
}
