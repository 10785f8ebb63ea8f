// Sorts cycles into bins, and sets the old counter's bins beside the new one's.
import ./units { BinWidth, Range }

// Bin i holds the ranges from i * width up to, but not including, (i + 1) * width.
pub data Bin { full: Size = 0, half: Size = 0 }

// A histogram's list stops at its last bin in use, and all the bins after that are empty.
pub fn bin_at(bins: [Bin], index: Size) -> Bin { bins.get(index) else Bin {} }

pub fn of(full: [Range], half: [Range], width: BinWidth) -> List<Bin> {
  claim every index: Size {
    bin_at(result, index).full == full.count(range => range / width == index)
      and bin_at(result, index).half == half.count(range => range / width == index)
  }

  var bins = List<Bin>()
  for at, range in full {
    invariant every index: Size {
      bin_at(bins, index).full == full[..at].count(each_range => each_range / width == index)
        and bin_at(bins, index).half == 0
    }

    bins.grow_to(range / width + 1, Bin {})
    bins[range / width].full += 1
  }

  for at, range in half {
    invariant every index: Size {
      bin_at(bins, index).full == full.count(each_range => each_range / width == index)
        and bin_at(bins, index).half == half[..at].count(each_range => each_range / width == index)
    }

    bins.grow_to(range / width + 1, Bin {})
    bins[range / width].half += 1
  }

  bins
}

pub data Row { index: Size, old_bin: Bin, new_bin: Bin }

pub fn Row.differs(self) -> Bool { @old_bin != @new_bin }

// Returns a row for each bin in which either counter has something.
pub fn compare(old_bins: [Bin], new_bins: [Bin]) -> List<Row> {
  claim every row in result {
    row.old_bin == bin_at(old_bins, row.index) and row.new_bin == bin_at(new_bins, row.index)
  }

  // **No difference is hidden,** even in a bin that only one of the lists reaches.
  claim every index: Size {
    if bin_at(old_bins, index) != bin_at(new_bins, index) {
      any row in result { row.index == index and row.differs() }
    }
  }

  var rows = List<Row>()
  for index in 0..max(old_bins.size, new_bins.size) {
    row = Row { index, old_bin: bin_at(old_bins, index), new_bin: bin_at(new_bins, index) }
    if row.old_bin != Bin {} or row.new_bin != Bin {} { rows.push(row) }
  }

  rows
}
