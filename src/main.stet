// rainflow [--bin-width MPA] RECORD...
import cli
import io
import ./gauge
import ./report
import ./units { BinWidth, kpa_per_mpa }

type Tenths = Decimal(1)
type BinMpa = Tenths where 0.1 <= it <= 1000, "must be from 0.1 to 1000"
type Records = List<cli.File> where it.size > 0

// Counts the stress cycles in each gauge's record, with the old counter and the new one, and ranks
// the gauges' locations by damage per hour.
data Options {
  records: Records,       // a file for each gauge location
  bin_width: BinMpa = 5,  // the width of the histograms' bins
}

Options is cli.Cli { records as "RECORD", bin_width as "--bin-width MPA" }

fn main() -> u8 {
  options = cli.read<Options>("rainflow") catch e { return cli.report(e) }
  width = BinWidth(options.bin_width.units * kpa_per_mpa / 10)
  gauges = options.records.map(file => gauge.examine(file.text(), file.path(), width))

  io.write_stdout(report.whole(gauges, width)) catch e {
    return io.report(3, "rainflow: the report is incomplete: {e}")
  }

  if gauges.all(examined => examined.verdict is :assessed(_)) { 0 } else { 1 }
}
