// The office's C module, which is in legacy/. The glue in legacy.c answers this port.
import glue
import ./histogram { Bin }
import ./units { BinWidth, Range, Stress }

pub data UnknownCurve {}

pub port Legacy {
  // The old counter's histogram, from the bin at zero up to the one for the largest range.
  rainflow(samples: [Stress], width: BinWidth) readonly -> List<Bin> fails glue.LibraryError

  // The damage that one full cycle of each range does. The values are unchecked.
  damage_per_cycle(curve: Str, ranges: [Range]) readonly -> List<F64> fails UnknownCurve
    guarded claim if succeeds { result.size == ranges.size }
}
