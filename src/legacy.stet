// The office's C module, which is in legacy/. The glue in legacy.c answers this port.
import glue
import tasks
import ./histogram { Bin }
import ./units { BinWidth, Range, Stress }

pub data UnknownCurve {}
pub data Crashed {}

pub port Legacy {
  // The old counter's histogram, from the bin at zero up to the one for the largest range.
  rainflow(samples: [Stress], width: BinWidth) readonly -> List<Bin> fails glue.LibraryError

  // The damage that one full cycle of each range does. The values are unchecked.
  damage_per_cycle(curve: Str, ranges: [Range]) readonly -> List<F64> fails UnknownCurve
    guarded claim if succeeds { result.size == ranges.size }
}

// A crash ends the module's process, and is a panic in the call. The next call starts a new one.
// Only the call goes in here, so that a bug of our own isn't blamed on the module.
fn catching_crash<R: Copy + Owned, E: Copy>(call: concurrent fn() -> R fails E) -> R {
  tasks.isolated(call) catch tasks.StopReport(stop) {
    if stop.reason is not :panic {
      panic("out of memory, or stopped, while calling the old module")
    }

    fail Crashed {}
  }
}

pub fn rainflow(samples: [Stress], width: BinWidth) -> List<Bin> {
  catching_crash(() => Legacy.rainflow(samples, width))
}

pub fn damage_per_cycle(curve: Str, ranges: [Range]) -> List<F64> {
  catching_crash(() => Legacy.damage_per_cycle(curve, ranges))
}

pub spec fn has_crashed() -> Bool {
  rainflow failed Crashed(_) or damage_per_cycle failed Crashed(_)
}
