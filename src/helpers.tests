import big { Integer }
import ./legacy { Legacy }
import ./skips { Skip, Skips }
import ./units { Range, Stress }

pub fn skips_of(pairs: [(Int, Int)]) -> Skips {
  Skips(pairs.map(((first, last)) => Skip {
    first: Integer.from_int(first),
    last: Integer.from_int(last),
  }))
}

// The damage by the C module alone, with each half cycle as a half.
pub fn old_damage(curve: Str, samples: [Stress]) -> F64? {
  var sum = 0.0
  for index, bin in Legacy.rainflow(samples, 100_000) catch _ { panic("the old counter failed") } {
    value = (Legacy.damage_per_cycle(curve, [Range(index * 100_000)]) catch _ { return none })[0]
    if value < 0.0 { return none }
    sum += value * (F64(bin.full) + F64(bin.half) / 2.0)
  }

  sum
}
