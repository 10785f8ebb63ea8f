// What the tests of several modules share.
import big { Integer }
import ./damage { Damage }
import ./assessment { Assessment, Estimate }
import ./legacy { Legacy }
import ./location { Location }
import ./skips { Skip, Skips }
import ./units { Range, Stress }

// A record's text. The samples are given with a space between each two.
pub fn record_of(samples: Str, curve: Str = "bolted", hertz: Str = "1") -> Text {
  lines = samples.replace(" ", "\n")
  "curve: {curve}\nhertz: {hertz}\n{lines}\nend: {samples.words().count()}\n"
}

pub fn assessed(name: Str, per_hour: Damage, hours: Size = 1) -> Location {
  estimate = Estimate { curve: "plate", hours: F64(hours), damage: per_hour * hours, per_hour }
  location.of_assessment(name, Assessment { rows: [], verdict: :assessed(estimate) })
}

pub fn dead(name: Str) -> Location {
  location.of_assessment(name, Assessment { rows: [], verdict: :unassessed(:never_changes) })
}

pub fn skips_of(pairs: [(Int, Int)]) -> Skips {
  Skips(pairs.map(((first, last)) => Skip {
    first: Integer.from_int(first),
    last: Integer.from_int(last),
  }))
}

// The damage by the C module alone, with each half cycle as a half.
pub fn old_damage(curve: Str, samples: [Stress]) -> F64? {
  var sum = 0.0
  for index, bin in Legacy.rainflow(samples, 100_000) catch _ { panic("the old counter failed") } {
    value = (Legacy.damage_per_cycle(curve, [Range(index * 100_000)]) catch _ { return none })[0]
    if value < 0.0 { return none }
    sum += value * (F64(bin.full) + F64(bin.half) / 2.0)
  }

  sum
}
