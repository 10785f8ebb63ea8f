// Turns a stress that's written in MPa into whole kilopascals, by its exact value as written.
import decimal
import ./units { Stress, kpa_per_mpa, max_stress }

// Rounds to the nearest kilopascal, and a half to the greater. A float is quick, and is out by
// under 1e-8 kPa for any stress, so the digits are only needed close to a half.
pub fn parse_stress(line: [u8]) -> Stress? {
  kpa = (try line.to_float()) * F64(kpa_per_mpa)
  lower = try kpa.floor().to_int(-max_stress - 1, max_stress)
  past_half = kpa - F64(lower) - 0.5
  rounds_down = if past_half.abs() > 1e-6 {
    past_half < 0.0
  } else {
    is_below_half(try decimal.split(try line.utf8()))
  }

  Stress.of(lower + Int(not rounds_down))
}

// Whether a number of MPa that's close to halfway between two kilopascals is less than that.
fn is_below_half(mpa: decimal.Written) -> Bool {
  // The decimals from the fourth on are the fraction of a kilopascal: 49…, 50… or just 5.
  (digits, scale) = mpa.significant()
  fraction = digits[digits.size + scale + 3..]

  // These digits have no zeros at their end, so they sort as text just as they do by value, however
  // many there are: "4999" < "5" < "5001". They measure away from zero, so a larger fraction makes
  // a negative number less.
  if mpa.is_negative { fraction > "5" } else { fraction < "5" }
}
