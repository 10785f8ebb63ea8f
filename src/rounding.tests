// These read each stress from a record, so that they also cover the way to parse_stress.
import big { Integer }
import ./record { parse, with_sample }
import ./units { Thousandths }

fn kpa_in(sample: Str) -> Int? {
  Int((parse(with_sample(sample)) catch _ { return none }).samples[1])
}

test "a stress is rounded to the nearest kilopascal" {
  expect parse(with_sample("1.00049")).samples[1] == 1000
  expect parse(with_sample("-1.00051")).samples[1] == -1001
}

test "any stress reads back as it was written" (stress: Stress) {
  expect parse(with_sample(Thousandths.units(stress).text())).samples == [0, stress]
}

type Few = Int where -40 <= it <= 40
type Hair = Int where -1 <= it <= 1
type Tenths = Int where -5 <= it <= 5

// The value is so many tenths of a kilopascal from the stress, and then a hair more or less, which
// may be far too small for a float. Its point goes anywhere, with an exponent to make up for that.
test "a stress rounds by its exact value, however it's written" (
  stress: Stress,
  tenths: Tenths,
  hair: Hair,
  depth: Few,
  exponent: Few,
) {
  places = 5 + depth.abs()
  value = Integer.from_int(10).pow(places - 4).mul_int(Int(stress) * 10 + tenths).add_int(hair)
  decimals = places + exponent
  digits = "{value.magnitude}".pad_start(decimals, '0') + "0".repeat(max(-decimals, 0))
  point = digits.size - max(decimals, 0)
  sign = if value.negative { "-" } else { "" }
  suffix = if exponent == 0 { "" } else { "e{exponent}" }

  nearest = Int(stress) + Int(tenths == 5 and hair >= 0) - Int(tenths == -5 and hair < 0)
  expect kpa_in("{sign}{digits[..point]}.{digits[point..]}{suffix}")
    == if nearest.abs() <= 10_000_000 { nearest } else { none }
}

test "a half goes to the greater value, and then the limits apply" {
  expect kpa_in("0.5005") == 501 and kpa_in("-0.5005") == -500
  expect kpa_in("5e-4") == 1 and kpa_in("-5e-4") == 0 and kpa_in("9e-5") == 0
  expect kpa_in("10000.00049999999999999999") == 10_000_000 and kpa_in("10000.0005") is none
  expect kpa_in("-10000.0005") == -10_000_000 and kpa_in("-10000.00050000000000000001") is none
}

test "a stress may have any number of digits, and any exponent" {
  (zeros, huge) = ("0".repeat(900_000), "9".repeat(30))
  expect kpa_in("-0.0005{zeros}") == 0 and kpa_in("-0.0005{zeros}1") == -1
  expect kpa_in("{zeros}7") == 7000 and kpa_in("+7.E+{zeros}1") == 70_000
  expect kpa_in("7{zeros}e-900000") == 7000 and kpa_in(".{zeros}7e900001") == 7000
  expect kpa_in("0e{huge}") == 0 and kpa_in("-7e-{huge}") == 0 and kpa_in("7e{huge}") is none
}
