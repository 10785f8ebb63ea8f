// Adds up the damage and the hours of a location's pieces, whose sample rates may differ.
part proofs/pooling

import big { Integer }
import ./damage { Damage }
import ./assessment { Estimate }
import ./units { Millihertz }

// A piece's damage, and how long it took.
pub data Charge { damage: Damage, sample_count: Size, sample_rate: Millihertz }
  where sample_count > 0

// The pieces last as long as one record would, with `joint_count` samples at `joint_rate`. That's
// the sum of the fractions sample_count / sample_rate, over the product of their denominators.
spec fn joint_rate(charges: [Charge]) -> Int {
  claim result > 0

  last = charges.last() else return 1
  joint_rate(charges[..charges.size - 1]) * last.sample_rate
}

spec fn joint_count(charges: [Charge]) -> Int {
  claim result >= 0 and (result == 0) == charges.is_empty()

  last = charges.last() else return 0
  earlier = charges[..charges.size - 1]
  joint_count(earlier) * last.sample_rate + last.sample_count * joint_rate(earlier)
}

// Whether its damage is the pieces' sum, and its damage per hour is that over their hours' sum.
pub spec fn is_pool_of(estimate: Estimate, charges: [Charge]) -> Bool {
  estimate.damage == charges.sum(charge => charge.damage)
    and damage.is_per_hour(
      estimate.per_hour,
      estimate.damage,
      joint_count(charges),
      joint_rate(charges),
    )
}

// A length of time, as so many ticks at a rate in millihertz. Floats would round differently as
// the same traffic was cut differently, and a few odd sample rates would overflow an i128.
data Length { ticks: Integer, rate: Integer }

// Pieces that share a sample rate just add up their samples.
fn Length.plus(self, other: Length) -> Length {
  claim if @rate.value() > 0 and other.rate.value() > 0 { result.rate.value() > 0 }
  claim result.ticks.value() * @rate.value() * other.rate.value()
    == (@ticks.value() * other.rate.value() + other.ticks.value() * @rate.value())
      * result.rate.value()

  if @rate.compare(other.rate) == 0 {
    return Length { ticks: @ticks.add(other.ticks), rate: @rate }
  }

  Length { ticks: @ticks.mul(other.rate).add(other.ticks.mul(@rate)), rate: @rate.mul(other.rate) }
}

// Each new sample rate makes the numbers longer, so adding one piece at a time would take time in
// the square of their number.
fn length_of(charges: [Charge]) -> Length {
  require not charges.is_empty()
  claim result.rate.value() > 0
  claim result.ticks.value() * joint_rate(charges) == joint_count(charges) * result.rate.value()

  if charges is [only] {
    return Length {
      ticks: Integer.from_int(only.sample_count),
      rate: Integer.from_int(only.sample_rate),
    }
  }

  half = charges.size / 2
  proof lengths_add_up(charges, half)
  length_of(charges[..half]).plus(length_of(charges[half..]))
}

pub fn estimate(curve: Str, charges: [Charge]) -> Estimate {
  require not charges.is_empty()
  claim result.curve == curve and is_pool_of(result, charges)

  total = charges.sum(charge => charge.damage)
  length = length_of(charges)
  divisor = length.ticks.mul_int(1000)
  seconds = divisor.divide_to_float(length.rate) else panic("a sample lasts 1000 seconds at most")
  per_hour = Integer.from_i128(total)
      .mul(length.rate)
      .mul_int(3600)
      .div_rounded(divisor, :ceiling)
      ?.to_i128()
    else panic("it's no more than the worst piece's, which fits")

  Estimate { curve, hours: seconds / 3600.0, damage: total, per_hour }
}

spec fn all_score(per_hour: Int, charges: [Charge]) -> Bool {
  every charge in charges {
    damage.is_per_hour(per_hour, charge.damage, charge.sample_count, charge.sample_rate)
  }
}

// **The same traffic scores the same in several records as in one.** Pieces that are repeats of it
// each have its damage per hour, by `assessment.repeating_gains_nothing`, and then so has their
// pool.
pub proof fn pooling_gains_nothing(per_hour: Damage, charges: [Charge], pooled: Estimate) {
  require not charges.is_empty(), all_score(per_hour, charges), is_pool_of(pooled, charges)
  claim pooled.per_hour == per_hour

  sums_score_the_same(per_hour, charges)
}
