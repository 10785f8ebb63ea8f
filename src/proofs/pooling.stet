// Adding up pieces that have one damage per hour doesn't change it, and their lengths can be added
// in any two parts.
part of pooling

proof fn sums_score_the_same(per_hour: Int, charges: [Charge]) {
  require not charges.is_empty(), all_score(per_hour, charges)
  claim damage.is_per_hour(
    per_hour,
    charges.sum(charge => charge.damage),
    joint_count(charges),
    joint_rate(charges),
  )

  earlier = charges[..charges.size - 1]
  if not earlier.is_empty() {
    sums_score_the_same(per_hour, earlier)
    one_more_scores_the_same(
      per_hour,
      earlier.sum(charge => charge.damage),
      joint_count(earlier),
      joint_rate(earlier),
      charges[charges.size - 1],
    )
  }
}

proof fn one_more_scores_the_same(per_hour: Int, total: Int, count: Int, rate: Int, next: Charge) {
  require rate > 0, damage.is_per_hour(per_hour, total, count, rate)
  require damage.is_per_hour(per_hour, next.damage, next.sample_count, next.sample_rate)
  claim damage.is_per_hour(
    per_hour,
    total + next.damage,
    count * next.sample_rate + next.sample_count * rate,
    rate * next.sample_rate,
  )
}

proof fn lengths_add_up(charges: [Charge], cut: Size) {
  require cut <= charges.size
  claim joint_rate(charges) == joint_rate(charges[..cut]) * joint_rate(charges[cut..])
  claim joint_count(charges)
    == joint_count(charges[..cut]) * joint_rate(charges[cut..])
      + joint_count(charges[cut..]) * joint_rate(charges[..cut])

  if cut < charges.size { lengths_add_up(charges[..charges.size - 1], cut) }
}
