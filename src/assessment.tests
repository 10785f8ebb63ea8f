import ./histogram { Bin }
import ./units { Stress }

fn verdict_on(samples: [Stress], curve: Str = "bolted", hertz: Int = 1) -> Verdict<Fault> {
  assess(Record { curve, sample_rate: hertz * 1000, samples }, 100_000).verdict
}

fn damage_per_hour(samples: [Stress], hertz: Int = 1) -> Damage {
  :assessed(estimate) = verdict_on(samples, hertz: hertz) else panic("it should be assessed")
  estimate.per_hour
}

fn repeated(samples: [Stress], times: Size) -> List<Stress> {
  List.filled_by(samples.size * times, at => samples[at % samples.size])
}

test "a 100 MPa cycle every two seconds uses 1,800 of the bolted curve's 2 million in an hour" {
  :assessed(estimate) = verdict_on(repeated([0, 100_000], 900)) else panic("it should be assessed")
  expect estimate.hours == 0.5
  expect damage.in_lives(estimate.damage).is_near(900.0 / 2e6, 1e-14)
  expect damage.in_lives(estimate.per_hour).is_near(1800.0 / 2e6, 1e-14)
}

// Counting each leftover half cycle as a half would fail this test.
test "recording a swing for longer doesn't raise its damage per hour" {
  swing: List<Stress> = [0, 100_000, -100_000, 0]
  expect damage_per_hour(repeated(swing, each(2, 3, 1000))) == damage_per_hour(swing)
}

type OnCurve = Int where -300 <= it <= 300
type Times = Int where 2 <= it <= 20

test "the same traffic has exactly the same damage per hour, however long or fast it's recorded" (
  mpa: List<OnCurve>,
  times: Times,
) {
  // The last two keep it from being still.
  samples = mpa.map(value => Stress(value * 1000)) + [53, 2]
  once = damage_per_hour(samples)
  expect damage_per_hour(repeated(samples, times)) == once
  expect damage_per_hour(samples.flat_map(sample => List.filled(times, sample)), hertz: times)
    == once
  expect damage_per_hour(samples + List.filled(times, Stress(2))) <= once
}

fn damage_in(samples: [Stress]) -> Damage {
  :assessed(estimate) = verdict_on(samples) else panic("it should be assessed")
  estimate.damage
}

// Such a record can rank above or below the whole repeats, as NOTES.md says. This is by how much.
test "stopping partway through a repeat adds no more than one repeat's damage" (
  mpa: List<OnCurve>,
  times: Times,
  stop: u8,
) {
  samples = mpa.map(value => Stress(value * 1000)) + [53, 2]
  once = damage_in(samples)
  partway = damage_in(repeated(samples, times - 1) + samples[..Int(stop) % samples.size])
  expect once * (times - 1) <= partway <= once * times
}

expect verdict_on([5, 5, 5]) is :unassessed(:never_changes)
expect verdict_on([0, 50]) == :unassessed(:still(Stretch { start: 0, end: 2 }))
expect verdict_on([0, 51], curve: "riveted") == :unassessed(:unknown_curve("riveted"))
expect verdict_on([0, 9_999_000, 0]) is :unassessed(:nonsense(_))
expect damage_per_hour([0, 51]) == 0

test "a still stretch is given as the reason before an unknown curve or nonsense" {
  samples = [Stress(9_999_000)] + List.filled(1800, Stress(0))
  expect verdict_on(samples, curve: each("bolted", "riveted"))
    == :unassessed(:still(Stretch { start: 1, end: 1801 }))
}

test "a location is unassessed if the old counter differs in any way" {
  Legacy.rainflow.answer_next(
    each([], [Bin { half: 1 }], [Bin { full: 1 }], [Bin { half: 2 }, Bin { half: 1 }])
  )
  expect verdict_on([0, each(1, 51), 0]) is :unassessed(:counters_disagree)
}

test "a location is unassessed if the old counter fails" {
  Legacy.rainflow.answer_next(glue.LibraryError { message: "no memory" })
  expect verdict_on([0, each(1, 51), 0]) == :unassessed(:old_counter_failed("no memory"))
}
