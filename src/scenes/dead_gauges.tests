// Still stretches, which leave a location unassessed.
import server/scenarios { CommandResult, run_command, write_file }
import ../helpers { record_of }
import ../units { Thousandths }
import ./tool { with_tool }

test "a gauge that dies partway is unassessed, and still has its histograms" with scenarios {
  with_tool(() => {
    write_file("dead.txt", record_of("0 80 0 80 10 10 10 10 10 10 10 10 10", hertz: "0.005"))
    write_file("live.txt", record_of("0 70 0 70 0 70 0 70 0 70 0 70 0", hertz: "0.005"))
    expect run_command("dead.txt live.txt") == CommandResult {
      exit_code: 1,
      stdout: """
        Gauge dead.txt
        From MPa  Below  Old full  New full  Old half  New half
              70     75         0         0         1         1
              80     85         0         0         3         3
        The counters agree in every bin.
        UNASSESSED: samples 5 to 13 stay within 0.05 MPa, so the gauge may be dead

        Gauge live.txt
        From MPa  Below  Old full  New full  Old half  New half
              70     75         0         0        12        12
        The counters agree in every bin.
        Damage: 9.288e-07 in 0.7222 h

        UNASSESSED, and not known to be healthy
          dead.txt: samples 5 to 13 stay within 0.05 MPa, so the gauge may be dead

        Locations by damage per hour, worst first
        Rank  Location  Curve    Hours     Damage   Per hour
           1  live.txt  bolted  0.7222  9.288e-07  1.286e-06

        """,
    }
  })
}

test "30 still minutes count even if the gauge comes back, and fewer don't" with scenarios {
  with_tool(() => {
    write_file("eight.txt", record_of("0 80 10 10 10 10 10 10 10 10 80 0", hertz: "0.005"))
    write_file("nine.txt", record_of("0 80 10 10 10 10 10 10 10 10 10 80 0", hertz: "0.005"))
    expect run_command("eight.txt nine.txt") == CommandResult {
      exit_code: 1,
      stdout: """
        Gauge eight.txt
        From MPa  Below  Old full  New full  Old half  New half
              70     75         1         1         0         0
              80     85         0         0         2         2
        The counters agree in every bin.
        Damage: 4.108e-07 in 0.6667 h

        Gauge nine.txt
        From MPa  Below  Old full  New full  Old half  New half
              70     75         1         1         0         0
              80     85         0         0         2         2
        The counters agree in every bin.
        UNASSESSED: samples 3 to 11 stay within 0.05 MPa, so the gauge may be dead

        UNASSESSED, and not known to be healthy
          nine.txt: samples 3 to 11 stay within 0.05 MPa, so the gauge may be dead

        Locations by damage per hour, worst first
        Rank  Location   Curve    Hours     Damage   Per hour
           1  eight.txt  bolted  0.6667  4.108e-07  6.162e-07

        """,
    }
  })
}

test "a still stretch may vary by 0.05 MPa in all, and no more" with scenarios {
  with_tool(() => {
    write_file(
      "within.txt",
      record_of(
        "0 100 20 20.05 20 20.05 20 20.05 20 20.05 20 20.05",
        curve: "plate",
        hertz: "0.005",
      ),
    )
    write_file(
      "beyond.txt",
      record_of(
        "0 100 20 20.051 20 20.051 20 20.051 20 20.051 20 20.051",
        curve: "plate",
        hertz: "0.005",
      ),
    )
    write_file(
      "drift.txt",
      record_of(
        "0 120 20 20.01 20.02 20.03 20.04 20.05 20.06 20.07 20.08 20.09",
        curve: "plate",
        hertz: "0.005",
      ),
    )
    expect run_command("within.txt beyond.txt drift.txt") == CommandResult {
      exit_code: 1,
      stdout: """
        Gauge within.txt
        From MPa  Below  Old full  New full  Old half  New half
               0      5         4         4         1         1
              80     85         0         0         1         1
             100    105         0         0         1         1
        The counters agree in every bin.
        UNASSESSED: samples 3 to 12 stay within 0.05 MPa, so the gauge may be dead

        Gauge beyond.txt
        From MPa  Below  Old full  New full  Old half  New half
               0      5         4         4         1         1
              80     85         0         0         1         1
             100    105         0         0         1         1
        The counters agree in every bin.
        Damage: 1.213e-07 in 0.6667 h

        Gauge drift.txt
        From MPa  Below  Old full  New full  Old half  New half
               0      5         0         0         1         1
             100    105         0         0         1         1
             120    125         0         0         1         1
        The counters agree in every bin.
        Damage: 2.560e-07 in 0.6667 h

        UNASSESSED, and not known to be healthy
          within.txt: samples 3 to 12 stay within 0.05 MPa, so the gauge may be dead

        Locations by damage per hour, worst first
        Rank  Location    Curve   Hours     Damage   Per hour
           1  drift.txt   plate  0.6667  2.560e-07  3.840e-07
           2  beyond.txt  plate  0.6667  1.213e-07  1.819e-07

        """,
    }
  })
}

test "a short record that only flickers is still, and a level one keeps its own reason"
    with scenarios {
  with_tool(() => {
    write_file("flicker.txt", record_of("7 7.001 7 7.001", curve: "plate", hertz: "50"))
    write_file("level.txt", record_of("7 7 7 7", curve: "plate", hertz: "0.001"))
    expect run_command("flicker.txt level.txt") == CommandResult {
      exit_code: 1,
      stdout: """
        Gauge flicker.txt
        From MPa  Below  Old full  New full  Old half  New half
               0      5         0         0         3         3
        The counters agree in every bin.
        UNASSESSED: samples 1 to 4 stay within 0.05 MPa, so the gauge may be dead

        Gauge level.txt
        UNASSESSED: the stress never changes, so the gauge may be dead

        UNASSESSED, and not known to be healthy
          flicker.txt: samples 1 to 4 stay within 0.05 MPa, so the gauge may be dead
          level.txt: the stress never changes, so the gauge may be dead

        No location could be ranked.

        """,
    }
  })
}

test "the first still stretch is named as far as it goes, even if the curve is unknown"
    with scenarios {
  with_tool(() => {
    write_file(
      "creep.txt",
      record_of(
        "0 60 5 5.04 5.06 5.08 5.09 5.05 5.1 60 0 0 0 0 0 0 0",
        curve: "stiffener",
        hertz: "0.002",
      ),
    )
    write_file("weld.txt", record_of("0 60 3 3", curve: "weld", hertz: "0.001"))
    expect run_command("creep.txt weld.txt") == CommandResult {
      exit_code: 1,
      stdout: """
        Gauge creep.txt
        From MPa  Below  Old full  New full  Old half  New half
               0      5         1         1         0         0
              55     60         1         1         0         0
              60     65         0         0         2         2
        The counters agree in every bin.
        UNASSESSED: samples 4 to 8 stay within 0.05 MPa, so the gauge may be dead

        Gauge weld.txt
        From MPa  Below  Old full  New full  Old half  New half
              55     60         0         0         1         1
              60     65         0         0         1         1
        The counters agree in every bin.
        UNASSESSED: samples 3 to 4 stay within 0.05 MPa, so the gauge may be dead

        UNASSESSED, and not known to be healthy
          creep.txt: samples 4 to 8 stay within 0.05 MPa, so the gauge may be dead
          weld.txt: samples 3 to 4 stay within 0.05 MPa, so the gauge may be dead

        No location could be ranked.

        """,
    }
  })
}

test "a dead gauge is noticed when it flickers between halves of a thousandth" with scenarios {
  with_tool(() => {
    for (name, flicker) in [
      ("above.txt", " 0.5005 0.5505"),
      ("across.txt", " -0.0005 0.0495"),
      ("below.txt", " -0.5005 -0.5505"),
      ("alive.txt", " 0.4994 0.5505"),
    ] {
      write_file(name, record_of("0 100 0 100{flicker.repeat(5)}", hertz: "0.005"))
    }

    expect run_command("--worst 1 above.txt across.txt below.txt alive.txt") == CommandResult {
      exit_code: 1,
      stdout: """
        UNASSESSED, and not known to be healthy
          above.txt: samples 5 to 14 stay within 0.05 MPa, so the gauge may be dead
          across.txt: samples 5 to 14 stay within 0.05 MPa, so the gauge may be dead
          below.txt: samples 5 to 14 stay within 0.05 MPa, so the gauge may be dead

        Locations by damage per hour, worst first
        Rank  Location   Curve    Hours     Damage   Per hour
           1  alive.txt  bolted  0.7778  1.000e-06  1.286e-06

        """,
    }
  })
}

// The steps add up to spreads on both sides of 50 kPa, and 30 minutes is from 2 to 11 samples.
table Step   | kpa: Int {
  stay       | 0
  creep_up   | 1
  creep_down | -1
  rise       | 25
  fall       | -25
  leap       | 80_000
}

type Steps = List<Step> where 1 <= it.size <= 40
type SlowMillihertz = Int where 1 <= it <= 6

// Tries every stretch, the earliest and then the longest first. Samples are numbered from 1.
fn model_dead_gauge(kpa: [Int], millihertz: Int) -> Text? {
  if kpa.min() == kpa.max() { return "the stress never changes" }
  for first in 1..=kpa.size {
    for last in reverse first..kpa.size + 1 {
      stretch = kpa[first - 1..last].sorted()
      is_long = stretch.size * 1000 / millihertz >= 30 * 60 or stretch.size == kpa.size
      if is_long and stretch[stretch.size - 1] - stretch[0] <= 50 {
        return "samples {first} to {last} stay within 0.05 MPa"
      }
    }
  }

  none
}

test "a location is ranked just when no stretch of its record is still" (
  steps: Steps,
  millihertz: SlowMillihertz,
) with scenarios {
  // A leap goes there or back, so that the record stays on the curve.
  var kpa: List<Int> = [0]
  for at, step in steps {
    kpa.push(kpa[at] + if step is :leap and kpa[at] > 40_000 { -step.kpa } else { step.kpa })
  }

  with_tool(() => {
    samples = kpa.map(stress => Thousandths.units(stress).text()).join(" ")
    write_file("pier", record_of(samples, hertz: Thousandths.units(millihertz).text()))
    result = run_command("pier")
    expected = model_dead_gauge(kpa, millihertz)
    expect result.stdout.contains("   1  pier") == (expected is none)
    expect result.exit_code == Int(expected is not none)
    if expected is some(reason) {
      expect result.stdout.contains("\n  pier: {reason}, so the gauge may be dead\n")
    }
  })
}
