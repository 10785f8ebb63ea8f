// The old counter beside the new one, and what happens when the C module is wrong or crashes.
import glue
import sim
import server/scenarios { CommandResult, run_command, write_file }
import ../helpers { record_of }
import ../histogram { Bin }
import ../legacy { Legacy }
import ../units { BinWidth, Range, Stress }
import ./tool { astm_example, summary, with_tool }

// A crash reaches Stet as a panic in the call. test/crash.sh has real ones.
type FragileModule {}

FragileModule is Legacy {
  fn rainflow(self, samples: [Stress], width: BinWidth) -> List<Bin> {
    if samples.size == 3 { panic("it crashed while counting") }
    Legacy.rainflow(samples, width)
  }

  fn damage_per_cycle(self, curve: Str, ranges: [Range]) -> List<F64> {
    if curve == "plate" { panic("it crashed in a curve") }
    Legacy.damage_per_cycle(curve, ranges)
  }
}

// The samples close into one cycle each of 60, 80, 140 and 180 MPa, from which the damage was
// worked out separately.
test "the two histograms are printed side by side" with scenarios {
  with_tool(() => {
    write_file("astm", record_of(astm_example))
    expect run_command("astm --bin-width 50") == CommandResult {
      stdout: """
        Gauge astm
        From MPa  Below  Old full  New full  Old half  New half
              50    100         1         1         2         2
             100    150         0         0         1         1
             150    200         0         0         3         3
        The counters agree in every bin.
        Damage: 4.616e-06 in 0.0025 h

        Locations by damage per hour, worst first
        Rank  Location  Curve    Hours     Damage   Per hour
           1  astm      bolted  0.0025  4.616e-06  1.846e-03

        """,
    }
  })
}

test "each difference is shown with its gauge" with scenarios {
  with_tool(() => {
    write_file("astm", record_of(astm_example))
    write_file("swing", record_of("0 100"))
    Legacy.rainflow.answer_next([Bin { full: 1 }, Bin {}, Bin { half: 2 }])
    result = run_command("swing astm --bin-width 50")
    expect result.exit_code == 1
    expect result.stdout.starts_with("""
      Gauge swing
      From MPa  Below  Old full  New full  Old half  New half
             0     50         1         0         0         0  DIFFERENT in swing
           100    150         0         0         2         1  DIFFERENT in swing
      The counters differ in 2 bins.
      UNASSESSED: the old and new counters disagree

      Gauge astm
      """)
    expect result.stdout.count("DIFFERENT") == 2
  })
}

test "a bin that differs in any piece names its records, even if the sums agree" with scenarios {
  with_tool(() => {
    write_file("swing", record_of("0 100"))
    write_file("survey", "location: deck\nrecord: cut\nskip: 3 to 3\nrecord: swing\nrecord: last\n")
    write_file("cut", record_of("0 100 NaN 0 100"))
    write_file("last", record_of("0 100 0"))
    for half in [2, 2, 1, 0] { Legacy.rainflow.answer_next([Bin { half }]) }
    expect run_command("--survey survey --bin-width 200").stdout.starts_with("""
      Location deck
      Skipped: cut, samples 3 to 3
      From MPa  Below  Old full  New full  Old half  New half
             0    200         0         0         5         5  DIFFERENT in cut, last
      The counters differ in 1 bin.
      UNASSESSED: cut: the old and new counters disagree
      UNASSESSED: last: the old and new counters disagree

      """)
  })
}

test "a survey's short report shows each bin that differs, even if the sums agree" with scenarios {
  with_tool(() => {
    write_file("swing", record_of("0 100"))
    write_file("survey", "location: deck\nrecord: cut\nskip: 3 to 3\nrecord: swing\nrecord: high\n")
    write_file("cut", record_of("0 100 NaN 0 100"))
    write_file("high", record_of("0 300"))
    for half in [1, 2, 0] { Legacy.rainflow.answer_next([Bin { half }]) }
    expect run_command("--worst 1 --survey survey --bin-width 200") == CommandResult {
      exit_code: 1,
      stdout: """
        Location deck
        From MPa  Below  Old full  New full  Old half  New half
               0    200         0         0         3         3  DIFFERENT in cut, swing
        The counters differ in 1 bin.

        UNASSESSED, and not known to be healthy
          deck: cut: the old and new counters disagree
          deck: swing: the old and new counters disagree

        No location could be ranked.

        """,
    }
  })
}

test "a fault in the C module leaves that location unassessed, and the others go on"
    with scenarios {
  with_tool(() => {
    write_file("astm", record_of(astm_example))
    write_file("swing", record_of("0 100"))
    Legacy.rainflow.answer_next(glue.LibraryError { message: "no memory" })
    Legacy.damage_per_cycle.answer_next([1e-7, 0.0, 1e-7, 1e-7])
    write_file("other", record_of("0 100"))
    expect summary("other astm swing") == """
      UNASSESSED, and not known to be healthy
        other: the old counter failed: no memory
        astm: the curve gives less damage, 0, for 80 MPa than for a smaller range

      Locations by damage per hour, worst first
      Rank  Location  Curve       Hours     Damage   Per hour
         1  swing     bolted  0.0005556  5.000e-07  9.000e-04

      """
  })
}

type Fate = sound | crashes_counting | crashes_in_curve
type Fates = List<Fate> where it.size <= 6

test "a crash in the C module costs only the location that it happened on" (fates: Fates)
    with scenarios, Legacy = FragileModule {} {
  crashes = fates.count(fate => fate is not :sound)
  sim.allow_panics(crashes)
  with_tool(() => {
    write_file("swing", record_of("0 100"))
    var names: List<Text> = [], sound_names: List<Text> = []
    for at, fate in fates {
      name = "at{at}"
      names.push(name)
      if fate is :sound { sound_names.push(name) }
      write_file(name, match fate {
        :sound => record_of("0 {100 + at}")
        :crashes_counting => record_of("0 100 0")
        :crashes_in_curve => record_of("0 100", curve: "plate")
      })
    }

    result = run_command("{names.join(" ")} swing")
    expect result.exit_code == Int(crashes > 0)
    for at, fate in fates {
      expect result.stdout.contains("\n  at{at}: the old module crashed\n") == (fate is not :sound)
    }

    for part in run_command("{sound_names.join(" ")} swing").stdout.split_text("\n\n") {
      expect result.stdout.contains(part)
    }
  })
}

test "a crash on one piece fails its record, and all the other pieces are counted"
    with scenarios, Legacy = FragileModule {} {
  sim.allow_panics(1)
  with_tool(() => {
    write_file("swing", record_of("0 100"))
    write_file("survey", "location: deck\nrecord: cut\nskip: 4 to 4\nlocation: pier\nrecord: swing")
    write_file("cut", record_of("0 100 0 NaN 0 80"))
    output = run_command("--survey survey").stdout
    expect output.contains("   1  pier") and output.starts_with("""
      Location deck
      Skipped: cut, samples 4 to 4
      From MPa  Below  Old full  New full  Old half  New half
            80     85         0         0         1         1
      The counters agree in every bin.
      UNASSESSED: cut: the old module crashed

      """)
  })
}

test "each curve gives a damage up to its end, and none past it" with scenarios {
  with_tool(() => {
    var names = List<Text>()
    for (curve, end) in [("plate", 700), ("bolted", 600), ("stiffener", 500), ("coverplate", 400)] {
      write_file("{curve}.txt", record_of("0 {end}", curve))
      write_file("{curve}-past.txt", record_of("0 {end}.001", curve))
      names.push("{curve}.txt {curve}-past.txt")
    }

    expect run_command("--worst 4 {names.join(" ")}") == CommandResult {
      exit_code: 1,
      stdout: """
        UNASSESSED, and not known to be healthy
          plate-past.txt: the curve gives an impossible damage, -1, for a range of 700.001 MPa
          bolted-past.txt: the curve gives an impossible damage, -1, for a range of 600.001 MPa
          stiffener-past.txt: the curve gives an impossible damage, -1, for a range of 500.001 MPa
          coverplate-past.txt: the curve gives an impossible damage, -1, for a range of 400.001 MPa

        Locations by damage per hour, worst first
        Rank  Location        Curve           Hours     Damage   Per hour
           1  coverplate.txt  coverplate  0.0005556  2.560e-04  4.608e-01
           2  stiffener.txt   stiffener   0.0005556  1.481e-04  2.667e-01
           3  bolted.txt      bolted      0.0005556  1.080e-04  1.944e-01
           4  plate.txt       plate       0.0005556  5.081e-05  9.147e-02

        """,
    }
  })
}
