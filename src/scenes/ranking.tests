// The ranking and its figures.
import server/scenarios { CommandResult, run_command, write_file }
import ../helpers { old_damage, record_of }
import ../units { Stress }
import ./tool { astm_example, summary, with_tool }

test "locations are ranked by damage per hour, below those that are unassessed" with scenarios {
  with_tool(() => {
    write_file("swing", record_of("0 100"))
    write_file("long", record_of("0 100 ".repeat(1800).trim()))
    write_file("weak", record_of("0 100", curve: "coverplate"))
    write_file("calm", record_of("0 1"))
    expect summary("calm swing missing long weak") == """
      UNASSESSED, and not known to be healthy
        missing: can't read "missing": no such file or folder

      Locations by damage per hour, worst first
      Rank  Location  Curve           Hours     Damage   Per hour
         1  weak      coverplate  0.0005556  4.000e-06  7.200e-03
         2  swing     bolted      0.0005556  5.000e-07  9.000e-04
         2  long      bolted              1  9.000e-04  9.000e-04
         4  calm      bolted      0.0005556  0.000e+00  0.000e+00

      """
    expect summary("missing").ends_with("No location could be ranked.\n")
  })
}

test "the width of the bins doesn't change the ranking" with scenarios {
  with_tool(() => {
    write_file("astm", record_of(astm_example))
    write_file("swing", record_of("0 100"))
    expect summary("astm swing --bin-width 0.1") == summary("astm swing --bin-width 1000")
  })
}

test "the same traffic ties in one record, in several and in pieces" with scenarios {
  with_tool(() => {
    write_file(
      "survey.txt",
      """
        location: twice
        record: a.txt
        record: b.txt
        location: mild
        record: e.txt
        location: once
        record: c.txt
        location: cut
        record: d.txt
        skip: 1 to 1
        skip: 6 to 6

        """,
    )
    write_file("a.txt", record_of("0 100 20 80"))
    write_file("b.txt", record_of("0 100 20 80"))
    write_file("c.txt", record_of("0 100 20 80"))
    write_file("d.txt", record_of("NaN 0 100 20 80 500 0 100 20 80 0 100 20 80"))
    write_file("e.txt", record_of("0 60"))
    expect run_command("--survey survey.txt") == CommandResult {
      stdout: """
        Location twice
        From MPa  Below  Old full  New full  Old half  New half
              60     65         0         0         2         2
              80     85         0         0         2         2
             100    105         0         0         2         2
        The counters agree in every bin.
        Damage: 1.143e-06 in 0.002222 h

        Location mild
        From MPa  Below  Old full  New full  Old half  New half
              60     65         0         0         1         1
        The counters agree in every bin.
        Damage: 7.162e-08 in 0.0005556 h

        Location once
        From MPa  Below  Old full  New full  Old half  New half
              60     65         0         0         1         1
              80     85         0         0         1         1
             100    105         0         0         1         1
        The counters agree in every bin.
        Damage: 5.716e-07 in 0.001111 h

        Location cut
        Skipped: d.txt, samples 1 to 1
        Skipped: d.txt, samples 6 to 6
        From MPa  Below  Old full  New full  Old half  New half
              60     65         1         1         2         2
              80     85         0         0         2         2
             100    105         0         0         4         4
        The counters agree in every bin.
        Damage: 1.715e-06 in 0.003333 h

        Locations by damage per hour, worst first
        Rank  Location  Curve       Hours     Damage   Per hour
           1  twice     bolted   0.002222  1.143e-06  5.145e-04
           1  once      bolted   0.001111  5.716e-07  5.145e-04
           1  cut       bolted   0.003333  1.715e-06  5.145e-04
           4  mild      bolted  0.0005556  7.162e-08  1.289e-04

        """,
    }
  })
}

// Few stresses, so that swings tie. From -300 to 300 is past the end of two of the curves.
type Level = Int where -3 <= it <= 3
type Levels = List<Level> where 2 <= it.size <= 12
type Hertz = Int where 1 <= it <= 3
type Curve = plate | bolted | stiffener | coverplate | riveted
type Saved = whole | twice_over | cut_short | missing
data Site { levels: Levels, hertz: Hertz, curve: Curve, saved: Saved }
type Bridge = List<Site> where 1 <= it.size <= 5

fn save(name: Str, site: Site) {
  if site.saved is :missing { return }
  levels = if site.saved is :twice_over { site.levels + site.levels } else { site.levels }

  end = if site.saved is :cut_short { "" } else { "end: {levels.size}\n" }
  lines = levels.map(level => "{level * 100}\n").join("")
  write_file(name, "curve: {site.curve.name}\nhertz: {site.hertz}\n{lines}{end}")
}

// A pass does the damage that playing it again would add. It's none for an unassessed location.
fn model_per_hour(site: Site) -> F64? {
  if site.saved is :cut_short | :missing { return none }
  if site.levels.min() == site.levels.max() { return none }
  samples = site.levels.map(level => Stress(level * 100_000))
  once = try old_damage(site.curve.name, samples)
  twice = try old_damage(site.curve.name, samples + samples)
  (twice - once) * 3600.0 * F64(site.hertz) / F64(samples.size)
}

test "the whole report agrees with a model that only uses the C module" (bridge: Bridge)
    with scenarios {
  with_tool(() => {
    names = List.filled_by(bridge.size, at => "at{at}")
    for at, site in bridge { save(names[at], site) }
    expected = bridge.map(site => model_per_hour(site))

    result = run_command(names.join(" "))
    expect result.exit_code == if expected.all(per_hour => per_hour is not none) { 0 } else { 1 }

    (above, below) = result.stdout.cut_text("Per hour\n")
    ranked = (below else "").lines().map(line => line.words().list())
    expect ranked.size == expected.count(per_hour => per_hour is not none)
    for at, name in names {
      expect above.count("\n  {name}: ") == Int(expected[at] is none)
      per_hour = expected[at] else continue
      line = ranked.first_where(words => words[1] == name) else panic("{name} isn't ranked")
      expect line[2] == bridge[at].curve.name

      // The report has four digits, and floats can't tell an exact tie.
      expect line[5].to_float() is some(shown) and shown.is_near(per_hour, per_hour * 5.01e-4)
      worse = expected.count(other => other is some(rate) and rate > per_hour * (1.0 + 1e-9))
      as_bad = expected.count(other => other is some(rate) and rate > per_hour * (1.0 - 1e-9))
      expect line[0].to_int() is some(rank) and worse < rank <= as_bad
    }
  })
}

test "a location that has used more than its whole life is still ranked" with scenarios {
  with_tool(() => {
    write_file("h.txt", record_of("0 100"))
    write_file("spent.txt", record_of("0 400 ".repeat(4000).trim(), curve: "coverplate"))
    expect run_command("h.txt spent.txt") == CommandResult {
      stdout: """
        Gauge h.txt
        From MPa  Below  Old full  New full  Old half  New half
             100    105         0         0         1         1
        The counters agree in every bin.
        Damage: 5.000e-07 in 0.0005556 h

        Gauge spent.txt
        From MPa  Below  Old full  New full  Old half  New half
             400    405         0         0      7999      7999
        The counters agree in every bin.
        Damage: 1.024e+00 in 2.222 h

        Locations by damage per hour, worst first
        Rank  Location   Curve           Hours     Damage   Per hour
           1  spent.txt  coverplate      2.222  1.024e+00  4.608e-01
           2  h.txt      bolted      0.0005556  5.000e-07  9.000e-04

        """,
    }
  })
}
