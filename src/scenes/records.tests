// What a record may hold, and what's said of one that can't be assessed.
import decimal
import server/scenarios { CommandResult, run_command, write_file }
import ../helpers { record_of }
import ./tool { with_tool }

test "a location that can't be assessed says why, and the others go on" with scenarios {
  (contents, reason) = each(
    (record_of("0 NaN"), "line 4: expected a stress from -10000 to 10000 MPa"),
    ("curve: bolted\nhertz: 1\n0\n1", "line 4: the record stops here with no `end:` line"),
    (record_of("3 3 3"), "the stress never changes"),
    (record_of("0 1", curve: "riveted"), "there's no curve named \"riveted\""),
    (record_of("0 -9999 0"), "the curve gives an impossible damage, -1, for a range of 9999 MPa"),
  )

  with_tool(() => {
    write_file("swing", record_of("0 100"))
    write_file("bad", contents)
    result = run_command("bad missing swing")
    expect result.exit_code == 1
    expect result.stdout.contains("UNASSESSED: {reason}")
    expect result.stdout.contains("UNASSESSED: can't read \"missing\": no such file or folder")
    expect result.stdout.count("Damage: ") == 1
  })
}

test "a record from Windows reads the same" with scenarios {
  with_tool(() => {
    write_file("swing", record_of("0 100"))
    expected = run_command("swing")
    write_file("swing", "\u{feff}" + record_of("0 100").replace("\n", "\r\n"))
    expect run_command("swing") == expected
  })
}

test "a spreadsheet's errors are samples that can be skipped, and other comments aren't"
    with scenarios {
  with_tool(() => {
    write_file("survey.txt", "location: girder\nrecord: g.txt\nskip: 3 to 3\nskip: 7 to 12\n")
    write_file(
      "g.txt",
      "#N/A\ncurve: bolted\nhertz: 1\n0\n100\n#N/A\n#truck\n# N/A\n#N/A above is a dropout\n\n"
        + "200\n0\n90\n#DIV/0!\n#VALUE!\n#REF!\n#NAME?\n#NUM!\n#NULL!\nend: 12\n",
    )
    expect run_command("--survey survey.txt") == CommandResult {
      stdout: """
        Location girder
        Skipped: g.txt, samples 3 to 3
        Skipped: g.txt, samples 7 to 12
        From MPa  Below  Old full  New full  Old half  New half
              90     95         0         0         1         1
             100    105         0         0         1         1
             200    205         0         0         1         1
        The counters agree in every bin.
        Damage: 4.500e-06 in 0.001389 h

        Locations by damage per hour, worst first
        Rank  Location  Curve      Hours     Damage   Per hour
           1  girder    bolted  0.001389  4.500e-06  3.240e-03

        """,
    }
  })
}

test "a spreadsheet's error that isn't skipped leaves its location unassessed" with scenarios {
  with_tool(() => {
    write_file("survey.txt", "location: girder\nrecord: g.txt\nlocation: hanger\nrecord: h.txt\n")
    write_file("g.txt", "curve: bolted\nhertz: 1\n0\n100\n#N/A\n200\n0\n90\nend: 5\n")
    write_file("h.txt", record_of("0 100"))
    expect run_command("--worst 1 --survey survey.txt") == CommandResult {
      exit_code: 1,
      stdout: """
        UNASSESSED, and not known to be healthy
          girder: g.txt: line 5 (sample 3): expected a stress from -10000 to 10000 MPa

        Locations by damage per hour, worst first
        Rank  Location  Curve       Hours     Damage   Per hour
           1  hanger    bolted  0.0005556  5.000e-07  9.000e-04

        """,
    }
  })
}

test "equal swings tie, however their stresses are written" with scenarios {
  with_tool(() => {
    write_file("a.txt", record_of("28.0005 128.0005"))
    write_file("b.txt", record_of("27.0005 127.0005"))
    write_file("c.txt", record_of("-50.0005 49.9995"))
    write_file("d.txt", record_of("2.80005e1 1280005e-4"))
    write_file("e.txt", record_of("0 99.99949999999999999999"))
    write_file("f.txt", record_of("0 -99.9995"))
    expect run_command("--worst 1 a.txt b.txt c.txt d.txt e.txt f.txt") == CommandResult {
      stdout: """
        Locations by damage per hour, worst first
        Rank  Location  Curve       Hours     Damage   Per hour
           1  a.txt     bolted  0.0005556  5.000e-07  9.000e-04
           1  b.txt     bolted  0.0005556  5.000e-07  9.000e-04
           1  c.txt     bolted  0.0005556  5.000e-07  9.000e-04
           1  d.txt     bolted  0.0005556  5.000e-07  9.000e-04

        Lower priority: e.txt, f.txt

        """,
    }
  })
}

// In tenths of a kilopascal. The ranges are at the edges of stillness and of a bin.
const fine_levels: List<Int> = [0, 4, 5, 500, 505, 506, 1_000_004, 1_000_005]

type FineLevel = Int where 0 <= it < fine_levels.size
type FineLevels = List<FineLevel> where 2 <= it.size <= 8
type Offset = Int where -10_000_000 <= it < 9_900_000

test "adding the same thousandths to every stress never changes the report" (
  levels: FineLevels,
  offset: Offset,
) with scenarios {
  with_tool(() => {
    reports = [0, offset].map(kpa => {
      samples = levels.map(level => decimal.text(fine_levels[level] + kpa * 10, 4))
      write_file("pier", record_of(samples.join(" "), hertz: "0.002"))
      run_command("pier")
    })

    expect reports[0] == reports[1]
  })
}

test "an unreadable record has its reason, and no histogram" with scenarios {
  with_tool(() => {
    write_file("cut.txt", "curve: bolted\nhertz: 1\n0\n100\n")
    write_file("count.txt", "curve: bolted\nhertz: 1\n0\n100\nend: 3\n")
    write_file("more.txt", record_of("0 100") + "0\n")
    write_file("one.txt", record_of("0"))
    write_file("cell.txt", record_of("0 #N/A"))
    write_file("h.txt", record_of("0 100"))
    expect run_command("missing.txt cut.txt count.txt more.txt one.txt cell.txt h.txt")
      == CommandResult {
        exit_code: 1,
        stdout: """
          Gauge missing.txt
          UNASSESSED: can't read "missing.txt": no such file or folder

          Gauge cut.txt
          UNASSESSED: line 4: the record stops here with no `end:` line, so it may have been cut short

          Gauge count.txt
          UNASSESSED: line 5: `end:` doesn't give the number of samples above it

          Gauge more.txt
          UNASSESSED: line 6: the record goes on after `end:`

          Gauge one.txt
          UNASSESSED: line 4: a record needs at least two samples

          Gauge cell.txt
          UNASSESSED: line 4: expected a stress from -10000 to 10000 MPa

          Gauge h.txt
          From MPa  Below  Old full  New full  Old half  New half
               100    105         0         0         1         1
          The counters agree in every bin.
          Damage: 5.000e-07 in 0.0005556 h

          UNASSESSED, and not known to be healthy
            missing.txt: can't read "missing.txt": no such file or folder
            cut.txt: line 4: the record stops here with no `end:` line, so it may have been cut short
            count.txt: line 5: `end:` doesn't give the number of samples above it
            more.txt: line 6: the record goes on after `end:`
            one.txt: line 4: a record needs at least two samples
            cell.txt: line 4: expected a stress from -10000 to 10000 MPa

          Locations by damage per hour, worst first
          Rank  Location  Curve       Hours     Damage   Per hour
             1  h.txt     bolted  0.0005556  5.000e-07  9.000e-04

          """,
      }
  })
}
