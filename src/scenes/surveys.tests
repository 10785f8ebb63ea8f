// A survey's locations and records, and the mistakes that it's refused for.
import server/scenarios { CommandResult, run_command, write_file }
import ../helpers { record_of }
import ./tool { expect_refused, with_tool }

test "a survey pools each location's records, which are found from its folder" with scenarios {
  with_tool(() => {
    write_file(
      "bridge/survey.txt",
      """
        # Two visits
        location: north girder
          record: may/g.txt
          record:  june/g.txt\x20

        location: hanger
          record: h.txt

        """,
    )
    write_file("bridge/may/g.txt", record_of("0 200 0 200", hertz: "2"))
    write_file("bridge/june/g.txt", record_of("300 400 300 400", hertz: "0.25"))
    write_file("bridge/h.txt", record_of("0 140"))
    expect run_command("--bin-width 50 --survey bridge/survey.txt") == CommandResult {
      stdout: """
        Location north girder
        From MPa  Below  Old full  New full  Old half  New half
             100    150         0         0         3         3
             200    250         0         0         3         3
        The counters agree in every bin.
        Damage: 9.000e-06 in 0.005 h

        Location hanger
        From MPa  Below  Old full  New full  Old half  New half
             100    150         0         0         1         1
        The counters agree in every bin.
        Damage: 1.372e-06 in 0.0005556 h

        Locations by damage per hour, worst first
        Rank  Location      Curve       Hours     Damage   Per hour
           1  hanger        bolted  0.0005556  1.372e-06  2.470e-03
           2  north girder  bolted      0.005  9.000e-06  1.800e-03

        """,
    }
  })
}

test "every failing record is listed, and the first sound one sets the curve" with scenarios {
  with_tool(() => {
    write_file(
      "survey.txt",
      """
        location: girder
        record: nan.txt
        skip: 2 to 2
        record: good.txt
        record: plate.txt
        record: level.txt
        location: pier
        location: hanger
        record: h.txt

        """,
    )
    write_file("nan.txt", record_of("0 NaN 0 100 NaN 0", curve: "plate"))
    write_file("good.txt", record_of("0 100"))
    write_file("plate.txt", record_of("0 100 0", curve: "plate"))
    write_file("level.txt", record_of("7 7"))
    write_file("h.txt", record_of("0 80"))
    expect run_command("--survey survey.txt") == CommandResult {
      exit_code: 1,
      stdout: """
        Location girder
        Skipped: nan.txt, samples 2 to 2
        From MPa  Below  Old full  New full  Old half  New half
             100    105         0         0         3         3
        The counters agree in every bin.
        UNASSESSED: nan.txt: line 7 (sample 5): expected a stress from -10000 to 10000 MPa
        UNASSESSED: plate.txt: its curve is "plate", not "bolted"
        UNASSESSED: level.txt: the stress never changes, so the gauge may be dead

        Location pier
        UNASSESSED: there are no records

        Location hanger
        From MPa  Below  Old full  New full  Old half  New half
              80     85         0         0         1         1
        The counters agree in every bin.
        Damage: 2.560e-07 in 0.0005556 h

        UNASSESSED, and not known to be healthy
          girder: nan.txt: line 7 (sample 5): expected a stress from -10000 to 10000 MPa
          girder: plate.txt: its curve is "plate", not "bolted"
          girder: level.txt: the stress never changes, so the gauge may be dead
          pier: there are no records

        Locations by damage per hour, worst first
        Rank  Location  Curve       Hours     Damage   Per hour
           1  hanger    bolted  0.0005556  2.560e-07  4.608e-04

        """,
    }
  })
}

test "a survey that can't be used gets a message, no report and exit code 2" with scenarios {
  (arguments, message) = each(
    ("--survey survey swing", "not both"),
    ("--survey empty --survey survey", "--survey"),
    ("--survey missing", "can't read \"missing\""),
    ("--survey empty", "the survey has no location"),
    ("--survey swing", "line 1: expected `location:`"),
  )

  with_tool(() => {
    write_file("swing", record_of("0 100"))
    write_file("survey", "location: deck\nrecord: swing\n")
    write_file("empty", "# Nothing yet.\n")
    expect_refused(arguments, message)
  })
}

test "a survey can't name a record twice" with scenarios {
  with_tool(() => {
    write_file(
      "survey.txt",
      """
        location: girder
        record: a.txt

        location: hanger
        record: a.txt

        """,
    )
    write_file("a.txt", record_of("0 100"))
    expect_refused("--survey survey.txt", "line 5")
  })
}

test "a skip can't belong to another location's record" with scenarios {
  with_tool(() => {
    write_file(
      "survey.txt",
      """
        location: girder
        record: a.txt
        location: hanger
        skip: 1 to 2

        """,
    )
    write_file("a.txt", record_of("0 100 0 100"))
    expect_refused("--survey survey.txt", "line 4")
  })
}

test "a commented-out record or location can't leave its lines to the one above" with scenarios {
  (lines, message) = each(
    ("  # record: june.txt\n\n    # a spike\n    skip: 4 to 4\nlocation: hanger", "line 6"),
    ("##location: hanger\n  # record: old.txt", "line 5"),
  )

  with_tool(() => {
    write_file("survey.txt", "location: girder\n  record: may.txt\n{lines}\n  record: h.txt\n")
    write_file("may.txt", record_of("0 50 0 300 0 50 0"))
    write_file("h.txt", record_of("0 100"))
    expect_refused("--survey survey.txt", message)
  })
}

test "a record or a location can be commented out along with its lines" with scenarios {
  with_tool(() => {
    write_file(
      "survey.txt",
      """
        location: girder
          record: may.txt
          # record: june.txt
            # skip: 4 to 4
          record: july.txt
            # this record: bad start
            skip: 1 to 1
        # location: pier
        #   record: p.txt
        location: hanger
          record: h.txt

        """,
    )
    write_file("may.txt", record_of("0 50 0 300 0 50 0"))
    write_file("july.txt", record_of("NaN 0 100"))
    write_file("h.txt", record_of("0 100"))
    expect run_command("--worst 2 --survey survey.txt") == CommandResult {
      stdout: """
        Locations by damage per hour, worst first
        Rank  Location  Curve       Hours     Damage   Per hour
           1  girder    bolted     0.0025  1.406e-05  5.623e-03
           2  hanger    bolted  0.0005556  5.000e-07  9.000e-04

        """,
    }
  })
}

test "a survey and its records may come from Windows, and from different folders" with scenarios {
  with_tool(() => {
    for (path, contents) in [
      ("logs/may.txt", record_of("0 100 NaN 0 200")),
      ("bridge/june.txt", record_of("0 100", hertz: "0.5")),
      (
        "bridge/survey.txt",
        "location: girder\nrecord: ../logs/may.txt\nskip: 3 to 3\nrecord: june.txt\n",
      ),
    ] {
      write_file(path, "\u{feff}" + contents.replace("\n", "\r\n"))
    }

    expect run_command("--survey bridge/survey.txt") == CommandResult {
      stdout: """
        Location girder
        Skipped: ../logs/may.txt, samples 3 to 3
        From MPa  Below  Old full  New full  Old half  New half
             100    105         0         0         2         2
             200    205         0         0         1         1
        The counters agree in every bin.
        Damage: 5.000e-06 in 0.002222 h

        Locations by damage per hour, worst first
        Rank  Location  Curve      Hours     Damage   Per hour
           1  girder    bolted  0.002222  5.000e-06  2.250e-03

        """,
    }
  })
}
