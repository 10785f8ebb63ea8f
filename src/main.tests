// The tests of the whole program that aren't in scenes/.
import server/scenarios { CommandResult, run_command, write_file }
import ./helpers { record_of }
import ./scenes/tool { expect_refused, summary, with_tool }

test "a wrong command line exits with 2" with scenarios {
  (arguments, message) = each(
    ("", "RECORD"),
    ("swing --bin-width 0", "--bin-width"),
    ("swing --bin-width 0.25", "--bin-width"),
    ("swing --bin-width 1001", "--bin-width"),
  )

  with_tool(() => {
    write_file("swing", record_of("0 100"))
    expect_refused(arguments, message)
  })
}

test "a survey pools each location's records, which are found from its folder" with scenarios {
  with_tool(() => {
    write_file(
      "bridge/survey.txt",
      """
        # Two visits
        location: north girder
          record: may/g.txt
          record:  june/g.txt\x20

        location: hanger
          record: h.txt

        """,
    )
    write_file("bridge/may/g.txt", record_of("0 200 0 200", hertz: "2"))
    write_file("bridge/june/g.txt", record_of("300 400 300 400", hertz: "0.25"))
    write_file("bridge/h.txt", record_of("0 140"))
    expect run_command("--bin-width 50 --survey bridge/survey.txt") == CommandResult {
      stdout: """
        Location north girder
        From MPa  Below  Old full  New full  Old half  New half
             100    150         0         0         3         3
             200    250         0         0         3         3
        The counters agree in every bin.
        Damage: 9.000e-06 in 0.005 h

        Location hanger
        From MPa  Below  Old full  New full  Old half  New half
             100    150         0         0         1         1
        The counters agree in every bin.
        Damage: 1.372e-06 in 0.0005556 h

        Locations by damage per hour, worst first
        Rank  Location      Curve       Hours     Damage   Per hour
           1  hanger        bolted  0.0005556  1.372e-06  2.470e-03
           2  north girder  bolted      0.005  9.000e-06  1.800e-03

        """,
    }
  })
}

test "skips are merged and listed, and no cycle joins the pieces between them" with scenarios {
  with_tool(() => {
    write_file(
      "survey.txt",
      """
        location: girder
        record: a.txt
        skip: 9 to 9
        skip: 4 to 5
        skip: 3 to 4
        skip: 6 to 6
        location: deck
        record: b.txt
        skip: 5 to 13

        """,
    )
    write_file("a.txt", record_of("0 100 NaN NaN ERR 99999 200 300 900 0 80", hertz: "0.005"))
    write_file("b.txt", record_of("0 80 0 80 10 10 10 10 10 10 10 10 10", hertz: "0.005"))
    expect run_command("--survey survey.txt") == CommandResult {
      stdout: """
        Location girder
        Skipped: a.txt, samples 3 to 6
        Skipped: a.txt, samples 9 to 9
        From MPa  Below  Old full  New full  Old half  New half
              80     85         0         0         1         1
             100    105         0         0         2         2
        The counters agree in every bin.
        Damage: 1.256e-06 in 0.3333 h

        Location deck
        Skipped: b.txt, samples 5 to 13
        From MPa  Below  Old full  New full  Old half  New half
              80     85         0         0         3         3
        The counters agree in every bin.
        Damage: 5.120e-07 in 0.2222 h

        Locations by damage per hour, worst first
        Rank  Location  Curve    Hours     Damage   Per hour
           1  girder    bolted  0.3333  1.256e-06  3.768e-06
           2  deck      bolted  0.2222  5.120e-07  2.304e-06

        """,
    }
  })
}

test "every failing record is listed, and the first sound one sets the curve" with scenarios {
  with_tool(() => {
    write_file(
      "survey.txt",
      """
        location: girder
        record: nan.txt
        skip: 2 to 2
        record: good.txt
        record: plate.txt
        record: level.txt
        location: pier
        location: hanger
        record: h.txt

        """,
    )
    write_file("nan.txt", record_of("0 NaN 0 100 NaN 0", curve: "plate"))
    write_file("good.txt", record_of("0 100"))
    write_file("plate.txt", record_of("0 100 0", curve: "plate"))
    write_file("level.txt", record_of("7 7"))
    write_file("h.txt", record_of("0 80"))
    expect run_command("--survey survey.txt") == CommandResult {
      exit_code: 1,
      stdout: """
        Location girder
        Skipped: nan.txt, samples 2 to 2
        From MPa  Below  Old full  New full  Old half  New half
             100    105         0         0         3         3
        The counters agree in every bin.
        UNASSESSED: nan.txt: line 7 (sample 5): expected a stress from -10000 to 10000 MPa
        UNASSESSED: plate.txt: its curve is "plate", not "bolted"
        UNASSESSED: level.txt: the stress never changes, so the gauge may be dead

        Location pier
        UNASSESSED: there are no records

        Location hanger
        From MPa  Below  Old full  New full  Old half  New half
              80     85         0         0         1         1
        The counters agree in every bin.
        Damage: 2.560e-07 in 0.0005556 h

        UNASSESSED, and not known to be healthy
          girder: nan.txt: line 7 (sample 5): expected a stress from -10000 to 10000 MPa
          girder: plate.txt: its curve is "plate", not "bolted"
          girder: level.txt: the stress never changes, so the gauge may be dead
          pier: there are no records

        Locations by damage per hour, worst first
        Rank  Location  Curve       Hours     Damage   Per hour
           1  hanger    bolted  0.0005556  2.560e-07  4.608e-04

        """,
    }
  })
}

test "a record's first failing piece fails it, with samples numbered as in the whole"
    with scenarios {
  with_tool(() => {
    write_file(
      "survey.txt",
      """
        location: deck
        record: dead.txt
        skip: 1 to 2
        record: lone.txt
        skip: 3 to 3
        skip: 5 to 5
        record: high.txt
        skip: 3 to 3

        """,
    )
    write_file("dead.txt", record_of("NaN NaN 0 80 10 10 10 10 10 10 10 10 10 80", hertz: "0.005"))
    write_file("lone.txt", record_of("0 80 NaN 40 NaN 0 100"))
    write_file("high.txt", record_of("0 601 NaN 5 5"))
    expect run_command("--survey survey.txt") == CommandResult {
      exit_code: 1,
      stdout: """
        Location deck
        Skipped: dead.txt, samples 1 to 2
        Skipped: lone.txt, samples 3 to 3
        Skipped: lone.txt, samples 5 to 5
        Skipped: high.txt, samples 3 to 3
        From MPa  Below  Old full  New full  Old half  New half
              70     75         1         1         0         0
              80     85         0         0         2         2
             100    105         0         0         1         1
             600    605         0         0         1         1
        The counters agree in every bin.
        UNASSESSED: dead.txt: samples 5 to 13 stay within 0.05 MPa, so the gauge may be dead
        UNASSESSED: lone.txt: samples 4 to 4 stay within 0.05 MPa, so the gauge may be dead
        UNASSESSED: high.txt: the curve gives an impossible damage, -1, for a range of 601 MPa

        UNASSESSED, and not known to be healthy
          deck: dead.txt: samples 5 to 13 stay within 0.05 MPa, so the gauge may be dead
          deck: lone.txt: samples 4 to 4 stay within 0.05 MPa, so the gauge may be dead
          deck: high.txt: the curve gives an impossible damage, -1, for a range of 601 MPa

        No location could be ranked.

        """,
    }
  })
}

test "a skip can't go past the last sample, or leave none" with scenarios {
  with_tool(() => {
    write_file(
      "survey.txt",
      """
        location: girder
        record: short.txt
        skip: 3 to 5
        record: gone.txt
        skip: 1 to 2
        skip: 3 to 4
        location: hanger
        record: h.txt
        skip: 3 to 4

        """,
    )
    write_file("short.txt", record_of("0 100 0 100"))
    write_file("gone.txt", record_of("0 100 0 100"))
    write_file("h.txt", record_of("0 100 0 100"))
    expect run_command("--survey survey.txt") == CommandResult {
      exit_code: 1,
      stdout: """
        Location girder
        Skipped: short.txt, samples 3 to 5
        Skipped: gone.txt, samples 1 to 4
        UNASSESSED: short.txt: a skip goes past the last sample, 4
        UNASSESSED: gone.txt: every sample is skipped

        Location hanger
        Skipped: h.txt, samples 3 to 4
        From MPa  Below  Old full  New full  Old half  New half
             100    105         0         0         1         1
        The counters agree in every bin.
        Damage: 5.000e-07 in 0.0005556 h

        UNASSESSED, and not known to be healthy
          girder: short.txt: a skip goes past the last sample, 4
          girder: gone.txt: every sample is skipped

        Locations by damage per hour, worst first
        Rank  Location  Curve       Hours     Damage   Per hour
           1  hanger    bolted  0.0005556  5.000e-07  9.000e-04

        """,
    }
  })
}

test "a survey can't name a record twice" with scenarios {
  with_tool(() => {
    write_file(
      "survey.txt",
      """
        location: girder
        record: a.txt

        location: hanger
        record: a.txt

        """,
    )
    write_file("a.txt", record_of("0 100"))
    expect_refused("--survey survey.txt", "line 5")
  })
}

test "a skip can't belong to another location's record" with scenarios {
  with_tool(() => {
    write_file(
      "survey.txt",
      """
        location: girder
        record: a.txt
        location: hanger
        skip: 1 to 2

        """,
    )
    write_file("a.txt", record_of("0 100 0 100"))
    expect_refused("--survey survey.txt", "line 4")
  })
}

test "a survey that can't be used gets a message, no report and exit code 2" with scenarios {
  (arguments, message) = each(
    ("--survey survey swing", "not both"),
    ("--survey empty --survey survey", "--survey"),
    ("--survey missing", "can't read \"missing\""),
    ("--survey empty", "the survey has no location"),
    ("--survey swing", "line 1: expected `location:`"),
  )

  with_tool(() => {
    write_file("swing", record_of("0 100"))
    write_file("survey", "location: deck\nrecord: swing\n")
    write_file("empty", "# Nothing yet.\n")
    expect_refused(arguments, message)
  })
}

test "what a skipped sample holds never changes the report" with scenarios {
  held = each(
    "NaN",
    "100",
    "-9999",
    "1e999",
    "1 2",
    "curve: plate",
    "end",
    "\x00",
    "0".repeat(2_000_000),
  )
  with_tool(() => {
    write_file("survey", "location: deck\nrecord: cut\nskip: 3 to 3")
    contents = record_of(each("0 100 ? 0 80", "0 100 ? 0 NaN"))
    write_file("cut", contents.replace("?", "0"))
    expected = run_command("--survey survey")
    write_file("cut", contents.replace("?", held))
    expect run_command("--survey survey") == expected
  })
}

test "--worst gives the top of the ranking, in columns that only fit its own rows" with scenarios {
  with_tool(() => {
    write_file("deck.txt", record_of("0 10", curve: "plate"))
    write_file("girder.txt", record_of("0 100 0 100 0 100"))
    write_file("east-abutment.txt", record_of("0 40", curve: "coverplate"))
    write_file("hanger.txt", record_of("0 200"))
    expect run_command("--worst 2 deck.txt girder.txt east-abutment.txt hanger.txt")
      == CommandResult {
        stdout: """
          Locations by damage per hour, worst first
          Rank  Location    Curve       Hours     Damage   Per hour
             1  hanger.txt  bolted  0.0005556  4.000e-06  7.200e-03
             2  girder.txt  bolted   0.001667  1.500e-06  9.000e-04

          Lower priority: east-abutment.txt, deck.txt

          """,
      }
  })
}

test "a tie can give the short table more than N rows" with scenarios {
  with_tool(() => {
    write_file("d.txt", record_of("0 80"))
    write_file("c.txt", record_of("0 100 0 100"))
    write_file("b.txt", record_of("0 100"))
    write_file("a.txt", record_of("0 200"))
    expect run_command("--worst 2 d.txt c.txt b.txt a.txt") == CommandResult {
      stdout: """
        Locations by damage per hour, worst first
        Rank  Location  Curve       Hours     Damage   Per hour
           1  a.txt     bolted  0.0005556  4.000e-06  7.200e-03
           2  c.txt     bolted   0.001111  1.000e-06  9.000e-04
           2  b.txt     bolted  0.0005556  5.000e-07  9.000e-04

        Lower priority: d.txt

        """,
    }
  })
}

test "a tie below the short table stays in the order first given" with scenarios {
  with_tool(() => {
    write_file("a.txt", record_of("0 200"))
    write_file("b.txt", record_of("0 200"))
    write_file("d.txt", record_of("0 100"))
    write_file("c.txt", record_of("50 150"))
    expect run_command("--worst 2 a.txt d.txt b.txt c.txt d.txt") == CommandResult {
      stdout: """
        Locations by damage per hour, worst first
        Rank  Location  Curve       Hours     Damage   Per hour
           1  a.txt     bolted  0.0005556  4.000e-06  7.200e-03
           1  b.txt     bolted  0.0005556  4.000e-06  7.200e-03

        Lower priority: d.txt, c.txt

        """,
    }
  })
}

test "N may be more than there are locations, and then none is lower priority" with scenarios {
  with_tool(() => {
    write_file("deck.txt", record_of("0 10", curve: "plate"))
    write_file("hanger.txt", record_of("0 200"))
    expect run_command("--bin-width 50 --worst 1000 deck.txt hanger.txt") == CommandResult {
      stdout: """
        Locations by damage per hour, worst first
        Rank  Location    Curve       Hours     Damage   Per hour
           1  hanger.txt  bolted  0.0005556  4.000e-06  7.200e-03
           2  deck.txt    plate   0.0005556  0.000e+00  0.000e+00

        """,
    }
  })
}

test "a survey's short report leaves out its skips, and quotes names as usual" with scenarios {
  with_tool(() => {
    write_file(
      "bridge/survey.txt",
      """
        location: pier\tB
        record: p.txt
        location: north girder
        record: may.txt
        record: june.txt
        skip: 3 to 3
        location: hanger
        record: h.txt

        """,
    )
    write_file("bridge/p.txt", record_of("0 80"))
    write_file("bridge/may.txt", record_of("0 200"))
    write_file("bridge/june.txt", record_of("0 100 NaN 0 100"))
    write_file("bridge/h.txt", record_of("0 100"))
    expect run_command("--worst 1 --survey bridge/survey.txt") == CommandResult {
      stdout: """
        Locations by damage per hour, worst first
        Rank  Location      Curve      Hours     Damage   Per hour
           1  north girder  bolted  0.001667  5.000e-06  3.000e-03

        Lower priority: hanger, "pier\\x09B"

        """,
    }
  })
}

test "N has to be a whole number from 1 to 1000" with scenarios {
  worst = each("0", "1001", "-1", "1.5", "2.0", "1e2", "two", "''", "", "9".repeat(30))
  with_tool(() => {
    write_file("swing", record_of("0 100"))
    write_file("survey", "location: deck\nrecord: swing\n")
    expect_refused("--worst {worst} {each("swing", "--survey survey")}", "--worst")
  })
}

// Few swings, so that locations tie. A swing of 0 is a dead gauge.
type Swing = Int where 0 <= it <= 3
type Swings = List<Swing> where 1 <= it.size <= 8
type FewRanks = Int where 1 <= it <= 9

// What's above a report's table, the words of each of the table's rows, and what's below it.
fn split_at_table(output: Str) -> (Text, List<List<Text>>, Text?) {
  (above, from_headings) = output.cut_text("Locations by damage per hour, worst first\n")
  (table_text, below) = (from_headings else return (above, [], none)).cut_text("\n\n")
  (above, table_text.lines()[1..].map(line => line.words().map(word => copy word)), below)
}

test "the short report is the full one's end, cut between two ranks" (
  swings: Swings,
  last_rank: FewRanks,
) with scenarios {
  with_tool(() => {
    names = List.filled_by(swings.size, at => "at{at}")
    for at, swing in swings {
      write_file(names[at], record_of("0 {swing * 100} ".repeat(at + 1).trim()))
    }

    full = run_command(names.join(" "))
    short = run_command("--worst {last_rank} {names.join(" ")}")
    expect short.exit_code == full.exit_code and short.stderr == ""

    (unassessed, rows, _) = split_at_table(summary(names.join(" ")))
    (above, top, below) = split_at_table(short.stdout)
    expect above == unassessed

    // The table takes N rows, and then any that tie with the last of those.
    var size = min(last_rank, rows.size)
    while size < rows.size and rows[size][0] == rows[size - 1][0] { size += 1 }
    expect top == rows[..size]

    rest = rows[size..].map(row => copy row[1]).join(", ")
    expect below == if size == rows.size { none } else { "Lower priority: {rest}\n" }
  })
}

test "a commented-out record or location can't leave its lines to the one above" with scenarios {
  (lines, message) = each(
    ("  # record: june.txt\n\n    # a spike\n    skip: 4 to 4\nlocation: hanger", "line 6"),
    ("##location: hanger\n  # record: old.txt", "line 5"),
  )

  with_tool(() => {
    write_file("survey.txt", "location: girder\n  record: may.txt\n{lines}\n  record: h.txt\n")
    write_file("may.txt", record_of("0 50 0 300 0 50 0"))
    write_file("h.txt", record_of("0 100"))
    expect_refused("--survey survey.txt", message)
  })
}

test "a record or a location can be commented out along with its lines" with scenarios {
  with_tool(() => {
    write_file(
      "survey.txt",
      """
        location: girder
          record: may.txt
          # record: june.txt
            # skip: 4 to 4
          record: july.txt
            # this record: bad start
            skip: 1 to 1
        # location: pier
        #   record: p.txt
        location: hanger
          record: h.txt

        """,
    )
    write_file("may.txt", record_of("0 50 0 300 0 50 0"))
    write_file("july.txt", record_of("NaN 0 100"))
    write_file("h.txt", record_of("0 100"))
    expect run_command("--worst 2 --survey survey.txt") == CommandResult {
      stdout: """
        Locations by damage per hour, worst first
        Rank  Location  Curve       Hours     Damage   Per hour
           1  girder    bolted     0.0025  1.406e-05  5.623e-03
           2  hanger    bolted  0.0005556  5.000e-07  9.000e-04

        """,
    }
  })
}
