// A survey's skips, and the pieces that they cut a record into.
import server/scenarios { CommandResult, run_command, write_file }
import ../helpers { record_of }
import ./tool { with_tool }

test "skips are merged and listed, and no cycle joins the pieces between them" with scenarios {
  with_tool(() => {
    write_file(
      "survey.txt",
      """
        location: girder
        record: a.txt
        skip: 9 to 9
        skip: 4 to 5
        skip: 3 to 4
        skip: 6 to 6
        location: deck
        record: b.txt
        skip: 5 to 13

        """,
    )
    write_file("a.txt", record_of("0 100 NaN NaN ERR 99999 200 300 900 0 80", hertz: "0.005"))
    write_file("b.txt", record_of("0 80 0 80 10 10 10 10 10 10 10 10 10", hertz: "0.005"))
    expect run_command("--survey survey.txt") == CommandResult {
      stdout: """
        Location girder
        Skipped: a.txt, samples 3 to 6
        Skipped: a.txt, samples 9 to 9
        From MPa  Below  Old full  New full  Old half  New half
              80     85         0         0         1         1
             100    105         0         0         2         2
        The counters agree in every bin.
        Damage: 1.256e-06 in 0.3333 h

        Location deck
        Skipped: b.txt, samples 5 to 13
        From MPa  Below  Old full  New full  Old half  New half
              80     85         0         0         3         3
        The counters agree in every bin.
        Damage: 5.120e-07 in 0.2222 h

        Locations by damage per hour, worst first
        Rank  Location  Curve    Hours     Damage   Per hour
           1  girder    bolted  0.3333  1.256e-06  3.768e-06
           2  deck      bolted  0.2222  5.120e-07  2.304e-06

        """,
    }
  })
}

test "a record's first failing piece fails it, with samples numbered as in the whole"
    with scenarios {
  with_tool(() => {
    write_file(
      "survey.txt",
      """
        location: deck
        record: dead.txt
        skip: 1 to 2
        record: lone.txt
        skip: 3 to 3
        skip: 5 to 5
        record: high.txt
        skip: 3 to 3

        """,
    )
    write_file("dead.txt", record_of("NaN NaN 0 80 10 10 10 10 10 10 10 10 10 80", hertz: "0.005"))
    write_file("lone.txt", record_of("0 80 NaN 40 NaN 0 100"))
    write_file("high.txt", record_of("0 601 NaN 5 5"))
    expect run_command("--survey survey.txt") == CommandResult {
      exit_code: 1,
      stdout: """
        Location deck
        Skipped: dead.txt, samples 1 to 2
        Skipped: lone.txt, samples 3 to 3
        Skipped: lone.txt, samples 5 to 5
        Skipped: high.txt, samples 3 to 3
        From MPa  Below  Old full  New full  Old half  New half
              70     75         1         1         0         0
              80     85         0         0         2         2
             100    105         0         0         1         1
             600    605         0         0         1         1
        The counters agree in every bin.
        UNASSESSED: dead.txt: samples 5 to 13 stay within 0.05 MPa, so the gauge may be dead
        UNASSESSED: lone.txt: samples 4 to 4 stay within 0.05 MPa, so the gauge may be dead
        UNASSESSED: high.txt: the curve gives an impossible damage, -1, for a range of 601 MPa

        UNASSESSED, and not known to be healthy
          deck: dead.txt: samples 5 to 13 stay within 0.05 MPa, so the gauge may be dead
          deck: lone.txt: samples 4 to 4 stay within 0.05 MPa, so the gauge may be dead
          deck: high.txt: the curve gives an impossible damage, -1, for a range of 601 MPa

        No location could be ranked.

        """,
    }
  })
}

test "a skip can't go past the last sample, or leave none" with scenarios {
  with_tool(() => {
    write_file(
      "survey.txt",
      """
        location: girder
        record: short.txt
        skip: 3 to 5
        record: gone.txt
        skip: 1 to 2
        skip: 3 to 4
        location: hanger
        record: h.txt
        skip: 3 to 4

        """,
    )
    write_file("short.txt", record_of("0 100 0 100"))
    write_file("gone.txt", record_of("0 100 0 100"))
    write_file("h.txt", record_of("0 100 0 100"))
    expect run_command("--survey survey.txt") == CommandResult {
      exit_code: 1,
      stdout: """
        Location girder
        Skipped: short.txt, samples 3 to 5
        Skipped: gone.txt, samples 1 to 4
        UNASSESSED: short.txt: a skip goes past the last sample, 4
        UNASSESSED: gone.txt: every sample is skipped

        Location hanger
        Skipped: h.txt, samples 3 to 4
        From MPa  Below  Old full  New full  Old half  New half
             100    105         0         0         1         1
        The counters agree in every bin.
        Damage: 5.000e-07 in 0.0005556 h

        UNASSESSED, and not known to be healthy
          girder: short.txt: a skip goes past the last sample, 4
          girder: gone.txt: every sample is skipped

        Locations by damage per hour, worst first
        Rank  Location  Curve       Hours     Damage   Per hour
           1  hanger    bolted  0.0005556  5.000e-07  9.000e-04

        """,
    }
  })
}

test "what a skipped sample holds never changes the report" with scenarios {
  held = each(
    "NaN",
    "100",
    "-9999",
    "1e999",
    "1 2",
    "curve: plate",
    "end",
    "\x00",
    "0".repeat(2_000_000),
  )
  with_tool(() => {
    write_file("survey", "location: deck\nrecord: cut\nskip: 3 to 3")
    contents = record_of(each("0 100 ? 0 80", "0 100 ? 0 NaN"))
    write_file("cut", contents.replace("?", "0"))
    expected = run_command("--survey survey")
    write_file("cut", contents.replace("?", held))
    expect run_command("--survey survey") == expected
  })
}

test "a skip's numbers are printed plainly, and a level piece is named by its samples"
    with scenarios {
  with_tool(() => {
    write_file(
      "survey.txt",
      """
        location: deck
        record: a.txt
        skip: 003 to 10000000000000000000000000
        record: b.txt
        skip: 01 to 01
        record: c.txt

        """,
    )
    write_file("a.txt", record_of("0 100 0"))
    write_file("b.txt", record_of("NaN 7 7"))
    write_file("c.txt", record_of("7 7"))
    expect run_command("--survey survey.txt") == CommandResult {
      exit_code: 1,
      stdout: """
        Location deck
        Skipped: a.txt, samples 3 to 10000000000000000000000000
        Skipped: b.txt, samples 1 to 1
        UNASSESSED: a.txt: a skip goes past the last sample, 3
        UNASSESSED: b.txt: samples 2 to 3 stay within 0.05 MPa, so the gauge may be dead
        UNASSESSED: c.txt: the stress never changes, so the gauge may be dead

        UNASSESSED, and not known to be healthy
          deck: a.txt: a skip goes past the last sample, 3
          deck: b.txt: samples 2 to 3 stay within 0.05 MPa, so the gauge may be dead
          deck: c.txt: the stress never changes, so the gauge may be dead

        No location could be ranked.

        """,
    }
  })
}
