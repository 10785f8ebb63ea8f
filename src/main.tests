// The command line. The other tests of the whole program are in scenes/, by subject.
import server/scenarios { CommandResult, run_command, write_file }
import ./helpers { record_of }
import ./scenes/tool { expect_refused, with_tool }

test "a wrong command line exits with 2" with scenarios {
  (arguments, message) = each(
    ("", "RECORD"),
    ("swing --bin-width 0", "--bin-width"),
    ("swing --bin-width 0.25", "--bin-width"),
    ("swing --bin-width 1001", "--bin-width"),
  )

  with_tool(() => {
    write_file("swing", record_of("0 100"))
    expect_refused(arguments, message)
  })
}

test "N has to be a whole number from 1 to 1000" with scenarios {
  worst = each("0", "1001", "-1", "1.5", "2.0", "1e2", "two", "''", "", "9".repeat(30))
  with_tool(() => {
    write_file("swing", record_of("0 100"))
    write_file("survey", "location: deck\nrecord: swing\n")
    expect_refused("--worst {worst} {each("swing", "--survey survey")}", "--worst")
  })
}

test "without a survey, an option's last value is the one that's read" with scenarios {
  with_tool(() => {
    write_file("deck.txt", record_of("0 100 97.5 100 97.501 100 0"))
    expect run_command("--bin-width 50 --bin-width 2.5 deck.txt") == CommandResult {
      stdout: """
        Gauge deck.txt
        From MPa  Below  Old full  New full  Old half  New half
               0    2.5         1         1         0         0
             2.5      5         1         1         0         0
             100  102.5         0         0         2         2
        The counters agree in every bin.
        Damage: 5.000e-07 in 0.001944 h

        Locations by damage per hour, worst first
        Rank  Location  Curve      Hours     Damage   Per hour
           1  deck.txt  bolted  0.001944  5.000e-07  2.571e-04

        """,
    }
  })
}

test "with a survey, no option may be given twice" with scenarios {
  with_tool(() => {
    write_file("survey.txt", "location: deck\nrecord: d.txt\n")
    write_file("d.txt", record_of("0 100"))
    expect_refused("--bin-width 50 --bin-width 2.5 --survey survey.txt", "--bin-width")
  })
}
