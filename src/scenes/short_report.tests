// The report that --worst asks for.
import server/scenarios { CommandResult, run_command, write_file }
import ../helpers { record_of }
import ./tool { summary, with_tool }

test "--worst gives the top of the ranking, in columns that only fit its own rows" with scenarios {
  with_tool(() => {
    write_file("deck.txt", record_of("0 10", curve: "plate"))
    write_file("girder.txt", record_of("0 100 0 100 0 100"))
    write_file("east-abutment.txt", record_of("0 40", curve: "coverplate"))
    write_file("hanger.txt", record_of("0 200"))
    expect run_command("--worst 2 deck.txt girder.txt east-abutment.txt hanger.txt")
      == CommandResult {
        stdout: """
          Locations by damage per hour, worst first
          Rank  Location    Curve       Hours     Damage   Per hour
             1  hanger.txt  bolted  0.0005556  4.000e-06  7.200e-03
             2  girder.txt  bolted   0.001667  1.500e-06  9.000e-04

          Lower priority: east-abutment.txt, deck.txt

          """,
      }
  })
}

test "a tie can give the short table more than N rows" with scenarios {
  with_tool(() => {
    write_file("d.txt", record_of("0 80"))
    write_file("c.txt", record_of("0 100 0 100"))
    write_file("b.txt", record_of("0 100"))
    write_file("a.txt", record_of("0 200"))
    expect run_command("--worst 2 d.txt c.txt b.txt a.txt") == CommandResult {
      stdout: """
        Locations by damage per hour, worst first
        Rank  Location  Curve       Hours     Damage   Per hour
           1  a.txt     bolted  0.0005556  4.000e-06  7.200e-03
           2  c.txt     bolted   0.001111  1.000e-06  9.000e-04
           2  b.txt     bolted  0.0005556  5.000e-07  9.000e-04

        Lower priority: d.txt

        """,
    }
  })
}

test "a tie below the short table stays in the order first given" with scenarios {
  with_tool(() => {
    write_file("a.txt", record_of("0 200"))
    write_file("b.txt", record_of("0 200"))
    write_file("d.txt", record_of("0 100"))
    write_file("c.txt", record_of("50 150"))
    expect run_command("--worst 2 a.txt d.txt b.txt c.txt d.txt") == CommandResult {
      stdout: """
        Locations by damage per hour, worst first
        Rank  Location  Curve       Hours     Damage   Per hour
           1  a.txt     bolted  0.0005556  4.000e-06  7.200e-03
           1  b.txt     bolted  0.0005556  4.000e-06  7.200e-03

        Lower priority: d.txt, c.txt

        """,
    }
  })
}

test "N may be more than there are locations, and then none is lower priority" with scenarios {
  with_tool(() => {
    write_file("deck.txt", record_of("0 10", curve: "plate"))
    write_file("hanger.txt", record_of("0 200"))
    expect run_command("--bin-width 50 --worst 1000 deck.txt hanger.txt") == CommandResult {
      stdout: """
        Locations by damage per hour, worst first
        Rank  Location    Curve       Hours     Damage   Per hour
           1  hanger.txt  bolted  0.0005556  4.000e-06  7.200e-03
           2  deck.txt    plate   0.0005556  0.000e+00  0.000e+00

        """,
    }
  })
}

test "a survey's short report leaves out its skips, and quotes names as usual" with scenarios {
  with_tool(() => {
    write_file(
      "bridge/survey.txt",
      """
        location: pier\tB
        record: p.txt
        location: north girder
        record: may.txt
        record: june.txt
        skip: 3 to 3
        location: hanger
        record: h.txt

        """,
    )
    write_file("bridge/p.txt", record_of("0 80"))
    write_file("bridge/may.txt", record_of("0 200"))
    write_file("bridge/june.txt", record_of("0 100 NaN 0 100"))
    write_file("bridge/h.txt", record_of("0 100"))
    expect run_command("--worst 1 --survey bridge/survey.txt") == CommandResult {
      stdout: """
        Locations by damage per hour, worst first
        Rank  Location      Curve      Hours     Damage   Per hour
           1  north girder  bolted  0.001667  5.000e-06  3.000e-03

        Lower priority: hanger, "pier\\x09B"

        """,
    }
  })
}

// Few swings, so that locations tie. A swing of 0 is a dead gauge.
type Swing = Int where 0 <= it <= 3
type Swings = List<Swing> where 1 <= it.size <= 8
type FewRanks = Int where 1 <= it <= 9

// What's above a report's table, the words of each of the table's rows, and what's below it.
fn split_at_table(output: Str) -> (Text, List<List<Text>>, Text?) {
  (above, from_headings) = output.cut_text("Locations by damage per hour, worst first\n")
  (table_text, below) = (from_headings else return (above, [], none)).cut_text("\n\n")
  (above, table_text.lines()[1..].map(line => line.words().map(word => copy word)), below)
}

test "the short report is the full one's end, cut between two ranks" (
  swings: Swings,
  last_rank: FewRanks,
) with scenarios {
  with_tool(() => {
    names = List.filled_by(swings.size, at => "at{at}")
    for at, swing in swings {
      write_file(names[at], record_of("0 {swing * 100} ".repeat(at + 1).trim()))
    }

    full = run_command(names.join(" "))
    short = run_command("--worst {last_rank} {names.join(" ")}")
    expect short.exit_code == full.exit_code and short.stderr == ""

    (unassessed, rows, _) = split_at_table(summary(names.join(" ")))
    (above, top, below) = split_at_table(short.stdout)
    expect above == unassessed

    // The table takes N rows, and then any that tie with the last of those.
    var size = min(last_rank, rows.size)
    while size < rows.size and rows[size][0] == rows[size - 1][0] { size += 1 }
    expect top == rows[..size]

    rest = rows[size..].map(row => copy row[1]).join(", ")
    expect below == if size == rows.size { none } else { "Lower priority: {rest}\n" }
  })
}
