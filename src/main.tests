// The command line. The other tests of the whole program are in scenes/, by subject.
import server/scenarios { write_file }
import ./helpers { record_of }
import ./scenes/tool { expect_refused, with_tool }

test "a wrong command line exits with 2" with scenarios {
  (arguments, message) = each(
    ("", "RECORD"),
    ("swing --bin-width 0", "--bin-width"),
    ("swing --bin-width 0.25", "--bin-width"),
    ("swing --bin-width 1001", "--bin-width"),
  )

  with_tool(() => {
    write_file("swing", record_of("0 100"))
    expect_refused(arguments, message)
  })
}

test "N has to be a whole number from 1 to 1000" with scenarios {
  worst = each("0", "1001", "-1", "1.5", "2.0", "1e2", "two", "''", "", "9".repeat(30))
  with_tool(() => {
    write_file("swing", record_of("0 100"))
    write_file("survey", "location: deck\nrecord: swing\n")
    expect_refused("--worst {worst} {each("swing", "--survey survey")}", "--worst")
  })
}
