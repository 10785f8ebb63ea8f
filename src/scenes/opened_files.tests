// package.stet lets the program read any file, so these test that it only opens those it's given.
import system { At }
import server/scenarios { run_command, write_file }
import ../helpers { record_of }
import ./tool { with_tool }

fn path_of(at: At) -> Text {
  :path(path) = at else panic("a file was opened by way of a folder")
  path.display()
}

// Runs the command, and returns every path that it tried to open, in alphabetical order.
fn opened_by(arguments: Str, exit_code: Int) -> List<Text> {
  (earlier_reads, earlier_opens) = (Fs.read.calls.size, Disk.open.calls.size)
  expect run_command(arguments).exit_code == exit_code

  whole = Fs.read.calls[earlier_reads..].map(call => path_of(call.args.at))
  in_parts = Disk.open.calls[earlier_opens..].map(call => path_of(call.args.at))
  (whole + in_parts).sorted()
}

// Each folder has the same names, so that a file which is looked for in the wrong one is found.
fn write_records() {
  for folder in [".", "bridge", "/logs"] {
    write_file("{folder}/sound", record_of("0 100"))
    write_file("{folder}/gap", record_of("0 100 NaN 0 80"))
    write_file("{folder}/odd", "# record: unnamed\n" + record_of("0 100", curve: "unnamed"))
    write_file("{folder}/unnamed", record_of("0 100"))
  }
}

test "without a survey, just the files on the command line are opened" with scenarios {
  with_tool(() => {
    write_records()
    write_file("survey", "location: deck\nrecord: unnamed\n")
    arguments = "{each("", "--worst 1")} sound gap odd missing survey bridge /logs/sound sound"
    expect opened_by(arguments, exit_code: 1)
      == ["/logs/sound", "bridge", "gap", "missing", "odd", "sound", "survey"]
  })
}

test "with a survey, just that file and its records are opened" with scenarios {
  with_tool(() => {
    write_records()
    write_file(
      "bridge/survey",
      """
        location: deck
          record: sound
          record: gap
            skip: 3 to 3
          record: ../sound
          record: /logs/sound
          # record: unnamed
        location: pier
          record: missing
          record: odd
          record: ../gap
        location: unnamed

        """,
    )
    expect opened_by("{each("", "--worst 1")} --survey bridge/survey", exit_code: 1) == [
      "/logs/sound",
      "bridge/../gap",
      "bridge/../sound",
      "bridge/gap",
      "bridge/missing",
      "bridge/odd",
      "bridge/sound",
      "bridge/survey",
    ]
  })
}

test "no record is opened if the survey is refused" with scenarios {
  with_tool(() => {
    write_records()
    write_file("survey", "location: deck\nrecord: sound\nunnamed\n")
    expect opened_by("--survey survey", exit_code: 2) == ["survey"]
  })
}
