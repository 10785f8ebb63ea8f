fn outline(contents: [u8]) -> Text {
  parse(contents, _ => none)
    .map(plan => {
      entries = plan.entries.map(
        entry => entry.name + entry.skips.map(skip => " {skip.first}-{skip.last}").join("")
      )
      "{plan.name}({entries.join(", ")})"
    })
    .join(" ")
}

test "a record belongs to the location above it, and a skip to the latest record" {
  expect outline("""
    # Two visits
    location: north girder
      record: may.txt
      record:  june.txt\t

      skip: 9 to 9
      skip:005  to 13
    location:pier #2
    location: h: 1
    record: h: 1
    """)
    == "north girder(may.txt, june.txt 9-9 5-13) pier #2() h: 1(h: 1)"
}

test "a survey from Windows reads the same" {
  expect outline("\u{feff}location: a\r\nrecord: b\r\nskip: 1 to 2\r\n") == "a(b 1-2)"
}

test "a skip's numbers may be of any size" {
  huge = "9".repeat(each(19, 6000))
  expect outline("location: a\nrecord: b\nskip: 1 to {huge}") == "a(b 1-{huge})"
}

test "the first line that's wrong is named" {
  (lines, line_number, problem) = each(
    ("curve: plate", 3, Problem.unknown_line),
    ("Location: a", 3, Problem.unknown_line),
    ("location : a", 3, Problem.unknown_line),
    ("location:  ", 3, Problem.empty_name),
    ("location: a\nrecord:", 4, Problem.empty_name),
    ("record: r", 3, Problem.stray_record),
    ("skip: 1 to 2", 3, Problem.stray_skip),
    ("location: a\nrecord: r\nlocation: b\nskip: 1 to 2", 6, Problem.stray_skip),
    ("location: a\n#location:\nrecord: r", 5, Problem.cut_off_record),
    ("location: a\nrecord: r\n# record: s\nskip: 1 to 2", 6, Problem.cut_off_skip),
    ("location: a\nrecord: r\n# location: b\nskip: 1 to 2", 6, Problem.cut_off_skip),
    ("location: a\nlocation: b\nlocation:a ", 5, Problem.repeated_location),
    ("location: a\nrecord: r\nrecord: r", 5, Problem.repeated_record),
    ("location: a\nrecord: r\nlocation: b\nrecord: r", 6, Problem.repeated_record),
  )

  _ = outline("# A comment\n\n{lines}\nwrong too") catch e {
    expect e is BadSurvey(bad) and bad == BadSurvey { line_number, problem }
    return
  }

  panic("it was accepted")
}

test "a skip that isn't from one whole number up to another is refused" {
  value = each(
    "",
    "1",
    "1 to",
    "0 to 1",
    "2 to 1",
    "-1 to 2",
    "+1 to 2",
    "1 to 2.0",
    "1 to 1e3",
    "1 - 2",
    "1to2",
    "1 to 2 # wet",
  )
  expect outline("location: a\nrecord: r\nskip: {value}") fails BadSurvey {
    line_number: 3,
    problem: :not_a_skip,
  }
}

test "a survey needs a location" {
  expect outline(each("", "\n# Nothing yet.\n")) fails NoLocation {}
}

test "names are only the same byte for byte" {
  (a, b) = each(
    (concat(["r"]), concat(["./r"])),
    (concat(["r"]), concat(["R"])),
    (concat([[u8(0xd6)]]), concat([[u8(0xdc)]])),
    (concat(["\u{e9}"]), concat(["e\u{301}"])),
  )

  contents = concat(["location: ", a, "\nrecord: ", a, "\nlocation: ", b, "\nrecord: ", b])
  expect parse(contents, _ => none).size == 2
}

test "a path is relative to the survey's folder, unless it's absolute" {
  expect path_text("survey.txt", "a.txt") == "a.txt"
  expect path_text("bridge/2026/survey.txt", "../a.txt") == "bridge/2026/../a.txt"
  expect path_text("/survey.txt", "a.txt") == "/a.txt"
  expect path_text("bridge/survey.txt", "/logs/a.txt") == "/logs/a.txt"
}

type Kind = location | record | skip

// Such a line belongs to the nearest one above it that's a level further out.
fn Kind.depth(self) -> Int { Int(self) }

table Mark | text: Str {
  absent   | ""
  indent   | " \t"
  hash     | "#"
  spaced   | "  # "
  repeated | "## #\t"
}

// Writes a sound survey, and then comments out any of its lines.
test "commenting out lines never gives the rest to another owner" (drawn: List<(Kind, Mark)>) {
  var contents = "location: first\n", remaining = "location: first\n"
  var are_owners_live: List<Bool> = [true], first_orphan: Int? = none
  for at, (kind, mark) in drawn {
    if kind.depth() > are_owners_live.size { continue }
    line = "{kind.name}: {at + 1} to 9999\n"
    contents.add(mark.text + line)

    is_live = not mark.text.has('#')
    are_owners_live.truncate(kind.depth())
    if is_live {
      remaining.add(line)
      if are_owners_live.has(false) and first_orphan is none { first_orphan = contents.count("\n") }
    }

    are_owners_live.push(is_live)
  }

  found = outline(contents) catch e {
    expect e is BadSurvey(bad) and bad.line_number == first_orphan
    return
  }

  expect first_orphan is none and found == outline(remaining)
}

test "any other comment may come between a line and its owner" {
  note = each("#", "# this record: wet", "# Record: b", "# location : b", "# skip: 3 to 4")
  expect outline("location: a\n{note}\nrecord: r\n{note}\nskip: 1 to 2") == "a(r 1-2)"
}
