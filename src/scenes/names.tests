// Which names make a location, and how they're printed.
import system
import server/scenarios { CommandResult, run_command, write_file }
import ../helpers { record_of }
import ./tool { astm_example, summary, with_tool }

test "a file that's named again is ranked once" with scenarios {
  with_tool(() => {
    write_file("a.txt", record_of("0 100"))
    write_file("b.txt", record_of("100 0"))
    write_file("c.txt", record_of("0 80"))
    expect run_command("b.txt a.txt b.txt c.txt a.txt") == CommandResult {
      stdout: """
        Gauge b.txt
        From MPa  Below  Old full  New full  Old half  New half
             100    105         0         0         1         1
        The counters agree in every bin.
        Damage: 5.000e-07 in 0.0005556 h

        Gauge a.txt
        From MPa  Below  Old full  New full  Old half  New half
             100    105         0         0         1         1
        The counters agree in every bin.
        Damage: 5.000e-07 in 0.0005556 h

        Gauge c.txt
        From MPa  Below  Old full  New full  Old half  New half
              80     85         0         0         1         1
        The counters agree in every bin.
        Damage: 2.560e-07 in 0.0005556 h

        Locations by damage per hour, worst first
        Rank  Location  Curve       Hours     Damage   Per hour
           1  b.txt     bolted  0.0005556  5.000e-07  9.000e-04
           1  a.txt     bolted  0.0005556  5.000e-07  9.000e-04
           3  c.txt     bolted  0.0005556  2.560e-07  4.608e-04

        """,
    }
  })
}

// Some of these are spellings of one file, some only differ in a byte that isn't UTF-8 or in how an
// accent is written, and two are missing.
const spellings: List<List<u8>> = [
  concat(["swing"]),
  concat(["./swing"]),
  concat(["Swing"]),
  concat(["astm"]),
  concat(["missing"]),
  concat(["pier-", [u8(0xd6)]]),
  concat(["pier-", [u8(0xdc)]]),
  concat(["\u{e9}"]),
  concat(["e\u{301}"]),
]

type Spelling = Int where 0 <= it < spellings.size
type Mentions = List<Spelling> where 1 <= it.size <= 12

test "every name is one location, however often and wherever it's given" (mentions: Mentions)
    with scenarios {
  names = spellings.map(bytes => system.decode_file_name(bytes))
  var firsts = List<Spelling>()
  for mention in mentions { firsts.push_unique(mention) }

  with_tool(() => {
    write_file("astm", record_of(astm_example))
    write_file("swing", record_of("0 100"))
    for name in names[5..] { write_file(name, record_of("0 100")) }
    result = run_command(mentions.map(at => copy names[at]).join(" "))
    expect result.stdout.lines().count(line => line.starts_with("Gauge ")) == firsts.size
    expect result == run_command(firsts.map(at => copy names[at]).join(" "))
  })
}

test "names can't put control characters in the report" with scenarios {
  with_tool(() => {
    write_file("a\x1bb", record_of("0 1", curve: "c\x1bd"))
    output = run_command("'a\x1bb'").stdout
    expect output.contains("no curve named") and not output.contains("\x1b")
  })
}

// These are in Latin-1, as an older logger or a zip file may leave them.
test "names that aren't UTF-8 can be told apart in the ranking" with scenarios {
  with_tool(() => {
    milder = system.decode_file_name(concat(["pier-", [u8(0xd6)]]))
    worse = system.decode_file_name(concat(["pier-", [u8(0xdc)]]))
    write_file(milder, record_of("0 100"))
    write_file(worse, record_of("0 200"))
    expect summary("{milder} {worse}") == """
      Locations by damage per hour, worst first
      Rank  Location       Curve       Hours     Damage   Per hour
         1  "pier-\\x\{dc}"  bolted  0.0005556  4.000e-06  7.200e-03
         2  "pier-\\x\{d6}"  bolted  0.0005556  5.000e-07  9.000e-04

      """
  })
}

test "a name is quoted if it has a character that can't be seen, or would read as two"
    with scenarios {
  with_tool(() => {
    var contents = ""
    for at, name in ["deck\u{a0}", "deck", "pier 2, north", "de\u{200b}ck", "Öst 1,5"] {
      contents.add("location: {name}\nrecord: {at}.txt\n")
      write_file("{at}.txt", record_of("0 {200 - 20 * at}"))
    }

    write_file("survey.txt", contents)
    expect run_command("--worst 1 --survey survey.txt") == CommandResult {
      stdout: """
        Locations by damage per hour, worst first
        Rank  Location        Curve       Hours     Damage   Per hour
           1  "deck\\xc2\\xa0"  bolted  0.0005556  4.000e-06  7.200e-03

        Lower priority: deck, "pier 2, north", "de\\xe2\\x80\\x8bck", Öst 1,5

        """,
    }
  })
}

test "a survey's names are quoted wherever they wouldn't show as they are" with scenarios {
  with_tool(() => {
    write_file("survey", concat(["location: pier-", [u8(0xd6)], "\nrecord: a\x00b\nskip: 1 to 2"]))
    expect run_command("--survey survey").stdout.lines().first_items(6) == [
      `Location "pier-\x{d6}"`,
      `Skipped: "a\x00b", samples 1 to 2`,
      `UNASSESSED: "a\x00b": can't read "a\x00b": the path or the operation is invalid`,
      "",
      "UNASSESSED, and not known to be healthy",
      `  "pier-\x{d6}": "a\x00b": can't read "a\x00b": the path or the operation is invalid`,
    ]
  })
}

test "a missing record's path shows the character that can't be seen" with scenarios {
  with_tool(() => {
    write_file("swing", record_of("0 100"))
    write_file("survey", "location: deck\nrecord: swing\u{200b}\nskip: 1 to 2")
    expect run_command("--survey survey").stdout.lines().first_items(3) == [
      "Location deck",
      `Skipped: "swing\xe2\x80\x8b", samples 1 to 2`,
      `UNASSESSED: "swing\xe2\x80\x8b": can't read "swing\xe2\x80\x8b": no such file or folder`,
    ]
  })
}

test "a quotation mark in a name is never escaped" with scenarios {
  with_tool(() => {
    var contents = ""
    for at, name in [`36" girder, north`, `36" girder`, `"A" pier`] {
      contents.add("location: {name}\nrecord: {at}.txt\n")
      write_file("{at}.txt", record_of("0 {200 - 20 * at}"))
    }

    write_file("survey.txt", contents)
    expect run_command("--worst 1 --survey survey.txt") == CommandResult {
      stdout: """
        Locations by damage per hour, worst first
        Rank  Location             Curve       Hours     Damage   Per hour
           1  "36" girder, north"  bolted  0.0005556  4.000e-06  7.200e-03

        Lower priority: 36" girder, ""A" pier"

        """,
    }
  })
}
