// rainflow [--bin-width MPA] [--worst N] RECORD...
// rainflow [--bin-width MPA] [--worst N] --survey FILE
import cli
import io
import settings
import ./legacy { Legacy }
import ./location { Location }
import ./report
import ./survey { Plan }
import ./units { BinWidth, kpa_per_mpa }

type Tenths = Decimal(1)
type BinMpa = Tenths where 0.1 <= it <= 1000, "must be from 0.1 to 1000"
type LastRank = Int where 1 <= it <= 1000, "must be from 1 to 1000"

// Counts the stress cycles in each gauge's record, with the old counter and the new one, and ranks
// the gauges' locations by damage per hour.
data Options {
  records: List<cli.File>,  // a file for each gauge location
  survey: cli.File?,        // a list of each location's records, in place of RECORD
  bin_width: BinMpa = 5,    // the width of the histograms' bins
  worst: LastRank?,         // print a short report, of the locations ranked 1 to N
}
  where records.size > 0 or survey is not none,
    "too few arguments for RECORD...: expected at least 1",
    records.size == 0 or survey is none, "give records or --survey, but not both"

Options is cli.Cli {
  records as "RECORD",
  survey as "--survey FILE",
  bin_width as "--bin-width MPA",
  worst as "--worst N"
}

// **The old module is only called where its crash is caught.**
claim never uses Legacy except [legacy.rainflow, legacy.damage_per_cycle]

// **Files are only opened in the two ways that scenes/opened_files.tests watches.**
claim never uses files except [
  settings.read_file,
  io.reader,
  io.Reader.each_line,
  io.Reader.read_line,
  io.Reader.fill,
]

fn main() -> u8 {
  // **Every name reaches the report as one location,** and that's all that's printed. **The exit
  // code is 0 just when all were assessed,** whichever report is asked for.
  claim cli.read<Options> failed
    or (load_survey failed and result == 2 and io.write_stdout never called)
    or (io.write_stdout failed and result == 3)
    or any cli.read<Options> returned options {
      any report_on(locations, width, worst) returned text {
        width == options.bin_width.units * 100
          and worst == options.worst
          and (if options.survey is none {
            are_of_files(locations, options.records, width)
          } else {
            any load_survey returned plans { are_of_plans(locations, plans, width) }
          })
          and io.printed() == text.bytes
          and result
            == if locations.any(examined => examined.verdict is :unassessed(_)) { 1 } else { 0 }
      }
    }

  options = read_options() catch e { return cli.report(e) }
  width = BinWidth(options.bin_width.units * kpa_per_mpa / 10)
  locations = if options.survey is some(file) {
    plans = load_survey() catch refusal { return io.report(2, "rainflow: {refusal.message(file)}") }
    locations_of_plans(plans, width)
  } else {
    locations_of_files(options.records, width)
  }

  io.write_stdout(report_on(locations, width, options.worst)) catch e {
    return io.report(3, "rainflow: the report is incomplete: {e}")
  }

  if locations.all(examined => examined.verdict is :assessed(_)) { 0 } else { 1 }
}

// Only an option's last value is read, so a second --survey would lose the first one's locations.
// If there's a survey, the command line is therefore read again, refusing any repeated option.
fn read_options() -> Options {
  options = cli.read<Options>("rainflow")
  if options.survey is none { options } else { cli.read<Options>("rainflow", reject_repeats: true) }
}

// A survey's names can only become paths inside `settings.load`. Its closure may not capture
// anything, so it has to fetch the survey's own name from the command line.
fn load_survey() -> List<Plan> {
  settings.load(() => {
    given = (cli.given<Options>().survey) catch _ { none }
    file = given else panic("main has accepted this command line, and seen --survey in it")
    survey.load(file.path())
  })
}

spec fn first_mention(files: [cli.File], name: Str) -> Int {
  files.find_where(file => file.text() == name) else files.size
}

// Whether there's exactly one location for each name, in the order that they're first given.
spec fn is_one_per_name(locations: [Location], files: [cli.File]) -> Bool {
  (every file in files { locations.count(found => found.name == file.text()) == 1 })
    and every i in 1..locations.size {
      first_mention(files, locations[i - 1].name) < first_mention(files, locations[i].name)
    }
}

// Whether each of them is also what was found in a file of that name.
spec fn are_of_files(locations: [Location], files: [cli.File], width: BinWidth) -> Bool {
  is_one_per_name(locations, files) and every found in locations {
    any file in files {
      found.name == file.text() and any location.of_file(_, path, used_width) returned examined {
        path == file.path() and used_width == width and identical(examined, found)
      }
    }
  }
}

// A name that's given again is ignored.
fn locations_of_files(files: [cli.File], width: BinWidth) -> List<Location> {
  claim are_of_files(result, files, width)

  var locations = List<Location>(), seen = Set<Text>()
  for at, file in files {
    invariant every name: Text { seen.has(name) == (first_mention(files, name) < at) }
    invariant every name: Text {
      locations.count(found => found.name == name) == Int(seen.has(name))
    }

    invariant every found in locations { first_mention(files, found.name) < at }
    invariant every i in 1..locations.size {
      first_mention(files, locations[i - 1].name) < first_mention(files, locations[i].name)
    }

    if seen.add(file.text()) {
      locations.push(location.of_file(file.text(), file.path(), width))
    }
  }

  locations
}

// Whether there's one location for each in the survey, in its order.
spec fn are_of_plans(locations: [Location], plans: [Plan], width: BinWidth) -> Bool {
  locations.size == plans.size and every i, plan in plans {
    any location.of_plan(given, used_width) returned found {
      identical(given, plan) and used_width == width and identical(found, locations[i])
    }
  }
}

fn locations_of_plans(plans: [Plan], width: BinWidth) -> List<Location> {
  claim are_of_plans(result, plans, width)

  plans.map(plan => location.of_plan(plan, width))
}

// Whether the text is the report that was asked for, of these locations.
spec fn is_report_of(text: Str, locations: [Location], width: BinWidth, worst: LastRank?) -> Bool {
  if worst is some(last_rank) {
    any report.short(given, used_width, used_rank) returned short {
      identical(given, locations)
        and used_width == width
        and used_rank == last_rank
        and short == text
    }
  } else {
    any report.whole(given, used_width) returned whole {
      identical(given, locations) and used_width == width and whole == text
    }
  }
}

fn report_on(locations: [Location], width: BinWidth, worst: LastRank?) -> Text {
  claim is_report_of(result, locations, width, worst)

  if worst is some(last_rank) {
    report.short(locations, width, last_rank)
  } else {
    report.whole(locations, width)
  }
}
