// What the scenes share. A scene runs the real main and the real C module on a simulated machine.
import server/scenarios { run_command }
import ../main

// The machine starts with no files.
pub fn with_tool(scene: fn()) { scenarios.run(main.main, autostart: false, scene) }

// The samples of the example in ASTM E1049, times 20.
pub const astm_example = "-40 20 -60 100 -20 60 -80 80 -40"

// The full report on some records, without each gauge's own section.
pub fn summary(arguments: Str) -> Text {
  run_command(arguments).stdout
    .split_text("\n\n")
    .filter(part => not part.starts_with("Gauge"))
    .join("\n\n")
}

// The command gets exit code 2, no report, and a message that has this text in it.
pub fn expect_refused(arguments: Str, message: Str) {
  result = run_command(arguments)
  expect result.exit_code == 2
  expect result.stdout == ""
  expect result.stderr.contains(message)
}
