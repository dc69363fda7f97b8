// Runs the real main on a simulated machine. The tests that use this are in commands/, by subject.
import server/scenarios { CommandResult, run_command }

// Runs a test's commands on a machine that has a table in lots.csv, and no map yet.
pub fn with_table(table: Str, scene: fn()) {
  scenarios.run(main, autostart: false, files: [("lots.csv", table)], scene)
}

// The same, once the table's village is in `map`.
pub fn with_map(table: Str, scene: fn()) {
  with_table(table, () => {
    expect build_map().exit_code == 0
    scene()
  })
}

pub fn build_map(options: Str = "") -> CommandResult {
  run_command("build lots.csv -o map {options}")
}

pub fn printed(text: Str) -> CommandResult { CommandResult { stdout: "{text}\n" } }

pub fn refused(message: Str) -> CommandResult {
  CommandResult { exit_code: 1, stderr: "lotmap: {message}\n" }
}

pub fn refusal_of(table: Str, snap_distance: Distance) -> Text? {
  surveyed = survey.parse(table)
  _ = map_out(surveyed, snap_distance) catch e { return e.message }
  none
}
