// Helpers for the tests that run the real main, on a simulated machine.
import server/scenarios { CommandResult, run_command, write_file }
import ./main

pub fn with_tool(scene: fn()) { scenarios.run(main.main, autostart: false, scene) }

pub fn trouble(message: Str) -> CommandResult {
  CommandResult { exit_code: 2, stderr: "crsdiff: {message}\n" }
}

// Compares a.prj with b.prj. The list, if there is one, is in aliases.txt.
pub fn compare_texts(left: Str, right: Str, alias_list: Str = "") -> CommandResult {
  write_file("a.prj", left)
  write_file("b.prj", right)
  if alias_list == "" { return run_command("compare a.prj b.prj") }

  write_file("aliases.txt", alias_list)
  run_command("compare a.prj b.prj --aliases aliases.txt")
}

// Measures the shift from a.prj to b.prj, for the list in points.csv.
pub fn shift_texts(left: Str, right: Str, list: Str, options: Str = "") -> CommandResult {
  write_file("a.prj", left)
  write_file("b.prj", right)
  write_file("points.csv", list)
  run_command("shift a.prj b.prj points.csv {options}".trim())
}

// This is what's printed for a list of one point.
pub fn one_row(answer: Str, name: Str, coordinates: Str, distance: Str) -> Text {
  "{answer}\n\n{name},{coordinates},{distance}\n\nworst: {name}, {distance} m\n"
}
