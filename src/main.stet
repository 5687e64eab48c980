// The command line: this module reads the files, and prints what the others work out.
import cli
import io
import scan
import system
import ./aliases { Aliases }
import ./compare { Verdict }
import ./points { Problem }
import ./reader
import ./report
import ./shift { Answer, NothingLeft, Tolerance }
import ./wkt

// Compares coordinate systems that are written in well-known text (WKT 1).
// compare exits with 0 for equivalent, 1 for different, 3 for undecidable and 2 for trouble.
// shift exits with 0 for within, 1 for beyond, 3 for undecidable and 2 for trouble.
type Command =
  | compare(first: cli.File, second: cli.File, CompareOptions)  // say whether two are equivalent
  | print(file: cli.File, PrintOptions)                         // reprint one, keeping its digits
  // say how far points would move
  | shift(first: cli.File, second: cli.File, points: cli.File, ShiftOptions)

data CompareOptions {
  aliases: cli.File?,  // more names, in lines such as "datum: Mine 2010 = MONREF 97"
  all: Bool,           // show the harmless differences in full
}

data PrintOptions {
  one_line: Bool,  // print it on one line, as in a .prj file
}

data ShiftOptions {
  tolerance: Tolerance = 0.01,  // how far a point may move
  aliases: cli.File?,           // more names, as for compare
  skip_bad: Bool,               // carry on past bad lines, though any rules out within
}

Command is cli.Cli
CompareOptions is cli.Cli
PrintOptions is cli.Cli
ShiftOptions is cli.Cli { tolerance as "--tolerance METERS" }

// Something that stops the command from giving an answer.
type Trouble { message: Text }

table exit_code(verdict: Verdict) -> u8 {
  :equivalent  => 0
  :different   => 1
  :undecidable => 3
}

table shift_exit_code(answer: Answer) -> u8 {
  :within      => 0
  :beyond      => 1
  :undecidable => 3
}

const trouble_exit_code: u8 = 2
const byte_order_mark = "\u{feff}"

fn read_text(file: cli.File) -> Text {
  text = io.read_text(file.path()) catch e { fail Trouble { message: e.unquoted().text() } }
  text.trim_prefix(byte_order_mark)
}

// Reads a file and passes its text to `parse`. Any failure names the file.
fn load<T: Owned>(file: cli.File, parse: fn(Str) -> T fails scan.ParseError) -> T {
  text = read_text(file)
  parse(text) catch e {
    fail Trouble { message: "{file.text()}:{e.line}:{e.column}: {e.message}" }
  }
}

fn write(text: Str) {
  io.with_stdout(add => add(text)) catch e {
    fail Trouble { message: "the output is incomplete: {e.text()}" }
  }
}

fn load_aliases(list: cli.File?) -> Aliases {
  match list {
    some(file) => load(file, text => Aliases.built_in_and(text))
    none => Aliases.built_in()
  }
}

fn compare_files(first: cli.File, second: cli.File, options: CompareOptions) -> u8 {
  known = load_aliases(options.aliases)
  left = load(first, text => reader.read_systems(text, known))
  right = load(second, text => reader.read_systems(text, known))
  comparison = compare.compare(left, right)
  layout = report.Options {
    left_file: first.text(),
    right_file: second.text(),
    shows_harmless_parts: options.all,
  }

  write(report.render(comparison, layout))
  exit_code(comparison.verdict)
}

fn with_place(problem: Problem, list: cli.File) -> Text {
  place = if problem.line is some(line) { ":{line}" } else { "" }
  "{list.text()}{place}: {problem.message}"
}

fn name_skipped(skipped: [Problem], list: cli.File) {
  for problem in skipped {
    io.print_error("skipped: {system.unquoted_line(with_place(problem, list))}")
  }
}

fn shift_points(first: cli.File, second: cli.File, list: cli.File, options: ShiftOptions) -> u8 {
  known = load_aliases(options.aliases)
  left = load(first, text => reader.read_systems(text, known))
  right = load(second, text => reader.read_systems(text, known))
  text = read_text(list)
  outcome = {
    parsed = points.parse(text, skips_bad: options.skip_bad)
    shift.measure(left, right, parsed, options.tolerance, known)
  } catch e {
    match e {
      Problem(problem) => fail Trouble { message: with_place(problem, list) }
      NothingLeft(nothing) => {
        name_skipped(nothing.skipped, list)
        fail Trouble { message: "{list.text()}: no point is left" }
      }
    }
  }

  // This comes first, since the program ends if its output is cut short.
  name_skipped(outcome.skipped, list)
  write(report.render_shift(outcome))
  layout = report.Options { left_file: first.text(), right_file: second.text() }
  explanation = report.explain_shift(outcome, layout)
  if explanation != "" { io.print_error(explanation.trim()) }
  shift_exit_code(outcome.answer)
}

fn reprint(file: cli.File, options: PrintOptions) -> u8 {
  nodes = load(file, text => wkt.parse(text))
  write(wkt.print(nodes, if options.one_line { :one_line } else { :indented }))
  0
}

fn run(command: Command) -> u8 {
  match command {
    :compare(first, second, options) => compare_files(first, second, options)
    :print(file, options) => reprint(file, options)
    :shift(first, second, list, options) => shift_points(first, second, list, options)
  }
}

fn main() -> u8 {
  command = cli.read<Command>("crsdiff", reject_repeats: true) catch e { return cli.report(e) }
  run(command) catch trouble {
    io.report(trouble_exit_code, "crsdiff: {system.unquoted_line(trouble.message)}")
  }
}
