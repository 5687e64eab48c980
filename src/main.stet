// The command line: this module reads the files, and prints what the others work out.
import cli
import io
import scan
import system
import ./wkt

// Compares coordinate systems that are written in well-known text (WKT 1).
type Command =
  | print(file: cli.File, PrintOptions)  // reprint a definition, keeping every number's digits

data PrintOptions {
  one_line: Bool,  // print it on one line, as in a .prj file
}

Command is cli.Cli
PrintOptions is cli.Cli

// Something that stops the command from giving an answer.
type Trouble { message: Text }

const trouble_exit_code: u8 = 2
const byte_order_mark = "\u{feff}"

// Reads a file and passes its text to `parse`. Any failure names the file.
fn load<T: Owned>(file: cli.File, parse: fn(Str) -> T fails scan.ParseError) -> T {
  text = io.read_text(file.path()) catch e { fail Trouble { message: e.unquoted().text() } }
  parse(text.trim_prefix(byte_order_mark)) catch e {
    fail Trouble { message: "{file.text()}:{e.line}:{e.column}: {e.message}" }
  }
}

fn write(text: Str) {
  io.with_stdout(add => add(text)) catch e {
    fail Trouble { message: "the output is incomplete: {e.text()}" }
  }
}

fn reprint(file: cli.File, options: PrintOptions) -> u8 {
  nodes = load(file, text => wkt.parse(text))
  write(wkt.print(nodes, if options.one_line { :one_line } else { :indented }))
  0
}

fn run(command: Command) -> u8 {
  match command {
    :print(file, options) => reprint(file, options)
  }
}

fn main() -> u8 {
  command = cli.read<Command>("crsdiff") catch e { return cli.report(e) }
  run(command) catch trouble {
    io.report(trouble_exit_code, "crsdiff: {system.unquoted_line(trouble.message)}")
  }
}
