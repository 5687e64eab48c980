// Reads a surveyor's list of control points.
import unicode

// Two coordinates, in some grid's axis order and unit.
pub type Pair = (F64, F64)

pub data Point { name: Text, given: Pair, line: Int }

// A fault in a list. It has no line if it's about the whole list.
pub data Problem { line: Int?, message: Text }

// A line that's neither blank nor a comment.
pub type Entry = point(Point) | bad(Problem)

pub type Entries = List<Entry> where it.size > 0

// This fails at the first bad line, unless it's told to keep those.
pub fn parse(list: Str, keeps_bad_lines: Bool = false) -> Entries {
  // If a lone CR didn't end a line, the points after it would be ignored as further fields.
  text = list.replace("\r\n", "\n").replace("\r", "\n")
  var entries = List<Entry>()
  for at, line in text.lines() {
    contents = unicode.trim(line)
    if contents == "" or contents.starts_with("#") { continue }
    entries.push(:point(parse_point(contents, at + 1))) catch problem {
      if not keeps_bad_lines { fail problem }
      entries.push(:bad(problem))
    }
  }

  Entries.of(entries) else fail Problem { line: none, message: "the list has no points" }
}

fn parse_point(text: Str, line: Int) -> Point {
  fields = text.split(',').list()
  [name, first, second, ..] = fields else fail Problem {
    line,
    message: "expected a name and two coordinates, with commas between them",
  }

  if seems_to_have_second_point(fields) {
    fail Problem { line, message: "this looks like two points on one line" }
  }

  if unicode.trim(name) == "" { fail Problem { line, message: "this point has no name" } }
  Point {
    name: unicode.trim(name),
    given: (coordinate(first, line), coordinate(second, line)),
    line,
  }
}

// If a list with no final line end is joined to another, a name runs into the fourth field or a
// later one, and the two coordinates after it would be ignored as further fields.
fn seems_to_have_second_point(fields: [Str]) -> Bool {
  for at in 5..fields.size {
    if is_large_number(fields[at - 1]) and is_large_number(fields[at]) { return true }
  }

  false
}

fn is_large_number(field: Str) -> Bool {
  number_in(field) is some(number) and number.abs() >= 100.0
}

fn coordinate(field: Str, line: Int) -> F64 {
  number_in(field)
    else fail Problem { line, message: "\"{unicode.trim(field)}\" isn't a coordinate" }
}

fn number_in(field: Str) -> F64? { unicode.trim(field).to_float() }
