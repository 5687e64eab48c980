// Reads a surveyor's list of control points.
import unicode

// Two coordinates, in some grid's axis order and unit.
pub type Pair = (F64, F64)

pub data Point { name: Text, given: Pair, line: Int }

// A fault in a list. It has no line if it's about the whole list.
pub data Problem { line: Int?, message: Text }

// A line that's neither blank nor a comment.
pub type Entry = point(Point) | bad(Problem)

pub type Entries = List<Entry> where it.size > 0

// A list carries the choice that it was parsed with, so that it's measured with the same one.
pub data PointList {
  entries: Entries,
  skips_bad: Bool,  // Bad lines, and points that can't be measured, are skipped instead of failing.
}

// Without skipping, this fails at the first bad line. So that's reported ahead of an earlier point
// that's over the limits, which only measuring would find.
pub fn parse(list: Str, skips_bad: Bool = false) -> PointList {
  claim if succeeds { result.skips_bad == skips_bad }
  claim if succeeds and not skips_bad {
    every entry in result.entries { entry is :point(_) }
  }

  // If a lone CR didn't end a line, the points after it would be ignored as further fields.
  text = list.replace("\r\n", "\n").replace("\r", "\n")
  var entries = List<Entry>()
  for at, line in text.lines() {
    contents = unicode.trim(line)
    if contents == "" or contents.starts_with("#") { continue }
    entries.push(:point(parse_point(contents, at + 1))) catch problem {
      if not skips_bad { fail problem }
      entries.push(:bad(problem))
    }
  }

  found = Entries.of(entries) else fail Problem { line: none, message: "the list has no points" }
  PointList { entries: found, skips_bad }
}

fn parse_point(text: Str, line: Int) -> Point {
  fields = text.split(',').list()
  [name, first, second, ..] = fields else fail Problem {
    line,
    message: "expected a name and two coordinates, with commas between them",
  }

  if seems_to_have_second_point(fields) {
    fail Problem { line, message: "this looks like two points on one line" }
  }

  if unicode.trim(name) == "" { fail Problem { line, message: "this point has no name" } }
  Point {
    name: unicode.trim(name),
    given: (coordinate(first, line), coordinate(second, line)),
    line,
  }
}

// If a list with no final line end is joined to another, a name runs into the fourth field or a
// later one, and the two coordinates after it would be ignored as further fields.
fn seems_to_have_second_point(fields: [Str]) -> Bool {
  for at in 5..fields.size {
    if is_large_number(fields[at - 1]) and is_large_number(fields[at]) { return true }
  }

  false
}

fn is_large_number(field: Str) -> Bool {
  number_in(field) is some(number) and number.abs() >= 100.0
}

fn coordinate(field: Str, line: Int) -> F64 {
  number_in(field)
    else fail Problem { line, message: "\"{unicode.trim(field)}\" isn't a coordinate" }
}

fn number_in(field: Str) -> F64? { unicode.trim(field).to_float() }
