fn point(name: Str, first: F64, second: F64, line: Int) -> Entry {
  :point(Point { name, given: (first, second), line })
}

test "further fields, spaces, blank lines and comments are ignored" {
  list =
    "# name,east,north\nCP1, 650000,\t-4.5 , 1160.2, pillar\n \n  # old\n Шахт #2\u{a0},1e3,+.5"
  expect parse(list.replace("\n", each("\n", "\r\n", "\r"))).entries
    == [point("CP1", 650000.0, -4.5, 2), point("Шахт #2", 1000.0, 0.5, 5)]
}

test "a bad line is refused, or else kept in its place, with its number" {
  bad = each(
    "CP2",
    "CP2,1",
    "CP2,1,",
    "CP2,,1,2",
    ",1,2",
    ",,",
    "CP2;1;2",
    "name,east,north",
    "CP2,1 0,2",
    "CP2,1,2 # pillar",
    "CP2,nan,2",
    "CP2,1,inf",
    "CP2,1e999,2",
  )

  list = "# Pit\r\n\r\nCP1,1,2\r\n{bad}\r\nCP3,1,2"
  expect parse(list) fails Problem { line: some(4), .. }
  expect parse(list, skips_bad: true).entries
    is [:point(_), :bad(Problem { line: some(4), .. }), :point(_)]
}

test "two neighboring numbers of 100 or more, after the fourth field, look like another point" {
  further = each("h,100,100", "h,-100,+1e2", ", 100.0\u{a0},\t-4765000", "h,a,,1,100,100,b")
  expect parse("{each("CP1,1,2", "CP1,1,2CP2", ",1,2")},{further}") fails Problem {
    line: some(1),
    message: "this looks like two points on one line",
  }
}

test "smaller numbers don't, nor ones that are apart or earlier, nor what isn't a coordinate" {
  further = each(
    "100,100",
    "h,100",
    "h,99.999,100",
    "h,100,-99.999",
    "h,100,,100",
    "h,100,inf",
    "h,1e999,100",
    "h,100 m,100",
  )
  expect parse("CP1,100,100,{further}\n#CP2,1,2,h,100,100").entries
    == [point("CP1", 100.0, 100.0, 1)]
}

test "a list needs a point" {
  expect parse(each("", "\n \n", "# CP1,1,2\n"), each(false, true)) fails Problem { line: none, .. }
}

type Line = point(i32, i32) | point_with_height(i32, i32) | comment | blank

table LineEnd | text: Str {
  unix        | "\n"
  windows     | "\r\n"
  old_mac     | "\r"
}

test "no point is lost, however the lines end" (lines: List<(Line, LineEnd)>) {
  var list = "", expected = List<Entry>()
  for at, (line, end) in lines + [(:point(0, 0), :unix)] {
    list.add(match line {
      :point(first, second) => "P{at},{first},{second}"
      :point_with_height(first, second) => "P{at},{first},{second},1160"
      :comment => "#P{at},1,2"
      :blank => " "
    })

    list.add(end.text)
    if line is :point(first, second) | :point_with_height(first, second) {
      expected.push(point("P{at}", F64(first), F64(second), at + 1))
    }
  }

  expect parse(list).entries == expected
}

// Two points on a line can't be told from one if the second's coordinates are smaller than this.
data Coordinate { size: Hundreds, is_negative: Bool, is_padded: Bool }
type Hundreds = Int where 100 <= it <= 100_000_000

fn Coordinate.field(self) -> Text {
  digits = "{if @is_negative { -@size } else { @size }}"
  if @is_padded { " {digits}.0\t" } else { digits }
}

table Further | text: Str {
  nothing     | ""
  comma       | ","
  height      | ",1160.2"
  code        | ",1160.2,101"
  errors      | ",1160.2,0.005,0.005"
  remarks     | ",1160.2,peg,2018,"
}

data Mark { first: Coordinate, second: Coordinate, further: Further, has_line_end: Bool }

test "no point is lost without a word, even if line ends are missing" (marks: List<Mark>) {
  var list = "P,0,0\n", lines: List<List<Text>> = [["P"], []]
  for at, mark in marks {
    list.add("P{at},{mark.first.field()},{mark.second.field()}{mark.further.text}")
    lines[lines.size - 1].push("P{at}")
    if mark.has_line_end {
      list.add("\n")
      lines.push([])
    }
  }

  entries = parse(list, skips_bad: true).entries
  expect entries.size == lines.count(names => not names.is_empty())
  for at, entry in entries {
    match entry {
      :point(found) => expect lines[at] == [found.name]
      :bad(problem) => expect lines[at].size > 1 and problem.line == at + 1
    }
  }
}
