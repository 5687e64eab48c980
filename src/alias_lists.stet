// Parses an alias list, whether it's the built-in one or a user's.
import scan
import ./aliases { Kind }
import ./name_keys { name_key }

// A line such as `datum: WGS_1984 = D_WGS_1984`, whose names all stand for one thing.
pub data Line { kind: Kind, first_name: Text, keys: List<Text>, offset: Size }

const built_in_list: Str = embed "built_in_aliases.txt"
const line_ends = ascii_set("\r\n")

pub fn built_in_lines() -> List<Line> {
  parse(built_in_list) catch _ { panic("the built-in alias list is well formed") }
}

// A comment takes a whole line, since a name may have a # in it.
pub fn parse(list: Str) -> List<Line> {
  var input = scan.new(list), lines = List<Line>()
  while input.skip_to_token() is not none {
    start = input.offset()
    line = input.eat_until_one_of(line_ends)
    if line.starts_with("#") { continue }
    if seems_to_have_comment(line) {
      fail input.error_at(
        start,
        "a comment needs a line of its own (in a name, put _ for a space beside the #)",
      )
    }

    (label, rest) = line.cut(':')
    (some(kind), some(names)) = (Kind.from_name(name_key(label)), rest)
      else fail input.error_at(start, "expected datum:, projection: or parameter:")

    if has_label(names) {
      fail input.error_at(start, "this looks like two lines in one, since it has a second label")
    }

    keys = names.split('=').map(name => name_key(name))
    if keys.has("") { fail input.error_at(start, "a name on this line is empty") }

    lines.push(Line { kind, first_name: names.cut('=').0.trim(), keys, offset: start })
  }

  lines
}

// If a list with no final line end is joined to another, a label runs into the name before it.
fn has_label(names: Str) -> Bool {
  (before_last_colon, some(_)) = names.cut_last(':') else return false
  keys = before_last_colon.split(':').map(text => name_key(text))
  keys.any(key => Kind.all.any(kind => key.ends_with(kind.name)))
}

// A # with a space beside it looks like a comment, unless it's before a digit, as in Shaft #2.
fn seems_to_have_comment(line: Str) -> Bool {
  for at in 1..line.size {
    if line[at] != '#' { continue }
    next = line.get(at + 1) else return line[at - 1].is_space()
    if next.is_space() or (line[at - 1].is_space() and not next.is_digit()) { return true }
  }

  false
}
