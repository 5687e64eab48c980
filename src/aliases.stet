// Which names are familiar, and which of them stand for the same thing.
import graph
import scan
import ./name_keys { name_key }

// Other names, such as those of ellipsoids and units, need no aliases, since their numbers decide.
pub type Kind = datum | projection | parameter

// What a name stands for.
pub type Meaning =
  | familiar(Size)    // The number is shared by all of the name's aliases.
  | unfamiliar(Text)  // The text is the name's `name_key`.

pub type Aliases {
  numbers: Map<(Kind, Text), Size>,  // Each listed name is numbered as it's first seen.
  links: graph.UnionFind,
  groups: Map<(Kind, Text), Size>,  // For each name, this has the number of its group.
}

// A line of an alias list, whose names all stand for one thing.
data Line { kind: Kind, first_name: Text, keys: List<Text>, offset: Size }

const built_in_list: Str = embed "built_in_aliases.txt"
const entries: List<Line> = built_in_lines()  // These all stand for different things.
const line_ends = ascii_set("\r\n")

fn built_in_lines() -> List<Line> {
  parse_list(built_in_list) catch _ { panic("the built-in alias list is well formed") }
}

pub fn Aliases.built_in() -> Aliases {
  var aliases = Aliases { numbers: Map(), links: graph.UnionFind.new(), groups: Map() }
  for entry in entries { aliases.link(entry) }
  aliases.update_groups()
  aliases
}

// Returns the built-in aliases together with the user's, which has lines such as
// `datum: WGS_1984 = D_WGS_1984`. Lines that share a name are joined. That could join built-in
// entries by accident, so it's refused unless some line, early or late, names all of those.
pub fn Aliases.built_in_and(list: Str) -> Aliases {
  lines = parse_list(list)
  named_together = Set.of(lines.map(entries_named_by))
  var aliases = Aliases.built_in()
  for line in lines {
    aliases.link(line)
    joined = aliases.entries_linked_to(line)
    if joined.size > 1 and not named_together.any(named => joined.all(at => named.has(at))) {
      fail scan.new(list).error_at(line.offset, complaint_about(joined, line.kind))
    }
  }

  aliases.update_groups()
  aliases
}

// Returns the positions of the entries that a line has a built-in name for.
fn entries_named_by(line: Line) -> List<Int> {
  entries_where(entry => entry.kind == line.kind and entry.keys.any(key => line.keys.has(key)))
}

fn Aliases.entries_linked_to(edit self, line: Line) -> List<Int> {
  root = @root_of(line)
  entries_where(entry => entry.kind == line.kind and @root_of(entry) == root)
}

fn entries_where(is_wanted: fn(Line) -> Bool) -> List<Int> {
  var positions = List<Int>()
  for at, entry in entries {
    if is_wanted(entry) { positions.push(at) }
  }

  positions
}

fn complaint_about(joined: [Int], kind: Kind) -> Text {
  names = joined.map(at => entries[at].first_name).join(" and ")
  "with earlier lines, this one joins {names}, which the built-in list keeps apart "
    + "(if they're one {kind.name}, name them all on a single line)"
}

// A comment takes a whole line, since a name may have a # in it.
fn parse_list(list: Str) -> List<Line> {
  var input = scan.new(list), lines = List<Line>()
  while input.skip_to_token() is not none {
    start = input.offset()
    line = input.eat_until_one_of(line_ends)
    if line.starts_with("#") { continue }
    if seems_to_have_comment(line) {
      fail input.error_at(
        start,
        "a comment needs a line of its own (in a name, put _ for a space beside the #)",
      )
    }

    (label, rest) = line.cut(':')
    (some(kind), some(names)) = (Kind.from_name(name_key(label)), rest)
      else fail input.error_at(start, "expected datum:, projection: or parameter:")

    if has_label(names) {
      fail input.error_at(start, "this looks like two lines in one, since it has a second label")
    }

    keys = names.split('=').map(name => name_key(name))
    if keys.has("") { fail input.error_at(start, "a name on this line is empty") }

    lines.push(Line { kind, first_name: names.cut('=').0.trim(), keys, offset: start })
  }

  lines
}

// If a list with no final line end is joined to another, a label runs into the name before it.
fn has_label(names: Str) -> Bool {
  (before_last_colon, some(_)) = names.cut_last(':') else return false
  keys = before_last_colon.split(':').map(text => name_key(text))
  keys.any(key => Kind.all.any(kind => key.ends_with(kind.name)))
}

// A # with a space beside it looks like a comment, unless it's before a digit, as in Shaft #2.
fn seems_to_have_comment(line: Str) -> Bool {
  for at in 1..line.size {
    if line[at] != '#' { continue }
    next = line.get(at + 1) else return line[at - 1].is_space()
    if next.is_space() or (line[at - 1].is_space() and not next.is_digit()) { return true }
  }

  false
}

fn Aliases.link(edit self, line: Line) {
  first = @number_for(line.kind, line.keys[0])
  for key in line.keys[1..] { _ = @links.union(first, @number_for(line.kind, key)) }
}

// Two lines have the same root if they've been linked, through however many others.
fn Aliases.root_of(edit self, line: Line) -> Size {
  @links.find(@number_for(line.kind, line.keys[0]))
}

fn Aliases.update_groups(edit self) {
  labels = @links.labels(@numbers.size)
  for name, number in @numbers { @groups[name] = labels[number] }
}

fn Aliases.number_for(edit self, kind: Kind, key: Str) -> Size {
  next = @numbers.size
  @numbers.get_or_insert((kind, key), next)
}

pub fn Aliases.meaning(self, kind: Kind, name: Str) -> Meaning {
  @meaning_of_key(kind, name_key(name))
}

pub fn Aliases.meaning_of_key(self, kind: Kind, key: Str) -> Meaning {
  if @groups.get((kind, key)) is some(group) { :familiar(group) } else { :unfamiliar(key) }
}
