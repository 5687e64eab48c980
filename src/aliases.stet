// Which names are familiar, and which of them stand for the same thing.
import graph
import scan
import ./alias_lists { Line }
import ./name_keys { name_key }

// Other names, such as those of ellipsoids and units, need no aliases, since their numbers decide.
pub type Kind = datum | projection | parameter

// What a name stands for.
pub type Meaning =
  | familiar(Size)    // The number is shared by all of the name's aliases.
  | unfamiliar(Text)  // The text is the name's `name_key`.

pub type Aliases {
  numbers: Map<(Kind, Text), Size>,  // Each listed name is numbered as it's first seen.
  links: graph.UnionFind,
  groups: Map<(Kind, Text), Size>,  // For each name, this has the number of its group.
}

const entries: List<Line> = alias_lists.built_in_lines()  // These all stand for different things.

pub fn Aliases.built_in() -> Aliases {
  var aliases = Aliases { numbers: Map(), links: graph.UnionFind.new(), groups: Map() }
  for entry in entries { aliases.link(entry) }
  aliases.update_groups()
  aliases
}

// Returns the built-in aliases together with the user's, which has lines such as
// `datum: WGS_1984 = D_WGS_1984`. Lines that share a name are joined. That could join built-in
// entries by accident, so it's refused unless some line, early or late, names all of those.
pub fn Aliases.built_in_and(list: Str) -> Aliases {
  lines = alias_lists.parse(list)
  named_together = Set.of(lines.map(entries_named_by))
  var aliases = Aliases.built_in()
  for line in lines {
    aliases.link(line)
    joined = aliases.entries_linked_to(line)
    if joined.size > 1 and not named_together.any(named => joined.all(at => named.has(at))) {
      fail scan.new(list).error_at(line.offset, complaint_about(joined, line.kind))
    }
  }

  aliases.update_groups()
  aliases
}

// Returns the positions of the entries that a line has a built-in name for.
fn entries_named_by(line: Line) -> List<Int> {
  entries_where(entry => entry.kind == line.kind and entry.keys.any(key => line.keys.has(key)))
}

fn Aliases.entries_linked_to(edit self, line: Line) -> List<Int> {
  root = @root_of(line)
  entries_where(entry => entry.kind == line.kind and @root_of(entry) == root)
}

fn entries_where(is_wanted: fn(Line) -> Bool) -> List<Int> {
  var positions = List<Int>()
  for at, entry in entries {
    if is_wanted(entry) { positions.push(at) }
  }

  positions
}

fn complaint_about(joined: [Int], kind: Kind) -> Text {
  names = joined.map(at => entries[at].first_name).join(" and ")
  "with earlier lines, this one joins {names}, which the built-in list keeps apart "
    + "(if they're one {kind.name}, name them all on a single line)"
}

fn Aliases.link(edit self, line: Line) {
  first = @number_for(line.kind, line.keys[0])
  for key in line.keys[1..] { _ = @links.union(first, @number_for(line.kind, key)) }
}

// Two lines have the same root if they've been linked, through however many others.
fn Aliases.root_of(edit self, line: Line) -> Size {
  @links.find(@number_for(line.kind, line.keys[0]))
}

fn Aliases.update_groups(edit self) {
  labels = @links.labels(@numbers.size)
  for name, number in @numbers { @groups[name] = labels[number] }
}

fn Aliases.number_for(edit self, kind: Kind, key: Str) -> Size {
  next = @numbers.size
  @numbers.get_or_insert((kind, key), next)
}

pub fn Aliases.meaning(self, kind: Kind, name: Str) -> Meaning {
  @meaning_of_key(kind, name_key(name))
}

pub fn Aliases.meaning_of_key(self, kind: Kind, key: Str) -> Meaning {
  if @groups.get((kind, key)) is some(group) { :familiar(group) } else { :unfamiliar(key) }
}
