// Joins the lines of alias lists that share a name, and refuses a list that joins built-in entries
// by accident.
import graph
import scan
import ./alias_lists { Line }
import ./aliases { Kind }

// The key of each listed name, with a number that's shared by all of its aliases and no other name.
pub type Groups = Map<(Kind, Text), Size>

const entries: List<Line> = alias_lists.built_in_lines()  // These all stand for different things.

pub fn built_in() -> Groups { Links.built_in().into_groups() }

// Built-in entries may be joined only if some line of the list, early or late, names them all.
pub fn built_in_and(list: Str) -> Groups {
  lines = alias_lists.parse(list)
  named_together = Set.of(lines.map(entries_named_by))
  var links = Links.built_in()
  for line in lines {
    links.add(line)
    joined = links.entries_linked_to(line)
    if joined.size > 1 and not named_together.any(named => joined.all(at => named.has(at))) {
      fail scan.new(list).error_at(line.offset, complaint_about(joined, line.kind))
    }
  }

  links.into_groups()
}

// Returns the positions of the entries that a line has a built-in name for.
fn entries_named_by(line: Line) -> List<Int> {
  entries_where(entry => entry.kind == line.kind and entry.keys.any(key => line.keys.has(key)))
}

fn entries_where(is_wanted: fn(Line) -> Bool) -> List<Int> {
  var positions = List<Int>()
  for at, entry in entries {
    if is_wanted(entry) { positions.push(at) }
  }

  positions
}

fn complaint_about(joined: [Int], kind: Kind) -> Text {
  names = joined.map(at => entries[at].first_name).join(" and ")
  "with earlier lines, this one joins {names}, which the built-in list keeps apart "
    + "(if they're one {kind.name}, name them all on a single line)"
}

// What the lines so far have joined. A later line may still join any two sets.
type Links {
  numbers: Map<(Kind, Text), Size>,  // Each name is numbered as it's first seen.
  sets: graph.UnionFind,
}

fn Links.built_in() -> Links {
  var links = Links { numbers: Map(), sets: graph.UnionFind.new() }
  for entry in entries { links.add(entry) }
  links
}

fn Links.add(edit self, line: Line) {
  first = @number_for(line.kind, line.keys[0])
  for key in line.keys[1..] { _ = @sets.union(first, @number_for(line.kind, key)) }
}

fn Links.entries_linked_to(edit self, line: Line) -> List<Int> {
  root = @root_of(line)
  entries_where(entry => entry.kind == line.kind and @root_of(entry) == root)
}

// Two lines have the same root if they've been linked, through however many others.
fn Links.root_of(edit self, line: Line) -> Size { @sets.find(@number_for(line.kind, line.keys[0])) }

fn Links.number_for(edit self, kind: Kind, key: Str) -> Size {
  next = @numbers.size
  @numbers.get_or_insert((kind, key), next)
}

fn Links.into_groups(take self) -> Groups {
  labels = @sets.labels(@numbers.size)
  var groups = take @numbers
  for _, edit number in groups { number = labels[number] }
  groups
}
