// Which names are familiar, and which of them stand for the same thing.
import graph
import scan
import unicode

// Other names, such as those of ellipsoids and units, need no aliases, since their numbers decide.
pub type Kind = datum | projection | parameter

// What a name stands for.
pub type Meaning =
  | familiar(Size)    // The number is shared by all of the name's aliases.
  | unfamiliar(Text)  // The text is the name's `name_key`.

pub type Aliases {
  numbers: Map<(Kind, Text), Size>,  // Each listed name is numbered as it's first seen.
  links: graph.UnionFind,
  groups: Map<(Kind, Text), Size>,  // For each name, this has the number of its group.
}

const standard_list: Str = embed "standard_aliases.txt"
const separators = ascii_set(" _\t\r\n")
const line_ends = ascii_set("\r\n")

// Unicode's key keeps a dotless ı apart from i, though the capital of both is I.
pub fn without_case(name: Str) -> Text { unicode.name_key(name.replace("ı", "i")) }

// Returns what's left of a name when letter case is ignored, and a run of spaces or underscores
// counts as one separator.
pub fn name_key(name: Str) -> Text { join_words(without_case(name)) }

pub fn join_words(name: Str) -> Text {
  name.split_in(separators).filter(word => not word.is_empty()).join("_")
}

pub fn Aliases.standard() -> Aliases {
  var aliases = Aliases { numbers: Map(), links: graph.UnionFind.new(), groups: Map() }
  aliases.add_list(standard_list) catch _ { panic("the standard alias list is well formed") }
  aliases
}

// Returns the standard aliases together with the user's, which has lines such as
// `datum: WGS_1984 = D_WGS_1984`. Lines that share a name are joined. A comment takes a whole line,
// since a name may have a # in it.
pub fn Aliases.standard_and(list: Str) -> Aliases {
  var aliases = Aliases.standard()
  aliases.add_list(list)
  aliases
}

fn Aliases.add_list(edit self, list: Str) {
  var input = scan.new(list)
  while input.skip_to_token() is not none {
    start = input.offset()
    line = input.eat_until_one_of(line_ends)
    if line.starts_with("#") { continue }
    if seems_to_have_comment(line) {
      fail input.error_at(
        start,
        "a comment needs a line of its own (in a name, put _ for a space beside the #)",
      )
    }

    (label, rest) = line.cut(':')
    (some(kind), some(names)) = (Kind.from_name(name_key(label)), rest)
      else fail input.error_at(start, "expected datum:, projection: or parameter:")

    keys = names.split('=').map(name => name_key(name))
    if keys.has("") { fail input.error_at(start, "a name on this line is empty") }

    first = @number_for(kind, keys[0])
    for key in keys[1..] { _ = @links.union(first, @number_for(kind, key)) }
  }

  labels = @links.labels(@numbers.size)
  for name, number in @numbers { @groups[name] = labels[number] }
}

// A # with a space beside it looks like a comment, unless it's before a digit, as in Shaft #2.
fn seems_to_have_comment(line: Str) -> Bool {
  for at in 1..line.size {
    if line[at] != '#' { continue }
    next = line.get(at + 1) else return line[at - 1].is_space()
    if next.is_space() or (line[at - 1].is_space() and not next.is_digit()) { return true }
  }

  false
}

fn Aliases.number_for(edit self, kind: Kind, key: Str) -> Size {
  next = @numbers.size
  @numbers.get_or_insert((kind, key), next)
}

pub fn Aliases.meaning(self, kind: Kind, name: Str) -> Meaning {
  @meaning_of_key(kind, name_key(name))
}

pub fn Aliases.meaning_of_key(self, kind: Kind, key: Str) -> Meaning {
  if @groups.get((kind, key)) is some(group) { :familiar(group) } else { :unfamiliar(key) }
}
