import ./systems

fn Aliases.are_same_datum(self, left: Str, right: Str) -> Bool {
  @meaning(:datum, left) is :familiar(_) and @meaning(:datum, left) == @meaning(:datum, right)
}

fn complaint(list: Str) -> Text {
  _ = Aliases.built_in_and(list) catch e { return "{e.line}: {e.message}" }
  "parsed"
}

test "the built-in list knows Esri's names, and no near misses" {
  aliases = Aliases.built_in()
  expect aliases.are_same_datum("d_wgs_1984", "WGS 84")
  expect not aliases.are_same_datum("WGS_1984", "MONREF_1997")
  expect aliases.meaning(:datum, "Pulkovo_1942_58") == :unfamiliar("pulkovo_1942_58")
  expect aliases.meaning(:datum, "") == :unfamiliar("")
  expect aliases.meaning(:projection, "WGS_1984") is :unfamiliar(_)
}

test "no two lines of the built-in list share a name" {
  for at, entry in entries { expect entries_named_by(entry) == [at] }
}

test "each parameter's case is named by a key in the built-in list" {
  part = each(systems.Part.all.filter(one => one.parameter is not none))
  expect Aliases.built_in().meaning_of_key(:parameter, part.name) is :familiar(_)
}

test "the user's list adds to the built-in one" {
  aliases = Aliases.built_in_and("# Ours\r\n\r\nDatum: СК-42 = Pulkovo 1942\r\ndatum: Pit")
  expect aliases.are_same_datum("ск-42", "D_Pulkovo_1942")
  expect aliases.are_same_datum("pit", "PIT")
  expect not aliases.are_same_datum("Pit", "СК-42")
}

test "a # inside a line is part of a name" {
  aliases = Aliases.built_in_and("datum: WGS84 = Shaft #2")
  expect aliases.are_same_datum("Shaft #2", "WGS84")
  expect aliases.meaning(:datum, "Shaft") is :unfamiliar(_)

  spelled_out = Aliases.built_in_and("datum: Shaft_#A = Shaft_#_3 = Shaft#")
  expect spelled_out.are_same_datum("Shaft #A", each("Shaft # 3", "Shaft#"))
}

test "a comment after the names is refused, and isn't taken for part of one" {
  expect complaint("\ndatum: Pit = WGS84 # The drillers said so.")
    == "2: a comment needs a line of its own (in a name, put _ for a space beside the #)"
}

test "a comment ends at a lone carriage return, as any other line does" {
  expect Aliases.built_in_and("# Ours\rdatum: Pit = WGS84\r").are_same_datum("Pit", "WGS84")
}

test "a bad line is refused" {
  expect complaint("\nunit: metre = meter") == "2: expected datum:, projection: or parameter:"
  expect complaint("a = b") == "1: expected datum:, projection: or parameter:"
  expect complaint("datum: a = ") == "1: a name on this line is empty"
  expect complaint("datum:\ndatum: a") == "1: a name on this line is empty"
}

test "a second label is refused even with no names, but other colons are part of a name" {
  expect complaint(each("datum:datum:", "datum: a = b DATUM :", "parameter: a = Projection:: b"))
    == "1: this looks like two lines in one, since it has a second label"

  name = each("EPSG:6326", "Pit datum", "Datum 1: Pit", "Datums: Pit", "Pit:datum")
  expect Aliases.built_in_and("datum: {name} = WGS84").are_same_datum(name, "WGS84")
}

type Site = north | south | east | west | pit

test "two names are one datum just when a chain of lines links them" (lines: List<(Site, Site)>) {
  aliases = Aliases.built_in_and(lines.map(((a, b)) => "datum: {a.name} = {b.name}\n").join(""))
  for start in Site.all {
    var reached = Set<Site>()
    for _ in Site.all {
      for (a, b) in lines {
        if start == a or start == b or reached.has(a) or reached.has(b) { reached.extend([a, b]) }
      }
    }

    for end in Site.all {
      expect aliases.are_same_datum(start.name, end.name) == reached.has(end)
    }
  }
}

// Three built-in entries of each kind, each under two of its names, and two names of the user's.
table Word | entry: Int? | datum: Str       | projection: Str           | parameter: Str {
  a        | 0           | "WGS_1984"       | "Transverse_Mercator"     | "central_meridian"
  also_a   | 0           | "wgs 84"         | "gauss kruger"            | "longitude of center"
  b        | 1           | "Pulkovo_1942"   | "Cassini_Soldner"         | "latitude_of_origin"
  also_b   | 1           | "D_PULKOVO_1942" | "CASSINI"                 | "LATITUDE_OF_CENTER"
  c        | 2           | "Beijing_1954"   | "Albers_Conic_Equal_Area" | "scale_factor"
  also_c   | 2           | "D_Beijing_1954" | "Albers"                  | "Scale factor at natural origin"
  local    | none        | "Local"          | "Local"                   | "Local"
  pit      | none        | "Pit"            | "Pit"                     | "Pit"
}

fn Word.spelling(self, kind: Kind) -> Str {
  match kind {
    :datum => @datum
    :projection => @projection
    :parameter => @parameter
  }
}

// Returns the words that a chain of lines links to this one, counting the built-in lines.
fn reached_from(start: Word, lines: [List<Word>]) -> Set<Word> {
  built_in: List<List<Word>> = [[:a, :also_a], [:b, :also_b], [:c, :also_c]]
  var reached = Set.of([start])
  for _ in Word.all {
    for line in built_in + lines {
      if line.any(word => reached.has(word)) { reached.extend(line) }
    }
  }

  reached
}

// The list has to be refused just if it links entries that no one line names all of. Otherwise it
// has to join all that it links, and nothing else.
fn check_list(kind: Kind, lines: [List<Word>]) {
  list =
    lines.map(line => "{kind.name}: {line.map(word => word.spelling(kind)).join(" = ")}\n").join("")

  is_sound = Word.all.all(start => {
    entries = Set.of(reached_from(start, lines).filter_map(word => word.entry))
    entries.size < 2 or lines.any(line => Set.of(line.filter_map(word => word.entry)) == entries)
  })

  aliases = Aliases.built_in_and(list) catch e {
    expect not is_sound and e.message.contains("joins")
    expect [Word.a, :b, :c].count(word => e.message.contains(word.spelling(kind))) >= 2
    return
  }

  expect is_sound
  for start in Word.all {
    meaning = aliases.meaning(kind, start.spelling(kind))
    expect Set.of(Word.all.filter(end => aliases.meaning(kind, end.spelling(kind)) == meaning))
      == reached_from(start, lines)
  }
}

type Words = List<Word> where 1 <= it.size <= 4
type FewLines = List<Words> where it.size <= 6

test "built-in entries are joined only by a line that names them all" (
  kind: Kind,
  lines: FewLines,
) {
  check_list(kind, lines.map(line => copy line[..]))
}

test "that holds for any three of these lines, in any order" {
  lines: List<List<Word>> = [
    [:a, :b],
    [:also_b, :c],
    [:also_c, :also_a],
    [:c, :also_b, :a],
    [:local, :a],
    [:local, :pit],
    [:also_b, :pit],
  ]

  check_list(each(Kind.all), [each(lines), each(lines), each(lines)])
}

test "a comment never changes what a list means, though it may get it refused" {
  comment = each("# Ours", " # Ours", "\t#ours", " #", "# 2010", " ## a = b", " # datum: Plant")
  var lines: List<Text> = ["", "datum: Pit = WGS84", "", "datum: Plant = Shaft #2", ""]
  at = each(0..lines.size)
  has_own_line = lines[at].is_empty()
  lines[at].add(comment)

  aliases = Aliases.built_in_and(lines.join(each("\n", "\r\n", "\r"))) catch _ {
    expect not has_own_line
    return
  }

  expect aliases.are_same_datum("Pit", "WGS84") and aliases.are_same_datum("Plant", "Shaft #2")
  expect not aliases.are_same_datum("Pit", "Plant")
}

// These are put around a label. Not all of them leave it a label.
table Padding | text: Str {
  nothing     | ""
  space       | " "
  tab         | "\t"
  underscore  | "_"
  no_break    | "\u{a0}"
  dash        | "-"
}

type Paddings = List<Padding> where it.size <= 2
data Label { kind: Kind, capitals: u16, before: Paddings, after: Paddings }

fn Label.text(self) -> Text {
  var text = @before.map(padding => padding.text).join("")
  for at, letter in @kind.name.bytes {
    text.push_char(
      Char(if (Int(@capitals) >> at) % 2 == 1 { letter.upper_ascii() } else { letter })
    )
  }

  text + @after.map(padding => padding.text).join("")
}

test "whatever is a line by itself is refused at the end of another" (kind: Kind, label: Label) {
  second = "{label.text()}: Camp = Plant"
  if complaint(second) != "parsed" { return }

  for names in ["Pit", "Pit = Shaft 1 ", "Pit = EPSG:6326", "Pit = Shaft:", "Pit;", "Pit\u{feff}"] {
    first = "# Ours\n{kind.name}: {names}"
    expect complaint("{first}\n{second}") == "parsed"
    expect complaint(first + second).starts_with("2: ")
  }
}
