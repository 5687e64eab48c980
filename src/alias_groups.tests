import ./aliases { Aliases, are_same_datum }

test "no two lines of the built-in list share a name" {
  for at, entry in entries { expect entries_named_by(entry) == [at] }
}

type Site = north | south | east | west | pit

test "two names are one datum just when a chain of lines links them" (lines: List<(Site, Site)>) {
  known = Aliases.built_in_and(lines.map(((a, b)) => "datum: {a.name} = {b.name}\n").join(""))
  for start in Site.all {
    var reached = Set<Site>()
    for _ in Site.all {
      for (a, b) in lines {
        if start == a or start == b or reached.has(a) or reached.has(b) { reached.extend([a, b]) }
      }
    }

    for end in Site.all {
      expect are_same_datum(known, start.name, end.name) == reached.has(end)
    }
  }
}

// Three built-in entries of each kind, each under two of its names, and two names of the user's.
table Word | entry: Int? | datum: Str       | projection: Str           | parameter: Str {
  a        | 0           | "WGS_1984"       | "Transverse_Mercator"     | "central_meridian"
  also_a   | 0           | "wgs 84"         | "gauss kruger"            | "longitude of center"
  b        | 1           | "Pulkovo_1942"   | "Cassini_Soldner"         | "latitude_of_origin"
  also_b   | 1           | "D_PULKOVO_1942" | "CASSINI"                 | "LATITUDE_OF_CENTER"
  c        | 2           | "Beijing_1954"   | "Albers_Conic_Equal_Area" | "scale_factor"
  also_c   | 2           | "D_Beijing_1954" | "Albers"                  | "Scale factor at natural origin"
  local    | none        | "Local"          | "Local"                   | "Local"
  pit      | none        | "Pit"            | "Pit"                     | "Pit"
}

fn Word.spelling(self, kind: Kind) -> Str {
  match kind {
    :datum => @datum
    :projection => @projection
    :parameter => @parameter
  }
}

// Returns the words that a chain of lines links to this one, counting the built-in lines.
fn reached_from(start: Word, lines: [List<Word>]) -> Set<Word> {
  built_in: List<List<Word>> = [[:a, :also_a], [:b, :also_b], [:c, :also_c]]
  var reached = Set.of([start])
  for _ in Word.all {
    for line in built_in + lines {
      if line.any(word => reached.has(word)) { reached.extend(line) }
    }
  }

  reached
}

// The list has to be refused just if it links entries that no one line names all of. Otherwise it
// has to join all that it links, and nothing else.
fn check_list(kind: Kind, lines: [List<Word>]) {
  list =
    lines.map(line => "{kind.name}: {line.map(word => word.spelling(kind)).join(" = ")}\n").join("")

  is_sound = Word.all.all(start => {
    entries = Set.of(reached_from(start, lines).filter_map(word => word.entry))
    entries.size < 2 or lines.any(line => Set.of(line.filter_map(word => word.entry)) == entries)
  })

  known = Aliases.built_in_and(list) catch e {
    expect not is_sound and e.message.contains("joins")
    expect [Word.a, :b, :c].count(word => e.message.contains(word.spelling(kind))) >= 2
    return
  }

  expect is_sound
  for start in Word.all {
    meaning = known.meaning(kind, start.spelling(kind))
    expect Set.of(Word.all.filter(end => known.meaning(kind, end.spelling(kind)) == meaning))
      == reached_from(start, lines)
  }
}

type Words = List<Word> where 1 <= it.size <= 4
type FewLines = List<Words> where it.size <= 6

test "built-in entries are joined only by a line that names them all" (
  kind: Kind,
  lines: FewLines,
) {
  check_list(kind, lines.map(line => copy line[..]))
}

test "any three of these lines, in any order, join entries only as one of them says" {
  lines: List<List<Word>> = [
    [:a, :b],
    [:also_b, :c],
    [:also_c, :also_a],
    [:c, :also_b, :a],
    [:local, :a],
    [:local, :pit],
    [:also_b, :pit],
  ]

  check_list(each(Kind.all), [each(lines), each(lines), each(lines)])
}
