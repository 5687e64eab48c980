import ./aliases { Aliases, are_same_datum }

fn complaint(list: Str) -> Text {
  _ = Aliases.built_in_and(list) catch e { return "{e.line}: {e.message}" }
  "parsed"
}

// Comments

test "a # inside a line is part of a name" {
  known = Aliases.built_in_and("datum: WGS84 = Shaft #2")
  expect are_same_datum(known, "Shaft #2", "WGS84")
  expect known.meaning(:datum, "Shaft") is :unfamiliar(_)

  spelled_out = Aliases.built_in_and("datum: Shaft_#A = Shaft_#_3 = Shaft#")
  expect are_same_datum(spelled_out, "Shaft #A", each("Shaft # 3", "Shaft#"))
}

test "a comment after the names is refused, and isn't taken for part of one" {
  expect complaint("\ndatum: Pit = WGS84 # The drillers said so.")
    == "2: a comment needs a line of its own (in a name, put _ for a space beside the #)"
}

test "a comment ends at a lone carriage return, as any other line does" {
  expect are_same_datum(Aliases.built_in_and("# Ours\rdatum: Pit = WGS84\r"), "Pit", "WGS84")
}

test "a comment never changes what a list means, though it may get it refused" {
  comment = each("# Ours", " # Ours", "\t#ours", " #", "# 2010", " ## a = b", " # datum: Plant")
  var lines: List<Text> = ["", "datum: Pit = WGS84", "", "datum: Plant = Shaft #2", ""]
  at = each(0..lines.size)
  has_own_line = lines[at].is_empty()
  lines[at].add(comment)

  known = Aliases.built_in_and(lines.join(each("\n", "\r\n", "\r"))) catch _ {
    expect not has_own_line
    return
  }

  expect are_same_datum(known, "Pit", "WGS84") and are_same_datum(known, "Plant", "Shaft #2")
  expect not are_same_datum(known, "Pit", "Plant")
}

// Labels and names

test "a bad line is refused" {
  expect complaint("\nunit: metre = meter") == "2: expected datum:, projection: or parameter:"
  expect complaint("a = b") == "1: expected datum:, projection: or parameter:"
  expect complaint("datum: a = ") == "1: a name on this line is empty"
  expect complaint("datum:\ndatum: a") == "1: a name on this line is empty"
}

test "a second label is refused even with no names, but other colons are part of a name" {
  expect complaint(each("datum:datum:", "datum: a = b DATUM :", "parameter: a = Projection:: b"))
    == "1: this looks like two lines in one, since it has a second label"

  name = each("EPSG:6326", "Pit datum", "Datum 1: Pit", "Datums: Pit", "Pit:datum")
  expect are_same_datum(Aliases.built_in_and("datum: {name} = WGS84"), name, "WGS84")
}

// These are put around a label. Not all of them leave it a label.
table Padding | text: Str {
  nothing     | ""
  space       | " "
  tab         | "\t"
  underscore  | "_"
  no_break    | "\u{a0}"
  dash        | "-"
}

type Paddings = List<Padding> where it.size <= 2
data Label { kind: Kind, capitals: u16, before: Paddings, after: Paddings }

fn Label.text(self) -> Text {
  var text = @before.map(padding => padding.text).join("")
  for at, letter in @kind.name.bytes {
    text.push_char(
      Char(if (Int(@capitals) >> at) % 2 == 1 { letter.upper_ascii() } else { letter })
    )
  }

  text + @after.map(padding => padding.text).join("")
}

test "whatever is a line by itself is refused at the end of another" (kind: Kind, label: Label) {
  second = "{label.text()}: Camp = Plant"
  if complaint(second) != "parsed" { return }

  for names in ["Pit", "Pit = Shaft 1 ", "Pit = EPSG:6326", "Pit = Shaft:", "Pit;", "Pit\u{feff}"] {
    first = "# Ours\n{kind.name}: {names}"
    expect complaint("{first}\n{second}") == "parsed"
    expect complaint(first + second).starts_with("2: ")
  }
}
