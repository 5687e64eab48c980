// Changes each kind of definition at every place in its text, and checks that it's noticed. These
// tests know the notation, but nothing of where the reader looks.
import scan
import ./aliases { Aliases }
import ./compare { Verdict }
import ./reader
import ./samples {
  changed, esri_baltic, extended, gdal_baltic, gdal_utm48, gdal_wgs84, geocentric, mine_grid,
  with_in_datum,
}

const known = Aliases.built_in_and("datum: Shaft 1\nprojection: Shaft 1")
const number_bytes = ascii_set("0123456789.-")

fn with_shift(text: Str) -> Text {
  with_in_datum(text, "TOWGS84[24,-123,-94,0.02,-0.25,0.13,1.1]")
}

// Between them, these have every node that the program interprets, and some that it doesn't.
fn definitions() -> List<Text> {
  cone = changed(
    changed(with_shift(gdal_utm48), "Transverse_Mercator", "Albers"),
    `,AUTHORITY["EPSG","4326"]`,
    `,AXIS["Lat",NORTH],AXIS["Lon",EAST]`,
  )

  [
    extended(
      cone,
      `PARAMETER["standard_parallel_1",44],PARAMETER["standard_parallel_2",50],`
        + `PARAMETER["azimuth",12],PARAMETER["rectified_grid_angle",13],PARAMETER["tilt",2]`,
    ),
    extended(with_shift(gdal_wgs84), `FIT[1,PARAMETER["a",2]]`),
    with_shift(geocentric),
    mine_grid,
    esri_baltic,
    changed(esri_baltic, `VDATUM["Baltic_1977"]`, `DATUM["WGS84",SPHEROID["a",6378137,298.25]]`),
    "COMPD_CS[\"Site\",COMPD_CS[\"Pit\",{mine_grid},{gdal_baltic}],{gdal_wgs84}]",
  ]
}

// Returns none if the second is refused.
fn verdict(original: Str, tampered: Str) -> Verdict? {
  left = reader.read_systems(original, known)
  right = reader.read_systems(tampered, known) catch _ { return none }
  compare.compare(left, right).verdict
}

// Returns a copy for each node of the text, with another node added at the end of that one.
fn with_node_planted(text: Str, node: Str) -> List<Text> {
  var copies = List<Text>()
  for at, byte in text.bytes {
    if byte == ']' { copies.push("{text[..at]},{node}{text[at..]}") }
  }

  copies
}

test "an unknown node is compared, wherever it is" {
  text = each(definitions())
  expect verdict(text, text) == :equivalent

  (ones, twos) = (with_node_planted(text, "ODD[1]"), with_node_planted(text, "ODD[2]"))
  for at, planted in ones {
    expect verdict(planted, planted) == :equivalent
    expect verdict(text, planted) == :undecidable
    expect verdict(planted, twos[at]) == :undecidable
  }
}

test "an unknown node can't move to other brackets unnoticed" {
  text = each(definitions())
  planted = with_node_planted(text, "ODD[1]").map(one => reader.read_systems(one, known))
  for at, left in planted {
    for right in planted[..at] { expect compare.compare(left, right).verdict == :undecidable }
  }
}

test "a system that's refused by itself is refused anywhere in a compound" {
  word = each("FITTED_CS", "GEOGCRS", "PROJCRS", "ProjectedCRS", "VERTCRS", "TIMECRS", "Mine_CS")
  system = "{word}[\"a\"]"
  expect verdict(mine_grid, system) is none

  var components: List<Text> = [mine_grid, gdal_baltic]
  components.insert(each(0..3), system)
  compound = "COMPD_CS[\"Pit\",{components.join(",")}]"
  expect verdict(mine_grid, each(compound, "COMPD_CS[\"Site\",{gdal_wgs84},{compound}]")) is none
}

test "a known node is never overlooked, even where it doesn't belong" {
  text = each(definitions())
  node = each(
    `UNIT["u",2]`,
    `SPHEROID["s",9,9]`,
    `TOWGS84[9,9,9]`,
    `PRIMEM["p",9]`,
    `DATUM["WGS72",SPHEROID["s",9,9]]`,
    `VDATUM["EGM96_Geoid"]`,
    `VERT_DATUM["EGM96_Geoid",2005]`,
    `LOCAL_DATUM["WGS72",0]`,
    `PROJECTION["Cassini"]`,
    `PARAMETER["false_easting",9]`,
    `PARAMETER["direction",-1]`,
    `AXIS["a",WEST]`,
    gdal_wgs84,
  )

  for planted in with_node_planted(text, node) { expect verdict(text, planted) != :equivalent }
}

test "a datum or a projection has to be familiar, wherever it is" {
  text = each(definitions())
  node = each(
    `ODD[DATUM["?",SPHEROID["s",9,9]]]`,
    `ODD[vdatum["?"]]`,
    `ODD[1,ODD[VERT_DATUM["?",2005]]]`,
    `ODD[LOCAL_DATUM["?",0]]`,
    `ODD[PROJECTION["?"]]`,
    `ODD[1,PROJCS["p",projection["?"]]]`,
  )

  for planted in with_node_planted(text, node) {
    (listed, unlisted) = (changed(planted, "?", "shaft_1"), changed(planted, "?", "Shaft 2"))
    expect verdict(listed, listed) == :equivalent
    expect verdict(unlisted, unlisted) == :undecidable
  }
}

// Returns the keywords of the nodes that are open at each closing bracket, outermost first.
fn paths_to_brackets(text: Str) -> List<List<Str>> {
  var paths = List<List<Str>>(), open = List<Str>(), start = 0
  for at, byte in text.bytes {
    if byte == '[' { open.push(text[start..at]) }
    if byte is '[' | ',' { start = at + 1 }
    if byte == ']' {
      paths.push(open)
      _ = open.pop()
    }
  }

  paths
}

test "a code counts in a system's own brackets, and is a label in those of its parts" {
  text = each(definitions())
  ours = with_node_planted(text, `AUTHORITY["Us","1E1"]`)
  agreeing = with_node_planted(text, each("authority[us,1E1]", `AUTHORITY["Them","2"]`))
  disagreeing = with_node_planted(text, each(`AUTHORITY["Us","2"]`, "authority[US,2]"))
  for at, path in paths_to_brackets(text) {
    // Whatever is inside a node that isn't interpreted has to match anyway.
    if path.has("FIT") or path.has("AUTHORITY") or ours[at].contains(`"tilt",2,`) { continue }

    is_a_system = path.count(keyword => keyword != "COMPD_CS") == 1
    expect verdict(ours[at], text) == :equivalent
    expect verdict(ours[at], agreeing[at]) == :equivalent
    expect verdict(ours[at], disagreeing[at])
      == if is_a_system { :undecidable } else { :equivalent }
  }
}

test "an AUTHORITY that isn't just a code has to say the same in both, wherever it is" {
  text = each(definitions())
  (values, others) =
    each((`"Us:1"`, `"Us:2"`), ("1", "2"), (`"Us","1","2"`, `"Us","1","3"`), ("us,1,2,3", "us,1,2"))

  (ours, theirs) =
    (with_node_planted(text, "AUTHORITY[{values}]"), with_node_planted(text, "AUTHORITY[{others}]"))
  for at, planted in ours {
    expect verdict(planted, planted.upper_ascii()) == :equivalent
    expect verdict(planted, text) == :undecidable
    expect verdict(planted, theirs[at]) == :undecidable
  }
}

test "a value that's added is noticed, wherever it is" {
  text = each(definitions())
  for planted in with_node_planted(text, each("5", `"five"`, "five")) {
    expect verdict(text, planted) != :equivalent
  }
}

test "no number can change unnoticed" {
  text = each(definitions())
  var changes = 0
  for at in 1..text.size {
    if text[at - 1] is not '[' | ',' or not number_bytes.has(text[at]) { continue }
    end = text.skip(at, number_bytes)
    value = text[at..end].to_float() else panic("the samples' numbers are well formed")
    expect verdict(text, "{text[..at]}{value + 0.001}{text[end..]}") != :equivalent
    changes += 1
  }

  expect changes >= 2
}

// Finds the parameters that are interpreted, since only their values can make two files different.
fn interpreted_parameters() -> List<Text> {
  var names = Set<Text>()
  for text in definitions() {
    for rest in text.split_text(`PARAMETER["`)[1..] {
      (name, _) = rest.cut('"')
      if verdict(text, changed(text, rest.cut(']').0, "{name}\",-1")) == :different {
        names.add(name)
      }
    }
  }

  names.keys()
}

test "no two parameters that are interpreted can be joined by accident" {
  names = interpreted_parameters()
  expect names.size == 11
  for at, name in names {
    for other in names[..at] {
      chain = "parameter: X = {name}\nparameter: X = {other}\n"
      expect Aliases.built_in_and(chain) fails scan.ParseError { line: 2, .. }

      on_purpose = Aliases.built_in_and(chain + "parameter: {name} = {other}")
      expect on_purpose.meaning(:parameter, name) == on_purpose.meaning(:parameter, other)
    }
  }
}
