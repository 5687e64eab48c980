// Writes made-up grids out in many styles, and checks that the verdict depends on the grids alone.
// The expected verdict is worked out from the spec's words, with none of the program's code.
import random
import unicode
import ./aliases { Aliases }
import ./compare { Verdict }
import ./reader

table Datum | name_in_gdal: Str | name_in_esri: Str {
  wgs84     | "WGS_1984"        | "D_WGS_1984"
  listed    | "Өмнөд уурхай"    | "Өмнөд_Уурхай"
  unlisted  | "Pit"             | "Pit"
}

const alias_list = "datum: Өмнөд уурхай"

// The parts that can be changed. A number is moved by only a few millimeters on the ground.
type Change =
  | radius
  | flattening
  | shift
  | prime_meridian
  | unit
  | axes
  | projection
  | central_meridian
  | latitude
  | scale
  | easting
  | northing
  | extension

type Grid { datum: Datum, changes: List<Change> }
type Case = mixed | upper | lower
type Style { is_esri: Bool, in_grads: Bool, letter_case: Case, order_seed: u64 }

fn Style.units_per_degree(self) -> F64 {
  if @in_grads { 10.0 / 9.0 } else { 1.0 }
}

fn Grid.text(self, style: Style) -> Text {
  var parameters: List<Text> = [
    parameter(
      "Central_Meridian",
      @pick(:central_meridian, 105.0, 105.00000002) * style.units_per_degree(),
    ),
    parameter("Latitude_Of_Origin", @pick(:latitude, 43.1, 43.10000002) * style.units_per_degree()),
    parameter("Scale_Factor", @pick(:scale, 0.9996, 0.9996000002)),
    parameter("False_Easting", @pick(:easting, 500000.0, 500000.002)),
    parameter("False_Northing", @pick(:northing, 0.0, -0.002)),
  ]

  var rng = random.new(style.order_seed)
  rng.shuffle(edit parameters)

  usual_method = if style.is_esri { "Gauss_Kruger" } else { "Transverse_Mercator" }
  method = if @changes.has(:projection) { "Cassini" } else { usual_method }
  var parts: List<Text> = [@base_text(style), "PROJECTION[\"{method}\"]"]
  parts += parameters
  parts.push("UNIT[\"Meter\",{@pick(:unit, 1.0, 1.0000000002)}]")
  if @changes.has(:axes) {
    parts.push(`AXIS["Northing",North],AXIS["Easting",East]`)
  } else if not style.is_esri {
    parts.push(`AXIS["Easting",East],AXIS["Northing",North]`)
  }

  if @changes.has(:extension) { parts.push(`EXTENSION["Grid","Site.gsb"]`) }

  text = "PROJCS[\"Grid {style.order_seed}\",{parts.join(",")}]"
  match style.letter_case {
    :mixed => text
    :upper => unicode.upper(text)
    :lower => unicode.lower(text)
  }
}

fn Grid.base_text(self, style: Style) -> Text {
  name = if style.is_esri { @datum.name_in_esri } else { @datum.name_in_gdal }
  radius = @pick(:radius, 6378137.0, 6378137.002)
  inverse = @pick(:flattening, 298.257223563, 298.2572)
  datum =
    "DATUM[\"{name}\",SPHEROID[\"\",{radius},{inverse}],TOWGS84[0,{@pick(:shift, 5.0, 5.002)},0]]"
  longitude = @pick(:prime_meridian, 0.0, 0.00000002) * style.units_per_degree()
  meridian = "PRIMEM[\"Greenwich\",{longitude}]"
  radians = if style.in_grads { "0.01570796326794897" } else { "0.0174532925199433" }
  "GEOGCS[\"\",{datum},{meridian},UNIT[\"Angle\",{radians}]]"
}

fn Grid.pick(self, change: Change, usual: F64, moved: F64) -> F64 {
  if @changes.has(change) { moved } else { usual }
}

fn parameter(name: Str, value: F64) -> Text { "PARAMETER[\"{name}\",{value}]" }

fn expected_verdict(left: Grid, right: Grid, same_angle_unit: Bool) -> Verdict {
  unshared = Change.all.filter(change => left.changes.has(change) != right.changes.has(change))
  are_listed = left.datum != :unlisted and right.datum != :unlisted
  if unshared.any(change => change != :extension) { return :different }
  if are_listed and left.datum != right.datum { return :different }
  if not are_listed or unshared.has(:extension) { return :undecidable }

  // The extension might hold an angle.
  if left.changes.has(:extension) and not same_angle_unit { :undecidable } else { :equivalent }
}

fn check(left: Grid, left_style: Style, right: Grid, right_style: Style) {
  known = Aliases.standard_and(alias_list)
  first = reader.read_systems(left.text(left_style), known)
  second = reader.read_systems(right.text(right_style), known)
  expected = expected_verdict(left, right, left_style.in_grads == right_style.in_grads)
  expect compare.compare(first, second).verdict == expected
  expect compare.compare(second, first).verdict == expected
}

test "style never changes the verdict" (
  grid: Grid,
  other_datum: Datum?,
  added: Change?,
  left_style: Style,
  right_style: Style,
) {
  var other = Grid { datum: other_datum else grid.datum, changes: grid.changes }
  if added is some(change) { other.changes.push(change) }
  check(grid, left_style, other, right_style)
}

test "each change is noticed by itself" {
  plain = Style { is_esri: false, in_grads: false, letter_case: :mixed, order_seed: 1 }
  other = Style { is_esri: true, in_grads: each(false, true), letter_case: :upper, order_seed: 2 }
  check(
    Grid { datum: :listed, changes: [] },
    plain,
    Grid { datum: :listed, changes: [each(Change.all)] },
    other,
  )
}
