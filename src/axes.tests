// Reads a list such as "x east, y north".
fn axes(text: Str) -> List<Axis> {
  text.split_text(", ").map(axis => {
    (name, some(word)) = axis.cut(' ') else panic("an axis has a name and a direction")
    direction = Direction.from_name(word) else panic("the direction is known")
    Axis { name, direction, common_name: common_name_of(name) }
  })
}

fn relation(left: Str, right: Str) -> Relation {
  expect relate(axes(left), axes(right)) == relate(axes(right), axes(left))
  relate(axes(left), axes(right))
}

test "directions decide, where they can" {
  expect relation("x east, y north", "easting east, northing north") == :same
  expect relation("x east, y north", "x north, y east") == :swapped
  expect relation("x east, y north", "y north, x east") == :swapped
  expect relation("x east, y north", "x west, y south") == :redirected
  expect relation("x east, y north", "x east, y north, z up") == :other_count
}

test "names that change places are swapped axes too" {
  expect relation("x east, y north", "y east, x north") == :swapped
  expect relation("e south, n south", "n south, e south") == :swapped
  expect relation("x other, y other, z other", "y other, z other, x other") == :swapped
}

test "names change places in any of their spellings" {
  east = each("e", "east", "easting", "lon", "long", "longitude")
  north = each("n", "north", "northing", "lat", "latitude")
  misnamed = "{north} east, {east} north"
  expect relation("{east} east, {north} north", "e east, n north") == :same
  expect relation(misnamed, each("e east, n north", "lon east, y north", "x east, lat north"))
    == :swapped
  expect relation(misnamed, each("x east, y north", "east_m east, north_m north")) == :same
}

test "two spellings of a name can change places, and don't make axes match" {
  expect relation("e east, lon north", "lon east, e north") == :swapped
  expect relation("e south, n south", "easting south, northing south") == :unclear
}

test "axes that their directions don't identify have to be alike" {
  expect relation("e south, n south", "e south, n south") == :same
  expect relation("e south, n south", "x south, y south") == :unclear
  expect relation("x east, y north", "x other, y other") == :unclear
}
