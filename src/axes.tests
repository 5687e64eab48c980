// Reads a list such as "x east, y north".
fn axes(text: Str) -> List<Axis> {
  text.split_text(", ").map(axis => {
    (name, some(word)) = axis.cut(' ') else panic("an axis has a name and a direction")
    Axis { name, direction: Direction.from_name(word) else panic("the direction is known") }
  })
}

fn relation(left: Str, right: Str) -> Relation {
  expect relate(axes(left), axes(right)) == relate(axes(right), axes(left))
  relate(axes(left), axes(right))
}

test "directions decide, where they can" {
  expect relation("x east, y north", "easting east, northing north") == :same
  expect relation("x east, y north", "x north, y east") == :swapped
  expect relation("x east, y north", "y north, x east") == :swapped
  expect relation("x east, y north", "x west, y south") == :redirected
  expect relation("x east, y north", "x east, y north, z up") == :other_count
}

test "names that change places are swapped axes too" {
  expect relation("x east, y north", "y east, x north") == :swapped
  expect relation("e south, n south", "n south, e south") == :swapped
  expect relation("x other, y other, z other", "y other, z other, x other") == :swapped
}

test "axes that their directions don't identify have to be alike" {
  expect relation("e south, n south", "e south, n south") == :same
  expect relation("e south, n south", "x south, y south") == :unclear
  expect relation("x east, y north", "x other, y other") == :unclear
}
