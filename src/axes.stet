// The axes of a coordinate system, and how two lists of them relate.
import ./axis_promises { are_exchanged, are_out_of_place, axes_differ, axes_match }

pub type Direction = north | south | east | west | up | down | other

// The two names that have several spellings, such as E, East and Longitude.
pub type CommonName = easting | northing

pub table common_name_of(name_key: Str) -> CommonName? {
  "e" or "east" or "easting" or "lon" or "long" or "longitude" => :easting
  "n" or "north" or "northing" or "lat" or "latitude" => :northing
  else => none
}

pub data Axis {
  name: Text,  // This is a `name_key`. It's empty for an axis that a file leaves to the default.
  direction: Direction,
  common_name: CommonName? = none,  // This can show a swap, but never that two axes match.
}

pub type Relation = same | unclear | swapped | redirected | other_count

pub fn relate(left: [Axis], right: [Axis]) -> Relation {
  claim if are_exchanged(left, right) { result == :swapped }
  claim (result == :swapped) == are_out_of_place(left, right)
  claim if left == right { result == :same }
  claim (result == :same) == axes_match(left, right)
  claim (result is :swapped | :redirected | :other_count) == axes_differ(left, right)

  if left.size != right.size { return :other_count }

  for from in 0..left.size {
    invariant every i in 0..from {
      every j in 0..left.size { not has_moved(left, right, i, j) }
    }

    for to in 0..left.size {
      if has_moved(left, right, from, to) { return :swapped }
    }
  }

  for at in 0..left.size {
    if are_at_odds(left[at].direction, right[at].direction) { return :redirected }
  }

  // Some directions don't identify an axis, as when both of a polar grid's point south.
  for at in 0..left.size {
    is_identified = has_own_direction(left, at) and has_own_direction(right, at)
    are_alike = left[at].name == right[at].name and left[at].direction == right[at].direction
    if not is_identified and not are_alike { return :unclear }
  }

  :same
}

// Returns whether a name or a direction is at `from` on the left, and at `to` on the right instead.
// Names count too, since a column that's headed X is read by its name. They count as spelled even
// if they have a common name, which wouldn't show that E and Lon have changed places.
fn has_moved(left: [Axis], right: [Axis], from: Size, to: Size) -> Bool {
  Axis { name, direction, common_name } = left[from]
  has_name_moved =
    name != "" and name == right[to].name and name != right[from].name and name != left[to].name
  has_common_name_moved = common_name is not none
    and common_name == right[to].common_name
    and common_name != right[from].common_name
    and common_name != left[to].common_name
  has_direction_moved = direction != :other
    and direction == right[to].direction
    and direction != right[from].direction
    and direction != left[to].direction
  has_name_moved or has_common_name_moved or has_direction_moved
}

fn are_at_odds(a: Direction, b: Direction) -> Bool { a != b and a != :other and b != :other }

fn has_own_direction(axes: [Axis], at: Size) -> Bool {
  direction = axes[at].direction
  direction != :other and axes.count(axis => axis.direction == direction) == 1
}
