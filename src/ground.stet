// Converts each kind of number in a definition to one shared unit, the distance that it amounts to
// on the ground, so that one tolerance serves for them all.
const max_exact_float = 1 << 53  // Beyond this, a float can't hold every whole number.

pub type Micrometers = Int where -max_exact_float <= it <= max_exact_float

pub type Quantity =
  | length      // in meters
  | angle       // in degrees
  | scale       // as a ratio
  | flattening  // as a ratio, and not its inverse
  | unit_size   // in meters or radians

const tolerance = 100
const per_meter = 1_000_000
const per_degree = 111_320 * per_meter
const half_turn = 180 * per_degree
const earth_radius = 6_378_137 * per_meter

pub const true_scale: Micrometers = half_turn  // This is the distance for a scale of 1.

// A degree is 111,320 m, and a scale or a unit is judged over 180 of those.
spec fn value_in_micrometers(quantity: Quantity, value: F64) -> F64 {
  match quantity {
    :length => value * 1e6
    :angle => value * 111_320e6
    :scale => value * 20_037_600e6
    :flattening => value * 6_378_137e6
    :unit_size => value.ln() * 20_037_600e6
  }
}

// Returns none if the value is too large to be compared within the tolerance.
pub fn distance(quantity: Quantity, value: F64) -> Micrometers? {
  claim result == value_in_micrometers(quantity, value).round().to_int(-(1 << 53), 1 << 53)

  // A scale or a unit multiplies coordinates, so it's judged half way around the earth. Two units
  // differ by their ratio, which is the difference of their logarithms.
  exact = match quantity {
    :length => value * F64(per_meter)
    :angle => value * F64(per_degree)
    :scale => value * F64(half_turn)
    :flattening => value * F64(earth_radius)
    :unit_size => value.ln() * F64(half_turn)
  }

  exact.round().to_int(-max_exact_float, max_exact_float)
}

// This is the reverse of `distance`, apart from its rounding.
pub fn value_of(quantity: Quantity, micrometers: Micrometers) -> F64 {
  match quantity {
    :length => F64(micrometers) / F64(per_meter)
    :angle => F64(micrometers) / F64(per_degree)
    :scale => F64(micrometers) / F64(half_turn)
    :flattening => F64(micrometers) / F64(earth_radius)
    :unit_size => (F64(micrometers) / F64(half_turn)).exp()
  }
}

// This says that no pair of distances is more than 0.1 mm apart.
pub spec fn are_within_tolerance(left: [Micrometers], right: [Micrometers]) -> Bool {
  left.size == right.size and every i in 0..left.size { -100 <= left[i] - right[i] <= 100 }
}

pub fn agree(left: [Micrometers], right: [Micrometers]) -> Bool {
  claim result == are_within_tolerance(left, right)

  if left.size != right.size { return false }
  for i in 0..left.size {
    if (left[i] - right[i]).abs() > tolerance { return false }
  }

  true
}

// This says the same of places on the equator, which is 360 degrees of 111,320 m around.
pub spec fn are_within_tolerance_on_equator(left: [Micrometers], right: [Micrometers]) -> Bool {
  left.size == right.size and every i in 0..left.size {
    (left[i] - right[i]).floor_mod(40_075_200_000_000) <= 100
      or (right[i] - left[i]).floor_mod(40_075_200_000_000) <= 100
  }
}

// It's the gap that's reduced by whole turns, and not each angle, or two that lie on either side
// of 180 degrees would end up a turn apart.
pub fn agree_up_to_turns(left: [Micrometers], right: [Micrometers]) -> Bool {
  claim result == are_within_tolerance_on_equator(left, right)

  if left.size != right.size { return false }
  for i in 0..left.size {
    gap = (left[i] - right[i] + half_turn).floor_mod(2 * half_turn) - half_turn
    if gap.abs() > tolerance { return false }
  }

  true
}
