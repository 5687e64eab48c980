// The numbers that a definition gives, each in its own unit.
part of readings

// This says that a measure has these distances, and no other reading.
pub spec fn holds(measure: Measure?, stated: [Micrometers]?) -> Bool {
  measure is some(given)
    and stated is some(distances)
    and given.distances == distances
    and given.alternative is none
}

// This is in meters or radians.
pub spec fn unit_size_in(parent: Node) -> F64? {
  (try name_and_number_in(try only(parent, "UNIT"))).1
}

pub spec fn unit_in(parent: Node) -> [Micrometers]? {
  [try ground.distance(:unit_size, try unit_size_in(parent))]
}

// An inverse flattening of 0 stands for a sphere.
pub spec fn ellipsoid_in(node: Node) -> [Micrometers]? {
  [:quoted(_), :number(first), :number(second)] = values_in(node) else return none
  (radius, inverse) = (try first.to_float(), try second.to_float())
  flattening = if inverse == 0.0 { 0.0 } else { 1.0 / inverse }
  [try ground.distance(:length, radius), try ground.distance(:flattening, flattening)]
}

// These are three offsets in meters, three rotations in arcseconds and a scale in parts per
// million. Those that are left out are 0.
pub spec fn shift_number(node: Node, at: Int) -> F64? {
  match values_in(node).get(at) {
    none => 0.0
    some(:number(digits)) => digits.to_float()
    some(_) => none
  }
}

pub spec fn shift_distance(node: Node, at: Int) -> Micrometers? {
  value = try shift_number(node, at)
  if at < 3 { return ground.distance(:length, value) }
  if at < 6 {
    ground.distance(:angle, value / 3600.0)
  } else {
    ground.distance(:scale, value / 1e6)
  }
}

pub spec fn is_shift_in(measure: Measure?, node: Node) -> Bool {
  values_in(node).size <= 7
    and measure is some(shift)
    and shift.alternative is none
    and shift.distances.size == 7
    and every at in 0..7 { shift_distance(node, at) == shift.distances[at] }
}

pub spec fn has_datum_numbers(measures: Map<Part, Measure>, datum: Node) -> Bool {
  only(datum, "SPHEROID") is some(spheroid)
    and holds(measures.get(:ellipsoid), ellipsoid_in(spheroid))
    and if only(datum, "TOWGS84") is some(shift) {
      is_shift_in(measures.get(:wgs84_shift), shift)
    } else {
      nodes_in(datum, "TOWGS84").size == 0 and not measures.has(:wgs84_shift)
    }
}

// The alternative is the same number, taken as degrees.
pub spec fn is_meridian_in(measure: Measure?, node: Node, degrees_per_unit: F64) -> Bool {
  measure is some(meridian)
    and name_and_number_in(node) is some((_, longitude))
    and ground.distance(:angle, longitude * degrees_per_unit) is some(distance)
    and meridian.distances == [distance]
    and if ground.distance(:angle, longitude) is some(other) {
      meridian.alternative is some(given) and given == [other]
    } else {
      meridian.alternative is none
    }
}

pub spec fn has_earth_model(
  measures: Map<Part, Measure>,
  parent: Node,
  degrees_per_unit: F64,
) -> Bool {
  only(parent, "DATUM") is some(datum)
    and has_datum_numbers(measures, datum)
    and only(parent, "PRIMEM") is some(meridian)
    and is_meridian_in(measures.get(:prime_meridian), meridian, degrees_per_unit)
}

pub spec fn is_parameter(part: Part) -> Bool {
  part is not :ellipsoid | :wgs84_shift | :prime_meridian | :unit
}

// This is the part that a parameter's name stands for, if it's a familiar one.
pub spec fn part_named(meaning: Meaning?, known: Aliases) -> Part? {
  opaque

  claim if result is some(part) {
    is_parameter(part) and meaning == known.meaning_of_key(:parameter, part.name)
  }

  Part.all.first_where(
    part => is_parameter(part) and meaning == known.meaning_of_key(:parameter, part.name)
  )
}

// A length is in the unit of the coordinates, and an angle in that of the geographic base.
pub spec fn parameter_distance(
  node: Node,
  part: Part,
  meters_per_unit: F64,
  degrees_per_unit: F64,
) -> Micrometers? {
  (_, value) = try name_and_number_in(node)
  match part {
    :false_easting | :false_northing | :vertical_shift =>
      ground.distance(:length, value * meters_per_unit)
    :scale_factor => ground.distance(:scale, value * 1.0)
    else => ground.distance(:angle, value * degrees_per_unit)
  }
}

pub spec fn part_given(parameter: Node, node: Node, known: Aliases) -> Part? {
  if is_direction(parameter, node, known) {
    none
  } else {
    part_named(parameter_in(parameter, known), known)
  }
}

// This says that each familiar parameter is there, and no other. Their order plays no part.
pub spec fn has_parameters(
  measures: Map<Part, Measure>,
  parameters: [Node],
  node: Node,
  meters_per_unit: F64,
  degrees_per_unit: F64,
  known: Aliases,
) -> Bool {
  (every each in parameters {
    if part_given(each, node, known) is some(part) {
      parameter_distance(each, part, meters_per_unit, degrees_per_unit) is some(distance)
        and holds(measures.get(part), [distance])
    }
  })
    and every part: Part {
      if is_parameter(part) and measures.has(part) {
        any each in parameters { part_given(each, node, known) == part }
      }
    }
}

spec fn has_no_earth_model(measures: Map<Part, Measure>) -> Bool {
  not (measures.has(:ellipsoid) or measures.has(:wgs84_shift) or measures.has(:prime_meridian))
}

pub spec fn has_no_parameters(measures: Map<Part, Measure>) -> Bool {
  every part: Part { not (is_parameter(part) and measures.has(part)) }
}

pub spec fn has_its_numbers(system: System, node: Node, known: Aliases) -> Bool {
  opaque

  (measures, parameters) = (system.measures, nodes_in(node, "PARAMETER"))
  size = unit_size_in(node) else return false
  holds(measures.get(:unit), unit_in(node)) and match node.keyword {
    "PROJCS" => only(node, "GEOGCS") is some(inner)
      and unit_size_in(inner) is some(radians)
      and holds(system.base?.unit, unit_in(inner))
      and has_earth_model(measures, inner, radians.to_degrees())
      and has_parameters(measures, parameters, node, size, radians.to_degrees(), known)
    "GEOGCS" => has_earth_model(measures, node, size.to_degrees()) and has_no_parameters(measures)
    "GEOCCS" => has_earth_model(measures, node, 1.0) and has_no_parameters(measures)
    "VERTCS" => has_parameters(measures, parameters, node, size, 1.0, known)
      and if nodes_in(node, "VDATUM").size > 0 {
        has_no_earth_model(measures)
      } else {
        only(node, "DATUM") is some(datum)
          and has_datum_numbers(measures, datum)
          and not measures.has(:prime_meridian)
      }
    else => has_no_earth_model(measures) and has_no_parameters(measures)
  }
}

// This says that a step of the reader has changed no numbers but these.
pub spec fn differ_only_in(
  parts: [Part],
  before: Map<Part, Measure>,
  after: Map<Part, Measure>,
) -> Bool {
  every part: Part { parts.has(part) or after.get(part) == before.get(part) }
}

pub spec fn differ_only_in_parameters(
  before: Map<Part, Measure>,
  after: Map<Part, Measure>,
) -> Bool {
  every part: Part { is_parameter(part) or after.get(part) == before.get(part) }
}
