// The nodes of a definition that aren't interpreted, and so have to be kept as extras. Each list of
// keywords here names nodes whose contents the other terms account for.
part of readings

// This is an extra without its source, which is only for showing.
pub spec fn said_by(extras: [Extra]) -> [(Topic, Text)] {
  extras.map(extra => (extra.topic, extra.contents))
}

// A label says nothing but its code.
spec fn is_label(node: Node) -> Bool {
  node.keyword == "AUTHORITY"
    and node.items.size == 2
    and every item in node.items { item is not :node(_) }
}

pub spec fn stray(item: Item, place: Place, interpreted: [Str]) -> [(Topic, Text)] {
  :node(node) = item else return []
  if is_label(node) or interpreted.has(node.keyword) { return [] }
  [(:element(node.keyword, place), elements.fingerprint(node))]
}

// These are all the nodes directly inside a node, but for labels and those that are interpreted.
pub spec fn other_nodes(node: Node?, place: Place, interpreted: [Str]) -> [(Topic, Text)] {
  opaque

  parent = node else return []
  parent.items.flat_map(item => stray(item, place, interpreted))
}

pub spec fn strays(node: Node?, place: Place) -> [(Topic, Text)] { other_nodes(node, place, []) }

// These are the strays in a node's first few axes.
pub spec fn axis_extras(parent: Node, count: Int) -> [(Topic, Text)] {
  decreases max(count, 0)

  index = Size.of(count - 1) else return []
  axis_extras(parent, index)
    + strays(nodes_in(parent, "AXIS").get(index), :axis(index, parent.keyword))
}

pub spec fn all_axis_extras(parent: Node) -> [(Topic, Text)] {
  axis_extras(parent, nodes_in(parent, "AXIS").size)
}

pub spec fn datum_extras(node: Node?) -> [(Topic, Text)] {
  datum = node else return []
  other_nodes(datum, :datum, ["SPHEROID", "TOWGS84"])
    + strays(only(datum, "SPHEROID"), :part(:ellipsoid))
    + strays(only(datum, "TOWGS84"), :part(:wgs84_shift))
}

// Any type but the usual one, 2005, counts as an extra.
pub spec fn typed_datum_extras(node: Node?) -> [(Topic, Text)] {
  datum = node else return []
  strays(datum, :datum)
    + if name_and_number_in(datum) is some((_, number)) and number != 2005.0 {
      [(:datum_type, elements.spelling(number))]
    } else {
      []
    }
}

pub spec fn earth_extras(parent: Node) -> [(Topic, Text)] {
  datum_extras(only(parent, "DATUM")) + strays(only(parent, "PRIMEM"), :part(:prime_meridian))
}

pub spec fn base_extras(node: Node?) -> [(Topic, Text)] {
  base = node else return []
  other_nodes(base, :base, ["DATUM", "PRIMEM", "UNIT", "AXIS"])
    + strays(only(base, "UNIT"), :base_unit)
    + earth_extras(base)
    + all_axis_extras(base)
}

// An unfamiliar parameter is an extra as a whole.
pub spec fn parameter_extras(
  node: Node,
  meters_per_unit: F64,
  degrees_per_unit: F64,
  known: Aliases,
) -> [(Topic, Text)] {
  opaque

  meaning = parameter_in(node, known) else return []
  part = part_named(meaning, known)
    else return [(:parameter(meaning), elements.nameless_fingerprint(node))]
  distance = parameter_distance(node, part, meters_per_unit, degrees_per_unit) else return []
  strays(node, :parameter(part, distance))
}

pub spec fn extras_in_parameters(
  parameters: [Node],
  node: Node,
  meters_per_unit: F64,
  degrees_per_unit: F64,
  known: Aliases,
) -> [(Topic, Text)] {
  parameters.flat_map(
    each => extras_in_parameter(each, node, meters_per_unit, degrees_per_unit, known)
  )
}

pub spec fn extras_in_parameter(
  parameter: Node,
  node: Node,
  meters_per_unit: F64,
  degrees_per_unit: F64,
  known: Aliases,
) -> [(Topic, Text)] {
  opaque

  if is_direction(parameter, node, known) { return strays(parameter, :direction) }
  parameter_extras(parameter, meters_per_unit, degrees_per_unit, known)
}

pub spec fn interpreted_in(node: Node) -> [Str] {
  match node.keyword {
    "PROJCS" => ["GEOGCS", "PROJECTION", "PARAMETER", "UNIT", "AXIS"]
    "VERTCS" if nodes_in(node, "VDATUM").size > 0 => ["VDATUM", "PARAMETER", "UNIT", "AXIS"]
    "VERTCS" => ["DATUM", "PARAMETER", "UNIT", "AXIS"]
    "VERT_CS" => ["VERT_DATUM", "UNIT", "AXIS"]
    "LOCAL_CS" => ["LOCAL_DATUM", "UNIT", "AXIS"]
    else => ["DATUM", "PRIMEM", "UNIT", "AXIS"]
  }
}

// These are the extras in a system's unit, base, datum and projection.
pub spec fn inner_extras(node: Node) -> [(Topic, Text)] {
  match node.keyword {
    "PROJCS" => unit_extras(node)
      + base_extras(only(node, "GEOGCS"))
      + strays(only(node, "PROJECTION"), :projection)
    "VERTCS" if nodes_in(node, "VDATUM").size > 0 =>
      strays(only(node, "VDATUM"), :datum) + unit_extras(node)
    "VERTCS" => datum_extras(only(node, "DATUM")) + unit_extras(node)
    "VERT_CS" => unit_extras(node) + typed_datum_extras(only(node, "VERT_DATUM"))
    "LOCAL_CS" => unit_extras(node) + typed_datum_extras(only(node, "LOCAL_DATUM"))
    else => unit_extras(node) + earth_extras(node)
  }
}

spec fn unit_extras(node: Node) -> [(Topic, Text)] { strays(only(node, "UNIT"), :unit) }

// These are the meters and the degrees in a system's units, if its parameters are interpreted.
pub spec fn parameter_units(node: Node) -> (F64, F64)? {
  meters = try unit_size_in(node)
  match node.keyword {
    "PROJCS" => (meters, (try unit_size_in(try only(node, "GEOGCS"))).to_degrees())
    "VERTCS" => (meters, 1.0)
    else => none
  }
}

pub spec fn all_parameter_extras(node: Node, known: Aliases) -> [(Topic, Text)] {
  (meters, degrees) = parameter_units(node) else return []
  extras_in_parameters(nodes_in(node, "PARAMETER"), node, meters, degrees, known)
}

pub spec fn extras_in(node: Node, known: Aliases) -> [(Topic, Text)] {
  other_nodes(node, :system, interpreted_in(node))
    + all_axis_extras(node)
    + inner_extras(node)
    + all_parameter_extras(node, known)
}

// This says that a step of the reader has kept these extras, and lost none.
pub spec fn adds(before: [Extra], after: [Extra], added: [(Topic, Text)]) -> Bool {
  said_by(after) == said_by(before) + added
}
