// Reads the systems that a definition describes, and converts their numbers to shared units.
import scan
import ./aliases { Aliases, Meaning }
import ./axes { Axis, Direction }
import ./elements { child, distance, invalid, keyword, optional_child, summary }
import ./ground
import ./systems { Axes, Base, Extra, Kind, Measure, Name, Part, System, Topic }
import ./wkt { Node }

const arcseconds_per_degree = 3600.0
const geographic_parts: List<Str> = ["DATUM", "PRIMEM", "UNIT", "AXIS"]

// In these, it doesn't matter which standard parallel is called the first.
const conic_projections: List<Str> = [
  "Lambert_Conformal_Conic_2SP", "Albers_Conic_Equal_Area", "Equidistant_Conic",
]

pub fn read_systems(text: Str, known: Aliases) -> List<System> {
  wkt.parse(text).map(node => read_system(node, known)) catch elements.Invalid(problem) {
    fail scan.new(text).error_at(problem.offset, problem.message)
  }
}

fn read_system(node: Node, known: Aliases) -> System {
  match keyword(node) {
    "PROJCS" => read_projected(node, known)
    "GEOGCS" => read_geographic(node, known)
    "GEOCCS" => read_geocentric(node, known)
    "GEOGCRS" | "GEODCRS" | "PROJCRS" | "VERTCRS" | "ENGCRS" | "COMPOUNDCRS" | "BOUNDCRS" => {
      fail invalid(node, "is WKT 2, and only WKT 1 can be compared")
    }
    else => fail invalid(node, "isn't a kind of coordinate system that can be compared")
  }
}

fn start_system(kind: Kind, node: Node, interpreted: [Str]) -> System {
  _ = elements.name(node)
  var system = System { kind, source: summary(node), axes: default_axes(kind) }
  keep_extras(edit system, node, "the system", interpreted)
  if read_axes(edit system, node, kind) is some(given) { system.axes = given }
  system
}

fn read_projected(node: Node, known: Aliases) -> System {
  var system = start_system(:projected, node, ["GEOGCS", "PROJECTION", "PARAMETER", "UNIT", "AXIS"])
  meters_per_unit = read_coordinate_unit(edit system, node)
  degrees_per_unit = read_base(edit system, child(node, "GEOGCS"), known)

  method = child(node, "PROJECTION")
  meaning = known.meaning(:projection, elements.name(method))
  system.projection = Name { meaning, source: summary(method) }
  keep_extras(edit system, method, "the projection")

  var seen = Set<Meaning>()
  for parameter in elements.children(node, "PARAMETER") {
    (name, _) = elements.name_and_number(parameter)
    if not seen.add(known.meaning(:parameter, name)) {
      fail invalid(parameter, "\"{name}\" is given twice, under this name or an alias")
    }

    read_parameter(edit system, parameter, meters_per_unit, degrees_per_unit, known)
  }

  if conic_projections.any(name => known.meaning(:projection, name) == meaning) {
    sort_standard_parallels(edit system.measures)
  }

  system
}

// Returns the size of the base's unit in degrees.
fn read_base(edit system: System, node: Node, known: Aliases) -> F64 {
  _ = elements.name(node)
  keep_extras(edit system, node, "the geographic base", geographic_parts)
  (unit, radians) = read_unit(edit system, node, "the unit of angles")
  read_earth_model(edit system, node, radians.to_degrees(), known)

  given_axes = read_axes(edit system, node, :geographic)
  system.base = Base { source: summary(node), unit, axes: given_axes }
  radians.to_degrees()
}

fn read_parameter(
  edit system: System,
  node: Node,
  meters_per_unit: F64,
  degrees_per_unit: F64,
  known: Aliases,
) {
  (name, value) = elements.name_and_number(node)
  meaning = known.meaning(:parameter, name)
  for part in Part.all {
    quantity = part.parameter else continue
    if known.meaning(:parameter, part.name) != meaning { continue }

    (factor, shared_unit) = match quantity {
      :length => (meters_per_unit, "meters")
      :angle | :longitude => (degrees_per_unit, "degrees")
      :scale | :flattening | :unit_size => (1.0, "")
    }

    converted = value * factor
    distances: List<ground.Micrometers> = [distance(node, quantity, converted)]
    var source = summary(node)
    if not factor.is_near(1.0, 1e-12) { source.add(" = {converted.round_to(10)} {shared_unit}") }
    system.measures[part] = Measure { distances, source }
    keep_extras(edit system, node, "the {part.title}")
    return
  }

  // The name is left out of the contents, since the topic already has its meaning.
  rest = Node { ..node, items: node.items.filter(item => item is not :quoted(_)) }
  keep_extra(
    edit system,
    :parameter(meaning),
    elements.evened_out(rest).print(:one_line),
    node.print(:one_line),
  )
}

fn sort_standard_parallels(edit measures: Map<Part, Measure>) {
  first = measures.get(:standard_parallel_1) else return
  second = measures.get(:standard_parallel_2) else return
  if first.distances > second.distances {
    measures[:standard_parallel_1] = second
    measures[:standard_parallel_2] = first
  }
}

fn read_geographic(node: Node, known: Aliases) -> System {
  var system = start_system(:geographic, node, geographic_parts)
  degrees_per_unit = read_coordinate_unit(edit system, node).to_degrees()
  read_earth_model(edit system, node, degrees_per_unit, known)
  system
}

fn read_geocentric(node: Node, known: Aliases) -> System {
  var system = start_system(:geocentric, node, geographic_parts)
  _ = read_coordinate_unit(edit system, node)
  read_earth_model(edit system, node, 1.0, known)
  system
}

// These are the standard's, for a system that has no AXIS.
table default_directions(kind: Kind) -> List<Direction> {
  :projected or :geographic => [:east, :north]
  :geocentric               => [:other, :east, :north]
}

table allows_axis_count(kind: Kind, count: Int) -> Bool {
  :projected or :geographic | 2..=3 => true
  :geocentric               | 3     => true
  _                         | _     => false
}

fn default_axes(kind: Kind) -> Axes {
  directions = default_directions(kind)
  words = directions.map(direction => direction.name.upper_ascii()).join(", ")
  Axes {
    list: directions.map(direction => Axis { name: "", direction }),
    source: "(not given, which means {words})",
  }
}

fn read_axes(edit system: System, parent: Node, kind: Kind) -> Axes? {
  nodes = elements.children(parent, "AXIS")
  if nodes.is_empty() { return none }
  if not allows_axis_count(kind, nodes.size) {
    fail invalid(parent, "can't have {nodes.size.with_noun("axis", "axes")}")
  }

  for at, node in nodes {
    keep_extras(edit system, node, "axis {at + 1} of {keyword(parent)}")
  }

  Axes { list: nodes.map(read_axis), source: nodes.map(summary).join(",") }
}

fn read_axis(node: Node) -> Axis {
  [:quoted(name), :word(word)] =
    elements.values(node) else fail invalid(node, "needs a quoted name and a direction")

  // Older versions of GDAL write UNKNOWN for OTHER.
  spelling = if word.equals_no_case_ascii("unknown") { "other" } else { word.lower_ascii() }
  direction = Direction.from_name(spelling) else fail invalid(node, "can't point {word}")
  Axis { name: aliases.name_key(name), direction }
}

// Returns the unit's size, in meters or radians.
fn read_coordinate_unit(edit system: System, parent: Node) -> F64 {
  (unit, size) = read_unit(edit system, parent, "the unit")
  system.measures[:unit] = unit
  size
}

fn read_unit(edit system: System, parent: Node, place: Str) -> (Measure, F64) {
  node = child(parent, "UNIT")
  (_, size) = elements.name_and_number(node)
  keep_extras(edit system, node, place)
  (Measure { distances: [distance(node, :unit_size, size)], source: summary(node) }, size)
}

fn read_earth_model(edit system: System, parent: Node, degrees_per_unit: F64, known: Aliases) {
  read_datum(edit system, child(parent, "DATUM"), known)

  // The standard gives this longitude in the system's unit, but GDAL and Esri write degrees.
  node = child(parent, "PRIMEM")
  (_, longitude) = elements.name_and_number(node)
  keep_extras(edit system, node, "the prime meridian")
  system.measures[:prime_meridian] = Measure {
    distances: [distance(node, :longitude, longitude * degrees_per_unit)],
    alternative: [distance(node, :longitude, longitude)],
    source: summary(node),
  }
}

fn read_datum(edit system: System, node: Node, known: Aliases) {
  system.datum = Name { meaning: known.meaning(:datum, elements.name(node)), source: summary(node) }
  keep_extras(edit system, node, "the datum", ["SPHEROID", "TOWGS84"])
  read_ellipsoid(edit system, child(node, "SPHEROID"))
  if optional_child(node, "TOWGS84") is some(shift) { read_shift(edit system, shift) }
}

fn read_ellipsoid(edit system: System, node: Node) {
  [:quoted(_), first, second] =
    elements.values(node) else fail invalid(node, "needs a quoted name and two numbers")

  radius = elements.number(node, first)
  inverse = elements.number(node, second)
  is_sphere = inverse == 0.0
  if radius <= 0.0 or not (is_sphere or inverse > 1.0) { fail elements.out_of_range(node) }

  flattening = if is_sphere { 0.0 } else { 1.0 / inverse }
  keep_extras(edit system, node, "the ellipsoid")
  system.measures[:ellipsoid] = Measure {
    distances: [distance(node, :length, radius), distance(node, :flattening, flattening)],
    source: summary(node),
  }
}

// TOWGS84 has three offsets in meters, and may go on to three rotations in arcseconds and a change
// of scale in parts per million.
fn read_shift(edit system: System, node: Node) {
  var numbers = elements.values(node).map(value => elements.number(node, value))
  if numbers.size is not 3 | 6 | 7 { fail invalid(node, "needs three, six or seven numbers") }
  numbers.grow_to(7, 0.0)

  offsets = numbers[..3].map(meters => distance(node, :length, meters))
  rotations = numbers[3..6].map(seconds => distance(node, :angle, seconds / arcseconds_per_degree))
  scale = distance(node, :scale, numbers[6] / 1e6)
  keep_extras(edit system, node, "the shift to WGS 84")
  system.measures[:wgs84_shift] = Measure {
    distances: offsets + rotations + [scale],
    source: summary(node),
  }
}

// Keeps each node inside `parent` that the caller doesn't interpret. An authority code is only a
// label.
fn keep_extras(edit system: System, parent: Node, place: Str, interpreted: [Str] = []) {
  for item in parent.items {
    :node(node) = item else continue
    word = keyword(node)
    if word == "AUTHORITY" or interpreted.has(word) { continue }
    contents = elements.evened_out(node).print(:one_line)
    keep_extra(edit system, :element("{word} in {place}"), contents, node.print(:one_line))
  }
}

fn keep_extra(edit system: System, topic: Topic, contents: Str, source: Str) {
  edit extra = system.extras.get_or_insert(topic, Extra { contents: Set(), source: "" })
  extra.contents.add(contents)
  if not extra.source.is_empty() { extra.source.push(',') }
  extra.source.add(source)
}
