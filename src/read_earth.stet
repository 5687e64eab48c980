// Reads what ties a system to the earth: its datum, ellipsoid and prime meridian.
part of reader

const arcseconds_per_degree = 3600.0

fn read_earth_model(edit system: System, parent: Node, degrees_per_unit: F64, known: Aliases) {
  claim if succeeds {
    only(plain(parent), "DATUM") is some(datum) and datum_in(datum, known) == system.datum.meaning
  }

  read_datum(edit system, child(parent, "DATUM"), known)

  // The standard gives this longitude in the system's unit, but GDAL and Esri write degrees.
  node = child(parent, "PRIMEM")
  (_, longitude) = elements.name_and_number(node)
  keep_extras(edit system, node, :part(:prime_meridian))
  system.measures[:prime_meridian] = Measure {
    distances: [distance(node, :angle, longitude * degrees_per_unit)],
    alternative: if ground.distance(:angle, longitude) is some(other) { [other] } else { none },
    source: summary(node),
  }
}

fn read_datum(edit system: System, node: Node, known: Aliases) {
  claim if succeeds { datum_in(plain(node), known) == system.datum.meaning }

  system.datum = Name { meaning: known.meaning(:datum, elements.name(node)), source: summary(node) }
  keep_extras(edit system, node, :datum, ["SPHEROID", "TOWGS84"])
  read_ellipsoid(edit system, child(node, "SPHEROID"))
  if optional_child(node, "TOWGS84") is some(shift) { read_shift(edit system, shift) }
}

fn read_ellipsoid(edit system: System, node: Node) {
  [:quoted(_), first, second] =
    elements.values(node) else fail invalid(node, "needs a quoted name and two numbers")

  radius = elements.number(node, first)
  inverse = elements.number(node, second)
  is_sphere = inverse == 0.0
  if radius <= 0.0 or not (is_sphere or inverse > 1.0) { fail elements.out_of_range(node) }

  flattening = if is_sphere { 0.0 } else { 1.0 / inverse }
  keep_extras(edit system, node, :part(:ellipsoid))
  system.measures[:ellipsoid] = Measure {
    distances: [distance(node, :length, radius), distance(node, :flattening, flattening)],
    source: summary(node),
  }
}

// TOWGS84 has three offsets in meters, and may go on to three rotations in arcseconds and a change
// of scale in parts per million.
fn read_shift(edit system: System, node: Node) {
  var numbers = elements.values(node).map(value => elements.number(node, value))
  if numbers.size is not 3 | 6 | 7 { fail invalid(node, "needs three, six or seven numbers") }
  numbers.grow_to(7, 0.0)

  offsets = numbers[..3].map(meters => distance(node, :length, meters))
  rotations = numbers[3..6].map(seconds => distance(node, :angle, seconds / arcseconds_per_degree))
  scale = distance(node, :scale, numbers[6] / 1e6)
  keep_extras(edit system, node, :part(:wgs84_shift))
  system.measures[:wgs84_shift] = Measure {
    distances: offsets + rotations + [scale],
    source: summary(node),
  }
}
