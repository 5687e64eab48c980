// Reads what ties a system to the earth: its datum, ellipsoid and prime meridian.
part of reader

const arcseconds_per_degree = 3600.0

fn read_earth_model(edit system: System, parent: Node, degrees_per_unit: F64, known: Aliases) {
  proved require not system.measures.has(:wgs84_shift)
  claim if succeeds {
    only(plain(parent), "DATUM") is some(datum) and datum_in(datum, known) == system.datum.meaning
  }

  claim if succeeds {
    adds(old system.extras, system.extras, readings.earth_extras(plain(parent)))
  }

  claim if succeeds {
    readings.has_earth_model(system.measures, plain(parent), degrees_per_unit)
  }

  claim differ_only_in(
    [:ellipsoid, :wgs84_shift, :prime_meridian],
    old system.measures,
    system.measures,
  )

  read_datum(edit system, child(parent, "DATUM"), known)
  node = child(parent, "PRIMEM")
  keep_extras(edit system.extras, node, :part(:prime_meridian))
  system.measures[:prime_meridian] = read_meridian(node, degrees_per_unit)
}

// The standard gives this longitude in the system's unit, but GDAL and Esri write degrees.
fn read_meridian(node: Node, degrees_per_unit: F64) -> Measure {
  claim if succeeds {
    readings.is_meridian_in(result, plain(node), degrees_per_unit)
  }

  (_, longitude) = elements.name_and_number(node)
  Measure {
    distances: [distance(node, :angle, longitude * degrees_per_unit)],
    alternative: if ground.distance(:angle, longitude) is some(other) { [other] } else { none },
    source: summary(node),
  }
}

fn read_datum(edit system: System, node: Node, known: Aliases) {
  proved require not system.measures.has(:wgs84_shift)
  claim if succeeds { datum_in(plain(node), known) == system.datum.meaning }
  claim if succeeds { readings.has_datum_numbers(system.measures, plain(node)) }
  claim differ_only_in([:ellipsoid, :wgs84_shift], old system.measures, system.measures)
  claim if succeeds {
    adds(old system.extras, system.extras, readings.datum_extras(plain(node)))
  }

  system.datum = Name { meaning: known.meaning(:datum, elements.name(node)), source: summary(node) }
  keep_extras(edit system.extras, node, :datum, ["SPHEROID", "TOWGS84"])
  read_ellipsoid(edit system, child(node, "SPHEROID"))
  if optional_child(node, "TOWGS84") is some(shift) { read_shift(edit system, shift) }
}

fn read_ellipsoid(edit system: System, node: Node) {
  claim if succeeds {
    holds(system.measures.get(:ellipsoid), readings.ellipsoid_in(plain(node)))
  }

  claim if succeeds {
    adds(old system.extras, system.extras, strays(plain(node), :part(:ellipsoid)))
  }

  claim differ_only_in([:ellipsoid], old system.measures, system.measures)

  [:quoted(_), first, second] =
    elements.values(node) else fail invalid(node, "needs a quoted name and two numbers")

  radius = elements.number(node, first)
  inverse = elements.number(node, second)
  is_sphere = inverse == 0.0
  if radius <= 0.0 or not (is_sphere or inverse > 1.0) { fail elements.out_of_range(node) }

  flattening = if is_sphere { 0.0 } else { 1.0 / inverse }
  keep_extras(edit system.extras, node, :part(:ellipsoid))
  system.measures[:ellipsoid] = Measure {
    distances: [distance(node, :length, radius), distance(node, :flattening, flattening)],
    source: summary(node),
  }
}

// TOWGS84 has three offsets in meters, and may go on to three rotations in arcseconds and a change
// of scale in parts per million.
fn read_shift(edit system: System, node: Node) {
  claim if succeeds {
    readings.is_shift_in(system.measures.get(:wgs84_shift), plain(node))
  }

  claim if succeeds {
    adds(old system.extras, system.extras, strays(plain(node), :part(:wgs84_shift)))
  }

  claim differ_only_in([:wgs84_shift], old system.measures, system.measures)

  values = elements.values(node)
  if values.size is not 3 | 6 | 7 { fail invalid(node, "needs three, six or seven numbers") }

  var distances = List<ground.Micrometers>()
  for at in 0..7 {
    invariant distances.size == at
      and every i in 0..at { readings.shift_distance(plain(node), i) == distances[i] }

    value = if at < values.size { elements.number(node, values[at]) } else { 0.0 }
    prove identical(readings.shift_number(plain(node), at), some(value))
    distances.push(match at {
      0..=2 => distance(node, :length, value)
      3..=5 => distance(node, :angle, value / arcseconds_per_degree)
      else => distance(node, :scale, value / 1e6)
    })
  }

  keep_extras(edit system.extras, node, :part(:wgs84_shift))
  system.measures[:wgs84_shift] = Measure { distances, source: summary(node) }
}
