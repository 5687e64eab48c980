// Reads a projected system: its base, its method and its parameters.
part of reader

const conic_projections: List<Str> = [
  "Lambert_Conformal_Conic_2SP", "Albers_Conic_Equal_Area", "Equidistant_Conic",
]

fn read_projected(node: Node, known: Aliases) -> System {
  proved require keyword(node) == "PROJCS"
  claim if succeeds { is_read_from(result, node, known) }

  var system = start_system(:projected, node, ["GEOGCS", "PROJECTION", "PARAMETER", "UNIT", "AXIS"])
  meters_per_unit = read_coordinate_unit(edit system, node)
  degrees_per_unit = read_base(edit system, child(node, "GEOGCS"), known)

  method = child(node, "PROJECTION")
  meaning = known.meaning(:projection, elements.name(method))
  system.projection = Name { meaning, source: summary(method) }
  system.is_conic = conic_projections.any(name => known.meaning(:projection, name) == meaning)
  keep_extras(edit system.extras, method, :projection)

  read_parameters(edit system, node, meters_per_unit, degrees_per_unit, known)

  // The whole claim is too much for one search.
  prove readings.has_its_names(system, plain(node), known)
  prove readings.has_its_axes(system, plain(node), known)
  prove readings.has_its_numbers(system, plain(node), known)
  prove said_by(system.extras) == readings.extras_in(plain(node), known)
  system
}

// Returns the size of the base's unit in degrees.
fn read_base(edit system: System, node: Node, known: Aliases) -> F64 {
  proved require not system.measures.has(:wgs84_shift)
  claim if succeeds {
    only(plain(node), "DATUM") is some(datum) and datum_in(datum, known) == system.datum.meaning
  }

  claim if succeeds { name_in(plain(node)) is not none }

  claim if succeeds {
    adds(old system.extras, system.extras, readings.base_extras(plain(node)))
  }

  claim if succeeds {
    readings.unit_size_in(plain(node)) is some(radians)
      and identical(result, radians.to_degrees())
      and holds(system.base?.unit, readings.unit_in(plain(node)))
      and readings.has_earth_model(system.measures, plain(node), result)
  }

  claim differ_only_in(
    [:ellipsoid, :wgs84_shift, :prime_meridian],
    old system.measures,
    system.measures,
  )

  claim if succeeds {
    system.base is some(base) and readings.are_given_axes(base.axes, plain(node))
  }

  _ = elements.name(node)
  keep_extras(edit system.extras, node, :base, geographic_parts)
  (unit, radians) = read_unit(edit system, node, :base_unit)
  read_earth_model(edit system, node, radians.to_degrees(), known)

  given_axes = read_axes(edit system, node, :geographic)
  system.base = Base { source: summary(node), unit, axes: given_axes }
  radians.to_degrees()
}
