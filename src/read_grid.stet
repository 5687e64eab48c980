// Reads a projected system: its base, its method and its parameters.
part of reader

const conic_projections: List<Str> = [
  "Lambert_Conformal_Conic_2SP", "Albers_Conic_Equal_Area", "Equidistant_Conic",
]

fn read_projected(node: Node, known: Aliases) -> System {
  proved require keyword(node) == "PROJCS"
  claim if succeeds { has_its_names(result, plain(node), known) }
  claim if succeeds { has_its_axes(result, plain(node), known) }
  claim if succeeds { has_its_numbers(result, plain(node), known) }

  var system = start_system(:projected, node, ["GEOGCS", "PROJECTION", "PARAMETER", "UNIT", "AXIS"])
  meters_per_unit = read_coordinate_unit(edit system, node)
  degrees_per_unit = read_base(edit system, child(node, "GEOGCS"), known)

  method = child(node, "PROJECTION")
  meaning = known.meaning(:projection, elements.name(method))
  system.projection = Name { meaning, source: summary(method) }
  system.is_conic = conic_projections.any(name => known.meaning(:projection, name) == meaning)
  keep_extras(edit system, method, :projection)

  parameters = distinct_parameters(node, known)
  spec given = nodes_in(plain(node), "PARAMETER")
  spec before = system.measures
  for at, parameter in parameters {
    invariant readings.has_parameters(
      system.measures,
      given[..at],
      plain(node),
      meters_per_unit,
      degrees_per_unit,
      known,
    )
    invariant every part: Part {
      readings.is_parameter(part) or system.measures.get(part) == before.get(part)
    }

    read_parameter(edit system, parameter, meters_per_unit, degrees_per_unit, known)
  }

  system
}

// Returns the size of the base's unit in degrees.
fn read_base(edit system: System, node: Node, known: Aliases) -> F64 {
  proved require not system.measures.has(:wgs84_shift)
  claim if succeeds {
    only(plain(node), "DATUM") is some(datum) and datum_in(datum, known) == system.datum.meaning
  }

  claim if succeeds {
    readings.unit_size_in(plain(node)) is some(radians)
      and identical(result, radians.to_degrees())
      and holds(system.base?.unit, readings.unit_in(plain(node)))
      and readings.has_earth_model(system.measures, plain(node), result)
  }

  claim differ_only_in(
    [:ellipsoid, :wgs84_shift, :prime_meridian],
    old system.measures,
    system.measures,
  )

  claim if succeeds {
    system.base is some(base) and readings.are_given_axes(base.axes, plain(node))
  }

  _ = elements.name(node)
  keep_extras(edit system, node, :base, geographic_parts)
  (unit, radians) = read_unit(edit system, node, :base_unit)
  read_earth_model(edit system, node, radians.to_degrees(), known)

  given_axes = read_axes(edit system, node, :geographic)
  system.base = Base { source: summary(node), unit, axes: given_axes }
  radians.to_degrees()
}

// A parameter can't be given twice, since programs disagree on which value counts.
fn distinct_parameters(parent: Node, known: Aliases) -> List<Node> {
  claim if succeeds {
    result.map(each => plain(each)) == nodes_in(plain(parent), "PARAMETER")
  }

  claim if succeeds {
    every j in 0..result.size {
      every i in 0..j {
        parameter_in(plain(result[i]), known) != parameter_in(plain(result[j]), known)
      }
    }
  }

  parameters = elements.children(parent, "PARAMETER")
  var seen = Set<Meaning>()
  for at, parameter in parameters {
    invariant every j in 0..at {
      parameter_in(plain(parameters[j]), known) is some(meaning) and seen.has(meaning)
    }

    invariant every j in 0..at {
      every i in 0..j {
        parameter_in(plain(parameters[i]), known) != parameter_in(plain(parameters[j]), known)
      }
    }

    (name, _) = elements.name_and_number(parameter)
    if not seen.add(known.meaning(:parameter, name)) {
      fail invalid(parameter, "\"{name}\" is given twice, under this name or an alias")
    }
  }

  parameters
}

fn read_parameter(
  edit system: System,
  node: Node,
  meters_per_unit: F64,
  degrees_per_unit: F64,
  known: Aliases,
) {
  claim if succeeds {
    if readings.part_named(parameter_in(plain(node), known), known) is some(part) {
      readings.parameter_distance(plain(node), part, meters_per_unit, degrees_per_unit)
          is some(stated)
        and holds(system.measures.get(part), [stated])
        and differ_only_in([part], old system.measures, system.measures)
    } else {
      identical(system.measures, old system.measures)
    }
  }

  (name, value) = elements.name_and_number(node)
  meaning = known.meaning(:parameter, name)
  for part in Part.all {
    quantity = part.parameter else continue
    if known.meaning(:parameter, part.name) != meaning { continue }

    (factor, shared_unit) = match quantity {
      :length => (meters_per_unit, "meters")
      :angle => (degrees_per_unit, "degrees")
      :scale | :flattening | :unit_size => (1.0, "")
    }

    converted = value * factor
    distances: List<ground.Micrometers> = [distance(node, quantity, converted)]
    var source = summary(node)
    if not factor.is_near(1.0, 1e-12) { source.add(" = {converted.round_to(10)} {shared_unit}") }
    system.measures[part] = Measure { distances, source }
    keep_extras(edit system, node, :parameter(part, distances[0]))
    return
  }

  // The name is left out of the contents, since the topic already has its meaning.
  rest = Node { ..node, items: node.items.filter(item => item is not :quoted(_)) }
  system.extras.push(Extra {
    topic: :parameter(meaning),
    contents: elements.evened_out(rest).print(:one_line),
    source: node.print(:one_line),
  })
}
