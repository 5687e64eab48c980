// Reads the parameters of a grid, or of Esri's heights.
part of reader

fn read_parameters(
  edit system: System,
  parent: Node,
  meters_per_unit: F64,
  degrees_per_unit: F64,
  known: Aliases,
) {
  proved require readings.has_no_parameters(system.measures)
  proved require readings.has_given_or_usual_axes(system, plain(parent))

  spec node = plain(parent)
  spec given = nodes_in(node, "PARAMETER")
  claim if succeeds { readings.has_own_axes(system, given, node, known) }
  claim if succeeds {
    readings.has_parameters(system.measures, given, node, meters_per_unit, degrees_per_unit, known)
  }

  claim if succeeds {
    readings.differ_only_in_parameters(old system.measures, system.measures)
  }

  claim if succeeds {
    adds(
      old system.extras,
      system.extras,
      readings.extras_in_parameters(given, node, meters_per_unit, degrees_per_unit, known),
    )
  }

  may_give_direction = keyword(parent) == "VERTCS" and elements.children(parent, "AXIS").is_empty()
  parameters = distinct_parameters(parent, known)
  for at, parameter in parameters {
    invariant readings.has_own_axes(system, given[..at], node, known)
    invariant readings.has_parameters(
      system.measures,
      given[..at],
      node,
      meters_per_unit,
      degrees_per_unit,
      known,
    )
    invariant readings.differ_only_in_parameters(old system.measures, system.measures)
    invariant adds(
      old system.extras,
      system.extras,
      readings.extras_in_parameters(given[..at], node, meters_per_unit, degrees_per_unit, known),
    )

    if may_give_direction and names_direction(parameter, known) {
      read_direction(edit system, parameter)
    } else {
      read_parameter(edit system, parameter, meters_per_unit, degrees_per_unit, known)
    }
  }
}

fn names_direction(parameter: Node, known: Aliases) -> Bool {
  claim if succeeds {
    result == (parameter_in(plain(parameter), known) == known.meaning(:parameter, "direction"))
  }

  (name, _) = elements.name_and_number(parameter)
  known.meaning(:parameter, name) == known.meaning(:parameter, "direction")
}

fn read_direction(edit system: System, node: Node) {
  claim if succeeds { readings.points_as_given(system.axes.list, plain(node)) }
  claim if succeeds {
    adds(old system.extras, system.extras, strays(plain(node), :direction))
  }

  (name, sign) = elements.name_and_number(node)
  if sign.abs() != 1.0 { fail invalid(node, "\"{name}\" has to be 1 or -1") }
  axis = Axis { name: "", direction: if sign > 0.0 { :up } else { :down } }
  system.axes = Axes { list: [axis], source: summary(node) }
  keep_extras(edit system.extras, node, :direction)
}

// A parameter can't be given twice, since programs disagree on which value counts.
fn distinct_parameters(parent: Node, known: Aliases) -> List<Node> {
  claim if succeeds {
    result.map(each => plain(each)) == nodes_in(plain(parent), "PARAMETER")
  }

  claim if succeeds {
    every j in 0..result.size {
      every i in 0..j {
        parameter_in(plain(result[i]), known) != parameter_in(plain(result[j]), known)
      }
    }
  }

  parameters = elements.children(parent, "PARAMETER")
  var seen = Set<Meaning>()
  for at, parameter in parameters {
    invariant every j in 0..at {
      parameter_in(plain(parameters[j]), known) is some(meaning) and seen.has(meaning)
    }

    invariant every j in 0..at {
      every i in 0..j {
        parameter_in(plain(parameters[i]), known) != parameter_in(plain(parameters[j]), known)
      }
    }

    (name, _) = elements.name_and_number(parameter)
    if not seen.add(known.meaning(:parameter, name)) {
      fail invalid(parameter, "\"{name}\" is given twice, under this name or an alias")
    }
  }

  parameters
}

fn read_parameter(
  edit system: System,
  node: Node,
  meters_per_unit: F64,
  degrees_per_unit: F64,
  known: Aliases,
) {
  claim if succeeds {
    if readings.part_named(parameter_in(plain(node), known), known) is some(part) {
      readings.parameter_distance(plain(node), part, meters_per_unit, degrees_per_unit)
          is some(stated)
        and holds(system.measures.get(part), [stated])
        and differ_only_in([part], old system.measures, system.measures)
    } else {
      identical(system.measures, old system.measures)
    }
  }

  claim if succeeds {
    adds(
      old system.extras,
      system.extras,
      readings.parameter_extras(plain(node), meters_per_unit, degrees_per_unit, known),
    )
  }

  (name, value) = elements.name_and_number(node)
  meaning = known.meaning(:parameter, name)
  for part in Part.all {
    quantity = part.parameter else continue
    if known.meaning_of_key(:parameter, part.name) != meaning { continue }

    (factor, shared_unit) = match quantity {
      :length => (meters_per_unit, "meters")
      :angle => (degrees_per_unit, "degrees")
      :scale | :flattening | :unit_size => (1.0, "")
    }

    converted = value * factor
    distances: List<ground.Micrometers> = [distance(node, quantity, converted)]
    var source = summary(node)
    if not factor.is_near(1.0, 1e-12) { source.add(" = {converted.round_to(10)} {shared_unit}") }
    system.measures[part] = Measure { distances, source }
    keep_extras(edit system.extras, node, :parameter(part, distances[0]))
    return
  }

  // The name is left out of the contents, since the topic already has its meaning.
  system.extras.push(Extra {
    topic: :parameter(meaning),
    contents: elements.nameless_fingerprint(elements.caseless(node)),
    source: node.print(:one_line),
  })
}
