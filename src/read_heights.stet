// Reads a vertical system, in the standard's form or in Esri's.
part of reader

const geoid_datum_type = 2005.0  // This is the usual type, and the one that Esri's VDATUM implies.

fn read_vertical(node: Node, known: Aliases) -> System {
  proved require keyword(node) == "VERT_CS"
  claim if succeeds { is_read_from(result, node, known) }

  var system = start_system(:vertical, node, ["VERT_DATUM", "UNIT", "AXIS"])
  _ = read_coordinate_unit(edit system, node)
  read_typed_datum(edit system, child(node, "VERT_DATUM"), known)
  system
}

// VERT_DATUM and LOCAL_DATUM have a number after the name, which says what type of datum it is.
fn read_typed_datum(edit system: System, node: Node, known: Aliases) {
  claim if succeeds { typed_datum_in(plain(node), known) == system.datum.meaning }
  claim if succeeds {
    adds(old system.extras, system.extras, readings.typed_datum_extras(plain(node)))
  }

  (name, datum_type) = elements.name_and_number(node)
  system.datum = Name { meaning: known.meaning(:datum, name), source: summary(node) }
  keep_extras(edit system.extras, node, :datum)
  if datum_type != geoid_datum_type {
    system.extras.push(Extra {
      topic: :datum_type,
      contents: elements.spelling(datum_type),
      source: summary(node),
    })
  }
}

fn read_esri_vertical(node: Node, known: Aliases) -> System {
  proved require keyword(node) == "VERTCS"
  claim if succeeds { is_read_from(result, node, known) }

  // Heights above an ellipsoid have a DATUM in place of a VDATUM.
  vertical_datum = optional_child(node, "VDATUM")
  datum_keyword = if vertical_datum is none { "DATUM" } else { "VDATUM" }
  var system = start_system(:vertical, node, [datum_keyword, "PARAMETER", "UNIT", "AXIS"])
  if vertical_datum is some(datum) {
    system.datum = Name {
      meaning: known.meaning(:datum, elements.name(datum)),
      source: summary(datum),
    }

    keep_extras(edit system.extras, datum, :datum)
  } else {
    read_datum(edit system, child(node, "DATUM"), known)
  }

  meters_per_unit = read_coordinate_unit(edit system, node)
  read_parameters(edit system, node, meters_per_unit, 1.0, known)

  // The whole claim is too much for one search.
  prove readings.has_its_names(system, plain(node), known)
  prove readings.has_its_axes(system, plain(node), known)
  prove readings.has_its_numbers(system, plain(node), known)
  prove said_by(system.extras) == readings.extras_in(plain(node), known)
  system
}
