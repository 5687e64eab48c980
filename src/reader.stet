// Reads the systems that a definition describes, and converts their numbers to shared units.
part read_axes, read_codes, read_earth, read_grid, read_heights, read_names, read_parameters

import scan
import ./aliases { Aliases, Meaning }
import ./axes { Axis, Direction }
import ./elements { child, distance, invalid, keyword, optional_child, summary }
import ./ground
import ./name_keys
import ./readings {
  adds, are_readings_of, datum_in, differ_only_in, holds, is_read_from, name_in, nodes_in, only,
  other_nodes, parameter_in, plain, said_by, strays, typed_datum_in,
}
import ./systems {
  Axes, Base, Code, Codes, Extra, Kind, Measure, Mention, Name, Part, Place, System, Topic,
}
import ./wkt { Node }

const component_keywords: List<Str> = [
  "PROJCS", "GEOGCS", "GEOCCS", "VERT_CS", "VERTCS", "LOCAL_CS", "COMPD_CS",
]

const geographic_parts: List<Str> = ["DATUM", "PRIMEM", "UNIT", "AXIS"]

pub fn read_systems(text: Str, known: Aliases) -> List<System> {
  claim if succeeds {
    wkt.parse(text) returns nodes
      and are_readings_of(result, readings.components_in_file(nodes), known)
  }

  nodes = wkt.parse(text)
  read_nodes(nodes, known) catch problem {
    fail scan.new(text).error_at(problem.offset, problem.message)
  }
}

pub fn read_nodes(nodes: [Node], known: Aliases) -> List<System> {
  // Each name, axis, number and other node reaches the comparison, and nothing else does.
  claim if succeeds {
    are_readings_of(result, readings.components_in_file(nodes), known)
  }

  claim if succeeds and readings.have_no_unfamiliar_names(result) {
    every node in nodes { readings.has_only_familiar_names(plain(node), known) }
  }

  var systems = List<System>()
  for node in nodes { systems += read_components(node, known) }

  systems
}

// A compound system is read as the list of those in it, which is how Esri writes one.
fn read_components(node: Node, known: Aliases) -> List<System> {
  claim if succeeds {
    are_readings_of(result, readings.components_in(plain(node)), known)
  }

  claim if succeeds and readings.have_no_unfamiliar_names(result) {
    readings.has_only_familiar_names(plain(node), known)
  }

  // A compound has no value but its name, so none is dropped.
  claim if succeeds { name_in(plain(node)) is not none }

  if keyword(node) != "COMPD_CS" { return [read_system(node, known)] }

  _ = elements.name(node)
  var components = List<System>(), outer_names = List<Mention>()
  for at, item in node.items {
    invariant are_readings_of(
      components,
      plain(node).items[..at].flat_map(each => readings.components_in_item(each)),
      known,
    )

    invariant outer_names.is_empty() == every each in plain(node).items[..at] {
      if each is :node(inner) and not component_keywords.has(inner.keyword) {
        readings.has_only_familiar_names(inner, known)
      }
    }

    invariant if outer_names.is_empty() and readings.have_no_unfamiliar_names(components) {
      every each in plain(node).items[..at] {
        if each is :node(inner) { readings.has_only_familiar_names(inner, known) }
      }
    }

    :node(inner) = item else continue
    if component_keywords.has(keyword(inner)) {
      components += read_components(inner, known)
    } else if names_a_system(inner) {
      fail unsupported(inner)
    } else {
      outer_names += find_unfamiliar_names(inner, known)
    }
  }

  if components.size < 2 { fail invalid(node, "needs two coordinate systems") }
  spec first = components[0]
  place = Place.compound(components.size)
  keep_extras(edit components[0].compound_extras, node, place, component_keywords)
  components[0].unfamiliar_names += outer_names
  proof readings.names_axes_and_numbers_are_kept(first, components[0], known)
  components
}

fn read_system(node: Node, known: Aliases) -> System {
  claim if succeeds {
    readings.is_reading_of(result, readings.lone_component(plain(node)), known)
  }

  var system = read_parts(node, known)
  spec parts = system
  system.is_on_wgs84 = system.datum.meaning == known.meaning(:datum, "WGS_1984")
  system.unfamiliar_names = find_unfamiliar_names(node, known)
  proof readings.names_axes_and_numbers_are_kept(parts, system, known)
  system
}

fn read_parts(node: Node, known: Aliases) -> System {
  claim if succeeds { is_read_from(result, node, known) }

  match keyword(node) {
    "PROJCS" => read_projected(node, known)
    "GEOGCS" => read_geographic(node, known)
    "GEOCCS" => read_geocentric(node, known)
    "VERT_CS" => read_vertical(node, known)
    "VERTCS" => read_esri_vertical(node, known)
    "LOCAL_CS" => read_local(node, known)
    else => fail unsupported(node)
  }
}

// Such a node gives some of a compound's coordinates, so it can't be set aside as an extra.
fn names_a_system(node: Node) -> Bool {
  keyword(node).ends_with("CS") or keyword(node).ends_with("CRS")
}

fn unsupported(node: Node) -> elements.Invalid {
  match keyword(node) {
    "GEOGCRS" | "GEODCRS" | "PROJCRS" | "VERTCRS" | "ENGCRS" | "COMPOUNDCRS" | "BOUNDCRS" => {
      invalid(node, "is WKT 2, and only WKT 1 can be compared")
    }
    else => invalid(node, "isn't a kind of coordinate system that can be compared")
  }
}

fn start_system(kind: Kind, node: Node, interpreted: [Str]) -> System {
  claim if succeeds {
    name_in(plain(node)) is not none
      and result.kind == kind
      and result.codes.list == readings.codes_in(plain(node))
      and result.datum.meaning == :nameless
      and result.projection is none
      and not result.is_conic
  }

  claim if succeeds {
    said_by(result.extras)
      == other_nodes(plain(node), :system, interpreted) + readings.all_axis_extras(plain(node))
  }

  claim if succeeds {
    result.measures.size == 0 and result.compound_extras.size == 0
  }

  claim if succeeds {
    readings.has_given_or_usual_axes(result, plain(node)) and result.base is none
  }

  _ = elements.name(node)
  var system = System {
    kind,
    source: summary(node),
    source_without_codes: elements.summary_without_codes(node),
    codes: read_codes(node),
    axes: default_axes(kind),
  }

  keep_extras(edit system.extras, node, :system, interpreted)
  if read_axes(edit system, node, kind) is some(given) { system.axes = given }
  system
}

fn read_geographic(node: Node, known: Aliases) -> System {
  proved require keyword(node) == "GEOGCS"
  claim if succeeds { is_read_from(result, node, known) }

  var system = start_system(:geographic, node, geographic_parts)
  degrees_per_unit = read_coordinate_unit(edit system, node).to_degrees()
  read_earth_model(edit system, node, degrees_per_unit, known)
  system
}

fn read_geocentric(node: Node, known: Aliases) -> System {
  proved require keyword(node) == "GEOCCS"
  claim if succeeds { is_read_from(result, node, known) }

  var system = start_system(:geocentric, node, geographic_parts)
  _ = read_coordinate_unit(edit system, node)
  read_earth_model(edit system, node, 1.0, known)
  system
}

// GDAL writes these with no datum, which leaves the datum nameless.
fn read_local(node: Node, known: Aliases) -> System {
  proved require keyword(node) == "LOCAL_CS"
  claim if succeeds { is_read_from(result, node, known) }

  var system = start_system(:local, node, ["LOCAL_DATUM", "UNIT", "AXIS"])
  _ = read_coordinate_unit(edit system, node)
  if optional_child(node, "LOCAL_DATUM") is some(datum) {
    read_typed_datum(edit system, datum, known)
  }

  system
}

// Returns the unit's size, in meters or radians.
fn read_coordinate_unit(edit system: System, parent: Node) -> F64 {
  claim if succeeds {
    readings.unit_size_in(plain(parent)) is some(size)
      and identical(size, result)
      and holds(system.measures.get(:unit), readings.unit_in(plain(parent)))
  }

  claim if succeeds {
    adds(old system.extras, system.extras, strays(only(plain(parent), "UNIT"), :unit))
  }

  claim differ_only_in([:unit], old system.measures, system.measures)

  (unit, size) = read_unit(edit system, parent, :unit)
  system.measures[:unit] = unit
  size
}

fn read_unit(edit system: System, parent: Node, place: Place) -> (Measure, F64) {
  claim if succeeds {
    readings.unit_size_in(plain(parent)) is some(size)
      and identical(size, result.1)
      and holds(result.0, readings.unit_in(plain(parent)))
  }

  claim if succeeds {
    adds(old system.extras, system.extras, strays(only(plain(parent), "UNIT"), place))
  }

  node = child(parent, "UNIT")
  (_, size) = elements.name_and_number(node)
  keep_extras(edit system.extras, node, place)
  (Measure { distances: [distance(node, :unit_size, size)], source: summary(node) }, size)
}

// Keeps each node inside `parent` that the caller doesn't interpret.
fn keep_extras(edit extras: List<Extra>, parent: Node, place: Place, interpreted: [Str] = []) {
  claim adds(old extras, extras, other_nodes(plain(parent), place, interpreted))

  for at, item in parent.items {
    invariant adds(
      old extras,
      extras,
      plain(parent).items[..at].flat_map(each => readings.stray(each, place, interpreted)),
    )

    :node(node) = item else continue
    word = keyword(node)
    if interpreted.has(word) or is_label(node) { continue }
    extras.push(Extra {
      topic: :element(word, place),
      contents: elements.fingerprint(elements.caseless(node)),
      source: node.print(:one_line),
    })
  }
}

// An authority and its code aren't an extra, but an AUTHORITY of any other shape may mean anything.
fn is_label(node: Node) -> Bool {
  keyword(node) == "AUTHORITY"
    and node.items.size == 2
    and node.items.all(item => item is not :node(_))
}
