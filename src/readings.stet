// What a definition says, in the terms that the reader's claims use. These are written from the
// standard, and are kept apart from the code that they judge.
part stated_extras, stated_numbers

import ./aliases { Aliases, Meaning }
import ./axes { Axis, CommonName, Direction }
import ./elements
import ./ground { Micrometers }
import ./systems { Axes, Code, Extra, Kind, Measure, Part, Place, System, Topic }
import ./wkt { Item, Node }
import ./name_keys

// This is a node without its letter case or its place in the file. All the terms below are about
// such nodes, so nothing that they settle can depend on either.
pub spec fn plain(node: Node) -> Node {
  opaque

  claim result.keyword == node.keyword.upper_ascii()

  Node {
    keyword: node.keyword.upper_ascii(),
    items: node.items.map(item => plain_item(item)),
    offset: 0,
  }
}

pub spec fn plain_item(item: Item) -> Item {
  match item {
    :quoted(text) => :quoted(name_keys.without_case(text))
    :word(word) => :word(word.lower_ascii())
    :number(_) => item
    :node(node) => :node(plain(node))
  }
}

pub spec fn nodes_among(items: [Item], keyword: Str) -> [Node] {
  items.filter_map(item => if item is :node(inner) and inner.keyword == keyword {
    inner
  } else {
    none
  })
}

pub spec fn nodes_in(node: Node, keyword: Str) -> [Node] {
  opaque

  nodes_among(node.items, keyword)
}

// This is none for a node that's given twice, so a reader can't just take the first.
pub spec fn only(node: Node, keyword: Str) -> Node? {
  found = nodes_in(node, keyword)
  if found.size == 1 { found[0] } else { none }
}

pub spec fn values_in(node: Node) -> [Item] { node.items.filter(item => item is not :node(_)) }

// These two are none if the node has any other value, so a reader can't drop one.
pub spec fn name_in(node: Node) -> Text? {
  opaque
  if values_in(node) is [:quoted(name)] { name } else { none }
}

pub spec fn name_and_number_in(node: Node) -> (Text, F64)? {
  opaque
  [:quoted(name), :number(digits)] = values_in(node) else return none
  (name, try digits.to_float())
}

pub spec fn meaning_of(name: Str, kind: aliases.Kind, known: Aliases) -> Meaning {
  known.meaning_of_key(kind, name_keys.join_words(name))
}

// The kind, the datum and the projection

pub spec fn kind_of(node: Node) -> Kind? {
  match node.keyword {
    "PROJCS" => :projected
    "GEOGCS" => :geographic
    "GEOCCS" => :geocentric
    "VERT_CS" | "VERTCS" => :vertical
    "LOCAL_CS" => :local
    else => none
  }
}

pub spec fn datum_node(node: Node) -> Node? {
  match node.keyword {
    "PROJCS" => only(try only(node, "GEOGCS"), "DATUM")
    "VERT_CS" => only(node, "VERT_DATUM")
    "VERTCS" if nodes_in(node, "VDATUM").size > 0 => only(node, "VDATUM")
    "LOCAL_CS" => only(node, "LOCAL_DATUM")
    else => only(node, "DATUM")
  }
}

pub spec fn datum_in(datum: Node, known: Aliases) -> Meaning? {
  meaning_of(try name_in(datum), :datum, known)
}

pub spec fn typed_datum_in(datum: Node, known: Aliases) -> Meaning? {
  meaning_of((try name_and_number_in(datum)).0, :datum, known)
}

spec fn datum_of(node: Node, known: Aliases) -> Meaning? {
  if node.keyword == "LOCAL_CS" and nodes_in(node, "LOCAL_DATUM").size == 0 { return :nameless }

  datum = try datum_node(node)
  has_type = node.keyword is "VERT_CS" | "LOCAL_CS"
  if has_type { typed_datum_in(datum, known) } else { datum_in(datum, known) }
}

// This says that no datum or projection at any depth of a node has an unfamiliar name, or lacks
// one.
pub spec fn has_only_familiar_names(node: Node, known: Aliases) -> Bool {
  (not node.keyword.ends_with("DATUM") or has_familiar_name(node, :datum, known))
    and (node.keyword != "PROJECTION" or has_familiar_name(node, :projection, known))
    and every item in node.items {
      if item is :node(inner) { has_only_familiar_names(inner, known) }
    }
}

pub spec fn has_familiar_name(node: Node, kind: aliases.Kind, known: Aliases) -> Bool {
  values_in(node).first() is some(:quoted(name)) and meaning_of(name, kind, known) is :familiar(_)
}

spec fn is_a_cone(method: Meaning, known: Aliases) -> Bool {
  method == known.meaning(:projection, "Lambert_Conformal_Conic_2SP")
    or method == known.meaning(:projection, "Albers_Conic_Equal_Area")
    or method == known.meaning(:projection, "Equidistant_Conic")
}

spec fn has_its_projection(system: System, node: Node, known: Aliases) -> Bool {
  if node.keyword != "PROJCS" { return system.projection is none and not system.is_conic }

  only(node, "GEOGCS") is some(base)
    and name_in(base) is not none
    and only(node, "PROJECTION") is some(method)
    and name_in(method) is some(name)
    and system.projection?.meaning == meaning_of(name, :projection, known)
    and system.is_conic == is_a_cone(meaning_of(name, :projection, known), known)
}

pub spec fn has_its_names(system: System, node: Node, known: Aliases) -> Bool {
  opaque

  kind_of(node) == system.kind
    and name_in(node) is not none
    and datum_of(node, known) == system.datum.meaning
    and has_its_projection(system, node, known)
}

// The authority codes

// This is a value without its quotes. A plain number still has the case of its exponent.
spec fn unquoted(item: Item) -> Text {
  match item {
    :quoted(text) | :word(text) => text
    :number(digits) => digits.lower_ascii()
    :node(_) => ""
  }
}

pub spec fn code_in(node: Node) -> Code? {
  [authority, value, ..] = values_in(node) else return none
  Code { authority: name_keys.join_words(unquoted(authority)), value: unquoted(value) }
}

// A node's own codes are those directly inside it.
pub spec fn codes_in(node: Node) -> [Code] {
  nodes_in(node, "AUTHORITY").filter_map(each => code_in(each))
}

// The axes

pub spec fn axis_in(node: Node) -> Axis? {
  [:quoted(name), :word(word)] = values_in(node) else return none
  direction: Direction = match word {
    "north" => :north
    "south" => :south
    "east" => :east
    "west" => :west
    "up" => :up
    "down" => :down
    "other" | "unknown" => :other
    else => return none
  }

  key = name_keys.join_words(name)
  Axis { name: key, direction, common_name: common_name_for(key) }
}

spec fn common_name_for(key: Str) -> CommonName? {
  match key {
    "e" | "east" | "easting" | "lon" | "long" | "longitude" => :easting
    "n" | "north" | "northing" | "lat" | "latitude" => :northing
    else => none
  }
}

// This says that these are the axes that a node gives, in its order, or none if it gives none.
pub spec fn are_given_axes(axes: Axes?, parent: Node) -> Bool {
  nodes = nodes_in(parent, "AXIS")
  given = axes else return nodes.size == 0
  0 < given.list.size == nodes.size
    and every i in 0..nodes.size { axis_in(nodes[i]) == given.list[i] }
}

spec fn unnamed(direction: Direction) -> Axis { Axis { name: "", direction } }

pub spec fn has_given_or_usual_axes(system: System, node: Node) -> Bool {
  if nodes_in(node, "AXIS").size > 0 { return are_given_axes(system.axes, node) }

  match system.kind {
    :projected | :geographic | :local => system.axes.list == [
      Axis { name: "", direction: :east, common_name: :easting },
      Axis { name: "", direction: :north, common_name: :northing },
    ]
    :geocentric => system.axes.list == [unnamed(:other), unnamed(:east), unnamed(:north)]
    :vertical => system.axes.list == [unnamed(:up)]
  }
}

pub spec fn parameter_in(node: Node, known: Aliases) -> Meaning? {
  meaning_of((try name_and_number_in(node)).0, :parameter, known)
}

// Esri's heights have a parameter in place of an axis.
pub spec fn is_direction(parameter: Node, node: Node, known: Aliases) -> Bool {
  node.keyword == "VERTCS"
    and nodes_in(node, "AXIS").size == 0
    and parameter_in(parameter, known) == known.meaning(:parameter, "direction")
}

pub spec fn points_as_given(axes: [Axis], direction: Node) -> Bool {
  name_and_number_in(direction) is some((_, sign))
    and sign.abs() == 1.0
    and axes == [unnamed(if sign > 0.0 { :up } else { :down })]
}

pub spec fn has_own_axes(system: System, parameters: [Node], node: Node, known: Aliases) -> Bool {
  (every each in parameters {
    if is_direction(each, node, known) { points_as_given(system.axes.list, each) }
  })
    and (has_given_or_usual_axes(system, node)
      or any each in parameters { is_direction(each, node, known) })
}

pub spec fn has_its_axes(system: System, node: Node, known: Aliases) -> Bool {
  opaque

  has_own_axes(system, nodes_in(node, "PARAMETER"), node, known)
    and if node.keyword == "PROJCS" {
      system.base is some(base)
        and only(node, "GEOGCS") is some(inner)
        and are_given_axes(base.axes, inner)
    } else {
      system.base is none
    }
}

// A whole file

// This is a plain node for one system. It also has what isn't a system in the compounds that it
// comes first in, both as items and as extras.
pub spec data Component { node: Node, outer_items: List<Item>, outer_extras: List<(Topic, Text)> }

pub spec fn lone_component(node: Node) -> Component {
  Component { node, outer_items: [], outer_extras: [] }
}

const system_keywords: List<Str> = [
  "PROJCS", "GEOGCS", "GEOCCS", "VERT_CS", "VERTCS", "LOCAL_CS", "COMPD_CS",
]

pub spec fn components_in(node: Node) -> [Component] {
  if node.keyword != "COMPD_CS" { return [lone_component(node)] }

  inner = node.items.flat_map(item => components_in_item(item))
  first = inner.first() else return []
  count = Size.of(inner.size) else return []  // No file is too long for this.
  outer_items = first.outer_items + node.items.filter(item => is_other_node(item))
  outer_extras = first.outer_extras + other_nodes(node, :compound(count), system_keywords)
  inner.with_item_at(0, Component { node: first.node, outer_items, outer_extras })
}

spec fn is_other_node(item: Item) -> Bool {
  item is :node(node) and not system_keywords.has(node.keyword)
}

pub spec fn components_in_item(item: Item) -> [Component] {
  if item is :node(node) and system_keywords.has(node.keyword) { components_in(node) } else { [] }
}

pub spec fn components_in_file(nodes: [Node]) -> [Component] {
  nodes.flat_map(node => components_in(plain(node)))
}

spec fn knows_if_on_wgs84(system: System, known: Aliases) -> Bool {
  system.is_on_wgs84 == (system.datum.meaning == known.meaning(:datum, "WGS_1984"))
}

spec fn notes_unfamiliar_names(system: System, component: Component, known: Aliases) -> Bool {
  system.unfamiliar_names.is_empty()
    == (has_only_familiar_names(component.node, known) and every item in component.outer_items {
      if item is :node(outer) { has_only_familiar_names(outer, known) }
    })
}

pub spec fn have_no_unfamiliar_names(systems: [System]) -> Bool {
  every system in systems { system.unfamiliar_names.is_empty() }
}

pub spec fn is_reading_of(system: System, component: Component, known: Aliases) -> Bool {
  has_its_parts(system, component, known)
    and knows_if_on_wgs84(system, known)
    and notes_unfamiliar_names(system, component, known)
}

spec fn has_its_parts(system: System, component: Component, known: Aliases) -> Bool {
  has_its_names(system, component.node, known)
    and system.codes.list == codes_in(component.node)
    and has_its_axes(system, component.node, known)
    and has_its_numbers(system, component.node, known)
    and said_by(system.extras) == extras_in(component.node, known)
    and said_by(system.compound_extras) == component.outer_extras
}

// This is what the reader of each kind of system answers for. Whether it's on WGS 84, and which
// names are unfamiliar, are worked out in the same way for them all.
pub spec fn is_read_from(system: System, node: Node, known: Aliases) -> Bool {
  has_its_parts(system, lone_component(plain(node)), known)
}

pub spec fn are_readings_of(systems: [System], components: [Component], known: Aliases) -> Bool {
  systems.size == components.size
    and every i in 0..systems.size { is_reading_of(systems[i], components[i], known) }
}

// The terms for a system's names, axes and numbers don't depend on these fields.
pub proof fn names_axes_and_numbers_are_kept(before: System, after: System, known: Aliases) {
  require identical(after, System {
    ..before,
    compound_extras: after.compound_extras,
    is_on_wgs84: after.is_on_wgs84,
    unfamiliar_names: after.unfamiliar_names,
  })

  claim every node: Node {
    has_its_names(after, node, known) == has_its_names(before, node, known)
      and has_its_axes(after, node, known) == has_its_axes(before, node, known)
      and has_its_numbers(after, node, known) == has_its_numbers(before, node, known)
  }
}
