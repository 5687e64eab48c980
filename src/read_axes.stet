// Reads a system's axes, or supplies those that it leaves out.
part of reader

// These are the standard's, for a system that has no AXIS.
table usual_axes(kind: Kind) -> List<Axis> {
  :projected or :geographic or :local => [implied(:east, :easting), implied(:north, :northing)]
  :geocentric                         => [implied(:other), implied(:east), implied(:north)]
  :vertical                           => [implied(:up)]
}

fn implied(direction: Direction, common_name: axes.CommonName? = none) -> Axis {
  Axis { name: "", direction, common_name }
}

table allows_axis_count(kind: Kind, count: Int) -> Bool {
  :projected or :geographic | 2..=3 => true
  :geocentric               | 3     => true
  :vertical                 | 1     => true
  :local                    | 1..=3 => true
  _                         | _     => false
}

fn default_axes(kind: Kind) -> Axes {
  list = usual_axes(kind)
  words = list.map(axis => axis.direction.name.upper_ascii()).join(", ")
  Axes { list, source: "(not given, which means {words})" }
}

fn read_axes(edit system: System, parent: Node, kind: Kind) -> Axes? {
  claim if succeeds { readings.are_given_axes(result, plain(parent)) }
  claim if succeeds {
    adds(old system.extras, system.extras, readings.all_axis_extras(plain(parent)))
  }

  nodes = elements.children(parent, "AXIS")
  if nodes.is_empty() { return none }
  if not allows_axis_count(kind, nodes.size) {
    fail invalid(parent, "can't have {nodes.size.with_noun("axis", "axes")}")
  }

  for at, node in nodes {
    invariant adds(old system.extras, system.extras, readings.axis_extras(plain(parent), at))

    keep_extras(edit system.extras, node, :axis(at, keyword(parent)))
  }

  Axes { list: nodes.map(read_axis), source: nodes.map(summary).join(",") }
}

fn read_axis(node: Node) -> Axis {
  claim if succeeds { readings.axis_in(plain(node)) == result }

  [:quoted(name), :word(word)] =
    elements.values(node) else fail invalid(node, "needs a quoted name and a direction")

  // Older versions of GDAL write UNKNOWN for OTHER.
  spelling = word.lower_ascii()
  direction = Direction.from_name(if spelling == "unknown" { "other" } else { spelling })
    else fail invalid(node, "can't point {word}")
  key = name_keys.name_key(name)
  Axis { name: key, direction, common_name: axes.common_name_of(key) }
}
