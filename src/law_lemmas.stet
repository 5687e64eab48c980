// The steps in the proof that parameter order and letter case are ignored.
part of laws

// Each of these says that two systems are the same in some parts, apart from their sources.
spec fn same_names(a: System, b: System) -> Bool {
  a.kind == b.kind
    and a.datum.meaning == b.datum.meaning
    and a.projection?.meaning == b.projection?.meaning
    and a.is_conic == b.is_conic
}

spec fn same_axes(a: System, b: System) -> Bool {
  a.axes.list == b.axes.list and match (a.base?.axes, b.base?.axes) {
    (some(x), some(y)) => x.list == y.list
    (none, none) => true
    else => false
  }
}

spec fn same_measure(a: Measure?, b: Measure?) -> Bool {
  match (a, b) {
    (some(x), some(y)) => x.distances == y.distances and x.alternative == y.alternative
    (none, none) => true
    else => false
  }
}

spec fn same_numbers(a: System, b: System) -> Bool {
  same_measure(a.base?.unit, b.base?.unit)
    and every part: Part { same_measure(a.measures.get(part), b.measures.get(part)) }
}

spec fn same_meaning(a: System, b: System) -> Bool {
  same_names(a, b)
    and a.codes.list == b.codes.list
    and a.is_on_wgs84 == b.is_on_wgs84
    and a.unfamiliar_names.is_empty() == b.unfamiliar_names.is_empty()
    and same_axes(a, b)
    and same_numbers(a, b)
    and promises.all_extras_agree(a, b)
}

proof fn meaning_decides(first: [System], second: [System], other: [System]) {
  require first.size == second.size, every i in 0..first.size { same_meaning(first[i], second[i]) }

  claim promises.are_equivalent(first, other) == promises.are_equivalent(second, other)
  claim promises.are_different(first, other) == promises.are_different(second, other)

  prove every i in 0..min(first.size, other.size) {
    are_judged_alike(first[i], second[i], other[i])
  } by {
    meaning_decides_system(first[i], second[i], other[i])
  }
}

spec fn are_judged_alike(a: System, b: System, other: System) -> Bool {
  promises.are_interchangeable(a, other) == promises.are_interchangeable(b, other)
    and promises.are_known_to_differ(a, other) == promises.are_known_to_differ(b, other)
}

proof fn meaning_decides_system(a: System, b: System, other: System) {
  require same_meaning(a, b)

  claim are_judged_alike(a, b, other)

  both_or_neither_is_empty(a.extras, b.extras)
  both_or_neither_is_empty(a.compound_extras, b.compound_extras)
  prove promises.numbers_agree(a, other) == promises.numbers_agree(b, other)
  prove promises.numbers_differ(a, other) == promises.numbers_differ(b, other)
}

proof fn both_or_neither_is_empty(a: [Extra], b: [Extra]) {
  require promises.extras_agree(a, b)

  claim (a.size > 0) == (b.size > 0)

  if a.first() is some(extra) { prove promises.copies(a, extra.topic, extra.contents) > 0 }
  if b.first() is some(extra) { prove promises.copies(b, extra.topic, extra.contents) > 0 }
}

proof fn restyling_keeps_meaning(
  first: [System],
  second: [System],
  left: [Component],
  right: [Component],
  known: Aliases,
) {
  require readings.are_readings_of(first, left, known),
    readings.are_readings_of(second, right, known)
  require differ_only_in_style(left, right)

  claim every i in 0..first.size { same_meaning(first[i], second[i]) } by {
    reordering_keeps_nodes(left[i].node, right[i].node)
    reordering_keeps_names(first[i], second[i], left[i].node, right[i].node, known)
    reordering_keeps_familiarity(left[i].node, right[i].node, known)
    reordering_keeps_axes(first[i], second[i], left[i].node, right[i].node, known)
    reordering_keeps_numbers(first[i], second[i], left[i].node, right[i].node, known)
    reordering_keeps_extras(first[i], second[i], left[i], right[i], known)
  }
}

// This is all that the reader's claims ask of a system's own node.
spec fn have_same_nodes(a: Node, b: Node) -> Bool {
  a.keyword == b.keyword
    and is_permutation(a.items, b.items)
    and is_permutation(nodes_in(a, "PARAMETER"), nodes_in(b, "PARAMETER"))
    and every keyword: Text {
      keyword == "PARAMETER" or nodes_in(a, keyword) == nodes_in(b, keyword)
    }
}

proof fn reordering_keeps_nodes(a: Node, b: Node) {
  require are_reordered(a, b)

  claim have_same_nodes(a, b)

  prove every keyword: Text {
    keyword == "PARAMETER" or nodes_in(a, keyword) == nodes_in(b, keyword)
  } by {
    // Both lists are the same once their parameters are left out.
    parameters_are_skipped(a.items, keyword)
    parameters_are_skipped(b.items, keyword)
  }

  prove every node: Node {
    nodes_in(a, "PARAMETER").count_of(node) == nodes_in(b, "PARAMETER").count_of(node)
  } by {
    // A parameter is there as often as its item is.
    count_of_parameter(a.items, node)
    count_of_parameter(b.items, node)

    // Each item is there as often in both.
    permutation_count_of(a.items, b.items, :node(node))
  }
}

proof fn parameters_are_skipped(items: [Item], keyword: Str) {
  claim keyword == "PARAMETER"
    or readings.nodes_among(items, keyword)
      == readings.nodes_among(items.filter(item => not is_parameter(item)), keyword)
}

proof fn count_of_parameter(items: [Item], node: Node) {
  claim readings.nodes_among(items, "PARAMETER").count_of(node)
    == if node.keyword == "PARAMETER" { items.count_of(:node(node)) } else { 0 }
}

proof fn reordering_keeps_names(x: System, y: System, a: Node, b: Node, known: Aliases) {
  require have_same_nodes(a, b)
  require readings.has_its_names(x, a, known), readings.has_its_names(y, b, known)

  claim same_names(x, y)
}

proof fn reordering_keeps_familiarity(a: Node, b: Node, known: Aliases) {
  require have_same_nodes(a, b), readings.kind_of(a) is not none

  claim readings.has_only_familiar_names(a, known) == readings.has_only_familiar_names(b, known)

  permutation_has_same_items(a.items, b.items)
}

proof fn reordering_keeps_axes(x: System, y: System, a: Node, b: Node, known: Aliases) {
  require have_same_nodes(a, b), x.kind == y.kind
  require readings.has_its_axes(x, a, known), readings.has_its_axes(y, b, known)

  claim same_axes(x, y)

  // The reader's claims only ask which parameters are there.
  permutation_has_same_items(nodes_in(a, "PARAMETER"), nodes_in(b, "PARAMETER"))
}

proof fn reordering_keeps_numbers(x: System, y: System, a: Node, b: Node, known: Aliases) {
  require have_same_nodes(a, b)
  require readings.has_its_axes(x, a, known), readings.has_its_axes(y, b, known)
  require readings.has_its_numbers(x, a, known), readings.has_its_numbers(y, b, known)

  claim same_numbers(x, y)

  // Only the parameters can have moved, so they're taken apart from the rest.
  prove every part: Part {
    readings.is_parameter(part) or same_measure(x.measures.get(part), y.measures.get(part))
  }

  if readings.parameter_units(a) is some((meters, degrees)) {
    reordering_keeps_parameters(x, y, a, b, meters, degrees, known)
  }
}

proof fn reordering_keeps_parameters(
  x: System,
  y: System,
  a: Node,
  b: Node,
  meters: F64,
  degrees: F64,
  known: Aliases,
) {
  require have_same_nodes(a, b)
  require readings.has_parameters(x.measures, nodes_in(a, "PARAMETER"), a, meters, degrees, known)
  require readings.has_parameters(y.measures, nodes_in(b, "PARAMETER"), b, meters, degrees, known)

  claim every part: Part {
    if readings.is_parameter(part) { same_measure(x.measures.get(part), y.measures.get(part)) }
  }

  // The reader's claims only ask which parameters are there.
  permutation_has_same_items(nodes_in(a, "PARAMETER"), nodes_in(b, "PARAMETER"))
}

proof fn reordering_keeps_extras(x: System, y: System, a: Component, b: Component, known: Aliases) {
  require have_same_nodes(a.node, b.node)
  require is_reading_of(x, a, known), is_reading_of(y, b, known)

  claim every topic: Topic {
    every contents: Text {
      promises.copies(x.extras, topic, contents) == promises.copies(y.extras, topic, contents)
    }
  } by {
    // Each system's count is a sum over its parts, and each part has the same count in both.
    copies_are_counted(x.extras, topic, contents)
    copies_are_counted(y.extras, topic, contents)
    reordering_keeps_outer_extras(a.node, b.node, (topic, contents))
    reordering_keeps_axis_extras(a.node, b.node, nodes_in(a.node, "AXIS").size)
    reordering_keeps_inner_extras(a.node, b.node)
    reordering_keeps_parameter_extras(a.node, b.node, (topic, contents), known)
    extras_add_up(x, a, (topic, contents), known)
    extras_add_up(y, b, (topic, contents), known)
  }
}

proof fn extras_add_up(system: System, component: Component, said: (Topic, Text), known: Aliases) {
  require is_reading_of(system, component, known)

  spec node = component.node
  claim readings.said_by(system.extras).count_of(said)
    == readings.other_nodes(node, :system, readings.interpreted_in(node)).count_of(said)
      + readings.all_axis_extras(node).count_of(said)
      + readings.inner_extras(node).count_of(said)
      + readings.all_parameter_extras(node, known).count_of(said)
}

proof fn copies_are_counted(extras: [Extra], topic: Topic, contents: Text) {
  claim promises.copies(extras, topic, contents)
    == readings.said_by(extras).count_of((topic, contents))
}

proof fn reordering_keeps_inner_extras(a: Node, b: Node) {
  require have_same_nodes(a, b)

  claim readings.inner_extras(a) == readings.inner_extras(b)
}

proof fn reordering_keeps_outer_extras(a: Node, b: Node, said: (Topic, Text)) {
  require have_same_nodes(a, b)

  claim readings.other_nodes(a, :system, readings.interpreted_in(a)).count_of(said)
    == readings.other_nodes(b, :system, readings.interpreted_in(b)).count_of(said)

  spec interpreted = readings.interpreted_in(a)
  pieces_in_any_order(a.items, b.items, item => readings.stray(item, :system, interpreted), said)
}

proof fn reordering_keeps_axis_extras(a: Node, b: Node, count: Int) {
  require a.keyword == b.keyword, nodes_in(a, "AXIS") == nodes_in(b, "AXIS")

  claim readings.axis_extras(a, count) == readings.axis_extras(b, count)
}

proof fn reordering_keeps_parameter_extras(a: Node, b: Node, said: (Topic, Text), known: Aliases) {
  require have_same_nodes(a, b)

  claim readings.all_parameter_extras(a, known).count_of(said)
    == readings.all_parameter_extras(b, known).count_of(said)

  if readings.parameter_units(a) is some((meters, degrees)) {
    spec (first, second) = (nodes_in(a, "PARAMETER"), nodes_in(b, "PARAMETER"))
    pieces_in_any_order(
      first,
      second,
      each => readings.extras_in_parameter(each, a, meters, degrees, known),
      said,
    )
    flat_map_same(
      second,
      each => readings.extras_in_parameter(each, a, meters, degrees, known),
      second,
      each => readings.extras_in_parameter(each, b, meters, degrees, known),
    )
  }
}

proof fn pieces_in_any_order<T: Exact, U: Exact>(a: [T], b: [T], f: fn(T) -> List<U>, item: U) {
  require is_permutation(a, b)

  claim a.flat_map(f).count_of(item) == b.flat_map(f).count_of(item)

  // Each count is a sum over the pieces.
  count_by_pieces(a, f, item)
  count_by_pieces(b, f, item)

  // A sum doesn't depend on order.
  permutation_sum(a, b, each => f(each).count_of(item))
}

proof fn count_by_pieces<T: Exact, U: Exact>(xs: [T], f: fn(T) -> List<U>, item: U) {
  claim xs.flat_map(f).count_of(item) == xs.sum(each => f(each).count_of(item))
}
