// Rules that relate one comparison to another. Nothing calls these: they're here to be proved.
part law_lemmas

import ./aliases { Aliases }
import ./compare { compare }
import ./promises
import ./reader { read_nodes }
import ./readings { Component, components_in_file, is_reading_of, nodes_in, only, plain }
import ./systems { Extra, Measure, Part, Place, System, Topic }
import ./wkt { Item, Layout, Node, marks }

// The answer is the same whichever file is named first.
pub proof fn file_order_is_ignored(left: [System], right: [System]) {
  claim compare(left, right).verdict == compare(right, left).verdict
}

// A file is never different from its copy. It's equivalent to it if its datums and projections are
// familiar, and no system's codes disagree with each other.
pub proof fn a_copy_is_not_different(definition: [System]) {
  claim compare(definition, definition).verdict != :different
  claim (compare(definition, definition).verdict == :equivalent) == every system in definition {
    system.datum.meaning is :familiar(_)
      and system.projection?.meaning is none | some(:familiar(_))
      and system.unfamiliar_names.is_empty()
      and promises.codes_agree(system.codes.list, system.codes.list)
  }
}

// These harms are stated without the terms that define the verdicts, so they'd catch a slip in
// those.
pub proof fn equivalent_is_safe(left: [System], right: [System], at: Size) {
  require at < left.size, at < right.size

  spec (first, second) = (left[at], right[at])
  spec is_equivalent = compare(left, right).verdict == :equivalent
  claim if is_equivalent {
    first.datum.meaning is :familiar(_) and second.datum.meaning is :familiar(_)
  }

  claim if is_equivalent {
    (if first.projection is some(method) { method.meaning is :familiar(_) })
      and if second.projection is some(method) { method.meaning is :familiar(_) }
  }

  claim if is_equivalent {
    first.axes.list.size == second.axes.list.size
      and every i, axis in first.axes.list { axis.direction == second.axes.list[i].direction }
  }
}

// This one is about the whole text, so it doesn't depend on where the reader looks for a datum or a
// projection.
pub proof fn no_name_is_assumed(file: [Node], other: [System], known: Aliases) {
  claim if read_nodes(file, known) returns systems
      and compare(systems, other).verdict == :equivalent {
    every node in file { readings.has_only_familiar_names(plain(node), known) }
  }
}

// A program that goes by an authority's code finds the same one in two equivalent systems,
// whichever it picks.
pub proof fn no_code_is_overlooked(first: [Node], second: [Node], at: Size, known: Aliases) {
  spec (ours, theirs) = (components_in_file(first), components_in_file(second))

  require at < ours.size, at < theirs.size

  claim if read_nodes(first, known) returns left
      and read_nodes(second, known) returns right
      and compare(left, right).verdict == :equivalent {
    every a in readings.codes_in(ours[at].node) {
      every b in readings.codes_in(theirs[at].node) {
        if a.authority == b.authority { a.value == b.value }
      }
    }
  }
}

const east_names: List<Str> = ["e", "east", "easting", "lon", "long", "longitude"]
const north_names: List<Str> = ["n", "north", "northing", "lat", "latitude"]

// This says that a system's text gives one of these names to the axis in some place.
spec fn names_axis(system: Node, place: Size, names: [Str]) -> Bool {
  given = nodes_in(system, "AXIS")
  if given.size == 0 {
    return system.keyword is "PROJCS" | "GEOGCS" | "LOCAL_CS"
      and ((place == 0 and names.has("east")) or (place == 1 and names.has("north")))
  }

  place < given.size and readings.axis_in(given[place]) is some(axis) and names.has(axis.name)
}

// A program that goes by the names of axes would exchange two coordinates, so the files differ,
// in any of these spellings and wherever the axes point.
pub proof fn no_swap_is_overlooked(
  first: [Node],
  second: [Node],
  at: Size,
  i: Size,
  j: Size,
  known: Aliases,
) {
  spec (ours, theirs) = (components_in_file(first), components_in_file(second))

  require at < ours.size, at < theirs.size
  require names_axis(ours[at].node, i, east_names), names_axis(ours[at].node, j, north_names)
  require names_axis(theirs[at].node, i, north_names), names_axis(theirs[at].node, j, east_names)

  claim if read_nodes(first, known) returns left and read_nodes(second, known) returns right {
    compare(left, right).verdict == :different
  }

  if read_nodes(first, known) returns left and read_nodes(second, known) returns right {
    names_are_read(left[at], ours[at], i, j, known)
    names_are_read(right[at], theirs[at], j, i, known)
  }
}

proof fn names_are_read(
  system: System,
  component: Component,
  east: Size,
  north: Size,
  known: Aliases,
) {
  require is_reading_of(system, component, known)
  require names_axis(component.node, east, east_names),
    names_axis(component.node, north, north_names)

  claim east < system.axes.list.size and system.axes.list[east].common_name == :easting
  claim north < system.axes.list.size and system.axes.list[north].common_name == :northing
}

// A program that's given no shift to WGS 84 picks its own, and only for WGS 84 is that known.
pub proof fn no_shift_is_assumed(first: [Node], second: [Node], at: Size, known: Aliases) {
  claim if read_nodes(first, known) returns left
      and read_nodes(second, known) returns right
      and compare(left, right).verdict == :equivalent
      and at < left.size
      and left[at].datum.meaning != known.meaning(:datum, "WGS_1984") {
    left[at].measures.has(:wgs84_shift) == right[at].measures.has(:wgs84_shift)
  }
}

spec fn is_parameter(item: Item) -> Bool { item is :node(node) and node.keyword == "PARAMETER" }

// This says that two nodes are the same, but for where their parameters are.
spec fn are_reordered(left: Node, right: Node) -> Bool {
  left.keyword == right.keyword
    and is_permutation(left.items, right.items)
    and left.items.filter(item => not is_parameter(item))
      == right.items.filter(item => not is_parameter(item))
}

// Components are plain, so their letter case and their layout have gone already.
spec fn differ_only_in_style(left: [Component], right: [Component]) -> Bool {
  left.size == right.size and every i in 0..left.size {
    are_reordered(left[i].node, right[i].node)
      and left[i].outer_items == right[i].outer_items
      and left[i].outer_extras == right[i].outer_extras
  }
}

// A parsed file gets the same verdict after its letter case has been changed, and the parameters of
// its systems have been moved.
pub proof fn order_and_case_are_ignored(
  original: [Node],
  restyled: [Node],
  other: [System],
  known: Aliases,
) {
  require differ_only_in_style(components_in_file(original), components_in_file(restyled))

  claim if read_nodes(original, known) returns first
      and read_nodes(restyled, known) returns second {
    compare(first, other).verdict == compare(second, other).verdict
  }

  if read_nodes(original, known) returns first and read_nodes(restyled, known) returns second {
    restyling_keeps_meaning(
      first,
      second,
      components_in_file(original),
      components_in_file(restyled),
      known,
    )
    meaning_decides(first, second, other)
  }
}

// So in particular, two files get the same verdict if they differ only in letter case and layout.
pub proof fn case_is_ignored(original: [Node], recased: [Node], other: [System], known: Aliases) {
  require original.size == recased.size,
    every i in 0..original.size { plain(original[i]) == plain(recased[i]) }

  claim if read_nodes(original, known) returns first and read_nodes(recased, known) returns second {
    compare(first, other).verdict == compare(second, other).verdict
  }

  flat_map_same(
    original,
    node => readings.components_in(plain(node)),
    recased,
    node => readings.components_in(plain(node)),
  )
  order_and_case_are_ignored(original, recased, other, known)
}

// Reprinting changes nothing but white space, quotes and the shape of brackets. So every number
// keeps its digits.
pub proof fn reprinting_keeps_digits(text: Str, layout: Layout) {
  claim if wkt.parse(text) returns nodes and wkt.print(nodes, layout) returns printed {
    marks(printed) == marks(text)
  }
}
