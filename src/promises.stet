// The terms in which `compare` makes its claims. They're written from the spec, and are kept apart
// from the code that they judge.
import ./aliases { Meaning }
import ./axis_promises { axes_differ, axes_match }
import ./ground { Micrometers, are_within_tolerance, are_within_tolerance_on_equator, true_scale }
import ./systems { Code, Extra, Measure, Part, System, Topic }

pub spec fn share_a_familiar_datum(left: System, right: System) -> Bool {
  left.datum.meaning is :familiar(_) and left.datum.meaning == right.datum.meaning
}

pub spec fn name_nothing_unfamiliar(left: System, right: System) -> Bool {
  left.unfamiliar_names.is_empty() and right.unfamiliar_names.is_empty()
}

pub spec fn codes_agree(left: [Code], right: [Code]) -> Bool {
  every a in left {
    every b in right { a.authority != b.authority or a.value == b.value }
  }
}

spec fn changes_nothing(part: Part, measure: Measure, giver: System) -> Bool {
  match part {
    :false_easting | :false_northing | :vertical_shift =>
      are_within_tolerance(measure.distances, [0])
    :wgs84_shift =>
      giver.is_on_wgs84 and are_within_tolerance(measure.distances, [0, 0, 0, 0, 0, 0, 0])
    :scale_factor => are_within_tolerance(measure.distances, [true_scale])
    else => false
  }
}

spec fn are_close(part: Part, left: [Micrometers], right: [Micrometers]) -> Bool {
  match part {
    :prime_meridian | :central_meridian | :azimuth | :rectified_grid_angle =>
      are_within_tolerance_on_equator(left, right)
    else => are_within_tolerance(left, right)
  }
}

// This is the part that another is compared with, if the standard parallels are taken crosswise.
spec fn opposite(part: Part, is_crossed: Bool) -> Part {
  if is_crossed and part == :standard_parallel_1 { return :standard_parallel_2 }
  if is_crossed and part == :standard_parallel_2 { return :standard_parallel_1 }
  part
}

pub spec fn may_cross_parallels(left: System, right: System) -> Bool {
  (left.is_conic or right.is_conic) and (gives_two_parallels(left) or gives_two_parallels(right))
}

spec fn gives_two_parallels(system: System) -> Bool {
  system.measures.has(:standard_parallel_1) and system.measures.has(:standard_parallel_2)
}

// This says that a part is within 0.1 mm in the two systems, where a part that one leaves out has
// to change nothing in the other.
pub spec fn part_agrees(part: Part, left: System, right: System, is_crossed: Bool) -> Bool {
  match (left.measures.get(part), right.measures.get(opposite(part, is_crossed))) {
    (some(a), some(b)) => are_close(part, a.distances, b.distances)
    (some(only), none) => changes_nothing(part, only, left)
    (none, some(only)) => changes_nothing(part, only, right)
    (none, none) => true
  }
}

pub spec fn all_parts_agree(left: System, right: System, is_crossed: Bool) -> Bool {
  every part: Part { part_agrees(part, left, right, is_crossed) }
}

pub spec fn numbers_agree(left: System, right: System) -> Bool {
  all_parts_agree(left, right, false)
    or (may_cross_parallels(left, right) and all_parts_agree(left, right, true))
}

// This says that both give a part, and that it's over 0.1 mm apart however either is read.
pub spec fn part_differs(
  part: Part,
  left: Map<Part, Measure>,
  right: Map<Part, Measure>,
  is_crossed: Bool,
) -> Bool {
  left.get(part) is some(a)
    and right.get(opposite(part, is_crossed)) is some(b)
    and not could_be(part, a, b.distances)
    and not (b.alternative is some(other) and could_be(part, a, other))
}

spec fn could_be(part: Part, measure: Measure, distances: [Micrometers]) -> Bool {
  are_close(part, measure.distances, distances)
    or (measure.alternative is some(other) and are_close(part, other, distances))
}

pub spec fn some_part_differs(
  left: Map<Part, Measure>,
  right: Map<Part, Measure>,
  is_crossed: Bool,
) -> Bool {
  any part: Part { part_differs(part, left, right, is_crossed) }
}

pub spec fn numbers_differ(left: System, right: System) -> Bool {
  some_part_differs(left.measures, right.measures, false)
    and (not may_cross_parallels(left, right)
      or some_part_differs(left.measures, right.measures, true))
}

pub spec fn copies(extras: [Extra], topic: Topic, contents: Text) -> Int {
  extras.count(extra => extra.topic == topic and extra.contents == contents)
}

// This says that each says the same things as often as the other, in any order.
pub spec fn extras_agree(left: [Extra], right: [Extra]) -> Bool {
  every topic: Topic {
    every contents: Text {
      copies(left, topic, contents) == copies(right, topic, contents)
    }
  }
}

pub spec fn all_extras_agree(left: System, right: System) -> Bool {
  extras_agree(left.extras, right.extras)
    and extras_agree(left.compound_extras, right.compound_extras)
}

spec fn count_extras(system: System) -> Int { system.extras.size + system.compound_extras.size }

// Only the alias list shows that two names stand for different things.
spec fn are_listed_apart(left: Meaning, right: Meaning) -> Bool {
  left is :familiar(_) and right is :familiar(_) and left != right
}

pub spec fn projections_match(left: System, right: System) -> Bool {
  left.projection?.meaning == right.projection?.meaning
    and left.projection?.meaning is none | some(:familiar(_))
}

pub spec fn projections_differ(left: System, right: System) -> Bool {
  left.projection is some(a)
    and right.projection is some(b)
    and are_listed_apart(a.meaning, b.meaning)
}

// An angle in a part that isn't interpreted can't be converted, so the units have to be alike.
pub spec fn bases_match(left: System, right: System) -> Bool {
  first = left.base else return true
  second = right.base else return true
  has_extras = count_extras(left) > 0 or count_extras(right) > 0
  (not has_extras or are_within_tolerance(first.unit.distances, second.unit.distances))
    and if first.axes is some(a) and second.axes is some(b) {
      axes_match(a.list, b.list)
    } else {
      true
    }
}

pub spec fn bases_differ(left: System, right: System) -> Bool {
  left.base?.axes is some(a) and right.base?.axes is some(b) and axes_differ(a.list, b.list)
}

pub spec fn are_interchangeable(left: System, right: System) -> Bool {
  left.kind == right.kind
    and codes_agree(left.codes.list, right.codes.list)
    and share_a_familiar_datum(left, right)
    and name_nothing_unfamiliar(left, right)
    and axes_match(left.axes.list, right.axes.list)
    and projections_match(left, right)
    and bases_match(left, right)
    and numbers_agree(left, right)
    and all_extras_agree(left, right)
}

pub spec fn are_known_to_differ(left: System, right: System) -> Bool {
  left.kind != right.kind
    or are_listed_apart(left.datum.meaning, right.datum.meaning)
    or axes_differ(left.axes.list, right.axes.list)
    or projections_differ(left, right)
    or bases_differ(left, right)
    or numbers_differ(left, right)
}

pub spec fn are_equivalent(left: [System], right: [System]) -> Bool {
  left.size == right.size and every at in 0..left.size { are_interchangeable(left[at], right[at]) }
}

pub spec fn are_different(left: [System], right: [System]) -> Bool {
  any at in 0..min(left.size, right.size) { are_known_to_differ(left[at], right[at]) }
}
