// Rules of `shift` that follow from its steps. Nothing calls these: they're here to be proved.
import ./aliases { Aliases }
import ./axis_promises
import ./measuring { accounts_for, has_problem }
import ./points { Entries, PointList, Problem }
import ./promises
import ./routes { route_between }
import ./shift { NothingLeft, Tolerance }
import ./shift_promises { can_be_measured }
import ./systems { System }

// These are the harms of a wrong `within`, again without the terms that define the answer.
pub proof fn within_is_safe(
  left: [System],
  right: [System],
  list: PointList,
  tolerance: Tolerance,
  known: Aliases,
) {
  require left.size > 0, right.size > 0

  claim if shift.measure(left, right, list, tolerance, known) returns outcome
      and outcome.answer == :within {
    outcome.rows.size == list.entries.size
      and outcome.skipped.is_empty()
      and (every row in outcome.rows { F64(row.distance) <= tolerance })
      and not outcome.has_used_towgs84
      and left.size == right.size
      and every at in 0..left.size {
        left[at].datum.meaning is :familiar(_)
          and left[at].datum.meaning == right[at].datum.meaning
          and axis_promises.point_the_same_ways(left[at].axes.list, right[at].axes.list)
          and promises.codes_agree(left[at].codes.list, right[at].codes.list)
      }
  }
}

// Swapped axes are beyond any tolerance, in any pair of systems that are of one kind.
pub proof fn swapped_axes_are_beyond(
  left: [System],
  right: [System],
  at: Size,
  list: PointList,
  tolerance: Tolerance,
  known: Aliases,
) {
  require at < left.size, at < right.size, left[at].kind == right[at].kind

  claim if axis_promises.have_exchanged_axes(left[at], right[at])
      and shift.measure(left, right, list, tolerance, known) returns outcome {
    outcome.answer == :beyond
  }
}

pub proof fn no_line_goes_missing(
  left: [System],
  right: [System],
  list: PointList,
  tolerance: Tolerance,
  known: Aliases,
) {
  require left.size > 0, right.size > 0

  spec entries = list.entries
  spec can_measure = can_be_measured(left[0], right[0], known)

  // What becomes of a line depends only on that line and the grids.
  claim if shift.measure(left, right, list, tolerance, known) returns outcome {
    accounts_for(entries, route_between(left[0], right[0], known), outcome.rows, outcome.skipped)
  }

  claim if shift.measure(left, right, list, tolerance, known) returns outcome {
    list.skips_bad or outcome.skipped.is_empty()
  }

  // Some point is left, and each line is counted.
  claim if shift.measure(left, right, list, tolerance, known) returns outcome {
    outcome.skipped.size < entries.size
      and if can_measure {
        outcome.rows.size + outcome.skipped.size == entries.size
      } else {
        outcome.rows.size == 0 and outcome.skipped.size == entries.count(entry => entry is :bad(_))
      }
  }

  // With nothing skipped, either every point is measured, in the list's order, or none is.
  claim if shift.measure(left, right, list, tolerance, known) returns outcome
      and outcome.skipped.is_empty() {
    outcome.rows.size == (if can_measure { entries.size } else { 0 })
      and every at, row in outcome.rows { entries[at] is :point(point) and row.name == point.name }
  }
}

pub proof fn trouble_comes_from_the_list(
  left: [System],
  right: [System],
  list: PointList,
  tolerance: Tolerance,
  known: Aliases,
) {
  require left.size > 0, right.size > 0

  spec entries = list.entries
  spec route = route_between(left[0], right[0], known)
  claim if shift.measure(left, right, list, tolerance, known) fails NothingLeft(nothing) {
    nothing.skipped.size == entries.size and accounts_for(entries, route, [], nothing.skipped)
  }

  claim if shift.measure(left, right, list, tolerance, known) fails Problem(problem) {
    not list.skips_bad and has_problem(entries, route, problem)
  }

  // If nothing can be measured, only bad lines are trouble.
  claim if shift.measure(left, right, list, tolerance, known) fails _ {
    can_be_measured(left[0], right[0], known)
      or if list.skips_bad {
        every entry in entries { entry is :bad(_) }
      } else {
        any entry in entries { entry is :bad(_) }
      }
  }
}

// What becomes of a line is what would in a list by itself, with no skipping: it gets the same row,
// or else it's skipped for what would have been the trouble.
pub proof fn lines_are_independent(
  left: [System],
  right: [System],
  list: Entries,
  at: Size,
  alone: Entries,
  tolerance: Tolerance,
  known: Aliases,
) {
  require left.size > 0, right.size > 0
  require at < list.size, alone.size == 1, identical(alone[0], list[at])

  spec skipping = PointList { entries: list, skips_bad: true }
  spec strict = PointList { entries: alone, skips_bad: false }
  claim if shift.measure(left, right, skipping, tolerance, known) returns outcome
      and shift.measure(left, right, strict, tolerance, known) returns usual {
    every row in usual.rows { outcome.rows.has(row) }
  }

  claim if shift.measure(left, right, skipping, tolerance, known) returns outcome
      and shift.measure(left, right, strict, tolerance, known) fails Problem(problem) {
    outcome.skipped.has(problem)
  }
}

// With nothing to skip, it makes no difference whether skipping was asked for.
pub proof fn skipping_nothing_changes_nothing(
  left: [System],
  right: [System],
  list: Entries,
  tolerance: Tolerance,
  known: Aliases,
) {
  require left.size > 0, right.size > 0

  spec skipping = PointList { entries: list, skips_bad: true }
  spec strict = PointList { entries: list, skips_bad: false }
  claim if shift.measure(left, right, skipping, tolerance, known) returns outcome
      and shift.measure(left, right, strict, tolerance, known) returns usual {
    outcome.answer == usual.answer and outcome.rows == usual.rows and outcome.skipped.is_empty()
  }

  claim if shift.measure(left, right, skipping, tolerance, known) returns outcome
      and shift.measure(left, right, strict, tolerance, known) fails _ {
    not outcome.skipped.is_empty()
  }

  // Asking for it never turns an answer into trouble.
  claim if shift.measure(left, right, skipping, tolerance, known) fails _
      and shift.measure(left, right, strict, tolerance, known) returns _ {
    false
  }
}
