// Measures how far control points would land out, if they were loaded on another grid unconverted.
import ./aliases { Aliases }
import ./axis_promises
import ./compare { Finding }
import ./faults { Faults }
import ./grids { Obstacle }
import ./measuring { Row, measure_points }
import ./points { PointList, Problem }
import ./routes { Plan }
import ./shift_promises { can_be_measured }
import ./systems { System }

pub type Answer = within | beyond | undecidable

pub type Tolerance = F64 where it >= 0.001 and it.is_finite(), "has to be at least 0.001"

pub data Shift {
  answer: Answer,
  rows: List<Row>,  // This is empty if nothing was measured.
  skipped: List<Problem>,
  has_used_towgs84: Bool,
  left_obstacles: List<Obstacle>,
  right_obstacles: List<Obstacle>,
  objections: List<Finding>,  // These rule out `within`, whatever the distances are.
}

// The failure when every line of a list is skipped.
pub data NothingLeft { skipped: List<Problem> }

// Each definition begins with its grid, and the points are on the left one. A bad line, or a point
// that can't be measured, is a failure unless those are skipped. The claims here are about the
// answer, and shift_laws.stet has those on what becomes of each line.
pub fn measure(
  left: [System],
  right: [System],
  list: PointList,
  tolerance: Tolerance,
  known: Aliases,
) -> Shift {
  require left.size > 0, right.size > 0

  claim if succeeds {
    (result.answer == :beyond)
      == (not (every row in result.rows { F64(row.distance) <= tolerance })
        or axis_promises.have_any_axes_out_of_place(left, right))
  }

  claim if succeeds {
    (result.answer == :within)
      == (can_be_measured(left[0], right[0], known)
        and result.rows.size == list.entries.size
        and (every row in result.rows { F64(row.distance) <= tolerance })
        and shift_promises.agree_in_all_else(left, right))
  }

  claim if succeeds {
    result.has_used_towgs84
      == (result.rows.size > 0 and not shift_promises.positions_carry_over(left[0], right[0]))
  }

  found = faults.between(left, right)
  Plan { route, left_obstacles, right_obstacles } =
    routes.plan(left[0], right[0], is_through_wgs84: found.has_datum_fault, known: known)
  prove identical(route, routes.route_between(left[0], right[0], known))
  (rows, skipped) = measure_points(list.entries, route, list.skips_bad)
  if skipped.size == list.entries.size { fail NothingLeft { skipped } }

  Shift {
    answer: judge(rows, skipped, found, tolerance),
    rows,
    skipped,
    has_used_towgs84: route is not none and found.has_datum_fault,
    left_obstacles,
    right_obstacles,
    objections: found.objections,
  }
}

fn judge(rows: [Row], skipped: [Problem], found: Faults, tolerance: Tolerance) -> Answer {
  if found.has_swapped_axes or not rows.all(row => F64(row.distance) <= tolerance) {
    return :beyond
  }

  // A line that was skipped may be the very point that would move too far.
  if rows.size > 0 and skipped.is_empty() and found.objections.is_empty() {
    :within
  } else {
    :undecidable
  }
}

// A tie goes to the earliest.
pub fn worst(rows: [Row]) -> Row? {
  claim if result is some(found) {
    any at, row in rows {
      row == found
        and (every other in rows { other.distance <= row.distance })
        and every earlier in rows[..at] { earlier.distance < row.distance }
    }
  } else {
    rows.size == 0
  }

  rows.max_by(row => row.distance)
}
