// Measures how far control points would land out, if they were loaded on another grid unconverted.
import ./aliases { Aliases }
import ./axis_promises
import ./compare { Finding }
import ./earth
import ./faults { Faults }
import ./grids { Obstacle }
import ./points { Entry, Point, PointList, Problem }
import ./routes { Plan, Route, route_between }
import ./shift_promises { can_be_measured }
import ./systems { System }

pub type Answer = within | beyond | undecidable

pub type Tolerance = F64 where it >= 0.001 and it.is_finite(), "has to be at least 0.001"

// Numbers are rounded once, so that they're judged as they're printed.
pub type Rounded = Decimal(3)

// A point's coordinates on the second grid, and how many meters those are from the given ones.
pub data Row { name: Text, coordinates: (Rounded, Rounded), distance: Rounded }

pub data Shift {
  answer: Answer,
  rows: List<Row>,  // This is empty if nothing was measured.
  skipped: List<Problem>,
  has_used_towgs84: Bool,
  left_obstacles: List<Obstacle>,
  right_obstacles: List<Obstacle>,
  objections: List<Finding>,  // These rule out `within`, whatever the distances are.
}

// The failure when every line of a list is skipped.
pub data NothingLeft { skipped: List<Problem> }

// Each definition begins with its grid, and the points are on the left one. A bad line, or a point
// that can't be measured, is a failure unless those are skipped.
pub fn measure(
  left: [System],
  right: [System],
  list: PointList,
  tolerance: Tolerance,
  known: Aliases,
) -> Shift {
  require left.size > 0, right.size > 0

  // With nothing skipped, either every point is measured, in the list's order, or none is.
  claim if succeeds and result.skipped.is_empty() {
    result.rows.size
        == (if can_be_measured(left[0], right[0], known) { list.entries.size } else { 0 })
      and every at, row in result.rows {
        list.entries[at] is :point(point) and row.name == point.name
      }
  }

  claim if succeeds and not list.skips_bad { result.skipped.is_empty() }

  // Some point is left, and no line goes missing.
  claim if succeeds {
    result.skipped.size < list.entries.size
      and if can_be_measured(left[0], right[0], known) {
        result.rows.size + result.skipped.size == list.entries.size
      } else {
        result.rows.size == 0
          and result.skipped.size == list.entries.count(entry => entry is :bad(_))
      }
  }

  // What becomes of a line depends only on that line and the grids.
  spec way = route_between(left[0], right[0], known)
  claim if succeeds { accounts_for(list.entries, way, result.rows, result.skipped) }
  claim if fails NothingLeft(nothing) {
    nothing.skipped.size == list.entries.size
      and accounts_for(list.entries, way, [], nothing.skipped)
  }

  claim if fails Problem(problem) {
    not list.skips_bad and has_problem(list.entries, way, problem)
  }

  claim if fails {
    can_be_measured(left[0], right[0], known)
      or if list.skips_bad {
        every entry in list.entries { entry is :bad(_) }
      } else {
        any entry in list.entries { entry is :bad(_) }
      }
  }

  claim if succeeds {
    (result.answer == :beyond)
      == (not (every row in result.rows { F64(row.distance) <= tolerance })
        or axis_promises.have_any_axes_out_of_place(left, right))
  }

  claim if succeeds {
    (result.answer == :within)
      == (can_be_measured(left[0], right[0], known)
        and result.rows.size == list.entries.size
        and (every row in result.rows { F64(row.distance) <= tolerance })
        and shift_promises.agree_in_all_else(left, right))
  }

  claim if succeeds {
    result.has_used_towgs84
      == (result.rows.size > 0 and not shift_promises.positions_carry_over(left[0], right[0]))
  }

  found = faults.between(left, right)
  Plan { route, left_obstacles, right_obstacles } =
    routes.plan(left[0], right[0], is_through_wgs84: found.has_datum_fault, known: known)
  prove identical(route, way)
  (rows, skipped) = measure_points(list.entries, route, list.skips_bad)
  if skipped.size == list.entries.size { fail NothingLeft { skipped } }

  Shift {
    answer: judge(rows, skipped, found, tolerance),
    rows,
    skipped,
    has_used_towgs84: route is not none and found.has_datum_fault,
    left_obstacles,
    right_obstacles,
    objections: found.objections,
  }
}

// Returns the rows, and the lines that were skipped. With no route, there are no rows.
fn measure_points(list: [Entry], route: Route?, skips_bad: Bool) -> (List<Row>, List<Problem>) {
  claim if succeeds { accounts_for(list, route, result.0, result.1) }
  claim if succeeds and not skips_bad { result.1.is_empty() }
  claim if fails problem { not skips_bad and has_problem(list, route, problem) }

  claim if succeeds {
    if route is none {
      result.0.size == 0 and result.1.size == list.count(entry => entry is :bad(_))
    } else {
      result.0.size + result.1.size == list.size
    }
  }

  claim if succeeds and route is not none and result.1.is_empty() {
    every at, row in result.0 { list[at] is :point(point) and row.name == point.name }
  }

  var rows = List<Row>(), skipped = List<Problem>()
  for at, entry in list {
    invariant accounts_for(list[..at], route, rows, skipped)

    row = row_for(entry, route) catch problem {
      if not skips_bad { fail problem }
      skipped.push(problem)
      continue
    }

    if take row is some(found) { rows.push(found) }
  }

  (rows, skipped)
}

fn row_for(entry: Entry, route: Route?) -> Row? {
  match entry {
    :point(point) => measure_point(point, try route)
    :bad(problem) => fail problem
  }
}

fn measure_point(point: Point, route: Route) -> Row {
  claim if succeeds { result.name == point.name }

  Route { from, to, is_through_wgs84 } = route
  start = from.locate(point.given) else fail off_the_grid(point, "first")
  end = if is_through_wgs84 { earth.through_wgs84(start, from.datum, to.datum) } else { start }
  found = to.coordinates(end) else fail off_the_grid(point, "second")
  Row {
    name: point.name,
    coordinates: (rounded(found.0, point), rounded(found.1, point)),
    distance: rounded(to.meters_between(point.given, found), point),
  }
}

fn off_the_grid(point: Point, which: Str) -> Problem {
  Problem {
    line: point.line,
    message: "{point.name} is over 20 degrees from the {which} grid's central meridian, or over 84 "
      + "from the equator (are the list's columns the wrong way round?)",
  }
}

fn rounded(number: F64, point: Point) -> Rounded {
  Rounded.from_float(number, :half_up)
    else fail Problem { line: point.line, message: "{point.name} lands too far out to be measured" }
}

fn judge(rows: [Row], skipped: [Problem], found: Faults, tolerance: Tolerance) -> Answer {
  if found.has_swapped_axes or not rows.all(row => F64(row.distance) <= tolerance) {
    return :beyond
  }

  // A line that was skipped may be the very point that would move too far.
  if rows.size > 0 and skipped.is_empty() and found.objections.is_empty() {
    :within
  } else {
    :undecidable
  }
}

// A tie goes to the earliest.
pub fn worst(rows: [Row]) -> Row? {
  claim if result is some(found) {
    any at, row in rows {
      row == found
        and (every other in rows { other.distance <= row.distance })
        and every earlier in rows[..at] { earlier.distance < row.distance }
    }
  } else {
    rows.size == 0
  }

  rows.max_by(row => row.distance)
}

// The rest are terms for the claims above. They take what becomes of one line from `row_for`, so
// they say where each row and problem ends up, and not that its numbers are right.
spec fn accounts_for(list: [Entry], route: Route?, rows: [Row], skipped: [Problem]) -> Bool {
  rows == list.filter_map(entry => row_of(entry, route))
    and skipped == list.filter_map(entry => problem_with(entry, route))
}

spec fn has_problem(list: [Entry], route: Route?, problem: Problem) -> Bool {
  any entry in list { problem_with(entry, route) == problem }
}

fn row_of(entry: Entry, route: Route?) -> Row? {
  row_for(entry, route) catch _ { none }
}

fn problem_with(entry: Entry, route: Route?) -> Problem? {
  _ = row_for(entry, route) catch problem { return problem }
  none
}
