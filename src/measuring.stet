// Measures each point of a list along a route, or else skips it or fails.
import ./earth
import ./points { Entry, Point, Problem }
import ./routes { Route }

// Numbers are rounded once, so that they're judged as they're printed.
pub type Rounded = Decimal(3)

// A point's coordinates on the second grid, and how many meters those are from the given ones.
pub data Row { name: Text, coordinates: (Rounded, Rounded), distance: Rounded }

// Returns the rows, and the lines that were skipped. With no route, there are no rows.
pub fn measure_points(list: [Entry], route: Route?, skips_bad: Bool) -> (List<Row>, List<Problem>) {
  claim if succeeds { accounts_for(list, route, result.0, result.1) }
  claim if succeeds and not skips_bad { result.1.is_empty() }
  claim if fails problem { not skips_bad and has_problem(list, route, problem) }

  claim if succeeds {
    if route is none {
      result.0.size == 0 and result.1.size == list.count(entry => entry is :bad(_))
    } else {
      result.0.size + result.1.size == list.size
    }
  }

  claim if succeeds and route is not none and result.1.is_empty() {
    every at, row in result.0 { list[at] is :point(point) and row.name == point.name }
  }

  var rows = List<Row>(), skipped = List<Problem>()
  for at, entry in list {
    invariant accounts_for(list[..at], route, rows, skipped)

    row = row_for(entry, route) catch problem {
      if not skips_bad { fail problem }
      skipped.push(problem)
      continue
    }

    if take row is some(found) { rows.push(found) }
  }

  (rows, skipped)
}

fn row_for(entry: Entry, route: Route?) -> Row? {
  match entry {
    :point(point) => measure_point(point, try route)
    :bad(problem) => fail problem
  }
}

fn measure_point(point: Point, route: Route) -> Row {
  claim if succeeds { result.name == point.name }

  Route { from, to, is_through_wgs84 } = route
  start = from.locate(point.given) else fail off_the_grid(point, "first")
  end = if is_through_wgs84 { earth.through_wgs84(start, from.datum, to.datum) } else { start }
  found = to.coordinates(end) else fail off_the_grid(point, "second")
  Row {
    name: point.name,
    coordinates: (rounded(found.0, point), rounded(found.1, point)),
    distance: rounded(to.meters_between(point.given, found), point),
  }
}

fn off_the_grid(point: Point, which: Str) -> Problem {
  Problem {
    line: point.line,
    message: "{point.name} is over 20 degrees from the {which} grid's central meridian, or over 84 "
      + "from the equator (are the list's columns the wrong way round?)",
  }
}

fn rounded(number: F64, point: Point) -> Rounded {
  Rounded.from_float(number, :half_up)
    else fail Problem { line: point.line, message: "{point.name} lands too far out to be measured" }
}

// The rest are terms for claims. They take what becomes of one line from `row_for`, so
// they say where each row and problem ends up, and not that its numbers are right.
pub spec fn accounts_for(list: [Entry], route: Route?, rows: [Row], skipped: [Problem]) -> Bool {
  rows == list.filter_map(entry => row_of(entry, route))
    and skipped == list.filter_map(entry => problem_with(entry, route))
}

pub spec fn has_problem(list: [Entry], route: Route?, problem: Problem) -> Bool {
  any entry in list { problem_with(entry, route) == problem }
}

fn row_of(entry: Entry, route: Route?) -> Row? {
  row_for(entry, route) catch _ { none }
}

fn problem_with(entry: Entry, route: Route?) -> Problem? {
  _ = row_for(entry, route) catch problem { return problem }
  none
}
