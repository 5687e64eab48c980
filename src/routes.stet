// Picks the way from one grid to another, or finds what stands in it.
import ./aliases { Aliases }
import ./grids { Grid, Obstacle }
import ./shift_promises { can_be_measured, positions_carry_over }
import ./systems { Part, System, not_given }

pub data Route { from: Grid, to: Grid, is_through_wgs84: Bool }

// There's a route unless either side has an obstacle.
pub data Plan { route: Route?, left_obstacles: List<Obstacle>, right_obstacles: List<Obstacle> }

pub fn plan(left: System, right: System, is_through_wgs84: Bool, known: Aliases) -> Plan {
  spec are_usable = shift_promises.is_measurable_grid(left, known)
    and shift_promises.is_measurable_grid(right, known)
  claim if not are_usable or is_through_wgs84 == not positions_carry_over(left, right) {
    identical(result.route, route_between(left, right, known))
  }

  left_obstacles = obstacles(left, right, is_through_wgs84, known)
  right_obstacles = obstacles(right, left, is_through_wgs84, known)
  is_clear = left_obstacles.is_empty() and right_obstacles.is_empty()
  Plan {
    route: if is_clear { route_of(left, right, is_through_wgs84) } else { none },
    left_obstacles,
    right_obstacles,
  }
}

fn obstacles(
  system: System,
  other: System,
  is_through_wgs84: Bool,
  known: Aliases,
) -> List<Obstacle> {
  var found = grids.obstacles_in(system, known)

  // An unfamiliar datum is an obstacle already, and may turn out to be the same as the other one.
  are_familiar = system.datum.meaning is :familiar(_) and other.datum.meaning is :familiar(_)
  has_way_to_wgs84 = system.is_on_wgs84 or system.measures.has(:wgs84_shift)
  if is_through_wgs84 and are_familiar and not has_way_to_wgs84 {
    found.push(Obstacle {
      title: Part.wgs84_shift.title,
      reason: "it takes a TOWGS84 to reach the other grid",
      source: not_given,
    })
  }

  found
}

fn route_of(left: System, right: System, is_through_wgs84: Bool) -> Route? {
  Route { from: Grid(left), to: Grid(right), is_through_wgs84 }
}

// This is a term for claims. It says which route is taken, and not that its numbers are right.
pub spec fn route_between(left: System, right: System, known: Aliases) -> Route? {
  if not can_be_measured(left, right, known) { return none }
  route_of(left, right, not positions_carry_over(left, right))
}
