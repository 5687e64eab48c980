// The grids that points can be measured on, and what keeps any other system from being one.
import vectors { vec2, vec3 }
import ./aliases { Aliases }
import ./earth { Datum, Ellipsoid, Helmert, Position }
import ./ground { Quantity }
import ./mercator { Projection }
import ./points { Pair }
import ./shift_promises
import ./systems { Part, System, not_given }

// A part that stops the measuring, with that part as its file gives it.
pub data Obstacle { title: Text, reason: Text, source: Text }

const needed_parameters: List<Part> = [
  :central_meridian,
  :latitude_of_origin,
  :scale_factor,
  :false_easting,
  :false_northing,
]

pub fn obstacles_in(system: System, known: Aliases) -> List<Obstacle> {
  claim result.is_empty() == shift_promises.is_measurable_grid(system, known)

  (:projected, some(method)) = (system.kind, system.projection) else return [
    obstacle("kind of system", "it has to be a Transverse Mercator grid", system.source),
  ]

  var found = List<Obstacle>()
  if system.datum.meaning is not :familiar(_) {
    found.push(obstacle("datum", "its name isn't in the alias list", system.datum.source))
  }

  if method.meaning != known.meaning(:projection, "Transverse_Mercator") {
    found.push(obstacle("projection", "it isn't listed as Transverse Mercator", method.source))
  }

  if not has_east_and_north_axes(system) {
    found.push(obstacle("axes", "there have to be two, east and north", system.axes.source))
  }

  for part in Part.all {
    if fault_in(part, system.measures.get(part)?.distances) is some(reason) {
      found.push(obstacle(part.title, reason, system.measures.get(part)?.source else not_given))
    }
  }

  for extra in system.extras {
    found.push(obstacle(extra.topic.title(), "it isn't interpreted", extra.source))
  }

  found
}

fn obstacle(title: Str, reason: Str, source: Str) -> Obstacle { Obstacle { title, reason, source } }

fn has_east_and_north_axes(system: System) -> Bool {
  [first, second] = system.axes.list else return false
  (first.direction, second.direction) is (:east, :north) | (:north, :east)
}

fn fault_in(part: Part, given: List<ground.Micrometers>?) -> Text? {
  is_needed = needed_parameters.has(part)
  distances = given else return if is_needed { "the grid has no {part.name}" } else { none }
  match (part, distances) {
    (:ellipsoid, [_, flattening])
        if ground.value_of(:flattening, flattening) > earth.max_flattening => {
      "it's too flat to measure on"
    }
    (:latitude_of_origin, [angle]) if ground.value_of(:angle, angle).abs() > 90.0 =>
      "it's past a pole"
    (:scale_factor, [scale]) if scale <= 0 => "it has to be above 0"
    _ if part.parameter is not none and not is_needed => "Transverse Mercator has no such parameter"
    else => none
  }
}

pub type Grid {
  pub readonly datum: Datum,  // Its shift does nothing if the file has no TOWGS84.
  projection: Projection,
  meters_per_unit: F64,
  is_north_first: Bool,
}

// The system mustn't have any obstacles.
pub fn Grid.new(system: System) -> Grid {
  ellipsoid = Ellipsoid {
    radius: number(system, :ellipsoid, :length),
    flattening: number(system, :ellipsoid, :flattening, 1),
  }

  origin = Position {
    latitude: number(system, :latitude_of_origin, :angle),
    longitude: number(system, :prime_meridian, :angle) + number(system, :central_meridian, :angle),
  }

  Grid {
    datum: Datum { ellipsoid, to_wgs84: shift_to_wgs84(system) },
    projection: Projection(mercator.Parameters {
      ellipsoid,
      origin,
      scale: number(system, :scale_factor, :scale),
      false_origin: vec2(
        number(system, :false_easting, :length),
        number(system, :false_northing, :length),
      ),
    }),
    meters_per_unit: number(system, :unit, :unit_size),
    is_north_first: system.axes.list[0].direction == :north,
  }
}

fn shift_to_wgs84(system: System) -> Helmert {
  if not system.measures.has(:wgs84_shift) { return earth.no_shift }

  meters = [0, 1, 2].map(at => number(system, :wgs84_shift, :length, at))
  radians = [3, 4, 5].map(at => number(system, :wgs84_shift, :angle, at).to_radians())
  Helmert {
    offset: vec3(meters[0], meters[1], meters[2]),
    rotation: vec3(radians[0], radians[1], radians[2]),
    scale: 1.0 + number(system, :wgs84_shift, :scale, 6),
  }
}

fn number(system: System, part: Part, quantity: Quantity, at: Size = 0) -> F64 {
  measure = system.measures.get(part) else panic("a grid with no obstacles has all its numbers")
  ground.value_of(quantity, measure.distances[at])
}

// These two return none for a place that's too far from the central meridian or the equator.
pub fn Grid.locate(self, pair: Pair) -> Position? {
  (east, north) = if @is_north_first { (pair.1, pair.0) } else { pair }
  @projection.locate(vec2(east, north) * @meters_per_unit)
}

pub fn Grid.coordinates(self, position: Position) -> Pair? {
  found = (try @projection.project(position)) / @meters_per_unit
  if @is_north_first { (found.y, found.x) } else { (found.x, found.y) }
}

pub fn Grid.meters_between(self, from: Pair, to: Pair) -> F64 {
  (to.0 - from.0).hypot(to.1 - from.1) * @meters_per_unit
}
