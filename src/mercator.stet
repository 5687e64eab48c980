// The Transverse Mercator projection, by Krüger's series. The coefficients are from Karney,
// "Transverse Mercator with an accuracy of a few nanometers" (2011), equation 35.
import math { pi }
import vectors { Vec2, vec2 }
import ./earth { Ellipsoid, Position, refinements }

// Angles are in degrees, with the meridian from Greenwich. Coordinates are meters east and north.
pub data Parameters { ellipsoid: Ellipsoid, origin: Position, scale: F64, false_origin: Vec2<F64> }

// It maps the ellipsoid to a sphere, projects that, and then corrects the result by a series.
pub type Projection {
  central_meridian: F64,
  eccentricity: F64,
  coefficients: [F64; 6],
  meters_per_radian: F64,
  at_equator: Vec2<F64>,  // This is where the central meridian crosses it.
}

// These are in degrees. The allowance of 0.1 mm keeps a point that's on a limit inside it.
const max_from_meridian = 20.0
const max_from_equator = 84.0
const allowance = 1e-9

pub fn Projection.new(parameters: Parameters) -> Projection {
  Parameters { ellipsoid, origin, scale, false_origin } = parameters
  n = ellipsoid.flattening / (2.0 - ellipsoid.flattening)
  rectifying_radius =
    ellipsoid.radius / (1.0 + n) * polynomial(n * n, [1.0, 1.0 / 4.0, 1.0 / 64.0, 1.0 / 256.0])

  var projection = Projection {
    central_meridian: origin.longitude,
    eccentricity: ellipsoid.eccentricity_squared().sqrt(),
    coefficients: series_coefficients(n),
    meters_per_radian: scale * rectifying_radius,
    at_equator: Vec2.zero(),
  }

  projection.at_equator = false_origin - projection.from_equator(origin)
  projection
}

fn series_coefficients(n: F64) -> [F64; 6] {
  [
    n * polynomial(n, [
      1.0 / 2.0,
      -2.0 / 3.0,
      5.0 / 16.0,
      41.0 / 180.0,
      -127.0 / 288.0,
      7891.0 / 37800.0,
    ]),
    n.powi(2) * polynomial(n, [
      13.0 / 48.0,
      -3.0 / 5.0,
      557.0 / 1440.0,
      281.0 / 630.0,
      -1983433.0 / 1935360.0,
    ]),
    n.powi(3)
      * polynomial(n, [61.0 / 240.0, -103.0 / 140.0, 15061.0 / 26880.0, 167603.0 / 181440.0]),
    n.powi(4) * polynomial(n, [49561.0 / 161280.0, -179.0 / 168.0, 6601661.0 / 7257600.0]),
    n.powi(5) * polynomial(n, [34729.0 / 80640.0, -3418889.0 / 1995840.0]),
    n.powi(6) * 212378941.0 / 319334400.0,
  ]
}

// The coefficients begin with the constant.
fn polynomial(x: F64, coefficients: [F64]) -> F64 {
  var total = 0.0
  for coefficient in reverse coefficients { total = total * x + coefficient }
  total
}

// Returns none if the position is too far from the central meridian or the equator.
pub fn Projection.project(self, position: Position) -> Vec2<F64>? {
  if @covers(position) { @at_equator + @from_equator(position) } else { none }
}

// This is the reverse of `project`, and has the same limits.
pub fn Projection.locate(self, coordinates: Vec2<F64>) -> Position? {
  target = (coordinates - @at_equator) / @meters_per_radian

  // Past a pole or far to the side, the formulas could lead back to a place inside the limits.
  if not (target.y.abs() < pi / 2.0 and target.x.abs() < 0.5) { return none }

  var on_sphere = target
  for _ in 0..refinements { on_sphere = target - @correction(on_sphere) }

  (east, north) = (on_sphere.x.sinh(), on_sphere.y.cos())
  isometric = (on_sphere.y.sin() / east.hypot(north)).asinh()
  var sine = isometric.tanh()
  for _ in 0..refinements { sine = (isometric + @isometric_gap(sine)).tanh() }

  position = Position {
    latitude: sine.asin().to_degrees(),
    longitude: @central_meridian + east.atan2(north).to_degrees(),
  }

  if @covers(position) { position } else { none }
}

fn Projection.covers(self, position: Position) -> Bool {
  @degrees_east(position).abs() <= max_from_meridian + allowance
    and position.latitude.abs() <= max_from_equator + allowance
}

fn Projection.degrees_east(self, position: Position) -> F64 {
  (position.longitude - @central_meridian + 180.0).floor_mod(360.0) - 180.0
}

fn Projection.from_equator(self, position: Position) -> Vec2<F64> {
  (latitude, longitude) = (position.latitude.to_radians(), @degrees_east(position).to_radians())
  tangent = (latitude.tan().asinh() - @isometric_gap(latitude.sin())).sinh()
  on_sphere =
    vec2((longitude.sin() / tangent.hypot(longitude.cos())).asinh(), tangent.atan2(longitude.cos()))

  (on_sphere + @correction(on_sphere)) * @meters_per_radian
}

// Given a latitude's sine, returns how much less its isometric latitude is than on a sphere.
fn Projection.isometric_gap(self, sine: F64) -> F64 {
  @eccentricity * (@eccentricity * sine).atanh()
}

fn Projection.correction(self, on_sphere: Vec2<F64>) -> Vec2<F64> {
  var total = Vec2<F64>.zero()
  for at, coefficient in @coefficients {
    angle = on_sphere * F64(2 * (at + 1))
    total += vec2(angle.y.cos() * angle.x.sinh(), angle.y.sin() * angle.x.cosh()) * coefficient
  }

  total
}
