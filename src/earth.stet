// Places on the earth, the ellipsoids that model it, and the way from one datum to another.
import vectors { Vec3, vec3 }

// These are in degrees, and the longitude is from Greenwich.
pub data Position { latitude: F64, longitude: F64 }

pub data Ellipsoid { radius: F64, flattening: F64 }

// The arithmetic here and in `mercator` is good to a few micrometers up to this flattening, which
// is six times the earth's. At 1 in 30, the projection would be out by 0.1 mm.
pub const max_flattening = 0.02

// Each step towards a value that has no formula cuts its error by at least 25 times.
pub const refinements = 10

pub fn Ellipsoid.eccentricity_squared(self) -> F64 { @flattening * (2.0 - @flattening) }

// What a TOWGS84 says: an offset in meters, a small rotation of the position vector in radians, and
// a factor.
pub data Helmert { offset: Vec3<F64>, rotation: Vec3<F64>, scale: F64 }

pub const no_shift = Helmert { offset: Vec3.zero(), rotation: Vec3.zero(), scale: 1.0 }

pub data Datum { ellipsoid: Ellipsoid, to_wgs84: Helmert }

// The position starts at zero height, and the height that it ends at is dropped.
pub fn through_wgs84(position: Position, from: Datum, to: Datum) -> Position {
  in_wgs84 = from.to_wgs84.apply(from.ellipsoid.geocentric(position))
  to.ellipsoid.position_under(to.to_wgs84.undo(in_wgs84))
}

fn Helmert.apply(self, point: Vec3<F64>) -> Vec3<F64> {
  @offset + (point + @rotation.cross(point)) * @scale
}

// This is the exact reverse. Just changing the numbers' signs can be out by millimeters.
fn Helmert.undo(self, point: Vec3<F64>) -> Vec3<F64> {
  turned = (point - @offset) / @scale
  (turned - @rotation.cross(turned) + @rotation * @rotation.dot(turned))
    / (1.0 + @rotation.length_squared())
}

fn Ellipsoid.geocentric(self, position: Position) -> Vec3<F64> {
  (latitude, longitude) = (position.latitude.to_radians(), position.longitude.to_radians())
  vec3(
    latitude.cos() * longitude.cos(),
    latitude.cos() * longitude.sin(),
    latitude.sin() * (1.0 - @eccentricity_squared()),
  ) * @normal_length(latitude.sin())
}

fn Ellipsoid.position_under(self, point: Vec3<F64>) -> Position {
  from_axis = point.x.hypot(point.y)
  var latitude = point.z.atan2(from_axis)
  for _ in 0..refinements {
    sine = latitude.sin()
    latitude = (point.z + @eccentricity_squared() * @normal_length(sine) * sine).atan2(from_axis)
  }

  Position { latitude: latitude.to_degrees(), longitude: point.y.atan2(point.x).to_degrees() }
}

// Given a latitude's sine, returns how far it is straight down from the surface to the polar axis.
fn Ellipsoid.normal_length(self, sine: F64) -> F64 {
  @radius / (1.0 - @eccentricity_squared() * sine * sine).sqrt()
}
