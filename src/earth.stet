// Places on the earth, and the ellipsoids that model it.

// These are in degrees, and the longitude is from Greenwich.
pub data Position { latitude: F64, longitude: F64 }

pub data Ellipsoid { radius: F64, flattening: F64 }

// The arithmetic here and in `mercator` is good to a few micrometers up to this flattening, which is
// six times the earth's. At 1 in 30, the projection would be out by 0.1 mm.
pub const max_flattening = 0.02

// Each step towards a value that has no formula cuts its error by at least 25 times.
pub const refinements = 10

pub fn Ellipsoid.eccentricity_squared(self) -> F64 { @flattening * (2.0 - @flattening) }
