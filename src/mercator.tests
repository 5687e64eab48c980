const wgs84 = Ellipsoid { radius: 6378137.0, flattening: 1.0 / 298.257223563 }
const krassowsky = Ellipsoid { radius: 6378245.0, flattening: 1.0 / 298.3 }
const sphere = Ellipsoid { radius: 6371000.0, flattening: 0.0 }
const flattest = Ellipsoid { radius: 6378137.0, flattening: earth.max_flattening }

fn at(latitude: F64, longitude: F64) -> Position { Position { latitude, longitude } }

fn centered_on(origin: Position, ellipsoid: Ellipsoid = wgs84) -> Projection {
  Projection(Parameters { ellipsoid, origin, scale: 1.0, false_origin: Vec2.zero() })
}

// This allows about 10 micrometers.
fn is_near(found: Position?, wanted: Position) -> Bool {
  found is some(position)
    and position.latitude.is_near(wanted.latitude, 1e-10)
    and position.longitude.is_near(wanted.longitude, 1e-10)
}

// These coordinates weren't found by a series, but by integrating the meridian's arc up to a
// complex latitude, with 25 digits.
test "it matches the exact projection to 10 micrometers, in both directions" {
  (ellipsoid, origin_latitude, position, exact) = each(
    (wgs84, 0.0, at(43.0, 2.0), vec2(163084.303803, 4764661.506292)),
    (wgs84, 0.0, at(0.0, 20.0), vec2(2273363.724682, 0.0)),
    (wgs84, 0.0, at(84.0, -20.0), vec2(-228879.972495, 9371972.015093)),
    (wgs84, 0.0, at(-35.0, -19.5), vec2(-1791627.056307, -4053559.780376)),
    (krassowsky, 49.0, at(47.25, 3.0), vec2(227097.275407, -190222.867296)),
    (krassowsky, -90.0, at(-80.0, 10.0), vec2(193013.450424, 1100211.758679)),
    (sphere, 10.0, at(25.0, 15.0), vec2(1522795.279045, 1753461.945972)),
    (flattest, 0.0, at(5.0, 20.0), vec2(2265971.760758, 570309.590885)),
    (flattest, 30.0, at(-60.0, -20.0), vec2(-1118325.427339, -9924785.733290)),
  )

  projection = centered_on(at(origin_latitude, 0.0), ellipsoid)
  expect projection.project(position) is some(found) and (found - exact).length() < 1e-5
  expect is_near(projection.locate(exact), position)
}

test "the scale applies from the origin, which has the false coordinates" {
  projection = Projection(Parameters {
    ellipsoid: krassowsky,
    origin: at(49.0, 105.0),
    scale: 0.5,
    false_origin: vec2(1000.0, -2000.0),
  })

  expected = vec2(1000.0 + 227097.275407 / 2.0, -2000.0 - 190222.867296 / 2.0)
  expect projection.project(at(47.25, 108.0)) is some(found) and (found - expected).length() < 1e-5
}

type Latitude = Int where -840 <= it <= 840
type Longitude = Int where -200 <= it <= 200

test "a position is found again from its coordinates" (north: Latitude, east: Longitude) {
  projection = centered_on(at(-12.0, 170.0), each(wgs84, sphere, flattest))
  position = at(F64(north) / 10.0, 170.0 + F64(east) / 10.0)
  expect projection.project(position) is some(found) and is_near(projection.locate(found), position)
}

test "it reaches 20 degrees from the meridian and 84 from the equator, and no further" {
  projection = centered_on(at(0.0, 175.0))
  expect projection.project(at(each(84.0, -84.0), each(155.0, 195.0, -165.0, 515.0))) is not none

  outside =
    each(at(84.000001, 175.0), at(-84.000001, 175.0), at(0.0, 154.999999), at(70.0, -164.999999))
  expect projection.project(outside) is none
  expect projection.locate(projection.from_equator(outside)) is none
}

test "coordinates that are off the map never wrap around onto it" {
  projection = centered_on(at(0.0, 0.0))
  for thousands in 10..200 {
    far = F64(thousands) * 1e6
    expect projection.locate(vec2(0.0, far)) is none
    expect projection.locate(vec2(-far / 4.0, 1e6)) is none
  }

  expect projection.locate(vec2(each(1e300, F64.infinity(), F64.nan()), 0.0)) is none
}
