const wgs84 = Ellipsoid { radius: 6378137.0, flattening: 1.0 / 298.257223563 }
const flattest = Ellipsoid { radius: 6378137.0, flattening: max_flattening }

fn arcseconds(x: F64, y: F64, z: F64) -> Vec3<F64> { vec3(x, y, z) * (1.0 / 3600.0).to_radians() }

// These two examples are from IOGP's Guidance Note 7-2, which rounds them to the centimeter.
test "a position vector shift turns the way that the standard says" {
  from_wgs72 = Helmert {
    offset: vec3(0.0, 0.0, 4.5),
    rotation: arcseconds(0.0, 0.0, 0.554),
    scale: 1.0 + 0.219e-6,
  }

  found = from_wgs72.apply(vec3(3657660.66, 255768.55, 5201382.11))
  expect (found - vec3(3657660.78, 255778.43, 5201387.75)).length() < 0.01
}

test "a point in space is over the position that the standard gives" {
  found = wgs84.position_under(vec3(3771793.968, 140253.342, 5124304.349))
  expect found.latitude.is_near(53.0 + 48.0 / 60.0 + 33.820 / 3600.0, 1e-7)
  expect found.longitude.is_near(2.0 + 7.0 / 60.0 + 46.380 / 3600.0, 1e-7)
}

type Latitude = Int where -84 <= it <= 84
type Longitude = Int where -179 <= it <= 179

test "a shift and its reverse lead back to the start" (north: Latitude, east: Longitude, size: i8) {
  amount = F64(size)
  datum = Datum {
    ellipsoid: each(wgs84, flattest),
    to_wgs84: Helmert {
      offset: vec3(3.0, -7.0, 5.0) * amount,
      rotation: arcseconds(1.0, 2.0, -3.0) * amount,
      scale: 1.0 + amount * 1e-6,
    },
  }

  found = through_wgs84(Position { latitude: F64(north), longitude: F64(east) }, datum, datum)
  expect found.latitude.is_near(F64(north), 1e-11) and found.longitude.is_near(F64(east), 1e-11)
}
