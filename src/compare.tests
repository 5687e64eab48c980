import ./aliases { Aliases }
import ./reader
import ./samples { changed, esri_wgs84, extended, gdal_wgs84, geocentric, with_in_datum }

// Returns the verdict, and the titles of the parts that aren't harmless. It also checks that the
// order of the files doesn't change the verdict.
fn outcome(left: Str, right: Str, alias_list: Str = "") -> Text {
  known = Aliases.standard_and(alias_list)
  first = reader.read_systems(left, known)
  second = reader.read_systems(right, known)
  comparison = compare(first, second)
  expect compare(second, first).verdict == comparison.verdict

  var text = "{comparison.verdict.name}"
  for finding in comparison.findings {
    if finding.verdict != :equivalent { text.add("; {finding.title}") }
  }

  text
}

fn on_datum(name: Str) -> Text { changed(esri_wgs84, "D_WGS_1984", name) }

expect outcome(gdal_wgs84, esri_wgs84) == "equivalent"
expect outcome(gdal_wgs84, geocentric) == "different; kind of system"
expect outcome(gdal_wgs84, "{gdal_wgs84},{geocentric}") == "undecidable; added system"

test "familiar datums are told apart by the alias list" {
  expect outcome(esri_wgs84, on_datum("MONREF 97")) == "different; datum"
  expect outcome(esri_wgs84, on_datum("Pit"), "datum: Pit") == "different; datum"
  expect outcome(esri_wgs84, on_datum("Pit"), "datum: Pit = WGS84") == "equivalent"
  expect outcome(on_datum("Уурхай"), on_datum("УУРХАЙ"), "datum: уурхай") == "equivalent"
}

test "an unfamiliar datum is never equivalent, even to itself" {
  pit = on_datum(each("Pit", "unknown", "", "WGS_1984_G1150"))
  expect outcome(pit, each(pit, esri_wgs84, on_datum("Plant"))) == "undecidable; datum"

  shifted = with_in_datum(pit, "TOWGS84[1,2,3]")
  expect outcome(shifted, shifted) == "undecidable; datum"
}

test "a known difference outweighs a doubt, and an alias doesn't hide it" {
  grs80 = changed(on_datum("Pit"), "298.257223563", "298.257222101")
  expect outcome(esri_wgs84, grs80) == "different; datum; ellipsoid"
  expect outcome(esri_wgs84, grs80, "datum: Pit = WGS84") == "different; ellipsoid"
}

test "shifts to WGS 84" {
  shifted = with_in_datum(esri_wgs84, "TOWGS84[1,2,3]")
  expect outcome(shifted, with_in_datum(esri_wgs84, "TOWGS84[1,2,3,0,0,0,0]")) == "equivalent"
  expect outcome(shifted, with_in_datum(esri_wgs84, "TOWGS84[1,2,3,0,0,0,0.001]"))
    == "different; shift to WGS 84"
  expect outcome(shifted, esri_wgs84) == "undecidable; shift to WGS 84"
  expect outcome(with_in_datum(esri_wgs84, "TOWGS84[0,0,0]"), esri_wgs84) == "equivalent"
}

test "coordinates in grads aren't coordinates in degrees" {
  expect outcome(esri_wgs84, changed(esri_wgs84, "0.0174532925199433", "0.01570796326794897"))
    == "different; unit of the coordinates"
}

test "a prime meridian beside grads may be in either unit" {
  grads = changed(esri_wgs84, "0.0174532925199433", "0.01570796326794897")
  paris = changed(grads, ",0.0]", ",2.5969213]")
  expect outcome(paris, changed(grads, ",0.0]", ",2.33722917]")) == "undecidable; prime meridian"
  expect outcome(paris, grads) == "different; prime meridian"
}

test "what isn't interpreted has to be the same in both" {
  both = extended(esri_wgs84, `EXTENSION["a",1],EXTENSION["b",2]`)
  expect outcome(both, extended(gdal_wgs84, `extension["B",2.0],extension["A",1]`)) == "equivalent"
  expect outcome(both, each(esri_wgs84, extended(esri_wgs84, `EXTENSION["a",1]`)))
    == "undecidable; EXTENSION in the system"
  expect outcome(with_in_datum(esri_wgs84, "EPOCH[2010]"), extended(esri_wgs84, "EPOCH[2010]"))
    == "undecidable; EPOCH in the datum; EPOCH in the system"
}

test "axes that aren't given are the standard's" {
  lon_lat = extended(gdal_wgs84, `AXIS["Lon",EAST],AXIS["Lat",NORTH]`)
  lat_lon = extended(gdal_wgs84, `AXIS["Lat",north],AXIS["Lon",east]`)
  expect outcome(lon_lat, esri_wgs84) == "equivalent"
  expect outcome(lat_lon, each(lon_lat, esri_wgs84)) == "different; axes"
}

test "geocentric axes are known by their names" {
  xyz = extended(geocentric, `AXIS["X",OTHER],AXIS["Y",UNKNOWN],AXIS["Z",NORTH]`)
  yxz = extended(geocentric, `AXIS["Y",OTHER],AXIS["X",OTHER],AXIS["Z",NORTH]`)
  expect outcome(geocentric, geocentric) == "equivalent"
  expect outcome(xyz, xyz.lower_ascii()) == "equivalent"
  expect outcome(xyz, yxz) == "different; axes"
  expect outcome(xyz, geocentric) == "undecidable; axes"
}
