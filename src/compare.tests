import ./aliases { Aliases }
import ./reader
import ./samples {
  changed, esri_baltic, esri_utm48, esri_wgs84, extended, gdal_baltic, gdal_utm48, gdal_wgs84,
  geocentric, geographic_on, mine_grid, with_axis_names, with_codes, with_in_base, with_in_datum,
}

// Returns the verdict, and the titles of the parts that aren't harmless. It also checks that the
// order of the files doesn't change the verdict.
fn outcome(left: Str, right: Str, alias_list: Str = "") -> Text {
  known = Aliases.built_in_and(alias_list)
  first = reader.read_systems(left, known)
  second = reader.read_systems(right, known)
  comparison = compare(first, second)
  expect compare(second, first).verdict == comparison.verdict

  var text = "{comparison.verdict.name}"
  for finding in comparison.findings {
    if finding.verdict != :equivalent { text.add("; {finding.title}") }
  }

  text
}

// Compares Esri's UTM zone 48, with one change, to GDAL's.
fn utm48_with(from: Str, to: Str, alias_list: Str = "") -> Text {
  outcome(gdal_utm48, changed(esri_utm48, from, to), alias_list)
}

fn in_grads(text: Str) -> Text {
  grads = changed(text, `"Degree",0.0174532925199433`, `"Grad",0.01570796326794897`)
  changed(grads, "105.0", "116.666666666667")
}

// Writes a grid with this projection, whose standard parallels are left out if they're empty.
fn with_parallels(projection: Str, first: Str, second: Str) -> Text {
  var text = changed(esri_utm48, "Transverse_Mercator", projection)
  if first != "" {
    text = extended(text, "PARAMETER[\"standard_parallel_1\",{first}]")
  }

  if second != "" {
    text = extended(text, "PARAMETER[\"standard_parallel_2\",{second}]")
  }

  text
}

// Whole systems

expect outcome(gdal_wgs84, esri_wgs84) == "equivalent"
expect outcome(gdal_utm48, esri_utm48) == "equivalent"
expect outcome(gdal_wgs84, geocentric) == "different; kind of system"
expect outcome(gdal_utm48, gdal_wgs84) == "different; kind of system"
expect outcome(gdal_wgs84, "{gdal_wgs84},{geocentric}") == "undecidable; added system"

test "heights compare across the two forms" {
  expect outcome(gdal_baltic, esri_baltic) == "equivalent"
  expect outcome(gdal_baltic, changed(esri_baltic, `tion",1`, `tion",-1`)) == "different; axes"
  expect outcome(gdal_baltic, changed(esri_baltic, "Baltic_1977", "EGM96_Geoid"))
    == "different; datum"
  expect outcome(esri_baltic, changed(esri_baltic, "0.0", "5000")) == "different; vertical shift"
  expect outcome(gdal_baltic, changed(gdal_baltic, "2005", "2002")) == "undecidable; type of datum"

  ellipsoidal =
    changed(esri_baltic, `VDATUM["Baltic_1977"]`, `DATUM["WGS84",SPHEROID["a",6378137,0]]`)
  expect outcome(ellipsoidal, ellipsoidal) == "equivalent"
  expect outcome(ellipsoidal, gdal_baltic) == "different; datum; ellipsoid"
}

test "a compound system is compared a component at a time" {
  compound = "COMPD_CS[\"Site\",{gdal_utm48},{gdal_baltic}]"
  expect outcome(compound, "{esri_utm48},{esri_baltic}") == "equivalent"
  expect outcome(compound, changed(compound, "UP", "DOWN")) == "different; axes"
  expect outcome(compound, "{esri_baltic},{esri_utm48}")
    == "different; kind of system; kind of system"
  expect outcome(compound, esri_utm48) == "undecidable; added system"
  expect outcome(compound, extended(compound, "EPOCH[2020]"))
    == "undecidable; EPOCH in the compound system"
}

// Datums and projections

test "familiar datums are told apart by the alias list" {
  expect outcome(esri_wgs84, geographic_on("MONREF 97")) == "different; datum"
  expect outcome(esri_wgs84, geographic_on("Pit"), "datum: Pit") == "different; datum"
  expect outcome(esri_wgs84, geographic_on("Pit"), "datum: Pit = WGS84") == "equivalent"
  expect outcome(geographic_on("Уурхай"), geographic_on("УУРХАЙ"), "datum: уурхай") == "equivalent"
}

test "an unfamiliar datum is never equivalent, even to itself" {
  pit = geographic_on(each("Pit", "unknown", "", "WGS_1984_G1150"))
  expect outcome(pit, each(pit, esri_wgs84, geographic_on("Plant"))) == "undecidable; datum"

  shifted = with_in_datum(pit, "TOWGS84[1,2,3]")
  expect outcome(shifted, shifted) == "undecidable; datum"
}

test "a local grid needs its datum in the alias list" {
  expect outcome(mine_grid, mine_grid) == "undecidable; datum"
  expect outcome(mine_grid, mine_grid, "datum: Shaft 1") == "equivalent"

  adrift = `LOCAL_CS["Shaft 1",UNIT["metre",1]]`
  expect outcome(adrift, adrift, "datum: Shaft 1") == "undecidable; datum"
}

test "a datum's name may be missing or blank, and that's one doubt however often it's so" {
  nameless = each(`LOCAL_CS["Pit",UNIT["metre",1]]`, geographic_on(""), geographic_on(" _"))
  inner = each("FIT[DATUM[5]]", `FIT[DATUM[""]]`)
  expect outcome(extended(nameless, inner), extended(nameless, inner)) == "undecidable; datum"
  expect outcome(extended(esri_wgs84, inner), extended(esri_wgs84, inner))
    == "undecidable; datum in a part that isn't interpreted"
}

test "a mistyped alias makes one datum look like two, as README.md warns" {
  expect outcome(esri_wgs84, geographic_on("Pit"), "datum: Pit = WGS-84") == "different; datum"
}

test "a known difference outweighs a doubt, and an alias doesn't hide it" {
  grs80 = changed(geographic_on("Pit"), "298.257223563", "298.257222101")
  expect outcome(esri_wgs84, grs80) == "different; datum; ellipsoid"
  expect outcome(esri_wgs84, grs80, "datum: Pit = WGS84") == "different; ellipsoid"
}

test "shifts to WGS 84" {
  shifted = with_in_datum(esri_wgs84, "TOWGS84[1,2,3]")
  expect outcome(shifted, with_in_datum(esri_wgs84, "TOWGS84[1,2,3,0,0,0,0]")) == "equivalent"
  expect outcome(shifted, with_in_datum(esri_wgs84, "TOWGS84[1,2,3,0,0,0,0.001]"))
    == "different; shift to WGS 84"
  expect outcome(shifted, esri_wgs84) == "undecidable; shift to WGS 84"
  expect outcome(with_in_datum(esri_wgs84, "TOWGS84[0,0,0]"), esri_wgs84) == "equivalent"
}

test "a zero shift says that the datum is WGS 84, which is news for any other" {
  datum = geographic_on(each("Pulkovo_1942", "MONREF 97"))
  zero = with_in_datum(datum, "TOWGS84[0,0,0,0,0,0,0]")
  expect outcome(zero, datum) == "undecidable; shift to WGS 84"
  expect outcome(zero, zero) == "equivalent"
  expect outcome(zero, datum, "datum: WGS84 = Pulkovo 1942 = MONREF 97") == "equivalent"
}

test "projections are told apart by the alias list" {
  expect utm48_with("Transverse_Mercator", "Gauss_Kruger") == "equivalent"
  expect utm48_with("Transverse_Mercator", "Cassini") == "different; projection"
  expect utm48_with("Transverse_Mercator", "TM") == "undecidable; projection"
  expect utm48_with("Transverse_Mercator", "TM", "projection: tm = Gauss Kruger") == "equivalent"

  unlisted = changed(esri_utm48, "Transverse_Mercator", "Bonne")
  expect outcome(unlisted, unlisted.upper_ascii()) == "undecidable; projection"
  expect outcome(unlisted, unlisted.upper_ascii(), "projection: Bonne") == "equivalent"
}

// Units, prime meridians and parameters

test "coordinates in grads aren't coordinates in degrees" {
  expect outcome(esri_wgs84, changed(esri_wgs84, "0.0174532925199433", "0.01570796326794897"))
    == "different; unit of the coordinates"
}

test "parameters are converted, but coordinates aren't" {
  expect outcome(gdal_utm48, in_grads(esri_utm48)) == "equivalent"
  expect utm48_with("0.0174532925199433", "0.01570796326794897") == "different; central meridian"

  feet = changed(esri_utm48, `"Meter",1.0`, `"Foot",0.3048`)
  expect outcome(gdal_utm48, feet) == "different; unit of the coordinates; false easting"
  expect outcome(gdal_utm48, changed(feet, "500000.0", "1640419.9475"))
    == "different; unit of the coordinates"
}

test "a prime meridian beside grads may be in either unit" {
  grads = changed(esri_wgs84, "0.0174532925199433", "0.01570796326794897")
  paris = changed(grads, ",0.0]", ",2.5969213]")
  expect outcome(paris, changed(grads, ",0.0]", ",2.33722917]")) == "undecidable; prime meridian"
  expect outcome(paris, grads) == "different; prime meridian"
}

test "a prime meridian in arcseconds isn't refused for being too many degrees" {
  arcseconds = changed(esri_wgs84, "0.0174532925199433", "4.84813681109536e-6")
  jakarta = changed(arcseconds, ",0.0]", ",384507.79]")
  expect outcome(jakarta, jakarta) == "equivalent"
  expect outcome(jakarta, arcseconds) == "different; prime meridian"
}

test "each parameter can move a survey" {
  expect utm48_with("105.0", "111") == "different; central meridian"
  expect utm48_with("0.9996", "1") == "different; scale factor"
  expect utm48_with("500000.0", "500000.001") == "different; false easting"
  expect utm48_with(`Northing",0.0`, `Northing",1e7`) == "different; false northing"
  expect utm48_with(`Origin",0.0`, `Origin",0.00000001`) == "different; latitude of origin"
}

test "meridians on either side of 180 degrees can agree" {
  date_line = changed(esri_utm48, "105.0", each("180", "-180", "540"))
  expect outcome(date_line, changed(esri_utm48, "105.0", "179.9999999999")) == "equivalent"
  expect outcome(date_line, changed(esri_utm48, "105.0", "179.99999999"))
    == "different; central meridian"
  expect outcome(
    changed(esri_wgs84, ",0.0]", ",180]"),
    changed(esri_wgs84, ",0.0]", ",179.9999999999]"),
  ) == "equivalent"
}

test "an azimuth or a grid angle may differ by a whole turn, but not by half of one" {
  name = each("azimuth", "rectified_grid_angle")
  oblique = extended(esri_utm48, "PARAMETER[\"{name}\",323.13]")
  expect outcome(oblique, changed(oblique, "323.13", "-36.87")) == "equivalent"
  expect outcome(oblique, changed(oblique, "323.13", each("143.13", "36.87", "-36.87000001")))
    == "different; {name.replace("_", " ")}"
}

test "a missing parameter is harmless only if the other's changes nothing" {
  expect utm48_with(`PARAMETER["False_Northing",0.0],`, "") == "equivalent"
  expect utm48_with(`PARAMETER["False_Easting",500000.0],`, "") == "undecidable; false easting"
  expect utm48_with(`PARAMETER["Scale_Factor",0.9996],`, "") == "undecidable; scale factor"
}

// A cone's standard parallels

test "a cone's standard parallels can come in either order" {
  rising =
    extended(esri_utm48, `PARAMETER["standard_parallel_1",44],PARAMETER["standard_parallel_2",50]`)
  falling =
    extended(esri_utm48, `PARAMETER["standard_parallel_1",50],PARAMETER["standard_parallel_2",44]`)
  cone = each("Albers", "Lambert_Conformal_Conic")
  expect outcome(
    changed(rising, "Transverse_Mercator", cone),
    changed(falling, "Transverse_Mercator", cone),
  ) == "equivalent"
  expect outcome(rising, falling) == "different; first standard parallel; second standard parallel"
}

test "the order of a cone's parallels doesn't make a doubt into a difference" {
  (first, second) = each(("50", "44"), ("44", "50"))
  cone = with_parallels("Albers", first, second)
  expect outcome(cone, with_parallels("AEA", "50", "44")) == "undecidable; projection"
  expect outcome(cone, with_parallels("Albers", each("44", "50"), "")).starts_with("undecidable; ")
  expect outcome(cone, with_parallels("Albers", "47", "")).starts_with("different; ")
}

test "a cone's parallels still have to match" {
  expect outcome(with_parallels("Albers", "44", "50"), with_parallels("Albers", "51", "44"))
    == "different; second standard parallel"
  expect outcome(with_parallels("Albers", "44", ""), with_parallels("Albers", "50", ""))
    == "different; first standard parallel"
  expect outcome(with_parallels("Albers", "44", ""), with_parallels("Albers", "", "44"))
    == "undecidable; first standard parallel; second standard parallel"
}

test "a node inside a standard parallel stays with its value" {
  expect outcome(
    with_parallels("Albers", "44,IN[grad]", "50"),
    with_parallels("Albers", "50,IN[grad]", "44"),
  ).starts_with("undecidable; IN in the first standard parallel")
}

// Axes

test "axes that aren't given are the standard's" {
  lon_lat = extended(gdal_wgs84, `AXIS["Lon",EAST],AXIS["Lat",NORTH]`)
  lat_lon = extended(gdal_wgs84, `AXIS["Lat",north],AXIS["Lon",east]`)
  expect outcome(lon_lat, esri_wgs84) == "equivalent"
  expect outcome(lat_lon, each(lon_lat, esri_wgs84)) == "different; axes"
}

test "axes that aren't given have names, if they mean east then north" {
  bare = each(esri_utm48, esri_wgs84, `LOCAL_CS["Pit",LOCAL_DATUM["WGS84",0],UNIT["m",1]]`)
  for (first, second) in [("LAT", " Long_"), ("N", "X"), ("", "East")] {
    misnamed = with_axis_names(bare, first, second)
    expect outcome(bare, misnamed) == "different; axes"
    expect outcome(misnamed, misnamed) == "equivalent"
  }

  for (first, second) in [("Y", "X"), ("", ""), ("E", "East"), ("North", "N")] {
    named = with_axis_names(bare, first, second)
    expect outcome(bare, named) == "equivalent"
  }
}

test "no other axes get names from their directions" {
  misnamed = `AXIS["N",EAST],AXIS["E",NORTH]`
  nameless = `AXIS["",EAST],AXIS["",NORTH]`
  expect outcome(extended(esri_utm48, nameless), extended(esri_utm48, misnamed)) == "equivalent"
  expect outcome(geocentric, extended(geocentric, `AXIS["",OTHER],` + misnamed)) == "equivalent"
  expect outcome(esri_utm48, with_in_base(esri_utm48, misnamed)) == "equivalent"
}

test "axes that point other ways, or differ in number, are different" {
  turned = each(
    `AXIS["Lon",WEST],AXIS["Lat",NORTH]`,
    `AXIS["Lon",EAST],AXIS["Lat",SOUTH]`,
    `AXIS["Lon",EAST],AXIS["Lat",NORTH],AXIS["Height",UP]`,
  )
  expect outcome(extended(gdal_wgs84, turned), esri_wgs84) == "different; axes"
}

test "geocentric axes are known by their names" {
  xyz = extended(geocentric, `AXIS["X",OTHER],AXIS["Y",UNKNOWN],AXIS["Z",NORTH]`)
  yxz = extended(geocentric, `AXIS["Y",OTHER],AXIS["X",OTHER],AXIS["Z",NORTH]`)
  expect outcome(geocentric, geocentric) == "equivalent"
  expect outcome(xyz, xyz.lower_ascii()) == "equivalent"
  expect outcome(xyz, yxz) == "different; axes"
  expect outcome(xyz, geocentric) == "undecidable; axes"
}

test "swapped axes differ in a grid, and in its base if both give them" {
  expect outcome(gdal_utm48, extended(esri_utm48, `AXIS["X",NORTH],AXIS["Y",EAST]`))
    == "different; axes"

  lat_lon = with_in_base(esri_utm48, `AXIS["Lat",NORTH],AXIS["Lon",EAST]`)
  lon_lat = with_in_base(esri_utm48, `AXIS["Lon",EAST],AXIS["Lat",NORTH]`)
  expect outcome(lat_lon, lon_lat) == "different; axes of the geographic base"
  expect outcome(lat_lon, gdal_utm48) == "equivalent"

  misnamed = with_in_base(esri_utm48, `AXIS["Longitude",NORTH],AXIS["Latitude",EAST]`)
  expect outcome(lat_lon, misnamed) == "different; axes of the geographic base"
}

test "an alias for Esri's direction is read as the direction" {
  depths = changed(esri_baltic, `Direction",1`, `Direction",-1`)
  expect outcome(depths, changed(depths, "Direction", "Sign"), "parameter: Sign = Direction")
    == "equivalent"
}

// Authority codes

test "another authority's code is only a label, but a node inside it isn't" {
  expect outcome(extended(esri_wgs84, `AUTHORITY["Us",1]`), gdal_wgs84) == "equivalent"
  expect outcome(extended(esri_wgs84, `AUTHORITY["Us",1,SHIFT[5]]`), gdal_wgs84)
    == "undecidable; AUTHORITY in the system"
}

test "a known difference outweighs codes that disagree, and codes that agree settle nothing" {
  zone_47 = changed(esri_utm48, "105.0", "99")
  expect outcome(gdal_utm48, with_codes(zone_47, "EPSG,32647"))
    == "different; authority code; central meridian"
  expect outcome(gdal_utm48, with_codes(zone_47, "EPSG,32648")) == "different; central meridian"
  expect outcome(gdal_wgs84, with_codes(geographic_on("Pit"), "EPSG,4326")) == "undecidable; datum"
}

test "every code of a system counts, if it has several" {
  ours = with_codes(esri_wgs84, "EPSG,1 ESRI,2")
  expect outcome(ours, with_codes(esri_wgs84, each("ESRI,2 EPSG,1", "Us,3 EPSG,1 EPSG,1")))
    == "equivalent"

  disagreeing = each("EPSG,1 ESRI,3", "EPSG,1 EPSG,3", "EPSG,3 EPSG,1", `"EPSG",""`)
  expect outcome(ours, with_codes(esri_wgs84, disagreeing)) == "undecidable; authority code"
}

test "a system with two codes from one authority is in doubt even beside its copy" {
  torn = with_codes(esri_wgs84, each("EPSG,1 EPSG,2", "EPSG,1 EPSG,2,1", "EPSG,1 EPSG,2,NOTE[1]"))
  expect outcome(torn, torn) == "undecidable; authority code"
}

test "an AUTHORITY of another shape isn't interpreted, but its first two values are a code" {
  ours = with_codes(esri_wgs84, "EPSG,1 ESRI,2")
  expect outcome(ours, with_codes(esri_wgs84, each("EPSG", "EPSG,1,3")))
    == "undecidable; AUTHORITY in the system"
  expect outcome(ours, with_codes(esri_wgs84, "EPSG,3,1"))
    == "undecidable; authority code; AUTHORITY in the system"
}

// Parts that aren't interpreted

test "what isn't interpreted has to be the same in both" {
  both = extended(esri_wgs84, `EXTENSION["a",1],EXTENSION["b",2]`)
  expect outcome(both, extended(gdal_wgs84, `extension["B",2.0],extension["A",1]`)) == "equivalent"
  expect outcome(both, each(esri_wgs84, extended(esri_wgs84, `EXTENSION["a",1]`)))
    == "undecidable; EXTENSION in the system"
  expect outcome(with_in_datum(esri_wgs84, "EPOCH[2010]"), extended(esri_wgs84, "EPOCH[2010]"))
    == "undecidable; EPOCH in the datum; EPOCH in the system"
}

test "what isn't interpreted has to be there as many times in both" {
  expect outcome(extended(esri_wgs84, "SHIFT[5],SHIFT[5]"), extended(esri_wgs84, "SHIFT[5]"))
    == "undecidable; SHIFT in the system"
}

test "what isn't interpreted in a compound stays with the systems that it's about" {
  inner = "COMPD_CS[\"Pit\",{gdal_utm48},{gdal_baltic}]"
  about_two = "COMPD_CS[\"Site\",{extended(inner, "SHIFT[5]")},{gdal_baltic}]"
  about_three = "COMPD_CS[\"Site\",{inner},{gdal_baltic},SHIFT[5]]"
  expect outcome(about_two, about_three).starts_with("undecidable; SHIFT in ")
}

test "a compound's extras count as its grid's do, and each file's are reported together" {
  ours = "COMPD_CS[\"Site\",{esri_utm48},{gdal_baltic},EPOCH[2020]]"
  expect outcome(ours, in_grads(ours)) == "undecidable; unit of angles"
  expect outcome(ours, "{extended(esri_utm48, "SHIFT[5]")},{gdal_baltic}")
    == "undecidable; EPOCH in the compound system; SHIFT in the system"
}

test "letter case doesn't matter anywhere in what isn't interpreted" {
  (lower, upper) =
    each(("1e999", "1E999"), (`"ışık"`, `"IŞIK"`), ("on", "ON"), ("b[1e2]", "B[1E2]"))
  expect outcome(extended(esri_wgs84, "a[{lower}]"), extended(esri_wgs84, "A[{upper}]"))
    == "equivalent"
}

test "parameter order doesn't matter inside an uninterpreted node either" {
  forward = extended(esri_utm48, `FIT[PARAMETER["a",1],PARAMETER["b",2]]`)
  backward = extended(esri_utm48, `FIT[PARAMETER["B",2],PARAMETER["a",1]]`)
  crossed = extended(esri_utm48, `FIT[PARAMETER["b",1],PARAMETER["a",2]]`)
  expect outcome(forward, backward) == "equivalent"
  expect outcome(forward, crossed) == "undecidable; FIT in the system"
}

test "an unfamiliar parameter needs an alias, or the same value in the same units" {
  expect utm48_with("False_Easting", "FE") == "undecidable; false easting; unfamiliar parameter"
  expect utm48_with("False_Easting", "FE", "parameter: FE = false easting") == "equivalent"

  tilted = extended(esri_utm48, `PARAMETER["Tilt",2.50]`)
  expect outcome(tilted, extended(gdal_utm48, `PARAMETER["TILT",2.5]`)) == "equivalent"
  expect outcome(tilted, changed(tilted, "Tilt", "Dip"), "parameter: Tilt = Dip") == "equivalent"
  expect outcome(tilted, changed(tilted, "2.50", "3")) == "undecidable; unfamiliar parameter"
  expect outcome(tilted, in_grads(tilted)) == "undecidable; unit of angles"
}

test "heights that are written inside a grid need a familiar datum too" {
  grid = extended(esri_utm48, each(gdal_baltic, esri_baltic))
  pit = changed(grid, "DATUM[\"Baltic", "DATUM[\"Pit")
  expect outcome(pit, pit) == "undecidable; datum in a part that isn't interpreted"
  expect outcome(pit, pit, "datum: Pit 1977") == "equivalent"
  expect outcome(grid, grid) == "equivalent"
}

test "a projection inside a part that isn't interpreted needs a familiar name too" {
  pit = extended(each(esri_wgs84, esri_utm48), `FIT[PROJECTION["Pit"]]`)
  expect outcome(pit, pit) == "undecidable; projection in a part that isn't interpreted"
  expect outcome(pit, pit, "projection: Pit") == "equivalent"
}
