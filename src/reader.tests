import ./samples { changed, esri_baltic, esri_utm48, esri_wgs84, extended, with_in_datum }

fn read_one(text: Str) -> System { read_systems(text, Aliases.built_in())[0] }

fn complaint(text: Str) -> Text {
  _ = read_one(text) catch e { return e.message }
  "read"
}

test "numbers become micrometers on the ground" {
  system = read_one(with_in_datum(esri_wgs84, "TOWGS84[24,-123,-94,0,0,-0.36,1.1]"))
  expect system.measures[:ellipsoid].distances == [6_378_137_000_000, 21_384_685_755]
  expect system.measures[:wgs84_shift].distances
    == [24_000_000, -123_000_000, -94_000_000, 0, 0, -11_132_000, 22_041_360]
}

test "a node that isn't interpreted is kept" {
  system = read_one(extended(esri_wgs84, `Extension["Grid",1.50]`))
  expect system.extras == [
    Extra {
      topic: :element("EXTENSION", :system),
      contents: `EXTENSION["grid",1.5]`,
      source: `Extension["Grid",1.50]`,
    },
  ]
}

test "a system of the wrong shape is refused" {
  expect complaint(`GEOGCRS["a"]`) == "GEOGCRS is WKT 2, and only WKT 1 can be compared"
  expect complaint(`POINT(1)`) == "POINT isn't a kind of coordinate system that can be compared"
  expect complaint(`GEOGCS["a"]`) == "GEOGCS has no UNIT"
  expect complaint(extended(esri_wgs84, `UNIT["grad",0.0157]`)) == "UNIT is given twice"
  expect complaint(extended(esri_wgs84, "5")) == "GEOGCS needs a quoted name, and no other value"
  expect complaint(changed(esri_wgs84, ",0.0]", "]")) == "PRIMEM needs a quoted name and a number"
  expect complaint(changed(esri_wgs84, ",0.0]", ",NaN]"))
    == "PRIMEM has text where it needs a number"
  expect complaint(with_in_datum(esri_wgs84, "TOWGS84[1,2]"))
    == "TOWGS84 needs three, six or seven numbers"
}

test "a number that makes no sense is refused" {
  expect complaint(changed(esri_wgs84, "0.0174532925199433", each("0", "-1", "1e999", "1e-999")))
    == "UNIT has a number that's out of range"
  expect complaint(changed(esri_wgs84, "6378137.0,298.257223563", each("0,298", "1e30,0", "9,0.5")))
    == "SPHEROID has a number that's out of range"
}

test "axes that make no sense are refused" {
  expect complaint(extended(esri_wgs84, `AXIS["a",EAST]`)) == "GEOGCS can't have 1 axis"
  expect complaint(extended(esri_wgs84, `AXIS["a",EAST],AXIS["b",LEFT]`)) == "AXIS can't point LEFT"
  expect complaint(extended(esri_wgs84, `AXIS["a",EAST],AXIS["b"]`))
    == "AXIS needs a quoted name and a direction"
}

test "a converted parameter is shown in both units" {
  system = read_one(changed(esri_utm48, `"Meter",1.0`, `"Foot",0.3048`))
  expect system.measures[:false_easting].source
    == `PARAMETER["False_Easting",500000.0] = 152400 meters`
  expect system.measures[:central_meridian].source == `PARAMETER["Central_Meridian",105.0]`
}

test "a parameter can't be given twice, since then its order would matter" {
  expect complaint(extended(esri_utm48, `PARAMETER["longitude_of_center",99]`))
    == `PARAMETER "longitude_of_center" is given twice, under this name or an alias`
}

test "heights and compounds that make no sense are refused" {
  expect complaint(changed(esri_baltic, `tion",1`, `tion",0`))
    == `PARAMETER "Direction" has to be 1 or -1`
  expect complaint("COMPD_CS[\"a\",{esri_baltic}]") == "COMPD_CS needs two coordinate systems"
}

test "a fitted system is refused in a compound too" {
  fitted = "FITTED_CS[\"Pit\",PARAM_MT[\"Affine\"],{esri_utm48}]"
  expect complaint("COMPD_CS[\"a\",{fitted},{esri_wgs84},{esri_baltic}]")
    == "FITTED_CS isn't a kind of coordinate system that can be compared"
}
