// Definitions for the tests, as GDAL and Esri's programs write them, and ways to change them.

pub const gdal_wgs84: Text = `GEOGCS["WGS 84",DATUM["WGS_1984",`
  + `SPHEROID["WGS 84",6378137,298.257223563,AUTHORITY["EPSG","7030"]]],PRIMEM["Greenwich",0],`
  + `UNIT["degree",0.01745329251994328],AUTHORITY["EPSG","4326"]]`

pub const esri_wgs84: Text = `GEOGCS["GCS_WGS_1984",DATUM["D_WGS_1984",`
  + `SPHEROID["WGS_1984",6378137.0,298.257223563]],PRIMEM["Greenwich",0.0],`
  + `UNIT["Degree",0.0174532925199433]]`

pub const gdal_utm48: Text = `PROJCS["WGS 84 / UTM zone 48N",`
  + gdal_wgs84
  + `,PROJECTION["Transverse_Mercator"],PARAMETER["latitude_of_origin",0],`
  + `PARAMETER["central_meridian",105],PARAMETER["scale_factor",0.9996],`
  + `PARAMETER["false_easting",500000],PARAMETER["false_northing",0],UNIT["metre",1],`
  + `AXIS["Easting",EAST],AXIS["Northing",NORTH],AUTHORITY["EPSG","32648"]]`

pub const esri_utm48: Text = `PROJCS["WGS_1984_UTM_Zone_48N",`
  + esri_wgs84
  + `,PROJECTION["Transverse_Mercator"],PARAMETER["False_Easting",500000.0],`
  + `PARAMETER["False_Northing",0.0],PARAMETER["Central_Meridian",105.0],`
  + `PARAMETER["Scale_Factor",0.9996],PARAMETER["Latitude_Of_Origin",0.0],UNIT["Meter",1.0]]`

// This is zone 48 again, with no codes or axes.
pub const site_grid: Text = `PROJCS["Site",GEOGCS["Base",DATUM["WGS_1984",`
  + `SPHEROID["WGS 84",6378137,298.257223563]],PRIMEM["Greenwich",0],`
  + `UNIT["degree",0.0174532925199433]],PROJECTION["Transverse_Mercator"],`
  + `PARAMETER["latitude_of_origin",0],PARAMETER["central_meridian",105],`
  + `PARAMETER["scale_factor",0.9996],PARAMETER["false_easting",500000],`
  + `PARAMETER["false_northing",0],UNIT["metre",1]]`

pub const drillers_grid = changed(site_grid, "Site", "Drillers")
pub const site_with_axes = with_axis_names(site_grid, "Easting", "Northing")
pub const site_at_scale_one = changed(site_grid, "0.9996", "1")

pub const geocentric: Text = `GEOCCS["WGS 84",DATUM["WGS_1984",`
  + `SPHEROID["WGS 84",6378137,298.257223563]],PRIMEM["Greenwich",0],UNIT["metre",1]]`

pub const gdal_baltic: Text = `VERT_CS["Baltic 1977 height",VERT_DATUM["Baltic 1977",2005],`
  + `UNIT["metre",1],AXIS["Gravity-related height",UP]]`

pub const esri_baltic: Text = `VERTCS["Baltic",VDATUM["Baltic_1977"],`
  + `PARAMETER["Vertical_Shift",0.0],PARAMETER["Direction",1.0],UNIT["Meter",1.0]]`

pub const mine_grid: Text = `LOCAL_CS["Mine grid",LOCAL_DATUM["Shaft 1",0],UNIT["metre",1],`
  + `AXIS["X",NORTH],AXIS["Y",EAST]]`

// Axes to add to a definition, in the reverse of the usual order.
pub const north_first_axes = `AXIS["Northing",NORTH],AXIS["Easting",EAST]`

// Lines for a list of points on the site's grid. Only the first can be measured.
pub const cp1 = "CP1,650000,4765000\n"
pub const cp2_turned = "CP2,4768346.866,652151.871\n"
pub const cp7_destroyed = "CP7,destroyed,\n"

// Replaces a piece of a definition, which has to be there.
pub fn changed(text: Str, from: Str, to: Str) -> Text {
  require text.contains(from)

  text.replace(from, to)
}

// Adds nodes at the end of a definition's outermost brackets.
pub fn extended(text: Str, nodes: Str) -> Text { "{text[..text.size - 1]},{nodes}]" }

// Adds nodes to the datum.
pub fn with_in_datum(text: Str, nodes: Str) -> Text {
  changed(text, "],PRIMEM", ",{nodes}],PRIMEM")
}

// Adds nodes to a grid's geographic base, which ends where the projection begins.
pub fn with_in_base(text: Str, nodes: Str) -> Text {
  changed(text, "],PROJECTION", ",{nodes}],PROJECTION")
}

// Adds an AUTHORITY for each of the codes, which are written as in `EPSG,1 "ESRI","2"`.
pub fn with_codes(text: Str, codes: Str) -> Text {
  extended(text, codes.words().map(code => "AUTHORITY[{code}]").join(","))
}

// Adds an east and then a north axis, with these names.
pub fn with_axis_names(text: Str, east: Str, north: Str) -> Text {
  extended(text, "AXIS[\"{east}\",EAST],AXIS[\"{north}\",NORTH]")
}

// Returns `esri_wgs84` on another datum.
pub fn geographic_on(datum: Str) -> Text { changed(esri_wgs84, "D_WGS_1984", datum) }

// Returns `site_grid` on another datum, with a TOWGS84 if its numbers are given.
pub fn site_on(datum: Str, towgs84: Str = "") -> Text {
  renamed = changed(site_grid, "WGS_1984", datum)
  if towgs84 == "" { renamed } else { with_in_datum(renamed, "TOWGS84[{towgs84}]") }
}

// Puts the ellipsoid of Pulkovo 1942 and Beijing 1954 in place of the site's.
pub fn with_krassowsky(text: Str) -> Text {
  changed(text, `"WGS 84",6378137,298.257223563`, `"Krassowsky 1940",6378245,298.3`)
}
