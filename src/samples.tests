// Definitions for the tests, as GDAL and Esri's programs write them.

pub const gdal_wgs84: Text = `GEOGCS["WGS 84",DATUM["WGS_1984",`
  + `SPHEROID["WGS 84",6378137,298.257223563,AUTHORITY["EPSG","7030"]]],PRIMEM["Greenwich",0],`
  + `UNIT["degree",0.01745329251994328],AUTHORITY["EPSG","4326"]]`

pub const esri_wgs84: Text = `GEOGCS["GCS_WGS_1984",DATUM["D_WGS_1984",`
  + `SPHEROID["WGS_1984",6378137.0,298.257223563]],PRIMEM["Greenwich",0.0],`
  + `UNIT["Degree",0.0174532925199433]]`

pub const geocentric: Text = `GEOCCS["WGS 84",DATUM["WGS_1984",`
  + `SPHEROID["WGS 84",6378137,298.257223563]],PRIMEM["Greenwich",0],UNIT["metre",1]]`

// Replaces a piece of a definition, which has to be there.
pub fn changed(text: Str, from: Str, to: Str) -> Text {
  require text.contains(from)

  text.replace(from, to)
}

// Adds nodes at the end of a definition's outermost brackets.
pub fn extended(text: Str, nodes: Str) -> Text { "{text[..text.size - 1]},{nodes}]" }

// Adds nodes to the datum.
pub fn with_in_datum(text: Str, nodes: Str) -> Text {
  changed(text, "],PRIMEM", ",{nodes}],PRIMEM")
}
