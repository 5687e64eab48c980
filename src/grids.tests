import ./reader
import ./samples {
  changed, esri_baltic, esri_utm48, extended, gdal_baltic, gdal_utm48, gdal_wgs84, mine_grid,
  site_grid, with_in_datum,
}

// Returns the titles of the obstacles in a file's first system.
fn obstacles(text: Str, alias_list: Str = "") -> Text {
  known = Aliases.built_in_and(alias_list)
  obstacles_in(reader.read_systems(text, known)[0], known).map(each => each.title).join("; ")
}

fn grid(text: Str) -> Grid { Grid(reader.read_systems(text, Aliases.built_in())[0]) }

const north_first_grid = extended(site_grid, `AXIS["X",NORTH],AXIS["Y",EAST]`)

test "a file has to be a grid, or begin with one" {
  expect obstacles(each(gdal_utm48, esri_utm48, "{esri_utm48},{esri_baltic}")) == ""
  expect obstacles(each(gdal_wgs84, mine_grid, "{esri_baltic},{esri_utm48}")) == "kind of system"
}

test "it has to be Transverse Mercator on a familiar datum, under any listed names" {
  expect obstacles(changed(site_grid, "Transverse_Mercator", "GAUSS KRUGER")) == ""
  expect obstacles(changed(site_grid, "Transverse_Mercator", "Cassini")) == "projection"

  ours = changed(changed(site_grid, "Transverse_Mercator", "TM"), "WGS_1984", "Pit")
  expect obstacles(ours) == "datum; projection"
  expect obstacles(ours, "datum: Pit\nprojection: TM") == "projection"
  expect obstacles(ours, "datum: Pit\nprojection: TM = Gauss_Kruger") == ""
}

test "it needs its five parameters, even those that would change nothing, and no others" {
  part = each(needed_parameters)
  expect obstacles(extended(site_grid, `PARAMETER["azimuth",0]`)) == "azimuth"
  expect obstacles(changed(site_grid, part.name, "Ours")) == "{part.title}; unfamiliar parameter"
  expect obstacles(changed(site_grid, part.name, "Ours"), "parameter: Ours = {part.name}") == ""
}

test "it needs two axes, east and north in either order" {
  expect obstacles(north_first_grid) == ""
  expect obstacles(changed(north_first_grid, "EAST", each("WEST", "NORTH", "OTHER"))) == "axes"
  expect obstacles(extended(north_first_grid, `AXIS["H",UP]`)) == "axes"
}

test "a part that isn't interpreted stops it, unless it's outside the grid" {
  node = `EXTENSION["PROJ4","+nadgrids=pit.gsb"]`
  expect obstacles(extended(site_grid, node)) == "EXTENSION in the system"
  expect obstacles(with_in_datum(site_grid, node)) == "EXTENSION in the datum"
  expect obstacles("COMPD_CS[\"Site\",{site_grid},{extended(gdal_baltic, node)},{node}]") == ""
}

test "numbers that can't be measured with are obstacles" {
  expect obstacles(changed(site_grid, "0.9996", each("0", "-1"))) == "scale factor"
  expect obstacles(changed(site_grid, `origin",0`, `origin",-90`)) == ""
  expect obstacles(changed(site_grid, `origin",0`, `origin",-90.01`)) == "latitude of origin"
  expect obstacles(changed(site_grid, "298.257223563", each("0", "50"))) == ""
  expect obstacles(changed(site_grid, "298.257223563", "49.9")) == "ellipsoid"
}

test "coordinates are in the grid's own axis order and unit, and longitudes from Greenwich" {
  position = Position { latitude: 43.0, longitude: 107.0 }
  (east, north) = (500000.0 + 163084.303803 * 0.9996, 4764661.506292 * 0.9996)
  in_feet =
    changed(changed(site_grid, `"metre",1`, `"foot",0.3048`), "500000", "{500000.0 / 0.3048}")
  (text, expected) = each(
    (site_grid, (east, north)),
    (north_first_grid, (north, east)),
    (in_feet, (east / 0.3048, north / 0.3048)),
    (changed(changed(site_grid, `"Greenwich",0`, `"Ours",5`), "105", "-260"), (east, north)),
  )

  ours = grid(text)
  expect ours.coordinates(position) is some(found) and ours.meters_between(found, expected) < 1e-5
  expect ours.locate(expected) is some(place)
    and place.latitude.is_near(43.0, 1e-10)
    and place.longitude.floor_mod(360.0).is_near(107.0, 1e-10)
}
