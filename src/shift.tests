import ./measuring { Rounded }
import ./reader
import ./samples {
  changed, cp1, esri_baltic, esri_utm48, extended, gdal_baltic, gdal_utm48, gdal_wgs84, site_grid,
  site_on, with_in_base,
}

const known = Aliases.built_in()

fn shift_of(left: Str, right: Str, list: Str = cp1, tolerance: Tolerance = 0.01) -> Shift {
  (first, second) = (reader.read_systems(left, known), reader.read_systems(right, known))
  measure(first, second, points.parse(list), tolerance, known)
}

// Returns the answer, the distances, and the titles of the obstacles and the objections.
fn outcome(left: Str, right: Str, list: Str = cp1, tolerance: Tolerance = 0.01) -> Text {
  shift = shift_of(left, right, list, tolerance)
  var parts: List<Text> = [shift.answer.name]
  parts += shift.rows.map(row => "{row.distance}")
  if shift.has_used_towgs84 { parts.push("by TOWGS84") }
  parts += shift.left_obstacles.map(obstacle => "left {obstacle.title}")
  parts += shift.right_obstacles.map(obstacle => "right {obstacle.title}")
  parts += shift.objections.map(finding => finding.title)
  parts.join("; ")
}

fn with_easting(easting: Str) -> Text { changed(site_grid, "500000", easting) }

expect outcome(gdal_utm48, esri_utm48) == "within; 0.000"

test "distances are judged as they're printed" {
  expect outcome(site_grid, with_easting("500000.0104")) == "within; 0.010"
  expect outcome(site_grid, with_easting("500000.0106")) == "beyond; 0.011"
  expect outcome(site_grid, with_easting("500000.0106"), tolerance: 0.0109) == "beyond; 0.011"
}

test "a distance is never over a tolerance that has the same digits" {
  no_faults = Faults { objections: [], has_swapped_axes: false, has_datum_fault: false }
  for millimeters in 1..5000 {
    row = Row { name: "CP1", coordinates: (0, 0), distance: Rounded.units(millimeters) }
    digits = "{row.distance}".to_float() else panic("a distance is a number")
    expect judge([row], [], no_faults, digits) == :within
  }
}

test "the distances account for ellipsoids, prime meridians, units and parameters" {
  shifted_meridians = changed(changed(site_grid, `"Greenwich",0`, `"Ours",5`), "105", "100")
  expect outcome(site_grid, shifted_meridians) == "within; 0.000"
  expect outcome(site_grid, changed(site_grid, `"Greenwich",0`, `"Ours",2e-6`)) == "beyond; 0.163"
  expect outcome(site_grid, changed(site_grid, "6378137", "6378137.01")) == "within; 0.007"
  expect outcome(site_grid, changed(site_grid, `"metre",1`, `"metre",1.000000001`))
    == "within; 0.005"
}

test "one datum's latitudes and longitudes carry over, and its TOWGS84 isn't used" {
  ours = site_on("Pulkovo_1942", each("", "24,-141,-81"))
  expect outcome(ours, changed(ours, "6378137", "6378245"), tolerance: 100.0) == "within; 80.725"
}

test "a TOWGS84 can put a point beyond the tolerance, but never within it" {
  expect outcome(site_on("Pulkovo_1942", "1,2,3"), site_on("Beijing_1954", "1,2,3"))
    == "undecidable; 0.000; by TOWGS84; datum"
  expect outcome(site_on("Pulkovo_1942", "0,0,1"), site_on("Pulkovo_1942", "0,0,1.002"))
    == "undecidable; 0.001; by TOWGS84; shift to WGS 84"
  expect outcome(site_grid, site_on("WGS_1984", "0,0,1"))
    == "beyond; 0.731; by TOWGS84; shift to WGS 84"
  expect outcome(site_grid, site_on("WGS_1984", "0,0,0")) == "within; 0.000"
}

test "nothing is measured without a TOWGS84 that's needed" {
  pulkovo = site_on("Pulkovo_1942")
  expect outcome(site_grid, pulkovo) == "undecidable; right shift to WGS 84; datum"
  expect outcome(pulkovo, site_on("Beijing_1954"))
    == "undecidable; left shift to WGS 84; right shift to WGS 84; datum"
  expect outcome(pulkovo, site_on("Pulkovo_1942", "0,0,0"))
    == "undecidable; left shift to WGS 84; shift to WGS 84"
  expect outcome(pulkovo, site_on("Pit", "0,0,0"))
    == "undecidable; right datum; datum; shift to WGS 84"
}

test "swapped axes are beyond, wherever they are, and whether or not anything is measured" {
  named = extended(site_grid, `AXIS["X",EAST],AXIS["Y",NORTH]`)
  expect outcome(named, extended(site_grid, `AXIS["Y",EAST],AXIS["X",NORTH]`))
    == "beyond; 0.000; axes"

  (e_then_n, n_then_e) = (`AXIS["E",EAST],AXIS["N",NORTH]`, `AXIS["N",NORTH],AXIS["E",EAST]`)
  expect outcome(with_in_base(site_grid, e_then_n), with_in_base(site_grid, n_then_e))
    == "beyond; 0.000; axes of the geographic base"

  swapped = extended(gdal_wgs84, n_then_e)
  expect outcome(gdal_wgs84, swapped) == "beyond; left kind of system; right kind of system; axes"
  expect outcome("{site_grid},{gdal_wgs84}", "{site_grid},{swapped}") == "beyond; 0.000; axes"
  expect outcome(named, changed(named, "EAST", "WEST")) == "undecidable; right axes; axes"
}

test "what the distances leave out isn't overlooked" {
  with_heights = "{site_grid},{gdal_baltic}"
  expect outcome(with_heights, "{site_grid},{esri_baltic}") == "within; 0.000"
  expect outcome(with_heights, site_grid) == "undecidable; 0.000; added system"
  expect outcome(with_heights, "{site_grid},{changed(gdal_baltic, `"metre",1`, `"foot",0.3048`)}")
    == "undecidable; 0.000; unit of the coordinates"
  expect outcome(with_heights, changed(with_heights, `"Baltic 1977",`, `"EGM96_Geoid",`))
    == "undecidable; 0.000; datum"
  expect outcome("{site_grid},{site_grid}", "{site_grid},{with_easting("0")}")
    == "undecidable; 0.000; false easting"
  expect outcome(gdal_utm48, changed(gdal_utm48, "32648", "32647"))
    == "undecidable; 0.000; authority code"
  expect outcome(with_heights, "COMPD_CS[\"Site\",{with_heights},EXTENSION[\"a\"]]")
    == "undecidable; 0.000; EXTENSION in the compound system"
}

test "a prime meridian that may be in degrees is a doubt, however small its effect" {
  in_degrees = changed(site_grid, `"Greenwich",0`, `"Ours",1e-7`)
  in_grads = changed(
    changed(in_degrees, "0.0174532925199433", "0.01570796326794897"),
    "105",
    "116.666666666667",
  )
  expect outcome(in_degrees, in_grads) == "undecidable; 0.001; prime meridian"
}

test "equivalent files that can't be measured are undecidable" {
  cassini = changed(site_grid, "Transverse_Mercator", "Cassini")
  expect outcome(cassini, cassini, "Far,1e9,1e9")
    == "undecidable; left projection; right projection"
}

test "a point has to be within reach of both grids" {
  on_meridian = "{cp1}CP2,500000,4765000"
  expect shift_of(site_grid, changed(site_grid, "105", "125"), on_meridian).rows.size == 2
  expect shift_of(site_grid, changed(site_grid, "105", "125.001"), on_meridian) fails Problem {
    line: some(2),
    ..,
  }

  expect shift_of(site_grid, site_grid, "#\n{cp1}Pole,500000,9400000") fails Problem {
    line: some(3),
    ..,
  }

  expect shift_of(site_grid, changed(site_grid, `"metre",1`, `"speck",1e-20`)) fails Problem {
    line: some(1),
    ..,
  }
}

test "the worst point is the earliest of those that tie as printed" {
  list = "Near,500000,1000000\nFirst,500000,4765000\nSecond,500000,4765001"
  rows = shift_of(site_grid, changed(site_grid, "0.9996", "0.99960001"), list).rows
  expect worst(rows)?.name == "First"
}

table Line | text: Str               | is_ignored: Bool {
  near     | "Near,500000,1000"      | false
  pit      | "Pit,650000,4765000"    | false
  west     | "West,250000,4765000"   | false
  turned   | "Turned,4765000,650000" | false
  gone     | "Gone,destroyed,"       | false
  heading  | "Point,East,North"      | false
  comment  | "# Pit,650000,4765000"  | true
  blank    | ""                      | true
}

type Lines = List<Line> where it.size <= 8

const other_grids: List<Text> = [
  site_grid,
  changed(site_grid, "0.9996", "1"),
  changed(site_grid, "105", "123"),
  changed(site_grid, `"metre",1`, `"speck",1e-10`),
  site_on("WGS_1984", "0,0,1"),
  site_on("Pit"),
  extended(gdal_utm48, `EXTENSION["a"]`),
  extended(site_grid, `AXIS["N",NORTH],AXIS["E",EAST]`),
]

// The model is shift without skipping: on each line by itself, and then on the lines that passed.
test "skipping is like deleting the lines that are trouble, but is never within" (
  lines: Lines,
  last: Line,
) {
  if last.is_ignored { return }

  right = other_grids[each(0..other_grids.size)]
  var list = "", kept = "", rows = List<Row>(), skipped = List<Problem>()
  for at, line in lines + [last] {
    list.add("{line.text}\n")
    if line.is_ignored { continue }

    alone = shift_of(site_grid, right, "\n".repeat(at) + line.text, 1.0) catch Problem(problem) {
      skipped.push(problem)
      continue
    }

    rows += alone.rows
    kept.add("{line.text}\n")
  }

  (first, second) = (reader.read_systems(site_grid, known), reader.read_systems(right, known))
  parsed = points.parse(list, skips_bad: true)
  found = measure(first, second, parsed, 1.0, known) catch NothingLeft(nothing) {
    expect kept == "" and nothing.skipped == skipped
    return
  }

  usual = shift_of(site_grid, right, kept, 1.0)
  is_in_doubt = usual.answer == :within and skipped.size > 0
  answer: Answer = if is_in_doubt { :undecidable } else { usual.answer }
  expect found == Shift { ..usual, answer, rows, skipped }
}
