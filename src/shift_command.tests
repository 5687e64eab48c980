// Runs `shift` without --skip-bad, and checks what it prints and how it exits.
import server/scenarios { CommandResult, write_file }
import ./commands { one_row, shift_texts, trouble, with_tool }
import ./samples {
  changed, cp1, cp2_turned, cp7_destroyed, drillers_grid, esri_wgs84, extended, north_first_axes,
  site_at_scale_one, site_grid, site_on, site_with_axes, with_axis_names, with_codes, with_in_datum,
  with_krassowsky,
}

const two_points = "CP1,650000,4765000\nCP2,652140.250,4768310.500\n"
const towgs84_note = "note: a TOWGS84 was used, which is only good to meters\n"

// The rows and the answer

test "shift is within a centimeter, under any listed names" with scenarios {
  with_tool(() => {
    var theirs = changed(drillers_grid, "WGS_1984", "D_Site_2010")
    theirs = changed(theirs, `"WGS 84",6378137,298.257223563`, `"GRS 1980",6378137,298.257222101`)
    theirs = changed(changed(theirs, "Transverse_Mercator", "Gauss_Kruger"), "500000", "500000.01")
    list = "# name,east,north,height\r\nCP1, 650000, 4765000, 1160.2, pillar\r\n\r\n"
      + "Шахт 2,652140.250,4768310.500\r\n"
    write_file("aliases.txt", "datum: D_Site_2010 = WGS_1984\n")
    expected = """
      within

      CP1,650000.010,4765000.000,0.010
      Шахт 2,652140.260,4768310.500,0.010

      worst: CP1, 0.010 m

      """
    expect shift_texts(site_grid, theirs, each("", "\u{feff}") + list, "--aliases aliases.txt")
      == CommandResult { stdout: expected }
  })
}

test "one point over the tolerance is enough" with scenarios {
  with_tool(() => {
    list = "CP1,650000,4765000\nCP2,652151.871,4768346.866\nCP3,648127.814,4761030.123\n"
    rows = """

      CP1,650060.024,4766906.763,1907.707
      CP2,652212.756,4770254.968,1909.073
      CP3,648187.089,4762935.297,1906.096

      worst: CP2, 1909.073 m

      """
    expect shift_texts(site_grid, site_at_scale_one, list, "--tolerance 1908")
      == CommandResult { exit_code: 1, stdout: "beyond\n" + rows }
    expect shift_texts(site_grid, site_at_scale_one, list, "--tolerance 1909.073")
      == CommandResult { stdout: "within\n" + rows }
  })
}

test "coordinates are in the second grid's unit, and distances in meters" with scenarios {
  with_tool(() => {
    var theirs = changed(changed(site_grid, "105", "111"), "500000", "1640419.947506562")
    theirs = with_codes(changed(theirs, `"metre",1`, `"foot",0.3048`), `"EPSG","32649"`)
    outcome =
      shift_texts(with_codes(site_grid, `"EPSG","32648"`), theirs, "CP1,745017.704,4765160.119\n")
    expect outcome.exit_code == 1
    expect outcome.stdout == one_row("beyond", "CP1", "839727.028,15633614.089", "3312830.545")
    expect outcome.stderr.starts_with("undecidable: authority code")
  })
}

test "a row never reads -0.000, and its name can't move the cursor" with scenarios {
  with_tool(() => {
    expect shift_texts(site_grid, site_grid, "\u{1b}[2J,-0.0004,-0.0006\n")
      == CommandResult { stdout: one_row("within", "\u{fffd}[2J", "0.000,-0.001", "0.000") }
  })
}

// Datums

test "points go from one datum to another by a TOWGS84, in either direction" with scenarios {
  with_tool(() => {
    var pulkovo =
      changed(changed(site_at_scale_one, "WGS_1984", "Pulkovo_1942"), "500000", "18500000")
    pulkovo =
      with_in_datum(with_krassowsky(pulkovo), "TOWGS84[23.92,-141.27,-80.9,0,0.35,0.82,-0.12]")
    (theirs, ours) = (extended(pulkovo, north_first_axes), extended(site_grid, north_first_axes))

    there = shift_texts(theirs, ours, "Trig 7,4767143.688,18650066.191\n")
    expect there.exit_code == 1 and there.stderr.ends_with(towgs84_note)
    expect there.stdout == one_row("beyond", "Trig 7", "4765197.005,650032.259", "18000034.037")

    back = shift_texts(ours, theirs, "Trig 7,4765197.005,650032.259\n")
    expect back.stdout == one_row("beyond", "Trig 7", "4767143.689,18650066.191", "18000034.037")
  })
}

test "a TOWGS84 never vouches for a point" with scenarios {
  with_tool(() => {
    monref = site_on("MONREF_1997", "0,0,0,0,0,0,0")
    stdout = """
      undecidable

      CP1,650000.000,4765000.000,0.000
      CP2,652140.250,4768310.500,0.000

      worst: CP1, 0.000 m

      """
    objections = """
      different: datum (the alias list has these as separate datums)
        a.prj  DATUM["WGS_1984"]
        b.prj  DATUM["MONREF_1997"]

      undecidable: shift to WGS 84 (only one gives it, so the other depends on the program that reads it)
        a.prj  (not given)
        b.prj  TOWGS84[0,0,0,0,0,0,0]


      """
    expect shift_texts(site_grid, monref, two_points, "--tolerance 5")
      == CommandResult { exit_code: 3, stdout, stderr: objections + towgs84_note }
  })
}

test "nothing is measured on an unfamiliar datum" with scenarios {
  with_tool(() => {
    local = site_on("Local")
    obstacles = """
      not measured: datum (its name isn't in the alias list)
        a.prj  DATUM["Local"]

      not measured: datum (its name isn't in the alias list)
        b.prj  DATUM["Local"]

      undecidable: datum
      """
    outcome = shift_texts(local, local, two_points)
    expect outcome.exit_code == 3 and outcome.stdout == "undecidable\n"
    expect outcome.stderr.starts_with(obstacles)
  })
}

// Axes

test "swapped axes are beyond, even for a point that doesn't move" with scenarios {
  with_tool(() => {
    ours = changed(site_grid, "500000", "4500000")
    outcome = shift_texts(ours, extended(ours, north_first_axes), "Diagonal,4700000,4700000\n")
    expect outcome.exit_code == 1
    expect outcome.stdout == one_row("beyond", "Diagonal", "4700000.000,4700000.000", "0.000")
    expect outcome.stderr.starts_with("different: axes (they are swapped)")
  })
}

test "swapped axis names are beyond, though the other file gives no axes" with scenarios {
  with_tool(() => {
    outcome = shift_texts(site_grid, with_axis_names(site_grid, "Northing", "Easting"), cp1)
    expect outcome.exit_code == 1
    expect outcome.stdout == one_row("beyond", "CP1", "650000.000,4765000.000", "0.000")
    expect outcome.stderr.starts_with("different: axes (they are swapped)")
  })
}

// Parts that aren't interpreted

test "nothing is measured on a grid whose AUTHORITY has a third value" with scenarios {
  with_tool(() => {
    ours = extended(site_with_axes, `AUTHORITY["EPSG","32648","32647"]`)
    outcome = shift_texts(ours, with_codes(site_with_axes, `"EPSG","32648"`), cp1)
    expect outcome.exit_code == 3 and outcome.stdout == "undecidable\n"
    expect outcome.stderr.starts_with("not measured: AUTHORITY in the system")
  })
}

test "a node in a compound around the grid rules out within, but not the measuring" with scenarios {
  with_tool(() => {
    heights = `VERT_CS["Baltic",VERT_DATUM["Baltic_1977",2005],UNIT["metre",1]]`
    compound = "COMPD_CS[\"Site\",{site_grid},{heights}]"
    outcome =
      shift_texts(extended(compound, "EPOCH[2020]"), changed(compound, "500000", "500000.004"), cp1)
    expect outcome.exit_code == 3
    expect outcome.stdout == one_row("undecidable", "CP1", "650000.004,4765000.000", "0.004")
    expect outcome.stderr.starts_with("undecidable: EPOCH in the compound system")
  })
}

// Trouble

test "trouble with a list names it, and the line" with scenarios {
  with_tool(() => {
    expect shift_texts(
      site_grid,
      site_at_scale_one,
      "CP1,650000,4765000\nCP2,4768310.500,652140.250\n",
    )
      == trouble(
        "points.csv:2: CP2 is over 20 degrees from the first grid's central meridian, or over 84 "
          + "from the equator (are the list's columns the wrong way round?)"
      )

    either = each(site_grid, esri_wgs84)
    expect shift_texts(either, either, "\nname,east,north\n")
      == trouble(`points.csv:2: "east" isn't a coordinate`)
    expect shift_texts(either, either, "# CP1,1,2\n")
      == trouble("points.csv: the list has no points")
  })
}

test "a line that has two points on it is trouble" with scenarios {
  with_tool(() => {
    list = "CP1,650000,4765000,1160.2CP2,652151.871,4768346.866,1171.9\n"
    expect shift_texts(site_with_axes, site_with_axes, list)
      == trouble("points.csv:1: this looks like two points on one line")
  })
}

test "a bad line is reported ahead of an earlier point, even one that's over the limits"
    with scenarios {
  with_tool(() => {
    earlier = each(cp1, cp2_turned, "CP1,4765000,650000\n")
    expect shift_texts(site_grid, site_at_scale_one, earlier + cp7_destroyed)
      == trouble(`points.csv:2: "destroyed" isn't a coordinate`)
  })
}

test "a tolerance has to be a number, and at least a millimeter" with scenarios {
  with_tool(() => {
    expect shift_texts(site_grid, site_grid, two_points, "--tolerance 0.001").exit_code == 0

    bad = each("0.0009", "0", "-1", "nan", "inf", "1e999", "1cm", "1 --tolerance 2")
    outcome = shift_texts(site_grid, site_grid, two_points, "--tolerance {bad}")
    expect outcome.exit_code == 2
      and outcome.stdout == ""
      and outcome.stderr.contains("--tolerance")
  })
}
