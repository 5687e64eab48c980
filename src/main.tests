// These tests run the real main on a simulated machine.
import server/scenarios { CommandResult, run_command, write_file }
import ./samples {
  changed, cp1, cp2_turned, cp7_destroyed, esri_wgs84, extended, geographic_on, north_first_axes,
  site_grid, site_on, with_axis_names, with_codes, with_in_base, with_in_datum, with_krassowsky,
}

fn with_tool(scene: fn()) { scenarios.run(main, autostart: false, scene) }

fn trouble(message: Str) -> CommandResult {
  CommandResult { exit_code: 2, stderr: "crsdiff: {message}\n" }
}

test "print lays a definition out, and skips a byte-order mark" with scenarios {
  with_tool(() => {
    write_file("a.prj", "\u{feff}LOCAL_CS[\"Уурхай\", UNIT[\"m\", 1.000]]\r\n")
    expect run_command("print a.prj")
      == CommandResult { stdout: "LOCAL_CS[\"Уурхай\",\n    UNIT[\"m\",1.000]]\n" }
    expect run_command("print --one-line a.prj")
      == CommandResult { stdout: "LOCAL_CS[\"Уурхай\",UNIT[\"m\",1.000]]\n" }
  })
}

test "a file that can't be read is named" with scenarios {
  with_tool(() => {
    write_file("cut.prj", "GEOGCS[\"a\"")
    write_file("cp1251.prj", [0xd3, 0xf3])
    expect run_command("print cut.prj") == trouble("cut.prj:1:11: expected , or ] in GEOGCS")
    expect run_command("print gone.prj") == trouble("gone.prj: no such file or folder")
    expect run_command("print cp1251.prj") == trouble("cp1251.prj: it isn't UTF-8 text")
  })
}

test "compare gives the verdict, and then the parts that aren't alike, worst first" with scenarios {
  with_tool(() => {
    pit = changed(geographic_on("Pit"), "GCS_WGS_1984", "Уурхай")
    write_file("a.prj", esri_wgs84)
    write_file("pit.prj", changed(pit, "6378137.0", "6378245"))
    expected = """
      different

      different: ellipsoid (the values differ by more than 0.1 mm on the ground)
        a.prj    SPHEROID["WGS_1984",6378137.0,298.257223563]
        pit.prj  SPHEROID["WGS_1984",6378245,298.257223563]

      undecidable: datum (the second name isn't in the alias list)
        a.prj    DATUM["D_WGS_1984"]
        pit.prj  DATUM["Pit"]

      harmless: name (names and authority codes are only labels)
        a.prj    GEOGCS["GCS_WGS_1984"]
        pit.prj  GEOGCS["Уурхай"]

      """
    expect run_command("compare --all a.prj pit.prj")
      == CommandResult { exit_code: 1, stdout: expected }

    brief = expected.cut_text("harmless:").0 + "harmless: name (--all shows these)\n"
    expect run_command("compare a.prj pit.prj") == CommandResult { exit_code: 1, stdout: brief }
  })
}

test "an alias list settles an unfamiliar datum" with scenarios {
  with_tool(() => {
    write_file("a.prj", geographic_on("Pit"))
    write_file("names", "\u{feff}datum: Pit\n")
    write_file("typo", "# Ours\ndatun: Pit\n")
    unsure = run_command("compare a.prj a.prj")
    expect unsure.exit_code == 3 and unsure.stdout.starts_with("undecidable\n")
    expect run_command("compare a.prj a.prj --aliases names")
      == CommandResult { stdout: "equivalent\n" }
    expect run_command("compare a.prj a.prj --aliases typo")
      == trouble("typo:2:1: expected datum:, projection: or parameter:")
  })
}

test "a second alias list doesn't quietly take the place of the first" with scenarios {
  with_tool(() => {
    write_file("a.prj", esri_wgs84)
    write_file("b.prj", geographic_on("Pit"))
    write_file("ours", "datum: Pit = WGS84\n")
    write_file("theirs", "datum: Pit\n")
    outcome = run_command("compare a.prj b.prj --aliases ours --aliases theirs")
    expect outcome.exit_code == 2 and outcome.stdout == "" and outcome.stderr.contains("--aliases")
  })
}

test "a definition that makes no sense gets no verdict" with scenarios {
  with_tool(() => {
    write_file("a.prj", esri_wgs84)
    write_file("b.prj", "GEOGCS[\"b\",\n  UNIT[\"degree\",0]]")
    expect run_command("compare a.prj b.prj")
      == trouble("b.prj:2:3: UNIT has a number that's out of range")
    expect run_command("compare a.prj").exit_code == 2
  })
}

test "a name can't add lines or escapes to a report" with scenarios {
  with_tool(() => {
    write_file("a.prj", esri_wgs84)
    write_file("b.prj", geographic_on("\u{1b}[2J\nequivalent"))
    expect run_command("compare a.prj b.prj").stdout
      .ends_with("  b.prj  DATUM[\"\u{fffd}[2J\u{fffd}equivalent\"]\n")
  })
}

// Compares a.prj with b.prj. The list, if there is one, is in aliases.txt.
fn compare_texts(left: Str, right: Str, alias_list: Str = "") -> CommandResult {
  write_file("a.prj", left)
  write_file("b.prj", right)
  if alias_list == "" { return run_command("compare a.prj b.prj") }

  write_file("aliases.txt", alias_list)
  run_command("compare a.prj b.prj --aliases aliases.txt")
}

const drillers_grid = changed(site_grid, "Site", "Drillers")

test "codes that disagree raise a doubt, and aren't listed as harmless" with scenarios {
  with_tool(() => {
    doubt = """
      undecidable

      undecidable: authority code (the codes disagree, and some programs go by the code)
        a.prj  AUTHORITY["EPSG","32648"]
        b.prj  AUTHORITY["EPSG","32647"]

      """
    ours = with_codes(site_grid, `"EPSG","32648"`)
    expect compare_texts(ours, with_codes(site_grid, `"EPSG","32647"`))
      == CommandResult { exit_code: 3, stdout: doubt }
    expect compare_texts(ours, with_codes(drillers_grid, `"EPSG","32647"`))
      == CommandResult { exit_code: 3, stdout: doubt + "\nharmless: name (--all shows these)\n" }

    names = """

      harmless: name (names and authority codes are only labels)
        a.prj  PROJCS["Site"]
        b.prj  PROJCS["Drillers"]

      """
    expect run_command("compare --all a.prj b.prj")
      == CommandResult { exit_code: 3, stdout: doubt + names }
  })
}

test "each component of a compound has a code of its own" with scenarios {
  with_tool(() => {
    heights = `VERT_CS["Heights",VERT_DATUM["Baltic_1977",2005],UNIT["metre",1],AXIS["H",UP]]`
    grid = with_codes(site_grid, `"EPSG","32648"`)
    ours = "COMPD_CS[\"Site\",{grid},{with_codes(heights, `"EPSG","5705"`)}]"
    expected = """
      undecidable

      undecidable: authority code (the codes disagree, and some programs go by the code)
        a.prj  AUTHORITY["EPSG","5705"]
        b.prj  AUTHORITY["EPSG","5612"]

      """
    expect compare_texts(ours, changed(ours, "5705", "5612"))
      == CommandResult { exit_code: 3, stdout: expected }
  })
}

test "codes that agree, come from two authorities or are on a base are labels" with scenarios {
  with_tool(() => {
    ours = with_codes(site_grid, `"EPSG","32648"`)
    expect compare_texts(ours, extended(drillers_grid, `AUTHORITY["epsg",32648]`))
      == CommandResult { stdout: "equivalent\n\nharmless: name (--all shows these)\n" }

    theirs = extended(drillers_grid, `AUTHORITY["ESRI","102048"]`)
    expect compare_texts(
      with_in_base(ours, `AUTHORITY["EPSG","4326"]`),
      with_in_base(theirs, `AUTHORITY["EPSG","4979"]`),
    )
      == CommandResult {
        stdout: "equivalent\n\nharmless: name, name of the geographic base (--all shows these)\n",
      }
  })
}

test "an unfamiliar projection is in doubt beside its own name, until it's listed" with scenarios {
  with_tool(() => {
    name = each("unknown", "", "Mine_Grid")
    grid = changed(site_grid, "Transverse_Mercator", name)
    expected = """
      undecidable

      undecidable: projection (the alias list doesn't say whether these are one method)
        a.prj  PROJECTION["{name}"]
        b.prj  PROJECTION["{name}"]

      """
    expect compare_texts(grid, grid) == CommandResult { exit_code: 3, stdout: expected }

    listed = changed(site_grid, "Transverse_Mercator", "Mine_Grid")
    expect compare_texts(listed, listed, "projection: Mine_Grid\n")
      == CommandResult { stdout: "equivalent\n" }
  })
}

test "a list that joins two built-in datums by accident is refused" with scenarios {
  with_tool(() => {
    pulkovo = with_krassowsky(site_on("Pulkovo_1942"))
    beijing = with_krassowsky(site_on("Beijing_1954"))
    list = "datum: Local = Pulkovo_1942\ndatum: Local = Beijing_1954\n"
    refusal = trouble(
      "aliases.txt:2:1: with earlier lines, this one joins Pulkovo_1942 and Beijing_1954, which the "
        + "built-in list keeps apart (if they're one datum, name them all on a single line)"
    )

    expect compare_texts(pulkovo, beijing, list) == refusal
    expect compare_texts(site_grid, site_grid, list) == refusal
  })
}

test "a single line may join two built-in datums, by any of their names" with scenarios {
  with_tool(() => {
    expect compare_texts(
      site_on("Pit"),
      site_on("MONREF_1997"),
      "datum: Pit = D_WGS_1984\ndatum: MONREF 97 = WGS84\n",
    ) == CommandResult { stdout: "equivalent\n\nharmless: datum (--all shows these)\n" }
  })
}

// Measures the shift from a.prj to b.prj, for the list in points.csv.
fn shift_texts(left: Str, right: Str, list: Str, options: Str = "") -> CommandResult {
  write_file("a.prj", left)
  write_file("b.prj", right)
  write_file("points.csv", list)
  run_command("shift a.prj b.prj points.csv {options}".trim())
}

const two_points = "CP1,650000,4765000\nCP2,652140.250,4768310.500\n"
const scale_of_one = changed(site_grid, "0.9996", "1")
const towgs84_note = "note: a TOWGS84 was used, which is only good to meters\n"

test "shift is within a centimeter, under any listed names" with scenarios {
  with_tool(() => {
    var theirs = changed(drillers_grid, "WGS_1984", "D_Site_2010")
    theirs = changed(theirs, `"WGS 84",6378137,298.257223563`, `"GRS 1980",6378137,298.257222101`)
    theirs = changed(changed(theirs, "Transverse_Mercator", "Gauss_Kruger"), "500000", "500000.01")
    list = "# name,east,north,height\r\nCP1, 650000, 4765000, 1160.2, pillar\r\n\r\n"
      + "Шахт 2,652140.250,4768310.500\r\n"
    write_file("aliases.txt", "datum: D_Site_2010 = WGS_1984\n")
    expected = """
      within

      CP1,650000.010,4765000.000,0.010
      Шахт 2,652140.260,4768310.500,0.010

      worst: CP1, 0.010 m

      """
    expect shift_texts(site_grid, theirs, each("", "\u{feff}") + list, "--aliases aliases.txt")
      == CommandResult { stdout: expected }
  })
}

test "one point over the tolerance is enough" with scenarios {
  with_tool(() => {
    list = "CP1,650000,4765000\nCP2,652151.871,4768346.866\nCP3,648127.814,4761030.123\n"
    rows = """

      CP1,650060.024,4766906.763,1907.707
      CP2,652212.756,4770254.968,1909.073
      CP3,648187.089,4762935.297,1906.096

      worst: CP2, 1909.073 m

      """
    expect shift_texts(site_grid, scale_of_one, list, "--tolerance 1908")
      == CommandResult { exit_code: 1, stdout: "beyond\n" + rows }
    expect shift_texts(site_grid, scale_of_one, list, "--tolerance 1909.073")
      == CommandResult { stdout: "within\n" + rows }
  })
}

// This is what's printed for a list of one point.
fn one_row(answer: Str, name: Str, coordinates: Str, distance: Str) -> Text {
  "{answer}\n\n{name},{coordinates},{distance}\n\nworst: {name}, {distance} m\n"
}

test "coordinates are in the second grid's unit, and distances in meters" with scenarios {
  with_tool(() => {
    var theirs = changed(changed(site_grid, "105", "111"), "500000", "1640419.947506562")
    theirs = with_codes(changed(theirs, `"metre",1`, `"foot",0.3048`), `"EPSG","32649"`)
    outcome =
      shift_texts(with_codes(site_grid, `"EPSG","32648"`), theirs, "CP1,745017.704,4765160.119\n")
    expect outcome.exit_code == 1
    expect outcome.stdout == one_row("beyond", "CP1", "839727.028,15633614.089", "3312830.545")
    expect outcome.stderr.starts_with("undecidable: authority code")
  })
}

test "points go from one datum to another by a TOWGS84, in either direction" with scenarios {
  with_tool(() => {
    var pulkovo = changed(changed(scale_of_one, "WGS_1984", "Pulkovo_1942"), "500000", "18500000")
    pulkovo =
      with_in_datum(with_krassowsky(pulkovo), "TOWGS84[23.92,-141.27,-80.9,0,0.35,0.82,-0.12]")
    (theirs, ours) = (extended(pulkovo, north_first_axes), extended(site_grid, north_first_axes))

    there = shift_texts(theirs, ours, "Trig 7,4767143.688,18650066.191\n")
    expect there.exit_code == 1 and there.stderr.ends_with(towgs84_note)
    expect there.stdout == one_row("beyond", "Trig 7", "4765197.005,650032.259", "18000034.037")

    back = shift_texts(ours, theirs, "Trig 7,4765197.005,650032.259\n")
    expect back.stdout == one_row("beyond", "Trig 7", "4767143.689,18650066.191", "18000034.037")
  })
}

test "a TOWGS84 never vouches for a point" with scenarios {
  with_tool(() => {
    monref = site_on("MONREF_1997", "0,0,0,0,0,0,0")
    stdout = """
      undecidable

      CP1,650000.000,4765000.000,0.000
      CP2,652140.250,4768310.500,0.000

      worst: CP1, 0.000 m

      """
    objections = """
      different: datum (the alias list has these as separate datums)
        a.prj  DATUM["WGS_1984"]
        b.prj  DATUM["MONREF_1997"]

      undecidable: shift to WGS 84 (only one gives it, so the other depends on the program that reads it)
        a.prj  (not given)
        b.prj  TOWGS84[0,0,0,0,0,0,0]


      """
    expect shift_texts(site_grid, monref, two_points, "--tolerance 5")
      == CommandResult { exit_code: 3, stdout, stderr: objections + towgs84_note }
  })
}

test "nothing is measured on an unfamiliar datum" with scenarios {
  with_tool(() => {
    local = site_on("Local")
    obstacles = """
      not measured: datum (its name isn't in the alias list)
        a.prj  DATUM["Local"]

      not measured: datum (its name isn't in the alias list)
        b.prj  DATUM["Local"]

      undecidable: datum
      """
    outcome = shift_texts(local, local, two_points)
    expect outcome.exit_code == 3 and outcome.stdout == "undecidable\n"
    expect outcome.stderr.starts_with(obstacles)
  })
}

test "swapped axes are beyond, even for a point that doesn't move" with scenarios {
  with_tool(() => {
    ours = changed(site_grid, "500000", "4500000")
    outcome = shift_texts(ours, extended(ours, north_first_axes), "Diagonal,4700000,4700000\n")
    expect outcome.exit_code == 1
    expect outcome.stdout == one_row("beyond", "Diagonal", "4700000.000,4700000.000", "0.000")
    expect outcome.stderr.starts_with("different: axes (they are swapped)")
  })
}

test "trouble with a list names it, and the line" with scenarios {
  with_tool(() => {
    expect shift_texts(site_grid, scale_of_one, "CP1,650000,4765000\nCP2,4768310.500,652140.250\n")
      == trouble(
        "points.csv:2: CP2 is over 20 degrees from the first grid's central meridian, or over 84 "
          + "from the equator (are the list's columns the wrong way round?)"
      )

    either = each(site_grid, esri_wgs84)
    expect shift_texts(either, either, "\nname,east,north\n")
      == trouble(`points.csv:2: "east" isn't a coordinate`)
    expect shift_texts(either, either, "# CP1,1,2\n")
      == trouble("points.csv: the list has no points")
  })
}

test "a tolerance has to be a number, and at least a millimeter" with scenarios {
  with_tool(() => {
    expect shift_texts(site_grid, site_grid, two_points, "--tolerance 0.001").exit_code == 0

    bad = each("0.0009", "0", "-1", "nan", "inf", "1e999", "1cm", "1 --tolerance 2")
    outcome = shift_texts(site_grid, site_grid, two_points, "--tolerance {bad}")
    expect outcome.exit_code == 2
      and outcome.stdout == ""
      and outcome.stderr.contains("--tolerance")
  })
}

test "a row never reads -0.000, and its name can't move the cursor" with scenarios {
  with_tool(() => {
    expect shift_texts(site_grid, site_grid, "\u{1b}[2J,-0.0004,-0.0006\n")
      == CommandResult { stdout: one_row("within", "\u{fffd}[2J", "0.000,-0.001", "0.000") }
  })
}

const skipping_note = "note: skipped lines rule out within (mend them, or begin them with #)\n"

fn cp7_skipped(line: Int) -> Text {
  "skipped: points.csv:{line}: \"destroyed\" isn't a coordinate\n"
}

test "bad lines are named and counted with --skip-bad, and are trouble without it" with scenarios {
  with_tool(() => {
    list = "Point,East,North\n{cp1}# north pit\n{cp7_destroyed}\nCP2,652151.871,4768346.866\n"
    stdout = """
      beyond

      CP1,650060.024,4766906.763,1907.707
      CP2,652212.756,4770254.968,1909.073

      worst: CP2, 1909.073 m
      skipped: 2

      """
    stderr = "skipped: points.csv:1: \"East\" isn't a coordinate\n" + cp7_skipped(4)
    expect shift_texts(site_grid, scale_of_one, list, "--skip-bad")
      == CommandResult { exit_code: 1, stdout, stderr }

    // A bad line is reported ahead of an earlier point that's over the limits.
    expect shift_texts(site_grid, scale_of_one, each(cp1, cp2_turned) + cp7_destroyed)
      == trouble(`points.csv:2: "destroyed" isn't a coordinate`)
  })
}

test "blank lines and comments don't count as skipped" with scenarios {
  with_tool(() => {
    list = "# name,east,north\n{cp1}\nCP2,652151.871,4768346.866\n"
    stdout = """
      within

      CP1,650000.004,4765000.000,0.004
      CP2,652151.875,4768346.866,0.004

      worst: CP1, 0.004 m

      """
    expect shift_texts(site_grid, changed(site_grid, "500000", "500000.004"), list, "--skip-bad")
      == CommandResult { stdout }
  })
}

test "a skipped line rules out within, whether or not anything else does" with scenarios {
  with_tool(() => {
    stdout = one_row("undecidable", "CP1", "650000.000,4765000.000", "0.000") + "skipped: 1\n"
    expect shift_texts(site_grid, site_grid, cp1 + cp7_destroyed, "--skip-bad")
      == CommandResult { exit_code: 3, stdout, stderr: cp7_skipped(2) + skipping_note }

    (ours, theirs) =
      (with_codes(site_grid, `"EPSG","32648"`), with_codes(site_grid, `"EPSG","32647"`))
    outcome = shift_texts(ours, theirs, cp1 + cp7_destroyed, "--skip-bad")
    expect outcome.exit_code == 3 and outcome.stdout == stdout
    expect outcome.stderr.starts_with(cp7_skipped(2) + "undecidable: authority code")
  })
}

test "if nothing is measured, only the bad lines are named, with no count" with scenarios {
  with_tool(() => {
    theirs = changed(drillers_grid, "WGS_1984", "D_Site_2010")
    outcome = shift_texts(site_grid, theirs, cp1 + cp2_turned + cp7_destroyed, "--skip-bad")
    expect outcome.exit_code == 3 and outcome.stdout == "undecidable\n"
    expect outcome.stderr == cp7_skipped(3) + shift_texts(site_grid, theirs, cp1).stderr
  })
}

const nothing_left = "crsdiff: points.csv: no point is left\n"

test "a list of nothing but bad lines is trouble, whatever the grids are" with scenarios {
  with_tool(() => {
    theirs = each(site_grid, esri_wgs84, extended(site_grid, north_first_axes))
    expect shift_texts(site_grid, theirs, cp7_destroyed + cp7_destroyed, "--skip-bad")
      == CommandResult { exit_code: 2, stderr: cp7_skipped(1) + cp7_skipped(2) + nothing_left }
  })
}

test "other trouble isn't skipped" with scenarios {
  with_tool(() => {
    expect shift_texts(site_grid, site_grid, "# CP1,1,2\n", "--skip-bad")
      == trouble("points.csv: the list has no points")

    outcome = shift_texts(site_grid, site_grid, cp1 + cp7_destroyed, "--skip-bad --tolerance 0")
    expect outcome.exit_code == 2 and outcome.stdout == ""

    write_file("cp1251.csv", concat([cp1, [0xd3, 0xf3]]))
    expect run_command("shift a.prj b.prj cp1251.csv --skip-bad")
      == trouble("cp1251.csv: it isn't UTF-8 text")
    expect run_command("shift a.prj b.prj gone.csv --skip-bad")
      == trouble("gone.csv: no such file or folder")
  })
}

test "a skipped line can't move the cursor, any more than one that's trouble" with scenarios {
  with_tool(() => {
    list = "CP7,\u{1b}[2J\u{1b}[8m\u{202e},\n"
    refusal = shift_texts(site_grid, site_grid, list).stderr
    expect not refusal.contains("\u{1b}")
    expect shift_texts(site_grid, site_grid, list, "--skip-bad").stderr
      == changed(refusal, "crsdiff:", "skipped:") + nothing_left
  })
}

fn off_the_grid(line: Int, name: Str, which: Str) -> Text {
  "skipped: points.csv:{line}: {name} is over 20 degrees from the {which} grid's central meridian, "
    + "or over 84 from the equator (are the list's columns the wrong way round?)\n"
}

test "points over the limits are skipped too, and all are named in order" with scenarios {
  with_tool(() => {
    list = cp1 + cp2_turned + "CP3,640000\n,640000,4760000\nCP5,640000,4760000,1150.5\n"
    stdout = """
      beyond

      CP1,650060.024,4766906.763,1907.707
      CP5,640056.022,4761904.762,1905.586

      worst: CP1, 1907.707 m
      skipped: 3

      """
    stderr = off_the_grid(2, "CP2", "first")
      + "skipped: points.csv:3: expected a name and two coordinates, with commas between them\n"
      + "skipped: points.csv:4: this point has no name\n"
    expect shift_texts(site_grid, scale_of_one, list, "--skip-bad")
      == CommandResult { exit_code: 1, stdout, stderr }
  })
}

test "a point is skipped if it's over the second grid's limits" with scenarios {
  with_tool(() => {
    theirs = changed(site_grid, "105", "123")
    stdout = one_row("beyond", "CP1", "-817641.027,4891903.985", "1473117.377") + "skipped: 1\n"
    expect shift_texts(site_grid, theirs, "W1,250000,4765000\n" + cp1, "--skip-bad --tolerance 5")
      == CommandResult { exit_code: 1, stdout, stderr: off_the_grid(1, "W1", "second") }
  })
}

test "a skipped point may be the one that's beyond, so the rest aren't within" with scenarios {
  with_tool(() => {
    near = "Near,500000,1000\n"
    expect shift_texts(site_grid, scale_of_one, near, "--tolerance 1").exit_code == 0
    expect shift_texts(site_grid, scale_of_one, near + cp2_turned, "--tolerance 1 --skip-bad")
      == CommandResult {
        exit_code: 3,
        stdout: one_row("undecidable", "Near", "500000.000,1000.400", "0.400") + "skipped: 1\n",
        stderr: off_the_grid(2, "CP2", "first") + skipping_note,
      }
  })
}

test "it's trouble if no point is left once they've been measured" with scenarios {
  with_tool(() => {
    stderr = cp7_skipped(1) + off_the_grid(2, "CP2", "first") + nothing_left
    expect shift_texts(site_grid, scale_of_one, cp7_destroyed + cp2_turned, "--skip-bad")
      == CommandResult { exit_code: 2, stderr }

    specks = changed(site_grid, `"metre",1`, `"speck",1e-20`)
    too_far = "skipped: points.csv:1: CP1 lands too far out to be measured\n"
    expect shift_texts(site_grid, specks, cp1, "--skip-bad")
      == CommandResult { exit_code: 2, stderr: too_far + nothing_left }
  })
}

const named_grid = with_axis_names(site_grid, "Easting", "Northing")

test "swapped axis names are noticed, though the other file spells them otherwise" with scenarios {
  with_tool(() => {
    expected = """
      different

      different: axes (they are swapped)
        a.prj  AXIS["Easting",EAST],AXIS["Northing",NORTH]
        b.prj  AXIS["North",EAST],AXIS["East",NORTH]

      """
    expect compare_texts(named_grid, with_axis_names(site_grid, "North", "East"))
      == CommandResult { exit_code: 1, stdout: expected }
  })
}

test "swapped axis names are beyond, though the other file gives no axes" with scenarios {
  with_tool(() => {
    outcome = shift_texts(site_grid, with_axis_names(site_grid, "Northing", "Easting"), cp1)
    expect outcome.exit_code == 1
    expect outcome.stdout == one_row("beyond", "CP1", "650000.000,4765000.000", "0.000")
    expect outcome.stderr.starts_with("different: axes (they are swapped)")
  })
}

test "an AUTHORITY with one value isn't taken for a label" with scenarios {
  with_tool(() => {
    expected = """
      undecidable

      undecidable: AUTHORITY in the system (it isn't interpreted, and they don't say the same)
        a.prj  AUTHORITY["EPSG:32647"]
        b.prj  (not given)

      harmless: name (--all shows these)

      """
    expect compare_texts(
      extended(named_grid, `AUTHORITY["EPSG:32647"]`),
      with_codes(named_grid, `"EPSG","32648"`),
    ) == CommandResult { exit_code: 3, stdout: expected }
  })
}

test "nothing is measured on a grid whose AUTHORITY has a third value" with scenarios {
  with_tool(() => {
    ours = extended(named_grid, `AUTHORITY["EPSG","32648","32647"]`)
    outcome = shift_texts(ours, with_codes(named_grid, `"EPSG","32648"`), cp1)
    expect outcome.exit_code == 3 and outcome.stdout == "undecidable\n"
    expect outcome.stderr.starts_with("not measured: AUTHORITY in the system")
  })
}

const joined_points = "CP1,650000,4765000,1160.2CP2,652151.871,4768346.866,1171.9\n"
const two_on_one_line = "this looks like two points on one line"

test "a line that has two points on it is trouble" with scenarios {
  with_tool(() => {
    expect shift_texts(named_grid, named_grid, joined_points)
      == trouble("points.csv:1: {two_on_one_line}")
  })
}

test "such a line is skipped with --skip-bad, and other further fields are ignored" with scenarios {
  with_tool(() => {
    list = "CP0,649000,4764000,1150.5,0.005,0.005\n"
      + joined_points
      + "CP3,640000,4760000,1150.5,101\n"
      + "CP4,641000,4761000,1150.5,99.9,2018,peg,300\n"
      + "CP5,642000,4762000,1150.5,pegCP6, -100,100\n"
    stdout = """
      undecidable

      CP0,649000.000,4764000.000,0.000
      CP3,640000.000,4760000.000,0.000
      CP4,641000.000,4761000.000,0.000

      worst: CP0, 0.000 m
      skipped: 2

      """
    stderr = "skipped: points.csv:2: {two_on_one_line}\nskipped: points.csv:5: {two_on_one_line}\n"
    expect shift_texts(named_grid, named_grid, list, "--skip-bad")
      == CommandResult { exit_code: 3, stdout, stderr: stderr + skipping_note }
  })
}

test "two alias lines that have run together are refused" with scenarios {
  with_tool(() => {
    expect compare_texts(
      with_krassowsky(site_on("Pit")),
      with_krassowsky(site_on("Beijing_1954")),
      "# ours\ndatum: Pit = Pulkovo_1942datum: Camp = Beijing_1954\n",
    ) == trouble("aliases.txt:2:1: this looks like two lines in one, since it has a second label")
  })
}

test "other colons, labels in comments, and axes named Y and X are harmless" with scenarios {
  with_tool(() => {
    theirs = with_axis_names(site_on("EPSG:6326"), "Y", "X")
    list = "# datum: Old = WGS_1972 datum: Camp\ndatum: EPSG:6326 = WGS_1984\n"
      + "parameter: Sense = Direction\n"
    expect compare_texts(site_grid, theirs, list)
      == CommandResult { stdout: "equivalent\n\nharmless: datum, axes (--all shows these)\n" }
  })
}

test "a list that joins Direction to another parameter by accident is refused" with scenarios {
  with_tool(() => {
    heights = `VERTCS["h",VDATUM["Baltic_1977"],PARAMETER["Direction",1],UNIT["Meter",1]]`
    expect compare_texts(
      heights,
      changed(heights, "Direction", "Vertical_Shift"),
      "parameter: X = Direction\nparameter: X = vertical_shift\n",
    )
      == trouble(
        "aliases.txt:2:1: with earlier lines, this one joins vertical_shift and Direction, which the "
          + "built-in list keeps apart (if they're one parameter, name them all on a single line)"
      )
  })
}
