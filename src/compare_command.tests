// Runs `compare`, and checks what it prints and how it exits.
import server/scenarios { CommandResult, run_command, write_file }
import ./commands { compare_texts, trouble, with_tool }
import ./samples {
  changed, drillers_grid, esri_wgs84, extended, geographic_on, site_grid, site_on, site_with_axes,
  with_axis_names, with_codes, with_in_base, with_krassowsky,
}

// The report

test "compare gives the verdict, and then the parts that aren't alike, worst first" with scenarios {
  with_tool(() => {
    pit = changed(geographic_on("Pit"), "GCS_WGS_1984", "Уурхай")
    write_file("a.prj", esri_wgs84)
    write_file("pit.prj", changed(pit, "6378137.0", "6378245"))
    expected = """
      different

      different: ellipsoid (the values differ by more than 0.1 mm on the ground)
        a.prj    SPHEROID["WGS_1984",6378137.0,298.257223563]
        pit.prj  SPHEROID["WGS_1984",6378245,298.257223563]

      undecidable: datum (the second name isn't in the alias list)
        a.prj    DATUM["D_WGS_1984"]
        pit.prj  DATUM["Pit"]

      harmless: name (names and authority codes are only labels)
        a.prj    GEOGCS["GCS_WGS_1984"]
        pit.prj  GEOGCS["Уурхай"]

      """
    expect run_command("compare --all a.prj pit.prj")
      == CommandResult { exit_code: 1, stdout: expected }

    brief = expected.cut_text("harmless:").0 + "harmless: name (--all shows these)\n"
    expect run_command("compare a.prj pit.prj") == CommandResult { exit_code: 1, stdout: brief }
  })
}

test "--all shows a number that was converted in both of its units" with scenarios {
  with_tool(() => {
    ours = changed(site_grid, `PARAMETER["false_northing",0],`, "")
    var theirs = changed(changed(ours, "WGS_1984", "D_Site_2010"), "500000", "1640419.9478")
    theirs = changed(theirs, `"metre",1`, `"foot",0.3048`)
    expected = """
      different

      different: unit of the coordinates (the values differ by more than 0.1 mm on the ground)
        a.prj  UNIT["metre",1]
        b.prj  UNIT["foot",0.3048]

      undecidable: datum (the second name isn't in the alias list)
        a.prj  DATUM["WGS_1984"]
        b.prj  DATUM["D_Site_2010"]

      harmless: false easting (the values agree to 0.1 mm on the ground)
        a.prj  PARAMETER["false_easting",500000]
        b.prj  PARAMETER["false_easting",1640419.9478] = 500000.00008944 meters

      """
    write_file("a.prj", ours)
    write_file("b.prj", theirs)
    expect run_command("compare a.prj b.prj --all")
      == CommandResult { exit_code: 1, stdout: expected }
  })
}

test "each part of a cone that's only written another way is listed as harmless" with scenarios {
  with_tool(() => {
    start = changed(site_grid.cut_text("PROJECTION").0, "Site", "Gobi")
    ours = `PROJECTION["Albers_Conic_Equal_Area"],PARAMETER["standard_parallel_1",44],`
      + `PARAMETER["standard_parallel_2",50],PARAMETER["central_meridian",105],`
      + `PARAMETER["false_northing",0],UNIT["metre",1]]`
    theirs = `projection["ALBERS"],PARAMETER["Central_Meridian",-255],`
      + `PARAMETER["STANDARD_PARALLEL_2",44],PARAMETER["Standard_Parallel_1",50],UNIT["metre",1]]`
    stdout = "equivalent\n\nharmless: projection, central meridian, first standard parallel, "
      + "second standard parallel, false northing (--all shows these)\n"
    expect compare_texts(start + ours, start + theirs) == CommandResult { stdout }
  })
}

test "a definition that makes no sense gets no verdict" with scenarios {
  with_tool(() => {
    write_file("a.prj", esri_wgs84)
    write_file("b.prj", "GEOGCS[\"b\",\n  UNIT[\"degree\",0]]")
    expect run_command("compare a.prj b.prj")
      == trouble("b.prj:2:3: UNIT has a number that's out of range")
    expect run_command("compare a.prj").exit_code == 2
  })
}

test "a name can't add lines or escapes to a report" with scenarios {
  with_tool(() => {
    write_file("a.prj", esri_wgs84)
    write_file("b.prj", geographic_on("\u{1b}[2J\nequivalent"))
    expect run_command("compare a.prj b.prj").stdout
      .ends_with("  b.prj  DATUM[\"\u{fffd}[2J\u{fffd}equivalent\"]\n")
  })
}

// Axes

test "swapped axis names are noticed, though the other file spells them otherwise" with scenarios {
  with_tool(() => {
    expected = """
      different

      different: axes (they are swapped)
        a.prj  AXIS["Easting",EAST],AXIS["Northing",NORTH]
        b.prj  AXIS["North",EAST],AXIS["East",NORTH]

      """
    expect compare_texts(site_with_axes, with_axis_names(site_grid, "North", "East"))
      == CommandResult { exit_code: 1, stdout: expected }
  })
}

test "axes named Y and X aren't swapped beside a file that gives no axes" with scenarios {
  with_tool(() => {
    expect compare_texts(site_grid, with_axis_names(site_grid, "Y", "X"))
      == CommandResult { stdout: "equivalent\n\nharmless: axes (--all shows these)\n" }
  })
}

test "Esri's Direction is shown as the axis of its heights" with scenarios {
  with_tool(() => {
    ours = `VERT_CS["Baltic",VERT_DATUM["Baltic_1977",2005],UNIT["metre",1],AXIS["Height",UP]]`
    theirs = `VERTCS["Baltic",VDATUM["Baltic_1977"],PARAMETER["Direction",-1],UNIT["metre",1]]`
    expected = """
      different

      different: axes (they point different ways)
        a.prj  AXIS["Height",UP]
        b.prj  PARAMETER["Direction",-1]

      harmless: name, datum (--all shows these)

      """
    compound = "COMPD_CS[\"Site and heights\",{site_grid},{ours}]"
    expect compare_texts(compound, "{site_grid},{theirs}")
      == CommandResult { exit_code: 1, stdout: expected }
  })
}

// Authority codes

test "codes that disagree raise a doubt, and aren't listed as harmless" with scenarios {
  with_tool(() => {
    doubt = """
      undecidable

      undecidable: authority code (the codes disagree, and some programs go by the code)
        a.prj  AUTHORITY["EPSG","32648"]
        b.prj  AUTHORITY["EPSG","32647"]

      """
    ours = with_codes(site_grid, `"EPSG","32648"`)
    expect compare_texts(ours, with_codes(site_grid, `"EPSG","32647"`))
      == CommandResult { exit_code: 3, stdout: doubt }
    expect compare_texts(ours, with_codes(drillers_grid, `"EPSG","32647"`))
      == CommandResult { exit_code: 3, stdout: doubt + "\nharmless: name (--all shows these)\n" }

    names = """

      harmless: name (names and authority codes are only labels)
        a.prj  PROJCS["Site"]
        b.prj  PROJCS["Drillers"]

      """
    expect run_command("compare --all a.prj b.prj")
      == CommandResult { exit_code: 3, stdout: doubt + names }
  })
}

test "each component of a compound has a code of its own" with scenarios {
  with_tool(() => {
    heights = `VERT_CS["Heights",VERT_DATUM["Baltic_1977",2005],UNIT["metre",1],AXIS["H",UP]]`
    grid = with_codes(site_grid, `"EPSG","32648"`)
    ours = "COMPD_CS[\"Site\",{grid},{with_codes(heights, `"EPSG","5705"`)}]"
    expected = """
      undecidable

      undecidable: authority code (the codes disagree, and some programs go by the code)
        a.prj  AUTHORITY["EPSG","5705"]
        b.prj  AUTHORITY["EPSG","5612"]

      """
    expect compare_texts(ours, changed(ours, "5705", "5612"))
      == CommandResult { exit_code: 3, stdout: expected }
  })
}

test "codes that agree, come from two authorities or are on a base are labels" with scenarios {
  with_tool(() => {
    ours = with_codes(site_grid, `"EPSG","32648"`)
    expect compare_texts(ours, extended(drillers_grid, `AUTHORITY["epsg",32648]`))
      == CommandResult { stdout: "equivalent\n\nharmless: name (--all shows these)\n" }

    theirs = extended(drillers_grid, `AUTHORITY["ESRI","102048"]`)
    expect compare_texts(
      with_in_base(ours, `AUTHORITY["EPSG","4326"]`),
      with_in_base(theirs, `AUTHORITY["EPSG","4979"]`),
    )
      == CommandResult {
        stdout: "equivalent\n\nharmless: name, name of the geographic base (--all shows these)\n",
      }
  })
}

test "an AUTHORITY with one value isn't taken for a label" with scenarios {
  with_tool(() => {
    expected = """
      undecidable

      undecidable: AUTHORITY in the system (it isn't interpreted, and they don't say the same)
        a.prj  AUTHORITY["EPSG:32647"]
        b.prj  (not given)

      harmless: name (--all shows these)

      """
    expect compare_texts(
      extended(site_with_axes, `AUTHORITY["EPSG:32647"]`),
      with_codes(site_with_axes, `"EPSG","32648"`),
    ) == CommandResult { exit_code: 3, stdout: expected }
  })
}

// Alias lists

test "an alias list settles an unfamiliar datum" with scenarios {
  with_tool(() => {
    write_file("a.prj", geographic_on("Pit"))
    write_file("names", "\u{feff}datum: Pit\n")
    write_file("typo", "# Ours\ndatun: Pit\n")
    unsure = run_command("compare a.prj a.prj")
    expect unsure.exit_code == 3 and unsure.stdout.starts_with("undecidable\n")
    expect run_command("compare a.prj a.prj --aliases names")
      == CommandResult { stdout: "equivalent\n" }
    expect run_command("compare a.prj a.prj --aliases typo")
      == trouble("typo:2:1: expected datum:, projection: or parameter:")
  })
}

test "a system's own name doesn't stand in for a datum that it lacks" with scenarios {
  with_tool(() => {
    adrift = `LOCAL_CS["Shaft 1",UNIT["metre",1]]`
    expected = """
      undecidable

      undecidable: datum (neither has a name that's in the alias list)
        a.prj  (not given)
        b.prj  (not given)

      """
    expect compare_texts(adrift, adrift, "datum: Shaft 1\n")
      == CommandResult { exit_code: 3, stdout: expected }
  })
}

test "an unfamiliar projection is in doubt beside its own name, until it's listed" with scenarios {
  with_tool(() => {
    name = each("unknown", "", "Mine_Grid")
    grid = changed(site_grid, "Transverse_Mercator", name)
    expected = """
      undecidable

      undecidable: projection (the alias list doesn't say whether these are one method)
        a.prj  PROJECTION["{name}"]
        b.prj  PROJECTION["{name}"]

      """
    expect compare_texts(grid, grid) == CommandResult { exit_code: 3, stdout: expected }

    listed = changed(site_grid, "Transverse_Mercator", "Mine_Grid")
    expect compare_texts(listed, listed, "projection: Mine_Grid\n")
      == CommandResult { stdout: "equivalent\n" }
  })
}

test "a list that joins two built-in datums by accident is refused" with scenarios {
  with_tool(() => {
    pulkovo = with_krassowsky(site_on("Pulkovo_1942"))
    beijing = with_krassowsky(site_on("Beijing_1954"))
    list = "datum: Local = Pulkovo_1942\ndatum: Local = Beijing_1954\n"
    refusal = trouble(
      "aliases.txt:2:1: with earlier lines, this one joins Pulkovo_1942 and Beijing_1954, which the "
        + "built-in list keeps apart (if they're one datum, name them all on a single line)"
    )

    expect compare_texts(pulkovo, beijing, list) == refusal
    expect compare_texts(site_grid, site_grid, list) == refusal
  })
}

test "a single line may join two built-in datums, by any of their names" with scenarios {
  with_tool(() => {
    expect compare_texts(
      site_on("Pit"),
      site_on("MONREF_1997"),
      "datum: Pit = D_WGS_1984\ndatum: MONREF 97 = WGS84\n",
    ) == CommandResult { stdout: "equivalent\n\nharmless: datum (--all shows these)\n" }
  })
}

test "a list that joins Direction to another parameter by accident is refused" with scenarios {
  with_tool(() => {
    heights = `VERTCS["h",VDATUM["Baltic_1977"],PARAMETER["Direction",1],UNIT["Meter",1]]`
    expect compare_texts(
      heights,
      changed(heights, "Direction", "Vertical_Shift"),
      "parameter: X = Direction\nparameter: X = vertical_shift\n",
    )
      == trouble(
        "aliases.txt:2:1: with earlier lines, this one joins vertical_shift and Direction, which the "
          + "built-in list keeps apart (if they're one parameter, name them all on a single line)"
      )
  })
}

test "a list may give Direction another name" with scenarios {
  with_tool(() => {
    expect compare_texts(site_grid, site_grid, "parameter: Sense = Direction\n")
      == CommandResult { stdout: "equivalent\n" }
  })
}

test "two alias lines that have run together are refused" with scenarios {
  with_tool(() => {
    expect compare_texts(
      with_krassowsky(site_on("Pit")),
      with_krassowsky(site_on("Beijing_1954")),
      "# ours\ndatum: Pit = Pulkovo_1942datum: Camp = Beijing_1954\n",
    ) == trouble("aliases.txt:2:1: this looks like two lines in one, since it has a second label")
  })
}

test "a colon in a name, or a label in a comment, isn't a second label" with scenarios {
  with_tool(() => {
    list = "# datum: Old = WGS_1972 datum: Camp\ndatum: EPSG:6326 = WGS_1984\n"
    expect compare_texts(site_grid, site_on("EPSG:6326"), list)
      == CommandResult { stdout: "equivalent\n\nharmless: datum (--all shows these)\n" }
  })
}
