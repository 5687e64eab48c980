// These tests run the real main on a simulated machine.
import server/scenarios { CommandResult, run_command, write_file }
import ./samples { changed, esri_wgs84, extended, site_grid }

fn with_tool(scene: fn()) { scenarios.run(main, autostart: false, scene) }

fn trouble(message: Str) -> CommandResult {
  CommandResult { exit_code: 2, stderr: "crsdiff: {message}\n" }
}

test "print lays a definition out, and skips a byte-order mark" with scenarios {
  with_tool(() => {
    write_file("a.prj", "\u{feff}LOCAL_CS[\"Уурхай\", UNIT[\"m\", 1.000]]\r\n")
    expect run_command("print a.prj")
      == CommandResult { stdout: "LOCAL_CS[\"Уурхай\",\n    UNIT[\"m\",1.000]]\n" }
    expect run_command("print --one-line a.prj")
      == CommandResult { stdout: "LOCAL_CS[\"Уурхай\",UNIT[\"m\",1.000]]\n" }
  })
}

test "a file that can't be read is named" with scenarios {
  with_tool(() => {
    write_file("cut.prj", "GEOGCS[\"a\"")
    write_file("cp1251.prj", [0xd3, 0xf3])
    expect run_command("print cut.prj") == trouble("cut.prj:1:11: expected , or ] in GEOGCS")
    expect run_command("print gone.prj") == trouble("gone.prj: no such file or folder")
    expect run_command("print cp1251.prj") == trouble("cp1251.prj: it isn't UTF-8 text")
  })
}

test "compare gives the verdict, and then the parts that aren't alike, worst first" with scenarios {
  with_tool(() => {
    pit = changed(changed(esri_wgs84, "D_WGS_1984", "Pit"), "GCS_WGS_1984", "Уурхай")
    write_file("a.prj", esri_wgs84)
    write_file("pit.prj", changed(pit, "6378137.0", "6378245"))
    expected = """
      different

      different: ellipsoid (the values differ by more than 0.1 mm on the ground)
        a.prj    SPHEROID["WGS_1984",6378137.0,298.257223563]
        pit.prj  SPHEROID["WGS_1984",6378245,298.257223563]

      undecidable: datum (the second name isn't in the alias list)
        a.prj    DATUM["D_WGS_1984"]
        pit.prj  DATUM["Pit"]

      harmless: name (names and authority codes are only labels)
        a.prj    GEOGCS["GCS_WGS_1984"]
        pit.prj  GEOGCS["Уурхай"]

      """
    expect run_command("compare --all a.prj pit.prj")
      == CommandResult { exit_code: 1, stdout: expected }

    brief = expected.cut_text("harmless:").0 + "harmless: name (--all shows these)\n"
    expect run_command("compare a.prj pit.prj") == CommandResult { exit_code: 1, stdout: brief }
  })
}

test "an alias list settles an unfamiliar datum" with scenarios {
  with_tool(() => {
    write_file("a.prj", changed(esri_wgs84, "D_WGS_1984", "Pit"))
    write_file("names", "\u{feff}datum: Pit\n")
    write_file("typo", "# Ours\ndatun: Pit\n")
    unsure = run_command("compare a.prj a.prj")
    expect unsure.exit_code == 3 and unsure.stdout.starts_with("undecidable\n")
    expect run_command("compare a.prj a.prj --aliases names")
      == CommandResult { stdout: "equivalent\n" }
    expect run_command("compare a.prj a.prj --aliases typo")
      == trouble("typo:2:1: expected datum:, projection: or parameter:")
  })
}

test "a second alias list doesn't quietly take the place of the first" with scenarios {
  with_tool(() => {
    write_file("a.prj", esri_wgs84)
    write_file("b.prj", changed(esri_wgs84, "D_WGS_1984", "Pit"))
    write_file("ours", "datum: Pit = WGS84\n")
    write_file("theirs", "datum: Pit\n")
    outcome = run_command("compare a.prj b.prj --aliases ours --aliases theirs")
    expect outcome.exit_code == 2 and outcome.stdout == "" and outcome.stderr.contains("--aliases")
  })
}

test "a definition that makes no sense gets no verdict" with scenarios {
  with_tool(() => {
    write_file("a.prj", esri_wgs84)
    write_file("b.prj", "GEOGCS[\"b\",\n  UNIT[\"degree\",0]]")
    expect run_command("compare a.prj b.prj")
      == trouble("b.prj:2:3: UNIT has a number that's out of range")
    expect run_command("compare a.prj").exit_code == 2
  })
}

test "a name can't add lines or escapes to a report" with scenarios {
  with_tool(() => {
    write_file("a.prj", esri_wgs84)
    write_file("b.prj", changed(esri_wgs84, "D_WGS_1984", "\u{1b}[2J\nequivalent"))
    expect run_command("compare a.prj b.prj").stdout
      .ends_with("  b.prj  DATUM[\"\u{fffd}[2J\u{fffd}equivalent\"]\n")
  })
}

// Compares a.prj with b.prj. The list, if there is one, is in aliases.txt.
fn compare_texts(left: Str, right: Str, alias_list: Str = "") -> CommandResult {
  write_file("a.prj", left)
  write_file("b.prj", right)
  if alias_list == "" { return run_command("compare a.prj b.prj") }

  write_file("aliases.txt", alias_list)
  run_command("compare a.prj b.prj --aliases aliases.txt")
}

fn with_epsg(text: Str, code: Str) -> Text { extended(text, "AUTHORITY[\"EPSG\",\"{code}\"]") }

const drillers_grid = changed(site_grid, "Site", "Drillers")

test "codes that disagree raise a doubt, and aren't listed as harmless" with scenarios {
  with_tool(() => {
    doubt = """
      undecidable

      undecidable: authority code (the codes disagree, and some programs go by the code)
        a.prj  AUTHORITY["EPSG","32648"]
        b.prj  AUTHORITY["EPSG","32647"]

      """
    ours = with_epsg(site_grid, "32648")
    expect compare_texts(ours, with_epsg(site_grid, "32647"))
      == CommandResult { exit_code: 3, stdout: doubt }
    expect compare_texts(ours, with_epsg(drillers_grid, "32647"))
      == CommandResult { exit_code: 3, stdout: doubt + "\nharmless: name (--all shows these)\n" }

    names = """

      harmless: name (names and authority codes are only labels)
        a.prj  PROJCS["Site"]
        b.prj  PROJCS["Drillers"]

      """
    expect run_command("compare --all a.prj b.prj")
      == CommandResult { exit_code: 3, stdout: doubt + names }
  })
}

test "each component of a compound has a code of its own" with scenarios {
  with_tool(() => {
    heights = `VERT_CS["Heights",VERT_DATUM["Baltic_1977",2005],UNIT["metre",1],AXIS["H",UP]]`
    ours = "COMPD_CS[\"Site\",{with_epsg(site_grid, "32648")},{with_epsg(heights, "5705")}]"
    expected = """
      undecidable

      undecidable: authority code (the codes disagree, and some programs go by the code)
        a.prj  AUTHORITY["EPSG","5705"]
        b.prj  AUTHORITY["EPSG","5612"]

      """
    expect compare_texts(ours, changed(ours, "5705", "5612"))
      == CommandResult { exit_code: 3, stdout: expected }
  })
}

test "codes that agree, come from two authorities or are on a base are labels" with scenarios {
  with_tool(() => {
    ours = with_epsg(site_grid, "32648")
    expect compare_texts(ours, extended(drillers_grid, `AUTHORITY["epsg",32648]`))
      == CommandResult { stdout: "equivalent\n\nharmless: name (--all shows these)\n" }

    theirs = extended(drillers_grid, `AUTHORITY["ESRI","102048"]`)
    expect compare_texts(
      changed(ours, "433]", `433],AUTHORITY["EPSG","4326"]`),
      changed(theirs, "433]", `433],AUTHORITY["EPSG","4979"]`),
    )
      == CommandResult {
        stdout: "equivalent\n\nharmless: name, name of the geographic base (--all shows these)\n",
      }
  })
}

test "an unfamiliar projection is in doubt beside its own name, until it's listed" with scenarios {
  with_tool(() => {
    name = each("unknown", "", "Mine_Grid")
    grid = changed(site_grid, "Transverse_Mercator", name)
    expected = """
      undecidable

      undecidable: projection (the alias list doesn't say whether these are one method)
        a.prj  PROJECTION["{name}"]
        b.prj  PROJECTION["{name}"]

      """
    expect compare_texts(grid, grid) == CommandResult { exit_code: 3, stdout: expected }

    listed = changed(site_grid, "Transverse_Mercator", "Mine_Grid")
    expect compare_texts(listed, listed, "projection: Mine_Grid\n")
      == CommandResult { stdout: "equivalent\n" }
  })
}

test "a list that joins two built-in datums by accident is refused" with scenarios {
  with_tool(() => {
    krassowsky =
      changed(site_grid, `"WGS 84",6378137,298.257223563`, `"Krassowsky 1940",6378245,298.3`)
    pulkovo = changed(krassowsky, "WGS_1984", "Pulkovo_1942")
    beijing = changed(krassowsky, "WGS_1984", "Beijing_1954")
    list = "datum: Local = Pulkovo_1942\ndatum: Local = Beijing_1954\n"
    refusal = trouble(
      "aliases.txt:2:1: with earlier lines, this one joins Pulkovo_1942 and Beijing_1954, which the "
        + "built-in list keeps apart (if they're one datum, name them all on a single line)"
    )

    expect compare_texts(pulkovo, beijing, list) == refusal
    expect compare_texts(site_grid, site_grid, list) == refusal
  })
}

test "a single line may join two built-in datums, by any of their names" with scenarios {
  with_tool(() => {
    expect compare_texts(
      changed(site_grid, "WGS_1984", "Pit"),
      changed(site_grid, "WGS_1984", "MONREF_1997"),
      "datum: Pit = D_WGS_1984\ndatum: MONREF 97 = WGS84\n",
    ) == CommandResult { stdout: "equivalent\n\nharmless: datum (--all shows these)\n" }
  })
}
