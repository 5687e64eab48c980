// Runs `print`, and tries what all the commands share. The tests of the others are in the files
// whose names end in _command.tests.
import server/scenarios { CommandResult, run_command, write_file }
import ./commands { trouble, with_tool }
import ./samples { esri_wgs84, geographic_on }

test "print lays a definition out, and skips a byte-order mark" with scenarios {
  with_tool(() => {
    write_file("a.prj", "\u{feff}LOCAL_CS[\"Уурхай\", UNIT[\"m\", 1.000]]\r\n")
    expect run_command("print a.prj")
      == CommandResult { stdout: "LOCAL_CS[\"Уурхай\",\n    UNIT[\"m\",1.000]]\n" }
    expect run_command("print --one-line a.prj")
      == CommandResult { stdout: "LOCAL_CS[\"Уурхай\",UNIT[\"m\",1.000]]\n" }
  })
}

test "print keeps each name, word and number as it's spelled, in square brackets" with scenarios {
  with_tool(() => {
    text = "\u{feff}"
      + `LOCAL_CS ("Уурхай ""B""", LOCAL_DATUM("Shaft 1", +0010.50),`
      + "\r\n"
      + ` UNIT("metre", 1.0E+00, AUTHORITY("EPSG","9001")), axis("X", north), AXIS("Y", EAST))`
      + "\r\n"
    stdout = """
      LOCAL_CS["Уурхай ""B\""",
          LOCAL_DATUM["Shaft 1",+0010.50],
          UNIT["metre",1.0E+00,
              AUTHORITY["EPSG","9001"]],
          axis["X",north],
          AXIS["Y",EAST]]

      """
    write_file("a.prj", text)
    expect run_command("print a.prj") == CommandResult { stdout }
  })
}

test "print --one-line puts all of a file's systems on that line" with scenarios {
  with_tool(() => {
    text = """
      GEOGCS["GCS_WGS_1984",
        DATUM["D_WGS_1984",
          SPHEROID["WGS_1984", 6378137.0, 298.257223563]],
        PRIMEM["Greenwich", -0.0],
        UNIT["Degree", 0.017453292519943295769236907684886]],
      VERTCS["Baltic 1977",
        VDATUM["Baltic_1977"],
        PARAMETER["Vertical_Shift", .50],
        UNIT["Meter", 1.]]

      """
    line = `GEOGCS["GCS_WGS_1984",DATUM["D_WGS_1984",SPHEROID["WGS_1984",6378137.0,298.257223563]],`
      + `PRIMEM["Greenwich",-0.0],UNIT["Degree",0.017453292519943295769236907684886]],`
      + `VERTCS["Baltic 1977",VDATUM["Baltic_1977"],PARAMETER["Vertical_Shift",.50],UNIT["Meter",1.]]`
    write_file("a.prj", text)
    expect run_command("print --one-line a.prj") == CommandResult { stdout: "{line}\n" }
  })
}

test "a file that can't be read is named" with scenarios {
  with_tool(() => {
    write_file("cut.prj", "GEOGCS[\"a\"")
    write_file("cp1251.prj", [0xd3, 0xf3])
    expect run_command("print cut.prj") == trouble("cut.prj:1:11: expected , or ] in GEOGCS")
    expect run_command("print gone.prj") == trouble("gone.prj: no such file or folder")
    expect run_command("print cp1251.prj") == trouble("cp1251.prj: it isn't UTF-8 text")
  })
}

test "a second alias list doesn't quietly take the place of the first" with scenarios {
  with_tool(() => {
    write_file("a.prj", esri_wgs84)
    write_file("b.prj", geographic_on("Pit"))
    write_file("ours", "datum: Pit = WGS84\n")
    write_file("theirs", "datum: Pit\n")
    outcome = run_command("compare a.prj b.prj --aliases ours --aliases theirs")
    expect outcome.exit_code == 2 and outcome.stdout == "" and outcome.stderr.contains("--aliases")
  })
}

test "an option that has no value may be repeated" with scenarios {
  with_tool(() => {
    write_file("a.prj", esri_wgs84)
    expect run_command("compare a.prj a.prj --all --all")
      == CommandResult { stdout: "equivalent\n" }
  })
}
