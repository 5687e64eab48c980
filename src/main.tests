// Runs `print`, and tries what all the commands share. The tests of the others are in the files
// whose names end in _command.tests.
import server/scenarios { CommandResult, run_command, write_file }
import ./commands { trouble, with_tool }
import ./samples { esri_wgs84, geographic_on }

test "print lays a definition out, and skips a byte-order mark" with scenarios {
  with_tool(() => {
    write_file("a.prj", "\u{feff}LOCAL_CS[\"Уурхай\", UNIT[\"m\", 1.000]]\r\n")
    expect run_command("print a.prj")
      == CommandResult { stdout: "LOCAL_CS[\"Уурхай\",\n    UNIT[\"m\",1.000]]\n" }
    expect run_command("print --one-line a.prj")
      == CommandResult { stdout: "LOCAL_CS[\"Уурхай\",UNIT[\"m\",1.000]]\n" }
  })
}

test "a file that can't be read is named" with scenarios {
  with_tool(() => {
    write_file("cut.prj", "GEOGCS[\"a\"")
    write_file("cp1251.prj", [0xd3, 0xf3])
    expect run_command("print cut.prj") == trouble("cut.prj:1:11: expected , or ] in GEOGCS")
    expect run_command("print gone.prj") == trouble("gone.prj: no such file or folder")
    expect run_command("print cp1251.prj") == trouble("cp1251.prj: it isn't UTF-8 text")
  })
}

test "a second alias list doesn't quietly take the place of the first" with scenarios {
  with_tool(() => {
    write_file("a.prj", esri_wgs84)
    write_file("b.prj", geographic_on("Pit"))
    write_file("ours", "datum: Pit = WGS84\n")
    write_file("theirs", "datum: Pit\n")
    outcome = run_command("compare a.prj b.prj --aliases ours --aliases theirs")
    expect outcome.exit_code == 2 and outcome.stdout == "" and outcome.stderr.contains("--aliases")
  })
}
