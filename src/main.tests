// These tests run the real main on a simulated machine.
import server/scenarios { CommandResult, run_command, write_file }

fn with_tool(scene: fn()) { scenarios.run(main, autostart: false, scene) }

fn trouble(message: Str) -> CommandResult {
  CommandResult { exit_code: 2, stderr: "crsdiff: {message}\n" }
}

test "print lays a definition out, and skips a byte-order mark" with scenarios {
  with_tool(() => {
    write_file("a.prj", "\u{feff}LOCAL_CS[\"Уурхай\", UNIT[\"m\", 1.000]]\r\n")
    expect run_command("print a.prj")
      == CommandResult { stdout: "LOCAL_CS[\"Уурхай\",\n    UNIT[\"m\",1.000]]\n" }
    expect run_command("print --one-line a.prj")
      == CommandResult { stdout: "LOCAL_CS[\"Уурхай\",UNIT[\"m\",1.000]]\n" }
  })
}

test "a file that can't be read is named" with scenarios {
  with_tool(() => {
    write_file("cut.prj", "GEOGCS[\"a\"")
    write_file("cp1251.prj", [0xd3, 0xf3])
    expect run_command("print cut.prj") == trouble("cut.prj:1:11: expected , or ] in GEOGCS")
    expect run_command("print gone.prj") == trouble("gone.prj: no such file or folder")
    expect run_command("print cp1251.prj") == trouble("cp1251.prj: it isn't UTF-8 text")
  })
}
