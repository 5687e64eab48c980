// Runs `shift --skip-bad`, and checks what it prints and how it exits.
import server/scenarios { CommandResult, run_command, write_file }
import ./commands { one_row, shift_texts, trouble, with_tool }
import ./samples {
  changed, cp1, cp2_turned, cp7_destroyed, drillers_grid, esri_wgs84, extended, north_first_axes,
  site_at_scale_one, site_grid, site_with_axes, with_codes,
}

const skipping_note = "note: skipped lines rule out within (mend them, or begin them with #)\n"
const nothing_left = "crsdiff: points.csv: no point is left\n"

fn cp7_skipped(line: Int) -> Text {
  "skipped: points.csv:{line}: \"destroyed\" isn't a coordinate\n"
}

fn off_the_grid(line: Int, name: Str, which: Str) -> Text {
  "skipped: points.csv:{line}: {name} is over 20 degrees from the {which} grid's central meridian, "
    + "or over 84 from the equator (are the list's columns the wrong way round?)\n"
}

// Bad lines

test "bad lines are named and counted" with scenarios {
  with_tool(() => {
    list = "Point,East,North\n{cp1}# north pit\n{cp7_destroyed}\nCP2,652151.871,4768346.866\n"
    stdout = """
      beyond

      CP1,650060.024,4766906.763,1907.707
      CP2,652212.756,4770254.968,1909.073

      worst: CP2, 1909.073 m
      skipped: 2

      """
    stderr = "skipped: points.csv:1: \"East\" isn't a coordinate\n" + cp7_skipped(4)
    expect shift_texts(site_grid, site_at_scale_one, list, "--skip-bad")
      == CommandResult { exit_code: 1, stdout, stderr }
  })
}

test "blank lines and comments don't count as skipped" with scenarios {
  with_tool(() => {
    list = "# name,east,north\n{cp1}\nCP2,652151.871,4768346.866\n"
    stdout = """
      within

      CP1,650000.004,4765000.000,0.004
      CP2,652151.875,4768346.866,0.004

      worst: CP1, 0.004 m

      """
    expect shift_texts(site_grid, changed(site_grid, "500000", "500000.004"), list, "--skip-bad")
      == CommandResult { stdout }
  })
}

test "a line is skipped if its further fields look like a second point" with scenarios {
  with_tool(() => {
    list = "CP0,649000,4764000,1150.5,0.005,0.005\n"
      + "CP1,650000,4765000,1160.2CP2,652151.871,4768346.866,1171.9\n"
      + "CP3,640000,4760000,1150.5,101\n"
      + "CP4,641000,4761000,1150.5,99.9,2018,peg,300\n"
      + "CP5,642000,4762000,1150.5,pegCP6, -100,100\n"
    stdout = """
      undecidable

      CP0,649000.000,4764000.000,0.000
      CP3,640000.000,4760000.000,0.000
      CP4,641000.000,4761000.000,0.000

      worst: CP0, 0.000 m
      skipped: 2

      """
    reason = "this looks like two points on one line"
    stderr = "skipped: points.csv:2: {reason}\nskipped: points.csv:5: {reason}\n"
    expect shift_texts(site_with_axes, site_with_axes, list, "--skip-bad")
      == CommandResult { exit_code: 3, stdout, stderr: stderr + skipping_note }
  })
}

test "if nothing is measured, only the bad lines are named, with no count" with scenarios {
  with_tool(() => {
    theirs = changed(drillers_grid, "WGS_1984", "D_Site_2010")
    outcome = shift_texts(site_grid, theirs, cp1 + cp2_turned + cp7_destroyed, "--skip-bad")
    expect outcome.exit_code == 3 and outcome.stdout == "undecidable\n"
    expect outcome.stderr == cp7_skipped(3) + shift_texts(site_grid, theirs, cp1).stderr
  })
}

test "a skipped line can't move the cursor, any more than one that's trouble" with scenarios {
  with_tool(() => {
    list = "CP7,\u{1b}[2J\u{1b}[8m\u{202e},\n"
    refusal = shift_texts(site_grid, site_grid, list).stderr
    expect not refusal.contains("\u{1b}")
    expect shift_texts(site_grid, site_grid, list, "--skip-bad").stderr
      == changed(refusal, "crsdiff:", "skipped:") + nothing_left
  })
}

// Points that can't be measured

test "points over the limits are skipped too, and all are named in order" with scenarios {
  with_tool(() => {
    list = cp1 + cp2_turned + "CP3,640000\n,640000,4760000\nCP5,640000,4760000,1150.5\n"
    stdout = """
      beyond

      CP1,650060.024,4766906.763,1907.707
      CP5,640056.022,4761904.762,1905.586

      worst: CP1, 1907.707 m
      skipped: 3

      """
    stderr = off_the_grid(2, "CP2", "first")
      + "skipped: points.csv:3: expected a name and two coordinates, with commas between them\n"
      + "skipped: points.csv:4: this point has no name\n"
    expect shift_texts(site_grid, site_at_scale_one, list, "--skip-bad")
      == CommandResult { exit_code: 1, stdout, stderr }
  })
}

test "a point is skipped if it's over the second grid's limits" with scenarios {
  with_tool(() => {
    theirs = changed(site_grid, "105", "123")
    stdout = one_row("beyond", "CP1", "-817641.027,4891903.985", "1473117.377") + "skipped: 1\n"
    expect shift_texts(site_grid, theirs, "W1,250000,4765000\n" + cp1, "--skip-bad --tolerance 5")
      == CommandResult { exit_code: 1, stdout, stderr: off_the_grid(1, "W1", "second") }
  })
}

// The answer

test "a skipped line rules out within, whether or not anything else does" with scenarios {
  with_tool(() => {
    stdout = one_row("undecidable", "CP1", "650000.000,4765000.000", "0.000") + "skipped: 1\n"
    expect shift_texts(site_grid, site_grid, cp1 + cp7_destroyed, "--skip-bad")
      == CommandResult { exit_code: 3, stdout, stderr: cp7_skipped(2) + skipping_note }

    (ours, theirs) =
      (with_codes(site_grid, `"EPSG","32648"`), with_codes(site_grid, `"EPSG","32647"`))
    outcome = shift_texts(ours, theirs, cp1 + cp7_destroyed, "--skip-bad")
    expect outcome.exit_code == 3 and outcome.stdout == stdout
    expect outcome.stderr.starts_with(cp7_skipped(2) + "undecidable: authority code")
  })
}

test "a skipped point may be the one that's beyond, so the rest aren't within" with scenarios {
  with_tool(() => {
    near = "Near,500000,1000\n"
    expect shift_texts(site_grid, site_at_scale_one, near, "--tolerance 1").exit_code == 0
    expect shift_texts(site_grid, site_at_scale_one, near + cp2_turned, "--tolerance 1 --skip-bad")
      == CommandResult {
        exit_code: 3,
        stdout: one_row("undecidable", "Near", "500000.000,1000.400", "0.400") + "skipped: 1\n",
        stderr: off_the_grid(2, "CP2", "first") + skipping_note,
      }
  })
}

// Trouble

test "a list of nothing but bad lines is trouble, whatever the grids are" with scenarios {
  with_tool(() => {
    theirs = each(site_grid, esri_wgs84, extended(site_grid, north_first_axes))
    expect shift_texts(site_grid, theirs, cp7_destroyed + cp7_destroyed, "--skip-bad")
      == CommandResult { exit_code: 2, stderr: cp7_skipped(1) + cp7_skipped(2) + nothing_left }
  })
}

test "it's trouble if no point is left once they've been measured" with scenarios {
  with_tool(() => {
    stderr = cp7_skipped(1) + off_the_grid(2, "CP2", "first") + nothing_left
    expect shift_texts(site_grid, site_at_scale_one, cp7_destroyed + cp2_turned, "--skip-bad")
      == CommandResult { exit_code: 2, stderr }

    specks = changed(site_grid, `"metre",1`, `"speck",1e-20`)
    too_far = "skipped: points.csv:1: CP1 lands too far out to be measured\n"
    expect shift_texts(site_grid, specks, cp1, "--skip-bad")
      == CommandResult { exit_code: 2, stderr: too_far + nothing_left }
  })
}

test "other trouble isn't skipped" with scenarios {
  with_tool(() => {
    expect shift_texts(site_grid, site_grid, "# CP1,1,2\n", "--skip-bad")
      == trouble("points.csv: the list has no points")

    outcome = shift_texts(site_grid, site_grid, cp1 + cp7_destroyed, "--skip-bad --tolerance 0")
    expect outcome.exit_code == 2 and outcome.stdout == ""

    write_file("cp1251.csv", concat([cp1, [0xd3, 0xf3]]))
    expect run_command("shift a.prj b.prj cp1251.csv --skip-bad")
      == trouble("cp1251.csv: it isn't UTF-8 text")
    expect run_command("shift a.prj b.prj gone.csv --skip-bad")
      == trouble("gone.csv: no such file or folder")
  })
}
