# crsdiff

Compares two coordinate systems that are written in well-known text (WKT 1, as in a .prj file), and
tells harmless differences in names and units from those that would move a survey. It reads the
standard's form, as GDAL writes it, and Esri's. Files have to be UTF-8.

Build it with `stet build`, which writes tmp/main.

## Comparing

    $ tmp/main compare examples/site.prj examples/drillers.prj
    undecidable

    undecidable: datum (the second name isn't in the alias list)
      examples/site.prj      DATUM["WGS_1984"]
      examples/drillers.prj  DATUM["D_Site_2010"]

    harmless: name, axes, projection, name of the geographic base, unit of angles, …

| First line | Exit code | Meaning |
|-|-|-|
| `equivalent` | 0 | The same coordinates name the same place in both. |
| `different` | 1 | Some part is known to differ, such as the axes, or a number by over 0.1 mm on the ground. |
| `undecidable` | 3 | Nothing is known to differ, but the files don't show that they match. |

It exits with 2 if a file can't be read or understood, and says where. `--all` shows the harmless
differences in full.

## Aliases

A datum is only equivalent to another if the alias list says so, even if their names match. A
[short list](src/standard_aliases.txt) is built in. Once you've found out what a name means, add it
to a list of your own:

    # The names on a line stand for one thing, and separate lines for different things.
    datum: D_Site_2010 = WGS_1984
    datum: Shaft 1
    projection: TM = Transverse_Mercator
    parameter: FE = false_easting

Lines that share a name are joined. Letter case doesn't matter, and a space is the same as an
underscore. Ellipsoids and units need no aliases, since their numbers decide.

    $ tmp/main compare examples/site.prj examples/drillers.prj --aliases examples/aliases.txt
    equivalent
    …

## Reprinting

    $ tmp/main print examples/drillers.prj
    $ tmp/main print --one-line examples/drillers.prj

Either layout keeps every number's original digits.

## What's proved, and what's tested

These are proved of the comparison, for any two definitions once they've been read:
- If the systems have as many axes, and two have exchanged their directions or their names, the
  verdict is `different`. For the geographic base of a grid, that's when both files give its axes.
- The verdict is `equivalent` only if the datums are familiar and the same, the projections are the
  same, and the parts that aren't interpreted say the same.
- It's also `equivalent` only if the ellipsoids, prime meridians, shifts to WGS 84, coordinate units
  and parameters are each within 0.1 mm on the ground. A value that only one file gives has to
  change nothing, as a false northing of 0 does.

The rest is only tested: parsing, reprinting, looking up aliases, converting numbers to distances on
the ground, the report and the exit codes. So is that harmless differences do give `equivalent`, and
that the verdict doesn't depend on parameter order, letter case or the order of the files. The tests
include generated grids, written in many styles and checked against a model.
