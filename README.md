# crsdiff

A contractor's file can be on a coordinate system that looks almost like yours, and still put a survey
in the wrong place. crsdiff compares the two definitions, and tells harmless differences in names and
units from those that would move a survey. It can also measure how far your control points would move.

It reads the older form of well-known text (WKT 1, as in a .prj file), as GDAL or Esri writes it.
Files have to be UTF-8.

## Getting started

Run `stet build` in this folder, which writes the program to tmp/main. The examples run from here too.

### Compare two definitions

    $ tmp/main compare examples/site.prj examples/earthworks.prj
    different

    different: scale factor (the values differ by more than 0.1 mm on the ground)
      examples/site.prj        PARAMETER["scale_factor",0.9996]
      examples/earthworks.prj  PARAMETER["scale_factor",1]

    harmless: name (--all shows these)

The first line is the answer, and the parts behind it follow, worst first. Add `--all` to see the
harmless ones in full.

| Answer | Exit code | Meaning |
|-|-|-|
| `equivalent` | 0 | The same coordinates name the same place in both. |
| `different` | 1 | Some part is known to differ, such as the axes, or a number by over 0.1 mm on the ground. |
| `undecidable` | 3 | Nothing is known to differ, but the files don't show that they match. |

If a file can't be read or understood, or an alias list is refused, any command says where, prints no
answer and exits with 2.

### Measure how far points would move

List your points as `name,coordinate,coordinate`, in the first file's axis order and unit.

    $ cat examples/control.csv
    # name,east,north,height
    CP1,650000,4765000,1160.2
    CP2,652151.871,4768346.866,1171.9
    $ tmp/main shift examples/site.prj examples/earthworks.prj examples/control.csv
    beyond

    CP1,650060.024,4766906.763,1907.707
    CP2,652212.756,4770254.968,1909.073

    worst: CP2, 1909.073 m

A row gives a point's coordinates in the second file's axis order and unit, and then how many meters
out it would land if it were loaded there unconverted. The tolerance is 0.01 m unless you give
`--tolerance METERS`. The answer is the first of these that fits.

| Answer | Exit code | Meaning |
|-|-|-|
| `beyond` | 1 | A distance is over the tolerance, or `compare` finds any axes swapped, even if nothing is measured. |
| `within` | 0 | Every point was measured, no line was skipped, and `compare` finds nothing undecidable, and nothing different except the grids' ellipsoids, prime meridians, units or parameters. |
| `undecidable` | 3 | Something else is in the way, such as heights that differ or a skipped line. |

Standard error names each part that stopped the measuring or rules out `within`.

### Settle an unfamiliar name

A datum or a projection is only equivalent to another if the alias list says so, even if their names
match. A [short list](src/built_in_aliases.txt) is built in, and the drillers' datum isn't on it.

    $ tmp/main compare examples/site.prj examples/drillers.prj
    undecidable

    undecidable: datum (the second name isn't in the alias list)
      examples/site.prj      DATUM["WGS_1984"]
      examples/drillers.prj  DATUM["D_Site_2010"]

    harmless: name, axes, projection, name of the geographic base, unit of angles, ellipsoid, prime meridian, unit of the coordinates, central meridian, latitude of origin, scale factor, false easting, false northing (--all shows these)

Once you've found out what the name means, put it in a list of your own, and give that to `compare` or
`shift` with `--aliases`.

    $ cat examples/aliases.txt
    # The drillers confirmed that their site datum is WGS 84.
    datum: D_Site_2010 = WGS_1984
    $ tmp/main compare examples/site.prj examples/drillers.prj --aliases examples/aliases.txt
    equivalent

    harmless: name, datum, axes, projection, name of the geographic base, unit of angles, ellipsoid, prime meridian, unit of the coordinates, central meridian, latitude of origin, scale factor, false easting, false northing (--all shows these)

### Reprint a definition

`print` lays a definition out for reading, or on one line with `--one-line`. Either way, every number
keeps its original digits.

    $ tmp/main print examples/drillers.prj
    PROJCS["Drillers_UTM_48N",
        GEOGCS["GCS_Site",
            DATUM["D_Site_2010",
                SPHEROID["WGS_1984",6378137.0,298.257223563]],
            PRIMEM["Greenwich",0.0],
            UNIT["Grad",0.01570796326794897]],
        PROJECTION["Gauss_Kruger"],
        PARAMETER["False_Easting",500000.0],
        PARAMETER["False_Northing",0.0],
        PARAMETER["Central_Meridian",116.666666666667],
        PARAMETER["Scale_Factor",0.9996],
        PARAMETER["Latitude_Of_Origin",0.0],
        UNIT["Meter",1.0]]

## Reference

[NOTES.md](NOTES.md) has the finer rules.

### Swapped axes
- Axes are swapped if their directions or their names change places, since some programs go by names.
- E, East, Easting, Lon, Long and Longitude count as one name, and N, North, Northing, Lat and Latitude
  as another. That only finds swaps, and never makes two axes match.
- A system has those two names if it gives no AXIS and that means east then north. No other axis gets a
  name from its direction.

### Authority codes
- Some programs go by a system's code, such as `AUTHORITY["EPSG","32648"]`, and ignore its numbers. So
  if two systems, or two components of compounds, have codes from one authority that disagree, the
  answer is at best `undecidable`. Find out whether the code or the numbers are right, and correct the file.
- Letter case and quotes don't matter, and codes that agree settle nothing.
- A code is only a label if just one file gives it, if the authorities differ, or if it's on a compound
  itself, a grid's geographic base, a datum, an ellipsoid, a meridian, a projection or a unit.
- An AUTHORITY that hasn't exactly two values, or has a node inside, is a part that isn't interpreted,
  so both files have to say the same there, and `shift` measures nothing on a grid that has one. If it
  has more than two values, the first two still count as its code.

### Alias lists
- A line begins with `datum:`, `projection:` or `parameter:`, and has one name, or several with `=`
  between them. A comment begins with #, and needs a line of its own.
- The names on a line stand for one thing, and separate lines for different things, unless they share
  a name. Letter case doesn't matter, and a space is the same as an underscore.
- Ellipsoids and units need no aliases, since their numbers decide.
- Built-in entries may be joined only by a single line that names them all, each by any of its built-in
  names, as in `datum: MONREF 97 = WGS84`. A list that joins them in another way is refused, whatever
  files are compared. Esri's parameter Direction is an entry like any other.
- A line is refused if it has a second label, in any letter case and with or without spaces before the
  colon, as when two lines run together. Comments may have those, and a name may have other colons, as
  in `EPSG:6326`.

### What `shift` can measure
- Each file has to be, or begin with, a Transverse Mercator grid, under any listed name. The grid needs
  a familiar datum, its five parameters and no others, just an east and a north axis in either order,
  and no part that isn't interpreted, though a compound around it may have one. Its scale has to be
  above 0, its origin not past a pole, and its ellipsoid no flatter than 1 in 50. Otherwise nothing is
  measured.
- If `compare` finds no fault with the grids' datums or their TOWGS84s, latitude and longitude carry
  over, even between unlike ellipsoids.
- Otherwise the points go through WGS 84, from zero height, by the first file's TOWGS84 (position
  vector) and the exact reverse of the second's. A file on WGS 84 needs none, and if another lacks one,
  nothing is measured. A TOWGS84 is only good to meters, so using one rules out `within`, and standard
  error says that it was used.
- A point has to be within 20 degrees of both central meridians, and 84 of the equator. If it isn't,
  check that the list's columns are the right way round.
- The arithmetic is good to 0.1 mm, and the tolerance can't be under 0.001. Distances are judged as
  they're printed, and a tie for the worst point goes to the earliest.

### Lists of points
- Further fields, spaces around fields, blank lines and lines that begin with # are ignored.
- A line is bad if it lacks a name or two numbers, as a heading does. It's also bad if it looks like
  two points, because two neighboring fields after its fourth are numbers of 100 or more, of either sign.
- `shift` names the line and exits with 2 for a bad line, or for a point that's over the 20 or 84 degrees
  or lands too far out. It also exits with 2 for a list with no points, or a bad tolerance.

With `--skip-bad`, it carries on past such lines, and names each on standard error, in the list's order.

    $ cat examples/register.csv
    Point,East,North
    CP1,650000,4765000
    # north pit
    CP7,destroyed,
    $ tmp/main shift examples/site.prj examples/earthworks.prj examples/register.csv --skip-bad
    skipped: examples/register.csv:1: "East" isn't a coordinate
    skipped: examples/register.csv:4: "destroyed" isn't a coordinate
    beyond

    CP1,650060.024,4766906.763,1907.707

    worst: CP1, 1907.707 m
    skipped: 2

The answer comes from the points that are left, but **it's never `within` if a line was skipped**,
since that may be the point that would move too far. Mend those lines, or begin them with #. If the
grids can't be measured on, only bad lines are skipped, and there's no count. If no point is left,
`shift` names the lines, prints no answer and exits with 2.

## Known limits

**Definitions**
- `compare` doesn't notice a parameter that both files lack.
- A degree that's cut to 0.0174532925 is reported as a different central meridian.
- Esri's Lambert_Conformal_Conic is taken for the two-parallel one.
- A prime meridian is read in its system's unit, though GDAL and Esri write it in degrees. So check a
  grid in grads whose prime meridian isn't Greenwich.
- Other axis names, such as X and Y, count only as they're spelled. So Y then X is swapped beside X
  then Y, but not beside Easting then Northing, or no AXIS.
- `shift` doesn't notice a swap if only one system has a third axis, though it then never says `within`.
- `print` passes on a name's control characters.
- In a definition or an alias list whose lines end in a lone CR, a fault is put on line 1.

**Aliases**
- A mistyped alias can't be told from a new name, and can make one datum look like two. With
  `datum: Pit = WGS-84`, a file on Pit is `different` from one on WGS 84.
- Datums of your own can be joined by accident through a shared name.
- An alias for a grid's datum also vouches for a height or local datum of that name.

**Points**
- A point whose name begins with # is a comment.
- Decimal commas and commas between thousands are misread, with no warning. `CP1,650000,5,4765000,2`
  is the point 650000, 5, and `CP1,650,000.5,4,765,000.2` is the point 650, 0.5.
- End each list with a line end before you join it to another. Otherwise a point can be lost, if it has
  a coordinate under 100, if its name is a number that runs into a coordinate, or if it follows a comment.

## What's proved, and what's only tested

The compiler proves these for every input that gets an answer. Run `stet prove` to check them.

- **Reprinting** keeps every digit, sign, letter and comma, in order ([wkt.stet](src/wkt.stet)).
- **Reading** passes on the datum, projection, codes, axes and numbers that the text gives, each number
  converted from its own unit. Any other part, apart from a label, is kept for the comparison
  ([readings.stet](src/readings.stet)).
- **`compare`** says `equivalent` exactly when all the parts match, with numbers within 0.1 mm, and
  `different` exactly when some part is known to differ ([promises.stet](src/promises.stet)).
- **Swapped axes** are `different`, in any of the spellings above. A file whose datum or projection is
  unfamiliar is never `equivalent`, and nor are systems whose codes disagree. The order of the files,
  the order of a system's parameters and letter case don't change `compare`'s answer
  ([laws.stet](src/laws.stet)).
- **`shift`** says `beyond` and `within` exactly as its table says, given the distances that it works
  out, and picks the right worst point ([shift.stet](src/shift.stet)).
- **No point goes missing** once the list has been read. If the grids can be measured on, each point
  gets the row that it would by itself, in order, or is skipped. Nothing is skipped without
  `--skip-bad`, and with nothing to skip, it leaves the answer and the rows as they are
  ([shift_laws.stet](src/shift_laws.stet)).

These are only tested. Run `stet test --scripts` to try them, along with this page's examples.

- **The coordinates and distances** are tested against values that another method gave to 25 digits, and
  by round trips. The limits of 20 and 84 degrees, and how little conversions round, are only tested too.
- **Both kinds of list** are only tested. That includes which lines are bad, refusing an alias list that
  joins too much, and looking names up.
- **Some details of the text** are only tested: which capital goes with which small letter, the case of
  an exponent's E, and that reprinting keeps a name's spaces and quotes and never splits a number.
- **Parts that aren't interpreted** are compared in a tidied form. It's only tested that this keeps
  unlike parts apart, and ignores the order of their parameters.
- **The command itself** is only tested: which files it accepts, its exit codes, and what it prints,
  including that it names every skipped line.
