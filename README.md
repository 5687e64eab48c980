# crsdiff

Compares two coordinate systems that are written in well-known text (WKT 1, as in a .prj file), and
tells harmless differences in names and units from those that would move a survey. It can also say how
far your control points would move. It reads the standard's form, as GDAL writes it, and Esri's. Files
have to be UTF-8.

Build it with `stet build`, which writes tmp/main.

## Comparing

    $ tmp/main compare examples/site.prj examples/drillers.prj
    undecidable

    undecidable: datum (the second name isn't in the alias list)
      examples/site.prj      DATUM["WGS_1984"]
      examples/drillers.prj  DATUM["D_Site_2010"]

    harmless: name, axes, projection, name of the geographic base, unit of angles, …

| First line | Exit code | Meaning |
|-|-|-|
| `equivalent` | 0 | The same coordinates name the same place in both. |
| `different` | 1 | Some part is known to differ, such as the axes, or a number by over 0.1 mm on the ground. |
| `undecidable` | 3 | Nothing is known to differ, but the files don't show that they match. |

It exits with 2 if a file can't be read or understood, or the alias list is refused, and says where.
`--all` shows the harmless differences in full.

## Swapped axes

Axes are swapped if their directions change places, or if their names do, since some programs go by the
names. So `AXIS["North",EAST],AXIS["East",NORTH]` is `different` from
`AXIS["Easting",EAST],AXIS["Northing",NORTH]`. In looking for a swap:
- E, East, Easting, Lon, Long and Longitude count as one name.
- N, North, Northing, Lat and Latitude count as another.
- A system whose missing axes mean east then north has those two names.

That only finds swaps, and never makes two axes match. **Other names aren't recognized,** and count
only as they're spelled. So `AXIS["Y",EAST],AXIS["X",NORTH]` is swapped beside a file that has X and
then Y, but not beside one that has Easting and Northing, or no AXIS.

## Authority codes

Some programs go by a system's code, such as `AUTHORITY["EPSG","32648"]`, and ignore its numbers. So
if two systems have codes from one authority that disagree, the answer is at best `undecidable`. Find
out which is right, the code or the numbers, and correct the file.

That goes for each component of a compound too. Letter case and quotes don't matter, and codes that
agree settle nothing. These are only labels: a code that only one file gives, codes from different
authorities, and codes on a compound itself, a grid's geographic base, a datum, an ellipsoid, a
meridian, a projection or a unit.

Wherever it stands, an AUTHORITY that hasn't exactly two values, such as `AUTHORITY["EPSG:32647"]`, or
that has a node inside, is a part that isn't interpreted. So the answer is at best `undecidable` unless
both files say the same there, and `shift` measures nothing on a grid that has one. If it has more than
two values, the first two still count as its code.

## Aliases

A datum or a projection is only equivalent to another if the alias list says so, even if their names
match. A [short list](src/built_in_aliases.txt) is built in. Once you've found out what a name means,
add it to a list of your own:

    # The names on a line stand for one thing, and separate lines for different things.
    datum: D_Site_2010 = WGS_1984
    datum: Shaft 1
    projection: TM = Transverse_Mercator
    projection: Mine_Grid
    parameter: FE = false_easting

Lines that share a name are joined. Letter case doesn't matter, and a space is the same as an
underscore. Ellipsoids and units need no aliases, since their numbers decide. A comment needs a line
of its own.

    $ tmp/main compare examples/site.prj examples/drillers.prj --aliases examples/aliases.txt
    equivalent
    …

A line is refused if it has datum, projection or parameter, followed by a colon, anywhere after its own
label, as when a list with no final line end is joined to another. That's in any letter case, with or
without spaces before the colon. Comment lines may have those, and other colons, as in `EPSG:6326`, are
allowed.

Check your spelling, since a mistyped alias can't be told from a new name, and can make one datum look
like two. With `datum: Pit = WGS-84`, a file on Pit is `different` from one on WGS 84.

Entries that the built-in list keeps apart may be joined only by a single line that names them all,
each by any of its built-in names, as in `datum: MONREF 97 = WGS84`. A list that joins them in any
other way is refused, whatever files are being compared. That happens if you have both
`datum: Local = Pulkovo_1942` and `datum: Local = Beijing_1954`, for instance. The parameter Direction, of
Esri's heights, is an entry of its own.

## Measuring how far points would move

    $ cat examples/control.csv
    # name,east,north,height
    CP1,650000,4765000,1160.2
    CP2,652151.871,4768346.866,1171.9
    $ tmp/main shift examples/site.prj examples/earthworks.prj examples/control.csv
    beyond

    CP1,650060.024,4766906.763,1907.707
    CP2,652212.756,4770254.968,1909.073

    worst: CP2, 1909.073 m

Each point is `name,coordinate,coordinate`, in the first file's axis order and unit, so here the files'
order matters. Further fields, spaces around fields, blank lines and lines that begin with # are
ignored. A row gives the point's coordinates in the second file's axis order and unit, and then how
many meters out it would land if it were loaded there unconverted. The arithmetic is good to 0.1 mm.

A line is bad if two neighboring fields, both after its fourth, are numbers of 100 or more, whatever
their signs. That looks like two points on one line, as when a list with no final line end is joined to
another: `CP1,650000,4765000,1160.2CP2,652151.871,4768346.866,1171.9`.

`--tolerance METERS` is 0.01 unless it's given, and can't be under 0.001. Distances are judged as
they're printed. `--aliases` is as for `compare`. The answer is the first of these that fits:

| First line | Exit code | Meaning |
|-|-|-|
| `beyond` | 1 | A distance is over the tolerance, or `compare` finds any axes swapped, even if nothing is measured. |
| `within` | 0 | Every point was measured, no line was skipped, and `compare` finds nothing undecidable, and nothing different except the grids' ellipsoids, prime meridians, units or parameters. |
| `undecidable` | 3 | Anything else, such as heights that differ, codes that disagree or a skipped line. |

Standard error names each part that stopped the measuring or rules out `within`, and says when a
TOWGS84 was used.

**Limits**
- Nothing is measured unless each file is, or begins with, a Transverse Mercator grid, under any listed
  name. The grid needs a familiar datum, its five parameters and no others, just an east and a north
  axis in either order, and no part that isn't interpreted. Its scale has to be above 0, its origin
  not past a pole, and its ellipsoid no flatter than 1 in 50.
- If `compare` finds no fault with the grids' datums or their TOWGS84s, latitude and longitude carry
  over, even between unlike ellipsoids. Otherwise the points go through WGS 84, from zero height, by
  the first file's TOWGS84 (position vector) and the exact reverse of the second's. A file on WGS 84
  needs none, and if another lacks one, nothing is measured. A TOWGS84 is only good to meters, so an
  answer that uses one is never `within`.
- A point that's measured has to be within 20 degrees of both central meridians, and 84 of the equator.
  If it isn't, check that the list's columns are the right way round.
- A list can't have decimal commas. `CP1,650000,5,4765000,2` is read as the point 650000, 5 with two
  further fields, so it isn't refused or skipped as a bad line.
- Nor can it have commas between thousands. `CP1,650,000.5,4,765,000.2` is read as the point 650, 0.5.
- A joined line can still be misread if its second point has a coordinate under 100, or if that point's
  name is a number and runs into the first's last coordinate. A point that's joined to a comment is
  ignored with it. So end each list with a line end before you join them.
- A prime meridian is read in its system's unit, though GDAL and Esri write it in degrees. So check a
  grid whose angles are in another unit, such as grads, and whose prime meridian isn't Greenwich.

It exits with 2 and prints no answer for a point that's over those 20 or 84 degrees or lands too far
out, a bad line, a list with no points, a bad tolerance, or whatever `compare` refuses. For a line or a
point, it names the list and the line.

### Skipping bad lines

With `--skip-bad`, it carries on past such a point, and past a bad line, such as a heading or one that
lacks a name or two numbers. Standard error names each of them, in the list's order.

    $ cat examples/register.csv
    Point,East,North
    CP1,650000,4765000
    # north pit
    CP7,destroyed,
    $ tmp/main shift examples/site.prj examples/earthworks.prj examples/register.csv --skip-bad
    skipped: examples/register.csv:1: "East" isn't a coordinate
    skipped: examples/register.csv:4: "destroyed" isn't a coordinate
    beyond

    CP1,650060.024,4766906.763,1907.707

    worst: CP1, 1907.707 m
    skipped: 2

The rows, the worst point and the answer come from the points that are left. But **if anything was
skipped, the answer is never `within`**, since that line may be the point that would move too far. It's
`undecidable` instead, until you mend those lines or begin them with #.

Blank lines and comments aren't counted. If the grids can't be measured on, only bad lines are skipped,
and there's no count. If no point is left, it names the lines, prints no answer and exits with 2.

## Reprinting

    $ tmp/main print examples/drillers.prj
    $ tmp/main print --one-line examples/drillers.prj

Either layout keeps every number's original digits.

## What's proved, and what's tested

The proofs follow a definition from its text to its verdict. They cover the runs that give an answer,
so they don't say which files are accepted.

**Parsing and reprinting** ([wkt.stet](src/wkt.stet)). The parsed tree has every digit, sign, letter,
comma and bracket of the text, in order, and so does the reprint in either layout. That leaves out
white space, quote marks and the shape of brackets. So it's only tested that reprinting puts no space
inside a number, and keeps the spaces and quotes in a name.

**Reading** ([readings.stet](src/readings.stet) and its parts). For every kind of system:
- The kind, authority codes, datum, projection and axes that are compared are those in the text.
- So are the ellipsoid, shift to WGS 84, prime meridian, units and familiar parameters. Each number is
  converted from its own unit to a distance on the ground. The formulas are proved, but how little
  their floats round is only tested.
- Every other node, apart from an AUTHORITY of just two values, is kept for the comparison. It's kept as
  a fingerprint: its text without letter case, and with its numbers to about 16 digits. It's only tested
  that nodes which say different things have different fingerprints.

**The verdict** ([promises.stet](src/promises.stet)), for any two definitions that have been read:
- If two axes have exchanged their directions or their names, in any of the spellings above, it's
  `different`. For the geographic base of a grid, that's when both files give its axes.
- It's `equivalent` exactly when they have the same kinds of system, and in each pair of those:
  - no two of their own codes from one authority disagree
  - the datums are familiar and the same, and so are the projections
  - no unfamiliar datum or projection is named anywhere else, even in a part that isn't interpreted
  - there are as many axes, pointing the same ways in the same order. No name has changed places, and
    names match wherever the direction doesn't identify an axis
  - each number is within 0.1 mm on the ground, allowing for whole turns of a longitude, an azimuth
    or a grid angle, and either order of a cone's parallels
  - a number that only one file gives changes nothing, as with a false northing of 0. A zero shift
    to WGS 84 changes nothing only if the datum is WGS 84
  - the parts that aren't interpreted have the same fingerprints, in any order, and if a grid has
    any, the units of angles are the same.
- It's `different` exactly when a pair of systems differ in kind, have datums or projections that the
  alias list keeps apart, have axes that differ in number, point other ways or have changed places,
  or both give a number and are over 0.1 mm apart on it. That allows for whole turns and a cone's
  parallels as above, and for a prime meridian that may be in degrees.

**The answer of `shift`** ([shift.stet](src/shift.stet), in the terms of
[shift_promises.stet](src/shift_promises.stet)), for any two definitions and list that have been read:
- If the grids meet the limits above, every point that isn't skipped gets a row, in the list's order.
  If not, none does.
- Nothing is skipped without `--skip-bad`. With it, each line gets the row that it would in a list by
  itself. A line that would be refused there is skipped for the same reason, in the list's order.
- If `--skip-bad` skips nothing, the answer and the rows are the same as without it. If it leaves no
  point, there's no answer.
- It's `beyond` exactly when a row's distance is over the tolerance, or axes have changed places in a
  pair of systems of one kind, with as many axes each. So a swap isn't noticed if only one of them has
  a third axis, though the answer is then never `within`.
- It's `within` exactly when no line is skipped, every point has a row that's inside the tolerance, the
  grids would be `equivalent` but for known differences in their ellipsoids, prime meridians, units and
  parameters, and the files' other systems are `equivalent`. So it's never `within` if the grids' datums
  or TOWGS84s differ or are in doubt.
- The worst point is the earliest with the greatest distance.

The coordinates and distances themselves are only tested, against values that were worked out to 25
digits by another method, and by round trips. So are the limits of 20 and 84 degrees, reading the list
and telling which lines are bad, the printed count, and what standard error says, including that it
names every skipped line.

**Laws** ([laws.stet](src/laws.stet)):
- The verdict of `compare` is the same whichever file comes first, and a file is never `different` from its copy.
- A file is never `equivalent` to anything if a datum or a projection at any depth of it is
  unfamiliar. That's a PROJECTION, or a node whose keyword ends in DATUM, so this doesn't cover one
  that's named in a quoted text.
- Two files are `different` if an east name and a north name have changed places between a pair of
  their systems, in any of the spellings above, and even if one system gives no AXIS.
- Two files are never `equivalent` if a pair of their systems have codes of their own from one
  authority that disagree.
- Moving a system's parameters, or changing the case of keywords, words and names, doesn't change the
  verdict. Three parts of that are only tested: matching a name's capitals with their small letters,
  the case of an exponent's E, and the order of parameters inside a node that isn't interpreted.

**Only tested** as well are reading the alias lists, refusing one that joins built-in entries or has
a second label on a line, and looking names up. So are which files are accepted or refused, the report,
and the command itself, with its exit codes. The tests check generated definitions of every kind against
a model, in many styles, and generated alias lists against another. They also plant a node in every
bracket of some samples, change each of their numbers, leave line ends out of both kinds of list, and
run the built program on very large files.
