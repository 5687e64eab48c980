# Notes

## Open questions about the spec
None.

## Rules that must always hold
1. Swapped axes always make two definitions different, in any of the spellings that README.md lists.
   If `compare` finds any axes swapped, `shift` says `beyond`, whatever the distances are.
2. A datum or a projection with an unfamiliar name is never called equivalent to anything.
3. A number that would move my survey is never called harmless, and nor is a part that the program
   doesn't understand.
4. Parameter order and letter case never change the answer, and `compare`'s is the same whichever
   file I name first.
5. Reprinting keeps every number's original digits.
6. Two definitions are called different only if some part is known to differ.
7. Two systems whose own codes from one authority disagree are never called equivalent.
8. Two things that the built-in list keeps apart are treated as one only if a single line of mine
   says so.
9. `shift` never says `within` unless every point was measured and is inside my tolerance, and
   nothing that the distances leave out differs or is in doubt. So any skipped line, even a
   heading, rules it out.
10. No line of my list is skipped without `--skip-bad`, or without being named on standard error.
11. A point that isn't skipped gets the row that it would have in a list by itself, and with nothing
    to skip, `--skip-bad` changes nothing.

## Other rules that a user would notice

### Numbers
- The 0.1 mm applies to each number by itself. An angle is measured along the equator, a scale or a
  unit over 20,000 km, and a flattening over the earth's radius, which tells GRS 80 from WGS 84.
- `compare` takes parts one by one, and projects nothing. So one grid that's reached by other
  parameters is different, as with a prime meridian of 5 and a central meridian of 100, beside 0
  and 105.
- A grid in feet is different from the same grid in meters. Units are harmless only where they just
  describe the definition's own numbers.
- A longitude, an azimuth or a rectified grid angle may differ by whole turns.
- Standard parallels may be in either order if either file's projection is a familiar cone, and
  either file gives both.
- A parameter or a TOWGS84 that only one file gives is undecidable, unless it's a zero false
  easting, false northing or vertical shift, a scale of 1, or a zero TOWGS84 on WGS 84 itself.
- Two different TOWGS84s make the definitions different. Matching ones say nothing about the datum.
- Two prime meridians that agree only when one is read in degrees are undecidable.

### Axes, names and codes
- A system with no AXIS has the standard's: east then north, even for longitude and latitude. So a
  polar grid whose axes both point south is different from one that gives none. The axes of a grid's
  geographic base are compared only if both files give them.
- One name that changes place is enough for a swap, and so are two spellings of a name, such as E and
  Lon, that change places. If directions can't tell axes apart and their names aren't spelled alike,
  the answer is undecidable.
- Names of systems, ellipsoids, meridians and units are only labels.
- An AUTHORITY's first value names the authority, and its second is the code. Codes are compared as
  text, so 32648.0 disagrees with 32648. If a system has several, each counts and all are shown, so
  one with two codes from one authority is undecidable even beside its copy.

### Parts that aren't interpreted, and compound systems
- An unfamiliar parameter, a node such as EXTENSION, and a vertical or local datum's type have to
  say the same in both files, as many times but in any order, or the answer is undecidable. That
  includes an AUTHORITY inside one. It's also undecidable if a grid has one of those and the files
  use different units of angles.
- Numbers in those parts are compared as floats, so digits after about the 16th don't count.
- A datum or a projection inside a node that isn't interpreted, such as heights written inside a
  PROJCS, needs a familiar name too. That's a PROJECTION, or any node whose keyword ends in DATUM.
  Quoted text isn't searched.
- A node inside a parameter matches only where the parameter's value is the same to the micrometer.
- VERT_CS has no parameters, so one that's written there doesn't match one in Esri's VERTCS.
- Compound systems are compared a component at a time, in order, and the compound's own name is
  ignored. A component that only one has, such as heights, is undecidable. A node that isn't
  interpreted has to be in a compound of the same components in both files. One whose keyword ends
  in CS or CRS is taken for a component, and is refused if it can't be compared.

### Alias lists
- Once a line anywhere in a list names several built-in entries, other lines may link those too.
  Their numbers are still compared. A list that's refused is reported at the first line that joins
  too much, with all the entries that it joins.
- An alias line is refused if it seems to end in a comment: that's a # with a space beside it and no
  digit straight after it. `Shaft #2` is a name, and `Shaft #A` has to be written `Shaft_#A`.
- An underscore before a second label's colon counts as a space, as it does in a line's own label.

### Measuring
- `shift` uses each number as `compare` reads it, to the micrometer on the ground.
- A difference in any system after a file's first rules out `within`, even if it's only in a unit.
- If `shift` goes through WGS 84, a file on WGS 84 keeps its own ellipsoid, and its TOWGS84 if it
  has one.
- The limits of 20 and 84 degrees apply on both grids, and allow for 0.1 mm of rounding. A point
  lands too far out if its new coordinates or its distance would be over 9e15.

### Lists of points
- A line ends at LF, CR LF or a lone CR, and a comment may be indented. Quotes mean nothing, and
  names may repeat. A control character in a name is printed as U+FFFD.
- A line that looks like two points is reported as that, even if its name or a coordinate is bad too.
- Without `--skip-bad`, a bad line is reported ahead of an earlier point that's over the limits.
- `--skip-bad` names the skipped lines before it prints the answer, so they're named even if the
  output is cut short.
- If no point is left, that's trouble even when the grids can't be measured on, or their axes are
  swapped. So is a list that isn't UTF-8, even in just one line.

### The command
- An option that has a value is refused if it's given twice, so all of a user's aliases go in one
  file. One that has none, such as `--all`, may be repeated.
- `compare` refuses WKT 2, FITTED_CS, a parameter that's given twice, and a number too large for a
  float to hold to the tolerance (9 million km, or a scale of 450). All commands refuse nesting
  that's 200 deep.
- Reprinting turns round brackets into square ones, and drops a byte-order mark.
