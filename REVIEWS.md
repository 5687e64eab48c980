# Reviews

## 2027-01-07, at 02835e6 (after `shift --skip-bad`)

One small bug, in `compare`. None in `--skip-bad` or in the arithmetic.

**Tried on the built program, and found right:**
- 450 points on 150 random pairs of grids, half through a TOWGS84, against a 25-digit calculation by
  another method. None was out by over 0.05 mm beyond its printed rounding.
- Each tolerance from 1 to 398 mm, with a distance on it and a millimeter over it.
- 900 lists of good, bad, swapped and repeated lines, with each kind of line end, against what each line
  gives by itself. Also odd numbers, control characters, Cyrillic and very long names.
- 1,500 pairs of grids, most with an extreme number, in either order and letter case. Every letter that
  has two cases, nested compounds, Esri's heights, and a definition cut short at each byte.
- Pipes, a slow named pipe, a link, the program piped into itself, and a slow reader of standard error,
  which got all 200,000 names. A million points take 4 s, and 100,000 parameters and aliases 1 s.

### Bug: an AUTHORITY of the wrong shape is called harmless

    $ sed 's/]$/,AUTHORITY["EPSG:32647"]]/' examples/site.prj > a.prj
    $ sed 's/]$/,AUTHORITY["EPSG","32648"]]/' examples/site.prj > b.prj
    $ tmp/main compare a.prj b.prj
    equivalent

    harmless: name (--all shows these)

The right answer is `undecidable`, or a refusal of a.prj. The files name different zones. If a.prj's
AUTHORITY is a code, rule 8 in NOTES.md rules out `equivalent`, and if it isn't understood, rule 3 does.
`shift a.prj b.prj examples/control.csv` says `within`, against rule 11. `"EPSG:32647"` is also
`equivalent` to `"EPSG:32648"`, and `"EPSG","32648","32647"` to `"EPSG","32648"`. These shapes aren't
standard, so it takes a file that was written or edited by hand.

### For the owner to decide

These follow the rules as they're written, but could hurt a user. "Site" is examples/site.prj.

1. **Decimal commas can give a false `within`.** The ticket keeps this limit, and here is its cost. From
   site to a copy whose inverse flattening is 298.3, `CP1,650000.5,4765000.2` is `beyond`, by 3.443 m.
   `CP1,650000,5,4765000,2` is `within`, with no warning. So is a list cut short at `CP1,650000,476`.
2. **Two alias lines that run together can give a false `equivalent`.** All aliases have to go in one
   file, and if the first of two lists has no final line end, `cat` makes
   `datum: D_Site_2010 = WGS_1984datum: Camp = Pulkovo_1942`. That's accepted, and examples/drillers.prj
   is then `equivalent` to site with its datum renamed Pulkovo_1942. Likewise
   `datum: Pulkovo_1942 = Pit; datum: Camp = Beijing_1954` joins two built-in datums.
3. **A point can be passed over without a word, and the answer still be `within`.** `#1,650000,4765000`
   is a comment. And if lines that have a height end in U+0085, U+2028, a form feed or a vertical tab,
   the points after the first are taken for further fields.
4. **`--skip-bad` never says `within` once it has skipped a line,** though its ticket takes the answer
   from the points that are left. Site against itself, with examples/register.csv, is `undecidable`. This
   is the open question in NOTES.md: the earlier ticket requires every point to be measured.
5. **`--skip-bad` measures some mistyped lines.** On a north-first grid, `4765000,650000,1160`, which has
   a height and no name, gets a row as a point named 4765000. Swapped columns get a row on a mine grid
   with small coordinates, since the point stays inside the 20 and 84 degrees.
6. **If standard error can't be written, skipped lines go unnamed,** despite rule 13. With `2>/dev/full`,
   the answer, the count and the exit code are as usual.
7. **Swapped axes aren't `beyond` if one file has a third axis.** Site against a copy with north, east and
   up is `undecidable` in `shift`, and the reason given is the number of axes, with no word of the swap.
8. **An alias that looks right can give a false `different`.** For site and examples/drillers.prj, that's
   `datum: D_Site_2010 = WGS 84` with a no-break space before the 84, as when it's pasted from a web page,
   or `datum: D_Site_2010 = WGS_1984 #2010 survey`.
9. **A prime meridian that's written in degrees, on a grid in grads, gives wrong rows with no warning.**
   The ticket keeps this limit too. With `PRIMEM["Paris",2.33722917]`, a point that shouldn't move is
   reported as 19 km out.
