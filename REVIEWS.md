# Reviews

## 2027-01-07, at 02835e6 (after `shift --skip-bad`)

One small bug, in `compare`. None in `--skip-bad` or in the arithmetic.

**Tried on the built program, and found right:**
- 450 points on 150 random pairs of grids, half through a TOWGS84, against a 25-digit calculation by
  another method. None was out by over 0.05 mm beyond its printed rounding.
- Each tolerance from 1 to 398 mm, with a distance on it and a millimeter over it.
- 900 lists of good, bad, swapped and repeated lines, with each kind of line end, against what each line
  gives by itself. Also odd numbers, control characters, Cyrillic and very long names.
- 1,500 pairs of grids, most with an extreme number, in either order and letter case. Every letter that
  has two cases, nested compounds, Esri's heights, and a definition cut short at each byte.
- Pipes, a slow named pipe, a link, the program piped into itself, and a slow reader of standard error,
  which got all 200,000 names. A million points take 4 s, and 100,000 parameters and aliases 1 s.

### Bug: an AUTHORITY of the wrong shape is called harmless

    $ sed 's/]$/,AUTHORITY["EPSG:32647"]]/' examples/site.prj > a.prj
    $ sed 's/]$/,AUTHORITY["EPSG","32648"]]/' examples/site.prj > b.prj
    $ tmp/main compare a.prj b.prj
    equivalent

    harmless: name (--all shows these)

The right answer is `undecidable`, or a refusal of a.prj. The files name different zones. If a.prj's
AUTHORITY is a code, rule 8 in NOTES.md rules out `equivalent`, and if it isn't understood, rule 3 does.
`shift a.prj b.prj examples/control.csv` says `within`, against rule 11. `"EPSG:32647"` is also
`equivalent` to `"EPSG:32648"`, and `"EPSG","32648","32647"` to `"EPSG","32648"`. These shapes aren't
standard, so it takes a file that was written or edited by hand.

### For the owner to decide

These follow the rules as they're written, but could hurt a user. "Site" is examples/site.prj.

1. **Decimal commas can give a false `within`.** The ticket keeps this limit, and here is its cost. From
   site to a copy whose inverse flattening is 298.3, `CP1,650000.5,4765000.2` is `beyond`, by 3.443 m.
   `CP1,650000,5,4765000,2` is `within`, with no warning. So is a list cut short at `CP1,650000,476`.
2. **Two alias lines that run together can give a false `equivalent`.** All aliases have to go in one
   file, and if the first of two lists has no final line end, `cat` makes
   `datum: D_Site_2010 = WGS_1984datum: Camp = Pulkovo_1942`. That's accepted, and examples/drillers.prj
   is then `equivalent` to site with its datum renamed Pulkovo_1942. Likewise
   `datum: Pulkovo_1942 = Pit; datum: Camp = Beijing_1954` joins two built-in datums.
3. **A point can be passed over without a word, and the answer still be `within`.** `#1,650000,4765000`
   is a comment. And if lines that have a height end in U+0085, U+2028, a form feed or a vertical tab,
   the points after the first are taken for further fields.
4. **`--skip-bad` never says `within` once it has skipped a line,** though its ticket takes the answer
   from the points that are left. Site against itself, with examples/register.csv, is `undecidable`. This
   is the open question in NOTES.md: the earlier ticket requires every point to be measured.
5. **`--skip-bad` measures some mistyped lines.** On a north-first grid, `4765000,650000,1160`, which has
   a height and no name, gets a row as a point named 4765000. Swapped columns get a row on a mine grid
   with small coordinates, since the point stays inside the 20 and 84 degrees.
6. **If standard error can't be written, skipped lines go unnamed,** despite rule 13. With `2>/dev/full`,
   the answer, the count and the exit code are as usual.
7. **Swapped axes aren't `beyond` if one file has a third axis.** Site against a copy with north, east and
   up is `undecidable` in `shift`, and the reason given is the number of axes, with no word of the swap.
8. **An alias that looks right can give a false `different`.** For site and examples/drillers.prj, that's
   `datum: D_Site_2010 = WGS 84` with a no-break space before the 84, as when it's pasted from a web page,
   or `datum: D_Site_2010 = WGS_1984 #2010 survey`.
9. **A prime meridian that's written in degrees, on a grid in grads, gives wrong rows with no warning.**
   The ticket keeps this limit too. With `PRIMEM["Paris",2.33722917]`, a point that shouldn't move is
   reported as 19 km out.

## 2027-01-07, at d3dc6e0 (a second look, mostly at `compare`, `print` and aliases)

One small bug, in a message. I found no new verdict or row that breaks a written rule. The code hasn't
changed since the review above, so its bug and its gaps are still open.

**Tried on the built program, and found right:**
- 3,000 pairs with a known answer: one number moved by 0.09 or 0.11 mm, or heights turned over. They
  were cones, other grids, and geographic, geocentric, height and compound systems, in mixed dialects,
  units of angles and orders. Eight prime meridians were `undecidable`, by the rule on degrees.
- 4,000 definitions with a typing slip or two. None panicked, and the 993 that parsed kept every token
  and their verdict when reprinted.
- 2,000 alias lists against a separate model, with Cyrillic names and each kind of line end.
- `shift` across 180 degrees and Greenwich, on and just over the limits of 20 and 84 degrees, and at -0.000.
- Names that look like WKT, file names that aren't UTF-8, UTF-16 files, and misspelled options and
  tolerances. Nesting that's 198 deep takes 0.1 s, and 20,000 systems in a file 0.7 s.

### Bug: a fault in a file whose lines end in a lone CR is put on line 1

    $ printf '# ours\rdatum: Local = Pulkovo_1942\rdatum: Local = Beijing_1954\r' > list.txt
    $ tmp/main compare examples/site.prj examples/site.prj --aliases list.txt
    crsdiff: list.txt:1:36: with earlier lines, this one joins Pulkovo_1942 and Beijing_1954, …

The right place is `list.txt:3:1`, as it is with LF. NOTES.md says that a list is reported at the first
line that joins too much, and the program does read this one as three lines, of which the first is a
comment. A fault in a definition with such line ends is put on line 1 too. The refusal itself is right.

### For the owner to decide

These follow the rules as they're written, but could hurt a user. They're numbered on from those above.

10. **An alias for a grid's datum also vouches for heights of that name.** Add
    `,VERT_CS["h",VERT_DATUM["Mine_2010",2005],UNIT["m",1]]` after site, and make a copy with Mine_2018.
    They're `undecidable`. With `datum: Mine_2010 = WGS_1984` and `datum: Mine_2018 = WGS_1984`, meant
    for those years' grids, they're `equivalent` and `within`, whatever the two levels are. Likewise
    `LOCAL_CS["Pit",LOCAL_DATUM["WGS84",10000],UNIT["m",1]]` is `equivalent` to one named Plant, with
    no aliases, though nothing gives either one's origin.
11. **Joining two lists of points can lose one, and give a false `within`.** If the first has no final
    line end, `cat` makes `CP1,500100,100,1160.2CP2,503000,4000,1171.9`, and CP2 is taken for further
    fields. From site with an origin at 43 degrees and a scale of 1, to a copy with 1.00002, that's
    `within` with no warning, even with `--skip-bad`. CP2 by itself is `beyond`, by 0.100 m.
12. **Commas between thousands can give a false `within`,** as decimal commas do in gap 1, and README.md
    doesn't warn of them. On those grids, `CP1,650,000.5,4,765,000.2` is read as 650, 0.5.
13. **Axes whose names are swapped get through if the other file spells them differently.**
    `AXIS["North",EAST],AXIS["East",NORTH]` is `equivalent` to site, and `within`. So is
    `AXIS["Northing",EAST],AXIS["Easting",NORTH]` to a file with no AXIS, though it's `different` from site.
14. **A datum of your own can still be joined to another by accident.** With `datum: New_Beijing`,
    `datum: Local = Pulkovo_1942` and `datum: Local = New_Beijing`, site on Pulkovo_1942 is `equivalent`
    to site on New_Beijing. It's the accident behind rule 10, which guards only built-in entries.
15. **Two files that both lack a parameter are `equivalent`, with no word of it.** Site without its
    central meridian is `equivalent` to a copy of that named zone 47N.
16. **Listing the one-parallel Lambert can give a false `different`.** Esri writes
    `Lambert_Conformal_Conic` for one parallel or two, but the built-in list makes it the 2SP. After
    `projection: Lambert_Conformal_Conic_1SP`, one grid in the two dialects has "separate methods".
17. **A shortened degree is blamed on the central meridian.** Site against a copy with
    `UNIT["degree",0.0174532925]` is `different` in its central meridian, though both say 105, and the
    unit is listed as harmless. With 0.017453293, `shift` says `beyond`, by 0.235 m.
18. **`print` passes on a name's control characters,** which `compare` and `shift` replace. So a line
    break in a name makes `--one-line` print two lines, and a contractor's name can send an escape
    sequence, such as ESC `[8m` for hidden text, to the terminal.
