#!/bin/sh
# Runs the built program, $PROGRAM, on inputs far larger than any real one. Work that grew with the
# square of their size would run into the time limits.
set -eu
. "$(dirname "$0")/helpers.sh"

count=100000
base='GEOGCS["g",DATUM["d0",SPHEROID["s",6378137,298.25]],PRIMEM["p",0],UNIT["d",0.0174532925199433]]'

crsdiff() { timeout 60 "$PROGRAM" "$@"; }

# Writes a grid with a parameter, an extension and a code for each number on standard input.
write_grid() {
  printf 'PROJCS["p",%s,PROJECTION["Cassini"],UNIT["m",1]' "$base"
  sed 's/.*/,PARAMETER["p&",&.50],EXTENSION["e",&],AUTHORITY["a&",&]/' | tr -d '\n'
  printf ']\n'
}

seq "$count" | write_grid > rising.prj
seq "$count" | sort -rn | write_grid | sed "s/\"d0\"/\"d$count\"/" > falling.prj
seq "$count" | awk '{ print "datum: d" $1 " = d" $1 - 1 }' > chain.txt

expect_exit 0 crsdiff compare rising.prj falling.prj --aliases chain.txt
[ "$(head -n 1 out)" = equivalent ]

# The chain ties the two datums together, though no line names both.
{ echo 'datum: d0 = Pulkovo_1942'; cat chain.txt; echo "datum: d$count = Beijing_1954"; } > joins.txt
expect_exit 2 crsdiff compare rising.prj falling.prj --aliases joins.txt
expect_text err 'joins Pulkovo_1942 and Beijing_1954'

crsdiff print rising.prj > indented.prj
crsdiff print --one-line indented.prj > again.prj
cmp rising.prj again.prj

seq "$count" | sed 's/.*/A[/' > deep.prj
expect_exit 2 crsdiff print deep.prj
expect_text err 'nested too deeply'

parameters='PARAMETER["latitude_of_origin",0],PARAMETER["central_meridian",105],'
parameters=$parameters'PARAMETER["scale_factor",1],PARAMETER["false_easting",0],PARAMETER["false_northing",0]'
make_measurable() { sed "s/Cassini\"]/Gauss_Kruger\"],$parameters/"; }

write_grid < /dev/null | make_measurable > grid.prj
sed 's/"scale_factor",1/&.00000001/' grid.prj > scaled.prj

# Only the last of these points is far enough north for the change of scale to matter.
{ seq "$count" | sed 's/.*/P&,&,&.5/'; echo 'Far,0,5000000'; } > points.csv
expect_exit 1 crsdiff shift grid.prj scaled.prj points.csv --aliases chain.txt
[ "$(wc -l < out)" -eq $((count + 5)) ]
[ "$(tail -n 1 out)" = 'worst: Far, 0.050 m' ]

# Each point is followed by a bad line and a point that's off the grid, and those are named in order.
awk '{ print; print "Gone,destroyed,"; print "Turned,5000000,0" }' points.csv > register.csv
seq $((3 * (count + 1))) | awk '$1 % 3 != 1 { print "skipped: register.csv:" $1 }' > places
{ cat out; echo "skipped: $((2 * (count + 1)))"; } > expected
skip_bad() { crsdiff shift grid.prj scaled.prj register.csv --aliases chain.txt --skip-bad; }

expect_exit 1 skip_bad
cmp out expected
cut -d : -f 1-3 err | cmp - places

# They're named even if the rows are never read.
[ "$(skip_bad 2> err | head -n 1)" = beyond ]
cut -d : -f 1-3 err | cmp - places

# A second point is found at the end of a very long line.
{ printf 'P,1,1'; seq "$count" | sed 's/.*/,500,5/' | tr -d '\n'; echo 'Q,500,500'; } > joined.csv
expect_exit 2 crsdiff shift grid.prj grid.prj joined.csv --aliases chain.txt
expect_text err 'joined.csv:1: this looks like two points on one line'

# Each part that isn't interpreted is named.
make_measurable < rising.prj > crowded.prj
expect_exit 3 crsdiff shift crowded.prj grid.prj points.csv --aliases chain.txt
[ "$(cat out)" = undecidable ]
[ "$(grep -c '^not measured' err)" -eq $((count * 2)) ]
