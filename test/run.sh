#!/bin/sh
# Tests the output and exit codes of the built program, $PROGRAM.
set -eu
. "$(dirname "$0")/helpers.sh"

printf 'UNIT["Degree",0.01745329251994330]\n' > unit.prj
expect_exit 0 "$PROGRAM" print unit.prj
diff unit.prj out

cat > site.prj <<'END'
LOCAL_CS["Уурхай",LOCAL_DATUM["Босоо ам",0],UNIT["metre",1],AXIS["X",NORTH],AXIS["Y",EAST]]
END
sed 's/AXIS.*/AXIS["Y",EAST],AXIS["X",NORTH]]/' site.prj > swapped.prj
echo 'datum: БОСОО АМ' > aliases.txt

expect_exit 0 "$PROGRAM" compare site.prj site.prj --aliases aliases.txt
expect_text out equivalent

expect_exit 1 "$PROGRAM" compare site.prj swapped.prj
expect_text out 'different: axes (they are swapped)'

expect_exit 3 "$PROGRAM" compare site.prj site.prj
expect_text out 'undecidable: datum'

expect_exit 2 "$PROGRAM" print missing
expect_text err 'no such file or folder'

expect_exit 0 "$PROGRAM" --help
expect_text out usage
