#!/bin/sh
# Runs the example through the built program, $PROGRAM. It starts in an empty folder.
set -eu
example=$(dirname "$0")/../example

"$PROGRAM" "$example/members.csv" "$example/letter.txt" --out mailing > summary
diff - summary <<'END'
small (No. 10, folded in three): 3 letters to 4 people, 11 sheets
medium (6 x 9 in, folded in half): 1 letter to 3 people, 6 sheets
large (9 x 12 in, flat): 1 letter to 2 people, 10 sheets
held back: 3 records
END

grep -h '^Dear' mailing/small-letters.txt mailing/medium-letters.txt mailing/large-letters.txt > dear
diff - dear <<'END'
Dear Mr. and Mrs. Hale,
Dear June,
Dear Ms. Zhao,
Dear Ada, Eli and Kit Moss,
Dear Priya and Tom,
END

code=0
"$PROGRAM" "$example/members.csv" "$example/letter.txt" --out mailing 2> error || code=$?
test "$code" = 3
grep -q 'already exists' error
