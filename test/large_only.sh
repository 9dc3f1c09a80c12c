#!/bin/sh
# Chooses from a list of 100,000 people with the built program, and compares that with deleting rows.
set -eu

# Each door has two people, and one in 10 asks for separate mail. One in 3 has paid, and one in 1,000
# has a spreadsheet error for their dues.
awk 'BEGIN {
  print "first_name,last_name,street,unit,city,postcode,separate,dues"
  for (n = 0; n < 100000; n++) {
    printf "P%d,Lee,%d Elm St,%d,Troy,12180,%s,%s\n", n, n / 20, n / 2 % 10, n % 10 == 0 ? "yes" : "",
      n % 1000 == 999 ? "#N/A" : n % 3 == 0 ? "$ -" : "$20"
  }
}' > members.csv
printf '{greeting},\n\nYou {owe|each owe} {dues}.\n' > letter.txt

"$PROGRAM" members.csv letter.txt --out out --only dues > summary
grep -qx 'held back: 100 records' summary
grep -qx 'not chosen: 33,300 records' summary

grep -v -e '#N/A$' -e '\$ -$' members.csv > shorter.csv
"$PROGRAM" shorter.csv letter.txt --out shorter > summary
cmp out/small-letters.txt shorter/small-letters.txt
cmp out/small-labels.txt shorter/small-labels.txt

# Those who weren't chosen come last, with their own rows.
tail -n 33300 out/held.csv | sed -n 's/,.*,not chosen.*//p' > last
grep -n '\$ -$' members.csv | cut -d: -f1 | cmp - last
