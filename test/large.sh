#!/bin/sh
# Runs a list of 100,000 people through the built program, and checks the files against each other.
set -eu

# Each door has two people. One in 10 asks for separate mail, one in 7 gets a thick enclosure and
# one in 1,000 has no postcode. The last 5,000 all live in one house.
awk 'BEGIN {
  print "first_name,last_name,street,unit,city,postcode,separate,report"
  for (n = 0; n < 100000; n++) {
    door = n < 95000 ? int(n / 2) : 999999
    printf "P%d,Lee,%d Elm %s,%d,Troy,%s,%s,%s\n", n, door / 10, n % 2 ? "Street" : "St.", door % 10,
      n % 1000 == 999 ? "" : "12180", n % 10 == 0 ? "yes" : "", n % 7 == 0 ? "yes" : ""
  }
}' > members.csv

cat > letter.txt <<'END'
{address}

{greeting},

Thank you for another year as {a member|members} of the Society, which meets on the first Wednesday of each month.
{each}
Member {first_name}
{end}
{if report}
{enclose Report, 6 sheets}
{end}
END

"$PROGRAM" members.csv letter.txt --out out > summary
grep -qx 'held back: 100 records' summary

# Everyone is in one letter, or is held.
{
  cat out/*-letters.txt | tr -d '\f' | sed -n 's/^Member P//p'
  sed -n 's/^[0-9]*,P\([0-9]*\) Lee,the address has no postcode.*/\1/p' out/held.csv
} | sort -n > everyone
seq 0 99999 | cmp - everyone

# The labels' first names come in the same order as the greetings'.
for size in small medium large; do
  tr -d '\f' < "out/$size-letters.txt" | sed -n 's/^Dear \(P[0-9]*\).*/\1/p' > greeted
  tr -d '\f,' < "out/$size-labels.txt" \
    | awk 'NR % 8 == 2 { print $1; if (split(substr($0, 43), words)) print words[1] }' > labeled
  test -s greeted
  cmp greeted labeled
done
