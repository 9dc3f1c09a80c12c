#!/bin/sh
# Checks a list of 100,000 people with the built program, answers each doubt, and runs it again.
set -eu

# There are 40,000 couples at 4B and 4-B. Half have a house of their own, and half are all in one,
# where they make two crowds. The last 20,000 people are strangers, four to a house.
awk 'BEGIN {
  print "first_name,last_name,street,unit,city,postcode,separate"
  for (n = 0; n < 80000; n++) {
    couple = int(n / 2)
    printf "P%d,L%d,%d Elm St,%s,Troy,12180,\n", n, couple, couple < 20000 ? couple + 2 : 1,
      n % 2 ? "4-B" : "4B"
  }
  for (; n < 100000; n++) printf "P%d,S%d,%d Oak St,,Troy,12180,\n", n, n, n / 4
}' > members.csv
printf '{each}\nMember {first_name}\n{end}\n' > letter.txt

"$PROGRAM" members.csv letter.txt --out checked --check > summary
grep -qx 'to check: 45,002 doubts' summary

tr -d '\r' < checked/doubts.csv | sed -e 's/^L.*/&first/' -e 's/^,.*/&apart/' > answers.csv
"$PROGRAM" members.csv letter.txt --out out --answers answers.csv > summary
diff - summary <<'END'
small (No. 10, folded in three): 80,000 letters to 100,000 people, 80,000 sheets
held back: 0 records
to check: 0 doubts
END

# Everyone is in one letter, nobody is left at 4-B, and each answer is repeated.
tr -d '\f' < out/small-letters.txt | sed -n 's/^Member P//p' | sort -n > everyone
seq 0 99999 | cmp - everyone
test "$(grep -c '4-B' out/small-labels.txt)" = 0
tr -d '\r' < out/doubts.csv | cmp - answers.csv

# They still hold when a new export spells every address another way.
sed -e 's/,12180,/,12180-1234,/' -e 's/,4B,/,Apt 4B,/' members.csv > respelled.csv
"$PROGRAM" respelled.csv letter.txt --out again --answers answers.csv | cmp - summary
cmp again/doubts.csv out/doubts.csv
