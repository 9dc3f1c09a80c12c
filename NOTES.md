# Notes

## Rules that must always hold
1. Everyone on the list is in exactly one letter, or on the held list with a true reason.
2. People whom the list puts at different addresses, or in different apartments, never share a letter, unless
   an answer moves them to one. Whatever the answers, they never do if their apartments don't match.
3. Someone who asked for separate mail never shares a letter, whatever the answers. A wish that applied to
   someone before the moves still does, and so does one in a row that `--only` leaves out.
4. Everyone else at one address gets one letter between them, unless its crowd is answered `apart`. A letter's
   wording agrees with how many it's for.
5. No letter goes out with an unfilled blank.
6. The labels follow the letters' order exactly.
7. A letter loses no words on its way to the page, and goes in an envelope that holds all its sheets.
8. Leaving out a space like those in `N. Main` and `Apt. 4`, or the hyphen of a ZIP+4 code, never
   splits a household. Nor does one between initials, within the limit that README.md gives.
9. No letter or label has a spreadsheet error from the list, meaning a cell that's just that error.
10. Nobody's address changes unless an answer names that address and their last name. A doubt without an
    answer changes no letter.
11. With `--only`, no letter or label is for anyone who wasn't chosen.
12. An answer applies to every spelling that counts as its address, and to no other.
13. Nobody is mailed if their chosen, sound rows differ in a column that's only for the letter, and that it names.

## Other rules
- Names play no part in grouping. People with different last names share a letter if they share an address.
- Wherever texts are compared, a curly apostrophe counts as a straight one, and a dash as a hyphen. A tidied
  address is printed with the plain ones. Invisible characters, such as a zero-width space, are left out of cells.
- Addresses are printed in capitals, without commas. No word is reordered.
- A period in an address, or in a table of abbreviations, parts words as a space does. But it stays if it's
  directly between two digits (`1.2`), and joins single letters that have nothing else between them (`P.O.`).
  A letter that touches a digit, an apostrophe or a hyphen (`4B`, `O'Neil`, `I-5`) isn't a single one.
- A street's own name isn't shortened: North Street is NORTH ST, and isn't N ST, even in `North St Rear`.
  But a number or a letter after another type is taken for the name, so `North Avenue B` is N AVENUE B.
  A direction after a word that follows the type, as in `1 Elm St Rear East`, isn't shortened either.
- Addresses are compared more loosely than they're printed. `County Road 12` is `County Rd 12`, `Box #7` is
  `Box 7`, and a word such as `Rear` may end the street line or be in a later column. Outside the
  apartment, spaces between single letters don't count, so `P. O. Box` is `PO Box`, and `N. E St` is `NE St`.
  README.md has the rule for initials, which covers the apartment's columns too. The word after Apt or the like is
  never an initial, so `Apt A B Rear` isn't `Apt AB Rear`, though a bare `A B Rear` is.
- In the street line, an apartment begins at `#` or a word such as Apt or Suite, as in `Apt 4` or `Apt East`.
  If no number or single letter follows that word, it's part of the street's name when it begins the name
  (`9 N Flat Rock`) or comes before the street's type (`9 Old Flat Rock Road`).
- `4`, `#4` and `Apt 4` are one apartment, also after `Bldg 2`, in the street line, `street_2` or the unit
  column, though a bare `4` only counts alone in one of the last two. If a later column repeats the
  apartment, it's printed once. `Unit 4`, `Suite 4` and no apartment at all are each another.
- A `#2` after a word that follows the street's type, as in `1 Elm St Tower #2`, may be that word's number.
  So a later `2` isn't a repeat, and both are printed.
- Spaces in a postcode are ignored. A ZIP+4 code, with or without its hyphen, is compared by its first five
  digits, and is printed whole. With the hyphen, other characters will do too, as in `97301-XXXX`. Any
  other difference, even a state or a country that only one record gives, makes another address.
- A four-digit postcode is compared as if it began with 0. Labels and `{address}` print that 0 only if the
  tidied state is CT, MA, ME, NH, NJ, RI or VT. `{postcode}` and conditions have the cell as it was typed.
- A household's letter and label use its first member's spelling of the address, as do `{street}`, `{city}`
  and the other address columns. Those are printed as they were typed. But a cell that counts as empty,
  such as a unit of `N/A`, is empty in blanks and conditions too.
- A record is held if it has no street, city or postcode, has neither a first name nor a title and a last
  name, has the wrong number of cells, has a brace in its name or address, or has a preference that isn't
  understood. The others at its address still get their letter. Empty rows are skipped.
- Records with the same first name, last name, suffix and address are one person, whatever their titles.
  With no first name, the title counts too. A period counts as a space, and in a suffix neither counts.
  Of their sound records, the first that asks for separate mail is kept, or else the first. The rest are
  held as duplicates.
- If those records differ in a column that the letter uses, they're all held for that instead, even one that asks for
  separate mail. Each reason names the first row that differs from its own, and the leftmost column where it does.
  Texts are compared, so `0` differs from an empty cell.
- Someone who agrees to share a letter is held if another record with their name asks for separate mail, or
  has a `separate` cell that isn't understood, unless it gives another address. Leaving out the street,
  city, state, postcode or country doesn't make it another. A wish with no house number gives no street.
- A row with the wrong number of cells counts as not agreeing to share, and as giving no address. Its name
  is the one on the held list, with or without what's under `title`.
- A whole household is held if a blank can't be filled for one of its members, if no paragraph applies to
  it, or if its name and address won't fit on a label. A line of invisible characters is an empty line.
- A greeting is informal only if everyone in the household prefers that. Otherwise it uses title and last
  name, or the full name of someone with no title. If two people would be called the same, it uses the
  next more formal style.
- `{if column = value}` compares text, in any case. But a value that's a zero in digits, such as `0` or `$0.00`,
  is equal to any other, and to a hyphen that counts as zero, such as `$ -`. A blank that people share, such as
  `{dues}`, still needs the same text from each.
- A condition's value gets no warning if any record has it in that column, even one that's held, or that
  had it before a move.
- A label has six lines of 38 characters. If all the names won't fit, it has the first and "and household".
- A page break doesn't leave one line of a paragraph by itself. A word that's longer than a line is split.
- Empty lines at the top of a letter, or after `{new page}`, are kept unless no words would fit below them. Then they're
  all dropped.
- A letter with enclosures ends with a line that names them. Each name is as it was typed, but with single spaces.
- A batch keeps the list's order. The held list is in order of rows, but for those not chosen, who come last.
- Of a list's faults, two columns that mean the same are reported first, then the leftmost unknown heading
  that could part people, and then a missing column.
- `{enclose it|enclose them}` alone on a line, in any case, is a mistake. Beside other text, it's wording.
- A blank that names no column stops the run, even in a paragraph that nobody would get.

### Doubts and answers
- An apartment is all that's tidied as one: from the street line, `street_2` and the unit column. A leading APT,
  UNIT, STE or NO is only ignored if no letter follows it directly, so `Apt4` is `4`, and `North` stays whole.
- A street line's `Apt4` or the like may have more after it, as in `Apt4 Rear`, unless that has a street's type. `No. 4`
  has to end the street. If a later column has a matching apartment, it's a repeat, and otherwise it's added on.
- One address may be spelled with an apartment and without, as `1 Elm St Rear` can. A side of a pair, or a crowd,
  has an apartment if any of its records does, and two sides match if any of their apartments do.
- Addresses with no digit before the city are never a pair.
- A crowd leaves out records that themselves ask for separate mail, but not those that another row holds. The
  other address that makes two last names enough may be any sound record's, after the moves.
- Doubts are in order of their first rows. Of those that begin at one row, pairs come before the crowd.
- An answer's addresses are matched in any case, and in either order. They need their commas as `doubts.csv` has them.
- One printed line may stand for two addresses, as `1 ELM ST NW` does for a street and for apartment NW. An answer is
  for those that the list prints just as it gives them. If there are none, it's for those that could be printed so,
  or else for what its line would be if it were typed in the list.
- If two addresses are printed alike, an answer is for both. Between those two, `first` is the one that the list has
  first.
- A pair's answer is dropped, with its warning, if its addresses are no longer a pair: because their apartments don't
  match, or because they count as one address.
- A crowd's answer is kept while any sound record is at its address in the list as it was typed. `apart` covers
  those who are moved there too.
- Answered rows are repeated in their file's order, with their five cells as they were, so the rows under
  `people` may be an older export's. Other columns are ignored, and aren't repeated.
- A row with the wrong number of cells gives no address, so it's never moved.
- A record that may be at a rejected address, as one with no city may, isn't moved. But its wish reaches its namesake
  at the picked address, if the answer names their last name, even if they were only ever listed there.
- These answers are mistakes too: one whose row has just one of `last_name` and `other_address`, and a move that
  would put apartments that don't match at one address. So is a file that has one of the five columns twice.
- An unknown answer, or one of the wrong kind, is a mistake even if its doubt has left the list.

### Choosing with `--only`
- A chosen record's wish holds a namesake as it always does. The wish of a record that's left out, whether it wasn't
  chosen or couldn't be tested, holds nobody. Those to whom it applies get a letter of their own. That's the only
  way in which `--only` differs from deleting the other rows.
- `not several` is a wrong option too, and so is a condition that's empty, or has a brace, a `|` or a control character.
- In a run with `--only`, no option may be given twice, so that a second condition can't replace the first.
- The list's own mistakes stop the run even if they're only in rows that aren't chosen. They're reported before a
  wrong condition, and that's reported before a mistake in the letter.
- Warnings about values, in the letter or in `--only`, look at the whole list.
