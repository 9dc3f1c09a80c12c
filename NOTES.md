# Notes

## Rules that must always hold
"One address" and "one person" mean those that the program takes for one. [README.md's limits](README.md#limits) say
where it's mistaken.

1. Everyone on the list is in exactly one letter, or on the held list with a true reason.
2. People whom the list puts at different addresses, or in different apartments, never share a letter, unless
   an answer moves them to one. Whatever the answers, they never do if their apartments don't match.
3. Someone who asked for separate mail never shares a letter, whatever the answers. A wish that applied to
   someone before the moves still does, and so does one in a row that `--only` leaves out.
4. Everyone else at one address gets one letter between them, unless its crowd is answered `apart`. A letter's
   wording agrees with how many it's for.
5. No letter goes out with an unfilled blank.
6. The labels follow the letters' order exactly.
7. A letter loses no words on its way to the page, and goes in an envelope that holds all its sheets.
8. Leaving out a space like those in `N. Main` and `Apt. 4`, or the hyphen of a ZIP+4 code, never
   splits a household. Nor does one between initials, within the limit that README.md gives.
9. No letter or label has a spreadsheet error from the list, meaning a cell that's just that error.
10. Nobody's address changes unless an answer names that address and their last name. A doubt without an
    answer changes no letter.
11. With `--only`, no letter or label is for anyone who wasn't chosen.
12. An answer applies to every spelling that counts as its address, and to no other.
13. Nobody is mailed if their chosen, sound rows differ in a column that's only for the letter, and that it names.

## Other rules

### Reading the input
- Wherever texts are compared, a curly apostrophe counts as a straight one, and a dash as a hyphen. Invisible
  characters, such as a zero-width space, are left out of cells, and a letter's line of them is an empty line. Empty
  rows are skipped.
- The first mistake stops the run, even one in a row that isn't chosen or a paragraph that nobody would get. The list's
  come first: two columns that mean the same, then the leftmost unknown heading that could part people, and then a
  missing column. A wrong `--only` is next, and then a mistake in the letter, such as a blank that names no column.
- `--only` refuses `not several`, and a condition that's empty, or has a brace, a `|` or a control character. With
  `--only`, no option may be given twice.

### Addresses
- Addresses are printed in capitals, without commas, and with plain apostrophes and hyphens. No word is reordered.
- A period in an address, or in a table of abbreviations, parts words as a space does. But it stays if it's
  directly between two digits (`1.2`), and joins single letters that have nothing else between them (`P.O.`).
  A letter that touches a digit, an apostrophe or a hyphen (`4B`, `O'Neil`, `I-5`) isn't a single one.
- A street's own name isn't shortened: North Street is NORTH ST, and isn't N ST, even in `North St Rear`.
  But a number or a letter after another type is taken for the name, so `North Avenue B` is N AVENUE B.
- A direction after the type is only shortened if it ends the street, and no word such as `Rear` comes between them.
  So it's left whole in `1 Elm St West Rear` and `1 Elm St Rear East`.
- Addresses are compared more loosely than they're printed. `County Road 12` is `County Rd 12`, and `Box #7` is `Box 7`.
  A word such as `Rear` may end the street line or be in a later column, unless that changes how the street is
  shortened: `1 Elm St West Rear` is another address than `1 Elm St West` with a unit of `Rear`.
- Outside the apartment, spaces between single letters don't count, even at the end of a line. README.md's rule for
  initials covers the apartment's columns too, but the word after Apt or the like is never an initial. So
  `Apt A B Rear` isn't `Apt AB Rear`, though a bare `A B Rear` is.
- In the street line, an apartment begins at `#` or a word such as Apt or Suite, as in `Apt 4` or `Apt East`.
  If no number or single letter follows that word, it's part of the street's name when it begins the name
  (`9 N Flat Rock`) or comes before the street's type (`9 Old Flat Rock Road`).
- `4`, `#4` and `Apt 4` are one apartment, also after `Bldg 2`, in the street line, `street_2` or the unit
  column, though a bare `4` only counts alone in one of the last two. `Unit 4`, `Suite 4` and no apartment at all are
  each another.
- If a later column repeats the apartment that the earlier ones end with, it's printed once. A unit of `4` is a repeat
  after `Bldg 2 Apt 4`, but not after `Apt 4 Bldg 2`, and nor after `1 Elm St Tower #4`, where the number may be the
  tower's. Then both are printed, and it's another address.
- Spaces in a postcode are ignored. A ZIP+4 code, with or without its hyphen, is compared by its first five
  digits, and is printed whole. With the hyphen, other characters will do too, as in `97301-XXXX`. Any
  other difference, even a state or a country that only one record gives, makes another address.

### Held records
- A record is held if it has no street, city or postcode, has neither a first name nor a title and a last
  name, has the wrong number of cells, has a brace in its name or address, or has a preference that isn't
  understood. The others at its address still get their letter.
- Records with the same first name, last name, suffix and address are one person, whatever their titles.
  With no first name, the title counts too. A period counts as a space, and in a suffix neither counts.
  Of their sound records, the first that asks for separate mail is kept, or else the first. The rest are
  held as duplicates.
- Where a person's rows disagree, even one that asks for separate mail is held. Each reason names the first row that
  differs from its own, and the leftmost column where it does. Texts are compared, so `0` differs from an empty cell.
- A whole household is held if a blank can't be filled for one of its members, if no paragraph applies to
  it, or if its name and address won't fit on a label.
- The held list is in order of rows, but for those not chosen.

### Wishes for separate mail
- A record has a wish if it asks for separate mail, has a `separate` cell that isn't understood, or has the wrong number
  of cells. In that last case, its name is the one on the held list, with or without what's under `title`.
- A wish applies to everyone with its name, unless it gives another address. Leaving out the street, city, state,
  postcode or country doesn't make it another. With no house number it gives no street, and with the wrong number of
  cells, or a ditto mark or the like, it gives no address at all.
- A wish that may be at a rejected address, as one with no city may, also applies to its namesake at the picked one, if
  the answer names their last name. That's so even if they were only ever listed there.
- Someone who agrees to share a letter is held if another record's wish applies to them. But if `--only` leaves that
  record out, whether it wasn't chosen or couldn't be tested, they get a letter of their own instead.

### Letters and labels
- A household's letter and label use its first member's spelling of the address. Blanks such as `{street}` and
  `{postcode}` have that member's cell as it was typed, with no 0 added, and conditions test the typed cells too. But an
  address cell that counts as empty, such as a unit of `N/A`, is empty in both.
- A greeting is informal only if everyone in the household prefers that. Otherwise it uses title and last
  name, or the full name of someone with no title. If two people would be called the same, it uses the
  next more formal style.
- `{if column = value}` compares text, in any case. But a value that's a zero in digits, such as `0` or `$0.00`,
  is equal to any other, and to a hyphen that counts as zero, such as `$ -`. A blank that people share, such as
  `{dues}`, still needs the same text from each.
- A value, in the letter or in `--only`, gets no warning if any record has it in that column, even one that's held or
  isn't chosen, or that had it before a move.
- `{enclose it|enclose them}` alone on a line, in any case, is a mistake. Beside other text, it's wording.
- A letter with enclosures ends with a line that names them. Each name is as it was typed, but with single spaces.
- A page break doesn't leave one line of a paragraph by itself, but only an empty line counts as parting two paragraphs.
  Where there's none between them, it can. A word that's longer than a line is split.
- Empty lines at the top of a letter, or after `{new page}`, are kept unless no words would fit below them. Then they're
  all dropped.
- A label has six lines of 38 characters. If all the names won't fit, it has the first and "and household".
- A batch keeps the list's order.

### Doubts and answers
- An apartment is all that's tidied as one: from the street line, `street_2` and the unit column. A leading APT,
  UNIT, STE or NO is only ignored if no letter follows it directly, so `Apt4` is `4`, and `North` stays whole.
- A street line's `Apt4` or the like may have more after it, as in `Apt4 Rear`, unless that has a street's type. `No. 4`
  has to end the street. If a later column has a matching apartment, it's a repeat, and otherwise it's added on.
- One address may be spelled with an apartment and without, as `1 Elm St Rear` can. A side of a pair, or a crowd,
  has an apartment if any of its records does, and two sides match if any of their apartments do.
- Addresses with no digit before the city are never a pair.
- A crowd leaves out records that themselves ask for separate mail, but not those that another row holds. The
  other address that makes two last names enough may be any sound record's, after the moves.
- Doubts are in order of their first rows. Of those that begin at one row, pairs come before the crowd.
- An answer's addresses are matched in any case, and in either order. They need their commas as `doubts.csv` has them.
- An answer is for all the addresses that the list prints just as it gives them. If there are none, it's for those that
  could be printed so, or else for what its line would be if it were typed in the list. Between two that are printed
  alike, `first` is the one that the list has first.
- A pair's answer is also dropped, with its warning, if its apartments don't match, or its addresses count as one. A
  crowd's is kept while any sound record is at its address in the list as it was typed, and `apart` covers those who
  are moved there too.
- Answered rows are repeated in their file's order, with their five cells as they were, so the rows under
  `people` may be an older export's. Other columns are ignored, and aren't repeated.
- A record isn't moved if it has the wrong number of cells, or only may be at the rejected address, as one with no city
  may.
- It's a mistake if an answer's row has just one of `last_name` and `other_address`, or the file has one of the five
  columns twice. An unknown answer, or one of the wrong kind, is a mistake even if its doubt has left the list.
