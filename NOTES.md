# Notes

## Open questions
These can let someone who asked for separate mail share a letter, if they're listed twice:
- A wish is matched by name, so it's lost if its own row's name is spoiled. That happens with `#REF!` for a first
  name, last name or suffix, and with a stray or lost comma that leaves `Ann Lee 1 Elm St`, or mixes a title
  with the name. That row is held, but their other one isn't. Should part of a name be enough?
- A wish at `Elm St`, with no house number, is for another address than `1 Elm St`. It gets a letter of its own,
  and doesn't hold the other record. Should it count as giving no street?

These can put a bad value on a letter or a label:
- A spreadsheet error is only noticed as a whole cell, so `Apt #N/A` is mailed. Should part of a cell count?
- A spreadsheet also turns the ZIP+4 code `021341234` into `21341234`, which isn't `02134`. Should eight
  digits get a 0 too?

## Rules that must always hold
1. Everyone on the list is in exactly one letter, or on the held list with a true reason.
2. People whom the list puts at different addresses, or in different apartments, never share a letter.
3. Someone who asked for separate mail never shares a letter.
4. Everyone else at one address gets one letter between them, and its wording agrees with how many
   they are.
5. No letter goes out with an unfilled blank.
6. The labels follow the letters' order exactly.
7. A letter loses no words on its way to the page, and goes in an envelope that holds all its sheets.
8. Leaving out a space like those in `N. Main` and `Apt. 4`, or the hyphen of a ZIP+4 code, never
   splits a household.
9. No letter or label has a spreadsheet error from the list, meaning a cell that's just that error.

## Other rules
- Names play no part in grouping. People with different last names share a letter if they share an address.
- Wherever texts are compared, a curly apostrophe counts as a straight one, and a dash as a hyphen. A tidied
  address is printed with the plain ones. Invisible characters, such as a zero-width space, are left out of cells.
- Addresses are printed in capitals, without commas. No word is reordered.
- A period in an address, or in a table of abbreviations, parts words as a space does. But it stays if it's
  directly between two digits (`1.2`), and joins single letters that have nothing else between them (`P.O.`).
  A letter that touches a digit, an apostrophe or a hyphen (`4B`, `O'Neil`, `I-5`) isn't a single one.
- A street's own name isn't shortened: North Street is NORTH ST, and isn't N ST, even in `North St Rear`.
  But a number or a letter after another type is taken for the name, so `North Avenue B` is N AVENUE B.
  A direction after a word that follows the type, as in `1 Elm St Rear East`, isn't shortened either.
- Addresses are compared more loosely than they're printed. `County Road 12` is `County Rd 12`, `Box #7` is
  `Box 7`, and a word such as `Rear` may end the street line or be in a later column. Outside the
  apartment, spaces between single letters don't count, so `P. O. Box` is `PO Box`, and `N. E St` is `NE St`.
- In the street line, an apartment begins at `#` or a word such as Apt or Suite, as in `Apt 4` or `Apt East`.
  If no number or single letter follows that word, it's part of the street's name when it begins the name
  (`9 N Flat Rock`) or comes before the street's type (`9 Old Flat Rock Road`).
- `4`, `#4` and `Apt 4` are one apartment, also after `Bldg 2`, in the street line, `street_2` or the unit
  column, though a bare `4` only counts alone in one of the last two. If a later column repeats the
  apartment, it's printed once. `Unit 4`, `Suite 4` and no apartment at all are each another.
- A `#2` after a word that follows the street's type, as in `1 Elm St Tower #2`, may be that word's number.
  So a later `2` isn't a repeat, and both are printed.
- Spaces in a postcode are ignored. A ZIP+4 code, with or without its hyphen, is compared by its first five
  digits, and is printed whole. With the hyphen, other characters will do too, as in `97301-XXXX`. Any
  other difference, even a state or a country that only one record gives, makes another address.
- A four-digit postcode is compared as if it began with 0. Labels and `{address}` print that 0 only if the
  tidied state is CT, MA, ME, NH, NJ, RI or VT. `{postcode}` and conditions have the cell as it was typed.
- A household's letter and label use its first member's spelling of the address, as do `{street}`, `{city}`
  and the other address columns. Those are printed as they were typed. But a cell that counts as empty,
  such as a unit of `N/A`, is empty in blanks and conditions too.
- A record is held if it has no street, city or postcode, has neither a first name nor a title and a last
  name, has the wrong number of cells, has a brace in its name or address, or has a preference that isn't
  understood. The others at its address still get their letter. Empty rows are skipped.
- Records with the same first name, last name, suffix and address are one person, whatever their titles.
  With no first name, the title counts too. A period counts as a space, and in a suffix neither counts.
  Of their sound records, the first that asks for separate mail is kept, or else the first. The rest are
  held as duplicates.
- Someone who agrees to share a letter is held if another record with their name asks for separate mail, or
  has a `separate` cell that isn't understood, unless it gives another address. Leaving out the street,
  city, state, postcode or country doesn't make it another.
- A row with the wrong number of cells counts as not agreeing to share, and as giving no address. Its name
  is the one on the held list, with or without what's under `title`.
- A whole household is held if a blank can't be filled for one of its members, if no paragraph applies to
  it, or if its name and address won't fit on a label. A line of invisible characters is an empty line.
- A greeting is informal only if everyone in the household prefers that. Otherwise it uses title and last
  name, or the full name of someone with no title. If two people would be called the same, it uses the
  next more formal style.
- `{if column = value}` compares text, in any case. But a value that's a zero in digits, such as `0` or `$0.00`,
  is equal to any other, and to a hyphen that counts as zero, such as `$ -`. A blank that people share, such as
  `{dues}`, still needs the same text from each.
- A condition's value gets no warning if any record has it in that column, even one that's held.
- A label has six lines of 38 characters. If all the names won't fit, it has the first and "and household".
- A page break doesn't leave one line of a paragraph by itself. A word that's longer than a line is split.
- A letter with enclosures ends with a line that names them.
- A batch keeps the list's order, and the held list is in order of rows.
- Of a list's faults, two columns that mean the same are reported first, then the leftmost unknown heading
  that could part people, and then a missing column.
- `{enclose it|enclose them}` alone on a line, in any case, is a mistake. Beside other text, it's wording.
- A blank that names no column stops the run, even in a paragraph that nobody would get.
