# Reviews

## 2027-01-07, at 9a1c6d1
I read the code and its claims, and ran the built program on:
- 1,500 drawn lists and letters, with drawn answers, and with and without `--only`. In each run that wasn't refused,
  every row was mailed or held once, nobody unchosen was mailed, the pages fitted, and the new `doubts.csv` gave the
  same mailing again.
- Answers against a changed list, odd last names in `doubts.csv`, many spellings of apartments, and odd conditions.
- Files with a byte-order mark, semicolons, tabs or stray quotes; a list that's cut short or pasted in twice; links,
  pipes, and the program's own output as its input.
- 100,000 people in one house, as one person, and in 100 MB; 30,000 namesakes with wishes; a letter of a million
  words. The slowest took 6 s.

There are two bugs, both with `--answers`. I found none in `--only`, and no panic. Any letter will do for these, and
each list has the headings `First,Last,Street,Unit,City,State,ZIP,Separate`.

### Bug 1. Strangers answered `apart` share a letter again when the first of them leaves the list
```text
Di,Fox,2 Elm St,,Salem,OR,97301-1234,
Ed,Kim,2 Elm St,,Salem,OR,97301,
Flo,Orr,2 Elm St,,Salem,OR,97301,
```
Run it with `--check`, and answer the crowd `apart`, which gives three letters. Then delete Di's row, and run it with
the same answers.

**Right:** two letters, with the answer repeated in the new `doubts.csv`. README.md says that answers survive a new
export, that `apart` holds "even if they're no longer a crowd", and that it's dropped if the crowd's address has left
the list. Ed and Flo are still at that address, since a ZIP+4 code is compared by its first five digits, and the answer
was about them too. If Di's ZIP is `97301` all along, they do get two letters.

**Seen:** exit 0, and one letter to "Ed Kim and Flo Orr". It warns that "the list no longer has this address", which
isn't so, and which tells the secretary that there's nothing to do. The summary says `to check: 0 doubts`, and the new
`doubts.csv` has neither the answer nor a doubt, so later runs combine them without a word.

The same happens with an answer for `# 4` when those who remain have `Apt 4`. An answer is also dropped if a new export
adds ZIP+4 codes, or if a pair's first record leaves and the rest spell the address another way. In those two cases the
doubt does open again.

### Bug 2. An answer can put `Apt4` and `Apt5` in one letter, if they're in the street line
```text
Ann,Lee,1 Elm St Apt4,,Salem,OR,97301,
Bob,Lee,1 Elm St Apt5,,Salem,OR,97301,
```
Run it with `--check`, and answer the pair `first`.

**Right:** no pair, and two letters whatever the answers, by rule 2 of NOTES.md, which also says that "`Apt4` is `4`".
That's what happens with `Apt4` and `Apt5` under `Unit`, or with `Apt.4` and `Apt.5` in the street line.

**Seen:** they're offered as a pair, and the answer gives one letter to "Ann and Bob Lee" at `1 ELM ST APT4`, with
exit 0 and no warning. `Apt-4`, `Apt: 4` and `No. 4` do the same. A move from `1 Elm St Apt4` to `1 Elm St` isn't refused
either, so the label loses its apartment. It takes a mistaken answer, so it's the lesser bug.

### For the owner to decide
I tried each of these. They follow the rules as written, or the rules don't say, but they could hurt someone. None
gives a warning, and only those that say "held" show on the held list.

People share a letter who shouldn't:
- Apartments under `Lot`, or a wish under `Own copy`, aren't noticed.
- Two people who give no apartment share a letter, though a neighbor gives one. So do two at `5th Ave`.
- Ann's wish is lost if its row's name is `#REF!`, or if its row leaves out the apartment that her other row gives. That
  other row shares Bob's letter.
- `County Road #4` or `1 Broadway Tower #2`, with the same number as its unit, joins that line with no unit.
  `1 N. E St` joins `1 NE St`.
- An answer can join apartments `1-2` and `12`, or `1 Elm St 4B` and `1 Elm St 5C`, or `Space 4` and `Space 5` in the
  street line.

A letter or a label is wrong:
- A title of `N/A` gives "Dear N/A Lee", and an informal nickname of `none` gives "Dear none". Should those count as
  empty in a name, as they do in an address?
- `--only dues` chooses `0.00 USD`, and credits such as `-5` and `($5.00)`, so those people are told that they owe.
- Errors beyond the seven listed are mailed: "You owe #SPILL!", "You owe Err:502", and a unit of `#ERROR!`. So is
  `Apt #N/A`, and a ZIP of `0`, which is what a spreadsheet's lookup gives for an empty cell.
- `21341234` is printed without its 0, and doesn't join `02134-1234`.

Someone gets no letter:
- Mrs. John Lee is held as Mr. John Lee's duplicate. Someone who lives alone is held for a wish in their faulty row.
- In a list that's typed by hand, a bare `"` for the street in two rows running is one quoted cell, by the rules of CSV.
  The first person is mailed at `SALEM OR 97301 CY LEE`, and the second, Cy, is in no letter and isn't held. A list
  that a spreadsheet saved is safe.

Two smaller things:
- Without `--only`, a second `--answers` replaces the first.
- `--check` pairs every two namesakes on a rural route, as in `RR 1 Box 7`. 1,500 of them give 1,124,250 doubts.

## 2027-01-07, at c33d160
The code is as it was for the review above, so bugs 1 and 2 are still open. I read it, and ran the built program on
what that review left out:
- 55,296 spellings of 6,912 known addresses, with directions, initials, and apartments in each column. No two of those
  addresses were joined, but some were split, which led to bugs 3 and 4.
- An office's own abbreviations, odd names of enclosures, and lists with blank rows, CR endings or semicolons in cells.
- 400 drawn letters on small paper, with wide and accented characters, on one side and on two. Widths, footers, blank
  sides, sheets and the places of labels were all right.
- Odd `--out` folders and option values, and six runs into one folder at once, of which just one wrote it.
- 100,000 two-page letters, which took 11 s and 2.2 GB; a table of 100,000 abbreviations; a million empty rows.

There are five more bugs, and I found no panic. Each list has the headings
`First,Last,Street,Address 2,Unit,City,State,ZIP,Separate`, and any letter will do unless one is given.

### Bug 3. A space between initials splits an address, and a wish for separate mail is then lost
```text
Ann,Lee,12 N. W. A St,,,Salem,OR,97301,yes
Ann,Lee,12 N.W. A St,,,Salem,OR,97301,
Bob,Ray,12 N.W. A St,,,Salem,OR,97301,
```
**Right:** one letter to Ann and one to Bob, with row 3 held as a duplicate. That's what `12 N. W. Main St` and
`12 N.W. Main St` give. By rule 8 of NOTES.md, leaving out such a space never splits a household, and outside the
apartment "spaces between single letters don't count".

**Seen:** exit 0, no warning and nobody held. Ann gets one letter alone, and another to "Ann Lee and Bob Ray", against
rule 3. With no wish, a couple who spell it these two ways get two letters. `--check` does list them as a pair.

The same happens with `12 N. M. L. King Blvd` and `12 N. M.L. King Blvd`. It also happens with `P. O. Box 7` and
`P.O. Box 7` under `Address 2`, beside a street of `1 Elm St`, which is the likeliest case. NOTES.md counts that column
as the apartment, but rule 8 and the limits in README.md make no exception for it.

### Bug 4. One address is split by the column that its apartment is in
```text
Ann,Lee,1 Elm St Apt 4,Bldg 2,4,Salem,OR,97301,
Bob,Lee,1 Elm St Apt 4,Bldg 2,,Salem,OR,97301,
```
**Right:** one letter, at `1 ELM ST APT 4 BLDG 2`. NOTES.md says that "if a later column repeats the apartment, it's
printed once", as it is when `Bldg 2` comes before `Apt 4`.

**Seen:** two letters, and Ann's label has `1 ELM ST APT 4 BLDG 2 # 4`. `--check` finds no doubt.

```text
Ann,Lee,1 Elm St West Rear,,,Salem,OR,97301,
Bob,Lee,1 Elm St West,,Rear,Salem,OR,97301,
```
**Right:** one letter, as without `West`. NOTES.md says that `Rear` "may end the street line or be in a later column".

**Seen:** two letters, at `1 ELM ST WEST REAR` and `1 ELM ST W REAR`. `--check` does list this pair.

Both exit with 0 and no warning, and both lose a wish in the way that bug 3 does.

### Bug 5. A comma in an enclosure's name gains a space, which spoils an amount in every letter
```text
Hello
{enclose Ticket for the $1,000 raffle, 1 sheet}
```
**Right:** the letter ends with "Enclosure: Ticket for the $1,000 raffle", as it was typed.

**Seen:** "Enclosure: Ticket for the $1, 000 raffle", with exit 0. The packing list has it that way too.

### Bug 6. Two stray commas stop the whole run, if every row has a semicolon in a cell
Add the heading `Likes`.
```text
Ann,Lee,1 Elm St,,,Salem,OR,97301,,golf; tennis
Bob,Ray,2 Elm St, Apt 4,,,Salem,OR,97301,,golf; tennis
Cy,Orr,3 Elm St, Apt 4,,,Salem,OR,97301,,golf; tennis
```
**Right:** a letter to Ann, with the other two held for their number of cells, as NOTES.md says. With just one such
row, that row is held and the others are mailed.

**Seen:** exit 1 and nothing written. It blames line 1, where nothing is wrong: `the heading "First,Last,Street,…,Likes"
isn't one that this program knows`. A list of 29 people, with two such rows near its top, does the same.

### Bug 7. A page break leaves one line of a paragraph by itself, if no empty line parts the paragraphs
Use `--lines 10`, and a letter of `Hello` and then this indented line five times. On the default paper, it takes 28.
```text
    This paragraph is long enough to take two rows of the page when it is wrapped.
```
**Right:** the fourth paragraph goes whole on page 2. README.md says to type a paragraph on one line, and NOTES.md that
"a page break doesn't leave one line of a paragraph by itself".

**Seen:** its first row ends page 1, and "when it is wrapped." begins page 2. No word is lost.

### For the owner to decide
These follow the rules as written, or the rules don't say. I tried each, and none gives a warning.

A letter or a label is wrong:
- Columns headed `State/Province`, `Country/Region` or `PO Box` are left off the label. A letter for Australia goes to
  `PERTH 6000`, with no country.
- A duplicate's other cells are ignored. If only Ann's second row has dues, she's told that she's paid up, and the
  held list just says that the row has the same name and address.
- `{enclose Calendar, flat, 1 sheet}` takes `flat` for part of the name, so the calendar goes in a small envelope.
- `{nickname|first_name}`, meant as a fallback, prints the word "nickname". Another program's blanks, such as `[Name]`
  and `«First»`, are mailed as they are.
- A `Title` column of offices gives "Dear Treasurer Ray". A couple in one row, `John & Mary`, gets singular wording.
- Spoiled ZIP codes such as `9.73E+08`, `2134.0`, `#####` and `901` are mailed.

An answer outlives its people:
- After `first` for Ann Lee in apartment 4 and Bob Lee with none, a later export's Zed Lee with none is moved into
  Ann's letter. A crowd's `together` also covers three new strangers at that address. No doubt opens, and `people`
  still has the old names.

One household gets two letters:
- An overriding row doesn't reach the old abbreviation. With `street,Boulevard,BL`, `Elm Boulevard` no longer joins
  `Elm Blvd`. With `street,St,Street`, the two spellings swap, so `Elm St` is printed `ELM STREET`, and `Elm Street`
  `ELM ST`.
- These stay apart: `1 Elm St - Apt 4` or `1 Elm St (Apt 4)` and a unit of `4`; `12 A North Main St` and
  `12 A N Main St`; and a street with and without a zero-width joiner, though their labels look alike.

Smaller things:
- `--only "dues = 20"` leaves out `20.00`, and doesn't warn if another row has `20`.
- `--out .` in an empty folder exits with 3, saying "the path or the operation is invalid".
- A second `--abbreviations` replaces the first, without `--only`.
- 2,000 people with 16,000 empty columns, as a spreadsheet may save them, is a file of 32 MB but takes 4.5 GB with
  `--check`.
