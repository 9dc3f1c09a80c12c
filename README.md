# mailmerge: one letter per household

This command is for an office secretary who has a membership list and a letter to send. It writes one letter to each
household, with wording that fits one person or several. It sorts the letters by envelope size, and makes labels in the
same order. Anyone it can't write to goes on a held list, with the reason. Its abbreviations, envelopes and labels are
those of the US.

Run `stet build` in this folder to make `tmp/main`. Then give it a list and a letter:

```console
$ cat example/first/members.csv
First,Last,Street,Unit,City,State,ZIP,Separate,Dues
Ann,Lee,12 North Main Street,,Salem,OR,97301,,$20
Bob,Lee,12 N. Main St.,,Salem,OR,97301,,
Cy,Ray,4 Oak Avenue,2,Salem,OR,97301,,$35
Di,Fox,7 Mill Road,,Salem,OR,,,
$ cat example/first/letter.txt
{greeting},
Thank you for another year as {a member|members}.
{if dues}
Our books show that {names} still {owes|owe} {all dues}.
{end}
$ tmp/main example/first/members.csv example/first/letter.txt --out tmp/first
small (No. 10, folded in three): 2 letters to 3 people, 2 sheets
held back: 1 record
```

Ann and Bob spell their address differently, but they share a letter and a label. Di has no ZIP code, so she's held.

```console
$ head -n 3 tmp/first/small-letters.txt
Dear Ann and Bob Lee,
Thank you for another year as members.
Our books show that Ann Lee still owes $20.
$ head -n 4 tmp/first/small-labels.txt
                                    S1                                        S2
Ann and Bob Lee                           Cy Ray
12 N MAIN ST                              4 OAK AVE # 2
SALEM OR 97301                            SALEM OR 97301
$ cat tmp/first/held.csv
row,name,reason
5,Di Fox,the address has no postcode
```

[example/members.csv](example/members.csv) and [example/letter.txt](example/letter.txt) make a fuller mailing, with
titles, nicknames, enclosures and all three envelopes.

## Your first mailing

### 1. Save the list
Save it from your spreadsheet as CSV in UTF-8, with headings in the first row.
- It needs the columns `first_name`, `last_name`, `street`, `unit`, `city`, `postcode` and `separate`. Common headings
  such as Surname, Apt and ZIP work too.
- `unit` is the apartment, and `separate` says whether someone wants a letter of their own (yes, no or empty). Both have
  to be there even if they're empty. **If another column has that information, rename it,** or neighbors may share a
  letter. Only add an empty one if none has.
- It may have `title`, `suffix`, `nickname`, `greeting` (formal, informal or empty), `street_2`, `state` and `country`.
- Any other column is only for the letter. It's never part of the address.

People share a letter if they share an address, whatever their last names. **That includes two people who both give no
apartment,** so fill in any that are missing. Someone who's listed twice is written to once.

### 2. Write the letter
It's plain text. Type each paragraph on one line, and it will be wrapped. Braces are only for these:

| Within a line | Becomes |
|-|-|
| `{greeting}` | Dear Mr. and Mrs. Hale |
| `{address}` | The household's names and address, on several lines |
| `{names}`, `{count}` | Those who are addressed, and how many they are: Ann and Bob, two |
| `{is\|are}`, `card{\|s}` | The first form for one person, and the second for more |
| `{dues}` | That column's value. The household is held if it's empty for anyone addressed, or theirs differ |
| `{all dues}` | Each person's value: $20 and $35 |

| On a line of its own | Does |
|-|-|
| `{if dues}` … `{else}` … `{end}` | Addresses just those whose cell isn't empty, no, n, false, N/A, none or zero. The `{else}` part is optional, and is used if there's nobody |
| `{if level = patron}`, `{if not dues}`, `{if several}` | Other conditions |
| `{each}` … `{end}` | Addresses each person in turn |
| `{enclose Ballot, 1 sheet}` | Adds an enclosure. End it with `, flat` if it needs the large envelope. A `\|` in it is a mistake |
| `{new page}` | Starts a page |

### 3. Run the command
Name the list, the letter and an `--out` folder, as above. The folder has to be new or empty. If an input file has a
mistake, the command says where, and writes nothing.

| Option | Default | |
|-|-|-|
| `--width N`, `--lines N` | 65, 56 | The size of a page |
| `--two-sided` | | Two pages to a sheet, with each letter starting on a new one |
| `--small N`, `--medium N` | 5, 10 | The most sheets in each envelope, counting enclosures |
| `--abbreviations FILE` | | Rows that add to or override [the built-in table](src/abbreviations.csv), in its format |
| `--check` | | Also write `doubts.csv`, and count the open doubts in the summary |
| `--answers FILE` | | Follow the answers in a `doubts.csv` that you've filled in. It implies `--check` |
| `--only CONDITION` | | Write to [just the records that meet it](#writing-to-some-of-the-list) |

It exits with 0 if the mailing was written, even if records were held, 1 for a mistake in an input file,
2 for a wrong option or a file that can't be read, and 3 if the folder can't be written.

### 4. Check and print
Read `held.csv` first, to see which rows got no letter, and look over [the limits](#limits). The folder also has
three files for each size of envelope that's needed.

| File | What's in it |
|-|-|
| `small-letters.txt` | The letters, with a form feed after each page. Each page has its letter's code, such as S3 |
| `small-labels.txt` | Their labels, in the same order and with the same codes, 2 across and 7 down (4 x 1 1/3 in) |
| `small-packing.csv` | Each letter's label, rows in the list, pages, enclosures and sheets |
| `held.csv` | The row, name and reason of each record that was held back or wasn't chosen |
| `doubts.csv` | With `--check` or `--answers`, [the households that may be wrong](#doubts-and-answers) |

Print the `.txt` files in a fixed-width font, at 10 characters and 6 lines to the inch. Nothing has been tried on a real
printer, so try one sheet of labels on plain paper first.

## Writing to some of the list
`--only` takes a condition that's written and tested like a letter's: `dues`, `"not dues"` or `"level = patron"`.

```console
$ tmp/main example/first/members.csv example/first/letter.txt --out tmp/reminders --only dues
small (No. 10, folded in three): 2 letters to 2 people, 2 sheets
held back: 0 records
not chosen: 2 records
$ head -n 2 tmp/reminders/small-letters.txt
Dear Ann Lee,
Thank you for another year as a member.
```

The letters and labels are those that you'd get by deleting the other rows, so Ann now gets singular wording. There's
one exception: **a wish for separate mail still counts, even if its row is left out.** If that person has another row
that's chosen, they get a letter of their own.

- A record that isn't chosen is on the held list as `not chosen`, whatever its faults. These come last, with their own
  row numbers.
- A row with the wrong number of cells, or a spreadsheet error in that column, can't be tested. It alone is held for
  that, and counts as held back.
- Only a person's chosen rows are compared. If Ann has dues in one row and none in another, `--only dues` tells her that
  she owes, and `--only "not dues"` that she's paid up. Run it once without `--only` to find such rows.
- `--check` and `--answers` work on the whole list, so `doubts.csv` is the same. Records are chosen after the moves.
- A value that no record has gets a warning. Choosing nobody still exits with 0.
- `several`, a condition that a letter would refuse, and a second `--only` are wrong options.

## Doubts and answers
`--check` lists the households that may be wrong. Here a couple is split between apartments `4B` and `4-B`, and three
people who may be strangers share a letter.

```console
$ tmp/main example/doubtful/members.csv example/first/letter.txt --out tmp/checked --check
small (No. 10, folded in three): 3 letters to 5 people, 3 sheets
held back: 0 records
to check: 2 doubts
$ cat tmp/checked/doubts.csv
last_name,address,other_address,people,answer
Lee,"1 ELM ST # 4B, SALEM OR 97301","1 ELM ST # 4-B, SALEM OR 97301","Ann Lee (row 2), Bob Lee (row 3)",
,"2 ELM ST, SALEM OR 97301",,"Di Fox (row 4), Ed Kim (row 5), Flo Orr (row 6)",
```

Open `doubts.csv` in a spreadsheet, fill in its `answer` column, save it as CSV in UTF-8, and pass it to `--answers`.
[This copy](example/doubtful/answers.csv) answers `first` and `apart`, so the Lees share a letter and the others don't.

```console
$ tmp/main example/doubtful/members.csv example/first/letter.txt --out tmp/answered --answers example/doubtful/answers.csv
small (No. 10, folded in three): 4 letters to 5 people, 4 sheets
held back: 0 records
to check: 0 doubts
```

**Doubts are a guess.** They miss couples with different last names, and a typo in the house number or the
postcode. They come from records with no fault of their own, even those that another row or the letter holds.
- A **pair** is one last name at two addresses with the same postcode, and the same first run of digits before the
  city. If both have an apartment, those have to match in their letters and digits, ignoring one leading APT, UNIT,
  STE or NO.
- A **crowd** is a household with three or more last names. Two are enough if they give no apartment, and another
  address only differs from theirs by adding one.

| Answer, in any case | For a pair | For a crowd |
|-|-|-|
| `first`, `second` | Picks `address` or `other_address`. Every record with that last name at the other one, even a faulty one, takes the address cells of the pair's first record at the picked one | |
| `apart` | Leaves it alone | Everyone there gets their own letter, even if they're no longer a crowd |
| `together` | | Leaves it alone |
| Empty | Changes nothing | Changes nothing |

Giving someone the picked address is called a move. Duplicates, wishes for separate mail and crowds are found after the
moves, but a wish that applied to someone before still does. A doubt is open until it's answered, or either side of its
pair has moved.

Answers are matched by last name and address, and never by row, so they survive a new export of the list. Any
spelling that counts as the same address will do, such as `Apt 4` for `# 4`, or a ZIP code without its last four digits.
The new `doubts.csv` repeats them after the open doubts, so pass the latest one each time. If an answer's pair, or its
crowd's address, has left the list, it's dropped, and a warning on standard error gives its line.

These are mistakes, so the run names the line, writes nothing and exits with 1:
- a missing column, or an answer that's unknown or of the wrong kind;
- conflicting answers to one doubt;
- a move from an apartment to an address with none, or one that brings together apartments that don't match;
- moving the same people to two addresses, or both picking and rejecting an address for one last name;
- moves that unite a pair answered `apart`.

## Fine points
[NOTES.md](NOTES.md) has the remaining rules, such as just how addresses are tidied and whom a wish applies to.

### Headings
A heading that isn't one of the program's own stops the run if any record has something under it, and it
has either:
- the word apt, apartment, unit, suite, flat, building, bldg, floor, room, separate or separately; or
- the word address, addr or street, and also a digit.

A word is a whole run of letters, in any case, so `Apt #` and `Address3` stop the run, while `Community`
and `Email address` are fine. Rename the column to `unit`, `street`, `street_2` or `separate`, or merge it
into that column if you have one. If it's only for the letter, give it another name. In `street_2`, write
`Bldg 2` or `Floor 2`, since a bare `2` there is read as apartment 2.

### Addresses
**A record with no digit in `street` or `street_2` is held,** as having no house number, unless it asks for
separate mail. That's how to mail `General Delivery`. Any digit will do, so `5th Ave` and `Elm St Apt 4` slip
through. If house numbers have a column of their own, such as `Street number`, merge it into `street`.

**In every address column,** these aren't taken for part of an address. Each means the whole cell, in any case.
- `N/A`, `none`, or only hyphens or dashes, counts as empty.
- `unknown`, `same`, `ditto`, `?`, a double quote (straight or curly) or a spreadsheet error holds the record.

The spreadsheet errors are `#N/A`, `#REF!`, `#VALUE!`, `#NAME?`, `#NUM!`, `#NULL!` and `#DIV/0!`. One in any part
of a name holds the record. One that a blank would print, or a condition would test, holds the household.

Spaces between initials don't count, so `N. M. L. King Blvd` is `N. M.L. King Blvd`, and `P. O. Box 7` is `PO Box 7`.
Any word of one or two letters, or of consonants alone, is taken for initials, unless it's an abbreviation such as St or
Fl. Labels keep the spaces.

A four-digit postcode is compared as if it began with 0, since spreadsheets drop that. Labels and `{address}` print
the 0 only in CT, MA, ME, NH, NJ, RI and VT.

For doubts and answers, `Apt4`, `Apt-4`, `Apt: 4` and `No. 4` at the end of a street line count as they do under `unit`,
also with Unit, Ste or Suite. The number has to have a digit, or be one letter. It's still printed and grouped as
part of the street, so `1 Elm St Apt4` and a unit of `4` get two letters until you answer their pair.

### People who are listed twice
Someone who's listed twice is held if their rows disagree by more than case, in a column that's only for the letter
and that any of its blanks or conditions names. That's all of their sound rows, meaning those with no fault of their own,
after any moves. The reason gives the column and a row that differs. Others at their address still get their letter.

### Conditions
In a condition, a cell that's just a hyphen or a dash, alone or with one of $, £ or € on either side, counts as zero,
since spreadsheets save zero as `$ -`. Marks such as `x` and `*`, and amounts such as `-5`, count as set.
A blank still prints such a cell, or `N/A` or `none`, outside the address columns.

If no record has a condition's value, as with `{if level = patorn}`, a warning on standard error gives the line
and the value. The mailing is still written, and it still exits with 0.

## Limits
Most of these give no warning, so look through your list for them before you print.

### People share a letter who shouldn't
- Some headings aren't noticed. If the apartments are under `Lot`, `Space`, `Ste`, `Door` or `AptNo`, and `unit` is empty,
  neighbors share a letter. A wish for separate mail under `Own copy` is ignored.
- Two people who both give no apartment share a letter, even where others in their building give one. So do two at
  `5th Ave` with no house number. Fill in what's missing, mark them for separate mail, or answer their doubt.
- If someone is listed twice, their wish is lost when the two rows aren't taken for one person's. That happens if its
  row's name is spoiled, by `#REF!` or by a stray or lost comma, if it leaves out their apartment, or if the addresses
  are among the spellings that [stay apart](#a-household-gets-two-letters).
- `County Road #4` with a unit of `4` is taken for one apartment given twice, so it shares a letter with the same line
  and no unit. The same goes for `1 Broadway Tower #2` with a unit of `2`.
- The rule for initials also joins `N. E St` with `NE St`, `S Ox Rd` with `Sox Rd`, and `SE A St` with `Sea St`.
- A mistaken answer can join apartments `1-2`, `1.2` and `12`, since they match in their letters and digits. It can also
  join one that isn't found in its street line, as in `1 Elm St 4B`, `1 Elm St Space 4`, `1 Elm St Lot4` or
  `1 Elm St Apt-PH`, to any other.
- An answer outlives its people. After Bob Lee is moved to Ann Lee's address, a later export's Zed Lee at Bob's old one
  is moved too. A crowd's `together` also covers new strangers at that address. No new doubt is listed.

### A household gets two letters
- These spellings stay apart, unless `--check` lists them as a pair and you answer it:
  - `4B` and `4-B`, or `Suite 200` with and without a unit of `200`;
  - `2nd Floor` in the street line and in the unit column;
  - `1 Elm St West Rear`, and `1 Elm St West` with a unit of `Rear`;
  - `1 Elm St - Apt 4` or `1 Elm St (Apt 4)`, and `1 Elm St` with a unit of `4`;
  - North and N in a city, in `street_2`, or after a letter, as in `12 A North Main St`;
  - a street with and without a zero-width joiner, though their labels look alike.
- `1 Elm St Apt 4` with `Bldg 2` in `street_2` is two addresses if only one row repeats the `4` under `unit`. That row's
  label has the `4` twice, and `--check` finds no doubt.
- A ZIP+4 code that lost its leading 0, such as `21341234`, doesn't get it back, so it doesn't join `02134-1234`.
- The rule for initials misses those that are run together into a longer word with a vowel, or an abbreviation, beside
  another initial: `N. W.E.B.` isn't `N. W. E. B.`, and `N. D.R.` isn't `N. D. R.` It also leaves those that end the
  line, so `Apt A B` isn't `Apt AB`.
- A row in your own abbreviations doesn't reach the abbreviation that it replaces. With `street,Boulevard,BL`,
  `Elm Boulevard` no longer joins `Elm Blvd`, and with `street,St,Street` the two spellings swap.
- Some addresses can't be joined by an answer. `Suite4` doesn't match `4`. `Bldg 2 #4` and `Bldg 2 Apt 4` share a letter
  at one address, but don't match at two. `County Road No. 4` is taken for apartment 4, so a move from it to
  `County Road 4` is refused.
- `doubts.csv` doesn't show which column a word was in, so `1 ELM ST NW` may be a street or apartment NW, and `SALEM OR`
  may be all in the city's cell. An answer is for whichever the list prints just that way, or else for both, so an
  `apart` can part a household that it wasn't meant for.

### Someone gets no letter
- **A bare `"` in two rows can lose a person.** In a list that's typed by hand, the rules of CSV make one cell of all
  that's between the two marks. The first person's label is spoiled, and the second is in no letter and isn't on the held
  list. A list that a spreadsheet saved is safe.
- Mrs. John Lee is held as Mr. John Lee's duplicate.
- If someone is listed twice, and only a faulty record asks for separate mail, the sound record is held too, even if they
  live alone.
- `--only "dues = 20"` leaves out `20.00`, and doesn't warn if another row has `20`.
- If every row has a semicolon in a cell, two rows with a stray comma can stop the whole run, where they should just be
  held. The message wrongly blames the headings in line 1.

### A letter or a label is wrong
- Columns with headings such as `Country/Region`, `State/Province` or `PO Box` are left off the label. Rename them.
- `N/A` and `none` aren't taken for empty in a name, so they give "Dear N/A Lee" or "Dear none". A `Title` column of
  offices gives "Dear Treasurer Ray", and a couple in one row, such as `John & Mary`, gets singular wording.
- Only the seven spreadsheet errors above are noticed, and only as a whole cell. `#SPILL!`, `#ERROR!`, `Err:502` and
  `Apt #N/A` are mailed.
- Spoiled ZIP codes, such as `0`, `901`, `2134.0`, `9.73E+08`, `#####` and `21341234`, are mailed without being mended.
- `0.00 USD`, and credits such as `-5` and `($5.00)`, count as set. So `{if dues}` and `--only dues` tell those people
  that they owe.
- Another program's blanks, such as `[Name]` and `«First»`, are mailed as they are. `{nickname|first_name}` isn't a
  fallback, and prints one of those two words.
- `{enclose Calendar, flat, 1 sheet}` takes `flat` for part of the name, so the calendar may go in a small envelope.
- A page break can leave one line of a paragraph by itself, if no empty line parts it from the paragraph beside it.

### Running the command
- Without `--only`, a second `--answers` or `--abbreviations` replaces the first. `--out .` fails, even in an empty folder.
- A list of 100,000 people takes one to four seconds, depending on the machine, and 400 MB. With 50,000 answers, it takes
  up to about six seconds and 750 MB. Longer letters take more.
- Empty columns take memory too, so 2,000 people with 16,000 of them take 4.5 GB with `--check`.
- `--check` pairs every two namesakes on one rural route, as in `RR 1 Box 7`, so 1,500 of them give over a million doubts.

## What's proved, and what's tested
What's proved holds for every input, while what's tested has only been tried on some. This is how far each promise of
[SPEC.md](SPEC.md) goes:

- **Everyone is in exactly one letter, or on the held list with a reason.** This is proved of every record that was read.
  Reading the file is only tested, and [a bare `"`](#someone-gets-no-letter) can lose a person there.
- **People in different apartments are never combined.** It's proved that everyone in a letter has the same tidied
  address and apartment, after any moves. It's only tested that tidying keeps different apartments different.
- **People who asked for separate mail are never combined.** This is proved of the record that asks, and of any other
  that's taken for the same person's. Which names and addresses count as the same is only tested.
- **No letter goes out with an unfilled blank.** This is proved of each blank that was found in the letter. Finding the
  blanks is only tested.
- **Labels follow the letters' order exactly.** It's proved that each batch's labels are listed in its letters' order,
  with the same codes. Placing them on their sheets is only tested.

The proofs begin with the list's cells, the letter's paragraphs and the answers once they've been read, and end with each
letter's pages and label. They're about runs that finish, and don't rule out a crash. Three gaps apply to all that
follows:
- Reading the input files and the options, and writing the output files, are only tested.
- Which names count as one person's, and whether a cell counts as set or equal, are only tested.
- Most rules are proved of the list as the moves leave it, and of the records that `--only` chooses. It's only tested that
  the mailing gets just that list, with your condition, the wishes from before the moves, and the addresses that you
  answered `apart`.

### Who is held
It's proved that a held record's reason is true, and that a record with a fault is never mailed. Nobody is mailed if their
sound rows differ in a column that's compared, or with a ditto mark or the like in their address. No cell that's one of
the seven spreadsheet errors is in a mailed name or address, fills a blank or is tested by a letter's condition.

It's only tested that those marks and errors are recognized, that the right columns are compared, and that duplicates are
found and the first is kept. Which texts count as the same, which reason is given if several are true, and its wording,
are only tested too.

### Who shares a letter
It's proved that each person's name, address, wishes and values come from their own record, under the right headings. All
who are mailed at one address share a letter, unless a wish keeps them out of it, or the address is answered `apart`, when
nobody does. Everyone who shares one has a digit in `street` or `street_2`, and a `separate` cell that's empty or a plain
no. Any other record with their name has to agree too, unless it gives another address. A row with the wrong number of
cells never agrees. Such a row, or one with a ditto mark or the like, counts as giving no address.

It's also proved that two tidied addresses only count as the same if they have the same words in the same order, apart
from:
- the table's abbreviations, `#` for `APT`, and an `APT` where the apartment begins;
- spaces between single letters outside the apartment, and between words that may be initials, except before the last;
- a postcode's spaces, the end of a ZIP+4 code, or a 0 before four digits.

Tidying itself is only tested, including which words are shortened, when that `APT` is kept, where a postcode's 0 is
printed, and that spellings of one address do count as the same. So are recognizing the headings and a digit, emptying a
cell such as `N/A`, and reading the name of a row with the wrong number of cells.

### What's in the envelope
It's proved that, apart from spacing, a letter has just the lines that its `{if}` and `{each}` choose, in order, and then
the note of its enclosures. Each blank has the values of those whom its line addresses, or the first member's for an
address column, and none is empty or has a brace. `{is|are}` is singular for just one person, and the informal style is
only chosen if everyone asked for it. No page is blank or has too many lines. A letter has just the enclosures that were
chosen for it, and is in the batch of the smallest envelope that holds its pages and enclosures. Its label has its own
household's names, or the first and "and household", and then the whole tidied address, in at most six lines.

The words of `{greeting}`, `{names}`, `{count}`, `{address}`, the note and a label's names are only tested, as is that a
label has all the names if they fit. It's only tested that rows fit the width, and that words aren't joined or needlessly
split. Where pages break, and so how many there are, is only tested, along with footers and blank sides.

### With answers
It's proved that everyone is mailed at their own address, unless a `first` or `second` names their last name and that
address, and picks the one that they get. A move changes no name and no `separate` cell. Nobody shares a letter if a wish
applied to them before the moves. With no answers, `--check` gives the same letters and held list as a plain run.

People from different addresses never share a letter if an apartment was found for each, and those don't match. That's
checked on every run that moves anyone, and a move that would break it is refused. Finding the apartments, and which ones
match, are only tested.

It's only tested which doubts are listed, which names and addresses an answer is about, and which answers are refused, kept
or dropped. It's also only tested that an answer needs a pair and does move its people, that they keep their other values,
such as dues, and that a wish reaches the picked address from one that was rejected.

### With `--only`
It's proved that no letter or label is for anyone whose cells don't meet the condition, or can't be tested. The letters are
made from just the chosen records, and someone who asked for separate mail never shares one, even if they asked in a row
that's left out. A record that's `not chosen` doesn't meet the condition, and one that's held as untestable really is.

It's only tested that the condition is read rightly and applied after the moves, that the files are otherwise just what
deleting the other rows would give, and that `doubts.csv` is the same. The held list's order, the summary, the warning, and
whether a wish from before the moves holds someone or gives them their own letter, are only tested too.

### The tests
The tests run the command on drawn lists, letters and paper, with duplicates, faulty records and two-sided printing, and
compare every word of its letters, labels, lists and warnings with [a simple model](src/model.tests).
[Another](src/doubts_model.tests) gives the doubts, households and held rows for drawn lists and answers. Both are run with
and without `--only`, which is also compared with really deleting the other rows. Other tests check that the folder is
whole or missing after a crash or a disk failure, and scripts run lists of 100,000 people and this page's examples.

To check it all, run `stet prove --thorough` and then `stet test --thorough --scripts`.
