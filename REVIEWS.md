# Reviews

## 2027-01-07, at 9a1c6d1
I read the code and its claims, and ran the built program on:
- 1,500 drawn lists and letters, with drawn answers, and with and without `--only`. In each run that wasn't refused,
  every row was mailed or held once, nobody unchosen was mailed, the pages fitted, and the new `doubts.csv` gave the
  same mailing again.
- Answers against a changed list, odd last names in `doubts.csv`, many spellings of apartments, and odd conditions.
- Files with a byte-order mark, semicolons, tabs or stray quotes; a list that's cut short or pasted in twice; links,
  pipes, and the program's own output as its input.
- 100,000 people in one house, as one person, and in 100 MB; 30,000 namesakes with wishes; a letter of a million
  words. The slowest took 6 s.

There are two bugs, both with `--answers`. I found none in `--only`, and no panic. Any letter will do for these, and
each list has the headings `First,Last,Street,Unit,City,State,ZIP,Separate`.

### Bug 1. Strangers answered `apart` share a letter again when the first of them leaves the list
```text
Di,Fox,2 Elm St,,Salem,OR,97301-1234,
Ed,Kim,2 Elm St,,Salem,OR,97301,
Flo,Orr,2 Elm St,,Salem,OR,97301,
```
Run it with `--check`, and answer the crowd `apart`, which gives three letters. Then delete Di's row, and run it with
the same answers.

**Right:** two letters, with the answer repeated in the new `doubts.csv`. README.md says that answers survive a new
export, that `apart` holds "even if they're no longer a crowd", and that it's dropped if the crowd's address has left
the list. Ed and Flo are still at that address, since a ZIP+4 code is compared by its first five digits, and the answer
was about them too. If Di's ZIP is `97301` all along, they do get two letters.

**Seen:** exit 0, and one letter to "Ed Kim and Flo Orr". It warns that "the list no longer has this address", which
isn't so, and which tells the secretary that there's nothing to do. The summary says `to check: 0 doubts`, and the new
`doubts.csv` has neither the answer nor a doubt, so later runs combine them without a word.

The same happens with an answer for `# 4` when those who remain have `Apt 4`. An answer is also dropped if a new export
adds ZIP+4 codes, or if a pair's first record leaves and the rest spell the address another way. In those two cases the
doubt does open again.

### Bug 2. An answer can put `Apt4` and `Apt5` in one letter, if they're in the street line
```text
Ann,Lee,1 Elm St Apt4,,Salem,OR,97301,
Bob,Lee,1 Elm St Apt5,,Salem,OR,97301,
```
Run it with `--check`, and answer the pair `first`.

**Right:** no pair, and two letters whatever the answers, by rule 2 of NOTES.md, which also says that "`Apt4` is `4`".
That's what happens with `Apt4` and `Apt5` under `Unit`, or with `Apt.4` and `Apt.5` in the street line.

**Seen:** they're offered as a pair, and the answer gives one letter to "Ann and Bob Lee" at `1 ELM ST APT4`, with
exit 0 and no warning. `Apt-4`, `Apt: 4` and `No. 4` do the same. A move from `1 Elm St Apt4` to `1 Elm St` isn't refused
either, so the label loses its apartment. It takes a mistaken answer, so it's the lesser bug.

### For the owner to decide
I tried each of these. They follow the rules as written, or the rules don't say, but they could hurt someone. None
gives a warning, and only those that say "held" show on the held list.

People share a letter who shouldn't:
- Apartments under `Lot`, or a wish under `Own copy`, aren't noticed.
- Two people who give no apartment share a letter, though a neighbor gives one. So do two at `5th Ave`.
- Ann's wish is lost if its row's name is `#REF!`, or if its row leaves out the apartment that her other row gives. That
  other row shares Bob's letter.
- `County Road #4` or `1 Broadway Tower #2`, with the same number as its unit, joins that line with no unit.
  `1 N. E St` joins `1 NE St`.
- An answer can join apartments `1-2` and `12`, or `1 Elm St 4B` and `1 Elm St 5C`, or `Space 4` and `Space 5` in the
  street line.

A letter or a label is wrong:
- A title of `N/A` gives "Dear N/A Lee", and an informal nickname of `none` gives "Dear none". Should those count as
  empty in a name, as they do in an address?
- `--only dues` chooses `0.00 USD`, and credits such as `-5` and `($5.00)`, so those people are told that they owe.
- Errors beyond the seven listed are mailed: "You owe #SPILL!", "You owe Err:502", and a unit of `#ERROR!`. So is
  `Apt #N/A`, and a ZIP of `0`, which is what a spreadsheet's lookup gives for an empty cell.
- `21341234` is printed without its 0, and doesn't join `02134-1234`.

Someone gets no letter:
- Mrs. John Lee is held as Mr. John Lee's duplicate. Someone who lives alone is held for a wish in their faulty row.
- In a list that's typed by hand, a bare `"` for the street in two rows running is one quoted cell, by the rules of CSV.
  The first person is mailed at `SALEM OR 97301 CY LEE`, and the second, Cy, is in no letter and isn't held. A list
  that a spreadsheet saved is safe.

Two smaller things:
- Without `--only`, a second `--answers` replaces the first.
- `--check` pairs every two namesakes on a rural route, as in `RR 1 Box 7`. 1,500 of them give 1,124,250 doubts.
