// What the command makes of a letter's conditions, enclosures and empty lines.
import csv
import server/scenarios { CommandResult, read_file, write_file }
import ../main { with_tool }
import ./helpers {
  dues_headings, dues_letter, held_reasons, merge, refusal, usual_headings, write_inputs,
}

test "a member whose dues are saved as a hyphen isn't asked for them" with scenarios {
  with_tool(() => {
    headings = "First,Last,Street,Unit,City,ZIP,Separate,Dues"
    rows: List<Text> = [
      "Ann,Lee,1 Elm St,,Salem,97301,, $ -   ",
      "Bob,Lee,2 Elm St,,Salem,97301,,-",
      "Cy,Lee,3 Elm St,,Salem,97301,,$-",
      "Di,Lee,4 Elm St,,Salem,97301,,- €",
      "Ed,Lee,5 Elm St,,Salem,97301,,$20",
      "Flo,Lee,6 Elm St,,Salem,97301,,*",
      "Gil,Lee,7 Elm St,,Salem,97301,,-5",
    ]
    write_inputs(headings, rows, dues_letter)
    expect merge("--out out").stdout
      == "small (No. 10, folded in three): 4 letters to 4 people, 4 sheets\n"
        + "medium (6 x 9 in, folded in half): 3 letters to 3 people, 18 sheets\n"
        + "held back: 0 records\n"
    expect read_file("out/small-letters.txt")?.count("You are paid up.") == 4
  })
}

test "no letter says that someone owes #N/A, or None" with scenarios {
  with_tool(() => {
    headings = "First,Last,Street,Unit,City,ZIP,Separate,Dues,Notes"
    rows: List<Text> = [
      "Ann,Lee,1 Elm St,,Salem,97301,,#N/A,",
      "Bob,Lee,1 Elm St,,Salem,97301,,,",
      "Cy,Ray,2 Elm St,,Salem,97301,,None,#REF!",
      "Di,Orr,3 Elm St,,Salem,97301,,n/a,",
      "Ed,Fox,4 Elm St,,Salem,97301,,$20,",
      "#REF!,Fox,4 Elm St,,Salem,97301,,$20,",
    ]
    write_inputs(headings, rows, dues_letter)
    expect merge("--out out").stdout
      == "small (No. 10, folded in three): 2 letters to 2 people, 2 sheets\n"
        + "medium (6 x 9 in, folded in half): 1 letter to 1 person, 6 sheets\n"
        + "held back: 3 records\n"
    expect held_reasons() == [
      "2: the letter needs dues, which has a spreadsheet error in row 2",
      "3: the letter needs dues, which has a spreadsheet error in row 2",
      "7: first_name has #REF! in place of its value",
    ]
  })
}

test "a household is held if its blank has two values, or no paragraph is for it" with scenarios {
  with_tool(() => {
    rows: List<Text> = [
      "Ann,Lee,1 Elm St,,Salem,OR,97301,,$20,basic",
      "Bob,Lee,1 Elm St,,Salem,OR,97301,,$35,basic",
      "Cy,Ray,2 Elm St,,Salem,OR,97301,,,basic",
      "Di,Fox,3 Elm St,,Salem,OR,97301,,$20,patron",
      "Ed,Orr,4 Elm St,,Salem,OR,97301,,$20,basic",
      "Flo,Orr,4 Elm St,,Salem,OR,97301,,$20,basic",
    ]
    text = "\{if level = basic}\n\{greeting},\nYou \{owe|each owe} \{dues}.\n\{end}\n"
    write_inputs(dues_headings, rows, text)
    expect merge("-o out") == CommandResult {
      stdout: "small (No. 10, folded in three): 1 letter to 2 people, 1 sheet\nheld back: 4 records\n",
    }

    expect held_reasons() == [
      "2: the letter has one blank for dues, but its people's values differ",
      "3: the letter has one blank for dues, but its people's values differ",
      "4: the letter needs dues, which is empty in row 4",
      "5: none of the letter's paragraphs applies",
    ]
  })
}

test "a mistyped blank stops the run, even in a paragraph that nobody would get" with scenarios {
  with_tool(() => {
    text = "\{greeting},\n\{if several}\nYou owe \{dews}.\n\{end}\n"
    write_inputs(dues_headings, ["Ann,Lee,1 Elm St,,Salem,OR,97301,,,basic"], text)
    expect merge("-o out") == refusal(1, `letter.txt, line 3: the list has no column called "dews"`)
  })
}

test "a mistyped value in a condition gets a warning, and the mailing is written" with scenarios {
  with_tool(() => {
    headings = "First,Last,Street,Unit,City,ZIP,Separate,Dues,Level"
    rows: List<Text> = [
      "Ann,Lee,1 Elm St,,Salem,97301,,$0.00,patron",
      "Bob,Ray,2 Elm St,,Salem,97301,,0,basic",
      "Cy,Orr,3 Elm St,,Salem,97301,,$ -,basic",
      "Di,Fox,4 Elm St,,Salem,97301,,$20,basic",
      "Ed,Kim,5 Elm St,,Salem,97301,,,basic",
    ]
    text = "\{greeting},\n\{if level = patorn}\nThank you for your gift.\n\{end}\n"
      + "\{if dues = 0}\n\{enclose Handbook, 5 sheets}\n\{end}\n"
    write_inputs(headings, rows, text)
    expect merge("--out out") == CommandResult {
      stdout: "small (No. 10, folded in three): 2 letters to 2 people, 2 sheets\n"
        + "medium (6 x 9 in, folded in half): 3 letters to 3 people, 18 sheets\n"
        + "held back: 0 records\n",
      stderr: "mailmerge: letter.txt, line 2: warning: no record has \"patorn\" under level\n",
    }
  })
}

test "a value that only a held record has gets no warning, and a short row has none"
    with scenarios {
  with_tool(() => {
    headings = "First,Last,Street,Unit,City,ZIP,Separate,Level"
    rows: List<Text> = [
      "Cy",
      "Ann,Lee,,,,,,PATRON",
    ]
    write_inputs(headings, rows, "\{if level = patron}\n\{end}\n\{if level = }\n\{end}")
    expect merge("--out out").stderr
      == "mailmerge: letter.txt, line 3: warning: no record has \"\" under level\n"
  })
}

test "an enclosure with a singular and a plural stops the run" with scenarios {
  with_tool(() => {
    headings = "First,Last,Street,Unit,City,ZIP,Separate"
    rows: List<Text> = ["Ann,Lee,1 Elm St,,Salem,97301,"]
    write_inputs(headings, rows, "\{greeting},\n\{enclose Ballot|Ballots, 1 sheet}\n")
    expect merge("--out out")
      == refusal(1, `letter.txt, line 2: an enclosure has just one name, so leave out the |`)
    expect read_file("out/held.csv") is none
  })
}

test "an amount in an enclosure's name is printed as it was typed" with scenarios {
  with_tool(() => {
    write_inputs(usual_headings, ["Ann,Lee,1 Elm St,,Salem,OR,97301,"])
    write_file("letter.txt", "Hello\n\{enclose Ticket for the $1,000 raffle, 1 sheet}\n")
    expect merge("-o out").exit_code == 0
    expect read_file("out/small-letters.txt")?.lines()[2]
      == "Enclosure: Ticket for the $1,000 raffle"
    expect csv.rows(read_file("out/small-packing.csv") else "", ',')[1][4]
      == "Ticket for the $1,000 raffle"
  })
}

test "empty lines don't get a page of their own" with scenarios {
  with_tool(() => {
    write_inputs(usual_headings, ["Ann,Lee,1 Elm St,,Salem,OR,97301,"])
    write_file(
      "letter.txt",
      "{"\n".repeat(8)}Hello\n\{new page}\n{"\n".repeat(9)}Goodbye\n"
        + "\{enclose Ticket for the $1,000 raffle, 1 sheet}\n",
    )
    expect merge("-o out --lines 10").stdout
      == "small (No. 10, folded in three): 1 letter to 1 person, 3 sheets\nheld back: 0 records\n"
    sides = (read_file("out/small-letters.txt") else "").split('\u{c}')
    expect sides.map(side => side.cut('\n').0) == ["Hello", "Goodbye", ""]
  })
}

test "two-sided pages and a flat enclosure decide the envelopes" with scenarios {
  with_tool(() => {
    rows: List<Text> = [
      "Ann,Lee,1 Elm St,,Salem,OR,97301,,,basic",
      "Bob,Ray,2 Elm St,,Salem,OR,97301,,,basic",
      "Cy,Ray,2 Elm St,,Salem,OR,97301,,,basic",
      "Di,Ray,2 Elm St,,Salem,OR,97301,,,basic",
      "Ed,Fox,3 Elm St,,Salem,OR,97301,,,basic",
      "Flo,Fox,3 Elm St,,Salem,OR,97301,,,basic",
      "Gil,Fox,3 Elm St,,Salem,OR,97301,,,basic",
      "Hal,Fox,3 Elm St,,Salem,OR,97301,,,basic",
      "Ivy,Orr,4 Elm St,,Salem,OR,97301,,,patron",
    ]
    text = "\{greeting},\n\{each}\n\{new page}\nThe card of \{names}\n\{end}\n"
      + "\{if level = patron}\n\{enclose Calendar, 1 sheet, flat}\n\{end}\n"
    write_inputs(dues_headings, rows, text)
    expect merge("-o out --two-sided --small 2 --medium 3") == CommandResult {
      stdout: "small (No. 10, folded in three): 2 letters to 4 people, 3 sheets\n"
        + "medium (6 x 9 in, folded in half): 1 letter to 4 people, 3 sheets\n"
        + "large (9 x 12 in, flat): 1 letter to 1 person, 2 sheets\nheld back: 0 records\n",
    }
  })
}
