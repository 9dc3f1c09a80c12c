// Which spellings of an address share a letter, and how the command prints them.
import server/scenarios { CommandResult, read_file, write_file }
import ../main { with_tool }
import ./helpers { dues_headings, merge, packed_labels, refusal, usual_headings, write_inputs }

test "an office's own abbreviations bring a household together" with scenarios {
  with_tool(() => {
    write_file("short.csv", "kind,word,abbreviation\nstreet,Gardens,Gdns\n")
    expect merge("--out out --abbreviations short.csv").exit_code == 0
    expect read_file("out/small-letters.txt")?.count("Your cards are here.") == 1
  })
}

test "an office's abbreviation may have a period, and joins no neighbors" with scenarios {
  with_tool(() => {
    write_inputs(dues_headings, [
      "Ann,Lee,1 Elm Gardens,,Salem,OR,97301,,,basic",
      "Bob,Lee,1 Elm Gdns.,,Salem,OR,97301,,,basic",
      "Cy,Ray,2 Elm Gardens,,Salem,OR,97301,,,basic",
    ])
    write_file("ours.csv", "kind,word,abbreviation\nstreet,Gardens,Gdns\n")
    expect merge("--out mailing --abbreviations ours.csv") == CommandResult {
      stdout: "small (No. 10, folded in three): 2 letters to 3 people, 2 sheets\nheld back: 0 records\n",
    }

    expect merge("--out mailing")
      == refusal(3, "can't write mailing: it already exists, so choose a new folder")
  })
}

test "a period with no space after it doesn't spoil an address" with scenarios {
  with_tool(() => {
    write_inputs(usual_headings, [
      "Ann,Lee,12 N.Main St.,Apt.4,St.Paul,MN,55101,",
      "Bob,Lee,12 N. Main St.,Apt. 4,St. Paul,MN,55101,",
      "Cy,Ray,P.O.Box 12,,Salem,OR,97301,",
      "Di,Ray,PO Box 12,,Salem,OR,97301,",
      "Ed,Fox,5 Oak St.N.W.,Apt.1.2,Salem,OR,97301,",
      "Flo,Fox,5 Oak Street Northwest,1.2,Salem,OR,97301,",
      "Gil,Orr,5 Oak St NW,12,Salem,OR,97301,",
    ])
    expect merge("--out out").stdout
      == "small (No. 10, folded in three): 4 letters to 7 people, 4 sheets\nheld back: 0 records\n"
    expect packed_labels() == [
      "Ann and Bob Lee\n12 N MAIN ST APT 4\nST PAUL MN 55101",
      "Cy and Di Ray\nPO BOX 12\nSALEM OR 97301",
      "Ed and Flo Fox\n5 OAK ST NW APT 1.2\nSALEM OR 97301",
      "Gil Orr\n5 OAK ST NW # 12\nSALEM OR 97301",
    ]
  })
}

test "a space between initials doesn't split a household, or lose a wish" with scenarios {
  with_tool(() => {
    write_inputs("First,Last,Street,Address 2,Unit,City,State,ZIP,Separate", [
      "Ann,Lee,12 N. W. A St,,,Salem,OR,97301,yes",
      "Ann,Lee,12 N.W. A St,,,Salem,OR,97301,",
      "Bob,Ray,12 N.W. A St,,,Salem,OR,97301,",
      "Jo,Ray,12 NW A St,,,Salem,OR,97301,",
      "Cy,Fox,1 Elm St,P. O. Box 7,,Salem,OR,97301,",
      "Di,Fox,1 Elm St,P.O. Box 7,,Salem,OR,97301,",
      "Ed,Orr,12 N. M. L. King Blvd,,,Salem,OR,97301,",
      "Flo,Orr,12 N. M.L. King Blvd,,,Salem,OR,97301,",
      "Gil,Poe,5 S Park St,,,Salem,OR,97301,",
      "Hal,Roe,5 Spark St,,,Salem,OR,97301,",
    ])
    expect merge("--out out").stdout
      == "small (No. 10, folded in three): 6 letters to 9 people, 6 sheets\nheld back: 1 record\n"
    expect packed_labels().map(label => label.lines()[..2].join(": ")) == [
      "Ann Lee: 12 N W A ST",
      "Bob and Jo Ray: 12 NW A ST",
      "Cy and Di Fox: 1 ELM ST P O BOX 7",
      "Ed and Flo Orr: 12 N M L KING BLVD",
      "Gil Poe: 5 S PARK ST",
      "Hal Roe: 5 SPARK ST",
    ]
  })
}

test "a hyphen or a space between digits parts two addresses" with scenarios {
  with_tool(() => {
    write_inputs("First,Last,Street,Unit,City,ZIP,Separate", [
      "Ann,Lee,1-23 Elm St,,Salem,97301,",
      "Bob,Ray,12-3 Elm St,,Salem,97301,",
      "Cy,Orr,1 Elm St 1 2,,Salem,97301,",
      "Di,Fox,1 Elm St 12,,Salem,97301,",
    ])
    expect merge("--out out").stdout
      == "small (No. 10, folded in three): 4 letters to 4 people, 4 sheets\nheld back: 0 records\n"
  })
}

test "a ZIP+4 code doesn't split a household" with scenarios {
  with_tool(() => {
    write_inputs(usual_headings, [
      "Ann,Lee,1 Elm St,,Salem,OR,97301,",
      "Bob,Lee,1 Elm St,,Salem,OR,973011234,",
      "Cy,Lee,1 Elm St,,Salem,OR,97301 1234,",
      "Di,Lee,1 Elm St,,Salem,OR,97301 - 1234,",
      "Ed,Ray,1 Elm St,,Salem,OR,973021234,",
      "Flo,Orr,1 Elm St,4,Salem,OR,973011234,",
    ])
    expect merge("--out out").stdout
      == "small (No. 10, folded in three): 3 letters to 6 people, 3 sheets\nheld back: 0 records\n"
    expect packed_labels() == [
      "Ann, Bob, Cy and Di Lee\n1 ELM ST\nSALEM OR 97301",
      "Ed Ray\n1 ELM ST\nSALEM OR 973021234",
      "Flo Orr\n1 ELM ST # 4\nSALEM OR 973011234",
    ]
  })
}

test "a ZIP code that lost its leading zero doesn't split a household" with scenarios {
  with_tool(() => {
    write_inputs(usual_headings, [
      "Ann,Lee,1 Elm St,,Boston,MA,2134,",
      "Bob,Lee,1 Elm St,,Boston,MA,02134,",
      "Cy,Lee,1 Elm St,,Boston,Massachusetts,02134-1234,",
      "Di,Ray,1 Elm St,,Boston,MA,21340,",
    ])
    expect merge("--out out").stdout
      == "small (No. 10, folded in three): 2 letters to 4 people, 2 sheets\nheld back: 0 records\n"
    label = "Ann, Bob and Cy Lee\n1 ELM ST\nBOSTON MA 02134"
    expect packed_labels() == [label, "Di Ray\n1 ELM ST\nBOSTON MA 21340"]
    expect read_file("out/small-letters.txt")?.starts_with(label) == true
  })
}
