// The headings that the command refuses, and the records that it holds back.
import server/scenarios { CommandResult, read_file }
import ../main { with_tool }
import ./helpers {
  dues_headings, dues_letter, held_reasons, merge, packed_labels, refusal, write_inputs,
}

fn unknown_heading(heading: Str) -> CommandResult {
  refusal(
    1,
    "members.csv, line 1: the heading \"{heading}\" isn't one that this program knows. "
      + "If it's part of the address, rename it to unit, street or street_2. "
      + "If it asks for separate mail, rename it to separate. "
      + "If the list has that column already, merge the two. "
      + "If it's only for the letter, give it another name",
  )
}

const twice_listed_rows: List<Text> = [
  "Ann,Lee,1 Elm St,,Salem,OR,97301,,,basic",
  "Ann,Lee,1 Elm Street,,Salem,OR,97301,,$20,basic",
  "Bob,Lee,1 Elm St,,Salem,OR,97301,,,basic",
  "Cy,Ray,2 Main St,,Salem,OR,97301,,$20,basic",
  "Cy,Ray,2 Main Street,,Salem,OR,97301,,$20,patron",
  "Ed,Fox,3 Oak St,,Salem,OR,97301,,none,basic",
  "Ed,Fox,3 Oak St,,Salem,OR,97301,,None,basic",
]

test "apartments or wishes under an unknown heading stop the run" with scenarios {
  with_tool(() => {
    write_inputs("First,Last,Street,Apt #,City,ZIP,Separate,Unit", [
      "Ann,Lee,1 Elm St,4,Salem,97301,,",
      "Bob,Ray,1 Elm St,5,Salem,97301,,",
    ])
    expect merge("--out out") == unknown_heading("Apt #")
    write_inputs("First,Last,Street,Unit,City,ZIP,Separate mail?", [
      "Ann,Lee,1 Elm St,,Salem,97301,yes",
      "Bob,Ray,1 Elm St,,Salem,97301,",
    ])
    expect merge("--out out") == unknown_heading("Separate mail?")
    write_inputs("First,Last,Address 1,Address 2,Address3,Unit,City,ZIP,Separate", [
      "Ann,Lee,Oak Court,1 Elm St,Apt 1,,Salem,97301,",
      "Bob,Ray,Oak Court,1 Elm St,Apt 2,,Salem,97301,",
    ])
    expect merge("--out out") == unknown_heading("Address3")
    expect read_file("out/held.csv") is none
  })
}

test "an unknown heading is fine if it's empty, or only looks like one of those" with scenarios {
  with_tool(() => {
    write_inputs(
      "First,Last,Street,Address 3,Building,Apt,City,ZIP,Separate,Email address,Community",
      [
        "Ann,Lee,1 Elm St,,,4,Salem,97301,,ann@example.org,North",
        "Bob,Lee,1 Elm St,,,4,Salem,97301,,bob@example.org,North",
        "Cy,Ray,1 Elm St,,,5,Salem,97301,,,South",
      ],
    )
    expect merge("--out out") == CommandResult {
      stdout: "small (No. 10, folded in three): 2 letters to 3 people, 2 sheets\nheld back: 0 records\n",
    }
  })
}

test "the advice for a missing column is to rename the one that has its information"
    with scenarios {
  with_tool(() => {
    write_inputs("First,Last,Street,Door,City,ZIP,Separate", ["Ann,Lee,1 Elm St,4,Salem,97301,"])
    expect merge("--out out") == refusal(
      1,
      "members.csv, line 1: there is no unit column. If another column has that information, "
        + "rename it to unit. Add an empty one only if none has",
    )
  })
}

test "a street whose house numbers are in another column doesn't get one letter" with scenarios {
  with_tool(() => {
    write_inputs("First,Last,Street number,Street,Street 2,Unit,City,ZIP,Separate", [
      "Ann,Lee,1,Elm St,,,Salem,97301,",
      "Bob,Ray,2,Elm St,,,Salem,97301,",
      "Cy,Orr,,General Delivery,,,Salem,97301,yes",
      "Di,Fox,,Oak Court,1 Ash St,,Salem,97301,",
      "Ed,Fox,,Oak Court,1 Ash St,,Salem,97301,",
      "Flo,Kim,3,Elm St,,4,Salem,97301,",
    ])
    expect merge("--out out").stdout
      == "small (No. 10, folded in three): 2 letters to 3 people, 2 sheets\nheld back: 3 records\n"
    expect held_reasons() == [2, 3, 7].map(row => "{row}: the address has no house number")
  })
}

test "a stray comma doesn't lose a wish for separate mail" with scenarios {
  with_tool(() => {
    write_inputs("First,Last,Street,Unit,City,ZIP,Separate", [
      "Ann,Lee,1 Elm St, Apt 4,,Salem,97301,yes",
      "Ann,Lee,1 Elm St,4,Salem,97301,",
      "Bob,Lee,1 Elm St,4,Salem,97301,",
      "Cy,Lee,1 Elm St",
      "Cy,Lee,1 Elm St,4,Salem,97301,yes",
    ])
    expect merge("--out out").stdout
      == "small (No. 10, folded in three): 2 letters to 2 people, 2 sheets\nheld back: 3 records\n"
    expect held_reasons() == [
      "2: the row has 8 cells, but there are 7 columns",
      "3: row 2 may be the same person, and doesn't agree to share a letter",
      "5: the row has 3 cells, but there are 7 columns",
    ]
  })
}

test "ditto marks don't join strangers, and a unit of N/A doesn't split a couple" with scenarios {
  with_tool(() => {
    write_inputs("First,Last,Street,Unit,City,ZIP,Separate", [
      "Ann,Lee,1 Elm St,N/A,Salem,97301,",
      "Bob,Lee,1 Elm St,-,Salem,97301,",
      "Cy,Lee,1 Elm St,,Salem,97301,",
      `Di,Ray,2 Elm St,"""",Salem,97301,`,
      "Ed,Orr,2 Elm St,Unknown,Salem,97301,",
      "Flo,Kim,3 Elm St,,--,97301,",
      "Gil,Poe,4 Elm St,,Salem,same,",
      `Ivy,Fox,"""",,"""","""",yes`,
      "Ivy,Fox,5 Elm St,,Salem,97301,",
      "Jo,Fox,5 Elm St,,Salem,97301,",
    ])
    expect merge("--out out").stdout
      == "small (No. 10, folded in three): 2 letters to 4 people, 2 sheets\nheld back: 6 records\n"
    expect packed_labels()
      == ["Ann, Bob and Cy Lee\n1 ELM ST\nSALEM 97301", "Jo Fox\n5 ELM ST\nSALEM 97301"]
    expect held_reasons() == [
      `5: unit has " in place of its value`,
      "6: unit has Unknown in place of its value",
      "7: the address has no city",
      "8: postcode has same in place of its value",
      `9: street has " in place of its value`,
      "10: row 9 may be the same person, and doesn't agree to share a letter",
    ]
  })
}

test "someone whose rows disagree about their dues isn't told that they're paid up" with scenarios {
  with_tool(() => {
    write_inputs(dues_headings, twice_listed_rows, "We have you at \{street}.\n{dues_letter}")
    expect merge("-o out") == CommandResult {
      stdout: "small (No. 10, folded in three): 2 letters to 2 people, 2 sheets\n"
        + "medium (6 x 9 in, folded in half): 1 letter to 1 person, 6 sheets\n"
        + "held back: 4 records\n",
    }

    expect held_reasons() == [
      "2: row 3 has the same name and address, but differs in dues",
      "3: row 2 has the same name and address, but differs in dues",
      "6: row 5 has the same name and address",
      "8: row 7 has the same name and address",
    ]

    expect merge("-o owing --only dues") == CommandResult {
      stdout: "medium (6 x 9 in, folded in half): 2 letters to 2 people, 12 sheets\n"
        + "held back: 1 record\nnot chosen: 4 records\n",
    }
  })
}
