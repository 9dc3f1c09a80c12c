// The doubts that --check lists, and which of them an answer is about.
import server/scenarios { CommandResult, read_file }
import ../main { with_tool }
import ./helpers {
  dues_headings, listed_doubts, merge, merge_with_answers, packed_labels, pair_row, refusal,
  usual_headings, write_inputs,
}

test "--check lists each last name that's at two similar addresses" with scenarios {
  with_tool(() => {
    write_inputs(usual_headings, [
      "Ann,Lee,1 Elm St,4B,Salem,OR,97301,",
      "Bob,Lee,1 Elm St,4-B,Salem,OR,97301,",
      "Cy,Lee,1 Elm St,4A,Salem,OR,97301,",
      "Di,Ray,2 Main St,,Salem,OR,97301,",
      "Ed,RAY,2 Mian St,,Salem,OR,97301-1234,",
      "Flo,Orr,2 Main Ave,,Salem,OR,97301,",
      "Gil,Ray,2 Main St,,Salem,OR,97302,",
      "Hal,Fox,3 Oak St,No. 7,Salem,OR,97301,",
      "Ivy,Fox,3 Oak St Unit 7,,Salem,OR,97301,yes",
      "Jo,Fox,3 Oak St,,,OR,97301,",
      "Kit,Fox,33 Oak St,,Salem,OR,97301,",
    ])
    summary =
      "small (No. 10, folded in three): 10 letters to 10 people, 10 sheets\nheld back: 1 record\n"
    expect merge("-o out --check") == CommandResult { stdout: "{summary}to check: 3 doubts\n" }
    expect listed_doubts() == [
      `Lee,"1 ELM ST # 4B, SALEM OR 97301","1 ELM ST # 4-B, SALEM OR 97301",`
        + `"Ann Lee (row 2), Bob Lee (row 3)",`,
      `Ray,"2 MAIN ST, SALEM OR 97301","2 MIAN ST, SALEM OR 97301-1234",`
        + `"Di Ray (row 5), Ed RAY (row 6)",`,
      `Fox,"3 OAK ST NO 7, SALEM OR 97301","3 OAK ST UNIT 7, SALEM OR 97301",`
        + `"Hal Fox (row 9), Ivy Fox (row 10)",`,
    ]

    expect merge("-o plain") == CommandResult { stdout: summary }
    expect read_file("plain/doubts.csv") is none
    expect read_file("plain/small-letters.txt") == read_file("out/small-letters.txt")
  })
}

test "--check lists each household that may be strangers" with scenarios {
  with_tool(() => {
    write_inputs(usual_headings, [
      "Ann,Lee,1 Elm St,,Salem,OR,97301,",
      "Bob,Ray,1 Elm St,,Salem,OR,97301,",
      "Cy,Orr,1 Elm Street,,Salem,OR,97301,",
      "Di,Fox,2 Elm St,,Salem,OR,97301,",
      "Ed,Kim,2 Elm St,,Salem,OR,97301,",
      "Flo,Poe,2 Elm St Apt 4,,Salem,OR,97301,",
      "Gil,Day,3 Elm St,,Salem,OR,97301,",
      "Hal,Roe,3 Elm St,,Salem,OR,97301,",
      "Ivy,Ash,4 Elm St,,Salem,OR,97301,",
      "Jo,Bell,4 Elm St,,Salem,OR,97301,",
      "Kit,Cole,4 Elm St,,Salem,OR,97301,yes",
    ])
    expect merge("-o out --check").stdout
      == "small (No. 10, folded in three): 6 letters to 11 people, 6 sheets\n"
        + "held back: 0 records\nto check: 2 doubts\n"
    expect listed_doubts() == [
      `,"1 ELM ST, SALEM OR 97301",,"Ann Lee (row 2), Bob Ray (row 3), Cy Orr (row 4)",`,
      `,"2 ELM ST, SALEM OR 97301",,"Di Fox (row 5), Ed Kim (row 6)",`,
    ]
  })
}

test "apartments such as Apt4 and Apt5 at the end of a street line are no pair" with scenarios {
  with_tool(() => {
    write_inputs(usual_headings, [
      "Ann,Lee,1 Elm St Apt4,,Salem,OR,97301,",
      "Bob,Lee,1 Elm St Apt5,,Salem,OR,97301,",
      "Cy,Ray,2 Elm St Unit-4,,Salem,OR,97301,",
      "Di,Ray,2 Elm St Apt: 5,,Salem,OR,97301,",
      "Ed,Fox,3 Elm St No. 4,,Salem,OR,97301,",
      "Flo,Fox,3 Elm St No. 5,,Salem,OR,97301,",
      "Gil,Orr,4 Elm St Apt4,,Salem,OR,97301,",
      "Hal,Orr,4 Elm St,4,Salem,OR,97301,",
    ])
    expect merge_with_answers([pair_row("Lee", "1 ELM ST APT4", "1 ELM ST APT5", "first")])
      == CommandResult {
        stdout: "small (No. 10, folded in three): 8 letters to 8 people, 8 sheets\n"
          + "held back: 0 records\nto check: 1 doubt\n",
        stderr: "mailmerge: answers.csv, line 2: warning: "
          + "the list no longer has this pair, so its answer is dropped\n",
      }

    expect packed_labels()[3] == "Di Ray\n2 ELM ST APT: 5\nSALEM OR 97301"
  })
}

test "answers close doubts and split crowds, and are repeated unless they're stale" with scenarios {
  with_tool(() => {
    write_inputs(usual_headings, [
      "Di,Fox,2 Elm St,,Salem,OR,97301,",
      "Ed,Fox,2 Elm St,,Salem,OR,97301-1234,",
      "Flo,Orr,3 Elm St,,Salem,OR,97301,",
      "Gil,Poe,3 Elm St,,Salem,OR,97301,",
      "Hal,Roe,3 Elm St,,Salem,OR,97301,",
      "Ivy,Roe,3 Ash St,,Salem,OR,97301,",
      "Jo,Poe,3 Ash St,,Salem,OR,97301,",
    ])
    kept: List<Text> = [
      `Roe,"3 Ash St, Salem OR 97301","3 ELM ST, SALEM OR 97301",Ivy and Hal,Apart`,
      `,"2 ELM ST, SALEM OR 97301-1234",,,apart`,
      `,"3 ELM ST, SALEM OR 97301",,,together`,
    ]
    expect merge_with_answers(kept + [`,"2 ELM ST, SALEM OR 97301",,,together`])
      == refusal(1, "answers.csv, line 5: line 3 has another answer to this doubt")
    expect read_file("out/held.csv") is none

    expect merge_with_answers(kept + [`,"4 ELM ST, SALEM OR 97301",,,apart`]) == CommandResult {
      stdout: "small (No. 10, folded in three): 4 letters to 7 people, 4 sheets\n"
        + "held back: 0 records\nto check: 1 doubt\n",
      stderr: "mailmerge: answers.csv, line 5: warning: "
        + "the list no longer has this address, so its answer is dropped\n",
    }

    expect listed_doubts()[0].starts_with("Poe,") and listed_doubts()[1..] == kept
  })
}

test "answers hold, and are repeated, after the spellings that they give have left the list"
    with scenarios {
  with_tool(() => {
    write_inputs(usual_headings, [
      "Ed,Kim,2 Elm St,,Salem,OR,97301,",
      "Flo,Orr,2 Elm St,,Salem,OR,97301,",
      "Gil,Poe,3 Oak St,Apt 4,Salem,OR,97301,",
      "Hal,Roe,3 Oak St Apt 4,,Salem,OR,97301,",
      "Ann,Lee,1 Mian St,,Salem,OR,97301-1111,",
      "Bob,Lee,1 Main St,,Salem,OR,97301-1111,",
    ])
    given: List<Text> = [
      `,"2 ELM ST, SALEM OR 97301-1234",,,apart`,
      `,"3 OAK ST # 4, SALEM OR 97301",,,apart`,
      pair_row("Lee", "1 MIAN ST", "1 MAIN ST", "second"),
    ]
    expect merge_with_answers(given) == CommandResult {
      stdout: "small (No. 10, folded in three): 5 letters to 6 people, 5 sheets\n"
        + "held back: 0 records\nto check: 0 doubts\n",
    }

    expect packed_labels()[4] == "Ann and Bob Lee\n1 MAIN ST\nSALEM OR 97301-1111"
    expect listed_doubts() == given
  })
}

test "an answer isn't for another apartment, or another postcode" with scenarios {
  with_tool(() => {
    write_inputs(usual_headings, [
      "Gil,Poe,3 Oak St,Unit 4,Salem,OR,97301,",
      "Hal,Roe,3 Oak St,Unit 4,Salem,OR,97301,",
      "Ivy,Day,3 Oak St,5,Salem,OR,97301,",
      "Jo,Ash,3 Oak St,5,Salem,OR,97301,",
      "Kit,Fox,3 Oak St,4,Salem,OR,97302,",
      "Lou,Ray,3 Oak St,4,Salem,OR,97302,",
    ])
    expect merge_with_answers([`,"3 OAK ST # 4, SALEM OR 97301",,,apart`]) == CommandResult {
      stdout: "small (No. 10, folded in three): 3 letters to 6 people, 3 sheets\n"
        + "held back: 0 records\nto check: 0 doubts\n",
      stderr: "mailmerge: answers.csv, line 2: warning: "
        + "the list no longer has this address, so its answer is dropped\n",
    }
  })
}

test "an answer for a street that ends in NW isn't for apartment NW" with scenarios {
  with_tool(() => {
    write_inputs(dues_headings, [
      "Di,Fox,1 Elm Street Northwest,,Salem,OR,97301,,,basic",
      "Ed,Kim,1 Elm St N.W.,,Salem,OR,97301,,,basic",
      "Flo,Orr,1 Elm St,Apt NW,Salem,OR,97301,,,basic",
      "Gil,Orr,1 Elm St,Apt NW,Salem,OR,97301,,,basic",
      "Hal,Poe,1 Elm St,Apt NW,Salem,OR,97301,,,basic",
    ])
    expect merge_with_answers([`,"1 ELM ST NW, SALEM OR 97301",,,apart`]) == CommandResult {
      stdout: "small (No. 10, folded in three): 3 letters to 5 people, 3 sheets\n"
        + "held back: 0 records\nto check: 0 doubts\n",
    }
  })
}

test "a pair whose addresses are printed alike can be answered" with scenarios {
  with_tool(() => {
    write_inputs(usual_headings, [
      "Ann,Lee,1 Elm St,,Salem,OR,97301,",
      "Bob,Lee,1 Elm St,,Salem OR,,97301,",
    ])
    ran = merge_with_answers([pair_row("Lee", "1 ELM ST", "1 ELM ST", each("first", "second"))])
    expect ran.stdout.ends_with("to check: 0 doubts\n")
    expect packed_labels() == ["Ann and Bob Lee\n1 ELM ST\nSALEM OR 97301"]
  })
}

test "a pair that was printed alike keeps its answer when one side is respelled" with scenarios {
  with_tool(() => {
    write_inputs(usual_headings, [
      "Ann,Lee,1 Elm St,,Salem,OR,97301,",
      "Bob,Lee,1 Elm St,,Salem OR,,97301-1234,",
    ])
    expect merge_with_answers([pair_row("Lee", "1 ELM ST", "1 ELM ST", "second")]).stderr == ""
    expect packed_labels() == ["Ann and Bob Lee\n1 ELM ST\nSALEM OR 97301-1234"]
  })
}

test "respelling one side of a pair doesn't move a look-alike of the other" with scenarios {
  with_tool(() => {
    write_inputs(usual_headings, [
      "Ann,Lee,1 Elm Ave,,Salem,OR,97301-1234,",
      "Bob,Lee,1 Elm St NW,,Salem,OR,97301,",
      "Cy,Lee,1 Elm St,Apt NW,Salem,OR,97301,",
    ])
    expect merge_with_answers([pair_row("Lee", "1 ELM AVE", "1 ELM ST NW", "first")]).exit_code == 0
    expect packed_labels().map(label => label.lines()[0]) == ["Ann and Bob Lee", "Cy Lee"]
  })
}
