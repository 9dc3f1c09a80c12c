// These tests run the real main on a simulated machine.
import server/scenarios {
  CommandResult, check_all_or_nothing, check_concurrent, read_file, run_command, write_file,
}
import ./command/helpers {
  dues_headings, dues_letter, held_reasons, listed_doubts, merge, merge_with_answers, packed_labels,
  pair_row, plain_letter, refusal, usual_headings, write_inputs,
}

const members = """
  first_name,last_name,street,unit,city,postcode,separate
  Ann,Lee,1 Elm Gardens,,Troy,12180,
  Bob,Lee,1 Elm Gdns,,Troy,12180,
  Cy,Ray,,,Troy,12180,
  """

const letter = "\{greeting},\n\{new page}\nYour \{card is|cards are} here.\n"

// Runs a scene on a machine that has the command, a short list and a letter.
pub fn with_tool(scene: fn()) {
  scenarios.run(
    main,
    autostart: false,
    files: [("members.csv", members), ("letter.txt", letter)],
    scene,
  )
}

test "writes the batches and the held list, and says what it wrote" with scenarios {
  with_tool(() => {
    expect merge("--out out").stdout
      == "small (No. 10, folded in three): 2 letters to 2 people, 4 sheets\nheld back: 1 record\n"
    expect read_file("out/small-letters.txt")?.count("Your card is here.") == 2
    expect read_file("out/small-labels.txt")?.contains("1 ELM GARDENS") == true
    expect read_file("out/held.csv")
      == "\u{feff}row,name,reason\r\n4,Cy Ray,the address has no street\r\n"
  })
}

test "the paper and the envelopes can be chosen" with scenarios {
  with_tool(() => {
    expect merge("-o a --small 1").stdout.starts_with("medium")
    expect merge("-o b --small 1 --medium 1").stdout.starts_with("large")
    expect merge("-o c --small 1 --two-sided").stdout.starts_with("small")
    expect merge("-o d --width 40 --lines 12").exit_code == 0
    expect read_file("d/small-letters.txt")?.lines()[11].size == 40
    expect merge("-o e {each("--width 29", "--lines 9", "--small -1")}").exit_code == 2
  })
}

test "a mistake in an input stops the run before anything is written" with scenarios {
  with_tool(() => {
    expect run_command("nobody.csv letter.txt -o out")
      == refusal(2, "nobody.csv: no such file or folder")
    write_file("letter.txt", "Hello\n\{dues}")
    expect merge("-o out") == refusal(1, `letter.txt, line 2: the list has no column called "dues"`)
    write_file("members.csv", [0xff, 0xfe])
    expect merge("-o out") == refusal(1, "members.csv: save this file as UTF-8 text")
    expect read_file("out/held.csv") is none
  })
}

test "an earlier run's folder is left alone" with scenarios {
  with_tool(() => {
    expect merge("-o out").exit_code == 0
    expect merge("-o out --small 0")
      == refusal(3, "can't write out: it already exists, so choose a new folder")
    expect read_file("out/medium-letters.txt") is none
  })
}

test "two runs into one folder don't mix their letters" with scenarios {
  command = "members.csv letter.txt -o out"
  with_tool(() => check_concurrent(command, "{command} --small 0", busy: ["in progress"]))
}

test "whatever fails, the folder is whole or missing" with scenarios {
  with_tool(() => check_all_or_nothing("members.csv letter.txt -o out"))
}

test "--check lists each last name that's at two similar addresses" with scenarios {
  with_tool(() => {
    write_inputs(usual_headings, [
      "Ann,Lee,1 Elm St,4B,Salem,OR,97301,",
      "Bob,Lee,1 Elm St,4-B,Salem,OR,97301,",
      "Cy,Lee,1 Elm St,4A,Salem,OR,97301,",
      "Di,Ray,2 Main St,,Salem,OR,97301,",
      "Ed,RAY,2 Mian St,,Salem,OR,97301-1234,",
      "Flo,Orr,2 Main Ave,,Salem,OR,97301,",
      "Gil,Ray,2 Main St,,Salem,OR,97302,",
      "Hal,Fox,3 Oak St,No. 7,Salem,OR,97301,",
      "Ivy,Fox,3 Oak St Unit 7,,Salem,OR,97301,yes",
      "Jo,Fox,3 Oak St,,,OR,97301,",
      "Kit,Fox,33 Oak St,,Salem,OR,97301,",
    ])
    summary =
      "small (No. 10, folded in three): 10 letters to 10 people, 10 sheets\nheld back: 1 record\n"
    expect merge("-o out --check") == CommandResult { stdout: "{summary}to check: 3 doubts\n" }
    expect listed_doubts() == [
      `Lee,"1 ELM ST # 4B, SALEM OR 97301","1 ELM ST # 4-B, SALEM OR 97301",`
        + `"Ann Lee (row 2), Bob Lee (row 3)",`,
      `Ray,"2 MAIN ST, SALEM OR 97301","2 MIAN ST, SALEM OR 97301-1234",`
        + `"Di Ray (row 5), Ed RAY (row 6)",`,
      `Fox,"3 OAK ST NO 7, SALEM OR 97301","3 OAK ST UNIT 7, SALEM OR 97301",`
        + `"Hal Fox (row 9), Ivy Fox (row 10)",`,
    ]

    expect merge("-o plain") == CommandResult { stdout: summary }
    expect read_file("plain/doubts.csv") is none
    expect read_file("plain/small-letters.txt") == read_file("out/small-letters.txt")
  })
}

test "--check lists each household that may be strangers" with scenarios {
  with_tool(() => {
    write_inputs(usual_headings, [
      "Ann,Lee,1 Elm St,,Salem,OR,97301,",
      "Bob,Ray,1 Elm St,,Salem,OR,97301,",
      "Cy,Orr,1 Elm Street,,Salem,OR,97301,",
      "Di,Fox,2 Elm St,,Salem,OR,97301,",
      "Ed,Kim,2 Elm St,,Salem,OR,97301,",
      "Flo,Poe,2 Elm St Apt 4,,Salem,OR,97301,",
      "Gil,Day,3 Elm St,,Salem,OR,97301,",
      "Hal,Roe,3 Elm St,,Salem,OR,97301,",
      "Ivy,Ash,4 Elm St,,Salem,OR,97301,",
      "Jo,Bell,4 Elm St,,Salem,OR,97301,",
      "Kit,Cole,4 Elm St,,Salem,OR,97301,yes",
    ])
    expect merge("-o out --check").stdout
      == "small (No. 10, folded in three): 6 letters to 11 people, 6 sheets\n"
        + "held back: 0 records\nto check: 2 doubts\n"
    expect listed_doubts() == [
      `,"1 ELM ST, SALEM OR 97301",,"Ann Lee (row 2), Bob Ray (row 3), Cy Orr (row 4)",`,
      `,"2 ELM ST, SALEM OR 97301",,"Di Fox (row 5), Ed Kim (row 6)",`,
    ]
  })
}

test "answers close doubts and split crowds, and are repeated unless they're stale" with scenarios {
  with_tool(() => {
    write_inputs(usual_headings, [
      "Di,Fox,2 Elm St,,Salem,OR,97301,",
      "Ed,Fox,2 Elm St,,Salem,OR,97301-1234,",
      "Flo,Orr,3 Elm St,,Salem,OR,97301,",
      "Gil,Poe,3 Elm St,,Salem,OR,97301,",
      "Hal,Roe,3 Elm St,,Salem,OR,97301,",
      "Ivy,Roe,3 Ash St,,Salem,OR,97301,",
      "Jo,Poe,3 Ash St,,Salem,OR,97301,",
    ])
    kept: List<Text> = [
      `Roe,"3 Ash St, Salem OR 97301","3 ELM ST, SALEM OR 97301",Ivy and Hal,Apart`,
      `,"2 ELM ST, SALEM OR 97301-1234",,,apart`,
      `,"3 ELM ST, SALEM OR 97301",,,together`,
    ]
    expect merge_with_answers(kept + [`,"2 ELM ST, SALEM OR 97301",,,together`])
      == refusal(1, "answers.csv, line 5: line 3 has another answer to this doubt")
    expect read_file("out/held.csv") is none

    expect merge_with_answers(kept + [`,"4 ELM ST, SALEM OR 97301",,,apart`]) == CommandResult {
      stdout: "small (No. 10, folded in three): 4 letters to 7 people, 4 sheets\n"
        + "held back: 0 records\nto check: 1 doubt\n",
      stderr: "mailmerge: answers.csv, line 5: warning: "
        + "the list no longer has this address, so its answer is dropped\n",
    }

    expect listed_doubts()[0].starts_with("Poe,") and listed_doubts()[1..] == kept
  })
}

test "answers move people, and the new doubts.csv gives the same mailing again" with scenarios {
  with_tool(() => {
    write_inputs(usual_headings, [
      "Ann,Lee,1 Elm St,,Salem,OR,97301,",
      "Cy,Ray,1 Elm St,,Salem,OR,97301,",
      "Bob,Lee,1 Elm St,4,Salem,OR,97301,",
      "Di,Fox,2 Mian St,,Salem,OR,97301,",
      "Di,Fox,2 Main Street,,Salem,OR,97301-1234,",
      "Ed,Fox,2 Main St,,Salem,OR,97301,",
      "Flo,Kim,3 Oak St,,Salem,OR,97301,",
      "Gil,Orr,3 Oak St,,Salem,OR,97301,",
      "Hal,Poe,3 Oak St,,Salem,OR,97301,",
      "Ivy,Day,5 Ash St,,Salem,OR,97301,",
      "Jo,Day,5 Ash Ave,,Salem,OR,97301,",
    ])
    maps = "\{each}\n\{if unit}\n\{enclose Parking map, 3 sheets}\n\{end}\n\{end}\n"
    write_file("letter.txt", plain_letter + maps)
    expected = CommandResult {
      stdout: "small (No. 10, folded in three): 7 letters to 8 people, 7 sheets\n"
        + "medium (6 x 9 in, folded in half): 1 letter to 2 people, 7 sheets\n"
        + "held back: 1 record\nto check: 1 doubt\n",
    }

    expect merge_with_answers([
      pair_row("Lee", "1 ELM ST", "1 ELM ST # 4", "second"),
      pair_row("Fox", "2 MAIN ST", "2 MIAN ST", "First"),
      `,"3 OAK ST, SALEM OR 97301",,,apart`,
      pair_row("Day", "5 ASH ST", "5 ASH AVE", ""),
    ]) == expected
    expect packed_labels()[1] == "Di and Ed Fox\n2 MAIN ST\nSALEM OR 97301-1234"
    expect held_reasons() == ["6: row 5 has the same name and address"]

    expect merge("-o again --answers out/doubts.csv") == expected
    for name in ["doubts.csv", "held.csv", "small-letters.txt", "medium-letters.txt"] {
      expect read_file("again/{name}") == read_file("out/{name}")
    }
  })
}

test "no move gets round a wish for separate mail" with scenarios {
  with_tool(() => {
    write_inputs(usual_headings, [
      "Ann,Lee,1 Elm St,4-B,Salem,OR,97301,yes",
      "Ann,Lee,1 Elm St,4B,Salem,OR,97301,",
      "Bob,Lee,1 Elm St,4B,Salem,OR,97301,",
      "Cy,Ray,2 Mian St,,,OR,97301,yes",
      "Cy,Ray,2 Mian St,,Salem,OR,97301,",
      "Di,Ray,2 Main St,,Salem,OR,97301,",
      "Ed,Fox,Oak St,,Salem,OR,97301,yes",
      "Ed,Fox,3 Oak St,,Salem,OR,97301,",
      "Flo,Fox,3 Oak St,,Salem,OR,97301,",
    ])
    expect merge_with_answers([
      pair_row("Lee", "1 ELM ST # 4-B", "1 ELM ST # 4B", "second"),
      pair_row("Ray", "2 MIAN ST", "2 MAIN ST", "second"),
    ]).stdout
      == "small (No. 10, folded in three): 5 letters to 5 people, 5 sheets\n"
        + "held back: 4 records\nto check: 0 doubts\n"
    expect held_reasons() == [
      "3: row 2 has the same name and address",
      "5: the address has no city",
      "6: row 5 may be the same person, and doesn't agree to share a letter",
      "9: row 8 may be the same person, and doesn't agree to share a letter",
    ]
  })
}

test "a wish that may be at the rejected address reaches a namesake at the picked one"
    with scenarios {
  with_tool(() => {
    wish = each("1 Eml St,,,OR,97301", "1 Eml St,,Salme,OR,", ",,Salme,OR,97301", "Eml St,,Salme,,")
    write_inputs(usual_headings, [
      "Ann,Lee,{wish},pls",
      "Ann,Lee,1 Elm St,,Salem,OR,97301,",
      "Bob,Lee,1 Eml St,,Salme,OR,97301,",
    ])
    answer = `Lee,"1 ELM ST, SALEM OR 97301","1 EML ST, SALME OR 97301",,first`
    expect merge_with_answers([answer]).exit_code == 0
    expect held_reasons()[1..]
      == ["3: row 2 may be the same person, and doesn't agree to share a letter"]
    expect packed_labels() == ["Bob Lee\n1 ELM ST\nSALEM OR 97301"]
  })
}

test "a wish stays where it is if it gives another address, or its last name isn't moved"
    with scenarios {
  with_tool(() => {
    write_inputs(usual_headings, [
      "Ann,Lee,1 Eml St,,,OR,97301,yes",
      "Ann,Lee,1 Elm St,,Salem,OR,97301,",
      "Bob,Lee,1 Eml St,,Salem,OR,97301,",
      "Bob,Lee,1 Eml St,,,OR,97302,yes",
      "Cy,Ray,1 Eml St,,,OR,97301,yes",
      "Cy,Ray,1 Elm St,,Salem,OR,97301,",
    ])
    expect merge_with_answers([pair_row("Lee", "1 ELM ST", "1 EML ST", "first")]).exit_code == 0
    expect held_reasons().map(held => held.cut(':').0) == ["2", "3", "5", "6"]
    expect packed_labels() == ["Bob Lee and Cy Ray\n1 ELM ST\nSALEM OR 97301"]
  })
}

test "a move closes its family's other pairs, and an answer can't join two apartments"
    with scenarios {
  with_tool(() => {
    write_inputs(usual_headings, [
      "Ann,Lee,1 First Ave,,Salem,OR,97301,",
      "Bob,Lee,1 1st Ave,,Salem,OR,97301,",
      "Cy,Lee,1 Frist Ave,,Salem,OR,97301,",
      "Di,Fox,2 Elm St,,Salem,OR,97301,",
      "Ed,Kim,2 Elm St,,Salem,OR,97301,",
      "Flo,Orr,3 Elm St,,Salem,OR,97301,",
      "Gil,Poe,3 Elm St,,Salem,OR,97301,",
      "Hal,Roe,3 Elm St,,Salem,OR,97301,",
      "Ivy,Day,5 Ash St,,Salem,OR,97301,",
      "Jo,Day,5 Ash Ave,,Salem,OR,97301,",
      "Kit,Ray,6 Oak St,4,Salem,OR,97301,",
      "Lou,Ray,6 Oak St,5,Salem,OR,97301,",
    ])
    expect merge_with_answers([
      pair_row("Lee", "1 FIRST AVE", "1 1ST AVE", "first"),
      pair_row("Lee", "1 FIRST AVE", "1 FRIST AVE", "first"),
      `,"2 ELM ST, SALEM OR 97301",,,apart`,
      `,"3 ELM ST, SALEM OR 97301",,,together`,
      pair_row("Day", "5 ASH ST", "5 ASH AVE", "apart"),
      pair_row("Ray", "6 OAK ST # 4", "6 OAK ST # 5", "first"),
    ])
      == CommandResult {
        stdout: "small (No. 10, folded in three): 8 letters to 12 people, 8 sheets\n"
          + "held back: 0 records\nto check: 0 doubts\n",
        stderr: "mailmerge: answers.csv, line 7: warning: "
          + "the list no longer has this pair, so its answer is dropped\n",
      }
  })
}

test "answers that can't all be followed stop the run before anything is written" with scenarios {
  with_tool(() => {
    write_inputs(usual_headings, [
      "Ann,Lee,1 Elm St,,Salem,OR,97301,",
      "Bob,Lee,1 Elm St,4,Salem,OR,97301,",
      "Cy,Lee,1 Elm St,5,Salem,OR,97301,",
      "Di,Lee,1 Elm Ave,,Salem,OR,97301,",
    ])
    to_4 = pair_row("Lee", "1 ELM ST", "1 ELM ST # 4", "second")
    expect merge_with_answers([pair_row("Lee", "1 ELM ST", "1 ELM ST # 4", "first")]) == refusal(
      1,
      "answers.csv, line 2: this would move row 3 from an apartment to an address with none",
    )
    expect merge_with_answers([to_4, pair_row("Lee", "1 ELM ST", "1 ELM ST # 5", "second")])
      == refusal(1, "answers.csv, line 3: line 2 moves the same people to another address")
    expect merge_with_answers([to_4, pair_row("LEE", "1 ELM ST # 4", "1 ELM ST", "second")])
      == refusal(1, "answers.csv, line 3: line 2 has another answer to this doubt")
    expect merge_with_answers([to_4, pair_row("Lee", "1 ELM ST", "1 ELM AVE", "first")]) == refusal(
      1,
      "answers.csv, line 3: line 3 picks an address that line 2 rejects for the same last name",
    )
    expect merge_with_answers([
      to_4,
      pair_row("Lee", "1 ELM ST # 4", "1 ELM AVE", "first"),
      pair_row("Lee", "1 ELM ST", "1 ELM AVE", "apart"),
    ]) == refusal(1, "answers.csv, line 4: this pair is to stay apart, but lines 2 and 3 unite it")
    expect merge("-o out --answers lost.csv") == refusal(2, "lost.csv: no such file or folder")
    expect read_file("out/held.csv") is none
  })
}

test "a pair whose addresses are printed alike can be answered" with scenarios {
  with_tool(() => {
    write_inputs(usual_headings, [
      "Ann,Lee,1 Elm St,,Salem,OR,97301,",
      "Bob,Lee,1 Elm St,,Salem OR,,97301,",
    ])
    ran = merge_with_answers([pair_row("Lee", "1 ELM ST", "1 ELM ST", each("first", "second"))])
    expect ran.stdout.ends_with("to check: 0 doubts\n")
    expect packed_labels() == ["Ann and Bob Lee\n1 ELM ST\nSALEM OR 97301"]
  })
}

test "answers hold, and are repeated, after the spellings that they give have left the list"
    with scenarios {
  with_tool(() => {
    write_inputs(usual_headings, [
      "Ed,Kim,2 Elm St,,Salem,OR,97301,",
      "Flo,Orr,2 Elm St,,Salem,OR,97301,",
      "Gil,Poe,3 Oak St,Apt 4,Salem,OR,97301,",
      "Hal,Roe,3 Oak St Apt 4,,Salem,OR,97301,",
      "Ann,Lee,1 Mian St,,Salem,OR,97301-1111,",
      "Bob,Lee,1 Main St,,Salem,OR,97301-1111,",
    ])
    given: List<Text> = [
      `,"2 ELM ST, SALEM OR 97301-1234",,,apart`,
      `,"3 OAK ST # 4, SALEM OR 97301",,,apart`,
      pair_row("Lee", "1 MIAN ST", "1 MAIN ST", "second"),
    ]
    expect merge_with_answers(given) == CommandResult {
      stdout: "small (No. 10, folded in three): 5 letters to 6 people, 5 sheets\n"
        + "held back: 0 records\nto check: 0 doubts\n",
    }

    expect packed_labels()[4] == "Ann and Bob Lee\n1 MAIN ST\nSALEM OR 97301-1111"
    expect listed_doubts() == given
  })
}

test "an answer isn't for another apartment, or another postcode" with scenarios {
  with_tool(() => {
    write_inputs(usual_headings, [
      "Gil,Poe,3 Oak St,Unit 4,Salem,OR,97301,",
      "Hal,Roe,3 Oak St,Unit 4,Salem,OR,97301,",
      "Ivy,Day,3 Oak St,5,Salem,OR,97301,",
      "Jo,Ash,3 Oak St,5,Salem,OR,97301,",
      "Kit,Fox,3 Oak St,4,Salem,OR,97302,",
      "Lou,Ray,3 Oak St,4,Salem,OR,97302,",
    ])
    expect merge_with_answers([`,"3 OAK ST # 4, SALEM OR 97301",,,apart`]) == CommandResult {
      stdout: "small (No. 10, folded in three): 3 letters to 6 people, 3 sheets\n"
        + "held back: 0 records\nto check: 0 doubts\n",
      stderr: "mailmerge: answers.csv, line 2: warning: "
        + "the list no longer has this address, so its answer is dropped\n",
    }
  })
}

test "a pair that was printed alike keeps its answer when one side is respelled" with scenarios {
  with_tool(() => {
    write_inputs(usual_headings, [
      "Ann,Lee,1 Elm St,,Salem,OR,97301,",
      "Bob,Lee,1 Elm St,,Salem OR,,97301-1234,",
    ])
    expect merge_with_answers([pair_row("Lee", "1 ELM ST", "1 ELM ST", "second")]).stderr == ""
    expect packed_labels() == ["Ann and Bob Lee\n1 ELM ST\nSALEM OR 97301-1234"]
  })
}

test "rows that a move makes one person's are compared too" with scenarios {
  with_tool(() => {
    rows: List<Text> = [
      "Ann,Lee,1 Main St,,Salem,OR,97301,,,basic",
      "Ann,Lee,1 Mian St,,Salem,OR,97301,,$20,basic",
      "Bob,Lee,1 Mian St,,Salem,OR,97301,,,basic",
    ]
    write_inputs(dues_headings, rows, dues_letter)
    expect merge_with_answers([pair_row("Lee", "1 MAIN ST", "1 MIAN ST", "first")]).exit_code == 0
    expect held_reasons().map(held => held.cut(':').0) == ["2", "3"]
    expect packed_labels() == ["Bob Lee\n1 MAIN ST\nSALEM OR 97301"]
  })
}

test "apartments such as Apt4 and Apt5 at the end of a street line are no pair" with scenarios {
  with_tool(() => {
    write_inputs(usual_headings, [
      "Ann,Lee,1 Elm St Apt4,,Salem,OR,97301,",
      "Bob,Lee,1 Elm St Apt5,,Salem,OR,97301,",
      "Cy,Ray,2 Elm St Unit-4,,Salem,OR,97301,",
      "Di,Ray,2 Elm St Apt: 5,,Salem,OR,97301,",
      "Ed,Fox,3 Elm St No. 4,,Salem,OR,97301,",
      "Flo,Fox,3 Elm St No. 5,,Salem,OR,97301,",
      "Gil,Orr,4 Elm St Apt4,,Salem,OR,97301,",
      "Hal,Orr,4 Elm St,4,Salem,OR,97301,",
    ])
    expect merge_with_answers([pair_row("Lee", "1 ELM ST APT4", "1 ELM ST APT5", "first")])
      == CommandResult {
        stdout: "small (No. 10, folded in three): 8 letters to 8 people, 8 sheets\n"
          + "held back: 0 records\nto check: 1 doubt\n",
        stderr: "mailmerge: answers.csv, line 2: warning: "
          + "the list no longer has this pair, so its answer is dropped\n",
      }

    expect packed_labels()[3] == "Di Ray\n2 ELM ST APT: 5\nSALEM OR 97301"
  })
}

test "a move from Apt4 at the end of a street line to no apartment is refused" with scenarios {
  with_tool(() => {
    write_inputs(usual_headings, [
      "Ann,Lee,1 Elm St Apt4,,Salem,OR,97301,",
      "Bob,Lee,1 Elm St,,Salem,OR,97301,",
    ])
    expect merge_with_answers([pair_row("Lee", "1 ELM ST APT4", "1 ELM ST", "second")]) == refusal(
      1,
      "answers.csv, line 2: this would move row 2 from an apartment to an address with none",
    )
  })
}

test "respelling one side of a pair doesn't move a look-alike of the other" with scenarios {
  with_tool(() => {
    write_inputs(usual_headings, [
      "Ann,Lee,1 Elm Ave,,Salem,OR,97301-1234,",
      "Bob,Lee,1 Elm St NW,,Salem,OR,97301,",
      "Cy,Lee,1 Elm St,Apt NW,Salem,OR,97301,",
    ])
    expect merge_with_answers([pair_row("Lee", "1 ELM AVE", "1 ELM ST NW", "first")]).exit_code == 0
    expect packed_labels().map(label => label.lines()[0]) == ["Ann and Bob Lee", "Cy Lee"]
  })
}
