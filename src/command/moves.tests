// The moves that answers ask for, those that are refused, and the wishes that follow them.
import server/scenarios { CommandResult, read_file, write_file }
import ../main { with_tool }
import ./helpers {
  dues_headings, dues_letter, held_reasons, merge, merge_with_answers, packed_labels, pair_row,
  plain_letter, refusal, usual_headings, write_inputs,
}

test "answers move people, and the new doubts.csv gives the same mailing again" with scenarios {
  with_tool(() => {
    write_inputs(usual_headings, [
      "Ann,Lee,1 Elm St,,Salem,OR,97301,",
      "Cy,Ray,1 Elm St,,Salem,OR,97301,",
      "Bob,Lee,1 Elm St,4,Salem,OR,97301,",
      "Di,Fox,2 Mian St,,Salem,OR,97301,",
      "Di,Fox,2 Main Street,,Salem,OR,97301-1234,",
      "Ed,Fox,2 Main St,,Salem,OR,97301,",
      "Flo,Kim,3 Oak St,,Salem,OR,97301,",
      "Gil,Orr,3 Oak St,,Salem,OR,97301,",
      "Hal,Poe,3 Oak St,,Salem,OR,97301,",
      "Ivy,Day,5 Ash St,,Salem,OR,97301,",
      "Jo,Day,5 Ash Ave,,Salem,OR,97301,",
    ])
    maps = "\{each}\n\{if unit}\n\{enclose Parking map, 3 sheets}\n\{end}\n\{end}\n"
    write_file("letter.txt", plain_letter + maps)
    expected = CommandResult {
      stdout: "small (No. 10, folded in three): 7 letters to 8 people, 7 sheets\n"
        + "medium (6 x 9 in, folded in half): 1 letter to 2 people, 7 sheets\n"
        + "held back: 1 record\nto check: 1 doubt\n",
    }

    expect merge_with_answers([
      pair_row("Lee", "1 ELM ST", "1 ELM ST # 4", "second"),
      pair_row("Fox", "2 MAIN ST", "2 MIAN ST", "First"),
      `,"3 OAK ST, SALEM OR 97301",,,apart`,
      pair_row("Day", "5 ASH ST", "5 ASH AVE", ""),
    ]) == expected
    expect packed_labels()[1] == "Di and Ed Fox\n2 MAIN ST\nSALEM OR 97301-1234"
    expect held_reasons() == ["6: row 5 has the same name and address"]

    expect merge("-o again --answers out/doubts.csv") == expected
    for name in ["doubts.csv", "held.csv", "small-letters.txt", "medium-letters.txt"] {
      expect read_file("again/{name}") == read_file("out/{name}")
    }
  })
}

test "a move closes its family's other pairs, and an answer can't join two apartments"
    with scenarios {
  with_tool(() => {
    write_inputs(usual_headings, [
      "Ann,Lee,1 First Ave,,Salem,OR,97301,",
      "Bob,Lee,1 1st Ave,,Salem,OR,97301,",
      "Cy,Lee,1 Frist Ave,,Salem,OR,97301,",
      "Di,Fox,2 Elm St,,Salem,OR,97301,",
      "Ed,Kim,2 Elm St,,Salem,OR,97301,",
      "Flo,Orr,3 Elm St,,Salem,OR,97301,",
      "Gil,Poe,3 Elm St,,Salem,OR,97301,",
      "Hal,Roe,3 Elm St,,Salem,OR,97301,",
      "Ivy,Day,5 Ash St,,Salem,OR,97301,",
      "Jo,Day,5 Ash Ave,,Salem,OR,97301,",
      "Kit,Ray,6 Oak St,4,Salem,OR,97301,",
      "Lou,Ray,6 Oak St,5,Salem,OR,97301,",
    ])
    expect merge_with_answers([
      pair_row("Lee", "1 FIRST AVE", "1 1ST AVE", "first"),
      pair_row("Lee", "1 FIRST AVE", "1 FRIST AVE", "first"),
      `,"2 ELM ST, SALEM OR 97301",,,apart`,
      `,"3 ELM ST, SALEM OR 97301",,,together`,
      pair_row("Day", "5 ASH ST", "5 ASH AVE", "apart"),
      pair_row("Ray", "6 OAK ST # 4", "6 OAK ST # 5", "first"),
    ])
      == CommandResult {
        stdout: "small (No. 10, folded in three): 8 letters to 12 people, 8 sheets\n"
          + "held back: 0 records\nto check: 0 doubts\n",
        stderr: "mailmerge: answers.csv, line 7: warning: "
          + "the list no longer has this pair, so its answer is dropped\n",
      }
  })
}

test "rows that a move makes one person's are compared too" with scenarios {
  with_tool(() => {
    rows: List<Text> = [
      "Ann,Lee,1 Main St,,Salem,OR,97301,,,basic",
      "Ann,Lee,1 Mian St,,Salem,OR,97301,,$20,basic",
      "Bob,Lee,1 Mian St,,Salem,OR,97301,,,basic",
    ]
    write_inputs(dues_headings, rows, dues_letter)
    expect merge_with_answers([pair_row("Lee", "1 MAIN ST", "1 MIAN ST", "first")]).exit_code == 0
    expect held_reasons().map(held => held.cut(':').0) == ["2", "3"]
    expect packed_labels() == ["Bob Lee\n1 MAIN ST\nSALEM OR 97301"]
  })
}

test "answers that can't all be followed stop the run before anything is written" with scenarios {
  with_tool(() => {
    write_inputs(usual_headings, [
      "Ann,Lee,1 Elm St,,Salem,OR,97301,",
      "Bob,Lee,1 Elm St,4,Salem,OR,97301,",
      "Cy,Lee,1 Elm St,5,Salem,OR,97301,",
      "Di,Lee,1 Elm Ave,,Salem,OR,97301,",
    ])
    to_4 = pair_row("Lee", "1 ELM ST", "1 ELM ST # 4", "second")
    expect merge_with_answers([pair_row("Lee", "1 ELM ST", "1 ELM ST # 4", "first")]) == refusal(
      1,
      "answers.csv, line 2: this would move row 3 from an apartment to an address with none",
    )
    expect merge_with_answers([to_4, pair_row("Lee", "1 ELM ST", "1 ELM ST # 5", "second")])
      == refusal(1, "answers.csv, line 3: line 2 moves the same people to another address")
    expect merge_with_answers([to_4, pair_row("LEE", "1 ELM ST # 4", "1 ELM ST", "second")])
      == refusal(1, "answers.csv, line 3: line 2 has another answer to this doubt")
    expect merge_with_answers([to_4, pair_row("Lee", "1 ELM ST", "1 ELM AVE", "first")]) == refusal(
      1,
      "answers.csv, line 3: line 3 picks an address that line 2 rejects for the same last name",
    )
    expect merge_with_answers([
      to_4,
      pair_row("Lee", "1 ELM ST # 4", "1 ELM AVE", "first"),
      pair_row("Lee", "1 ELM ST", "1 ELM AVE", "apart"),
    ]) == refusal(1, "answers.csv, line 4: this pair is to stay apart, but lines 2 and 3 unite it")
    expect merge("-o out --answers lost.csv") == refusal(2, "lost.csv: no such file or folder")
    expect read_file("out/held.csv") is none
  })
}

test "a move from Apt4 at the end of a street line to no apartment is refused" with scenarios {
  with_tool(() => {
    write_inputs(usual_headings, [
      "Ann,Lee,1 Elm St Apt4,,Salem,OR,97301,",
      "Bob,Lee,1 Elm St,,Salem,OR,97301,",
    ])
    expect merge_with_answers([pair_row("Lee", "1 ELM ST APT4", "1 ELM ST", "second")]) == refusal(
      1,
      "answers.csv, line 2: this would move row 2 from an apartment to an address with none",
    )
  })
}

test "no move gets round a wish for separate mail" with scenarios {
  with_tool(() => {
    write_inputs(usual_headings, [
      "Ann,Lee,1 Elm St,4-B,Salem,OR,97301,yes",
      "Ann,Lee,1 Elm St,4B,Salem,OR,97301,",
      "Bob,Lee,1 Elm St,4B,Salem,OR,97301,",
      "Cy,Ray,2 Mian St,,,OR,97301,yes",
      "Cy,Ray,2 Mian St,,Salem,OR,97301,",
      "Di,Ray,2 Main St,,Salem,OR,97301,",
      "Ed,Fox,Oak St,,Salem,OR,97301,yes",
      "Ed,Fox,3 Oak St,,Salem,OR,97301,",
      "Flo,Fox,3 Oak St,,Salem,OR,97301,",
    ])
    expect merge_with_answers([
      pair_row("Lee", "1 ELM ST # 4-B", "1 ELM ST # 4B", "second"),
      pair_row("Ray", "2 MIAN ST", "2 MAIN ST", "second"),
    ]).stdout
      == "small (No. 10, folded in three): 5 letters to 5 people, 5 sheets\n"
        + "held back: 4 records\nto check: 0 doubts\n"
    expect held_reasons() == [
      "3: row 2 has the same name and address",
      "5: the address has no city",
      "6: row 5 may be the same person, and doesn't agree to share a letter",
      "9: row 8 may be the same person, and doesn't agree to share a letter",
    ]
  })
}

test "a wish that may be at the rejected address reaches a namesake at the picked one"
    with scenarios {
  with_tool(() => {
    wish = each("1 Eml St,,,OR,97301", "1 Eml St,,Salme,OR,", ",,Salme,OR,97301", "Eml St,,Salme,,")
    write_inputs(usual_headings, [
      "Ann,Lee,{wish},pls",
      "Ann,Lee,1 Elm St,,Salem,OR,97301,",
      "Bob,Lee,1 Eml St,,Salme,OR,97301,",
    ])
    answer = `Lee,"1 ELM ST, SALEM OR 97301","1 EML ST, SALME OR 97301",,first`
    expect merge_with_answers([answer]).exit_code == 0
    expect held_reasons()[1..]
      == ["3: row 2 may be the same person, and doesn't agree to share a letter"]
    expect packed_labels() == ["Bob Lee\n1 ELM ST\nSALEM OR 97301"]
  })
}

test "a wish with no city holds its namesake, and the rest of the family shares" with scenarios {
  with_tool(() => {
    write_inputs(dues_headings, [
      "Ann,Lee,1 Eml St,,,OR,97301,yes,,basic",
      "Ann,Lee,1 Elm St,,Salem,OR,97301,,,basic",
      "Bob,Lee,1 Eml St,,Salem,OR,97301,,,basic",
      "Cy,Lee,1 Elm St,,Salem,OR,97301,,,basic",
    ])
    expect merge_with_answers([pair_row("Lee", "1 ELM ST", "1 EML ST", "first")]) == CommandResult {
      stdout: "small (No. 10, folded in three): 1 letter to 2 people, 1 sheet\n"
        + "held back: 2 records\nto check: 0 doubts\n",
    }
  })
}

test "a wish stays where it is if it gives another address, or its last name isn't moved"
    with scenarios {
  with_tool(() => {
    write_inputs(usual_headings, [
      "Ann,Lee,1 Eml St,,,OR,97301,yes",
      "Ann,Lee,1 Elm St,,Salem,OR,97301,",
      "Bob,Lee,1 Eml St,,Salem,OR,97301,",
      "Bob,Lee,1 Eml St,,,OR,97302,yes",
      "Cy,Ray,1 Eml St,,,OR,97301,yes",
      "Cy,Ray,1 Elm St,,Salem,OR,97301,",
    ])
    expect merge_with_answers([pair_row("Lee", "1 ELM ST", "1 EML ST", "first")]).exit_code == 0
    expect held_reasons().map(held => held.cut(':').0) == ["2", "3", "5", "6"]
    expect packed_labels() == ["Bob Lee and Cy Ray\n1 ELM ST\nSALEM OR 97301"]
  })
}
