// Writing to some of the list, with --only.
import server/scenarios { CommandResult, read_file, write_file }
import ../main { with_tool }
import ./helpers {
  doubt_headings, dues_headings, held_reasons, merge, merge_with_answers, packed_labels, pair_row,
  refusal, write_inputs,
}

const owing_letter = "\{address}\n\n\{greeting},\n\nYou \{owe|each owe} \{dues}.\n"
  + "\{if several}\n\{enclose Family form, 5 sheets}\n\{end}\n"

const owing_rows: List<Text> = [
  "Ann,Lee,1 Elm St,,Salem,OR,97301,,$20,basic",
  "Bob,Lee,1 Elm Street,,Salem,OR,97301,,,Patron",
  "Cy,Ray,2 Main St,,Salem,OR,97301,,$20,patron",
  "Di,Ray,2 Main St,,Salem,OR,97301,,$20,patron",
  "Ed,Fox,3 Oak St,,Salem,OR,97301,,$ -,patron",
  "Flo,Orr,4 Ash St,,Salem,OR,97301,,$35,patron",
]

test "--only writes to those who owe, and doesn't greet a spouse who has paid" with scenarios {
  with_tool(() => {
    write_inputs(dues_headings, owing_rows, owing_letter)
    expect merge("-o out --only dues") == CommandResult {
      stdout: "small (No. 10, folded in three): 2 letters to 2 people, 2 sheets\n"
        + "medium (6 x 9 in, folded in half): 1 letter to 2 people, 6 sheets\n"
        + "held back: 0 records\nnot chosen: 2 records\n",
    }

    expect read_file("out/small-letters.txt")?.contains("Dear Ann Lee,\n\nYou owe $20.") == true
    expect read_file("out/held.csv")
      == "\u{feff}row,name,reason\r\n3,Bob Lee,not chosen\r\n6,Ed Fox,not chosen\r\n"
  })
}

test "--only can compare a value, and can choose everybody or nobody" with scenarios {
  with_tool(() => {
    write_inputs(dues_headings, owing_rows)
    expect merge(`-o a --only "level = patron"`) == CommandResult {
      stdout: "small (No. 10, folded in three): 4 letters to 5 people, 4 sheets\n"
        + "held back: 0 records\nnot chosen: 1 record\n",
    }

    expect merge("-o b --only level").stdout == merge("-o c").stdout + "not chosen: 0 records\n"
    expect merge(`-o d --only "not level"`)
      == CommandResult { stdout: "held back: 0 records\nnot chosen: 6 records\n" }
  })
}

test "those not chosen come last whatever their faults, unless they can't be tested"
    with scenarios {
  with_tool(() => {
    rows: List<Text> = [
      "Ann,Lee,1 Elm St,,Salem,OR,97301,,,basic",
      "Ann,Lee,1 Elm St,,Salem,OR,97301,,$20,basic",
      "Ann,Lee,1 Elm Street,,Salem,OR,97301,,$20,basic",
      "Cy,Ray,2 Main St,,,OR,97301,,0,basic",
      "Di,Fox,3 Oak St,,,OR,97301,,$20,basic",
      "Ed,Kim,4 Ash St,,Salem,OR,97301,,#N/A,basic",
      "Flo,Kim,4 Ash St,,Salem,OR,97301,,$35,basic",
      "Gil,Orr,5 Fir St,,Salem,OR,97301,,,basic,extra",
    ]
    write_inputs(dues_headings, rows, owing_letter)
    expect merge("-o out --only dues").stdout
      == "small (No. 10, folded in three): 2 letters to 2 people, 2 sheets\n"
        + "held back: 4 records\nnot chosen: 2 records\n"
    expect held_reasons() == [
      "4: row 3 has the same name and address",
      "6: the address has no city",
      "7: dues has a spreadsheet error, so --only can't test it",
      "9: the row has 11 cells, but there are 10 columns",
      "2: not chosen",
      "5: not chosen",
    ]
  })
}

test "a mistyped value in --only gets a warning, and the mailing is written" with scenarios {
  with_tool(() => {
    write_inputs(dues_headings, owing_rows)
    expect merge(`-o out --only "not level = patorn"`) == CommandResult {
      stdout: "small (No. 10, folded in three): 4 letters to 6 people, 4 sheets\n"
        + "held back: 0 records\nnot chosen: 0 records\n",
      stderr: "mailmerge: --only: warning: no record has \"patorn\" under level\n",
    }
  })
}

test "a wrong condition is a wrong option" with scenarios {
  with_tool(() => {
    write_inputs(dues_headings, owing_rows)
    expect merge("-o out --only dews")
      == refusal(2, `--only "dews": the list has no column called "dews"`)
    expect merge("-o out --only several")
      == refusal(2, `--only "several": several is about a household, and not a record`)
    expect merge(`-o out --only ""`)
      == refusal(2, `--only "": expected a condition such as dues, with no braces or |`)
    expect merge("-o out --only dues --only level")
      == refusal(2, "--only was given twice (see --help)")
    expect read_file("out/held.csv") is none
  })
}

test "doubts and answers are about the whole list, and records are chosen after the moves"
    with scenarios {
  with_tool(() => {
    write_inputs(dues_headings, [
      "Ann,Lee,1 Elm St,4B,Salem,OR,97301,,$20,",
      "Bob,Lee,1 Elm St,4-B,Salem,OR,97301,,$20,",
      "Cy,Ray,2 Main St,,Salem,OR,97301,,,",
      "Di,Ray,2 Mian St,,Salem,OR,97301,,$20,",
      "Ed,Fox,3 Oak St,,Salem,OR,97301,,$20,",
      "Flo,Kim,3 Oak St,,Salem,OR,97301,,$20,",
      "Gil,Orr,3 Oak St,,Salem,OR,97301,,,",
      "Ivy,Day,5 Ash St,,Salem,OR,97301,,,",
      "Jo,Day,5 Ash Ave,,Salem,OR,97301,,,",
    ])
    _ = merge_with_answers([
      pair_row("Lee", "1 ELM ST # 4B", "1 ELM ST # 4-B", "first"),
      pair_row("Ray", "2 MAIN ST", "2 MIAN ST", "first"),
      `,"3 OAK ST, SALEM OR 97301",,,apart`,
    ])
    expect merge("-o owing --only dues --answers answers.csv") == CommandResult {
      stdout: "small (No. 10, folded in three): 4 letters to 5 people, 4 sheets\n"
        + "held back: 0 records\nnot chosen: 4 records\nto check: 1 doubt\n",
    }

    expect read_file("owing/doubts.csv") == read_file("out/doubts.csv")
    expect merge(`-o main --only "street = 2 Main St" --answers answers.csv`).stdout
      .starts_with("small (No. 10, folded in three): 1 letter to 2 people")
    expect merge("-o checked --only dues --check").stdout
      .ends_with("not chosen: 4 records\nto check: 4 doubts\n")
  })
}

test "a wish in a row that's left out holds nobody, but its person gets their own letter"
    with scenarios {
  with_tool(() => {
    rest = each("yes,,", "pls,,", "yes,#N/A,", "yes,$20,,extra")
    write_inputs(dues_headings, [
      "Ann,Lee,1 Elm St,,Salem,OR,97301,{rest}",
      "Ann,Lee,1 Elm St,,Salem,OR,97301,,$20,",
      "Bob,Lee,1 Elm St,,Salem,OR,97301,,$20,",
      "Cy,Lee,1 Elm St,,Salem,OR,97301,,$20,",
    ])
    expect merge("-o out --only dues").exit_code == 0
    expect held_reasons().size == 1
    expect packed_labels().map(label => label.lines()[0]) == ["Ann Lee", "Bob and Cy Lee"]
  })
}

test "a wish that's left out counts for another spelling of its address" with scenarios {
  with_tool(() => {
    write_inputs(dues_headings, [
      "Ann,Lee,1 Elm St,,Salem,OR,97301,yes,,basic",
      "Ann,Lee,1 Elm Street,,Salem,OR,97301,,$20,basic",
      "Bob,Lee,1 Elm St,,Salem,OR,97301,,$20,basic",
      "Cy,Lee,1 Elm St,,Salem,OR,97301,,$20,basic",
    ])
    expect merge("-o out --only dues") == CommandResult {
      stdout: "small (No. 10, folded in three): 2 letters to 3 people, 2 sheets\n"
        + "held back: 0 records\nnot chosen: 1 record\n",
    }
  })
}

test "a wish from before the moves only holds someone if its own row is chosen" with scenarios {
  with_tool(() => {
    write_inputs(dues_headings, [
      "Ann,Lee,1 Eml St,,,OR,97301,yes,,basic",
      "Ann,Lee,1 Eml St,,,OR,97301,yes,,patron",
      "Ann,Lee,1 Elm St,,Salem,OR,97301,,$20,patron",
      "Bob,Lee,1 Eml St,,Salem,OR,97301,,$20,patron",
    ])
    write_file(
      "answers.csv",
      "{doubt_headings}\n{pair_row("Lee", "1 ELM ST", "1 EML ST", "first")}",
    )
    expect merge("-o owing --answers answers.csv --only dues").stdout
      == "small (No. 10, folded in three): 2 letters to 2 people, 2 sheets\n"
        + "held back: 0 records\nnot chosen: 2 records\nto check: 0 doubts\n"
    expect merge(`-o out --answers answers.csv --only "level = patron"`).exit_code == 0
    expect held_reasons() == [
      "3: the address has no city",
      "4: row 3 may be the same person, and doesn't agree to share a letter",
      "2: not chosen",
    ]
  })
}
