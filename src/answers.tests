const headings = "last_name,address,other_address,people,answer"

fn outcome(text: Str) -> Text {
  answers = read(text) catch mistake { return "{mistake.line}: {mistake.message}" }
  answers.map(answer => "{answer.line} {answer.choice.name}").join(", ")
}

test "reads the file as a spreadsheet saves it" {
  text = "\u{feff}Notes;Last Name;ADDRESS;other_address;answer;people\r\n"
    + "ask;Lee;1 A, B\r\n;;;;;\r\n;'=Ray;\"1 A, B\";1 C, B; Apart \r\n"
  doubt = Doubt {
    last_name: "=Ray",
    address: "1 A, B",
    other_address: "1 C, B",
    people: "",
    answer: "Apart",
  }

  expect read(text) == [Answer { line: 4, choice: :apart, doubt }]
}

test "each column has to be there once" {
  for name in doubts.headings {
    renamed = doubts.headings.map(other => if other == name { "notes" } else { "{other}" })
    expect outcome(renamed.join(",")) == "1: there is no {name} column"
    expect outcome("{headings},{name}") == "1: two columns both mean {name}"
  }

  expect outcome("") == "1: there are no column headings"
}

fn row_outcome(row: Str) -> Text { outcome("{headings}\n{row}") }

test row_outcome {
  "Lee,a,b,,APART"    => "2 apart"
  "Lee,a,b,,First"    => "2 first"
  "Lee,a,b,,second"   => "2 second"
  ",a,,,first"        => `2: the answer is "first", but a crowd's has to be apart or together`
  ",a,,,second"       => `2: the answer is "second", but a crowd's has to be apart or together`
  ",a,,,apart"        => "2 apart"
  ",a,,,Together"     => "2 together"
  "Lee,a,,who?,"      => ""
  "Lee,a,b,,together" => `2: the answer is "together", but a pair's has to be first or second or apart`
  ",a,,,yes"          => `2: the answer is "yes", but a crowd's has to be apart or together`
  "Lee,a,,,apart"     => "2: a pair has both a last_name and an other_address, and a crowd has neither"
}
