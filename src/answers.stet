// Reads a doubts.csv that someone has filled in.
import csv
import ./doubts { Doubt }
import ./roster { Mistake, Record }

pub table Choice | suits_pair: Bool | suits_crowd: Bool {
  first          | true             | false
  second         | true             | false
  apart          | true             | true
  together       | false            | true
}

pub data Answer { line: Int, choice: Choice, doubt: Doubt }

// Leaves out the rows that have no answer.
pub fn read(text: Str) -> List<Answer> {
  rows = roster.read_rows(text)
  headings = rows.first() else fail Mistake { line: 1, message: "there are no column headings" }
  positions = doubts.headings.map(name => find_column(headings, name))
  var answers = List<Answer>()
  for record in rows[1..] {
    // A spreadsheet may leave off a row's empty cells, and keeps the ' that stops a formula.
    cells = positions.map(position => csv.unescape_formula(record.cells.get(position) else ""))
    [last_name, address, other_address, people, answer] = cells else panic("there are five columns")
    if answer == "" { continue }
    doubt = Doubt { last_name, address, other_address, people, answer }
    answers.push(Answer { line: record.row, choice: read_choice(doubt, record.row), doubt })
  }

  answers
}

fn find_column(headings: Record, name: Str) -> Int {
  line = headings.row
  names = headings.cells.map(heading => heading.lower_ascii().replace(" ", "_"))
  if names.count(other => other == name) > 1 {
    fail Mistake { line, message: "two columns both mean {name}" }
  }

  names.find_where(other => other == name)
    else fail Mistake { line, message: "there is no {name} column" }
}

fn read_choice(doubt: Doubt, line: Int) -> Choice {
  if (doubt.last_name == "") != (doubt.other_address == "") {
    message = "a pair has both a last_name and an other_address, and a crowd has neither"
    fail Mistake { line, message }
  }

  choices = Choice.all.filter(choice => if doubt.is_crowd() {
    choice.suits_crowd
  } else {
    choice.suits_pair
  })

  choices.first_where(choice => choice.name == doubt.answer.lower_ascii()) else {
    kind = if doubt.is_crowd() { "crowd" } else { "pair" }
    names = choices.map(choice => choice.name).join(" or ")
    fail Mistake {
      line,
      message: "the answer is \"{doubt.answer}\", but a {kind}'s has to be {names}",
    }
  }
}
