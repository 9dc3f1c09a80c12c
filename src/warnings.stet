// Finds what's probably a mistake in an input, but may be meant, so doesn't stop the run.
import ./answers { Answer }
import ./conditions { CellCondition }
import ./roster { Record }
import ./template { Part }

pub data Warning { line: Int, message: Text }

// Returns them in order of lines, even for a paragraph that nobody will get.
pub fn find(parts: [Part], records: [Record]) -> List<Warning> {
  var found = List<Warning>()
  for part in parts {
    match part {
      :optional(condition, chosen, otherwise) => {
        if condition is :on_cell(tested, line) and unused_value(tested, records) is some(message) {
          found.push(Warning { line, message })
        }

        found.append(find(chosen, records) + find(otherwise, records))
      }
      :each_person(inner) => found.append(find(inner, records))
      :line(_) | :enclosure(_) | :new_page => {}
    }
  }

  found
}

// Returns a message if the condition has a value that no record has.
pub fn unused_value(condition: CellCondition, records: [Record]) -> Text? {
  value = try condition.value
  column = condition.column
  is_used = records.any(record => {
    record.cells.get(column.position) is some(cell) and conditions.is_equal(cell, value)
  })

  if is_used { return none }
  "no record has \"{value}\" under {column.name}"
}

pub fn of_dropped(answer: Answer) -> Warning {
  subject = if answer.doubt.is_crowd() { "address" } else { "pair" }
  Warning {
    line: answer.line,
    message: "the list no longer has this {subject}, so its answer is dropped",
  }
}
