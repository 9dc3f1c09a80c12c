// Finds what's probably a mistake in an input, but may be meant, so doesn't stop the run.
import ./answers { Answer }
import ./roster { Record }
import ./template { Column, Condition, Criterion, Part }
import ./wording

pub data Warning { line: Int, message: Text }

// Returns them in order of lines, even for a paragraph that nobody will get.
pub fn find(parts: [Part], records: [Record]) -> List<Warning> {
  var found = List<Warning>()
  for part in parts {
    match part {
      :optional(condition, chosen, otherwise) => {
        if unused_value(condition, records) is some(warning) { found.push(warning) }
        found.append(find(chosen, records) + find(otherwise, records))
      }
      :each_person(inner) => found.append(find(inner, records))
      :line(_) | :enclosure(_) | :new_page => {}
    }
  }

  found
}

fn unused_value(condition: Condition, records: [Record]) -> Warning? {
  :equals(column, value) = condition.test else return none
  Warning { line: condition.line, message: try message_if_unused(column, value, records) }
}

pub fn of_criterion(criterion: Criterion, records: [Record]) -> Text? {
  message_if_unused(criterion.column, try criterion.value, records)
}

fn message_if_unused(column: Column, value: Str, records: [Record]) -> Text? {
  is_used = records.any(record => {
    record.cells.get(column.position) is some(cell) and wording.is_equal(cell, value)
  })

  if is_used { return none }
  "no record has \"{value}\" under {column.name}"
}

pub fn of_dropped(answer: Answer) -> Warning {
  subject = if answer.doubt.is_crowd() { "address" } else { "pair" }
  Warning {
    line: answer.line,
    message: "the list no longer has this {subject}, so its answer is dropped",
  }
}
