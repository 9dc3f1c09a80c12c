// Reads a mailing back, for the other tests.
import ./mailing { Batch }

// Returns the rows of the people in each letter.
pub fn rows_by_letter(batch: Batch) -> List<List<Int>> {
  batch.letters.map(letter => letter.household.members.map(member => member.row))
}

// Returns the lines of each label, in the order in which they'd be peeled off their sheets.
pub fn labels(sheets: Str) -> List<List<Text>> {
  var peeled = List<List<Text>>()
  for row in sheets.replace("\u{c}", "").lines().chunks(8) {
    for left in [0, 42] {
      label = row.map(line => label_line(line, left)).filter(line => line != "")
      if not label.is_empty() { peeled.push(label) }
    }
  }

  peeled
}

fn label_line(line: Str, left: Int) -> Text {
  line.pad_end(84).char_list()[left..left + 42].map(c => "{c}").join("").trim()
}
