// Turns a mailing into the text of its files.
import csv
import unicode
import ./doubts { Doubt }
import ./held { Held }
import ./layout { Paper }
import ./letters { Letter, label_lines, label_width }
import ./mailing { Batch, Mailing }
import ./prose

const form_feed = "\u{c}"

// Excel needs this to read a CSV file as UTF-8.
const byte_order_mark = "\u{feff}"

// A sheet has 14 labels of 4 by 1 1/3 inches, at 10 characters and 6 lines to the inch.
const labels_across = 2
const labels_down = 7
const label_pitch = 42

pub data File { name: Text, text: Text }

data Label { code: Text, lines: List<Text> }

// An envelope that no letter needs gets no files.
pub fn files(mailing: Mailing, paper: Paper) -> List<File> {
  var files = List<File>()
  for batch in mailing.batches {
    if batch.letters.is_empty() { continue }
    size = batch.envelope.name
    files.push(File { name: "{size}-letters.txt", text: printed_letters(batch, paper).join("") })
    files.push(File { name: "{size}-labels.txt", text: label_sheets(printed_labels(batch)) })
    files.push(File { name: "{size}-packing.csv", text: packing_list(batch) })
  }

  files.push(File { name: "held.csv", text: held_list(mailing.held) })
  if mailing.checklist is some(checklist) {
    files.push(File { name: "doubts.csv", text: doubt_list(checklist.open + checklist.answered) })
  }

  files
}

// A code such as S12 is on every page of a letter and on its label, so they can be matched by eye.
fn code(batch: Batch, at: Int) -> Text {
  "{batch.envelope.name.first_chars(1).upper_ascii()}{at + 1}"
}

fn printed_letters(batch: Batch, paper: Paper) -> List<Text> {
  claim result.size == batch.letters.size
  claim every at, letter in batch.letters {
    result[at] == printed_letter(letter, code(batch, at), paper)
  }

  List.filled_by(
    batch.letters.size,
    at => printed_letter(batch.letters[at], code(batch, at), paper),
  )
}

fn printed_labels(batch: Batch) -> List<Label> {
  // Each label is in the same position as its letter, and has the same code.
  claim result.size == batch.letters.size
  claim every at, letter in batch.letters {
    result[at].code == code(batch, at) and result[at].lines == letter.label
  }

  List.filled_by(batch.letters.size, at => Label {
    code: code(batch, at),
    lines: batch.letters[at].label,
  })
}

fn printed_letter(letter: Letter, letter_code: Str, paper: Paper) -> Text {
  var text = ""
  for at, page in letter.pages {
    for line in page.lines { text.add("{line}\n") }
    text.add("\n".repeat(paper.height - 1 - page.lines.size))
    footer = "{letter_code}, page {at + 1} of {letter.pages.size}"
    text.add("{footer.pad_start(paper.width)}\n{form_feed}")
  }

  // Without a blank side here, the next household's letter would start on the back of this one.
  if paper.is_two_sided and letter.pages.size % 2 == 1 { text.add("\n{form_feed}") }
  text
}

// Labels run from left to right, and then down the sheet.
fn label_sheets(labels: [Label]) -> Text {
  var text = ""
  for sheet in labels.chunks(labels_across * labels_down) {
    for row in sheet.chunks(labels_across) {
      add_across(edit text, row.map(label => label.code.pad_start(label_width)))
      for at in 0..label_lines {
        add_across(edit text, row.map(label => label.lines.get(at) else ""))
      }

      text.add("\n")
    }

    text.add(form_feed)
  }

  text
}

fn add_across(edit text: Text, cells: [Text]) {
  line = cells.map(cell => unicode.pad_end(cell, label_pitch)).join("")
  text.add("{line.trim_end()}\n")
}

fn packing_list(batch: Batch) -> Text {
  var sheet = csv.Writer.for_people(',')
  sheet.write_row(["letter", "label", "rows", "pages", "enclosures", "sheets"])
  for at, letter in batch.letters {
    sheet.write_row([
      code(batch, at),
      letter.label.join("\n"),
      prose.listed(letter.household.members.map(member => "{member.row}")),
      "{letter.pages.size}",
      letters.describe(letter.enclosures),
      "{letter.sheets}",
    ])
  }

  byte_order_mark + sheet.take_text()
}

fn held_list(held: [Held]) -> Text {
  var sheet = csv.Writer.for_people(',')
  sheet.write_row(["row", "name", "reason"])
  for record in held {
    sheet.write_row(["{record.row}", record.name, record.reason.explanation()])
  }

  byte_order_mark + sheet.take_text()
}

fn doubt_list(listed: [Doubt]) -> Text {
  var sheet = csv.Writer.for_people(',')
  sheet.write_row(doubts.headings)
  for doubt in listed {
    sheet.write_row([
      doubt.last_name,
      doubt.address,
      doubt.other_address,
      doubt.people,
      doubt.answer,
    ])
  }

  byte_order_mark + sheet.take_text()
}

pub fn summary(mailing: Mailing) -> Text {
  var text = ""
  for batch in mailing.batches {
    if batch.letters.is_empty() { continue }
    count = batch.letters.size.with_noun("letter", "letters")
    people =
      batch.letters.sum(letter => letter.household.members.size).with_noun("person", "people")
    sheets = batch.letters.sum(letter => letter.sheets).with_noun("sheet", "sheets")
    text.add(
      "{batch.envelope.name} ({batch.envelope.description}): {count} to {people}, {sheets}\n"
    )
  }

  not_chosen = mailing.held.count(record => record.reason is :not_chosen)
  text.add("held back: {(mailing.held.size - not_chosen).with_noun("record", "records")}\n")
  if mailing.is_selective {
    text.add("not chosen: {not_chosen.with_noun("record", "records")}\n")
  }

  if mailing.checklist is some(checklist) {
    text.add("to check: {checklist.open.size.with_noun("doubt", "doubts")}\n")
  }

  text
}
