const headings = "first_name,last_name,street,unit,city,postcode,separate"

test column_name {
  " Last  Name " => "last_name"
  "SURNAME"      => "last_name"
  "Address 2"    => "street_2"
  "Flat"         => "unit"
  "Apartment"    => "unit"
  "Dues-owed"    => "dues_owed"
  ""             => ""
}

test "reads a spreadsheet's export, and numbers its rows as the spreadsheet does" {
  roster = read(
    "\u{feff}First;Surname;Address;Apt;Town;ZIP;Separate mail\r\n"
      + "Ann;Lee;\"1 Elm St\nRear\";;Troy;12180;\r\n\r\n;;;;;;\r\n Bob ;Ray;2 Elm St;;Troy;12180;\r\n"
  )
  expect roster.records.map(record => record.row) == [2, 5]
  expect roster.get(roster.records[0], :street) == "1 Elm St Rear"
  expect roster.get(roster.records[1], :first_name) == "Bob"
  expect roster.get(roster.records[1], :title) == ""
}

table Cell | typed: Str            | cleaned: Str {
  empty    | ""                    | ""
  spaces   | "  "                  | ""
  word     | " Ann "               | "Ann"
  comma    | `"Lee, Jr."`          | "Lee, Jr."
  quote    | `"6"" tall"`          | `6" tall`
  lines    | "\"Elm\n\nRear\r\n\"" | "Elm Rear"
}

test "each row with anything in it is one record, with its own number and cells" (
  rows: List<List<Cell>>,
  is_windows: Bool,
) {
  lines = rows.map(row => row.map(cell => "{cell.typed}").join(","))
  text = "{headings}\n{lines.join(if is_windows { "\r\n" } else { "\n" })}"
  expected = List.filled_by(rows.size, at => Record {
    row: at + 2,
    cells: rows[at].map(cell => "{cell.cleaned}"),
  })

  expect read(text).records == expected.filter(record => record.cells.any(cell => cell != ""))
}

test "keeps a record with too few or too many cells" {
  expect read("{headings}\nAnn\na,b,c,d,e,f,g,h").records.map(record => record.cells.size) == [1, 8]
}

test "refuses a list whose apartments or wishes for separate mail could be overlooked" {
  name = each("unit", "separate")
  message = "there is no {name} column. If another column has that information, "
    + "rename it to {name}. Add an empty one only if none has"
  expect read(headings.replace(name, "misspelled")) fails Mistake { line: 1, message }
}

test "refuses a list that can't be read in just one way" {
  expect read("") fails Mistake { line: 1, message: "there are no column headings" }
  expect read("{headings},Apt") fails Mistake { line: 1, message: "two columns both mean unit" }
  expect read("{headings}\n\"Ann,Lee\nBob,Ray\n") fails Mistake { line: 2, .. }
}

// Words for headings, and when each suggests an apartment or a wish for separate mail.
table Word   | warns: Bool | warns_with_digit: Bool {
  apt        | true        | true
  apartment  | true        | true
  unit       | true        | true
  suite      | true        | true
  flat       | true        | true
  building   | true        | true
  bldg       | true        | true
  floor      | true        | true
  room       | true        | true
  separate   | true        | true
  separately | true        | true
  address    | false       | true
  addr       | false       | true
  street     | false       | true
  email      | false       | false
  community  | false       | false
  units      | false       | false
  bedroom    | false       | false
  addressee  | false       | false
}

table Gap    | text: Str {
  space      | " "
  underscore | "_"
  hyphen     | "-"
  period     | "."
  hash       | " #"
  digit      | "3"
}

// `filled` is the one record, out of three, that has something in this column.
data Extra { words: Words, is_upper: Bool, filled: Filled? }
type Words = List<(Word, Gap)> where 1 <= it.size <= 3
type Filled = Int where 0 <= it < 3

// The question marks keep it from being one of the program's own headings, or another extra's.
fn Extra.heading(self, position: Int) -> Text {
  text = @words.map(((word, gap)) => "{word.name}{gap.text}").join("") + "?".repeat(position + 1)
  if @is_upper { text.upper_ascii() } else { text }
}

fn Extra.could_part_people(self) -> Bool {
  has_digit = @words.any(((_, gap)) => gap is :digit)
  @filled is not none
    and @words.any(((word, _)) => if has_digit { word.warns_with_digit } else { word.warns })
}

fn check_extras(extras: [Extra], has_unit: Bool) {
  var text = if has_unit { "{headings}" } else { headings.replace("unit", "door") }
  for at, extra in extras { text.add(",{extra.heading(at)}") }
  for record in 0..3 {
    text.add("\nAnn,Lee,1 Elm St,,Troy,12180,")
    for extra in extras {
      text.add(if extra.filled == record { ",4" } else { ", " })
    }
  }

  outcome = "read {read(text).records.size} records" catch mistake { mistake.message }
  if extras.find_where(extra => extra.could_part_people()) is some(at) {
    expect outcome.starts_with("the heading \"{extras[at].heading(at)}\" ")
  } else {
    expect outcome.starts_with(if has_unit { "read 3 records" } else { "there is no unit column" })
  }
}

test "a list is refused just if it would be read without a column that could part people" (
  extras: List<Extra>,
  has_unit: Bool,
) {
  check_extras(extras, has_unit)
}

test "that holds for each word, whatever follows it" {
  for word in Word.all {
    for gap in Gap.all {
      check_extras([Extra { words: [(word, gap)], is_upper: false, filled: 2 }], true)
    }
  }
}

test "none of the program's own headings is refused" {
  for field in Field.all {
    others = Field.all.filter(other => other != field).map(other => other.name).join(",")
    for heading in "{field.name} {field.other_headings}".words() {
      typed = heading.replace("_", " ").upper_ascii()
      roster = read("{typed},{others}\nhere")
      expect roster.get(roster.records[0], field) == "here"
    }
  }
}

test "a record that stops short has nothing under the last headings" {
  expect read("{headings},Building\nAnn,Lee") succeeds
}

test "a letter with an accent doesn't end a heading's word" {
  expect read("{headings},Unité\nAnn,Lee,1 Elm St,,Troy,12180,,4") succeeds
}
