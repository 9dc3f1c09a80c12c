// Reads the membership list: a CSV file with a heading for each column.
import csv
import unicode
import ./placeholders
import ./prose

// The columns that mean something to the program. `unit` and `separate` are required even where
// they're empty, since a misspelled heading would otherwise combine people without a word.
pub table Field  | is_required: Bool | other_headings: Str {
  title          | false             | ""
  first_name     | true              | "first firstname given_name"
  last_name      | true              | "last lastname surname family_name"
  suffix         | false             | ""
  nickname       | false             | "preferred_name"
  greeting_style | false             | "greeting"
  separate       | true              | "separate_mail"
  street         | true              | "address street_address street_1 street1 address_1 address1 address_line_1"
  street_2       | false             | "street2 address_2 address2 address_line_2"
  unit           | true              | "apartment apt flat"
  city           | true              | "town"
  state          | false             | "province"
  postcode       | true              | "zip zip_code postal_code post_code"
  country        | false             | ""
}

pub fn Field.is_in_name(self) -> Bool {
  self is :title | :first_name | :last_name | :suffix | :nickname
}

pub fn Field.is_in_address(self) -> Bool {
  self is :street | :street_2 | :unit | :city | :state | :postcode | :country
}

// Words that suggest an apartment or a wish for separate mail, in a heading that isn't a Field's.
const parting_words = "apt apartment unit suite flat building bldg floor room separate separately"

// These only do so with a digit, as in Address 3, since an Email address is harmless.
const address_words = "address addr street"

// `row` is the number that a spreadsheet shows beside the record.
pub data Record { row: Int, cells: List<Text> }

pub data Column { name: Text, position: Int }

pub type Roster {
  pub readonly columns: List<Text>,
  pub readonly records: List<Record>,
  positions: Map<Field, Int>,
}
  claim every field: Field {
    @positions.get(field) == @columns.find_where(name => name == field.name)
  }
  // No list is read without its columns for apartments and for separate mail.
  claim @positions.has(:unit) and @positions.has(:separate)

// What a record has under a field's heading.
pub spec fn Roster.cell(self, record: Record, field: Field) -> Str {
  position = @columns.find_where(name => name == field.name) else return ""
  record.cells.get(position) else ""
}

pub spec fn Roster.times_listed(self, row: Int) -> Int {
  @records.count(record => record.row == row)
}

// A mistake in one of the input files, which stops the whole run.
pub data Mistake { line: Int, message: Text }

// Gives every spelling of a heading one name, so that "Last Name" and "surname" are both last_name.
pub fn column_name(heading: Str) -> Text {
  name =
    unicode.name_key(prose.clean(prose.straighten(heading).replace("-", " "))).replace(" ", "_")
  field = Field.all.first_where(field => field.other_headings.words().has(name)) else return name
  field.name
}

// Returns the rows of a CSV file that have anything in them, with their cells cleaned.
pub fn read_rows(text: Str) -> List<Record> {
  var reader = csv.reader(text, csv.guess_separator(text)), rows = List<Record>()
  loop {
    has_row = reader.next() catch e { fail Mistake { line: e.line, message: "{e.kind.message()}" } }
    if not has_row { return rows }
    cells = reader.row.map(cell => prose.clean(cell))
    if cells.any(cell => not cell.is_empty()) {
      rows.push(Record { row: reader.row_number, cells })
    }
  }
}

pub fn read(text: Str) -> Roster {
  var records = read_rows(text)
  if records.is_empty() {
    fail Mistake { line: 1, message: "there are no column headings" }
  }

  headings = records.remove(0)
  columns = headings.cells.map(heading => column_name(heading))

  var seen = Set<Text>()
  for name in columns {
    if not name.is_empty() and not seen.add(name) {
      fail Mistake { line: headings.row, message: "two columns both mean {name}" }
    }
  }

  // This comes first, or someone might add an empty unit column beside their real one.
  check_unknown_headings(headings, records)

  var positions = Map<Field, Int>()
  for at, field in Field.all {
    invariant every other: Field {
      positions.get(other)
        == if Int(other) < at { columns.find_where(name => name == other.name) } else { none }
    }

    invariant every other: Field {
      if Int(other) < at and other.is_required { positions.has(other) }
    }

    if columns.find_where(name => name == field.name) is some(position) {
      positions[field] = position
    } else if field.is_required {
      message = "there is no {field.name} column. If another column has that information, "
        + "rename it to {field.name}. Add an empty one only if none has"
      fail Mistake { line: headings.row, message }
    }
  }

  for field, position in positions {
    if field.is_in_address() { clear_placeholders(edit records, position) }
  }

  Roster { columns, records, positions }
}

// It's done as the list is read, so that labels, blanks and conditions all see an empty cell.
fn clear_placeholders(edit records: [Record], position: Int) {
  for edit record in records {
    if edit record.cells.get(position) is some(cell) and placeholders.counts_as_empty(cell) {
      cell.clear()
    }
  }
}

// An unknown column plays no part in grouping, so refuse one that looks as if it should.
fn check_unknown_headings(headings: Record, records: [Record]) {
  for position, heading in headings.cells {
    is_unknown = Field.from_name(column_name(heading)) is none
    if is_unknown and could_part_people(heading) and is_column_used(records, position) {
      message = "the heading \"{heading}\" isn't one that this program knows. "
        + "If it's part of the address, rename it to unit, street or street_2. "
        + "If it asks for separate mail, rename it to separate. "
        + "If the list has that column already, merge the two. "
        + "If it's only for the letter, give it another name"
      fail Mistake { line: headings.row, message }
    }
  }
}

fn could_part_people(heading: Str) -> Bool {
  words = unicode.split_where(heading, c => not unicode.is_letter(c)).map(unicode.name_key)
  words.any(word => parting_words.words().has(word))
    or (prose.has_digit(heading) and words.any(word => address_words.words().has(word)))
}

fn is_column_used(records: [Record], position: Int) -> Bool {
  records.any(record => record.cells.get(position) is some(cell) and cell != "")
}

// A field is empty if the list has no such column, or the record stops short of it.
pub fn Roster.get(self, record: Record, field: Field) -> Str {
  claim result == @cell(record, field)

  position = @positions.get(field) else return ""
  record.cells.get(position) else ""
}

// Returns `record` with the address cells of `source`.
pub fn Roster.with_address_of(self, record: Record, source: Record) -> Record {
  require record.cells.size == @columns.size and source.cells.size == @columns.size
  claim result.row == record.row and result.cells.size == record.cells.size
  claim every field: Field {
    @cell(result, field) == @cell(if field.is_in_address() { source } else { record }, field)
  }

  claim every at, name in @columns {
    result.cells[at] == record.cells[at]
      or any field in Field.all { field.is_in_address() and field.name == name }
  }

  cells = List.filled_by(@columns.size, at => {
    if is_address_column(@columns[at]) { source.cells[at] } else { record.cells[at] }
  })

  Record { row: record.row, cells }
}

fn is_address_column(name: Str) -> Bool {
  Field.all.any(field => field.is_in_address() and field.name == name)
}

pub fn Roster.with_records(self, take records: List<Record>) -> Roster {
  Roster { columns: @columns, records, positions: @positions }
}
