// Reads each of the list's records as a member, or finds the fault that it has by itself.
part members_rules

import ./abbreviations { Abbreviations }
import ./address { Address, Door }
import ./held { Held, Reason }
import ./placeholders
import ./prose
import ./roster { Field, Record, Roster }

pub data Name {
  title: Text = "",
  first: Text = "",
  last: Text = "",
  suffix: Text = "",
  nickname: Text = "",
}

pub data Member {
  row: Int,
  name: Name,
  address: Address,
  door: Door,
  wants_separate: Bool,
  is_informal: Bool,
  cells: List<Text>,
}

// Those who are left after a step of screening, and the records that it held back.
pub data Screened { members: List<Member>, held: List<Held> }

// A last name at an address, each as it's compared.
pub data Place { last_name: Text, door: Door }

pub fn Place.of(last_name: Str, take door: Door) -> Place {
  Place { last_name: prose.name_key(last_name), door }
}

pub fn Member.place(self) -> Place { Place.of(@name.last, @door) }

// Records with the same identity are taken for one person. A title doesn't tell people apart, but
// a suffix such as Jr. does.
pub data Identity { name: Text, door: Door }

pub fn Identity.of(name: Name, take door: Door) -> Identity {
  // With no first name, the title is all that's left to tell Mr. Lee from Mrs. Lee.
  called = if name.first == "" { name.title } else { name.first }
  suffix = name.suffix.replace(".", "").replace(" ", "")
  Identity { name: prose.name_key("{called} {name.last} {suffix}"), door }
}

pub fn Member.identity(self) -> Identity {
  claim result == person_of(self)

  Identity.of(@name, @door)
}

pub fn Name.full(self) -> Text { prose.spaced([@title, @first, @last, @suffix]) }

pub fn Member.held(self, take reason: Reason) -> Held {
  Held { row: @row, name: @name.full(), reason }
}

pub fn hold_record(list: Roster, record: Record, take reason: Reason) -> Held {
  Held { row: record.row, name: read_name(list, record).full(), reason }
}

pub spec fn times_in(members: [Member], row: Int) -> Int {
  members.count(member => member.row == row)
}

// Reads each record that has no fault of its own, even one that's held for another row's sake.
pub fn read_sound(list: Roster, table: Abbreviations) -> List<Member> {
  claim every member in result { is_listed(member, list, table) }

  var sound = List<Member>()
  for record in list.records {
    member = read_member(list, record, table) catch _ { continue }
    sound.push(member)
  }

  sound
}

pub fn read_name(list: Roster, record: Record) -> Name {
  Name {
    title: list.get(record, :title),
    first: list.get(record, :first_name),
    last: list.get(record, :last_name),
    suffix: list.get(record, :suffix),
    nickname: list.get(record, :nickname),
  }
}

// Fails with the reason to hold the record back.
pub fn read_member(list: Roster, record: Record, table: Abbreviations) -> Member {
  claim if succeeds { is_read_from(result, list, record, table) }

  // A record is held just if it has a fault, and the reason is one that it has.
  claim if fails reason { has_fault(list, record, table, reason) }
  claim if succeeds { is_faultless(list, record, table) }

  // After a stray or a missing comma, there's no telling which cell belongs to which column.
  if record.cells.size != list.columns.size {
    fail Reason.wrong_cell_count(record.cells.size, list.columns.size)
  }

  for field in Field.all {
    cell = list.get(record, field)
    if prose.has_brace(cell) { fail Reason.leftover_blank(cell) }
    if is_placeholder(field, cell) { fail Reason.placeholder(field, cell) }
  }

  name = read_name(list, record)
  if name.first == "" and (name.title == "" or name.last == "") { fail Reason.no_name }
  home = read_address(list, record, table)
  if home.street == "" { fail Reason.missing("street") }
  if home.city == "" { fail Reason.missing("city") }
  if home.postcode == "" { fail Reason.missing("postcode") }

  // A letter to one person, as at General Delivery, can't bring a whole street together.
  wants_separate = read_wants_separate(list.get(record, :separate))
  if not is_numbered(list, record) and not wants_separate { fail Reason.no_house_number }
  Member {
    row: record.row,
    name,
    door: home.door(table),
    address: home,
    wants_separate,
    is_informal: read_is_informal(list.get(record, :greeting_style)),
    cells: record.cells,
  }
}

pub fn is_numbered(list: Roster, record: Record) -> Bool {
  prose.has_digit(list.get(record, :street)) or prose.has_digit(list.get(record, :street_2))
}

// Someone may really be called Same, so a name is only held for a spreadsheet's error.
fn is_placeholder(field: Field, cell: Str) -> Bool {
  if field.is_in_address() { return placeholders.is_unknown(cell) }
  field.is_in_name() and placeholders.is_spreadsheet_error(cell)
}

pub fn read_address(list: Roster, record: Record, table: Abbreviations) -> Address {
  claim result == home_in(list, record, table)

  typed = address.Typed {
    street: list.get(record, :street),
    street_2: list.get(record, :street_2),
    unit: list.get(record, :unit),
    city: list.get(record, :city),
    state: list.get(record, :state),
    postcode: list.get(record, :postcode),
    country: list.get(record, :country),
  }

  address.tidy(typed, table)
}

pub fn read_person(list: Roster, record: Record, table: Abbreviations) -> Identity {
  claim result == person_in(list, record, table)

  Identity.of(read_name(list, record), read_address(list, record, table).door(table))
}

pub fn read_wants_separate(cell: Str) -> Bool {
  match cell.lower_ascii() {
    "yes" | "y" | "true" | "1" | "x" => true
    "no" | "n" | "false" | "0" | "" => false
    else => fail Reason.not_understood(Field.separate.name, cell, "yes, no or empty")
  }
}

fn read_is_informal(cell: Str) -> Bool {
  match cell.lower_ascii() {
    "informal" => true
    "formal" | "" => false
    else => fail Reason.not_understood(Field.greeting_style.name, cell, "formal, informal or empty")
  }
}
