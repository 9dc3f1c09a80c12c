// Sorts the list's records into members who can be written to, and records to hold back.
part members_rules

import ./abbreviations { Abbreviations }
import ./address { Address, Door }
import ./held { Held, Reason, times_held }
import ./placeholders
import ./prose
import ./roster { Field, Record, Roster }
import ./template { Column }
import ./wishes { CarriedWishes, is_wish_of, is_wished_for }

pub data Name {
  title: Text = "",
  first: Text = "",
  last: Text = "",
  suffix: Text = "",
  nickname: Text = "",
}

pub data Member {
  row: Int,
  name: Name,
  address: Address,
  door: Door,
  wants_separate: Bool,
  is_informal: Bool,
  cells: List<Text>,
}

pub data Screened { members: List<Member>, held: List<Held> }

// A last name at an address, each as it's compared.
pub data Place { last_name: Text, door: Door }

pub fn Place.of(last_name: Str, take door: Door) -> Place {
  Place { last_name: prose.name_key(last_name), door }
}

pub fn Member.place(self) -> Place { Place.of(@name.last, @door) }

// Records with the same identity are taken for one person. A title doesn't tell people apart, but
// a suffix such as Jr. does.
pub data Identity { name: Text, door: Door }

pub fn Identity.of(name: Name, take door: Door) -> Identity {
  // With no first name, the title is all that's left to tell Mr. Lee from Mrs. Lee.
  called = if name.first == "" { name.title } else { name.first }
  suffix = name.suffix.replace(".", "").replace(" ", "")
  Identity { name: prose.name_key("{called} {name.last} {suffix}"), door }
}

pub fn Member.identity(self) -> Identity { Identity.of(@name, @door) }

pub fn Name.full(self) -> Text { prose.spaced([@title, @first, @last, @suffix]) }

pub fn Member.held(self, take reason: Reason) -> Held {
  Held { row: @row, name: @name.full(), reason }
}

pub fn hold_record(list: Roster, record: Record, take reason: Reason) -> Held {
  Held { row: record.row, name: read_name(list, record).full(), reason }
}

pub spec fn times_in(members: [Member], row: Int) -> Int {
  members.count(member => member.row == row)
}

// A person's records have to agree in the `compared` columns.
pub fn screen(
  list: Roster,
  table: Abbreviations,
  carried: CarriedWishes = Map(),
  compared: [Column] = [],
) -> Screened {
  // Every record becomes one member, or is held back once.
  claim every row: Int {
    times_in(result.members, row) + times_held(result.held, row) == list.times_listed(row)
  }

  claim every member in result.members { is_listed(member, list, table) }
  claim every held in result.held {
    is_screened_out(held, list, table, carried, compared, result.members)
  }

  claim every member in result.members { do_records_agree(member, list, table, compared) }

  // No name or address that's mailed has a spreadsheet error for one of its parts.
  claim every member in result.members {
    any record in list.records {
      is_read_from(member, list, record, table) and has_no_errors(list, record)
    }
  }

  // A street's name alone never puts people in one letter.
  claim every member in result.members {
    member.wants_separate
      or any record in list.records { record.row == member.row and has_house_number(list, record) }
  }

  // A wish for separate mail counts in any record that may be a person's, even one that's held.
  claim every member in result.members {
    if is_wished_for(member.identity(), list, table) { member.wants_separate }
  }

  // So does one that applied to them before the moves.
  claim every member in result.members {
    if carried.has(member.identity()) { member.wants_separate }
  }

  var members = List<Member>(), held = List<Held>()
  for at, record in list.records {
    invariant every member in members { is_listed(member, list, table) }
    invariant every earlier in list.records[..at] {
      if is_faultless(list, earlier, table) {
        any member in members { is_read_from(member, list, earlier, table) }
      }
    }

    invariant every faulty in held {
      any source in list.records {
        source.row == faulty.row and has_fault(list, source, table, faulty.reason)
      }
    }

    invariant every row: Int {
      times_in(members, row) + times_held(held, row)
        == list.records[..at].count(each => each.row == row)
    }

    member = read_member(list, record, table) catch reason {
      held.push(hold_record(list, record, reason))
      continue
    }

    members.push(member)
  }

  agreed = hold_disagreements(members, compared)
  distinct = hold_duplicates(agreed.members)
  sure = wishes.hold_for_wishes(distinct.members, list, table, carried)
  prove every member in distinct.members {
    person = member.identity()
    sure.members.has(member) or is_kept_back(person, member.row, list, table, carried)
  }

  prove every record in held {
    is_screened_out(record, list, table, carried, compared, sure.members)
  }

  prove every record in agreed.held {
    is_screened_out(record, list, table, carried, compared, sure.members)
  }

  prove every record in distinct.held {
    is_screened_out(record, list, table, carried, compared, sure.members)
  }

  prove every record in sure.held {
    is_screened_out(record, list, table, carried, compared, sure.members)
  }

  prove every record in list.records {
    if is_faultless(list, record, table) {
      has_no_errors(list, record)
        and (has_house_number(list, record) or not agrees_to_share(list, record))
    }
  } by {
    faultless_is_sound(list, record, table)
  }

  Screened { members: sure.members, held: held + agreed.held + distinct.held + sure.held }
}

// Reads each record that has no fault of its own, even one that `screen` holds for another row.
pub fn read_sound(list: Roster, table: Abbreviations) -> List<Member> {
  claim every member in result { is_listed(member, list, table) }

  var sound = List<Member>()
  for record in list.records {
    member = read_member(list, record, table) catch _ { continue }
    sound.push(member)
  }

  sound
}

pub fn read_name(list: Roster, record: Record) -> Name {
  Name {
    title: list.get(record, :title),
    first: list.get(record, :first_name),
    last: list.get(record, :last_name),
    suffix: list.get(record, :suffix),
    nickname: list.get(record, :nickname),
  }
}

fn read_member(list: Roster, record: Record, table: Abbreviations) -> Member {
  claim if succeeds { is_read_from(result, list, record, table) }

  // A record is held just if it has a fault, and the reason is one that it has.
  claim if fails reason { has_fault(list, record, table, reason) }
  claim if succeeds { is_faultless(list, record, table) }

  // After a stray or a missing comma, there's no telling which cell belongs to which column.
  if record.cells.size != list.columns.size {
    fail Reason.wrong_cell_count(record.cells.size, list.columns.size)
  }

  for field in Field.all {
    cell = list.get(record, field)
    if prose.has_brace(cell) { fail Reason.leftover_blank(cell) }
    if is_placeholder(field, cell) { fail Reason.placeholder(field, cell) }
  }

  name = read_name(list, record)
  if name.first == "" and (name.title == "" or name.last == "") { fail Reason.no_name }
  home = read_address(list, record, table)
  if home.street == "" { fail Reason.missing("street") }
  if home.city == "" { fail Reason.missing("city") }
  if home.postcode == "" { fail Reason.missing("postcode") }

  // A letter to one person, as at General Delivery, can't bring a whole street together.
  wants_separate = read_wants_separate(list.get(record, :separate))
  if not is_numbered(list, record) and not wants_separate { fail Reason.no_house_number }
  Member {
    row: record.row,
    name,
    door: home.door(table),
    address: home,
    wants_separate,
    is_informal: read_is_informal(list.get(record, :greeting_style)),
    cells: record.cells,
  }
}

pub fn is_numbered(list: Roster, record: Record) -> Bool {
  prose.has_digit(list.get(record, :street)) or prose.has_digit(list.get(record, :street_2))
}

// Someone may really be called Same, so a name is only held for a spreadsheet's error.
fn is_placeholder(field: Field, cell: Str) -> Bool {
  if field.is_in_address() { return placeholders.is_unknown(cell) }
  field.is_in_name() and placeholders.is_spreadsheet_error(cell)
}

pub fn read_address(list: Roster, record: Record, table: Abbreviations) -> Address {
  claim result == home_in(list, record, table)

  typed = address.Typed {
    street: list.get(record, :street),
    street_2: list.get(record, :street_2),
    unit: list.get(record, :unit),
    city: list.get(record, :city),
    state: list.get(record, :state),
    postcode: list.get(record, :postcode),
    country: list.get(record, :country),
  }

  address.tidy(typed, table)
}

pub fn read_person(list: Roster, record: Record, table: Abbreviations) -> Identity {
  claim result == person_in(list, record, table)

  Identity.of(read_name(list, record), read_address(list, record, table).door(table))
}

pub fn read_wants_separate(cell: Str) -> Bool {
  match cell.lower_ascii() {
    "yes" | "y" | "true" | "1" | "x" => true
    "no" | "n" | "false" | "0" | "" => false
    else => fail Reason.not_understood(Field.separate.name, cell, "yes, no or empty")
  }
}

fn read_is_informal(cell: Str) -> Bool {
  match cell.lower_ascii() {
    "informal" => true
    "formal" | "" => false
    else => fail Reason.not_understood(Field.greeting_style.name, cell, "formal, informal or empty")
  }
}

// The positions of a person's first record, and of the first that differs from it.
data Disagreement { first: Int, odd_one: Int }

// Holds all of a person's records if any two differ, since there's no telling which is right.
fn hold_disagreements(take members: List<Member>, compared: [Column]) -> Screened {
  claim every row: Int {
    times_in(result.members, row) + times_held(result.held, row) == times_in(members, row)
  }

  claim every member in result.members {
    members.has(member) and is_agreed(member, members, compared)
  }

  claim every member in members {
    result.members.has(member) or not is_agreed(member, members, compared)
  }

  claim every held in result.held { is_held_for_disagreement(held, members, compared) }

  disagreements = find_disagreements(members, compared)
  if disagreements.is_empty() { return Screened { members, held: [] } }

  var kept = List<Member>(), held = List<Held>()
  for at, member in members {
    invariant every row: Int {
      times_in(kept, row) + times_held(held, row) == times_in(members[..at], row)
    }

    invariant every earlier in kept {
      members.has(earlier) and is_agreed(earlier, members, compared)
    }

    invariant every earlier in members[..at] {
      kept.has(earlier) or not is_agreed(earlier, members, compared)
    }

    invariant every earlier in held { is_held_for_disagreement(earlier, members, compared) }

    if disagreements.get(member.identity()) is some(Disagreement { first, odd_one }) {
      reason = how_rows_differ(member, members[first], compared)
        else how_rows_differ(member, members[odd_one], compared)
        else panic("no record agrees with two that differ")
      held.push(member.held(reason))
    } else {
      kept.push(member)
    }
  }

  Screened { members: kept, held }
}

// Returns one for each person whose records differ.
fn find_disagreements(members: [Member], compared: [Column]) -> Map<Identity, Disagreement> {
  claim every person, disagreement in result {
    is_record_of(person, disagreement.first, members)
      and is_record_of(person, disagreement.odd_one, members)
  }

  claim every member in members {
    result.has(member.identity()) or is_agreed(member, members, compared)
  }

  var firsts = Map<Identity, Int>(), disagreements = Map<Identity, Disagreement>()
  if compared.is_empty() { return disagreements }
  for at, member in members {
    invariant every person, first in firsts { is_record_of(person, first, members) }

    invariant every earlier in members[..at] {
      person = earlier.identity()
      firsts.get(person) is some(first)
        and (disagreements.has(person) or agree(earlier.cells, members[first].cells, compared))
    }

    person = member.identity()
    first = firsts.get_or_insert(person, at)
    if first != at and how_rows_differ(member, members[first], compared) is not none {
      _ = disagreements.get_or_insert(person, Disagreement { first, odd_one: at })
    }
  }

  disagreements
}

fn how_rows_differ(member: Member, other: Member, compared: [Column]) -> Reason? {
  claim if result is some(reason) {
    reason is :rows_differ(name, row)
      and row == other.row
      and differ_in(name, member.cells, other.cells, compared)
  } else {
    agree(member.cells, other.cells, compared)
  }

  for column in compared {
    if not prose.is_same_text(member.cells[column.position], other.cells[column.position]) {
      return :rows_differ(column.name, other.row)
    }
  }

  none
}

// Keeps one record of each person. It's the first that asks for separate mail, if any does, so that
// the wish isn't held back along with a duplicate.
fn hold_duplicates(members: [Member]) -> Screened {
  claim every row: Int {
    times_in(result.members, row) + times_held(result.held, row) == times_in(members, row)
  }

  claim every member in result.members { members.has(member) }
  claim every held in result.held { is_duplicate(held, members, result.members) }
  claim if are_rows_apart(members) {
    every member in result.members {
      if has_wish(member.identity(), members) { member.wants_separate }
    }
  }

  var kept_rows = Map<Identity, Int>()
  for at, member in members {
    invariant every person, row in kept_rows {
      any asker in members {
        asker.row == row and asker.wants_separate and asker.identity() == person
      }
    }

    invariant every earlier in members[..at] {
      if earlier.wants_separate { kept_rows.has(earlier.identity()) }
    }

    if member.wants_separate { _ = kept_rows.get_or_insert(member.identity(), member.row) }
  }

  spec wish_rows = kept_rows
  var kept = List<Member>(), held = List<Held>()
  for at, member in members {
    invariant every person, row in wish_rows { kept_rows.get(person) == row }
    invariant every earlier in kept {
      members.has(earlier) and kept_rows.get(earlier.identity()) == earlier.row
    }

    invariant every row: Int {
      times_in(kept, row) + times_held(held, row) == times_in(members[..at], row)
    }

    invariant every person, row in kept_rows { is_kept(person, row, members) }

    invariant every earlier in members[..at] {
      kept_rows.get(earlier.identity()) is some(row) and if row == earlier.row { kept.has(earlier) }
    }

    invariant every duplicate in held {
      duplicate.reason is :duplicate(row) and row != duplicate.row and any earlier in members {
        earlier.row == duplicate.row and kept_rows.get(earlier.identity()) == row
      }
    }

    kept_row = kept_rows.get_or_insert(member.identity(), member.row)
    if kept_row == member.row {
      kept.push(member)
    } else {
      held.push(member.held(:duplicate(kept_row)))
    }
  }

  Screened { members: kept, held }
}
