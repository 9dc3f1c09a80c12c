// Sorts the list's records into members who can be written to, and records to hold back.
part members_rules

import ./abbreviations { Abbreviations }
import ./address { Address, Door }
import ./held { Held, Reason, times_held }
import ./prose
import ./roster { Field, Record, Roster }

pub data Name {
  title: Text = "",
  first: Text = "",
  last: Text = "",
  suffix: Text = "",
  nickname: Text = "",
}

pub data Member {
  row: Int,
  name: Name,
  address: Address,
  door: Door,
  wants_separate: Bool,
  is_informal: Bool,
  cells: List<Text>,
}

pub data Screened { members: List<Member>, held: List<Held> }

pub fn Name.full(self) -> Text { prose.spaced([@title, @first, @last, @suffix]) }

pub fn Member.held(self, take reason: Reason) -> Held {
  Held { row: @row, name: @name.full(), reason }
}

pub spec fn times_in(members: [Member], row: Int) -> Int {
  members.count(member => member.row == row)
}

pub fn screen(list: Roster, table: Abbreviations) -> Screened {
  // Every record becomes one member, or is held back once.
  claim every row: Int {
    times_in(result.members, row) + times_held(result.held, row) == list.times_listed(row)
  }

  claim every member in result.members { is_listed(member, list, table) }
  claim every held in result.held { is_screened_out(held, list, table, result.members) }

  // A wish for separate mail counts in any record that may be a person's, even one that's held.
  claim every member in result.members {
    every record in list.records {
      if asks_for_separate(list, record)
          and may_be_about(list, record, table, identity(member.name, member.door)) {
        member.wants_separate
      }
    }
  }

  var members = List<Member>(), held = List<Held>(), held_wishes = Map<Identity, Int>()
  for at, record in list.records {
    invariant every member in members { is_listed(member, list, table) }
    invariant every person, row in held_wishes { is_held_wish(person, row, list, table) }
    invariant every earlier in list.records[..at] {
      if asks_for_separate(list, earlier) {
        held_wishes.has(person_in(list, earlier, table))
          or has_wish(person_in(list, earlier, table), members)
      }
    }

    invariant if list.has_rising_rows() {
      are_rows_apart(members, held_wishes) and every later in list.records[at..] {
        (every member in members { member.row < later.row })
          and every _, row in held_wishes { row < later.row }
      }
    }

    invariant every faulty in held {
      any source in list.records {
        source.row == faulty.row and has_fault(list, source, table, faulty.reason)
      }
    }

    invariant every row: Int {
      times_in(members, row) + times_held(held, row)
        == list.records[..at].count(each => each.row == row)
    }

    member = read_member(list, record, table) catch reason {
      held.push(Held { row: record.row, name: read_name(list, record).full(), reason })
      if who_may_want_separate(list, record, table) is some(person) {
        _ = held_wishes.get_or_insert(person, record.row)
      }

      continue
    }

    members.push(member)
  }

  screened = hold_duplicates(members, held_wishes)
  Screened { members: screened.members, held: held + screened.held }
}

fn read_name(list: Roster, record: Record) -> Name {
  Name {
    title: list.get(record, :title),
    first: list.get(record, :first_name),
    last: list.get(record, :last_name),
    suffix: list.get(record, :suffix),
    nickname: list.get(record, :nickname),
  }
}

fn read_member(list: Roster, record: Record, table: Abbreviations) -> Member {
  claim if succeeds { is_read_from(result, list, record, table) }

  // A record is held just if it has a fault, and the reason is one that it has.
  claim if fails reason { has_fault(list, record, table, reason) }
  claim if succeeds {
    every reason: Reason { not has_fault(list, record, table, reason) }
  }

  // After a stray or a missing comma, there's no telling which cell belongs to which column.
  if record.cells.size != list.columns.size {
    fail Reason.wrong_cell_count(record.cells.size, list.columns.size)
  }

  for field in Field.all {
    cell = list.get(record, field)
    if prose.has_brace(cell) { fail Reason.leftover_blank(cell) }
  }

  name = read_name(list, record)
  if name.first == "" and (name.title == "" or name.last == "") { fail Reason.no_name }
  home = read_address(list, record, table)
  if home.street == "" { fail Reason.missing("street") }
  if home.city == "" { fail Reason.missing("city") }
  if home.postcode == "" { fail Reason.missing("postcode") }
  Member {
    row: record.row,
    name,
    door: home.door(table),
    address: home,
    wants_separate: read_wants_separate(list.get(record, :separate)),
    is_informal: read_is_informal(list.get(record, :greeting_style)),
    cells: record.cells,
  }
}

fn read_address(list: Roster, record: Record, table: Abbreviations) -> Address {
  typed = address.Typed {
    street: list.get(record, :street),
    street_2: list.get(record, :street_2),
    unit: list.get(record, :unit),
    city: list.get(record, :city),
    state: list.get(record, :state),
    postcode: list.get(record, :postcode),
    country: list.get(record, :country),
  }

  address.tidy(typed, table)
}

fn read_wants_separate(cell: Str) -> Bool {
  match cell.lower_ascii() {
    "yes" | "y" | "true" | "1" | "x" => true
    "no" | "n" | "false" | "0" | "" => false
    else => fail Reason.not_understood(Field.separate.name, cell, "yes, no or empty")
  }
}

fn read_is_informal(cell: Str) -> Bool {
  match cell.lower_ascii() {
    "informal" => true
    "formal" | "" => false
    else => fail Reason.not_understood(Field.greeting_style.name, cell, "formal, informal or empty")
  }
}

// Records with the same identity are taken for one person. A title doesn't tell people apart, but
// a suffix such as Jr. does.
data Identity { name: Text, door: Door }

fn identity(name: Name, door: Door) -> Identity {
  // With no first name, the title is all that's left to tell Mr. Lee from Mrs. Lee.
  called = if name.first == "" { name.title } else { name.first }
  suffix = name.suffix.replace(".", "").replace(" ", "")
  Identity { name: prose.name_key("{called} {name.last} {suffix}"), door }
}

// Returns whom a faulty record is about, if it doesn't agree to share a letter.
fn who_may_want_separate(list: Roster, record: Record, table: Abbreviations) -> Identity? {
  claim if asks_for_separate(list, record) {
    result == person_in(list, record, table)
  } else {
    result is none
  }

  if record.cells.size != list.columns.size { return none }
  may_want_separate = read_wants_separate(list.get(record, :separate)) catch _ { true }
  if not may_want_separate { return none }
  identity(read_name(list, record), read_address(list, record, table).door(table))
}

// Keeps one record of each person. It's the first that asks for separate mail, if any does, so that
// the wish isn't held back along with a duplicate. `held_wishes` has the rows of faulty records
// that ask for it. If the wish is only in one of those, none of the person's records is kept.
fn hold_duplicates(members: [Member], held_wishes: Map<Identity, Int>) -> Screened {
  claim every row: Int {
    times_in(result.members, row) + times_held(result.held, row) == times_in(members, row)
  }

  claim every member in result.members { members.has(member) }
  claim every held in result.held { is_duplicate(held, members, result.members, held_wishes) }
  claim if are_rows_apart(members, held_wishes) {
    every member in result.members {
      person = identity(member.name, member.door)
      if has_wish(person, members) or held_wishes.has(person) { member.wants_separate }
    }
  }

  var kept_rows = Map<Identity, Int>()
  for at, member in members {
    invariant every person, row in kept_rows {
      any asker in members {
        asker.row == row and asker.wants_separate and identity(asker.name, asker.door) == person
      }
    }

    invariant every earlier in members[..at] {
      if earlier.wants_separate { kept_rows.has(identity(earlier.name, earlier.door)) }
    }

    if member.wants_separate {
      _ = kept_rows.get_or_insert(identity(member.name, member.door), member.row)
    }
  }

  spec wish_rows = kept_rows
  var kept = List<Member>(), held = List<Held>()
  for at, member in members {
    invariant every person, row in wish_rows { kept_rows.get(person) == row }
    invariant every person, row in kept_rows {
      wish_rows.has(person) or not held_wishes.has(person) or held_wishes.get(person) == row
    }

    invariant every earlier in kept {
      members.has(earlier) and kept_rows.get(identity(earlier.name, earlier.door)) == earlier.row
    }

    invariant every row: Int {
      times_in(kept, row) + times_held(held, row) == times_in(members[..at], row)
    }

    invariant every person, row in kept_rows {
      is_kept(person, row, members) or held_wishes.get(person) == row
    }

    invariant every earlier in members[..at] {
      kept_rows.get(identity(earlier.name, earlier.door)) is some(row)
        and if row == earlier.row { kept.has(earlier) }
    }

    invariant every duplicate in held {
      duplicate.reason is :duplicate(row) and row != duplicate.row and any earlier in members {
        earlier.row == duplicate.row and kept_rows.get(identity(earlier.name, earlier.door)) == row
      }
    }

    person = identity(member.name, member.door)
    kept_row = kept_rows.get_or_insert(person, held_wishes.get(person) else member.row)
    if kept_row == member.row {
      kept.push(member)
    } else {
      held.push(member.held(:duplicate(kept_row)))
    }
  }

  Screened { members: kept, held }
}
