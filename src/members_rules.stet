// The terms that the claims in members.stet use. They're kept apart from the code that they check.
part of members

pub spec fn typed_name(list: Roster, record: Record) -> Name {
  Name {
    title: list.cell(record, :title),
    first: list.cell(record, :first_name),
    last: list.cell(record, :last_name),
    suffix: list.cell(record, :suffix),
    nickname: list.cell(record, :nickname),
  }
}

pub spec fn typed_address(list: Roster, record: Record) -> address.Typed {
  address.Typed {
    street: list.cell(record, :street),
    street_2: list.cell(record, :street_2),
    unit: list.cell(record, :unit),
    city: list.cell(record, :city),
    state: list.cell(record, :state),
    postcode: list.cell(record, :postcode),
    country: list.cell(record, :country),
  }
}

pub spec fn home_in(list: Roster, record: Record, table: Abbreviations) -> Address {
  address.tidy(typed_address(list, record), table)
}

pub spec fn place_in(list: Roster, record: Record, table: Abbreviations) -> Place {
  Place.of(list.cell(record, :last_name), home_in(list, record, table).door(table))
}

spec fn has_house_number(list: Roster, record: Record) -> Bool {
  prose.has_digit(list.cell(record, :street)) or prose.has_digit(list.cell(record, :street_2))
}

spec fn has_no_errors(list: Roster, record: Record) -> Bool {
  every field: Field {
    field is :separate | :greeting_style
      or not placeholders.is_spreadsheet_error(list.cell(record, field))
  }
}

spec fn has_unknown_part(list: Roster, record: Record) -> Bool {
  any field in Field.all { is_unknown_part(list, record, field) }
}

spec fn is_unknown_part(list: Roster, record: Record, field: Field) -> Bool {
  field.is_in_address() and placeholders.is_unknown(list.cell(record, field))
}

// Only a plain no, or an empty cell, lets someone share a letter.
pub spec fn agrees_to_share(list: Roster, record: Record) -> Bool {
  list.cell(record, :separate).lower_ascii() is "" | "no" | "n" | "false" | "0"
}

// A record with the wrong number of cells may have its wish in any of them.
spec fn asks_for_separate(list: Roster, record: Record) -> Bool {
  record.cells.size != list.columns.size or not agrees_to_share(list, record)
}

// Whether all that's known of a member comes from this record.
pub spec fn is_read_from(
  member: Member,
  list: Roster,
  record: Record,
  table: Abbreviations,
) -> Bool {
  member.row == record.row
    and member.cells == record.cells
    and member.name == typed_name(list, record)
    and member.address == address.tidy(typed_address(list, record), table)
    and member.door == member.address.door(table)
    and member.wants_separate == not agrees_to_share(list, record)
    and member.is_informal == (list.cell(record, :greeting_style).lower_ascii() == "informal")
}

// Whether a member comes from one of the list's records, which has no fault.
pub spec fn is_listed(member: Member, list: Roster, table: Abbreviations) -> Bool {
  any record in list.records {
    is_read_from(member, list, record, table) and is_faultless(list, record, table)
  }
}

spec fn is_faultless(list: Roster, record: Record, table: Abbreviations) -> Bool {
  opaque

  every reason: Reason { not has_fault(list, record, table, reason) }
}

// Whether a record has this fault, whatever else is on the list.
spec fn has_fault(list: Roster, record: Record, table: Abbreviations, reason: Reason) -> Bool {
  name = typed_name(list, record)
  home = address.tidy(typed_address(list, record), table)
  match reason {
    :wrong_cell_count(found, expected) =>
      found == record.cells.size and expected == list.columns.size and found != expected
    :leftover_blank(value) => (value.has('{') or value.has('}'))
      and any field: Field { list.cell(record, field) == value }
    :placeholder(field, value) => value == list.cell(record, field)
      and (is_unknown_part(list, record, field)
        or (field.is_in_name() and placeholders.is_spreadsheet_error(value)))
    :no_name => name.first == "" and (name.title == "" or name.last == "")
    :missing("street") => home.street == ""
    :missing("city") => home.city == ""
    :missing("postcode") => home.postcode == ""
    :no_house_number => not has_house_number(list, record) and agrees_to_share(list, record)
    :not_understood("separate", value, _) => value == list.cell(record, :separate)
      and not agrees_to_share(list, record)
      and value.lower_ascii() is not "yes" | "y" | "true" | "1" | "x"
    :not_understood("greeting_style", value, _) => value == list.cell(record, :greeting_style)
      and value.lower_ascii() is not "" | "formal" | "informal"
    else => false
  }
}

proof fn faultless_is_sound(list: Roster, record: Record, table: Abbreviations) {
  require is_faultless(list, record, table)
  claim has_no_errors(list, record)
  claim has_house_number(list, record) or not agrees_to_share(list, record)

  prove not has_fault(list, record, table, :no_house_number)
  prove every field: Field {
    not has_fault(list, record, table, :placeholder(field, list.cell(record, field)))
  }
}

pub spec fn person_in(list: Roster, record: Record, table: Abbreviations) -> Identity {
  Identity.of(
    typed_name(list, record),
    address.tidy(typed_address(list, record), table).door(table),
  )
}

// Whom a record may be speaking for. With the wrong number of cells, it has no address, and its
// name is the one on the held list, where what's under `title` may or may not be a title.
spec fn wishes_in(list: Roster, record: Record, table: Abbreviations) -> [Wish] {
  opaque

  name = typed_name(list, record)
  if record.cells.size != list.columns.size {
    return [
      Wish.anywhere(record.row, name.untitled()),
      Wish.anywhere(record.row, name.title_as_name()),
    ]
  }

  if has_unknown_part(list, record) { return [Wish.anywhere(record.row, name)] }
  has_street =
    address.tidy(typed_address(list, record), table).street != "" and has_house_number(list, record)
  [Wish { row: record.row, person: person_in(list, record, table), has_street }]
}

spec fn may_be_about(list: Roster, record: Record, table: Abbreviations, person: Identity) -> Bool {
  any wish in wishes_in(list, record, table) { wish.may_be_of(person) }
}

// Whether a wish has this person's name, and nothing that puts it at another address. A street,
// city, state, postcode or country that's left out doesn't.
spec fn Wish.may_be_of(self, person: Identity) -> Bool {
  @person.name == person.name
    and (not @has_street or @person.door.line == person.door.line)
    and not conflict(@person.door.city, person.door.city)
    and not conflict(@person.door.state, person.door.state)
    and not conflict(@person.door.postcode, person.door.postcode)
    and not conflict(@person.door.country, person.door.country)
}

spec fn is_filed(wish: Wish, by_key: WishesByKey) -> Bool {
  by_key.get(wish.key()) is some(alike) and alike.has(wish)
}

// Whether `by_key` has all of the list's wishes, each under its own key, and no others.
spec fn has_wishes_of(by_key: WishesByKey, list: Roster, table: Abbreviations) -> Bool {
  opaque

  (every record in list.records {
    if asks_for_separate(list, record) {
      every wish in wishes_in(list, record, table) { is_filed(wish, by_key) }
    }
  })
    and every key, alike in by_key {
      every wish in alike {
        wish.key() == key and any record in list.records {
          record.row == wish.row
            and asks_for_separate(list, record)
            and wishes_in(list, record, table).has(wish)
        }
      }
    }
}

spec fn is_found_rightly(
  person: Identity,
  by_key: WishesByKey,
  list: Roster,
  table: Abbreviations,
) -> Bool {
  row = find_wish(person, by_key) else return not is_wished_for(person, list, table)
  is_wish_of(person, row, list, table)
}

proof fn finds_wishes(person: Identity, by_key: WishesByKey, list: Roster, table: Abbreviations) {
  require has_wishes_of(by_key, list, table)
  claim is_found_rightly(person, by_key, list, table)

  prove if find_wish(person, by_key) is none {
    every asker in list.records {
      if asks_for_separate(list, asker) {
        every wish in wishes_in(list, asker, table) { not wish.may_be_of(person) }
      }
    }
  }
}

spec fn is_found_at_rejected(
  found: Int?,
  after: Record,
  moved: Roster,
  rejected: Rejected,
  by_key: WishesByKey,
  table: Abbreviations,
) -> Bool {
  opaque

  name = person_in(moved, after, table).name
  doors = rejected.get(place_in(moved, after, table)) else return found is none
  if found is none {
    every door in doors { find_wish(Identity { name, door }, by_key) is none }
  } else {
    any door in doors { find_wish(Identity { name, door }, by_key) == found }
  }
}

proof fn finds_wishes_at_rejected(
  found: Int?,
  after: Record,
  list: Roster,
  moved: Roster,
  rejected: Rejected,
  by_key: WishesByKey,
  table: Abbreviations,
) {
  require has_wishes_of(by_key, list, table)
  require is_found_at_rejected(found, after, moved, rejected, by_key, table)
  claim if found is some(row) {
    is_wish_at_rejected(row, after, list, moved, rejected, table)
  } else {
    not is_wished_for_at_rejected(after, list, moved, rejected, table)
  }

  name = person_in(moved, after, table).name
  prove every door: Door {
    is_found_rightly(Identity { name, door }, by_key, list, table)
  } by {
    finds_wishes(Identity { name, door }, by_key, list, table)
  }
}

// Whether these are the rows of just those `records` to which a wish applies.
pub spec fn are_rows_wished_for(
  rows: Set<Int>,
  records: [Record],
  list: Roster,
  table: Abbreviations,
  carried: CarriedWishes,
) -> Bool {
  every row: Int {
    rows.has(row) == any record in records {
      person = person_in(list, record, table)
      record.row == row and (carried.has(person) or is_wished_for(person, list, table))
    }
  }
}

spec fn conflict(a: Str, b: Str) -> Bool { a != "" and b != "" and a != b }

spec fn is_kept(person: Identity, row: Int, kept: [Member]) -> Bool {
  any member in kept { member.row == row and member.identity() == person }
}

// Whether this row has a record that may be the person's, and doesn't agree to share a letter.
spec fn is_wish_of(person: Identity, row: Int, list: Roster, table: Abbreviations) -> Bool {
  any record in list.records {
    record.row == row
      and asks_for_separate(list, record)
      and may_be_about(list, record, table, person)
  }
}

// Whether this row has the person too, and a wish keeps them out of a shared letter.
spec fn is_kept_back(
  person: Identity,
  row: Int,
  list: Roster,
  table: Abbreviations,
  carried: CarriedWishes,
) -> Bool {
  is_in_row =
    list.records.any(record => record.row == row and person_in(list, record, table) == person)
  is_in_row and (carried.has(person) or is_wished_for(person, list, table))
}

pub spec fn is_wished_for(person: Identity, list: Roster, table: Abbreviations) -> Bool {
  any asker in list.records {
    asks_for_separate(list, asker) and may_be_about(list, asker, table, person)
  }
}

// Whether a wish applies to a member, now or from before the moves.
pub spec fn must_be_alone(
  member: Member,
  list: Roster,
  table: Abbreviations,
  carried: CarriedWishes,
) -> Bool {
  person = member.identity()
  carried.has(person) or is_wished_for(person, list, table)
}

// Whether a wish would have applied to this record's person, at an address rejected for theirs.
pub spec fn is_wished_for_at_rejected(
  after: Record,
  list: Roster,
  moved: Roster,
  rejected: Rejected,
  table: Abbreviations,
) -> Bool {
  name = person_in(moved, after, table).name
  rejected.get(place_in(moved, after, table)) is some(doors)
    and any door in doors { is_wished_for(Identity { name, door }, list, table) }
}

// Whether this row's wish applied to a record that has become the person's, or would have applied
// to them at an address that was rejected for theirs.
spec fn is_carried(
  person: Identity,
  row: Int,
  list: Roster,
  moved: Roster,
  rejected: Rejected,
  table: Abbreviations,
) -> Bool {
  any at, record in list.records {
    moved.records.get(at) is some(after)
      and person == person_in(moved, after, table)
      and (is_wish_of(person_in(list, record, table), row, list, table)
        or is_wish_at_rejected(row, after, list, moved, rejected, table))
  }
}

spec fn is_wish_at_rejected(
  row: Int,
  after: Record,
  list: Roster,
  moved: Roster,
  rejected: Rejected,
  table: Abbreviations,
) -> Bool {
  opaque

  name = person_in(moved, after, table).name
  rejected.get(place_in(moved, after, table)) is some(doors)
    and any door in doors { is_wish_of(Identity { name, door }, row, list, table) }
}

// Whether a held record has the fault that's given, or the row that's given is as its reason says.
// Unless a wish holds them both, two records can't be held as duplicates of each other.
pub spec fn is_screened_out(
  held: Held,
  list: Roster,
  table: Abbreviations,
  carried: CarriedWishes,
  compared: [Column],
  kept: [Member],
) -> Bool {
  any record in list.records {
    person = person_in(list, record, table)
    record.row == held.row and match held.reason {
      :duplicate(row) => row != held.row
        and (is_kept(person, row, kept) or is_kept_back(person, row, list, table, carried))
      :rows_differ(name, row) => any other in list.records {
        other.row == row
          and is_faultless(list, other, table)
          and person_in(list, other, table) == person
          and differ_in(name, record.cells, other.cells, compared)
      }
      :may_want_separate(row) => agrees_to_share(list, record)
        and (is_wish_of(person, row, list, table) or carried.get(person) == row)
      else => has_fault(list, record, table, held.reason)
    }
  }
}

spec fn agree_in(column: Column, a: [Text], b: [Text]) -> Bool {
  prose.is_same_text(a.get(column.position) else "", b.get(column.position) else "")
}

spec fn agree(a: [Text], b: [Text], compared: [Column]) -> Bool {
  every column in compared { agree_in(column, a, b) }
}

spec fn differ_in(name: Str, a: [Text], b: [Text], compared: [Column]) -> Bool {
  any column in compared { column.name == name and not agree_in(column, a, b) }
}

// Whether each sound record of this person has the text that they're mailed with, in these columns.
pub spec fn do_records_agree(
  member: Member,
  list: Roster,
  table: Abbreviations,
  compared: [Column],
) -> Bool {
  every record in list.records {
    if is_faultless(list, record, table) and person_in(list, record, table) == member.identity() {
      agree(member.cells, record.cells, compared)
    }
  }
}

spec fn is_record_of(person: Identity, at: Int, members: [Member]) -> Bool {
  members.get(at) is some(member) and member.identity() == person
}

spec fn is_agreed(member: Member, members: [Member], compared: [Column]) -> Bool {
  every other in members {
    if other.identity() == member.identity() { agree(member.cells, other.cells, compared) }
  }
}

spec fn is_held_for_disagreement(held: Held, members: [Member], compared: [Column]) -> Bool {
  held.reason is :rows_differ(name, row) and any member in members {
    any other in members {
      member.row == held.row
        and other.row == row
        and other.identity() == member.identity()
        and differ_in(name, member.cells, other.cells, compared)
    }
  }
}

spec fn is_duplicate(held: Held, members: [Member], kept: [Member]) -> Bool {
  held.reason is :duplicate(row) and row != held.row and any member in members {
    member.row == held.row and is_kept(member.identity(), row, kept)
  }
}

spec fn is_held_for_wish(
  held: Held,
  members: [Member],
  list: Roster,
  table: Abbreviations,
  carried: CarriedWishes,
) -> Bool {
  held.reason is :may_want_separate(row) and any member in members {
    member.row == held.row
      and not member.wants_separate
      and (carried.get(member.identity()) == row or is_wish_of(member.identity(), row, list, table))
  }
}

// Whether a member agrees to share a letter, though a wish applies to them.
spec fn is_overruled(
  member: Member,
  list: Roster,
  table: Abbreviations,
  carried: CarriedWishes,
) -> Bool {
  not member.wants_separate and must_be_alone(member, list, table, carried)
}

spec fn has_wish(person: Identity, members: [Member]) -> Bool {
  any member in members { member.wants_separate and member.identity() == person }
}

spec fn are_rows_apart(members: [Member]) -> Bool {
  every a in members {
    every b in members {
      if a.row == b.row { a == b }
    }
  }
}
