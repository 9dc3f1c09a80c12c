// The terms that the claims in wishes.stet use. They're kept apart from the code that they check.
part of wishes

// A record with the wrong number of cells may have its wish in any of them.
spec fn asks_for_separate(list: Roster, record: Record) -> Bool {
  record.cells.size != list.columns.size or not agrees_to_share(list, record)
}

// Whom a record may be speaking for. With the wrong number of cells, it has no address, and its
// name is the one on the held list, where what's under `title` may or may not be a title.
spec fn wishes_in(list: Roster, record: Record, table: Abbreviations) -> [Wish] {
  opaque

  name = typed_name(list, record)
  if record.cells.size != list.columns.size {
    return [
      Wish.anywhere(record.row, untitled(name)),
      Wish.anywhere(record.row, title_as_name(name)),
    ]
  }

  if has_unknown_part(list, record) { return [Wish.anywhere(record.row, name)] }
  has_street =
    address.tidy(typed_address(list, record), table).street != "" and has_house_number(list, record)
  [Wish { row: record.row, person: person_in(list, record, table), has_street }]
}

spec fn has_unknown_part(list: Roster, record: Record) -> Bool {
  any field in Field.all { is_unknown_part(list, record, field) }
}

// Whether a wish has this person's name, and nothing that puts it at another address. A street,
// city, state, postcode or country that's left out doesn't.
spec fn Wish.may_be_of(self, person: Identity) -> Bool {
  @person.name == person.name
    and (not @has_street or @person.door.line == person.door.line)
    and not conflict(@person.door.city, person.door.city)
    and not conflict(@person.door.state, person.door.state)
    and not conflict(@person.door.postcode, person.door.postcode)
    and not conflict(@person.door.country, person.door.country)
}

spec fn conflict(a: Str, b: Str) -> Bool { a != "" and b != "" and a != b }

spec fn may_be_about(list: Roster, record: Record, table: Abbreviations, person: Identity) -> Bool {
  any wish in wishes_in(list, record, table) { wish.may_be_of(person) }
}

// Whether this row has a record that may be the person's, and doesn't agree to share a letter.
pub spec fn is_wish_of(person: Identity, row: Int, list: Roster, table: Abbreviations) -> Bool {
  any record in list.records {
    record.row == row
      and asks_for_separate(list, record)
      and may_be_about(list, record, table, person)
  }
}

pub spec fn is_wished_for(person: Identity, list: Roster, table: Abbreviations) -> Bool {
  any asker in list.records {
    asks_for_separate(list, asker) and may_be_about(list, asker, table, person)
  }
}

// Whether a wish applies to a member, now or from before the moves.
pub spec fn must_be_alone(
  member: Member,
  list: Roster,
  table: Abbreviations,
  carried: CarriedWishes,
) -> Bool {
  person = person_of(member)
  carried.has(person) or is_wished_for(person, list, table)
}

// Whether a member agrees to share a letter, though a wish applies to them.
spec fn is_overruled(
  member: Member,
  list: Roster,
  table: Abbreviations,
  carried: CarriedWishes,
) -> Bool {
  not member.wants_separate and must_be_alone(member, list, table, carried)
}

spec fn is_held_for_wish(
  held: Held,
  members: [Member],
  list: Roster,
  table: Abbreviations,
  carried: CarriedWishes,
) -> Bool {
  held.reason is :may_want_separate(row) and any member in members {
    member.row == held.row
      and not member.wants_separate
      and (carried.get(person_of(member)) == row or is_wish_of(person_of(member), row, list, table))
  }
}

// Whether these are the rows of just those `records` to which a wish applies.
pub spec fn are_rows_wished_for(
  rows: Set<Int>,
  records: [Record],
  list: Roster,
  table: Abbreviations,
  carried: CarriedWishes,
) -> Bool {
  every row: Int {
    rows.has(row) == any record in records {
      person = person_in(list, record, table)
      record.row == row and (carried.has(person) or is_wished_for(person, list, table))
    }
  }
}

// Whether a wish would have applied to this record's person, at an address rejected for theirs.
pub spec fn is_wished_for_at_rejected(
  after: Record,
  list: Roster,
  moved: Roster,
  rejected: Rejected,
  table: Abbreviations,
) -> Bool {
  name = person_in(moved, after, table).name
  rejected.get(place_in(moved, after, table)) is some(doors)
    and any door in doors { is_wished_for(Identity { name, door }, list, table) }
}

spec fn is_wish_at_rejected(
  row: Int,
  after: Record,
  list: Roster,
  moved: Roster,
  rejected: Rejected,
  table: Abbreviations,
) -> Bool {
  opaque

  name = person_in(moved, after, table).name
  rejected.get(place_in(moved, after, table)) is some(doors)
    and any door in doors { is_wish_of(Identity { name, door }, row, list, table) }
}

// Whether this row's wish applied to a record that has become the person's, or would have applied
// to them at an address that was rejected for theirs.
spec fn is_carried(
  person: Identity,
  row: Int,
  list: Roster,
  moved: Roster,
  rejected: Rejected,
  table: Abbreviations,
) -> Bool {
  any at, record in list.records {
    moved.records.get(at) is some(after)
      and person == person_in(moved, after, table)
      and (is_wish_of(person_in(list, record, table), row, list, table)
        or is_wish_at_rejected(row, after, list, moved, rejected, table))
  }
}

// The rest are steps in the proofs, which show that looking a wish up by its key misses none.

spec fn is_filed(wish: Wish, by_key: WishesByKey) -> Bool {
  by_key.get(wish.key()) is some(alike) and alike.has(wish)
}

// Whether `by_key` has all of the list's wishes, each under its own key, and no others.
spec fn has_wishes_of(by_key: WishesByKey, list: Roster, table: Abbreviations) -> Bool {
  opaque

  (every record in list.records {
    if asks_for_separate(list, record) {
      every wish in wishes_in(list, record, table) { is_filed(wish, by_key) }
    }
  })
    and every key, alike in by_key {
      every wish in alike {
        wish.key() == key and any record in list.records {
          record.row == wish.row
            and asks_for_separate(list, record)
            and wishes_in(list, record, table).has(wish)
        }
      }
    }
}

spec fn is_found_rightly(
  person: Identity,
  by_key: WishesByKey,
  list: Roster,
  table: Abbreviations,
) -> Bool {
  row = find_wish(person, by_key) else return not is_wished_for(person, list, table)
  is_wish_of(person, row, list, table)
}

proof fn finds_wishes(person: Identity, by_key: WishesByKey, list: Roster, table: Abbreviations) {
  require has_wishes_of(by_key, list, table)
  claim is_found_rightly(person, by_key, list, table)

  prove if find_wish(person, by_key) is none {
    every asker in list.records {
      if asks_for_separate(list, asker) {
        every wish in wishes_in(list, asker, table) { not wish.may_be_of(person) }
      }
    }
  }
}

spec fn is_found_at_rejected(
  found: Int?,
  after: Record,
  moved: Roster,
  rejected: Rejected,
  by_key: WishesByKey,
  table: Abbreviations,
) -> Bool {
  opaque

  name = person_in(moved, after, table).name
  doors = rejected.get(place_in(moved, after, table)) else return found is none
  if found is none {
    every door in doors { find_wish(Identity { name, door }, by_key) is none }
  } else {
    any door in doors { find_wish(Identity { name, door }, by_key) == found }
  }
}

proof fn finds_wishes_at_rejected(
  found: Int?,
  after: Record,
  list: Roster,
  moved: Roster,
  rejected: Rejected,
  by_key: WishesByKey,
  table: Abbreviations,
) {
  require has_wishes_of(by_key, list, table)
  require is_found_at_rejected(found, after, moved, rejected, by_key, table)
  claim if found is some(row) {
    is_wish_at_rejected(row, after, list, moved, rejected, table)
  } else {
    not is_wished_for_at_rejected(after, list, moved, rejected, table)
  }

  name = person_in(moved, after, table).name
  prove every door: Door {
    is_found_rightly(Identity { name, door }, by_key, list, table)
  } by {
    finds_wishes(Identity { name, door }, by_key, list, table)
  }
}
