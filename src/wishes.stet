// Finds whom each wish for separate mail applies to, before the moves and after them.
part wishes_rules

import ./abbreviations { Abbreviations }
import ./address { Door }
import ./held { Held, times_held }
import ./members {
  Identity, Member, Name, Place, Screened, agrees_to_share, has_house_number, is_numbered,
  is_unknown_part, person_in, person_of, place_in, read_address, read_name, read_person,
  read_wants_separate, times_in, typed_address, typed_name,
}
import ./placeholders
import ./roster { Field, Record, Roster }

// A record that doesn't agree to share a letter, whether or not it's fit to be mailed.
data Wish { row: Int, person: Identity, has_street: Bool }

fn Wish.anywhere(row: Int, name: Name) -> Wish {
  Wish { row, person: Identity.of(name, address.no_door), has_street: false }
}

// Wishes are looked up by street as well as name, since a list may have many a Current Resident.
data WishKey { name: Text, line: Text? }
type WishesByKey = Map<WishKey, List<Wish>>

fn Wish.key(self) -> WishKey {
  WishKey { name: @person.name, line: if @has_street { some(@person.door.line) } else { none } }
}

// For people as they are after the moves, the row of a wish that applied to them before.
pub type CarriedWishes = Map<Identity, Int>

// For a last name at a picked address, the addresses that were rejected in its favor.
pub type Rejected = Map<Place, List<Door>>

// Holds whoever would share a letter, though a record that may be theirs doesn't agree to that.
pub fn hold_for_wishes(
  members: [Member],
  list: Roster,
  table: Abbreviations,
  carried: CarriedWishes,
) -> Screened {
  claim every row: Int {
    times_in(result.members, row) + times_held(result.held, row) == times_in(members, row)
  }

  claim every member in result.members {
    members.has(member) and not is_overruled(member, list, table, carried)
  }

  claim every member in members {
    result.members.has(member) or is_overruled(member, list, table, carried)
  }

  claim every held in result.held { is_held_for_wish(held, members, list, table, carried) }

  by_key = file_wishes(list, table)
  var kept = List<Member>(), held = List<Held>()
  for member in members {
    invariant every earlier in kept {
      members.has(earlier) and not is_overruled(earlier, list, table, carried)
    }

    person = member.identity()
    proof finds_wishes(person, by_key, list, table)
    found = find_wish(person, by_key)
    if not member.wants_separate and (found else carried.get(person)) is some(row) {
      held.push(member.held(:may_want_separate(row)))
    } else {
      kept.push(member)
    }
  }

  Screened { members: kept, held }
}

// Returns the rows to which a wish applies, now or from before the moves.
pub fn rows_wished_for(list: Roster, table: Abbreviations, carried: CarriedWishes) -> Set<Int> {
  claim are_rows_wished_for(result, list.records, list, table, carried)

  by_key = file_wishes(list, table)
  var rows = Set<Int>()
  for at, record in list.records {
    invariant are_rows_wished_for(rows, list.records[..at], list, table, carried)

    person = read_person(list, record, table)
    proof finds_wishes(person, by_key, list, table)
    if carried.has(person) or find_wish(person, by_key) is not none { _ = rows.add(record.row) }
  }

  rows
}

// A move can part a wish from its person, as when the wish has no city and so stays behind.
pub fn carry_over_moves(
  list: Roster,
  moved: Roster,
  rejected: Rejected,
  table: Abbreviations,
) -> CarriedWishes {
  require moved.records.size == list.records.size

  // Each wish that applied to someone is carried, as is each that would have at an address that was
  // rejected for theirs. Nothing else is.
  claim every at, record in list.records {
    if is_wished_for(person_in(list, record, table), list, table) {
      result.has(person_in(moved, moved.records[at], table))
    }
  }

  claim every after in moved.records {
    if is_wished_for_at_rejected(after, list, moved, rejected, table) {
      result.has(person_in(moved, after, table))
    }
  }

  claim every person, row in result { is_carried(person, row, list, moved, rejected, table) }

  by_key = file_wishes(list, table)
  var carried = Map<Identity, Int>()
  for at, record in list.records {
    invariant every earlier in 0..at {
      if is_wished_for(person_in(list, list.records[earlier], table), list, table) {
        carried.has(person_in(moved, moved.records[earlier], table))
      }
    }

    invariant every person, row in carried { is_carried(person, row, list, moved, rejected, table) }

    before = read_person(list, record, table)
    proof finds_wishes(before, by_key, list, table)
    if find_wish(before, by_key) is some(row) {
      _ = carried.get_or_insert(read_person(moved, moved.records[at], table), row)
    }
  }

  spec followed = carried
  names = Set.of(by_key.keys().map(key => key.name))
  prove every key, _ in by_key { names.has(key.name) }
  for at, record in moved.records {
    invariant every person, _ in followed { carried.has(person) }
    invariant every earlier in moved.records[..at] {
      if is_wished_for_at_rejected(earlier, list, moved, rejected, table) {
        carried.has(person_in(moved, earlier, table))
      }
    }

    invariant every person, row in carried { is_carried(person, row, list, moved, rejected, table) }

    found = find_wish_at_rejected(moved, record, rejected, names, by_key, table)
    proof finds_wishes_at_rejected(found, record, list, moved, rejected, by_key, table)
    if found is some(row) {
      _ = carried.get_or_insert(read_person(moved, record, table), row)
    }
  }

  carried
}

// Returns the row of a wish that may be this person's, at an address that was rejected for theirs.
fn find_wish_at_rejected(
  moved: Roster,
  record: Record,
  rejected: Rejected,
  names: Set<Text>,
  by_key: WishesByKey,
  table: Abbreviations,
) -> Int? {
  proved require every key, _ in by_key { names.has(key.name) }
  claim is_found_at_rejected(result, record, moved, rejected, by_key, table)

  // Tidying an address is slow, and most people have no wish under their name.
  name = Identity.of(read_name(moved, record), address.no_door).name
  if not names.has(name) { return none }
  place = Place.of(moved.get(record, :last_name), read_address(moved, record, table).door(table))
  for door in try rejected.get(place) {
    if find_wish(Identity { name, door }, by_key) is some(row) { return row }
  }

  none
}

// Returns the row of a wish that may be this person's.
fn find_wish(person: Identity, by_key: WishesByKey) -> Int? {
  claim every wish: Wish {
    if is_filed(wish, by_key) and wish.may_be_of(person) { result is not none }
  }

  find_in_town(by_key, WishKey { name: person.name, line: person.door.line }, person.door)
    else find_in_town(by_key, WishKey { name: person.name, line: none }, person.door)
}

fn find_in_town(by_key: WishesByKey, key: WishKey, door: Door) -> Int? {
  claim if result is some(row) {
    by_key.get(key) is some(alike)
      and any wish in alike { wish.row == row and wish.person.door.may_share_town(door) }
  }

  wishes = try by_key.get(key)
  wishes.first_where(wish => wish.person.door.may_share_town(door))?.row
}

fn file_wishes(list: Roster, table: Abbreviations) -> WishesByKey {
  claim has_wishes_of(result, list, table)

  wishes = read_wishes(list, table)
  by_key = wishes.group_by(wish => wish.key())
  prove every key, alike in by_key {
    every wish in alike { wishes.has(wish) and wish.key() == key }
  }

  prove every wish in wishes { is_filed(wish, by_key) }
  by_key
}

fn read_wishes(list: Roster, table: Abbreviations) -> List<Wish> {
  claim every record in list.records {
    if asks_for_separate(list, record) {
      every wish in wishes_in(list, record, table) { result.has(wish) }
    }
  }

  claim every wish in result {
    any record in list.records {
      record.row == wish.row
        and asks_for_separate(list, record)
        and wishes_in(list, record, table).has(wish)
    }
  }

  var wishes = List<Wish>()
  for record in list.records { wishes.append(read_wish(list, record, table)) }
  wishes
}

// Returns a wish for each way to read the record's name, or none if it agrees to share.
fn read_wish(list: Roster, record: Record, table: Abbreviations) -> List<Wish> {
  claim if asks_for_separate(list, record) {
    result == wishes_in(list, record, table)
  } else {
    result.is_empty()
  }

  claim every wish in result { wish.row == record.row }

  name = read_name(list, record)

  // Any cell may be in the wrong column, so what's under `title` may be a first name.
  if record.cells.size != list.columns.size {
    return [
      Wish.anywhere(record.row, untitled(name)),
      Wish.anywhere(record.row, title_as_name(name)),
    ]
  }

  may_want_separate = read_wants_separate(list.get(record, :separate)) catch _ { true }
  if not may_want_separate { return [] }
  if is_address_unknown(list, record) { return [Wish.anywhere(record.row, name)] }
  home = read_address(list, record, table)
  person = Identity.of(name, home.door(table))
  [Wish { row: record.row, person, has_street: home.street != "" and is_numbered(list, record) }]
}

fn untitled(name: Name) -> Name { Name { ..name, title: "" } }

fn title_as_name(name: Name) -> Name {
  Name { ..name, title: "", first: "{name.title} {name.first}" }
}

fn is_address_unknown(list: Roster, record: Record) -> Bool {
  claim result == has_unknown_part(list, record)

  Field.all.any(field => field.is_in_address() and placeholders.is_unknown(list.get(record, field)))
}
