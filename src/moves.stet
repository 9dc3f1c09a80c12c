// Gives records another record's address, unless that would mix up apartments.
import ./abbreviations { Abbreviations }
import ./address { Address, Door }
import ./members { Place, home_in, place_in, typed_address, typed_name }
import ./roster { Mistake, Record, Roster }
import ./wishes { Rejected }

// `line` is that of the answer, and `to` is the record whose address cells are taken.
pub data Move { line: Int, to: Record }

// There's one for each last name and address that's rejected.
pub type Moves = Map<Place, Move>

// Someone with an apartment, as the list gave it, and the line that moved them, if one did.
data Tenant { listed_at: Door, ends_at: Door, apartment: Text, line: Int? }

// The record whose address this one ends up with. That's itself, unless its place is rejected.
pub spec fn source_of(list: Roster, record: Record, moves: Moves, table: Abbreviations) -> Record {
  if record.cells.size != list.columns.size { return record }
  move = moves.get(place_in(list, record, table)) else return record
  move.to
}

// Whether `after` is `record`, with the address of `source`.
pub spec fn is_readdressed(list: Roster, after: Record, record: Record, source: Record) -> Bool {
  after.row == record.row
    and after.cells.size == record.cells.size
    and typed_name(list, after) == typed_name(list, record)
    and list.cell(after, :separate) == list.cell(record, :separate)
    and typed_address(list, after) == typed_address(list, source)
    and (source != record or after == record)
}

// Whether the list has two records at different addresses, in apartments that don't match.
pub spec fn are_strangers(list: Roster, a: Record, b: Record, table: Abbreviations) -> Bool {
  a.cells.size == list.columns.size
    and b.cells.size == list.columns.size
    and home_in(list, a, table).door(table) != home_in(list, b, table).door(table)
    and home_in(list, a, table).apartment_key() is some(one)
    and home_in(list, b, table).apartment_key() is some(other)
    and one != other
}

pub spec fn door_after(list: Roster, record: Record, moves: Moves, table: Abbreviations) -> Door {
  home_in(list, source_of(list, record, moves, table), table).door(table)
}

pub spec fn is_moved_list(moved: Roster, list: Roster, moves: Moves, table: Abbreviations) -> Bool {
  moved.columns == list.columns
    and moved.records.size == list.records.size
    and every at, record in list.records {
      is_readdressed(list, moved.records[at], record, source_of(list, record, moves, table))
    }
}

pub spec fn keeps_strangers_apart(list: Roster, moves: Moves, table: Abbreviations) -> Bool {
  every a in list.records {
    every b in list.records {
      if are_strangers(list, a, b, table) {
        door_after(list, a, moves, table) != door_after(list, b, moves, table)
      }
    }
  }
}

spec fn is_among(tenants: [Tenant], home: Address, ends_at: Door, table: Abbreviations) -> Bool {
  apartment = home.apartment_key() else return true
  any tenant in tenants {
    tenant.listed_at == home.door(table)
      and tenant.ends_at == ends_at
      and tenant.apartment == apartment
  }
}

pub fn apply(list: Roster, moves: Moves, table: Abbreviations) -> Roster {
  claim if succeeds { is_moved_list(result, list, moves, table) }
  claim if succeeds { keeps_strangers_apart(list, moves, table) }

  var records = List<Record>(), tenants = List<Tenant>()
  for at, record in list.records {
    invariant records.size == at
    invariant every done, earlier in list.records[..at] {
      is_readdressed(list, records[done], earlier, source_of(list, earlier, moves, table))
    }

    invariant every earlier in list.records[..at] {
      if earlier.cells.size == list.columns.size {
        is_among(
          tenants,
          home_in(list, earlier, table),
          door_after(list, earlier, moves, table),
          table,
        )
      }
    }

    // After a stray or a missing comma, there's no telling which cells are the address.
    if record.cells.size != list.columns.size {
      records.push(record)
      continue
    }

    home = members.read_address(list, record, table)
    place = Place.of(list.get(record, :last_name), home.door(table))
    var ends_at = place.door, line: Int? = none
    if moves.get(place) is some(move) {
      new_home = members.read_address(list, move.to, table)
      if home.has_apartment() and not new_home.has_apartment() {
        message = "this would move row {record.row} from an apartment to an address with none"
        fail Mistake { line: move.line, message }
      }

      ends_at = new_home.door(table)
      line = move.line
      records.push(list.with_address_of(record, move.to))
    } else {
      records.push(record)
    }

    if home.apartment_key() is some(apartment) {
      tenants.push(Tenant { listed_at: place.door, ends_at, apartment, line })
    }
  }

  check_apartments(tenants)
  list.with_records(records)
}

pub fn rejected_doors(list: Roster, moves: Moves, table: Abbreviations) -> Rejected {
  var rejected = Map<Place, List<Door>>()
  for place, move in moves {
    door = members.read_address(list, move.to, table).door(table)
    rejected.get_or_insert(Place { last_name: place.last_name, door }, []).push(place.door)
  }

  rejected
}

// A pair's apartments match, but others at the picked address may have spelled theirs another way.
fn check_apartments(tenants: [Tenant]) {
  claim if succeeds {
    every a in tenants {
      every b in tenants {
        if a.ends_at == b.ends_at { a.listed_at == b.listed_at or a.apartment == b.apartment }
      }
    }
  }

  var by_door = Map<Door, List<Tenant>>()
  for at, tenant in tenants {
    invariant every earlier in tenants[..at] {
      by_door.get(earlier.ends_at) is some(group) and any other in group {
        other.listed_at == earlier.listed_at and other.apartment == earlier.apartment
      }
    }

    edit neighbors = by_door.get_or_insert(tenant.ends_at, [])
    for other in neighbors {
      if other.listed_at != tenant.listed_at and other.apartment != tenant.apartment {
        line = tenant.line else other.line else panic("only a move brings two addresses together")
        message =
          "this would put apartments {other.apartment} and {tenant.apartment} at one address"
        fail Mistake { line, message }
      }
    }

    // Each answer has its own line, and thousands of them may be about one address.
    is_new = not neighbors.any(
      other => other.listed_at == tenant.listed_at and other.apartment == tenant.apartment
    )
    if is_new { neighbors.push(tenant) }
  }
}
