// Gives records another record's address, unless that would mix up apartments.
import ./abbreviations { Abbreviations }
import ./address { Door }
import ./members { Place }
import ./roster { Mistake, Record, Roster }

// `line` is that of the answer, and `to` is the record whose address cells are taken.
pub data Move { line: Int, to: Record }

// Someone with an apartment, as the list gave it, and the line that moved them, if one did.
data Tenant { listed_at: Door, apartment: Text, line: Int? }

// `moves` has one for each last name and address that's rejected.
pub fn apply(list: Roster, moves: Map<Place, Move>, table: Abbreviations) -> Roster {
  var records = List<Record>(), tenants = Map<Door, List<Tenant>>()
  for record in list.records {
    // After a stray or a missing comma, there's no telling which cells are the address.
    if record.cells.size != list.columns.size {
      records.push(record)
      continue
    }

    home = members.read_address(list, record, table)
    place = Place.of(list.get(record, :last_name), home.door(table))
    var door = place.door, line: Int? = none
    if moves.get(place) is some(move) {
      new_home = members.read_address(list, move.to, table)
      if home.unit != "" and new_home.unit == "" {
        message = "this would move row {record.row} from an apartment to an address with none"
        fail Mistake { line: move.line, message }
      }

      door = new_home.door(table)
      line = move.line
      records.push(list.with_address_of(record, move.to))
    } else {
      records.push(record)
    }

    if home.apartment_key() is some(apartment) {
      admit(edit tenants.get_or_insert(door, []), Tenant { listed_at: place.door, apartment, line })
    }
  }

  list.with_records(records)
}

// A pair's apartments match, but others at the picked address may have spelled theirs another way.
fn admit(edit tenants: List<Tenant>, take tenant: Tenant) {
  for other in tenants {
    if other.listed_at != tenant.listed_at and other.apartment != tenant.apartment {
      line = tenant.line else other.line else panic("only a move brings two addresses together")
      message = "this would put apartments {other.apartment} and {tenant.apartment} at one address"
      fail Mistake { line, message }
    }
  }

  _ = tenants.push_unique(tenant)
}
