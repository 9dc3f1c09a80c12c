// Sorts the list's records into members who can be written to, and records to hold back.
part screening_rules

import ./abbreviations { Abbreviations }
import ./duplicates { agree, differ_in, is_kept }
import ./held { Held, times_held }
import ./members {
  Identity, Member, Screened, agrees_to_share, faultless_is_sound, has_fault, has_house_number,
  has_no_errors, hold_record, is_faultless, is_listed, is_read_from, person_in, person_of,
  read_member, times_in,
}
import ./roster { Column, Roster }
import ./wishes { CarriedWishes, is_wish_of, is_wished_for }

// A person's records have to agree in the `compared` columns.
pub fn screen(
  list: Roster,
  table: Abbreviations,
  carried: CarriedWishes = Map(),
  compared: [Column] = [],
) -> Screened {
  // Every record becomes one member, or is held back once.
  claim every row: Int {
    times_in(result.members, row) + times_held(result.held, row) == list.times_listed(row)
  }

  claim every member in result.members { is_listed(member, list, table) }
  claim every held in result.held {
    is_screened_out(held, list, table, carried, compared, result.members)
  }

  claim every member in result.members { do_records_agree(member, list, table, compared) }

  // No name or address that's mailed has a spreadsheet error for one of its parts.
  claim every member in result.members {
    any record in list.records {
      is_read_from(member, list, record, table) and has_no_errors(list, record)
    }
  }

  // A street's name alone never puts people in one letter.
  claim every member in result.members {
    member.wants_separate
      or any record in list.records { record.row == member.row and has_house_number(list, record) }
  }

  // A wish for separate mail counts in any record that may be a person's, even one that's held.
  claim every member in result.members {
    if is_wished_for(person_of(member), list, table) { member.wants_separate }
  }

  // So does one that applied to them before the moves.
  claim every member in result.members {
    if carried.has(person_of(member)) { member.wants_separate }
  }

  var members = List<Member>(), held = List<Held>()
  for at, record in list.records {
    invariant every member in members { is_listed(member, list, table) }
    invariant every earlier in list.records[..at] {
      if is_faultless(list, earlier, table) {
        any member in members { is_read_from(member, list, earlier, table) }
      }
    }

    invariant every faulty in held {
      any source in list.records {
        source.row == faulty.row and has_fault(list, source, table, faulty.reason)
      }
    }

    invariant every row: Int {
      times_in(members, row) + times_held(held, row)
        == list.records[..at].count(each => each.row == row)
    }

    member = read_member(list, record, table) catch reason {
      held.push(hold_record(list, record, reason))
      continue
    }

    members.push(member)
  }

  agreed = duplicates.hold_disagreements(members, compared)
  distinct = duplicates.hold_duplicates(agreed.members)
  sure = wishes.hold_for_wishes(distinct.members, list, table, carried)
  prove every member in distinct.members {
    person = person_of(member)
    sure.members.has(member) or is_kept_back(person, member.row, list, table, carried)
  }

  prove every record in held {
    is_screened_out(record, list, table, carried, compared, sure.members)
  }

  prove every record in agreed.held {
    is_screened_out(record, list, table, carried, compared, sure.members)
  }

  prove every record in distinct.held {
    is_screened_out(record, list, table, carried, compared, sure.members)
  }

  prove every record in sure.held {
    is_screened_out(record, list, table, carried, compared, sure.members)
  }

  prove every record in list.records {
    if is_faultless(list, record, table) {
      has_no_errors(list, record)
        and (has_house_number(list, record) or not agrees_to_share(list, record))
    }
  } by {
    faultless_is_sound(list, record, table)
  }

  Screened { members: sure.members, held: held + agreed.held + distinct.held + sure.held }
}
