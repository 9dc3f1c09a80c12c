// The terms that the claims in screening.stet use. They're kept apart from the code that they
// check.
part of screening

// Whether a held record has the fault that's given, or the row that's given is as its reason says.
// Unless a wish holds them both, two records can't be held as duplicates of each other.
pub spec fn is_screened_out(
  held: Held,
  list: Roster,
  table: Abbreviations,
  carried: CarriedWishes,
  compared: [Column],
  kept: [Member],
) -> Bool {
  any record in list.records {
    person = person_in(list, record, table)
    record.row == held.row and match held.reason {
      :duplicate(row) => row != held.row
        and (is_kept(person, row, kept) or is_kept_back(person, row, list, table, carried))
      :rows_differ(name, row) => any other in list.records {
        other.row == row
          and is_faultless(list, other, table)
          and person_in(list, other, table) == person
          and differ_in(name, record.cells, other.cells, compared)
      }
      :may_want_separate(row) => agrees_to_share(list, record)
        and (is_wish_of(person, row, list, table) or carried.get(person) == row)
      else => has_fault(list, record, table, held.reason)
    }
  }
}

// Whether this row has the person too, and a wish keeps them out of a shared letter.
spec fn is_kept_back(
  person: Identity,
  row: Int,
  list: Roster,
  table: Abbreviations,
  carried: CarriedWishes,
) -> Bool {
  is_in_row =
    list.records.any(record => record.row == row and person_in(list, record, table) == person)
  is_in_row and (carried.has(person) or is_wished_for(person, list, table))
}

// Whether each sound record of this person has the text that they're mailed with, in these columns.
pub spec fn do_records_agree(
  member: Member,
  list: Roster,
  table: Abbreviations,
  compared: [Column],
) -> Bool {
  every record in list.records {
    if is_faultless(list, record, table) and person_in(list, record, table) == person_of(member) {
      agree(member.cells, record.cells, compared)
    }
  }
}
