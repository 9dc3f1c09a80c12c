// The terms that the claims in choosing.stet use. They're kept apart from the code that they check.
part of choosing

spec fn tested_cell(record: Record, condition: CellCondition) -> Str {
  record.cells.get(condition.column.position) else ""
}

spec fn can_test(list: Roster, record: Record, condition: CellCondition) -> Bool {
  record.cells.size == list.columns.size
    and not placeholders.is_spreadsheet_error(tested_cell(record, condition))
}

pub spec fn is_chosen(list: Roster, record: Record, condition: CellCondition) -> Bool {
  can_test(list, record, condition) and conditions.meets(record.cells, condition)
}

// Whether all that's known of a member comes from a record that was chosen.
pub spec fn is_chosen_member(
  member: Member,
  list: Roster,
  only: CellCondition?,
  table: Abbreviations,
) -> Bool {
  any record in list.records {
    members.is_read_from(member, list, record, table)
      and if only is some(condition) { is_chosen(list, record, condition) }
  }
}

spec fn is_left_out_for(
  reason: Reason,
  list: Roster,
  record: Record,
  condition: CellCondition,
) -> Bool {
  match reason {
    :wrong_cell_count(found, expected) =>
      found == record.cells.size and expected == list.columns.size and found != expected
    :untestable(column) => column == condition.column.name
      and record.cells.size == list.columns.size
      and placeholders.is_spreadsheet_error(tested_cell(record, condition))
    :not_chosen =>
      can_test(list, record, condition) and not conditions.meets(record.cells, condition)
    else => false
  }
}

spec fn is_left_out(held: Held, list: Roster, condition: CellCondition) -> Bool {
  any record in list.records {
    record.row == held.row and is_left_out_for(held.reason, list, record, condition)
  }
}

// Whether the condition is met by the cells that fill in each person's letter.
pub spec fn are_all_chosen(batches: [Batch], list: Roster, only: CellCondition?) -> Bool {
  condition = only else return true
  every batch in batches {
    every letter in batch.letters {
      every member in letter.household.members {
        is_chosen(list, Record { row: member.row, cells: member.cells }, condition)
      }
    }
  }
}
