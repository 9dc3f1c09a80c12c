// The terms that the claims in choosing.stet use. They're kept apart from the code that they check.
part of choosing

spec fn tested_cell(record: Record, criterion: Criterion) -> Str {
  record.cells.get(criterion.column.position) else ""
}

spec fn can_test(list: Roster, record: Record, criterion: Criterion) -> Bool {
  record.cells.size == list.columns.size
    and not placeholders.is_spreadsheet_error(tested_cell(record, criterion))
}

spec fn meets(record: Record, criterion: Criterion) -> Bool {
  cell = tested_cell(record, criterion)
  criterion.is_negated != match criterion.value {
    some(value) => wording.is_equal(cell, value)
    none => wording.is_set(cell)
  }
}

pub spec fn is_chosen(list: Roster, record: Record, criterion: Criterion) -> Bool {
  can_test(list, record, criterion) and meets(record, criterion)
}

// Whether all that's known of a member comes from a record that was chosen.
pub spec fn is_chosen_member(
  member: Member,
  list: Roster,
  only: Criterion?,
  table: Abbreviations,
) -> Bool {
  any record in list.records {
    members.is_read_from(member, list, record, table)
      and if only is some(criterion) { is_chosen(list, record, criterion) }
  }
}

spec fn is_left_out_for(
  reason: Reason,
  list: Roster,
  record: Record,
  criterion: Criterion,
) -> Bool {
  match reason {
    :wrong_cell_count(found, expected) =>
      found == record.cells.size and expected == list.columns.size and found != expected
    :untestable(column) => column == criterion.column.name
      and record.cells.size == list.columns.size
      and placeholders.is_spreadsheet_error(tested_cell(record, criterion))
    :not_chosen => can_test(list, record, criterion) and not meets(record, criterion)
    else => false
  }
}

spec fn is_left_out(held: Held, list: Roster, criterion: Criterion) -> Bool {
  any record in list.records {
    record.row == held.row and is_left_out_for(held.reason, list, record, criterion)
  }
}

// Whether the condition is met by the cells that fill in each person's letter.
pub spec fn are_all_chosen(batches: [Batch], list: Roster, only: Criterion?) -> Bool {
  criterion = only else return true
  every batch in batches {
    every letter in batch.letters {
      every member in letter.household.members {
        is_chosen(list, Record { row: member.row, cells: member.cells }, criterion)
      }
    }
  }
}
