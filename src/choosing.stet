// Plans a mailing to just the records that meet a condition.
import ./abbreviations { Abbreviations }
import ./address { Door }
import ./held { Held, Reason }
import ./letters { Stationery }
import ./mailing { Mailing }
import ./members { CarriedWishes }
import ./placeholders
import ./roster { Record, Roster }
import ./template { Criterion, Part }
import ./wording

data Selection { chosen: List<Record>, left_out: List<Held> }

// With no criterion, everyone is chosen.
pub fn plan(
  list: Roster,
  only: Criterion?,
  parts: [Part],
  table: Abbreviations,
  stationery: Stationery,
  split_doors: Set<Door> = Set(),
  carried: CarriedWishes = Map(),
) -> Mailing {
  criterion = only else return mailing.plan(list, parts, table, stationery, split_doors, carried)
  Selection { chosen, left_out } = select(list, criterion)
  planned = mailing.plan(list.with_records(chosen), parts, table, stationery, split_doors, carried)
  held = (planned.held + left_out).sorted_by(record => (record.reason is :not_chosen, record.row))
  Mailing { batches: planned.batches, held, is_selective: true }
}

fn select(list: Roster, criterion: Criterion) -> Selection {
  var chosen = List<Record>(), left_out = List<Held>()
  for record in list.records {
    if why_left_out(list, record, criterion) is some(reason) {
      left_out.push(members.hold_record(list, record, reason))
    } else {
      chosen.push(record)
    }
  }

  Selection { chosen, left_out }
}

fn why_left_out(list: Roster, record: Record, criterion: Criterion) -> Reason? {
  // After a stray or a missing comma, there's no telling which cell to test.
  if record.cells.size != list.columns.size {
    return :wrong_cell_count(record.cells.size, list.columns.size)
  }

  cell = record.cells[criterion.column.position]
  if placeholders.is_spreadsheet_error(cell) { return :untestable(criterion.column.name) }
  passes = if criterion.value is some(value) {
    wording.is_equal(cell, value)
  } else {
    wording.is_set(cell)
  }

  if passes == criterion.is_negated { :not_chosen } else { none }
}
