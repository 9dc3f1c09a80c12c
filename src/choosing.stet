// Plans a mailing to just the records that meet a condition.
import ./abbreviations { Abbreviations }
import ./address { Door }
import ./held { Held, Reason }
import ./letters { Stationery }
import ./mailing { Mailing }
import ./members { CarriedWishes, Rejected }
import ./placeholders
import ./roster { Record, Roster }
import ./template { Criterion, Part }
import ./wording

data Selection { chosen: List<Record>, left_out: List<Held> }

// The wishes that applied to people before the moves: those of any record, and of just the chosen.
pub data Carried { by_anyone: CarriedWishes = Map(), by_chosen: CarriedWishes = Map() }

// With no criterion, everyone is chosen.
pub fn plan(
  list: Roster,
  only: Criterion?,
  parts: [Part],
  table: Abbreviations,
  stationery: Stationery,
  split_doors: Set<Door> = Set(),
  carried: Carried = Carried {},
) -> Mailing {
  criterion =
    only else return mailing.plan(list, parts, table, stationery, split_doors, carried.by_anyone)

  // A record that's left out holds nobody, but its wish still keeps them out of a shared letter.
  lone_rows = members.rows_wished_for(list, table, carried.by_anyone)
  Selection { chosen, left_out } = select(list, criterion)
  shorter = list.with_records(chosen)
  planned =
    mailing.plan(shorter, parts, table, stationery, split_doors, carried.by_chosen, lone_rows)
  held = (planned.held + left_out).sorted_by(record => (record.reason is :not_chosen, record.row))
  Mailing { batches: planned.batches, held, is_selective: true }
}

pub fn carry_wishes(
  list: Roster,
  moved: Roster,
  rejected: Rejected,
  only: Criterion?,
  table: Abbreviations,
) -> Carried {
  by_anyone = members.carry_wishes(list, moved, rejected, table)
  criterion = only else return Carried { by_anyone, by_chosen: by_anyone }
  var before = List<Record>(), after = List<Record>()
  for at, record in moved.records {
    if why_left_out(moved, record, criterion) is not none { continue }
    before.push(list.records[at])
    after.push(record)
  }

  by_chosen =
    members.carry_wishes(list.with_records(before), moved.with_records(after), rejected, table)
  Carried { by_anyone, by_chosen }
}

fn select(list: Roster, criterion: Criterion) -> Selection {
  var chosen = List<Record>(), left_out = List<Held>()
  for record in list.records {
    if why_left_out(list, record, criterion) is some(reason) {
      left_out.push(members.hold_record(list, record, reason))
    } else {
      chosen.push(record)
    }
  }

  Selection { chosen, left_out }
}

fn why_left_out(list: Roster, record: Record, criterion: Criterion) -> Reason? {
  // After a stray or a missing comma, there's no telling which cell to test.
  if record.cells.size != list.columns.size {
    return :wrong_cell_count(record.cells.size, list.columns.size)
  }

  cell = record.cells[criterion.column.position]
  if placeholders.is_spreadsheet_error(cell) { return :untestable(criterion.column.name) }
  passes = if criterion.value is some(value) {
    wording.is_equal(cell, value)
  } else {
    wording.is_set(cell)
  }

  if passes == criterion.is_negated { :not_chosen } else { none }
}
