// Plans a mailing to just the records that meet a condition.
part choosing_rules

import ./abbreviations { Abbreviations }
import ./address { Door }
import ./conditions { CellCondition }
import ./held { Held, Reason, times_held }
import ./mailing { Batch, Job, Mailing, Separations, times_batched }
import ./members { Member }
import ./placeholders
import ./roster { Record, Roster }
import ./wishes { CarriedWishes, Rejected }

data Selection { chosen: List<Record>, left_out: List<Held> }

// What the answers leave for the mailing to do, once people have been moved.
pub data FromAnswers {
  split_doors: Set<Door> = Set(),
  // The wishes that applied to people before the moves.
  carried: CarriedWishes = Map(),
  // With --only, those that would be carried if the list had just the chosen records.
  carried_among_chosen: CarriedWishes = Map(),
}

// The separations of a mailing to the whole list.
fn FromAnswers.for_everyone(self) -> Separations {
  Separations { split_doors: @split_doors, carried: @carried }
}

// A record that's left out holds nobody, but its wish still keeps them out of a shared letter.
fn FromAnswers.for_chosen(self, list: Roster, table: Abbreviations) -> Separations {
  Separations {
    split_doors: @split_doors,
    carried: @carried_among_chosen,
    lone_rows: wishes.rows_wished_for(list, table, @carried),
  }
}

// With no condition, everyone is chosen.
pub fn plan_for_chosen(
  list: Roster,
  only: CellCondition?,
  job: Job,
  answered: FromAnswers = FromAnswers {},
) -> Mailing {
  // Every record is in exactly one letter, or is on the held list once.
  claim every row: Int {
    times_batched(result.batches, row) + times_held(result.held, row) == list.times_listed(row)
  }

  // No letter or label is for anyone who wasn't chosen.
  claim every batch in result.batches {
    every letter in batch.letters {
      every member in letter.household.members { is_chosen_member(member, list, only, job.table) }
    }
  }

  // Nobody shares a letter if a wish applies to them, even one in a row that's left out.
  claim every batch in result.batches {
    every letter in batch.letters {
      every member in letter.household.members {
        if wishes.must_be_alone(member, list, job.table, answered.carried) {
          letter.household.members.size == 1
        }
      }
    }
  }

  // But for that, it's the mailing to a list of just the chosen records. The others are each held
  // for a true reason.
  claim if only is some(condition) {
    shorter = list.with_records(list.records.filter(record => is_chosen(list, record, condition)))
    apart = Separations {
      split_doors: answered.split_doors,
      carried: answered.carried_among_chosen,
      lone_rows: wishes.rows_wished_for(list, job.table, answered.carried),
    }

    plain = mailing.plan(shorter, job, apart)
    identical(result.batches, plain.batches)
      and every held in result.held { plain.held.has(held) or is_left_out(held, list, condition) }
  }

  claim if only is none {
    apart = Separations { split_doors: answered.split_doors, carried: answered.carried }
    identical(result, mailing.plan(list, job, apart))
  }

  condition = only else return mailing.plan(list, job, answered.for_everyone())
  apart = answered.for_chosen(list, job.table)
  Selection { chosen, left_out } = select(list, condition)
  planned = mailing.plan(list.with_records(chosen), job, apart)
  held = (planned.held + left_out).sorted_by(record => (record.reason is :not_chosen, record.row))
  Mailing { batches: planned.batches, held, is_selective: true }
}

// Returns the wishes that the moves would carry if the list had just the chosen records.
pub fn wishes_among_chosen(
  list: Roster,
  moved: Roster,
  rejected: Rejected,
  only: CellCondition?,
  table: Abbreviations,
) -> CarriedWishes {
  condition = only else return Map()
  var before = List<Record>(), after = List<Record>()
  for at, record in moved.records {
    if why_left_out(moved, record, condition) is not none { continue }
    before.push(list.records[at])
    after.push(record)
  }

  wishes.carry_over_moves(list.with_records(before), moved.with_records(after), rejected, table)
}

fn select(list: Roster, condition: CellCondition) -> Selection {
  claim result.chosen == list.records.filter(record => is_chosen(list, record, condition))
  claim every held in result.left_out { is_left_out(held, list, condition) }
  claim every row: Int {
    result.chosen.count(record => record.row == row) + times_held(result.left_out, row)
      == list.times_listed(row)
  }

  var chosen = List<Record>(), left_out = List<Held>()
  for at, record in list.records {
    invariant chosen == list.records[..at].filter(earlier => is_chosen(list, earlier, condition))
    invariant every held in left_out { is_left_out(held, list, condition) }
    invariant every row: Int {
      chosen.count(each => each.row == row) + times_held(left_out, row)
        == list.records[..at].count(each => each.row == row)
    }

    if why_left_out(list, record, condition) is some(reason) {
      left_out.push(members.hold_record(list, record, reason))
    } else {
      chosen.push(record)
    }
  }

  Selection { chosen, left_out }
}

fn why_left_out(list: Roster, record: Record, condition: CellCondition) -> Reason? {
  claim (result is none) == is_chosen(list, record, condition)
  claim if result is some(reason) { is_left_out_for(reason, list, record, condition) }

  // After a stray or a missing comma, there's no telling which cell to test.
  if record.cells.size != list.columns.size {
    return :wrong_cell_count(record.cells.size, list.columns.size)
  }

  cell = record.cells[condition.column.position]
  if placeholders.is_spreadsheet_error(cell) { return :untestable(condition.column.name) }
  if condition.is_met_by(record.cells) { none } else { :not_chosen }
}
