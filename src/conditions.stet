// The conditions of a letter's {if} lines and of --only, and how a record's cell is tested.
import unicode
import ./placeholders
import ./prose
import ./roster { Column }

// A condition that each record meets or doesn't by its own cell. With no `value`, the cell has to
// be set. It's the only kind that --only can have.
pub data CellCondition { column: Column, value: Text?, is_negated: Bool }

pub type Condition =
  | several                            // {if several}
  | not_several                        // {if not several}
  | on_cell(CellCondition, line: Int)  // {if dues} or {if not level = gold}

// What claims mean by meeting a condition. It's kept apart from `is_met_by`, which it checks.
pub spec fn meets(cells: [Text], condition: CellCondition) -> Bool {
  cell = cells.get(condition.column.position) else ""
  condition.is_negated != match condition.value {
    some(value) => is_equal(cell, value)
    none => is_set(cell)
  }
}

pub fn CellCondition.is_met_by(self, cells: [Text]) -> Bool {
  claim result == meets(cells, self)

  cell = cells[@column.position]
  passes = if @value is some(value) { is_equal(cell, value) } else { is_set(cell) }
  passes != @is_negated
}

// An amount of nothing, such as 0, $0.00 or $ -, counts as a no.
fn is_set(cell: Str) -> Bool {
  not is_zero(cell)
    and not placeholders.says_none(cell)
    and cell.lower_ascii() is not "" | "no" | "n" | "false"
}

pub fn is_equal(cell: Str, value: Str) -> Bool {
  prose.is_same_text(cell, value) or (is_zero_in_digits(value) and is_zero(cell))
}

fn is_zero(cell: Str) -> Bool { is_zero_in_digits(cell) or is_zero_as_hyphen(cell) }

fn is_zero_in_digits(text: Str) -> Bool {
  text.has('0')
    and text.char_list().all(c => c == '0' or not (unicode.is_digit(c) or unicode.is_letter(c)))
}

// This is how a spreadsheet's accounting format saves zero.
fn is_zero_as_hyphen(cell: Str) -> Bool {
  prose.straighten(cell).replace(" ", "") is "-" | "$-" | "-$" | "£-" | "-£" | "€-" | "-€"
}
