// What people and spreadsheets put in a cell in place of a value. Each is a whole cell, in any
// case.
import unicode

pub fn says_none(cell: Str) -> Bool { cell.lower_ascii() is "n/a" | "none" }

// Whether a cell of an address says that there's no such part.
pub fn counts_as_empty(cell: Str) -> Bool {
  says_none(cell) or unicode.trim_where(cell, c => c == ' ' or is_dash(c)) == ""
}

fn is_dash(c: Char) -> Bool { c == '−' or unicode.category(c) is :dash_punctuation }

// Whether a cell of an address stands for a part that it doesn't give.
pub fn is_unknown(cell: Str) -> Bool {
  is_spreadsheet_error(cell)
    or cell.lower_ascii() is "unknown" | "same" | "ditto" | "?" | "\"" | "“" | "”" | "„"
      | "\u{201f}"
}

pub fn is_spreadsheet_error(cell: Str) -> Bool {
  cell.starts_with("#")
    and cell.upper_ascii() is "#N/A" | "#REF!" | "#VALUE!" | "#NAME?" | "#NUM!" | "#NULL!"
      | "#DIV/0!"
}
