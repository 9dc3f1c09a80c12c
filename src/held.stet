// The records that get no letter, and why.

pub type Reason =
  | wrong_cell_count(found: Int, expected: Int)
  | no_name
  | missing(column: Text)
  | not_understood(column: Text, value: Text, expected: Text)
  | duplicate(of_row: Int)

pub data Held { row: Int, name: Text, reason: Reason }

pub spec fn times_held(held: [Held], row: Int) -> Int { held.count(record => record.row == row) }

pub fn Reason.explanation(self) -> Text {
  match self {
    :wrong_cell_count(found, expected) =>
      "the row has {found.with_noun("cell", "cells")}, but there are {expected} columns"
    :no_name => "a greeting needs a first name, or a title and a last name"
    :missing(column) => "the address has no {column}"
    :not_understood(column, value, expected) => "{column} is \"{value}\", but has to be {expected}"
    :duplicate(row) => "row {row} has the same name and address"
  }
}
