// The records that get no letter, and why.
import ./roster { Field }

pub type Reason =
  | wrong_cell_count(found: Int, expected: Int)
  | placeholder(Field, value: Text)
  | no_name
  | missing(column: Text)
  | no_house_number
  | not_understood(column: Text, value: Text, expected: Text)
  | duplicate(of_row: Int)
  | rows_differ(column: Text, other_row: Int)
  | may_want_separate(in_row: Int)
  | empty_blank(column: Text, row: Int)
  | spreadsheet_error(column: Text, row: Int)
  | leftover_blank(value: Text)
  | values_differ(column: Text)
  | empty_letter
  | label_too_long
  | untestable(column: Text)
  | not_chosen

pub data Held { row: Int, name: Text, reason: Reason }

pub spec fn times_held(held: [Held], row: Int) -> Int { held.count(record => record.row == row) }

pub fn Reason.explanation(self) -> Text {
  match self {
    :wrong_cell_count(found, expected) =>
      "the row has {found.with_noun("cell", "cells")}, but there are {expected} columns"
    :placeholder(field, value) => "{field.name} has {value} in place of its value"
    :no_name => "a greeting needs a first name, or a title and a last name"
    :missing(column) => "the address has no {column}"
    :no_house_number => "the address has no house number"
    :not_understood(column, value, expected) => "{column} is \"{value}\", but has to be {expected}"
    :duplicate(row) => "row {row} has the same name and address"
    :rows_differ(column, row) => "row {row} has the same name and address, but differs in {column}"
    :may_want_separate(row) =>
      "row {row} may be the same person, and doesn't agree to share a letter"
    :empty_blank(column, row) => "the letter needs {column}, which is empty in row {row}"
    :spreadsheet_error(column, row) =>
      "the letter needs {column}, which has a spreadsheet error in row {row}"
    :leftover_blank(value) => "\"{value}\" has a brace, so it looks like an unfilled blank"
    :values_differ(column) =>
      "the letter has one blank for {column}, but its people's values differ"
    :empty_letter => "none of the letter's paragraphs applies"
    :label_too_long => "the name and address don't fit on a label"
    :untestable(column) => "{column} has a spreadsheet error, so --only can't test it"
    :not_chosen => "not chosen"
  }
}
