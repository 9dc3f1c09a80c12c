// Writes the command's input files on a simulated machine, runs it, and reads what it wrote.
import csv
import server/scenarios { CommandResult, read_file, run_command, write_file }

pub const usual_headings = "First,Last,Street,Unit,City,State,ZIP,Separate"
pub const dues_headings = "First,Last,Street,Unit,City,State,ZIP,Separate,Dues,Level"
pub const doubt_headings = "last_name,address,other_address,people,answer"

pub const plain_letter = "\{address}\n\n\{greeting},\n\nYou are \{a member|members}.\n"

pub const dues_letter =
  "\{greeting},\n\{if dues}\nYou owe \{dues}.\n\{enclose Renewal form, 5 sheets}\n"
    + "\{else}\nYou are paid up.\n\{end}\n"

pub fn write_inputs(headings: Str, rows: [Text], letter: Str = plain_letter) {
  write_file("members.csv", "{headings}\n{rows.join("\n")}\n")
  write_file("letter.txt", letter)
}

pub fn merge(options: Str) -> CommandResult { run_command("members.csv letter.txt {options}") }

pub fn refusal(exit_code: u8, message: Str) -> CommandResult {
  CommandResult { exit_code, stderr: "mailmerge: {message}\n" }
}

pub fn merge_with_answers(rows: [Text]) -> CommandResult {
  write_file("answers.csv", "{doubt_headings}\r\n{rows.join("\r\n")}\r\n")
  merge("-o out --answers answers.csv")
}

pub fn pair_row(last_name: Str, first: Str, second: Str, answer: Str) -> Text {
  "{last_name},\"{first}, SALEM OR 97301\",\"{second}, SALEM OR 97301\",,{answer}"
}

pub fn packed_labels() -> List<Text> {
  packing = read_file("out/small-packing.csv") else panic("there are no small letters")
  csv.rows(packing, ',')[1..].map(row => row[1])
}

// Returns each held record's row and reason.
pub fn held_reasons() -> List<Text> {
  held = read_file("out/held.csv") else panic("the mailing wasn't written")
  csv.rows(held, ',')[1..].map(row => "{row[0]}: {row[2]}")
}

// Returns the lines of doubts.csv that follow its headings.
pub fn listed_doubts() -> List<Text> {
  text = read_file("out/doubts.csv") else panic("there's no list of doubts")
  expect text.starts_with("\u{feff}{doubt_headings}\r\n")
  text.lines()[1..].map(line => "{line}")
}
