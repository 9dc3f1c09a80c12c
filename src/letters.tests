import ./samples

const ann = "Dr.,Ann,Lee,1 Elm St,4,Troy,12180,,,"

// A slash stands for the end of a line.
fn letter_for(text: Str, rows: [Text], is_two_sided: Bool = false) -> Letter {
  parts = template.read(text.replace("/", "\n"), samples.list_of(rows).columns)
  stationery = Stationery {
    paper: Paper { width: 65, height: 10, is_two_sided },
    capacity: Capacity { small: 5, medium: 10 },
  }

  compose(parts, households.group(samples.screened(rows).members)[0], stationery)
}

fn packed(pages: Int, enclosure: Str, is_two_sided: Bool) -> (Int, Envelope) {
  text = `{new page}/Hello/`.repeat(pages) + "\{enclose Map, {enclosure}}"
  letter = letter_for(text, [ann], is_two_sided)
  (letter.sheets, letter.envelope)
}

test packed {
  1, "0 sheets", false      => (1, :small)
  3, "2 sheets", false      => (5, :small)
  4, "2 sheets", false      => (6, :medium)
  6, "2 sheets", true       => (5, :small)
  7, "2 sheets", true       => (6, :medium)
  1, "9 sheets", false      => (10, :medium)
  1, "10 sheets", false     => (11, :large)
  1, "1 sheet, flat", false => (2, :large)
}

test "a letter ends by naming its enclosures" {
  text = `Hello//{enclose Map, 2 sheets}/{each}/{enclose Ballot, 1 sheet}/{end}/`
  letter = letter_for(text, [ann, ann.replace("Ann", "Bob")])
  expect letter.pages == [Page { lines: ["Hello", "", "Enclosures: Map; Ballot (2)"] }]
  expect letter.sheets == 5
}

test "a letter with nothing in it is held" {
  expect letter_for(`/{if dues}/Pay/{end}/{enclose Map, 1 sheet}`, [ann]) fails Reason.empty_letter
}

test "a letter with nothing but invisible characters is held too" {
  expect letter_for("{each("\u{a0}", "\u{200b}")}/\{if dues}/Pay/\{end}", [
    ann,
  ]) fails Reason.empty_letter
}

test "a label names everyone if it can, and always has the whole address" {
  expect letter_for("Hi", [ann, ann.replace("Ann", "Bob")]).label
    == ["Dr. Ann Lee and Dr. Bob Lee", "1 ELM ST # 4", "TROY 12180"]
  expect letter_for("Hi", List.filled_by(20, n => ann.replace("Ann", "Ann{n}"))).label
    == ["Dr. Ann0 Lee and household", "1 ELM ST # 4", "TROY 12180"]
  expect letter_for("Hi", [ann.replace("Elm", "Elm ".repeat(50))]) fails Reason.label_too_long
}

test "a label has room for just six lines of 38 characters" {
  street = "{"9".repeat(38)} ".repeat(4)
  expect letter_for("Hi", [",Ann,Lee,{street},,Troy,12180,,,"]).label.map(line => line.size)
    == [7, 38, 38, 38, 38, 10]
  expect letter_for("Hi", [",Ann,Lee,X{street},,Troy,12180,,,"]) fails Reason.label_too_long
}

test "a no-break space at the end of a letter doesn't get a page of its own" {
  letter = letter_for("{"Hello/".repeat(8)}\u{a0}/\u{a0}", [ann])
  expect letter.pages.size == 1 and letter.sheets == 1
}

table Row    | typed: Str          | plain: Str {
  words      | "Hello"             | "Hello"
  empty      | ""                  | ""
  no_break   | "\u{a0}"            | ""
  zero_width | " \u{200b} "        | ""
  soft       | "\u{ad}"            | ""
  wide       | "\u{3000}\t"        | ""
  new_page   | `{new page}`        | `{new page}`
  left_out   | `{if dues}/x/{end}` | `{if dues}/x/{end}`
}

test "a line that looks empty is laid out as an empty one is" (rows: List<Row>) {
  expect letter_for("Hi/{rows.map(row => row.typed).join("/")}/", [ann]).pages
    == letter_for("Hi/{rows.map(row => row.plain).join("/")}/", [ann]).pages
}
