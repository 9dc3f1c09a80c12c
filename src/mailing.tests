import ./model
import ./readback { rows_by_letter }
import ./samples

test "letters are sorted by envelope, and a household is held as a whole" {
  mailing = samples.mailing_of(`{all dues}/{each}/{enclose Ballot, 1 sheet}/{end}`, [
    ",Ann,Lee,1 Elm St,,Troy,12180,,,$1",
    ",Bob,Lee,2 Elm St,,Troy,12180,,,$1",
    ",Cy,Lee,3 Elm St,,Troy,12180,,,$1",
    ",Di,Lee,,,Troy,12180,,,$1",
    ",Ed,Lee,1 Elm St,,Troy,12180,,,$1",
    ",Flo,Lee,3 Elm St,,Troy,12180,,,",
    ",Gil,Lee,3 Elm St,,Troy,12180,yes,,$1",
  ])
  expect mailing.batches.map(rows_by_letter) == [[[3], [8]], [[2, 6]], []]
  expect mailing.held == [
    Held { row: 4, name: "Cy Lee", reason: :empty_blank("dues", 7) },
    Held { row: 5, name: "Di Lee", reason: :missing("street") },
    Held { row: 7, name: "Flo Lee", reason: :empty_blank("dues", 7) },
  ]
}

fn words_in(lines: [Text]) -> List<Text> { lines.join(" ").words().map(word => "{word}") }

fn check_plan(people: [model.Person], blocks: [model.Block]) {
  list = roster.read(model.list_text(people))
  planned = plan(list, samples.job(model.letter_text(blocks), list))
  expected = model.merge(people, blocks)
  expect planned.held.map(held => (held.row, held.name, held.reason.explanation())) == expected.held

  sent = planned.batches
    .flat_map(batch => batch.letters)
    .sorted_by(letter => letter.household.members[0].row)
  expect sent.map(letter => letter.household.members.map(member => member.row))
    == expected.letters.map(letter => letter.rows)
  for at, letter in expected.letters {
    expect words_in(sent[at].pages.flat_map(page => page.lines))
      == letter.sections.flat_map(words => words)
    expect sent[at].label.join(" ") == letter.label
  }
}

test "any list and letter are mailed or held as a simple model says" (
  people: List<model.Person>,
  blocks: List<model.Block>,
) {
  check_plan(people, blocks)
}

table Lookalike | plain: Str | pasted: Str {
  right_quote   | "'"        | "’"
  left_quote    | "'"        | "‘"
  hyphen        | "-"        | "\u{2010}"
  fixed_hyphen  | "-"        | "\u{2011}"
  en_dash       | "-"        | "–"
  em_dash       | "-"        | "—"
  minus         | "-"        | "−"
  zero_width    | "o"        | "o\u{200b}"
  soft_hyphen   | "e"        | "e\u{ad}"
  word_joiner   | "1"        | "\u{2060}1"
}

// Returns who is mailed together, with how many enclosures, and who is held.
fn outcome(letter: Str, rows: [Text]) -> (List<(List<Int>, Int)>, List<Int>) {
  mailing = samples.mailing_of(letter, rows)
  sent = mailing.batches.flat_map(batch => batch.letters).map(sent => {
    (sent.household.members.map(member => member.row), sent.enclosures.size)
  })

  (sent, mailing.held.map(held => held.row))
}

test "no decision depends on which of two lookalike characters is in a cell or a condition" {
  lookalike = each(Lookalike.all)
  letter =
    `Hi/{if dues}/{dues}/{end}/{each}/{if dues = O'Dell-Roe}/{enclose Map, 1 sheet}/{end}/{end}`
  rows: List<Text> = [
    ",Jo-Ann,O'Dell,1 O'Hare Street,1-B,Coeur d'Alene,83814-1234,no,formal,O'Dell-Roe",
    ",Bo,O'Dell,1 O'Hare Street,1-B,Coeur d'Alene,83814,no,formal,O'Dell-Roe",
    ",Jo-Ann,O'Dell,1 O'Hare Street,1-B,Coeur d'Alene,83814,no,formal,O'Dell-Roe",
    ",Cy,O'Dell,1 O'Hare Street,1-B,Coeur d'Alene,83814,no,formal,$ -",
    ",Di,O'Dell,1 O'Hare Street,1-B,Coeur d'Alene,83814,no,formal,no",
  ]

  expected = outcome(letter, rows)
  expect expected == ([([2, 3, 5, 6], 2)], [4])
  condition = "O'Dell-Roe".replace(lookalike.plain, lookalike.pasted)
  expect outcome(letter.replace("O'Dell-Roe", condition), rows) == expected
  for at, row in rows {
    var pasted = copy rows
    pasted[at] = row.replace(lookalike.plain, lookalike.pasted)
    expect outcome(letter, pasted) == expected
  }
}

const address_columns = ["street", "street_2", "unit", "city", "state", "postcode", "country"]
const whole_address = "1 Elm St,Bldg 2,4,Troy,NY,12180,USA"
const spreadsheet_errors = "#N/A|#REF!|#VALUE!|#NAME?|#NUM!|#NULL!|#DIV/0!|#n/a|#Div/0!"

fn with_cell(cells: Str, at: Int, cell: Str) -> Text {
  var changed = cells.split(',').map(other => "{other}")
  changed[at] = "\"{cell.replace(`"`, `""`)}\""
  changed.join(",")
}

// Each row is a name, a wish and all the address columns.
fn plan_for(letter: Str, rows: [Text]) -> Mailing {
  list = roster.read("first,last,separate,{address_columns.join(",")}\n{rows.join("\n")}")
  plan(list, samples.job(letter, list))
}

test "in each address column, each way to write nothing does just what an empty cell does" {
  at = each(0..address_columns.size)
  column = address_columns[at]
  emptied = with_cell(whole_address, at, "")
  for letter in [`{address}`, "\{{column}}", "\{all {column}}", "Hi\n\{if {column}}\nSet\n\{end}"] {
    expected = plan_for(letter, ["Ann,Lee,,{emptied}", "Bob,Lee,,{emptied}"])
    for cell in "N/A|n/a|none| NONE |-|---|- -|–|—-|−|―".split('|') {
      typed = with_cell(whole_address, at, cell)
      expect plan_for(letter, ["Ann,Lee,,{typed}", "Bob,Lee,,{emptied}"]) == expected
    }
  }
}

test "in each address column, each placeholder holds its record, whose wish counts anywhere" {
  at = each(0..address_columns.size)
  elsewhere = "Ann,Lee,,2 Oak St,,,Ayr,MI,48001,Canada"
  for cell in "unknown|UNKNOWN|Same|ditto|?|\"|“|”|„|{spreadsheet_errors}".split('|') {
    typed = with_cell(whole_address, at, cell)
    expect plan_for("Hi", ["Ann,Lee,,{typed}", elsewhere]).held
        .map(held => held.reason.explanation())
      == ["{address_columns[at]} has {cell} in place of its value"]
    expect plan_for("Hi", ["Ann,Lee,yes,{typed}", elsewhere]).held.map(held => held.row) == [2, 3]
  }
}

test "an address cell that only has such a word or mark in it is kept" {
  at = each(0..address_columns.size)
  for cell in ["1 NONE SUCH RD", "SAME 1", "4-", "-4", "4?", `"4"`, "NA"] {
    sent = plan_for("Hi", ["Ann,Lee,,{with_cell(whole_address, at, cell)}"]).batches[0].letters
    expect sent[0].label.join(" ").contains(cell)
  }
}

test "each spreadsheet error in each part of a name holds just its record" {
  columns = ["title", "first_name", "last_name", "suffix", "nickname"]
  at = each(0..columns.size)
  for error in spreadsheet_errors.split('|') {
    list = roster.read(
      "{columns.join(",")},street,unit,city,zip,separate\n"
        + "{with_cell("Dr.,Ann,Lee,Jr.,Annie", at, error)},1 Elm St,,Troy,12180,\n"
        + ",None,Same,,,1 Elm St,,Troy,12180,"
    )
    held = screening.screen(list, Abbreviations.built_in()).held
    expect held.map(record => record.reason.explanation())
      == ["{columns[at]} has {error} in place of its value"]
  }
}

// Bob's dues are in `cell`.
fn why_couple_is_held(letter: Str, cell: Str) -> List<held.Reason> {
  rows: List<Text> = [
    ",Ann,Lee,1 Elm St,,Troy,12180,,,$5",
    ",Bob,Lee,1 Elm St,,Troy,12180,,,{cell}",
  ]
  samples.mailing_of("Hi/{letter}", rows).held.map(record => record.reason)
}

test "each spreadsheet error holds a household just if its letter would print or test that cell" {
  use = each(
    `{dues}`,
    `{all dues}`,
    `{if dues}/{end}`,
    `{if not dues}/{end}`,
    `{if dues = $5}/{end}`,
  )
  reason = held.Reason.spreadsheet_error("dues", 3)
  for error in spreadsheet_errors.split('|') {
    for letter in [
      "_",
      `{each}/_/{end}`,
      `{if first = Bob}/_/{end}`,
      `{if not several}/{else}/_/{end}`,
    ] {
      expect why_couple_is_held(letter.replace("_", use), error) == [reason, reason]
    }

    for letter in [`{if first = Ann}/_/{end}`, `{if several}/{else}/_/{end}`] {
      expect why_couple_is_held(letter.replace("_", use), error).is_empty()
    }
  }
}

expect why_couple_is_held(`{if dues}/{all dues}/{end}`, each("#4", "#REF", "REF!", "#NUM! 4"))
  .is_empty()

// Ann is listed once with each of the cells under dues, beside Bob. Returns the rows that are
// mailed.
fn mailed_rows(letter: Str, cells: [Str]) -> List<Int> {
  rows = cells.map(cell => ",Ann,Lee,1 Elm St,,Troy,12180,,,{cell}")
  mailing = samples.mailing_of("Hi/{letter}", [",Bob,Lee,1 Elm St,,Troy,12180,,,Due"] + rows)
  mailing.batches.flat_map(rows_by_letter).flat_map(household => household)
}

test "nobody is mailed whose rows differ in a column that the letter names, wherever it does" {
  use = each(
    `{dues}`,
    `{all dues}`,
    `{if dues}/{end}`,
    `{if not dues}/{end}`,
    `{if dues = 0}/{end}`,
  )
  place = each("_", `{each}/_/{end}`, `{if first = Cy}/_/{end}`, `{if first}/{else}/_/{end}`)
  letter = place.replace("_", use)
  expect mailed_rows(letter, ["Due", "DUE", "due"]) == [2, 3]
  for odd in ["", "Dué", "Due.", "#N/A"] {
    for at in 0..3 {
      cells = List.filled_by(3, other => if other == at { odd } else { "Due" })
      expect mailed_rows(letter, cells) == [2]
      expect mailed_rows("dues", cells) == [2, 3]
    }
  }
}

test "the program's own columns aren't compared, and nor are faulty rows" {
  mailing = samples.mailing_of(`{title} {street} {dues}/{if separate}/{end}`, [
    "Ms.,Ann,Lee,1 Elm St,,Troy,12180,,,$1",
    "Dr.,Ann,Lee,1 Elm Street,,Troy,12180,yes,,$1",
    "Ms.,Ann,Lee,1 Elm St,,Troy,12180,,hi,$9",
  ])
  expect mailing.batches.flat_map(rows_by_letter) == [[3]]
}
