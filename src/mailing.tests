import ./model
import ./samples
import ./template

fn rows_in(batch: Batch) -> List<List<Int>> {
  batch.letters.map(letter => letter.household.members.map(member => member.row))
}

test "letters are sorted by envelope, and a household is held as a whole" {
  mailing = samples.mailing_of(`{all dues}/{each}/{enclose Ballot, 1 sheet}/{end}`, [
    ",Ann,Lee,1 Elm St,,Troy,12180,,,$1",
    ",Bob,Lee,2 Elm St,,Troy,12180,,,$1",
    ",Cy,Lee,3 Elm St,,Troy,12180,,,$1",
    ",Di,Lee,,,Troy,12180,,,$1",
    ",Ed,Lee,1 Elm St,,Troy,12180,,,$1",
    ",Flo,Lee,3 Elm St,,Troy,12180,,,",
    ",Gil,Lee,3 Elm St,,Troy,12180,yes,,$1",
  ])
  expect mailing.batches.map(rows_in) == [[[3], [8]], [[2, 6]], []]
  expect mailing.held == [
    Held { row: 4, name: "Cy Lee", reason: :empty_blank("dues", 7) },
    Held { row: 5, name: "Di Lee", reason: :missing("street") },
    Held { row: 7, name: "Flo Lee", reason: :empty_blank("dues", 7) },
  ]
}

fn words_in(lines: [Text]) -> List<Text> { lines.join(" ").words().map(word => "{word}") }

fn check_plan(people: [model.Person], blocks: [model.Block]) {
  list = roster.read(model.list_text(people))
  parts = template.read(model.letter_text(blocks), list.columns)
  planned = plan(list, parts, Abbreviations.built_in(), samples.stationery())
  expected = model.merge(people, blocks)
  expect planned.held.map(held => (held.row, held.name, held.reason.explanation())) == expected.held

  sent = planned.batches
    .flat_map(batch => batch.letters)
    .sorted_by(letter => letter.household.members[0].row)
  expect sent.map(letter => letter.household.members.map(member => member.row))
    == expected.letters.map(letter => letter.rows)
  for at, letter in expected.letters {
    expect words_in(sent[at].pages.flat_map(page => page.lines))
      == letter.sections.flat_map(words => words)
    expect sent[at].label.join(" ") == letter.label
  }
}

test "any list and letter are mailed or held as a simple model says" (
  people: List<model.Person>,
  blocks: List<model.Block>,
) {
  check_plan(people, blocks)
}
