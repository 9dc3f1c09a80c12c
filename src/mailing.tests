import ./samples

fn rows_in(batch: Batch) -> List<List<Int>> {
  batch.letters.map(letter => letter.household.members.map(member => member.row))
}

test "letters are sorted by envelope, and a household is held as a whole" {
  mailing = samples.mailing_of(`{all dues}/{each}/{enclose Ballot, 1 sheet}/{end}`, [
    ",Ann,Lee,1 Elm St,,Troy,12180,,,$1",
    ",Bob,Lee,2 Elm St,,Troy,12180,,,$1",
    ",Cy,Lee,3 Elm St,,Troy,12180,,,$1",
    ",Di,Lee,,,Troy,12180,,,$1",
    ",Ed,Lee,1 Elm St,,Troy,12180,,,$1",
    ",Flo,Lee,3 Elm St,,Troy,12180,,,",
    ",Gil,Lee,3 Elm St,,Troy,12180,yes,,$1",
  ])
  expect mailing.batches.map(rows_in) == [[[3], [8]], [[2, 6]], []]
  expect mailing.held == [
    Held { row: 4, name: "Cy Lee", reason: :empty_blank("dues", 7) },
    Held { row: 5, name: "Di Lee", reason: :missing("street") },
    Held { row: 7, name: "Flo Lee", reason: :empty_blank("dues", 7) },
  ]
}
