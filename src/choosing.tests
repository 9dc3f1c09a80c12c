import ./model
import ./printing
import ./readback { rows_by_letter }
import ./samples
import ./template

// Most people are sound and agree to share, or a drawn list would seldom have a shared letter.
data Drawn { person: model.Person, is_odd: Bool, is_at_house: Bool }

fn people_of(drawn: [Drawn]) -> List<model.Person> {
  drawn.map(one => model.Person {
    ..one.person,
    home: if one.is_at_house { :house } else { one.person.home },
    is_separate: one.is_odd and one.person.is_separate,
    fault: if one.is_odd { one.person.fault } else { none },
    is_after_empty_row: false,
  })
}

fn planned(list_text: Str, only: model.Only?) -> Mailing {
  list = roster.read(list_text)
  job = samples.job(`{address} {greeting}, you {owe|each owe}.`, list)
  condition = only.map(drawn => template.read_cell_condition(drawn.text, list.columns))
  plan_for_chosen(list, condition, job)
}

fn letters_and_labels(sent: Mailing) -> List<printing.File> {
  printing.files(sent, samples.stationery().paper).filter(file => file.name.ends_with(".txt"))
}

test "who is chosen, and who shares a letter, match the model" (
  drawn: List<Drawn>,
  only: model.Only,
) {
  people = people_of(drawn)
  sent = planned(model.list_text(people), only)
  expected = model.merge(people, [:say(:greeting)], only)
  expect sent.batches.flat_map(rows_by_letter).sorted()
    == expected.letters.map(letter => letter.rows)
  expect sent.held.map(held => (held.row, held.name, held.reason.explanation())) == expected.held
}

test "it's just like deleting the other rows, unless that would share a letter against a wish" (
  drawn: List<Drawn>,
  only: model.Only,
) {
  people = people_of(drawn)
  chosen = people.filter(person => person.is_chosen(only))
  shorter = planned(model.list_text(chosen), none)
  sent = planned(model.list_text(people), only)
  wishing =
    people.filter(person => person.is_separate or person.fault is some(:unclear_wish | :extra_cell))
  may_clash = shorter.batches.flat_map(rows_by_letter).any(
    rows => rows.size > 1 and rows.any(row => {
      wishing.any(person => person.first.person == chosen[row - 2].first.person)
    })
  )

  expect may_clash or letters_and_labels(sent) == letters_and_labels(shorter)
  for rows in sent.batches.flat_map(rows_by_letter) {
    for person in rows.map(row => people[row - 2]) {
      expect person.is_chosen(only)
      expect rows.size == 1 or not wishing.any(other => {
        other.first.person == person.first.person
          and other.home.door == person.home.door
          and other.fault != :long_street
      })
    }
  }
}
