// A slow and obvious --check and --answers, written from README.md and NOTES.md. It uses none of
// the real code. checking.tests runs both on drawn lists and answers.

// Those with the same `family` are one last name.
pub table Last | text: Str | family: Int {
  lee          | "Lee"     | 1
  lee_again    | "LEE"     | 1
  ray          | "Ray"     | 2
  orr          | "Orr"     | 3
  blank        | ""        | 0
}

// Homes in one `area` have the same postcode and first number, and those in one `building` only
// differ in their apartments. Those with the same `flat` have apartments that match, and 0 is none.
pub table Home | cells: Str                 | line: Str                     | door: Int | area: Int | building: Int | flat: Int {
  house        | "1 Elm St,,12180"          | "1 ELM ST, TROY 12180"        | 1         | 1         | 1             | 0
  house_again  | "1 Elm Street,,12180-1234" | "1 ELM ST, TROY 12180-1234"   | 1         | 1         | 1             | 0
  avenue       | "1 Elm Ave,,12180"         | "1 ELM AVE, TROY 12180"       | 2         | 1         | 2             | 0
  four         | "1 Elm St,4B,12180"        | "1 ELM ST # 4B, TROY 12180"   | 3         | 1         | 1             | 4
  four_again   | "1 Elm St Apt 4B,,12180"   | "1 ELM ST APT 4B, TROY 12180" | 3         | 1         | 1             | 4
  four_hyphen  | "1 Elm St,4-B,12180"       | "1 ELM ST # 4-B, TROY 12180"  | 4         | 1         | 1             | 4
  five         | "1 Elm St,5,12180"         | "1 ELM ST # 5, TROY 12180"    | 5         | 1         | 1             | 5
  four_joined  | "1 Elm St Apt4B,,12180"    | "1 ELM ST APT4B, TROY 12180"  | 7         | 1         | 1             | 4
  five_no      | "1 Elm St No. 5,,12180"    | "1 ELM ST NO 5, TROY 12180"   | 8         | 1         | 1             | 5
  next_door    | "2 Elm St,,12180"          | "2 ELM ST, TROY 12180"        | 6         | 2         | 3             | 0
}

pub type Fault = unclear_wish | unclear_greeting | no_city

pub data Person {
  is_ann: Bool,
  last: Last,
  home: Home,
  is_separate: Bool,
  fault: Fault?,
  is_paid: Bool,
}

pub type PairChoice = first | second | apart

pub type Answer =
  | pair(last: Last, address: Home, other: Home, choice: PairChoice)
  | crowd(address: Home, is_apart: Bool)

// Each letter is its rows and its address. Each open doubt is its four cells, between bars.
// `dropped` has the answers' lines.
pub data Outcome {
  letters: List<(List<Int>, Text)> = [],
  held: List<(Int, Why)> = [],
  open: List<Text> = [],
  dropped: List<Int> = [],
}

pub type Why = own_fault | duplicate(of_row: Int) | wish | not_chosen

// `home` is where the person is after the moves. Their wish reaches the door `wish_door`, where
// they'd be if they had given a city.
data Listed { row: Int, person: Person, home: Home, wish_door: Int }

data Move { family: Int, from: Home, to: Home }

fn Person.first(self) -> Text {
  if @is_ann { "Ann" } else { "Bob" }
}

pub fn list_text(people: [Person]) -> Text {
  var text = "first,last,street,unit,zip,city,separate,greeting,paid\n"
  for person in people {
    city = if person.fault == :no_city { "" } else { "Troy" }
    wish = if person.fault == :unclear_wish { "pls" } else if person.is_separate { "Y" } else { "" }
    style = if person.fault == :unclear_greeting { "hi" } else { "" }
    text.add("{person.first()},{person.last.text},{person.home.cells},{city},{wish},{style},")
    text.add(if person.is_paid { "yes\n" } else { "no\n" })
  }

  text
}

pub fn answers_text(answers: [Answer]) -> Text {
  rows = answers.map(answer => match answer {
    :pair(last, a, b, choice) => "{last.text},\"{a.line}\",\"{b.line}\",,{choice.name}\n"
    :crowd(home, is_apart) => ",\"{home.line}\",,,{if is_apart { "apart" } else { "together" }}\n"
  })

  "last_name,address,other_address,people,answer\n" + rows.join("")
}

fn Person.is_at(self, family: Int, home: Home) -> Bool {
  @last.family == family and @home.door == home.door and @fault != :no_city
}

pub fn is_pair(a: Person, b: Person) -> Bool {
  a.fault is none
    and b.fault is none
    and a.last != :blank
    and a.last.family == b.last.family
    and a.home.door != b.home.door
    and a.home.area == b.home.area
    and (a.home.flat == 0 or b.home.flat == 0 or a.home.flat == b.home.flat)
}

fn is_current(answer: Answer, people: [Person]) -> Bool {
  match answer {
    :pair(last, address, other, _) => people.any(a => people.any(b => {
      is_pair(a, b) and a.is_at(last.family, address) and b.is_at(last.family, other)
    }))
    :crowd(address, _) =>
      people.any(person => person.fault is none and person.home.door == address.door)
  }
}

fn moves_in(answers: [Answer]) -> List<Move> {
  answers.filter_map(answer => match answer {
    :pair(last, to, from, :first) => some(Move { family: last.family, from, to })
    :pair(last, from, to, :second) => some(Move { family: last.family, from, to })
    else => none
  })
}

fn door_after(family: Int, home: Home, moves: [Move]) -> Int {
  moves.first_where(move => move.family == family and move.from.door == home.door)?.to.door
    else home.door
}

fn can_be_followed(answers: [Answer]) -> Bool {
  moves = moves_in(answers)
  for a in moves {
    if a.from.flat != 0 and a.to.flat == 0 { return false }
    for b in moves.filter(move => move.family == a.family) {
      if a.from.door == b.from.door and a.to.door != b.to.door { return false }
      if a.to.door == b.from.door { return false }
    }
  }

  answers.all(answer => match answer {
    :pair(last, a, b, choice) =>
      choice != :apart or door_after(last.family, a, moves) != door_after(last.family, b, moves)
    :crowd(home, is_apart) => not answers.any(other => {
      other is :crowd(place, is_split) and place.door == home.door and is_split != is_apart
    })
  })
}

fn after_moves(people: [Person], answers: [Answer]) -> List<Listed> {
  moves = moves_in(answers.filter(answer => is_current(answer, people)))
  List.filled_by(people.size, at => {
    person = people[at]
    var home = person.home
    for move in moves.filter(each => person.is_at(each.family, each.from)) {
      home =
        people.filter(other => other.fault is none and other.is_at(move.family, move.to))[0].home
    }

    Listed {
      row: at + 2,
      person,
      home,
      wish_door: door_after(person.last.family, person.home, moves),
    }
  })
}

fn has_same_name(a: Listed, b: Listed) -> Bool {
  a.person.is_ann == b.person.is_ann and a.person.last.family == b.person.last.family
}

// Whether `asker` has a wish that applies to `listed`, before the moves or after them.
fn speaks_for(asker: Listed, listed: Listed) -> Bool {
  (asker.person.is_separate or asker.person.fault == :unclear_wish)
    and has_same_name(asker, listed)
    and (asker.person.home.door == listed.person.home.door or asker.wish_door == listed.home.door)
}

// The person's records, once they've been moved.
fn records_of(listed: Listed, everyone: [Listed]) -> List<Listed> {
  everyone.filter(other => {
    has_same_name(other, listed)
      and other.home.door == listed.home.door
      and other.person.fault != :no_city
  })
}

// Returns the rows whose wishes apply to the person in `row`.
pub fn askers(row: Int, people: [Person], answers: [Answer]) -> List<Int> {
  everyone = after_moves(people, answers)
  own = records_of(everyone[row - 2], everyone)
  everyone.filter(asker => own.any(listed => speaks_for(asker, listed))).map(asker => asker.row)
}

fn named(group: [Listed]) -> Text {
  group
    .map(listed => {
      name = "{listed.person.first()} {listed.person.last.text}"
      "{name.trim()} (row {listed.row})"
    })
    .join(", ")
}

fn family_of(listed: Listed, sound: [Listed]) -> List<Listed> {
  sound.filter(other => other.person.is_at(listed.person.last.family, listed.person.home))
}

fn is_about(answer: Answer, a: Person, b: Person) -> Bool {
  answer is :pair(last, address, other, _)
    and a.is_at(last.family, address)
    and b.is_at(last.family, other)
}

fn open_pair(a: Listed, b: Listed, sound: [Listed], answers: [Answer]) -> Text? {
  if a.row > b.row or not is_pair(a.person, b.person) { return none }
  if family_of(a, sound)[0] != a or family_of(b, sound)[0] != b { return none }
  if a.home != a.person.home or b.home != b.person.home { return none }
  if answers.any(it => is_about(it, a.person, b.person) or is_about(it, b.person, a.person)) {
    return none
  }

  people = named(family_of(a, sound) + family_of(b, sound))
  "{a.person.last.text}|{a.home.line}|{b.home.line}|{people}"
}

fn open_crowd(first: Listed, sound: [Listed], answers: [Answer]) -> Text? {
  home = first.home
  sharing = sound.filter(other => other.home.door == home.door and not other.person.is_separate)
  if sharing.first() != first { return none }
  if answers.any(answer => answer is :crowd(place, _) and place.door == home.door) { return none }
  names = [1, 2, 3].count(family => sharing.any(other => other.person.last.family == family))
  lacks_flat = home.flat == 0
    and sound.any(other => other.home.building == home.building and other.home.flat != 0)
  if names < (if lacks_flat { 2 } else { 3 }) { return none }
  "|{home.line}||{named(sharing)}"
}

// Returns none if the answers are refused. With `skips_paid`, it's run with --only "not paid".
pub fn check(people: [Person], given: [Answer], skips_paid: Bool) -> Outcome? {
  answers = given.filter(answer => is_current(answer, people))
  if given.any(answer => answer is :pair(:blank, _, _, _)) { return none }
  if not can_be_followed(answers) { return none }

  var outcome = Outcome {}, mailed = List<Listed>()
  everyone = after_moves(people, answers)
  sound = everyone.filter(listed => listed.person.fault is none)
  chosen = everyone.filter(listed => not (skips_paid and listed.person.is_paid))
  for listed in chosen {
    if listed.person.fault is not none {
      outcome.held.push((listed.row, :own_fault))
      continue
    }

    own = records_of(listed, chosen).filter(other => other.person.fault is none)
    is_wished_for = askers(listed.row, people, given).any(row => chosen.has(everyone[row - 2]))
    kept = own.first_where(other => other.person.is_separate)?.row else own[0].row
    if kept != listed.row {
      outcome.held.push((listed.row, :duplicate(kept)))
    } else if not listed.person.is_separate and is_wished_for {
      outcome.held.push((listed.row, :wish))
    } else {
      mailed.push(listed)
    }
  }

  for listed in everyone {
    if not chosen.has(listed) { outcome.held.push((listed.row, :not_chosen)) }
  }

  alone = mailed.filter(listed => not askers(listed.row, people, given).is_empty())
  for listed in mailed {
    door = listed.home.door
    is_split = answers.any(answer => answer is :crowd(home, true) and home.door == door)
    rows = mailed
      .filter(other => if alone.has(listed) or is_split {
        other == listed
      } else {
        other.home.door == door and not alone.has(other)
      })
      .map(other => other.row)
    if rows[0] == listed.row { outcome.letters.push((rows, listed.home.line)) }
  }

  for a in sound {
    outcome.open.append(sound.filter_map(b => open_pair(a, b, sound, answers)))
    if open_crowd(a, sound, answers) is some(crowd) { outcome.open.push(crowd) }
  }

  for at, answer in given {
    if not is_current(answer, people) { outcome.dropped.push(at + 2) }
  }

  outcome
}
