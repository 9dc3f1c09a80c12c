// A slow and obvious mail merge, written from README.md and NOTES.md. It uses none of the real
// code. mailing.tests, choosing.tests and command/drawn.tests run both on drawn lists and letters.

// Those with the same `person` are taken for one person if they live at one door.
pub table First | text: Str | person: Int {
  ann           | "Ann"     | 1
  ann_again     | "ANN"     | 1
  bob           | "Bob"     | 2
  zoe           | "Zoé"     | 3
  cy            | "Cy"      | 4
}

pub table Home | street: Str         | street_2: Str | unit: Str | door: Int | label: Str {
  house        | "1 Elm Street"      | ""            | ""        | 1         | "1 ELM ST"
  house_again  | "1 elm st."         | ""            | ""        | 1         | "1 ELM ST"
  house_na     | "1 Elm St"          | "--"          | "N/A"     | 1         | "1 ELM ST"
  flat         | "1 Elm St Bldg 2"   | ""            | "4"       | 2         | "1 ELM ST BLDG 2 # 4"
  flat_again   | "1 Elm St"          | "Building 2"  | "Apt. 4"  | 2         | "1 ELM ST BLDG 2 APT 4"
  east         | "1 Elm St Apt East" | ""            | ""        | 3         | "1 ELM ST APT EAST"
  e            | "1 Elm St"          | "Apt E"       | "E"       | 4         | "1 ELM ST APT E"
}

pub table Dues | cell: Str | is_owed: Bool {
  low          | "$1"      | true
  low_again    | "$1"      | true
  high         | "$9"      | true
  paid         | "$ -"     | false
  zero         | "$0.00"   | false
  unknown      | ""        | false
  exempt       | "None"    | false
  broken       | "#N/A"    | true
  leftover     | `{dues}`  | true
}

pub type Fault =
  | no_street
  | no_postcode
  | unclear_wish
  | unclear_greeting
  | extra_cell
  | long_street
  | no_number
  | ditto_postcode

pub data Person {
  first: First,
  home: Home,
  dues: Dues,
  is_separate: Bool,
  is_informal: Bool,
  fault: Fault?,
  is_after_empty_row: Bool,
}

pub table Sentence | text: Str {
  gap              | ""
  greeting         | `{greeting},`
  address          | `  {address}`
  agreeing         | `{names} {is|are} on our books with {count} card{|s}, as we are glad to say.`
  rows             | `Rows: {all id}.`
  street           | `At {street}`
  dues             | `Pay {dues}.`
  all_dues         | `Dues: {all dues}.`
}

pub table Condition | text: Str {
  owes              | "dues"
  owes_nothing      | "not dues"
  owes_most         | "dues = $9"
  owes_not_zero     | "not dues = 0"
  several           | "several"
  alone             | "not several"
}

pub type Only = Condition where it is not :several | :alone

pub table Insert | text: Str                | title: Str | sheets: Int {
  ballot         | "Ballot, 1 sheet"        | "Ballot"   | 1
  report         | "Report, 3 sheets"       | "Report"   | 3
  poster         | "Poster, 0 sheets, flat" | "Poster"   | 0
}

pub type Block =
  | say(Sentence)
  | enclose(Insert)
  | new_page
  | optional(Condition, List<Block>, List<Block>)
  | each_person(List<Block>)

// `sections` are the words between the page breaks.
pub data Letter {
  rows: List<Int>,
  label: Text,
  sections: List<List<Text>> = [[]],
  inserts: List<Insert> = [],
}

// Each held record is its row, its name and its reason.
pub data Mailing { letters: List<Letter> = [], held: List<(Int, Text, Text)> = [] }

// Someone `is_spoken_for` if a row that --only leaves out has a wish that may be theirs.
data Listed { row: Int, person: Person, is_spoken_for: Bool = false }
data HeldBack { reason: Text }

fn Person.street(self) -> Text {
  match @fault {
    some(:no_street) => ""
    some(:long_street) => "1 " + "Long ".repeat(40) + "Way"
    some(:no_number) => "Elm St"
    else => @home.street
  }
}

// Whether a fault puts a street of its own in place of the person's home.
fn Person.is_elsewhere(self) -> Bool { @fault is some(:long_street | :no_number) }

fn numbered(people: [Person]) -> List<Listed> {
  List.filled_by(people.size, at => Listed {
    row: at + 2 + people[..at + 1].count(person => person.is_after_empty_row),
    person: people[at],
  })
}

pub fn list_text(people: [Person]) -> Text {
  var text = "id,first,last,street,street_2,unit,city,zip,separate,greeting,dues\n"
  for listed in numbered(people) {
    person = listed.person
    unit = if person.is_elsewhere() { "," } else { "{person.home.street_2},{person.home.unit}" }

    wish = if person.fault == :unclear_wish { "pls" } else if person.is_separate { "Y" } else { "" }
    style = if person.fault == :unclear_greeting {
      "hi"
    } else if person.is_informal {
      "informal"
    } else {
      ""
    }

    zip = match person.fault {
      some(:no_postcode) => ""
      some(:ditto_postcode) => "Ditto"
      else => "12180"
    }

    if person.is_after_empty_row { text.add(",,\n") }
    text.add("R{listed.row},{person.first.text},Lee,{person.street()},{unit},Troy,{zip},")
    text.add("{wish},{style},{person.dues.cell}")
    text.add(if person.fault == :extra_cell { ",extra\n" } else { "\n" })
  }

  text
}

pub fn letter_text(blocks: [Block]) -> Text {
  blocks
    .map(block => match block {
      :say(sentence) => "{sentence.text}\n"
      :enclose(insert) => "\{enclose {insert.text}}\n"
      :new_page => "\{new page}\n"
      :optional(condition, chosen, otherwise) =>
        "\{if {condition.text}}\n{letter_text(chosen)}\{else}\n{letter_text(otherwise)}\{end}\n"
      :each_person(inner) => "\{each}\n{letter_text(inner)}\{end}\n"
    })
    .join("")
}

// Returns the number and the value of each line whose condition has a value that nobody has.
pub fn warnings(people: [Person], blocks: [Block]) -> List<(Int, Text)> {
  var found = List<(Int, Text)>()
  for at, line in letter_text(blocks).lines() {
    if line.ends_with("= $9}") and not people.any(person => person.dues is :high) {
      found.push((at + 1, "$9"))
    }

    if line.ends_with("= 0}") and not people.any(person => person.dues is :paid | :zero) {
      found.push((at + 1, "0"))
    }
  }

  found
}

fn Person.door(self) -> Int {
  match @fault {
    some(:long_street) => 0
    some(:no_number) => -1
    else => @home.door
  }
}

fn Person.may_live_anywhere(self) -> Bool {
  @fault is some(:no_street | :extra_cell | :ditto_postcode)
}

fn Person.why_faulty(self) -> Text? {
  match try @fault {
    :no_street => "the address has no street"
    :no_postcode => "the address has no postcode"
    :ditto_postcode => "postcode has Ditto in place of its value"
    :unclear_wish => `separate is "pls", but has to be yes, no or empty`
    :unclear_greeting => `greeting_style is "hi", but has to be formal, informal or empty`
    :extra_cell => "the row has 12 cells, but there are 11 columns"
    :no_number if not @is_separate => "the address has no house number"
    :long_street | :no_number => none
  }
}

// Returns the leftmost column that the letter names, and in which two rows differ.
fn difference(a: Listed, b: Listed, letter: Str) -> Text? {
  if letter.contains(`{all id}`) and a.row != b.row { return "id" }
  if letter.contains("dues") and a.person.dues.cell != b.person.dues.cell { return "dues" }
  none
}

fn why_screened_out(listed: Listed, everyone: [Listed], letter: Str) -> Text? {
  if listed.person.why_faulty() is some(reason) { return reason }
  sound = namesakes_here(listed, everyone).filter(other => other.person.why_faulty() is none)
  for other in sound {
    column = difference(listed, other, letter) else continue
    return "row {other.row} has the same name and address, but differs in {column}"
  }

  kept = (sound.filter(other => other.person.is_separate) + sound)[0].row
  if kept != listed.row { return "row {kept} has the same name and address" }
  if listed.person.is_separate { return none }
  "row {try wish_row(listed, everyone)} may be the same person, and doesn't agree to share a letter"
}

fn namesakes_here(listed: Listed, everyone: [Listed]) -> List<Listed> {
  everyone.filter(other => {
    other.person.first.person == listed.person.first.person
      and other.person.door() == listed.person.door()
      and not other.person.may_live_anywhere()
  })
}

fn wish_row(listed: Listed, everyone: [Listed]) -> Int? {
  namesakes = everyone.filter(other => other.person.first.person == listed.person.first.person)

  // A wish with no house number gives no street.
  anywhere =
    namesakes.filter(other => other.person.may_live_anywhere() or other.person.fault == :no_number)
  (namesakes_here(listed, everyone) + anywhere).first_where(other => {
    other.person.is_separate or other.person.fault is some(:unclear_wish | :extra_cell)
  })?.row
}

pub fn merge(people: [Person], blocks: [Block], only: Only? = none) -> Mailing {
  everyone = numbered(people)
  condition = only else return merge_rows(everyone, blocks)
  chosen = everyone.filter(listed => listed.person.is_chosen(condition))
  others = everyone.filter(listed => not listed.person.is_chosen(condition))
  var mailing = merge_rows(
    chosen.map(listed => Listed { ..listed, is_spoken_for: wish_row(listed, others) is not none }),
    blocks,
  )

  var last = List<(Int, Text, Text)>()
  for listed in others {
    name = "{listed.person.first.text} Lee"
    if listed.person.fault == :extra_cell {
      mailing.held.push((listed.row, name, "the row has 12 cells, but there are 11 columns"))
    } else if listed.person.dues is :broken {
      mailing.held.push((listed.row, name, "dues has a spreadsheet error, so --only can't test it"))
    } else {
      last.push((listed.row, name, "not chosen"))
    }
  }

  Mailing { letters: mailing.letters, held: mailing.held.sorted() + last }
}

pub fn Person.is_chosen(self, only: Only) -> Bool {
  @fault != :extra_cell and @dues is not :broken and @fits(only, 1)
}

fn Person.fits(self, condition: Condition, count: Int) -> Bool {
  match condition {
    :owes => @dues.is_owed
    :owes_nothing => not @dues.is_owed
    :owes_most => @dues is :high
    :owes_not_zero => @dues is not :paid | :zero
    :several => count > 1
    :alone => count == 1
  }
}

fn merge_rows(everyone: [Listed], blocks: [Block]) -> Mailing {
  text = letter_text(blocks)
  members = everyone.filter(listed => why_screened_out(listed, everyone, text) is none)
  var mailing = Mailing {}
  for listed in everyone {
    name = "{listed.person.first.text} Lee"
    if why_screened_out(listed, everyone, text) is some(reason) {
      mailing.held.push((listed.row, name, reason))
      continue
    }

    household = members.filter(other => other.row == listed.row or live_together(listed, other))
    letter = letter_to(household, blocks) catch HeldBack(why) {
      mailing.held.push((listed.row, name, why.reason))
      continue
    }

    if household[0].row == listed.row { mailing.letters.push(letter) }
  }

  mailing
}

fn live_together(a: Listed, b: Listed) -> Bool {
  a.person.door() == b.person.door()
    and [a, b].all(listed => not listed.person.is_separate and not listed.is_spoken_for)
}

fn letter_to(household: [Listed], blocks: [Block]) -> Letter {
  first = household[0].person
  street = if first.is_elsewhere() { first.street().upper_ascii() } else { "{first.home.label}" }

  var letter = Letter {
    rows: household.map(listed => listed.row),
    label: "{names(household, false)} {street} TROY 12180",
  }

  letter.write(blocks, household, household)
  letter.sections.retain(words => not words.is_empty())
  if letter.sections.is_empty() {
    fail HeldBack { reason: "none of the letter's paragraphs applies" }
  }

  if first.fault == :long_street {
    fail HeldBack { reason: "the name and address don't fit on a label" }
  }

  if letter.inserts.size > 0 {
    noun = if letter.inserts.size == 1 { "Enclosure" } else { "Enclosures" }
    letter.say("{noun}: {letter.insert_names()}")
  }

  letter
}

pub fn Letter.insert_names(self) -> Text {
  var named = List<Text>()
  for insert in @inserts {
    copies = @inserts.count(other => other == insert)
    _ = named.push_unique(if copies == 1 { "{insert.title}" } else { "{insert.title} ({copies})" })
  }

  named.join("; ")
}

fn Letter.say(edit self, text: Str) {
  last = @sections.size - 1
  for word in text.words() { @sections[last].push(word) }
}

fn Letter.write(edit self, blocks: [Block], people: [Listed], household: [Listed]) {
  for block in blocks {
    match block {
      :say(sentence) => @say(filled(sentence, people, household, @label))
      :enclose(insert) => @inserts.push(insert)
      :new_page => @sections.push([])
      :each_person(inner) => for listed in people { @write(inner, [listed], household) }
      :optional(condition, chosen, otherwise) => {
        if condition is not :several | :alone {
          for listed in people {
            if listed.person.dues is :broken { fail broken_dues(listed) }
          }
        }

        fitting = people.filter(listed => listed.person.fits(condition, people.size))
        if fitting.size > 0 { @write(chosen, fitting, household) }
        if fitting.size == 0 { @write(otherwise, people, household) }
      }
    }
  }
}

fn filled(sentence: Sentence, people: [Listed], household: [Listed], label: Str) -> Text {
  is_informal = household.all(listed => listed.person.is_informal)
  match sentence {
    :gap => ""
    :greeting => "Dear {names(household, is_informal)},"
    :address => label
    :agreeing => {
      count = ["one card", "two cards", "three cards", "four cards"][people.size - 1]
      verb = if people.size == 1 { "is" } else { "are" }
      "{names(people, is_informal)} {verb} on our books with {count}, as we are glad to say."
    }
    :rows => "Rows: {in_a_phrase(people.map(listed => "R{listed.row}"))}."
    :street => "At {household[0].person.street()}"
    :all_dues => "Dues: {in_a_phrase(dues_of(people))}."
    :dues => {
      dues = dues_of(people)
      if dues.all(cell => cell == dues[0]) { return "Pay {dues[0]}." }
      fail HeldBack { reason: "the letter has one blank for dues, but its people's values differ" }
    }
  }
}

fn dues_of(people: [Listed]) -> List<Text> {
  people.map(listed => match listed.person.dues {
    :unknown => fail HeldBack {
      reason: "the letter needs dues, which is empty in row {listed.row}",
    }
    :broken => fail broken_dues(listed)
    :leftover => fail HeldBack {
      reason: `"{dues}" has a brace, so it looks like an unfilled blank`,
    }
    else => "{listed.person.dues.cell}"
  })
}

fn broken_dues(listed: Listed) -> HeldBack {
  HeldBack { reason: "the letter needs dues, which has a spreadsheet error in row {listed.row}" }
}

fn names(people: [Listed], is_informal: Bool) -> Text {
  firsts = in_a_phrase(people.map(listed => "{listed.person.first.text}"))
  if is_informal { firsts } else { "{firsts} Lee" }
}

pub fn in_a_phrase(items: [Text]) -> Text {
  var phrase = ""
  for at, item in items {
    if at > 0 {
      phrase.add(if at == items.size - 1 { " and " } else { ", " })
    }

    phrase.add(item)
  }

  phrase
}
