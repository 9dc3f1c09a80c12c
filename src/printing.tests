import ./readback
import ./samples

fn printed(letter: Str, rows: [Text], is_two_sided: Bool = false) -> Map<Text, Text> {
  mailing = samples.mailing_of(letter, rows, is_two_sided)
  Map.of(
    files(mailing, Paper { width: 30, height: 10, is_two_sided }),
    file => (file.name, file.text),
  )
}

fn neighbors(count: Size) -> List<Text> {
  List.filled_by(count, at => ",Zoé,Lee,{at + 1} Elm St,,Troy,12180,,,")
}

test "every page is as long as the paper, and ends with its letter's code" {
  gap = "\n".repeat(9) + " ".repeat(15)
  expect printed(`{greeting}/{new page}/Bye`, neighbors(1))["small-letters.txt"]
    == "Dear Zoé Lee{gap}S1, page 1 of 2\n\u{c}Bye{gap}S1, page 2 of 2\n\u{c}"
}

test "on two-sided paper, every letter starts on a sheet of its own" {
  pages = each(1, 2, 3, 4)
  text = printed(`Hi/{new page}/`.repeat(pages), neighbors(3), true)["small-letters.txt"]
  sides = text.split('\u{c}').list()
  for at in 0..3 {
    expect sides[at * pages.round_up(2)].contains("S{at + 1}, page 1 of")
  }

  expect text.count(form_feed) == 3 * pages.round_up(2)
}

test "labels run across and then down, 14 to a sheet" {
  sheets = printed("Hi", neighbors(15))["small-labels.txt"].split('\u{c}').list()
  expect sheets.map(sheet => sheet.count("\n")) == [56, 8, 0]
  expect sheets[0].lines()[8..12] == [
    "                                    S3                                        S4",
    "Zoé Lee                                   Zoé Lee",
    "3 ELM ST                                  4 ELM ST",
    "TROY 12180                                TROY 12180",
  ]
  expect sheets[1].lines()[2] == "15 ELM ST"
}

test "all six lines of a label are printed, and wide letters don't shift the one beside it" {
  street = "{"9".repeat(38)} ".repeat(4)
  rows: List<Text> = [",山田,Lé,{street},,Troy,12180,,,", ",Al,Ray,{street},,Ayr,12180,,,"]
  lines = printed("Hi", rows)["small-labels.txt"].lines()
  expect lines[1] == "山田 Lé{" ".repeat(35)}Al Ray"
  expect lines[6] == "TROY 12180{" ".repeat(32)}AYR 12180"
}

test "the lists say what goes in each envelope, and who was held and why" {
  rows = neighbors(1) + [",Al,Lee,1 Elm St,,Troy,12180,,,", ",=1+1,,1 Elm St,,,12180,,,"]
  text = `Hi/{enclose Map, 2 sheets}`
  output = printed(text, rows)
  expect output.keys()
    == ["medium-letters.txt", "medium-labels.txt", "medium-packing.csv", "held.csv"]
  expect output["medium-packing.csv"].starts_with("\u{feff}")
  expect csv.rows(output["medium-packing.csv"], ',') == [
    ["letter", "label", "rows", "pages", "enclosures", "sheets"],
    ["M1", "Zoé and Al Lee\n1 ELM ST\nTROY 12180", "2 and 3", "1", "Map", "3"],
  ]
  expect csv.rows(output["held.csv"], ',')
    == [["row", "name", "reason"], ["4", "'=1+1", "the address has no city"]]
  expect summary(samples.mailing_of(text, rows))
    == "medium (6 x 9 in, folded in half): 1 letter to 2 people, 3 sheets\nheld back: 1 record\n"
}

// Ways to write an address. Those with the same `door` are the same place.
table Home    | street: Str           | unit: Str     | zip: Str       | door: Int | label: Str {
  house       | "1 Elm Street"        | ""            | "12180"        | 1         | "1 ELM ST"
  house_again | "1 elm st."           | ""            | "121801234"    | 1         | "1 ELM ST"
  flat        | "1 Elm St"            | "Apartment 4" | "12180"        | 2         | "1 ELM ST APT 4"
  flat_again  | "1 Elm Street Apt. 4" | ""            | "12180 - 1234" | 2         | "1 ELM ST APT 4"
  flat_tight  | "1 Elm St.Apt.4"      | ""            | "12180 1234"   | 2         | "1 ELM ST APT 4"
  next_flat   | "1 Elm St"            | "Apt 5"       | "12180-1234"   | 3         | "1 ELM ST APT 5"
  nowhere     | ""                    | ""            | "12180"        | 0         | ""
}

// The letter has a blank for the dues, a line for those who owe any, and a flat enclosure for those
// who owe $9.
table Dues  | cell: Str {
  low       | "$1"
  low_again | "$1"
  high      | "$9"
  paid      | "$ -"
  unknown   | ""
}

data Person { home: Home, is_separate: Bool, dues: Dues }

const model_letter = `{address}/{each}/To {first_name}: {dues}/{enclose Ballot, 1 sheet}/{end}`
  + `/You {are one|are several}./{if dues = $9}/{enclose Calendar, 0 sheets, flat}/{end}`
  + `/{if dues}/Please pay./{end}`

fn live_together(a: Person, b: Person) -> Bool {
  a.home.door == b.home.door and not a.is_separate and not b.is_separate
}

// Works out each household in the slow and obvious way, and finds it in the printed files.
fn check_against_model(people: [Person]) {
  rows = List.filled_by(people.size, at => {
    person = people[at]
    separate = if person.is_separate { "yes" } else { "" }
    home = person.home
    ",P{at},Lee,{home.street},{home.unit},Troy,{home.zip},{separate},,{person.dues.cell}"
  })

  output = printed(model_letter, rows)
  var held_rows = List<Text>(), counts = Map<Text, Int>()
  for at, person in people {
    together = List
      .filled_by(people.size, other => other)
      .filter(other => other == at or live_together(person, people[other]))
    if person.home is :nowhere or together.any(other => people[other].dues is :unknown) {
      held_rows.push("{at + 2}")
      continue
    }

    if together[0] != at { continue }

    // The letter is found by its first person, and has to be the next in its batch.
    size = ["small", "medium", "large"].first_where(size => {
      output.get("{size}-letters.txt")?.contains("To P{at}:") == true
    }) else panic("P{at} has no letter")

    position = counts.get(size) else 0
    counts.increment(size)
    letter_code = "{size[..1].upper_ascii()}{position + 1}"
    pages =
      output["{size}-letters.txt"].split('\u{c}').filter(page => page.contains(" {letter_code}, "))
    lines = pages.flat_map(page => page.lines())
    expect lines.filter(line => line.starts_with("To ")).join(";")
      == together.map(other => "To P{other}: {people[other].dues.cell}").join(";")
    expect lines.has(if together.size == 1 { "You are one." } else { "You are several." })
    expect lines.has("Please pay.") == together.any(other => people[other].dues is not :paid)

    sheets = pages.size + together.size
    is_flat = together.any(other => people[other].dues is :high)
    expect size
      == if is_flat or sheets > 4 { "large" } else if sheets > 2 { "medium" } else { "small" }

    label = readback.labels(output["{size}-labels.txt"])[position]
    expect label[0] == letter_code and label[1].words().first()?.trim_suffix(",") == "P{at}"
    expect label.last_items(2).join(";") == "{person.home.label};TROY {person.home.zip}"
  }

  // There are no other letters, labels or held records.
  for size in ["small", "medium", "large"] {
    count = counts.get(size) else 0
    expect (output.get("{size}-letters.txt") else "").count("page 1 of") == count
    expect readback.labels(output.get("{size}-labels.txt") else "").size == count
  }

  expect csv.rows(output["held.csv"], ',')[1..].map(row => row[0]) == held_rows
}

test "the printed files agree with a simple model" (people: List<Person>) {
  check_against_model(people)
}

test "they also agree for a crowd in one home, and for several sheets of labels" {
  check_against_model(List.filled_by(120, at => Person {
    home: Home.all[at % Home.all.size],
    is_separate: at % 5 < 3,
    dues: if at % 7 == 0 { :high } else { :low },
  }))
}
