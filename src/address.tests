import unicode

fn in_troy(street: Str, unit: Str) -> Address {
  tidy(Typed { street, unit, city: "Troy", postcode: "12180" }, Abbreviations.built_in())
}

fn first_line(street: Str, unit: Str) -> Text { in_troy(street, unit).lines()[0] }

test first_line {
  "12 north main street", ""        => "12 N MAIN ST"
  "12 N. Main St.", "apartment #4"  => "12 N MAIN ST APT 4"
  "12 Main Street, Suite 200", ""   => "12 MAIN ST STE 200"
  "12 Main Street Northwest #4", "" => "12 MAIN ST NW # 4"
  "12 Main Street Building 2", "4b" => "12 MAIN ST BLDG 2 # 4B"
  "12 Main Street Apt 4", "4"       => "12 MAIN ST APT 4"
  "12 Main Street", "rear"          => "12 MAIN ST REAR"
  "12 North Street", ""             => "12 NORTH ST"
  "12 Court Street", ""             => "12 COURT ST"
  "9 Old Flat Rock Road", ""        => "9 OLD FLAT ROCK RD"
  "3 Saint Mark's Place", ""        => "3 ST MARK'S PL"
  "P.O. Box #7", ""                 => "PO BOX # 7"
  "Rue de l'Église 5", ""           => "RUE DE L'ÉGLISE 5"
}

test "tidies the rest of an address" {
  typed = Typed {
    street: "1 Elm St",
    street_2: "Floor 2",
    city: "Saint Paul",
    state: "minnesota",
    postcode: "55101-1234",
    country: "U.S.",
  }

  expect tidy(typed, Abbreviations.built_in()).lines()
    == ["1 ELM ST FL 2", "ST PAUL MN 55101-1234", "USA"]
}

test postal_area {
  "12180-1234" => "12180"
  "12180-XXXX" => "12180"
  "K1A 0B1"    => "K1A0B1"
  "01310-100"  => "01310-100"
}

test "one apartment is one door, however it's written" {
  unit = each("4", "#4", "Apt 4", "apt. #4", "Apartment 4")
  door = in_troy("12 Main St", "4").door()
  expect in_troy("12 Main Street", unit).door() == door
  if unit != "4" { expect in_troy("12 main st., {unit}", "").door() == door }
}

test "different apartments are different doors, wherever they're written" {
  units = "|#4|Apt 4B|Apt 5|Apt 12|Apt 1.2|Apt 1-2|Apt 1,2|Apt E|Apt East|Floor 4|Suite 4|Rear"
    + "|Bldg 1 Apt 4|Bldg 2 Apt 4|Bldg 4 Apt 1|Unit 4"
  table = Abbreviations.built_in()
  var unit_at = Map<Door, Text>()
  for unit in units.split('|') {
    plain = Typed { street: "12 Main St", city: "Troy", postcode: "12180" }
    for typed in [
      Typed { ..plain, unit },
      Typed { ..plain, street_2: unit },
      Typed { ..plain, street: "12 Main St {unit}" },
    ] {
      expect unit_at.get_or_insert(tidy(typed, table).door(), unit) == unit
    }
  }
}

test "a street named for a direction isn't the one named for its letter" {
  expect in_troy("5 East Street", "").door() != in_troy("5 E Street", "").door()
  expect in_troy("5 Avenue East", "").door() != in_troy("5 Avenue E", "").door()
}

fn digits(text: Str) -> List<u8> { text.bytes.filter(byte => byte.is_digit()) }

test "tidying keeps every digit of a street line or a unit, in order" (text: Text) {
  expect digits(in_troy(text, "").lines().join(" ")) == digits("{text}12180")
  expect digits(in_troy("Elm", text).door().apartment) == digits(text)
}

// Words of an address, and what a period would touch at their start and their end.
type Edge = digit | single_letter | other

table Word | text: Str | start: Edge    | end: Edge {
  n        | "N"       | :single_letter | :single_letter
  w        | "w"       | :single_letter | :single_letter
  accented | "É"       | :single_letter | :single_letter
  main     | "Main"    | :other         | :other
  st       | "St"      | :other         | :other
  apt      | "Apt"     | :other         | :other
  o_neil   | "O'Neil"  | :other         | :other
  marks    | "Mark’s"  | :other         | :other
  highway  | "I-5"     | :other         | :digit
  number   | "12"      | :digit         | :digit
  lettered | "4B"      | :digit         | :other
  hash     | "#"       | :other         | :other
}

fn in_every_field(text: Str) -> Address {
  typed = Typed {
    street: text,
    street_2: text,
    unit: text,
    city: text,
    state: text,
    postcode: text,
    country: text,
  }

  tidy(typed, Abbreviations.built_in())
}

// Each word is typed with a period after it, and maybe a space.
fn check_periods(words: [(Word, Bool)]) {
  var typed = "", plain = ""
  for at, (word, has_space) in words {
    typed.add(if has_space { "{word.text}. " } else { "{word.text}." })
    touches_its_like =
      not has_space and words.get(at + 1) is some((next, _)) and next.start == word.end
    plain.add(match word.end {
      :digit if touches_its_like => "{word.text}."
      :single_letter if touches_its_like => word.text
      else => "{word.text} "
    })
  }

  expect postal_words(typed).join(" ") == unicode.upper(plain.trim())
  expect in_every_field(typed) == in_every_field(plain)
}

test "a period parts words as a space does, except between digits or single letters" (
  words: List<(Word, Bool)>,
) {
  check_periods(words)
}

test "that holds for each pair of words" {
  for first in Word.all {
    for second in Word.all { check_periods([(first, false), (second, false)]) }
  }
}

test "a space after Apt. never parts an apartment, and no period joins two" {
  numbers = "1 2 12 1.2 1.12 11.2 1.1.2 1A 1.A A1 A.1 A B A.B A.1.2 A.12".words().list()
  doors = numbers.map(number => in_troy("1 Elm St", "Apt. {number}").door())
  expect Set.of(doors).size == numbers.size
  expect numbers.map(number => in_troy("1 Elm St", "Apt.{number}").door()) == doors
  expect numbers.map(number => in_troy("1 Elm St", number).door()) == doors
}

fn with_postcode(postcode: Str) -> Address {
  tidy(Typed { street: "1 Elm St", city: "Troy", postcode }, Abbreviations.built_in())
}

type Digit = Int where 0 <= it <= 9

// `spaces` says which characters have a space after them.
data Zip { area: [Digit; 5], plus_four: [Digit; 4]?, has_hyphen: Bool, spaces: [Bool; 10] }

fn Zip.typed(self) -> Text {
  var code = @area.map(digit => "{digit}").join(""), typed = ""
  if @plus_four is some(last_digits) {
    if @has_hyphen { code.add("-") }
    code.add(last_digits.map(digit => "{digit}").join(""))
  }

  for at, c in code.char_list() {
    typed.add(if @spaces[at] { "{c} " } else { "{c}" })
  }

  typed.trim()
}

test "ZIP codes are one door just if their first five digits agree, however they're typed" (
  a: Zip,
  b: Zip,
) {
  door = with_postcode(a.typed()).door()
  expect with_postcode(Zip { ..b, area: a.area }.typed()).door() == door
  expect (with_postcode(b.typed()).door() == door) == (a.area == b.area)
  expect with_postcode(a.typed()).lines()[1] == "TROY {a.typed()}"
}

test "other postcodes aren't taken for ZIP+4 codes" {
  other = each("97301123", "9730112345", "97301-123", "9730-11234", "97301123A", "97301--1234")
  expect with_postcode(other).door() != with_postcode("97301").door()
}
