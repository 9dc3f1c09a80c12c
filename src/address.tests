import unicode

fn in_troy(street: Str, unit: Str) -> Address {
  tidy(Typed { street, unit, city: "Troy", postcode: "12180" }, Abbreviations.built_in())
}

fn first_line(street: Str, unit: Str) -> Text { in_troy(street, unit).lines()[0] }

test first_line {
  "12 north main street", ""        => "12 N MAIN ST"
  "12 N. Main St.", "apartment #4"  => "12 N MAIN ST APT 4"
  "12 Main Street, Suite 200", ""   => "12 MAIN ST STE 200"
  "12 Main Street Northwest #4", "" => "12 MAIN ST NW # 4"
  "12 Main Street Building 2", "4b" => "12 MAIN ST BLDG 2 # 4B"
  "12 Main Street Apt 4", "4"       => "12 MAIN ST APT 4"
  "12 Main Street", "rear"          => "12 MAIN ST REAR"
  "12 North Street", ""             => "12 NORTH ST"
  "12 Court Street", ""             => "12 COURT ST"
  "9 Old Flat Rock Road", ""        => "9 OLD FLAT ROCK RD"
  "9 North Flat Rock", ""           => "9 N FLAT ROCK"
  "9 St Anne Flat Road", ""         => "9 ST ANNE FLAT RD"
  "12 Main Street Apt East", ""     => "12 MAIN ST APT EAST"
  "12 Main Street Apt AV", ""       => "12 MAIN ST APT AV"
  "12 North Avenue B", ""           => "12 N AVENUE B"
  "12 North Highway 9 West", ""     => "12 N HWY 9 W"
  "12 North Saint Clair", ""        => "12 N ST CLAIR"
  "12 North Court Street", ""       => "12 N COURT ST"
  "12 St Clair #4", "4"             => "12 ST CLAIR # 4"
  "12 Main St NW #4", "4"           => "12 MAIN ST NW # 4"
  "12 Main St Tower B #4", "4"      => "12 MAIN ST TOWER B # 4"
  "12 Main St Tower #4", "Tower #4" => "12 MAIN ST TOWER # 4"
  "3 Saint Mark's Place", ""        => "3 ST MARK'S PL"
  "P.O. Box #7", ""                 => "PO BOX # 7"
  "Rue de l'Église 5", ""           => "RUE DE L'ÉGLISE 5"
}

test "tidies the rest of an address" {
  typed = Typed {
    street: "1 Elm St",
    street_2: "Floor 2",
    city: "Saint Paul",
    state: "minnesota",
    postcode: "55101-1234",
    country: "U.S.",
  }

  expect tidy(typed, Abbreviations.built_in()).lines()
    == ["1 ELM ST FL 2", "ST PAUL MN 55101-1234", "USA"]
}

test postal_area {
  "12180-1234" => "12180"
  "12180-XXXX" => "12180"
  "K1A 0B1"    => "K1A0B1"
  "01310-100"  => "01310-100"
}

test "one apartment is one door, however it's written" {
  unit = each("4", "#4", "Apt 4", "apt. #4", "Apartment 4")
  door = in_troy("12 Main St", "4").door(built_in)
  expect in_troy("12 Main Street", unit).door(built_in) == door
  if unit != "4" {
    expect in_troy("12 main st., {unit}", "").door(built_in) == door
  }
}

test "different apartments are different doors, wherever they're written" {
  units = "|#4|Apt 4B|Apt 5|Apt 12|Apt 1.2|Apt 1-2|Apt 1,2|Apt E|Apt East|Floor 4|Suite 4|Rear"
    + "|Bldg 1 Apt 4|Bldg 2 Apt 4|Bldg 4 Apt 1|Unit 4"
  table = Abbreviations.built_in()
  var unit_at = Map<Door, Text>()
  for unit in units.split('|') {
    plain = Typed { street: "12 Main St", city: "Troy", postcode: "12180" }
    for typed in [
      Typed { ..plain, unit },
      Typed { ..plain, street_2: unit },
      Typed { ..plain, street: "12 Main St {unit}" },
    ] {
      expect unit_at.get_or_insert(tidy(typed, table).door(built_in), unit) == unit
    }
  }
}

// An apartment is named by a few parts, as in Bldg East, Apt 4B.
table Kind  | long: Str   | short: Str {
  apartment | "Apartment" | "Apt."
  building  | "Building"  | "Bldg"
  floor     | "Floor"     | "Fl"
  suite     | "Suite"     | "Ste"
  unit      | "Unit"      | "Unit"
}

// Many of these differ in just a letter or a word, or would be shortened in a street's name.
table Number | text: Str   | is_word: Bool {
  four       | "4"         | false
  four_a     | "4A"        | false
  four_b     | "4B"        | false
  four_rear  | "4 Rear"    | true
  four_front | "4 Front"   | true
  e          | "E"         | false
  accented   | "É"         | false
  east       | "East"      | true
  rear       | "Rear"      | true
  rear_e     | "Rear E"    | true
  rear_east  | "Rear East" | true
  penthouse  | "PH"        | true
  fort       | "Fort"      | true
  ft         | "FT"        | true
}

table Street | text: Str                  | printed: Str {
  long       | "12 Main Street"           | "12 MAIN ST"
  short      | "12 main st."              | "12 MAIN ST"
  quarter    | "12 Main Street Northwest" | "12 MAIN ST NW"
  no_type    | "12 North Broadway"        | "12 N BROADWAY"
  flat_rock  | "12 Old Flat Rock Road"    | "12 OLD FLAT ROCK RD"
}

type Column = street | street_2 | unit
type Spelling = long | short | with_hash | hash_only | bare

data Part { kind: Kind, number: Number, column: Column, spelling: Spelling }

// Only an apartment can do without its word, and a bare number needs a column to itself.
fn Part.typed(self, is_alone: Bool) -> Text {
  can_be_bare = is_alone and @column is not :street and not @number.is_word
  match @spelling {
    :long => "{@kind.long} {@number.text}"
    :with_hash => "{@kind.short} #{@number.text}"
    :hash_only if @kind is :apartment => "#{@number.text}"
    :bare if @kind is :apartment and can_be_bare => @number.text.lower_ascii()
    else => "{@kind.short} {@number.text}"
  }
}

// The parts have to be in the order of their columns.
fn spread_over_columns(street: Street, parts: [Part]) -> Address {
  cells = Column.all.map(column => {
    here = parts.filter(part => part.column == column)
    here.map(part => part.typed(here.size == 1)).join(", ")
  })

  typed = Typed {
    street: "{street.text} {cells[0]}",
    street_2: cells[1],
    unit: cells[2],
    city: "Troy",
    postcode: "12180",
  }

  tidy(typed, built_in)
}

const built_in = Abbreviations.built_in()

// What a carrier would have to read on the envelope to find the place.
fn place(street: Street, parts: [Part]) -> Text {
  words = parts.map(part => " {part.kind.short.trim_suffix(".")} {part.number.text}")
  unicode.upper(street.printed + words.join(""))
}

// Notes which place each door has stood for, and expects that to be just one.
fn check_place(street: Street, parts: [Part], edit places: Map<Door, Text>) {
  home = spread_over_columns(street, parts)
  expect home.lines()[0].replace("#", "APT") == place(street, parts)
  expect places.get_or_insert(home.door(built_in), place(street, parts)) == place(street, parts)
}

test "apartments that differ in a letter or a word keep their own doors and labels" {
  var places = Map<Door, Text>()
  for street in Street.all {
    check_place(street, [], edit places)
    for kind in Kind.all {
      for number in Number.all {
        for column in Column.all {
          for spelling in Spelling.all {
            check_place(street, [Part { kind, number, column, spelling }], edit places)
          }
        }
      }
    }
  }

  // No place has two doors, either.
  expect Set.of(places.values()).size == places.size
}

// A place has one part of each kind. A part that's given again is a repeat, which is tried below.
fn in_column_order(parts: [Part]) -> List<Part> {
  var kinds = Set<Kind>()
  parts.sorted_by(part => Int(part.column)).filter(part => kinds.add(part.kind))
}

type Parts = List<Part> where it.size <= 4

test "an apartment of several parts has its own door, however they're spread over the columns" (
  street: Street,
  drawn: Parts,
  respelled: [(Column, Spelling); 4],
) {
  parts = in_column_order(drawn)
  columns = respelled.map(((column, _)) => column).sorted_by(column => Int(column))
  again = List.filled_by(parts.size, at => Part {
    ..parts[at],
    column: columns[at],
    spelling: respelled[at].1,
  })

  expect spread_over_columns(street, again).door(built_in)
    == spread_over_columns(street, parts).door(built_in)

  // Its neighbors lack one of its parts, or have another word or number there.
  var places = Map<Door, Text>()
  check_place(street, parts, edit places)
  for at, part in again {
    before = again[..at]
    after = again[at + 1..]
    check_place(street, in_column_order(before + after), edit places)
    for kind in Kind.all {
      check_place(street, in_column_order(before + [Part { ..part, kind }] + after), edit places)
    }

    for number in Number.all {
      check_place(street, before + [Part { ..part, number }] + after, edit places)
    }
  }
}

test "an apartment in a building is one door, with or without its word" {
  expect in_troy("1 Elm St Bldg 2", each("4", "#4")).door(built_in)
    == in_troy("1 Elm St", "Bldg 2 Apt 4").door(built_in)
}

test "an apartment that a later column repeats is printed once" {
  first = each("Apt 4", "#4", "Bldg 2 Apt 4", "Bldg B #4")
  again = each("4", "#4", "Apt 4", first)
  plain = Typed { street: "1 Elm St {first}", city: "Troy", postcode: "12180" }
  for typed in [
    Typed { ..plain, unit: again },
    Typed { ..plain, street_2: again },
    Typed { ..plain, street_2: again, unit: first },
    Typed { ..plain, street: "1 Elm St", street_2: first, unit: again },
  ] {
    expect tidy(typed, built_in) == tidy(plain, built_in)
  }
}

expect first_line("1 Elm St Apt 4B Fl 2", "Apt 4B, Floor 2") == "1 ELM ST APT 4B FL 2"

test "a part that only ends in the same way isn't a repeat" {
  expect first_line("1 Elm St Bldg East", "East") == "1 ELM ST BLDG EAST EAST"
  expect first_line("1 Elm St Bldg 4", "4") == "1 ELM ST BLDG 4 # 4"
  expect first_line("1 Elm St Apt 14", "4") == "1 ELM ST APT 14 # 4"
  expect first_line("1 Elm St Apt 4 Rear", "4") == "1 ELM ST APT 4 REAR # 4"
  tower = Typed { street: "1 Elm St", street_2: "Tower #4", unit: "4", city: "Troy", postcode: "1" }
  expect tidy(tower, built_in).apartment == "TOWER # 4 # 4"
}

test "a street named for a direction isn't the one named for its letter" {
  expect in_troy("5 East Street", "").door(built_in) != in_troy("5 E Street", "").door(built_in)
  expect in_troy("5 Avenue East", "").door(built_in) != in_troy("5 Avenue E", "").door(built_in)
}

test "whatever follows the street's type, each place keeps its own door and its words" {
  var places = Map<Door, Text>()
  for name in ["Elm", "North", "N", "East", "E", "N Elm"] {
    for kind in ["St", "Rd"] {
      for tail in "|Rear|Rear E|Rear East|Extension|Tower #2|Tower #3|Old Wing #2".split('|') {
        for unit in ["", "#2", "Apt 3"] {
          typed = "12 {name} {kind} {tail} {unit}".replace("#", "# ")
          written = typed.upper_ascii().words().list().join(" ")
          home = in_troy("12 {name} {kind} {tail}", unit)
          expect home.lines()[0] == written
          expect places.get_or_insert(home.door(built_in), written) == written
        }
      }
    }
  }
}

test "a difference in any one part of an address makes another door" {
  home = Typed { street: "1 Elm St", city: "Troy", state: "NY", postcode: "12180", country: "USA" }
  addresses = [
    home,
    Typed { ..home, street: "1 Elm Ave" },
    Typed { ..home, street: "1 N Elm St" },
    Typed { ..home, street: "1A Elm St" },
    Typed { ..home, city: "Brunswick" },
    Typed { ..home, state: "MI" },
    Typed { ..home, state: "" },
    Typed { ..home, postcode: "12181" },
    Typed { ..home, country: "Canada" },
    Typed { ..home, country: "" },
  ]

  expect Set.of(addresses.map(typed => tidy(typed, built_in).door(built_in))).size == addresses.size
}

fn digits(text: Str) -> List<u8> { text.bytes.filter(byte => byte.is_digit()) }

test "tidying keeps every digit of a street line or a unit, in order" (text: Text) {
  expect digits(in_troy(text, "").lines().join(" ")) == digits("{text}12180")
  expect digits(in_troy("Elm", text).door(built_in).line) == digits(text)
}

// Words of an address, and what a period would touch at their start and their end.
type Edge = digit | single_letter | other

table Word | text: Str | start: Edge    | end: Edge {
  n        | "N"       | :single_letter | :single_letter
  w        | "w"       | :single_letter | :single_letter
  accented | "É"       | :single_letter | :single_letter
  main     | "Main"    | :other         | :other
  st       | "St"      | :other         | :other
  apt      | "Apt"     | :other         | :other
  o_neil   | "O'Neil"  | :other         | :other
  marks    | "Mark’s"  | :other         | :other
  highway  | "I-5"     | :other         | :digit
  number   | "12"      | :digit         | :digit
  lettered | "4B"      | :digit         | :other
  hash     | "#"       | :other         | :other
}

fn in_every_field(text: Str) -> Address {
  typed = Typed {
    street: text,
    street_2: text,
    unit: text,
    city: text,
    state: text,
    postcode: text,
    country: text,
  }

  tidy(typed, Abbreviations.built_in())
}

// Each word is typed with a period after it, and maybe a space.
fn check_periods(words: [(Word, Bool)]) {
  var typed = "", plain = ""
  for at, (word, has_space) in words {
    typed.add(if has_space { "{word.text}. " } else { "{word.text}." })
    touches_its_like =
      not has_space and words.get(at + 1) is some((next, _)) and next.start == word.end
    plain.add(match word.end {
      :digit if touches_its_like => "{word.text}."
      :single_letter if touches_its_like => word.text
      else => "{word.text} "
    })
  }

  expect postal_words(typed).join(" ") == unicode.upper(plain.trim()).replace("’", "'")
  expect in_every_field(typed) == in_every_field(plain)
}

test "a period parts words as a space does, except between digits or single letters" (
  words: List<(Word, Bool)>,
) {
  check_periods(words)
}

test "that holds for each pair of words" {
  for first in Word.all {
    for second in Word.all { check_periods([(first, false), (second, false)]) }
  }
}

test "a space after Apt. never parts an apartment, and no period joins two" {
  numbers = "1 2 12 1.2 1.12 11.2 1.1.2 1A 1.A A1 A.1 A B A.B A.1.2 A.12".words().list()
  doors = numbers.map(number => in_troy("1 Elm St", "Apt. {number}").door(built_in))
  expect Set.of(doors).size == numbers.size
  expect numbers.map(number => in_troy("1 Elm St", "Apt.{number}").door(built_in)) == doors
  expect numbers.map(number => in_troy("1 Elm St", number).door(built_in)) == doors
}

fn with_postcode(postcode: Str) -> Address {
  tidy(Typed { street: "1 Elm St", city: "Troy", postcode }, Abbreviations.built_in())
}

type Digit = Int where 0 <= it <= 9

// `spaces` says which characters have a space after them.
data Zip { area: [Digit; 5], plus_four: [Digit; 4]?, has_hyphen: Bool, spaces: [Bool; 10] }

fn Zip.typed(self) -> Text {
  var code = @area.map(digit => "{digit}").join(""), typed = ""
  if @plus_four is some(last_digits) {
    if @has_hyphen { code.add("-") }
    code.add(last_digits.map(digit => "{digit}").join(""))
  }

  for at, c in code.char_list() {
    typed.add(if @spaces[at] { "{c} " } else { "{c}" })
  }

  typed.trim()
}

test "ZIP codes are one door just if their first five digits agree, however they're typed" (
  a: Zip,
  b: Zip,
) {
  door = with_postcode(a.typed()).door(built_in)
  expect with_postcode(Zip { ..b, area: a.area }.typed()).door(built_in) == door
  expect (with_postcode(b.typed()).door(built_in) == door) == (a.area == b.area)
  expect with_postcode(a.typed()).lines()[1] == "TROY {a.typed()}"
}

test "other postcodes aren't taken for ZIP+4 codes" {
  other = each("97301123", "9730112345", "97301-123", "9730-11234", "97301123A", "97301--1234")
  expect with_postcode(other).door(built_in) != with_postcode("97301").door(built_in)
}

test "four digits are the same door as just the ZIP code that has a 0 before them" (
  last_four: [Digit; 4],
  zip: Zip,
) {
  door = with_postcode(last_four.map(digit => "{digit}").join("")).door(built_in)
  [a, b, c, d] = last_four
  for first in 0..=9 {
    whole = Zip { ..zip, area: [first, a, b, c, d] }
    expect (with_postcode(whole.typed()).door(built_in) == door) == (first == 0)
  }
}

fn printed_postcode(state: Str, postcode: Str) -> Text {
  tidy(Typed { street: "1 Elm St", city: "Troy", state, postcode }, built_in).postcode
}

test "the 0 is only printed before four digits, in a state whose ZIP codes begin with it" {
  for state in "CT|MA|ME|NH|NJ|RI|VT|maine|Rhode Island|N.H.|N. J.".split('|') {
    expect printed_postcode(state, "2134") == "02134"
    for other in ["", "213", "02134", "213A", "2134-1234", "21341234"] {
      expect printed_postcode(state, other) == other
    }
  }

  for state in "|NY|PR|WA|NSW|Mass".split('|') { expect printed_postcode(state, "2134") == "2134" }
}

test "wherever a number is, each mark or space within it makes another door" {
  marks = ["", " ", "-", "/", "'", "&"]
  var numbers = List<Text>()
  for [a, b, c] in [["1", "2", "3"], ["A", "1", "2"], ["1", "A", "2"], ["1", "2", "A"]] {
    for first in marks {
      for second in marks { numbers.push("{a}{first}{b}{second}{c}") }
    }
  }

  home = Typed { street: "1 Elm St", city: "Troy", postcode: "12180" }
  var seen = Map<Door, Typed>()
  for number in numbers {
    for typed in [
      Typed { ..home, street: "{number} Elm St" },
      Typed { ..home, street: "1 Elm St {number}" },
      Typed { ..home, street_2: "Bldg {number}" },
      Typed { ..home, unit: number },
      Typed { ..home, city: "Troy {number}" },
      Typed { ..home, state: number },
      Typed { ..home, country: number },
    ] {
      expect seen.get_or_insert(tidy(typed, built_in).door(built_in), typed) == typed
    }
  }
}

// Returns each way to type the letters with periods, with and without a space after each.
fn spacings(letters: Str) -> List<Text> {
  var typed: List<Text> = [""]
  for letter in letters.chars {
    typed = typed.flat_map(start => ["{start}{letter}.", "{start}{letter}. "])
  }

  typed
}

test "however initials are spaced, in whichever column, they make one door of their own" {
  places = [
    ("12 _ St", "", ""),
    ("12 _ King Blvd", "", "4"),
    ("12 _ Jr Blvd", "", ""),
    ("12 Rev _ King Blvd", "", ""),
    ("Oak Court", "12 _ King Blvd", ""),
    ("1 Elm St", "_ Box 7", ""),
    ("1 Elm St NW", "_ Box 8", ""),
    ("1 Elm St Apt B", "_ Box 7", ""),
    ("1 Elm St", "", "_ Wing"),
  ]

  var seen = Set<Door>()
  for (street, street_2, unit) in places {
    for letters in ["PO", "NW", "ML", "NML", "NWB", "NWML", "SMLK"] {
      doors = spacings(letters).map(initials => {
        typed = Typed {
          street: street.replace("_", initials),
          street_2: street_2.replace("_", initials),
          unit: unit.replace("_", initials),
          city: "Troy",
          postcode: "12180",
        }

        tidy(typed, built_in).door(built_in)
      })

      expect Set.of(doors).size == 1 and seen.add(doors[0])
    }
  }
}
