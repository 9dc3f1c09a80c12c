// Tidies addresses, and says which of them are the same door.
part address_reading, address_rules

import unicode
import ./abbreviations { Abbreviations, postal_words }
import ./ink { ink, ink_in }
import ./prose { has_digit }

// An address as it stands in the membership list.
pub data Typed {
  street: Text,
  street_2: Text = "",
  unit: Text = "",
  city: Text,
  state: Text = "",
  postcode: Text,
  country: Text = "",
}

// An address as it's printed.
pub data Address {
  street: Text,
  unit: Text,
  city: Text,
  state: Text,
  postcode: Text,
  country: Text,
  loose: Loose? = none,
}

// The two parts of a street such as 1 ELM ST APT4. Its apartment is printed and compared as part of
// the street, but counts as one for doubts and answers.
pub data Loose { street: Text, unit: Text }

// Two people share an address if they have the same door. It's only compared, so it's shortened
// further than a label should be. `line` is the street and then the apartment.
pub data Door { line: Text, city: Text, state: Text, postcode: Text, country: Text }

const consonants = "BCDFGHJKLMNPQRSTVWXZ"

// The door of a record that gives no address.
pub const no_door = Door { line: "", city: "", state: "", postcode: "", country: "" }

pub fn tidy(typed: Typed, table: Abbreviations) -> Address {
  words = postal_words(typed.street)
  unit_start = find_unit(words, table)
  street = words[..unit_start]

  // In 1 ELM ST TOWER # 2, the number may be the tower's.
  is_numbered = words.get(unit_start) == "#" and ends_past_type(street, table)
  numbered: Str = if is_numbered { words[unit_start - 1] } else { "" }
  in_lines = joined_unit(
    numbered,
    tidy_unit(words[unit_start..], table),
    tidy_unit(postal_words(typed.street_2), table),
  )

  state = table.shorten(:state, postal_words(typed.state).join(" "))
  Address {
    street: tidy_street(street, table),
    unit: joined_unit(numbered, in_lines, tidy_unit(postal_words(typed.unit), table)),
    city: postal_words(typed.city).map(word => table.shorten(:name, word)).join(" "),
    state,
    postcode: tidy_postcode(postal_words(typed.postcode).join(" "), state),
    country: table.shorten(:country, postal_words(typed.country).join(" ")),
    loose: find_loose(street, table),
  }
}

// Returns where the unit begins in a street line such as 1 ELM ST APT 4, or else the line's end.
fn find_unit(words: [Text], table: Abbreviations) -> Int {
  for at in 1..words.size - 1 {
    if not is_unit_word(words[at], table) { continue }
    next = words[at + 1]
    if next == "#" or is_number(next) or is_past_street_name(words, at, table) { return at }
  }

  words.size
}

// A unit's word can also be in a street's name, as in 9 N FLAT ROCK or 9 OLD FLAT ROCK ROAD.
fn is_past_street_name(words: [Text], at: Int, table: Abbreviations) -> Bool {
  if words[1..at].all(word => table.has(:direction, word)) { return false }

  // The name's first word doesn't end it, since that ST is a saint.
  words[2..at].any(word => table.has(:street, word))
    or not words[at..].any(word => table.has(:street, word))
}

fn find_loose(street: [Text], table: Abbreviations) -> Loose? {
  for at in 1..street.size {
    if is_loose_unit(street[at..], table) {
      return Loose {
        street: tidy_street(street[..at], table),
        unit: tidy_unit(street[at..], table),
      }
    }
  }

  none
}

// Whether the words that end a street are like APT4, APT-4, APT: 4 or NO 4.
fn is_loose_unit(words: [Text], table: Abbreviations) -> Bool {
  (name, after) = unicode.split_prefix_where(words[0], c => unicode.is_letter(c))
  if name is not "APT" | "UNIT" | "STE" | "SUITE" | "NO" { return false }
  text = "{after} {words[1..].join(" ")}"
  rest = unicode.words(unicode.trim_where(text, c => c is '-' | ':' | ' '))
  if not (rest.first() is some(number) and is_number(number)) { return false }

  // With more words, it may be in a street's name, as in 9 OLD UNIT-4 ROAD or 9 NO 4TH WEST.
  rest.size == 1 or (name != "NO" and not rest.any(word => table.has(:street, word)))
}

fn is_unit_word(word: Str, table: Abbreviations) -> Bool { word == "#" or table.has(:unit, word) }

// Apartments have "numbers" such as 4, 12B and C.
fn is_number(word: Str) -> Bool { has_digit(word) or (word != "#" and word.char_count() == 1) }

// Returns where the house's number ends, such as 12 or 12 1/2.
fn name_start(street: [Text]) -> Int {
  if not (street.first() is some(first) and has_digit(first)) { return 0 }
  if street.get(1) is some("1/2" | "½") { 2 } else { 1 }
}

// Returns the position of the street's type. The name's first word isn't it, as in 9 COURT YARD.
fn find_type(street: [Text], table: Abbreviations) -> Int? {
  at = try street.find_last_where(word => table.has(:street, word))
  if at > name_start(street) { at } else { none }
}

// Whether a street such as 1 ELM ST REAR ends in a word that may name a part of the building.
fn ends_past_type(street: [Text], table: Abbreviations) -> Bool {
  at = find_type(street, table) else return false
  last = street[at + 1..].last() else return false
  not is_number(last) and not table.has(:direction, last)
}

// Whether the street's type comes straight after its first word, and that word is its name. It is
// in NORTH ST REAR and NORTH ST 4, but other types begin names such as N AVENUE B and N HWY 12.
fn has_one_word_name(street: [Text], table: Abbreviations) -> Bool {
  at = find_type(street, table) else return false
  is_numbered =
    street.get(at + 1) is some(next) and is_number(next) and not table.has(:direction, next)
  at == name_start(street) + 1 and (not is_numbered or table.shorten(:street, street[at]) == "ST")
}

// Works inward from both ends, and always leaves a word for the street's name. That keeps NORTH ST
// apart from N ST, and AVENUE EAST from AVENUE E.
fn tidy_street(typed: [Text], table: Abbreviations) -> Text {
  var words = typed.map(word => table.shorten(:name, word)), end = words.size
  start = name_start(typed)

  is_named_by_letter = end - start == 2 and table.has(:street, words[start])
  if end - start >= 2
      and table.has(:direction, words[end - 1])
      and not is_named_by_letter
      and not ends_past_type(typed[..end - 1], table) {
    end -= 1
    words[end] = table.shorten(:direction, words[end])
  }

  if end - start >= 2 and table.has(:street, words[end - 1]) {
    end -= 1
    words[end] = table.shorten(:street, words[end])
  }

  if end - start >= 2 and not has_one_word_name(typed, table) {
    words[start] = table.shorten(:direction, words[start])
  }

  words.join(" ")
}

fn tidy_unit(typed: [Text], table: Abbreviations) -> Text {
  if typed is [only] and is_number(only) { return "# {only}" }
  var words = List<Text>()
  for word in typed {
    is_redundant = word == "#" and words.last() is some(last) and is_unit_word(last, table)
    if not is_redundant { words.push(table.shorten(:unit, word)) }
  }

  prose.spaced(if words == ["#"] { [] } else { words })
}

// Lists often give the same apartment both in a street line and in its own column. `numbered` is
// the word before `earlier`, if that may be what its number belongs to.
fn joined_unit(numbered: Str, earlier: Str, later: Str) -> Text {
  if later == "" or ends_with_apartment(prose.spaced([numbered, earlier]), apartment(later)) {
    return earlier
  }

  prose.spaced([earlier, later])
}

// BLDG 2 # 4 ends with apartment 4, but TOWER # 4 may just be a tower.
fn ends_with_apartment(unit: Str, number: Str) -> Bool {
  if apartment(unit) == number or unit.ends_with(" APT {number}") { return true }
  before = unit.strip_suffix(" # {number}") else return false
  before.words().last() is some(word) and is_number(word)
}

// APT 4 and # 4 are one apartment, in BLDG 2 as well. STE 4 and FL 4 may be other places, so they
// keep their words.
fn apartment(unit: Str) -> Text { unit.replace("# ", "APT ").trim_prefix("APT ") }

// A spreadsheet drops a ZIP code's leading 0. It's only printed again in these states, since other
// countries have postcodes of four digits.
fn tidy_postcode(postcode: Str, state: Str) -> Text {
  has_lost_zero = is_digits(postcode.replace(" ", ""), 4)
    and join_initials(state) is "CT" | "MA" | "ME" | "NH" | "NJ" | "RI" | "VT"
  if has_lost_zero { "0{postcode}" } else { postcode }
}

fn is_digits(code: Str, count: Int) -> Bool {
  code.size == count and code.bytes.all(byte => byte.is_digit())
}

// Leaves out spaces, and the last four digits of a ZIP+4 code, with or without its hyphen. Four
// digits get a 0 before them.
fn postal_area(postcode: Str) -> Text {
  claim keeps_postcode(result, postcode)

  code = postcode.replace(" ", "")
  if is_digits(code, 4) { return "0{code}" }
  if is_digits(code, 9) { return code[..5] }
  (zip, plus_four) = code.cut('-')
  if zip.size == 5 and plus_four?.size == 4 { zip } else { code }
}

// P O BOX is PO BOX, and N Y is NY.
fn join_initials(text: Str) -> Text {
  claim result == closed_up(text.word_list())

  words = text.words().list()
  var joined = ""
  for at, word in words {
    if at > 0 and not (is_initial(word) and is_initial(words[at - 1])) { joined.add(" ") }
    joined.add(word)
  }

  joined
}

fn is_initial(word: Str) -> Bool {
  claim result == is_single_letter(word)

  word.char_list() is [only] and unicode.is_letter(only)
}

// It's one line, since 1 ELM ST REAR is the same place whichever column has the REAR.
fn door_line(street: Str, unit: Str, table: Abbreviations) -> Text {
  claim keeps_line(result, street, unit, table)

  var words = join_initials(street).words().map(word => "{word}")
  inside = apartment_words(join_bare_initials(unit, table))
  prove words.map(word => word.bytes) == street_words(street)

  // Apartment 12 isn't COUNTY RD 12, and apartment E isn't ELM ST E. A box only has its number.
  if inside.first() is some(first) and could_end_street(first, table) and words.last() != "BOX" {
    words.push("APT")
  }

  words.append(inside)
  shortened_line(words, table)
}

// The P of P O BOX mustn't be taken for an apartment's letter.
fn join_bare_initials(unit: Str, table: Abbreviations) -> Text {
  claim result == unit or is_joined(result, unit.word_list())

  words = unit.words().map(word => "{word}")
  prove words.map(word => word.bytes) == unit.word_list()
  is_bare = words.first() is some(first) and could_end_street(first, table)
  if is_bare { join_words(words, table) } else { unit }
}

fn apartment_words(unit: Str) -> List<Text> {
  claim result.map(word => word.bytes) == unit_words(unit)

  apartment(unit).words().map(word => "{word}")
}

fn shortened_line(words: [Text], table: Abbreviations) -> Text {
  claim keeps_words(result, words.map(word => word.bytes), table)

  shortened = List.filled_by(words.size, at => {
    is_unit_name = at > 0 and table.has(:unit, words[at - 1])
    if is_unit_name { words[at] } else { table.shorten(:unit, table.shorten(:street, words[at])) }
  })

  join_words(shortened, table)
}

fn could_end_street(word: Str, table: Abbreviations) -> Bool {
  is_number(word) or table.has(:direction, word) or table.has(:street, word)
}

// Leaves out the spaces between initials, so NW A ST and N ML KING are as if each letter stood
// alone. Those that end the line stay apart, since they may be an apartment's.
fn join_words(words: [Text], table: Abbreviations) -> Text {
  claim is_joined(result, words.map(word => word.bytes))

  are_initials = List.filled_by(words.size, at => are_initials_at(words, at, table))
  end = are_initials.find_last_where(is_one => not is_one) else 0
  pieces = List.filled_by(words.size, at => {
    is_joined_on = at == 0 or (at < end and are_initials[at - 1] and are_initials[at])
    if is_joined_on { words[at] } else { " " + words[at] }
  })

  pieces.join("")
}

// ST and FL aren't initials, and nor is the A of APT A.
fn are_initials_at(words: [Text], at: Int, table: Abbreviations) -> Bool {
  require 0 <= at < words.size
  claim if result { may_be_initials(words[at]) }

  word = words[at]
  is_short = word.char_count() <= 2 and word.char_list().all(c => unicode.is_letter(c))
  (is_short or word.bytes.all(byte => consonants.has(byte)))
    and not table.has(:street, word)
    and not table.has(:unit, word)
    and not (at > 0 and is_unit_word(words[at - 1], table))
}

pub fn Address.door(self, table: Abbreviations) -> Door {
  // A comparison keeps each word whole and in order, with its digits and marks, unless the table
  // shortens it. The only words that it joins are those that may be initials.
  claim keeps_line(result.line, @street, @unit, table)
  claim result.city == closed_up(@city.word_list())
  claim table.allows(:state, closed_up(@state.word_list()), result.state)
  claim table.allows(:country, closed_up(@country.word_list()), result.country)

  // A postcode only loses its spaces and the end of a ZIP+4 code, and only four digits gain a 0.
  claim keeps_postcode(result.postcode, @postcode)

  Door {
    line: door_line(@street, @unit, table),
    city: join_initials(@city),
    state: table.shorten(:state, join_initials(@state)),
    postcode: postal_area(@postcode),
    country: table.shorten(:country, join_initials(@country)),
  }
}

// Whether two doors agree, apart from their lines, in each part that they both give.
pub fn Door.may_share_town(self, other: Door) -> Bool {
  may_agree(@city, other.city)
    and may_agree(@state, other.state)
    and may_agree(@postcode, other.postcode)
    and may_agree(@country, other.country)
}

fn may_agree(a: Str, b: Str) -> Bool { a == "" or b == "" or a == b }

// Returns the first run of digits before the city.
pub fn Address.first_number(self) -> Text? {
  runs = unicode.split_where("{@street} {@unit}", c => not unicode.is_digit(c))
  runs.first_where(run => run != "").map(run => "{run}")
}

pub fn Address.has_apartment(self) -> Bool { @unit != "" or @loose is not none }

pub fn Address.without_apartment(self) -> Address {
  Address { ..self, street: @loose?.street else @street, unit: "", loose: none }
}

// Apartments match if they have the same key, which is looser than having the same door. It's none
// if there's no apartment.
pub fn Address.apartment_key(self) -> Text? {
  if not @has_apartment() { return none }
  loose = @loose else return unit_key(@unit)
  is_repeat = unit_key(loose.unit) == unit_key(@unit)
  unit_key(if is_repeat { @unit } else { prose.spaced([loose.unit, @unit]) })
}

// Returns the letters and digits, without one leading APT, UNIT, STE or NO.
fn unit_key(unit: Str) -> Text {
  pieces = unicode.split_where(unit, c => c.is_space() or unicode.is_punctuation_or_symbol(c))
  key = pieces.join("")

  // The NO of NORTH isn't a word, but the APT of APT4 is.
  word = unicode.split_where(unit, c => not unicode.is_letter(c)).first_where(run => run != "")
  if word is some(first) and first is "APT" | "UNIT" | "STE" | "NO" {
    return key.trim_prefix(first)
  }

  key
}

// All of an address, in the order in which it's printed.
pub spec fn Address.ink(self) -> [Int] {
  ink(@street) + ink(@unit) + ink(@city) + ink(@state) + ink(@postcode) + ink(@country)
}

pub fn Address.lines(self) -> List<Text> {
  claim ink_in(result) == @ink()

  lines: List<Text> = [
    prose.spaced([@street, @unit]),
    prose.spaced([@city, @state, @postcode]),
    @country,
  ]
  proof filter_flat_map(lines, line => not line.is_empty(), line => ink(line))
  lines.filter(line => not line.is_empty())
}

pub fn Address.on_one_line(self) -> Text { @lines().join(", ") }
