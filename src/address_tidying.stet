// Tidies an address for its label.
part of address

pub fn tidy(typed: Typed, table: Abbreviations) -> Address {
  words = postal_words(typed.street)
  apartment_start = find_apartment(words, table)
  street = words[..apartment_start]

  // In 1 ELM ST TOWER # 2, the number may be the tower's.
  is_numbered = words.get(apartment_start) == "#" and ends_past_type(street, table)
  numbered: Str = if is_numbered { words[apartment_start - 1] } else { "" }
  in_lines = add_unless_repeated(
    numbered,
    tidy_apartment(words[apartment_start..], table),
    tidy_apartment(postal_words(typed.street_2), table),
  )

  state = table.shorten(:state, postal_words(typed.state).join(" "))
  Address {
    street: tidy_street(street, table),
    apartment: add_unless_repeated(
      numbered,
      in_lines,
      tidy_apartment(postal_words(typed.unit), table),
    ),
    city: postal_words(typed.city).map(word => table.shorten(:name, word)).join(" "),
    state,
    postcode: tidy_postcode(postal_words(typed.postcode).join(" "), state),
    country: table.shorten(:country, postal_words(typed.country).join(" ")),
    embedded: find_embedded(street, table),
  }
}

// Returns where the apartment begins in a street line such as 1 ELM ST APT 4, or else the line's
// end.
fn find_apartment(words: [Text], table: Abbreviations) -> Int {
  for at in 1..words.size - 1 {
    if not is_apartment_word(words[at], table) { continue }
    next = words[at + 1]
    if next == "#" or is_number(next) or is_past_street_name(words, at, table) { return at }
  }

  words.size
}

// An apartment's word can also be in a street's name, as in 9 N FLAT ROCK or 9 OLD FLAT ROCK ROAD.
fn is_past_street_name(words: [Text], at: Int, table: Abbreviations) -> Bool {
  if words[1..at].all(word => table.has(:direction, word)) { return false }

  // The name's first word doesn't end it, since that ST is a saint.
  words[2..at].any(word => table.has(:street, word))
    or not words[at..].any(word => table.has(:street, word))
}

// Returns where the house's number ends, such as 12 or 12 1/2.
fn name_start(street: [Text]) -> Int {
  if not (street.first() is some(first) and has_digit(first)) { return 0 }
  if street.get(1) is some("1/2" | "½") { 2 } else { 1 }
}

// Returns the position of the street's type. The name's first word isn't it, as in 9 COURT YARD.
fn find_type(street: [Text], table: Abbreviations) -> Int? {
  at = try street.find_last_where(word => table.has(:street, word))
  if at > name_start(street) { at } else { none }
}

// Whether a street such as 1 ELM ST REAR ends in a word that may name a part of the building.
fn ends_past_type(street: [Text], table: Abbreviations) -> Bool {
  at = find_type(street, table) else return false
  last = street[at + 1..].last() else return false
  not is_number(last) and not table.has(:direction, last)
}

// Whether the street's type comes straight after its first word, and that word is its name. It is
// in NORTH ST REAR and NORTH ST 4, but other types begin names such as N AVENUE B and N HWY 12.
fn has_one_word_name(street: [Text], table: Abbreviations) -> Bool {
  at = find_type(street, table) else return false
  is_numbered =
    street.get(at + 1) is some(next) and is_number(next) and not table.has(:direction, next)
  at == name_start(street) + 1 and (not is_numbered or table.shorten(:street, street[at]) == "ST")
}

// Works inward from both ends, and always leaves a word for the street's name. That keeps NORTH ST
// apart from N ST, and AVENUE EAST from AVENUE E.
fn tidy_street(typed: [Text], table: Abbreviations) -> Text {
  var words = typed.map(word => table.shorten(:name, word)), end = words.size
  start = name_start(typed)

  is_named_by_letter = end - start == 2 and table.has(:street, words[start])
  if end - start >= 2
      and table.has(:direction, words[end - 1])
      and not is_named_by_letter
      and not ends_past_type(typed[..end - 1], table) {
    end -= 1
    words[end] = table.shorten(:direction, words[end])
  }

  if end - start >= 2 and table.has(:street, words[end - 1]) {
    end -= 1
    words[end] = table.shorten(:street, words[end])
  }

  if end - start >= 2 and not has_one_word_name(typed, table) {
    words[start] = table.shorten(:direction, words[start])
  }

  words.join(" ")
}

fn tidy_apartment(typed: [Text], table: Abbreviations) -> Text {
  if typed is [only] and is_number(only) { return "# {only}" }
  var words = List<Text>()
  for word in typed {
    is_redundant = word == "#" and words.last() is some(last) and is_apartment_word(last, table)
    if not is_redundant { words.push(table.shorten(:unit, word)) }
  }

  prose.spaced(if words == ["#"] { [] } else { words })
}

// Lists often give the same apartment both in a street line and in its own column. `numbered` is
// the word before `earlier`, if that may be what its number belongs to.
fn add_unless_repeated(numbered: Str, earlier: Str, later: Str) -> Text {
  if later == "" or ends_with_apartment(prose.spaced([numbered, earlier]), plain_apartment(later)) {
    return earlier
  }

  prose.spaced([earlier, later])
}

// BLDG 2 # 4 ends with apartment 4, but TOWER # 4 may just be a tower.
fn ends_with_apartment(apartment: Str, number: Str) -> Bool {
  if plain_apartment(apartment) == number or apartment.ends_with(" APT {number}") { return true }
  before = apartment.strip_suffix(" # {number}") else return false
  before.words().last() is some(word) and is_number(word)
}

// A spreadsheet drops a ZIP code's leading 0. It's only printed again in these states, since other
// countries have postcodes of four digits.
fn tidy_postcode(postcode: Str, state: Str) -> Text {
  has_lost_zero = is_digits(postcode.replace(" ", ""), 4)
    and join_single_letters(state) is "CT" | "MA" | "ME" | "NH" | "NJ" | "RI" | "VT"
  if has_lost_zero { "0{postcode}" } else { postcode }
}
