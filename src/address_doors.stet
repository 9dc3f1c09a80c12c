// Makes an address's door, which says who shares it.
part of address

// Two people share an address if they have the same door. It's only compared, so it's shortened
// further than a label should be. `line` is the street and then the apartment.
pub data Door { line: Text, city: Text, state: Text, postcode: Text, country: Text }

// The door of a record that gives no address.
pub const no_door = Door { line: "", city: "", state: "", postcode: "", country: "" }

const consonants = "BCDFGHJKLMNPQRSTVWXZ"

pub fn Address.door(self, table: Abbreviations) -> Door {
  // A comparison keeps each word whole and in order, with its digits and marks, unless the table
  // shortens it. The only words that it joins are those that may be initials.
  claim keeps_line(result.line, @street, @apartment, table)
  claim result.city == closed_up(@city.word_list())
  claim table.allows(:state, closed_up(@state.word_list()), result.state)
  claim table.allows(:country, closed_up(@country.word_list()), result.country)

  // A postcode only loses its spaces and the end of a ZIP+4 code, and only four digits gain a 0.
  claim keeps_postcode(result.postcode, @postcode)

  Door {
    line: door_line(@street, @apartment, table),
    city: join_single_letters(@city),
    state: table.shorten(:state, join_single_letters(@state)),
    postcode: postal_area(@postcode),
    country: table.shorten(:country, join_single_letters(@country)),
  }
}

// Whether two doors agree, apart from their lines, in each part that they both give.
pub fn Door.may_share_town(self, other: Door) -> Bool {
  may_agree(@city, other.city)
    and may_agree(@state, other.state)
    and may_agree(@postcode, other.postcode)
    and may_agree(@country, other.country)
}

fn may_agree(a: Str, b: Str) -> Bool { a == "" or b == "" or a == b }

// Leaves out spaces, and the last four digits of a ZIP+4 code, with or without its hyphen. Four
// digits get a 0 before them.
fn postal_area(postcode: Str) -> Text {
  claim keeps_postcode(result, postcode)

  code = postcode.replace(" ", "")
  if is_digits(code, 4) { return "0{code}" }
  if is_digits(code, 9) { return code[..5] }
  (zip, plus_four) = code.cut('-')
  if zip.size == 5 and plus_four?.size == 4 { zip } else { code }
}

// It's one line, since 1 ELM ST REAR is the same place whichever column has the REAR.
//
// Spaces between initials are left out in three passes, and no one pass could do for all:
// 1. The street's single letters are joined while it's known where the street ends. At the end of
//    the whole line, the N W of ELM ST N W would look like the A B of APT A B, which stays apart.
// 2. A bare apartment's initials are joined before its first word decides whether it needs an APT.
//    Otherwise P O BOX would get one, and PO BOX wouldn't.
// 3. The whole line's are joined last, since they may be in any column, and may be groups of
//    letters that the first pass leaves apart, as in NW A ST.
fn door_line(street: Str, apartment: Str, table: Abbreviations) -> Text {
  claim keeps_line(result, street, apartment, table)

  var words = join_single_letters(street).words().map(word => "{word}")
  inside = split_apartment(join_initials_if_bare(apartment, table))
  prove words.map(word => word.bytes) == street_words(street)

  // Apartment 12 isn't COUNTY RD 12, and apartment E isn't ELM ST E. A box only has its number.
  if inside.first() is some(first) and could_end_street(first, table) and words.last() != "BOX" {
    words.push("APT")
  }

  words.append(inside)
  shortened_line(words, table)
}

fn split_apartment(apartment: Str) -> List<Text> {
  claim result.map(word => word.bytes) == apartment_words(apartment)

  plain_apartment(apartment).words().map(word => "{word}")
}

fn shortened_line(words: [Text], table: Abbreviations) -> Text {
  claim keeps_words(result, words.map(word => word.bytes), table)

  shortened = List.filled_by(words.size, at => {
    is_apartment_name = at > 0 and table.has(:unit, words[at - 1])
    if is_apartment_name {
      words[at]
    } else {
      table.shorten(:unit, table.shorten(:street, words[at]))
    }
  })

  join_initials(shortened, table)
}

fn could_end_street(word: Str, table: Abbreviations) -> Bool {
  is_number(word) or table.has(:direction, word) or table.has(:street, word)
}

// P O BOX is PO BOX, and N Y is NY. Unlike `join_initials`, it joins them at the end of a text too.
fn join_single_letters(text: Str) -> Text {
  claim result == closed_up(text.word_list())

  words = text.words().list()
  var joined = ""
  for at, word in words {
    if at > 0 and not (is_one_letter(word) and is_one_letter(words[at - 1])) { joined.add(" ") }
    joined.add(word)
  }

  joined
}

fn is_one_letter(word: Str) -> Bool {
  claim result == is_single_letter(word)

  word.char_list() is [only] and unicode.is_letter(only)
}

// An apartment is bare if it has no word such as APT, and begins with what could end a street.
fn join_initials_if_bare(apartment: Str, table: Abbreviations) -> Text {
  claim result == apartment or is_joined(result, apartment.word_list())

  words = apartment.words().map(word => "{word}")
  prove words.map(word => word.bytes) == apartment.word_list()
  is_bare = words.first() is some(first) and could_end_street(first, table)
  if is_bare { join_initials(words, table) } else { apartment }
}

// Puts words on one line, with no spaces between initials, so NW A ST and N ML KING are as if each
// letter stood alone. Those that end the line stay apart, since they may be an apartment's.
fn join_initials(words: [Text], table: Abbreviations) -> Text {
  claim is_joined(result, words.map(word => word.bytes))

  are_initials = List.filled_by(words.size, at => looks_like_initials(words, at, table))
  end = are_initials.find_last_where(is_one => not is_one) else 0
  pieces = List.filled_by(words.size, at => {
    is_joined_on = at == 0 or (at < end and are_initials[at - 1] and are_initials[at])
    if is_joined_on { words[at] } else { " " + words[at] }
  })

  pieces.join("")
}

// ST and FL aren't initials, and nor is the A of APT A.
fn looks_like_initials(words: [Text], at: Int, table: Abbreviations) -> Bool {
  require 0 <= at < words.size
  claim if result { may_be_initials(words[at]) }

  word = words[at]
  is_short = word.char_count() <= 2 and word.char_list().all(c => unicode.is_letter(c))
  (is_short or word.bytes.all(byte => consonants.has(byte)))
    and not table.has(:street, word)
    and not table.has(:unit, word)
    and not (at > 0 and is_apartment_word(words[at - 1], table))
}
