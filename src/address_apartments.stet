// Finds and matches apartments for doubts and answers. Tidied text and doors don't depend on this.
part of address

// An apartment that tidying leaves in the street, as in 1 ELM ST APT4, and the street without it.
// It's printed and compared as part of the street, but counts as an apartment for doubts and
// answers.
pub data EmbeddedApartment { street: Text, apartment: Text }

fn find_embedded(street: [Text], table: Abbreviations) -> EmbeddedApartment? {
  for at in 1..street.size {
    if is_embedded_apartment(street[at..], table) {
      return EmbeddedApartment {
        street: tidy_street(street[..at], table),
        apartment: tidy_apartment(street[at..], table),
      }
    }
  }

  none
}

// Whether the words that end a street are like APT4, APT-4, APT: 4 or NO 4.
fn is_embedded_apartment(words: [Text], table: Abbreviations) -> Bool {
  (name, after) = unicode.split_prefix_where(words[0], c => unicode.is_letter(c))

  // SUITE isn't one of the prefixes, since tidying makes it STE wherever it stands alone. So SUITE4
  // is an apartment, but doesn't match 4.
  if not is_apartment_prefix(name) and name != "SUITE" { return false }
  text = "{after} {words[1..].join(" ")}"
  rest = unicode.words(unicode.trim_where(text, c => c is '-' | ':' | ' '))
  if not (rest.first() is some(number) and is_number(number)) { return false }

  // With more words, it may be in a street's name, as in 9 OLD UNIT-4 ROAD or 9 NO 4TH WEST.
  rest.size == 1 or (name != "NO" and not rest.any(word => table.has(:street, word)))
}

pub fn Address.has_apartment(self) -> Bool { @apartment != "" or @embedded is not none }

pub fn Address.without_apartment(self) -> Address {
  Address { ..self, street: @embedded?.street else @street, apartment: "", embedded: none }
}

// Apartments match if they have the same key, which is looser than having the same door. It's none
// if there's no apartment.
pub fn Address.apartment_key(self) -> Text? {
  if not @has_apartment() { return none }
  embedded = @embedded else return key_of_apartment(@apartment)
  is_repeat = key_of_apartment(embedded.apartment) == key_of_apartment(@apartment)
  key_of_apartment(
    if is_repeat { @apartment } else { prose.spaced([embedded.apartment, @apartment]) }
  )
}

// Returns the letters and digits, without one leading prefix.
fn key_of_apartment(apartment: Str) -> Text {
  pieces = unicode.split_where(apartment, c => c.is_space() or unicode.is_punctuation_or_symbol(c))
  key = pieces.join("")

  // The NO of NORTH isn't a word, but the APT of APT4 is.
  word = unicode.split_where(apartment, c => not unicode.is_letter(c)).first_where(run => run != "")
  if word is some(first) and is_apartment_prefix(first) { return key.trim_prefix(first) }

  key
}

// These may come before an apartment's number without making it another apartment.
fn is_apartment_prefix(word: Str) -> Bool { word is "APT" | "UNIT" | "STE" | "NO" }
