// An address is used in three ways, each in a part of its own. It's tidied to be printed, it's made
// into a door to be compared, and its apartment is matched more loosely still for doubts.
part address_tidying, address_doors, address_apartments, address_reading, address_rules

import unicode
import ./abbreviations { Abbreviations, postal_words }
import ./ink { ink, ink_in }
import ./prose { has_digit }

// An address as it stands in the membership list.
pub data Typed {
  street: Text,
  street_2: Text = "",
  unit: Text = "",
  city: Text,
  state: Text = "",
  postcode: Text,
  country: Text = "",
}

// An address as it's printed. Its apartment may come from the street line, `street_2` or `unit`.
// Here "unit" only ever means that column, or that kind of row in the table of abbreviations.
pub data Address {
  street: Text,
  apartment: Text,
  city: Text,
  state: Text,
  postcode: Text,
  country: Text,
  embedded: EmbeddedApartment? = none,
}

// Returns the first run of digits before the city.
pub fn Address.first_number(self) -> Text? {
  runs = unicode.split_where("{@street} {@apartment}", c => not unicode.is_digit(c))
  runs.first_where(run => run != "").map(run => "{run}")
}

// All of an address, in the order in which it's printed.
pub spec fn Address.ink(self) -> [Int] {
  ink(@street) + ink(@apartment) + ink(@city) + ink(@state) + ink(@postcode) + ink(@country)
}

pub fn Address.lines(self) -> List<Text> {
  claim ink_in(result) == @ink()

  lines: List<Text> = [
    prose.spaced([@street, @apartment]),
    prose.spaced([@city, @state, @postcode]),
    @country,
  ]
  proof filter_flat_map(lines, line => not line.is_empty(), line => ink(line))
  lines.filter(line => not line.is_empty())
}

pub fn Address.on_one_line(self) -> Text { @lines().join(", ") }

// The rest are helpers that the parts share.

fn is_apartment_word(word: Str, table: Abbreviations) -> Bool {
  word == "#" or table.has(:unit, word)
}

// Apartments have "numbers" such as 4, 12B and C.
fn is_number(word: Str) -> Bool { has_digit(word) or (word != "#" and word.char_count() == 1) }

// APT 4 and # 4 are one apartment, in BLDG 2 as well. STE 4 and FL 4 may be other places, so they
// keep their words.
fn plain_apartment(apartment: Str) -> Text { apartment.replace("# ", "APT ").trim_prefix("APT ") }

fn is_digits(code: Str, count: Int) -> Bool {
  code.size == count and code.bytes.all(byte => byte.is_digit())
}
