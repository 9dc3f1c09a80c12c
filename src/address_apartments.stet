// Finds and matches apartments for doubts and answers. Nothing here changes a label or a door.
part of address

// The two parts of a street such as 1 ELM ST APT4. Its apartment is printed and compared as part of
// the street, but counts as one for doubts and answers.
pub data Loose { street: Text, unit: Text }

fn find_loose(street: [Text], table: Abbreviations) -> Loose? {
  for at in 1..street.size {
    if is_loose_unit(street[at..], table) {
      return Loose {
        street: tidy_street(street[..at], table),
        unit: tidy_unit(street[at..], table),
      }
    }
  }

  none
}

// Whether the words that end a street are like APT4, APT-4, APT: 4 or NO 4.
fn is_loose_unit(words: [Text], table: Abbreviations) -> Bool {
  (name, after) = unicode.split_prefix_where(words[0], c => unicode.is_letter(c))
  if name is not "APT" | "UNIT" | "STE" | "SUITE" | "NO" { return false }
  text = "{after} {words[1..].join(" ")}"
  rest = unicode.words(unicode.trim_where(text, c => c is '-' | ':' | ' '))
  if not (rest.first() is some(number) and is_number(number)) { return false }

  // With more words, it may be in a street's name, as in 9 OLD UNIT-4 ROAD or 9 NO 4TH WEST.
  rest.size == 1 or (name != "NO" and not rest.any(word => table.has(:street, word)))
}

pub fn Address.has_apartment(self) -> Bool { @unit != "" or @loose is not none }

pub fn Address.without_apartment(self) -> Address {
  Address { ..self, street: @loose?.street else @street, unit: "", loose: none }
}

// Apartments match if they have the same key, which is looser than having the same door. It's none
// if there's no apartment.
pub fn Address.apartment_key(self) -> Text? {
  if not @has_apartment() { return none }
  loose = @loose else return unit_key(@unit)
  is_repeat = unit_key(loose.unit) == unit_key(@unit)
  unit_key(if is_repeat { @unit } else { prose.spaced([loose.unit, @unit]) })
}

// Returns the letters and digits, without one leading APT, UNIT, STE or NO.
fn unit_key(unit: Str) -> Text {
  pieces = unicode.split_where(unit, c => c.is_space() or unicode.is_punctuation_or_symbol(c))
  key = pieces.join("")

  // The NO of NORTH isn't a word, but the APT of APT4 is.
  word = unicode.split_where(unit, c => not unicode.is_letter(c)).first_where(run => run != "")
  if word is some(first) and first is "APT" | "UNIT" | "STE" | "NO" {
    return key.trim_prefix(first)
  }

  key
}
