// What it means for a door to keep each part of an address. These terms use none of the helpers
// that they check.
part of address

// Each word whole and in order, with a space between any two that aren't both single letters.
spec fn closed_up(words: [[u8]]) -> [u8] {
  decreases words.size

  last = words.last() else return ""
  if words.size == 1 { return last }
  earlier = closed_up(words[..words.size - 1])
  if is_single_letter(words[words.size - 2]) and is_single_letter(last) { return earlier + last }
  earlier + " " + last
}

spec fn is_single_letter(word: [u8]) -> Bool {
  any c: Char { utf8_chars(word) == [Int(u32(c))] and unicode.is_letter(c) }
}

// Whether a line has the street's words and then the apartment's, in which # is APT. Only an APT
// between the two may come or go.
spec fn keeps_line(line: [u8], street: [u8], apartment: [u8], table: Abbreviations) -> Bool {
  any inside: Text {
    (inside == apartment or is_joined(inside, apartment.word_list()))
      and (keeps_words(line, street_words(street) + apartment_words(inside), table)
        or keeps_words(line, street_words(street) + ["APT".bytes] + apartment_words(inside), table))
  }
}

spec fn street_words(street: [u8]) -> [[u8]] { closed_up(street.word_list()).word_list() }

spec fn apartment_words(apartment: [u8]) -> [[u8]] {
  named = apartment.replace("# ", "APT ")
  (named.strip_prefix("APT ") else named).word_list()
}

// Whether a line has just these words, in order, each whole or as the table shortens it.
spec fn keeps_words(line: [u8], words: [[u8]], table: Abbreviations) -> Bool {
  opaque

  any kept: List<Text> {
    is_joined(line, kept.map(word => word.bytes))
      and kept.size == words.size
      and every at, word in words { keeps_word(kept[at], word, table) }
  }
}

// Whether a line has a space between any two of these words, unless both may be initials and more
// words follow them.
spec fn is_joined(line: [u8], words: [[u8]]) -> Bool {
  opaque

  any pieces: List<Text> {
    line == pieces.join("") and pieces.size == words.size and every at, word in words {
      may_touch = at == 0
        or (at + 1 < words.size and may_be_initials(words[at - 1]) and may_be_initials(word))
      pieces[at].bytes == " " + word or (may_touch and pieces[at] == word)
    }
  }
}

// One or two letters, or only consonants.
spec fn may_be_initials(word: [u8]) -> Bool {
  chars = utf8_chars(word)
  are_letters = every n in chars {
    any c: Char { n == Int(u32(c)) and unicode.is_letter(c) }
  }

  (chars.size <= 2 and are_letters)
    or every byte in word { 'A' <= byte <= 'Z' and not "AEIOUY".has(byte) }
}

spec fn keeps_word(kept: [u8], word: [u8], table: Abbreviations) -> Bool {
  kept == word or any short: Text {
    table.allows(:street, word, short) and table.allows(:unit, short, kept)
  }
}

// Whether an area is the whole postcode but for its spaces, or four digits with a 0 before them, or
// the first five of a ZIP+4 code.
spec fn keeps_postcode(area: [u8], postcode: [u8]) -> Bool {
  code = postcode.replace(" ", "")
  is_numeric = every byte in code { byte.is_digit() }
  is_zip_plus_four = (code.size == 9 and is_numeric) or (code.size == 10 and code[5] == '-')
  area == code
    or (code.size == 4 and is_numeric and area == "0" + code)
    or (is_zip_plus_four and area == code[..5])
}
