// What claims mean when they say that no words are lost.

// A text's characters, without the blank ones. Spacing is all that layout may change.
pub spec fn ink(text: [u8]) -> [Int] { utf8_chars(text).filter(c => not is_blank_char(c)) }

pub spec fn ink_in(rows: [Text]) -> [Int] { rows.flat_map(row => ink(row)) }

pub proof fn ink_joins(a: [u8], b: [u8]) {
  require is_utf8(a)
  claim ink(a + b) == ink(a) + ink(b)
}

pub proof fn spaces_have_no_ink(text: [u8]) {
  require every byte in text { byte.is_space() }
  claim is_utf8(text) and ink(text).is_empty()
  decreases text.size

  if not text.is_empty() { spaces_have_no_ink(text[1..]) }
}

// Spaces can be cut from either end of a text.
pub proof fn ink_is_within(text: [u8], start: Int, end: Int) {
  require is_utf8(text), 0 <= start <= end <= text.size
  require every at in 0..text.size { start <= at < end or text[at].is_space() }
  claim is_utf8(text[start..end]) and ink(text[start..end]) == ink(text)
  decreases text.size

  if start > 0 {
    ink_is_within(text[1..], start - 1, end - 1)
  } else if end < text.size {
    ink_splits(text, text.size - 1)
    ink_is_within(text[..text.size - 1], start, end)
  }
}

pub proof fn ink_splits(text: [u8], at: Int) {
  require is_utf8(text), 0 <= at < text.size, text[at].is_space()
  claim is_utf8(text[..at]) and is_utf8(text[at + 1..])
  claim ink(text) == ink(text[..at]) + ink(text[at + 1..])

  utf8_chars_around(text, at, c => not is_blank_char(c))
}

pub proof fn lines_keep_ink(text: [u8]) {
  require is_utf8(text)
  claim text.parts('\n').flat_map(line => ink(line)) == ink(text)
  decreases text.size

  end = text.find_or_end('\n')
  if end < text.size {
    ink_splits(text, end)
    lines_keep_ink(text[end + 1..])
  }
}

pub proof fn words_keep_ink(text: [u8]) {
  require is_utf8(text)
  claim text.word_list().flat_map(word => ink(word)) == ink(text)
  decreases text.size

  start = text.word_start(0)
  if start == text.size {
    spaces_have_no_ink(text)
  } else if start > 0 {
    ink_is_within(text, start, text.size)
    words_keep_ink(text[start..])
  } else {
    end = text.word_end(1)
    if end < text.size {
      ink_joins(text[..end], text[end..])
      words_keep_ink(text[end..])
    }
  }
}

pub proof fn spacing_keeps_ink(parts: [Text]) {
  claim is_utf8(parts.join(" ")) and ink(parts.join(" ")) == ink_in(parts)
  decreases parts.size

  if parts.size > 1 {
    earlier = parts[..parts.size - 1]
    spacing_keeps_ink(earlier)
    spaces_have_no_ink(" ")
    ink_joins(earlier.join(" "), " ")
  }
}
