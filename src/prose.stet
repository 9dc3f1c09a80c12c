// Small helpers for text that people have typed, or will read.
import unicode
import ./ink { ink, ink_in, spacing_keeps_ink }

// Puts text on one line, with single spaces and no control characters. What would print as
// nothing, such as a zero-width space, is left out.
pub fn clean(text: Str) -> Text {
  words = unicode.split_where(text, c => c.is_space() or c.is_unsafe_to_print())
  unicode.nfc(words.filter(is_visible).map(without_hidden).join(" "))
}

// Joiners and variation selectors stay, since they change how the letters beside them look.
fn without_hidden(word: Str) -> Text {
  if word.bytes.is_ascii() { return word }
  var kept = ""
  for c in word.chars {
    is_shaping = c is '\u{200c}' | '\u{200d}' | '\u{fe00}'..='\u{fe0f}' | '\u{e0100}'..='\u{e01ef}'
    if is_shaping or not unicode.is_default_ignorable(c) { kept.push_char(c) }
  }

  kept
}

fn is_visible(word: Str) -> Bool {
  for c in word.chars {
    if not unicode.is_default_ignorable(c) { return true }
  }

  false
}

// Undoes what a word processor does to apostrophes and hyphens, so that texts can be compared.
pub fn straighten(text: Str) -> Text {
  if text.bytes.is_ascii() { return text }
  var straight = ""
  for c in text.chars {
    straight.push_char(match c {
      '‘' | '’' => '\''
      '\u{2010}'..='\u{2014}' | '−' => '-'
      else => c
    })
  }

  straight
}

pub fn is_same_text(a: Str, b: Str) -> Bool { unicode.equals_no_case(straighten(a), straighten(b)) }

// Names with one key are the same name. A period parts words as a space does, so J.R. is J. R.
pub fn name_key(name: Str) -> Text {
  unicode.name_key(straighten(name).replace(".", " ").words().list().join(" "))
}

pub fn has_digit(text: Str) -> Bool { text.char_list().any(c => unicode.is_digit(c)) }

pub fn has_brace(text: Str) -> Bool { text.has('{') or text.has('}') }

// Joins the parts that aren't empty with spaces.
pub fn spaced(parts: [Text]) -> Text {
  claim ink(result) == ink_in(parts)

  proof spacing_keeps_ink(parts.filter(part => not part.is_empty()))
  proof filter_flat_map(parts, part => not part.is_empty(), part => ink(part))
  parts.filter(part => not part.is_empty()).join(" ")
}

// Returns "a", "a and b", or "a, b and c".
pub fn listed(items: [Text]) -> Text {
  last = items.last() else return ""
  if items.size == 1 { last } else { "{items[..items.size - 1].join(", ")} and {last}" }
}

test clean {
  "  Ann \t Lee\n"    => "Ann Lee"
  "a\u{c}b\u{1b}c"    => "a b c"
  "\u{a0}\u{200b}"    => ""
  "a\u{ad}b\u{200c}c" => "ab\u{200c}c"
  "Rene\u{301}e"      => "Ren\u{e9}e"
}

expect spaced(["", "Ann", "", "Lee"]) == "Ann Lee"

test listed {
  ["a"]           => "a"
  ["a", "b"]      => "a and b"
  ["a", "b", "c"] => "a, b and c"
}
