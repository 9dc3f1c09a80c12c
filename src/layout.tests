test wrap {
  "", 30                                     => [""]
  "Dues    $20", 30                          => ["Dues    $20"]
  "one two three four five six 30 seven", 30 => ["one two three four five six 30", "seven"]
  "  one two three four five six 30", 30     => ["  one two three four five six", "  30"]
  "See example.org/abcdefghijklmnopqrstuvwxyz now", 30 => [
    "See", "example.org/abcdefghijklmnopqr", "stuvwxyz now",
  ]
}

test "wrapping counts columns, and not bytes" {
  expect wrap("é".repeat(30), 30).size == 1
  expect wrap("山".repeat(16), 30) == ["山".repeat(15), "山"]
}

table Word | text: Str {
  short    | "a"
  medium   | "élan "
  long     | "abcdefghijklmnopqrstuvwxyz"
  wide     | "山田"
  space    | " "
  indent   | "                    "
}

test "wrapped rows fit, and lose nothing but spaces" (words: List<Word>, extra: u8) {
  line = words.map(word => word.text).join("")
  width = 30 + Int(extra) % 20
  rows = wrap(line, width)
  expect rows.all(row => unicode.display_width(row) <= width)
  expect rows.join("").replace(" ", "") == line.replace(" ", "")
}

test "a word that fits on a row is never split or joined to the next" (
  lengths: List<WordLength>,
  indent: u8,
) {
  words = lengths.map(length => "é".repeat(length))
  rows = wrap(" ".repeat(Int(indent) % 40) + words.join("  "), 30)
  expect rows.flat_map(row => row.words().map(word => "{word}")) == words
}

// An indent never takes more than half of a row.
type WordLength = Int where 1 <= it <= 15

test "a long word is only split between the characters that a reader sees" {
  flag = "\u{1f1e8}\u{1f1e6}"
  expect wrap("a" + flag.repeat(20), 30) == ["a" + flag.repeat(14), flag.repeat(6)]
}

// Each character is a line, with _ for an empty one and ! for a page break. A page has room for 8.
fn pages_of(sketch: Str) -> Text {
  lines = sketch.char_list().map(c => match c {
    '!' => Line.page_break
    '_' => Line.text("")
    else => Line.text("{c}")
  })

  pages = lay_out(lines, Paper { width: 30, height: 10, is_two_sided: false })
  pages.map(page => page.lines.map(line => if line == "" { "_" } else { line }).join("")).join(" ")
}

test pages_of {
  ""                     => ""
  "__!_"                 => ""
  "abcdefgh"             => "abcdefgh"
  "abcdefgh___"          => "abcdefgh"
  "abcdefghij"           => "abcdefgh ij"
  "abcdefghi"            => "abcdefg hi"
  "abcdef_ghi"           => "abcdef_ ghi"
  "abcde_fgh"            => "abcde_ fgh"
  "abcdef_g_h"           => "abcdef_g h"
  "__abcdef__gh"         => "__abcdef gh"
  "_______a"             => "_______a"
  "________a"            => "a"
  "_______ab"            => "ab"
  "______abc"            => "abc"
  "a!_________________b" => "a b"
  "a!\u{a0}!b"           => "a b"
  "ab!!_cd!"             => "ab _cd"
}
