// The table of abbreviations that addresses are tidied by.
import unicode
import ./prose
import ./roster { Mistake }

const built_in_rows: [u8] = embed "abbreviations.csv"

// Where in an address a row applies, so that Washington is shortened as a state but not as a
// street. A `name` is a word anywhere in the name of a street or a city, such as Saint.
pub table Kind | is_one_word: Bool {
  street       | true
  direction    | true
  name         | true
  unit         | true
  state        | false
  country      | false
}

pub type Abbreviations { short_forms: Map<(Kind, Text), Text> }

// Splits part of an address into words in capitals, at spaces, commas and most periods.
pub fn postal_words(text: Str) -> List<Text> {
  chars = unicode.upper(prose.straighten(text)).replace(",", " ").replace("#", " # ").char_list()
  var spaced = ""
  for at, c in chars {
    if c == '.' { spaced.add(period_at(chars, at)) } else { spaced.push_char(c) }
  }

  spaced.words().map(word => "{word}")
}

// Returns what a period becomes. It stays inside a number, since apartment 1.2 isn't apartment 12,
// and joins single letters, as in P.O. Any other parts words, as in N.Main.
fn period_at(chars: [Char], at: Int) -> Str {
  if is_digit_at(chars, at - 1) and is_digit_at(chars, at + 1) { return "." }
  if is_single_letter_at(chars, at - 1) and is_single_letter_at(chars, at + 1) { "" } else { " " }
}

fn is_digit_at(chars: [Char], at: Int) -> Bool { chars.get(at) is some(c) and unicode.is_digit(c) }

fn is_single_letter_at(chars: [Char], at: Int) -> Bool {
  chars.get(at) is some(c)
    and unicode.is_letter(c)
    and is_break_at(chars, at - 1)
    and is_break_at(chars, at + 1)
}

// A word goes on past an apostrophe or a hyphen, so O'Neil and I-5 don't start with a single
// letter.
fn is_break_at(chars: [Char], at: Int) -> Bool {
  c = chars.get(at) else return true
  c.is_space() or (unicode.is_punctuation_or_symbol(c) and c is not '\'' | '-')
}

pub fn Abbreviations.built_in() -> Abbreviations {
  var abbreviations = Abbreviations { short_forms: Map() }
  text = built_in_rows.utf8() else panic("the built-in table is UTF-8")
  abbreviations.add_table(text) catch _ { panic("the built-in table is well formed") }
  abbreviations
}

// Adds the rows of a CSV file. A row replaces an earlier one for the same word.
pub fn Abbreviations.add_table(edit self, text: Str) {
  rows = roster.read_rows(text)
  headings = rows.first().map(record => record.cells.join(",").lower_ascii())
  if headings != "kind,word,abbreviation" {
    fail Mistake { line: 1, message: "the headings have to be kind, word and abbreviation" }
  }

  for record in rows[1..] {
    line = record.row
    [kind_name, long, short] = record.cells
      else fail Mistake { line, message: "expected a kind, a word and an abbreviation" }
    kind = Kind.from_name(kind_name.lower_ascii()) else {
      kinds = Kind.all.map(kind => kind.name).join(", ")
      fail Mistake { line, message: "the kind has to be one of {kinds}" }
    }

    word = entry(kind, long, line)
    abbreviation = entry(kind, short, line)
    @short_forms[(kind, word)] = abbreviation

    // An abbreviation is a word of its kind too, so that ST is known to end a street's name.
    _ = @short_forms.get_or_insert((kind, abbreviation), abbreviation)
  }
}

fn entry(kind: Kind, cell: Str, line: Int) -> Text {
  words = postal_words(cell)
  if words.is_empty() {
    fail Mistake { line, message: "a word or its abbreviation is missing" }
  }

  if kind.is_one_word and words.size > 1 {
    fail Mistake { line, message: "{cell} has to be one word" }
  }

  words.join(" ")
}

pub fn Abbreviations.has(self, kind: Kind, word: Str) -> Bool { @short_forms.has((kind, "{word}")) }

// Whether `written` is the word itself, or what one of the table's rows gives for it.
pub spec fn Abbreviations.allows(self, kind: Kind, word: [u8], written: [u8]) -> Bool {
  written == word or any long: Text {
    long == word and @short_forms.get((kind, long)) is some(short) and short == written
  }
}

// Returns the word itself if the table doesn't have it.
pub fn Abbreviations.shorten(self, kind: Kind, word: Str) -> Text {
  claim @allows(kind, word, result)

  @short_forms.get((kind, "{word}")) else word
}
