// The table of abbreviations that addresses are tidied by.
import unicode
import ./prose
import ./roster { Mistake }

const built_in_rows: [u8] = embed "abbreviations.csv"

// Where in an address a row applies, so that Washington is shortened as a state but not as a
// street. A `name` is a word anywhere in the name of a street or a city, such as Saint.
pub table Kind | is_one_word: Bool {
  street       | true
  direction    | true
  name         | true
  unit         | true
  state        | false
  country      | false
}

pub type Abbreviations { short_forms: Map<(Kind, Text), Text> }

// Splits part of an address into words in capitals, without commas or periods. A period inside a
// number stays, since apartment 1.2 isn't apartment 12.
pub fn postal_words(text: Str) -> List<Text> {
  capitals = unicode.upper(text).replace(",", " ").replace("#", " # ")
  words = capitals.words().map(word => {
    if prose.has_digit(word) { "{word.trim_end_chars(".")}" } else { word.replace(".", "") }
  })

  words.filter(word => not word.is_empty())
}

pub fn Abbreviations.built_in() -> Abbreviations {
  var abbreviations = Abbreviations { short_forms: Map() }
  text = built_in_rows.utf8() else panic("the built-in table is UTF-8")
  abbreviations.add_table(text) catch _ { panic("the built-in table is well formed") }
  abbreviations
}

// Adds the rows of a CSV file. A row replaces an earlier one for the same word.
pub fn Abbreviations.add_table(edit self, text: Str) {
  rows = roster.read_rows(text)
  headings = rows.first().map(record => record.cells.join(",").lower_ascii())
  if headings != "kind,word,abbreviation" {
    fail Mistake { line: 1, message: "the headings have to be kind, word and abbreviation" }
  }

  for record in rows[1..] {
    line = record.row
    [kind_name, long, short] = record.cells
      else fail Mistake { line, message: "expected a kind, a word and an abbreviation" }
    kind = Kind.from_name(kind_name.lower_ascii()) else {
      kinds = Kind.all.map(kind => kind.name).join(", ")
      fail Mistake { line, message: "the kind has to be one of {kinds}" }
    }

    word = entry(kind, long, line)
    abbreviation = entry(kind, short, line)
    @short_forms[(kind, word)] = abbreviation

    // An abbreviation is a word of its kind too, so that ST is known to end a street's name.
    _ = @short_forms.get_or_insert((kind, abbreviation), abbreviation)
  }
}

fn entry(kind: Kind, cell: Str, line: Int) -> Text {
  words = postal_words(cell)
  if words.is_empty() {
    fail Mistake { line, message: "a word or its abbreviation is missing" }
  }

  if kind.is_one_word and words.size > 1 {
    fail Mistake { line, message: "{cell} has to be one word" }
  }

  words.join(" ")
}

pub fn Abbreviations.has(self, kind: Kind, word: Str) -> Bool { @short_forms.has((kind, "{word}")) }

// Returns the word itself if the table doesn't have it.
pub fn Abbreviations.shorten(self, kind: Kind, word: Str) -> Text {
  @short_forms.get((kind, "{word}")) else word
}
