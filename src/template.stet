// Reads the letter. Everything special is in braces, and a brace can't be printed, so a mistyped
// blank is always noticed.
import ./prose
import ./roster { Mistake }

// The blanks that the program works out itself.
pub type BuiltIn = greeting | names | address | count

pub data Column { name: Text, position: Int }

pub type Piece =
  | literal(Text)
  | built_in(BuiltIn)
  | shared_value(Column)                    // {dues}
  | all_values(Column)                      // {all dues}
  | agreeing(singular: Text, plural: Text)  // {is|are}

// Reads one line of the letter's text. `columns` are the membership list's.
fn read_pieces(text: Str, columns: [Text], line: Int) -> List<Piece> {
  var pieces = List<Piece>(), rest = text
  loop {
    (literal, after_brace) = rest.cut('{')
    if literal.has('}') { fail Mistake { line, message: "a } has no \{ before it" } }
    pieces.push(:literal(literal))
    opened = after_brace else return pieces
    (inside, some(after)) = opened.cut('}') else fail Mistake { line, message: "a \{ isn't closed" }
    if inside.has('{') { fail Mistake { line, message: "a \{ is inside another" } }
    pieces.push(read_blank(inside, columns, line))
    rest = after
  }
}

fn read_blank(inside: Str, columns: [Text], line: Int) -> Piece {
  if inside.cut('|') is (singular, some(plural)) {
    if plural.has('|') {
      fail Mistake { line, message: "\{{inside}} needs just two forms, as in \{is|are}" }
    }

    return :agreeing(singular, plural)
  }

  name = prose.clean(inside.lower_ascii())
  if BuiltIn.from_name(name) is some(built_in) {
    if columns.has(name) {
      fail Mistake { line, message: "\{{name}} is built in, so rename the list's {name} column" }
    }

    return :built_in(built_in)
  }

  if name.strip_prefix("all ") is some(rest) and not columns.has(roster.column_name(name)) {
    return :all_values(find_column(rest, columns, line))
  }

  :shared_value(find_column(inside, columns, line))
}

fn find_column(heading: Str, columns: [Text], line: Int) -> Column {
  name = roster.column_name(heading)
  position = columns.find_where(column => column == name and name != "")
    else fail Mistake { line, message: "the list has no column called \"{heading.trim()}\"" }
  Column { name, position }
}
