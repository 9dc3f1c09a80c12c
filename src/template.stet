// Reads the letter. Everything special is in braces, and a brace can't be printed, so a mistyped
// blank is always noticed.
import unicode
import ./conditions { CellCondition, Condition }
import ./prose
import ./roster { Column, Mistake }

// The blanks that the program works out itself.
pub type BuiltIn = greeting | names | address | count

pub type Piece =
  | literal(Text)
  | built_in(BuiltIn)
  | shared_value(Column)                    // {dues}
  | address_value(Column)                   // {city}
  | all_values(Column)                      // {all dues}
  | agreeing(singular: Text, plural: Text)  // {is|are}

pub data Enclosure { name: Text, sheets: u16, is_flat: Bool }

pub type Part =
  | line(List<Piece>)
  | optional(Condition, chosen: List<Part>, otherwise: List<Part>)
  | each_person(List<Part>)
  | enclosure(Enclosure)
  | new_page

// A line that has one of these in braces, and nothing else, is an instruction and isn't printed.
type Instruction = start_if(Text) | start_else | start_each | end | enclose(Text) | new_page

// Why a run of parts came to a stop.
type Stop = at_else | at_end | out_of_lines

// `line` counts the lines that have been read, so it's the number of the latest.
type Reader { lines: [Str], columns: [Text], line: Size = 0 }

// `columns` are the membership list's. Every blank is checked against them, even in a paragraph
// that nobody will get.
pub fn read(text: Str, columns: [Text]) -> List<Part> {
  lines = text.lines()
  var reader = Reader { lines, columns }
  (parts, stop) = reader.read_parts() catch TooDeep(_) {
    fail reader.mistake("too many \{if} and \{each} lines are open at once")
  }

  if stop is not :out_of_lines {
    fail reader.mistake("there is no \{if} or \{each} to close here")
  }

  parts
}

// Reads a condition that's given by itself, just as if it were in a letter's {if}.
pub fn read_cell_condition(text: Str, columns: [Text]) -> CellCondition {
  line = "\{if {text.replace("\t", " ")}}"
  if has_control(line) {
    fail Mistake { line: 1, message: "there is a control character in it" }
  }

  some(:start_if(words)) = instruction_on(line)
    else fail Mistake { line: 1, message: "expected a condition such as dues, with no braces or |" }

  match read_condition(words, columns, 1) {
    :on_cell(condition, _) => condition
    :several | :not_several => fail Mistake {
      line: 1,
      message: "several is about a household, and not a record",
    }
  }
}

// Returns the columns that are only for the letter, and that any blank or condition names, even in
// a paragraph that nobody will get. They're in the list's order.
pub fn letter_columns(parts: [Part]) -> List<Column> {
  named = Set.of(named_columns(parts)).keys()
  named
    .filter(column => roster.Field.from_name(column.name) is none)
    .sorted_by(column => column.position)
}

fn named_columns(parts: [Part]) -> List<Column> {
  var named = List<Column>()
  for part in parts {
    match part {
      :line(pieces) => named.append(pieces.filter_map(piece => match piece {
        :shared_value(column) | :address_value(column) | :all_values(column) => some(column)
        :literal(_) | :built_in(_) | :agreeing(_, _) => none
      }))
      :optional(condition, chosen, otherwise) => {
        if condition is :on_cell(tested, _) { named.push(tested.column) }
        named.append(named_columns(chosen) + named_columns(otherwise))
      }
      :each_person(inner) => named.append(named_columns(inner))
      :enclosure(_) | :new_page => {}
    }
  }

  named
}

fn has_control(line: Str) -> Bool { line.char_list().any(c => c.is_unsafe_to_print()) }

fn Reader.mistake(self, message: Str) -> Mistake { Mistake { line: @line, message } }

fn Reader.read_parts(edit self) -> (List<Part>, Stop) {
  max_depth 1000  // Filling in a letter goes as deep as this does, and mustn't run out of stack.

  var parts = List<Part>()
  while @line < @lines.size {
    text = @lines[@line].replace("\t", "    ")
    @line += 1
    if has_control(text) { fail @mistake("there is a control character in this line") }

    if is_enclosure_with_forms(text) {
      fail @mistake("an enclosure has just one name, so leave out the |")
    }

    instruction = instruction_on(text) else {
      // Pasted text often has a no-break space on each of its empty lines.
      visible: Str = if prose.clean(text) == "" { "" } else { text }
      parts.push(:line(read_pieces(visible, @columns, @line)))
      continue
    }

    parts.push(match instruction {
      :start_if(condition) => @read_optional(condition)
      :start_each => :each_person(@read_to_end(@line))
      :enclose(description) => :enclosure(read_enclosure(description, @line))
      :new_page => :new_page
      :start_else => return (parts, :at_else)
      :end => return (parts, :at_end)
    })
  }

  (parts, :out_of_lines)
}

fn Reader.read_optional(edit self, text: Str) -> Part {
  start = @line
  condition = read_condition(text, @columns, start)
  (chosen, stop) = @read_parts()
  match stop {
    :at_end => :optional(condition, chosen, [])
    :at_else => :optional(condition, chosen, @read_to_end(start))
    :out_of_lines => fail unclosed(start)
  }
}

fn Reader.read_to_end(edit self, start: Int) -> List<Part> {
  (parts, stop) = @read_parts()
  match stop {
    :at_end => parts
    :at_else => fail @mistake("this \{else} has no \{if} of its own")
    :out_of_lines => fail unclosed(start)
  }
}

fn unclosed(line: Int) -> Mistake { Mistake { line, message: "this has no \{end}" } }

fn instruction_on(line: Str) -> Instruction? {
  inside = try (try unicode.trim(line).strip_prefix("\{")).strip_suffix("}")
  if prose.has_brace(inside) or inside.has('|') { return none }
  read_instruction(inside)
}

// Whether a line would be an enclosure, but for a | that makes it wording.
fn is_enclosure_with_forms(line: Str) -> Bool {
  line.has('|') and instruction_on(prose.clean(line).replace("|", "/")) is some(:enclose(_))
}

fn read_instruction(inside: Str) -> Instruction? {
  words = prose.clean(inside)
  (first, rest) = words.cut(' ')
  match (first.lower_ascii(), rest) {
    ("if", some(condition)) => :start_if(condition)
    ("else", none) => :start_else
    ("each", none) => :start_each
    ("end", none) => :end
    ("enclose", some(description)) => :enclose(description)
    ("new", some(what)) if what.lower_ascii() == "page" => :new_page
    else => none
  }
}

fn read_condition(text: Str, columns: [Text], line: Int) -> Condition {
  is_negated = text.lower_ascii().starts_with("not ")
  (subject, wanted) = text[if is_negated { 4 } else { 0 }..].cut('=')
  if wanted is none and subject.lower_ascii() == "several" {
    check_no_column("several", columns, line)
    return if is_negated { :not_several } else { :several }
  }

  column = find_column(subject, columns, line)
  value = wanted.map(typed => "{typed.trim()}")
  :on_cell(CellCondition { column, value, is_negated }, line)
}

// Reads "Ballot, 1 sheet" or "Calendar, 6 sheets, flat".
fn read_enclosure(text: Str, line: Int) -> Enclosure {
  (before_last, last) = text.cut_last(',')
  is_flat = last?.trim().lower_ascii() == "flat"
  (typed_name, typed_sheets) = (if is_flat { before_last } else { text }).cut_last(',')
  name = typed_name.trim()
  sheets = read_sheets(typed_sheets?.trim() else "")
  if sheets is some(count) and name != "" { return Enclosure { name, sheets: count, is_flat } }
  fail Mistake { line, message: "expected a name and its sheets, as in \{enclose Ballot, 1 sheet}" }
}

fn read_sheets(text: Str) -> u16? {
  (number, some(noun)) = text.cut(' ') else return none
  if noun.lower_ascii() is not "sheet" | "sheets" { return none }
  u16.of(try number.parse_digits(10))
}

// Reads one line of the letter's text.
fn read_pieces(text: Str, columns: [Text], line: Int) -> List<Piece> {
  var pieces = List<Piece>(), rest = text
  loop {
    (literal, after_brace) = rest.cut('{')
    if literal.has('}') { fail Mistake { line, message: "a } has no \{ before it" } }
    pieces.push(:literal(literal))
    opened = after_brace else return pieces
    (inside, some(after)) = opened.cut('}') else fail Mistake { line, message: "a \{ isn't closed" }
    if inside.has('{') { fail Mistake { line, message: "a \{ is inside another" } }
    pieces.push(read_blank(inside, columns, line))
    rest = after
  }
}

fn read_blank(inside: Str, columns: [Text], line: Int) -> Piece {
  if inside.cut('|') is (singular, some(plural)) {
    if plural.has('|') {
      fail Mistake { line, message: "\{{inside}} needs just two forms, as in \{is|are}" }
    }

    return :agreeing(singular, plural)
  }

  name = prose.clean(inside.lower_ascii())
  if BuiltIn.from_name(name) is some(built_in) {
    check_no_column(name, columns, line)
    return :built_in(built_in)
  }

  if not columns.has(roster.column_name(name)) {
    if name.strip_prefix("all ") is some(rest) {
      return :all_values(find_column(rest, columns, line))
    }

    if read_instruction(inside) is not none {
      fail Mistake { line, message: "\{{inside}} has to be on a line of its own" }
    }
  }

  column = find_column(inside, columns, line)
  is_in_address = roster.Field.from_name(column.name) is some(field) and field.is_in_address()
  if is_in_address { :address_value(column) } else { :shared_value(column) }
}

fn check_no_column(name: Str, columns: [Text], line: Int) {
  if columns.has("{name}") {
    fail Mistake { line, message: "\{{name}} is built in, so rename the list's {name} column" }
  }
}

fn find_column(heading: Str, columns: [Text], line: Int) -> Column {
  name = roster.column_name(heading)
  position = columns.find_where(column => column == name and name != "")
    else fail Mistake { line, message: "the list has no column called \"{heading.trim()}\"" }
  Column { name, position }
}
