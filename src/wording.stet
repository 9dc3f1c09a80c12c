// Fills in the letter for one household.
import unicode
import ./greetings
import ./held { Reason }
import ./households { Household }
import ./members { Member }
import ./prose
import ./template { Column, Condition, Enclosure, Part, Piece }

const number_words = ["one", "two", "three", "four", "five", "six", "seven", "eight", "nine"]

pub type Line = text(Text) | page_break

pub data Draft { lines: List<Line> = [], enclosures: List<Enclosure> = [] }

// What stays the same all through a letter, whichever of its people a paragraph is for.
data Heading { style: greetings.Style, greeting: Text, address: Text, first_member: Member }

type Writer { heading: Heading, draft: Draft = Draft {}, is_after_instruction: Bool = false }

// Fails with the reason to hold the household back, if a blank can't be filled.
pub fn fill(parts: [Part], household: Household) -> Draft {
  people = household.members
  heading = Heading {
    style: greetings.style_for(people),
    greeting: greetings.greeting(people),
    address: "{greetings.names(:full, people)}\n{household.address().lines().join("\n")}",
    first_member: people[0],
  }

  var writer = Writer { heading }
  writer.write(parts, people)
  writer.draft
}

// `people` are those whom these parts address. Inside an {if}, that's only those whom it fits.
fn Writer.write(edit self, parts: [Part], people: [Member]) {
  require people.size > 0

  for part in parts {
    match part {
      :line(pieces) => @add_line(fill_line(pieces, people, @heading))
      :optional(condition, chosen, otherwise) => {
        fitting = people.filter(person => fits(condition, person, people.size))
        if fitting.is_empty() {
          @write_block(otherwise, people)
        } else {
          @write_block(chosen, fitting)
        }
      }
      :each_person(inner) => for at in 0..people.size { @write_block(inner, people[at..at + 1]) }
      :enclosure(enclosure) => @draft.enclosures.push(enclosure)
      :new_page => @draft.lines.push(:page_break)
    }

    @is_after_instruction = part is not :line(_)
  }
}

fn Writer.write_block(edit self, parts: [Part], people: [Member]) {
  @is_after_instruction = true
  @write(parts, people)
}

fn Writer.add_line(edit self, text: Str) {
  // A paragraph that's left out would otherwise leave a double gap.
  if text.is_blank() and @is_after_instruction and @draft.lines.last() == :text("") { return }

  // An address has several lines, which all line up with its first.
  body = text.trim_start()
  indent = text.trim_suffix(body)
  for line in body.split('\n') { @draft.lines.push(:text("{indent}{line}".trim_end())) }
}

fn fits(condition: Condition, person: Member, addressed: Int) -> Bool {
  passes = match condition.test {
    :several => addressed > 1
    :is_set(column) => is_set(person.cells[column.position])
    :equals(column, value) => is_equal(person.cells[column.position], value)
  }

  passes != condition.is_negated
}

// An amount of nothing, such as 0, $0.00 or $ -, counts as a no.
fn is_set(cell: Str) -> Bool {
  not is_zero_in_digits(cell)
    and not is_zero_as_hyphen(cell)
    and cell.lower_ascii() is not "" | "no" | "n" | "false"
}

fn is_equal(cell: Str, value: Str) -> Bool {
  unicode.equals_no_case(cell, value) or (is_zero_in_digits(value) and is_zero_as_hyphen(cell))
}

fn is_zero_in_digits(text: Str) -> Bool {
  text.has('0')
    and text.char_list().all(c => c == '0' or not (unicode.is_digit(c) or unicode.is_letter(c)))
}

// This is how a spreadsheet's accounting format saves zero.
fn is_zero_as_hyphen(cell: Str) -> Bool {
  cell.replace(" ", "") is "-" | "$-" | "-$" | "£-" | "-£" | "€-" | "-€"
}

spec fn is_filled(value: [u8]) -> Bool {
  value.size > 0 and not value.has('{') and not value.has('}')
}

// Whether the list has all that it takes to fill this piece in for these people.
spec fn can_fill(piece: Piece, people: [Member], heading: Heading) -> Bool {
  match piece {
    :shared_value(column) => every person in people {
      has_value(person, column) and has_same_value(person, people[0], column)
    }
    :all_values(column) => every person in people { has_value(person, column) }
    :address_value(column) => has_value(heading.first_member, column)
    :built_in(_) => is_filled(text_of(piece, people, heading))
    :literal(_) | :agreeing(_, _) => true
  }
}

spec fn cell_of(person: Member, column: Column) -> Str { person.cells.get(column.position) else "" }

spec fn has_value(person: Member, column: Column) -> Bool { is_filled(cell_of(person, column)) }

spec fn has_same_value(a: Member, b: Member, column: Column) -> Bool {
  unicode.equals_no_case(cell_of(a, column), cell_of(b, column))
}

// What a piece has to say to these people.
spec fn text_of(piece: Piece, people: [Member], heading: Heading) -> [u8] {
  if people.is_empty() { return "" }
  match piece {
    :literal(text) => text
    :agreeing(singular, plural) => if people.size == 1 { singular } else { plural }
    :built_in(:greeting) => heading.greeting
    :built_in(:address) => heading.address
    :built_in(:names) => greetings.names(heading.style, people)
    :built_in(:count) => count_in_words(people.size)
    :shared_value(column) => cell_of(people[0], column)
    :address_value(column) => cell_of(heading.first_member, column)
    :all_values(column) => all_cells(people, column)
  }
}

spec fn all_cells(people: [Member], column: Column) -> [u8] {
  last = people.last() else return ""
  if people.size == 1 { return cell_of(last, column) }
  people[..people.size - 1].map(person => cell_of(person, column).bytes).join(", ")
    + " and "
    + cell_of(last, column)
}

// Whether this is a true reason why the piece can't be filled in for these people.
spec fn is_at_fault(piece: Piece, people: [Member], heading: Heading, reason: Reason) -> Bool {
  match piece {
    :shared_value(column) if reason is :values_differ(name) => name == column.name
      and any person in people { not has_same_value(person, people[0], column) }
    :shared_value(column) | :all_values(column) => any person in people {
      is_cell_at_fault(person, column, reason)
    }
    :address_value(column) => is_cell_at_fault(heading.first_member, column, reason)
    :built_in(_) => is_leftover(text_of(piece, people, heading), reason)
    :literal(_) | :agreeing(_, _) => false
  }
}

spec fn is_cell_at_fault(person: Member, column: Column, reason: Reason) -> Bool {
  if reason is :empty_blank(name, row) {
    name == column.name and row == person.row and cell_of(person, column) == ""
  } else {
    is_leftover(cell_of(person, column), reason)
  }
}

spec fn is_leftover(text: [u8], reason: Reason) -> Bool {
  reason is :leftover_blank(value) and value == text and (text.has('{') or text.has('}'))
}

fn fill_line(pieces: [Piece], people: [Member], heading: Heading) -> Text {
  require people.size > 0

  // A line is never written unless all of its blanks have values.
  claim if succeeds {
    every piece in pieces { can_fill(piece, people, heading) }
  }

  // It has those values in their places, and nothing else is changed.
  claim if succeeds {
    result == pieces.flat_map(piece => text_of(piece, people, heading))
  }

  claim if fails reason {
    any piece in pieces { is_at_fault(piece, people, heading, reason) }
  }

  var line = ""
  for piece in pieces { line.add(fill_piece(piece, people, heading)) }
  line
}

fn fill_piece(piece: Piece, people: [Member], heading: Heading) -> Text {
  require people.size > 0
  claim if succeeds {
    can_fill(piece, people, heading) and result == text_of(piece, people, heading)
  }

  claim if fails reason { is_at_fault(piece, people, heading, reason) }

  // A blank never comes out empty, or with a brace in it.
  claim if succeeds and piece is not :literal(_) | :agreeing(_, _) { is_filled(result) }

  // One person gets the singular, and any more get the plural.
  claim if piece is :agreeing(singular, plural) {
    succeeds and result == if people.size == 1 { singular } else { plural }
  }

  match piece {
    :literal(text) => text
    :agreeing(singular, plural) => if people.size > 1 { plural } else { singular }
    :built_in(:greeting) => checked(heading.greeting)
    :built_in(:address) => checked(heading.address)
    :built_in(:names) => checked(greetings.names(heading.style, people))
    :built_in(:count) => checked(count_in_words(people.size))
    :all_values(column) => checked(prose.listed(values(people, column)))
    :shared_value(column) => {
      found = values(people, column)
      if not found.all(value => unicode.equals_no_case(value, found[0])) {
        fail Reason.values_differ(column.name)
      }

      found[0]
    }
    // A household has one address, though its members may have spelled it differently.
    :address_value(column) => value_of(heading.first_member, column)
  }
}

fn count_in_words(count: Int) -> Text {
  if number_words.get(count - 1) is some(word) { word } else { "{count}" }
}

fn values(people: [Member], column: Column) -> List<Text> {
  claim if succeeds {
    result.size == people.size and every at, person in people {
      has_value(person, column) and result[at] == cell_of(person, column)
    }
  }

  claim if fails reason {
    any person in people { is_cell_at_fault(person, column, reason) }
  }

  var found = List<Text>()
  for person in people { found.push(value_of(person, column)) }
  found
}

fn value_of(person: Member, column: Column) -> Text {
  value = person.cells[column.position]
  if value == "" { fail Reason.empty_blank(column.name, person.row) }
  checked(value)
}

fn checked(value: Str) -> Text {
  require value.size > 0

  if prose.has_brace(value) { fail Reason.leftover_blank(value) }
  value
}
