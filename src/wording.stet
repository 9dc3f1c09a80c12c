// Fills in the letter for one household.
part wording_rules

import ./conditions { Condition }
import ./greetings
import ./held { Reason }
import ./households { Household }
import ./ink { ink, ink_is_within, ink_joins, lines_keep_ink, spaces_have_no_ink }
import ./members { Member }
import ./placeholders
import ./prose
import ./roster { Column }
import ./template { Enclosure, Part, Piece }

const number_words = ["one", "two", "three", "four", "five", "six", "seven", "eight", "nine"]

pub type Line = text(Text) | page_break

pub data Draft { lines: List<Line> = [], enclosures: List<Enclosure> = [] }

// What stays the same all through a letter, whichever of its people a paragraph is for.
data Heading { style: greetings.Style, greeting: Text, address: Text, first_member: Member }

type Writer { heading: Heading, draft: Draft = Draft {}, is_after_instruction: Bool = false }

// Fails with the reason to hold the household back, if a blank can't be filled or a condition can't
// be tested.
pub fn fill(parts: [Part], household: Household) -> Draft {
  // Each paragraph is there just for those whom it fits, with their own values in all its blanks.
  claim if succeeds {
    can_fill_letter(parts, household)
      and ink_of(result.lines) == letter_ink(parts, household)
      and result.enclosures == letter_enclosures(parts, household)
  }

  claim if fails reason { has_faulty_blank(parts, household, reason) }

  var writer = Writer { heading: heading_for(household) }
  writer.write(parts, household.members)
  writer.draft
}

fn heading_for(household: Household) -> Heading {
  // The claims on a letter take its heading as given, so this says whose it is.
  claim result.first_member == household.members[0]
  claim result.greeting == greetings.greeting(household.members)
  claim if result.style is :informal {
    every person in household.members { person.is_informal }
  }

  people = household.members
  Heading {
    style: greetings.style_for(people),
    greeting: greetings.greeting(people),
    address: "{greetings.names(:full, people)}\n{household.address().lines().join("\n")}",
    first_member: people[0],
  }
}

// `people` are those whom these parts address. Inside an {if}, that's only those whom it fits.
fn Writer.write(edit self, parts: [Part], people: [Member]) {
  require people.size > 0
  claim @heading == old @heading
  claim if succeeds { adds(@draft, old @draft, addressed(parts, people), @heading) }
  claim if fails reason { is_any_at_fault(addressed(parts, people), @heading, reason) }

  for done, part in parts {
    invariant @heading == old @heading
    invariant adds(@draft, old @draft, addressed(parts[..done], people), @heading)

    spec before = @draft
    prove every reason: Reason {
      if is_any_at_fault(addressed_by(part, people), @heading, reason) {
        is_any_at_fault(addressed(parts, people), @heading, reason)
      }
    } by {
      fault_in_part(parts, done, people, @heading, reason)
    }

    match part {
      :line(pieces) => @write_line(pieces, people)
      :optional(condition, chosen, otherwise) => {
        spec tested = Addressed { part, people }
        spec due = people.filter(person => applies(condition, person, people.size))
        spec branch = if due.is_empty() {
          addressed(otherwise, people)
        } else {
          addressed(chosen, due)
        }

        prove addressed_by(part, people) == [tested] + branch
        proof condition_comes_first(tested, branch, before, @heading)

        check_testable(condition, people)
        fitting = people.filter(person => fits(condition, person, people.size))
        prove fitting == due
        if fitting.is_empty() {
          @write_block(otherwise, people)
        } else {
          @write_block(chosen, fitting)
        }

        proof adds_in_turn(before, before, @draft, [tested], branch, @heading)
      }
      :each_person(inner) => for at in 0..people.size {
        invariant @heading == old @heading
        invariant adds(@draft, before, addressed_in_turn(inner, people[..at]), @heading)

        prove every reason: Reason {
          if is_any_at_fault(addressed(inner, [people[at]]), @heading, reason) {
            is_any_at_fault(addressed_by(part, people), @heading, reason)
          }
        } by {
          fault_in_turn(inner, people, at, @heading, reason)
        }

        spec so_far = @draft
        prove people[at..at + 1] == [people[at]]
        @write_block(inner, people[at..at + 1])
        proof adds_in_turn(
          before,
          so_far,
          @draft,
          addressed_in_turn(inner, people[..at]),
          addressed(inner, [people[at]]),
          @heading,
        )
      }
      :enclosure(enclosure) => @draft.enclosures.push(enclosure)
      :new_page => @draft.lines.push(:page_break)
    }

    prove adds(@draft, before, addressed_by(part, people), @heading) by { cases part }
    proof adds_in_turn(
      old @draft,
      before,
      @draft,
      addressed(parts[..done], people),
      addressed_by(part, people),
      @heading,
    )
    @is_after_instruction = part is not :line(_)
  }
}

fn Writer.write_block(edit self, parts: [Part], people: [Member]) {
  claim @heading == old @heading
  claim if succeeds { adds(@draft, old @draft, addressed(parts, people), @heading) }
  claim if fails reason { is_any_at_fault(addressed(parts, people), @heading, reason) }

  @is_after_instruction = true
  @write(parts, people)
}

fn Writer.write_line(edit self, pieces: [Piece], people: [Member]) {
  require people.size > 0
  spec line = Addressed { part: :line(pieces), people }
  claim @heading == old @heading
  claim if succeeds { adds(@draft, old @draft, [line], @heading) }
  claim if fails reason { is_any_at_fault([line], @heading, reason) }

  @add_line(fill_line(pieces, people, @heading))
}

fn Writer.add_line(edit self, text: Str) {
  claim ink_of(@draft.lines) == ink_of(old @draft.lines) + ink(text)

  // A paragraph that's left out would otherwise leave a double gap.
  if text.is_blank() and @is_after_instruction and @draft.lines.last() == :text("") { return }

  // An address has several lines, which all line up with its first.
  body = text.trim_start()
  indent = text.trim_suffix(body)
  proof spaces_have_no_ink(indent)
  proof lines_keep_ink(body)
  for line in body.split('\n') {
    invariant ink_of(@draft.lines) + _rest.remaining().flat_map(later => ink(later))
      == ink_of(old @draft.lines) + ink(text)

    indented = "{indent}{line}"
    proof ink_joins(indent, line)
    proof ink_is_within(indented, 0, indented.trim_end().size)
    @draft.lines.push(:text(indented.trim_end()))
  }
}

fn check_testable(condition: Condition, people: [Member]) {
  claim if succeeds { can_test(condition, people) }
  claim if fails reason { is_test_at_fault(condition, people, reason) }

  :on_cell(tested, _) = condition else return
  for person in people { check_no_error(person, tested.column) }
}

fn check_no_error(person: Member, column: Column) {
  if placeholders.is_spreadsheet_error(person.cells[column.position]) {
    fail Reason.spreadsheet_error(column.name, person.row)
  }
}

fn fits(condition: Condition, person: Member, count: Int) -> Bool {
  claim result == applies(condition, person, count)

  match condition {
    :several => count > 1
    :not_several => count <= 1
    :on_cell(tested, _) => tested.is_met_by(person.cells)
  }
}

fn fill_line(pieces: [Piece], people: [Member], heading: Heading) -> Text {
  require people.size > 0

  // A line is never written unless all of its blanks have values.
  claim if succeeds {
    every piece in pieces { can_fill(piece, people, heading) }
  }

  // It has those values in their places, and nothing else is changed.
  claim if succeeds {
    result == pieces.flat_map(piece => text_of(piece, people, heading))
  }

  claim if fails reason {
    any piece in pieces { is_at_fault(piece, people, heading, reason) }
  }

  var line = ""
  for piece in pieces { line.add(fill_piece(piece, people, heading)) }
  line
}

fn fill_piece(piece: Piece, people: [Member], heading: Heading) -> Text {
  require people.size > 0
  claim if succeeds {
    can_fill(piece, people, heading) and result == text_of(piece, people, heading)
  }

  claim if fails reason { is_at_fault(piece, people, heading, reason) }

  // A blank never comes out empty, or with a brace in it.
  claim if succeeds and piece is not :literal(_) | :agreeing(_, _) { is_filled(result) }

  // One person gets the singular, and any more get the plural.
  claim if piece is :agreeing(singular, plural) {
    succeeds and result == if people.size == 1 { singular } else { plural }
  }

  match piece {
    :literal(text) => text
    :agreeing(singular, plural) => if people.size > 1 { plural } else { singular }
    :built_in(:greeting) => checked(heading.greeting)
    :built_in(:address) => checked(heading.address)
    :built_in(:names) => checked(greetings.names(heading.style, people))
    :built_in(:count) => checked(count_in_words(people.size))
    :all_values(column) => checked(prose.listed(values(people, column)))
    :shared_value(column) => {
      found = values(people, column)
      if not found.all(value => prose.is_same_text(value, found[0])) {
        fail Reason.values_differ(column.name)
      }

      found[0]
    }
    // A household has one address, though its members may have spelled it differently.
    :address_value(column) => value_of(heading.first_member, column)
  }
}

fn count_in_words(count: Int) -> Text {
  if number_words.get(count - 1) is some(word) { word } else { "{count}" }
}

fn values(people: [Member], column: Column) -> List<Text> {
  claim if succeeds {
    result.size == people.size and every at, person in people {
      has_value(person, column) and result[at] == cell_of(person, column)
    }
  }

  claim if fails reason {
    any person in people { is_cell_at_fault(person, column, reason) }
  }

  var found = List<Text>()
  for person in people { found.push(value_of(person, column)) }
  found
}

fn value_of(person: Member, column: Column) -> Text {
  check_no_error(person, column)
  value = person.cells[column.position]
  if value == "" { fail Reason.empty_blank(column.name, person.row) }
  checked(value)
}

fn checked(value: Str) -> Text {
  require value.size > 0

  if prose.has_brace(value) { fail Reason.leftover_blank(value) }
  value
}
