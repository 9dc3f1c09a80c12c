// The terms that the claims in wording.stet use. They're kept apart from the code that they check.
part of wording

// A line, an enclosure or a condition that's in a household's letter, and the people whom it's for.
spec data Addressed { part: Part, people: List<Member> }

// The letter's parts in order, once its {if} and {each} lines have been followed.
spec fn addressed(parts: [Part], people: [Member]) -> [Addressed] {
  decreases (part_count(parts), 1)

  part = parts.last() else return []
  addressed(parts[..parts.size - 1], people) + addressed_by(part, people)
}

spec fn addressed_by(part: Part, people: [Member]) -> [Addressed] {
  decreases (part_count([part]), 0)

  match part {
    :optional(condition, chosen, otherwise) => {
      fitting = people.filter(person => applies(condition, person, people.size))
      [Addressed { part, people }]
        + if fitting.is_empty() { addressed(otherwise, people) } else { addressed(chosen, fitting) }
    }
    :each_person(inner) => addressed_in_turn(inner, people)
    :line(_) | :enclosure(_) | :new_page => [Addressed { part, people }]
  }
}

spec fn addressed_in_turn(parts: [Part], people: [Member]) -> [Addressed] {
  decreases (part_count(parts), people.size + 1)

  person = people.last() else return []
  addressed_in_turn(parts, people[..people.size - 1]) + addressed(parts, [person])
}

spec fn part_count(parts: [Part]) -> Int {
  claim result >= 0

  parts.sum(part => match part {
    :optional(_, chosen, otherwise) => 1 + part_count(chosen) + part_count(otherwise)
    :each_person(inner) => 1 + part_count(inner)
    else => 1
  })
}

spec fn applies(condition: Condition, person: Member, count: Int) -> Bool {
  match condition {
    :several => count > 1
    :not_several => not (count > 1)
    :on_cell(tested, _) => conditions.meets(person.cells, tested)
  }
}

spec fn Addressed.pieces(self) -> [Piece] {
  if @part is :line(pieces) { pieces } else { [] }
}

spec fn can_test(condition: Condition, people: [Member]) -> Bool {
  :on_cell(tested, _) = condition else return true
  every person in people { not has_error(person, tested.column) }
}

spec fn is_test_at_fault(condition: Condition, people: [Member], reason: Reason) -> Bool {
  condition is :on_cell(tested, _)
    and any person in people { is_error_in(person, tested.column, reason) }
}

spec fn Addressed.can_be_tested(self) -> Bool {
  :optional(condition, _, _) = @part else return true
  can_test(condition, @people)
}

spec fn Addressed.has_faulty_test(self, reason: Reason) -> Bool {
  @part is :optional(condition, _, _) and is_test_at_fault(condition, @people, reason)
}

spec fn ink_due(items: [Addressed], heading: Heading) -> [Int] {
  items.flat_map(item => ink(item.pieces().flat_map(piece => text_of(piece, item.people, heading))))
}

spec fn enclosures_in(items: [Addressed]) -> [Enclosure] {
  items.flat_map(item => if item.part is :enclosure(enclosure) { [enclosure] } else { [] })
}

spec fn can_fill_all(items: [Addressed], heading: Heading) -> Bool {
  every item in items {
    item.can_be_tested() and every piece in item.pieces() { can_fill(piece, item.people, heading) }
  }
}

spec fn is_any_at_fault(items: [Addressed], heading: Heading, reason: Reason) -> Bool {
  opaque

  any item in items {
    item.has_faulty_test(reason)
      or any piece in item.pieces() { is_at_fault(piece, item.people, heading, reason) }
  }
}

pub spec fn ink_of(lines: [Line]) -> [Int] {
  lines.flat_map(line => if line is :text(text) { ink(text) } else { [] })
}

// Whether a draft is an earlier one and then these items, with all of their blanks filled.
spec fn adds(draft: Draft, earlier: Draft, items: [Addressed], heading: Heading) -> Bool {
  opaque

  can_fill_all(items, heading)
    and ink_of(draft.lines) == ink_of(earlier.lines) + ink_due(items, heading)
    and draft.enclosures == earlier.enclosures + enclosures_in(items)
}

proof fn adds_in_turn(
  first: Draft,
  second: Draft,
  third: Draft,
  a: [Addressed],
  b: [Addressed],
  heading: Heading,
) {
  require adds(second, first, a, heading), adds(third, second, b, heading)
  claim adds(third, first, a + b, heading)
}

// A condition adds nothing to the draft, but it may be at fault, as may the branch that it chooses.
proof fn condition_comes_first(
  tested: Addressed,
  branch: [Addressed],
  draft: Draft,
  heading: Heading,
) {
  require tested.part is :optional(_, _, _)
  claim if tested.can_be_tested() { adds(draft, draft, [tested], heading) }
  claim every reason: Reason {
    if tested.has_faulty_test(reason) or is_any_at_fault(branch, heading, reason) {
      is_any_at_fault([tested] + branch, heading, reason)
    }
  }
}

proof fn fault_in_part(parts: [Part], at: Int, people: [Member], heading: Heading, reason: Reason) {
  require 0 <= at < parts.size
  require is_any_at_fault(addressed_by(parts[at], people), heading, reason)
  claim is_any_at_fault(addressed(parts, people), heading, reason)
  decreases parts.size

  last = parts.size - 1
  if at < last { fault_in_part(parts[..last], at, people, heading, reason) }
}

proof fn fault_in_turn(parts: [Part], people: [Member], at: Int, heading: Heading, reason: Reason) {
  require 0 <= at < people.size
  require is_any_at_fault(addressed(parts, [people[at]]), heading, reason)
  claim is_any_at_fault(addressed_in_turn(parts, people), heading, reason)
  decreases people.size

  last = people.size - 1
  if at < last { fault_in_turn(parts, people[..last], at, heading, reason) }
}

// All that a household's letter has to say, but for its spacing.
pub spec fn letter_ink(parts: [Part], household: Household) -> [Int] {
  ink_due(addressed(parts, household.members), heading_for(household))
}

pub spec fn letter_enclosures(parts: [Part], household: Household) -> [Enclosure] {
  enclosures_in(addressed(parts, household.members))
}

pub spec fn can_fill_letter(parts: [Part], household: Household) -> Bool {
  can_fill_all(addressed(parts, household.members), heading_for(household))
}

// Whether this is a true reason why a blank in one of the household's own lines can't be filled,
// or one of its conditions can't be tested.
pub spec fn has_faulty_blank(parts: [Part], household: Household, reason: Reason) -> Bool {
  is_any_at_fault(addressed(parts, household.members), heading_for(household), reason)
}

spec fn is_filled(value: [u8]) -> Bool {
  value.size > 0 and not value.has('{') and not value.has('}')
}

// Whether the list has all that it takes to fill this piece in for these people.
spec fn can_fill(piece: Piece, people: [Member], heading: Heading) -> Bool {
  match piece {
    :shared_value(column) => every person in people {
      has_value(person, column) and has_same_value(person, people[0], column)
    }
    :all_values(column) => every person in people { has_value(person, column) }
    :address_value(column) => has_value(heading.first_member, column)
    :built_in(_) => is_filled(text_of(piece, people, heading))
    :literal(_) | :agreeing(_, _) => true
  }
}

spec fn cell_of(person: Member, column: Column) -> Str { person.cells.get(column.position) else "" }

spec fn has_value(person: Member, column: Column) -> Bool {
  is_filled(cell_of(person, column)) and not has_error(person, column)
}

spec fn has_error(person: Member, column: Column) -> Bool {
  placeholders.is_spreadsheet_error(cell_of(person, column))
}

spec fn has_same_value(a: Member, b: Member, column: Column) -> Bool {
  prose.is_same_text(cell_of(a, column), cell_of(b, column))
}

// What a piece has to say to these people.
spec fn text_of(piece: Piece, people: [Member], heading: Heading) -> [u8] {
  if people.is_empty() or people.size > Size.max_items() { return "" }
  match piece {
    :literal(text) => text
    :agreeing(singular, plural) => if people.size == 1 { singular } else { plural }
    :built_in(:greeting) => heading.greeting
    :built_in(:address) => heading.address
    :built_in(:names) => greetings.names(heading.style, people)
    :built_in(:count) => count_in_words(people.size)
    :shared_value(column) => cell_of(people[0], column)
    :address_value(column) => cell_of(heading.first_member, column)
    :all_values(column) => all_cells(people, column)
  }
}

spec fn all_cells(people: [Member], column: Column) -> [u8] {
  last = people.last() else return ""
  if people.size == 1 { return cell_of(last, column) }
  people[..people.size - 1].map(person => cell_of(person, column).bytes).join(", ")
    + " and "
    + cell_of(last, column)
}

// Whether this is a true reason why the piece can't be filled in for these people.
spec fn is_at_fault(piece: Piece, people: [Member], heading: Heading, reason: Reason) -> Bool {
  match piece {
    :shared_value(column) if reason is :values_differ(name) => name == column.name
      and any person in people { not has_same_value(person, people[0], column) }
    :shared_value(column) | :all_values(column) => any person in people {
      is_cell_at_fault(person, column, reason)
    }
    :address_value(column) => is_cell_at_fault(heading.first_member, column, reason)
    :built_in(_) => is_leftover(text_of(piece, people, heading), reason)
    :literal(_) | :agreeing(_, _) => false
  }
}

spec fn is_cell_at_fault(person: Member, column: Column, reason: Reason) -> Bool {
  if reason is :empty_blank(name, row) {
    name == column.name and row == person.row and cell_of(person, column) == ""
  } else {
    is_error_in(person, column, reason) or is_leftover(cell_of(person, column), reason)
  }
}

spec fn is_error_in(person: Member, column: Column, reason: Reason) -> Bool {
  reason is :spreadsheet_error(name, row)
    and name == column.name
    and row == person.row
    and has_error(person, column)
}

spec fn is_leftover(text: [u8], reason: Reason) -> Bool {
  reason is :leftover_blank(value) and value == text and (text.has('{') or text.has('}'))
}
