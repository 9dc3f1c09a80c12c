// Makes a household's finished letter, with its label and its envelope.
import ./envelopes { Capacity, Envelope }
import ./greetings
import ./held { Reason }
import ./households { Household }
import ./ink { ink, ink_in }
import ./layout { Page, Paper }
import ./template { Enclosure, Part }
import ./wording { Line, ink_of }

// The room for a name and an address on a label of 4 by 1 1/3 inches.
pub const label_width = 38
pub const label_lines = 6

pub data Stationery { paper: Paper, capacity: Capacity }

// The label travels with the pages, so no sorting can part them.
pub data Letter {
  household: Household,
  pages: List<Page>,
  enclosures: List<Enclosure>,
  sheets: Int,
  envelope: Envelope,
  label: List<Text>,
}

// Whether a letter says all that it should to its own household, and has that household's label.
pub spec fn is_complete(letter: Letter, parts: [Part]) -> Bool {
  opaque

  wording.can_fill_letter(parts, letter.household)
    and not wording.letter_ink(parts, letter.household).is_empty()
    and layout.ink_on(letter.pages)
      == wording.letter_ink(parts, letter.household) + ink(enclosure_note(letter.enclosures))
    and letter.enclosures == wording.letter_enclosures(parts, letter.household)
    and is_label_of(letter.label, letter.household)
}

// Whether a letter has the smallest envelope that holds all its pages and enclosures.
pub spec fn is_packed(letter: Letter, stationery: Stationery) -> Bool {
  is_flat = letter.enclosures.any(enclosure => enclosure.is_flat)
  letter.sheets
      == stationery.paper.sheets_for(letter.pages.size)
        + letter.enclosures.sum(enclosure => Int(enclosure.sheets))
    and envelopes.holds(letter.envelope, letter.sheets, is_flat, stationery.capacity)
    and every other: Envelope {
      if envelopes.holds(other, letter.sheets, is_flat, stationery.capacity) {
        Int(letter.envelope) <= Int(other)
      }
    }
}

// Whether this is a true reason why the household can't be written to.
pub spec fn has_fault(household: Household, parts: [Part], reason: Reason) -> Bool {
  match reason {
    :empty_letter => wording.letter_ink(parts, household).is_empty()
    :label_too_long => is_too_long_for_label(household)
    else => wording.has_faulty_blank(parts, household, reason)
  }
}

// Fails with the reason to hold the household back.
pub fn compose(parts: [Part], household: Household, stationery: Stationery) -> Letter {
  claim if succeeds { identical(result.household, household) }
  claim if succeeds { is_complete(result, parts) and is_packed(result, stationery) }
  claim if fails reason { has_fault(household, parts, reason) }

  draft = wording.fill(parts, household)
  proof words_are_ink(draft.lines)
  if not draft.lines.any(has_words) { fail Reason.empty_letter }
  pages = layout.lay_out(with_enclosure_note(draft), stationery.paper)
  enclosures = draft.enclosures
  sheets =
    stationery.paper.sheets_for(pages.size) + enclosures.sum(enclosure => Int(enclosure.sheets))
  is_flat = enclosures.any(enclosure => enclosure.is_flat)
  envelope = envelopes.choose(sheets, is_flat, stationery.capacity)
  Letter { household, pages, enclosures, sheets, envelope, label: label_for(household) }
}

fn has_words(line: Line) -> Bool {
  claim result == not ink_of([line]).is_empty()

  :text(text) = line else return false
  not text.is_blank()
}

proof fn words_are_ink(lines: [Line]) {
  claim (any line in lines { has_words(line) }) == not ink_of(lines).is_empty()
}

fn with_enclosure_note(draft: wording.Draft) -> List<Line> {
  claim ink_of(result) == ink_of(draft.lines) + ink(enclosure_note(draft.enclosures))

  note = enclosure_note(draft.enclosures)
  if note == "" { return draft.lines }
  last = draft.lines.find_last_where(has_words) else panic("an empty letter is held back")
  proof words_are_ink(draft.lines[last + 1..])
  prove ink_of(draft.lines) == ink_of(draft.lines[..last + 1]) + ink_of(draft.lines[last + 1..])
  var lines = copy draft.lines[..last + 1]
  lines.append([:text(""), :text(note)])
  lines
}

fn enclosure_note(enclosures: [Enclosure]) -> Text {
  if enclosures.is_empty() { return "" }
  noun = if enclosures.size == 1 { "Enclosure" } else { "Enclosures" }
  "{noun}: {describe(enclosures)}"
}

// Returns a list such as "Map; Ballot (2)".
pub fn describe(enclosures: [Enclosure]) -> Text {
  by_name = enclosures.group_by(enclosure => enclosure.name)
  by_name
    .map((name, copies) => if copies.size == 1 { name } else { "{name} ({copies.size})" })
    .join("; ")
}

// Whether a label has this household's names, and then the whole of its first member's address.
spec fn is_label_of(label: [Text], household: Household) -> Bool {
  people = household.members
  address = people[0].address.ink()
  label.size <= label_lines
    and (ink_in(label) == ink(greetings.names(:full, people)) + address
      or ink_in(label) == ink(short_names(household)) + address)
}

spec fn is_too_long_for_label(household: Household) -> Bool {
  rows = address_rows(household).size
  layout.wrap(greetings.names(:full, household.members), label_width).size + rows > label_lines
    and layout.wrap(short_names(household), label_width).size + rows > label_lines
}

// An address is never cut short. If everyone's names won't fit above it, only the first is given.
fn label_for(household: Household) -> List<Text> {
  claim if succeeds { is_label_of(result, household) }
  claim if fails reason {
    reason is :label_too_long and is_too_long_for_label(household)
  }

  address = address_rows(household)
  label = layout.wrap(greetings.names(:full, household.members), label_width) + address
  if label.size <= label_lines { return label }

  shorter = layout.wrap(short_names(household), label_width) + address
  if shorter.size > label_lines { fail Reason.label_too_long }
  shorter
}

fn short_names(household: Household) -> Text { "{household.members[0].name.full()} and household" }

fn address_rows(household: Household) -> List<Text> {
  claim ink_in(result) == household.members[0].address.ink()

  lines = household.address().lines()
  var rows = List<Text>()
  for at, line in lines {
    invariant ink_in(rows) == ink_in(lines[..at])

    rows.append(layout.wrap(line, label_width))
  }

  rows
}
