// Makes a household's finished letter, with its label and its envelope.
import ./envelopes { Capacity, Envelope }
import ./greetings
import ./held { Reason }
import ./households { Household }
import ./ink { ink, ink_in }
import ./layout { Page, Paper }
import ./template { Enclosure, Part }
import ./wording { Line }

// The room for a name and an address on a label of 4 by 1 1/3 inches.
pub const label_width = 38
pub const label_lines = 6

pub data Stationery { paper: Paper, capacity: Capacity }

// The label travels with the pages, so no sorting can part them.
pub data Letter {
  household: Household,
  pages: List<Page>,
  enclosures: List<Enclosure>,
  sheets: Int,
  envelope: Envelope,
  label: List<Text>,
}

// Fails with the reason to hold the household back.
pub fn compose(parts: [Part], household: Household, stationery: Stationery) -> Letter {
  claim if succeeds { identical(result.household, household) }
  claim if succeeds { is_label_of(result.label, household) }

  // The envelope holds all the pages and enclosures, and nothing that has to stay flat is folded.
  claim if succeeds {
    result.sheets
      == stationery.paper.sheets_for(result.pages.size)
        + result.enclosures.sum(enclosure => Int(enclosure.sheets))
  }

  claim if succeeds {
    envelopes.holds(
      result.envelope,
      result.sheets,
      result.enclosures.any(enclosure => enclosure.is_flat),
      stationery.capacity,
    )
  }

  draft = wording.fill(parts, household)
  if not draft.lines.any(has_words) { fail Reason.empty_letter }
  pages = layout.lay_out(with_enclosure_note(draft), stationery.paper)
  enclosures = draft.enclosures
  sheets =
    stationery.paper.sheets_for(pages.size) + enclosures.sum(enclosure => Int(enclosure.sheets))
  is_flat = enclosures.any(enclosure => enclosure.is_flat)
  envelope = envelopes.choose(sheets, is_flat, stationery.capacity)
  Letter { household, pages, enclosures, sheets, envelope, label: label_for(household) }
}

fn has_words(line: Line) -> Bool { line is :text(text) and not text.is_blank() }

fn with_enclosure_note(draft: wording.Draft) -> List<Line> {
  if draft.enclosures.is_empty() { return draft.lines }
  last = draft.lines.find_last_where(has_words) else panic("an empty letter is held back")
  noun = if draft.enclosures.size == 1 { "Enclosure" } else { "Enclosures" }
  var lines = copy draft.lines[..last + 1]
  lines.append([:text(""), :text("{noun}: {describe(draft.enclosures)}")])
  lines
}

// Returns a list such as "Map; Ballot (2)".
pub fn describe(enclosures: [Enclosure]) -> Text {
  by_name = enclosures.group_by(enclosure => enclosure.name)
  by_name
    .map((name, copies) => if copies.size == 1 { name } else { "{name} ({copies.size})" })
    .join("; ")
}

// Whether a label has this household's names, and then the whole of its first member's address.
spec fn is_label_of(label: [Text], household: Household) -> Bool {
  people = household.members
  address = people[0].address.ink()
  label.size <= label_lines
    and (ink_in(label) == ink(greetings.names(:full, people)) + address
      or ink_in(label) == ink(short_names(household)) + address)
}

spec fn is_too_long_for_label(household: Household) -> Bool {
  rows = address_rows(household).size
  layout.wrap(greetings.names(:full, household.members), label_width).size + rows > label_lines
    and layout.wrap(short_names(household), label_width).size + rows > label_lines
}

// An address is never cut short. If everyone's names won't fit above it, only the first is given.
fn label_for(household: Household) -> List<Text> {
  claim if succeeds { is_label_of(result, household) }
  claim if fails reason {
    reason is :label_too_long and is_too_long_for_label(household)
  }

  address = address_rows(household)
  label = layout.wrap(greetings.names(:full, household.members), label_width) + address
  if label.size <= label_lines { return label }

  shorter = layout.wrap(short_names(household), label_width) + address
  if shorter.size > label_lines { fail Reason.label_too_long }
  shorter
}

fn short_names(household: Household) -> Text { "{household.members[0].name.full()} and household" }

fn address_rows(household: Household) -> List<Text> {
  claim ink_in(result) == household.members[0].address.ink()

  lines = household.address().lines()
  var rows = List<Text>()
  for at, line in lines {
    invariant ink_in(rows) == ink_in(lines[..at])

    rows.append(layout.wrap(line, label_width))
  }

  rows
}
