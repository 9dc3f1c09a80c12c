// Compares the records of someone who's listed twice, and keeps one of them if they agree.
part duplicates_rules

import ./held { Held, Reason, times_held }
import ./members { Identity, Member, Screened, person_of, times_in }
import ./prose
import ./roster { Column }

// The positions of a person's first record, and of the first that differs from it.
data Disagreement { first: Int, odd_one: Int }

// Holds all of a person's records if any two differ, since there's no telling which is right.
pub fn hold_disagreements(take members: List<Member>, compared: [Column]) -> Screened {
  claim every row: Int {
    times_in(result.members, row) + times_held(result.held, row) == times_in(members, row)
  }

  claim every member in result.members {
    members.has(member) and is_agreed(member, members, compared)
  }

  claim every member in members {
    result.members.has(member) or not is_agreed(member, members, compared)
  }

  claim every held in result.held { is_held_for_disagreement(held, members, compared) }

  disagreements = find_disagreements(members, compared)
  if disagreements.is_empty() { return Screened { members, held: [] } }

  var kept = List<Member>(), held = List<Held>()
  for at, member in members {
    invariant every row: Int {
      times_in(kept, row) + times_held(held, row) == times_in(members[..at], row)
    }

    invariant every earlier in kept {
      members.has(earlier) and is_agreed(earlier, members, compared)
    }

    invariant every earlier in members[..at] {
      kept.has(earlier) or not is_agreed(earlier, members, compared)
    }

    if disagreements.get(member.identity()) is some(Disagreement { first, odd_one }) {
      reason = how_rows_differ(member, members[first], compared)
        else how_rows_differ(member, members[odd_one], compared)
        else panic("no record agrees with two that differ")
      held.push(member.held(reason))
    } else {
      kept.push(member)
    }
  }

  Screened { members: kept, held }
}

// Returns one for each person whose records differ.
fn find_disagreements(members: [Member], compared: [Column]) -> Map<Identity, Disagreement> {
  claim every person, disagreement in result {
    is_record_of(person, disagreement.first, members)
      and is_record_of(person, disagreement.odd_one, members)
  }

  claim every member in members {
    result.has(person_of(member)) or is_agreed(member, members, compared)
  }

  var firsts = Map<Identity, Int>(), disagreements = Map<Identity, Disagreement>()
  if compared.is_empty() { return disagreements }
  for at, member in members {
    invariant every person, first in firsts { is_record_of(person, first, members) }

    invariant every earlier in members[..at] {
      person = person_of(earlier)
      firsts.get(person) is some(first)
        and (disagreements.has(person) or agree(earlier.cells, members[first].cells, compared))
    }

    person = member.identity()
    first = firsts.get_or_insert(person, at)
    if first != at and how_rows_differ(member, members[first], compared) is not none {
      _ = disagreements.get_or_insert(person, Disagreement { first, odd_one: at })
    }
  }

  disagreements
}

fn how_rows_differ(member: Member, other: Member, compared: [Column]) -> Reason? {
  claim if result is some(reason) {
    reason is :rows_differ(name, row)
      and row == other.row
      and differ_in(name, member.cells, other.cells, compared)
  } else {
    agree(member.cells, other.cells, compared)
  }

  for column in compared {
    if not prose.is_same_text(member.cells[column.position], other.cells[column.position]) {
      return :rows_differ(column.name, other.row)
    }
  }

  none
}

// Keeps one record of each person. It's the first that asks for separate mail, if any does, so that
// the wish isn't held back along with a duplicate.
pub fn hold_duplicates(members: [Member]) -> Screened {
  claim every row: Int {
    times_in(result.members, row) + times_held(result.held, row) == times_in(members, row)
  }

  claim every member in result.members { members.has(member) }
  claim every held in result.held { is_duplicate(held, members, result.members) }
  claim if are_rows_apart(members) {
    every member in result.members {
      if has_wish(person_of(member), members) { member.wants_separate }
    }
  }

  var kept_rows = Map<Identity, Int>()
  for at, member in members {
    invariant every person, row in kept_rows {
      any asker in members {
        asker.row == row and asker.wants_separate and person_of(asker) == person
      }
    }

    invariant every earlier in members[..at] {
      if earlier.wants_separate { kept_rows.has(person_of(earlier)) }
    }

    if member.wants_separate { _ = kept_rows.get_or_insert(member.identity(), member.row) }
  }

  spec wish_rows = kept_rows
  var kept = List<Member>(), held = List<Held>()
  for at, member in members {
    invariant every person, row in wish_rows { kept_rows.get(person) == row }
    invariant every earlier in kept {
      members.has(earlier) and kept_rows.get(person_of(earlier)) == earlier.row
    }

    invariant every row: Int {
      times_in(kept, row) + times_held(held, row) == times_in(members[..at], row)
    }

    invariant every person, row in kept_rows { is_kept(person, row, members) }

    invariant every earlier in members[..at] {
      kept_rows.get(person_of(earlier)) is some(row) and if row == earlier.row { kept.has(earlier) }
    }

    invariant every duplicate in held {
      duplicate.reason is :duplicate(row) and row != duplicate.row and any earlier in members {
        earlier.row == duplicate.row and kept_rows.get(person_of(earlier)) == row
      }
    }

    kept_row = kept_rows.get_or_insert(member.identity(), member.row)
    if kept_row == member.row {
      kept.push(member)
    } else {
      held.push(member.held(:duplicate(kept_row)))
    }
  }

  Screened { members: kept, held }
}
