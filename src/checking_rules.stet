// The terms that the claims in checking.stet use. They're all about the list as it was typed.
part of checking

// Whether a member has their own record's address, or one that an answer picked in its place.
spec fn is_rightly_addressed(
  member: Member,
  list: Roster,
  answers: [Answer],
  table: Abbreviations,
) -> Bool {
  families = doubts.find_families(members.read_sound(list, table))
  any record in list.records {
    record.row == member.row
      and (member.address == home_in(list, record, table)
        or is_sent(place_in(list, record, table), member.address, answers, families, table))
  }
}

spec fn is_sent(
  from: Place,
  to: Address,
  answers: [Answer],
  families: [Family],
  table: Abbreviations,
) -> Bool {
  any rejected in families {
    any picked in families {
      rejected.place == from
        and picked.members[0].address == to
        and any answer in answers { rulings.prefers(answer, picked, rejected, table) }
    }
  }
}

spec fn may_share(household: Household, list: Roster, table: Abbreviations) -> Bool {
  household.members.size == 1 or every a in household.members {
    every b in household.members { may_be_together(a.row, b.row, list, table) }
  }
}

// Whether two rows' apartments allow one letter, and no wish for separate mail applies to the
// first.
spec fn may_be_together(row: Int, other_row: Int, list: Roster, table: Abbreviations) -> Bool {
  any record in list.records {
    any other in list.records {
      record.row == row
        and other.row == other_row
        and not moves.are_strangers(list, record, other, table)
        and not wishes.is_wished_for(person_in(list, record, table), list, table)
    }
  }
}

// The rest are steps in the proof, which traces each member back to their record before the moves.

spec fn comes_from(
  member: Member,
  record: Record,
  list: Roster,
  by_place: Moves,
  table: Abbreviations,
) -> Bool {
  member.row == record.row
    and member.address == home_in(list, moves.source_of(list, record, by_place, table), table)
    and member.door == member.address.door(table)
}

spec fn is_traced(
  member: Member,
  household: Household,
  list: Roster,
  by_place: Moves,
  table: Abbreviations,
) -> Bool {
  any record in list.records {
    comes_from(member, record, list, by_place, table)
      and (household.members.size == 1
        or not wishes.is_wished_for(person_in(list, record, table), list, table))
  }
}

spec fn are_traced(batches: [Batch], list: Roster, by_place: Moves, table: Abbreviations) -> Bool {
  every batch in batches {
    every letter in batch.letters {
      every member in letter.household.members {
        is_traced(member, letter.household, list, by_place, table)
      }
    }
  }
}

spec fn are_moves_for(by_place: Moves, picks: Map<Int, Pick>, families: [Family]) -> Bool {
  every place, move in by_place {
    any rejected, pick in picks {
      families.get(rejected) is some(from)
        and families.get(pick.family) is some(to)
        and place == from.place
        and move.to.cells == to.members[0].cells
    }
  }
}

spec fn are_asked_for(
  by_place: Moves,
  list: Roster,
  answers: [Answer],
  table: Abbreviations,
) -> Bool {
  families = doubts.find_families(members.read_sound(list, table))
  every place, move in by_place {
    is_sent(place, home_in(list, move.to, table), answers, families, table)
  }
}

proof fn picks_are_asked_for(
  by_place: Moves,
  picks: Map<Int, Pick>,
  list: Roster,
  answers: [Answer],
  table: Abbreviations,
) {
  spec families = doubts.find_families(members.read_sound(list, table))

  require are_moves_for(by_place, picks, families)
  require every rejected, pick in picks {
    rulings.is_picked(pick.family, rejected, answers, families, table)
  }

  claim are_asked_for(by_place, list, answers, table)
}
