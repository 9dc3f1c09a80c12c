// The terms that the claims in duplicates.stet use. They're kept apart from the code that they
// check.
part of duplicates

spec fn agree_in(column: Column, a: [Text], b: [Text]) -> Bool {
  prose.is_same_text(a.get(column.position) else "", b.get(column.position) else "")
}

pub spec fn agree(a: [Text], b: [Text], compared: [Column]) -> Bool {
  every column in compared { agree_in(column, a, b) }
}

pub spec fn differ_in(name: Str, a: [Text], b: [Text], compared: [Column]) -> Bool {
  any column in compared { column.name == name and not agree_in(column, a, b) }
}

spec fn is_record_of(person: Identity, at: Int, members: [Member]) -> Bool {
  members.get(at) is some(member) and person_of(member) == person
}

spec fn is_agreed(member: Member, members: [Member], compared: [Column]) -> Bool {
  every other in members {
    if person_of(other) == person_of(member) { agree(member.cells, other.cells, compared) }
  }
}

spec fn is_held_for_disagreement(held: Held, members: [Member], compared: [Column]) -> Bool {
  held.reason is :rows_differ(name, row) and any member in members {
    any other in members {
      member.row == held.row
        and other.row == row
        and person_of(other) == person_of(member)
        and differ_in(name, member.cells, other.cells, compared)
    }
  }
}

pub spec fn is_kept(person: Identity, row: Int, kept: [Member]) -> Bool {
  any member in kept { member.row == row and person_of(member) == person }
}

spec fn is_duplicate(held: Held, members: [Member], kept: [Member]) -> Bool {
  held.reason is :duplicate(row) and row != held.row and any member in members {
    member.row == held.row and is_kept(person_of(member), row, kept)
  }
}

spec fn has_wish(person: Identity, members: [Member]) -> Bool {
  any member in members { member.wants_separate and person_of(member) == person }
}

spec fn are_rows_apart(members: [Member]) -> Bool {
  every a in members {
    every b in members {
      if a.row == b.row { a == b }
    }
  }
}
