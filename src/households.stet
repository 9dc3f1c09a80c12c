// Groups members into households, each of which gets one letter.
import ./address { Address, Door }
import ./members { Member, times_in }

// Only this module can put people together, and it has to prove these rules whenever it does.
pub type Household { pub readonly members: List<Member> }
  claim @members.size > 0
  // People at different addresses, or in different apartments, are never combined.
  claim every a in @members {
    every b in @members { a.door == b.door }
  }
  // Someone who asked for separate mail is never combined with anyone.
  claim every member in @members {
    if member.wants_separate { @members.size == 1 }
  }

pub fn Household.address(self) -> read Address { @members[0].address }

pub spec fn times_housed(households: [Household], row: Int) -> Int {
  households.sum(household => times_in(household.members, row))
}

spec fn is_shared_at(household: Household, door: Door, lone_rows: Set<Int>) -> Bool {
  first = household.members[0]
  first.door == door and not first.wants_separate and not lone_rows.has(first.row)
}

// Households come in the order in which the list first names them. Everyone at one of the
// `split_doors`, or in one of the `lone_rows`, is a household of their own.
pub fn group(
  members: [Member],
  split_doors: Set<Door> = Set(),
  lone_rows: Set<Int> = Set(),
) -> List<Household> {
  // Every member is in one household.
  claim every row: Int { times_housed(result, row) == times_in(members, row) }

  claim every household in result {
    every member in household.members { members.has(member) }
  }

  claim every household in result {
    if split_doors.has(household.members[0].door) { household.members.size == 1 }
  }

  claim every household in result {
    every member in household.members {
      if lone_rows.has(member.row) { household.members.size == 1 }
    }
  }

  // Two letters only go to any other door if someone there asked for separate mail, or is in one of
  // those rows.
  claim every i, a in result {
    every j, b in result {
      door = a.members[0].door
      if is_shared_at(a, door, lone_rows) and is_shared_at(b, door, lone_rows) {
        i == j or split_doors.has(door)
      }
    }
  }

  var households = List<Household>(), position_by_door = Map<Door, Int>()
  for at, member in members {
    invariant every row: Int {
      times_housed(households, row) == times_in(members[..at], row)
    }

    invariant every door, position in position_by_door {
      0 <= position < households.size and is_shared_at(households[position], door, lone_rows)
    }

    invariant every position, household in households {
      household.members[0].wants_separate
        or split_doors.has(household.members[0].door)
        or lone_rows.has(household.members[0].row)
        or position_by_door.get(household.members[0].door) == position
    }

    if member.wants_separate or split_doors.has(member.door) or lone_rows.has(member.row) {
      households.push(Household { members: [member] })
    } else if position_by_door.get(member.door) is some(position) {
      households[position].members.push(member)
    } else {
      position_by_door[member.door] = households.size
      households.push(Household { members: [member] })
    }
  }

  households
}
