// Matches answers with the doubts of today's list, and refuses those that contradict each other.
import ./abbreviations { Abbreviations }
import ./address { Door }
import ./answers { Answer, Choice }
import ./directory { Directory, Sides, is_named }
import ./doubts { Family, Pair }
import ./members { Member }
import ./roster { Mistake }

// A pair's `first` and `second` are in the list's order, whichever order the answer had.
pub data Ruling { line: Int, choice: Choice }

// The family whose address an answer picked.
pub data Pick { line: Int, family: Int }

// An answer is `dropped` if what it's about has left the list. `picks` has one for each family
// whose address is rejected.
pub data Rulings {
  pairs: Map<Pair, Ruling> = Map(),
  crowds: Map<Door, Ruling> = Map(),
  picks: Map<Int, Pick> = Map(),
  kept: List<Answer> = [],
  dropped: List<Answer> = [],
}

// Whether an answer names both families, and picks the address of `picked`.
pub spec fn prefers(
  answer: Answer,
  picked: Family,
  rejected: Family,
  table: Abbreviations,
) -> Bool {
  opaque

  doubt = answer.doubt
  match answer.choice {
    :first => is_named(picked, doubt.last_name, doubt.address, table)
      and is_named(rejected, doubt.last_name, doubt.other_address, table)
    :second => is_named(rejected, doubt.last_name, doubt.address, table)
      and is_named(picked, doubt.last_name, doubt.other_address, table)
    :apart | :together => false
  }
}

pub spec fn is_picked(
  picked: Int,
  rejected: Int,
  answers: [Answer],
  families: [Family],
  table: Abbreviations,
) -> Bool {
  0 <= picked < families.size
    and 0 <= rejected < families.size
    and any answer in answers { prefers(answer, families[picked], families[rejected], table) }
}

spec fn are_answered(
  pairs: Map<Pair, Ruling>,
  answers: [Answer],
  families: [Family],
  table: Abbreviations,
) -> Bool {
  every pair, ruling in pairs {
    match ruling.choice {
      :first => is_picked(pair.first, pair.second, answers, families, table)
      :second => is_picked(pair.second, pair.first, answers, families, table)
      :apart | :together => true
    }
  }
}

// `sound`, `families` and `pairs` are those of the list as it was typed.
pub fn decide(
  answers: [Answer],
  sound: [Member],
  families: [Family],
  pairs: [Pair],
  table: Abbreviations,
) -> Rulings {
  claim if succeeds {
    every rejected, pick in result.picks {
      is_picked(pick.family, rejected, answers, families, table)
    }
  }

  claim if answers.is_empty() {
    succeeds and result.picks.is_empty() and result.crowds.is_empty()
  }

  var rulings = Rulings {}
  if answers.is_empty() { return rulings }

  listed = Directory(sound, families, pairs)
  for answer in answers {
    invariant are_answered(rulings.pairs, answers, families, table)

    is_found = if answer.doubt.is_crowd() {
      rule_on_crowds(
        edit rulings.crowds,
        answer,
        listed.doors_named_by(answer.doubt.address, table),
      )
    } else {
      rule_on_pairs(edit rulings.pairs, answer, listed.pairs_named_by(answer.doubt, table))
    }

    if is_found { rulings.kept.push(answer) } else { rulings.dropped.push(answer) }
  }

  rulings.picks = find_picks(rulings.pairs)
  check_apart(rulings.pairs, rulings.picks)
  rulings
}

// Returns whether the list still has the answer's address. It needn't still have a crowd.
fn rule_on_crowds(edit crowds: Map<Door, Ruling>, answer: Answer, doors: [Door]) -> Bool {
  ruling = Ruling { line: answer.line, choice: answer.choice }
  for door in doors { check_agreement(crowds.get_or_insert(door, ruling), ruling) }
  not doors.is_empty()
}

spec fn is_ruled_by(answer: Answer, pair: Pair, choice: Choice, named: [Sides]) -> Bool {
  (named.has(Sides { address: pair.first, other: pair.second }) and choice == answer.choice)
    or (named.has(Sides { address: pair.second, other: pair.first })
      and choice == swapped(answer.choice))
}

// Returns whether the list still has the answer's pair.
fn rule_on_pairs(edit pairs: Map<Pair, Ruling>, answer: Answer, named: [Sides]) -> Bool {
  claim every pair, ruling in pairs {
    (old pairs).get(pair) == ruling or is_ruled_by(answer, pair, ruling.choice, named)
  }

  for sides in named {
    invariant every pair, ruling in pairs {
      (old pairs).get(pair) == ruling or is_ruled_by(answer, pair, ruling.choice, named)
    }

    choice = if sides.address < sides.other { answer.choice } else { swapped(answer.choice) }
    ruling = Ruling { line: answer.line, choice }
    check_agreement(pairs.get_or_insert(Pair.of(sides.address, sides.other), ruling), ruling)
  }

  not named.is_empty()
}

table swapped(choice: Choice) -> Choice {
  :first    => :second
  :second   => :first
  :apart    => :apart
  :together => :together
}

fn check_agreement(earlier: Ruling, later: Ruling) {
  if earlier.choice != later.choice {
    fail Mistake {
      line: later.line,
      message: "line {earlier.line} has another answer to this doubt",
    }
  }
}

fn find_picks(pairs: Map<Pair, Ruling>) -> Map<Int, Pick> {
  claim if succeeds {
    every rejected, pick in result {
      pairs.get(Pair { first: pick.family, second: rejected })?.choice == :first
        or pairs.get(Pair { first: rejected, second: pick.family })?.choice == :second
    }
  }

  var picks = Map<Int, Pick>()
  for pair, ruling in pairs {
    (family, rejected) = match ruling.choice {
      :first => (pair.first, pair.second)
      :second => (pair.second, pair.first)
      :apart | :together => continue
    }

    if picks.get(rejected) is some(earlier) {
      message = "line {earlier.line} moves the same people to another address"
      fail Mistake { line: ruling.line, message }
    }

    picks[rejected] = Pick { line: ruling.line, family }
  }

  for _, pick in picks {
    rejection = picks.get(pick.family) else continue
    message =
      "line {pick.line} picks an address that line {rejection.line} rejects for the same last name"
    fail Mistake { line: max(pick.line, rejection.line), message }
  }

  picks
}

// A pair has one answer, so it can only be united by moving both of its families to a third.
fn check_apart(pairs: Map<Pair, Ruling>, picks: Map<Int, Pick>) {
  for pair, ruling in pairs {
    first = picks.get(pair.first) else continue
    second = picks.get(pair.second) else continue
    if ruling.choice is :apart and first.family == second.family {
      message = "this pair is to stay apart, but lines {first.line} and {second.line} unite it"
      fail Mistake { line: ruling.line, message }
    }
  }
}

pub fn Rulings.is_open(self, pair: Pair) -> Bool {
  not (@pairs.has(pair) or @picks.has(pair.first) or @picks.has(pair.second))
}

// Returns the addresses where everyone gets their own letter.
pub fn Rulings.split_doors(self) -> Set<Door> {
  claim if @crowds.is_empty() { identical(result, Set<Door>()) }

  var doors = Set<Door>()
  for door, ruling in @crowds {
    if ruling.choice is :apart { _ = doors.add(door) }
  }

  doors
}
