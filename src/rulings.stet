// Matches answers with the doubts of today's list, and refuses those that contradict each other.
import unicode
import ./address { Door }
import ./answers { Answer, Choice }
import ./doubts { Family, Pair }
import ./members { Member }
import ./prose
import ./roster { Mistake }

// A pair's `first` and `second` are in the list's order, whichever order the answer had.
pub data Ruling { line: Int, choice: Choice }

// The family whose address an answer picked.
pub data Pick { line: Int, family: Int }

// An answer is `dropped` if what it's about has left the list. `picks` has one for each family
// whose address is rejected.
pub data Rulings {
  pairs: Map<Pair, Ruling> = Map(),
  crowds: Map<Door, Ruling> = Map(),
  picks: Map<Int, Pick> = Map(),
  kept: List<Answer> = [],
  dropped: List<Answer> = [],
}

// A last name and an address, as an answer may give them.
data Mention { last_name: Text, address: Text }

fn Mention.of(last_name: Str, address: Str) -> Mention {
  Mention { last_name: prose.name_key(last_name), address: address_key(address) }
}

fn address_key(address: Str) -> Text { unicode.name_key(prose.straighten(address)) }

spec fn is_mentioned(family: Family, last_name: Str, address: Str) -> Bool {
  any member in family.members {
    Mention.of(member.name.last, member.address.on_one_line()) == Mention.of(last_name, address)
  }
}

// Whether an answer names both families, and picks the address of `picked`.
pub spec fn prefers(answer: Answer, picked: Family, rejected: Family) -> Bool {
  opaque

  doubt = answer.doubt
  match answer.choice {
    :first => is_mentioned(picked, doubt.last_name, doubt.address)
      and is_mentioned(rejected, doubt.last_name, doubt.other_address)
    :second => is_mentioned(rejected, doubt.last_name, doubt.address)
      and is_mentioned(picked, doubt.last_name, doubt.other_address)
    :apart | :together => false
  }
}

pub spec fn is_picked(picked: Int, rejected: Int, answers: [Answer], families: [Family]) -> Bool {
  0 <= picked < families.size
    and 0 <= rejected < families.size
    and any answer in answers { prefers(answer, families[picked], families[rejected]) }
}

spec fn are_answered(pairs: Map<Pair, Ruling>, answers: [Answer], families: [Family]) -> Bool {
  every pair, ruling in pairs {
    match ruling.choice {
      :first => is_picked(pair.first, pair.second, answers, families)
      :second => is_picked(pair.second, pair.first, answers, families)
      :apart | :together => true
    }
  }
}

spec fn is_index(mentioned: Map<Mention, List<Int>>, families: [Family]) -> Bool {
  every mention, positions in mentioned {
    every at in positions {
      0 <= at < families.size and any member in families[at].members {
        Mention.of(member.name.last, member.address.on_one_line()) == mention
      }
    }
  }
}

// `sound`, `families` and `pairs` are those of the list as it was typed.
pub fn decide(answers: [Answer], sound: [Member], families: [Family], pairs: [Pair]) -> Rulings {
  claim if succeeds {
    every rejected, pick in result.picks { is_picked(pick.family, rejected, answers, families) }
  }

  claim if answers.is_empty() {
    succeeds and result.picks.is_empty() and result.crowds.is_empty()
  }

  var rulings = Rulings {}
  if answers.is_empty() { return rulings }

  doors = index_doors(sound)
  mentioned = index_families(families)
  known_pairs = Set.of(pairs)
  for answer in answers {
    invariant are_answered(rulings.pairs, answers, families)

    is_found = if answer.doubt.is_crowd() {
      rule_on_crowds(edit rulings.crowds, answer, doors)
    } else {
      rule_on_pairs(edit rulings.pairs, answer, mentioned, known_pairs)
    }

    if is_found { rulings.kept.push(answer) } else { rulings.dropped.push(answer) }
  }

  rulings.picks = find_picks(rulings.pairs)
  check_apart(rulings.pairs, rulings.picks)
  rulings
}

// A door has several spellings, and two doors can have one, as when a city's cell has the state.
fn index_doors(sound: [Member]) -> Map<Text, List<Door>> {
  var doors = Map<Text, List<Door>>()
  for member in sound {
    _ = doors.get_or_insert(address_key(member.address.on_one_line()), []).push_unique(member.door)
  }

  doors
}

fn index_families(families: [Family]) -> Map<Mention, List<Int>> {
  claim is_index(result, families)

  var mentioned = Map<Mention, List<Int>>()
  for at, family in families {
    for member in family.members {
      mention = Mention.of(member.name.last, member.address.on_one_line())
      _ = mentioned.get_or_insert(mention, []).push_unique(at)
    }
  }

  mentioned
}

// Returns whether the list still has the answer's address. It needn't still have a crowd.
fn rule_on_crowds(
  edit crowds: Map<Door, Ruling>,
  answer: Answer,
  doors: Map<Text, List<Door>>,
) -> Bool {
  named = doors.get(address_key(answer.doubt.address)) else return false
  ruling = Ruling { line: answer.line, choice: answer.choice }
  for door in named { check_agreement(crowds.get_or_insert(door, ruling), ruling) }
  true
}

spec fn is_ruled_by(
  answer: Answer,
  pair: Pair,
  choice: Choice,
  mentioned: Map<Mention, List<Int>>,
) -> Bool {
  doubt = answer.doubt
  firsts = mentioned.get(Mention.of(doubt.last_name, doubt.address)) else return false
  seconds = mentioned.get(Mention.of(doubt.last_name, doubt.other_address)) else return false
  (firsts.has(pair.first) and seconds.has(pair.second) and choice == answer.choice)
    or (firsts.has(pair.second) and seconds.has(pair.first) and choice == swapped(answer.choice))
}

// Returns whether the list still has the answer's pair.
fn rule_on_pairs(
  edit pairs: Map<Pair, Ruling>,
  answer: Answer,
  mentioned: Map<Mention, List<Int>>,
  known_pairs: Set<Pair>,
) -> Bool {
  claim every pair, ruling in pairs {
    (old pairs).get(pair) == ruling or is_ruled_by(answer, pair, ruling.choice, mentioned)
  }

  doubt = answer.doubt
  firsts = mentioned.get(Mention.of(doubt.last_name, doubt.address)) else return false
  seconds = mentioned.get(Mention.of(doubt.last_name, doubt.other_address)) else return false
  var is_found = false
  for first in firsts {
    invariant every pair, ruling in pairs {
      (old pairs).get(pair) == ruling or is_ruled_by(answer, pair, ruling.choice, mentioned)
    }

    for second in seconds {
      pair = Pair.of(first, second)

      // If both addresses are printed alike, the answer has them in the list's order.
      is_repeat = first > second and firsts.has(second) and seconds.has(first)
      if is_repeat or not known_pairs.has(pair) { continue }
      choice = if first < second { answer.choice } else { swapped(answer.choice) }
      ruling = Ruling { line: answer.line, choice }
      check_agreement(pairs.get_or_insert(pair, ruling), ruling)
      is_found = true
    }
  }

  is_found
}

table swapped(choice: Choice) -> Choice {
  :first    => :second
  :second   => :first
  :apart    => :apart
  :together => :together
}

fn check_agreement(earlier: Ruling, later: Ruling) {
  if earlier.choice != later.choice {
    fail Mistake {
      line: later.line,
      message: "line {earlier.line} has another answer to this doubt",
    }
  }
}

fn find_picks(pairs: Map<Pair, Ruling>) -> Map<Int, Pick> {
  claim if succeeds {
    every rejected, pick in result {
      pairs.get(Pair { first: pick.family, second: rejected })?.choice == :first
        or pairs.get(Pair { first: rejected, second: pick.family })?.choice == :second
    }
  }

  var picks = Map<Int, Pick>()
  for pair, ruling in pairs {
    (family, rejected) = match ruling.choice {
      :first => (pair.first, pair.second)
      :second => (pair.second, pair.first)
      :apart | :together => continue
    }

    if picks.get(rejected) is some(earlier) {
      message = "line {earlier.line} moves the same people to another address"
      fail Mistake { line: ruling.line, message }
    }

    picks[rejected] = Pick { line: ruling.line, family }
  }

  for _, pick in picks {
    rejection = picks.get(pick.family) else continue
    message =
      "line {pick.line} picks an address that line {rejection.line} rejects for the same last name"
    fail Mistake { line: max(pick.line, rejection.line), message }
  }

  picks
}

// A pair has one answer, so it can only be united by moving both of its families to a third.
fn check_apart(pairs: Map<Pair, Ruling>, picks: Map<Int, Pick>) {
  for pair, ruling in pairs {
    first = picks.get(pair.first) else continue
    second = picks.get(pair.second) else continue
    if ruling.choice is :apart and first.family == second.family {
      message = "this pair is to stay apart, but lines {first.line} and {second.line} unite it"
      fail Mistake { line: ruling.line, message }
    }
  }
}

pub fn Rulings.is_open(self, pair: Pair) -> Bool {
  not (@pairs.has(pair) or @picks.has(pair.first) or @picks.has(pair.second))
}

// Returns the addresses where everyone gets their own letter.
pub fn Rulings.split_doors(self) -> Set<Door> {
  claim if @crowds.is_empty() { identical(result, Set<Door>()) }

  var doors = Set<Door>()
  for door, ruling in @crowds {
    if ruling.choice is :apart { _ = doors.add(door) }
  }

  doors
}
