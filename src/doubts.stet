// Guesses which households are wrong, so that someone can check them.
import ./abbreviations { Abbreviations }
import ./address { Address, Door }
import ./households { Household }
import ./members { Member, Place }

// A row of doubts.csv.
pub data Doubt {
  last_name: Text = "",
  address: Text,
  other_address: Text = "",
  people: Text,
  answer: Text = "",
}

pub const headings: List<Text> = ["last_name", "address", "other_address", "people", "answer"]

pub fn Doubt.is_crowd(self) -> Bool { @last_name == "" }

// All who have one last name at one address, in the list's order.
pub data Family { place: Place, members: List<Member> } where members.size > 0

// The positions of two families that may be one. The earlier is `first`.
pub data Pair { first: Int, second: Int }

// What both families of a pair have in common.
data Likeness { last_name: Text, postcode: Text, number: Text }

// Families come in the order in which the list first names them.
pub fn find_families(people: [Member]) -> List<Family> {
  claim every family in result {
    every member in family.members { people.has(member) and member.place() == family.place }
  }

  people.group_by(member => member.place()).filter_map((place, members) => {
    if place.last_name == "" { none } else { some(Family { place, members }) }
  })
}

// One address can have several, since BLDG 2 # 4 and BLDG 2 APT 4 are the same door.
fn Family.apartments(self) -> Set<Text> {
  Set.of(@members.filter_map(member => member.address.apartment_key()))
}

// Pairs come in order of their first family, and then of their second.
pub fn find_pairs(families: [Family]) -> List<Pair> {
  var by_likeness = Map<Likeness, List<Int>>()
  for at, family in families {
    number = family.members[0].address.first_number() else continue
    place = family.place
    likeness = Likeness { last_name: place.last_name, postcode: place.door.postcode, number }
    by_likeness.get_or_insert(likeness, []).push(at)
  }

  var pairs = Set<Pair>()
  for _, alike in by_likeness {
    // Families are looked up by apartment, since one tower may have many a Current Resident.
    var by_apartment = Map<Text, List<Int>>()
    for at in alike {
      apartments = families[at].apartments()
      if apartments.is_empty() { add_pairs(edit pairs, at, alike) }
      for apartment in apartments {
        edit matching = by_apartment.get_or_insert(apartment, [])
        add_pairs(edit pairs, at, matching)
        matching.push(at)
      }
    }
  }

  pairs.keys().sorted_by(pair => (pair.first, pair.second))
}

fn add_pairs(edit pairs: Set<Pair>, at: Int, others: [Int]) {
  for other in others {
    if other != at { _ = pairs.add(Pair.of(at, other)) }
  }
}

pub fn Pair.of(a: Int, b: Int) -> Pair { Pair { first: min(a, b), second: max(a, b) } }

// Returns the households that may be strangers, in the list's order.
pub fn find_crowds(people: [Member], table: Abbreviations) -> List<Household> {
  var buildings = Set<Address>()
  for member in people {
    if member.address.has_apartment() { _ = buildings.add(member.address.without_apartment()) }
  }

  with_apartments = Set.of(buildings.map(building => building.door(table)))
  households.group(people).filter(household => is_crowd(household.members, with_apartments))
}

fn is_crowd(people: [Member], with_apartments: Set<Door>) -> Bool {
  last_names = Set.of(people.map(member => member.place().last_name)).count(name => name != "")
  lacks_apartment =
    people.all(member => not member.address.has_apartment() and with_apartments.has(member.door))
  last_names >= 3 or (last_names == 2 and lacks_apartment)
}

pub fn of_crowd(crowd: Household) -> Doubt {
  Doubt { address: crowd.address().on_one_line(), people: names_and_rows(crowd.members) }
}

pub fn of_pair(first: Family, second: Family) -> Doubt {
  Doubt {
    last_name: first.members[0].name.last,
    address: first.members[0].address.on_one_line(),
    other_address: second.members[0].address.on_one_line(),
    people: names_and_rows(first.members + second.members),
  }
}

fn names_and_rows(people: [Member]) -> Text {
  people.map(member => "{member.name.full()} (row {member.row})").join(", ")
}
