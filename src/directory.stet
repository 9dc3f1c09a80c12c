// Finds the addresses and the families that answers name, however today's list spells them.
import unicode
import ./abbreviations { Abbreviations }
import ./address { Door }
import ./doubts { Doubt, Family, Pair }
import ./members { Member, Place }
import ./prose

// A last name and an address, as an answer may give them.
data Mention { last_name: Text, address: Text }

fn Mention.of(last_name: Str, line: Str) -> Mention {
  Mention { last_name: prose.name_key(last_name), address: line_key(line) }
}

fn line_key(line: Str) -> Text { unicode.name_key(prose.straighten(line)) }

// A door has several spellings, and two doors can have one, as when a city's cell has the state.
pub type Directory {
  pub readonly families: [Family],
  pairs: Set<Pair>,
  doors: Set<Door>,
  postcodes: Set<Text>,
  doors_by_line: Map<Text, List<Door>>,
  families_by_mention: Map<Mention, List<Int>>,
  families_by_place: Map<Place, Int>,
}
  claim is_index(@families_by_mention, @families)
  claim every place, at in @families_by_place { @families.get(at)?.place == place }

// The positions of a pair's families, in the order in which an answer gives their addresses.
pub data Sides { address: Int, other: Int }

// Whether a family has this last name, and an address that the line may stand for.
pub spec fn is_named(family: Family, last_name: Str, line: Str, table: Abbreviations) -> Bool {
  opaque

  is_mentioned(family, Mention.of(last_name, line)) or any postcodes: Set<Text> {
    readings = address.read_doors(line, postcodes, table)
    any door in readings.as_printed + readings.as_typed {
      family.place == Place.of(last_name, door)
    }
  }
}

spec fn is_mentioned(family: Family, mention: Mention) -> Bool {
  any member in family.members {
    Mention.of(member.name.last, member.address.on_one_line()) == mention
  }
}

spec fn is_index(mentioned: Map<Mention, List<Int>>, families: [Family]) -> Bool {
  every mention, positions in mentioned {
    every at in positions {
      0 <= at < families.size and is_mentioned(families[at], mention)
    }
  }
}

// Whether there's a family at this position, and the last name and the line may stand for it.
pub spec fn Directory.is_named_at(
  self,
  at: Int,
  last_name: Str,
  line: Str,
  table: Abbreviations,
) -> Bool {
  0 <= at < @families.size and is_named(@families[at], last_name, line, table)
}

pub fn Directory.new(sound: [Member], families: [Family], pairs: [Pair]) -> Directory {
  claim result.families == families

  var families_by_place = Map<Place, Int>()
  for at, family in families { families_by_place[family.place] = at }
  doors = Set.of(sound.map(member => member.door))
  Directory {
    families,
    pairs: Set.of(pairs),
    postcodes: Set.of(doors.map(door => door.postcode)),
    doors,
    doors_by_line: index_doors(sound),
    families_by_mention: index_families(families),
    families_by_place,
  }
}

fn index_doors(sound: [Member]) -> Map<Text, List<Door>> {
  var doors = Map<Text, List<Door>>()
  for member in sound {
    _ = doors.get_or_insert(line_key(member.address.on_one_line()), []).push_unique(member.door)
  }

  doors
}

fn index_families(families: [Family]) -> Map<Mention, List<Int>> {
  claim is_index(result, families)

  var mentioned = Map<Mention, List<Int>>()
  for at, family in families {
    for member in family.members {
      mention = Mention.of(member.name.last, member.address.on_one_line())
      _ = mentioned.get_or_insert(mention, []).push_unique(at)
    }
  }

  mentioned
}

// A line can be read in several ways, so a record that's printed just as it is settles which.
pub fn Directory.doors_named_by(self, line: Str, table: Abbreviations) -> List<Door> {
  if @doors_by_line.get(line_key(line)) is some(doors) { return doors }
  readings = address.read_doors(line, @postcodes, table)
  readings.look_up(door => if @doors.has(door) { some(door) } else { none })
}

pub fn Directory.pairs_named_by(self, doubt: Doubt, table: Abbreviations) -> List<Sides> {
  claim every sides in result {
    @is_named_at(sides.address, doubt.last_name, doubt.address, table)
      and @is_named_at(sides.other, doubt.last_name, doubt.other_address, table)
  }

  closest = @pairs_between(
    @closest_families(doubt.last_name, doubt.address, table),
    @closest_families(doubt.last_name, doubt.other_address, table),
  )
  if not closest.is_empty() { return closest }

  // If both sides were printed alike, only one of them may still be.
  @pairs_between(
    @families_in_any_spelling(doubt.last_name, doubt.address, table),
    @families_in_any_spelling(doubt.last_name, doubt.other_address, table),
  )
}

fn Directory.closest_families(self, last_name: Str, line: Str, table: Abbreviations) -> List<Int> {
  claim every at in result { @is_named_at(at, last_name, line, table) }

  @families_by_mention.get(Mention.of(last_name, line))
    else @families_in_any_spelling(last_name, line, table)
}

fn Directory.families_in_any_spelling(
  self,
  last_name: Str,
  line: Str,
  table: Abbreviations,
) -> List<Int> {
  claim every at in result { @is_named_at(at, last_name, line, table) }

  readings = address.read_doors(line, @postcodes, table)
  readings.look_up(door => @families_by_place.get(Place.of(last_name, door)))
}

fn Directory.pairs_between(self, firsts: [Int], seconds: [Int]) -> List<Sides> {
  claim every sides in result { firsts.has(sides.address) and seconds.has(sides.other) }

  var found = List<Sides>()
  for first in firsts {
    for second in seconds {
      // If both addresses are printed alike, the answer has them in the list's order.
      is_repeat = first > second and firsts.has(second) and seconds.has(first)
      if @pairs.has(Pair.of(first, second)) and not is_repeat {
        found.push(Sides { address: first, other: second })
      }
    }
  }

  found
}
