import ./abbreviations { Abbreviations }
import ./roster

// Each row is a last name, a street, a unit, a city, a postcode and a wish.
fn sound(rows: [Text]) -> List<Member> {
  text = "first,last,street,unit,city,zip,separate\n" + rows.map(row => "Al,{row}\n").join("")
  members.read_sound(roster.read(text), Abbreviations.built_in())
}

// Returns the first row on each side of each pair.
fn paired_rows(rows: [Text]) -> List<(Int, Int)> {
  families = find_families(sound(rows))
  find_pairs(families)
    .map(pair => (families[pair.first].members[0].row, families[pair.second].members[0].row))
}

fn is_pair(a: Str, b: Str) -> Bool {
  expect paired_rows([a, b]) == paired_rows([b, a])
  paired_rows([a, b]) == [(2, 3)]
}

test is_pair {
  "Lee,1 Main St,,Troy,12180,", "LEE,1 Mian St,,Tory,12180-1234,"    => true
  "St. Ay,1 Main St,,Troy,2134,", "st ay,1B Main St,,Troy,02134,yes" => true
  "Lee,PO Box 7,,Troy,12180,", "Lee,7 Main St,2,Troy,12180,"         => true
  "Lee,Main St,7,Troy,12180,yes", "Lee,7 Main St,,Troy,12180,"       => true
  "Lee,1 Main St,,Troy,12180,", "Lee,1 Main Street,,Troy,12180,"     => false
  "Lee,1 Main St,,Troy,12180,", "Lee,11 Main St,,Troy,12180,"        => false
  "Lee,1 Main St,,Troy,12180,", "Lee,1 Main St,,Troy,12181,"         => false
  "Lee,1 Main St,,Troy,12180,", "Ray,1 Mian St,,Troy,12180,"         => false
  "Lee,1 Main St,,Troy,12180,", "Lee,1 Mian St,,Troy,12180,pls"      => false
  ",1 Main St,,Troy,12180,", ",1 Mian St,,Troy,12180,"               => false
  "Lee,Main St,,Troy,12180,yes", "Lee,Mian St,,Troy,12180,yes"       => false
}

test "two apartments make a pair just if they match, or one is left out" {
  // Those in one text match each other, and no others.
  groups = [
    "4B|4-B|4 b|#4B|Apt 4B|Apt4B|Unit 4B|Suite 4-B|No. 4B",
    "4",
    "4A",
    "4½",
    "Floor 4|Fl 4",
    "Apt No 4",
    "North|Apt North",
    "Rth",
    "Bldg 2 Apt 4",
    "Bldg 2 #4|Building 2-4",
  ]

  var rows: List<Text> = ["Lee,1 Elm St,,Troy,12180,"], expected = List<(Int, Int)>()
  for group in groups {
    first_row = rows.size + 2
    for unit in group.split('|') {
      row = rows.size + 2
      rows.push("Lee,1 Route {row},{unit},Troy,12180,")
      expected.push((2, row))
      for earlier in first_row..row { expected.push((earlier, row)) }
    }
  }

  expect paired_rows(rows) == expected.sorted()
}

test "an address has an apartment if any of its spellings does" {
  expect paired_rows([
    "Lee,1 Elm St Rear,,Troy,12180,",
    "Lee,1 Elm St,Rear,Troy,12180,",
    "Lee,1 Elm St,4,Troy,12180,",
    "Lee,1 Elm Ave,Rear,Troy,12180,",
  ]) == [(2, 5)]
}

// Each person is a last name, a street and a unit, and may have more after a bar.
fn has_crowd(people: Str) -> Bool {
  rows = people.split('/').map(person => {
    (start, rest) = person.cut('|')
    "{start},{rest else "Troy,12180,"}"
  })

  not find_crowds(sound(rows), Abbreviations.built_in()).is_empty()
}

test has_crowd {
  "Lee,1 Elm St,4/Ray,1 Elm St,4/Orr,1 Elm Street Apt 4,"      => true
  "Lee,1 Elm St,/Ray,1 Elm St,/RAY,1 Elm St,"                  => false
  "Lee,1 Elm St,/Ray,1 Elm St,/,1 Elm St,"                     => false
  "Lee,1 Elm St,/Ray,1 Elm St,/Orr,1 Elm St,|Troy,12180,yes"   => false
  "Lee,1 Elm St,/Ray,1 Elm St,/#REF!,1 Elm St,"                => false
  "Lee,1 Elm St,/Ray,1 Elm St,/,1 Elm Street #4,|Troy,12180,y" => true
  "Lee,1 Elm St,/Lee,1 Elm St,/Orr,1 Elm St,4"                 => false
  "Lee,1 Elm St,/Ray,1 Elm St,/Orr,1 Elm Ave,4"                => false
  "Lee,1 Elm St,/Ray,1 Elm St,/Orr,1 Elm St,4|Ayr,12180,"      => false
  "Lee,1 Elm St,/Ray,1 Elm St,/Orr,1 Elm St,4|Troy,12180,pls"  => false
  "Lee,1 Elm St,3/Ray,1 Elm St,3/Orr,1 Elm St,4"               => false
  "Lee,1 Elm St Rear,/Ray,1 Elm St,Rear/Orr,1 Elm St Rear,4"   => false
}

// Lee's apartment is typed after the street and then `gap`. Returns the doubts that it makes with
// each of some neighbors.
fn doubts_about(street: Str, gap: Str, apartment: Str) -> List<Bool> {
  lee = "Lee,{street}{gap}{apartment}{if gap == "," { "" } else { "," }}"
  others = ["", "4", "5", "4-B", "B", "Suite4", "Suite-B"]
  others.map(unit => is_pair("{lee},Troy,12180,", "Lee,1 Oak St,{unit},Troy,12180,")) + [
    has_crowd("{lee}/Ray,{street},/Orr,{street},"),
    has_crowd("{lee}/{lee.replace("Lee", "Ray")}/Orr,{street},5"),
  ]
}

test "an apartment at the end of a street line makes the doubts that it does in the unit column" {
  street = each("1 Elm Street", "1 Elm Street West", "1 North Avenue", "1 Broadway", "RR1")
  for word in ["Apt", "unit", "Ste", "SUITE", "No"] {
    for number in "4|-4|: 4|:4|. 4|4B|-4-B|: B|–B".split('|') {
      apartment = word + number
      expect doubts_about(street, " ", apartment) == doubts_about(street, ",", apartment)
    }
  }
}

// Each address is a street line and a unit.
fn are_paired(a: Str, b: Str) -> Bool { is_pair("Lee,{a},Troy,12180,", "Lee,{b},Troy,12180,") }

test are_paired {
  "1 Elm St Apt4,4", "1 Elm St,4"                  => true
  "1 Elm St Apt4,Rear", "1 Elm St Apt5,Rear"       => false
  "1 Elm St Apt4,Rear", "1 Elm St,4 Rear"          => true
  "1 Elm St Apt4 Rear,", "1 Elm St Apt5 Rear,"     => false
  "1 Elm St Apt4 Bldg 2,", "1 Elm St Apt5 Bldg 2," => false
  "1 Elm St Ste4,", "1 Elm St,4"                   => true
  "1 Elm St Suite4,", "1 Elm St,4"                 => false
  "1 Elm St 4B,", "1 Elm St,5"                     => true
  "1 No. 4 Road,", "1 Elm St,5"                    => true
  "1 No. 4th West,", "1 Elm St,5"                  => true
  "1 Old Unit-4 Road,", "1 Elm St,5"               => true
  "1 Rue Ste-Marie,", "1 Elm St,5"                 => true
  "1 Long Stem,", "1 Elm St,5"                     => true
}
