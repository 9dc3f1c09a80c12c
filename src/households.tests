import ./abbreviations { Abbreviations }
import ./roster
import ./samples
import ./screening

fn rows_by_household(rows: [Text]) -> List<List<Int>> {
  group(samples.screened(rows).members)
    .map(household => household.members.map(member => member.row))
}

test "people who share an address are one household, whatever their names" {
  expect rows_by_household([
    ",Ann,Lee,12 North Main Street,,Troy,12180,,,",
    ",Bob,Lee,14 North Main Street,,Troy,12180,,,",
    ",Cy,Ray,12 n. main st.,,TROY,12180-1234,,,",
    ",Di,Lee,12 North Main Street,,Albany,12201,,,",
  ]) == [[2, 4], [3], [5]]
}

test "a family in different apartments isn't combined" {
  expect rows_by_household([
    ",Ann,Lee,1 Elm St,4,Troy,12180,,,",
    ",Bob,Lee,1 Elm St,5,Troy,12180,,,",
    ",Cy,Lee,1 Elm St,,Troy,12180,,,",
    ",Di,Lee,1 Elm St Apt 4,,Troy,12180,,,",
  ]) == [[2, 5], [3], [4]]
}

test "those who ask for separate mail each get their own, and the rest still share" {
  expect rows_by_household([
    ",Ann,Lee,1 Elm St,,Troy,12180,yes,,",
    ",Bob,Lee,1 Elm St,,Troy,12180,,,",
    ",Cy,Lee,1 Elm St,,Troy,12180,yes,,",
    ",Di,Lee,1 Elm St,,Troy,12180,no,,",
  ]) == [[2], [3, 5], [4]]
}

expect rows_by_household([]).is_empty()

test "a tower's number isn't taken for the apartment's" {
  expect rows_by_household([
    ",Ann,Lee,1 Elm St Tower #2,2,Troy,12180,,,",
    ",Bob,Ray,1 Elm St Tower #2,,Troy,12180,,,",
  ]) == [[2], [3]]
}

test "words after the street's type don't make two places one" {
  (first, second) = each(
    ("12 North Street Rear", "12 N Street Rear"),
    ("12 East St 4", "12 E St 4"),
    ("1 Elm St Rear East", "1 Elm St Rear E"),
  )
  expect rows_by_household([",Ann,Lee,{first},,Troy,12180,,,", ",Bob,Ray,{second},,Troy,12180,,,"])
    == [[2], [3]]
}

// Each address is its street line, unit, city and postcode.
fn share_a_letter(first: Str, second: Str) -> Bool {
  rows_by_household([",Ann,Lee,{first},,,", ",Bob,Lee,{second},,,"]) == [[2, 3]]
}

test "a couple shares a letter though one of them spells the street line out" {
  (first, second) = each(
    ("100 County Road 12,", "100 County Rd 12,"),
    ("5 Avenue B,", "5 Ave B,"),
    ("1 Elm Street Rear,", "1 Elm St,Rear"),
    ("12 1/2 North Main St,", "12 1/2 N Main St,"),
    ("P. O. Box 7,", "P.O. Box 7,"),
    ("PO Box #7,", "PO Box 7,"),
  )
  expect share_a_letter("{first},Troy,12180", "{second},Troy,12180")
}

test "every spelling of an address is one household, and no two addresses are" {
  var text = "first,last,zip,separate,street,street_2,unit,city,state,country\n", row = 1
  var expected = List<List<Int>>()
  for spellings in samples.spelled_addresses() {
    var rows = List<Int>()
    for typed in spellings {
      row += 1
      text.add("P{row},Lee,12180,,{typed}\n")
      rows.push(row)
    }

    expected.push(rows)
  }

  homes = group(screening.screen(roster.read(text), Abbreviations.built_in()).members)
  for at, rows in expected { expect homes[at].members.map(member => member.row) == rows }
}

test "a curly apostrophe, a dash or an invisible character doesn't split a couple" {
  plain = "3 Mark's Pl,4-B,Troy,12180"
  pasted = each(
    "3 Mark’s Pl,4-B,Troy,12180",
    "3 Mark's Pl,4–B,Troy,12180–1234",
    "3 Mark's Pl\u{200b},4-B,Troy,12180",
  )
  expect share_a_letter(plain, pasted)
}
