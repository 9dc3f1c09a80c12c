fn list_of(rows: [Text]) -> Roster {
  roster.read(
    "first,last,street,street_2,unit,city,state,zip,country,separate,dues\n{rows.join("\n")}"
  )
}

// Moves the first record's family to the second record's address, for an answer on line 7.
fn moved(rows: [Text]) -> List<Text> {
  list = list_of(rows)
  table = Abbreviations.built_in()
  rejected = members.read_sound(list, table)[0].place()
  moves = Map.of_pairs([(rejected, Move { line: 7, to: list.records[1] })])
  apply(list, moves, table).records.map(record => record.cells.join(","))
}

test "a move changes each address cell, of just those with that last name at that address" {
  picked = "1 Main Street,Bldg 2,4,Ayr,NY,12180-1234,USA"
  others: List<Text> = [
    "Di,Ray,1 Mian St,,,Troy,,12180,,,$4",
    "Ed,Lee,1 Mian St,,,,,12180,,,$5",
    "Flo,Lee,1 Mian St,,,Troy,,12180,,",
  ]
  family: List<Text> = [
    "Ann,Lee,1 Mian St,,,Troy,,12180,,yes,$1",
    "Bob,Lee,{picked},,$2",
    "Cy,LEE.,1 Mian Street,,,Troy,,12180,,pls,$3",
  ]
  expected: List<Text> = [
    "Ann,Lee,{picked},yes,$1",
    "Bob,Lee,{picked},,$2",
    "Cy,LEE.,{picked},pls,$3",
  ]
  expect moved(family + others) == expected + others
}

test "nobody is moved from an apartment to an address with none" {
  apartment = each("1 Elm St #4,,", "1 Elm St,4,", "1 Elm St,,4")
  message = "this would move row 2 from an apartment to an address with none"
  expect moved([
    "Ann,Lee,{apartment},Troy,,12180,,,",
    "Bob,Lee,1 Elm St,,,Troy,,12180,,,",
  ]) fails Mistake { line: 7, message }
}

test "nobody is moved in with someone whose apartment doesn't match" {
  message = "this would put apartments BLDG24 and BLDG2APT4 at one address"
  expect moved([
    "Ann,Lee,1 Elm St,Bldg 24,,Troy,,12180,,,",
    "Bob,Lee,1 Elm St,Bldg 2,#4,Troy,,12180,,,",
    "Cy,Ray,1 Elm St,Bldg 2,Apt 4,Troy,,12180,,,",
  ]) fails Mistake { line: 7, message }
}
