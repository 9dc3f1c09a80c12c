import ./held { Reason }
import ./samples
import ./screening { screen }

fn held_after_moves(before: [Text], after: [Text]) -> List<(Int, Reason)> {
  table = Abbreviations.built_in()
  moved = samples.list_of(after)
  carried = carry_over_moves(samples.list_of(before), moved, Map(), table)
  screen(moved, table, carried).held.map(held => (held.row, held.reason))
}

test "a wish for separate mail still counts if its record is held for another fault" {
  faulty = ",Ann,Lee,1 Elm St,,Troy,12180,{each("yes,casual", "please,")},"
  plain = ",Ann,Lee,1 Elm St,,Troy,12180,,,"
  bob = ",Bob,Lee,1 Elm St,,Troy,12180,,,"
  screened = samples.screened([plain, faulty, bob])
  expect screened.members.map(member => member.row) == [4]
  expect screened.held.has(Held { row: 2, name: "Ann Lee", reason: :may_want_separate(3) })

  // She gets her letter if a sound record has the wish too.
  asking = ",Ann,Lee,1 Elm St,,Troy,12180,yes,,"
  expect samples.screened([plain, faulty, asking]).members.map(member => member.row) == [4]
}

test "a faulty record with no such wish doesn't hold back a sound one" {
  rows: List<Text> = [",Ann,Lee,1 Elm St,,Troy,12180,,casual,", ",Ann,Lee,1 Elm St,,Troy,12180,,,"]
  expect samples.screened(rows).members.map(member => member.row) == [3]
}

test "a wish for separate mail still counts if its record has no postcode" {
  screened = samples.screened([
    ",Ann,Lee,1 Elm St,,Troy,,yes,,",
    ",Ann,Lee,1 Elm St,,Troy,12180,,,",
    ",Bob,Lee,1 Elm St,,Troy,12180,,,",
  ])
  expect screened.members.map(member => member.row) == [4]
}

test "a wish with no house number counts on any street, but not in another town" {
  screened = samples.screened([
    ",Ann,Lee,{each("Elm St,", "Elm St,4", "General Delivery,")},Troy,12180,yes,,",
    ",Ann,Lee,1 Elm St,,Troy,12180,,,",
    ",Ann,Lee,2 Oak St,5,Troy,12180,,,",
    ",Ann,Lee,1 Elm St,,Ayr,12181,,,",
  ])
  expect screened.members.map(member => member.row) == [2, 5]
  expect screened.held.all(record => record.reason == :may_want_separate(2))
}

test "a wish counts whatever its record leaves out, but not if it's for another address" {
  given = ["1 Elm St", "Troy", "NY", "12180", "USA"]
  other = ["2 Elm St", "Ayr", "MI", "12181", "Canada"]

  // Each of the five parts is the same, empty or different.
  for choice in 0..243 {
    ways = List.filled_by(5, at => choice / Int(3).pow(at) % 3)
    cells = List.filled_by(5, at => ["{given[at]}", "", "{other[at]}"][ways[at]])
    list = roster.read(
      "first,last,street,city,state,zip,country,unit,separate\n"
        + "Ann,Lee,{cells.join(",")},,yes\nAnn,Lee,{given.join(",")},,"
    )
    expect screen(list, Abbreviations.built_in()).members.any(member => member.row == 3)
      == ways.has(2)
  }
}

test "wherever a comma is added or lost, the row holds whomever the held list names" {
  sound = "Ann,Lee,,,1 Elm St,,Troy,12180,no"
  title = each("", "Ms.")
  typed = "{title},Ann,Lee,,,2 Oak St,,Ayr,12181,no"
  var rows = ["Ann Lee", "Ann,Lee"].map(row => "{row}")
  for at in 0..typed.size {
    if typed[at] != ',' { continue }
    for commas in [" ", ",,"] { rows.push("{typed[..at]}{commas}{typed[at + 1..]}") }
  }

  for row in rows {
    list = roster.read(
      "title,first,last,suffix,nickname,street,unit,city,zip,separate\n{row}\nDr.,{sound}"
    )
    screened = screen(list, Abbreviations.built_in())

    // A title is only known for one if it's alone in its column.
    name = screened.held[0].name.trim_prefix(if row.starts_with("Ms.,") { "Ms. " } else { "" })
    expect screened.members.is_empty() == (name == "Ann Lee")
  }
}

test "a wish that stays behind follows its person, even onto their other record" {
  wish = ",Ann,Lee,1 Mian St,,,12180,yes,,"
  picked = ",Ann,Lee,1 Main St,,Troy,12180,,,"
  rejected = ",Ann,Lee,1 Mian St,,Troy,12180,,,"
  expect held_after_moves([wish, picked, rejected], [wish, picked, picked])
    == [(2, :missing("city")), (4, :duplicate(3)), (3, :may_want_separate(2))]
}

test "a wish that's moved away still holds whom it held" {
  stays = ",Ann,Lee,9 Oak St,,Troy,12180,,,"
  expect held_after_moves(
    [",Ann,Lee,Elm St,4,Troy,12180,yes,,", stays],
    [",Ann,Lee,4 Elm St,4,Troy,12180,yes,,", stays],
  ) == [(3, :may_want_separate(2))]
}
