import ./abbreviations { Abbreviations }
import ./roster
import ./samples
import ./screening { screen }

test "someone who's listed twice is written to once" {
  screened = samples.screened([
    ",Ann,Lee,1 Elm St,,Troy,12180,,,",
    "Dr.,ANN,LEE,1 Elm Street,,Troy,12180,,,",
    ",Ann,Lee,2 Elm St,,Troy,12180,,,",
    "Mr.,,Ray,2 Elm St,,Troy,12180,,,",
    "Mrs.,,Ray,2 Elm St,,Troy,12180,,,",
  ])
  expect screened.members.map(member => member.row) == [2, 4, 5, 6]
  expect screened.held == [Held { row: 3, name: "Dr. ANN LEE", reason: :duplicate(2) }]
}

test "the duplicate that asks for separate mail is the one that's kept" {
  screened =
    samples.screened([",Ann,Lee,1 Elm St,,Troy,12180,,,", ",Ann,Lee,1 Elm St,,Troy,12180,yes,,"])
  expect screened.members.map(member => member.row) == [3]
  expect screened.held == [Held { row: 2, name: "Ann Lee", reason: :duplicate(3) }]
}

test "a suffix tells a father from his son" {
  list = roster.read(
    "first,last,suffix,street,unit,city,zip,separate\n"
      + "Al,Ray,,1 Elm St,,Troy,12180,\nAl,Ray,Jr.,1 Elm St,,Troy,12180,"
  )
  expect screen(list, Abbreviations.built_in()).members.size == 2
}

test "a last name tells people apart, but the period after a suffix doesn't" {
  list = roster.read(
    "first,last,suffix,street,unit,city,zip,separate\nAl,Ray,Jr.,1 Elm St,,Troy,12180,\n"
      + "Al,Lee,Jr.,1 Elm St,,Troy,12180,\nAl,Ray,JR,1 Elm St,,Troy,12180,"
  )
  expect screen(list, Abbreviations.built_in()).held
    == [Held { row: 4, name: "Al Ray JR", reason: :duplicate(2) }]
}

test "a period in a name doesn't get round a wish for separate mail" {
  (asking, again) = each(("Mrs.,", "Mrs,"), (",J. R.", ",J.R."))
  screened = samples.screened([
    "{asking},Lee,1 Elm St,,Troy,12180,yes,,",
    "{again},Lee,1 Elm St,,Troy,12180,,,",
  ])
  expect screened.members.map(member => member.row) == [2]
}

test "periods never make two people of one, and never one of two" {
  names = [
    "Mr,,St Clair,", "Mrs,,St Clair,", ",E D,St Clair,", ",Ed,St Clair,", ",Ann A,Lee,",
    ",Anna,Lee,", ",Anna,Lee,Jr", ",Anna,Lee,M D", ",Anna,Lee,Ph D",
  ]

  var text = "title,first,last,suffix,street,unit,city,zip,separate\n"
  for gap in [" ", ".", ". "] {
    for ending in ["", "."] {
      for name in names {
        cells = name.split(',').map(cell => if cell == "" { "" } else { "{cell}{ending}" })
        text.add("{cells.join(",").replace(" ", gap)},1 Elm St,,Troy,12180,\n")
      }
    }
  }

  expect screen(roster.read(text), Abbreviations.built_in()).members.map(member => member.row)
    == List.filled_by(names.size, at => at + 2)
}
