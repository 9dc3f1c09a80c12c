import ./samples

fn printed(letter: Str, rows: [Text], is_two_sided: Bool = false) -> Map<Text, Text> {
  mailing = samples.mailing_of(letter, rows, is_two_sided)
  Map.of(
    files(mailing, Paper { width: 30, height: 10, is_two_sided }),
    file => (file.name, file.text),
  )
}

fn neighbors(count: Size) -> List<Text> {
  List.filled_by(count, at => ",Zoé,Lee,{at + 1} Elm St,,Troy,12180,,,")
}

test "every page is as long as the paper, and ends with its letter's code" {
  gap = "\n".repeat(9) + " ".repeat(15)
  expect printed(`{greeting}/{new page}/Bye`, neighbors(1))["small-letters.txt"]
    == "Dear Zoé Lee{gap}S1, page 1 of 2\n\u{c}Bye{gap}S1, page 2 of 2\n\u{c}"
}

test "on two-sided paper, every letter starts on a sheet of its own" {
  pages = each(1, 2, 3, 4)
  text = printed(`Hi/{new page}/`.repeat(pages), neighbors(3), true)["small-letters.txt"]
  sides = text.split('\u{c}').list()
  for at in 0..3 {
    expect sides[at * pages.round_up(2)].contains("S{at + 1}, page 1 of")
  }

  expect text.count(form_feed) == 3 * pages.round_up(2)
}

test "labels run across and then down, 14 to a sheet" {
  sheets = printed("Hi", neighbors(15))["small-labels.txt"].split('\u{c}').list()
  expect sheets.map(sheet => sheet.count("\n")) == [56, 8, 0]
  expect sheets[0].lines()[8..12] == [
    "                                    S3                                        S4",
    "Zoé Lee                                   Zoé Lee",
    "3 ELM ST                                  4 ELM ST",
    "TROY 12180                                TROY 12180",
  ]
  expect sheets[1].lines()[2] == "15 ELM ST"
}

test "the lists say what goes in each envelope, and who was held and why" {
  rows = neighbors(1) + [",Al,Lee,1 Elm St,,Troy,12180,,,", ",=1+1,,1 Elm St,,,12180,,,"]
  text = `Hi/{enclose Map, 2 sheets}`
  output = printed(text, rows)
  expect output.keys()
    == ["medium-letters.txt", "medium-labels.txt", "medium-packing.csv", "held.csv"]
  expect output["medium-packing.csv"].starts_with("\u{feff}")
  expect csv.rows(output["medium-packing.csv"], ',') == [
    ["letter", "label", "rows", "pages", "enclosures", "sheets"],
    ["M1", "Zoé and Al Lee\n1 ELM ST\nTROY 12180", "2 and 3", "1", "Map", "3"],
  ]
  expect csv.rows(output["held.csv"], ',')
    == [["row", "name", "reason"], ["4", "'=1+1", "the address has no city"]]
  expect summary(samples.mailing_of(text, rows))
    == "medium (6 x 9 in, folded in half): 1 letter to 2 people, 3 sheets\nheld back: 1 record\n"
}
