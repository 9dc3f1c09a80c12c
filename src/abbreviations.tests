test postal_words {
  "P.O. Box 7"        => ["PO", "BOX", "7"]
  "1 Elm St.,Apt.#4." => ["1", "ELM", "ST", "APT", "#", "4"]
  "apt 1.2"           => ["APT", "1.2"]
  "(P.O.Box 7)"       => ["(PO", "BOX", "7)"]
  "N..W 1..2"         => ["N", "W", "1", "2"]
  " . , "             => []
}

test "a word is only shortened where its kind applies" {
  abbreviations = Abbreviations.built_in()
  expect abbreviations.shorten(:state, "WASHINGTON") == "WA"
  expect abbreviations.shorten(:street, "WASHINGTON") == "WASHINGTON"
  expect abbreviations.has(:street, "ST") and not abbreviations.has(:unit, "ST")
}

test "an office's own table adds to the built-in one, and overrides it" {
  var abbreviations = Abbreviations.built_in()
  abbreviations.add_table("Kind,Word,Abbreviation\nstreet,Gardens,Gdns.\nstreet,terrace,Terr\n")
  expect abbreviations.shorten(:street, "GARDENS") == "GDNS"
  expect abbreviations.shorten(:street, "TERRACE") == "TERR"
  expect abbreviations.shorten(:street, "ROAD") == "RD"
}

test "refuses a table with a mistake in it" {
  var abbreviations = Abbreviations.built_in()
  row = each("street,Road", "road,Road,Rd", "unit,Rear,", "street,Ring Road,RR")
  expect abbreviations.add_table("kind,word,abbreviation\n{row}") fails Mistake { line: 2, .. }
  expect abbreviations.add_table(each("", "street,Road,Rd")) fails Mistake { line: 1, .. }
}
