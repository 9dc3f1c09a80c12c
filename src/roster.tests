const headings = "first_name,last_name,street,unit,city,postcode,separate"

test column_name {
  " Last  Name " => "last_name"
  "SURNAME"      => "last_name"
  "Address 2"    => "street_2"
  "Dues-owed"    => "dues_owed"
  ""             => ""
}

test "reads a spreadsheet's export, and numbers its rows as the spreadsheet does" {
  roster = read(
    "\u{feff}First;Surname;Address;Apt;Town;ZIP;Separate mail\r\n"
      + "Ann;Lee;\"1 Elm St\nRear\";;Troy;12180;\r\n\r\n;;;;;;\r\n Bob ;Ray;2 Elm St;;Troy;12180;\r\n"
  )
  expect roster.records.map(record => record.row) == [2, 5]
  expect roster.get(roster.records[0], :street) == "1 Elm St Rear"
  expect roster.get(roster.records[1], :first_name) == "Bob"
  expect roster.get(roster.records[1], :title) == ""
}

test "keeps a record with too few or too many cells" {
  expect read("{headings}\nAnn\na,b,c,d,e,f,g,h").records.map(record => record.cells.size) == [1, 8]
}

test "refuses a list whose apartments or wishes for separate mail could be overlooked" {
  name = each("unit", "separate")
  message = "there is no {name} column. Add one, even if it stays empty"
  expect read(headings.replace(name, "misspelled")) fails Mistake { line: 1, message }
}

test "refuses a list that can't be read in just one way" {
  expect read("") fails Mistake { line: 1, message: "there are no column headings" }
  expect read("{headings},Apt") fails Mistake { line: 1, message: "two columns both mean unit" }
  expect read("{headings}\n\"Ann,Lee\nBob,Ray\n") fails Mistake { line: 2, .. }
}
