const columns: List<Text> = ["last_name", "dues_owed", "count", ""]
const dues = Column { name: "dues_owed", position: 1 }

test "reads the blanks in a line" {
  pieces = read_pieces(`{Greeting}, card{|s}: {Dues owed}{all dues_owed}{surname}`, columns, 1)
  expect pieces.filter(piece => piece != :literal("")) == [
    :built_in(:greeting),
    :literal(", card"),
    :agreeing("", "s"),
    :literal(": "),
    :shared_value(dues),
    :all_values(dues),
    :shared_value(Column { name: "last_name", position: 0 }),
  ]
}

// A slash stands for the end of a line.
fn mistake_in(text: Str) -> Text {
  _ = read(text.replace("/", "\n"), columns) catch mistake {
    return "{mistake.line}: {mistake.message}"
  }

  ""
}

test mistake_in {
  `Dear {nmes}`                      => `1: the list has no column called "nmes"`
  `Dear {}`                          => `1: the list has no column called ""`
  `Dear {names`                      => `1: a { isn't closed`
  `Dear names}`                      => `1: a } has no { before it`
  `Dear {{names}}`                   => `1: a { is inside another`
  `{a|b|c}`                          => `1: {a|b|c} needs just two forms, as in {is|are}`
  `{count}`                          => `1: {count} is built in, so rename the list's count column`
  `a/{if dues owed}/{nmes}/{end}`    => `3: the list has no column called "nmes"`
  `{if gift}/{end}`                  => `1: the list has no column called "gift"`
  `a/{if several}/{each}/{end}`      => `2: this has no {end}`
  `a/{each}/b`                       => `2: this has no {end}`
  `a/{if several}/{else}`            => `2: this has no {end}`
  `a/{end}`                          => `2: there is no {if} or {each} to close here`
  `{if several}/{else}/{else}/{end}` => `3: this {else} has no {if} of its own`
  `{if several}Both{end}`            => `1: {if several} has to be on a line of its own`
  "a\u{c}b"                          => `1: there is a control character in this line`
}

test "an enclosure needs a name and a count of sheets" {
  text = each("Ballot", "1 sheet", "Ballot, -1 sheets", "Ballot, 2 pages", "Ballot, 99999 sheets")
  expect read_enclosure(text, 7) fails Mistake { line: 7, .. }
}

test "reads optional paragraphs and enclosures, one inside another" {
  text = `{If not dues owed = 0}/  {each}/{enclose Map, large, 2 sheets, flat}/  {end}`
    + `/{else}/{new page}/{end}/Bye`
  map = Enclosure { name: "Map, large", sheets: 2, is_flat: true }
  expect read("\u{feff}" + text.replace("/", "\r\n"), columns) == [
    :optional(
      :on_cell(CellCondition { column: dues, value: "0", is_negated: true }, 1),
      [:each_person([:enclosure(map)])],
      [:new_page],
    ),
    :line([:literal("Bye")]),
  ]
}

test "any text is read or refused" (text: Text) { _ = mistake_in(text) }

test "nesting that would run out of stack is refused" {
  text = `{if several}/`.repeat(100_000) + `{end}/`.repeat(100_000)
  expect mistake_in(text) == `1000: too many {if} and {each} lines are open at once`
}

test "a | anywhere in an enclosure is a mistake, however the line is typed" {
  start = each(`{enclose `, `  {Enclose  `, `{ ENCLOSE `, "\{enclose\t", "\{enclose\u{a0}")
  end = each("}", " }  ", "}\u{200b}")
  text = "Map, 2 sheets, flat"
  for at in 0..=text.size {
    expect mistake_in("\{if several}/{start}{text[..at]}|{text[at..]}{end}/\{end}")
      == "2: an enclosure has just one name, so leave out the |"
  }
}

test "wording that only looks like an instruction is still printed" {
  text = each(
    `{enclose|encloses}`,
    `{enclosed is|enclosed are}`,
    `Please {enclose it|enclose them}`,
    `{enclose it|enclose them}.`,
    `{enclose it|enclose them} {now|soon}`,
    `{if you come|if you all come}`,
  )
  expect read(text, columns) is [:line(_)]
}

test "a condition by itself is read as a letter's is" {
  expect read_cell_condition("Dues owed", columns)
    == CellCondition { column: dues, value: none, is_negated: false }
  expect read_cell_condition(" NOT\tdues_owed =  a  = b ", columns)
    == CellCondition { column: dues, value: "a = b", is_negated: true }
  expect read_cell_condition("dues owed =", columns)
    == CellCondition { column: dues, value: "", is_negated: false }
}

test "a condition by itself is refused if a letter would refuse it" {
  text = each("", " ", "not", "gift", "= 1", `{count}`, `count = }`, "count = a|b", "count = \u{c}")
  expect mistake_in("\{if {text}}/\{end}") != ""
  expect read_cell_condition(text, columns) fails Mistake { .. }
}

expect read_cell_condition(each("several", "Not Several", "count\n"), columns) fails Mistake { .. }

table Scrap       | text: Str {
  word            | "Map"
  amount          | "$1"
  digits          | "000"
  comma           | ","
  spaced_comma    | " , "
  comma_and_space | ", "
  flat            | "flat"
  sheets          | "2 sheets"
}

test "an enclosure's name is read as it's typed, whatever its commas" (
  scraps: List<Scrap>,
  is_flat: Bool,
) {
  name = "A{scraps.map(scrap => scrap.text).join("")}".words().list().join(" ")
  comma = each(",", ", ", " , ")
  line = "\{enclose {name}{comma}3 sheets{if is_flat { "{comma}Flat" } else { "" }}}"
  expect read(line, columns) == [:enclosure(Enclosure { name, sheets: 3, is_flat })]
}
