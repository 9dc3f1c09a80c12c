const columns: List<Text> = ["last_name", "dues_owed", "count", ""]
const dues = Column { name: "dues_owed", position: 1 }

test "reads the blanks in a line" {
  pieces = read_pieces(`{Greeting}, card{|s}: {Dues owed}{all dues_owed}{surname}`, columns, 1)
  expect pieces.filter(piece => piece != :literal("")) == [
    :built_in(:greeting),
    :literal(", card"),
    :agreeing("", "s"),
    :literal(": "),
    :shared_value(dues),
    :all_values(dues),
    :shared_value(Column { name: "last_name", position: 0 }),
  ]
}

fn mistake_in(text: Str) -> Text {
  _ = read_pieces(text, columns, 1) catch mistake { return "{mistake.line}: {mistake.message}" }
  ""
}

test mistake_in {
  `Dear {nmes}`    => `1: the list has no column called "nmes"`
  `Dear {}`        => `1: the list has no column called ""`
  `Dear {names`    => `1: a { isn't closed`
  `Dear names}`    => `1: a } has no { before it`
  `Dear {{names}}` => `1: a { is inside another`
  `{a|b|c}`        => `1: {a|b|c} needs just two forms, as in {is|are}`
  `{count}`        => `1: {count} is built in, so rename the list's count column`
}
