// Reads an address back from the one line that doubts.csv has for it.
part of address

// A line doesn't say where its street, its city or its state ends, so it may stand for several
// doors.
pub data Readings {
  // Those whose addresses could be printed as the line is.
  as_printed: List<Door> = [],
  // Those that the line would be if it were typed in the list.
  as_typed: List<Door> = [],
}

// Looks each door up. The typed ones only count if none of the printed ones is found.
pub fn Readings.look_up<T: Owned>(self, find: fn(Door) -> T?) -> List<T> {
  found = @as_printed.filter_map(find)
  if found.is_empty() { @as_typed.filter_map(find) } else { found }
}

// Only returns doors with one of `postcodes`.
pub fn read_doors(line: Str, postcodes: Set<Text>, table: Abbreviations) -> Readings {
  parts = line.split(',').map(part => postal_words(part))
  if parts.size is not 2 | 3 { return Readings {} }
  words = parts[0]
  town = parts[1]
  country = parts.get(2)?.join(" ") else ""
  lines = door_lines(words, table)
  var as_printed = List<Door>(), as_typed = List<Door>()
  for postcode_start in 1..town.size {
    postcode = town[postcode_start..].join(" ")
    if not postcodes.has(postal_area(postcode)) { continue }
    for state_start in 1..=postcode_start {
      city = town[..state_start].join(" ")
      state = town[state_start..postcode_start].join(" ")
      in_town = Address { street: "", apartment: "", city, state, postcode, country }.door(table)
      as_printed.append(lines.map(door_line => Door { ..in_town, line: door_line }))
      typed = Typed { street: words.join(" "), city, state, postcode, country }
      as_typed.push(tidy(typed, table).door(table))
    }
  }

  Readings { as_printed, as_typed }
}

// Tries each place where a printed street could end. It never ends in an apartment, and a bare
// number is never printed as one.
fn door_lines(words: [Text], table: Abbreviations) -> List<Text> {
  var lines = List<Text>()
  for end in 1..=words.size {
    street = words[..end]
    apartment = words[end..]
    if has_apartment_at_end(street, table) or (apartment is [only] and is_number(only)) { continue }
    _ = lines.push_unique(door_line(street.join(" "), apartment.join(" "), table))
  }

  lines
}

// Once it's shortened, a name such as N ST ANNE FLAT RD seems to have one before its type.
fn has_apartment_at_end(street: [Text], table: Abbreviations) -> Bool {
  apartment = street[find_apartment(street, table)..]
  not apartment.is_empty() and not apartment.any(word => table.has(:street, word))
}
