import ./abbreviations { Abbreviations }
import ./roster
import ./samples { Amount, Currency }
import ./screening

// The last cell is the person's dues.
table Person | row: Str {
  ann        | "Dr.,Ann,Lee,1 Elm Street,,Troy,12180,,,$20"
  bob        | "Mr.,Bob,Lee,1 elm st.,,TROY,12180,,,$0.00"
  cy         | ",Cy,Ray,1 Elm St,,Troy,12180,,,"
  di         | ",Di,Ray,1 Elm St,,Troy,12180,,,$20"
  ed         | `,Ed,Ray,1 Elm St,,Troy,12180,,,{dues}`
}

// A slash stands for the end of a line.
fn draft_of(text: Str, rows: [Text]) -> Draft {
  parts = template.read(text.replace("/", "\n"), samples.list_of(rows).columns)
  fill(parts, households.group(samples.screened(rows).members)[0])
}

fn draft_for(text: Str, people: [Person]) -> Draft {
  draft_of(text, people.map(person => "{person.row}"))
}

fn filled(text: Str, people: [Person]) -> Text {
  draft = draft_for(text, people) catch Reason(reason) { return "held: {reason.explanation()}" }
  draft_text(draft)
}

fn draft_text(draft: Draft) -> Text {
  draft.lines.map(line => if line is :text(words) { words } else { "<break>" }).join("/")
}

test "the wording agrees with how many are addressed" {
  text = `{greeting},/Your {count} card{|s} {is|are} here./{if several}/Share them./{end}`
  expect filled(text, [:ann]) == "Dear Dr. Lee,/Your one card is here."
  expect filled(text, [:ann, :bob]) == "Dear Dr. and Mr. Lee,/Your two cards are here./Share them."
}

test "an optional paragraph addresses those whom it fits" {
  text = `{if dues}/{names} {owes|owe} {dues}./{else}/{names} {is|are} paid up./{end}`
  expect filled(text, [:ann, :bob]) == "Dr. Lee owes $20."
  expect filled(text, [:ann, :bob, :di]) == "Dr. Lee and Di Ray owe $20."
  expect filled(text, [:bob, :cy]) == "Mr. Lee and Cy Ray are paid up."
  expect filled(`{if not last_name = LEE}/{names}/{end}`, [:ann, :cy, :di]) == "Cy and Di Ray"
}

test "each person's value can be given in turn, or all in one phrase" {
  expect filled(`{each}/{first_name} {has|have} {dues}/{end}`, [:ann, :bob])
    == "Ann has $20/Bob has $0.00"
  expect filled(`{all dues}`, [:ann, :bob, :di]) == "$20, $0.00 and $20"
}

test "the address is given once, and keeps its indent" {
  expect filled(`  {address}/{street}`, [:ann, :bob])
    == "  Dr. Ann Lee and Mr. Bob Lee/  1 ELM ST/  TROY 12180/1 Elm Street"
}

test "an address column has the first member's spelling, whomever the paragraph addresses" {
  rows: List<Text> = [
    ",Ann,Lee,1 Elm Street,4,Troy,12180,,,",
    ",Bob,Lee,1 Elm St #4,,Troy,12180,,,$5",
  ]
  expect draft_text(draft_of(`{if dues}/{first_name}: {street}, {unit}/{end}`, rows))
    == "Bob: 1 Elm Street, 4"
  expect draft_text(draft_of(`{each}/{street}/{end}`, rows)) == "1 Elm Street/1 Elm Street"
}

test "a household is held if a blank has no value, or no single value" {
  expect filled(each(`{dues}`, `{all dues}`, `{each}/{dues}/{end}`), [:ann, :cy])
    == "held: the letter needs dues, which is empty in row 3"
  expect filled(`{unit}`, [:ann]) == "held: the letter needs unit, which is empty in row 2"
  expect filled(`{dues}`, [:ann, :bob])
    == "held: the letter has one blank for dues, but its people's values differ"
  expect filled(`{dues}`, [:ed]) == `held: "{dues}" has a brace, so it looks like an unfilled blank`
}

test "a paragraph that's left out leaves no double gap, but room for a signature stays" {
  expect filled(`a//{if dues}/b/{end}//c///d/{new page}/e`, [:cy]) == "a//c///d/<break>/e"
  expect filled(`a//{if dues}/b/{end}//c`, [:ann]) == "a//b//c"
}

test "an enclosure goes in once, or once for each person" {
  text = `{enclose Map, 2 sheets}/{each}/{enclose Ballot, 1 sheet}/{end}`
    + `/{if dues}/{enclose Bill, 1 sheet}/{end}`
  expect draft_for(text, [:bob, :cy]).enclosures.map(enclosure => enclosure.name)
    == ["Map", "Ballot", "Ballot"]
}

expect count_in_words(9) == "nine" and count_in_words(10) == "10"

expect List.filled_by(8, at => count_in_words(at + 1)).join(" ")
  == "one two three four five six seven eight"

test "no address column holds a household whose members spell it differently" {
  list = roster.read(
    "first,last,street,street_2,unit,city,state,zip,country,separate\n"
      + "Ann,Lee,1 Elm Street,Floor 2,4,Saint Paul,Minnesota,55101,USA,\n"
      + "Bob,Lee,1 Elm St,Fl 2,#4,St Paul,MN,55101-1234,US,"
  )
  parts = template.read(`{street}|{street_2}|{unit}|{city}|{state}|{zip}|{country}`, list.columns)
  [household] = households.group(screening.screen(list, Abbreviations.built_in()).members)
    else panic("they share a door")
  expect draft_text(fill(parts, household))
    == "1 Elm Street|Floor 2|4|Saint Paul|Minnesota|55101|USA"
}

fn filled_with_dues(text: Str, cell: Str) -> Text {
  rows = [",Ann,Lee,1 Elm St,,Troy,12180,,,{cell}"]
  draft_text(draft_of(text, rows))
}

test "only someone who owes something is asked for it, however the amount is written" {
  for amount in Amount.all {
    for currency in Currency.all {
      for gap in ["", " ", "   ", "\u{a0}", "\t"] {
        for cell in ["{currency.sign}{gap}{amount.text}", "{amount.text}{gap}{currency.sign}"] {
          text = `{if dues}/owes/{else}/paid/{end}/{if not dues}/thanks/{end}`
          expect filled_with_dues(text, "{gap}{cell}{gap}")
            == if amount.is_nothing { "paid/thanks" } else { "owes" }
        }
      }
    }
  }
}

test "a hyphen is equal to zero, and to itself" {
  expect filled_with_dues("\{if dues = {each("0", "$0.00", "$ -")}}/yes/\{end}", "$ -") == "yes"
  expect filled_with_dues("\{if dues = {each("5", "no", "-")}}/yes/\{end}", "$ -") == ""
}

test "a blank prints a hyphen as it stands" {
  expect filled_with_dues(`{dues}/{all dues}`, " $ -  ") == "$ -/$ -"
}

test "a word processor's apostrophe in a condition matches the list's" {
  expect filled_with_dues(`{if dues = President’s Circle}/Thanks/{end}`, "President's Circle")
    == "Thanks"
}

test "a blank prints N/A and none, and a condition can ask for them" {
  cell = each("N/A", "None")
  expect filled_with_dues(`{dues}`, cell) == cell
  expect filled_with_dues(`{if dues = none}/yes/{end}`, "None") == "yes"
}

test "dues of $0.00 are equal to 0" {
  expect filled_with_dues(`{if dues = 0}/yes/{end}`, "$0.00") == "yes"
}
