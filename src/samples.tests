// Membership lists for the other tests.
import ./abbreviations { Abbreviations }
import ./members { Screened }
import ./envelopes
import ./layout
import ./letters
import ./mailing
import ./roster
import ./screening
import ./template

pub const headings = "title,first_name,last_name,street,unit,city,postcode,separate,greeting,dues"

pub fn list_of(rows: [Text]) -> roster.Roster { roster.read("{headings}\n{rows.join("\n")}") }

pub fn screened(rows: [Text]) -> Screened {
  screening.screen(list_of(rows), Abbreviations.built_in())
}

// A page has room for 8 lines of text.
pub fn stationery(is_two_sided: Bool = false) -> letters.Stationery {
  letters.Stationery {
    paper: layout.Paper { width: 30, height: 10, is_two_sided },
    capacity: envelopes.Capacity { small: 2, medium: 4 },
  }
}

pub fn job(letter: Str, list: roster.Roster, is_two_sided: Bool = false) -> mailing.Job {
  mailing.Job {
    parts: template.read(letter, list.columns),
    table: Abbreviations.built_in(),
    stationery: stationery(is_two_sided),
  }
}

// In `letter`, a slash stands for the end of a line.
pub fn mailing_of(letter: Str, rows: [Text], is_two_sided: Bool = false) -> mailing.Mailing {
  list = list_of(rows)
  mailing.plan(list, job(letter.replace("/", "\n"), list, is_two_sided))
}

// In an address, a bar parts the ways to write a word, and _ is a space.
fn spellings(address: Str) -> List<Text> {
  var typed: List<Text> = [""]
  for word in address.words() {
    typed = typed.flat_map(start => word.split('|').map(way => "{start} {way.replace("_", " ")}"))
  }

  typed
}

// Returns the ways to type each of many addresses, as a street, street_2, unit, city, state and
// country.
pub fn spelled_addresses() -> List<List<Text>> {
  kind = "Street|St|St.|Str"
  addresses: List<Text> = [
    "100 North|N. County Road|Rd 12,,,Troy,NY,",
    "100 North|N. County Road|Rd , 12|#12 ,,Troy,NY,",
    "5 Avenue|Ave|Av B,,,Troy,NY,",
    "5 Avenue|Ave E,,,Troy,NY,",
    "5 Avenue|Ave East,,,Troy,NY,",
    "1 Elm {kind} ,,,Troy,NY,",
    "1 Elm {kind} Rear,,|,Rear,|,,Rear|,,Apt_Rear|Apt_Rear,, ,Troy,NY,",
    "1 Elm {kind} Space_4,,|,Space_4,|,,Space_4 ,Troy,NY,",
    "1 Elm {kind} Tower_#2,,|,Tower_#2,|,,Tower_#2 ,Troy,NY,",
    "1 Elm {kind} Extension #4,,|,,4|,Apt_4, ,Troy,NY,",
    "1 Elm {kind} 2nd Floor|Fl ,,,Troy,NY,",
    "1 Elm {kind} East|E ,,,Troy,NY,",
    "1 Elm {kind} ,, E|Apt_E ,Troy,NY,",
    "1 Elm {kind} ,, NW|Apt_NW ,Troy,NY,",
    "1 Elm {kind} ,,Apt AV,Troy,NY,",
    "1 Elm {kind} ,,Apt AVE,Troy,NY,",
    "1 Elm {kind} ,,Apt A B,Troy,NY,",
    "1 Elm {kind} ,,Apt AB,Troy,NY,",
    "1 Elm {kind} Northwest|NW|N.W.|N._W. ,,,Troy,NY,",
    "1 North Avenue|Ave Northwest|NW|N.W.|N._W. ,,,Troy,NY,",
    "1 1/2 North|N Elm {kind} ,,,Troy,NY,",
    "Apartment|Apt 4 1 Elm {kind} ,,,Troy,NY,",
    "Oak Court|Ct , 1 Elm {kind} ,,Troy,NY,",
    "12 Northwest|NW|N.W.|N._W. A {kind} ,,,Troy,NY,",
    "12 South|S. E.D.|E._D. Nixon Ave,,,Troy,NY,",
    "12 WEB|W.E.B.|W._E._B. Du Bois Ave,,,Troy,NY,",
    "12 South|S Ash St,,,Troy,NY,",
    "12 N Saint Anne Flat Road|Rd ,, East|Apt_East ,Troy,NY,",
    "12 Sash St,,,Troy,NY,",
    "12 E St Clair Ave,,,Troy,NY,",
    "12 Est Clair Ave,,,Troy,NY,",
    "1 Elm St PO_Box_7,|P._O._Box_7,|,PO_Box_7|,P._O._Box_7 ,,Troy,NY,",
    "1 Elm St N PO_Box_7,|P._O._Box_7,|,PO_Box_7|,P._O._Box_7 ,,Troy,NY,",
    "1 Elm St Apt N, PO|P._O. Box 7,,Troy,NY,",
    "1 Elm St NW PH,,|,,Apt_PH ,Troy,NY,",
    "1 Elm St NW, PH|Apt_PH , PO|P._O. Box 7,Troy,NY,",
    "1 Elm St,,Apt A B Rear,Troy,NY,",
    "1 Elm St,,Apt AB Rear,Troy,NY,",
    "PO|P.O.|P._O. Box 7|#7 ,,, LA|L.A.|L._A. , New_York|N.Y.|N._Y. , USA|U.S.|U._S.|U._S._A.",
  ]

  addresses.map(spellings)
}

// What a spreadsheet may save in a column of amounts.
pub table Amount | text: Str | is_nothing: Bool {
  hyphen         | "-"       | true
  zero           | "0"       | true
  zero_cents     | "0.00"    | true
  owed           | "20"      | false
  cents          | "0.50"    | false
  credit         | "-5"      | false
  cross          | "x"       | false
  star           | "*"       | false
}

pub table Currency | sign: Str {
  plain            | ""
  dollar           | "$"
  pound            | "£"
  euro             | "€"
}
