// Membership lists for the other tests.
import ./abbreviations { Abbreviations }
import ./members { Screened }
import ./envelopes
import ./layout
import ./letters
import ./mailing
import ./roster
import ./template

pub const headings = "title,first_name,last_name,street,unit,city,postcode,separate,greeting,dues"

pub fn list_of(rows: [Text]) -> roster.Roster { roster.read("{headings}\n{rows.join("\n")}") }

pub fn screened(rows: [Text]) -> Screened {
  members.screen(list_of(rows), Abbreviations.built_in())
}

// A page has room for 8 lines of text.
pub fn stationery(is_two_sided: Bool = false) -> letters.Stationery {
  letters.Stationery {
    paper: layout.Paper { width: 30, height: 10, is_two_sided },
    capacity: envelopes.Capacity { small: 2, medium: 4 },
  }
}

// In `letter`, a slash stands for the end of a line.
pub fn mailing_of(letter: Str, rows: [Text], is_two_sided: Bool = false) -> mailing.Mailing {
  list = list_of(rows)
  parts = template.read(letter.replace("/", "\n"), list.columns)
  mailing.plan(list, parts, Abbreviations.built_in(), stationery(is_two_sided))
}
