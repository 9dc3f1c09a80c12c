// Membership lists for the other tests.
import ./abbreviations { Abbreviations }
import ./members { Screened }
import ./roster

pub const headings = "title,first_name,last_name,street,unit,city,postcode,separate,greeting,dues"

pub fn list_of(rows: [Text]) -> roster.Roster { roster.read("{headings}\n{rows.join("\n")}") }

pub fn screened(rows: [Text]) -> Screened {
  members.screen(list_of(rows), Abbreviations.built_in())
}
