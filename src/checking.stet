// Plans a mailing that comes with a list of its doubts.
import ./abbreviations { Abbreviations }
import ./doubts
import ./letters { Stationery }
import ./mailing { Checklist, Mailing }
import ./members
import ./roster { Roster }
import ./template { Part }

pub fn plan(list: Roster, parts: [Part], table: Abbreviations, stationery: Stationery) -> Mailing {
  families = doubts.find_families(members.read_sound(list, table))
  open = doubts.find_pairs(families)
    .map(pair => doubts.of_pair(families[pair.first], families[pair.second]))
  Mailing { ..mailing.plan(list, parts, table, stationery), checklist: Checklist { open } }
}
