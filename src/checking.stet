// Plans a mailing that comes with a list of its doubts.
import ./abbreviations { Abbreviations }
import ./doubts { Doubt }
import ./letters { Stationery }
import ./mailing { Checklist, Mailing }
import ./members
import ./roster { Roster }
import ./template { Part }

pub fn plan(list: Roster, parts: [Part], table: Abbreviations, stationery: Stationery) -> Mailing {
  sound = members.read_sound(list, table)
  families = doubts.find_families(sound)
  var by_row = List<(Int, Doubt)>()
  for pair in doubts.find_pairs(families) {
    first = families[pair.first]
    by_row.push((first.members[0].row, doubts.of_pair(first, families[pair.second])))
  }

  for crowd in doubts.find_crowds(sound, table) {
    by_row.push((crowd.members[0].row, doubts.of_crowd(crowd)))
  }

  open = by_row.sorted_by(((row, _)) => row).map(((_, doubt)) => doubt)
  Mailing { ..mailing.plan(list, parts, table, stationery), checklist: Checklist { open } }
}
