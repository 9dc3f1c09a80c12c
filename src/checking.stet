// Plans a mailing that follows the answers so far, and comes with a list of its doubts.
import ./abbreviations { Abbreviations }
import ./answers { Answer }
import ./doubts { Doubt, Family, Pair }
import ./households { Household }
import ./letters { Stationery }
import ./mailing { Checklist, Mailing }
import ./members
import ./roster { Roster }
import ./rulings
import ./template { Part }

// Fails with a mistake in the answers.
pub fn plan(
  list: Roster,
  answers: [Answer],
  parts: [Part],
  table: Abbreviations,
  stationery: Stationery,
) -> Mailing {
  sound = members.read_sound(list, table)
  families = doubts.find_families(sound)
  pairs = doubts.find_pairs(families)
  ruled = rulings.decide(answers, sound, families, pairs)
  planned = mailing.plan(list, parts, table, stationery, ruled.split_doors())

  open_pairs = pairs.filter(pair => not ruled.pairs.has(pair))
  open_crowds =
    doubts.find_crowds(sound, table).filter(crowd => not ruled.crowds.has(crowd.members[0].door))
  checklist = Checklist {
    open: in_list_order(families, open_pairs, open_crowds),
    answered: ruled.kept.map(answer => answer.doubt),
    dropped: ruled.dropped,
  }

  Mailing { ..planned, checklist }
}

fn in_list_order(families: [Family], pairs: [Pair], crowds: [Household]) -> List<Doubt> {
  var by_row = List<(Int, Doubt)>()
  for pair in pairs {
    first = families[pair.first]
    by_row.push((first.members[0].row, doubts.of_pair(first, families[pair.second])))
  }

  for crowd in crowds { by_row.push((crowd.members[0].row, doubts.of_crowd(crowd))) }
  by_row.sorted_by(((row, _)) => row).map(((_, doubt)) => doubt)
}
