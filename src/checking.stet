// Plans a mailing that follows the answers so far, and comes with a list of its doubts.
import ./abbreviations { Abbreviations }
import ./answers { Answer }
import ./doubts { Doubt, Family, Pair }
import ./households { Household }
import ./letters { Stationery }
import ./mailing { Checklist, Mailing }
import ./members { Place }
import ./moves { Move }
import ./roster { Record, Roster }
import ./rulings { Pick }
import ./template { Part }

// Fails with a mistake in the answers.
pub fn plan(
  list: Roster,
  answers: [Answer],
  parts: [Part],
  table: Abbreviations,
  stationery: Stationery,
) -> Mailing {
  sound = members.read_sound(list, table)
  families = doubts.find_families(sound)
  pairs = doubts.find_pairs(families)
  ruled = rulings.decide(answers, sound, families, pairs)
  (planned, crowds) = if ruled.picks.is_empty() {
    (
      mailing.plan(list, parts, table, stationery, ruled.split_doors()),
      doubts.find_crowds(sound, table),
    )
  } else {
    moved = moves.apply(list, moves_for(ruled.picks, families), table)
    carried = members.carry_wishes(list, moved, table)
    (
      mailing.plan(moved, parts, table, stationery, ruled.split_doors(), carried),
      doubts.find_crowds(members.read_sound(moved, table), table),
    )
  }

  open_pairs = pairs.filter(pair => ruled.is_open(pair))
  open_crowds = crowds.filter(crowd => not ruled.crowds.has(crowd.members[0].door))
  checklist = Checklist {
    open: in_list_order(families, open_pairs, open_crowds),
    answered: ruled.kept.map(answer => answer.doubt),
    dropped: ruled.dropped,
  }

  Mailing { ..planned, checklist }
}

fn moves_for(picks: Map<Int, Pick>, families: [Family]) -> Map<Place, Move> {
  var by_place = Map<Place, Move>()
  for rejected, pick in picks {
    first = families[pick.family].members[0]
    to = Record { row: first.row, cells: first.cells }
    by_place[families[rejected].place] = Move { line: pick.line, to }
  }

  by_place
}

fn in_list_order(families: [Family], pairs: [Pair], crowds: [Household]) -> List<Doubt> {
  var by_row = List<(Int, Doubt)>()
  for pair in pairs {
    first = families[pair.first]
    by_row.push((first.members[0].row, doubts.of_pair(first, families[pair.second])))
  }

  for crowd in crowds { by_row.push((crowd.members[0].row, doubts.of_crowd(crowd))) }
  by_row.sorted_by(((row, _)) => row).map(((_, doubt)) => doubt)
}
