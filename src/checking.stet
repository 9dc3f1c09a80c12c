// Plans a mailing that follows the answers so far, and comes with a list of its doubts.
part checking_rules

import ./abbreviations { Abbreviations }
import ./address { Address, Door }
import ./answers { Answer }
import ./choosing { FromAnswers }
import ./conditions { CellCondition }
import ./doubts { Doubt, Family, Pair }
import ./held { times_held }
import ./households { Household }
import ./mailing { Batch, Checklist, Job, Mailing, times_batched }
import ./members { Member, Place, home_in, person_in, place_in }
import ./moves { Move, Moves }
import ./roster { Record, Roster }
import ./rulings { Pick }
import ./wishes

// A mailing, and the list as the moves leave it, if there were any.
data AfterMoves { mailing: Mailing, moved: Roster? }

// Fails with a mistake in the answers. Doubts and moves are those of the whole list, whoever is
// chosen.
pub fn plan_with_answers(
  list: Roster,
  answers: [Answer],
  only: CellCondition?,
  job: Job,
) -> Mailing {
  // Every record is in exactly one letter, or is on the held list once.
  claim if succeeds {
    every row: Int {
      times_batched(result.batches, row) + times_held(result.held, row) == list.times_listed(row)
    }
  }

  // Nobody's address changes unless an answer names that address and their last name.
  claim if succeeds {
    every batch in result.batches {
      every letter in batch.letters {
        every member in letter.household.members {
          is_rightly_addressed(member, list, answers, job.table)
        }
      }
    }
  }

  // Whatever the answers, no letter joins apartments that don't match, or goes against a wish.
  claim if succeeds {
    every batch in result.batches {
      every letter in batch.letters { may_share(letter.household, list, job.table) }
    }
  }

  // No letter or label is for anyone whose cells, after the moves, don't meet the condition.
  claim if succeeds { choosing.are_all_chosen(result.batches, list, only) }

  // Doubts without answers change nothing.
  claim if answers.is_empty() {
    plain = choosing.plan_for_chosen(list, only, job)
    succeeds and identical(result.batches, plain.batches) and identical(result.held, plain.held)
  }

  sound = members.read_sound(list, job.table)
  families = doubts.find_families(sound)
  pairs = doubts.find_pairs(families)
  ruled = rulings.decide(answers, sound, families, pairs, job.table)
  by_place = moves_for(ruled.picks, families)
  proof picks_are_asked_for(by_place, ruled.picks, list, answers, job.table)
  AfterMoves { mailing: planned, moved } =
    plan_after_moves(list, by_place, ruled.split_doors(), only, job)
  crowds = if moved is some(after) {
    doubts.find_crowds(members.read_sound(after, job.table), job.table)
  } else {
    doubts.find_crowds(sound, job.table)
  }

  open_pairs = pairs.filter(pair => ruled.is_open(pair))
  open_crowds = crowds.filter(crowd => not ruled.crowds.has(crowd.members[0].door))
  checklist = Checklist {
    open: in_list_order(families, open_pairs, open_crowds),
    answered: ruled.kept.map(answer => answer.doubt),
    dropped: ruled.dropped,
  }

  Mailing { ..planned, checklist }
}

fn plan_after_moves(
  list: Roster,
  by_place: Moves,
  split_doors: Set<Door>,
  only: CellCondition?,
  job: Job,
) -> AfterMoves {
  claim if succeeds {
    every row: Int {
      times_batched(result.mailing.batches, row) + times_held(result.mailing.held, row)
        == list.times_listed(row)
    }
  }

  claim if succeeds { moves.keeps_strangers_apart(list, by_place, job.table) }
  claim if succeeds {
    are_traced(result.mailing.batches, list, by_place, job.table)
  }

  claim if succeeds { choosing.are_all_chosen(result.mailing.batches, list, only) }
  claim if by_place.is_empty() {
    succeeds and identical(result.mailing, choosing.plan_for_chosen(list, only, job, FromAnswers {
      split_doors,
    }))
  }

  if by_place.is_empty() {
    return AfterMoves {
      mailing: choosing.plan_for_chosen(list, only, job, FromAnswers { split_doors }),
      moved: none,
    }
  }

  moved = moves.apply(list, by_place, job.table)
  rejected = moves.rejected_doors(list, by_place, job.table)
  answered = FromAnswers {
    split_doors,
    carried: wishes.carry_over_moves(list, moved, rejected, job.table),
    carried_among_chosen: choosing.wishes_among_chosen(list, moved, rejected, only, job.table),
  }

  AfterMoves { mailing: choosing.plan_for_chosen(moved, only, job, answered), moved }
}

fn moves_for(picks: Map<Int, Pick>, families: [Family]) -> Moves {
  claim are_moves_for(result, picks, families)

  var by_place = Map<Place, Move>()
  for rejected, pick in picks {
    first = families[pick.family].members[0]
    to = Record { row: first.row, cells: first.cells }
    by_place[families[rejected].place] = Move { line: pick.line, to }
  }

  by_place
}

fn in_list_order(families: [Family], pairs: [Pair], crowds: [Household]) -> List<Doubt> {
  var by_row = List<(Int, Doubt)>()
  for pair in pairs {
    first = families[pair.first]
    by_row.push((first.members[0].row, doubts.of_pair(first, families[pair.second])))
  }

  for crowd in crowds { by_row.push((crowd.members[0].row, doubts.of_crowd(crowd))) }
  by_row.sorted_by(((row, _)) => row).map(((_, doubt)) => doubt)
}
