// Plans the whole mailing: a batch of letters for each envelope, and the records held back.
import ./abbreviations { Abbreviations }
import ./address { Door }
import ./answers { Answer }
import ./doubts { Doubt }
import ./envelopes { Envelope }
import ./held { Held, times_held }
import ./households { Household, times_housed }
import ./letters { Letter, Stationery }
import ./members { times_in }
import ./roster { Roster }
import ./screening
import ./template { Part }
import ./wishes { CarriedWishes }

// What a run does to any list: the letter to fill in, how addresses are tidied, and the paper.
pub data Job { parts: List<Part>, table: Abbreviations, stationery: Stationery }

// Who doesn't share a letter, though nothing on the list that's being mailed says so. It's what the
// answers and --only know about the list as it was before they changed it.
pub data Separations {
  // Addresses that were answered `apart`. Everyone there gets their own letter.
  split_doors: Set<Door> = Set(),
  // People to whom a wish applied before the moves. Like any wish in another row, it holds them,
  // unless they ask for their own letter too.
  carried: CarriedWishes = Map(),
  // With --only, the rows to which any wish applies, even one in a row that's left out. Such a wish
  // holds nobody, so those who aren't held for another get their own letter.
  lone_rows: Set<Int> = Set(),
}

pub data Batch { envelope: Envelope, letters: List<Letter> }

// It `is_selective` if its records were chosen by a condition, even one that they all meet.
pub data Mailing {
  batches: List<Batch>,
  held: List<Held>,
  is_selective: Bool = false,
  checklist: Checklist? = none,
}

pub data Checklist { open: List<Doubt>, answered: List<Doubt>, dropped: List<Answer> }

data Composed { letters: List<Letter>, held: List<Held> }

pub spec fn times_mailed(letters: [Letter], row: Int) -> Int {
  letters.sum(letter => times_in(letter.household.members, row))
}

pub spec fn times_batched(batches: [Batch], row: Int) -> Int {
  batches.sum(batch => times_mailed(batch.letters, row))
}

spec fn is_held_with_household(held: Held, homes: [Household], parts: [Part]) -> Bool {
  any household in homes {
    letters.has_fault(household, parts, held.reason)
      and any member in household.members { member.row == held.row }
  }
}

pub fn plan(list: Roster, job: Job, apart: Separations = Separations {}) -> Mailing {
  // Every record is in exactly one letter, or is on the held list once.
  claim every row: Int {
    times_batched(result.batches, row) + times_held(result.held, row) == list.times_listed(row)
  }

  claim every batch in result.batches {
    every letter in batch.letters { letter.envelope == batch.envelope }
  }

  // Each person's name, door, wishes and values are those of their own record.
  claim every batch in result.batches {
    every letter in batch.letters {
      every member in letter.household.members { members.is_listed(member, list, job.table) }
    }
  }

  // Nobody shares a letter if a wish for separate mail applies to them.
  claim every batch in result.batches {
    every letter in batch.letters {
      every member in letter.household.members {
        if wishes.must_be_alone(member, list, job.table, apart.carried)
            or apart.lone_rows.has(member.row) {
          letter.household.members.size == 1
        }
      }
    }
  }

  // Nobody is mailed if their sound records differ in a column that's only for the letter, and that
  // it names.
  spec compared = template.letter_columns(job.parts)
  claim every batch in result.batches {
    every letter in batch.letters {
      every member in letter.household.members {
        screening.do_records_agree(member, list, job.table, compared)
      }
    }
  }

  // Each letter has its own household's words, enclosures and label, in the right envelope.
  claim every batch in result.batches {
    every letter in batch.letters {
      letters.is_complete(letter, job.parts) and letters.is_packed(letter, job.stationery)
    }
  }

  // Each letter goes to the whole of a household.
  spec kept = screening.screen(list, job.table, apart.carried, compared).members
  spec homes = households.group(kept, apart.split_doors, apart.lone_rows)
  claim every batch in result.batches {
    every letter in batch.letters { homes.has(letter.household) }
  }

  // Nobody is held but for a reason that's true of their record, or of their household's letter.
  claim every held in result.held {
    screening.is_screened_out(held, list, job.table, apart.carried, compared, kept)
      or is_held_with_household(held, homes, job.parts)
  }

  screened = screening.screen(list, job.table, apart.carried, template.letter_columns(job.parts))
  grouped = households.group(screened.members, apart.split_doors, apart.lone_rows)
  composed = compose_all(grouped, job.parts, job.stationery)
  Mailing {
    batches: into_batches(composed.letters),
    held: (screened.held + composed.held).sorted_by(record => record.row),
  }
}

// A household is held as a whole, since a letter to the rest would leave someone out of its
// greeting.
fn compose_all(homes: [Household], parts: [Part], stationery: Stationery) -> Composed {
  claim every row: Int {
    times_mailed(result.letters, row) + times_held(result.held, row) == times_housed(homes, row)
  }

  claim every letter in result.letters {
    homes.has(letter.household)
      and letters.is_complete(letter, parts)
      and letters.is_packed(letter, stationery)
  }

  claim every held in result.held { is_held_with_household(held, homes, parts) }

  var finished = List<Letter>(), held = List<Held>()
  for at, household in homes {
    invariant every row: Int {
      times_mailed(finished, row) + times_held(held, row) == times_housed(homes[..at], row)
    }

    letter = letters.compose(parts, household, stationery) catch reason {
      held.append(household.members.map(member => member.held(reason)))
      continue
    }

    finished.push(letter)
  }

  Composed { letters: finished, held }
}

// There's a batch for each envelope, even if it's empty. Each keeps the list's order.
fn into_batches(finished: [Letter]) -> List<Batch> {
  claim every row: Int { times_batched(result, row) == times_mailed(finished, row) }
  claim every batch in result {
    every letter in batch.letters { letter.envelope == batch.envelope and finished.has(letter) }
  }

  Envelope.all.map(envelope => Batch {
    envelope,
    letters: finished.filter(letter => letter.envelope == envelope),
  })
}
