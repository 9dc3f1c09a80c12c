import ./doubts_model as model
import ./samples
import ./template

// Most people are sound and agree to share, or a drawn list would seldom have a doubt.
data Drawn { person: model.Person, is_odd: Bool, is_lee: Bool }

// An answer about one of the list's own pairs, or about someone's address.
data Reply { subject: u8, choice: model.PairChoice, is_for_crowd: Bool }

type Crowd = List<Drawn> where it.size <= 12
type Replies = List<Reply> where it.size <= 5

fn people_of(drawn: [Drawn]) -> List<model.Person> {
  drawn.map(one => model.Person {
    ..one.person,
    last: if one.is_lee { :lee } else { one.person.last },
    is_separate: one.is_odd and one.person.is_separate,
    fault: if one.is_odd { one.person.fault } else { none },
  })
}

fn answer_for(reply: Reply, people: [model.Person]) -> model.Answer? {
  if people.is_empty() { return none }
  pairs = people.flat_map(a => people.filter(b => model.is_pair(a, b)).map(b => (a, b)))
  if reply.is_for_crowd or pairs.is_empty() {
    return :crowd(people[Int(reply.subject) % people.size].home, reply.choice is :apart)
  }

  (a, b) = pairs[Int(reply.subject) % pairs.size]
  :pair(b.last, a.home, b.home, reply.choice)
}

fn checked(people: [model.Person], given: [model.Answer], skips_paid: Bool) -> Mailing? {
  list = roster.read(model.list_text(people))
  only = if skips_paid {
    some(template.read_cell_condition("not paid", list.columns))
  } else {
    none
  }

  job = samples.job("Hello.", list)
  answered = answers.read(model.answers_text(given)) catch _ { return none }
  plan_with_answers(list, answered, only, job) catch _ { return none }
}

fn outcome_of(planned: Mailing) -> model.Outcome {
  checklist = planned.checklist else panic("there's no checklist")
  model.Outcome {
    letters: planned.batches.flat_map(batch => batch.letters).map(letter => {
      (letter.household.members.map(member => member.row), letter.household.address().on_one_line())
    }),
    held: planned.held.map(
      record => (
        record.row,
        match record.reason {
          :duplicate(row) => model.Why.duplicate(row)
          :may_want_separate(_) => model.Why.wish
          :not_chosen => model.Why.not_chosen
          else => model.Why.own_fault
        },
      )
    ),
    open: checklist.open.map(doubt => {
      "{doubt.last_name}|{doubt.address}|{doubt.other_address}|{doubt.people}"
    }),
    dropped: checklist.dropped.map(answer => answer.line),
  }
}

fn respelled(person: model.Person) -> model.Person {
  other = model.Home.all.first_where(home => home.door == person.home.door and home != person.home)
  model.Person { ..person, home: other else person.home }
}

test "doubts and answers match the model" (drawn: Crowd, replies: Replies, stray: model.Answer?) {
  people = people_of(drawn)
  var given = replies.filter_map(reply => answer_for(reply, people))
  if stray is some(answer) { given.push(answer) }

  skips_paid = each(false, true)

  // The answers have to survive a new export, in another order or with other spellings.
  for export in [people, people.reversed(), people.map(respelled)] {
    planned = checked(export, given, skips_paid)
    expect planned.map(outcome_of) == model.check(export, given, skips_paid)
    for record in (planned else continue).held {
      if record.reason is :may_want_separate(row) {
        expect model.askers(record.row, export, given).has(row)
      }
    }
  }
}

test "no answer joins two apartments, overrides a wish, or moves someone whom it doesn't name" (
  drawn: Crowd,
  replies: Replies,
) {
  people = people_of(drawn)
  given = replies.filter_map(reply => answer_for(reply, people))
  planned = checked(people, given, each(false, true)) else return
  for (rows, line) in outcome_of(planned).letters {
    sharing = rows.map(row => people[row - 2])
    expect Set.of(sharing.map(person => person.home.flat)).count(flat => flat != 0) <= 1
    for person in sharing {
      expect rows.size == 1 or not person.is_separate
      is_at_home = model.Home.all.any(home => home.line == line and home.door == person.home.door)
      expect is_at_home or given.any(answer => {
        answer is :pair(last, a, b, :first | :second)
          and last.family == person.last.family
          and [a.door, b.door].has(person.home.door)
      })
    }
  }
}

// Two strangers live at each of the addresses.
fn couples_at(addresses: [Text], postcode: Str) -> Roster {
  rows = addresses.map(typed => "Al,Lee,{postcode},,{typed}\nBo,Ray,{postcode},,{typed}\n")
  roster.read("first,last,zip,separate,street,street_2,unit,city,state,country\n{rows.join("")}")
}

fn printed_lines(spellings: [Text], postcode: Str) -> List<Text> {
  sound = members.read_sound(couples_at(spellings, postcode), Abbreviations.built_in())
  Set.of(sound.map(member => member.address.on_one_line())).keys()
}

// Answers `apart` for each line. Returns the positions of the couples that are parted, and the
// lines that are dropped.
fn parted_by(lines: [Text], list: Roster) -> (List<Int>, List<Text>) {
  rows = lines.map(line => ",\"{line}\",,,apart\n")
  given = answers.read("{doubts.headings.join(",")}\n{rows.join("")}")
  job = samples.job("Hello.", list)
  planned = plan_with_answers(list, given, none, job)
  outcome = outcome_of(planned)
  alone = outcome.letters.filter(((rows_in, _)) => rows_in.size == 1 and rows_in[0] % 2 == 0)
  (alone.map(((rows_in, _)) => rows_in[0] / 2 - 1), outcome.dropped.map(line => lines[line - 2]))
}

test "an answer is for every spelling of its address, and no address that's printed otherwise" {
  addresses = samples.spelled_addresses()
  printed = addresses.map(spellings => printed_lines(spellings, "2134"))
  everywhere = List.filled_by(addresses.size, at => at)
  for own, lines in printed {
    for typed in addresses[own] {
      expect parted_by(lines, couples_at([typed], "02134 1234")) == ([0], [])
    }

    // The others are tried beside it, and once it has left the list.
    for listed in [everywhere, everywhere.filter(at => at != own)] {
      list = couples_at(listed.map(at => addresses[at][own % addresses[at].size]), "02134-1234")
      meant = listed.filter(at => printed[at].any(line => lines.has(line)))
      (parted, dropped) = parted_by(lines, list)
      expect parted.map(position => listed[position]) == meant
      expect dropped == lines.filter(line => not meant.any(at => printed[at].has(line)))
    }
  }
}

test "a record that's printed as the answer is settles which of two addresses it's for" {
  list = couples_at(["1 Elm St,,Apt NW,Troy,NY,", "1 Elm St NW,,,Troy,NY,"], "12180")
  expect parted_by(["1 ELM ST NW, TROY NY 12180"], list) == ([1], [])
}

test "an answer's address needn't be tidy, but it needs its commas" {
  list = couples_at(["12 N Main St,,4,St Paul,MN,USA"], "55101")
  line = "12 North Main Street Apt. #4, Saint Paul Minnesota 55101, U.S."
  expect parted_by([line], list) == ([0], [])
  other = each(line.replace(",", ""), line.replace("Apt. #", ""), "{line}, Earth", ",", "55101,,")
  expect parted_by([other], list) == ([], [other])
}
