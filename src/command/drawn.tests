// Runs the command on drawn lists, letters and paper, and compares its files with the model's.
import csv
import server/scenarios { read_file, write_file }
import ../main { with_tool }
import ../model
import ../readback
import ./helpers { merge }

// Pages and envelopes are small, so that short letters fill them.
data Setup { width: Narrow, lines: Short, is_two_sided: Bool, small: Few, medium: Few }
type Narrow = Int where 30 <= it <= 70
type Short = Int where 10 <= it <= 13
type Few = Int where 0 <= it <= 6

// The sides of paper that are still to come out of the printer, and the labels still on their
// sheets.
data Tray { sides: List<Text>, labels: List<Text>, packing: List<List<Text>>, taken: Int = 0 }

fn tray_for(size: Str) -> Tray {
  labels = readback.labels(read_file("out/{size}-labels.txt") else "").map(lines => lines.join(" "))
  var sides = (read_file("out/{size}-letters.txt") else "").split('\u{c}').map(side => "{side}")
  expect sides.pop() == ""
  packing = csv.rows(read_file("out/{size}-packing.csv") else "headings", ',')
  Tray { sides, labels, packing: packing[1..] }
}

// Takes the next letter's pages, and returns the words on each.
fn Tray.take_pages(edit self, code: Str, setup: Setup) -> List<List<Text>> {
  count = @sides.count(side => side.contains(" {code}, page "))
  var pages = List<List<Text>>()
  for number in 1..=count {
    side = @sides.remove(0)
    lines = side.lines()
    expect lines.size == setup.lines and lines.all(line => line.char_count() <= setup.width)
    expect lines[setup.lines - 2] == ""
    expect lines[setup.lines - 1].trim() == "{code}, page {number} of {count}"
    words = lines[..setup.lines - 2].join(" ").words().map(word => "{word}")
    expect not words.is_empty()
    pages.push(words)
  }

  if setup.is_two_sided and count % 2 == 1 { expect @sides.remove(0) == "\n" }
  pages
}

// Stuffs the envelopes as the secretary would: the next letter in a tray, with the next label.
fn check_printed(
  people: [model.Person],
  blocks: [model.Block],
  setup: Setup,
  only: model.Only? = none,
) {
  write_file("members.csv", model.list_text(people))
  write_file("letter.txt", model.letter_text(blocks))
  options =
    "--width {setup.width} --lines {setup.lines} --small {setup.small} --medium {setup.medium}"
  choice = if only is some(condition) { " --only '{condition.text}'" } else { "" }
  ran = merge("-o out {options}{if setup.is_two_sided { " --two-sided" } else { "" }}{choice}")
  expect ran.exit_code == 0
  var warnings = model.warnings(people, blocks).map(((line, value)) => {
    "mailmerge: letter.txt, line {line}: warning: no record has \"{value}\" under dues\n"
  })

  if only is some(condition)
      and model.warnings(people, [:optional(condition, [], [])]) is [(_, value)] {
    warnings.insert(0, "mailmerge: --only: warning: no record has \"{value}\" under dues\n")
  }

  expect ran.stderr == warnings.join("")

  expected = model.merge(people, blocks, only)
  var trays = ["small", "medium", "large"].map(size => tray_for(size))
  for due in expected.letters {
    rows = model.in_a_phrase(due.rows.map(row => "{row}"))
    size = trays.find_where(tray => tray.packing.first() is some(entry) and entry[2] == rows)
      else panic("the letter to {rows} isn't the next in any batch")
    edit tray = trays[size]
    tray.taken += 1
    code = "{["S", "M", "L"][size]}{tray.taken}"
    expect tray.labels.remove(0) == "{code} {due.label}"

    // Each section starts on a new page.
    var pages = tray.take_pages(code, setup)
    page_count = pages.size
    for section in due.sections {
      var words = List<Text>()
      while words.size < section.size { words.append(pages.remove(0)) }
      expect words == section
    }

    expect pages.is_empty()
    printed_sheets = if setup.is_two_sided { (page_count + 1) / 2 } else { page_count }
    sheets = printed_sheets + due.inserts.sum(insert => insert.sheets)
    is_flat = due.inserts.has(:poster)
    expect size
      == if is_flat {
        2
      } else if sheets <= setup.small {
        0
      } else if sheets <= setup.medium {
        1
      } else {
        2
      }

    expect tray.packing.remove(0).map(cell => cell.replace("\n", " "))
      == [code, due.label, rows, "{page_count}", due.insert_names(), "{sheets}"]
  }

  expect trays.all(
    tray => tray.sides.is_empty() and tray.labels.is_empty() and tray.packing.is_empty()
  )
  expect csv.rows(read_file("out/held.csv") else "", ',')[1..]
    == expected.held.map(((row, name, reason)) => copy ["{row}", name, reason][..])
}

test "whatever the list, the letter and the paper, the files agree with a simple model" (
  people: List<model.Person>,
  blocks: List<model.Block>,
  setup: Setup,
) with scenarios {
  with_tool(() => check_printed(people, blocks, setup))
}

test "they agree whoever is chosen" (
  people: List<model.Person>,
  blocks: List<model.Block>,
  setup: Setup,
  only: model.Only,
) with scenarios {
  with_tool(() => check_printed(people, blocks, setup, only))
}

test "they agree for a long letter to a list with every kind of record" with scenarios {
  people = List.filled_by(90, at => model.Person {
    first: model.First.all[at % 5],
    home: model.Home.all[at / 5 % model.Home.all.size],
    // Most people's rows agree about their dues, or they'd all be held.
    dues: if at % 23 == 22 {
      :unknown
    } else {
      model.Dues.all[
        (model.First.all[at % 5].person + model.Home.all[at / 5 % model.Home.all.size].door) % 4
      ]
    },
    is_separate: at % 19 == 3,
    is_informal: at % 3 > 0,
    // A faulty record can hold all who have its name, so one name has nearly all of the faults.
    fault: if at % 5 == 1 {
      model.Fault.all[at / 5 % model.Fault.all.size]
    } else if at % 17 == 16 {
      :long_street
    } else {
      none
    },
    is_after_empty_row: at % 10 == 3,
  })

  blocks: List<model.Block> = [
    :say(:gap),
    :say(:address),
    :say(:greeting),
    :each_person([:say(:gap), :say(:agreeing), :say(:dues)]),
    :optional(:several, [:new_page, :say(:all_dues), :enclose(:ballot)], [:say(:street)]),
    :optional(:owes_most, [:say(:agreeing), :optional(:several, [:enclose(:poster)], [])], []),
  ]

  letters = model.merge(people, blocks).letters
  expect letters.any(due => due.rows.size == 1) and letters.any(due => due.rows.size > 2)

  setup = Setup { width: 30, lines: 10, is_two_sided: each(false, true), small: 2, medium: 3 }
  only = each(none, some(model.Condition.owes), some(model.Condition.owes_nothing))
  with_tool(() => check_printed(people, blocks, setup, only))
}
