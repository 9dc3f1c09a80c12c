// The command: reads the input files, and saves the mailing in a new folder.
import cli
import file_trees
import io
import system
import ./abbreviations { Abbreviations }
import ./answers
import ./checking
import ./choosing
import ./conditions { CellCondition }
import ./envelopes { Capacity }
import ./layout { Paper }
import ./letters { Stationery }
import ./mailing { Job }
import ./printing
import ./roster { Mistake }
import ./template
import ./warnings { Warning }

// Writes one letter to each household on a membership list, in batches by envelope size.
data Options {
  members: cli.File,
  letter: cli.File,
  out: cli.File,              // the new folder for the letters, the labels and the held list
  abbreviations: cli.File?,   // a CSV table to add to the built-in abbreviations
  width: layout.Width = 65,   // characters on a line
  lines: layout.Height = 56,  // lines on a page, including its footer
  two_sided: Bool,            // print on both sides of each sheet
  small: Size = 5,            // the most sheets in a small envelope
  medium: Size = 10,          // the most sheets in a medium envelope
  check: Bool,                // also list the doubtful households, in doubts.csv
  answers: cli.File?,         // a doubts.csv with your answers, which implies --check
  only: Text?,                // write to just the records that meet this condition
}

Options is cli.Cli {
  members as "MEMBERS", letter as "LETTER", out as "-o --out FOLDER", only as "--only CONDITION"
}

table Problem  | exit_code: u8 {
  mistake      | 1
  wrong_option | 2
  unreadable   | 2
  unwritable   | 3
}

data Failure { problem: Problem, message: Text }

fn load<T: Owned>(file: cli.File, parse: fn(Str) -> T fails Mistake) -> T {
  bytes = io.read(file.path()) catch e {
    fail Failure { problem: :unreadable, message: e.unquoted() }
  }

  text = bytes.utf8()
    else fail Failure { problem: :mistake, message: "{file.text()}: save this file as UTF-8 text" }
  parse(text) catch mistake {
    fail Failure {
      problem: :mistake,
      message: "{file.text()}, line {mistake.line}: {mistake.message}",
    }
  }
}

fn read_only_option(condition: Str, columns: [Text]) -> CellCondition {
  template.read_cell_condition(condition, columns) catch mistake {
    fail Failure { problem: :wrong_option, message: "--only \"{condition}\": {mistake.message}" }
  }
}

// The folder appears whole or not at all, and is never an earlier run's, so letters can't end up
// beside labels that aren't theirs.
fn save(folder: cli.File, files: [printing.File]) {
  options = system.TreeOptions {
    max_total_bytes: Size.largest(),
    mode: 0o666,
    allow_empty_target: true,
  }

  file_trees.save_tree_with(folder.path(), options, (edit tree) => {
    for file in files { tree.add_file(file.name, add => add(file.text)) }
  }) catch e {
    why = if e.code == "exists" {
      "it already exists, so choose a new folder"
    } else {
      "{e.text()}"
    }

    fail Failure { problem: :unwritable, message: "can't write {folder.text()}: {why}" }
  }
}

fn warn(file: cli.File, found: [Warning]) {
  for warning in found {
    io.print_error("mailmerge: {file.text()}, line {warning.line}: warning: {warning.message}")
  }
}

fn run(options: Options) {
  list = load(options.members, text => roster.read(text))
  only = options.only.map(condition => read_only_option(condition, list.columns))
  parts = load(options.letter, text => template.read(text, list.columns))
  var table = Abbreviations.built_in()
  if options.abbreviations is some(file) { load(file, text => table.add_table(text)) }

  paper = Paper { width: options.width, height: options.lines, is_two_sided: options.two_sided }
  capacity = Capacity { small: options.small, medium: options.medium }
  job = Job { parts, table, stationery: Stationery { paper, capacity } }

  // `plan_with_answers` moves people, and passes their list to `plan_for_chosen`. That leaves out
  // those who aren't chosen, and passes the rest to `mailing.plan`, which makes the letters.
  planned = if options.answers is some(file) {
    load(file, text => checking.plan_with_answers(list, answers.read(text), only, job))
  } else if options.check {
    checking.plan_with_answers(list, [], only, job) catch _ { panic("only answers are refused") }
  } else {
    choosing.plan_for_chosen(list, only, job)
  }

  save(options.out, printing.files(planned, paper))
  if only is some(condition) and warnings.unused_value(condition, list.records) is some(message) {
    io.print_error("mailmerge: --only: warning: {message}")
  }

  warn(options.letter, warnings.find(job.parts, list.records))
  if options.answers is some(file) and planned.checklist is some(checklist) {
    warn(file, checklist.dropped.map(warnings.of_dropped))
  }

  for line in printing.summary(planned).lines() { Console.print(line) }
}

fn read_options() -> Options {
  options = cli.read<Options>("mailmerge")
  if options.only is none { return options }

  // A second condition would otherwise replace the first without a word.
  cli.read<Options>("mailmerge", reject_repeats: true)
}

fn main() -> u8 {
  options = read_options() catch e { return cli.report(e) }
  run(options) catch failure {
    return io.report(
      failure.problem.exit_code,
      "mailmerge: {system.unquoted_line(failure.message)}",
    )
  }

  0
}
