// The command. It reads the files, and prints what the library makes of them.
import cli
import io
import json
import system
import time { Date }
import ./career { Career, Pupil }
import ./form
import ./report
import ./rulebook { Rulebook }
import ./sheets

// Works out which level each pupil may enter in each dance.
type Command =
  // list allowed entries, moves and wins needed
  | entries(rules: cli.File, pupils: cli.File, results: cli.File, Feis)
  // say why each result did or didn't count
  | placings(rules: cli.File, pupils: cli.File, results: cli.File)
  // choose each pupil's competitions from a feis's syllabus
  | form(
    rules: cli.File,
    pupils: cli.File,
    results: cli.File,
    syllabus: cli.File,
    wishes: cli.File,
    FormOptions,
  )

data Feis {
  on: Date,  // the date of the competition, such as 2027-03-17
}

data FormOptions {
  on: Date,   // the first day of the feis, such as 2027-03-17
  csv: Bool,  // print only the entries, as CSV
}

Command is cli.Cli
Feis is cli.Cli { on as "--on DATE" }
FormOptions is cli.Cli { on as "--on DATE" }

data BadFile { name: Text, message: Text }

data School { rules: Rulebook, pupils: List<Pupil>, careers: List<Career> }

fn load(rules_file: cli.File, pupils_file: cli.File, results_file: cli.File) -> School {
  rules = Rulebook.parse(io.read(rules_file.path())) catch json.Error(e) {
    fail BadFile { name: rules_file.text(), message: "{e}" }
  }

  pupils = read_sheet(pupils_file, sheet => sheets.read_pupils(rules, sheet))
  careers = read_sheet(results_file, sheet => sheets.read_results(rules, pupils, sheet))
  School { rules, pupils, careers }
}

fn read_sheet<T: Owned>(file: cli.File, parse: fn(Str) -> T fails sheets.SheetError) -> T {
  parse(io.read_text(file.path())) catch sheets.SheetError(e) {
    fail BadFile { name: file.text(), message: "{e}" }
  }
}

// `summary` goes to standard error, once the text has been written.
data Output { text: Text, summary: Text? = none }

fn fill_form(
  school: School,
  syllabus_file: cli.File,
  wishes_file: cli.File,
  options: FormOptions,
) -> Output {
  listings =
    read_sheet(syllabus_file, sheet => sheets.read_syllabus(school.rules, options.on, sheet))
  wishes = read_sheet(
    wishes_file,
    sheet => sheets.read_wishes(school.rules, school.pupils, listings, sheet),
  )
  sections = form.sections(school.careers, listings, wishes, options.on)
  if options.csv {
    Output {
      text: report.entry_csv(sections, listings, options.on),
      summary: report.form_counts(sections),
    }
  } else {
    Output { text: report.entry_form(sections, options.on) }
  }
}

fn run(command: Command) -> Output {
  match command {
    :entries(rules, pupils, results, feis) => Output {
      text: report.entries(load(rules, pupils, results).careers, feis.on),
    }
    :placings(rules, pupils, results) => Output {
      text: report.placings(load(rules, pupils, results).careers),
    }
    :form(rules, pupils, results, syllabus, wishes, options) =>
      fill_form(load(rules, pupils, results), syllabus, wishes, options)
  }
}

fn complain(exit_code: u8, message: Str) -> u8 {
  io.report(exit_code, "stepdance: {system.unquoted_line(message)}")
}

fn main() -> u8 {
  command = cli.read<Command>("stepdance") catch e { return cli.report(e) }
  output = run(command) catch failure {
    return match failure {
      BadFile(bad) => complain(1, "{bad.name}: {bad.message}")
      io.Error(e) => complain(2, e.unquoted())
    }
  }

  io.with_stdout(add => add(output.text)) catch e {
    return complain(3, "the output is incomplete: {e}")
  }

  if output.summary is some(summary) { io.print_error(summary) }
  0
}
