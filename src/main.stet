// The command. It reads the three files, and prints what the library makes of them.
import cli
import io
import json
import system
import time { Date }
import ./career { Career }
import ./report
import ./rulebook { Rulebook }
import ./sheets

// Works out which level each pupil may enter in each dance.
type Command =
  // list allowed entries, moves and wins needed
  | entries(rules: cli.File, pupils: cli.File, results: cli.File, Feis)
  // say why each result did or didn't count
  | placings(rules: cli.File, pupils: cli.File, results: cli.File)

data Feis {
  on: Date,  // the date of the competition, such as 2027-03-17
}

Command is cli.Cli
Feis is cli.Cli { on as "--on DATE" }

data BadFile { name: Text, message: Text }

fn load(rules_file: cli.File, pupils_file: cli.File, results_file: cli.File) -> List<Career> {
  rules = Rulebook.parse(io.read(rules_file.path())) catch json.Error(e) {
    fail BadFile { name: rules_file.text(), message: "{e}" }
  }

  pupils = sheets.read_pupils(rules, io.read_text(pupils_file.path())) catch sheets.SheetError(e) {
    fail BadFile { name: pupils_file.text(), message: "{e}" }
  }

  sheets.read_results(rules, pupils, io.read_text(results_file.path())) catch sheets.SheetError(e) {
    fail BadFile { name: results_file.text(), message: "{e}" }
  }
}

fn run(command: Command) -> Text {
  match command {
    :entries(rules, pupils, results, feis) => report.entries(load(rules, pupils, results), feis.on)
    :placings(rules, pupils, results) => report.placings(load(rules, pupils, results))
  }
}

fn complain(exit_code: u8, message: Str) -> u8 {
  io.report(exit_code, "stepdance: {system.unquoted_line(message)}")
}

fn main() -> u8 {
  command = cli.read<Command>("stepdance") catch e { return cli.report(e) }
  output = run(command) catch failure {
    return match failure {
      BadFile(bad) => complain(1, "{bad.name}: {bad.message}")
      io.Error(e) => complain(2, e.unquoted())
    }
  }

  io.with_stdout(add => add(output)) catch e { return complain(3, "the output is incomplete: {e}") }
  0
}
