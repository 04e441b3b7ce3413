// Runs the real main on a simulated machine. This has the example, the exit codes and what the
// command's other tests share. Those are in command/, by subject.
import server/scenarios { CommandResult, run_command, start_command, write_file }
import ./ages { AgeGroup }
import ./helpers { example_rules, rules_file_with, rules_with }
import ./ladder { Level }

const rules_file: [u8] = embed "../example/rules.json"
const pupils_file: [u8] = embed "../example/pupils.csv"
const results_file: [u8] = embed "../example/results.csv"
const expected_entries: [u8] = embed "../example/entries.txt"
const expected_placings: [u8] = embed "../example/placings.txt"

pub const no_results = "pupil,date,feis,dance,level,place,competed\n"

pub const list_entries = "entries rules pupils results --on 2027-03-17"
pub const list_placings = "placings rules pupils results"
pub const fill_in_form = "form rules pupils results syllabus wishes --on 2027-03-17"
pub const weekend_form = "form rules pupils results syllabus wishes --on 2027-03-13"
pub const new_year_form = "form rules pupils results syllabus wishes --on 2026-12-31"

// What's on the machine. Each file has its field's name.
pub data Files {
  rules: Text = rules_file.utf8_lossy(),
  pupils: Text,
  results: Text = no_results,
  syllabus: Text = "",
  wishes: Text = "",
}

// Runs the command to its end, on a new machine.
pub fn stepdance(arguments: Str, files: Files) -> CommandResult {
  var ended: CommandResult? = none
  on_machine(files, () => { ended = run_command(arguments) })
  ended else panic("the scene has run")
}

fn on_machine(files: Files, scene: fn()) {
  scenarios.run(main, autostart: false, () => {
    write_file("rules", files.rules)
    write_file("pupils", files.pupils)
    write_file("results", files.results)
    write_file("syllabus", files.syllabus)
    write_file("wishes", files.wishes)
    scene()
  })
}

pub fn example_files() -> Files {
  Files { pupils: pupils_file.utf8_lossy(), results: results_file.utf8_lossy() }
}

pub fn weekend_files() -> Files {
  Files {
    pupils: "name,born\nAoife,2016-05-14\nCiara,2018-02-01\n",
    results: """
      pupil,date,feis,dance,level,place,competed
      Aoife,2026-10-10,Harvest Feis,reel,beginner,2,11
      Aoife,2027-02-06,Spring Feis,light jig,beginner,3,8
      """,
    syllabus: """
      number,dance,level,min_age,max_age,date
      111,reel,beginner,,9,2027-03-13
      212,reel,novice,10,11,
      120,light jig,beginner,,,
      220,light jig,novice,,,2027-03-14
      240,hornpipe,novice; beginner,,,2027-03-14
      """,
    wishes: """
      pupil,number,dance,level
      Aoife,,,
      Aoife,,light jig,novice
      Ciara,,,
      """,
  }
}

// The example's rules, with one dance of each shoe.
pub fn two_dance_rules() -> Rulebook {
  example = example_rules()
  dances = example.dances.filter(dance => dance.name is "reel" | "hornpipe")
  Rulebook { ..example, dances, links: [] }
}

// The example's rules, with just its two linked dances.
pub fn jig_rules() -> Rulebook {
  example = example_rules()
  dances = example.dances.filter(dance => dance.name is "light jig" | "single jig")
  Rulebook { ..example, dances, championship: none }
}

// The same rules with one age group, and no grade that a pupil outgrows.
pub fn for_any_age(rules: Rulebook) -> Rulebook {
  Rulebook {
    ..rules,
    age_groups: [AgeGroup { name: "any age" }],
    grades: rules.grades.map(grade => Level { ..grade, max_age: none }),
  }
}

test "the example's entries" with scenarios {
  expect stepdance(list_entries, example_files())
    == CommandResult { stdout: expected_entries.utf8_lossy() }
}

test "the example's placings" with scenarios {
  expect stepdance(list_placings, example_files())
    == CommandResult { stdout: expected_placings.utf8_lossy() }
}

test "a missing file or a wrong date exits with 2" with scenarios {
  expect stepdance("entries rules absent results --on 2027-03-17", example_files())
    == CommandResult { exit_code: 2, stderr: "stepdance: absent: no such file or folder\n" }
  expect stepdance("entries rules pupils results --on 2027-02-30", example_files()).exit_code == 2
}

test "a reader that stops early ends it with 141" with scenarios {
  on_machine(example_files(), () => {
    command = start_command(list_entries)
    command.close_output()
    expect command.wait_for_exit(5s) == 141
  })
}
