// Runs the real main on a simulated machine. This has the example, the exit codes and what the
// command's other tests share. Those are in command/, by subject.
import server/scenarios { CommandResult, run_command, start_command, write_file }
import ./ages { AgeGroup }
import ./helpers { example_rules, rules_file_with, rules_with }
import ./ladder { Level }

const rules_file: [u8] = embed "../example/rules.json"
const pupils_file: [u8] = embed "../example/pupils.csv"
const results_file: [u8] = embed "../example/results.csv"
const expected_entries: [u8] = embed "../example/entries.txt"
const expected_placings: [u8] = embed "../example/placings.txt"

pub const no_results = "pupil,date,feis,dance,level,place,competed\n"

pub const list_entries = "entries rules pupils results --on 2027-03-17"
pub const list_placings = "placings rules pupils results"
pub const fill_in_form = "form rules pupils results syllabus wishes --on 2027-03-17"
pub const weekend_form = "form rules pupils results syllabus wishes --on 2027-03-13"
pub const new_year_form = "form rules pupils results syllabus wishes --on 2026-12-31"

// What's on the machine. Each file has its field's name.
pub data Files {
  rules: Text = rules_file.utf8_lossy(),
  pupils: Text,
  results: Text = no_results,
  syllabus: Text = "",
  wishes: Text = "",
}

// Runs the command to its end, on a new machine.
pub fn stepdance(arguments: Str, files: Files) -> CommandResult {
  var ended: CommandResult? = none
  on_machine(files, () => { ended = run_command(arguments) })
  ended else panic("the scene has run")
}

fn on_machine(files: Files, scene: fn()) {
  scenarios.run(main, autostart: false, () => {
    write_file("rules", files.rules)
    write_file("pupils", files.pupils)
    write_file("results", files.results)
    write_file("syllabus", files.syllabus)
    write_file("wishes", files.wishes)
    scene()
  })
}

pub fn example_files() -> Files {
  Files { pupils: pupils_file.utf8_lossy(), results: results_file.utf8_lossy() }
}

pub fn weekend_files() -> Files {
  Files {
    pupils: "name,born\nAoife,2016-05-14\nCiara,2018-02-01\n",
    results: """
      pupil,date,feis,dance,level,place,competed
      Aoife,2026-10-10,Harvest Feis,reel,beginner,2,11
      Aoife,2027-02-06,Spring Feis,light jig,beginner,3,8
      """,
    syllabus: """
      number,dance,level,min_age,max_age,date
      111,reel,beginner,,9,2027-03-13
      212,reel,novice,10,11,
      120,light jig,beginner,,,
      220,light jig,novice,,,2027-03-14
      240,hornpipe,novice; beginner,,,2027-03-14
      """,
    wishes: """
      pupil,number,dance,level
      Aoife,,,
      Aoife,,light jig,novice
      Ciara,,,
      """,
  }
}

// The example's rules, with one dance of each shoe.
pub fn two_dance_rules() -> Rulebook {
  example = example_rules()
  dances = example.dances.filter(dance => dance.name is "reel" | "hornpipe")
  Rulebook { ..example, dances, links: [] }
}

// The example's rules, with just its two linked dances.
pub fn jig_rules() -> Rulebook {
  example = example_rules()
  dances = example.dances.filter(dance => dance.name is "light jig" | "single jig")
  Rulebook { ..example, dances, championship: none }
}

// The same rules with one age group, and no grade that a pupil outgrows.
pub fn for_any_age(rules: Rulebook) -> Rulebook {
  Rulebook {
    ..rules,
    age_groups: [AgeGroup { name: "any age" }],
    grades: rules.grades.map(grade => Level { ..grade, max_age: none }),
  }
}

test "the example's entries" with scenarios {
  expect stepdance(list_entries, example_files())
    == CommandResult { stdout: expected_entries.utf8_lossy() }
}

test "the example's placings" with scenarios {
  expect stepdance(list_placings, example_files())
    == CommandResult { stdout: expected_placings.utf8_lossy() }
}

test "a missing file or a wrong date exits with 2" with scenarios {
  expect stepdance("entries rules absent results --on 2027-03-17", example_files())
    == CommandResult { exit_code: 2, stderr: "stepdance: absent: no such file or folder\n" }
  expect stepdance("entries rules pupils results --on 2027-02-30", example_files()).exit_code == 2
}

test "a reader that stops early ends it with 141" with scenarios {
  on_machine(example_files(), () => {
    command = start_command(list_entries)
    command.close_output()
    expect command.wait_for_exit(5s) == 141
  })
}

test "a row that names nothing enters her lowest level in each dance, in the pupils file's order"
    with scenarios {
  files = Files {
    pupils: """
      name,born,reel
      Aoife,2016-05-14,
      Ciara,2018-02-01,
      Maeve,2014-06-30,
      Orla,2017-01-01,novice from 2027-03-17
      """,
    results: """
      pupil,date,feis,dance,level,place,competed
      Aoife,2026-10-10,Harvest Feis,reel,beginner,2,11
      Aoife,2027-02-06,Spring Feis,light jig,beginner,3,8
      Aoife,2026-10-10,Harvest Feis,hornpipe,beginner,1,4
      """,
    syllabus: """
      number,dance,level,min_age,max_age
      111,reel,beginner,,9
      112,reel,beginner,10,11
      211,reel,novice,,9
      212,reel,novice,10,11
      213,reel,novice,12,
      120,light jig,beginner,,
      220,light jig,novice,,
      240,hornpipe,novice; beginner,,
      900,championship,preliminary,,
      """,
    wishes: """
      pupil
      Orla
      maeve
      Aoife
      """,
  }

  printed = """
    Form for 2027-03-17

    Aoife, age 10
      reel       212  novice
      light jig  120  beginner
      hornpipe   240  beginner

    Maeve, age 12
      reel       213  novice
      light jig  220  novice
      hornpipe   240  novice

    Orla, age 10
      reel       212  novice
      light jig  120  beginner
      hornpipe   240  beginner

    9 entered, 0 not entered, 0 to check

    """
  expect stepdance(fill_in_form, files) == CommandResult { stdout: printed }
}

test "a higher level is entered only where it or its number is named" with scenarios {
  files = Files {
    pupils: """
      name,born
      Aoife,2016-05-14
      Ciara,2016-08-02
      """,
    results: """
      pupil,date,feis,dance,level,place,competed
      Aoife,2027-02-06,Spring Feis,light jig,beginner,1,8
      Aoife,2027-02-06,Spring Feis,reel,beginner,1,8
      Ciara,2027-02-06,Spring Feis,light jig,beginner,1,8
      Ciara,2027-02-06,Spring Feis,reel,beginner,1,8
      """,
    syllabus: """
      number,dance,level
      10,reel,novice;beginner
      220,light jig,novice
      230A,single jig,novice; prizewinner
      """,
    wishes: """
      pupil,number,dance,level
      Aoife,,,
      Ciara,230a,,
      Ciara,,Light Jig,Novice
      Ciara,10,,
      """,
  }

  printed = """
    Form for 2027-03-17

    Aoife, age 10
      reel        10  beginner
      light jig   -   not entered, no beginner competition for age 10
      single jig  -   not entered, no beginner competition for age 10

    Ciara, age 10
      reel        10    beginner
      light jig   220   novice, which closes beginner
      single jig  230A  novice, which closes beginner

    4 entered, 2 not entered, 0 to check

    """
  expect stepdance(fill_in_form, files) == CommandResult { stdout: printed }
}

test "a championship that would close her grades is entered only where it's named" with scenarios {
  files = Files {
    pupils: """
      name,born,reel,hornpipe,championship
      Niamh,2013-09-02,prizewinner,prizewinner,
      Roisin,2013-03-09,prizewinner,prizewinner,
      Seán,2011-01-20,,,preliminary
      """,
    results: """
      pupil,date,feis,dance,level,place,competed
      Niamh,2026-10-10,Harvest Feis,reel,prizewinner,1,7
      Niamh,2027-02-06,Spring Feis,hornpipe,prizewinner,1,9
      Roisin,2026-10-10,Harvest Feis,reel,prizewinner,1,7
      Roisin,2027-02-06,Spring Feis,hornpipe,prizewinner,1,9
      Seán,2027-01-16,Winter Feis,championship,preliminary,1,14
      Seán,2027-02-06,Spring Feis,championship,preliminary,1,9
      """,
    syllabus: """
      number,dance,level,min_age
      900,championship,preliminary,12
      950,championship,open,12
      310,reel,prizewinner,
      """,
    wishes: """
      pupil,dance
      Niamh,
      Roisin,championship
      Roisin,
      Seán,
      """,
  }

  printed = """
    Form for 2027-03-17

    Niamh, age 13
      reel          310  prizewinner
      championship  -    not entered, it would close the grades

    Roisin, age 13
      reel          310  prizewinner
      championship  900  preliminary, which closes the grades

    Seán, age 15
      championship  900  preliminary

    4 entered, 1 not entered, 0 to check

    """
  expect stepdance(fill_in_form, files) == CommandResult { stdout: printed }
}

test "each wish that isn't met says why, and her Check lines follow" with scenarios {
  files = Files {
    pupils: """
      name,born,light jig,championship
      Aoife,2016-05-14,,
      Bríd,2021-04-01,prizewinner,
      Tara,2023-06-01,,
      Seán,2011-01-20,,preliminary
      """,
    results: """
      pupil,date,feis,dance,level,place,competed
      Aoife,2026-10-10,Harvest Feis,reel,beginner,2,11
      Aoife,2027-02-06,Spring Feis,hornpipe,novice,1,6
      Aoife,2062-02-06,Spring Feis,light jig,beginner,1,6
      """,
    syllabus: """
      number,dance,level,min_age,max_age
      111,reel,beginner,,9
      121,light jig,beginner,,9
      122,light jig,beginner,10,11
      """,
    wishes: """
      pupil,number,dance,level
      Aoife,111,,
      Aoife,121,,
      Aoife,,single jig,
      Aoife,,hornpipe,novice
      Aoife,,championship,
      Bríd,,light jig,
      Tara,,,
      Seán,,reel,
      """,
  }

  printed = """
    Form for 2027-03-17

    Aoife, age 10
      reel          -  not entered, already moved up from the level
      light jig     -  not entered, wrong age for 121
      single jig    -  not entered, no beginner competition for age 10
      hornpipe      -  not entered, not yet qualified for the level
      championship  -  not entered, without the championship prerequisites
      Check 2027-02-06 Spring Feis, novice hornpipe: not counted, not yet qualified for the level
      Check 1 result dated after 2027-03-17: not counted

    Bríd, age 5
      light jig  -  not entered, too young for the level

    Tara, age 3
      reel       -  not entered, in no age group
      light jig  -  not entered, in no age group

    Seán, age 15
      reel  -  not entered, closed to a championship dancer

    0 entered, 9 not entered, 2 to check

    """
  expect stepdance(fill_in_form, files) == CommandResult { stdout: printed }
}

test "of several competitions that take her, she gets the closest in age" with scenarios {
  files = Files {
    pupils: """
      name,born
      Aoife,2017-02-01
      Ciara,2016-12-31
      """,
    syllabus: """
      number,dance,level,min_age,max_age,notes
      1,reel,beginner,,,any age
      2,reel,beginner,,11,
      3,reel,beginner,,9,
      4,light jig,beginner,,10,
      5,light jig,beginner,10,10,
      6,light jig,beginner,8,10,
      7,hornpipe,beginner;novice,9,10,
      8,hornpipe,beginner,9,10,
      """,
    wishes: """
      pupil,number
      Aoife,
      Ciara,
      Ciara,8
      """,
  }

  printed = """
    Form for 2027-03-17

    Aoife, age 9
      reel       3  beginner
      light jig  6  beginner
      hornpipe   7  beginner

    Ciara, age 10
      reel       2  beginner
      light jig  5  beginner
      hornpipe   8  beginner

    6 entered, 0 not entered, 0 to check

    """
  expect stepdance(fill_in_form, files) == CommandResult { stdout: printed }
}

test "a line names every level that it closes, lowest first" with scenarios {
  var rules = rules_with("at_once", "optional")
  rules.links.push(rulebook.Link { from: "reel", to: "single jig" })
  files = Files {
    rules: json.encode(rules),
    pupils: "name,born,reel\nAoife,2016-05-14,novice\n",
    results: """
      pupil,date,feis,dance,level,place,competed
      Aoife,2027-01-16,Winter Feis,light jig,beginner,1,8
      Aoife,2027-02-06,Spring Feis,reel,novice,1,8
      """,
    syllabus: "number,dance,level\n330,single jig,prizewinner\n",
    wishes: "pupil,number\nAoife,330\n",
  }

  printed = """
    Form for 2027-03-17

    Aoife, age 10
      single jig  330  prizewinner, which closes beginner and novice

    1 entered, 0 not entered, 0 to check

    """
  expect stepdance(fill_in_form, files) == CommandResult { stdout: printed }
}

test "an empty syllabus or no wishes leaves the form empty" with scenarios {
  files = Files {
    pupils: "name,born\nAoife,2016-05-14\n",
    syllabus: "number,dance,level\n",
    wishes: "pupil\nAoife\n",
  }

  counts = "0 entered, 0 not entered, 0 to check\n"
  expect stepdance(fill_in_form, files)
    == CommandResult { stdout: "Form for 2027-03-17\n\nAoife, age 10\n\n{counts}" }

  expect stepdance(fill_in_form, Files { ..files, wishes: "pupil\n" })
    == CommandResult { stdout: "Form for 2027-03-17\n\n{counts}" }
}

test "a form's names and numbers can't send commands to the terminal" with scenarios {
  files = Files {
    pupils: "name,born\nA\u{1b}[2J,2016-05-14\n",
    syllabus: "number,dance,level,max_age\n1\u{1b},reel,beginner,\n2\u{1b},hornpipe,beginner,9\n",
    wishes: "pupil,number\nA\u{1b}[2J,1\u{1b}\nA\u{1b}[2J,2\u{1b}\n",
  }

  printed = """
    Form for 2027-03-17

    A\u{fffd}[2J, age 10
      reel      1\u{fffd}  beginner
      hornpipe  -   not entered, wrong age for 2\u{fffd}

    1 entered, 1 not entered, 0 to check

    """
  expect stepdance(fill_in_form, files) == CommandResult { stdout: printed }
}

test "with --csv only the entries are printed, spelled as their own files spell them"
    with scenarios {
  files = Files {
    pupils: """
      name,born,reel
      "Byrne, Aoife",2016-05-14,novice
      Maeve Walsh,2014-06-30,
      """,
    syllabus: """
      number,dance,level,max_age
      140,Hornpipe,Beginner,11
      212A,REEL,novice,
      """,
    wishes: """
      pupil,number
      maeve walsh,212a
      Maeve Walsh,
      "byrne, aoife",
      """,
  }

  printed = """
    pupil,born,number,dance,level
    "Byrne, Aoife",2016-05-14,212A,reel,novice
    "Byrne, Aoife",2016-05-14,140,hornpipe,beginner
    Maeve Walsh,2014-06-30,212A,reel,novice

    """
  expect stepdance("{fill_in_form} --csv", files)
    == CommandResult { stdout: printed, stderr: "3 entered, 1 not entered, 0 to check\n" }
}

test "with --csv a cell is quoted only where it has to be, and Check lines are only counted"
    with scenarios {
  (cell, written) = each(
    (`"#1; O'Neill"`, "#1; O'Neill"),
    ("=1 +\t2", "=1 +\t2"),
    (`"Aoife ""Eva"""`, `"Aoife ""Eva"""`),
    ("\"two\nlines\"", "\"two\nlines\""),
  )

  files = Files {
    pupils: "name,born\n{cell},2016-05-14\n",
    results: "{no_results}{cell},2062-02-06,Spring Feis,reel,beginner,1,8\n",
    syllabus: "number,dance,level\r\n{cell},reel,novice;beginner\r\n",
    wishes: "pupil\n{cell}\n",
  }

  expect stepdance("{fill_in_form} --csv", files) == CommandResult {
    stdout: "pupil,born,number,dance,level\n{written},2016-05-14,{written},reel,beginner\n",
    stderr: "1 entered, 0 not entered, 1 to check\n",
  }
}

test "an entry after the first day has its date after the level" with scenarios {
  files = weekend_files()
  printed = """
    Form for 2027-03-13

    Aoife, age 10
      reel       212  novice
      light jig  220  novice on 2027-03-14, which closes beginner
      hornpipe   240  beginner on 2027-03-14

    Ciara, age 8
      reel       111  beginner
      light jig  120  beginner
      hornpipe   240  beginner on 2027-03-14

    6 entered, 0 not entered, 0 to check

    """
  expect stepdance(weekend_form, files) == CommandResult { stdout: printed }
}

test "a grade stands on the day before the championship that closes it" with scenarios {
  files = Files {
    pupils: """
      name,born,reel,hornpipe
      Niamh,2013-09-02,prizewinner,prizewinner
      """,
    results: """
      pupil,date,feis,dance,level,place,competed
      Niamh,2026-10-10,Harvest Feis,reel,prizewinner,1,7
      Niamh,2026-10-10,Harvest Feis,hornpipe,prizewinner,1,9
      """,
    syllabus: """
      number,dance,level,min_age,max_age,date
      313,reel,prizewinner,12,,
      900,championship,preliminary,,,2027-03-14
      """,
    wishes: "pupil,number\nNiamh,313\nNiamh,900\n",
  }

  printed = """
    Form for 2027-03-13

    Niamh, age 13
      reel          313  prizewinner
      championship  900  preliminary on 2027-03-14, which closes the grades

    2 entered, 0 not entered, 0 to check

    """
  expect stepdance(weekend_form, files) == CommandResult { stdout: printed }
}

test "over New Year her heading goes by the first day, and each line by its own" with scenarios {
  files = Files {
    pupils: "name,born\nAoife,2016-05-14\n",
    results: "{no_results}Aoife,2026-10-10,Harvest Feis,reel,beginner,2,11\n",
    syllabus: """
      number,dance,level,max_age,date
      110,reel,beginner,,2027-01-01
      210,reel,novice,,2027-01-01
      120,light jig,beginner,9,
      140,hornpipe,beginner,9,2027-01-01
      """,
    wishes: "pupil\nAoife\n",
  }

  printed = """
    Form for 2026-12-31

    Aoife, age 9
      reel       210  novice on 2027-01-01
      light jig  120  beginner
      hornpipe   -    not entered, no beginner competition for age 10

    2 entered, 1 not entered, 0 to check

    """
  expect stepdance(new_year_form, files) == CommandResult { stdout: printed }
}

test "with --csv every entry has its date, also on the first day" with scenarios {
  files = weekend_files()
  printed = """
    pupil,born,number,dance,level,date
    Aoife,2016-05-14,212,reel,novice,2027-03-13
    Aoife,2016-05-14,220,light jig,novice,2027-03-14
    Aoife,2016-05-14,240,hornpipe,beginner,2027-03-14
    Ciara,2018-02-01,111,reel,beginner,2027-03-13
    Ciara,2018-02-01,120,light jig,beginner,2027-03-13
    Ciara,2018-02-01,240,hornpipe,beginner,2027-03-14

    """
  expect stepdance("{weekend_form} --csv", files)
    == CommandResult { stdout: printed, stderr: "6 entered, 0 not entered, 0 to check\n" }
}

test "with --csv a date column that's all blank adds none" with scenarios {
  files = Files {
    ..weekend_files(),
    syllabus: """
      number,dance,level,min_age,max_age,date
      111,reel,beginner,,9,
      212,reel,novice,10,11,
      """,
    wishes: "pupil\nAoife\n",
  }

  printed = """
    pupil,born,number,dance,level
    Aoife,2016-05-14,212,reel,novice

    """
  expect stepdance("{weekend_form} --csv", files)
    == CommandResult { stdout: printed, stderr: "1 entered, 0 not entered, 0 to check\n" }
}

test "with --csv any date adds the column, even the first day in a row that nobody enters"
    with scenarios {
  files = Files {
    ..weekend_files(),
    syllabus: """
      number,dance,level,min_age,max_age,date
      111,reel,beginner,,9,2027-03-13
      212,reel,novice,10,11,
      """,
    wishes: "pupil\nAoife\n",
  }

  printed = """
    pupil,born,number,dance,level,date
    Aoife,2016-05-14,212,reel,novice,2027-03-13

    """
  expect stepdance("{weekend_form} --csv", files)
    == CommandResult { stdout: printed, stderr: "1 entered, 0 not entered, 0 to check\n" }
}

test "a date 14 days after the first is accepted, and with --csv the counts go by it"
    with scenarios {
  files = Files {
    pupils: "name,born\nAoife,2016-05-14\n",
    results: """
      pupil,date,feis,dance,level,place,competed
      Aoife,2027-03-20,Spring Feis,reel,beginner,1,8
      Aoife,2027-03-21,Spring Feis,reel,beginner,1,8
      Aoife,2027-03-26,Eve Feis,hornpipe,novice,,8
      """,
    syllabus: """
      number,dance,level,date
      112,reel,beginner,
      240,hornpipe,novice,2027-03-27
      """,
    wishes: "pupil,dance\nAoife,reel\n",
  }

  printed = """
    pupil,born,number,dance,level,date
    Aoife,2016-05-14,112,reel,beginner,2027-03-13

    """
  expect stepdance("{weekend_form} --csv", files)
    == CommandResult { stdout: printed, stderr: "1 entered, 0 not entered, 2 to check\n" }
}

test "over New Year a grade that's lost to the championship says so, and no other does"
    with scenarios {
  files = Files {
    pupils: """
      name,born,reel,hornpipe
      Niamh,2013-09-02,prizewinner,prizewinner
      Tara,2022-06-01,,
      """,
    results: """
      pupil,date,feis,dance,level,place,competed
      Niamh,2026-10-10,Harvest Feis,reel,prizewinner,1,7
      Niamh,2026-10-10,Harvest Feis,hornpipe,prizewinner,1,7
      Tara,2062-10-10,Harvest Feis,reel,beginner,,7
      """,
    syllabus: """
      number,dance,level,min_age,max_age,date
      900,championship,preliminary,,,
      310,reel,prizewinner,,9,
      313,reel,prizewinner,13,14,2027-01-01
      340,hornpipe,prizewinner,,9,
      345,hornpipe,prizewinner,15,,2027-01-01
      110,reel,beginner,,,2027-01-01
      """,
    wishes: """
      pupil,dance
      Niamh,championship
      Niamh,reel
      Niamh,hornpipe
      Tara,reel
      """,
  }

  printed = """
    Form for 2026-12-31

    Niamh, age 12
      reel          -    not entered, closed to a championship dancer
      hornpipe      -    not entered, no prizewinner competition for age 12
      championship  900  preliminary, which closes the grades

    Tara, age 3
      reel  110  beginner on 2027-01-01
      Check 1 result dated after 2027-01-01: not counted

    2 entered, 2 not entered, 1 to check

    """
  expect stepdance(new_year_form, files) == CommandResult { stdout: printed }
}

test "a championship on both days costs her a grade, unless the later one is named" with scenarios {
  files = Files {
    pupils: """
      name,born,reel,hornpipe
      Niamh,2013-09-02,prizewinner,prizewinner
      Roisin,2013-03-09,prizewinner,prizewinner
      """,
    results: """
      pupil,date,feis,dance,level,place,competed
      Niamh,2026-10-10,Harvest Feis,reel,prizewinner,1,7
      Niamh,2026-10-10,Harvest Feis,hornpipe,prizewinner,1,7
      Roisin,2026-10-10,Harvest Feis,reel,prizewinner,1,7
      Roisin,2026-10-10,Harvest Feis,hornpipe,prizewinner,1,7
      """,
    syllabus: """
      number,dance,level,min_age,max_age,date
      900,championship,preliminary,,,2027-03-13
      901,championship,preliminary,,,2027-03-14
      313,reel,prizewinner,13,14,2027-03-14
      343,hornpipe,prizewinner,13,14,2027-03-14
      340,hornpipe,prizewinner,,,2027-03-13
      """,
    wishes: """
      pupil,number,dance
      Niamh,,championship
      Niamh,,
      Roisin,901,
      Roisin,,
      """,
  }

  printed = """
    Form for 2027-03-13

    Niamh, age 13
      reel          -    not entered, closed to a championship dancer
      hornpipe      340  prizewinner
      championship  900  preliminary, which closes the grades

    Roisin, age 13
      reel          313  prizewinner on 2027-03-14
      hornpipe      343  prizewinner on 2027-03-14
      championship  901  preliminary on 2027-03-14, which closes the grades

    5 entered, 1 not entered, 0 to check

    """
  expect stepdance(weekend_form, files) == CommandResult { stdout: printed }
}

test "a birthday and a dated move on the second day are behind each line's reason" with scenarios {
  files = Files {
    rules: rules_file_with("january_1", "competition_day"),
    pupils: """
      name,born,hornpipe
      Ciara,2017-03-14,novice from 2027-03-14
      """,
    syllabus: """
      number,dance,level,min_age,max_age,date
      111,reel,beginner,,9,2027-03-14
      112,reel,beginner,10,11,2027-03-13
      121,light jig,beginner,,9,2027-03-14
      122,light jig,beginner,10,11,2027-03-14
      131,slip jig,beginner,,9,2027-03-14
      140,hornpipe,beginner,,,2027-03-14
      240,hornpipe,novice,,,2027-03-13
      """,
    wishes: "pupil\nCiara\n",
  }

  printed = """
    Form for 2027-03-13

    Ciara, age 9
      reel       -    not entered, wrong age for 111
      light jig  122  beginner on 2027-03-14
      slip jig   -    not entered, no beginner competition for age 10
      hornpipe   -    not entered, already moved up from the level

    1 entered, 3 not entered, 0 to check

    """
  expect stepdance(weekend_form, files) == CommandResult { stdout: printed }
}
