// The "Check" lines that `entries` and `form` print.
import json
import server/scenarios { CommandResult }
import /src/helpers { rules_with }
import /src/main {
  Files, example_files, fill_in_form, for_any_age, jig_rules, list_entries, no_results, stepdance,
  two_dance_rules, weekend_files, weekend_form,
}
import /src/rulebook { Rulebook }

test "a form has every kind of Check line in order, and counts them all" with scenarios {
  files = Files {
    pupils: """
      name,born,championship
      Aoife,2016-05-14,
      Sean,2011-01-20,preliminary
      """,
    results: """
      pupil,date,feis,dance,level,place,competed
      Aoife,2062-02-06,Spring Feis,reel,beginner,1,8
      Aoife,2027-03-14,Sunday Feis,reel,beginner,,8
      Aoife,2027-01-16,Morning Feis,hornpipe,beginner,1,8
      Aoife,2027-01-16,Noon Feis,hornpipe,beginner,2,8
      Aoife,2027-01-16,Evening Feis,hornpipe,beginner,3,8
      Aoife,2027-01-16,Morning Feis,reel,beginner,1,8
      Aoife,2027-01-16,Noon Feis,reel,beginner,1,8
      Aoife,2027-01-16,Morning Feis,light jig,beginner,1,8
      Aoife,2027-01-16,Morning Feis,single jig,beginner,1,8
      Aoife,2027-01-17,Noon Feis,slip jig,novice,,8
      Aoife,2027-01-17,Noon Feis,reel,beginner,1,8
      Sean,2025-10-11,Harvest Feis,reel,prizewinner,1,8
      """,
    syllabus: """
      number,dance,level
      112,reel,beginner
      900,championship,preliminary
      """,
    wishes: "pupil\nAoife\nSean\n",
  }

  printed = """
    Form for 2027-03-13

    Aoife, age 10
      reel  112  beginner
      Check 2027-01-17 Noon Feis, novice slip jig: not counted, not yet qualified for the level
      Check 2027-01-17 Noon Feis, beginner reel: also won on 2027-01-16
      Check 2027-01-16, beginner reel: 2 wins on one day
      Check 2027-01-16, beginner hornpipe: 3 wins on one day
      Check 2 results dated after 2027-03-13: not counted

    Sean, age 15
      championship  900  preliminary

    2 entered, 0 not entered, 5 to check

    """
  expect stepdance(weekend_form, files) == CommandResult { stdout: printed }
}

test "repeated wins and results that don't count are flagged in one order, up to the date"
    with scenarios {
  files = Files {
    rules: json.encode(jig_rules()),
    pupils: "name,born,light jig,single jig\nMaeve,2014-06-30,prizewinner,novice\n",
    results: """
      pupil,date,feis,dance,level,place,competed
      Maeve,2018-10-13,Harvest Feis,light jig,beginner,,8
      Maeve,2026-10-10,Harvest Feis,light jig,prizewinner,1,8
      Maeve,2026-10-11,Harvest Feis,light jig,prizewinner,1,8
      Maeve,2026-11-14,Autumn Feis,light jig,novice,,8
      Maeve,2027-02-06,Spring Feis,light jig,novice,1,8
      Maeve,2027-03-12,March Feis,light jig,prizewinner,1,8
      Maeve,2027-03-13,March Feis,light jig,prizewinner,1,8
      """,
  }

  printed = """
    Entries for 2027-03-13

    Maeve, age 12: U15
      light jig   prizewinner
      single jig  novice       needs 1 win in novice for prizewinner
      Check 2018-10-13 Harvest Feis, beginner light jig: not counted, in no age group
      Check 2026-10-11 Harvest Feis, prizewinner light jig: also won on 2026-10-10
      Check 2026-11-14 Autumn Feis, novice light jig: not counted, below the starting level
      Check 2027-02-06 Spring Feis, novice light jig: not counted, below the starting level, so it isn't carried to single jig

    """
  command = "entries rules pupils results --on 2027-03-13"
  expect stepdance(command, files) == CommandResult { stdout: printed }
}

test "two wins on one day, and a result from a later year, are flagged in that order"
    with scenarios {
  files = Files {
    rules: json.encode(for_any_age(two_dance_rules())),
    pupils: """
      name,born,championship
      Sean,2011-01-20,preliminary
      """,
    results: """
      pupil,date,feis,dance,level,place,competed
      Sean,2027-02-06,St Brigid's Feis,championship,preliminary,1,9
      Sean,2027-02-06,Brigid's Feis,championship,preliminary,1,9
      Sean,2027-03-17,Spring Feis,championship,open,4,12
      Sean,2062-10-10,Harvest Feis,championship,preliminary,1,14
      """,
  }

  printed = """
    Entries for 2027-03-17

    Sean, age 15: any age
      reel          -                    closed to a championship dancer
      hornpipe      -                    closed to a championship dancer
      championship  preliminary or open  must move up to open from 2028-01-01 (wins)
      Check 2027-02-06, preliminary championship: 2 wins on one day
      Check 1 result dated after 2027-03-17: not counted

    """
  expect stepdance(list_entries, files) == CommandResult { stdout: printed }
}

test "a result below her starting level is flagged after an earlier day's has counted"
    with scenarios {
  files = Files {
    pupils: """
      name,born,reel,hornpipe
      Aoife,2016-05-14,novice,novice
      Ciara,2016-08-02,novice,
      """,
    results: """
      pupil,date,feis,dance,level,place,competed
      Aoife,2027-02-06,Spring Feis,reel,beginner,1,8
      Aoife,2026-10-10,Harvest Feis,reel,novice,,8
      Aoife,2026-10-10,Morning Feis,reel,beginner,,8
      Aoife,2025-10-11,Harvest Feis,reel,beginner,1,8
      Aoife,2026-10-11,Sunday Feis,reel,beginner,,8
      Aoife,2027-02-06,Spring Feis,hornpipe,beginner,1,8
      Ciara,2026-10-10,Harvest Feis,reel,prizewinner,,8
      Ciara,2027-02-06,Spring Feis,reel,beginner,1,8
      """,
    syllabus: "number,dance,level\n212,reel,novice\n312,reel,prizewinner\n",
    wishes: "pupil\nAoife\nCiara\n",
  }

  printed = """
    Form for 2027-03-13

    Aoife, age 10
      reel  212  novice
      Check 2026-10-11 Sunday Feis, beginner reel: not counted, below the starting level
      Check 2027-02-06 Spring Feis, beginner reel: not counted, below the starting level

    Ciara, age 10
      reel  212  novice
      Check 2026-10-10 Harvest Feis, prizewinner reel: not counted, not yet qualified for the level

    2 entered, 0 not entered, 3 to check

    """
  expect stepdance(weekend_form, files) == CommandResult { stdout: printed }
}

test "a win is flagged if she won at a feis of that name up to 14 days earlier" with scenarios {
  files = Files {
    pupils: """
      name,born,championship
      Sean,2011-01-20,preliminary
      Aoife,2016-05-14,
      """,
    results: """
      pupil,date,feis,dance,level,place,competed
      Sean,2026-10-11,Harvest Feis,championship,preliminary,1,14
      Sean,2026-10-10,Harvest Feis,championship,preliminary,1,14
      Aoife,2027-01-02,Class Feis,reel,beginner,1,8
      Aoife,2027-01-16,class-feis,reel,beginner,2,8
      Aoife,2027-01-31,Class Feis,reel,beginner,1,8
      Aoife,2027-02-01,Other Feis,reel,beginner,1,8
      Aoife,2027-02-02,Class Feis,reel,beginner,1,4
      Aoife,2027-02-03,Class Feis,reel,beginner,1,8
      Aoife,2027-02-04,Class Feis,reel,beginner,1,8
      Aoife,2027-02-01,Class Feis,hornpipe,novice,1,8
      """,
    syllabus: """
      number,dance,level
      112,reel,beginner
      900,championship,preliminary
      950,championship,open
      """,
    wishes: "pupil\nSean\nAoife\n",
  }

  printed = """
    Form for 2027-03-13

    Sean, age 15
      championship  950  open
      Check 2026-10-11 Harvest Feis, preliminary championship: also won on 2026-10-10

    Aoife, age 10
      reel  112  beginner
      Check 2027-01-16 class-feis, beginner reel: also won on 2027-01-02
      Check 2027-02-01 Class Feis, novice hornpipe: not counted, not yet qualified for the level
      Check 2027-02-03 Class Feis, beginner reel: also won on 2027-01-31
      Check 2027-02-04 Class Feis, beginner reel: also won on 2027-02-03

    2 entered, 0 not entered, 5 to check

    """
  expect stepdance(weekend_form, files) == CommandResult { stdout: printed }
}

test "results from the competition date on are left out, and those after it are flagged"
    with scenarios {
  on_the_day = "entries rules pupils results --on 2026-10-10"
  with_later_results = stepdance(on_the_day, example_files())
  warning = "  Check 2 results dated after 2026-10-10: not counted\n"
  expect with_later_results.stdout.count(warning) == 3
  expect stepdance(on_the_day, Files { ..example_files(), results: no_results }) == CommandResult {
    ..with_later_results,
    stdout: with_later_results.stdout.replace(warning, ""),
  }
}

test "a form checks the results before its last day, and counts those after it" with scenarios {
  files = Files {
    pupils: "name,born,reel\nAoife,2016-05-14,novice\n",
    results: """
      pupil,date,feis,dance,level,place,competed
      Aoife,2027-03-14,March Feis,reel,novice,1,8
      Aoife,2027-03-13,March Feis,hornpipe,novice,,8
      Aoife,2027-03-15,March Feis,slip jig,novice,,8
      Aoife,2027-03-16,March Feis,light jig,beginner,,8
      """,
    syllabus: """
      number,dance,level,date
      212,reel,novice,2027-03-15
      312,reel,prizewinner,2027-03-15
      140,hornpipe,beginner,
      """,
    wishes: "pupil,dance\nAoife,reel\n",
  }

  printed = """
    Form for 2027-03-13

    Aoife, age 10
      reel  312  prizewinner on 2027-03-15
      Check 2027-03-13 March Feis, novice hornpipe: not counted, not yet qualified for the level
      Check 1 result dated after 2027-03-15: not counted

    1 entered, 0 not entered, 2 to check

    """
  expect stepdance(weekend_form, files) == CommandResult { stdout: printed }
}

test "neither day is preferred, and the Check lines go by the last" with scenarios {
  files = Files {
    ..weekend_files(),
    results: """
      pupil,date,feis,dance,level,place,competed
      Aoife,2026-10-10,Harvest Feis,reel,beginner,2,11
      Aoife,2027-02-06,Spring Feis,light jig,beginner,3,8
      Ciara,2027-10-10,Harvest Feis,reel,beginner,,9
      """,
    syllabus: """
      number,dance,level,min_age,max_age,date
      110,reel,beginner,,,2027-03-13
      111,reel,beginner,,9,2027-03-15
      120,light jig,beginner,,,2027-03-14
      121,light jig,beginner,,,
      130,single jig,beginner,,,
      131,single jig,beginner,,,2027-03-14
      241,hornpipe,novice,,,
      """,
    wishes: "pupil\nCiara\n",
  }

  printed = """
    Form for 2027-03-13

    Ciara, age 8
      reel        111  beginner on 2027-03-15
      light jig   120  beginner on 2027-03-14
      single jig  130  beginner
      hornpipe    -    not entered, no beginner competition for age 8
      Check 1 result dated after 2027-03-15: not counted

    3 entered, 1 not entered, 1 to check

    """
  expect stepdance(weekend_form, files) == CommandResult { stdout: printed }
}

test "a Saturday win that counts twice for Sunday is flagged" with scenarios {
  files = Files {
    pupils: "name,born,championship\nSean,2011-01-20,preliminary\n",
    results: """
      pupil,date,feis,dance,level,place,competed
      Sean,2027-01-16,Winter Feis,championship,preliminary,1,14
      Sean,2027-03-13,St Brigid's Feis,championship,preliminary,1,9
      Sean,2027-03-13,Brigid's Feis,championship,preliminary,1,9
      """,
    syllabus: """
      number,dance,level,date
      900,championship,preliminary,2027-03-14
      950,championship,open,2027-03-14
      """,
    wishes: "pupil\nSean\n",
  }

  printed = """
    Form for 2027-03-13

    Sean, age 15
      championship  950  open on 2027-03-14
      Check 2027-03-13, preliminary championship: 2 wins on one day

    1 entered, 0 not entered, 1 to check

    """
  expect stepdance(weekend_form, files) == CommandResult { stdout: printed }
}

test "a form has no Check lines for a pupil in no age group, or for one with no wishes"
    with scenarios {
  files = Files {
    pupils: "name,born\nAoife,2016-05-14\nTara,2023-06-01\n",
    results: """
      pupil,date,feis,dance,level,place,competed
      Aoife,2027-02-06,Spring Feis,reel,novice,1,8
      Tara,2027-02-06,Spring Feis,reel,beginner,1,8
      """,
    syllabus: "number,dance,level\n110,reel,beginner\n",
    wishes: "pupil,number\nTara,110\n",
  }

  printed = """
    Form for 2027-03-17

    Tara, age 3
      reel  -  not entered, in no age group

    0 entered, 1 not entered, 0 to check

    """
  expect stepdance(fill_in_form, files) == CommandResult { stdout: printed }
}

test "a pupil who fits an age group on just one of the days has Check lines, which go by the last"
    with scenarios {
  // She's too old after the first day, or too young until the last.
  (born, age) = each(("2008-03-14", 18), ("2023-03-15", 3))
  rules = rules_with(`"min_age": 15`, `"min_age": 15, "max_age": 18`)
  files = Files {
    rules: json.encode(Rulebook { ..rules, age_on: :competition_day }),
    pupils: "name,born\nTara,{born}\n",
    results: "{no_results}Tara,2062-10-10,Harvest Feis,reel,beginner,,7\n",
    syllabus: "number,dance,level,date\n110,reel,beginner,2027-03-15\n140,hornpipe,beginner,2027-03-14\n",
    wishes: "pupil,number\nTara,140\n",
  }

  printed = """
    Form for 2027-03-13

    Tara, age {age}
      hornpipe  -  not entered, in no age group
      Check 1 result dated after 2027-03-15: not counted

    0 entered, 1 not entered, 1 to check

    """
  expect stepdance(weekend_form, files) == CommandResult { stdout: printed }
}
