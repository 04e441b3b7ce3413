// What `form --csv` prints.
import server/scenarios { CommandResult }
import /src/main { Files, fill_in_form, no_results, stepdance, weekend_files, weekend_form }

test "with --csv only the entries are printed, spelled as their own files spell them"
    with scenarios {
  files = Files {
    pupils: """
      name,born,reel
      "Byrne, Aoife",2016-05-14,novice
      Maeve Walsh,2014-06-30,
      """,
    syllabus: """
      number,dance,level,max_age
      140,Hornpipe,Beginner,11
      212A,REEL,novice,
      """,
    wishes: """
      pupil,number
      maeve walsh,212a
      Maeve Walsh,
      "byrne, aoife",
      """,
  }

  printed = """
    pupil,born,number,dance,level
    "Byrne, Aoife",2016-05-14,212A,reel,novice
    "Byrne, Aoife",2016-05-14,140,hornpipe,beginner
    Maeve Walsh,2014-06-30,212A,reel,novice

    """
  expect stepdance("{fill_in_form} --csv", files)
    == CommandResult { stdout: printed, stderr: "3 entered, 1 not entered, 0 to check\n" }
}

test "with --csv a cell is quoted only where it has to be, and Check lines are only counted"
    with scenarios {
  (cell, written) = each(
    (`"#1; O'Neill"`, "#1; O'Neill"),
    ("=1 +\t2", "=1 +\t2"),
    (`"Aoife ""Eva"""`, `"Aoife ""Eva"""`),
    ("\"two\nlines\"", "\"two\nlines\""),
  )

  files = Files {
    pupils: "name,born\n{cell},2016-05-14\n",
    results: "{no_results}{cell},2062-02-06,Spring Feis,reel,beginner,1,8\n",
    syllabus: "number,dance,level\r\n{cell},reel,novice;beginner\r\n",
    wishes: "pupil\n{cell}\n",
  }

  expect stepdance("{fill_in_form} --csv", files) == CommandResult {
    stdout: "pupil,born,number,dance,level\n{written},2016-05-14,{written},reel,beginner\n",
    stderr: "1 entered, 0 not entered, 1 to check\n",
  }
}

test "with --csv every entry has its date, also on the first day" with scenarios {
  files = weekend_files()
  printed = """
    pupil,born,number,dance,level,date
    Aoife,2016-05-14,212,reel,novice,2027-03-13
    Aoife,2016-05-14,220,light jig,novice,2027-03-14
    Aoife,2016-05-14,240,hornpipe,beginner,2027-03-14
    Ciara,2018-02-01,111,reel,beginner,2027-03-13
    Ciara,2018-02-01,120,light jig,beginner,2027-03-13
    Ciara,2018-02-01,240,hornpipe,beginner,2027-03-14

    """
  expect stepdance("{weekend_form} --csv", files)
    == CommandResult { stdout: printed, stderr: "6 entered, 0 not entered, 0 to check\n" }
}

test "with --csv a date column that's all blank adds none" with scenarios {
  files = Files {
    ..weekend_files(),
    syllabus: """
      number,dance,level,min_age,max_age,date
      111,reel,beginner,,9,
      212,reel,novice,10,11,
      """,
    wishes: "pupil\nAoife\n",
  }

  printed = """
    pupil,born,number,dance,level
    Aoife,2016-05-14,212,reel,novice

    """
  expect stepdance("{weekend_form} --csv", files)
    == CommandResult { stdout: printed, stderr: "1 entered, 0 not entered, 0 to check\n" }
}

test "with --csv any date adds the column, even the first day in a row that nobody enters"
    with scenarios {
  files = Files {
    ..weekend_files(),
    syllabus: """
      number,dance,level,min_age,max_age,date
      111,reel,beginner,,9,2027-03-13
      212,reel,novice,10,11,
      """,
    wishes: "pupil\nAoife\n",
  }

  printed = """
    pupil,born,number,dance,level,date
    Aoife,2016-05-14,212,reel,novice,2027-03-13

    """
  expect stepdance("{weekend_form} --csv", files)
    == CommandResult { stdout: printed, stderr: "1 entered, 0 not entered, 0 to check\n" }
}

test "a date 14 days after the first is accepted, and with --csv the counts go by it"
    with scenarios {
  files = Files {
    pupils: "name,born\nAoife,2016-05-14\n",
    results: """
      pupil,date,feis,dance,level,place,competed
      Aoife,2027-03-20,Spring Feis,reel,beginner,1,8
      Aoife,2027-03-21,Spring Feis,reel,beginner,1,8
      Aoife,2027-03-26,Eve Feis,hornpipe,novice,,8
      """,
    syllabus: """
      number,dance,level,date
      112,reel,beginner,
      240,hornpipe,novice,2027-03-27
      """,
    wishes: "pupil,dance\nAoife,reel\n",
  }

  printed = """
    pupil,born,number,dance,level,date
    Aoife,2016-05-14,112,reel,beginner,2027-03-13

    """
  expect stepdance("{weekend_form} --csv", files)
    == CommandResult { stdout: printed, stderr: "1 entered, 0 not entered, 2 to check\n" }
}
