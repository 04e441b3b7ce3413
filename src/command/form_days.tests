// What `form` prints for a feis of several days.
import server/scenarios { CommandResult }
import /src/helpers { rules_file_with }
import /src/main { Files, new_year_form, no_results, stepdance, weekend_files, weekend_form }

test "an entry after the first day has its date after the level" with scenarios {
  files = weekend_files()
  printed = """
    Form for 2027-03-13

    Aoife, age 10
      reel       212  novice
      light jig  220  novice on 2027-03-14, which closes beginner
      hornpipe   240  beginner on 2027-03-14

    Ciara, age 8
      reel       111  beginner
      light jig  120  beginner
      hornpipe   240  beginner on 2027-03-14

    6 entered, 0 not entered, 0 to check

    """
  expect stepdance(weekend_form, files) == CommandResult { stdout: printed }
}

test "over New Year her heading goes by the first day, and each line by its own" with scenarios {
  files = Files {
    pupils: "name,born\nAoife,2016-05-14\n",
    results: "{no_results}Aoife,2026-10-10,Harvest Feis,reel,beginner,2,11\n",
    syllabus: """
      number,dance,level,max_age,date
      110,reel,beginner,,2027-01-01
      210,reel,novice,,2027-01-01
      120,light jig,beginner,9,
      140,hornpipe,beginner,9,2027-01-01
      """,
    wishes: "pupil\nAoife\n",
  }

  printed = """
    Form for 2026-12-31

    Aoife, age 9
      reel       210  novice on 2027-01-01
      light jig  120  beginner
      hornpipe   -    not entered, no beginner competition for age 10

    2 entered, 1 not entered, 0 to check

    """
  expect stepdance(new_year_form, files) == CommandResult { stdout: printed }
}

test "a birthday and a dated move on the second day are behind each line's reason" with scenarios {
  files = Files {
    rules: rules_file_with("january_1", "competition_day"),
    pupils: """
      name,born,hornpipe
      Ciara,2017-03-14,novice from 2027-03-14
      """,
    syllabus: """
      number,dance,level,min_age,max_age,date
      111,reel,beginner,,9,2027-03-14
      112,reel,beginner,10,11,2027-03-13
      121,light jig,beginner,,9,2027-03-14
      122,light jig,beginner,10,11,2027-03-14
      131,slip jig,beginner,,9,2027-03-14
      140,hornpipe,beginner,,,2027-03-14
      240,hornpipe,novice,,,2027-03-13
      """,
    wishes: "pupil\nCiara\n",
  }

  printed = """
    Form for 2027-03-13

    Ciara, age 9
      reel       -    not entered, wrong age for 111
      light jig  122  beginner on 2027-03-14
      slip jig   -    not entered, no beginner competition for age 10
      hornpipe   -    not entered, already moved up from the level

    1 entered, 3 not entered, 0 to check

    """
  expect stepdance(weekend_form, files) == CommandResult { stdout: printed }
}

test "a grade stands on the day before the championship that closes it" with scenarios {
  files = Files {
    pupils: """
      name,born,reel,hornpipe
      Niamh,2013-09-02,prizewinner,prizewinner
      """,
    results: """
      pupil,date,feis,dance,level,place,competed
      Niamh,2026-10-10,Harvest Feis,reel,prizewinner,1,7
      Niamh,2026-10-10,Harvest Feis,hornpipe,prizewinner,1,9
      """,
    syllabus: """
      number,dance,level,min_age,max_age,date
      313,reel,prizewinner,12,,
      900,championship,preliminary,,,2027-03-14
      """,
    wishes: "pupil,number\nNiamh,313\nNiamh,900\n",
  }

  printed = """
    Form for 2027-03-13

    Niamh, age 13
      reel          313  prizewinner
      championship  900  preliminary on 2027-03-14, which closes the grades

    2 entered, 0 not entered, 0 to check

    """
  expect stepdance(weekend_form, files) == CommandResult { stdout: printed }
}

test "a championship on both days costs her a grade, unless the later one is named" with scenarios {
  files = Files {
    pupils: """
      name,born,reel,hornpipe
      Niamh,2013-09-02,prizewinner,prizewinner
      Roisin,2013-03-09,prizewinner,prizewinner
      """,
    results: """
      pupil,date,feis,dance,level,place,competed
      Niamh,2026-10-10,Harvest Feis,reel,prizewinner,1,7
      Niamh,2026-10-10,Harvest Feis,hornpipe,prizewinner,1,7
      Roisin,2026-10-10,Harvest Feis,reel,prizewinner,1,7
      Roisin,2026-10-10,Harvest Feis,hornpipe,prizewinner,1,7
      """,
    syllabus: """
      number,dance,level,min_age,max_age,date
      900,championship,preliminary,,,2027-03-13
      901,championship,preliminary,,,2027-03-14
      313,reel,prizewinner,13,14,2027-03-14
      343,hornpipe,prizewinner,13,14,2027-03-14
      340,hornpipe,prizewinner,,,2027-03-13
      """,
    wishes: """
      pupil,number,dance
      Niamh,,championship
      Niamh,,
      Roisin,901,
      Roisin,,
      """,
  }

  printed = """
    Form for 2027-03-13

    Niamh, age 13
      reel          -    not entered, closed to a championship dancer
      hornpipe      340  prizewinner
      championship  900  preliminary, which closes the grades

    Roisin, age 13
      reel          313  prizewinner on 2027-03-14
      hornpipe      343  prizewinner on 2027-03-14
      championship  901  preliminary on 2027-03-14, which closes the grades

    5 entered, 1 not entered, 0 to check

    """
  expect stepdance(weekend_form, files) == CommandResult { stdout: printed }
}

test "over New Year a grade that's lost to the championship says so, and no other does"
    with scenarios {
  files = Files {
    pupils: """
      name,born,reel,hornpipe
      Niamh,2013-09-02,prizewinner,prizewinner
      Tara,2022-06-01,,
      """,
    results: """
      pupil,date,feis,dance,level,place,competed
      Niamh,2026-10-10,Harvest Feis,reel,prizewinner,1,7
      Niamh,2026-10-10,Harvest Feis,hornpipe,prizewinner,1,7
      Tara,2062-10-10,Harvest Feis,reel,beginner,,7
      """,
    syllabus: """
      number,dance,level,min_age,max_age,date
      900,championship,preliminary,,,
      310,reel,prizewinner,,9,
      313,reel,prizewinner,13,14,2027-01-01
      340,hornpipe,prizewinner,,9,
      345,hornpipe,prizewinner,15,,2027-01-01
      110,reel,beginner,,,2027-01-01
      """,
    wishes: """
      pupil,dance
      Niamh,championship
      Niamh,reel
      Niamh,hornpipe
      Tara,reel
      """,
  }

  printed = """
    Form for 2026-12-31

    Niamh, age 12
      reel          -    not entered, closed to a championship dancer
      hornpipe      -    not entered, no prizewinner competition for age 12
      championship  900  preliminary, which closes the grades

    Tara, age 3
      reel  110  beginner on 2027-01-01
      Check 1 result dated after 2027-01-01: not counted

    2 entered, 2 not entered, 1 to check

    """
  expect stepdance(new_year_form, files) == CommandResult { stdout: printed }
}
