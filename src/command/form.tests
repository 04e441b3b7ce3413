// What `form` prints for a feis of one day.
import json
import server/scenarios { CommandResult }
import /src/helpers { rules_with }
import /src/main { Files, fill_in_form, stepdance }
import /src/rulebook { Link }

test "a row that names nothing enters her lowest level in each dance, in the pupils file's order"
    with scenarios {
  files = Files {
    pupils: """
      name,born,reel
      Aoife,2016-05-14,
      Ciara,2018-02-01,
      Maeve,2014-06-30,
      Orla,2017-01-01,novice from 2027-03-17
      """,
    results: """
      pupil,date,feis,dance,level,place,competed
      Aoife,2026-10-10,Harvest Feis,reel,beginner,2,11
      Aoife,2027-02-06,Spring Feis,light jig,beginner,3,8
      Aoife,2026-10-10,Harvest Feis,hornpipe,beginner,1,4
      """,
    syllabus: """
      number,dance,level,min_age,max_age
      111,reel,beginner,,9
      112,reel,beginner,10,11
      211,reel,novice,,9
      212,reel,novice,10,11
      213,reel,novice,12,
      120,light jig,beginner,,
      220,light jig,novice,,
      240,hornpipe,novice; beginner,,
      900,championship,preliminary,,
      """,
    wishes: """
      pupil
      Orla
      maeve
      Aoife
      """,
  }

  printed = """
    Form for 2027-03-17

    Aoife, age 10
      reel       212  novice
      light jig  120  beginner
      hornpipe   240  beginner

    Maeve, age 12
      reel       213  novice
      light jig  220  novice
      hornpipe   240  novice

    Orla, age 10
      reel       212  novice
      light jig  120  beginner
      hornpipe   240  beginner

    9 entered, 0 not entered, 0 to check

    """
  expect stepdance(fill_in_form, files) == CommandResult { stdout: printed }
}

test "of several competitions that take her, she gets the closest in age" with scenarios {
  files = Files {
    pupils: """
      name,born
      Aoife,2017-02-01
      Ciara,2016-12-31
      """,
    syllabus: """
      number,dance,level,min_age,max_age,notes
      1,reel,beginner,,,any age
      2,reel,beginner,,11,
      3,reel,beginner,,9,
      4,light jig,beginner,,10,
      5,light jig,beginner,10,10,
      6,light jig,beginner,8,10,
      7,hornpipe,beginner;novice,9,10,
      8,hornpipe,beginner,9,10,
      """,
    wishes: """
      pupil,number
      Aoife,
      Ciara,
      Ciara,8
      """,
  }

  printed = """
    Form for 2027-03-17

    Aoife, age 9
      reel       3  beginner
      light jig  6  beginner
      hornpipe   7  beginner

    Ciara, age 10
      reel       2  beginner
      light jig  5  beginner
      hornpipe   8  beginner

    6 entered, 0 not entered, 0 to check

    """
  expect stepdance(fill_in_form, files) == CommandResult { stdout: printed }
}

test "a higher level is entered only where it or its number is named" with scenarios {
  files = Files {
    pupils: """
      name,born
      Aoife,2016-05-14
      Ciara,2016-08-02
      """,
    results: """
      pupil,date,feis,dance,level,place,competed
      Aoife,2027-02-06,Spring Feis,light jig,beginner,1,8
      Aoife,2027-02-06,Spring Feis,reel,beginner,1,8
      Ciara,2027-02-06,Spring Feis,light jig,beginner,1,8
      Ciara,2027-02-06,Spring Feis,reel,beginner,1,8
      """,
    syllabus: """
      number,dance,level
      10,reel,novice;beginner
      220,light jig,novice
      230A,single jig,novice; prizewinner
      """,
    wishes: """
      pupil,number,dance,level
      Aoife,,,
      Ciara,230a,,
      Ciara,,Light Jig,Novice
      Ciara,10,,
      """,
  }

  printed = """
    Form for 2027-03-17

    Aoife, age 10
      reel        10  beginner
      light jig   -   not entered, no beginner competition for age 10
      single jig  -   not entered, no beginner competition for age 10

    Ciara, age 10
      reel        10    beginner
      light jig   220   novice, which closes beginner
      single jig  230A  novice, which closes beginner

    4 entered, 2 not entered, 0 to check

    """
  expect stepdance(fill_in_form, files) == CommandResult { stdout: printed }
}

test "a line names every level that it closes, lowest first" with scenarios {
  var rules = rules_with("at_once", "optional")
  rules.links.push(Link { from: "reel", to: "single jig" })
  files = Files {
    rules: json.encode(rules),
    pupils: "name,born,reel\nAoife,2016-05-14,novice\n",
    results: """
      pupil,date,feis,dance,level,place,competed
      Aoife,2027-01-16,Winter Feis,light jig,beginner,1,8
      Aoife,2027-02-06,Spring Feis,reel,novice,1,8
      """,
    syllabus: "number,dance,level\n330,single jig,prizewinner\n",
    wishes: "pupil,number\nAoife,330\n",
  }

  printed = """
    Form for 2027-03-17

    Aoife, age 10
      single jig  330  prizewinner, which closes beginner and novice

    1 entered, 0 not entered, 0 to check

    """
  expect stepdance(fill_in_form, files) == CommandResult { stdout: printed }
}

test "a championship that would close her grades is entered only where it's named" with scenarios {
  files = Files {
    pupils: """
      name,born,reel,hornpipe,championship
      Niamh,2013-09-02,prizewinner,prizewinner,
      Roisin,2013-03-09,prizewinner,prizewinner,
      Seán,2011-01-20,,,preliminary
      """,
    results: """
      pupil,date,feis,dance,level,place,competed
      Niamh,2026-10-10,Harvest Feis,reel,prizewinner,1,7
      Niamh,2027-02-06,Spring Feis,hornpipe,prizewinner,1,9
      Roisin,2026-10-10,Harvest Feis,reel,prizewinner,1,7
      Roisin,2027-02-06,Spring Feis,hornpipe,prizewinner,1,9
      Seán,2027-01-16,Winter Feis,championship,preliminary,1,14
      Seán,2027-02-06,Spring Feis,championship,preliminary,1,9
      """,
    syllabus: """
      number,dance,level,min_age
      900,championship,preliminary,12
      950,championship,open,12
      310,reel,prizewinner,
      """,
    wishes: """
      pupil,dance
      Niamh,
      Roisin,championship
      Roisin,
      Seán,
      """,
  }

  printed = """
    Form for 2027-03-17

    Niamh, age 13
      reel          310  prizewinner
      championship  -    not entered, it would close the grades

    Roisin, age 13
      reel          310  prizewinner
      championship  900  preliminary, which closes the grades

    Seán, age 15
      championship  900  preliminary

    4 entered, 1 not entered, 0 to check

    """
  expect stepdance(fill_in_form, files) == CommandResult { stdout: printed }
}

test "each wish that isn't met says why, and her Check lines follow" with scenarios {
  files = Files {
    pupils: """
      name,born,light jig,championship
      Aoife,2016-05-14,,
      Bríd,2021-04-01,prizewinner,
      Tara,2023-06-01,,
      Seán,2011-01-20,,preliminary
      """,
    results: """
      pupil,date,feis,dance,level,place,competed
      Aoife,2026-10-10,Harvest Feis,reel,beginner,2,11
      Aoife,2027-02-06,Spring Feis,hornpipe,novice,1,6
      Aoife,2062-02-06,Spring Feis,light jig,beginner,1,6
      """,
    syllabus: """
      number,dance,level,min_age,max_age
      111,reel,beginner,,9
      121,light jig,beginner,,9
      122,light jig,beginner,10,11
      """,
    wishes: """
      pupil,number,dance,level
      Aoife,111,,
      Aoife,121,,
      Aoife,,single jig,
      Aoife,,hornpipe,novice
      Aoife,,championship,
      Bríd,,light jig,
      Tara,,,
      Seán,,reel,
      """,
  }

  printed = """
    Form for 2027-03-17

    Aoife, age 10
      reel          -  not entered, already moved up from the level
      light jig     -  not entered, wrong age for 121
      single jig    -  not entered, no beginner competition for age 10
      hornpipe      -  not entered, not yet qualified for the level
      championship  -  not entered, without the championship prerequisites
      Check 2027-02-06 Spring Feis, novice hornpipe: not counted, not yet qualified for the level
      Check 1 result dated after 2027-03-17: not counted

    Bríd, age 5
      light jig  -  not entered, too young for the level

    Tara, age 3
      reel       -  not entered, in no age group
      light jig  -  not entered, in no age group

    Seán, age 15
      reel  -  not entered, closed to a championship dancer

    0 entered, 9 not entered, 2 to check

    """
  expect stepdance(fill_in_form, files) == CommandResult { stdout: printed }
}

test "an empty syllabus or no wishes leaves the form empty" with scenarios {
  files = Files {
    pupils: "name,born\nAoife,2016-05-14\n",
    syllabus: "number,dance,level\n",
    wishes: "pupil\nAoife\n",
  }

  counts = "0 entered, 0 not entered, 0 to check\n"
  expect stepdance(fill_in_form, files)
    == CommandResult { stdout: "Form for 2027-03-17\n\nAoife, age 10\n\n{counts}" }

  expect stepdance(fill_in_form, Files { ..files, wishes: "pupil\n" })
    == CommandResult { stdout: "Form for 2027-03-17\n\n{counts}" }
}

test "a form's names and numbers can't send commands to the terminal" with scenarios {
  files = Files {
    pupils: "name,born\nA\u{1b}[2J,2016-05-14\n",
    syllabus: "number,dance,level,max_age\n1\u{1b},reel,beginner,\n2\u{1b},hornpipe,beginner,9\n",
    wishes: "pupil,number\nA\u{1b}[2J,1\u{1b}\nA\u{1b}[2J,2\u{1b}\n",
  }

  printed = """
    Form for 2027-03-17

    A\u{fffd}[2J, age 10
      reel      1\u{fffd}  beginner
      hornpipe  -   not entered, wrong age for 2\u{fffd}

    1 entered, 1 not entered, 0 to check

    """
  expect stepdance(fill_in_form, files) == CommandResult { stdout: printed }
}
