// What `entries` prints of her age, levels, moves and needs.
import json
import server/scenarios { CommandResult }
import /src/main {
  Files, for_any_age, jig_rules, list_entries, no_results, stepdance, two_dance_rules,
}
import /src/rulebook { Rulebook }

test "a pupil who is too young is told why" with scenarios {
  files = Files { pupils: "name,born,reel\nBaby,2025-01-02,\nOrla,2021-06-01,prizewinner\n" }

  printed = stepdance(list_entries, files).stdout
  expect printed.contains("\nBaby: fits no age group on this date\n\nOrla, age 5: U8\n")
  expect printed.contains("\n  reel          -         needs to be age 7 for prizewinner\n")
}

test "on February 28, a pupil who was born on the 29th has yet to turn a year older"
    with scenarios {
  var rules = Rulebook { ..two_dance_rules(), age_on: :competition_day, championship: none }
  rules.age_groups[3].min_age = 11  // U15 overlaps U12.
  rules.grades[0].max_age = 10

  files = Files {
    rules: json.encode(rules),
    pupils: """
      name,born,hornpipe
      Orla,2016-02-29,novice
      Maeve,2016-02-28,prizewinner
      Tara,2023-03-01,
      """,
    results: """
      pupil,date,feis,dance,level,place,competed
      Tara,2026-10-10,Harvest Feis,reel,beginner,1,8
      """,
  }

  printed = """
    Entries for 2027-02-28

    Orla, age 10: U12
      reel      beginner  must move up to novice from 2027-03-01 (age)
                          needs 1 win in beginner for novice
      hornpipe  novice    needs 1 win in novice for prizewinner

    Maeve, age 11: U12 or U15
      reel      novice       must move up to novice now (age)
                             needs 1 win in novice for prizewinner
      hornpipe  prizewinner

    Tara: fits no age group on this date

    """
  expect stepdance("entries rules pupils results --on 2027-02-28", files)
    == CommandResult { stdout: printed }
}

test "a win limit moves her at once, and an optional move only when she dances the level"
    with scenarios {
  var rules = Rulebook { ..two_dance_rules(), age_on: :last_december_31 }
  rules.grades[1].move_up = :optional
  edit championship = rules.championship else panic("the example has one")
  championship.closes_grades = false

  files = Files {
    rules: json.encode(rules),
    pupils: """
      name,born,reel,hornpipe,championship
      Sean,2012-01-01,prizewinner,prizewinner,preliminary
      Niamh,2013-09-02,novice,novice,
      """,
    results: """
      pupil,date,feis,dance,level,place,competed
      Sean,2027-01-16,Winter Feis,championship,preliminary,1,14
      Sean,2027-02-06,Spring Feis,championship,preliminary,1,9
      Sean,2027-03-16,Eve Feis,championship,preliminary,1,5
      Niamh,2025-10-11,Harvest Feis,reel,novice,1,8
      Niamh,2025-10-11,Harvest Feis,hornpipe,novice,1,8
      Niamh,2026-10-10,Harvest Feis,reel,prizewinner,1,7
      """,
  }

  printed = """
    Entries for 2027-03-17

    Sean, age 14: U15
      reel          prizewinner
      hornpipe      prizewinner
      championship  open         must move up to open now (wins)

    Niamh, age 13: U15
      reel          prizewinner
      hornpipe      novice or prizewinner  needs 1 win in prizewinner to count for the championship
      championship  -                      needs to win prizewinner in 1 hard shoe dance (hornpipe)

    """
  expect stepdance(list_entries, files) == CommandResult { stdout: printed }
}

test "a dated move is listed from the day that it takes effect" with scenarios {
  files = Files {
    rules: json.encode(for_any_age(jig_rules())),
    pupils: """
      name,born,light jig,single jig
      Aoife,2016-05-14,novice from 2026-12-01,
      Cara,2020-06-01,novice; prizewinner from 2026-11-01,novice from 2026-12-02
      """,
    results: """
      pupil,date,feis,dance,level,place,competed
      Aoife,2026-10-10,Harvest Feis,light jig,beginner,2,11
      Aoife,2026-11-14,Autumn Feis,single jig,novice,1,6
      """,
  }

  printed = """
    Entries for 2026-12-01

    Aoife, age 9: any age
      light jig   novice       must move up to novice now (teacher)
                               needs 1 win in novice for prizewinner
      single jig  prizewinner  must move up to prizewinner now (wins)

    Cara, age 5: any age
      light jig   novice    must move up to prizewinner from 2028-01-01 (teacher)
                            needs 1 win in novice for prizewinner
                            needs to be age 7 for prizewinner
      single jig  beginner  must move up to novice from 2026-12-02 (teacher)
                            needs 1 win in beginner for novice

    """
  expect stepdance("entries rules pupils results --on 2026-12-01", files)
    == CommandResult { stdout: printed }
}

test "a dated move leaves an earlier linked win behind" with scenarios {
  files = Files {
    rules: json.encode(for_any_age(jig_rules())),
    pupils: """
      name,born,light jig,single jig
      Aoife,2016-05-14,novice,novice from 2027-01-01
      """,
    results: """
      pupil,date,feis,dance,level,place,competed
      Aoife,2026-10-10,Harvest Feis,light jig,novice,1,8
      """,
  }

  printed = """
    Entries for 2027-03-17

    Aoife, age 10: any age
      light jig   prizewinner  must move up to prizewinner now (wins)
      single jig  novice       must move up to novice now (teacher)
                               needs 1 win in novice for prizewinner

    """
  expect stepdance(list_entries, files) == CommandResult { stdout: printed }
}

test "a dated move into the championship closes the grades from its day" with scenarios {
  files = Files {
    rules: json.encode(for_any_age(two_dance_rules())),
    pupils: """
      name,born,championship
      Sean,2011-01-20,preliminary from 2027-01-01
      Niamh,2013-09-02,preliminary from 2027-06-01
      """,
    results: """
      pupil,date,feis,dance,level,place,competed
      Sean,2026-10-10,Harvest Feis,reel,beginner,1,9
      Sean,2027-02-06,Spring Feis,hornpipe,beginner,1,9
      """,
  }

  printed = """
    Entries for 2027-03-17

    Sean, age 15: any age
      reel          -            closed to a championship dancer
      hornpipe      -            closed to a championship dancer
      championship  preliminary  needs 2 wins in preliminary for open
      Check 2027-02-06 Spring Feis, beginner hornpipe: not counted, closed to a championship dancer

    Niamh, age 13: any age
      reel          beginner  needs 1 win in beginner for novice
      hornpipe      beginner  needs 1 win in beginner for novice
      championship  -         needs to win prizewinner in 1 soft shoe dance (reel)
                              needs to win prizewinner in 1 hard shoe dance (hornpipe)

    """
  expect stepdance(list_entries, files) == CommandResult { stdout: printed }
}

test "a name can't send commands to the terminal" with scenarios {
  files = Files {
    pupils: "name,born\nA\u{1b}[2J,2016-05-01\n",
    results: "{no_results}A\u{1b}[2J,2027-02-06,F\u{1b}[2J,reel,novice,1,9\n",
  }

  result = stepdance(list_entries, files)
  expect result.exit_code == 0 and not result.stdout.contains("\u{1b}")
}
