// What `placings` prints of each result.
import json
import server/scenarios { CommandResult }
import /src/helpers { rules_file_with, rules_with }
import /src/main { Files, for_any_age, jig_rules, list_placings, stepdance }

test "each placing is judged by its place and by how many competed in the field that counts"
    with scenarios {
  files = Files {
    pupils: """
      name,born,reel,hornpipe
      Aoife,2016-05-14,novice,novice
      Orla,2017-01-01,,
      """,
    results: """
      pupil,date,feis,dance,level,place,competed,tied,merged,group_place,group_competed
      Aoife,2027-02-06,Tuam,reel,novice,2,20,2,,,
      Aoife,2027-02-06,Tuam,hornpipe,novice,1,5,,ages,1,2
      Aoife,2026-09-05,Cobh,reel,novice,1,4,,,,
      Aoife,2026-10-10,Cork,reel,novice,2,19,,,,
      Aoife,2026-11-14,Bray,reel,novice,3,30,,,,
      Aoife,2026-12-05,Naas,reel,novice,,8,,,,
      Aoife,2027-01-16,Trim,reel,novice,1,9,,levels,1,4
      """,
  }

  printed = """
    Aoife
      2026-09-05 Cobh, novice reel      1 of 4                    no win, 5 had to compete
      2026-10-10 Cork, novice reel      2 of 19                   no win, 20 had to compete
      2026-11-14 Bray, novice reel      3 of 30                   no win, that place doesn't count
      2026-12-05 Naas, novice reel      unplaced of 8             no win
      2027-01-16 Trim, novice reel      1 of 9, own group 1 of 4  no win, 5 had to compete
      2027-02-06 Tuam, novice reel      2 of 20 (2 tied)          a win
      2027-02-06 Tuam, novice hornpipe  1 of 5, own group 1 of 2  a win

    Orla: no results

    """
  expect stepdance(list_placings, files) == CommandResult { stdout: printed }
}

test "a low place, a lost tie and a pupil with no results are explained" with scenarios {
  files = Files {
    rules: rules_file_with("highest_place", "lowest_place"),
    pupils: "name,born\nAoife,2016-05-01\nOrla,2016-05-01\n",
    results: """
      pupil,date,feis,dance,level,place,competed,tied
      Aoife,2027-02-06,Cork,reel,beginner,3,9,2
      Aoife,2027-01-09,Cobh,reel,beginner,4,9,
      """,
  }

  expect stepdance(list_placings, files).stdout == """
    Aoife
      2027-01-09 Cobh, beginner reel  4 of 9           no win, that place doesn't count
      2027-02-06 Cork, beginner reel  3 of 9 (2 tied)  no win, the tie counts as a lower place

    Orla: no results

    """
}

test "a blank group_tied is accepted where the whole field is judged, and a 1 anywhere"
    with scenarios {
  // Only a 1st is a novice win.
  var rules = rules_with(`, { "places": 2, "competed": 20 }`, "")
  rules.judging.ties = :lowest_place
  files = Files {
    rules: json.encode(rules),
    pupils: """
      name,born,light jig,single jig
      Aoife,2016-05-14,novice,
      """,
    results: """
      pupil,date,feis,dance,level,place,competed,tied,merged,group_place,group_competed,group_tied
      Aoife,2026-10-10,Harvest Feis,light jig,novice,1,12,2,ages,1,6,
      Aoife,2026-11-14,Autumn Feis,light jig,novice,1,12,2,levels,1,6,1
      """,
  }

  printed = """
    Aoife
      2026-10-10 Harvest Feis, novice light jig  1 of 12 (2 tied), own group 1 of 6  no win, the tie counts as a lower place
      2026-11-14 Autumn Feis, novice light jig   1 of 12 (2 tied), own group 1 of 6  a win

    """
  expect stepdance(list_placings, files) == CommandResult { stdout: printed }
}

test "each reason for not counting a result is explained" with scenarios {
  files = Files {
    pupils: "name,born,reel,hornpipe\nAoife,2016-05-01,prizewinner,\n",
    results: """
      pupil,date,feis,dance,level,place,competed
      Aoife,2019-03-01,A,hornpipe,beginner,1,9
      Aoife,2022-03-01,B,reel,prizewinner,1,9
      Aoife,2023-03-01,C,reel,novice,1,9
      Aoife,2024-03-01,D,hornpipe,beginner,1,9
      Aoife,2025-03-01,E,hornpipe,beginner,1,9
      Aoife,2026-03-01,F,championship,preliminary,1,9
      Aoife,2029-03-01,G,slip jig,beginner,1,9
      """,
  }

  printed = stepdance(list_placings, files).stdout
  expect printed.lines().filter_map(line => line.cut_text("1 of 9  ").1) == [
    "not counted, in no age group",
    "not counted, too young for the level",
    "not counted, below the starting level",
    "a win",
    "not counted, already moved up from the level",
    "not counted, without the championship prerequisites",
    "not counted, too old for the level",
  ]
}

test "results are judged by her level on their own day" with scenarios {
  files = Files {
    rules: json.encode(for_any_age(jig_rules())),
    pupils: """
      name,born,light jig,single jig
      Aoife,2016-05-14,novice from 2027-02-06,
      Cara,2016-06-01,novice from 2027-02-06,
      """,
    results: """
      pupil,date,feis,dance,level,place,competed
      Aoife,2027-02-05,Eve Feis,light jig,beginner,2,11
      Aoife,2027-02-06,Spring Feis,light jig,beginner,1,11
      Cara,2027-02-05,Eve Feis,light jig,novice,1,7
      Cara,2027-02-06,Spring Feis,light jig,novice,1,7
      """,
  }

  printed = """
    Aoife
      2027-02-05 Eve Feis, beginner light jig     2 of 11  a win
      2027-02-06 Spring Feis, beginner light jig  1 of 11  not counted, already moved up from the level

    Cara
      2027-02-05 Eve Feis, novice light jig     1 of 7  not counted, not yet qualified for the level
      2027-02-06 Spring Feis, novice light jig  1 of 7  a win

    """
  expect stepdance(list_placings, files) == CommandResult { stdout: printed }
}
