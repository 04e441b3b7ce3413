// A file with a mistake in it is refused. sheets' and rulebook's own tests have many more.
import json
import server/scenarios { CommandResult }
import /src/helpers { rules_file_with }
import /src/main {
  Files, example_files, fill_in_form, for_any_age, jig_rules, list_entries, list_placings,
  no_results, stepdance, weekend_files, weekend_form,
}

test "a mistake in a file names the file, and nothing else is printed" with scenarios {
  var files = example_files()
  files.results = "{no_results}Zed,2027-02-06,Cork,reel,novice,1,9\n"
  expect stepdance(list_entries, files) == CommandResult {
    exit_code: 1,
    stderr: "stepdance: results: line 2: there is no pupil called Zed\n",
  }

  files.pupils = "name\n"
  expect stepdance(list_entries, files) == CommandResult {
    exit_code: 1,
    stderr: "stepdance: pupils: line 1: there is no column called born\n",
  }

  files.rules = "\{}"
  expect stepdance(list_entries, files)
    == CommandResult { exit_code: 1, stderr: "stepdance: rules: \"age_on\": is needed\n" }
}

test "a misspelled rule is refused" with scenarios {
  files = Files {
    rules: rules_file_with("closes_grades", "close_grades"),
    pupils: "name,born\nAoife,2016-05-14\n",
  }

  expect stepdance(list_entries, files) == CommandResult {
    exit_code: 1,
    stderr: "stepdance: rules: \"championship\": line 37: close_grades isn't allowed here. Did you mean closes_grades?\n",
  }
}

test "two moves on one date are refused" with scenarios {
  files = Files {
    rules: json.encode(for_any_age(jig_rules())),
    pupils: """
      name,born,light jig,single jig
      Aoife,2016-05-14,novice,
      Cara,2016-06-01,novice from 2027-02-06; prizewinner from 2027-02-06,
      """,
  }

  expect stepdance(list_entries, files) == CommandResult {
    exit_code: 1,
    stderr: "stepdance: pupils: line 3: the levels and the dates in light jig both have to rise\n",
  }
}

test "a result that's repeated in another spelling is refused" with scenarios {
  files = Files {
    pupils: "name,born\nAoife,2016-05-14\n",
    results: """
      pupil,date,feis,dance,level,place,competed
      Aoife,2027-02-06,St Brigid's Feis,reel,beginner,1,8
      Aoife,2027-02-06,St Brigid's Feis,hornpipe,beginner,1,8
      aoife,2027-02-06,ST. BRIGIDS FÉIS,Reel,Beginner,2,9
      """,
  }

  expect stepdance(list_entries, files) == CommandResult {
    exit_code: 1,
    stderr: "stepdance: results: line 4: an earlier line has the same pupil, date, feis, dance and level\n",
  }
}

test "a tie that's left out of her own group is refused where it could make a win" with scenarios {
  files = Files {
    rules: rules_file_with("highest_place", "lowest_place"),
    pupils: "name,born,light jig,single jig\nAoife,2016-05-14,novice,\n",
    results: """
      pupil,date,feis,dance,level,place,competed,tied,merged,group_place,group_competed,group_tied
      Aoife,2026-10-10,Harvest Feis,light jig,novice,1,12,2,levels,1,6,
      """,
  }

  expect stepdance(list_placings, files) == CommandResult {
    exit_code: 1,
    stderr: "stepdance: results: line 2: group_tied is blank, though she tied: write 1 if the tie was with another group\n",
  }
}

test "a syllabus can't repeat a number in another case" with scenarios {
  files = Files {
    pupils: "name,born\nAoife,2016-05-14\n",
    syllabus: """
      number,dance,level
      110A,reel,beginner
      120,light jig,beginner
      110a,hornpipe,beginner
      """,
    wishes: "pupil\nAoife\n",
  }

  expect stepdance(fill_in_form, files) == CommandResult {
    exit_code: 1,
    stderr: "stepdance: syllabus: line 4: two competitions are numbered 110a\n",
  }
}

test "a date that isn't real is refused" with scenarios {
  files = Files {
    ..weekend_files(),
    syllabus: """
      number,dance,level,min_age,max_age,date
      212,reel,novice,10,11,2027-04-31
      """,
    wishes: "pupil\nAoife\n",
  }

  expect stepdance(weekend_form, files) == CommandResult {
    exit_code: 1,
    stderr: "stepdance: syllabus: line 2: date has to be a date such as 2027-03-17\n",
  }
}

test "a date before the first day is refused, though nobody wishes for it" with scenarios {
  files = Files {
    ..weekend_files(),
    syllabus: """
      number,dance,level,min_age,max_age,date
      212,reel,novice,10,11,2027-03-13
      120,light jig,beginner,,,2027-03-12
      """,
    wishes: "pupil,number\nAoife,212\n",
  }

  expect stepdance(weekend_form, files) == CommandResult {
    exit_code: 1,
    stderr: "stepdance: syllabus: line 3: date is before the feis's first day, 2027-03-13\n",
  }
}

test "a date more than 14 days after the first is refused, though nobody wishes for it"
    with scenarios {
  files = Files {
    pupils: "name,born\nAoife,2016-05-14\n",
    results: """
      pupil,date,feis,dance,level,place,competed
      Aoife,2027-02-06,Spring Feis,reel,beginner,1,8
      """,
    syllabus: """
      number,dance,level,date
      112,reel,beginner,
      240,hornpipe,novice,2027-03-28
      """,
    wishes: "pupil,dance\nAoife,reel\n",
  }

  expect stepdance(weekend_form, files) == CommandResult {
    exit_code: 1,
    stderr: "stepdance: syllabus: line 3: date is more than 14 days after the feis's first day, 2027-03-13\n",
  }
}

test "a number and its dance are two rows for one dance" with scenarios {
  files = Files {
    pupils: "name,born\nAoife,2016-05-14\n",
    syllabus: "number,dance,level\n110,reel,beginner\n",
    wishes: """
      pupil,number,dance
      Aoife,110,
      Aoife,,reel
      """,
  }

  expect stepdance(fill_in_form, files) == CommandResult {
    exit_code: 1,
    stderr: "stepdance: wishes: line 3: Aoife already has a row for reel\n",
  }
}
