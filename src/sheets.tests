import ./helpers { date, example_rules, rules_with }

const pupils_sheet = "name,born\nAoife,2016-05-01\nSeán,2014-02-03\n"
const columns = "pupil,date,feis,dance,level,place,tied,competed,merged,group_place,group_competed"

fn careers_from(rows: Str) -> List<Career> {
  rules = example_rules()
  read_results(rules, read_pupils(rules, pupils_sheet), "{columns}\n{rows}")
}

fn pupils_problem(sheet: Str) -> Text {
  _ = read_pupils(example_rules(), sheet) catch e { return "{e}" }
  "no problem"
}

fn results_problem(rows: Str) -> Text {
  _ = careers_from(rows) catch e { return "{e}" }
  "no problem"
}

// The cells from `place` on, in a row that's otherwise right.
fn outcome_problem(cells: Str) -> Text {
  results_problem("Aoife,2027-02-06,Cork,reel,beginner,{cells}")
}

test "pupils are read as a spreadsheet saves them" {
  rules = example_rules()
  sheet = "\u{feff}Name,Born,Slip Jig,reel,Notes,\r\n\"Byrne, Aoife \",2016-05-01, Novice,,shy,\r\n,,,,,\r\n"
  expect read_pupils(rules, sheet) == [
    Pupil {
      name: "Byrne, Aoife",
      born: date("2016-05-01"),
      starts: [rules.competition("slip jig", "novice")],
    },
  ]
}

test pupils_problem {
  ""                                      => "line 1: there is no column called name"
  "name,born,Name"                        => "line 1: two columns have the same name"
  "name,born\nAoife"                      => "line 2: a row has a different number of cells than the header"
  "name,born\n,2016-05-01"                => "line 2: name is blank"
  "name,born\nAoife,01/05/2016"           => "line 2: born has to be a date such as 2027-03-17"
  "name,born\nAoife,2016-05-01\nAOIFE,2017-05-01" => "line 3: two pupils are called AOIFE"
  "name,born,reel\nAoife,2016-05-01,open" => `line 2: the rules have no level called "open" in reel`
  "name,born,\nAoife,2016-05-01,novice"   => "line 2: a cell is in a column that has no name"
}

fn pupil_with(rules: Rulebook, reel_cell: Str) -> Pupil {
  read_pupils(rules, "name,born,reel\nAoife,2016-05-01,{reel_cell}")[0]
}

test "a level cell has a starting level, dated moves or both" {
  rules = example_rules()
  pupil = pupil_with(
    rules,
    each("novice; prizewinner from 2027-06-01", " Novice ;PRIZEWINNER  From  2027-06-01 "),
  )

  expect pupil.starts == [rules.competition("reel", "novice")]
  expect pupil.moves
    == [DatedMove { to: rules.competition("reel", "prizewinner"), from: date("2027-06-01") }]
}

test "a level's name may look like a move" {
  name = each("up from beginner", "novice; first year", "novice from 2020-01-01")
  rules = rules_with("novice", name)
  novice = Competition { event: 0, level: 1 }
  expect pupil_with(rules, name).starts == [novice]
  if not name.contains(";") {
    expect pupil_with(rules, "{name}; prizewinner from 2027-06-01").starts == [novice]
    expect pupil_with(rules, "{name} from 2027-06-01").moves.map(move => move.to) == [novice]
  }
}

fn cell_problem(cell: Str) -> Text { pupils_problem("name,born,reel\nAoife,2016-05-01,{cell}") }

test cell_problem {
  "novice from 2027-02-30"         => "line 2: a move in reel needs a date such as 2027-03-17"
  "novice from January"            => "line 2: a move in reel needs a date such as 2027-03-17"
  "open from 2027-01-01"           => `line 2: the rules have no level called "open" in reel`
  "novice 2027-01-01"              => `line 2: the rules have no level called "novice 2027-01-01" in reel`
  "novice from"                    => `line 2: the rules have no level called "novice from" in reel`
  "from 2027-01-01"                => `line 2: the rules have no level called "from 2027-01-01" in reel`
  "novice;"                        => `line 2: the rules have no level called "" in reel`
  "; novice from 2027-01-01"       => `line 2: the rules have no level called "" in reel`
  "novice; prizewinner"            => "line 2: only the first level in reel may have no date"
  "novice; novice from 2027-01-01" => "line 2: the levels and the dates in reel both have to rise"
}

// Every cell of up to `size` parts, each with one of three levels, and one of three days or none.
fn cells_up_to(size: Int) -> List<List<(Size, Int?)>> {
  var cells: List<List<(Size, Int?)>> = [[]]
  if size == 0 { return cells }

  days: List<Int?> = [none, 1, 2, 3]
  for rest in cells_up_to(size - 1) {
    for level in 0..3 {
      for day in days { cells.push(rest + [(level, day)]) }
    }
  }

  cells
}

test "a level cell is read exactly when its levels and its dates both rise" {
  rules = example_rules()
  for parts in cells_up_to(3) {
    cell = parts
      .map(((level, day)) => {
        name = rules.grades[level].name
        if day is some(number) { "{name} from 2027-01-0{number}" } else { name }
      })
      .join("; ")

    levels = parts.map(part => part.0)
    days = parts.map(part => part.1 else 0)
    if levels == Set.of(levels).keys().sorted() and days == Set.of(days).keys().sorted() {
      pupil = pupil_with(rules, cell)
      expect pupil.starts.map(start => start.level) + pupil.moves.map(move => move.to.level)
        == levels
      expect pupil.moves.map(move => Int(move.from.day)) == days.filter(day => day > 0)
    } else {
      expect pupil_with(rules, cell) fails SheetError { line: 2, .. }
    }
  }
}

test "a misspelled column is refused" {
  expect pupils_problem("name,born,slipjig").starts_with(`line 1: "slipjig" isn't one of these`)
}

test "each result goes to its pupil, with its tie and its merge" {
  careers = careers_from(
    "SEÁN,2027-02-06,Cork,reel,novice,2,3,9,Levels,1,4\nAoife,2027-02-06,Cork,reel,beginner,,,7,,,"
  )
  expect careers[0].history.map(judged => judged.performance.outcome)
    == [Outcome { overall: Standing { competed: 7 } }]
  expect careers[1].history.map(judged => judged.performance.outcome) == [
    Outcome {
      overall: Standing { competed: 9, place: 2, tied: 3 },
      merge: Merge { kind: :levels, own_group: Standing { competed: 4, place: 1 } },
    },
  ]
}

test "a tie within her own group counts as the rules say" {
  (ties, verdict) =
    each(("highest_place", career.Verdict.win), ("lowest_place", :no_win(:lost_on_tie)))
  rules = rules_with("highest_place", ties)
  sheet = "{columns},group_tied\nAoife,2027-02-06,Cork,reel,beginner,4,2,12,levels,3,6,2"
  careers = read_results(rules, read_pupils(rules, pupils_sheet), sheet)
  expect careers[0].history.map(judged => judged.verdict) == [verdict]
}

// The cells for place, tied and competed.
fn standing_cells(standing: Standing) -> Text {
  place = standing.place else return ",,{standing.competed}"
  "{place},{standing.tied},{standing.competed}"
}

const outcome_columns = "place,tied,competed,merged,group_place,group_tied,group_competed"

test "every cell of an outcome is read from its own column" (outcome: Outcome) {
  merge_cells = match outcome.merge {
    some(merge) => "{merge.kind},{standing_cells(merge.own_group)}"
    none => ",,,"
  }

  rules = example_rules()
  pupils = read_pupils(rules, pupils_sheet)
  sheet = """
    pupil,date,feis,dance,level,{outcome_columns}
    Aoife,2027-02-06,Cork,reel,beginner,{standing_cells(outcome.overall)},{merge_cells}
    """
  if outcome.overall.place is not none
      and outcome.merge is some(merge)
      and merge.own_group.place is none {
    expect read_results(rules, pupils, sheet) fails SheetError {
      line: 2,
      message: "group_place is blank, though she was placed",
    }
  } else {
    expect read_results(rules, pupils, sheet)[0].history.map(judged => judged.performance.outcome)
      == [outcome]
  }
}

test results_problem {
  "Niamh,2027-02-06,Cork,reel,novice,1,,9,,,"  => "line 2: there is no pupil called Niamh"
  "Aoife,2027-02-30,Cork,reel,novice,1,,9,,,"  => "line 2: date has to be a date such as 2027-03-17"
  "Aoife,2027-02-06,Cork,waltz,novice,1,,9,,," => `line 2: the rules have no dance called "waltz"`
  "Aoife,2007-02-06,Cork,reel,novice,1,,9,,,"  => "line 2: this result is from before Aoife was born"
}

test "a repeated result is refused, but two feiseanna on one day are not" {
  first = "Aoife,2027-02-06,Cork,reel,beginner,1,,9,,,\nSeán,2027-02-06,Cork,reel,novice,1,,9,,,\n"
  expect results_problem("{first}aoife,2027-02-06,CORK,Reel,beginner,2,,9,,,")
    == "line 4: an earlier line has the same pupil, date, feis, dance and level"
  expect results_problem("{first}Aoife,2027-02-06,Cobh,reel,beginner,2,,9,,,") == "no problem"
}

test outcome_problem {
  "5,,5,,,"                    => "no problem"
  "4,2,5,,,"                   => "no problem"
  "6,,5,,,"                    => "line 2: competed is too few for that place and tie"
  "4,3,5,,,"                   => "line 2: competed is too few for that place and tie"
  "1,,,,,"                     => "line 2: competed is blank"
  "0,,5,,,"                    => "line 2: place has to be a whole number, at least 1"
  "1,,99999999999999999999,,," => "line 2: competed has to be a whole number, at least 1"
  ",2,5,,,"                    => "line 2: tied is filled in, but place is blank"
  "1,,5,yes,1,3"               => "line 2: merged has to be ages, levels or blank"
  "1,,5,,1,3"                  => "line 2: the group columns are filled in, but merged is blank"
  "1,,5,ages,1,"               => "line 2: group_competed is blank"
  "1,,5,ages,1,6"              => "line 2: group_competed is more than competed"
  "1,,5,ages,,3"               => "line 2: group_place is blank, though she was placed"
  " , ,9, , , "                => "no problem"
  ",,9,ages,2,3"               => "no problem"
}

// The cells are place, tied, competed, merged, group_place and group_competed.
test "a place in her own group that the whole field's rules out is refused" {
  last_but_first = "9,,9,levels,1,5"
  swapped_places = "1,,9,ages,4,5"
  tie_left_out = "1,3,6,levels,1,5"
  expect outcome_problem(each(last_but_first, swapped_places, tie_left_out))
    == "line 2: the group columns don't fit her place and tie in the whole field"
}

type Rival { marks: Int, is_in_her_group: Bool }

// Her own marks are 1.
fn standing_among(rivals: [Rival]) -> Standing {
  Standing {
    competed: 1 + rivals.size,
    place: 1 + rivals.count(rival => rival.marks > 1),
    tied: 1 + rivals.count(rival => rival.marks == 1),
  }
}

// Her standings overall and in her group, in every competition that adds up to `more` rivals.
fn real_standings(rivals: [Rival], more: Int) -> Set<(Standing, Standing)> {
  own_group = rivals.filter(rival => rival.is_in_her_group)
  var standings = Set.of([(standing_among(rivals), standing_among(own_group))])
  if more == 0 { return standings }

  for marks in 0..3 {
    for is_in_her_group in [true, false] {
      standings.add_all(real_standings(rivals + [Rival { marks, is_in_her_group }], more - 1))
    }
  }

  standings
}

test "a merged result is read exactly when some competition could have ended that way" {
  rules = example_rules()
  pupils = read_pupils(rules, pupils_sheet)
  real = real_standings([], 4)
  standings = Set.of(real.map(pair => pair.0))
  for overall in standings {
    for own_group in standings {
      sheet = """
        pupil,date,feis,dance,level,{outcome_columns}
        Aoife,2027-02-06,Cork,reel,beginner,{standing_cells(overall)},ages,{standing_cells(own_group)}
        """
      if real.has((overall, own_group)) {
        expect read_results(rules, pupils, sheet)[0].history.size == 1
      } else {
        expect read_results(rules, pupils, sheet) fails SheetError { line: 2, .. }
      }
    }
  }
}

test "a repeated result is refused even if its apostrophe is curly" {
  expect results_problem("""
    Aoife,2027-02-06,St Brigid's Feis,reel,beginner,1,,9,,,
    Aoife,2027-02-06,St Brigid’s Feis,reel,beginner,1,,9,,,
    """)
    == "line 3: an earlier line has the same pupil, date, feis, dance and level"
}

// The verdict on one beginner reel, whose cells are those of `outcome_columns`.
fn verdict_on(rules: Rulebook, cells: Str) -> career.Verdict {
  sheet =
    "pupil,date,feis,dance,level,{outcome_columns}\nAoife,2027-02-06,Cork,reel,beginner,{cells}"
  read_results(rules, read_pupils(rules, pupils_sheet), sheet)[0].history[0].verdict
}

test "leaving out group_tied never changes a verdict, and is refused only where it might" {
  ties = each(placing.TieRule.all)
  (merged_ages, merged_levels) = (each(placing.MergeRule.all), each(placing.MergeRule.all))
  var rules = rules_with(`"places": 3, "competed": 5`, `"places": 1, "competed": 2`)
  rules.judging = placing.Judging { ties, merged_ages, merged_levels }
  (kind, merge_rule) = each(("ages", merged_ages), ("levels", merged_levels))

  for (overall, own_group) in real_standings([], 4) {
    place = own_group.place else panic("she's placed in each of these")
    filled_in = "{standing_cells(overall)},{kind},{standing_cells(own_group)}"
    blank = "{standing_cells(overall)},{kind},{place},,{own_group.competed}"
    real_verdict = verdict_on(rules, filled_in)
    is_needed = ties == :lowest_place and merge_rule == :own_group and overall.tied > 1
    verdict = verdict_on(rules, blank) catch SheetError(e) {
      expect e.line == 2 and e.message.contains("group_tied") == is_needed

      // A blank is otherwise a 1, which the whole field's standing may rule out.
      expect is_needed or not Standing { ..own_group, tied: 1 }.is_within(overall)
      continue
    }

    expect verdict == real_verdict
    expect not is_needed
  }
}

const saturday = Date { year: 2027, month: 3, day: 13 }

test "a syllabus is read as a spreadsheet saves it" {
  sheet = "\u{feff}Number,Dance,Level,Max_Age,min_age,Notes\r\n 212A ,REEL,Novice ; beginner,11,0,\r\n,,,,,\r\n900,championship,open,,12,late\r\n"
  expect read_syllabus(example_rules(), saturday, sheet) == [
    Listing { number: "212A", event: 0, levels: [1, 0], max_age: 11 },
    Listing { number: "900", event: 6, levels: [1], min_age: 12 },
  ]
}

test "a syllabus's level may have a semicolon in its name" {
  rules = rules_with("novice", "novice; first year")
  expect read_syllabus(rules, saturday, "number,dance,level\n1,reel,novice; first year")[0].levels
    == [1]
}

fn syllabus_problem(rows: Str) -> Text {
  _ = read_syllabus(
    example_rules(),
    saturday,
    "number,dance,level,min_age,max_age\n{rows}",
  ) catch e {
    return "{e}"
  }

  "no problem"
}

test syllabus_problem {
  ""                                       => "no problem"
  "1,reel,novice,9,9"                      => "no problem"
  "1,reel,novice;novice,,0"                => "no problem"
  "1,reel,novice,,\n01,reel,novice,,"      => "no problem"
  "1A,reel,novice,,\n1a,hornpipe,novice,," => "line 3: two competitions are numbered 1a"
  ",reel,novice,,"                         => "line 2: number is blank"
  "1,,novice,,"                            => "line 2: dance is blank"
  "1,reel,,,"                              => "line 2: level is blank"
  "1,waltz,novice,,"                       => `line 2: the rules have no dance called "waltz"`
  "1,reel,novice; open,,"                  => `line 2: the rules have no level called "open" in reel`
  "1,reel,novice;,,"                       => `line 2: the rules have no level called "" in reel`
  "1,reel,novice,10,9"                     => "line 2: min_age is above max_age"
  "1,reel,novice,-1,"                      => "line 2: min_age has to be a whole number, at least 0"
  "1,reel,novice,,U12"                     => "line 2: max_age has to be a whole number, at least 0"
}

fn syllabus_date(cell: Str) -> Text {
  sheet = "number,dance,level,Date\n1,reel,novice,{cell}"
  listings = read_syllabus(example_rules(), saturday, sheet) catch e { return "{e}" }
  listings[0].date.map(day => "{day}") else "no date"
}

test syllabus_date {
  ""             => "no date"
  " "            => "no date"
  "2027-03-13"   => "2027-03-13"
  " 2027-03-14 " => "2027-03-14"
  "2028-03-14"   => "line 2: date is more than 14 days after the feis's first day, 2027-03-13"
  "9999-12-31"   => "line 2: date is more than 14 days after the feis's first day, 2027-03-13"
  "2027-03-12"   => "line 2: date is before the feis's first day, 2027-03-13"
  "2029-02-29"   => "line 2: date has to be a date such as 2027-03-17"
  "2027-3-14"    => "line 2: date has to be a date such as 2027-03-17"
  "Sunday"       => "line 2: date has to be a date such as 2027-03-17"
}

test "a syllabus's date is accepted just if it's the first day or one of the next 14" (
  first_day: Date,
  any_day: Date,
) {
  rules = example_rules()
  feis_days = first_day.through(first_day.plus_days(14) else date("9999-12-31"))
  nearby = List.filled_by(20, at => at - 2).filter_map(days => first_day.plus_days(days))
  for day in nearby + [any_day] {
    sheet = "number,dance,level,date\n1,reel,novice,\n2,reel,novice,{day}"
    if feis_days.has(day) {
      expect read_syllabus(rules, first_day, sheet).map(listing => listing.date) == [none, day]
    } else {
      expect read_syllabus(rules, first_day, sheet) fails SheetError { line: 3, .. }
    }
  }
}

fn wishes_from(rows: Str) -> List<Wishes> {
  rules = example_rules()
  listings =
    read_syllabus(rules, saturday, "number,dance,level\n212A,reel,novice\n110,reel,beginner")
  read_wishes(rules, read_pupils(rules, pupils_sheet), listings, "pupil,number,dance,level\n{rows}")
}

test "wishes are gathered by pupil, whatever their case" {
  rows = "SEÁN,212a,,\nseán,,,\nSeán,,Championship,\nSeán,,Light Jig,NOVICE"
  expect wishes_from(rows) == [
    Wishes {},
    Wishes {
      named: [
        :number(Listing { number: "212A", event: 0, levels: [1] }),
        :dance(6),
        :level(Competition { event: 1, level: 1 }),
      ],
      wants_rest: true,
    },
  ]
}

fn wishes_problem(rows: Str) -> Text {
  _ = wishes_from(rows) catch e { return "{e}" }
  "no problem"
}

test wishes_problem {
  "Aoife,110,,\nSeán,110,,\nAoife,,,\nSeán,,," => "no problem"
  "Zed,,,"                                     => "line 2: there is no pupil called Zed"
  ",110,,"                                     => "line 2: pupil is blank"
  "Aoife,212,,"                                => "line 2: the syllabus has no number 212"
  "Aoife,,waltz,"                              => `line 2: the rules have no dance called "waltz"`
  "Aoife,,reel,open"                           => `line 2: the rules have no level called "open" in reel`
  "Aoife,,,\nSeán,,,\naoife,,,"                => "line 4: Aoife already has a row that names nothing"
}

test "a wish with any other mix of cells is refused, even if they agree" {
  cells = each("110,reel,", "110,,beginner", "110,reel,beginner", ",,beginner")
  expect wishes_problem("Aoife,{cells}")
    == "line 2: a row has to name a number, a dance, a dance and level, or nothing"
}

test "a second row for one dance is refused, however each names it" {
  ways = ["110,,", "212A,,", ",reel,", ",reel,novice"]
  expect wishes_problem("Aoife,{ways[each(0..4)]}\nAoife,{ways[each(0..4)]}")
    == "line 3: Aoife already has a row for reel"
}
