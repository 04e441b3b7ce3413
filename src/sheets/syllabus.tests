import /src/helpers { date, example_rules, rules_with }

test "a syllabus is read as a spreadsheet saves it" {
  sheet = "\u{feff}Number,Dance,Level,Max_Age,min_age,Notes\r\n 212A ,REEL,Novice ; beginner,11,0,\r\n,,,,,\r\n900,championship,open,,12,late\r\n"
  expect read_syllabus(example_rules(), saturday, sheet) == [
    Listing { number: "212A", event: 0, levels: [1, 0], max_age: 11 },
    Listing { number: "900", event: 6, levels: [1], min_age: 12 },
  ]
}

test "a syllabus's level may have a semicolon in its name" {
  rules = rules_with("novice", "novice; first year")
  expect read_syllabus(rules, saturday, "number,dance,level\n1,reel,novice; first year")[0].levels
    == [1]
}

fn syllabus_problem(rows: Str) -> Text {
  _ = read_syllabus(
    example_rules(),
    saturday,
    "number,dance,level,min_age,max_age\n{rows}",
  ) catch e {
    return "{e}"
  }

  "no problem"
}

test syllabus_problem {
  ""                                       => "no problem"
  "1,reel,novice,9,9"                      => "no problem"
  "1,reel,novice;novice,,0"                => "no problem"
  "1,reel,novice,,\n01,reel,novice,,"      => "no problem"
  "1A,reel,novice,,\n1a,hornpipe,novice,," => "line 3: two competitions are numbered 1a"
  ",reel,novice,,"                         => "line 2: number is blank"
  "1,,novice,,"                            => "line 2: dance is blank"
  "1,reel,,,"                              => "line 2: level is blank"
  "1,waltz,novice,,"                       => `line 2: the rules have no dance called "waltz"`
  "1,reel,novice; open,,"                  => `line 2: the rules have no level called "open" in reel`
  "1,reel,novice;,,"                       => `line 2: the rules have no level called "" in reel`
  "1,reel,novice,10,9"                     => "line 2: min_age is above max_age"
  "1,reel,novice,-1,"                      => "line 2: min_age has to be a whole number, at least 0"
  "1,reel,novice,,U12"                     => "line 2: max_age has to be a whole number, at least 0"
}

fn syllabus_date(cell: Str) -> Text {
  sheet = "number,dance,level,Date\n1,reel,novice,{cell}"
  listings = read_syllabus(example_rules(), saturday, sheet) catch e { return "{e}" }
  listings[0].date.map(day => "{day}") else "no date"
}

test syllabus_date {
  ""             => "no date"
  " "            => "no date"
  "2027-03-13"   => "2027-03-13"
  " 2027-03-14 " => "2027-03-14"
  "2028-03-14"   => "line 2: date is more than 14 days after the feis's first day, 2027-03-13"
  "9999-12-31"   => "line 2: date is more than 14 days after the feis's first day, 2027-03-13"
  "2027-03-12"   => "line 2: date is before the feis's first day, 2027-03-13"
  "2029-02-29"   => "line 2: date has to be a date such as 2027-03-17"
  "2027-3-14"    => "line 2: date has to be a date such as 2027-03-17"
  "Sunday"       => "line 2: date has to be a date such as 2027-03-17"
}

test "a syllabus's date is accepted just if it's the first day or one of the next 14" (
  first_day: Date,
  any_day: Date,
) {
  rules = example_rules()
  feis_days = first_day.through(first_day.plus_days(14) else date("9999-12-31"))
  nearby = List.filled_by(20, at => at - 2).filter_map(days => first_day.plus_days(days))
  for day in nearby + [any_day] {
    sheet = "number,dance,level,date\n1,reel,novice,\n2,reel,novice,{day}"
    if feis_days.has(day) {
      expect read_syllabus(rules, first_day, sheet).map(listing => listing.date) == [none, day]
    } else {
      expect read_syllabus(rules, first_day, sheet) fails SheetError { line: 3, .. }
    }
  }
}
